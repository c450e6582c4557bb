// Writes a word so that it can't pass for another word, for several, or for a line of a report.

// The word as it is, or in quotes if a reader couldn't tell where it ends or what's in it.
pub fn printed(word: Str) -> Text {
  claim read_back(result) == word and is_one_line(result)

  prove word.char_list() == word.chars.remaining()
  if word.is_empty() or word.chars.any(needs_quotes) { quoted(word) } else { word }
}

pub fn quoted(word: Str) -> Text {
  claim read_back(result) == word and is_one_line(result)

  var inside = ""
  spec var done: [u8] = []
  for letter in word.chars {
    invariant done + _rest.bytes == word.bytes
    invariant unescaped(inside) == done

    escape = escaped(letter)
    proof read_in_turn(inside, escape)
    inside.add(escape)
    spec done = done + utf8_of(Int(letter))
  }

  "\"{inside}\""
}

pub proof fn different_words_print_differently(first: Str, second: Str) {
  require first != second
  claim printed(first) != printed(second) and quoted(first) != quoted(second)
}

fn needs_quotes(letter: Char) -> Bool { letter is ',' | '"' | ' ' or is_hidden(letter) }

fn escaped(letter: Char) -> Text {
  claim unescaped(result) == utf8_of(Int(letter))
  claim is_one_line(result)

  match letter {
    '"' => `\"`
    '\\' => `\\`
    '\n' => `\n`
    '\r' => `\r`
    '\t' => `\t`
    else => if is_hidden(letter) { "\\u\{{Int(letter).hex(1)}\}" } else { "{letter}" }
  }
}

// A control character, a byte-order mark, or any white space but the plain space.
fn is_hidden(letter: Char) -> Bool {
  letter is '\u{0}'..='\u{1f}' | '\u{7f}'..='\u{9f}' | '\u{feff}'
    or (letter.is_space() and letter != ' ')
}

// Whether the text has none of the characters that Unicode lets end a line or a paragraph.
pub spec fn is_one_line(text: [u8]) -> Bool {
  every code in utf8_chars(text) {
    code is not 0x0a..=0x0d | 0x1c..=0x1e | 0x85 | 0x2028 | 0x2029
  }
}

// The word that a reader takes the text for, if it's well formed.
pub spec fn read_back(text: [u8]) -> [u8]? {
  is_in_quotes = text.size >= 2 and text[0] == '"' and text[text.size - 1] == '"'
  if is_in_quotes { return unescaped(text[1..text.size - 1]) }
  if text.size == 0 or text.has('"') or text.has(',') or text.has(' ') { none } else { text }
}

// What the text between a word's quotes stands for.
spec fn unescaped(text: [u8]) -> [u8]? {
  decreases text.size

  if text.size == 0 { return [] }
  size = try first_piece_size(text)
  (try meaning(text[..size])) + (try unescaped(text[size..]))
}

// A piece is one escape, or any other byte but a quote.
spec fn first_piece_size(text: [u8]) -> Int? {
  claim if result is some(size) { 1 <= size <= text.size }

  if text.size == 0 or text[0] == '"' { return none }
  if text[0] != '\\' { return 1 }
  if text.size == 1 { return none }
  if text[1] != 'u' { 2 } else { (try text.find_where(byte => byte == '}')) + 1 }
}

spec fn meaning(piece: [u8]) -> [u8]? {
  if piece.size == 1 { return piece }
  if piece == `\"` or piece == `\\` { return piece[1..] }
  if piece == `\n` { return ['\n'] }
  if piece == `\r` { return ['\r'] }
  if piece == `\t` { return ['\t'] }
  if piece.size < 5 or piece[..3] != `\u{` { return none }
  code = value_of_digits(piece[3..piece.size - 1], 16)
  if code <= 0xffff { utf8_of(code) } else { none }
}

// Two texts that are well formed are read one after the other.
proof fn read_in_turn(first: [u8], second: [u8]) {
  require unescaped(first) is not none, unescaped(second) is not none
  decreases first.size
  claim unescaped(first + second) == (unescaped(first) else []) + (unescaped(second) else [])

  if first_piece_size(first) is some(size) { read_in_turn(first[size..], second) }
}
