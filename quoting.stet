// Writes a word so that it can't pass for another word, for several, or for a line of a report.

// The word as it is, or in quotes if a reader couldn't tell where it ends or what's in it.
pub fn printed(word: Str) -> Text {
  if word.is_empty() or word.chars.any(needs_quotes) { quoted(word) } else { word }
}

pub fn quoted(word: Str) -> Text {
  var text = `"`
  for letter in word.chars { text.add(escaped(letter)) }
  text + `"`
}

fn needs_quotes(letter: Char) -> Bool { letter is ',' | '"' | ' ' or is_hidden(letter) }

fn escaped(letter: Char) -> Text {
  match letter {
    '"' => `\"`
    '\\' => `\\`
    '\n' => `\n`
    '\r' => `\r`
    '\t' => `\t`
    else => if is_hidden(letter) { "\\u\{{Int(letter).hex(1)}\}" } else { "{letter}" }
  }
}

// A control character, a byte-order mark, or any white space but the plain space.
fn is_hidden(letter: Char) -> Bool {
  letter is '\u{0}'..='\u{1f}' | '\u{7f}'..='\u{9f}' | '\u{feff}'
    or (letter.is_space() and letter != ' ')
}
