// Prints words with awkward characters in them, and reads them back as a person would have to. If a
// word can be read back, no other word prints as the same text.
import stemmer { Exception, RuleTable, Stemmer }
import unicode { Category }

const awkward: Str = " ,\"\\\n\r\t\u{0}\u{1b}\u{7f}\u{85}\u{a0}\u{2028}\u{3000}\u{feff}nrt0\{\}é😩"

type Pick = Int where 0 <= it < 23

fn spell(picks: [Pick]) -> Text { picks.map(at => "{awkward.char_list()[at]}").join("") }

// How a result prints the word. With no rules, that's the word, an arrow and the word again.
fn as_printed(word: Str) -> Text {
  line = "{Stemmer(RuleTable { stages: [] }).stem(word)}"
  line[..(line.size - " -> ".size) / 2]
}

// This covers every kind of line break. It goes by categories, which the package doesn't use.
fn is_unseen(letter: Char) -> Bool {
  category = unicode.category(letter)
  letter == '\u{feff}'
    or category is :control | :line_separator | :paragraph_separator
    or (category == :space_separator and letter != ' ')
}

// The one word that the text stands for, or none if a reader can't be sure of it.
fn read_word(text: Str) -> Text? {
  if text.chars.any(is_unseen) { return none }
  var rest = text.strip_prefix(`"`) else {
    return if text.is_empty() or text.find_in(ascii_set(` ,"`)) is not none { none } else { text }
  }

  var word = ""
  loop {
    match try rest.next_char() {
      '"' => return if rest.is_empty() { word } else { none }
      '\\' => word.push_char(try read_escape(edit rest))
      letter => word.push_char(letter)
    }
  }
}

fn read_escape(edit rest: Str) -> Char? {
  match try rest.next_char() {
    '"' => '"'
    '\\' => '\\'
    'n' => '\n'
    'r' => '\r'
    't' => '\t'
    'u' => {
      (digits, after) = (try rest.strip_prefix(`{`)).cut('}')
      rest = try after
      Char.of(try u32.of(try digits.parse_digits(16)))
    }
    else => none
  }
}

test "any word can be read back from a result" (picks: List<Pick>, other: Text) {
  for word in [spell(picks), other] { expect read_word(as_printed(word)) == word }
}

// Results, steps, exceptions and reports with every kind of line that holds a word. Each word,
// form, base and stem begins with the prefix.
fn printouts(prefix: Str) -> List<Text> {
  groups: List<List<Text>> = [
    ["connect", "connected", "connects", "Connected", "gas"],
    ["connections", "connecting"],
    ["news", "new"],
    ["found", "founded", "find"],
    ["finds"],
  ]

  prefixed = groups.map(group => group.map(word => prefix + word))
  pair = Exception { form: prefix + "found", base: prefix + "find" }
  english = Stemmer.with_exceptions(stemmer.english(), [pair], [prefix + "news"], ignore_case: true)
  results = prefixed.flatten().map(word => english.stem(word))
  ["{pair}", "{english.audit(prefixed)}"]
    + english.merges(prefixed.flatten()).map(entry => "{entry}")
    + results.map(result => "{result}")
    + results.flat_map(result => result.trace.map(step => "{step}"))
}

// Takes a printout whose words begin with #, and puts the prefix in place of that in each.
fn with_prefix(printout: Str, prefix: Str) -> Text {
  pieces = printout.split('#').list()
  var text: Text = pieces[0]
  for piece in pieces[1..] {
    (letters, after) = unicode.split_prefix_where(piece, unicode.is_letter)
    text.add(as_printed(prefix + letters) + after)
  }

  text
}

test "every printout shows a word as a result does, and keeps its lines" (picks: List<Pick>) {
  prefix = spell(picks)
  plain = printouts("#")
  odd = printouts(prefix)
  expect odd == plain.map(printout => with_prefix(printout, prefix))
  expect odd.map(printout => printout.count("\n")) == plain.map(printout => printout.count("\n"))
}

test "a refused pair can be read back, and is always quoted" (picks: List<Pick>) {
  word = spell(picks)
  _ = Stemmer.with_exceptions(stemmer.english(), [Exception { form: word, base: word }]) catch bad {
    message = "{bad}"
    pair = message.trim_prefix("exception 0 (").cut_text(") is refused").0
    (form, base) = pair.cut_text(" to ")
    expect form.starts_with(`"`) and read_word(form) == word and base == form
    return
  }

  panic("a pair of one word wasn't refused")
}
