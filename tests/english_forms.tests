// Spells the regular forms of English words, and expects a search for the word to find each one.
// The forms come from the rules of spelling, so these tests notice one that the list lacks.
import stemmer { Stemmer, english_exceptions }

import ./helpers/stemmers { full_english }

// Words for each rule of spelling. Many are short, since those are what Porter's rules miss.
const regular_verbs: Str = """
  walk need play obey fix buzz kiss wish watch echo ski
  hope use age owe free agree
  hop beg nod ban stir admit
  add call stuff err purr ebb egg
  try cry dry fry spy pry ply shy carry deny apply copy
  die lie tie untie vie
  """

const nouns_in_y: Str = "sky fly spy pony city day key"
const nouns_in_f: Str = """
  calf dwarf elf half hoof knife leaf life loaf scarf self sheaf shelf thief wharf wife wolf
  """

// The word with a "v" for each vowel and a "c" for each consonant. It counts y as a consonant.
fn shape(word: Str) -> Text {
  word.char_list()
    .map(letter => if letter is 'a' | 'e' | 'i' | 'o' | 'u' { "v" } else { "c" })
    .join("")
}

fn changes_y_to_i(word: Str) -> Bool { word.ends_with("y") and shape(word).ends_with("cc") }

// This goes by the letters alone, as if the last syllable were always stressed.
fn doubled(word: Str) -> Text {
  last = word.last_bytes(1)
  if shape(word).ends_with("cvc") and not "wxy".contains(last) { word + last } else { word }
}

fn with_s(word: Str) -> Text {
  if changes_y_to_i(word) { return word.trim_suffix("y") + "ies" }
  takes_es = ["s", "x", "z", "ch", "sh", "o"].any(ending => word.ends_with(ending))
  word + if takes_es { "es" } else { "s" }
}

fn with_ed(word: Str) -> Text {
  if changes_y_to_i(word) { return word.trim_suffix("y") + "ied" }
  doubled(word).trim_suffix("e") + "ed"
}

fn with_ing(word: Str) -> Text {
  if word.ends_with("ie") { return word.trim_suffix("ie") + "ying" }
  if word == "be" or word.ends_with("ee") { return word + "ing" }
  doubled(word).trim_suffix("e") + "ing"
}

fn with_ves(word: Str) -> Text { word.trim_suffix("e").trim_suffix("f") + "ves" }

// The forms that don't get their word's stem.
fn missed(words: [Text], form_of: fn(Str) -> Text) -> List<Text> {
  english = full_english()
  words
    .filter(word => english.stem(form_of(word)).stem != english.stem(word).stem)
    .map(word => form_of(word))
}

fn listed(words: Str) -> List<Text> { words.words().map(word => Text(word)) }

test "a regular verb finds its -s, -ed and -ing forms, but for the known misses" {
  verbs = listed(regular_verbs)
  expect missed(verbs, with_s) == listed("vies")
  expect missed(verbs, with_ed) == listed("freed stuffed erred purred ebbed egged vied")
  expect missed(verbs, with_ing) == listed("stuffing erring purring ebbing egging vying")
}

// The list leaves out "leaves" and "lives" because each is commonly another word too.
test "a noun finds its plural in -ies or -ves, but for the known misses" {
  expect missed(listed(nouns_in_y), with_s) == []
  expect missed(listed(nouns_in_f), with_ves) == listed("dwarves leaves lives sheaves wharves")
}

test "each base in the list finds its -s and -ing forms too" {
  // Those in -s are Latin and Greek nouns, such as "crisis", which are there for their own plurals.
  bases = english_exceptions().map(pair => pair.base).filter(base => not base.ends_with("s"))
  expect missed(bases, with_s) + missed(bases, with_ing) == []
}

// These come from the list, so that a plural that's added to it is tried too.
fn plurals_of_people() -> List<Text> {
  english_exceptions()
    .map(pair => pair.form)
    .filter(form => form.ends_with("men") or form.ends_with("children"))
}

test "each plural in -men or -children finds its possessive that's typed with no apostrophe" {
  expect plurals_of_people().size >= 12
  expect missed(plurals_of_people(), with_s) == []
}

test "the exceptions leave a possessive with an apostrophe to the table" {
  regular = Stemmer(stemmer.english())
  english = full_english()
  ending = each("'s", "s'", "’s")
  for plural in plurals_of_people() {
    expect english.stem(plural + ending) == regular.stem(plural + ending)
  }
}
