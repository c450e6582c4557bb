// The stems and traces of words when case is ignored.
import stemmer { BadException, Rule, RuleTable, Stage, Stemmer, TraceMismatch, replay }

import ./helpers/models { spelling_of }
import ./helpers/stemmers { any_case, english_with, remade }
import ./helpers/wide_world { WideWorld }

test "a word's trace is its lowering, and then its lower-case spelling's trace" {
  english = Stemmer(stemmer.english(), ignore_case: true)
  expect "{english.stem("CONNECTIONS")}"
    == "CONNECTIONS -> connect "
      + "(lower case: CONNECTIONS to connections; plural: drop -s; last suffix: drop -ion)"

  expect "{english.stem("connects")}" == "connects -> connect (plural: drop -s)"
}

test "case matters unless the caller asks to ignore it" {
  expect "{Stemmer(stemmer.english()).stem("CONNECTIONS")}" == "CONNECTIONS -> CONNECTIONS"
  expect "{english_with("ran/run").stem("Ran")}" == "Ran -> Ran"
}

test "a word is lowered however short it is" {
  expect "{any_case().stem("IS")}" == "IS -> is (lower case: IS to is)"
  expect "{any_case().stem("")}" == `"" -> ""`
}

test "the spelling is Unicode's default one" {
  english = any_case()
  expect english.stem("MP3").stem == "mp3" and english.stem("ÉCOLES").stem == "école"
  expect english.stem("ΟΔΟΣ").stem == "οδος" and english.stem("Σ").stem == "σ"
  expect english.stem("I").stem == "i" and english.stem("İ").stem == "i\u{307}"
  expect english.stem("ǅ").stem == "ǆ" and english.stem("MAẞ").stem == "maß"
}

test "nothing else is normalized" {
  english = any_case()
  expect english.stem("E\u{301}COLES").stem == "e\u{301}col"
  expect english.stem(each("maß", "οδοσ", "ﬁn", "ſun")).trace.is_empty()
}

test "it's the lower-case spelling's length that counts" {
  expect any_case().stem("İS").stem == "i\u{307}"
}

test "the table is used as it's written" {
  rules: List<Rule> = [Rule { suffix: "S" }, Rule { suffix: "x", replacement: "Z" }]
  loud = Stemmer(RuleTable { stages: [Stage { name: "loud", rules }] }, ignore_case: true)
  expect loud.stem("CATS").stem == "cats" and loud.stem("BOX").stem == "boZ"
}

test "a word that's lowered to a form counts as that form" {
  stemmed = any_case("mice/mouse").stem("Mice")
  expect "{stemmed}"
    == "Mice -> mous (lower case: Mice to mice; exception: mice to mouse; final e: drop -e)"

  expect stemmed.trace.map(step => step.is_lowering()) == [true, false, false]
  expect stemmed.trace[1..] == english_with("mice/mouse").stem("mice").trace
}

test "a lowered word's trace replays only on that word" {
  trace = any_case("mice/mouse").stem("Mice").trace
  expect replay("Mice", trace) == "mous"
  expect replay(each("mice", "FieldMice"), trace) fails TraceMismatch { position: 0 }
}

test "a word whose lower-case spelling is protected is only lowered" {
  english = any_case("ran/run", protected: ["news", "ran"])
  expect "{english.stem("News")}" == "News -> news (lower case: News to news)"
  expect "{english.stem("Ran")}" == "Ran -> ran (lower case: Ran to ran)"
}

test "a protected word with capitals is untouched, and protects no other spelling" {
  english = any_case("ran/run", protected: ["AIDS", "Ran"])
  expect "{english.stem("AIDS")}" == "AIDS -> AIDS" and "{english.stem("Ran")}" == "Ran -> Ran"
  expect english.stem(each("Aids", "aids")).stem == "aid" and english.stem("RAN").stem == "run"
}

test "a pair with a capital makes no stemmer that ignores case, even if it's protected" {
  protected: List<Text> = if each(false, true) { ["Mice"] } else { [] }
  expect any_case("ran/run Mice/mouse", protected) fails BadException {
    position: 1,
    reason: :not_lower_case,
    ..,
  }

  expect english_with("ran/run Mice/mouse", protected).base_of("Mice") == "mouse"
}

test "the English exceptions can be used" {
  english =
    Stemmer.with_exceptions(stemmer.english(), stemmer.english_exceptions(), ignore_case: true)
  expect english.stem("Ran").stem == "run"
}

test "a word gets what its spelling would with the option off, for any table" (seed: u64) {
  WideWorld { stemmer: on, words, .. } = WideWorld.ignoring_case(seed)
  off = remade(on, words, recipe => { recipe.ignore_case = false })
  for word in words {
    stemmed = on.stem(word)
    spelling = spelling_of(on, word)
    expect replay(word, stemmed.trace) == stemmed.stem
    if spelling == word {
      expect stemmed == off.stem(word)
    } else {
      expect stemmed.word == word and stemmed.stem == off.stem(spelling).stem
      expect "{stemmed.trace[0]}" == "lower case: {word} to {spelling}"
      expect stemmed.trace[1..] == off.stem(spelling).trace
    }
  }
}
