// The stem and trace that a word gets: by the rules, by an exception, and when case is ignored.
import stemmer { Rule, RuleTable, Stage, Stemmed, Stemmer, Step, replay }

import ./helpers/models { spelling_of }
import ./helpers/small_world { World, every_word }
import ./helpers/stemmers {
  any_case, english_with, full_english, pairs, protected_for, remade, small_table,
}
import ./helpers/wide_world { WideWorld }

test "each stage works on what the last one left" {
  expect Stemmer(small_table()).stem("walkers") == Stemmed {
    word: "walkers",
    stem: "walk",
    trace: [
      Step { stage: 0, rule: 0, stage_name: "plural", suffix: "s", replacement: "" },
      Step { stage: 1, rule: 0, stage_name: "noun", suffix: "er", replacement: "" },
    ],
  }
}

test "a stage fires once, and isn't returned to" {
  expect Stemmer(small_table()).stem("fingering").stem == "finger"
  expect Stemmer(small_table()).stem("rising").stem == "ris"
}

test "a rule that changes nothing is still in the trace" {
  expect Stemmer(small_table()).stem("glass").trace.map(step => step.suffix) == ["ss"]
}

test "only the protected word itself is left alone" {
  stemmer = Stemmer(small_table(), protected: ["news", "river"])
  expect stemmer.stem("news") == Stemmed { word: "news", stem: "news", trace: [] }
  expect stemmer.stem("News").stem == "New" and stemmer.stem("rivers").stem == "riv"
}

test "a word with too few letters is left alone" {
  stemmer = Stemmer(RuleTable { ..small_table(), min_letters: 3 })
  expect stemmer.stem("és").stem == "és" and stemmer.stem("its").stem == "it"
}

test "by default, only the empty word is too short" {
  stages: List<Stage> = [Stage { name: "plural", rules: [Rule { suffix: "", replacement: "s" }] }]
  expect Stemmer(RuleTable { stages }).stem("").stem == ""
  expect Stemmer(RuleTable { stages }).stem("a").stem == "as"
  expect Stemmer(RuleTable { stages, min_letters: 0 }).stem("").stem == "s"
}

test "no word is reduced to nothing" {
  stemmer = Stemmer(small_table())
  expect stemmer.stem("s").stem == "s" and stemmer.stem("ings").stem == "ing"
  expect stemmer.stem("") == Stemmed { word: "", stem: "", trace: [] }
}

test "a form's trace is its exception, and then its base's trace" {
  english = english_with("ran/run mice/mouse is/be")
  expect "{english.stem("ran")}" == "ran -> run (exception: ran to run)"
  expect "{english.stem("mice")}" == "mice -> mous (exception: mice to mouse; final e: drop -e)"
  expect english.stem("mice").trace.map(step => step.is_exception()) == [true, false]
  expect english.stem("mice").trace[1..] == english.stem("mouse").trace
}

test "a form is matched against the whole word, and not against what a stage leaves" {
  english = english_with("ran/run mice/mouse is/be")
  expect english.stem("veteran").stem == "veteran" and english.stem("Ran").stem == "Ran"
  expect english.stem("mices").stem == "mice"
}

test "it's the base's length that counts, and not the form's" {
  english = english_with("is/be were/as 's/has")
  expect "{english.stem("is")}" == "is -> be (exception: is to be)"
  expect english.stem("were").stem == "as" and english.stem("'s").stem == "ha"
}

test "a protected base is its form's stem" {
  english = english_with("gases/gas", protected: ["gas"])
  expect "{english.stem("gases")}" == "gases -> gas (exception: gases to gas)"
  expect english.audit([["gas", "gases"]]).is_clean()
}

// This is an example in README.md.
test "an exception keeps a word from passing through a protected one" {
  expect english_with("", protected: ["general"]).stem("generals").stem == "gener"
  expect english_with("generals/general", protected: ["general"]).stem("generals").stem == "general"
}

test "a protected form is untouched" {
  expect "{english_with("is/be", protected: ["is"]).stem("is")}" == "is -> is"
}

test "exceptions need no stages" {
  expect Stemmer.with_exceptions(RuleTable { stages: [] }, pairs("ran/run")).stem("ran").stem
    == "run"
}

test "a form's trace doesn't depend on the other pairs" {
  expect english_with("went/go ran/run ran/run").stem("ran") == english_with("ran/run").stem("ran")
}

test "a word's trace is its lowering, and then its lower-case spelling's trace" {
  english = Stemmer(stemmer.english(), ignore_case: true)
  expect "{english.stem("CONNECTIONS")}"
    == "CONNECTIONS -> connect "
      + "(lower case: CONNECTIONS to connections; plural: drop -s; last suffix: drop -ion)"

  expect "{english.stem("connects")}" == "connects -> connect (plural: drop -s)"
}

test "case matters unless the caller asks to ignore it" {
  expect "{Stemmer(stemmer.english()).stem("CONNECTIONS")}" == "CONNECTIONS -> CONNECTIONS"
  expect "{english_with("ran/run").stem("Ran")}" == "Ran -> Ran"
}

test "a word is lowered however short it is" {
  expect "{any_case().stem("IS")}" == "IS -> is (lower case: IS to is)"
  expect "{any_case().stem("")}" == `"" -> ""`
}

test "the spelling is Unicode's default one" {
  english = any_case()
  expect english.stem("MP3").stem == "mp3" and english.stem("ÉCOLES").stem == "école"
  expect english.stem("ΟΔΟΣ").stem == "οδος" and english.stem("Σ").stem == "σ"
  expect english.stem("I").stem == "i" and english.stem("İ").stem == "i\u{307}"
  expect english.stem("ǅ").stem == "ǆ" and english.stem("MAẞ").stem == "maß"
}

test "nothing else is normalized" {
  english = any_case()
  expect english.stem("E\u{301}COLES").stem == "e\u{301}col"
  expect english.stem(each("maß", "οδοσ", "ﬁn", "ſun")).trace.is_empty()
}

test "it's the lower-case spelling's length that counts" {
  expect any_case().stem("İS").stem == "i\u{307}"
}

test "the table is used as it's written" {
  rules: List<Rule> = [Rule { suffix: "S" }, Rule { suffix: "x", replacement: "Z" }]
  loud = Stemmer(RuleTable { stages: [Stage { name: "loud", rules }] }, ignore_case: true)
  expect loud.stem("CATS").stem == "cats" and loud.stem("BOX").stem == "boZ"
}

test "a word that's lowered to a form counts as that form" {
  stemmed = any_case("mice/mouse").stem("Mice")
  expect "{stemmed}"
    == "Mice -> mous (lower case: Mice to mice; exception: mice to mouse; final e: drop -e)"

  expect stemmed.trace.map(step => step.is_lowering()) == [true, false, false]
  expect stemmed.trace[1..] == english_with("mice/mouse").stem("mice").trace
}

test "a word whose lower-case spelling is protected is only lowered" {
  english = any_case("ran/run", protected: ["news", "ran"])
  expect "{english.stem("News")}" == "News -> news (lower case: News to news)"
  expect "{english.stem("Ran")}" == "Ran -> ran (lower case: Ran to ran)"
}

test "a protected word with capitals is untouched, and protects no other spelling" {
  english = any_case("ran/run", protected: ["AIDS", "Ran"])
  expect "{english.stem("AIDS")}" == "AIDS -> AIDS" and "{english.stem("Ran")}" == "Ran -> Ran"
  expect english.stem(each("Aids", "aids")).stem == "aid" and english.stem("RAN").stem == "run"
}

test "the English exceptions can be used" {
  expect full_english(ignore_case: true).stem("Ran").stem == "run"
}

test "a form gets what its base would without exceptions, and no other word changes" (
  world: World,
) {
  expect_stems(world.stemmer(), every_word())
}

test "exceptions change only their forms, for tables of any shape and alphabet" (seed: u64) {
  world = WideWorld(seed)
  expect_stems(world.stemmer, world.words)
}

fn expect_stems(small: Stemmer, words: [Text]) {
  regular = Stemmer(small.rules, protected_for(small, words))
  for word in words {
    stemmed = small.stem(word)
    expect replay(word, stemmed.trace) == stemmed.stem
    if small.exceptions().first_where(pair => pair.form == word) is some(pair)
        and not small.protects(word) {
      expect stemmed.stem == regular.stem(pair.base).stem
      expect "{stemmed.trace[0]}" == "exception: {word} to {pair.base}"
      expect stemmed.trace[1..] == regular.stem(pair.base).trace
    } else {
      expect stemmed == regular.stem(word)
    }
  }
}

test "a word gets what its spelling would with the option off, for any table" (seed: u64) {
  WideWorld { stemmer: on, words, .. } = WideWorld.ignoring_case(seed)
  off = remade(on, words, recipe => { recipe.ignore_case = false })
  for word in words {
    stemmed = on.stem(word)
    spelling = spelling_of(on, word)
    expect replay(word, stemmed.trace) == stemmed.stem
    if spelling == word {
      expect stemmed == off.stem(word)
    } else {
      expect stemmed.word == word and stemmed.stem == off.stem(spelling).stem
      expect "{stemmed.trace[0]}" == "lower case: {word} to {spelling}"
      expect stemmed.trace[1..] == off.stem(spelling).trace
    }
  }
}
