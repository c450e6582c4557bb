fn small_table() -> RuleTable {
  plural = Stage {
    name: "plural",
    rules: [Rule { suffix: "s" }, Rule { suffix: "ss", replacement: "ss" }],
  }

  noun = Stage {
    name: "noun",
    rules: [Rule { suffix: "er", condition: :has_vowel }, Rule { suffix: "ing" }],
  }

  RuleTable { stages: [plural, noun] }
}

test "each stage works on what the last one left" {
  expect Stemmer(small_table()).stem("walkers") == Stemmed {
    word: "walkers",
    stem: "walk",
    trace: [
      Step { stage: 0, rule: 0, stage_name: "plural", suffix: "s", replacement: "" },
      Step { stage: 1, rule: 0, stage_name: "noun", suffix: "er", replacement: "" },
    ],
  }
}

test "a stage fires once, and isn't returned to" {
  expect Stemmer(small_table()).stem("fingering").stem == "finger"
  expect Stemmer(small_table()).stem("rising").stem == "ris"
}

test "a rule that changes nothing is still in the trace" {
  expect Stemmer(small_table()).stem("glass").trace.map(step => step.suffix) == ["ss"]
}

test "only the protected word itself is left alone" {
  stemmer = Stemmer(small_table(), protected: ["news", "river"])
  expect stemmer.stem("news") == Stemmed { word: "news", stem: "news", trace: [] }
  expect stemmer.stem("News").stem == "New" and stemmer.stem("rivers").stem == "riv"
}

test "a word with too few letters is left alone" {
  stemmer = Stemmer(RuleTable { ..small_table(), min_letters: 3 })
  expect stemmer.stem("és").stem == "és" and stemmer.stem("its").stem == "it"
}

test "by default, only the empty word is too short" {
  stages: List<Stage> = [Stage { name: "plural", rules: [Rule { suffix: "", replacement: "s" }] }]
  expect Stemmer(RuleTable { stages }).stem("").stem == ""
  expect Stemmer(RuleTable { stages }).stem("a").stem == "as"
  expect Stemmer(RuleTable { stages, min_letters: 0 }).stem("").stem == "s"
}

test "no word is reduced to nothing" {
  stemmer = Stemmer(small_table())
  expect stemmer.stem("s").stem == "s" and stemmer.stem("ings").stem == "ing"
  expect stemmer.stem("") == Stemmed { word: "", stem: "", trace: [] }
}

test "any table's trace replays to its stem" (rules: RuleTable, start: Text) {
  stemmer = Stemmer(rules)
  for rule in rules.stages.flat_map(stage => stage.rules) {
    stemmed = stemmer.stem(start + rule.suffix)
    expect replay(stemmed.word, stemmed.trace) == stemmed.stem
  }
}

test "another word's trace is refused at the step that doesn't fit" {
  trace = Stemmer(small_table()).stem("walkers").trace
  expect replay("talkers", trace) == "talk"
  expect replay("walker", trace) fails TraceMismatch { position: 0 }
  expect replay("walks", trace) fails TraceMismatch { position: 1 }
}
