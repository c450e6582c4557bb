// How results and reports print a word that could pass for something else.
import stemmer { Stemmer }

fn result_of(word: Str) -> Text { "{Stemmer(stemmer.english()).stem(word)}" }

test result_of {
  "cats\r"       => `"cats\r" -> "cats\r"`
  "\u{feff}cats" => `"\u{feff}cats" -> "\u{feff}cat" (plural: drop -s)`
  ""             => `"" -> ""`
  `6"`           => `"6\"" -> "6\""`
  `a\b c`        => `"a\\b c" -> "a\\b c"`
  "dog's"        => "dog's -> dog' (plural: drop -s)"
  "écoles"       => "écoles -> école (plural: drop -s)"
}

test "an audit shows a word's comma, and a space at its end" {
  expect "{Stemmer(stemmer.english()).audit([["cats, dogs", "cats ", "cats"]])}" == """
    Group 0 was split:
      "cats, dogs" -> "cats, dog" (plural: drop -s)
      "cats " -> "cats "
      cats -> cat (plural: drop -s)
      No single rule is to blame.
    """
}

test "a word's line break doesn't start a line of a report" {
  report = Stemmer(stemmer.english()).merges(["hot\ndog", "hot\ndogs"])
  expect report.map(entry => "{entry}")
    == ["plural: drop -s\n" + `  "hot\ndog" = "hot\ndog" + "hot\ndogs"`]
}

test "a cause quotes its word and its stem" {
  audit = Stemmer(stemmer.english(), ["hot dogs"]).audit([["hot dog", "hot dogs"]])
  expect audit.splits[0].causes.map(cause => "{cause}")
    == [`"hot dogs" would stem to "hot dog", but it's protected`]
}

test "a lowering quotes its words, and the data has no quotes" {
  stemmed = Stemmer(stemmer.english(), ignore_case: true).stem("New York")
  expect "{stemmed}" == `"New York" -> "new york" (lower case: "New York" to "new york")`
  expect stemmed.word == "New York" and stemmed.stem == "new york"
}
