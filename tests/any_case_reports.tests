// What the reports say when case is ignored.
import ./helpers/reports { merges }
import ./helpers/stemmers { any_case }

test "lowering merges words, like a stage before the first" {
  expect merges(any_case(), ["cat", "Cat", "CAT", "Cats"]) == """
    lower case: CAT to cat
      cat = cat + Cat + CAT
    lower case: Cat to cat
      cat = cat + Cat + CAT
    plural: drop -s
      cat = cat, Cat, CAT + Cats
    """
}

test "lowering comes before the exceptions" {
  expect merges(any_case("ran/run"), ["run", "Ran", "ran"]) == """
    lower case: Ran to ran
      ran = Ran + ran
    exception: ran to run
      run = run + Ran, ran
    """
}

test "lowerings are sorted by the code points of their words" {
  // In UTF-16, the last of these would come before the one that's next to it.
  capitals: List<Text> = ["B", "BA", "Z", "aB", "É", "\u{ff21}", "\u{10400}"]
  words = capitals.reversed().flat_map(word => [word, any_case().stem(word).stem])
  expect any_case().merges(words).map(entry => entry.rule.suffix) == capitals
}

test "a protected word with capitals isn't merged with its other spellings" {
  expect merges(any_case(protected: ["US"]), ["US", "Us", "us"])
    == "lower case: Us to us\n  us = Us + us"
}

test "a wrong merge names its lowering" {
  expect "{any_case().audit([["polish"], ["Polish"]])}" == """
    Groups 0, 1 were wrongly merged as polish:
      polish -> polish
      Polish -> polish (lower case: Polish to polish)
    """

  expect any_case(protected: ["Polish"]).audit([["polish"], ["Polish"]]).is_clean()
}

test "a part lists its lowerings first, by their words" {
  audit = any_case("ran/run").audit([["runs", "Runs", "Ran", "RUN", "stop"]])
  expect audit.splits[0].parts[0].rules.map(rule => "{rule}") == [
    "lower case: RUN to run",
    "lower case: Ran to ran",
    "lower case: Runs to runs",
    "exception: ran to run",
    "plural: drop -s",
  ]
}
