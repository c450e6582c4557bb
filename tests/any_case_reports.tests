// What the reports say when case is ignored.
import ./helpers/stemmers { any_case }

fn merges(list: Str, words: [Text], protected: [Text] = []) -> Text {
  any_case(list, protected).merges(words).map(entry => "{entry}").join("\n")
}

test "lowering merges words, like a stage before the first" {
  expect merges("", ["cat", "Cat", "CAT", "Cats"]) == """
    lower case: CAT to cat
      cat = cat + Cat + CAT
    lower case: Cat to cat
      cat = cat + Cat + CAT
    plural: drop -s
      cat = cat, Cat, CAT + Cats
    """
}

test "lowering comes before the exceptions" {
  expect merges("ran/run", ["run", "Ran", "ran"]) == """
    lower case: Ran to ran
      ran = Ran + ran
    exception: ran to run
      run = run + Ran, ran
    """
}

test "lowerings are sorted by the code points of their words" {
  // In UTF-16, the last of these would come before the one that's next to it.
  capitals: List<Text> = ["B", "BA", "Z", "aB", "É", "\u{ff21}", "\u{10400}"]
  words = capitals.reversed().flat_map(word => [word, any_case().stem(word).stem])
  expect any_case().merges(words).map(entry => entry.rule.suffix) == capitals
}

test "a protected word with capitals isn't merged with its other spellings" {
  expect merges("", ["US", "Us", "us"], protected: ["US"]) == "lower case: Us to us\n  us = Us + us"
}

test "a wrong merge names its lowering" {
  expect "{any_case().audit([["polish"], ["Polish"]])}" == """
    Groups 0, 1 were wrongly merged as polish:
      polish -> polish
      Polish -> polish (lower case: Polish to polish)
    """

  expect any_case(protected: ["Polish"]).audit([["polish"], ["Polish"]]).is_clean()
}

test "a part lists its lowerings first, by their words" {
  audit = any_case("ran/run").audit([["runs", "Runs", "Ran", "RUN", "stop"]])
  expect audit.splits[0].parts[0].rules.map(rule => "{rule}") == [
    "lower case: RUN to run",
    "lower case: Ran to ran",
    "lower case: Runs to runs",
    "exception: ran to run",
    "plural: drop -s",
  ]
}

fn causes(list: Str, take group: List<Text>, protected: [Text] = []) -> List<Text> {
  audit = any_case(list, protected).audit([group])
  audit.splits.flat_map(split => split.causes.map(cause => "{cause}"))
}

test "an exception is a cause for a word that's lowered to its form" {
  expect "{any_case("found/find").audit([["Found", "founded"]])}" == """
    Group 0 was split:
      Found -> find (lower case: Found to found; exception: found to find)
      founded -> found (participle: drop -ed)
      Found would stem to found, but an exception applied (found to find)
    """
}

test "a lowered word has its lower-case spelling's causes" {
  expect causes("", ["GAS", "Gas", "Gases"]) == [
    "GAS would stem to gas, but a rule fired (plural: drop -s)",
    "Gas would stem to gas, but a rule fired (plural: drop -s)",
    "Gases would stem to gas, but a rule refused it (final e: drop -e)",
  ]

  expect causes("", ["AY", "ai"]) == ["AY would stem to ai, but it's too short"]
  expect causes("aye/ay", ["Aye", "ai"]) == ["Aye would stem to ai, but its base is too short"]
  expect causes("", ["Cats", "cat"], protected: ["cats"])
    == ["Cats would stem to cat, but it's protected"]

  expect causes("is/be", ["IS", "be"], protected: ["is"])
    == ["IS would stem to be, but it's protected"]
}

test "lowering isn't a cause, even if the words would share a stem without it" {
  expect causes("", ["Cat", "Cats"], protected: ["Cat"])
    == ["Cat would stem to cat, but it's protected"]
}

test "a protected word with capitals would get its lower-case spelling's stem" {
  expect causes("", ["AIDS", "aid"], protected: ["AIDS"])
    == ["AIDS would stem to aid, but it's protected"]

  expect causes("is/be", ["IS", "be"], protected: ["IS"])
    == ["IS would stem to be, but it's protected"]

  expect causes("", ["US", "us"], protected: ["US"]) == ["US would stem to us, but it's protected"]
  expect causes("", ["News", "news"], protected: ["News", "news"])
    == ["News would stem to news, but it's protected"]
}
