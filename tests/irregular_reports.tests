// What the reports say about exceptions.
import ./helpers/reports { merges }
import ./helpers/stemmers { english_with }

test "exceptions merge words, like a stage before the first" {
  expect merges(english_with("went/go gone/go"), ["go", "went", "gone", "going"]) == """
    exception: went to go
      go = go + went + gone
    exception: gone to go
      go = go + went + gone
    participle: drop -ing
      go = go, went, gone + going
    """
}

test "merges has exceptions in their list's order, where a repeat doesn't count" {
  expect merges(english_with("went/go ran/run gone/go went/go"), ["gone", "run", "ran", "went"])
    == """
      exception: went to go
        go = gone + went
      exception: ran to run
        run = run + ran
      exception: gone to go
        go = gone + went
      """
}

test "an exception isn't listed if a later stage is where the words meet" {
  expect merges(english_with("ran/run"), ["ran", "runs"]) == "plural: drop -s\n  run = ran + runs"
}

test "a form stays with its protected base, and a word that passes through the base doesn't" {
  expect merges(english_with("mice/mouse", protected: ["mouse"]), ["mouse", "mice", "mouses"])
    == "exception: mice to mouse\n  mouse = mouse + mice"
}

expect merges(english_with("ran/run", protected: ["ran"]), ["ran", "run"]) == ""

test "a wrong merge names its exception" {
  expect "{english_with("found/find").audit([["find"], ["found"]])}" == """
    Groups 0, 1 were wrongly merged as find:
      find -> find
      found -> find (exception: found to find)
    """
}

test "a part lists its exceptions first, in their list's order" {
  audit = english_with("went/go gone/go").audit([["going", "gone", "went", "stop"]])
  expect audit.splits[0].parts[0].rules.map(rule => "{rule}")
    == ["exception: went to go", "exception: gone to go", "participle: drop -ing"]
}
