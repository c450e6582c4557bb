fn chosen(word: Str, take rules: List<Rule>) -> Size? {
  IndexedStage(Stage { name: "test", rules }).choose(word, Alphabet {})
}

test "the longest suffix wins, in whatever order the rules are" {
  short = Rule { suffix: "s" }
  long = Rule { suffix: "ies", replacement: "y" }
  expect chosen("ponies", [short, long]) == 1 and chosen("ponies", [long, short]) == 0
  expect chosen("cats", [long, short]) == 1
  expect chosen("pony", [long, short]) is none and chosen("pony", []) is none
}

test "a shorter suffix doesn't fire when the longest is refused" {
  eed = Rule { suffix: "eed", replacement: "ee", condition: :measure_at_least(1) }
  expect chosen("agreed", [eed, Rule { suffix: "ed" }]) == 0
  expect chosen("feed", [eed, Rule { suffix: "ed" }]) is none
}

test "of rules with the same suffix, the first whose condition holds fires" {
  rules: List<Rule> = [
    Rule { suffix: "ing", condition: :measure_at_least(2) },
    Rule { suffix: "ing", replacement: "e", condition: :has_vowel },
  ]

  expect chosen("opening", rules) == 0 and chosen("making", rules) == 1
  expect chosen("sing", rules) is none
}

test "a rule may replace a whole word, but not with nothing" {
  expect chosen("went", [Rule { suffix: "went", replacement: "go" }]) == 0
  expect chosen("ing", [Rule { suffix: "ing" }, Rule { suffix: "g" }]) is none
}

test "an empty suffix matches when no other does" {
  rules: List<Rule> = [Rule { suffix: "", replacement: "e" }, Rule { suffix: "s" }]
  expect chosen("cat", rules) == 0 and chosen("cats", rules) == 1 and chosen("", rules) == 0
}
