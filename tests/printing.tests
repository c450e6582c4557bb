// How results and reports are worded, and how they quote a word that could pass for something else.
// demo/main.tests has the wording of the common cases.
import stemmer { Exception, Rule, RuleTable, Stage, Stemmer, TraceMismatch }

import ./helpers/models { exception_step, lowering_step }
import ./helpers/stemmers { rule_step }

expect "{TraceMismatch { position: 2 }}" == "step 2 of the trace doesn't fit the word"
expect "{rule_step("ies", "y")}" == "plural: -ies to -y"
expect "{rule_step("s", "")}" == "plural: drop -s"
expect "{rule_step("", "s")}" == "plural: add -s"
expect "{rule_step("ss", "ss")}" == "plural: keep -ss"
expect "{exception_step("ran", "run")}" == "exception: ran to run"
expect "{lowering_step("Ran", "ran")}" == "lower case: Ran to ran"

test "a word that no rule changes has no trace to show" {
  expect "{Stemmer(stemmer.english()).stem("cat")}" == "cat -> cat"
}

test "a clean audit says so" {
  audit = Stemmer(stemmer.english()).audit([["cat", "cats"], ["dog"]])
  expect audit.is_clean() and "{audit}" == "No group was split or wrongly merged."
}

test "a split says when a word was left alone" {
  audit = Stemmer(stemmer.english(), ["cats"]).audit([["cats", "cat"], ["ay", "ays"]])
  expect not audit.is_clean()
  expect "{audit}".contains("cats would stem to cat, but it's protected")
  expect "{audit}".contains("ay would stem to ai, but it's too short")
}

test "a wrong merge alone makes an audit unclean" {
  expect not Stemmer(stemmer.english()).audit([["new"], ["news"]]).is_clean()
}

test "a split shows all of its parts and causes" {
  audit = Stemmer(stemmer.english()).audit([["paint", "painter", "printer", "print", "printers"]])
  expect "{audit}" == """
    Group 0 was split:
      paint -> paint
      painter -> painter
      printer, printers -> printer (plural: drop -s)
      print -> print
      painter would stem to paint, but a rule refused it (last suffix: drop -er)
      printer would stem to print, but a rule refused it (last suffix: drop -er)
      printers would stem to print, but a rule refused it (last suffix: drop -er)
    """
}

test "wrong merges show all of their words, from the first stage to the last" {
  audit = Stemmer(stemmer.english()).audit([["organ"], ["organize"], ["organized"], ["organizing"]])
  expect "{audit}" == """
    Groups 1, 2, 3 were wrongly merged as organ:
      organize -> organize
      organized -> organize (participle: -ized to -ize)
      organizing -> organize (participle: -izing to -ize)
    Groups 0, 1, 2, 3 were wrongly merged as organ:
      organ -> organ
      organize, organized, organizing -> organ (last suffix: drop -ize)
    """
}

test "a rule shows all of its merges" {
  report = Stemmer(stemmer.english()).merges(["cats", "cat", "dog", "dogs"])
  expect report.map(entry => "{entry}")
    == ["plural: drop -s\n  cat = cats + cat\n  dog = dog + dogs"]
}

fn result_of(word: Str) -> Text { "{Stemmer(stemmer.english()).stem(word)}" }

test result_of {
  "cats\r"       => `"cats\r" -> "cats\r"`
  "\u{feff}cats" => `"\u{feff}cats" -> "\u{feff}cat" (plural: drop -s)`
  ""             => `"" -> ""`
  `6"`           => `"6\"" -> "6\""`
  `a\b c`        => `"a\\b c" -> "a\\b c"`
  "dog's"        => "dog's -> dog' (plural: drop -s)"
  "écoles"       => "écoles -> école (plural: drop -s)"
}

test "an audit shows a word's comma, and a space at its end" {
  expect "{Stemmer(stemmer.english()).audit([["cats, dogs", "cats ", "cats"]])}" == """
    Group 0 was split:
      "cats, dogs" -> "cats, dog" (plural: drop -s)
      "cats " -> "cats "
      cats -> cat (plural: drop -s)
      No single rule is to blame.
    """
}

test "a word's line break doesn't start a line of a report" {
  report = Stemmer(stemmer.english()).merges(["hot\ndog", "hot\ndogs"])
  expect report.map(entry => "{entry}")
    == ["plural: drop -s\n" + `  "hot\ndog" = "hot\ndog" + "hot\ndogs"`]
}

test "a cause quotes its word and its stem" {
  audit = Stemmer(stemmer.english(), ["hot dogs"]).audit([["hot dog", "hot dogs"]])
  expect audit.splits[0].causes.map(cause => "{cause}")
    == [`"hot dogs" would stem to "hot dog", but it's protected`]
}

test "a split quotes the words of its lowerings, exceptions and causes" {
  phrasal = Stemmer.with_exceptions(
    stemmer.english(),
    [Exception { form: "gave up", base: "give up" }],
    ignore_case: true,
  )
  expect "{phrasal.audit([["Gave up", "gave ups"]])}".lines() == [
    "Group 0 was split:",
    `  "Gave up" -> "give up" (lower case: "Gave up" to "gave up"; exception: "gave up" to "give up")`,
    `  "gave ups" -> "gave up" (plural: drop -s)`,
    `  "Gave up" would stem to "gave up", but an exception applied ("gave up" to "give up")`,
  ]
}

test "a lowering quotes its words, and the data has no quotes" {
  stemmed = Stemmer(stemmer.english(), ignore_case: true).stem("New York")
  expect "{stemmed}" == `"New York" -> "new york" (lower case: "New York" to "new york")`
  expect stemmed.word == "New York" and stemmed.stem == "new york"
}

test "a rule's stage name, suffix and replacement are never quoted" {
  stage = Stage { name: "a, b", rules: [Rule { suffix: " up", replacement: `"` }] }
  expect "{Stemmer(RuleTable { stages: [stage] }).stem("give up")}"
    == `"give up" -> "give\"" (a, b: - up to -")`
}

test "an exception quotes only the word that needs it, and a refusal quotes both" {
  pair = Exception { form: "gave\tup", base: "quit" }
  expect "{pair}" == `"gave\tup" to quit`
  expect "{stemmer.BadException { pair, position: 1, reason: :base_is_a_form }}"
    == `exception 1 ("gave\tup" to "quit") is refused, since its base is also a form`
}

test "the reports show the empty word" {
  filling = Stage {
    name: "fill",
    rules: [Rule { suffix: "", replacement: "a" }, Rule { suffix: "a", replacement: "a" }],
  }

  filler = Stemmer(RuleTable { stages: [filling], min_letters: 0 })
  expect "{filler.merges(["", "a"])[0]}" == "fill: add -a\n  a = \"\" + a"
  expect "{filler.audit([[""], ["a"]])}" == """
    Groups 0, 1 were wrongly merged as a:
      "" -> a (fill: add -a)
      a -> a
    """
}
