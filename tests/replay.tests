// What a trace does to its own word, and to one that it wasn't made for.
import stemmer { Rule, RuleTable, Stage, Stemmer, Step, TraceMismatch, replay }

import ./helpers/models { exception_step, lowering_step }
import ./helpers/stemmers { any_case, english_with, rule_step, small_table }

fn english_trace(word: Str) -> List<Step> { Stemmer(stemmer.english()).stem(word).trace }

test "any table's trace replays to its stem" (rules: RuleTable, start: Text) {
  stemmer = Stemmer(rules)
  for rule in rules.stages.flat_map(stage => stage.rules) {
    stemmed = stemmer.stem(start + rule.suffix)
    expect replay(stemmed.word, stemmed.trace) == stemmed.stem
  }
}

test "another word's trace is refused at the step that doesn't fit" {
  trace = Stemmer(small_table()).stem("walkers").trace
  expect replay("talkers", trace) == "talk"
  expect replay("walker", trace) fails TraceMismatch { position: 0 }
  expect replay("walks", trace) fails TraceMismatch { position: 1 }
}

test "a form's trace replays on it, and not on a word that ends in it" {
  english = english_with("ran/run mice/mouse is/be")
  expect replay("mice", english.stem("mice").trace) == "mous"
  expect replay("veteran", english.stem("ran").trace) fails TraceMismatch { position: 0 }
}

test "a lowered word's trace replays only on that word" {
  trace = any_case("mice/mouse").stem("Mice").trace
  expect replay("Mice", trace) == "mous"
  expect replay(each("mice", "FieldMice"), trace) fails TraceMismatch { position: 0 }
}

test "a step that would leave no letters fails like one whose suffix isn't there" {
  expect replay("s", english_trace("cats")) fails TraceMismatch { position: 0 }
  expect replay("dog", english_trace("cats")) fails TraceMismatch { position: 0 }
  expect replay("dogs", english_trace("cats")) == "dog"
}

test "the failure names the first step that doesn't fit, for either reason" {
  expect replay("ions", english_trace("connections")) fails TraceMismatch { position: 1 }
  expect replay("s", english_trace("connections")) fails TraceMismatch { position: 0 }
  expect replay("ion", english_trace("connections")) fails TraceMismatch { position: 0 }
}

test "one letter is enough to leave, even if it's the replacement's" {
  expect replay("lions", english_trace("connections")) == "l"
  expect replay("ies", english_trace("ponies")) == "i"
}

fn drop_then_add() -> RuleTable {
  RuleTable {
    stages: [
      Stage { name: "drop", rules: [Rule { suffix: "s" }] },
      Stage { name: "add", rules: [Rule { suffix: "", replacement: "e" }] },
    ],
  }
}

test "a step has to leave letters even if a later one would add some" {
  stemmed = Stemmer(drop_then_add()).stem("cats")
  expect stemmed.stem == "cate"
  expect replay("s", stemmed.trace) fails TraceMismatch { position: 0 }
}

test "the empty word's own trace fits it, and so does an empty trace" {
  stemmed = Stemmer(RuleTable { ..drop_then_add(), min_letters: 0 }).stem("")
  expect stemmed.stem == "e" and replay("", stemmed.trace) == "e"
  expect replay("", []) == ""
}

expect replay("pony", []) == "pony"
expect replay("happinesses", [rule_step("es", ""), rule_step("iness", "y")]) == "happy"
expect replay("años", [rule_step("ños", "ñ")]) == "añ"

test "a trace of another word is refused at the step that doesn't fit" {
  expect replay("boxes", [rule_step("es", ""), rule_step("iness", "y")]) fails TraceMismatch {
    position: 1,
  }

  expect replay("", [rule_step("s", "")]) fails TraceMismatch { position: 0 }
  expect replay("cats", [
    rule_step("s", ""),
    rule_step("t", ""),
    rule_step("x", ""),
  ]) fails TraceMismatch { position: 2 }
}

test "an exception's step can be told from a rule's, whatever the rule's stage is named" {
  lookalike = Step { ..rule_step("ran", "run"), stage_name: "exception" }
  expect exception_step("ran", "run").is_exception() and not lookalike.is_exception()
  expect "{lookalike}" == "exception: -ran to -run"
  expect replay("veteran", [lookalike]) == "veterun"
}

test "an exception's step fits only the whole of its form" {
  trace: List<Step> = [exception_step("ran", "run")]
  expect replay("ran", trace) == "run"
  expect replay(each("veteran", "rans", "an", "Ran", ""), trace) fails TraceMismatch { position: 0 }
}

test "in a trace that's made by hand, an exception goes by what the steps before it left" {
  trace: List<Step> = [rule_step("s", ""), exception_step("ran", "run")]
  expect replay("rans", trace) == "run"
  expect replay("veterans", trace) fails TraceMismatch { position: 1 }
}

expect replay("ran", [exception_step("ran", "")]) fails TraceMismatch { position: 0 }

test "a lowering step can be told from an exception's, and from a rule's of any name" {
  lowering = lowering_step("Ran", "ran")
  expect lowering.is_lowering() and not lowering.is_exception()
  expect not exception_step("Ran", "ran").is_lowering()

  lookalike = Step { ..rule_step("Ran", "ran"), stage_name: "lower case" }
  expect not lookalike.is_lowering() and replay("OutRan", [lookalike]) == "Outran"
}

test "a lowering step fits only its exact, whole word" {
  trace: List<Step> = [lowering_step("Ran", "ran")]
  expect replay("Ran", trace) == "ran"
  expect replay(each("ran", "RAN", "OutRan", "Rans", ""), trace) fails TraceMismatch { position: 0 }
}

test "in a trace that's made by hand, a lowering goes by what the steps before it left" {
  trace: List<Step> = [rule_step("s", ""), lowering_step("Ran", "ran")]
  expect replay("Rans", trace) == "ran"
  expect replay("OutRans", trace) fails TraceMismatch { position: 1 }
}
