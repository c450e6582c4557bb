fn step(suffix: Str, replacement: Str) -> Step {
  Step { stage: 0, rule: 0, stage_name: "plural", suffix, replacement }
}

expect replay("pony", []) == "pony"
expect replay("happinesses", [step("es", ""), step("iness", "y")]) == "happy"
expect replay("años", [step("ños", "ñ")]) == "añ"

test "a trace of another word is refused at the step that doesn't fit" {
  expect replay("boxes", [step("es", ""), step("iness", "y")]) fails TraceMismatch { position: 1 }
  expect replay("", [step("s", "")]) fails TraceMismatch { position: 0 }
  expect replay("cats", [step("s", ""), step("t", ""), step("x", "")]) fails TraceMismatch {
    position: 2,
  }
}

expect "{TraceMismatch { position: 2 }}" == "step 2 of the trace doesn't fit the word"

expect "{step("ies", "y")}" == "plural: -ies to -y"
expect "{step("s", "")}" == "plural: drop -s"
expect "{step("", "s")}" == "plural: add -s"
expect "{step("ss", "ss")}" == "plural: keep -ss"

expect "{exception_step("ran", "run")}" == "exception: ran to run"

test "an exception's step can be told from a rule's, whatever the rule's stage is named" {
  lookalike = Step { ..step("ran", "run"), stage_name: "exception" }
  expect exception_step("ran", "run").is_exception() and not lookalike.is_exception()
  expect "{lookalike}" == "exception: -ran to -run"
  expect replay("veteran", [lookalike]) == "veterun"
}

test "an exception's step fits only the whole of its form" {
  trace: List<Step> = [exception_step("ran", "run")]
  expect replay("ran", trace) == "run"
  expect replay(each("veteran", "rans", "an", "Ran", ""), trace) fails TraceMismatch { position: 0 }
}

test "in a trace that's made by hand, an exception goes by what the steps before it left" {
  trace: List<Step> = [step("s", ""), exception_step("ran", "run")]
  expect replay("rans", trace) == "run"
  expect replay("veterans", trace) fails TraceMismatch { position: 1 }
}

expect replay("ran", [exception_step("ran", "")]) fails TraceMismatch { position: 0 }

expect "{lowering_step("Ran", "ran")}" == "lower case: Ran to ran"

test "a lowering step can be told from an exception's, and from a rule's of any name" {
  lowering = lowering_step("Ran", "ran")
  expect lowering.is_lowering() and not lowering.is_exception()
  expect not exception_step("Ran", "ran").is_lowering()

  lookalike = Step { ..step("Ran", "ran"), stage_name: "lower case" }
  expect not lookalike.is_lowering() and replay("OutRan", [lookalike]) == "Outran"
}

test "a lowering step fits only its exact, whole word" {
  trace: List<Step> = [lowering_step("Ran", "ran")]
  expect replay("Ran", trace) == "ran"
  expect replay(each("ran", "RAN", "OutRan", "Rans", ""), trace) fails TraceMismatch { position: 0 }
}

test "in a trace that's made by hand, a lowering goes by what the steps before it left" {
  trace: List<Step> = [step("s", ""), lowering_step("Ran", "ran")]
  expect replay("Rans", trace) == "ran"
  expect replay("OutRans", trace) fails TraceMismatch { position: 1 }
}
