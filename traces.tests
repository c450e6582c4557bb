fn step(suffix: Str, replacement: Str) -> Step {
  Step { stage: 0, rule: 0, stage_name: "plural", suffix, replacement }
}

expect replay("pony", []) == "pony"
expect replay("happinesses", [step("es", ""), step("iness", "y")]) == "happy"
expect replay("años", [step("ños", "ñ")]) == "añ"

test "a trace of another word is refused at the step that doesn't fit" {
  expect replay("boxes", [step("es", ""), step("iness", "y")]) fails TraceMismatch { position: 1 }
  expect replay("", [step("s", "")]) fails TraceMismatch { position: 0 }
  expect replay("cats", [step("s", ""), step("t", ""), step("x", "")]) fails TraceMismatch {
    position: 2,
  }
}

expect "{TraceMismatch { position: 2 }}" == "step 2 of the trace doesn't fit the word"

expect "{step("ies", "y")}" == "plural: -ies to -y"
expect "{step("s", "")}" == "plural: drop -s"
expect "{step("", "s")}" == "plural: add -s"
expect "{step("ss", "ss")}" == "plural: keep -ss"
