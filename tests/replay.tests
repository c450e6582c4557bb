// What a stored trace does to a word that it wasn't made for.
import stemmer { Rule, RuleTable, Stage, Stemmer, Step, TraceMismatch, replay }

fn english_trace(word: Str) -> List<Step> { Stemmer(stemmer.english()).stem(word).trace }

test "a step that would leave no letters fails like one whose suffix isn't there" {
  expect replay("s", english_trace("cats")) fails TraceMismatch { position: 0 }
  expect replay("dog", english_trace("cats")) fails TraceMismatch { position: 0 }
  expect replay("dogs", english_trace("cats")) == "dog"
}

test "the failure names the first step that doesn't fit, for either reason" {
  expect replay("ions", english_trace("connections")) fails TraceMismatch { position: 1 }
  expect replay("s", english_trace("connections")) fails TraceMismatch { position: 0 }
  expect replay("ion", english_trace("connections")) fails TraceMismatch { position: 0 }
}

test "one letter is enough to leave, even if it's the replacement's" {
  expect replay("lions", english_trace("connections")) == "l"
  expect replay("ies", english_trace("ponies")) == "i"
}

fn drop_then_add() -> RuleTable {
  RuleTable {
    stages: [
      Stage { name: "drop", rules: [Rule { suffix: "s" }] },
      Stage { name: "add", rules: [Rule { suffix: "", replacement: "e" }] },
    ],
  }
}

test "a step has to leave letters even if a later one would add some" {
  stemmed = Stemmer(drop_then_add()).stem("cats")
  expect stemmed.stem == "cate"
  expect replay("s", stemmed.trace) fails TraceMismatch { position: 0 }
}

test "the empty word's own trace fits it, and so does an empty trace" {
  stemmed = Stemmer(RuleTable { ..drop_then_add(), min_letters: 0 }).stem("")
  expect stemmed.stem == "e" and replay("", stemmed.trace) == "e"
  expect replay("", []) == ""
}
