// What the reports say about exceptions.
import stemmer { Cause, Exception, Stemmer }

import ./helpers/stemmers { english_with, negating }

fn merges(list: Str, words: [Text], protected: [Text] = []) -> Text {
  english_with(list, protected).merges(words).map(entry => "{entry}").join("\n")
}

test "exceptions merge words, like a stage before the first" {
  expect merges("went/go gone/go", ["go", "went", "gone", "going"]) == """
    exception: went to go
      go = go + went + gone
    exception: gone to go
      go = go + went + gone
    participle: drop -ing
      go = go, went, gone + going
    """
}

test "merges has exceptions in their list's order, where a repeat doesn't count" {
  expect merges("went/go ran/run gone/go went/go", ["gone", "run", "ran", "went"]) == """
    exception: went to go
      go = gone + went
    exception: ran to run
      run = run + ran
    exception: gone to go
      go = gone + went
    """
}

test "an exception isn't listed if a later stage is where the words meet" {
  expect merges("ran/run", ["ran", "runs"]) == "plural: drop -s\n  run = ran + runs"
}

test "a form stays with its protected base, and a word that passes through the base doesn't" {
  expect merges("mice/mouse", ["mouse", "mice", "mouses"], protected: ["mouse"])
    == "exception: mice to mouse\n  mouse = mouse + mice"
}

expect merges("ran/run", ["ran", "run"], protected: ["ran"]) == ""

test "a wrong merge names its exception" {
  expect "{english_with("found/find").audit([["find"], ["found"]])}" == """
    Groups 0, 1 were wrongly merged as find:
      find -> find
      found -> find (exception: found to find)
    """
}

test "a part lists its exceptions first, in their list's order" {
  audit = english_with("went/go gone/go").audit([["going", "gone", "went", "stop"]])
  expect audit.splits[0].parts[0].rules.map(rule => "{rule}")
    == ["exception: went to go", "exception: gone to go", "participle: drop -ing"]
}

fn causes(list: Str, take group: List<Text>, protected: [Text] = []) -> List<Text> {
  audit = english_with(list, protected).audit([group])
  audit.splits.flat_map(split => split.causes.map(cause => "{cause}"))
}

test "one exception can both split a group and wrongly merge two" {
  audit = english_with("found/find").audit([["find"], ["found", "founded"]])
  expect "{audit}" == """
    Group 1 was split:
      found -> find (exception: found to find)
      founded -> found (participle: drop -ed)
      found would stem to found, but an exception applied (found to find)
    Groups 0, 1 were wrongly merged as find:
      find -> find
      found -> find (exception: found to find)
    """

  pair = Exception { form: "found", base: "find" }
  expect audit.splits[0].causes
    == [Cause { word: "found", decision: :exception_applied(pair), stem_otherwise: "found" }]
}

test "an exception is a cause only if it kept words apart, and is then its form's first" {
  expect causes("painters/painter", ["painters", "paint"])
    == ["painters would stem to paint, but a rule refused it (last suffix: drop -er)"]

  expect causes("paints/painter", ["paints", "paint"]) == [
    "paints would stem to paint, but an exception applied (paints to painter)",
    "paints would stem to paint, but a rule refused it (last suffix: drop -er)",
  ]
}

test "without its exception, a short form would be left alone" {
  expect causes("is/be", ["is", "ises"])
    == ["is would stem to is, but an exception applied (is to be)"]
}

test "a rule that refused a base, fired on it or was in its way is a cause for the form" {
  expect causes("dying/die", ["dying", "died"]) == [
    "dying would stem to di, but a rule refused it (final e: drop -e)",
    "died would stem to die, but a rule refused it (participle: -ed to -e)",
  ]

  expect causes("foci/focus", ["foci", "focused"])
    == ["foci would stem to focus, but a rule fired (plural: drop -s)"]

  expect causes("summed/added", ["summed", "add"])
    == ["summed would stem to add, but a rule was in the way (participle: -dded to -d)"]
}

test "a form's cause says why its base was left alone" {
  expect causes("mice/mouse", ["mice", "mousing"], protected: ["mouse"])
    == ["mice would stem to mous, but its base is protected"]

  expect causes("aye/ay", ["aye", "ai"]) == ["aye would stem to ai, but its base is too short"]
  expect causes("aye/ay", ["aye", "ai"], protected: ["ay"])
    == ["aye would stem to ai, but its base is protected and too short"]
}

test "a protected form is just protected, however short it is" {
  expect causes("is/be", ["be", "is"], protected: ["is"])
    == ["is would stem to be, but it's protected"]
}

test "a protected form would get its base's stem, even if the base is protected too" {
  expect causes("mice/mouse", ["mice", "mouse"], protected: ["mice"])
    == ["mice would stem to mous, but it's protected"]

  expect causes("mice/mouse", ["mice", "mouse"], protected: ["mice", "mouse"])
    == ["mice would stem to mouse, but it's protected"]
}

// These are the examples in README.md.
test "acting on a split's causes can leave it split, where an exception mends it" {
  (word, plural, cause_count) = each(("virus", "viruses", 1), ("gas", "gases", 2))
  group: List<Text> = [word, plural]
  var changed = Stemmer(stemmer.english())
  causes = changed.audit([group]).splits[0].causes
  expect causes.size == cause_count and causes.all(cause => cause.stem_otherwise == word)
  for cause in causes {
    (:fired(rule) | :refused(rule)) = cause.decision else panic("a cause isn't a rule's")
    changed = negating(changed, rule, group)
  }

  expect changed.stem(word).stem == word and changed.stem(plural).stem == plural

  mended = english_with("viruses/virus gases/gas")
  expect mended.audit([["virus", "viruses"], ["gas", "gases"]]).is_clean()
}
