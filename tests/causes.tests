// What an audit blames for a split, by example. causes_generated.tests has the generated cases.
import stemmer { Cause, Exception, Rule, RuleTable, Stage, Stemmer }

import ./helpers/reports { causes, kind_of }
import ./helpers/stemmers { any_case, english, english_with, full_english, negating }

fn one_stage(take rules: List<Rule>) -> RuleTable {
  RuleTable { stages: [Stage { name: "plural", rules }] }
}

// The table in README.md.
fn plurals() -> RuleTable {
  one_stage([
    Rule { suffix: "ies", replacement: "y", condition: :letters_at_least(2) },
    Rule { suffix: "ss", replacement: "ss" },
    Rule { suffix: "s", condition: :has_vowel },
  ])
}

// The same causes as `causes` gives, by their decisions and not their wording.
fn kinds(reporter: Stemmer, take group: List<Text>) -> List<Text> {
  reporter.audit([group]).splits
    .flat_map(split => split.causes.map(cause => kind_of(cause.decision)))
}

test "a rule that removed too much is a cause" {
  expect kinds(english(), ["focus", "focused"]) == ["fired"]
  expect causes(english(), ["focus", "focused"])
    .has("focus would stem to focus, but a rule fired (plural: drop -s)")
}

test "a rule whose condition held it back is a cause" {
  expect kinds(english(), ["paint", "painter"]) == ["refused"]
  expect causes(english(), ["paint", "painter"])
    == ["painter would stem to paint, but a rule refused it (last suffix: drop -er)"]
}

test "a rule that fired can be in the way of a shorter one" {
  expect "{Stemmer(plurals()).audit([["movie", "movies"]])}" == """
    Group 0 was split:
      movie -> movie
      movies -> movy (plural: -ies to -y)
      movies would stem to movie, but a rule was in the way (plural: -ies to -y)
    """
}

test "a rule that was refused can be in the way" {
  expect causes(Stemmer(plurals()), ["tie", "ties"])
    == ["ties would stem to tie, but a rule was in the way (plural: -ies to -y)"]
}

test "a rule that changes nothing can be in the way" {
  rules = one_stage([Rule { suffix: "us", replacement: "us" }, Rule { suffix: "s" }])
  expect causes(Stemmer(rules), ["menu", "menus"])
    == ["menus would stem to menu, but a rule was in the way (plural: keep -us)"]
}

test "English's rules for doubled letters can be in the way" {
  expect causes(english(), ["add", "added"])
    == ["added would stem to add, but a rule was in the way (participle: -dded to -d)"]

  expect causes(english(), ["staff", "staffed", "staffing"]) == [
    "staffed would stem to staff, but a rule was in the way (participle: -ffed to -f)",
    "staffing would stem to staff, but a rule was in the way (participle: -ffing to -f)",
  ]
}

test "two decisions can share the blame, and a rule that fired isn't also listed as in the way" {
  expect kinds(english(), ["gas", "gases"]) == ["fired", "refused"]
  expect causes(english(), ["gas", "gases"]) == [
    "gas would stem to gas, but a rule fired (plural: drop -s)",
    "gases would stem to gas, but a rule refused it (final e: drop -e)",
  ]
}

test "a rule that was refused isn't listed again for the same word and stem" {
  rules = one_stage([
    Rule { suffix: "ies", replacement: "ie", condition: :letters_at_least(2) },
    Rule { suffix: "s" },
  ])

  expect causes(Stemmer(rules), ["tie", "ties"])
    == ["ties would stem to tie, but a rule refused it (plural: -ies to -ie)"]
}

test "a rule is in the way even if another rule is a cause for the same word and stem" {
  early = Stage { name: "early", rules: [Rule { suffix: "s", condition: :letters_at_least(9) }] }
  expect causes(Stemmer(RuleTable { stages: [early] + plurals().stages }), ["movie", "movies"]) == [
    "movies would stem to movie, but a rule refused it (early: drop -s)",
    "movies would stem to movie, but a rule was in the way (plural: -ies to -y)",
  ]
}

test "a rule that would leave nothing can't fire, but can be in the way" {
  rules = one_stage([Rule { suffix: "ies" }, Rule { suffix: "s" }])
  expect causes(Stemmer(rules), ["ie", "ies"])
    == ["ies would stem to ie, but a rule was in the way (plural: drop -ies)"]
}

test "a rule that's in the way can share the blame with another word's refusal" {
  rules = one_stage([
    Rule { suffix: "ies", replacement: "y" },
    Rule { suffix: "s" },
    Rule { suffix: "d", condition: :measure_at_least(1) },
  ])

  expect causes(Stemmer(rules), ["ties", "tied"]) == [
    "ties would stem to tie, but a rule was in the way (plural: -ies to -y)",
    "tied would stem to tie, but a rule refused it (plural: drop -d)",
  ]
}

test "two causes that only work together are both listed" {
  expect causes(english(), ["discus", "discuss"]) == [
    "discus would stem to discus, but a rule fired (plural: drop -s)",
    "discuss would stem to discus, but a rule was in the way (plural: keep -ss)",
  ]
}

test "no rule is blamed if none would join the words" {
  audit = Stemmer(stemmer.english()).audit([["run", "running", "ran"]])
  expect audit.splits.map(split => split.causes.size) == [0]
  expect "{audit}".ends_with("\n  No single rule is to blame.")
}

test "a word that's both protected and too short has one cause that names the two" {
  expect kinds(english(protected: ["ay"]), ["ay", "ays"]) == ["protected and too short", "fired"]
  expect causes(english(protected: ["ay"]), ["ay", "ays"]) == [
    "ay would stem to ai, but it's protected and too short",
    "ays would stem to ay, but a rule fired (final y: -y to -i)",
  ]
}

test "a word is just too short if lowering the minimum is enough" {
  expect kinds(english(), ["ay", "ays"]) == ["too short", "fired"]
  expect causes(english(), ["ay", "ays"]) == [
    "ay would stem to ai, but it's too short",
    "ays would stem to ay, but a rule fired (final y: -y to -i)",
  ]
}

test "a word is just protected if unprotecting it is enough" {
  expect kinds(english(protected: ["cats"]), ["cats", "cat"]) == ["protected"]
  expect causes(english(protected: ["cats"]), ["cats", "cat"])
    == ["cats would stem to cat, but it's protected"]

  rules = RuleTable { ..stemmer.english(), min_letters: each(1, 2) }
  expect causes(Stemmer(rules, protected: ["ay"]), ["ay", "ays"]) == [
    "ay would stem to ai, but it's protected",
    "ays would stem to ay, but a rule fired (final y: -y to -i)",
  ]

  expect Stemmer(rules).audit([["ay", "ays"]]).is_clean()
}

test "of two short, protected words, only the one that a rule would change is blamed" {
  expect causes(Stemmer(RuleTable { ..plurals(), min_letters: 4 }, protected: ["ad", "ads"]), [
    "ad", "ads",
  ]) == ["ads would stem to ad, but it's protected and too short"]
}

test "one exception can both split a group and wrongly merge two" {
  audit = english_with("found/find").audit([["find"], ["found", "founded"]])
  expect "{audit}" == """
    Group 1 was split:
      found -> find (exception: found to find)
      founded -> found (participle: drop -ed)
      found would stem to found, but an exception applied (found to find)
    Groups 0, 1 were wrongly merged as find:
      find -> find
      found -> find (exception: found to find)
    """

  pair = Exception { form: "found", base: "find" }
  expect audit.splits[0].causes
    == [Cause { word: "found", decision: :exception_applied(pair), stem_otherwise: "found" }]
}

test "an exception is a cause only if it kept words apart, and is then its form's first" {
  expect causes(english_with("painters/painter"), ["painters", "paint"])
    == ["painters would stem to paint, but a rule refused it (last suffix: drop -er)"]

  expect causes(english_with("paints/painter"), ["paints", "paint"]) == [
    "paints would stem to paint, but an exception applied (paints to painter)",
    "paints would stem to paint, but a rule refused it (last suffix: drop -er)",
  ]
}

test "without its exception, a short form would be left alone" {
  expect causes(english_with("is/be"), ["is", "ises"])
    == ["is would stem to is, but an exception applied (is to be)"]
}

test "a rule that refused a base, fired on it or was in its way is a cause for the form" {
  expect causes(english_with("dying/die"), ["dying", "died"]) == [
    "dying would stem to di, but a rule refused it (final e: drop -e)",
    "died would stem to die, but a rule refused it (participle: -ed to -e)",
  ]

  expect causes(english_with("foci/focus"), ["foci", "focused"])
    == ["foci would stem to focus, but a rule fired (plural: drop -s)"]

  expect causes(english_with("summed/added"), ["summed", "add"])
    == ["summed would stem to add, but a rule was in the way (participle: -dded to -d)"]
}

test "a form's cause says why its base was left alone" {
  expect causes(english_with("mice/mouse", protected: ["mouse"]), ["mice", "mousing"])
    == ["mice would stem to mous, but its base is protected"]

  expect causes(english_with("aye/ay"), ["aye", "ai"])
    == ["aye would stem to ai, but its base is too short"]
  expect causes(english_with("aye/ay", protected: ["ay"]), ["aye", "ai"])
    == ["aye would stem to ai, but its base is protected and too short"]
}

test "a protected form is just protected, however short it is" {
  expect causes(english_with("is/be", protected: ["is"]), ["be", "is"])
    == ["is would stem to be, but it's protected"]
}

test "a protected form would get its base's stem, even if the base is protected too" {
  expect causes(english_with("mice/mouse", protected: ["mice"]), ["mice", "mouse"])
    == ["mice would stem to mous, but it's protected"]

  expect causes(english_with("mice/mouse", protected: ["mice", "mouse"]), ["mice", "mouse"])
    == ["mice would stem to mouse, but it's protected"]
}

test "an exception is a cause for a word that's lowered to its form" {
  expect "{any_case("found/find").audit([["Found", "founded"]])}" == """
    Group 0 was split:
      Found -> find (lower case: Found to found; exception: found to find)
      founded -> found (participle: drop -ed)
      Found would stem to found, but an exception applied (found to find)
    """
}

test "a lowered word has its lower-case spelling's causes" {
  expect causes(any_case(), ["GAS", "Gas", "Gases"]) == [
    "GAS would stem to gas, but a rule fired (plural: drop -s)",
    "Gas would stem to gas, but a rule fired (plural: drop -s)",
    "Gases would stem to gas, but a rule refused it (final e: drop -e)",
  ]

  expect causes(any_case(), ["AY", "ai"]) == ["AY would stem to ai, but it's too short"]
  expect causes(any_case("aye/ay"), ["Aye", "ai"])
    == ["Aye would stem to ai, but its base is too short"]
  expect causes(any_case(protected: ["cats"]), ["Cats", "cat"])
    == ["Cats would stem to cat, but it's protected"]

  expect causes(any_case("is/be", protected: ["is"]), ["IS", "be"])
    == ["IS would stem to be, but it's protected"]
}

test "a word that's lowered to a form has its base's causes" {
  audit = full_english(protected: ["mouse"], ignore_case: true).audit([["Mice", "mousing"]])
  expect "{audit}" == """
    Group 0 was split:
      Mice -> mouse (lower case: Mice to mice; exception: mice to mouse)
      mousing -> mous (participle: drop -ing)
      Mice would stem to mous, but its base is protected
    """
}

test "lowering isn't a cause, even if the words would share a stem without it" {
  expect causes(any_case(protected: ["Cat"]), ["Cat", "Cats"])
    == ["Cat would stem to cat, but it's protected"]
}

test "a protected word with capitals would get its lower-case spelling's stem" {
  expect causes(any_case(protected: ["AIDS"]), ["AIDS", "aid"])
    == ["AIDS would stem to aid, but it's protected"]

  expect causes(any_case("is/be", protected: ["IS"]), ["IS", "be"])
    == ["IS would stem to be, but it's protected"]

  expect causes(any_case(protected: ["US"]), ["US", "us"])
    == ["US would stem to us, but it's protected"]
  expect causes(any_case(protected: ["News", "news"]), ["News", "news"])
    == ["News would stem to news, but it's protected"]
}

// These are the examples in README.md.
test "acting on a split's causes can leave it split, where an exception mends it" {
  (word, plural, cause_count) = each(("virus", "viruses", 1), ("gas", "gases", 2))
  group: List<Text> = [word, plural]
  var changed = Stemmer(stemmer.english())
  causes = changed.audit([group]).splits[0].causes
  expect causes.size == cause_count and causes.all(cause => cause.stem_otherwise == word)
  for cause in causes {
    (:fired(rule) | :refused(rule)) = cause.decision else panic("a cause isn't a rule's")
    changed = negating(changed, rule, group)
  }

  expect changed.stem(word).stem == word and changed.stem(plural).stem == plural

  mended = english_with("viruses/virus gases/gas")
  expect mended.audit([["virus", "viruses"], ["gas", "gases"]]).is_clean()
}
