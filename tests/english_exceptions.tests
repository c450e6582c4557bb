import stemmer { Exception, Stemmer, english_exceptions }

import ./helpers/reports { causes }
import ./helpers/stemmers { full_english }

test "there are at least 200 different pairs, of plain lower-case words" {
  pairs = english_exceptions()
  expect pairs.size >= 200 and full_english().exceptions() == pairs
  expect pairs.all(pair => "{pair.form}{pair.base}".bytes.all(byte => byte is 'a'..='z'))
}

test "every pair changes its form's stem" {
  regular = Stemmer(stemmer.english())
  english = full_english()
  idle = english_exceptions()
    .filter(pair => english.stem(pair.form).stem == regular.stem(pair.form).stem)
  expect idle == []
}

test "irregular verbs and plurals stay with their regular forms" {
  audit = full_english().audit([
    ["run", "runs", "running", "ran"],
    ["go", "goes", "going", "went", "gone"],
    ["write", "wrote", "written"],
    ["buy", "buys", "bought"],
    ["die", "dies", "died", "dying"],
    ["child", "children"],
    ["woman", "women"],
    ["knife", "knives"],
    ["index", "indexes", "indices"],
    ["analysis", "analyses"],
    ["be", "being", "am", "is", "are", "was", "were", "been"],
    ["have", "has", "having", "had"],
    ["do", "does", "doing", "did", "done"],
    ["fly", "flies", "flying", "flew", "flown"],
  ])

  expect "{audit}" == "No group was split or wrongly merged."
}

test "regular forms that the table misses find their bases, and no other word" {
  audit = full_english().audit([
    ["try", "tries", "tried", "trying"],
    ["cry", "cries", "cried"],
    ["spy", "spies", "spied"],
    ["sky", "skies"],
    ["ski", "skis"],
    ["half", "halves"],
    ["shelf", "shelves"],
    ["add", "adds", "added", "adding"],
    ["ad", "ads"],
  ])

  expect "{audit}" == "No group was split or wrongly merged."
  expect "{full_english().stem("tried")}" == "tried -> try (exception: tried to try)"
  expect Stemmer(stemmer.english()).stem("tried").stem == "tri"
}

test "womens finds women" {
  english = full_english()
  audit = english.audit([
    ["man", "men", "mens"],
    ["woman", "women", "womens"],
    ["child", "children", "childrens"],
    ["gentleman", "gentlemen", "gentlemens"],
  ])

  expect "{audit}" == "No group was split or wrongly merged."
  expect english.stem("omens").stem == "omen" and english.stem("analyses").stem == "analysi"

  any_case = full_english(ignore_case: true)
  expect "{any_case.stem("Womens")}"
    == "Womens -> woman (lower case: Womens to womens; exception: womens to woman)"
}

test "protecting women doesn't protect womens" {
  protecting = full_english(protected: ["women"])
  expect protecting.stem("women").stem == "women" and protecting.stem("womens").stem == "woman"
  expect causes(protecting, ["women", "womens"]) == [
    "women would stem to woman, but it's protected",
    "womens would stem to women, but an exception applied (womens to woman)",
  ]
}

test "the list merges no two of its bases" {
  by_base = english_exceptions().group_by(pair => pair.base)
  groups = by_base.map((base, pairs) => [base] + pairs.map(pair => pair.form))
  expect "{full_english().audit(groups)}" == "No group was split or wrongly merged."
}

test "a form that's commonly another word too is left out" {
  english = full_english()
  for word in ["left", "saw", "found"] { expect english.stem(word).stem == word }
  for word in "leaves lives rose ground wound bound bit lay felt fell bore shot axes bases".words() {
    expect english.base_of(word) is none
  }
}

test "a plural that can be a verb too is taken as the plural" {
  (form, noun, verb) = each(
    ("analyses", "analysis", "analyse"),
    ("calves", "calf", "calve"),
    ("halves", "half", "halve"),
    ("shelves", "shelf", "shelve"),
  )

  english = full_english()
  expect english.stem(form).stem == english.stem(noun).stem
  expect english.stem(form).stem != english.stem(verb).stem
}

test "LED is taken for a verb when case is ignored, unless led is protected or taken out" {
  pairs = english_exceptions()
  any_case = Stemmer.with_exceptions(stemmer.english(), pairs, ignore_case: true)
  expect ["LED", "LEDs", "SAT"].map(word => any_case.stem(word).stem) == ["lead", "led", "sit"]

  protecting = Stemmer.with_exceptions(stemmer.english(), pairs, ["led"], ignore_case: true)
  others = pairs.filter(pair => pair.form != "led")
  without = Stemmer.with_exceptions(stemmer.english(), others, ignore_case: true)
  for word in ["LED", "LEDs", "led"] {
    expect protecting.stem(word).stem == "led" and without.stem(word).stem == "led"
  }
}

test "a split is mended by adding a pair to the list" {
  groups: List<List<Text>> = [["run", "ran"], ["person", "persons", "people"]]
  expect "{full_english().audit(groups)}" == """
    Group 1 was split:
      person, persons -> person (plural: drop -s)
      people -> peopl (final e: drop -e)
      No single rule is to blame.
    """

  var pairs = english_exceptions()
  pairs.push(Exception { form: "people", base: "person" })
  mended = Stemmer.with_exceptions(stemmer.english(), pairs)
  expect mended.audit(groups).is_clean()
  expect "{mended.stem("people")}" == "people -> person (exception: people to person)"
}

// This is an example in README.md.
test "a form that the list lacks needs a pair of its own" {
  added = english_exceptions() + [Exception { form: "stuffed", base: "stuff" }]
  mended = Stemmer.with_exceptions(stemmer.english(), added)
  expect mended.audit([["stuff", "stuffed"]]).is_clean() and mended.stem("stuffing").stem == "stuf"
}
