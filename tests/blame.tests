// What an audit blames for a split. splits.tests compares the causes with a model.
import stemmer { Cause, Rule, RuleTable, Stage, Stemmer, Step }

import ./helpers/models { spelling_of, steps_of }
import ./helpers/small_world { World, every_word }
import ./helpers/stemmers { negating, remade, without }
import ./helpers/wide_world { WideWorld }

fn one_stage(take rules: List<Rule>) -> RuleTable {
  RuleTable { stages: [Stage { name: "plural", rules }] }
}

// The table in README.md.
fn plurals() -> RuleTable {
  one_stage([
    Rule { suffix: "ies", replacement: "y", condition: :letters_at_least(2) },
    Rule { suffix: "ss", replacement: "ss" },
    Rule { suffix: "s", condition: :has_vowel },
  ])
}

fn causes(rules: RuleTable, take group: List<Text>, protected: [Text] = []) -> List<Text> {
  audit = Stemmer(rules, protected).audit([group])
  audit.splits.flat_map(split => split.causes.map(cause => "{cause}"))
}

test "a rule that fired can be in the way of a shorter one" {
  expect "{Stemmer(plurals()).audit([["movie", "movies"]])}" == """
    Group 0 was split:
      movie -> movie
      movies -> movy (plural: -ies to -y)
      movies would stem to movie, but a rule was in the way (plural: -ies to -y)
    """
}

test "a rule that was refused can be in the way" {
  expect causes(plurals(), ["tie", "ties"])
    == ["ties would stem to tie, but a rule was in the way (plural: -ies to -y)"]
}

test "a rule that changes nothing can be in the way" {
  rules = one_stage([Rule { suffix: "us", replacement: "us" }, Rule { suffix: "s" }])
  expect causes(rules, ["menu", "menus"])
    == ["menus would stem to menu, but a rule was in the way (plural: keep -us)"]
}

test "English's rules for doubled letters can be in the way" {
  expect causes(stemmer.english(), ["add", "added"])
    == ["added would stem to add, but a rule was in the way (participle: -dded to -d)"]

  expect causes(stemmer.english(), ["staff", "staffed", "staffing"]) == [
    "staffed would stem to staff, but a rule was in the way (participle: -ffed to -f)",
    "staffing would stem to staff, but a rule was in the way (participle: -ffing to -f)",
  ]
}

test "a rule that fired isn't listed again for the same word and stem" {
  expect causes(stemmer.english(), ["gas", "gases"]) == [
    "gas would stem to gas, but a rule fired (plural: drop -s)",
    "gases would stem to gas, but a rule refused it (final e: drop -e)",
  ]
}

test "a rule that was refused isn't listed again for the same word and stem" {
  rules = one_stage([
    Rule { suffix: "ies", replacement: "ie", condition: :letters_at_least(2) },
    Rule { suffix: "s" },
  ])

  expect causes(rules, ["tie", "ties"])
    == ["ties would stem to tie, but a rule refused it (plural: -ies to -ie)"]
}

test "a rule is in the way even if another rule is a cause for the same word and stem" {
  early = Stage { name: "early", rules: [Rule { suffix: "s", condition: :letters_at_least(9) }] }
  expect causes(RuleTable { stages: [early] + plurals().stages }, ["movie", "movies"]) == [
    "movies would stem to movie, but a rule refused it (early: drop -s)",
    "movies would stem to movie, but a rule was in the way (plural: -ies to -y)",
  ]
}

test "a rule that would leave nothing can't fire, but can be in the way" {
  rules = one_stage([Rule { suffix: "ies" }, Rule { suffix: "s" }])
  expect causes(rules, ["ie", "ies"])
    == ["ies would stem to ie, but a rule was in the way (plural: drop -ies)"]
}

test "a rule that's in the way can share the blame with another word's refusal" {
  rules = one_stage([
    Rule { suffix: "ies", replacement: "y" },
    Rule { suffix: "s" },
    Rule { suffix: "d", condition: :measure_at_least(1) },
  ])

  expect causes(rules, ["ties", "tied"]) == [
    "ties would stem to tie, but a rule was in the way (plural: -ies to -y)",
    "tied would stem to tie, but a rule refused it (plural: drop -d)",
  ]
}

test "two causes that only work together are both listed" {
  expect causes(stemmer.english(), ["discus", "discuss"]) == [
    "discus would stem to discus, but a rule fired (plural: drop -s)",
    "discuss would stem to discus, but a rule was in the way (plural: keep -ss)",
  ]
}

test "no rule is blamed if none would join the words" {
  audit = Stemmer(stemmer.english()).audit([["run", "running", "ran"]])
  expect audit.splits.map(split => split.causes.size) == [0]
  expect "{audit}".ends_with("\n  No single rule is to blame.")
}

test "a word that's both protected and too short has one cause that names the two" {
  expect causes(stemmer.english(), ["ay", "ays"], protected: ["ay"]) == [
    "ay would stem to ai, but it's protected and too short",
    "ays would stem to ay, but a rule fired (final y: -y to -i)",
  ]
}

test "a word is just too short if lowering the minimum is enough" {
  expect causes(stemmer.english(), ["ay", "ays"]) == [
    "ay would stem to ai, but it's too short",
    "ays would stem to ay, but a rule fired (final y: -y to -i)",
  ]
}

test "a word is just protected if unprotecting it is enough" {
  rules = RuleTable { ..stemmer.english(), min_letters: each(1, 2) }
  expect causes(rules, ["ay", "ays"], protected: ["ay"]) == [
    "ay would stem to ai, but it's protected",
    "ays would stem to ay, but a rule fired (final y: -y to -i)",
  ]

  expect Stemmer(rules).audit([["ay", "ays"]]).is_clean()
}

test "of two short, protected words, only the one that a rule would change is blamed" {
  expect causes(RuleTable { ..plurals(), min_letters: 4 }, ["ad", "ads"], protected: ["ad", "ads"])
    == ["ads would stem to ad, but it's protected and too short"]
}

fn rule_of(cause: Cause) -> Step? {
  match cause.decision {
    :fired(rule) | :refused(rule) | :in_the_way(rule) => rule
    :protected | :too_short | :protected_and_too_short | :exception_applied(_) => none
    :base_protected | :base_too_short | :base_protected_and_too_short => none
  }
}

fn Cause.names(self, rule: Step) -> Bool {
  if @decision is :exception_applied(pair) {
    return rule.is_exception() and pair.form == rule.suffix and pair.base == rule.replacement
  }

  rule_of(self) == rule
}

test "a split names every rule whose removal would join two of its words" (world: World) {
  expect_blame(world.stemmer(), every_word())
}

test "a split names those rules for tables of any shape and alphabet" (seed: u64) {
  world = WideWorld(seed)
  expect_blame(world.stemmer, world.words)
}

test "a split names those rules when case is ignored" (seed: u64) {
  world = WideWorld.ignoring_case(seed)
  expect_blame(world.stemmer, world.words)
}

// Each pair is audited alone, so that no third word can get the rule named for it.
fn expect_blame(small: Stemmer, words: [Text]) {
  for rule in steps_of(small) {
    changed = without(small, rule, words)
    for _, joined in words.group_by(word => changed.stem(word).stem) {
      for at, first in joined {
        for second in joined[at + 1..] {
          for split in small.audit([[first, second]]).splits {
            expect split.causes.any(cause => cause.names(rule))
          }
        }
      }
    }
  }
}

test "changing just what a cause says gives its word its stem" (world: World) {
  expect_true_causes(world.stemmer(), every_word())
}

test "a cause says all that has to change, for tables of any shape and alphabet" (seed: u64) {
  world = WideWorld(seed)
  expect_true_causes(world.stemmer, world.words)
}

test "a cause says all that has to change when case is ignored" (seed: u64) {
  world = WideWorld.ignoring_case(seed)
  expect_true_causes(world.stemmer, world.words)
}

fn expect_true_causes(small: Stemmer, words: [Text]) {
  for cause in small.audit([words]).splits.flat_map(split => split.causes) {
    expect acting_on(small, cause).stem(cause.word).stem == cause.stem_otherwise
  }
}

// The stemmer that a reader of the cause would make. It goes by the wording, which no claim covers.
fn acting_on(small: Stemmer, cause: Cause) -> Stemmer {
  Cause { word, .. } = cause
  said = "{cause}"
  if rule_of(cause) is some(rule) {
    if said.contains("in the way") { return without(small, rule, [word]) }
    return negating(small, rule, [word])
  }

  if said.contains("an exception applied") {
    return remade(small, [word], recipe => {
      recipe.exceptions.retain(pair => not said.ends_with("({pair.form} to {pair.base})"))
    })
  }

  spelling = spelling_of(small, word)
  subject: Text = if said.contains("its base") {
    small.base_of(spelling) else panic("no base")
  } else {
    spelling
  }

  remade(small, [word], recipe => {
    if said.contains("too short") { recipe.rules.min_letters = subject.char_count() }
    if said.contains("protected") { recipe.protected.retain(other => other != subject) }
  })
}
