// The causes of splits in generated worlds. They're compared with a model, and then acted on.
import stemmer { Cause, Decision, RuleTable, Stemmer, Step }
import unicode

import ./helpers/models { spelling_of, steps_of }
import ./helpers/small_world { Word, World, every_word, spell }
import ./helpers/stemmers { negating, remade, without }
import ./helpers/wide_world { WideWorld }

// The plain model of a decision going the other way: stem the word again, by a table in which one
// rule's condition is negated, or which lacks one rule, or which leaves no word alone. A form has
// its exception, and then its base's decisions. A lowered word has its spelling's.
fn reversals(small: Stemmer, word: Str) -> List<Cause> {
  lower = unicode.lower(word)
  if small.ignore_case and small.protects(word) and lower != word {
    return [Cause { word, decision: :protected, stem_otherwise: small.stem(lower).stem }]
  }

  spelling_reversals(small, spelling_of(small, word)).map(cause => Cause { ..cause, word })
}

fn spelling_reversals(small: Stemmer, word: Str) -> List<Cause> {
  pair = small.exceptions().first_where(pair => pair.form == word)
    else return regular_reversals(small, word)

  if small.protects(word) {
    return [Cause { word, decision: :protected, stem_otherwise: small.stem(pair.base).stem }]
  }

  own = Cause {
    word,
    decision: :exception_applied(pair),
    stem_otherwise: Stemmer(small.rules).stem(word).stem,
  }

  [own] + regular_reversals(small, pair.base).map(cause => {
    decision: Decision = match cause.decision {
      :protected => :base_protected
      :too_short => :base_too_short
      :protected_and_too_short => :base_protected_and_too_short
      else => cause.decision
    }

    Cause { ..cause, word, decision }
  })
}

fn regular_reversals(small: Stemmer, word: Str) -> List<Cause> {
  is_too_short = word.char_count() < small.rules.min_letters
  if why_left_alone(small.protects(word), is_too_short) is some(decision) {
    unguarded = Stemmer(RuleTable { ..small.rules, min_letters: 0 })
    return [Cause { word, decision, stem_otherwise: unguarded.stem(word).stem }]
  }

  var found = List<Cause>()
  for step in steps_of(small).filter(step => not step.is_exception()) {
    decision: Decision = if small.stem(word).trace.has(step) {
      :fired(step)
    } else {
      :refused(step)
    }

    if_negated = negating(small, step, [word]).stem(word).stem
    found.push(Cause { word, decision, stem_otherwise: if_negated })

    if_removed = without(small, step, [word]).stem(word).stem
    if if_removed != if_negated {
      found.push(Cause { word, decision: :in_the_way(step), stem_otherwise: if_removed })
    }
  }

  found
}

table why_left_alone(is_protected: Bool, is_too_short: Bool) -> Decision? {
  true  | true  => :protected_and_too_short
  true  | false => :protected
  false | true  => :too_short
  false | false => none
}

test "the causes are the decisions whose opposites would join two parts" (
  world: World,
  numbers: [Word; 4],
) {
  expect_causes(world.stemmer(), Set.of(numbers.map(word => spell(word))).keys())
}

test "the causes are exact for tables of any shape and alphabet" (seed: u64) {
  world = WideWorld(seed)
  expect_causes(world.stemmer, world.words)
  for group in world.groups { expect_causes(world.stemmer, Set.of(group).keys()) }
}

test "the causes are exact when case is ignored" (seed: u64) {
  world = WideWorld.ignoring_case(seed)
  expect_causes(world.stemmer, world.words)
  for group in world.groups { expect_causes(world.stemmer, Set.of(group).keys()) }
}

fn expect_causes(small: Stemmer, words: [Text]) {
  reversals_of = Map.of(words, word => (word, reversals(small, word)))
  var expected = List<Cause>()
  for word in words {
    stem = small.stem(word).stem
    others = words.filter(other => small.stem(other).stem != stem)
    within_reach = others.map(other => small.stem(other).stem)
      + others.flat_map(other => reversals_of[other].map(cause => cause.stem_otherwise))

    expected += reversals_of[word].filter(
      cause => cause.stem_otherwise != stem and within_reach.has(cause.stem_otherwise)
    )
  }

  expect small.audit([words]).splits.flat_map(split => split.causes) == expected
}

fn rule_of(cause: Cause) -> Step? {
  match cause.decision {
    :fired(rule) | :refused(rule) | :in_the_way(rule) => rule
    :protected | :too_short | :protected_and_too_short | :exception_applied(_) => none
    :base_protected | :base_too_short | :base_protected_and_too_short => none
  }
}

fn Cause.names(self, rule: Step) -> Bool {
  if @decision is :exception_applied(pair) {
    return rule.is_exception() and pair.form == rule.suffix and pair.base == rule.replacement
  }

  rule_of(self) == rule
}

test "a split names every rule whose removal would join two of its words" (world: World) {
  expect_blame(world.stemmer(), every_word())
}

test "a split names those rules for tables of any shape and alphabet" (seed: u64) {
  world = WideWorld(seed)
  expect_blame(world.stemmer, world.words)
}

test "a split names those rules when case is ignored" (seed: u64) {
  world = WideWorld.ignoring_case(seed)
  expect_blame(world.stemmer, world.words)
}

// Each pair is audited alone, so that no third word can get the rule named for it.
fn expect_blame(small: Stemmer, words: [Text]) {
  for rule in steps_of(small) {
    changed = without(small, rule, words)
    for _, joined in words.group_by(word => changed.stem(word).stem) {
      for at, first in joined {
        for second in joined[at + 1..] {
          for split in small.audit([[first, second]]).splits {
            expect split.causes.any(cause => cause.names(rule))
          }
        }
      }
    }
  }
}

test "changing just what a cause says gives its word its stem" (world: World) {
  expect_true_causes(world.stemmer(), every_word())
}

test "a cause says all that has to change, for tables of any shape and alphabet" (seed: u64) {
  world = WideWorld(seed)
  expect_true_causes(world.stemmer, world.words)
}

test "a cause says all that has to change when case is ignored" (seed: u64) {
  world = WideWorld.ignoring_case(seed)
  expect_true_causes(world.stemmer, world.words)
}

fn expect_true_causes(small: Stemmer, words: [Text]) {
  for cause in small.audit([words]).splits.flat_map(split => split.causes) {
    expect acting_on(small, cause).stem(cause.word).stem == cause.stem_otherwise
  }
}

// The stemmer that a reader of the cause would make. It goes by the wording, which no claim covers.
fn acting_on(small: Stemmer, cause: Cause) -> Stemmer {
  Cause { word, .. } = cause
  said = "{cause}"
  if rule_of(cause) is some(rule) {
    if said.contains("in the way") { return without(small, rule, [word]) }
    return negating(small, rule, [word])
  }

  if said.contains("an exception applied") {
    return remade(small, [word], recipe => {
      recipe.exceptions.retain(pair => not said.ends_with("({pair.form} to {pair.base})"))
    })
  }

  spelling = spelling_of(small, word)
  subject: Text = if said.contains("its base") {
    small.base_of(spelling) else panic("no base")
  } else {
    spelling
  }

  remade(small, [word], recipe => {
    if said.contains("too short") { recipe.rules.min_letters = subject.char_count() }
    if said.contains("protected") { recipe.protected.retain(other => other != subject) }
  })
}
