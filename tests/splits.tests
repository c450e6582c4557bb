import stemmer { Cause, Decision, RuleTable, Split, Stemmer }
import unicode

import ./helpers/models { lowerings_of, spelling_of, steps_of }
import ./helpers/small_world { Word, World, spell }
import ./helpers/stemmers { negating, without }
import ./helpers/wide_world { WideWorld }

fn split_of(take group: List<Text>, protected: [Text] = []) -> Split {
  [split] = Stemmer(stemmer.english(), protected).audit([group]).splits else panic("not one split")
  split
}

// Each cause, as its word, what was decided, and the stem that it would otherwise have.
fn causes(split: Split) -> List<Text> {
  split.causes.map(cause => {
    decision = match cause.decision {
      :fired(rule) => "fired -{rule.suffix}"
      :refused(rule) => "refused -{rule.suffix}"
      :in_the_way(rule) => "in the way -{rule.suffix}"
      :protected => "protected"
      :too_short => "too short"
      :protected_and_too_short => "protected and too short"
      :exception_applied(_) => "exception applied"
      :base_protected => "base protected"
      :base_too_short => "base too short"
      :base_protected_and_too_short => "base protected and too short"
    }

    "{cause.word} {decision} {cause.stem_otherwise}"
  })
}

test "a split lists each stem with its words and the rules that led there" {
  split = split_of(["running", "ran", "runs", "run", "runs"])
  expect split.parts.map(part => part.stem) == ["run", "ran"]
  expect split.parts.map(part => part.words) == [["running", "runs", "run"], ["ran"]]
  expect split.parts[0].rules.map(rule => rule.suffix) == ["s", "nning"]
  expect split.parts[1].rules.is_empty() and split.causes.is_empty()
}

test "a rule that removed too much is a cause" {
  expect causes(split_of(["focus", "focused"])).has("focus fired -s focus")
}

test "a rule whose condition held it back is a cause" {
  expect causes(split_of(["paint", "painter"])) == ["painter refused -er paint"]
}

test "two decisions can share the blame" {
  expect causes(split_of(["gas", "gases"])) == ["gas fired -s gas", "gases refused -e gas"]
}

test "leaving a word alone can be a cause" {
  expect causes(split_of(["cats", "cat"], ["cats"])) == ["cats protected cat"]
  expect causes(split_of(["ay", "ays"])) == ["ay too short ai", "ays fired -y ay"]
}

test "a word that's both protected and too short has one cause for the two" {
  expect causes(split_of(["ay", "ays"], ["ay"]))
    == ["ay protected and too short ai", "ays fired -y ay"]
}

expect Stemmer(stemmer.english()).audit([[], ["cat"], ["dog", "dogs"]]).splits.is_empty()

test "exactly the groups with several stems are split" (world: World, numbers: List<[Word; 3]>) {
  expect_splits(world.stemmer(), numbers.map(group => group.map(word => spell(word))))
}

test "the splits are exact for tables of any shape and alphabet" (seed: u64) {
  world = WideWorld(seed)
  expect_splits(world.stemmer, world.groups)
}

test "the splits are exact when case is ignored" (seed: u64) {
  world = WideWorld.ignoring_case(seed)
  expect_splits(world.stemmer, world.groups)
}

fn expect_splits(small: Stemmer, groups: [List<Text>]) {
  splits = small.audit(groups).splits
  expect splits.map(split => split.group) == List
    .filled_by(groups.size, at => at)
    .filter(at => Set.of(groups[at].map(word => small.stem(word).stem)).size > 1)

  for split in splits {
    words = Set.of(groups[split.group]).keys()
    expect split.parts.flat_map(part => part.words).sorted() == words.sorted()
    for part in split.parts {
      expect part.words == words.filter(word => small.stem(word).stem == part.stem)
      steps = part.words.flat_map(word => small.stem(word).trace)
      changes = steps.filter(step => step.suffix != step.replacement)
      in_order = lowerings_of(small, words) + steps_of(small)
      expect part.rules == in_order.filter(step => changes.has(step))
    }
  }
}

// The plain model of a decision going the other way: stem the word again, by a table in which one
// rule's condition is negated, or which lacks one rule, or which leaves no word alone. A form has
// its exception, and then its base's decisions. A lowered word has its spelling's.
fn reversals(small: Stemmer, word: Str) -> List<Cause> {
  lower = unicode.lower(word)
  if small.ignore_case and small.protects(word) and lower != word {
    return [Cause { word, decision: :protected, stem_otherwise: small.stem(lower).stem }]
  }

  spelling_reversals(small, spelling_of(small, word)).map(cause => Cause { ..cause, word })
}

fn spelling_reversals(small: Stemmer, word: Str) -> List<Cause> {
  pair = small.exceptions().first_where(pair => pair.form == word)
    else return regular_reversals(small, word)

  if small.protects(word) {
    return [Cause { word, decision: :protected, stem_otherwise: small.stem(pair.base).stem }]
  }

  own = Cause {
    word,
    decision: :exception_applied(pair),
    stem_otherwise: Stemmer(small.rules).stem(word).stem,
  }

  [own] + regular_reversals(small, pair.base).map(cause => {
    decision: Decision = match cause.decision {
      :protected => :base_protected
      :too_short => :base_too_short
      :protected_and_too_short => :base_protected_and_too_short
      else => cause.decision
    }

    Cause { ..cause, word, decision }
  })
}

fn regular_reversals(small: Stemmer, word: Str) -> List<Cause> {
  is_too_short = word.char_count() < small.rules.min_letters
  if why_left_alone(small.protects(word), is_too_short) is some(decision) {
    unguarded = Stemmer(RuleTable { ..small.rules, min_letters: 0 })
    return [Cause { word, decision, stem_otherwise: unguarded.stem(word).stem }]
  }

  var found = List<Cause>()
  for step in steps_of(small).filter(step => not step.is_exception()) {
    decision: Decision = if small.stem(word).trace.has(step) {
      :fired(step)
    } else {
      :refused(step)
    }

    if_negated = negating(small, step, [word]).stem(word).stem
    found.push(Cause { word, decision, stem_otherwise: if_negated })

    if_removed = without(small, step, [word]).stem(word).stem
    if if_removed != if_negated {
      found.push(Cause { word, decision: :in_the_way(step), stem_otherwise: if_removed })
    }
  }

  found
}

table why_left_alone(is_protected: Bool, is_too_short: Bool) -> Decision? {
  true  | true  => :protected_and_too_short
  true  | false => :protected
  false | true  => :too_short
  false | false => none
}

test "the causes are the decisions whose opposites would join two parts" (
  world: World,
  numbers: [Word; 4],
) {
  expect_causes(world.stemmer(), Set.of(numbers.map(word => spell(word))).keys())
}

test "the causes are exact for tables of any shape and alphabet" (seed: u64) {
  world = WideWorld(seed)
  expect_causes(world.stemmer, world.words)
  for group in world.groups { expect_causes(world.stemmer, Set.of(group).keys()) }
}

test "the causes are exact when case is ignored" (seed: u64) {
  world = WideWorld.ignoring_case(seed)
  expect_causes(world.stemmer, world.words)
  for group in world.groups { expect_causes(world.stemmer, Set.of(group).keys()) }
}

fn expect_causes(small: Stemmer, words: [Text]) {
  reversals_of = Map.of(words, word => (word, reversals(small, word)))
  var expected = List<Cause>()
  for word in words {
    stem = small.stem(word).stem
    others = words.filter(other => small.stem(other).stem != stem)
    within_reach = others.map(other => small.stem(other).stem)
      + others.flat_map(other => reversals_of[other].map(cause => cause.stem_otherwise))

    expected += reversals_of[word].filter(
      cause => cause.stem_otherwise != stem and within_reach.has(cause.stem_otherwise)
    )
  }

  expect small.audit([words]).splits.flat_map(split => split.causes) == expected
}
