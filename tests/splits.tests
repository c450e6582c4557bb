// Which groups an audit reports as split, and their parts. causes.tests has what it blames.
import stemmer { Split, Stemmer }

import ./helpers/models { lowerings_of, steps_of }
import ./helpers/small_world { Word, World, spell }
import ./helpers/stemmers { any_case, english_with }
import ./helpers/wide_world { WideWorld }

fn split_of(take group: List<Text>, protected: [Text] = []) -> Split {
  [split] = Stemmer(stemmer.english(), protected).audit([group]).splits else panic("not one split")
  split
}

test "a split lists each stem with its words and the rules that led there" {
  split = split_of(["running", "ran", "runs", "run", "runs"])
  expect split.parts.map(part => part.stem) == ["run", "ran"]
  expect split.parts.map(part => part.words) == [["running", "runs", "run"], ["ran"]]
  expect split.parts[0].rules.map(rule => rule.suffix) == ["s", "nning"]
  expect split.parts[1].rules.is_empty() and split.causes.is_empty()
}

expect Stemmer(stemmer.english()).audit([[], ["cat"], ["dog", "dogs"]]).splits.is_empty()

test "a part lists its exceptions first, in their list's order" {
  audit = english_with("went/go gone/go").audit([["going", "gone", "went", "stop"]])
  expect audit.splits[0].parts[0].rules.map(rule => "{rule}")
    == ["exception: went to go", "exception: gone to go", "participle: drop -ing"]
}

test "a part lists its lowerings first, by their words" {
  audit = any_case("ran/run").audit([["runs", "Runs", "Ran", "RUN", "stop"]])
  expect audit.splits[0].parts[0].rules.map(rule => "{rule}") == [
    "lower case: RUN to run",
    "lower case: Ran to ran",
    "lower case: Runs to runs",
    "exception: ran to run",
    "plural: drop -s",
  ]
}

test "exactly the groups with several stems are split" (world: World, numbers: List<[Word; 3]>) {
  expect_splits(world.stemmer(), numbers.map(group => group.map(word => spell(word))))
}

test "the splits are exact for tables of any shape and alphabet" (seed: u64) {
  world = WideWorld(seed)
  expect_splits(world.stemmer, world.groups)
}

test "the splits are exact when case is ignored" (seed: u64) {
  world = WideWorld.ignoring_case(seed)
  expect_splits(world.stemmer, world.groups)
}

fn expect_splits(small: Stemmer, groups: [List<Text>]) {
  splits = small.audit(groups).splits
  expect splits.map(split => split.group) == List
    .filled_by(groups.size, at => at)
    .filter(at => Set.of(groups[at].map(word => small.stem(word).stem)).size > 1)

  for split in splits {
    words = Set.of(groups[split.group]).keys()
    expect split.parts.flat_map(part => part.words).sorted() == words.sorted()
    for part in split.parts {
      expect part.words == words.filter(word => small.stem(word).stem == part.stem)
      steps = part.words.flat_map(word => small.stem(word).trace)
      changes = steps.filter(step => step.suffix != step.replacement)
      in_order = lowerings_of(small, words) + steps_of(small)
      expect part.rules == in_order.filter(step => changes.has(step))
    }
  }
}
