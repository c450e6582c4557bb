// Which words an audit reports as wrongly merged.
import random
import stemmer { Audit, Exception, RuleTable, Stemmer, Step }

import ./helpers/models { rules_that_merge }
import ./helpers/small_world { Word, World, spell }
import ./helpers/stemmers { any_case, english_with, full_english }
import ./helpers/wide_world { WideWorld }

fn audit(groups: [List<Text>]) -> Audit { Stemmer(stemmer.english()).audit(groups) }

test "groups that share a stem are reported, with the rule that joined them" {
  [wrong] = audit([["cat", "cats"], ["news"], ["new"]]).wrong_merges else panic("not one merge")
  expect wrong.groups == [1, 2] and wrong.merge.stem == "new"
  expect wrong.merge.branches.map(branch => branch.words) == [["news"], ["new"]]
  expect wrong.merge.rules().map(rule => "{rule}") == ["plural: drop -s"]
}

test "a rule that only merged words within a group isn't blamed" {
  wrong_merges = audit([["organ", "organs"], ["organize", "organized"]]).wrong_merges
  expect wrong_merges.flat_map(wrong => wrong.merge.rules()).map(rule => rule.suffix) == ["ize"]
}

test "protecting a word ends its wrong merge" {
  expect Stemmer(stemmer.english(), ["news"]).audit([["news"], ["new"]]).wrong_merges.is_empty()
}

test "a word in two groups belongs with both, and doesn't join them" {
  expect audit([["leaf", "leaves"], ["leave", "leaves"]]).wrong_merges.is_empty()
  [wrong] = audit([["bases", "based"], ["bases", "base"]]).wrong_merges else panic("not one merge")
  expect wrong.merge.branches.map(branch => branch.words) == [["base"], ["based"]]
}

expect audit([]).wrong_merges.is_empty()
expect audit([[], ["cat", "cat"], ["cat"]]).wrong_merges.is_empty()

test "a wrong merge names its exception" {
  expect "{english_with("found/find").audit([["find"], ["found"]])}" == """
    Groups 0, 1 were wrongly merged as find:
      find -> find
      found -> find (exception: found to find)
    """
}

test "a wrong merge names its lowering" {
  expect "{any_case().audit([["polish"], ["Polish"]])}" == """
    Groups 0, 1 were wrongly merged as polish:
      polish -> polish
      Polish -> polish (lower case: Polish to polish)
    """

  expect any_case(protected: ["Polish"]).audit([["polish"], ["Polish"]]).is_clean()
}

test "words can be wrongly merged by lowering, and again by a later stage" {
  expect "{full_english(ignore_case: true).audit([[], ["Ran"], ["ran"], ["runs"]])}" == """
    Groups 1, 2 were wrongly merged as run:
      Ran -> ran (lower case: Ran to ran)
      ran -> ran
    Groups 1, 2, 3 were wrongly merged as run:
      Ran, ran -> run
      runs -> run (plural: drop -s)
    """
}

test "of nine forms of one base, only the two that share no group are wrongly merged" {
  forms: List<Text> = ["one", "two", "three", "four", "five", "six", "seven", "eight", "nine"]
  numbers =
    Stemmer.with_exceptions(stemmer.english(), forms.map(form => Exception { form, base: "n" }))
  expect "{numbers.audit([forms[..8], forms[1..]])}" == """
    Groups 0, 1 were wrongly merged as n:
      one -> n (exception: one to n)
      nine -> n (exception: nine to n)
    """
}

test "exactly the pairs with one stem and no group in common are wrongly merged" (
  world: World,
  numbers: [[Word; 4]; 5],
) {
  expect_wrong_merges(world.stemmer(), numbers.map(group => group.map(word => spell(word))))
}

test "the wrong merges are exact for tables of any shape and alphabet" (seed: u64) {
  world = WideWorld(seed)
  expect_wrong_merges(world.stemmer, world.groups)
}

test "the wrong merges are exact when case is ignored" (seed: u64) {
  world = WideWorld.ignoring_case(seed)
  expect_wrong_merges(world.stemmer, world.groups)
}

test "the wrong merges are exact when many forms have one base" (seed: u64) {
  var rng = random.new(seed)
  words: List<Text> = List.filled_by(14, at => "{at}")
  pairs = words[1..].map(form => Exception { form, base: words[0] })

  // Most words are in most groups, so that many have the same ones, and few are strangers.
  groups = List.filled_by(1 + rng.below(3), _ => words.filter(_ => rng.below(4) > 0))
  expect_wrong_merges(Stemmer.with_exceptions(RuleTable { stages: [] }, pairs), groups)
}

fn expect_wrong_merges(small: Stemmer, groups: [List<Text>]) {
  are_strangers = Set.of(strangers(groups))

  var listed = Map<(Text, Text), Set<Step>>()
  for wrong in small.audit(groups).wrong_merges {
    var wronged = Set<Text>()
    for own in wrong.merge.branches {
      for other in wrong.merge.branches.filter(branch => branch != own) {
        for pair in every_pair(own.words, other.words).filter(pair => are_strangers.has(pair)) {
          listed[pair] = Set.of([own, other].filter_map(branch => branch.rule))
          wronged.add(pair.0)
        }
      }
    }

    expect wronged.size >= 2
    expect wronged == Set.of(wrong.merge.branches.flat_map(branch => branch.words))
    positions = List.filled_by(groups.size, at => at)
    expect wrong.groups == positions.filter(at => groups[at].any(word => wronged.has(word)))
  }

  merged = strangers(groups).filter(((a, b)) => small.stem(a).stem == small.stem(b).stem)
  expect listed == Map.of(merged, ((a, b)) => ((a, b), rules_that_merge(small, a, b)))
}

fn strangers(groups: [List<Text>]) -> List<(Text, Text)> {
  words = groups.flat_map(group => group)
  every_pair(words, words)
    .filter(((a, b)) => not groups.any(group => group.has(a) and group.has(b)))
}

fn every_pair(firsts: [Text], seconds: [Text]) -> List<(Text, Text)> {
  firsts.flat_map(first => seconds.map(second => (first, second)))
}
