// Which words each rule merges, as `Stemmer.merges` reports them.
import stemmer { Branch, Merge, Rule, RuleTable, Stage, Stemmer, Step }

import ./helpers/models { lowerings_of, rules_that_merge, steps_of }
import ./helpers/reports { merges }
import ./helpers/small_world { World, every_word }
import ./helpers/stemmers { any_case, english_with }
import ./helpers/wide_world { WideWorld }

test "each rule lists the words that it brought together" {
  english = Stemmer(stemmer.english())
  report = english.merges(["connections", "connected", "connection", "running", "connected"])
  expect report.map(entry => "{entry.rule}") == ["plural: drop -s", "last suffix: drop -ion"]
  expect report[1].merges.map(merge => merge.value) == [
    Merge {
      form: "connect",
      stem: "connect",
      branches: [
        Branch { form: "connection", rule: report[1].rule, words: ["connections", "connection"] },
        Branch { form: "connect", rule: none, words: ["connected"] },
      ],
    },
  ]
}

test "a merge that two rules make is listed under both" {
  report = Stemmer(stemmer.english()).merges(["hopping", "hopped"])
  expect report.map(entry => entry.rule.suffix) == ["pped", "pping"]
  expect report[0].merges == report[1].merges
}

test "a word that only passes through a protected word isn't merged with it" {
  stages = ["s", "er"].map(suffix => Stage { name: suffix, rules: [Rule { suffix }] })
  expect Stemmer(RuleTable { stages }, ["river"]).merges(["river", "rivers"]).is_empty()
}

expect Stemmer(stemmer.english()).merges([]).is_empty()
expect Stemmer(RuleTable { stages: [] }).merges(["cat", "cats"]).is_empty()

test "exceptions merge words, like a stage before the first" {
  expect merges(english_with("went/go gone/go"), ["go", "went", "gone", "going"]) == """
    exception: went to go
      go = go + went + gone
    exception: gone to go
      go = go + went + gone
    participle: drop -ing
      go = go, went, gone + going
    """
}

test "merges has exceptions in their list's order, where a repeat doesn't count" {
  expect merges(english_with("went/go ran/run gone/go went/go"), ["gone", "run", "ran", "went"])
    == """
      exception: went to go
        go = gone + went
      exception: ran to run
        run = run + ran
      exception: gone to go
        go = gone + went
      """
}

test "an exception isn't listed if a later stage is where the words meet" {
  expect merges(english_with("ran/run"), ["ran", "runs"]) == "plural: drop -s\n  run = ran + runs"
}

test "a form stays with its protected base, and a word that passes through the base doesn't" {
  expect merges(english_with("mice/mouse", protected: ["mouse"]), ["mouse", "mice", "mouses"])
    == "exception: mice to mouse\n  mouse = mouse + mice"
}

expect merges(english_with("ran/run", protected: ["ran"]), ["ran", "run"]) == ""

test "lowering merges words, like a stage before the first" {
  expect merges(any_case(), ["cat", "Cat", "CAT", "Cats"]) == """
    lower case: CAT to cat
      cat = cat + Cat + CAT
    lower case: Cat to cat
      cat = cat + Cat + CAT
    plural: drop -s
      cat = cat, Cat, CAT + Cats
    """
}

test "lowering comes before the exceptions" {
  expect merges(any_case("ran/run"), ["run", "Ran", "ran"]) == """
    lower case: Ran to ran
      ran = Ran + ran
    exception: ran to run
      run = run + Ran, ran
    """
}

test "lowerings are sorted by the code points of their words" {
  // In UTF-16, the last of these would come before the one that's next to it.
  capitals: List<Text> = ["B", "BA", "Z", "aB", "É", "\u{ff21}", "\u{10400}"]
  words = capitals.reversed().flat_map(word => [word, any_case().stem(word).stem])
  expect any_case().merges(words).map(entry => entry.rule.suffix) == capitals
}

test "a protected word with capitals isn't merged with its other spellings" {
  expect merges(any_case(protected: ["US"]), ["US", "Us", "us"])
    == "lower case: Us to us\n  us = Us + us"
}

test "every pair of words is listed under just the rules that merge it" (world: World) {
  expect_merges(world.stemmer(), every_word())
}

test "the merges are exact for tables of any shape and alphabet" (seed: u64) {
  world = WideWorld(seed)
  expect_merges(world.stemmer, world.words)
}

test "the merges are exact when case is ignored" (seed: u64) {
  world = WideWorld.ignoring_case(seed)
  expect_merges(world.stemmer, world.words)
}

fn expect_merges(small: Stemmer, words: [Text]) {
  report = small.merges(words)
  rules = report.map(entry => entry.rule)
  expect rules == (lowerings_of(small, words) + steps_of(small)).filter(step => rules.has(step))
  expect report.all(
    entry => not entry.merges.is_empty() and entry.merges.size == Set.of(entry.merges).size
  )

  var listed = Map<(Text, Text), Set<Step>>()
  for entry in report {
    for merge in entry.merges {
      own = merge.branches.first_where(branch => branch.rule == entry.rule) else panic("no branch")
      expect merge.form == stemmer.replay(own.form, [entry.rule])
      for other in merge.branches.filter(branch => branch != own).flat_map(branch => branch.words) {
        for word in own.words {
          expect small.stem(word).stem == merge.stem
          listed.get_or_insert((min(word, other), max(word, other)), Set()).add(entry.rule)
        }
      }
    }
  }

  for first in words {
    for second in words.filter(word => word > first) {
      expect (listed.get((first, second)) else Set()) == rules_that_merge(small, first, second)
    }
  }
}
