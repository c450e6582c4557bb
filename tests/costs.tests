// What the reports cost. A test counts CPU time in steps, so the machine makes no difference.
import stemmer { Exception, Rule, RuleTable, Stage, Stemmer }
import tasks { Limits }

// Every form of each root. A form has one of `endings` suffixes from each stage.
data Language { stemmer: Stemmer, families: List<List<Text>> }

fn Language.new(roots: Size, stages: Size, endings: Size) -> Language {
  var rules = RuleTable { stages: [] }, families = List<List<Text>>()
  for root in 0..roots { families.push(["root{root}"]) }
  for stage in 0..stages {
    suffixes = List.filled_by(endings, at => "-{stage}.{at}")
    rules.stages.insert(0, Stage {
      name: "{stage}",
      rules: suffixes.map(suffix => Rule { suffix }),
    })

    for edit family in families {
      family = family.flat_map(form => suffixes.map(suffix => form + suffix))
    }
  }

  Language { stemmer: Stemmer(rules), families }
}

test "the merges of 100 verbs with 100 endings fit in 32 MB" {
  verbs = Language(roots: 100, stages: 1, endings: 100)
  words = verbs.families.flatten()
  expect tasks.isolated(limits: Limits { memory: 32 << 20 }, () => verbs.stemmer.merges(words).size)
    == 100
}

// Each has 4,096 words, from two for each stem to all of them for one.
fn any_language() -> Language {
  (stages, endings) = each((1, 2), (1, 16), (1, 256), (2, 8), (2, 64), (3, 16), (6, 2), (6, 4))
  Language(roots: 4096 / endings.pow(stages), stages, endings)
}

// This is about twice what the costliest case below needs.
const budget = Limits { cpu: :total(200ms), memory: 24 << 20 }

test "the merges of so many words fit one budget, however the rules bring them together" {
  language = any_language()
  words = language.families.flatten()
  rules = language.stemmer.rules.stages.sum(stage => stage.rules.size)
  expect tasks.isolated(limits: budget, () => language.stemmer.merges(words).size) == rules
}

test "an audit of two words that are each in 100,000 groups takes under 2 s" {
  english = Stemmer(stemmer.english())
  groups: List<List<Text>> = List.filled(100_000, ["new"]) + List.filled(100_000, ["news"])
  blamed = tasks.isolated(limits: Limits { cpu: :total(2s) }, () => {
    english.audit(groups).wrong_merges.map(wrong => wrong.groups.size)
  })

  expect blamed == [200_000]
}

type Grouping = by_root | all_in_one | each_alone | each_with_first | each_with_next

fn Grouping.of(self, families: [List<Text>]) -> List<List<Text>> {
  match self {
    :by_root => families
    :all_in_one => [families.flatten()]
    :each_alone => families.flatten().map(word => [word])
    :each_with_first => families.flat_map(family => family.map(word => [family[0], word]))
    :each_with_next =>
      families.flat_map(family => List.filled_by(family.size - 1, at => copy family[at..at + 2]))
  }
}

test "an audit of so many words fits one budget, however they're grouped and repeated" {
  (roots, stages, endings) = each((1, 1, 2), (1, 1, 64), (1, 2, 64), (32, 1, 32), (2048, 1, 2))
  language = Language(roots, stages, endings)
  grouping = each(Grouping.all)

  // The groups are repeated until they list about 32,768 words.
  once = grouping.of(language.families)
  repeats = 32_768 / once.sum(group => group.size)
  groups = once.flat_map(group => List.filled(repeats, group))

  has_no_wrong_merge =
    tasks.isolated(limits: budget, () => { language.stemmer.audit(groups).wrong_merges.is_empty() })

  keeps_families = grouping is :by_root | :all_in_one or (endings == 2 and grouping != :each_alone)
  expect has_no_wrong_merge == keeps_families
}

// Each family is a base, and then its forms. There are 100,000 forms in all.
fn Language.of_exceptions(bases: Size) -> Language {
  families: List<List<Text>> =
    List.filled_by(bases, base => { List.filled_by(100_000 / bases + 1, at => "{base}.{at}") })

  pairs = families.flat_map(family => family[1..].map(form => Exception { form, base: family[0] }))
  Language { stemmer: Stemmer.with_exceptions(stemmer.english(), pairs), families }
}

test "making a stemmer with 100,000 exceptions, and stemming them all, takes under 1 s" {
  stems = tasks.isolated(limits: Limits { cpu: :total(1s) }, () => {
    language = Language.of_exceptions(bases: 1000)
    Set.of(language.families.flatten().map(word => language.stemmer.stem(word).stem)).size
  })

  expect stems == 1000
}

test "a report on a few words takes under 1 ms, even with 100,000 exceptions" {
  english = Language.of_exceptions(bases: 1000).stemmer
  sizes = tasks.isolated(limits: Limits { cpu: :total(1ms) }, () => {
    audit = english.audit([["999.100", "998.100"], ["999.99"]])
    (audit.splits.size, audit.wrong_merges.size, english.merges(["999.100", "999.99"]).size)
  })

  expect sizes == (1, 1, 2)
}

test "an audit of 100,000 forms takes under 3 s, even if they all have one base" {
  set_time_limit(120s)
  language = Language.of_exceptions(bases: each(1, 50_000))
  grouping: Grouping = each(:by_root, :each_alone, :each_with_first)
  groups = grouping.of(language.families)
  is_clean = tasks.isolated(limits: Limits { cpu: :total(3s) }, () => {
    language.stemmer.audit(groups).is_clean()
  })

  expect is_clean == (grouping == :by_root)
}

test "the reports on 32,768 spellings of one word take under 1 s" {
  var words: List<Text> = [""]
  for letter in "characteristics".chars {
    words = words.flat_map(word => ["{word}{letter}", word + "{letter}".upper_ascii()])
  }

  english = Stemmer(stemmer.english(), ignore_case: true)
  grouping: Grouping = each(:by_root, :each_alone, :each_with_first)
  groups = grouping.of([words])
  answers = tasks.isolated(limits: Limits { cpu: :total(1s) }, () => {
    (english.merges(words).size, english.audit(groups).is_clean())
  })

  expect answers == (32_767, grouping == :by_root)
}
