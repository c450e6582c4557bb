// What the reports cost. A test counts CPU time in steps, so the machine makes no difference.
import stemmer { Rule, RuleTable, Stage, Stemmer }
import tasks { Limits }

// Every form of each root. A form has one of `endings` suffixes from each stage.
data Language { stemmer: Stemmer, families: List<List<Text>> }

fn Language.new(roots: Size, stages: Size, endings: Size) -> Language {
  var rules = RuleTable { stages: [] }, families = List<List<Text>>()
  for root in 0..roots { families.push(["root{root}"]) }
  for stage in 0..stages {
    suffixes = List.filled_by(endings, at => "-{stage}.{at}")
    rules.stages.insert(0, Stage {
      name: "{stage}",
      rules: suffixes.map(suffix => Rule { suffix }),
    })

    for edit family in families {
      family = family.flat_map(form => suffixes.map(suffix => form + suffix))
    }
  }

  Language { stemmer: Stemmer(rules), families }
}

test "the merges of 100 verbs with 100 endings fit in 32 MB" {
  verbs = Language(roots: 100, stages: 1, endings: 100)
  words = verbs.families.flatten()
  expect tasks.isolated(limits: Limits { memory: 32 << 20 }, () => verbs.stemmer.merges(words).size)
    == 100
}
