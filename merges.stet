// Finds where different words come together on the way to a shared stem.
part of stemmer

// In one stage, words that still differed were brought to the same `form`, and stayed together from
// there to their `stem`. There are at least two branches, and at most one of them has no rule.
pub data Merge { form: Text, stem: Text, branches: List<Branch> }

// Words that entered a merge as the same `form`. The rule is none if the stage didn't change them.
pub data Branch { form: Text, rule: Step?, words: List<Text> }

pub data RuleMerges { rule: Step, merges: List<Merge> }

// Says which of these words each rule merges, in the table's order. It leaves out a rule that only
// shortens words and brings none together.
pub fn Stemmer.merges(self, words: [Text]) -> List<RuleMerges> {
  var by_rule = Map<Step, List<Merge>>()
  for merge in @find_merges(Set.of(words)) {
    for rule in merge.rules() { by_rule.get_or_insert(rule, []).push(merge) }
  }

  var report = by_rule.map((rule, merges) => RuleMerges { rule, merges })
  report.sort_by(entry => entry.rule.position())
  report
}

// The rules that brought the branches together. There's always at least one.
pub fn Merge.rules(self) -> List<Step> { @branches.filter_map(branch => branch.rule) }

fn Stemmer.find_merges(self, words: Set<Text>) -> List<Merge> {
  var by_stem = Map<Text, List<Stemmed>>(), merges = List<Merge>()
  for word in words {
    stemmed = @stem(word)
    by_stem.get_or_insert(stemmed.stem, []).push(stemmed)
  }

  for _, family in by_stem {
    if family.size > 1 { merges += @merges_of_family(family) }
  }

  merges
}

// Takes words with one stem, and returns their merges from the first stage to the last. It works
// back from the stem, since a word may pass through a protected word's form without staying there.
fn Stemmer.merges_of_family(self, family: [Stemmed]) -> List<Merge> {
  var merges = List<Merge>(), clusters: List<List<Size>> = [List.filled_by(family.size, at => at)]
  for stage in reverse 0..@rules.stages.size {
    var earlier = List<List<Size>>()
    for cluster in clusters {
      by_form = cluster.group_by(at => family[at].form_before(stage))
      if by_form.size > 1 {
        first = family[cluster[0]]
        branches = by_form.map((form, members) => Branch {
          form,
          rule: family[members[0]].change_in(stage),
          words: members.map(at => family[at].word),
        })

        merges.push(Merge { form: first.form_before(stage + 1), stem: first.stem, branches })
      }

      earlier += by_form.values().filter(members => members.size > 1)
    }

    clusters = earlier
  }

  merges.reverse()
  merges
}

fn Stemmed.form_before(self, stage: Int) -> Text {
  claim result == traces.replayed(@word, steps_before(@trace, stage))

  replay(@word, @trace[..@trace.count(step => step.stage < stage)]) catch _ {
    panic("a word's own trace didn't fit it")
  }
}

fn Stemmed.change_in(self, stage: Int) -> Step? {
  @trace.first_where(step => step.stage == stage and step.changes_word())
}
