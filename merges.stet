// Finds where different words come together on the way to a shared stem.
part of stemmer

// In one stage, words that still differed were brought to the same `form`, and stayed together from
// there to their `stem`. There are at least two branches, and at most one of them has no rule.
// The exceptions count as a stage here, and each of them as a rule. So does lowering, with a rule
// for each word that it changes.
pub data Merge { form: Text, stem: Text, branches: List<Branch> }

// Words that entered a merge as the same `form`. The rule is none if the stage didn't change them.
pub data Branch { form: Text, rule: Step?, words: List<Text> }

// A merge has a branch for each of its rules, and is listed under each of them. They share it,
// since copies would take memory by the square of their number.
pub data RuleMerges { rule: Step, merges: List<Frozen<Merge>> }

// Says which of these words each rule merges, in the table's order after any lowerings and
// exceptions. It leaves out a rule that only changes words and brings none together.
pub fn Stemmer.merges(self, words: [Text]) -> List<RuleMerges> {
  claim every entry in result {
    every merge in entry.merges {
      @is_true_merge(merge) and merge.has_only(words) and merge.names(entry.rule)
    }
  }

  claim every first in words {
    every second in words {
      if first != second and @stem_by(@rules, first) == @stem_by(@rules, second) {
        any entry in result {
          any merge in entry.merges { merge.joins(first, second) }
        }
      }
    }
  }

  // A merge that several rules make is listed under each of them.
  claim every entry in result {
    every merge in entry.merges { is_under_its_rules(merge, result) }
  }

  merges = @find_merges(Set.of(words))
  report = @by_rule(merges)
  prove every merge in merges {
    any branch in merge.branches { branch.rule is not none }
  }

  prove every merge in merges {
    any entry in report { is_among(merge, entry.merges) }
  }

  report
}

fn Stemmer.by_rule(self, merges: [Merge]) -> List<RuleMerges> {
  claim every entry in result {
    every merge in entry.merges { merges.has(merge.value) and merge.names(entry.rule) }
  }

  claim every merge in merges { is_under_its_rules(merge, result) }

  var merges_of = Map<Step, List<Frozen<Merge>>>()
  for done, merge in merges {
    invariant every rule, listed in merges_of {
      every filed in listed { merges.has(filed.value) and filed.names(rule) }
    }

    invariant every earlier in merges[..done] {
      every branch in earlier.branches {
        if branch.rule is some(rule) { is_filed(earlier, rule, merges_of) }
      }
    }

    rules = merge.rules()
    shared_merge = Frozen.of(merge)
    for seen, rule in rules {
      invariant every other, listed in merges_of {
        every filed in listed { merges.has(filed.value) and filed.names(other) }
      }

      invariant every earlier in merges[..done] {
        every branch in earlier.branches {
          if branch.rule is some(other) { is_filed(earlier, other, merges_of) }
        }
      }

      invariant every other in rules[..seen] { is_filed(merge, other, merges_of) }

      merges_of.get_or_insert(rule, []).push(shared_merge)
    }
  }

  var report = merges_of.map((rule, listed) => RuleMerges { rule, merges: listed })
  prove every rule, listed in merges_of {
    any entry in report { entry.rule == rule and entry.merges == listed }
  }

  prove every merge in merges { is_under_its_rules(merge, report) }
  spec unsorted = report
  report.sort_by(entry => @rank(entry.rule))
  prove every entry in unsorted { report.has(entry) }
  report
}

// The rules that brought the branches together. There's always at least one.
pub fn Merge.rules(self) -> List<Step> { @branches.filter_map(branch => branch.rule) }

fn Stemmer.find_merges(self, words: Set<Text>) -> List<Merge> {
  claim every merge in result { @is_true_merge(merge) and merge.has_only(words.keys()) }
  claim every first in words {
    every second in words {
      if first != second and @stem_by(@rules, first) == @stem_by(@rules, second) {
        lists_pair(result, first, second)
      }
    }
  }

  var by_stem = Map<Text, List<Stemmed>>(), merges = List<Merge>()
  for word in words {
    invariant every stem, family in by_stem {
      every member in family {
        @has_true_trace(member) and member.stem == stem and words.has(member.word)
      }
    }

    invariant every done in words {
      _rest.has(done) or any _, family in by_stem {
        any member in family { member.word == done }
      }
    }

    stemmed = @stem(word)
    by_stem.get_or_insert(stemmed.stem, []).push(stemmed)
  }

  for _, family in by_stem {
    invariant every merge in merges { @is_true_merge(merge) and merge.has_only(words.keys()) }
    invariant every stem, done in by_stem { _rest.has(stem) or lists_every_pair(merges, done) }

    prove every member in family { words.keys().has(member.word) }
    prove every merge: Merge {
      if @is_merge_of(merge, family) { merge.has_only(words.keys()) }
    }

    if family.size > 1 { merges += @merges_of_family(family) }
  }

  merges
}

// Takes words with one stem, and returns their merges from the first stage to the last. It works
// back from the stem, since a word may pass through a protected word's form without staying there.
fn Stemmer.merges_of_family(self, family: [Stemmed]) -> List<Merge> {
  proved require every member in family {
    @has_true_trace(member) and member.stem == family[0].stem
  }

  claim every merge in result { @is_merge_of(merge, family) }
  claim lists_every_pair(result, family)

  var merges = List<Merge>(), clusters: List<List<Size>> = [List.filled_by(family.size, at => at)]
  for stage in reverse lowering_stage..@rules.stages.size {
    // A cluster's words are together from this stage on.
    invariant every cluster in clusters { @is_cluster(cluster, family, stage) }

    // Two words stay in one cluster until a merge lists them. They differ at the start, so one
    // does.
    invariant every i in 0..family.size {
      every j in 0..family.size {
        family[i].word == family[j].word
          or lists_pair(merges, family[i].word, family[j].word)
          or share_cluster(clusters, i, j)
      }
    }

    var earlier = List<List<Size>>()
    for done, cluster in clusters {
      invariant every i in 0..family.size {
        every j in 0..family.size {
          family[i].word == family[j].word
            or lists_pair(merges, family[i].word, family[j].word)
            or share_cluster(earlier, i, j)
            or share_cluster(clusters[done..], i, j)
        }
      }

      by_form = @group_by_form(family, cluster, stage)
      if by_form.size > 1 { merges.push(@merge_of(family, cluster, stage, by_form)) }
      earlier += by_form.values().filter(members => members.size > 1)
    }

    clusters = earlier
  }

  prove every member in family { @form_at(member.word, lowering_stage) == member.word }

  merges.reverse()
  merges
}

fn Stemmer.group_by_form(
  self,
  family: [Stemmed],
  cluster: [Size],
  stage: StageNumber,
) -> Map<Text, List<Size>> {
  proved require every member in family { @has_true_trace(member) }
  proved require stage < @rules.stages.size, @is_cluster(cluster, family, stage + 1)
  claim @is_grouping(result, family, cluster, stage)
  claim every _, members in result { @is_cluster(members, family, stage) }

  // With `group_by`, the proof is too long a search to be sure of in a user's project.
  var by_form = Map<Text, List<Size>>()
  for done, at in cluster {
    invariant @is_grouping(by_form, family, cluster[..done], stage)

    form = family[at].form_before(stage)
    by_form.get_or_insert(form, []).push(at)
  }

  by_form
}

// The merge of a cluster that's together after a stage, but entered it with these forms.
fn Stemmer.merge_of(
  self,
  family: [Stemmed],
  cluster: [Size],
  stage: StageNumber,
  by_form: Map<Text, List<Size>>,
) -> Merge {
  proved require every member in family { @has_true_trace(member) }
  proved require stage < @rules.stages.size, @is_cluster(cluster, family, stage + 1)
  proved require @is_grouping(by_form, family, cluster, stage), by_form.size > 1
  claim @is_merge_of(result, family)
  claim every i in cluster {
    every j in cluster {
      result.joins(family[i].word, family[j].word)
        or any _, members in by_form { members.has(i) and members.has(j) }
    }
  }

  first = family[cluster[0]]
  branches = by_form.map((form, members) => Branch {
    form,
    rule: family[members[0]].change_in(stage),
    words: members.map(at => family[at].word),
  })

  merge = Merge { form: first.form_before(stage + 1), stem: first.stem, branches }
  spec entries = by_form.entry_list()
  prove every b, branch in merge.branches {
    branch.form == entries[b].key
      and branch.words.size == entries[b].value.size
      and every k, at in entries[b].value { branch.words[k] == family[at].word }
  }

  prove every b, branch in merge.branches {
    every word in branch.words {
      any at in cluster { entries[b].value.has(at) and family[at].word == word }
    }
  }

  prove every branch in merge.branches { @is_branch(branch, merge, stage) }
  prove @is_merge_in(merge, stage)
  merge
}

fn Stemmed.form_before(self, stage: Int) -> Text {
  proved require traces.fits(@word, @trace)
  claim never panics
  claim result == traces.replayed(@word, steps_before(@trace, stage))

  replay(@word, @trace[..@trace.count(step => step.stage < stage)]) catch _ {
    panic("a word's own trace didn't fit it")
  }
}

fn Stemmed.change_in(self, stage: Int) -> read Step? {
  claim result == change_among(@trace, stage)

  @trace.first_where(step => step.stage == stage and step.changes_word())
}

// Whether the two words are in different branches of this merge.
pub spec fn Merge.joins(self, first: Str, second: Str) -> Bool {
  any i, own in @branches {
    any j, other in @branches { i != j and own.words.has(first) and other.words.has(second) }
  }
}

pub spec fn Merge.names(self, rule: Step) -> Bool {
  any branch in @branches { branch.rule == rule }
}

pub spec fn is_under_its_rules(merge: Merge, report: [RuleMerges]) -> Bool {
  every branch in merge.branches {
    if branch.rule is some(rule) {
      any entry in report { entry.rule == rule and is_among(merge, entry.merges) }
    }
  }
}

pub spec fn is_among(merge: Merge, listed: [Frozen<Merge>]) -> Bool {
  any other in listed { other.value == merge }
}

pub spec fn Merge.has_only(self, words: [Text]) -> Bool {
  every branch in @branches {
    every word in branch.words { words.has(word) }
  }
}

// Whether some stage brings the branches together for good, by the rules that they name.
pub spec fn Stemmer.is_true_merge(self, merge: Merge) -> Bool {
  opaque

  any stage in lowering_stage..@rules.stages.size { @is_merge_in(merge, stage) }
}

spec fn Stemmer.is_merge_in(self, merge: Merge, stage: Int) -> Bool {
  opaque

  merge.branches.size >= 2
    and (every branch in merge.branches { @is_branch(branch, merge, stage) })
    and every i, own in merge.branches {
      every j, other in merge.branches {
        if i != j {
          own.form != other.form and every first in own.words {
            every second in other.words { @stay_together(first, second, stage + 1) }
          }
        }
      }
    }
}

// Whether the branch's words enter the stage with its form, and its rule gives them the merge's.
spec fn Stemmer.is_branch(self, branch: Branch, merge: Merge, stage: Int) -> Bool {
  not branch.words.is_empty()
    and @is_change(branch.rule, stage, branch.form, merge.form)
    and every word in branch.words {
      @form_at(word, stage) == branch.form
        and @form_at(word, stage + 1) == merge.form
        and @stem_by(@rules, word) == merge.stem
    }
}

// Whether two words have the same form when they reach this stage, and ever after.
spec fn Stemmer.stay_together(self, first: Str, second: Str, stage: Int) -> Bool {
  every later in stage..=@rules.stages.size { @form_at(first, later) == @form_at(second, later) }
}
