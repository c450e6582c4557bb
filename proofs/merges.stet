// Terms for the proof that each merge is true, and that none is missed.
part of stemmer

spec fn lists_pair(merges: [Merge], first: Str, second: Str) -> Bool {
  any merge in merges { merge.joins(first, second) }
}

spec fn lists_every_pair(merges: [Merge], family: [Stemmed]) -> Bool {
  every first in family {
    every second in family {
      first.word == second.word or lists_pair(merges, first.word, second.word)
    }
  }
}

spec fn Stemmer.is_merge_of(self, merge: Merge, family: [Stemmed]) -> Bool {
  @is_true_merge(merge) and every branch in merge.branches {
    every word in branch.words {
      any member in family { member.word == word }
    }
  }
}

// Whether these members of the family are together from this stage on.
spec fn Stemmer.is_cluster(self, cluster: [Size], family: [Stemmed], stage: Int) -> Bool {
  (every at in cluster { at < family.size }) and every i in cluster {
    every j in cluster { @stay_together(family[i].word, family[j].word, stage) }
  }
}

spec fn share_cluster(clusters: [List<Size>], first: Int, second: Int) -> Bool {
  any cluster in clusters {
    (any at in cluster { at == first }) and any at in cluster { at == second }
  }
}

// Whether the map sorts a cluster's members by the form in which they reach a stage.
spec fn Stemmer.is_grouping(
  self,
  by_form: Map<Text, List<Size>>,
  family: [Stemmed],
  cluster: [Size],
  stage: Int,
) -> Bool {
  (every at in cluster {
    any _, members in by_form { members.has(at) }
  })
    and every form, members in by_form {
      not members.is_empty() and every at in members {
        cluster.has(at) and at < family.size and @form_at(family[at].word, stage) == form
      }
    }
}

spec fn is_filed(merge: Merge, rule: Step, merges_of: Map<Step, List<Frozen<Merge>>>) -> Bool {
  merges_of.get(rule) is some(listed) and is_among(merge, listed)
}
