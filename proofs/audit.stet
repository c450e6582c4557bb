// Terms and lemmas for the proof that an audit reports exactly the wrong merges.
part of stemmer

spec fn lists_group(groups_of: Map<Text, List<Size>>, word: Text, group: Size) -> Bool {
  groups_of.get(word) is some(positions) and positions.has(group)
}

// Whether the map says which of the first `count` groups each of their words is in.
spec fn is_index(groups_of: Map<Text, List<Size>>, groups: [List<Text>], count: Int) -> Bool {
  count <= groups.size
    and (every _, positions in groups_of { not positions.is_empty() })
    and every word: Text {
      every at: Size {
        lists_group(groups_of, word, at) == (at < count and groups[at].has(word))
      }
    }
}

spec fn are_in_order(groups_of: Map<Text, List<Size>>) -> Bool {
  every _, positions in groups_of { is_rising(positions) }
}

spec fn are_disjoint(own: [Size], theirs: [Size]) -> Bool {
  every group in theirs { not own.has(group) }
}

// This is `are_strangers`, by the index.
spec fn are_apart(groups_of: Map<Text, List<Size>>, first: Text, second: Text) -> Bool {
  groups_of.get(first) is some(own)
    and groups_of.get(second) is some(theirs)
    and are_disjoint(own, theirs)
}

spec fn have_different_forms(branches: [Branch]) -> Bool {
  every i, own in branches {
    every j, other in branches { i == j or own.form != other.form }
  }
}

// Whether each branch has a set, which holds the groups of each of its words and nothing else.
spec fn are_memberships(
  memberships: [Set<List<Size>>],
  merge: Merge,
  groups_of: Map<Text, List<Size>>,
) -> Bool {
  memberships.size == merge.branches.size and every at, branch in merge.branches {
    (every word in branch.words {
      groups_of.get(word) is some(own) and memberships[at].has(own)
    })
      and every theirs in memberships[at] {
        any word in branch.words { groups_of.get(word) == theirs }
      }
  }
}

// Whether each of the first `count` branches is a sample, or has the same groups as two that are.
spec fn are_samples(samples: [Size], memberships: [Set<List<Size>>], count: Int) -> Bool {
  count <= memberships.size and (every at in samples { at < count }) and every at in 0..count {
    samples.has(at) or any i in samples {
      any j in samples {
        i != j
          and memberships[i].keys() == memberships[at].keys()
          and memberships[j].keys() == memberships[at].keys()
      }
    }
  }
}

// Whether the word is in this branch, and shares no group with some word of another.
spec fn is_wronged(word: Text, merge: Merge, at: Int, groups_of: Map<Text, List<Size>>) -> Bool {
  0 <= at < merge.branches.size
    and merge.branches[at].words.has(word)
    and any other_at, other in merge.branches {
      other_at != at and any stranger in other.words { are_apart(groups_of, word, stranger) }
    }
}

// Whether these are the first `count` branches of the merge, cut down to their wronged words.
spec fn are_wronged(
  branches: [Branch],
  merge: Merge,
  groups_of: Map<Text, List<Size>>,
  count: Int,
) -> Bool {
  count <= merge.branches.size
    and (every kept in branches {
      any at in 0..count {
        is_branch_cut_from(kept, merge.branches[at])
          and every word in kept.words { is_wronged(word, merge, at, groups_of) }
      }
    })
    and every at in 0..count {
      every word in merge.branches[at].words {
        if is_wronged(word, merge, at, groups_of) {
          any kept in branches {
            kept.form == merge.branches[at].form and kept.words.has(word)
          }
        }
      }
    }
}

spec fn is_branch_cut_from(kept: Branch, branch: Branch) -> Bool {
  kept.form == branch.form
    and kept.rule == branch.rule
    and not kept.words.is_empty()
    and every word in kept.words { branch.words.has(word) }
}

spec fn is_merge_cut_from(cut: Merge, merge: Merge) -> Bool {
  cut.form == merge.form
    and cut.stem == merge.stem
    and cut.branches.size >= 2
    and have_different_forms(cut.branches)
    and every kept in cut.branches {
      any branch in merge.branches { is_branch_cut_from(kept, branch) }
    }
}

// This is `WrongMerge.is_wrong`, by the index.
spec fn has_only_strangers(wrong: WrongMerge, groups_of: Map<Text, List<Size>>) -> Bool {
  each_meets_a_stranger(wrong.merge.branches, groups_of) and every at: Size {
    wrong.groups.has(at) == any branch in wrong.merge.branches {
      any word in branch.words { lists_group(groups_of, word, at) }
    }
  }
}

spec fn each_meets_a_stranger(branches: [Branch], groups_of: Map<Text, List<Size>>) -> Bool {
  every branch in branches {
    every word in branch.words {
      any other in branches {
        other.form != branch.form
          and any stranger in other.words { are_apart(groups_of, word, stranger) }
      }
    }
  }
}

// A word that meets no stranger in the samples meets none in any branch.
proof fn samples_suffice(
  groups: [Size],
  own_branch: Size,
  memberships: [Set<List<Size>>],
  samples: [Size],
) {
  require are_samples(samples, memberships, memberships.size)
  require every at in samples {
    at == own_branch or every theirs in memberships[at] { not are_disjoint(groups, theirs) }
  }

  claim every at, branch in memberships {
    at == own_branch or every theirs in branch { not are_disjoint(groups, theirs) }
  }
}

// If one word is wronged by another, then so is that one, and both are kept.
proof fn wronged_keep_their_pairs(
  branches: [Branch],
  merge: Merge,
  groups_of: Map<Text, List<Size>>,
) {
  require are_wronged(branches, merge, groups_of, merge.branches.size),
    have_different_forms(merge.branches)
  claim each_meets_a_stranger(branches, groups_of) and branches.size != 1
  claim every first: Text {
    every second: Text {
      if merge.joins(first, second) and are_apart(groups_of, first, second) {
        any i, own in branches {
          any j, other in branches { i != j and own.words.has(first) and other.words.has(second) }
        }
      }
    }
  }

  prove every i, own in merge.branches {
    every j, other in merge.branches {
      every first in own.words {
        every second in other.words {
          if i != j and are_apart(groups_of, first, second) {
            is_wronged(first, merge, i, groups_of) and is_wronged(second, merge, j, groups_of)
          }
        }
      }
    }
  }
}

proof fn branches_differ(stemmer: Stemmer, merge: Merge) {
  require stemmer.is_true_merge(merge)
  claim have_different_forms(merge.branches)
}

proof fn cut_merge_is_true(stemmer: Stemmer, cut: Merge, merge: Merge) {
  require stemmer.is_true_merge(merge), is_merge_cut_from(cut, merge)
  claim stemmer.is_true_merge(cut)
}

proof fn cut_merge_is_wrong(
  wrong: WrongMerge,
  groups: [List<Text>],
  groups_of: Map<Text, List<Size>>,
) {
  require is_index(groups_of, groups, groups.size), has_only_strangers(wrong, groups_of)
  claim wrong.is_wrong(groups)

  prove every first: Text {
    every second: Text {
      are_apart(groups_of, first, second) == are_strangers(groups, first, second)
    }
  } by {
    apart_means_strangers(groups, groups_of, first, second)
  }
}

proof fn apart_means_strangers(
  groups: [List<Text>],
  groups_of: Map<Text, List<Size>>,
  first: Text,
  second: Text,
) {
  require is_index(groups_of, groups, groups.size)
  claim are_apart(groups_of, first, second) == are_strangers(groups, first, second)
}
