// Terms and lemmas for the proof that an audit reports exactly the wrong merges.
part of stemmer

spec fn lists_group(groups_of: Map<Text, Membership>, word: Text, group: Size) -> Bool {
  groups_of.get(word) is some(positions) and positions.has(group)
}

// Whether the map says which of the first `count` groups each of their words is in.
spec fn is_index(groups_of: Map<Text, Membership>, groups: [List<Text>], count: Int) -> Bool {
  count <= groups.size
    and (every _, positions in groups_of { not positions.is_empty() })
    and every word: Text {
      every at: Size {
        lists_group(groups_of, word, at) == (at < count and groups[at].has(word))
      }
    }
}

spec fn GroupIndex.is_for(self, groups: [List<Text>]) -> Bool {
  opaque

  is_index(@groups_of, groups, groups.size)
}

spec fn are_in_order(groups_of: Map<Text, Membership>) -> Bool {
  every _, positions in groups_of { is_rising(positions) }
}

spec fn are_disjoint(own: [Size], theirs: [Size]) -> Bool {
  every group in theirs { not own.has(group) }
}

// This is the plain `are_strangers`, by the index.
spec fn GroupIndex.are_strangers(self, first: Text, second: Text) -> Bool {
  @groups_of.get(first) is some(own)
    and @groups_of.get(second) is some(theirs)
    and are_disjoint(own, theirs)
}

spec fn GroupIndex.has_words_of(self, branches: [Branch]) -> Bool {
  every branch in branches {
    every word in branch.words { @groups_of.has(word) }
  }
}

// Whether the group has a word of one of these branches.
spec fn GroupIndex.has_word_in(self, group: Size, branches: [Branch]) -> Bool {
  any branch in branches {
    any word in branch.words { lists_group(@groups_of, word, group) }
  }
}

spec fn have_different_forms(branches: [Branch]) -> Bool {
  every i, own in branches {
    every j, other in branches { i == j or own.form != other.form }
  }
}

// Whether each branch has a set, which holds the membership of each of its words and nothing else.
spec fn StrangerSearch.is_for(self, merge: Merge, index: GroupIndex) -> Bool {
  @memberships.size == merge.branches.size and every at, branch in merge.branches {
    (every word in branch.words {
      index.groups_of.get(word) is some(own) and @memberships[at].has(own)
    })
      and every theirs in @memberships[at] {
        any word in branch.words { index.groups_of.get(word) == theirs }
      }
  }
}

// This is what `meets_stranger` would say if it tried every branch.
spec fn StrangerSearch.has_stranger(self, own: [Size], own_branch: Size) -> Bool {
  any at, branch in @memberships {
    at != own_branch and any theirs in branch { are_disjoint(own, theirs) }
  }
}

// Whether each of the first `count` branches is a sample, or has the memberships of two that are.
spec fn are_samples(samples: [Size], memberships: [Set<Membership>], count: Int) -> Bool {
  count <= memberships.size and (every at in samples { at < count }) and every at in 0..count {
    samples.has(at) or any i in samples {
      any j in samples {
        i != j
          and memberships[i].keys() == memberships[at].keys()
          and memberships[j].keys() == memberships[at].keys()
      }
    }
  }
}

// Whether the word is in this branch, and has a stranger in another.
spec fn GroupIndex.is_wronged(self, word: Text, merge: Merge, at: Int) -> Bool {
  0 <= at < merge.branches.size
    and merge.branches[at].words.has(word)
    and any other_at, other in merge.branches {
      other_at != at and any stranger in other.words { @are_strangers(word, stranger) }
    }
}

// Whether these are the first `count` branches of the merge, cut down to their wronged words.
spec fn GroupIndex.are_wronged(self, branches: [Branch], merge: Merge, count: Int) -> Bool {
  count <= merge.branches.size
    and (every kept in branches {
      any at in 0..count {
        is_branch_cut_from(kept, merge.branches[at])
          and every word in kept.words { @is_wronged(word, merge, at) }
      }
    })
    and every at in 0..count {
      every word in merge.branches[at].words {
        if @is_wronged(word, merge, at) {
          any kept in branches {
            kept.form == merge.branches[at].form and kept.words.has(word)
          }
        }
      }
    }
}

spec fn is_branch_cut_from(kept: Branch, branch: Branch) -> Bool {
  kept.form == branch.form
    and kept.rule == branch.rule
    and not kept.words.is_empty()
    and every word in kept.words { branch.words.has(word) }
}

spec fn is_merge_cut_from(cut: Merge, merge: Merge) -> Bool {
  cut.form == merge.form
    and cut.stem == merge.stem
    and cut.branches.size >= 2
    and have_different_forms(cut.branches)
    and every kept in cut.branches {
      any branch in merge.branches { is_branch_cut_from(kept, branch) }
    }
}

// This is `WrongMerge.is_wrong`, by the index.
spec fn GroupIndex.is_wrong(self, wrong: WrongMerge) -> Bool {
  @each_meets_a_stranger(wrong.merge.branches) and every at: Size {
    wrong.groups.has(at) == @has_word_in(at, wrong.merge.branches)
  }
}

spec fn GroupIndex.each_meets_a_stranger(self, branches: [Branch]) -> Bool {
  every branch in branches {
    every word in branch.words {
      any other in branches {
        other.form != branch.form and any stranger in other.words { @are_strangers(word, stranger) }
      }
    }
  }
}

// A word that meets no stranger in the samples meets none in any branch.
proof fn samples_suffice(search: StrangerSearch, own: [Size], own_branch: Size) {
  require every at in search.samples {
    at == own_branch or every theirs in search.memberships[at] { not are_disjoint(own, theirs) }
  }

  claim not search.has_stranger(own, own_branch)
}

// Comparing memberships gives the same answer as comparing words.
proof fn search_finds_wronged(
  search: StrangerSearch,
  index: GroupIndex,
  merge: Merge,
  at: Size,
  word: Text,
) {
  require search.is_for(merge, index), at < merge.branches.size
  claim index.is_wronged(word, merge, at)
    == (merge.branches[at].words.has(word) and search.has_stranger(index.groups_of[word], at))
}

// If one word is wronged by another, then so is that one, and both are kept.
proof fn wronged_keep_their_pairs(index: GroupIndex, branches: [Branch], merge: Merge) {
  require index.are_wronged(branches, merge, merge.branches.size),
    have_different_forms(merge.branches)
  claim index.each_meets_a_stranger(branches) and branches.size != 1
  claim every first: Text {
    every second: Text {
      if merge.joins(first, second) and index.are_strangers(first, second) {
        any i, own in branches {
          any j, other in branches { i != j and own.words.has(first) and other.words.has(second) }
        }
      }
    }
  }

  prove every i, own in merge.branches {
    every j, other in merge.branches {
      every first in own.words {
        every second in other.words {
          if i != j and index.are_strangers(first, second) {
            index.is_wronged(first, merge, i) and index.is_wronged(second, merge, j)
          }
        }
      }
    }
  }
}

proof fn branches_differ(stemmer: Stemmer, merge: Merge) {
  require stemmer.is_true_merge(merge)
  claim have_different_forms(merge.branches)
}

proof fn cut_merge_is_true(stemmer: Stemmer, cut: Merge, merge: Merge) {
  require stemmer.is_true_merge(merge), is_merge_cut_from(cut, merge)
  claim stemmer.is_true_merge(cut)
}

proof fn cut_merge_is_wrong(index: GroupIndex, wrong: WrongMerge, groups: [List<Text>]) {
  require index.is_for(groups), index.is_wrong(wrong)
  claim wrong.is_wrong(groups)

  prove every first: Text {
    every second: Text {
      index.are_strangers(first, second) == are_strangers(groups, first, second)
    }
  } by {
    index_knows_strangers(index, groups, first, second)
  }
}

proof fn index_knows_strangers(index: GroupIndex, groups: [List<Text>], first: Text, second: Text) {
  require index.is_for(groups)
  claim index.are_strangers(first, second) == are_strangers(groups, first, second)
}
