// Checks a table against groups of words that belong together.
part of stemmer

// A group is known by its position in the list that was audited.
pub data Audit { splits: List<Split>, wrong_merges: List<WrongMerge> }

// A merge, cut down to the words that it brought together with a word that they share no group
// with. `groups` are the groups of those words, in order.
pub data WrongMerge { groups: List<Size>, merge: Merge }

// Two words belong together if some group has both. A word may be in several groups, as "leaves"
// may be with "leaf" and with "leave", and that doesn't make those two belong together.
pub fn Stemmer.audit(self, groups: [List<Text>]) -> Audit {
  claim every split in result.splits { split.group < groups.size }
  claim every split in result.splits { @has_true_parts(split, groups[split.group]) }
  claim every split in result.splits { @has_true_causes(split, groups[split.group]) }
  claim every split in result.splits { @names_every_obstacle(split, groups[split.group]) }
  claim every split in result.splits { @names_every_exception(split, groups[split.group]) }
  claim every at, group in groups {
    @keeps_together(group) == not any split in result.splits { split.group == at }
  }

  claim every wrong in result.wrong_merges {
    @is_true_merge(wrong.merge) and wrong.is_wrong(groups)
  }

  claim @lists_every_wrong_pair(result.wrong_merges, groups)

  var splits = List<Split>()
  for at, group in groups {
    invariant every split in splits {
      split.group < at and @has_true_causes(split, groups[split.group])
    }

    if @find_split(at, group) is some(split) { splits.push(split) }
  }

  Audit { splits, wrong_merges: @wrong_merges(groups) }
}

pub fn Audit.is_clean(self) -> Bool { @splits.is_empty() and @wrong_merges.is_empty() }

fn Stemmer.wrong_merges(self, groups: [List<Text>]) -> List<WrongMerge> {
  claim every wrong in result { @is_true_merge(wrong.merge) and wrong.is_wrong(groups) }
  claim @lists_every_wrong_pair(result, groups)

  groups_of = groups_by_word(groups)
  words = Set.of(groups_of.keys())
  merges = @find_merges(words)
  prove every word: Text { words.has(word) == groups_of.has(word) }
  prove every group in groups {
    every word in group { words.has(word) }
  }

  prove every first in words {
    every second in words {
      are_apart(groups_of, first, second) == are_strangers(groups, first, second)
    }
  } by {
    apart_means_strangers(groups, groups_of, first, second)
  }

  var found = List<WrongMerge>()
  for done, merge in merges {
    invariant every earlier in merges[..done] {
      every first in words {
        every second in words {
          if earlier.joins(first, second) and are_apart(groups_of, first, second) {
            any wrong in found { wrong.merge.joins(first, second) }
          }
        }
      }
    }

    proof branches_differ(self, merge)
    wrong = cut_to_wronged(merge, groups_of) else continue
    proof cut_merge_is_true(self, wrong.merge, merge)
    proof cut_merge_is_wrong(wrong, groups, groups_of)
    found.push(wrong)
  }

  prove every first in words {
    every second in words {
      if are_strangers(groups, first, second)
          and @stem_by(@rules, first) == @stem_by(@rules, second) {
        any wrong in found { wrong.merge.joins(first, second) }
      }
    }
  } by {
    prove first != second and lists_pair(merges, first, second)
  }

  found
}

fn groups_by_word(groups: [List<Text>]) -> Map<Text, List<Size>> {
  claim is_index(result, groups, groups.size) and are_in_order(result)

  var groups_of = Map<Text, List<Size>>()
  for at, group in groups {
    invariant is_index(groups_of, groups, at) and are_in_order(groups_of)

    spec before = groups_of
    words = Set.of(group)
    for word in words {
      invariant every _, positions in groups_of { not positions.is_empty() }
      invariant are_in_order(groups_of)
      invariant every other: Text {
        every position: Size {
          lists_group(groups_of, other, position)
            == (lists_group(before, other, position)
              or (position == at and group.has(other) and not _rest.has(other)))
        }
      }

      groups_of.get_or_insert(word, []).push(at)
    }
  }

  groups_of
}

fn cut_to_wronged(merge: Merge, groups_of: Map<Text, List<Size>>) -> WrongMerge? {
  proved require have_different_forms(merge.branches), are_in_order(groups_of)
  proved require every branch in merge.branches {
    every word in branch.words { groups_of.has(word) }
  }

  claim if result is some(wrong) {
    is_merge_cut_from(wrong.merge, merge) and has_only_strangers(wrong, groups_of)
  }

  claim every first: Text {
    every second: Text {
      if merge.joins(first, second) and are_apart(groups_of, first, second) {
        result is some(wrong) and wrong.merge.joins(first, second)
      }
    }
  }

  // Words with the same groups count once here, so that a large group isn't compared pair by pair.
  memberships = merge.branches.map(branch => Set.of(branch.words.map(word => groups_of[word])))
  prove are_memberships(memberships, merge, groups_of)
  samples = samples_of(memberships)

  var branches = List<Branch>(), groups = Set<Size>()
  for at, branch in merge.branches {
    invariant are_wronged(branches, merge, groups_of, at) and have_different_forms(branches)
    invariant every group: Size {
      groups.has(group) == any kept in branches {
        any word in kept.words { lists_group(groups_of, word, group) }
      }
    }

    words = wronged_words(merge, at, groups_of, memberships, samples)
    spec before = groups
    for seen, word in words {
      invariant every group: Size {
        groups.has(group)
          == (before.has(group)
            or any earlier in words[..seen] { lists_group(groups_of, earlier, group) })
      }

      groups.extend(groups_of[word])
    }

    if not words.is_empty() { branches.push(Branch { ..branch, words }) }
  }

  proof wronged_keep_their_pairs(branches, merge, groups_of)
  if branches.is_empty() { return none }
  WrongMerge { groups: groups.keys().sorted(), merge: Merge { ..merge, branches } }
}

// The positions of the branches that a word has to be compared with. Each exception makes a branch,
// so there may be a great many. Of those with the same groups, two are enough, since at most one of
// them is the word's own.
fn samples_of(memberships: [Set<List<Size>>]) -> List<Size> {
  claim are_samples(result, memberships, memberships.size)

  // Most merges have a few branches, and then it's faster to keep them all.
  if memberships.size <= 8 { return List.filled_by(memberships.size, at => at) }

  var samples = List<Size>(), by_groups = Map<List<List<Size>>, List<Size>>()
  for at, branch in memberships {
    invariant are_samples(samples, memberships, at)
    invariant every groups, alike in by_groups {
      is_rising(alike) and every i in alike {
        samples.has(i) and i < at and memberships[i].keys() == groups
      }
    }

    edit alike = by_groups.get_or_insert(branch.keys(), [])
    if alike.size < 2 {
      alike.push(at)
      samples.push(at)
    }
  }

  samples
}

// The words of one branch that share no group with some word of another.
fn wronged_words(
  merge: Merge,
  at: Size,
  groups_of: Map<Text, List<Size>>,
  memberships: [Set<List<Size>>],
  samples: [Size],
) -> List<Text> {
  proved require at < merge.branches.size, are_memberships(memberships, merge, groups_of)
  proved require are_in_order(groups_of), are_samples(samples, memberships, memberships.size)
  claim every word: Text { result.has(word) == is_wronged(word, merge, at, groups_of) }

  merge.branches[at].words.filter(word => meets_stranger(groups_of[word], at, memberships, samples))
}

// Whether some word of another branch is in none of these groups.
fn meets_stranger(
  groups: [Size],
  own_branch: Size,
  memberships: [Set<List<Size>>],
  samples: [Size],
) -> Bool {
  proved require is_rising(groups), are_samples(samples, memberships, memberships.size)
  proved require every branch in memberships {
    every theirs in branch { is_rising(theirs) }
  }

  claim result == any at, branch in memberships {
    at != own_branch and any theirs in branch { are_disjoint(groups, theirs) }
  }

  for at in samples {
    if at != own_branch and memberships[at].any(theirs => not share_a_group(groups, theirs)) {
      return true
    }
  }

  proof samples_suffice(groups, own_branch, memberships, samples)
  false
}

// A word may be in a great many groups, so this searches the longer list by halves.
fn share_a_group(own: [Size], theirs: [Size]) -> Bool {
  proved require is_rising(own), is_rising(theirs)
  claim result == not are_disjoint(own, theirs)

  // Most words are in a few, and then a plain scan is over twice as fast.
  if own.size <= 8 and theirs.size <= 8 { return theirs.any(group => own.has(group)) }

  (fewer, more) = if own.size <= theirs.size { (own, theirs) } else { (theirs, own) }
  fewer.any(group => has_group(more, group))
}

fn has_group(groups: [Size], group: Size) -> Bool {
  proved require is_rising(groups)
  claim result == groups.has(group)

  groups.get(groups.partition_point(other => other < group)) == group
}

// Whether all of the words get one stem.
pub spec fn Stemmer.keeps_together(self, words: [Text]) -> Bool {
  every first in words {
    every second in words { @stem(first).stem == @stem(second).stem }
  }
}

// Whether any two words that share a stem but no group are in different branches of some report.
pub spec fn Stemmer.lists_every_wrong_pair(
  self,
  reports: [WrongMerge],
  groups: [List<Text>],
) -> Bool {
  every own in groups {
    every first in own {
      every other in groups {
        every second in other {
          if are_strangers(groups, first, second)
              and @stem_by(@rules, first) == @stem_by(@rules, second) {
            any wrong in reports { wrong.merge.joins(first, second) }
          }
        }
      }
    }
  }
}

// Whether each word meets one that it shares no group with, and the groups are just those words'.
pub spec fn WrongMerge.is_wrong(self, groups: [List<Text>]) -> Bool {
  opaque

  (every branch in @merge.branches {
    every word in branch.words {
      any other in @merge.branches {
        other.form != branch.form
          and any stranger in other.words { are_strangers(groups, word, stranger) }
      }
    }
  })
    and every at: Size {
      @groups.has(at)
        == (at < groups.size and any branch in @merge.branches {
          any word in branch.words { groups[at].has(word) }
        })
    }
}

// Whether each word is in some group, and no group has both.
spec fn are_strangers(groups: [List<Text>], first: Text, second: Text) -> Bool {
  (any group in groups { group.has(first) })
    and (any group in groups { group.has(second) })
    and not any group in groups { group.has(first) and group.has(second) }
}
