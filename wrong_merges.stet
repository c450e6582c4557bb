// Finds the merges that brought strangers together.
//
// Two words are strangers if each is in some group, and no group has both. A word is wronged by a
// merge that has a stranger to it in another branch. A wrong merge is a merge that's cut down to
// its wronged words.
//
// Whether two words are strangers depends only on their memberships, which are the groups that each
// is in. An audit makes one `GroupIndex`, which has every word's membership. For each merge, it
// then makes a `StrangerSearch`, which has the memberships that are found in each branch.
part of stemmer

// A merge, cut down to the words that it brought together with a word that they share no group
// with. `groups` are the groups of those words, in order.
pub data WrongMerge { groups: List<Size>, merge: Merge }

// The positions of the groups that a word is in, in rising order.
type Membership = List<Size>

type GroupIndex { groups_of: Map<Text, Membership> }
  claim are_in_order(@groups_of)

type StrangerSearch {
  // One set for each branch of the merge. Words with the same membership count once, so that a
  // large group isn't compared pair by pair.
  memberships: List<Set<Membership>>,
  // The positions of the branches that a word has to be compared with.
  samples: List<Size>,
}
  claim are_samples(@samples, @memberships, @memberships.size)
  claim every branch in @memberships {
    every theirs in branch { is_rising(theirs) }
  }

// Most merges have no more branches than this, and then it's faster to take them all as samples.
const few_branches = 8

// Most words are in no more groups than this, and then a plain scan is over twice as fast as a
// search by halves.
const few_groups = 8

fn Stemmer.wrong_merges(self, groups: [List<Text>]) -> List<WrongMerge> {
  claim every wrong in result { @is_true_merge(wrong.merge) and wrong.is_wrong(groups) }
  claim @lists_every_wrong_pair(result, groups)

  index = GroupIndex(groups)
  words = Set.of(index.groups_of.keys())
  merges = @find_merges(words)
  prove every word: Text { words.has(word) == index.groups_of.has(word) }
  prove every group in groups {
    every word in group { words.has(word) }
  }

  prove every first in words {
    every second in words {
      index.are_strangers(first, second) == are_strangers(groups, first, second)
    }
  } by {
    index_knows_strangers(index, groups, first, second)
  }

  var found = List<WrongMerge>()
  for done, merge in merges {
    invariant every earlier in merges[..done] {
      every first in words {
        every second in words {
          if earlier.joins(first, second) and index.are_strangers(first, second) {
            any wrong in found { wrong.merge.joins(first, second) }
          }
        }
      }
    }

    proof branches_differ(self, merge)
    wrong = index.cut_to_wronged(merge) else continue
    proof cut_merge_is_true(self, wrong.merge, merge)
    proof cut_merge_is_wrong(index, wrong, groups)
    found.push(wrong)
  }

  prove every first in words {
    every second in words {
      if are_strangers(groups, first, second)
          and @stem_by(@rules, first) == @stem_by(@rules, second) {
        any wrong in found { wrong.merge.joins(first, second) }
      }
    }
  } by {
    prove first != second and lists_pair(merges, first, second)
  }

  found
}

fn GroupIndex.new(groups: [List<Text>]) -> GroupIndex {
  claim result.is_for(groups)

  var groups_of = Map<Text, Membership>()
  for at, group in groups {
    invariant is_index(groups_of, groups, at) and are_in_order(groups_of)

    spec before = groups_of
    words = Set.of(group)
    for word in words {
      invariant every _, positions in groups_of { not positions.is_empty() }
      invariant are_in_order(groups_of)
      invariant every other: Text {
        every position: Size {
          lists_group(groups_of, other, position)
            == (lists_group(before, other, position)
              or (position == at and group.has(other) and not _rest.has(other)))
        }
      }

      groups_of.get_or_insert(word, []).push(at)
    }
  }

  GroupIndex { groups_of }
}

// Returns none if the merge wrongs no word.
fn GroupIndex.cut_to_wronged(self, merge: Merge) -> WrongMerge? {
  proved require have_different_forms(merge.branches), @has_words_of(merge.branches)
  claim if result is some(wrong) { is_merge_cut_from(wrong.merge, merge) and @is_wrong(wrong) }
  claim every first: Text {
    every second: Text {
      if merge.joins(first, second) and @are_strangers(first, second) {
        result is some(wrong) and wrong.merge.joins(first, second)
      }
    }
  }

  search = StrangerSearch(merge, self)
  var branches = List<Branch>()
  for at, branch in merge.branches {
    invariant @are_wronged(branches, merge, at) and have_different_forms(branches)

    words = @wronged_words(merge, at, search)
    if not words.is_empty() { branches.push(Branch { ..branch, words }) }
  }

  proof wronged_keep_their_pairs(self, branches, merge)
  if branches.is_empty() { return none }
  WrongMerge { groups: @groups_in(branches), merge: Merge { ..merge, branches } }
}

// The words of one branch that have a stranger in another.
fn GroupIndex.wronged_words(self, merge: Merge, at: Size, search: StrangerSearch) -> List<Text> {
  proved require at < merge.branches.size, search.is_for(merge, self)
  claim every word: Text { result.has(word) == @is_wronged(word, merge, at) } by {
    search_finds_wronged(search, self, merge, at, word)
  }

  merge.branches[at].words.filter(word => search.meets_stranger(@groups_of[word], at))
}

// The groups of these branches' words, in order.
fn GroupIndex.groups_in(self, branches: [Branch]) -> List<Size> {
  proved require @has_words_of(branches)
  claim every group: Size { result.has(group) == @has_word_in(group, branches) }

  var groups = Set<Size>()
  for done, branch in branches {
    invariant every group: Size { groups.has(group) == @has_word_in(group, branches[..done]) }

    for seen, word in branch.words {
      invariant every group: Size {
        groups.has(group)
          == (@has_word_in(group, branches[..done])
            or any earlier in branch.words[..seen] { lists_group(@groups_of, earlier, group) })
      }

      groups.extend(@groups_of[word])
    }
  }

  groups.keys().sorted()
}

fn StrangerSearch.new(merge: Merge, index: GroupIndex) -> StrangerSearch {
  proved require index.has_words_of(merge.branches)
  claim result.is_for(merge, index)

  memberships =
    merge.branches.map(branch => Set.of(branch.words.map(word => index.groups_of[word])))
  StrangerSearch { samples: samples_of(memberships), memberships }
}

// Each exception makes a branch, so there may be a great many. Of those with the same memberships,
// two are enough as samples, since at most one of them is a word's own.
fn samples_of(memberships: [Set<Membership>]) -> List<Size> {
  claim are_samples(result, memberships, memberships.size)

  if memberships.size <= few_branches { return List.filled_by(memberships.size, at => at) }

  var samples = List<Size>(), by_groups = Map<List<Membership>, List<Size>>()
  for at, branch in memberships {
    invariant are_samples(samples, memberships, at)
    invariant every groups, alike in by_groups {
      is_rising(alike) and every i in alike {
        samples.has(i) and i < at and memberships[i].keys() == groups
      }
    }

    edit alike = by_groups.get_or_insert(branch.keys(), [])
    if alike.size < 2 {
      alike.push(at)
      samples.push(at)
    }
  }

  samples
}

// Whether a word with this membership has a stranger in any branch but its own.
fn StrangerSearch.meets_stranger(self, own: [Size], own_branch: Size) -> Bool {
  proved require is_rising(own)
  claim result == @has_stranger(own, own_branch)

  for at in @samples {
    if at != own_branch and @memberships[at].any(theirs => not share_a_group(own, theirs)) {
      return true
    }
  }

  proof samples_suffice(self, own, own_branch)
  false
}

// A word may be in a great many groups, so this searches the longer list by halves.
fn share_a_group(own: [Size], theirs: [Size]) -> Bool {
  proved require is_rising(own), is_rising(theirs)
  claim result == not are_disjoint(own, theirs)

  if own.size <= few_groups and theirs.size <= few_groups {
    return theirs.any(group => own.has(group))
  }

  (fewer, more) = if own.size <= theirs.size { (own, theirs) } else { (theirs, own) }
  fewer.any(group => has_group(more, group))
}

fn has_group(groups: [Size], group: Size) -> Bool {
  proved require is_rising(groups)
  claim result == groups.has(group)

  groups.get(groups.partition_point(other => other < group)) == group
}

// Whether any two words that share a stem but no group are in different branches of some report.
pub spec fn Stemmer.lists_every_wrong_pair(
  self,
  reports: [WrongMerge],
  groups: [List<Text>],
) -> Bool {
  every own in groups {
    every first in own {
      every other in groups {
        every second in other {
          if are_strangers(groups, first, second)
              and @stem_by(@rules, first) == @stem_by(@rules, second) {
            any wrong in reports { wrong.merge.joins(first, second) }
          }
        }
      }
    }
  }
}

// Whether each word meets one that it shares no group with, and the groups are just those words'.
pub spec fn WrongMerge.is_wrong(self, groups: [List<Text>]) -> Bool {
  opaque

  (every branch in @merge.branches {
    every word in branch.words {
      any other in @merge.branches {
        other.form != branch.form
          and any stranger in other.words { are_strangers(groups, word, stranger) }
      }
    }
  })
    and every at: Size {
      @groups.has(at)
        == (at < groups.size and any branch in @merge.branches {
          any word in branch.words { groups[at].has(word) }
        })
    }
}

// Whether each word is in some group, and no group has both.
spec fn are_strangers(groups: [List<Text>], first: Text, second: Text) -> Bool {
  (any group in groups { group.has(first) })
    and (any group in groups { group.has(second) })
    and not any group in groups { group.has(first) and group.has(second) }
}
