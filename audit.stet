// Checks a table against groups of words that belong together.
part of stemmer

// A group is known by its position in the list that was audited.
pub data Audit { splits: List<Split>, wrong_merges: List<WrongMerge> }

// A merge, cut down to the words that it brought together with a word that they share no group
// with. `groups` are the groups of those words, in order.
pub data WrongMerge { groups: List<Size>, merge: Merge }

// Two words belong together if some group has both. A word may be in several groups, as "leaves"
// may be with "leaf" and with "leave", and that doesn't make those two belong together.
pub fn Stemmer.audit(self, groups: [List<Text>]) -> Audit {
  claim every split in result.splits { split.group < groups.size }
  claim every split in result.splits { @has_true_causes(split, groups[split.group]) }
  claim every split in result.splits { @names_every_obstacle(split, groups[split.group]) }
  claim every at, group in groups {
    @keeps_together(group) == not any split in result.splits { split.group == at }
  }

  var splits = List<Split>(), groups_of = Map<Text, List<Size>>()
  for at, group in groups {
    invariant every split in splits {
      split.group < at and @has_true_causes(split, groups[split.group])
    }

    invariant every split in splits { @names_every_obstacle(split, groups[split.group]) }
    invariant every done in 0..at {
      @keeps_together(groups[done]) == not any split in splits { split.group == done }
    }

    if @find_split(at, group) is some(split) { splits.push(split) }
    for word in Set.of(group) { groups_of.get_or_insert(word, []).push(at) }
  }

  merges = @find_merges(Set.of(groups_of.keys()))
  Audit { splits, wrong_merges: merges.filter_map(merge => wrong_part(merge, groups_of)) }
}

pub fn Audit.is_clean(self) -> Bool { @splits.is_empty() and @wrong_merges.is_empty() }

fn wrong_part(merge: Merge, groups_of: Map<Text, List<Size>>) -> WrongMerge? {
  // Words with the same groups count once here, so that a large group isn't compared pair by pair.
  memberships = merge.branches.map(branch => Set.of(branch.words.map(word => groups_of[word])))

  var branches = List<Branch>(), groups = Set<Size>()
  for at, branch in merge.branches {
    words = branch.words.filter(word => meets_stranger(groups_of[word], at, memberships))
    for word in words { groups.extend(groups_of[word]) }
    if not words.is_empty() { branches.push(Branch { ..branch, words }) }
  }

  if branches.is_empty() { return none }
  WrongMerge { groups: groups.keys().sorted(), merge: Merge { ..merge, branches } }
}

// Whether some word of another branch is in none of these groups.
fn meets_stranger(groups: [Size], own_branch: Size, memberships: [Set<List<Size>>]) -> Bool {
  for at, branch in memberships {
    if at != own_branch and branch.any(theirs => not theirs.any(group => groups.has(group))) {
      return true
    }
  }

  false
}

// Whether all of the words get one stem.
pub spec fn Stemmer.keeps_together(self, words: [Text]) -> Bool {
  every first in words {
    every second in words { @stem(first).stem == @stem(second).stem }
  }
}
