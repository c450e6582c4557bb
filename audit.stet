// Checks a table against groups of words that belong together.
part of stemmer

// A group is known by its position in the list that was audited.
pub data Audit { splits: List<Split>, wrong_merges: List<WrongMerge> }

// Two words belong together if some group has both. A word may be in several groups, as "leaves"
// may be with "leaf" and with "leave", and that doesn't make those two belong together.
pub fn Stemmer.audit(self, groups: [List<Text>]) -> Audit {
  claim every split in result.splits { split.group < groups.size }
  claim every split in result.splits { @has_true_parts(split, groups[split.group]) }
  claim every split in result.splits { @has_true_causes(split, groups[split.group]) }
  claim every split in result.splits { @names_every_obstacle(split, groups[split.group]) }
  claim every split in result.splits { @names_every_exception(split, groups[split.group]) }
  claim every at, group in groups {
    @keeps_together(group) == not any split in result.splits { split.group == at }
  }

  claim every wrong in result.wrong_merges {
    @is_true_merge(wrong.merge) and wrong.is_wrong(groups)
  }

  claim @lists_every_wrong_pair(result.wrong_merges, groups)

  var splits = List<Split>()
  for at, group in groups {
    invariant every split in splits {
      split.group < at and @has_true_causes(split, groups[split.group])
    }

    if @find_split(at, group) is some(split) { splits.push(split) }
  }

  Audit { splits, wrong_merges: @wrong_merges(groups) }
}

pub fn Audit.is_clean(self) -> Bool { @splits.is_empty() and @wrong_merges.is_empty() }

// Whether all of the words get one stem.
pub spec fn Stemmer.keeps_together(self, words: [Text]) -> Bool {
  every first in words {
    every second in words { @stem(first).stem == @stem(second).stem }
  }
}
