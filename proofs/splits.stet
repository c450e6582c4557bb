// Terms and lemmas for the proof that a split names every rule whose removal would join two words.
part of stemmer

// Whether the causes say what taking out any rule of this stage would do to the word's stem.
spec fn Stemmer.covers_removals(self, causes: [Cause], word: Str, at: Int) -> Bool {
  0 <= at < @rules.stages.size
    and every rule in 0..@rules.stages[at].rules.size { @covers_removal(causes, word, at, rule) }
}

spec fn Stemmer.covers_removal(self, causes: [Cause], word: Str, at: Int, rule: Int) -> Bool {
  stem = @stem_by(@rules.without(at, rule), word)
  stem == @stem_by(@rules, word)
    or any cause in causes { cause.blames(at, rule) and cause.stem_otherwise == stem }
}

// Whether protection keeps the word from being lowered, or from being replaced by its base.
spec fn Stemmer.withholds(self, word: Str) -> Bool {
  @is_kept_from_lowering(word)
    or (@protects(@spelling(word)) and @base_of(@spelling(word)) is not none)
}

spec fn Stemmer.is_about_one_of(self, cause: Cause, members: [Stemmed]) -> Bool {
  @is_true(cause) and any member in members {
    member.word == cause.word and member.stem != cause.stem_otherwise
  }
}

spec fn reaches(reached_from: Map<Text, Set<Text>>, origin: Str, stem: Str) -> Bool {
  reached_from.get(stem) is some(origins) and origins.has(origin)
}

// Whether each stem that the member would get without some rule is a candidate's, and is recorded
// as within its reach.
spec fn Stemmer.is_noted(
  self,
  member: Stemmed,
  candidates: [Cause],
  reached_from: Map<Text, Set<Text>>,
) -> Bool {
  reaches(reached_from, member.stem, member.stem) and every at, stage in @rules.stages {
    every rule in 0..stage.rules.size {
      stem = @stem_by(@rules.without(at, rule), member.word)
      stem == member.stem or any cause in candidates {
        cause.word == member.word
          and cause.blames(at, rule)
          and cause.stem_otherwise == stem
          and reaches(reached_from, member.stem, cause.stem_otherwise)
      }
    }
  }
}

// The same, for the stem that the member would get without its exception.
spec fn Stemmer.is_exception_noted(
  self,
  member: Stemmed,
  candidates: [Cause],
  reached_from: Map<Text, Set<Text>>,
) -> Bool {
  stem = @regular_stem(@rules, @spelling(member.word))
  stem == member.stem or any cause in candidates {
    cause.word == member.word
      and cause.decision is :exception_applied(_)
      and cause.stem_otherwise == stem
      and reaches(reached_from, member.stem, cause.stem_otherwise)
  }
}

// Whether the causes have each candidate whose stem is within reach of two parts.
spec fn keeps_shared_stems(
  causes: [Cause],
  candidates: [Cause],
  reached_from: Map<Text, Set<Text>>,
) -> Bool {
  every cause in candidates {
    if reached_from.get(cause.stem_otherwise) is some(origins) and origins.size > 1 {
      causes.has(cause)
    }
  }
}

// If taking something out would join two members, both of their parts can reach the new stem.
proof fn noted_are_named(
  stemmer: Stemmer,
  first: Stemmed,
  second: Stemmed,
  causes: [Cause],
  candidates: [Cause],
  reached_from: Map<Text, Set<Text>>,
) {
  require first.stem == stemmer.stem_by(stemmer.rules, first.word)
  require second.stem == stemmer.stem_by(stemmer.rules, second.word)
  require stemmer.is_noted(first, candidates, reached_from),
    stemmer.is_noted(second, candidates, reached_from)
  require stemmer.is_exception_noted(first, candidates, reached_from)
  require keeps_shared_stems(causes, candidates, reached_from)
  claim stemmer.names_obstacles(causes, first.word, second.word)
  claim stemmer.names_exception(causes, first.word, second.word)

  prove every cause in candidates {
    if first.stem != second.stem
        and reaches(reached_from, first.stem, cause.stem_otherwise)
        and reaches(reached_from, second.stem, cause.stem_otherwise) {
      causes.has(cause)
    }
  }
}

// Unless it hides a shorter suffix, taking out a rule that fired is like negating it, and taking
// out any other changes nothing.
proof fn removal_is_like_negation(
  stemmer: Stemmer,
  word: Str,
  at: Size,
  rule: Size,
  contenders: [Size],
) {
  spec rules = stemmer.rules
  spec form = stemmer.form_at(word, at)

  require rules.has_rule(at, rule), not stemmer.is_left_alone(word)
  require rules.stages[at].lists_contenders(contenders, form)

  claim if contenders != [rule]
      or rules.stages[at].is_choice(none, form, rules.alphabet, without: rule) {
    has_fired = rules.stages[at].choice(form, rules.alphabet) == rule
    stemmer.stem_by(rules.without(at, rule), word)
      == stemmer.stem_by(if has_fired { rules.negating(at, rule) } else { rules }, word)
  }

  stage = rules.stages[at]
  if contenders != [rule] or stage.is_choice(none, form, rules.alphabet, without: rule) {
    prove every other in 0..stage.rules.size {
      stage.may_fire(other, form, rules.alphabet, rule)
        == (other != rule and stage.may_fire(other, form, rules.alphabet, none))
    }

    choice = range_list(0, stage.rules.size)
      .find_where(other => stage.may_fire(other, form, rules.alphabet, rule))
    stem_without(stemmer, word, at, rule, choice)
    if stage.choice(form, rules.alphabet) == rule { stem_negating(stemmer, word, at, rule, choice) }
  }
}
