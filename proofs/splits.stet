// Terms and lemmas for the proof that a split names every rule whose removal would join two words.
part of stemmer

// Whether the causes say what taking out any rule of this stage would do to the word's stem.
spec fn Stemmer.covers_removals(self, causes: [Cause], word: Str, at: Int) -> Bool {
  0 <= at < @rules.stages.size
    and every rule in 0..@rules.stages[at].rules.size { @covers_removal(causes, word, at, rule) }
}

spec fn Stemmer.covers_removal(self, causes: [Cause], word: Str, at: Int, rule: Int) -> Bool {
  stem = @stem_by(@rules.without(at, rule), word)
  stem == @stem_by(@rules, word)
    or any cause in causes { cause.blames(at, rule) and cause.stem_otherwise == stem }
}

// Whether protection keeps the word from being lowered, or from being replaced by its base.
spec fn Stemmer.withholds(self, word: Str) -> Bool {
  @is_kept_from_lowering(word)
    or (@protects(@spelling(word)) and @base_of(@spelling(word)) is not none)
}

spec fn Stemmer.is_about_one_of(self, cause: Cause, members: [Stemmed]) -> Bool {
  @is_true_cause(cause) and any member in members {
    member.word == cause.word and member.stem != cause.stem_otherwise
  }
}

spec fn Candidates.reaches(self, origin: Str, stem: Str) -> Bool {
  @reached_from.get(stem) is some(origins) and origins.has(origin)
}

// Whether these are the earlier candidates, and those of the reversals that lead away from `stem`.
spec fn Candidates.has_added(self, earlier: Candidates, stem: Str, reversals: [Cause]) -> Bool {
  (every cause in @causes {
    earlier.causes.has(cause) or (reversals.has(cause) and cause.stem_otherwise != stem)
  })
    and (every cause in earlier.causes { @causes.has(cause) })
    and (every origin: Text {
      every other: Text {
        if earlier.reaches(origin, other) { @reaches(origin, other) }
      }
    })
    and @reaches(stem, stem)
    and every cause in reversals {
      cause.stem_otherwise == stem or (@causes.has(cause) and @reaches(stem, cause.stem_otherwise))
    }
}

// Whether the candidates have what taking out any one rule or exception would do to the member.
spec fn Stemmer.is_noted(self, member: Stemmed, candidates: Candidates) -> Bool {
  candidates.reaches(member.stem, member.stem)
    and @are_rules_noted(member, candidates)
    and @is_exception_noted(member, candidates)
}

// Whether each stem that the member would get without some rule is a candidate's, and is recorded
// as within its reach.
spec fn Stemmer.are_rules_noted(self, member: Stemmed, candidates: Candidates) -> Bool {
  every at, stage in @rules.stages {
    every rule in 0..stage.rules.size {
      stem = @stem_by(@rules.without(at, rule), member.word)
      stem == member.stem or any cause in candidates.causes {
        cause.word == member.word
          and cause.blames(at, rule)
          and cause.stem_otherwise == stem
          and candidates.reaches(member.stem, cause.stem_otherwise)
      }
    }
  }
}

// The same, for the stem that the member would get without its exception.
spec fn Stemmer.is_exception_noted(self, member: Stemmed, candidates: Candidates) -> Bool {
  stem = @regular_stem(@rules, @spelling(member.word))
  stem == member.stem or any cause in candidates.causes {
    cause.word == member.word
      and cause.decision is :exception_applied(_)
      and cause.stem_otherwise == stem
      and candidates.reaches(member.stem, cause.stem_otherwise)
  }
}

// Whether `kept` has each candidate whose stem is within reach of two parts.
spec fn Candidates.has_shared_stems_in(self, kept: [Cause]) -> Bool {
  every cause in @causes {
    if @reached_from.get(cause.stem_otherwise) is some(origins) and origins.size > 1 {
      kept.has(cause)
    }
  }
}

proof fn all_noted_are_named(
  stemmer: Stemmer,
  members: [Stemmed],
  causes: [Cause],
  candidates: Candidates,
) {
  require every member in members {
    stemmer.has_true_trace(member) and stemmer.is_noted(member, candidates)
  }

  require candidates.has_shared_stems_in(causes)
  claim every first in members {
    every second in members {
      stemmer.names_obstacles(causes, first.word, second.word)
        and stemmer.names_exception(causes, first.word, second.word)
    }
  } by {
    noted_are_named(stemmer, first, second, causes, candidates)
  }
}

// If taking something out would join two members, both of their parts can reach the new stem.
proof fn noted_are_named(
  stemmer: Stemmer,
  first: Stemmed,
  second: Stemmed,
  causes: [Cause],
  candidates: Candidates,
) {
  require first.stem == stemmer.stem_by(stemmer.rules, first.word)
  require second.stem == stemmer.stem_by(stemmer.rules, second.word)
  require stemmer.is_noted(first, candidates), stemmer.is_noted(second, candidates)
  require candidates.has_shared_stems_in(causes)
  claim stemmer.names_obstacles(causes, first.word, second.word)
  claim stemmer.names_exception(causes, first.word, second.word)

  prove every cause in candidates.causes {
    if first.stem != second.stem
        and candidates.reaches(first.stem, cause.stem_otherwise)
        and candidates.reaches(second.stem, cause.stem_otherwise) {
      causes.has(cause)
    }
  }
}

// Unless it hides a shorter suffix, taking out a rule that fired is like negating it, and taking
// out any other changes nothing.
proof fn removal_is_like_negation(
  stemmer: Stemmer,
  word: Str,
  at: Size,
  rule: Size,
  contenders: [Size],
) {
  spec rules = stemmer.rules
  spec form = stemmer.form_at(word, at)

  require rules.has_rule(at, rule), not stemmer.is_left_alone(word)
  require rules.stages[at].lists_contenders(contenders, form)

  claim if contenders != [rule]
      or rules.stages[at].is_choice(none, form, rules.alphabet, without: rule) {
    has_fired = rules.stages[at].choice(form, rules.alphabet) == rule
    stemmer.stem_by(rules.without(at, rule), word)
      == stemmer.stem_by(if has_fired { rules.negating(at, rule) } else { rules }, word)
  }

  stage = rules.stages[at]
  if contenders != [rule] or stage.is_choice(none, form, rules.alphabet, without: rule) {
    prove every other in 0..stage.rules.size {
      stage.may_fire(other, form, rules.alphabet, rule)
        == (other != rule and stage.may_fire(other, form, rules.alphabet, none))
    }

    choice = range_list(0, stage.rules.size)
      .find_where(other => stage.may_fire(other, form, rules.alphabet, rule))
    stem_without(stemmer, word, at, rule, choice)
    if stage.choice(form, rules.alphabet) == rule { stem_negating(stemmer, word, at, rule, choice) }
  }
}
