// Lemmas about the plain definitions in model.stet and trace_model.stet.
part of stemmer

// Whether the trace gives the right form and step for lowering and for the exceptions.
spec fn Stemmer.has_true_opening(self, trace: [Step], word: Str) -> Bool {
  steps_before(trace, lowering_stage).is_empty()
    and traces.replayed(word, steps_before(trace, exception_stage)) == @spelling(word)
    and @is_change(change_among(trace, lowering_stage), lowering_stage, word, @spelling(word))
    and @is_change(
      change_among(trace, exception_stage),
      exception_stage,
      @spelling(word),
      @start(word),
    )
}

// The steps before the rules take a word to where the rules start.
proof fn opening_gives_forms(stemmer: Stemmer, word: Str, trace: [Step]) {
  require stemmer.is_opening(trace, word)
  claim every step in trace { step.stage < 0 }
  claim traces.replayed(word, trace) == stemmer.start(word)
  claim stemmer.has_true_opening(trace, word)
}

// A trace that follows the rules gives the right form and rule at every stage.
proof fn trace_gives_forms(stemmer: Stemmer, word: Str, trace: [Step], count: Int) {
  require stemmer.follows_rules(word, trace, count)
  decreases count
  claim every step in trace { step.stage < count }
  claim stemmer.has_true_opening(trace, word)
  claim traces.replayed(word, trace) == stemmer.rules.run(stemmer.start(word), 0, count)
  claim every stage in 0..=count {
    traces.replayed(word, steps_before(trace, stage))
      == stemmer.rules.run(stemmer.start(word), 0, stage)
  }

  claim every stage in 0..count {
    stemmer.is_change(
      change_among(trace, stage),
      stage,
      stemmer.rules.run(stemmer.start(word), 0, stage),
      stemmer.rules.run(stemmer.start(word), 0, stage + 1),
    )
  }

  if count == 0 { opening_gives_forms(stemmer, word, trace) }
  if count > 0 {
    earlier = steps_before_last(trace, count)
    trace_gives_forms(stemmer, word, earlier, count - 1)
    prove every stage in lowering_stage..count {
      steps_before(trace, stage) == steps_before(earlier, stage)
    }

    prove change_among(trace, count - 1)
      == if has_last_step(trace, count)
          and trace[trace.size - 1].suffix != trace[trace.size - 1].replacement {
            some(trace[trace.size - 1])
          } else {
            none
          }
  }
}

// The rules that fire on a word depend only on the table, and on the form that they start from.
proof fn same_start_same_steps(
  first: Stemmer,
  second: Stemmer,
  word: Str,
  other: Str,
  trace: [Step],
  other_trace: [Step],
  count: Int,
) {
  spec skipped = first.opening_size(word)
  spec other_skipped = second.opening_size(other)

  require identical(first.rules, second.rules), first.start(word) == second.start(other)
  require first.follows_rules(word, trace, count), second.follows_rules(other, other_trace, count)
  decreases count

  claim skipped <= trace.size and first.is_opening(trace[..skipped], word)
  claim other_skipped <= other_trace.size and second.is_opening(other_trace[..other_skipped], other)
  claim trace[skipped..] == other_trace[other_skipped..]

  if count > 0 {
    earlier = steps_before_last(trace, count)
    other_earlier = steps_before_last(other_trace, count)
    same_start_same_steps(first, second, word, other, earlier, other_earlier, count - 1)
    trace_gives_forms(first, word, earlier, count - 1)
    trace_gives_forms(second, other, other_earlier, count - 1)
  }
}

// If two tables differ in one stage, the second's stem is what the first's later stages make of
// that stage's outcome.
proof fn one_stage_differs(rules: RuleTable, changed: RuleTable, at: Int, word: [u8], end: Int) {
  require 0 <= at < rules.stages.size,
    changed.stages.size == rules.stages.size,
    0 <= end <= rules.stages.size
  require changed.alphabet == rules.alphabet
  require every i, stage in rules.stages { i == at or identical(changed.stages[i], stage) }
  decreases end
  claim changed.run(word, 0, end)
    == if end <= at {
      rules.run(word, 0, end)
    } else {
      rules.run(changed.stages[at].outcome(rules.run(word, 0, at), rules.alphabet), at + 1, end)
    }

  if end > 0 { one_stage_differs(rules, changed, at, word, end - 1) }
}

// Taking a rule out of the table is the same as choosing without it.
proof fn stem_without(stemmer: Stemmer, word: Str, at: Size, rule: Size, choice: Int?) {
  spec rules = stemmer.rules
  spec form = stemmer.form_at(word, at)

  require rules.has_rule(at, rule), not stemmer.is_left_alone(word)
  require rules.stages[at].is_choice(choice, form, rules.alphabet, without: rule)

  claim stemmer.stem_by(rules.without(at, rule), word)
    == rules.run(rules.stages[at].after(choice, form), at + 1, rules.stages.size)

  outcome_without(rules.stages[at], rule, choice, form, rules.alphabet)
  one_stage_differs(rules, rules.without(at, rule), at, stemmer.start(word), rules.stages.size)
}

proof fn outcome_without(stage: Stage, at: Size, choice: Int?, word: [u8], alphabet: Alphabet) {
  require at < stage.rules.size, stage.is_choice(choice, word, alphabet, without: at)
  claim stage.without(at).outcome(word, alphabet) == stage.after(choice, word)

  smaller = stage.without(at)
  prove every i in 0..smaller.rules.size {
    identical(smaller.rules[i], stage.rules[if i < at { i } else { i + 1 }])
  }
}

// Negating a rule's condition changes whether it may fire, and nothing else.
proof fn stem_negating(stemmer: Stemmer, word: Str, at: Size, rule: Size, choice: Int?) {
  spec rules = stemmer.rules
  spec form = stemmer.form_at(word, at)

  require rules.has_rule(at, rule), not stemmer.is_left_alone(word)
  require rules.stages[at].contends(rule, form, without: none),
    rules.stages[at].rules[rule].applied(form).size > 0
  require is_next_choice(rules.stages[at], choice, rule, form, rules.alphabet)

  claim stemmer.stem_by(rules.negating(at, rule), word)
    == rules.run(rules.stages[at].after(choice, form), at + 1, rules.stages.size)

  outcome_negating(rules.stages[at], rule, choice, form, rules.alphabet)
  one_stage_differs(rules, rules.negating(at, rule), at, stemmer.start(word), rules.stages.size)
}

proof fn outcome_negating(stage: Stage, at: Size, choice: Int?, word: [u8], alphabet: Alphabet) {
  require stage.contends(at, word, without: none), stage.rules[at].applied(word).size > 0
  require is_next_choice(stage, choice, at, word, alphabet)
  claim stage.negating(at).outcome(word, alphabet) == stage.after(choice, word)
}

// Whether `choice` is the first rule that may fire, once the one at `at` does the opposite.
spec fn is_next_choice(
  stage: Stage,
  choice: Int?,
  at: Int,
  word: [u8],
  alphabet: Alphabet,
) -> Bool {
  end = choice else stage.rules.size
  (every other in 0..end { stage.may_fire(other, word, alphabet, none) == (other == at) })
    and if choice is some(next) {
      0 <= next < stage.rules.size and stage.may_fire(next, word, alphabet, none) != (next == at)
    }
}
