// A plain definition of a word's trace, as model.stet has of its stem. Claims use it, and it never
// runs. `follows_rules` says which steps the trace has, and `has_true_trace` says what the reports
// can read from it.
part of stemmer

// Whether a trace has the word's lowering and exception, if any, then one step for each of the
// first `count` stages that chooses a rule for what the earlier steps left, and no others.
pub spec fn Stemmer.follows_rules(self, word: Str, trace: [Step], count: Int) -> Bool {
  decreases count

  if not (0 < count <= @rules.stages.size) { return count == 0 and @is_opening(trace, word) }
  stage = @rules.stages[count - 1]
  earlier = steps_before_last(trace, count)
  form = traces.replayed(word, earlier)
  @follows_rules(word, earlier, count - 1)
    and if has_last_step(trace, count) {
      step = trace[trace.size - 1]
      stage.is_choice(step.rule, form, @rules.alphabet, without: none) and is_step_of(step, stage)
    } else {
      stage.is_choice(none, form, @rules.alphabet, without: none)
    }
}

// Whether a trace of `count` stages has a step for the last one.
spec fn has_last_step(trace: [Step], count: Int) -> Bool {
  trace.size > 0 and trace[trace.size - 1].stage == count - 1
}

// A trace of `count` stages, without any step of the last one.
spec fn steps_before_last(trace: [Step], count: Int) -> [Step] {
  if has_last_step(trace, count) { trace[..trace.size - 1] } else { trace }
}

// Whether a trace is just the word's lowering, if it's lowered, and its exception, if one applies.
pub spec fn Stemmer.is_opening(self, trace: [Step], word: Str) -> Bool {
  trace.size == @opening_size(word)
    and (not @is_lowered(word) or @is_lowering_of(trace[0], word))
    and (not @has_exception(word) or @is_exception_of(trace[trace.size - 1], @spelling(word)))
}

pub spec fn Stemmer.opening_size(self, word: Str) -> Int {
  (if @is_lowered(word) { 1 } else { 0 }) + (if @has_exception(word) { 1 } else { 0 })
}

// Whether the step names the lowering of this word.
pub spec fn Stemmer.is_lowering_of(self, step: Step, word: Str) -> Bool {
  @is_lowered(word)
    and step.stage == lowering_stage
    and step.rule == 0
    and step.stage_name == "lower case"
    and step.suffix == word
    and step.replacement == @spelling(word)
}

// Whether the step names the exception that applies to this spelling.
pub spec fn Stemmer.is_exception_of(self, step: Step, spelling: Str) -> Bool {
  not @protects(spelling)
    and step.stage == exception_stage
    and step.rule == 0
    and step.stage_name == "exception"
    and step.suffix == spelling
    and @base_of(spelling) == step.replacement
}

spec fn is_step_of(step: Step, stage: Stage) -> Bool {
  stage.rules.get(step.rule) is some(rule)
    and step.stage_name == stage.name
    and step.suffix == rule.suffix
    and step.replacement == rule.replacement
}

// Whether the stem is right, and the trace gives the right form and rule at every stage.
spec fn Stemmer.has_true_trace(self, stemmed: Stemmed) -> Bool {
  traces.fits(stemmed.word, stemmed.trace)
    and stemmed.stem == @form_at(stemmed.word, @rules.stages.size)
    and every stage in lowering_stage..=@rules.stages.size {
      traces.replayed(stemmed.word, steps_before(stemmed.trace, stage))
        == @form_at(stemmed.word, stage)
    }
    and every stage in lowering_stage..@rules.stages.size {
      @is_change(
        change_among(stemmed.trace, stage),
        stage,
        @form_at(stemmed.word, stage),
        @form_at(stemmed.word, stage + 1),
      )
    }
}

spec fn steps_before(trace: [Step], stage: Int) -> [Step] {
  trace[..trace.count(step => step.stage < stage)]
}

spec fn change_among(trace: [Step], stage: Int) -> Step? {
  trace.first_where(step => step.stage == stage and step.suffix != step.replacement)
}

// Whether this is the rule or exception that changes `before` in a stage, or is none and nothing
// changed.
spec fn Stemmer.is_change(self, rule: Step?, stage: Int, before: [u8], after: [u8]) -> Bool {
  step = rule else return before == after
  before != after and step.stage == stage and @is_fired(step, before)
}

// Whether the step names the rule that its stage chooses for this form, or the lowering or
// exception that applies to it.
spec fn Stemmer.is_fired(self, step: Step, form: [u8]) -> Bool {
  if step.stage == lowering_stage {
    return step.suffix == form and @is_lowering_of(step, step.suffix)
  }

  if step.stage == exception_stage {
    return step.suffix == form and @is_exception_of(step, step.suffix)
  }

  step.stage < @rules.stages.size
    and is_step_of(step, @rules.stages[step.stage])
    and @rules.stages[step.stage].choice(form, @rules.alphabet) == step.rule
}
