// A plain definition of a word's stem, by any table. Claims use it, and it never runs.
part of stemmer

// The stem that a word would get if the stemmer had this table, and the same exceptions and
// protected words.
pub spec fn Stemmer.stem_by(self, rules: RuleTable, word: Str) -> [u8] {
  @regular_stem(rules, @start(word))
}

// Whether an exception applies to the word.
pub spec fn Stemmer.is_swapped(self, word: Str) -> Bool {
  @base_of(word) is not none and not @protects(word)
}

// What the exceptions make of a word.
pub spec fn Stemmer.start(self, word: Str) -> Str {
  if @protects(word) { word } else { @base_of(word) else word }
}

// The stem that a word would get by this table, if no exception had it as a form.
pub spec fn Stemmer.regular_stem(self, rules: RuleTable, word: Str) -> [u8] {
  if @protects(word) { word } else { rules.unprotected_stem(word) }
}

// The stem that this table gives a word that's neither protected nor a form.
pub spec fn RuleTable.unprotected_stem(self, word: Str) -> [u8] {
  if word.char_count() < @min_letters { word } else { @run(word, 0, @stages.size) }
}

// What the stages in `first..end` make of a form.
pub spec fn RuleTable.run(self, form: [u8], first: Int, end: Int) -> [u8] {
  decreases end

  if not (0 <= first < end <= @stages.size) { return form }
  @stages[end - 1].outcome(@run(form, first, end - 1), @alphabet)
}

// What's left of a word when it reaches a stage, which may be that of the exceptions.
pub spec fn Stemmer.form_at(self, word: Str, stage: Int) -> [u8] {
  if stage <= exception_stage { return word }
  if @is_left_alone(word) { @start(word) } else { @rules.run(@start(word), 0, stage) }
}

// Whether no rule is tried on the word, or on its base if an exception applies.
pub spec fn Stemmer.is_left_alone(self, word: Str) -> Bool {
  @protects(@start(word)) or @start(word).char_count() < @rules.min_letters
}

// Whether the table has a rule at this position.
pub spec fn RuleTable.has_rule(self, stage: Int, rule: Int) -> Bool {
  0 <= stage < @stages.size and 0 <= rule < @stages[stage].rules.size
}

// The same table, with one rule taken out.
pub spec fn RuleTable.without(self, stage: Int, rule: Int) -> RuleTable {
  if not @has_rule(stage, rule) { return self }
  RuleTable { ..self, stages: @stages.with_item_at(stage, @stages[stage].without(rule)) }
}

// The same table, with one rule's condition negated.
pub spec fn RuleTable.negating(self, stage: Int, rule: Int) -> RuleTable {
  if not @has_rule(stage, rule) { return self }
  RuleTable { ..self, stages: @stages.with_item_at(stage, @stages[stage].negating(rule)) }
}

// The same table, with its minimum lowered just enough to let this word in.
pub spec fn RuleTable.admitting(self, word: Str) -> RuleTable {
  RuleTable { ..self, min_letters: min(@min_letters, word.char_count()) }
}

// Whether the stem is right, and the trace gives the right form and rule at every stage.
spec fn Stemmer.is_right(self, stemmed: Stemmed) -> Bool {
  traces.fits(stemmed.word, stemmed.trace)
    and stemmed.stem == @form_at(stemmed.word, @rules.stages.size)
    and every stage in exception_stage..=@rules.stages.size {
      traces.replayed(stemmed.word, steps_before(stemmed.trace, stage))
        == @form_at(stemmed.word, stage)
    }
    and every stage in exception_stage..@rules.stages.size {
      @is_change(
        change_among(stemmed.trace, stage),
        stage,
        @form_at(stemmed.word, stage),
        @form_at(stemmed.word, stage + 1),
      )
    }
}

spec fn steps_before(trace: [Step], stage: Int) -> [Step] {
  trace[..trace.count(step => step.stage < stage)]
}

spec fn change_among(trace: [Step], stage: Int) -> Step? {
  trace.first_where(step => step.stage == stage and step.suffix != step.replacement)
}

// Whether the step names the rule that its stage chooses for this form, or the exception that
// applies to it.
spec fn Stemmer.is_fired(self, step: Step, form: [u8]) -> Bool {
  if step.stage == exception_stage { return step.suffix == form and @is_swap(step, step.suffix) }
  step.stage < @rules.stages.size
    and is_step_of(step, @rules.stages[step.stage])
    and @rules.stages[step.stage].choice(form, @rules.alphabet) == step.rule
}

// Whether the step names the exception that applies to this word.
pub spec fn Stemmer.is_swap(self, step: Step, word: Str) -> Bool {
  @is_swapped(word)
    and step.stage == exception_stage
    and step.rule == 0
    and step.stage_name == "exception"
    and step.suffix == word
    and step.replacement == @start(word)
}
