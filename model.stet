// A plain definition of a word's stem, by any table. Claims use it, and it never runs.
part of stemmer

// The stem that a word would get if the stemmer had this table, and the same exceptions, protected
// words and option for case.
pub spec fn Stemmer.stem_by(self, rules: RuleTable, word: Str) -> [u8] {
  @regular_stem(rules, @start(word))
}

// Unicode's default lower-case spelling of a word, as text. It doesn't matter what this gives if
// that's too long for any text, since no call that lowers such a word returns.
pub spec fn lower_case(word: Str) -> Str {
  opaque

  claim result.size <= max(word.size, Size.max_items())

  lower = unicode.lowered(word)
  if lower.size <= Size.max_items() { lower.utf8() else word } else { word }
}

// What lowering makes of a word.
pub spec fn Stemmer.spelling(self, word: Str) -> Str {
  if @ignore_case and not @protects(word) { lower_case(word) } else { word }
}

pub spec fn Stemmer.is_lowered(self, word: Str) -> Bool { @spelling(word) != word }

// Whether an exception applies to the word's spelling.
pub spec fn Stemmer.has_exception(self, word: Str) -> Bool {
  @base_of(@spelling(word)) is not none and not @protects(@spelling(word))
}

// What lowering and then the exceptions make of a word.
pub spec fn Stemmer.start(self, word: Str) -> Str {
  spelling = @spelling(word)
  if @protects(spelling) { spelling } else { @base_of(spelling) else spelling }
}

// The stem that a word would get by this table, with no lowering and no exception.
pub spec fn Stemmer.regular_stem(self, rules: RuleTable, word: Str) -> [u8] {
  if @protects(word) { word } else { rules.unprotected_stem(word) }
}

// The stem that this table gives a word that's neither protected nor a form.
pub spec fn RuleTable.unprotected_stem(self, word: Str) -> [u8] {
  if word.char_count() < @min_letters { word } else { @run(word, 0, @stages.size) }
}

// What the stages in `first..end` make of a form.
pub spec fn RuleTable.run(self, form: [u8], first: Int, end: Int) -> [u8] {
  decreases end

  if not (0 <= first < end <= @stages.size) { return form }
  @stages[end - 1].outcome(@run(form, first, end - 1), @alphabet)
}

// What's left of a word when it reaches a stage, which may be that of lowering or the exceptions.
pub spec fn Stemmer.form_at(self, word: Str, stage: Int) -> [u8] {
  if stage <= lowering_stage { return word }
  if stage == exception_stage { return @spelling(word) }
  if @is_left_alone(word) { @start(word) } else { @rules.run(@start(word), 0, stage) }
}

// Whether no rule is tried on the word, or on its base if an exception applies.
pub spec fn Stemmer.is_left_alone(self, word: Str) -> Bool {
  @protects(@start(word)) or @start(word).char_count() < @rules.min_letters
}

// Whether the table has a rule at this position.
pub spec fn RuleTable.has_rule(self, stage: Int, rule: Int) -> Bool {
  0 <= stage < @stages.size and 0 <= rule < @stages[stage].rules.size
}

// The same table, with one rule taken out.
pub spec fn RuleTable.without(self, stage: Int, rule: Int) -> RuleTable {
  if not @has_rule(stage, rule) { return self }
  RuleTable { ..self, stages: @stages.with_item_at(stage, @stages[stage].without(rule)) }
}

// The same table, with one rule's condition negated.
pub spec fn RuleTable.negating(self, stage: Int, rule: Int) -> RuleTable {
  if not @has_rule(stage, rule) { return self }
  RuleTable { ..self, stages: @stages.with_item_at(stage, @stages[stage].negating(rule)) }
}

// The same table, with its minimum lowered just enough to let this word in.
pub spec fn RuleTable.admitting(self, word: Str) -> RuleTable {
  RuleTable { ..self, min_letters: min(@min_letters, word.char_count()) }
}
