// A plain definition of a word's stem, by any table. Claims use it, and it never runs.
part of stemmer

// The stem that a word would get if the stemmer had this table, and the same protected words.
pub spec fn Stemmer.stem_by(self, rules: RuleTable, word: Str) -> [u8] {
  if @protects(word) or word.char_count() < rules.min_letters { return word }
  rules.run(word, 0, rules.stages.size)
}

// What the stages in `first..end` make of a form.
pub spec fn RuleTable.run(self, form: [u8], first: Int, end: Int) -> [u8] {
  decreases end

  if not (0 <= first < end <= @stages.size) { return form }
  @stages[end - 1].outcome(@run(form, first, end - 1), @alphabet)
}
