// What's proved about several calls together. A caller's proofs can cite these.
part of stemmer

pub proof fn replay_gives_the_stem(stemmer: Stemmer, word: Str) {
  claim replay(word, stemmer.stem(word).trace) == stemmer.stem(word).stem
}

// A form that isn't protected gets its base's stem, by one step and then its base's trace.
pub proof fn form_follows_its_base(stemmer: Stemmer, form: Str, base: Str) {
  require stemmer.base_of(form) == base, not stemmer.protects(form)
  claim stemmer.stem(form).stem == stemmer.stem(base).stem
  claim stemmer.stem(form).trace == [exception_step(form, base)] + stemmer.stem(base).trace

  prove stemmer.spelling(form) == form and stemmer.spelling(base) == base

  if not stemmer.is_left_alone(form) {
    same_start_same_steps(
      stemmer,
      stemmer,
      form,
      base,
      stemmer.stem(form).trace,
      stemmer.stem(base).trace,
      stemmer.rules.stages.size,
    )
  }
}

// If two stemmers differ only in the exceptions for other spellings, a word gets the same stem and
// trace from both.
pub proof fn other_exceptions_change_nothing(first: Stemmer, second: Stemmer, word: Str) {
  require identical(first.rules, second.rules), first.ignore_case == second.ignore_case
  require first.base_of(first.spelling(word)) == second.base_of(first.spelling(word))
  require every other: Text { first.protects(other) == second.protects(other) }
  claim first.stem(word) == second.stem(word)

  if not first.is_left_alone(word) {
    same_start_same_steps(
      first,
      second,
      word,
      word,
      first.stem(word).trace,
      second.stem(word).trace,
      first.rules.stages.size,
    )
  }
}

// If case is ignored, a word that isn't protected gets its lower-case spelling's stem, by one step
// and then that spelling's trace.
pub proof fn word_follows_its_lower_case(stemmer: Stemmer, word: Str) {
  spec lower = unicode.lower(word)

  require stemmer.ignore_case, not stemmer.protects(word), lower != word

  claim stemmer.stem(word).stem == stemmer.stem(lower).stem
  claim stemmer.stem(word).trace == [lowering_step(word, lower)] + stemmer.stem(lower).trace

  prove stemmer.spelling(word) == lower and stemmer.spelling(lower) == lower
  if not stemmer.is_left_alone(word) {
    same_start_same_steps(
      stemmer,
      stemmer,
      word,
      lower,
      stemmer.stem(word).trace,
      stemmer.stem(lower).trace,
      stemmer.rules.stages.size,
    )
  }
}

// If two stemmers differ only in whether they ignore case, a word that's in lower case gets the
// same stem and trace from both.
pub proof fn option_changes_no_lower_case_word(first: Stemmer, second: Stemmer, word: Str) {
  require unicode.lowered(word) == word
  require identical(first.rules, second.rules), first.base_of(word) == second.base_of(word)
  require every other: Text { first.protects(other) == second.protects(other) }
  claim first.stem(word) == second.stem(word)

  prove lower_case(word) == word

  if not first.is_left_alone(word) {
    same_start_same_steps(
      first,
      second,
      word,
      word,
      first.stem(word).trace,
      second.stem(word).trace,
      first.rules.stages.size,
    )
  }
}
