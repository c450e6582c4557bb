// Reduces words to shared search stems through stages of suffix rules.

pub module

// Most claims are about calls that return, so a panic would get past them.
must only panic explicitly

part audit, english, english_exceptions, merges, model, old_names, splits, wording
part proofs/audit, proofs/merges, proofs/model, proofs/splits

import unicode

import ./conditions
import ./exceptions { ExceptionIndex }
import ./quoting { printed }
import ./stages { IndexedStage, is_rising }
import ./traces { exception_stage, exception_step, lowering_stage, lowering_step }

pub type Alphabet = conditions.Alphabet
pub type Condition = conditions.Condition
pub type Sound = conditions.Sound
pub type Rule = stages.Rule
pub type Stage = stages.Stage
pub type Exception = exceptions.Exception
pub type BadException = exceptions.BadException
pub type Fault = exceptions.Fault
pub type StageNumber = traces.StageNumber
pub type Step = traces.Step
pub type TraceMismatch = traces.TraceMismatch

// The stages run in order, each on what the last one left.
pub data RuleTable {
  stages: List<Stage>,
  alphabet: Alphabet = Alphabet {},
  min_letters: Size = 1,  // A word with fewer letters is left alone.
}

pub type Stemmer {
  pub readonly rules: RuleTable,
  pub readonly ignore_case: Bool,
  indexed: List<IndexedStage>,
  protected: Set<Text>,
  exception_index: ExceptionIndex,
}
  claim @indexed.size == @rules.stages.size
  claim every at, indexed in @indexed { identical(indexed.stage, @rules.stages[at]) }
  claim if @ignore_case { @exception_index.is_in_lower_case() }

// A word, its stem, and the steps on the way: any lowering, any exception, and then the rules that
// fired.
pub data Stemmed { word: Text, stem: Text, trace: List<Step> }

// Protected words are matched exactly, and come back untouched. With `ignore_case`, any other word
// gets the stem that its lower-case spelling gets.
pub fn Stemmer.new(
  take rules: RuleTable,
  take protected: List<Text> = [],
  ignore_case: Bool = false,
) -> Stemmer {
  claim result.rules == old rules and result.ignore_case == ignore_case
  claim every word: Text { result.protects(word) == (old protected).has(word) }
  claim every word: Text { result.base_of(word) is none }

  indexed = rules.stages.map(stage => IndexedStage(stage))
  Stemmer {
    rules,
    ignore_case,
    indexed,
    protected: Set.of(protected),
    exception_index: ExceptionIndex.empty(),
  }
}

// Each form in the list gets the stem that its base gets, unless the form is protected. With
// `ignore_case`, the forms and bases have to be in lower case.
pub fn Stemmer.with_exceptions(
  take rules: RuleTable,
  pairs: [Exception],
  take protected: List<Text> = [],
  ignore_case: Bool = false,
) -> Stemmer fails BadException {
  claim fails == any at in 0..pairs.size { exceptions.fault_at(pairs, at, ignore_case) is not none }
  claim if fails BadException { pair, position, reason } {
    exceptions.is_first_at_fault(pairs, position, reason, ignore_case) and pair == pairs[position]
  }

  claim if succeeds {
    result.rules == old rules
      and result.ignore_case == ignore_case
      and every word: Text { result.protects(word) == (old protected).has(word) }
  }

  // The stemmer has each of the pairs, and no others.
  claim if succeeds {
    every pair in pairs { result.base_of(pair.form) == pair.base }
  }

  claim if succeeds {
    every word: Text {
      result.base_of(word) is none or any pair in pairs { pair.form == word }
    }
  }

  Stemmer {
    ..Stemmer(rules, protected, ignore_case),
    exception_index: ExceptionIndex(pairs, ignore_case),
  }
}

pub fn Stemmer.protects(self, word: Str) -> Bool { @protected.has(word) }

// The exceptions in their list's order, with no repeats.
pub fn Stemmer.exceptions(self) -> List<Exception> { @exception_index.pairs() }

// The base that the exceptions give a form, whether or not the form is protected.
pub fn Stemmer.base_of(self, word: Str) -> Str? { @exception_index.base_of(word) }

// Case matters, unless the stemmer was made with `ignore_case`.
pub fn Stemmer.stem(self, word: Str) -> Stemmed {
  claim result.word == word and result.stem == @stem_by(@rules, word)
  claim @has_true_trace(result)
  claim traces.fits(word, result.trace) and traces.replayed(word, result.trace) == result.stem
  claim if not word.is_empty() { not result.stem.is_empty() }
  claim every at in 1..result.trace.size { result.trace[at - 1].stage < result.trace[at].stage }
  claim if @protects(word) { result.stem == word and result.trace.is_empty() }
  claim if @is_left_alone(word) {
    result.stem == @start(word) and @is_opening(result.trace, word)
  } else {
    @follows_rules(word, result.trace, @rules.stages.size)
  }

  var stem: Text = word, trace = List<Step>()
  if @lowering_of(word) is some(lower) and not @protects(word) {
    trace.push(lowering_step(word, lower))
    stem = lower
  }

  if @base_of(stem) is some(base) and not @protects(stem) {
    trace.push(exception_step(stem, base))
    stem = base
  }

  prove stem == @start(word) and @is_opening(trace, word)
  proof opening_gives_forms(self, word, trace)
  if @is_protected_or_too_short(stem) { return Stemmed { word, stem, trace } }

  for at, stage in @indexed {
    invariant traces.fits(word, trace) and traces.replayed(word, trace) == stem
    invariant every step in trace { step.stage < at }

    // The stem so far is the one that the plain definition gives.
    invariant stem == @rules.run(@start(word), 0, at)

    // The trace so far is the one that the stages before this one call for.
    invariant @follows_rules(word, trace, at)

    chosen = stage.choose(stem, @rules.alphabet) else continue
    step = @step(at, chosen)
    traces.replace_suffix(edit stem, step.suffix, step.replacement)
    trace.push(step)
  }

  proof trace_gives_forms(self, word, trace, @rules.stages.size)
  Stemmed { word, stem, trace }
}

// Applies a trace's replacements to a word, in order. It needs no table.
pub fn replay(word: Str, trace: [Step]) -> Text fails TraceMismatch {
  claim fails == not traces.fits(word, trace)
  claim if succeeds { result == traces.replayed(word, trace) }
  claim if fails TraceMismatch { position } { traces.is_first_misfit(position, word, trace) }

  // No trace turns a word into nothing.
  claim if succeeds and not word.is_empty() { not result.is_empty() }

  traces.replay(word, trace)
}

pub proof fn replay_gives_the_stem(stemmer: Stemmer, word: Str) {
  claim replay(word, stemmer.stem(word).trace) == stemmer.stem(word).stem
}

// A form that isn't protected gets its base's stem, by one step and then its base's trace.
pub proof fn form_follows_its_base(stemmer: Stemmer, form: Str, base: Str) {
  require stemmer.base_of(form) == base, not stemmer.protects(form)
  claim stemmer.stem(form).stem == stemmer.stem(base).stem
  claim stemmer.stem(form).trace == [exception_step(form, base)] + stemmer.stem(base).trace

  prove stemmer.spelling(form) == form and stemmer.spelling(base) == base

  if not stemmer.is_left_alone(form) {
    same_start_same_steps(
      stemmer,
      stemmer,
      form,
      base,
      stemmer.stem(form).trace,
      stemmer.stem(base).trace,
      stemmer.rules.stages.size,
    )
  }
}

// If two stemmers differ only in the exceptions for other spellings, a word gets the same stem and
// trace from both.
pub proof fn other_exceptions_change_nothing(first: Stemmer, second: Stemmer, word: Str) {
  require identical(first.rules, second.rules), first.ignore_case == second.ignore_case
  require first.base_of(first.spelling(word)) == second.base_of(first.spelling(word))
  require every other: Text { first.protects(other) == second.protects(other) }
  claim first.stem(word) == second.stem(word)

  if not first.is_left_alone(word) {
    same_start_same_steps(
      first,
      second,
      word,
      word,
      first.stem(word).trace,
      second.stem(word).trace,
      first.rules.stages.size,
    )
  }
}

// If case is ignored, a word that isn't protected gets its lower-case spelling's stem, by one step
// and then that spelling's trace.
pub proof fn word_follows_its_lower_case(stemmer: Stemmer, word: Str) {
  spec lower = unicode.lower(word)

  require stemmer.ignore_case, not stemmer.protects(word), lower != word

  claim stemmer.stem(word).stem == stemmer.stem(lower).stem
  claim stemmer.stem(word).trace == [lowering_step(word, lower)] + stemmer.stem(lower).trace

  prove stemmer.spelling(word) == lower and stemmer.spelling(lower) == lower
  if not stemmer.is_left_alone(word) {
    same_start_same_steps(
      stemmer,
      stemmer,
      word,
      lower,
      stemmer.stem(word).trace,
      stemmer.stem(lower).trace,
      stemmer.rules.stages.size,
    )
  }
}

// If two stemmers differ only in whether they ignore case, a word that's in lower case gets the
// same stem and trace from both.
pub proof fn option_changes_no_lower_case_word(first: Stemmer, second: Stemmer, word: Str) {
  require unicode.lowered(word) == word
  require identical(first.rules, second.rules), first.base_of(word) == second.base_of(word)
  require every other: Text { first.protects(other) == second.protects(other) }
  claim first.stem(word) == second.stem(word)

  prove lower_case(word) == word

  if not first.is_left_alone(word) {
    same_start_same_steps(
      first,
      second,
      word,
      word,
      first.stem(word).trace,
      second.stem(word).trace,
      first.rules.stages.size,
    )
  }
}

// The word's lower-case spelling, if case is ignored and that's different, whether or not the word
// is protected.
fn Stemmer.lowering_of(self, word: Str) -> Text? {
  claim (result is not none) == (@ignore_case and lower_case(word) != word)
  claim if result is some(lower) { lower == lower_case(word) and not lower.is_empty() }

  if not @ignore_case { return none }
  lower = unicode.lower(word)
  if lower == word { none } else { lower }
}

fn Stemmer.is_too_short(self, word: Str) -> Bool { word.char_count() < @rules.min_letters }

fn Stemmer.is_protected_or_too_short(self, word: Str) -> Bool {
  @protects(word) or @is_too_short(word)
}

// Sorts steps as the reports list them: lowerings by their words, exceptions in their list's order,
// and then rules in the table's. Text sorts by its UTF-8 bytes, and so by its code points.
fn Stemmer.rank(self, step: Step) -> (Int, Int, Str) {
  if not step.is_exception() { return (step.stage, step.rule, step.suffix) }
  place = @exception_index.rank_of(step.suffix) else panic("a step's exception isn't in the list")
  (step.stage, place, step.suffix)
}

fn Stemmer.step(self, stage: Size, rule: Size) -> Step {
  require stage < @rules.stages.size, rule < @rules.stages[stage].rules.size

  Rule { suffix, replacement, .. } = @rules.stages[stage].rules[rule]
  Step { stage, rule, stage_name: @rules.stages[stage].name, suffix, replacement }
}

// Whether a trace has the word's lowering and exception, if any, then one step for each of the
// first `count` stages that chooses a rule for what the earlier steps left, and no others.
pub spec fn Stemmer.follows_rules(self, word: Str, trace: [Step], count: Int) -> Bool {
  decreases count

  if not (0 < count <= @rules.stages.size) { return count == 0 and @is_opening(trace, word) }
  stage = @rules.stages[count - 1]
  has_fired = trace.size > 0 and trace[trace.size - 1].stage == count - 1
  earlier = if has_fired { trace[..trace.size - 1] } else { trace }
  form = traces.replayed(word, earlier)
  @follows_rules(word, earlier, count - 1)
    and if has_fired {
      step = trace[trace.size - 1]
      stage.is_choice(step.rule, form, @rules.alphabet, without: none) and is_step_of(step, stage)
    } else {
      stage.is_choice(none, form, @rules.alphabet, without: none)
    }
}

// Whether a trace is just the word's lowering, if it's lowered, and its exception, if one applies.
pub spec fn Stemmer.is_opening(self, trace: [Step], word: Str) -> Bool {
  trace.size == @opening_size(word)
    and (not @is_lowered(word) or @is_lowering_of(trace[0], word))
    and (not @has_exception(word) or @is_exception_of(trace[trace.size - 1], @spelling(word)))
}

pub spec fn Stemmer.opening_size(self, word: Str) -> Int {
  (if @is_lowered(word) { 1 } else { 0 }) + (if @has_exception(word) { 1 } else { 0 })
}

spec fn is_step_of(step: Step, stage: Stage) -> Bool {
  stage.rules.get(step.rule) is some(rule)
    and step.stage_name == stage.name
    and step.suffix == rule.suffix
    and step.replacement == rule.replacement
}
