// Reduces words to shared search stems through stages of suffix rules.

pub module

// Most claims are about calls that return, so a panic would get past them.
must only panic explicitly

part audit, english, english_exceptions, merges, splits, wording, wrong_merges
part laws, model, old_names, trace_model
part proofs/merges, proofs/model, proofs/splits, proofs/wrong_merges

import unicode

import ./conditions
import ./exceptions { ExceptionIndex }
import ./quoting { printed }
import ./stages { IndexedStage, is_rising }
import ./traces { exception_stage, exception_step, lowering_stage, lowering_step }

pub type Alphabet = conditions.Alphabet
pub type Condition = conditions.Condition
pub type Sound = conditions.Sound
pub type Rule = stages.Rule
pub type Stage = stages.Stage
pub type Exception = exceptions.Exception
pub type BadException = exceptions.BadException
pub type Fault = exceptions.Fault
pub type StageNumber = traces.StageNumber
pub type Step = traces.Step
pub type TraceMismatch = traces.TraceMismatch

// The stages run in order, each on what the last one left.
pub data RuleTable {
  stages: List<Stage>,
  alphabet: Alphabet = Alphabet {},
  min_letters: Size = 1,  // A word with fewer letters is left alone.
}

pub type Stemmer {
  pub readonly rules: RuleTable,
  pub readonly ignore_case: Bool,
  indexed: List<IndexedStage>,
  protected: Set<Text>,
  exception_index: ExceptionIndex,
}
  claim @indexed.size == @rules.stages.size
  claim every at, indexed in @indexed { identical(indexed.stage, @rules.stages[at]) }
  claim if @ignore_case { @exception_index.is_in_lower_case() }

// A word, its stem, and the steps on the way: any lowering, any exception, and then the rules that
// fired.
pub data Stemmed { word: Text, stem: Text, trace: List<Step> }

// Makes a stemmer with no exceptions. Protected words are matched exactly, and come back untouched.
// With `ignore_case`, any other word gets the stem that its lower-case spelling gets.
pub fn Stemmer.new(
  take rules: RuleTable,
  take protected: List<Text> = [],
  ignore_case: Bool = false,
) -> Stemmer {
  claim result.rules == old rules and result.ignore_case == ignore_case
  claim every word: Text { result.protects(word) == (old protected).has(word) }
  claim every word: Text { result.base_of(word) is none }

  indexed = rules.stages.map(stage => IndexedStage(stage))
  Stemmer {
    rules,
    ignore_case,
    indexed,
    protected: Set.of(protected),
    exception_index: ExceptionIndex.empty(),
  }
}

// Each form in the list gets the stem that its base gets, unless the form is protected. With
// `ignore_case`, the forms and bases have to be in lower case.
pub fn Stemmer.with_exceptions(
  take rules: RuleTable,
  pairs: [Exception],
  take protected: List<Text> = [],
  ignore_case: Bool = false,
) -> Stemmer fails BadException {
  claim fails == any at in 0..pairs.size { exceptions.fault_at(pairs, at, ignore_case) is not none }
  claim if fails BadException { pair, position, reason } {
    exceptions.is_first_at_fault(pairs, position, reason, ignore_case) and pair == pairs[position]
  }

  claim if succeeds {
    result.rules == old rules
      and result.ignore_case == ignore_case
      and every word: Text { result.protects(word) == (old protected).has(word) }
  }

  // The stemmer has each of the pairs, and no others.
  claim if succeeds {
    every pair in pairs { result.base_of(pair.form) == pair.base }
  }

  claim if succeeds {
    every word: Text {
      result.base_of(word) is none or any pair in pairs { pair.form == word }
    }
  }

  Stemmer {
    ..Stemmer(rules, protected, ignore_case),
    exception_index: ExceptionIndex(pairs, ignore_case),
  }
}

// Returns the word with its stem, and the trace of the steps that led there. The word is lowered if
// the stemmer ignores case, replaced by its base if it's a form, and then taken through the stages
// unless it's too short. It stops at the first of those spellings that's protected.
pub fn Stemmer.stem(self, word: Str) -> Stemmed {
  claim result.word == word and result.stem == @stem_by(@rules, word)
  claim @has_true_trace(result)
  claim traces.fits(word, result.trace) and traces.replayed(word, result.trace) == result.stem
  claim if not word.is_empty() { not result.stem.is_empty() }
  claim every at in 1..result.trace.size { result.trace[at - 1].stage < result.trace[at].stage }
  claim if @protects(word) { result.stem == word and result.trace.is_empty() }
  claim if @is_left_alone(word) {
    result.stem == @start(word) and @is_opening(result.trace, word)
  } else {
    @follows_rules(word, result.trace, @rules.stages.size)
  }

  var stem: Text = word, trace = List<Step>()
  if @lowering_of(word) is some(lower) and not @protects(word) {
    trace.push(lowering_step(word, lower))
    stem = lower
  }

  if @base_of(stem) is some(base) and not @protects(stem) {
    trace.push(exception_step(stem, base))
    stem = base
  }

  prove stem == @start(word) and @is_opening(trace, word)
  proof opening_gives_forms(self, word, trace)
  if @is_protected_or_too_short(stem) { return Stemmed { word, stem, trace } }

  for at, stage in @indexed {
    invariant traces.fits(word, trace) and traces.replayed(word, trace) == stem
    invariant every step in trace { step.stage < at }

    // The stem so far is the one that the plain definition gives.
    invariant stem == @rules.run(@start(word), 0, at)

    // The trace so far is the one that the stages before this one call for.
    invariant @follows_rules(word, trace, at)

    chosen = stage.choose(stem, @rules.alphabet) else continue
    step = @step(at, chosen)
    traces.replace_suffix(edit stem, step.suffix, step.replacement)
    trace.push(step)
  }

  proof trace_gives_forms(self, word, trace, @rules.stages.size)
  Stemmed { word, stem, trace }
}

// Applies a trace's replacements to a word, in order. It needs no table.
pub fn replay(word: Str, trace: [Step]) -> Text fails TraceMismatch {
  claim fails == not traces.fits(word, trace)
  claim if succeeds { result == traces.replayed(word, trace) }
  claim if fails TraceMismatch { position } { traces.is_first_misfit(position, word, trace) }

  // No trace turns a word into nothing.
  claim if succeeds and not word.is_empty() { not result.is_empty() }

  traces.replay(word, trace)
}

// Whether this exact spelling is protected, even if the stemmer ignores case.
pub fn Stemmer.protects(self, word: Str) -> Bool { @protected.has(word) }

// The exceptions in their list's order, with no repeats.
pub fn Stemmer.exceptions(self) -> List<Exception> { @exception_index.pairs() }

// The base that the exceptions give this exact spelling, whether or not it's protected.
pub fn Stemmer.base_of(self, word: Str) -> Str? { @exception_index.base_of(word) }

// The word's lower-case spelling, if case is ignored and that's different, whether or not the word
// is protected.
fn Stemmer.lowering_of(self, word: Str) -> Text? {
  claim (result is not none) == (@ignore_case and lower_case(word) != word)
  claim if result is some(lower) { lower == lower_case(word) and not lower.is_empty() }

  if not @ignore_case { return none }
  lower = unicode.lower(word)
  if lower == word { none } else { lower }
}

fn Stemmer.is_too_short(self, word: Str) -> Bool { word.char_count() < @rules.min_letters }

fn Stemmer.is_protected_or_too_short(self, word: Str) -> Bool {
  @protects(word) or @is_too_short(word)
}

// Sorts steps as the reports list them: lowerings by their words, exceptions in their list's order,
// and then rules in the table's. Text sorts by its UTF-8 bytes, and so by its code points.
fn Stemmer.rank(self, step: Step) -> (Int, Int, Str) {
  if not step.is_exception() { return (step.stage, step.rule, step.suffix) }
  place = @exception_index.rank_of(step.suffix) else panic("a step's exception isn't in the list")
  (step.stage, place, step.suffix)
}

fn Stemmer.step(self, stage: Size, rule: Size) -> Step {
  require stage < @rules.stages.size, rule < @rules.stages[stage].rules.size

  Rule { suffix, replacement, .. } = @rules.stages[stage].rules[rule]
  Step { stage, rule, stage_name: @rules.stages[stage].name, suffix, replacement }
}
