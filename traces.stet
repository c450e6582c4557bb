// The record of how a word became its stem, and how to replay it.

import ./quoting { printed }

// The exceptions act like a stage before a table's first, and lowering like one before that.
pub const exception_stage = -1
pub const lowering_stage = -2

pub type StageNumber = Int where lowering_stage <= it <= Size.largest()

// A rule, an exception or a word's lowering, as traces and reports name it. A rule's `stage` and
// `rule` are its position in the table. An exception's `suffix` is its whole form, and its
// `replacement` is its base. A lowering's are the whole word and its lower-case spelling.
// A step holds all that's needed to replay it, so a trace can outlive its table.
pub data Step { stage: StageNumber, rule: Size, stage_name: Text, suffix: Text, replacement: Text }

// `rule` is always 0. If it were the pair's position, taking one pair out of a list would change
// the traces of the forms after it.
pub fn exception_step(form: Str, base: Str) -> Step {
  Step { stage: exception_stage, rule: 0, stage_name: "exception", suffix: form, replacement: base }
}

pub fn lowering_step(word: Str, lower: Str) -> Step {
  Step {
    stage: lowering_stage,
    rule: 0,
    stage_name: "lower case",
    suffix: word,
    replacement: lower,
  }
}

// Go by this and not by `stage_name`, since a table may have a stage that's named "exception".
pub fn Step.is_exception(self) -> Bool { @stage == exception_stage }

// Whether the step puts a word in lower case.
pub fn Step.is_lowering(self) -> Bool { @stage == lowering_stage }

fn Step.takes_whole_word(self) -> Bool { @is_lowering() or @is_exception() }

Step is Shown {
  fn text(self) -> Text {
    if @takes_whole_word() {
      return "{@stage_name}: {printed(@suffix)} to {printed(@replacement)}"
    }

    if not @changes_word() { return "{@stage_name}: keep -{@suffix}" }
    if @replacement.is_empty() { return "{@stage_name}: drop -{@suffix}" }
    if @suffix.is_empty() { return "{@stage_name}: add -{@replacement}" }
    "{@stage_name}: -{@suffix} to -{@replacement}"
  }
}

// This is false for a rule such as -ss to -ss, which only keeps shorter suffixes from matching.
pub fn Step.changes_word(self) -> Bool { @suffix != @replacement }

// Sorts rules into the table's order, after any lowering and exceptions.
pub fn Step.position(self) -> (StageNumber, Size) { (@stage, @rule) }

// The step at this position of a trace removes a suffix that the word doesn't have by then, is an
// exception or a lowering that isn't of the whole word, or would leave no letters.
pub data TraceMismatch { position: Size }

TraceMismatch is Shown {
  fn text(self) -> Text { "step {@position} of the trace doesn't fit the word" }
}

// Applies a trace's replacements to a word, in order.
pub fn replay(word: Str, trace: [Step]) -> Text fails TraceMismatch {
  claim fails == not fits(word, trace)
  claim if succeeds { result == replayed(word, trace) }
  claim if fails TraceMismatch { position } { is_first_misfit(position, word, trace) }

  var form: Text = word
  for position, step in trace {
    // The steps so far fit, and give this form.
    invariant fits(word, trace[..position]) and form == replayed(word, trace[..position])

    matches = if step.takes_whole_word() {
      form == step.suffix
    } else {
      form.ends_with(step.suffix)
    }

    if not matches { fail TraceMismatch { position } }
    replace_suffix(edit form, step.suffix, step.replacement)
    if form.is_empty() { fail TraceMismatch { position } }
  }

  form
}

pub fn replace_suffix(edit word: Text, suffix: Str, replacement: Str) {
  require word.ends_with(suffix)

  claim word == (old word).bytes[..(old word).size - suffix.size] + replacement

  word.truncate(word.size - suffix.size)
  word.add(replacement)
}

// Whether each step finds its suffix on what the steps before it left, and leaves some letters. An
// exception or a lowering has to find nothing else there.
pub spec fn fits(word: [u8], trace: [Step]) -> Bool {
  every at, step in trace {
    replayed(word, trace[..at]).ends_with(step.suffix)
      and (step.stage >= 0 or replayed(word, trace[..at]).size == step.suffix.size)
      and replayed(word, trace[..at + 1]).size > 0
  }
}

// Whether the steps before this position fit the word, and the one there doesn't.
pub spec fn is_first_misfit(position: Size, word: [u8], trace: [Step]) -> Bool {
  position < trace.size and fits(word, trace[..position]) and not fits(word, trace[..position + 1])
}

// What a trace that fits makes of a word.
pub spec fn replayed(word: [u8], trace: [Step]) -> [u8] {
  step = trace.last() else return word
  before = replayed(word, trace[..trace.size - 1])
  before[..max(before.size - step.suffix.size, 0)] + step.replacement
}
