// Finds the groups whose words got different stems, and the decisions that kept them apart.
part of stemmer

// There are at least two parts. `causes` is empty if no rule came close to joining them, as with
// "run" and "ran", and then it takes an exception or a new rule.
pub data Split { group: Size, parts: List<Part>, causes: List<Cause> }

// The words of a group that got one stem, and the rules that changed them, in the table's order
// after any lowerings and exceptions.
pub data Part { stem: Text, words: List<Text>, rules: List<Step> }

// Had this one decision gone the other way, the word's stem would be `stem_otherwise`. A word of
// another part has that stem, or would have it too but for a cause of its own.
pub data Cause { word: Text, decision: Decision, stem_otherwise: Text }

// Something that was decided about a word on the way to its stem. Each case says what reverses it.
// Lowering isn't a decision: a lowered word's were all made about its lower-case spelling.
// Likewise, those that follow an exception were made about its base.
pub type Decision =
  // The rule fired. Negate its condition.
  | fired(Step)
  // The rule has the longest matching suffix, but its condition doesn't hold. Negate that.
  | refused(Step)
  // The rule's suffix kept a shorter one from being tried, whether it fired or not. Take it out.
  | in_the_way(Step)
  // Unprotect the word. That's enough at any length if it would then be lowered, or is a form.
  | protected
  // Reduce the table's `min_letters` to the word's length.
  | too_short
  // It takes both of those changes, and neither is enough alone.
  | protected_and_too_short
  // Take the pair out of the list.
  | exception_applied(Exception)
  // These are like the three for a word that's left alone, but are about a form's base.
  | base_protected
  | base_too_short
  | base_protected_and_too_short

fn Stemmer.find_split(self, group: Size, words: [Text]) -> Split? {
  claim (result is none) == @keeps_together(words)
  claim if result is some(split) { split.group == group }
  claim if result is some(split) { @has_true_parts(split, words) }
  claim if result is some(split) { @has_true_causes(split, words) }
  claim if result is some(split) { @names_every_obstacle(split, words) }
  claim if result is some(split) { @names_every_exception(split, words) }

  members = Set.of(words).map(word => @stem(word))
  if members.all(member => member.stem == members[0].stem) { return none }

  // This step keeps the search for this proof short.
  prove every word in words {
    any member in members { member.word == word }
  }

  Split { group, parts: @parts_of(members), causes: @causes(members) }
}

fn Stemmer.parts_of(self, members: [Stemmed]) -> List<Part> {
  claim have_different_stems(result)
  claim every member in members {
    any part in result { part.words.has(member.word) }
  }

  claim every part in result {
    not part.words.is_empty() and every word in part.words {
      any member in members { member.word == word and member.stem == part.stem }
    }
  }

  members.group_by(member => member.stem).map((stem, family) => @part_of(stem, family))
}

fn Stemmer.part_of(self, stem: Str, family: [Stemmed]) -> Part {
  claim result.stem == stem and result.words == family.map(member => member.word)

  steps = family.flat_map(member => member.trace.filter(step => step.changes_word()))
  rules = Set.of(steps).keys().sorted_by(step => @rank(step))
  Part { stem, words: family.map(member => member.word), rules }
}

// Lists the decisions whose reversal would bring a word to a stem that another part can reach too.
fn Stemmer.causes(self, members: [Stemmed]) -> List<Cause> {
  proved require every member in members { @has_true_trace(member) }
  claim every cause in result { @is_about_one_of(cause, members) }
  claim every first in members {
    every second in members { @names_obstacles(result, first.word, second.word) }
  }

  claim every first in members {
    every second in members { @names_exception(result, first.word, second.word) }
  }

  var candidates = Candidates {}
  for done, member in members {
    // Each candidate is true, and none is missing for the members so far.
    invariant every cause in candidates.causes { @is_about_one_of(cause, members) }
    invariant every earlier in members[..done] { @is_noted(earlier, candidates) }

    candidates.add(member.stem, @reversals(member))
  }

  spec noted = candidates
  causes = candidates.reached_by_two_parts()
  proof all_noted_are_named(self, members, causes, noted)
  causes
}

// The decisions whose reversal would change a word's stem, for the words of one split.
type Candidates {
  causes: List<Cause> = [],
  // For each stem that's at most one decision away, the stems of the parts that can reach it.
  reached_from: Map<Text, Set<Text>> = Map(),
}
  claim every cause in @causes { @reached_from.has(cause.stem_otherwise) }

// Adds the decisions about a word that has this stem now.
fn Candidates.add(edit self, stem: Str, take reversals: List<Cause>) {
  claim @has_added(old self, stem, old reversals)

  @reached_from.get_or_insert(stem, Set()).add(stem)
  for done, cause in take reversals {
    invariant @has_added(old self, stem, (old reversals)[..done])

    if cause.stem_otherwise == stem { continue }
    @reached_from.get_or_insert(cause.stem_otherwise, Set()).add(stem)
    @causes.push(cause)
  }
}

fn Candidates.reached_by_two_parts(take self) -> List<Cause> {
  claim every cause in result { (old @causes).has(cause) }
  claim (old self).has_shared_stems_in(result)

  var kept = take @causes
  kept.retain(cause => @reached_from[cause.stem_otherwise].size > 1)
  kept
}

// Lists each decision that was made about a word, with the stem that its opposite leads to.
fn Stemmer.reversals(self, stemmed: Stemmed) -> List<Cause> {
  proved require @has_true_trace(stemmed)
  claim every cause in result { cause.word == stemmed.word and @is_true_cause(cause) }
  claim every at in 0..@rules.stages.size { @covers_removals(result, stemmed.word, at) }
  claim if @has_exception(stemmed.word) {
    any cause in result {
      cause.decision is :exception_applied(_)
        and cause.stem_otherwise == @regular_stem(@rules, @spelling(stemmed.word))
    }
  }

  word = stemmed.word
  spelling = stemmed.change_in(lowering_stage)?.replacement else word
  if stemmed.change_in(exception_stage) is some(step) {
    [@exception_reversal(word, step)] + @table_reversals(stemmed, step.replacement, is_base: true)
  } else if @withheld_replacement(word, spelling) is some(replacement) {
    [Cause { word, decision: :protected, stem_otherwise: @stem(replacement).stem }]
  } else {
    @table_reversals(stemmed, spelling, is_base: false)
  }
}

// Without its exception, a form would go to the table as it is.
fn Stemmer.exception_reversal(self, word: Str, step: Step) -> Cause {
  form = step.suffix
  Cause {
    word,
    decision: :exception_applied(Exception { form, base: step.replacement }),
    stem_otherwise: if @is_protected_or_too_short(form) { form } else { @finish(form, 0) },
  }
}

// The lower-case spelling or the base that a word would become, if protection didn't stop that.
fn Stemmer.withheld_replacement(self, word: Str, spelling: Str) -> Text? {
  proved require spelling == @spelling(word)
  claim (result is not none) == @withholds(word)
  claim if result is some(replacement) {
    if @is_kept_from_lowering(word) {
      replacement == lower_case(word)
    } else {
      @base_of(spelling) == replacement
    }
  }

  if not @protects(spelling) { return none }
  if @protects(word) and @lowering_of(word) is some(lower) { return lower }
  Text(try @base_of(spelling))
}

// Lists the table's decisions about a word that reached it as `start`: either the one to leave it
// alone, or those of each stage.
fn Stemmer.table_reversals(self, stemmed: Stemmed, start: Str, is_base: Bool) -> List<Cause> {
  proved require @has_true_trace(stemmed), start == @start(stemmed.word)
  proved require is_base == @has_exception(stemmed.word), not @withholds(stemmed.word)
  claim every cause in result { cause.word == stemmed.word and @is_true_cause(cause) }
  claim every at in 0..@rules.stages.size { @covers_removals(result, stemmed.word, at) }

  word = stemmed.word
  if why_left_alone(is_base, @protects(start), @is_too_short(start)) is some(decision) {
    return [Cause { word, decision, stem_otherwise: @finish(start, 0) }]
  }

  var found = List<Cause>()
  for at in 0..@rules.stages.size { found += @reversals_in(word, at, stemmed.form_before(at)) }

  found
}

table why_left_alone(is_base: Bool, is_protected: Bool, is_too_short: Bool) -> Decision? {
  _     | false | false => none
  false | true  | false => :protected
  false | false | true  => :too_short
  false | true  | true  => :protected_and_too_short
  true  | true  | false => :base_protected
  true  | false | true  => :base_too_short
  true  | true  | true  => :base_protected_and_too_short
}

// Lists the decisions of one stage, which the word reached as `form`.
fn Stemmer.reversals_in(self, word: Str, at: Size, form: Str) -> List<Cause> {
  proved require at < @rules.stages.size, not @is_left_alone(word), form == @form_at(word, at)
  claim every cause in result { cause.word == word and @is_true_cause(cause) }
  claim @covers_removals(result, word, at)

  contenders = @indexed[at].contenders(form)
  var found = @negations(word, at, form, contenders)
  spec stage = @rules.stages[at]
  prove every rule in 0..stage.rules.size {
    @covers_removal(found, word, at, rule)
      or (contenders == [rule] and not stage.is_choice(none, form, @rules.alphabet, without: rule))
  } by {
    removal_is_like_negation(self, word, at, rule, contenders)
  }

  // If several rules have the longest suffix, taking one out is no different from its not firing.
  [only] = contenders else return found
  shorter = @indexed[at].choose(form, @rules.alphabet, without: only) else return found
  stem_otherwise = @stem_if_chosen(form, at, shorter)
  proof stem_without(self, word, at, only, shorter)

  // Any cause so far is about this rule, which isn't listed twice for one stem.
  if not found.any(cause => cause.stem_otherwise == stem_otherwise) {
    found.push(Cause { word, decision: :in_the_way(@step(at, only)), stem_otherwise })
  }

  found
}

// Lists the rules of one stage that refused a word, and then the one that fired on it.
fn Stemmer.negations(self, word: Str, at: Size, form: Str, contenders: [Size]) -> List<Cause> {
  proved require at < @rules.stages.size, not @is_left_alone(word), form == @form_at(word, at)
  proved require @rules.stages[at].lists_contenders(contenders, form)
  claim every cause in result { cause.word == word and @is_true_cause(cause) }
  claim every cause in result {
    any rule in contenders { cause.blames(at, rule) }
  }

  claim if @rules.stages[at].choice(form, @rules.alphabet) is some(rule) {
    any cause in result {
      cause.blames(at, rule) and cause.stem_otherwise == @stem_by(@rules.negating(at, rule), word)
    }
  }

  stage = @rules.stages[at]
  var found = List<Cause>()
  for done, rule in contenders {
    invariant every cause in found { cause.word == word and @is_true_cause(cause) }
    invariant every earlier in contenders[..done] {
      not stage.rules[earlier].is_met_by(form, @rules.alphabet)
    }

    if stage.rules[rule].would_erase(form) { continue }  // No condition could let it fire.
    step = @step(at, rule)
    prove every earlier in 0..rule { not stage.may_fire(earlier, form, @rules.alphabet, none) }
    if stage.rules[rule].accepts(form, @rules.alphabet) {
      next = contenders[done + 1..].first_where(
        later => stage.rules[later].accepts(form, @rules.alphabet)
      )
      prove stage.choice(form, @rules.alphabet) == rule
      prove is_next_choice(stage, next, rule, form, @rules.alphabet)
      proof stem_negating(self, word, at, rule, next)
      found.push(Cause {
        word,
        decision: :fired(step),
        stem_otherwise: @stem_if_chosen(form, at, next),
      })

      break
    }

    proof stem_negating(self, word, at, rule, rule)
    found.push(Cause {
      word,
      decision: :refused(step),
      stem_otherwise: @stem_if_chosen(form, at, rule),
    })
  }

  found
}

// The stem that a form would get if this were the rule that fired on it in a stage.
fn Stemmer.stem_if_chosen(self, take form: Text, at: Size, choice: Size?) -> Text {
  proved require at < @rules.stages.size
  proved require if choice is some(rule) {
    rule < @rules.stages[at].rules.size and form.ends_with(@rules.stages[at].rules[rule].suffix)
  }

  claim result == @rules.run(@rules.stages[at].after(choice, old form), at + 1, @rules.stages.size)

  if choice is some(rule) { @rules.stages[at].rules[rule].apply(edit form) }
  @finish(form, at + 1)
}

// Runs the stages from `first` on.
fn Stemmer.finish(self, take form: Text, first: Size) -> Text {
  require first <= @indexed.size
  claim result == @rules.run(old form, first, @rules.stages.size)

  for indexed in @indexed[first..] {
    rule = indexed.choose(form, @rules.alphabet) else continue
    indexed.stage.rules[rule].apply(edit form)
  }

  form
}

// Whether the parts sort all of the words by stem, and hold nothing else.
pub spec fn Stemmer.has_true_parts(self, split: Split, words: [Text]) -> Bool {
  have_different_stems(split.parts)
    and (every word in words {
      any part in split.parts { part.words.has(word) }
    })
    and every part in split.parts {
      not part.words.is_empty()
        and every word in part.words { words.has(word) and @stem_by(@rules, word) == part.stem }
    }
}

spec fn have_different_stems(parts: [Part]) -> Bool { parts.all_distinct(part => part.stem) }

// Whether each cause is true, is about a word of the group, and would change that word's stem.
pub spec fn Stemmer.has_true_causes(self, split: Split, words: [Text]) -> Bool {
  every cause in split.causes {
    @is_true_cause(cause)
      and words.has(cause.word)
      and cause.stem_otherwise != @stem_by(@rules, cause.word)
  }
}

// Whether the decision was made about the word's spelling, and reversing it, with no other change
// to the table, the exceptions or the protected words, gives the word the cause's stem.
pub spec fn Stemmer.is_true_cause(self, cause: Cause) -> Bool {
  opaque

  Cause { word, stem_otherwise, .. } = cause
  spelling = @spelling(word)
  start = @start(word)
  match cause.decision {
    :fired(step) => @is_tried(step, word)
      and @rules.stages[step.stage].choice(@form_at(word, step.stage), @rules.alphabet) == step.rule
      and stem_otherwise == @stem_by(@rules.negating(step.stage, step.rule), word)
    :refused(step) => @is_tried(step, word)
      and not @rules.stages[step.stage].rules[step.rule].is_met_by(
        @form_at(word, step.stage),
        @rules.alphabet,
      )
      and stem_otherwise == @stem_by(@rules.negating(step.stage, step.rule), word)
    :in_the_way(step) => @is_tried(step, word)
      and stem_otherwise == @stem_by(@rules.without(step.stage, step.rule), word)
    :protected if @is_kept_from_lowering(word) =>
      stem_otherwise == @stem_by(@rules, lower_case(word))
    :protected => @protects(spelling)
      and stem_otherwise
        == if @base_of(spelling) is some(base) {
          @stem_by(@rules, base)
        } else {
          @rules.unprotected_stem(spelling)
        }
    :too_short => not @protects(spelling)
      and @base_of(spelling) is none
      and spelling.char_count() < @rules.min_letters
      and stem_otherwise == @stem_by(@rules.admitting(spelling), word)
    :protected_and_too_short => @protects(spelling)
      and not @is_kept_from_lowering(word)
      and @base_of(spelling) is none
      and spelling.char_count() < @rules.min_letters
      and stem_otherwise == @rules.admitting(spelling).unprotected_stem(spelling)
    :exception_applied(pair) => @has_exception(word)
      and pair.form == spelling
      and pair.base == start
      and stem_otherwise == @regular_stem(@rules, spelling)
    :base_protected =>
      @has_exception(word) and @protects(start) and stem_otherwise == @rules.unprotected_stem(start)
    :base_too_short => @has_exception(word)
      and not @protects(start)
      and start.char_count() < @rules.min_letters
      and stem_otherwise == @stem_by(@rules.admitting(start), word)
    :base_protected_and_too_short => @has_exception(word)
      and @protects(start)
      and start.char_count() < @rules.min_letters
      and stem_otherwise == @rules.admitting(start).unprotected_stem(start)
  }
}

spec fn Stemmer.is_kept_from_lowering(self, word: Str) -> Bool {
  @ignore_case and @protects(word) and lower_case(word) != word
}

// Whether the step names a rule of the table, which has the longest suffix for this word, or for
// its base if an exception applies.
spec fn Stemmer.is_tried(self, step: Step, word: Str) -> Bool {
  not @is_left_alone(word)
    and 0 <= step.stage < @rules.stages.size
    and is_step_of(step, @rules.stages[step.stage])
    and @rules.stages[step.stage].contends(step.rule, @form_at(word, step.stage), without: none)
}

// Whether the split names every rule whose removal would join two words that it has in different
// parts.
pub spec fn Stemmer.names_every_obstacle(self, split: Split, words: [Text]) -> Bool {
  every first in words {
    every second in words { @names_obstacles(split.causes, first, second) }
  }
}

spec fn Stemmer.names_obstacles(self, causes: [Cause], first: Str, second: Str) -> Bool {
  opaque

  every at, stage in @rules.stages {
    every rule in 0..stage.rules.size {
      changed = @rules.without(at, rule)
      if @stem_by(@rules, first) != @stem_by(@rules, second)
          and @stem_by(changed, first) == @stem_by(changed, second) {
        any cause in causes {
          cause.blames(at, rule) and (cause.word == first or cause.word == second)
        }
      }
    }
  }
}

// Whether the split names every exception whose removal would join two words that it has in
// different parts. Taking one out changes only its own form's stem, however that's capitalized.
pub spec fn Stemmer.names_every_exception(self, split: Split, words: [Text]) -> Bool {
  every form in words {
    every other in words { @names_exception(split.causes, form, other) }
  }
}

spec fn Stemmer.names_exception(self, causes: [Cause], form: Str, other: Str) -> Bool {
  opaque

  stem = @stem_by(@rules, other)
  @stem_by(@rules, form) == stem
    or @regular_stem(@rules, @spelling(form)) != stem
    or any cause in causes {
      cause.word == form and cause.decision is :exception_applied(_)
    }
}

spec fn Cause.blames(self, stage: Int, rule: Int) -> Bool {
  match @decision {
    :fired(step) | :refused(step) | :in_the_way(step) => step.stage == stage and step.rule == rule
    :protected | :too_short | :protected_and_too_short | :exception_applied(_) => false
    :base_protected | :base_too_short | :base_protected_and_too_short => false
  }
}
