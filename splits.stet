// Finds the groups whose words got different stems, and the decisions that kept them apart.
part of stemmer

// There are at least two parts. `causes` is empty if no rule came close to joining them, as with
// "run" and "ran", and then the table needs a new rule.
pub data Split { group: Size, parts: List<Part>, causes: List<Cause> }

// The words of a group that got one stem, and the rules that changed them, in the table's order.
pub data Part { stem: Text, words: List<Text>, rules: List<Step> }

// Had this one decision gone the other way, the word's stem would be `stem_otherwise`. A word of
// another part has that stem, or would have it too but for a cause of its own.
pub data Cause { word: Text, decision: Decision, stem_otherwise: Text }

// A rule refuses a word if it has the longest matching suffix, but its condition doesn't hold.
// A rule is in the way if its suffix keeps a shorter one from being tried, whether it fires or not,
// and then `stem_otherwise` is the stem by a table without that rule.
pub type Decision = fired(Step) | refused(Step) | in_the_way(Step) | protected | too_short

fn Cause.rule(self) -> Step? {
  match @decision {
    :fired(rule) | :refused(rule) | :in_the_way(rule) => rule
    :protected | :too_short => none
  }
}

fn Stemmer.find_split(self, group: Size, words: [Text]) -> Split? {
  claim (result is none) == @keeps_together(words)
  claim if result is some(split) { split.group == group }

  members = Set.of(words).map(word => @stem(word))
  if members.all(member => member.stem == members[0].stem) { return none }
  parts = members.group_by(member => member.stem).map((stem, family) => part_of(stem, family))
  Split { group, parts, causes: @causes(members) }
}

fn part_of(stem: Str, family: [Stemmed]) -> Part {
  steps = family.flat_map(member => member.trace.filter(step => step.changes_word()))
  rules = Set.of(steps).keys().sorted_by(step => step.position())
  Part { stem, words: family.map(member => member.word), rules }
}

fn Stemmer.causes(self, members: [Stemmed]) -> List<Cause> {
  // For each stem that's at most one decision away, the stems of the parts that can reach it.
  var reached_from = Map<Text, Set<Text>>(), candidates = List<Cause>()
  for member in members {
    reached_from.get_or_insert(member.stem, Set()).add(member.stem)
    for candidate in @reversals(member) {
      if candidate.stem_otherwise == member.stem { continue }
      reached_from.get_or_insert(candidate.stem_otherwise, Set()).add(member.stem)
      candidates.push(candidate)
    }
  }

  candidates.filter(candidate => reached_from[candidate.stem_otherwise].size > 1)
}

// Lists each decision that was made about a word, with the stem that its opposite leads to.
fn Stemmer.reversals(self, stemmed: Stemmed) -> List<Cause> {
  word = stemmed.word
  if @leaves_alone(word) {
    decision: Decision = if @protects(word) { :protected } else { :too_short }
    return [Cause { word, decision, stem_otherwise: @finish(word, 0) }]
  }

  var found = List<Cause>()
  for at, stage in @rules.stages {
    form = stemmed.form_before(at)
    contenders = @indexed[at].contenders(form)
    accepting = contenders.filter(rule => stage.rules[rule].accepts(form, @rules.alphabet))
    for rule in contenders {
      if stage.rules[rule].would_erase(form) { continue }  // No condition could let it fire.
      has_fired = rule == accepting.first()
      step = @step(at, rule)
      var otherwise = copy form
      instead = if has_fired { accepting.get(1) } else { some(rule) }
      if instead is some(other) { stage.rules[other].apply(edit otherwise) }

      decision: Decision = if has_fired { :fired(step) } else { :refused(step) }
      found.push(Cause { word, decision, stem_otherwise: @finish(otherwise, at + 1) })
      if has_fired { break }
    }

    // If several rules have the longest suffix, taking one out is no different from its not firing.
    [only] = contenders else continue
    shorter = @indexed[at].choose(form, @rules.alphabet, without: only) else continue
    var otherwise = copy form
    stage.rules[shorter].apply(edit otherwise)

    step = @step(at, only)
    stem_otherwise = @finish(otherwise, at + 1)
    if not found.any(cause => cause.rule() == step and cause.stem_otherwise == stem_otherwise) {
      found.push(Cause { word, decision: :in_the_way(step), stem_otherwise })
    }
  }

  found
}

// Runs the stages from `first` on.
fn Stemmer.finish(self, take form: Text, first: Size) -> Text {
  claim result == @rules.run(old form, first, @rules.stages.size)

  for done, indexed in @indexed[first..] {
    invariant form == @rules.run(old form, first, first + done)

    rule = indexed.choose(form, @rules.alphabet) else continue
    indexed.stage.rules[rule].apply(edit form)
  }

  form
}
