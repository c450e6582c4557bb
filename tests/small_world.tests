// Generated tables and words over two letters, so that suffixes match and words collide often.
import stemmer { Condition, Rule, RuleTable, Stage, Stemmer, Step }

// The number's binary digits after the first, as a and b. So there's one for each short word.
pub type Word = Int where 1 <= it < 32
pub type Suffix = Int where 1 <= it < 8
pub type Guard = always | has_vowel | has_measure
pub data SmallRule { suffix: Suffix, replacement: Suffix, guard: Guard }
pub data World { stages: [[SmallRule; 3]; 3], protected: [Word; 2], skips_short_words: Bool }

pub fn spell(number: Int) -> Text { number.to_radix(2)[1..].replace("0", "a").replace("1", "b") }

pub fn every_word() -> List<Text> { List.filled_by(31, at => spell(at + 1)) }

pub fn World.stemmer(self) -> Stemmer {
  stages = @stages.map(rules => Stage { name: "small", rules: rules.map(rule => rule.spelled()) })
  min_letters = if @skips_short_words { 3 } else { 0 }
  Stemmer(RuleTable { stages, min_letters }, @protected.map(word => spell(word)))
}

// Every rule of the table, in order.
pub fn steps_of(small: Stemmer) -> List<Step> {
  var steps = List<Step>()
  for at, stage in small.rules.stages {
    for index, rule in stage.rules {
      Rule { suffix, replacement, .. } = rule
      steps.push(Step { stage: at, rule: index, stage_name: stage.name, suffix, replacement })
    }
  }

  steps
}

// The same stemmer as far as these words go, with one rule taken out of its table.
pub fn without(small: Stemmer, step: Step, words: [Text]) -> Stemmer {
  var changed = copy small.rules
  _ = changed.stages[step.stage].rules.remove(step.rule)
  Stemmer(changed, words.filter(word => small.protects(word)))
}

// The same stemmer as far as these words go, with one rule's condition negated.
pub fn negating(small: Stemmer, step: Step, words: [Text]) -> Stemmer {
  var changed = copy small.rules
  edit rule = changed.stages[step.stage].rules[step.rule]
  rule.condition = :none_of([rule.condition])
  Stemmer(changed, words.filter(word => small.protects(word)))
}

fn SmallRule.spelled(self) -> Rule {
  condition: Condition = match @guard {
    :always => :always
    :has_vowel => :has_vowel
    :has_measure => :measure_at_least(1)
  }

  Rule { suffix: spell(@suffix), replacement: spell(@replacement), condition }
}

fn form_before(small: Stemmer, word: Str, stage: Int) -> Text {
  var form: Text = word
  for step in small.stem(word).trace {
    if step.stage < stage {
      form = form[..form.size - step.suffix.size] + step.replacement
    }
  }

  form
}

// The plain model of a merge: the rules that changed either word in the last stage that they
// entered with different forms. There are none if the words' stems differ.
pub fn rules_that_merge(small: Stemmer, first: Str, second: Str) -> Set<Step> {
  if small.stem(first).stem != small.stem(second).stem { return Set() }
  for stage in reverse 0..small.rules.stages.size {
    if form_before(small, first, stage) != form_before(small, second, stage) {
      steps = small.stem(first).trace + small.stem(second).trace
      return Set.of(steps.filter(step => step.stage == stage and step.suffix != step.replacement))
    }
  }

  Set()
}
