// Generated tables and words over two letters, so that suffixes match and words collide often.
import stemmer { Condition, Exception, Rule, RuleTable, Stage, Stemmer, Step }
import unicode

// The number's binary digits after the first, as a and b. So there's one for each short word.
pub type Word = Int where 1 <= it < 32
pub type Suffix = Int where 1 <= it < 8
pub type Guard = always | has_vowel | has_measure
pub data SmallRule { suffix: Suffix, replacement: Suffix, guard: Guard }

pub data World {
  stages: [[SmallRule; 3]; 3],
  protected: [Word; 2],
  skips_short_words: Bool,
  exceptions: [(Word, Word); 4]?,
}

pub fn spell(number: Int) -> Text { number.to_radix(2)[1..].replace("0", "a").replace("1", "b") }

pub fn every_word() -> List<Text> { List.filled_by(31, at => spell(at + 1)) }

pub fn World.stemmer(self) -> Stemmer {
  stages = @stages.map(rules => Stage { name: "small", rules: rules.map(rule => rule.spelled()) })
  min_letters = if @skips_short_words { 3 } else { 0 }
  drawn = if @exceptions is some(numbers) {
    numbers.map(((form, base)) => Exception { form: spell(form), base: spell(base) })
  } else {
    []
  }

  Stemmer.with_exceptions(
    RuleTable { stages, min_letters },
    acceptable(drawn),
    @protected.map(word => spell(word)),
  )
}

// Leaves out each pair that would get the list refused. Repeats stay.
pub fn acceptable(drawn: [Exception]) -> List<Exception> {
  var kept = List<Exception>()
  for pair in drawn {
    clashes = kept.any(other => {
      other.form == pair.base
        or other.base == pair.form
        or (other.form == pair.form and other != pair)
    })

    if not clashes and pair.form != "" and pair.base != "" and pair.form != pair.base {
      kept.push(pair)
    }
  }

  kept
}

// The plain model of lowering: the spelling that a word is stemmed by.
pub fn spelling_of(small: Stemmer, word: Str) -> Text {
  if small.ignore_case and not small.protects(word) { unicode.lower(word) } else { word }
}

// The step of each word that's lowered, in the order of their code points.
pub fn lowerings_of(small: Stemmer, words: [Text]) -> List<Step> {
  lowered = words.filter(word => spelling_of(small, word) != word)
  lowered.sorted_by(word => word.char_list().map(letter => Int(letter))).map(word => Step {
    stage: -2,
    rule: 0,
    stage_name: "lower case",
    suffix: word,
    replacement: spelling_of(small, word),
  })
}

// Every exception, and then every rule of the table, in order.
pub fn steps_of(small: Stemmer) -> List<Step> {
  var steps = small.exceptions().map(pair => Step {
    stage: -1,
    rule: 0,
    stage_name: "exception",
    suffix: pair.form,
    replacement: pair.base,
  })

  for at, stage in small.rules.stages {
    for index, rule in stage.rules {
      Rule { suffix, replacement, .. } = rule
      steps.push(Step { stage: at, rule: index, stage_name: stage.name, suffix, replacement })
    }
  }

  steps
}

// The same stemmer as far as these words go, with one rule or exception taken out.
pub fn without(small: Stemmer, step: Step, words: [Text]) -> Stemmer {
  if step.is_exception() {
    others = small.exceptions().filter(pair => pair.form != step.suffix)
    return Stemmer.with_exceptions(
      small.rules,
      others,
      protected_for(small, words),
      small.ignore_case,
    )
  }

  var changed = copy small.rules
  _ = changed.stages[step.stage].rules.remove(step.rule)
  Stemmer.with_exceptions(
    changed,
    small.exceptions(),
    protected_for(small, words),
    small.ignore_case,
  )
}

// The same stemmer as far as these words go, with one rule's condition negated.
pub fn negating(small: Stemmer, step: Step, words: [Text]) -> Stemmer {
  var changed = copy small.rules
  edit rule = changed.stages[step.stage].rules[step.rule]
  rule.condition = :none_of([rule.condition])
  Stemmer.with_exceptions(
    changed,
    small.exceptions(),
    protected_for(small, words),
    small.ignore_case,
  )
}

// The protected words that could matter to these, which may be their bases or spellings.
pub fn protected_for(small: Stemmer, words: [Text]) -> List<Text> {
  bases = small.exceptions().map(pair => pair.base)
  (bases + words + words.map(word => unicode.lower(word))).filter(word => small.protects(word))
}

fn SmallRule.spelled(self) -> Rule {
  condition: Condition = match @guard {
    :always => :always
    :has_vowel => :has_vowel
    :has_measure => :measure_at_least(1)
  }

  Rule { suffix: spell(@suffix), replacement: spell(@replacement), condition }
}

fn form_before(small: Stemmer, word: Str, stage: Int) -> Text {
  var form: Text = word
  for step in small.stem(word).trace {
    if step.stage < stage {
      form = form[..form.size - step.suffix.size] + step.replacement
    }
  }

  form
}

// The plain model of a merge: the rules that changed either word in the last stage that they
// entered with different forms. There are none if the words' stems differ. The exceptions are
// stage -1, and lowering is stage -2.
pub fn rules_that_merge(small: Stemmer, first: Str, second: Str) -> Set<Step> {
  if small.stem(first).stem != small.stem(second).stem { return Set() }
  for stage in reverse -2..small.rules.stages.size {
    if form_before(small, first, stage) != form_before(small, second, stage) {
      steps = small.stem(first).trace + small.stem(second).trace
      return Set.of(steps.filter(step => step.stage == stage and step.suffix != step.replacement))
    }
  }

  Set()
}
