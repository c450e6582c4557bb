// Slow, plain models of what a stemmer does, for any table. Keep them apart from the package's own
// code, or one slip would change both. A model that only one file needs is in that file.
import stemmer { Exception, Rule, Stemmer, Step }
import unicode

// Leaves out each pair that would get the list refused. Repeats stay.
pub fn acceptable(drawn: [Exception]) -> List<Exception> {
  var kept = List<Exception>()
  for pair in drawn {
    clashes = kept.any(other => {
      other.form == pair.base
        or other.base == pair.form
        or (other.form == pair.form and other != pair)
    })

    if not clashes and pair.form != "" and pair.base != "" and pair.form != pair.base {
      kept.push(pair)
    }
  }

  kept
}

// The plain model of lowering: the spelling that a word is stemmed by.
pub fn spelling_of(small: Stemmer, word: Str) -> Text {
  if small.ignore_case and not small.protects(word) { unicode.lower(word) } else { word }
}

// These two are as README.md describes them.
pub fn lowering_step(word: Str, spelling: Str) -> Step {
  Step { stage: -2, rule: 0, stage_name: "lower case", suffix: word, replacement: spelling }
}

pub fn exception_step(form: Str, base: Str) -> Step {
  Step { stage: -1, rule: 0, stage_name: "exception", suffix: form, replacement: base }
}

// The step of each word that's lowered, in the order of their code points.
pub fn lowerings_of(small: Stemmer, words: [Text]) -> List<Step> {
  words
    .filter(word => spelling_of(small, word) != word)
    .sorted_by(word => word.char_list().map(letter => Int(letter)))
    .map(word => lowering_step(word, spelling_of(small, word)))
}

// Every exception, and then every rule of the table, in order.
pub fn steps_of(small: Stemmer) -> List<Step> {
  var steps = small.exceptions().map(pair => exception_step(pair.form, pair.base))

  for at, stage in small.rules.stages {
    for index, rule in stage.rules {
      Rule { suffix, replacement, .. } = rule
      steps.push(Step { stage: at, rule: index, stage_name: stage.name, suffix, replacement })
    }
  }

  steps
}

// The plain model of a merge: the rules that changed either word in the last stage that they
// entered with different forms. There are none if the words' stems differ. The exceptions are
// stage -1, and lowering is stage -2.
pub fn rules_that_merge(small: Stemmer, first: Str, second: Str) -> Set<Step> {
  if small.stem(first).stem != small.stem(second).stem { return Set() }
  for stage in reverse -2..small.rules.stages.size {
    if form_before(small, first, stage) != form_before(small, second, stage) {
      steps = small.stem(first).trace + small.stem(second).trace
      return Set.of(steps.filter(step => step.stage == stage and step.suffix != step.replacement))
    }
  }

  Set()
}

fn form_before(small: Stemmer, word: Str, stage: Int) -> Text {
  var form: Text = word
  for step in small.stem(word).trace {
    if step.stage < stage {
      form = form[..form.size - step.suffix.size] + step.replacement
    }
  }

  form
}
