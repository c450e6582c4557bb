// Makes stemmers and their pieces for the tests, and makes a stemmer again with one thing changed.
import stemmer { Exception, Rule, RuleTable, Stage, Stemmer, Step }
import unicode

// Takes "form/base" pairs, with spaces between them.
pub fn pairs(list: Str) -> List<Exception> {
  list.words().map(pair => {
    (form, base) = pair.cut('/')
    Exception { form, base: base else panic("a pair has no slash") }
  })
}

// The English table, with no exceptions.
pub fn english(protected: [Text] = []) -> Stemmer { Stemmer(stemmer.english(), protected) }

// The English table, with a list that's written as for `pairs`.
pub fn english_with(list: Str, protected: [Text] = [], ignore_case: Bool = false) -> Stemmer {
  Stemmer.with_exceptions(stemmer.english(), pairs(list), protected, ignore_case)
}

pub fn any_case(list: Str = "", protected: [Text] = []) -> Stemmer {
  english_with(list, protected, ignore_case: true)
}

// The English table, with the English exceptions.
pub fn full_english(protected: [Text] = [], ignore_case: Bool = false) -> Stemmer {
  Stemmer.with_exceptions(stemmer.english(), stemmer.english_exceptions(), protected, ignore_case)
}

// What a stemmer is made from.
pub data Recipe {
  rules: RuleTable,
  exceptions: List<Exception>,
  protected: List<Text>,
  ignore_case: Bool,
}

// The same stemmer as far as these words go, but for what `change` does to its recipe.
pub fn remade(original: Stemmer, words: [Text], change: fn(edit Recipe)) -> Stemmer {
  var recipe = Recipe {
    rules: original.rules,
    exceptions: original.exceptions(),
    protected: protected_for(original, words),
    ignore_case: original.ignore_case,
  }

  change(edit recipe)
  Stemmer.with_exceptions(recipe.rules, recipe.exceptions, recipe.protected, recipe.ignore_case)
}

// Takes out one rule or exception.
pub fn without(original: Stemmer, step: Step, words: [Text]) -> Stemmer {
  remade(original, words, recipe => {
    if step.is_exception() {
      recipe.exceptions.retain(pair => pair.form != step.suffix)
    } else {
      _ = recipe.rules.stages[step.stage].rules.remove(step.rule)
    }
  })
}

// Negates one rule's condition.
pub fn negating(original: Stemmer, step: Step, words: [Text]) -> Stemmer {
  remade(original, words, recipe => {
    edit rule = recipe.rules.stages[step.stage].rules[step.rule]
    rule.condition = :none_of([rule.condition])
  })
}

// The protected words that could matter to these, which may be their bases or spellings.
pub fn protected_for(original: Stemmer, words: [Text]) -> List<Text> {
  bases = original.exceptions().map(pair => pair.base)
  (bases + words + words.map(word => unicode.lower(word))).filter(word => original.protects(word))
}

// Two short stages, for the tests that don't need the English table.
pub fn small_table() -> RuleTable {
  plural = Stage {
    name: "plural",
    rules: [Rule { suffix: "s" }, Rule { suffix: "ss", replacement: "ss" }],
  }

  noun = Stage {
    name: "noun",
    rules: [Rule { suffix: "er", condition: :has_vowel }, Rule { suffix: "ing" }],
  }

  RuleTable { stages: [plural, noun] }
}

// A rule's step, for a trace that's put together by hand.
pub fn rule_step(suffix: Str, replacement: Str) -> Step {
  Step { stage: 0, rule: 0, stage_name: "plural", suffix, replacement }
}
