// Generated tables and words over two letters, so that suffixes match and words collide often.
import stemmer { Condition, Exception, Rule, RuleTable, Stage, Stemmer }

import ./models { acceptable }

// The number's binary digits after the first, as a and b. So there's one for each short word.
pub type Word = Int where 1 <= it < 32
pub type Suffix = Int where 1 <= it < 8
pub type Guard = always | has_vowel | has_measure
pub data SmallRule { suffix: Suffix, replacement: Suffix, guard: Guard }

pub data World {
  stages: [[SmallRule; 3]; 3],
  protected: [Word; 2],
  skips_short_words: Bool,
  exceptions: [(Word, Word); 4]?,
}

pub fn spell(number: Int) -> Text { number.to_radix(2)[1..].replace("0", "a").replace("1", "b") }

pub fn every_word() -> List<Text> { List.filled_by(31, at => spell(at + 1)) }

pub fn World.stemmer(self) -> Stemmer {
  stages = @stages.map(rules => Stage { name: "small", rules: rules.map(rule => rule.spelled()) })
  min_letters = if @skips_short_words { 3 } else { 0 }
  drawn = if @exceptions is some(numbers) {
    numbers.map(((form, base)) => Exception { form: spell(form), base: spell(base) })
  } else {
    []
  }

  Stemmer.with_exceptions(
    RuleTable { stages, min_letters },
    acceptable(drawn),
    @protected.map(word => spell(word)),
  )
}

fn SmallRule.spelled(self) -> Rule {
  condition: Condition = match @guard {
    :always => :always
    :has_vowel => :has_vowel
    :has_measure => :measure_at_least(1)
  }

  Rule { suffix: spell(@suffix), replacement: spell(@replacement), condition }
}
