// M. F. Porter's "An algorithm for suffix stripping" (1980), with the three changes that he made
// later: -bli replaces -abli, -logi is added, and words of one or two letters are left alone.
part of stemmer

// The English table. It's a plain value, so a caller can add rules or stages to it.
pub fn english() -> RuleTable {
  RuleTable {
    stages: [
      Stage { name: "plural", rules: plural_rules() },                        // Porter's step 1a
      Stage { name: "participle", rules: participle_rules() },                // 1b
      Stage { name: "final y", rules: replacing([("y", "i")], :has_vowel) },  // 1c
      Stage { name: "double suffix", rules: double_suffix_rules() },          // 2
      Stage { name: "derivation", rules: derivation_rules() },                // 3
      Stage { name: "last suffix", rules: last_suffix_rules() },              // 4
      Stage { name: "final e", rules: final_e_rules() },                      // 5a
      Stage { name: "final ll", rules: final_ll_rules() },                    // 5b
    ],
    // With capitals here, "Agreed" loses the same suffixes as "agreed".
    alphabet: Alphabet { vowels: "aeiouAEIOU", semivowels: "yY" },
    min_letters: 3,
  }
}

fn plural_rules() -> List<Rule> {
  replacing([("sses", "ss"), ("ies", "i"), ("ss", "ss"), ("s", "")], :always)
}

// Porter removes -ed or -ing, and then mends the stem in a second pass. Here each kind of mending
// is a longer suffix, so that one rule does both, and the trace says which.
fn participle_rules() -> List<Rule> {
  var rules = replacing([("eed", "ee")], :measure_at_least(1))
  for ending in ["ed", "ing"] {
    rules += replacing([("at{ending}", "ate"), ("iz{ending}", "ize")], :always)
    rules += replacing([("bl{ending}", "ble")], :has_vowel)
    for letter in "bcdfghjkmnpqrtvwx".chars {
      rules += replacing([("{letter}{letter}{ending}", "{letter}")], :has_vowel)
    }

    rules += replacing([(ending, "e")], is_one_short_syllable())
    rules += replacing([(ending, "")], :has_vowel)
  }

  rules
}

fn double_suffix_rules() -> List<Rule> {
  replacing(
    [
      ("ational", "ate"),
      ("tional", "tion"),
      ("enci", "ence"),
      ("anci", "ance"),
      ("izer", "ize"),
      ("bli", "ble"),
      ("alli", "al"),
      ("entli", "ent"),
      ("eli", "e"),
      ("ousli", "ous"),
      ("ization", "ize"),
      ("ation", "ate"),
      ("ator", "ate"),
      ("alism", "al"),
      ("iveness", "ive"),
      ("fulness", "ful"),
      ("ousness", "ous"),
      ("aliti", "al"),
      ("iviti", "ive"),
      ("biliti", "ble"),
      ("logi", "log"),
    ],
    :measure_at_least(1),
  )
}

fn derivation_rules() -> List<Rule> {
  replacing(
    [
      ("icate", "ic"),
      ("ative", ""),
      ("alize", "al"),
      ("iciti", "ic"),
      ("ical", "ic"),
      ("ful", ""),
      ("ness", ""),
    ],
    :measure_at_least(1),
  )
}

fn last_suffix_rules() -> List<Rule> {
  suffixes = "al ance ence er ic able ible ant ement ment ent ou ism ate iti ous ive ize"
  ion = Rule { suffix: "ion", condition: :all_of([:measure_at_least(2), :ends_in_one_of("st")]) }
  suffixes.words().map(suffix => Rule { suffix, condition: :measure_at_least(2) }) + [ion]
}

fn final_e_rules() -> List<Rule> {
  replacing([("e", "")], :all_of([:measure_at_least(1), :none_of([is_one_short_syllable()])]))
}

fn final_ll_rules() -> List<Rule> {
  replacing([("l", "")], :all_of([:ends_in_one_of("l"), :measure_at_least(2)]))
}

// Holds of a stem such as "hop" or "fil", which needs its e to be told from "hopp" or "fill".
fn is_one_short_syllable() -> Condition {
  :all_of([
    :measure_at_most(1),
    :ends_in_sounds([:consonant, :vowel, :consonant]),
    :none_of([:ends_in_one_of("wxy")]),
  ])
}

fn replacing(pairs: [(Str, Str)], condition: Condition) -> List<Rule> {
  pairs.map(((suffix, replacement)) => Rule { suffix, replacement, condition })
}
