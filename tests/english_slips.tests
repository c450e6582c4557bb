// Makes small slips in the English table, one at a time, and checks that english.tests would fail.
import stemmer { Condition, Rule, RuleTable, Sound, Stemmer }

import ./english { edge_stems, real_stems, traces }

test "some reference word notices each slip" {
  expect not is_noticed(stemmer.english())

  unnoticed = slips(stemmer.english()).filter(slip => not is_noticed(slip.rules))
  expect unnoticed.map(slip => slip.name) == []
}

fn is_noticed(rules: RuleTable) -> Bool {
  changed = Stemmer(rules)
  "{real_stems} {edge_stems}".words().any(pair => {
    (word, stem) = pair.cut('=')
    changed.stem(word).stem != stem
  }) or traces.lines().any(line => "{changed.stem(line.cut(' ').0)}" != line)
}

data Slip { name: Text, rules: RuleTable }

fn slips(rules: RuleTable) -> List<Slip> {
  var found = List<Slip>()
  for at, stage in rules.stages {
    for index, rule in stage.rules {
      name = "-{rule.suffix} to -{rule.replacement}"
      var shorter = copy rules
      _ = shorter.stages[at].rules.remove(index)
      found.push(Slip { name: "{name}: removed", rules: shorter })

      for (how, variant) in rule_slips(rule) {
        var changed = copy rules
        changed.stages[at].rules[index] = variant
        found.push(Slip { name: "{name}: {how}", rules: changed })
      }
    }

    if at > 0 {
      var swapped = copy rules
      swapped.stages.swap(at - 1, at)
      found.push(Slip { name: "{stage.name}: one stage earlier", rules: swapped })
    }
  }

  for vowels in less_one_letter(rules.alphabet.vowels) {
    var changed = copy rules
    changed.alphabet.vowels = vowels
    found.push(Slip { name: "vowels {vowels}", rules: changed })
  }

  for semivowels in less_one_letter(rules.alphabet.semivowels) {
    var changed = copy rules
    changed.alphabet.semivowels = semivowels
    found.push(Slip { name: "semivowels {semivowels}", rules: changed })
  }

  for min_letters in [rules.min_letters - 1, rules.min_letters + 1] {
    found.push(Slip { name: "{min_letters} letters", rules: RuleTable { ..rules, min_letters } })
  }

  found
}

fn rule_slips(rule: Rule) -> List<(Text, Rule)> {
  var found = List<(Text, Rule)>()
  found.push(("longer replacement", Rule { ..rule, replacement: rule.replacement + "q" }))
  if not rule.replacement.is_empty() {
    replacement = rule.replacement[..rule.replacement.size - 1]
    found.push(("shorter replacement", Rule { ..rule, replacement }))
  }

  found
    + condition_slips(rule.condition).map(condition => ("{condition}", Rule { ..rule, condition }))
}

// Makes each part of a condition a little stricter, and a little looser.
fn condition_slips(condition: Condition) -> List<Condition> {
  match condition {
    :always => [:has_vowel, :letters_at_least(3)]
    :has_vowel => [:always, :measure_at_least(1)]
    :measure_at_least(n) => [:measure_at_least(n - 1), :measure_at_least(n + 1)]
    :measure_at_most(n) => [:measure_at_most(n - 1), :measure_at_most(n + 1)]
    :letters_at_least(n) => [:letters_at_least(n - 1), :letters_at_least(n + 1)]
    :ends_in_sounds(sounds) => sound_slips(sounds)
    :ends_in_one_of(choices) =>
      less_one_letter(choices).map(fewer => Condition.ends_in_one_of(fewer)) + [:always]
    :ends_in_double_consonant => [:always, :none_of([:always])]
    :all_of(parts) => part_slips(parts).map(changed => Condition.all_of(changed))
    :any_of(parts) => part_slips(parts).map(changed => Condition.any_of(changed))
    :none_of(parts) => part_slips(parts).map(changed => Condition.none_of(changed))
  }
}

// Lets each position of the pattern in turn have either sound.
fn sound_slips(sounds: [Sound]) -> List<Condition> {
  List.filled_by(sounds.size, at => {
    var flipped = copy sounds
    flipped[at] = if sounds[at] == :vowel { :consonant } else { :vowel }
    Condition.any_of([:ends_in_sounds(sounds), :ends_in_sounds(flipped)])
  })
}

fn part_slips(parts: [Condition]) -> List<List<Condition>> {
  var found = List<List<Condition>>()
  for at, part in parts {
    found.push(parts[..at] + parts[at + 1..])
    for slip in condition_slips(part) { found.push(parts[..at] + [slip] + parts[at + 1..]) }
  }

  found
}

fn less_one_letter(letters: Str) -> List<Text> {
  letters.char_list().map(letter => letters.replace("{letter}", ""))
}
