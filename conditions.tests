fn meets(letters: Str, condition: Condition) -> Bool { condition.holds(letters, Alphabet {}) }

test "the measure is as in Porter's paper" {
  examples = [(0, "tr ee tree y by"), (1, "trouble oats trees ivy"), (2, "troubles private orrery")]
  for (measure, words) in examples {
    for word in words.words() {
      expect meets(word, :measure_at_least(measure)) and meets(word, :measure_at_most(measure))
      expect not meets(word, :measure_at_least(measure + 1))
      expect not meets(word, :measure_at_most(measure - 1))
    }
  }
}

test "y is a vowel only after a consonant" {
  expect meets("sky", :has_vowel) and not meets("sk", :has_vowel) and not meets("y", :has_vowel)
  expect meets("toy", :ends_in_sounds([:consonant, :vowel, :consonant]))
  expect meets("yyy", :ends_in_sounds([:consonant, :vowel, :consonant]))
  expect not meets("oy", :ends_in_sounds([:consonant, :vowel, :consonant]))
}

test "a double consonant is the same consonant twice" {
  expect meets("hopp", :ends_in_double_consonant)
  expect not meets(each("", "p", "hop", "holp", "see", "byy"), :ends_in_double_consonant)
}

test "letters are characters, and not bytes" {
  spanish = Alphabet { vowels: "aeiouáéíóú", semivowels: "" }
  expect Condition.measure_at_least(2).holds("canción", spanish)
  expect Condition.ends_in_sounds([:vowel, :consonant, :vowel]).holds("añó", spanish)
  expect meets("añ", :letters_at_least(2)) and not meets("añ", :letters_at_least(3))

  // In UTF-8, é and ĩ end in the same byte.
  expect meets("café", :ends_in_one_of("xé")) and not meets("café", :ends_in_one_of("ĩ"))
}

test "conditions combine" {
  expect meets("hop", :all_of([:has_vowel, :ends_in_one_of("pt")]))
  expect not meets("hop", :all_of([:has_vowel, :ends_in_one_of("t")]))
  expect meets("hop", :any_of([:ends_in_one_of("t"), :has_vowel]))
  expect meets("hop", :none_of([:ends_in_one_of("t"), :measure_at_least(2)]))
  expect not meets("hop", :none_of([:ends_in_one_of("t"), :has_vowel]))
  expect meets("", :all_of([])) and meets("", :none_of([])) and not meets("", :any_of([]))
}

type Letter = a | b | y

test "conditions agree with a word's pattern of C and V" (
  letters: List<Letter>,
  ending: List<Sound>,
) {
  var word = "", pattern = ""
  for letter in letters {
    word.add(letter.name)
    pattern.add(if letter == :a or (letter == :y and pattern.ends_with("C")) { "V" } else { "C" })
  }

  ending_pattern = ending.map(sound => if sound == :vowel { "V" } else { "C" }).join("")
  expect meets(word, :has_vowel) == pattern.contains("V")
  expect Alphabet {}.measure(word) == pattern.count("VC")
  expect meets(word, :ends_in_sounds(ending)) == pattern.ends_with(ending_pattern)
}
