fn meets(letters: Str, condition: Condition) -> Bool { condition.holds(letters, Alphabet {}) }

test "the measure is as in Porter's paper" {
  examples = [(0, "tr ee tree y by"), (1, "trouble oats trees ivy"), (2, "troubles private orrery")]
  for (measure, words) in examples {
    for word in words.words() {
      expect meets(word, :measure_at_least(measure)) and meets(word, :measure_at_most(measure))
      expect not meets(word, :measure_at_least(measure + 1))
      expect not meets(word, :measure_at_most(measure - 1))
    }
  }
}

test "y is a vowel only after a consonant" {
  expect meets("sky", :has_vowel) and not meets("sk", :has_vowel) and not meets("y", :has_vowel)
  expect meets("toy", :ends_in_sounds([:consonant, :vowel, :consonant]))
  expect meets("yyy", :ends_in_sounds([:consonant, :vowel, :consonant]))
  expect not meets("oy", :ends_in_sounds([:consonant, :vowel, :consonant]))
}

test "a double consonant is the same consonant twice" {
  expect meets("hopp", :ends_in_double_consonant)
  expect not meets(each("", "p", "hop", "holp", "see", "byy"), :ends_in_double_consonant)
}

test "letters are characters, and not bytes" {
  spanish = Alphabet { vowels: "aeiouáéíóú", semivowels: "" }
  expect Condition.measure_at_least(2).holds("canción", spanish)
  expect Condition.ends_in_sounds([:vowel, :consonant, :vowel]).holds("añó", spanish)
  expect meets("añ", :letters_at_least(2)) and not meets("añ", :letters_at_least(3))

  // In UTF-8, é and ĩ end in the same byte.
  expect meets("café", :ends_in_one_of("xé")) and not meets("café", :ends_in_one_of("ĩ"))
}

test "conditions combine" {
  expect meets("hop", :all_of([:has_vowel, :ends_in_one_of("pt")]))
  expect not meets("hop", :all_of([:has_vowel, :ends_in_one_of("t")]))
  expect meets("hop", :any_of([:ends_in_one_of("t"), :has_vowel]))
  expect meets("hop", :none_of([:ends_in_one_of("t"), :measure_at_least(2)]))
  expect not meets("hop", :none_of([:ends_in_one_of("t"), :has_vowel]))
  expect meets("", :all_of([])) and meets("", :none_of([])) and not meets("", :any_of([]))
}

type Letter = a | b | y

test "conditions agree with a word's pattern of C and V" (
  letters: List<Letter>,
  ending: List<Sound>,
) {
  var word = "", pattern = ""
  for letter in letters {
    word.add(letter.name)
    pattern.add(if letter == :a or (letter == :y and pattern.ends_with("C")) { "V" } else { "C" })
  }

  ending_pattern = ending.map(sound => if sound == :vowel { "V" } else { "C" }).join("")
  expect meets(word, :has_vowel) == pattern.contains("V")
  expect Alphabet {}.measure(word) == pattern.count("VC")
  expect meets(word, :ends_in_sounds(ending)) == pattern.ends_with(ending_pattern)
}

test "an alphabet replaces the default's vowels and semivowels" {
  welsh = Alphabet { vowels: "aeiouyâŵ", semivowels: "w" }
  expect Condition.has_vowel.holds(each("y", "cwm", "ŵ"), welsh)
  expect not Condition.has_vowel.holds("w", welsh)
  expect Condition.ends_in_sounds([:consonant, :vowel, :consonant]).holds("llaw", welsh)

  russian = Alphabet { vowels: "аеёиоуыэюя", semivowels: "" }
  expect russian.measure("молоко") == 2 and russian.measure("private") == 0
  expect Condition.ends_in_double_consonant.holds("класс", russian)
  expect not Condition.ends_in_double_consonant.holds("новее", russian)
}

test "the default alphabet has five vowels, and one semivowel" {
  letters = "abcdefghijklmnopqrstuvwxyzAYé".char_list()
  expect letters.filter(letter => meets("{letter}", :has_vowel)) == "aeiou".char_list()
  expect letters.filter(letter => meets("b{letter}", :has_vowel)) == "aeiouy".char_list()
}

test "a letter that's listed as both a vowel and a semivowel is a vowel" {
  expect Condition.has_vowel.holds("y", Alphabet { vowels: "y", semivowels: "y" })
}

test "an accent that's a character of its own is a consonant" {
  expect meets("cafe\u{301}", :ends_in_sounds([:vowel, :consonant]))
  expect meets("cafe\u{301}", :letters_at_least(5))
}

// These take one to four bytes. The second and third end in the same one, and so does the last.
table Glyph | text: Str {
  ascii     | "a"
  acute     | "é"
  tilde     | "ĩ"
  kana      | "の"
  emoji     | "😩"
}

fn spelled(glyphs: [Glyph]) -> Text { glyphs.map(glyph => glyph.text).join("") }

test "in any alphabet, conditions are about letters, whatever their size in bytes" (
  letters: List<Glyph>,
  vowels: [Glyph; 2],
  semivowels: [Glyph; 2],
  choices: [Glyph; 2],
  ending: [Sound; 2],
) {
  var sounds = List<Sound>(), measure = 0
  for letter in letters {
    is_vowel = vowels.has(letter) or (semivowels.has(letter) and sounds.last() == :consonant)
    if not is_vowel and sounds.last() == :vowel { measure += 1 }
    sounds.push(if is_vowel { :vowel } else { :consonant })
  }

  ends_in_two_consonants = sounds.last_items(2) == [:consonant, :consonant]
  cases: List<(Condition, Bool)> = [
    (:has_vowel, sounds.has(:vowel)),
    (:all_of([:measure_at_least(measure), :measure_at_most(measure)]), true),
    (:letters_at_least(letters.size), true),
    (:letters_at_least(letters.size + 1), false),
    (:ends_in_sounds(ending), sounds.last_items(2) == ending),
    (:ends_in_one_of(spelled(choices)), letters.last() is some(last) and choices.has(last)),
    (
      :ends_in_double_consonant,
      ends_in_two_consonants and letters[letters.size - 2] == letters[letters.size - 1],
    ),
  ]

  alphabet = Alphabet { vowels: spelled(vowels), semivowels: spelled(semivowels) }
  for (condition, is_met) in cases { expect condition.holds(spelled(letters), alphabet) == is_met }
}
