// What a rule can ask about the vowels and consonants that remain once its suffix is removed.

pub type Sound = vowel | consonant

// Says which characters are vowels. Every other character is a consonant.
pub data Alphabet {
  vowels: Text = "aeiou",
  // These are vowels only after a consonant, like the y of "sky" but not of "toy" or "yes".
  semivowels: Text = "y",
}

// The measure of some letters is the number of times that a consonant follows a vowel in them. It's
// 0 for "tree", 1 for "trouble" and 2 for "private".
pub type Condition =
  | always
  | has_vowel
  | measure_at_least(Int)
  | measure_at_most(Int)
  | letters_at_least(Int)
  | ends_in_sounds(List<Sound>)
  | ends_in_one_of(Text)  // The last letter is one of these.
  | ends_in_double_consonant
  | all_of(List<Condition>)
  | any_of(List<Condition>)
  | none_of(List<Condition>)

pub fn Condition.holds(self, letters: Str, alphabet: Alphabet) -> Bool {
  match self {
    :always => true
    :has_vowel => alphabet.has_vowel(letters)
    :measure_at_least(least) => alphabet.measure(letters) >= least
    :measure_at_most(most) => alphabet.measure(letters) <= most
    :letters_at_least(least) => letters.char_count() >= least
    :ends_in_sounds(sounds) => alphabet.ends_in_sounds(letters, sounds)
    :ends_in_one_of(choices) => ends_in_one_of(letters, choices)
    :ends_in_double_consonant =>
      ends_doubled(letters) and alphabet.ends_in_sounds(letters, [:consonant, :consonant])
    :all_of(parts) => parts.all(part => part.holds(letters, alphabet))
    :any_of(parts) => parts.any(part => part.holds(letters, alphabet))
    :none_of(parts) => not parts.any(part => part.holds(letters, alphabet))
  }
}

// `previous` is the sound of the letter before this one, or none at the start of a word.
fn Alphabet.sound(self, letter: Char, previous: Sound?) -> Sound {
  if is_among(letter, @vowels) { return :vowel }
  if previous == :consonant and is_among(letter, @semivowels) { :vowel } else { :consonant }
}

fn Alphabet.has_vowel(self, letters: Str) -> Bool {
  var previous: Sound? = none
  for letter in letters.chars {
    previous = @sound(letter, previous)
    if previous == :vowel { return true }
  }

  false
}

fn Alphabet.measure(self, letters: Str) -> Int {
  var previous: Sound? = none, measure = 0
  for letter in letters.chars {
    sound = @sound(letter, previous)
    if previous == :vowel and sound == :consonant { measure += 1 }
    previous = sound
  }

  measure
}

// This reads from the start, since a semivowel's sound depends on what comes before it.
fn Alphabet.ends_in_sounds(self, letters: Str, ending: [Sound]) -> Bool {
  var previous: Sound? = none, at = ending.size - letters.char_count()
  if at > 0 { return false }
  for letter in letters.chars {
    previous = @sound(letter, previous)
    if at >= 0 and previous != ending[at] { return false }
    at += 1
  }

  true
}

fn ends_in_one_of(letters: Str, choices: Str) -> Bool {
  var rest = letters
  rest.next_back() is some(last) and is_among(last, choices)
}

fn ends_doubled(letters: Str) -> Bool {
  var rest = letters
  rest.next_back() is some(last) and rest.next_back() == last
}

fn is_among(letter: Char, choices: Str) -> Bool {
  for choice in choices.chars {
    if choice == letter { return true }
  }

  false
}
