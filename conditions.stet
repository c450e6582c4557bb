// What a rule can ask about the vowels and consonants that remain once its suffix is removed.

pub type Sound = vowel | consonant

// Says which characters are vowels. Every other character is a consonant.
pub data Alphabet {
  vowels: Text = "aeiou",
  // These are vowels only after a consonant, like the y of "sky" but not of "toy" or "yes".
  semivowels: Text = "y",
}

// The measure of some letters is the number of times that a consonant follows a vowel in them. It's
// 0 for "tree", 1 for "trouble" and 2 for "private".
pub type Condition =
  | always
  | has_vowel
  | measure_at_least(Int)
  | measure_at_most(Int)
  | letters_at_least(Int)
  | ends_in_sounds(List<Sound>)
  | ends_in_one_of(Text)  // The last letter is one of these.
  | ends_in_double_consonant
  | all_of(List<Condition>)
  | any_of(List<Condition>)
  | none_of(List<Condition>)

pub fn Condition.holds(self, letters: Str, alphabet: Alphabet) -> Bool {
  claim result == @is_met_by(utf8_chars(letters), alphabet)

  match self {
    :always => true
    :has_vowel => alphabet.has_vowel(letters)
    :measure_at_least(least) => alphabet.measure(letters) >= least
    :measure_at_most(most) => alphabet.measure(letters) <= most
    :letters_at_least(least) => letters.char_count() >= least
    :ends_in_sounds(sounds) => alphabet.ends_in_sounds(letters, sounds)
    :ends_in_one_of(choices) => ends_in_one_of(letters, choices)
    :ends_in_double_consonant =>
      ends_doubled(letters) and alphabet.ends_in_sounds(letters, [:consonant, :consonant])
    :all_of(parts) => parts.all(part => part.holds(letters, alphabet))
    :any_of(parts) => parts.any(part => part.holds(letters, alphabet))
    :none_of(parts) => not parts.any(part => part.holds(letters, alphabet))
  }
}

// `previous` is the sound of the letter before this one, or none at the start of a word.
fn Alphabet.sound(self, letter: Char, previous: Sound?) -> Sound {
  if is_one_of(letter, @vowels) { return :vowel }
  if previous == :consonant and is_one_of(letter, @semivowels) { :vowel } else { :consonant }
}

fn Alphabet.has_vowel(self, letters: Str) -> Bool {
  spec all = utf8_chars(letters)
  claim result == any at in 0..all.size { @is_vowel(all, at) }

  spec var done = 0
  var previous: Sound? = none
  for letter in letters.chars {
    invariant @has_read(all, done, _rest, previous)

    previous = @sound(letter, previous)
    prove (previous == :vowel) == @is_vowel(all, done)
    if previous == :vowel { return true }
    spec done += 1
  }

  false
}

fn Alphabet.measure(self, letters: Str) -> Int {
  spec all = utf8_chars(letters)
  claim result == @measure_of(all, all.size)

  spec var done = 0
  var previous: Sound? = none, measure = 0
  for letter in letters.chars {
    invariant @has_read(all, done, _rest, previous) and measure == @measure_of(all, done)

    sound = @sound(letter, previous)
    if previous == :vowel and sound == :consonant { measure += 1 }
    previous = sound
    spec done += 1
  }

  measure
}

// This reads from the start, since a semivowel's sound depends on what comes before it.
fn Alphabet.ends_in_sounds(self, letters: Str, ending: [Sound]) -> Bool {
  spec all = utf8_chars(letters)
  claim result == @has_ending(all, ending)

  proof utf8_chars_size(letters)
  spec var done = 0
  var previous: Sound? = none, at = ending.size - letters.char_count()
  if at > 0 { return false }
  for letter in letters.chars {
    invariant @has_read(all, done, _rest, previous) and at == ending.size - all.size + done
    invariant every i in 0..at {
      (ending[i] == :vowel) == @is_vowel(all, all.size - ending.size + i)
    }

    previous = @sound(letter, previous)
    if at >= 0 and previous != ending[at] { return false }
    at += 1
    spec done += 1
  }

  true
}

fn ends_in_one_of(letters: Str, choices: Str) -> Bool {
  claim result == (utf8_chars(letters).last() is some(last) and utf8_chars(choices).has(last))

  var rest = letters
  pop_letter(edit rest) is some(last) and is_one_of(last, choices)
}

fn ends_doubled(letters: Str) -> Bool {
  spec all = utf8_chars(letters)
  claim result == (all.size >= 2 and all[all.size - 2] == all[all.size - 1])

  var rest = letters
  pop_letter(edit rest) is some(last) and pop_letter(edit rest) == last
}

// Removes the last letter. The claim says that in letters, where std's says it in bytes.
inline fn pop_letter(edit letters: Str) -> Char? {
  claim (result is none) == utf8_chars(old letters).is_empty()
  claim if result is some(last) { utf8_chars(old letters) == utf8_chars(letters) + [Int(last)] }

  spec before = letters
  last = letters.next_back()
  proof utf8_chars_cut(before, letters.size)
  last
}

fn is_one_of(letter: Char, choices: Str) -> Bool {
  claim result == utf8_chars(choices).has(Int(letter))

  for choice in choices.chars {
    if choice == letter { return true }
  }

  false
}

// What each condition means, as README.md gives it. The letters are Unicode code points.
pub spec fn Condition.is_met_by(self, letters: [Int], alphabet: Alphabet) -> Bool {
  size = letters.size
  match self {
    :always => true
    :has_vowel => any at in 0..size { alphabet.is_vowel(letters, at) }
    :measure_at_least(least) => alphabet.measure_of(letters, size) >= least
    :measure_at_most(most) => alphabet.measure_of(letters, size) <= most
    :letters_at_least(least) => size >= least
    :ends_in_sounds(sounds) => alphabet.has_ending(letters, sounds)
    :ends_in_one_of(choices) => size >= 1 and utf8_chars(choices).has(letters[size - 1])
    :ends_in_double_consonant => size >= 2
      and letters[size - 2] == letters[size - 1]
      and not alphabet.is_vowel(letters, size - 2)
      and not alphabet.is_vowel(letters, size - 1)
    :all_of(parts) => every part in parts { part.is_met_by(letters, alphabet) }
    :any_of(parts) => any part in parts { part.is_met_by(letters, alphabet) }
    :none_of(parts) => every part in parts { not part.is_met_by(letters, alphabet) }
  }
}

// Whether there's a vowel at this position, or a semivowel that follows a consonant.
spec fn Alphabet.is_vowel(self, letters: [Int], at: Int) -> Bool {
  decreases at

  if not (0 <= at < letters.size) { return false }
  utf8_chars(@vowels).has(letters[at])
    or (utf8_chars(@semivowels).has(letters[at]) and at > 0 and not @is_vowel(letters, at - 1))
}

// How many of the first `count` letters are consonants that follow a vowel.
spec fn Alphabet.measure_of(self, letters: [Int], count: Int) -> Int {
  range_list(0, count).count(at => @is_vowel(letters, at - 1) and not @is_vowel(letters, at))
}

spec fn Alphabet.has_ending(self, letters: [Int], ending: [Sound]) -> Bool {
  start = letters.size - ending.size
  start >= 0 and every at, sound in ending { (sound == :vowel) == @is_vowel(letters, start + at) }
}

// Where a loop over the letters stands: `done` of them are read, and the last had this sound.
spec fn Alphabet.has_read(self, letters: [Int], done: Int, rest: [u8], last: Sound?) -> Bool {
  0 <= done <= letters.size
    and utf8_chars(rest) == letters[done..]
    and (last is none) == (done == 0)
    and (last == :vowel) == @is_vowel(letters, done - 1)
}
