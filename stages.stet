// Suffix rules, and how a stage picks the one that fires.

import ./conditions { Alphabet, Condition }
import ./traces

// Replaces a suffix, if the letters before it meet the condition. A rule that replaces a suffix
// with itself keeps shorter suffixes from matching.
pub data Rule { suffix: Text, replacement: Text = "", condition: Condition = :always }

// Only the rules with the longest matching suffix are tried, and the first of those that accepts
// the word fires. If none does, the stage leaves the word alone.
pub data Stage { name: Text, rules: List<Rule> }

// Whether the word has the suffix, meets the condition, and would have some letters left.
pub fn Rule.accepts(self, word: Str, alphabet: Alphabet) -> Bool {
  claim result
    == (word.strip_suffix(@suffix) is some(rest)
      and rest.size + @replacement.size > 0
      and @condition.holds(rest, alphabet))

  rest = word.strip_suffix(@suffix) else return false
  not @would_erase(word) and @condition.holds(rest, alphabet)
}

pub fn Rule.apply(self, edit word: Text) { traces.replace_suffix(edit word, @suffix, @replacement) }

fn Rule.would_erase(self, word: Str) -> Bool { word == @suffix and @replacement.is_empty() }

// Returns the position of the rule that fires on a word.
pub fn Stage.choose(self, word: Str, alphabet: Alphabet) -> Size? {
  claim if result is some(at) {
    at < @rules.size
      and @may_fire(at, word, alphabet)
      and every earlier in 0..at { not @may_fire(earlier, word, alphabet) }
  } else {
    every at in 0..@rules.size { not @may_fire(at, word, alphabet) }
  }

  longest = try @longest_suffix(word)
  for at, rule in @rules {
    invariant every earlier in 0..at { not @may_fire(earlier, word, alphabet) }

    if rule.suffix.size == longest and rule.accepts(word, alphabet) { return at }
  }

  none
}

// Returns the positions of the rules that only their conditions could keep from firing, in order.
pub fn Stage.contenders(self, word: Str) -> List<Size> {
  longest = @longest_suffix(word) else return []
  var found = List<Size>()
  for at, rule in @rules {
    if rule.suffix.size == longest and word.ends_with(rule.suffix) and not rule.would_erase(word) {
      found.push(at)
    }
  }

  found
}

// Returns the size of the longest suffix that matches. Of two suffixes of one word, the one with
// more bytes also has more letters.
fn Stage.longest_suffix(self, word: Str) -> Size? {
  claim every rule in @rules {
    if word.ends_with(rule.suffix) { result is some(size) and rule.suffix.size <= size }
  }

  claim if result is some(size) {
    any rule in @rules { word.ends_with(rule.suffix) and rule.suffix.size == size }
  }

  var longest: Size? = none
  for rule in @rules {
    if word.ends_with(rule.suffix) { longest = max(rule.suffix.size, longest else 0) }
  }

  longest
}

// Whether a rule accepts the word, and no rule of the stage matches a longer suffix.
pub spec fn Stage.may_fire(self, at: Int, word: Str, alphabet: Alphabet) -> Bool {
  0 <= at < @rules.size and @rules[at].accepts(word, alphabet) and every other in @rules {
    if word.ends_with(other.suffix) { other.suffix.size <= @rules[at].suffix.size }
  }
}
