// Suffix rules, and how a stage picks the one that fires.

import ./conditions { Alphabet, Condition }
import ./traces

// Replaces a suffix, if the letters before it meet the condition. A rule that replaces a suffix
// with itself keeps shorter suffixes from matching.
pub data Rule { suffix: Text, replacement: Text = "", condition: Condition = :always }

// Only the rules with the longest matching suffix are tried, and the first of those that accepts
// the word fires. If none does, the stage leaves the word alone.
pub data Stage { name: Text, rules: List<Rule> }

// Whether the word has the suffix, meets the condition, and would have some letters left.
pub fn Rule.accepts(self, word: Str, alphabet: Alphabet) -> Bool {
  claim result == @is_met_by(word, alphabet)

  rest = word.strip_suffix(@suffix) else return false
  not @would_erase(word) and @condition.holds(rest, alphabet)
}

pub fn Rule.apply(self, edit word: Text) {
  require word.ends_with(@suffix)
  claim word == @applied(old word)

  traces.replace_suffix(edit word, @suffix, @replacement)
}

internal fn Rule.would_erase(self, word: Str) -> Bool {
  word == @suffix and @replacement.is_empty()
}

// A stage, with the positions of the rules that could match a word, for each byte that it may end
// in.
pub type IndexedStage { pub readonly stage: Stage, by_last_byte: List<List<Size>> }
  claim @by_last_byte.size == 256
  claim every byte, positions in @by_last_byte { lists_rules_for(byte, positions, @stage.rules) }

pub fn IndexedStage.new(stage: Stage) -> IndexedStage {
  claim identical(result.stage, stage)

  var by_last_byte = List<List<Size>>()
  for byte in 0..256 { by_last_byte.push(rules_for(byte, stage.rules)) }
  IndexedStage { stage, by_last_byte }
}

fn rules_for(byte: Int, rules: [Rule]) -> List<Size> {
  claim lists_rules_for(byte, result, rules)

  var positions = List<Size>()
  for at, rule in rules {
    if rule.suffix.is_empty() or last_byte(rule.suffix) == byte { positions.push(at) }
  }

  positions
}

// Only an empty suffix matches an empty word, and those are listed for every byte, so any will do.
fn last_byte(text: Str) -> u8 { text.bytes.last() else 0 }

// Returns the position of the rule that fires on a word, or that would if the stage didn't have the
// rule at `without`. This and `longest_suffix` are inline so that stemming doesn't pay for that.
pub inline fn IndexedStage.choose(
  self,
  word: Str,
  alphabet: Alphabet,
  without: Size? = none,
) -> Size? {
  claim @stage.is_choice(result, word, alphabet, without)
  claim if without is none { result == @stage.choice(word, alphabet) }

  longest = try @longest_suffix(word, without)
  for at in @by_last_byte[last_byte(word)] {
    rule = @stage.rules[at]
    if rule.suffix.size == longest and at != without and rule.accepts(word, alphabet) { return at }
  }

  none
}

// Returns the positions of the rules with the longest matching suffix, in order.
pub fn IndexedStage.contenders(self, word: Str) -> List<Size> {
  claim @stage.lists_contenders(result, word)

  longest = @longest_suffix(word, none) else return []
  @by_last_byte[last_byte(word)].filter(at => {
    rule = @stage.rules[at]
    rule.suffix.size == longest and word.ends_with(rule.suffix)
  })
}

// Returns the size of the longest suffix that matches. Of two suffixes of one word, the one with
// more bytes also has more letters.
inline fn IndexedStage.longest_suffix(self, word: Str, without: Size?) -> Size? {
  claim every at, rule in @stage.rules {
    if at != without and word.ends_with(rule.suffix) {
      result is some(size) and rule.suffix.size <= size
    }
  }

  claim if result is some(size) {
    any at, rule in @stage.rules {
      at != without and word.ends_with(rule.suffix) and rule.suffix.size == size
    }
  }

  candidates = @by_last_byte[last_byte(word)]

  var longest: Size? = none
  for done, at in candidates {
    invariant every earlier in candidates[..done] {
      if earlier != without and word.ends_with(@stage.rules[earlier].suffix) {
        longest is some(size) and @stage.rules[earlier].suffix.size <= size
      }
    }

    suffix = @stage.rules[at].suffix
    if word.ends_with(suffix) and at != without { longest = max(suffix.size, longest else 0) }
  }

  longest
}

// Whether the positions are in order, and include every rule that could match a word that ends in
// this byte.
spec fn lists_rules_for(byte: Int, positions: [Size], rules: [Rule]) -> Bool {
  (every i, at in positions {
    at < rules.size and every j in 0..i { positions[j] < at }
  })
    and every at, rule in rules {
      if rule.suffix.size == 0 or rule.suffix[rule.suffix.size - 1] == byte { positions.has(at) }
    }
}

// Whether `choice` is the first rule that may fire, or is none and no rule may.
pub spec fn Stage.is_choice(
  self,
  choice: Int?,
  word: [u8],
  alphabet: Alphabet,
  without: Size?,
) -> Bool {
  if choice is some(at) {
    @may_fire(at, word, alphabet, without)
      and every earlier in 0..at { not @may_fire(earlier, word, alphabet, without) }
  } else {
    every at in 0..@rules.size { not @may_fire(at, word, alphabet, without) }
  }
}

// Whether a rule accepts the word, and no rule of the stage matches a longer suffix. The rule at
// `without` doesn't count.
pub spec fn Stage.may_fire(self, at: Int, word: [u8], alphabet: Alphabet, without: Size?) -> Bool {
  @contends(at, word, without) and @rules[at].is_met_by(word, alphabet)
}

// Whether a rule has the longest suffix that matches. The rule at `without` doesn't count.
pub spec fn Stage.contends(self, at: Int, word: [u8], without: Size?) -> Bool {
  0 <= at < @rules.size
    and at != without
    and word.ends_with(@rules[at].suffix)
    and every other_at, other in @rules {
      if other_at != without and word.ends_with(other.suffix) {
        other.suffix.size <= @rules[at].suffix.size
      }
    }
}

// Whether these are the positions of all the rules with the longest matching suffix, in order.
pub spec fn Stage.lists_contenders(self, positions: [Size], word: [u8]) -> Bool {
  is_rising(positions)
    and (every at in positions { @contends(at, word, without: none) })
    and every at in 0..@rules.size {
      if @contends(at, word, without: none) { positions.has(at) }
    }
}

// The position of the rule that fires on a word.
pub spec fn Stage.choice(self, word: [u8], alphabet: Alphabet) -> Int? {
  opaque

  claim @is_choice(result, word, alphabet, without: none)

  range_list(0, @rules.size).find_where(at => @may_fire(at, word, alphabet, without: none))
}

// What the stage makes of a word.
pub spec fn Stage.outcome(self, word: [u8], alphabet: Alphabet) -> [u8] {
  @after(@choice(word, alphabet), word)
}

// What the stage makes of a word, if this is the rule that fires.
pub spec fn Stage.after(self, choice: Int?, word: [u8]) -> [u8] {
  if choice is some(at) and 0 <= at < @rules.size { @rules[at].applied(word) } else { word }
}

// Whether the word has the suffix, meets the condition, and would have some letters left.
pub spec fn Rule.is_met_by(self, word: [u8], alphabet: Alphabet) -> Bool {
  word.ends_with(@suffix)
    and @applied(word).size > 0
    and @condition.is_met_by(utf8_chars(word[..word.size - @suffix.size]), alphabet)
}

// What the rule makes of a word that has its suffix.
pub spec fn Rule.applied(self, word: [u8]) -> [u8] {
  word[..max(word.size - @suffix.size, 0)] + @replacement
}

pub spec fn is_rising(positions: [Size]) -> Bool {
  every i in 0..positions.size {
    every j in 0..i { positions[j] < positions[i] }
  }
}

// The same stage, with one rule taken out.
pub spec fn Stage.without(self, at: Int) -> Stage {
  if not (0 <= at < @rules.size) { return self }
  Stage { ..self, rules: @rules.without(at) }
}

// The same stage, with one rule's condition negated.
pub spec fn Stage.negating(self, at: Int) -> Stage {
  if not (0 <= at < @rules.size) { return self }
  negated = Rule { ..@rules[at], condition: :none_of([@rules[at].condition]) }
  Stage { ..self, rules: @rules.with_item_at(at, negated) }
}
