// Generated tables of many shapes, with every kind of condition, in alphabets whose letters take
// one to four bytes. small_world.tests has denser tables, which are easier to read when one fails.
import random { Rng }
import stemmer { Alphabet, Condition, Exception, Rule, RuleTable, Sound, Stage, Stemmer }
import unicode

import ./models { acceptable }
import ./reports { kind_of }
import ./stemmers { remade }

// The words are all different. Most end in some of the table's suffixes, so that its rules match.
pub data WideWorld { stemmer: Stemmer, words: List<Text>, groups: List<List<Text>> }

// The index of a stage goes by a word's last byte, which é, ĩ and 😩 share.
const palette: List<Text> = ["a", "b", "y", "é", "ĩ", "の", "😩"]

pub fn WideWorld.new(seed: u64) -> WideWorld {
  var rng = random.new(seed), letters = copy palette
  rng.shuffle(edit letters)
  letters.truncate(2 + rng.below(3))

  rules = draw_table(edit rng, letters)
  words = Set.of(List.filled_by(24, _ => draw_word(edit rng, letters, rules))).keys()
  var protected = List.filled_by(rng.below(4), _ => pick(edit rng, words))
  var groups =
    List.filled_by(rng.below(9), _ => List.filled_by(rng.below(7), _ => pick(edit rng, words)))

  // Without this, a word would seldom be both protected and too short.
  protected += words.filter(word => word.char_count() < rules.min_letters and rng.below(3) == 0)

  // One world in three has no exceptions.
  pairs = if rng.below(3) == 0 { [] } else { draw_exceptions(edit rng, letters, words) }
  protected += pairs.map(pair => pair.base).filter(_ => rng.below(3) == 0)

  // Without these groups, a base that's left alone would seldom be a cause.
  unguarded = Stemmer(RuleTable { ..rules, min_letters: 0 })
  groups += pairs.map(pair => [pair.form, unguarded.stem(pair.base).stem])
  WideWorld { stemmer: Stemmer.with_exceptions(rules, pairs, protected), words, groups }
}

// The same world with case ignored, and with capitals in more spellings of some of its words. A few
// of those are protected.
pub fn WideWorld.ignoring_case(seed: u64) -> WideWorld {
  plain = WideWorld(seed)
  var rng = random.new(seed)
  chosen = List.filled_by(5, _ => pick(edit rng, plain.words))
  recased =
    List.filled_by(10, _ => pick(edit rng, chosen)).map(word => draw_capitals(edit rng, word))
  words = Set.of(plain.words + recased).keys()
  groups = plain.groups.map(group => group.map(word => draw_capitals(edit rng, word)))
    + List.filled_by(4, _ => [pick(edit rng, recased), pick(edit rng, chosen)])

  any_case = remade(plain.stemmer, plain.words, recipe => {
    recipe.protected += recased.filter(_ => rng.below(4) == 0)
    recipe.ignore_case = true
  })

  WideWorld { stemmer: any_case, words, groups }
}

fn draw_capitals(edit rng: Rng, word: Str) -> Text {
  var recased = ""
  for letter in word.chars {
    recased.push_char(if rng.below(2) == 0 { unicode.upper_char(letter) } else { letter })
  }

  recased
}

// There are few bases, so that forms share them. Some are short, and needn't be among the words.
fn draw_exceptions(edit rng: Rng, letters: [Text], words: [Text]) -> List<Exception> {
  bases = List.filled_by(5, at => {
    if at < 3 { pick(edit rng, words) } else { draw_text(edit rng, letters, 2) }
  })

  acceptable(List.filled_by(1 + rng.below(10), _ => Exception {
    form: pick(edit rng, words),
    base: pick(edit rng, bases),
  }))
}

fn draw_table(edit rng: Rng, letters: [Text]) -> RuleTable {
  stages = List.filled_by(rng.below(7), at => Stage {
    name: "stage {at}",
    rules: List.filled_by(rng.below(9), _ => Rule {
      suffix: draw_text(edit rng, letters, 3),
      replacement: draw_text(edit rng, letters, 2),
      condition: draw_condition(edit rng, letters, 2),
    }),
  })

  vowels = draw_text(edit rng, letters, 2)
  semivowels = draw_text(edit rng, letters, 2)
  RuleTable { stages, alphabet: Alphabet { vowels, semivowels }, min_letters: rng.below(4) }
}

// `depth` is how many levels of conditions may be inside this one.
fn draw_condition(edit rng: Rng, letters: [Text], depth: Int) -> Condition {
  match rng.below(if depth > 0 { 14 } else { 11 }) {
    0 => :has_vowel
    1 => :measure_at_least(rng.below(4) - 1)
    2 => :measure_at_most(rng.below(3) - 1)
    3 => :letters_at_least(rng.below(4))
    4 => :ends_in_sounds(List.filled_by(rng.below(3), _ => Sound.all[rng.below(2)]))
    5 => :ends_in_one_of(draw_text(edit rng, letters, 2))
    6 => :ends_in_double_consonant
    11 => :all_of(draw_conditions(edit rng, letters, depth - 1))
    12 => :any_of(draw_conditions(edit rng, letters, depth - 1))
    13 => :none_of(draw_conditions(edit rng, letters, depth - 1))
    else => :always
  }
}

fn draw_conditions(edit rng: Rng, letters: [Text], depth: Int) -> List<Condition> {
  List.filled_by(rng.below(4), _ => draw_condition(edit rng, letters, depth))
}

fn draw_word(edit rng: Rng, letters: [Text], rules: RuleTable) -> Text {
  suffixes = rules.stages.flat_map(stage => stage.rules.map(rule => rule.suffix)) + letters
  var word = draw_text(edit rng, letters, 2)
  for _ in 0..rng.below(3) { word.add(pick(edit rng, suffixes)) }
  word
}

fn draw_text(edit rng: Rng, letters: [Text], longest: Int) -> Text {
  List.filled_by(rng.below(longest + 1), _ => pick(edit rng, letters)).join("")
}

fn pick(edit rng: Rng, choices: [Text]) -> Text { choices[rng.below(choices.size)] }

test "these worlds often have wrong merges, and every kind of cause" {
  ignore_case = each(false, true)
  var counts = Map<Text, Int>()
  for seed in 0..100 {
    world = if ignore_case { WideWorld.ignoring_case(u64(seed)) } else { WideWorld(u64(seed)) }
    audit = world.stemmer.audit(world.groups)
    for wrong in audit.wrong_merges {
      is_by_exception = wrong.merge.rules().any(rule => rule.is_exception())
      counts.increment(if is_by_exception { "wrong merge by exception" } else { "wrong merge" })
      if wrong.merge.rules().any(rule => rule.is_lowering()) { counts.increment("by lowering") }
    }

    for cause in audit.splits.flat_map(split => split.causes) {
      counts.increment(kind_of(cause.decision))
    }
  }

  expect counts.size == (if ignore_case { 13 } else { 12 })
  expect counts.all((_, count) => count >= 10)
}
