// The stems and traces of words that have exceptions.
import stemmer { BadException, Exception, RuleTable, Stemmer, TraceMismatch, replay }

import ./helpers/small_world { World, every_word }
import ./helpers/stemmers { english_with, pairs, protected_for }
import ./helpers/wide_world { WideWorld }

test "a form's trace is its exception, and then its base's trace" {
  english = english_with("ran/run mice/mouse is/be")
  expect "{english.stem("ran")}" == "ran -> run (exception: ran to run)"
  expect "{english.stem("mice")}" == "mice -> mous (exception: mice to mouse; final e: drop -e)"
  expect english.stem("mice").trace.map(step => step.is_exception()) == [true, false]
  expect english.stem("mice").trace[1..] == english.stem("mouse").trace
}

test "a form is matched against the whole word, and not against what a stage leaves" {
  english = english_with("ran/run mice/mouse is/be")
  expect english.stem("veteran").stem == "veteran" and english.stem("Ran").stem == "Ran"
  expect english.stem("mices").stem == "mice"
}

test "a form's trace replays on it, and not on a word that ends in it" {
  english = english_with("ran/run mice/mouse is/be")
  expect replay("mice", english.stem("mice").trace) == "mous"
  expect replay("veteran", english.stem("ran").trace) fails TraceMismatch { position: 0 }
}

test "it's the base's length that counts, and not the form's" {
  english = english_with("is/be were/as 's/has")
  expect "{english.stem("is")}" == "is -> be (exception: is to be)"
  expect english.stem("were").stem == "as" and english.stem("'s").stem == "ha"
}

test "a protected base is its form's stem" {
  english = english_with("gases/gas", protected: ["gas"])
  expect "{english.stem("gases")}" == "gases -> gas (exception: gases to gas)"
  expect english.audit([["gas", "gases"]]).is_clean()
}

test "a protected form is untouched" {
  expect "{english_with("is/be", protected: ["is"]).stem("is")}" == "is -> is"
}

test "exceptions need no stages" {
  expect Stemmer.with_exceptions(RuleTable { stages: [] }, pairs("ran/run")).stem("ran").stem
    == "run"
}

test "a form's trace doesn't depend on the other pairs" {
  expect english_with("went/go ran/run ran/run").stem("ran") == english_with("ran/run").stem("ran")
}

test "a list with a pair at fault makes no stemmer, whatever is protected" {
  protected: List<Text> = if each(false, true) { ["lay", "laid", "lie"] } else { [] }
  expect english_with("lay/lie laid/lay", protected) fails BadException {
    pair: Exception { form: "laid", base: "lay" },
    position: 1,
    reason: :base_is_a_form,
  }
}

test "a form gets what its base would without exceptions, and no other word changes" (
  world: World,
) {
  expect_stems(world.stemmer(), every_word())
}

test "exceptions change only their forms, for tables of any shape and alphabet" (seed: u64) {
  world = WideWorld(seed)
  expect_stems(world.stemmer, world.words)
}

fn expect_stems(small: Stemmer, words: [Text]) {
  regular = Stemmer(small.rules, protected_for(small, words))
  for word in words {
    stemmed = small.stem(word)
    expect replay(word, stemmed.trace) == stemmed.stem
    if small.exceptions().first_where(pair => pair.form == word) is some(pair)
        and not small.protects(word) {
      expect stemmed.stem == regular.stem(pair.base).stem
      expect "{stemmed.trace[0]}" == "exception: {word} to {pair.base}"
      expect stemmed.trace[1..] == regular.stem(pair.base).trace
    } else {
      expect stemmed == regular.stem(word)
    }
  }
}
