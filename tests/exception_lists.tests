// Which lists of exceptions a stemmer accepts, and how it reads them back.
import stemmer { BadException, Exception, Fault, RuleTable, Stemmer }

import ./helpers/stemmers { any_case, english_with, full_english, pairs }

fn stemmer_of(list: [Exception], ignore_case: Bool = false) -> Stemmer {
  Stemmer.with_exceptions(RuleTable { stages: [] }, list, ignore_case: ignore_case)
}

fn refusal(list: [Exception], ignore_case: Bool = false) -> BadException? {
  _ = stemmer_of(list, ignore_case) catch bad { return bad }
  none
}

fn expect_refused(list: Str, position: Size, reason: Fault, ignore_case: Bool = false) {
  expect refusal(pairs(list), ignore_case)
    == BadException { pair: pairs(list)[position], position, reason }
}

test "a form is looked up exactly" {
  listed = stemmer_of(pairs("ran/run went/go gone/go"))
  expect listed.base_of("ran") == "run" and listed.base_of("gone") == "go"
  expect listed.base_of(each("run", "Ran", "veteran", "ra", "")) is none
}

test "protects and base_of go by the exact spelling, even when case is ignored" {
  any_spelling = full_english(protected: ["news", "ran"], ignore_case: true)
  expect any_spelling.protects("news") and not any_spelling.protects("News")
  expect any_spelling.base_of("ran") == "run" and any_spelling.base_of("Went") is none
  expect any_spelling.stem("Went").stem == "go"
}

test "a repeated pair is accepted, and counts once" {
  expect stemmer_of(pairs("ran/run ran/run")).base_of("ran") == "run"
  expect stemmer_of(pairs("went/go ran/run went/go")).exceptions() == pairs("went/go ran/run")
}

test "a form or a base can't be empty" {
  expect_refused("ran/", 0, :empty)
  expect_refused("ran/run /run", 1, :empty)
}

test "a form can't have two bases" { expect_refused("axes/axe axes/axis", 1, :different_base) }

test "a base can't be the form of an earlier pair, a later one or its own" {
  expect_refused("lay/lie laid/lay", 1, :base_is_a_form)
  expect_refused("laid/lay lay/lie", 0, :base_is_a_form)
  expect_refused("run/run", 0, :base_is_a_form)
}

test "the first pair at fault is named, even if a later one's reason comes first" {
  expect_refused("laid/lay lay/", 0, :base_is_a_form)
}

test "a pair with several faults gets the first reason" {
  expect_refused("/", 0, :empty)
  expect_refused("ran/run ran/", 1, :empty)
  expect_refused("ran/run ran/ran", 1, :different_base)
}

test "a position counts repeated pairs" { expect_refused("ran/run ran/run is/", 2, :empty) }

test "a refusal says which pair, and why" {
  messages = ["ran/", "axes/axe axes/axis", "run/run"].filter_map(list => refusal(pairs(list)))
  expect messages.map(bad => "{bad}") == [
    `exception 0 ("ran" to "") is refused, since its form or its base is empty`,
    `exception 1 ("axes" to "axis") is refused, since an earlier pair gives its form a different base`,
    `exception 0 ("run" to "run") is refused, since its base is also a form`,
  ]
}

test "when case is ignored, a form and its base have to be in lower case" {
  expect_refused("ran/run Mice/mouse", 1, :not_lower_case, ignore_case: true)
  expect_refused("mice/Mouse", 0, :not_lower_case, ignore_case: true)
  expect_refused("yeux/Œil", 0, :not_lower_case, ignore_case: true)
  expect refusal(pairs("yeux/œil maß/messen mp3s/mp3"), ignore_case: true) is none
  expect refusal(pairs(each("ran/run Mice/mouse", "mice/Mouse"))) is none
}

test "a capital is the last reason, and the others go by exact spellings" {
  expect_refused("Ran/", 0, :empty, ignore_case: true)
  expect_refused("ran/run ran/Run", 1, :different_base, ignore_case: true)
  expect_refused("Laid/lay lay/lie", 0, :base_is_a_form, ignore_case: true)
  expect_refused("ran/run Ran/go", 1, :not_lower_case, ignore_case: true)
  expect_refused("laid/lay Lay/lie", 1, :not_lower_case, ignore_case: true)
  expect_refused("Ran/run is/", 0, :not_lower_case, ignore_case: true)
}

test "a refusal for a capital says so" {
  bad = refusal(pairs("Ran/run"), ignore_case: true) else panic("not refused")
  expect "{bad}"
    == `exception 0 ("Ran" to "run") is refused, since its form or its base isn't in lower case`
}

test "a list with a pair at fault makes no stemmer, whatever is protected" {
  protected: List<Text> = if each(false, true) { ["lay", "laid", "lie"] } else { [] }
  expect english_with("lay/lie laid/lay", protected) fails BadException {
    pair: Exception { form: "laid", base: "lay" },
    position: 1,
    reason: :base_is_a_form,
  }
}

test "a pair with a capital makes no stemmer that ignores case, even if it's protected" {
  protected: List<Text> = if each(false, true) { ["Mice"] } else { [] }
  expect any_case("ran/run Mice/mouse", protected) fails BadException {
    position: 1,
    reason: :not_lower_case,
    ..,
  }

  expect english_with("ran/run Mice/mouse", protected).base_of("Mice") == "mouse"
}

// The plain model of a refusal, which compares each pair with every other.
fn first_at_fault(list: [Exception], ignore_case: Bool) -> BadException? {
  for position, pair in list {
    reason: Fault = if pair.form == "" or pair.base == "" {
      :empty
    } else if list[..position].any(other => other.form == pair.form and other.base != pair.base) {
      :different_base
    } else if list.any(other => other.form == pair.base) {
      :base_is_a_form
    } else if ignore_case and (pair.form + pair.base).bytes.any(byte => byte is 'A'..='Z') {
      :not_lower_case
    } else {
      continue
    }

    return BadException { pair, position, reason }
  }

  none
}

test "every list of three pairs, from four words and the empty one, is judged as the model says" {
  ignore_case = each(false, true)
  words: List<Text> = ["", "a", "b", "c", each("d", "A")]
  choices = words.flat_map(form => words.map(base => Exception { form, base }))
  for first in choices {
    for second in choices {
      for third in choices {
        list: List<Exception> = [first, second, third]
        expect refusal(list, ignore_case) == first_at_fault(list, ignore_case)
      }
    }
  }
}
