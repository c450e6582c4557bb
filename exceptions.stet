// Exceptions to the rules, and the lists of them that a stemmer accepts.

import unicode

import ./quoting { printed, quoted }

// The form, such as "ran", gets the stem that its base, such as "run", gets.
pub data Exception { form: Text, base: Text }

Exception is Shown {
  fn text(self) -> Text { "{printed(@form)} to {printed(@base)}" }
}

// Why a pair is refused. If several apply, it's the first of them.
pub type Fault =
  | empty           // Its form or its base is empty.
  | different_base  // An earlier pair gives its form a different base.
  | base_is_a_form  // Its base is the form of some pair, which may be itself or a later one.
  | not_lower_case  // Case is ignored, and its form or its base isn't in lower case.

// The first pair of a list that's at fault. Its position counts repeated pairs too.
pub data BadException { pair: Exception, position: Size, reason: Fault }

BadException is Shown {
  fn text(self) -> Text {
    why = match @reason {
      :empty => "its form or its base is empty"
      :different_base => "an earlier pair gives its form a different base"
      :base_is_a_form => "its base is also a form"
      :not_lower_case => "its form or its base isn't in lower case"
    }

    "exception {@position} ({quoted(@pair.form)} to {quoted(@pair.base)}) is refused, since {why}"
  }
}

// The base of each form, in the order of the list.
pub type ExceptionIndex { bases: Map<Text, Text> = Map() }
  // No exception leaves nothing, or leads to another.
  claim every _, base in @bases { not base.is_empty() and not @bases.has(base) }

pub fn ExceptionIndex.empty() -> ExceptionIndex { ExceptionIndex {} }

pub fn ExceptionIndex.new(pairs: [Exception], ignore_case: Bool = false) -> ExceptionIndex
    fails BadException {
  claim fails == any at in 0..pairs.size { fault_at(pairs, at, ignore_case) is not none }
  claim if fails BadException { pair, position, reason } {
    is_first_at_fault(pairs, position, reason, ignore_case) and pair == pairs[position]
  }

  claim if succeeds {
    every pair in pairs { result.base_of(pair.form) == pair.base }
  }

  claim if succeeds {
    every word: Text {
      result.base_of(word) is none or any pair in pairs { pair.form == word }
    }
  }

  claim if succeeds and ignore_case { result.is_in_lower_case() }

  // A pair may be at fault because of a later one, so all of the forms are gathered first.
  var bases = Map<Text, Text>()
  for done, pair in pairs {
    invariant has_first_bases(bases, pairs, done)

    if not bases.has(pair.form) { bases[pair.form] = pair.base }
  }

  for position, pair in pairs {
    if fault_of(pair, bases, ignore_case) is some(reason) {
      fail BadException { pair, position, reason }
    }
  }

  ExceptionIndex { bases }
}

// `first_bases` has each form of the pair's list, with the first base that the list gives it.
fn fault_of(pair: Exception, first_bases: Map<Text, Text>, ignore_case: Bool) -> Fault? {
  if pair.form.is_empty() or pair.base.is_empty() { return :empty }
  if first_bases.get(pair.form) != pair.base { return :different_base }
  if first_bases.has(pair.base) { return :base_is_a_form }
  if ignore_case and not (is_lower_case(pair.form) and is_lower_case(pair.base)) {
    return :not_lower_case
  }

  none
}

fn is_lower_case(word: Str) -> Bool { unicode.lower(word) == word }

pub fn ExceptionIndex.base_of(self, word: Str) -> Str? { try @bases.get(word) }

// Where a form comes among the list's forms. A repeated pair has the place of its first copy.
pub fn ExceptionIndex.rank_of(self, form: Str) -> Int? { @bases.position(form) }

pub fn ExceptionIndex.pairs(self) -> List<Exception> {
  @bases.map((form, base) => Exception { form, base })
}

pub spec fn ExceptionIndex.is_in_lower_case(self) -> Bool {
  opaque

  every form, base in @bases {
    unicode.lowered(form) == form and unicode.lowered(base) == base
  }
}

// The first reason, if there's any, that the pair at this position is at fault.
pub spec fn fault_at(pairs: [Exception], at: Int, ignore_case: Bool) -> Fault? {
  pair = pairs.get(at) else return none
  if pair.form.size == 0 or pair.base.size == 0 { return :empty }
  if any earlier in 0..at {
    pairs[earlier].form == pair.form and pairs[earlier].base != pair.base
  } {
    return :different_base
  }

  if any other in pairs { other.form == pair.base } { return :base_is_a_form }
  if ignore_case
      and (unicode.lowered(pair.form) != pair.form or unicode.lowered(pair.base) != pair.base) {
    return :not_lower_case
  }

  none
}

pub spec fn is_first_at_fault(
  pairs: [Exception],
  position: Int,
  reason: Fault,
  ignore_case: Bool,
) -> Bool {
  0 <= position < pairs.size
    and fault_at(pairs, position, ignore_case) == reason
    and every earlier in 0..position { fault_at(pairs, earlier, ignore_case) is none }
}

// Whether the map has just the forms of the first `count` pairs, each with the first of its bases.
spec fn has_first_bases(bases: Map<Text, Text>, pairs: [Exception], count: Int) -> Bool {
  count <= pairs.size
    and (every at in 0..count { bases.has(pairs[at].form) })
    and every form, base in bases {
      any at in 0..count {
        pairs[at].form == form
          and pairs[at].base == base
          and every earlier in 0..at { pairs[earlier].form != form }
      }
    }
}
