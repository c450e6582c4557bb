import stemmer { Stemmer }

// Takes "word=stem" pairs, with spaces between them.
fn expect_stems(pairs: Str) {
  english = Stemmer(stemmer.english())
  for pair in pairs.words() {
    word = pair.cut('=').0
    expect "{word}={english.stem(word).stem}" == pair
  }
}

test "a search for connections finds connected" {
  expect_stems("connections=connect connected=connect connecting=connect connect=connect")
}

test "the trace names each rule that fired" {
  trace = Stemmer(stemmer.english()).stem("generalizations").trace
  expect trace.map(step => "{step}") == [
    "plural: drop -s",
    "double suffix: -ization to -ize",
    "derivation: -alize to -al",
    "last suffix: drop -al",
  ]
}

test "short words are left alone" { expect_stems("a=a is=is as=as by=by its=it") }

test "a capital first letter changes nothing else, and other capitals match no suffix" {
  expect_stems("Agreed=Agre Connections=Connect CONNECTIONS=CONNECTIONS")
}

test "letters outside ASCII are kept whole" {
  expect_stems("cafés=café naïvely=naïv 日本語=日本語")
}

// The stems in this file came from SQLite's "porter" tokenizer. It has the examples from Porter's
// paper, and a few real words for each rule.
const reference: Str = embed "porter_stems.txt"

test "real words get the stems that SQLite gives them" { expect_stems(reference) }
