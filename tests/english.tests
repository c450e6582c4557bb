import stemmer { Stemmer }

// Takes "word=stem" pairs, with spaces between them.
fn expect_stems(pairs: Str) {
  english = Stemmer(stemmer.english())
  for pair in pairs.words() {
    word = pair.cut('=').0
    expect "{word}={english.stem(word).stem}" == pair
  }
}

test "a search for connections finds connected" {
  expect_stems("connections=connect connected=connect connecting=connect connect=connect")
}

test "the trace names each rule that fired" {
  trace = Stemmer(stemmer.english()).stem("generalizations").trace
  expect trace.map(step => "{step}") == [
    "plural: drop -s",
    "double suffix: -ization to -ize",
    "derivation: -alize to -al",
    "last suffix: drop -al",
  ]
}

test "short words are left alone" { expect_stems("a=a is=is as=as by=by its=it") }

test "a capital first letter changes nothing else, and other capitals match no suffix" {
  expect_stems("Agreed=Agre Connections=Connect CONNECTIONS=CONNECTIONS")
}

test "letters outside ASCII are kept whole" {
  expect_stems("cafés=café naïvely=naïv 日本語=日本語")
}

// The stems in these files came from SQLite's "porter" tokenizer. The first has the examples from
// Porter's paper, and a few real words for each rule. The second has words, many of them made up,
// that notice the slips in english_slips.tests that the first would miss.
pub const real_stems: Str = embed "porter_stems.txt"
pub const edge_stems: Str = embed "porter_edges.txt"

test "real words get the stems that SQLite gives them" { expect_stems(real_stems) }

test "words at the edges of the rules get the stems that SQLite gives them" {
  expect_stems(edge_stems)
}

// SQLite gives "ie", "sse" and "e", since it wants a letter before each suffix. Porter doesn't.
test "a suffix may be the whole word" { expect_stems("ies=i sses=ss eed=eed") }

test "only lower-case consonants from b to x are undoubled" {
  expect_stems("hopped=hop hoPPed=hoPP aññed=aññ a11ed=a11 abyyed=abyi")
}

test "a possessive isn't dropped" { expect_stems("dog=dog dog's=dog' dogs'=dogs'") }

// Some slips change no stem, because a later stage makes up for them, and SQLite has no capitals.
// So these were checked by hand, against the steps in Porter's paper.
pub const traces: Str = """
  css -> css (plural: keep -ss)
  failed -> fail (participle: drop -ed)
  snowed -> snow (participle: drop -ed)
  boxed -> box (participle: drop -ed)
  failing -> fail (participle: drop -ing)
  snowing -> snow (participle: drop -ing)
  boxing -> box (participle: drop -ing)
  baptizer -> baptiz (double suffix: -izer to -ize; final e: drop -e)
  donation -> donat (double suffix: -ation to -ate; final e: drop -e)
  vocalism -> vocal (double suffix: -alism to -al)
  activeness -> activ (plural: keep -ss; double suffix: -iveness to -ive; final e: drop -e)
  iveness -> iv (plural: keep -ss; derivation: drop -ness; final e: drop -e)
  fulness -> ful (plural: keep -ss; derivation: drop -ness)
  ousness -> ous (plural: keep -ss; derivation: drop -ness)
  nervousness -> nervous (plural: keep -ss; double suffix: -ousness to -ous)
  morality -> moral (final y: -y to -i; double suffix: -aliti to -al)
  activity -> activ (final y: -y to -i; double suffix: -iviti to -ive; final e: drop -e)
  duplicate -> duplic (derivation: -icate to -ic)
  legalize -> legal (derivation: -alize to -al)
  publicity -> public (final y: -y to -i; derivation: -iciti to -ic)
  logical -> logic (derivation: -ical to -ic)
  Asked -> Ask (participle: drop -ed)
  Ended -> End (participle: drop -ed)
  Inked -> Ink (participle: drop -ed)
  Opted -> Opt (participle: drop -ed)
  Urged -> Urg (participle: drop -ed)
  trYing -> trY (participle: drop -ing)
  """

test "words take Porter's steps, even where other steps would give the same stem" {
  english = Stemmer(stemmer.english())
  for line in traces.lines() { expect "{english.stem(line.cut(' ').0)}" == line }
}

// No list of words would notice every rule that might be added.
test "the table has no other rules" {
  expect stemmer.english().stages.map(stage => stage.rules.size) == [4, 45, 1, 21, 7, 19, 1, 1]
}
