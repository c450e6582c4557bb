import unicode

test printed {
  "cats"         => "cats"
  `a\n`          => `a\n`
  "a\n"          => `"a\n"`
  `"a"`          => `"\"a\""`
  "a,b"          => `"a,b"`
  "\\\r\t"       => `"\\\r\t"`
  "\u{0}\u{a0}0" => `"\u{0}\u{a0}0"`
  "é\u{2028}😩"  => `"é\u{2028}😩"`
}

expect quoted("cats") == `"cats"`

// The ranges come as a first and a last code point for each.
fn characters_with(property: Str) -> List<Int> {
  ranges = unicode.property_ranges(property) else panic("no such property")
  var codes = List<Int>()
  for range in ranges.chunks(2) {
    for code in range[0]..=range[1] { codes.push(code) }
  }

  codes
}

test "of all characters, just the listed ones are quoted, and each is written as it should be" {
  var expected = Map<Int, Text>()
  for code in characters_with("Cc") + characters_with("White_Space") + [0xfeff] {
    expected[code] = `\u{` + code.to_radix(16) + `}`
  }

  for (letter, inside) in [
    (" ", " "),
    (",", ","),
    (`"`, `\"`),
    ("\n", `\n`),
    ("\r", `\r`),
    ("\t", `\t`),
  ] {
    expected[letter[0]] = inside
  }

  expect expected.size == 87
  for code in 0..=0x10_ffff {
    letter = Char.of(u32(code)) else continue
    word = "{letter}"
    expect printed(word) == if expected.get(code) is some(inside) { "\"{inside}\"" } else { word }
  }
}
