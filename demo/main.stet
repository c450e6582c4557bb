// A tour of the package: a small search, a table of your own, and the two reports.
import stemmer { Rule, RuleTable, Stage, Stemmer }

// Splitting text into words is up to the caller.
fn stems(english: Stemmer, text: Str) -> Set<Text> {
  Set.of(text.words().map(word => english.stem(word).stem))
}

fn search(english: Stemmer, query: Str) {
  wanted = stems(english, query)
  for title in ["Staying connected", "New bridges", "News of the week", "Connecting flights"] {
    if stems(english, title).has_all(wanted) { Console.print("{query}: {title}") }
  }
}

fn plurals() -> RuleTable {
  plural = Stage {
    name: "plural",
    rules: [
      Rule { suffix: "ies", replacement: "y", condition: :letters_at_least(2) },
      Rule { suffix: "ss", replacement: "ss" },
      Rule { suffix: "s", condition: :has_vowel },
    ],
  }

  RuleTable { stages: [plural] }
}

fn main() {
  english = Stemmer(stemmer.english(), protected: ["news"], ignore_case: true)

  Console.print("# Searching")
  search(english, "connections")
  search(english, "news")

  Console.print("\n# Traces")
  Console.print("{english.stem("connections")}")
  Console.print("{Stemmer(plurals()).stem("ponies")}")

  Console.print("\n# What each rule merges")
  for entry in english.merges(["connect", "connected", "connection", "connections"]) {
    Console.print("{entry}")
  }

  Console.print("\n# An audit")
  audit = english.audit([
    ["organ", "organs"],
    ["organize", "organized"],
    ["gas", "gases"],
    ["run", "running", "ran"],
  ])

  Console.print("{audit}")
}
