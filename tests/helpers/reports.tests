// Reads reports in a form that a test can spell out.
import stemmer { Decision, Stemmer }

// The report of what each rule merges, as it's printed.
pub fn merges(reporter: Stemmer, words: [Text]) -> Text {
  reporter.merges(words).map(entry => "{entry}").join("\n")
}

// The causes of one group's split, as they're printed.
pub fn causes(reporter: Stemmer, take group: List<Text>) -> List<Text> {
  reporter.audit([group]).splits.flat_map(split => split.causes.map(cause => "{cause}"))
}

// A label for each kind of decision, which doesn't depend on the package's wording.
pub fn kind_of(decision: Decision) -> Text {
  match decision {
    :fired(_) => "fired"
    :refused(_) => "refused"
    :in_the_way(_) => "in the way"
    :protected => "protected"
    :too_short => "too short"
    :protected_and_too_short => "protected and too short"
    :exception_applied(_) => "exception applied"
    :base_protected => "base protected"
    :base_too_short => "base too short"
    :base_protected_and_too_short => "base protected and too short"
  }
}
