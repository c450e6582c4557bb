# stemmer
A Stet package that reduces words to shared search stems, so that a search for "connections" finds "connected". It comes with English rules, or takes your own. Each stem has a trace, and two reports show what the rules do to your vocabulary.

Add it to your program with `stet add PATH/TO/THIS/FOLDER text/stemmer`. It needs no grants.

```stet
import text/stemmer { Stemmer }

fn main() {
  english = Stemmer(stemmer.english(), protected: ["news"])

  stemmed = english.stem("connections")
  Console.print(stemmed.stem)                                  // connect
  for step in stemmed.trace { Console.print("{step}") }        // plural: drop -s
                                                               // last suffix: drop -ion
  Console.print(stemmer.replay("connections", stemmed.trace))  // connect
  Console.print(english.stem("news").stem)                     // news
}
```

Give it one word at a time, in lower case: suffixes and protected words are matched exactly, and nothing is folded or normalized. A stem is a search key, and needn't be a word ("ponies" gives "poni"). The English table is Porter's, and doesn't drop possessives, so "dog's" doesn't get the stem of "dog" (it gives "dog'"). To find one by the other, take off the possessive first. Make a `Stemmer` once and keep it, since making one indexes the rules. demo/main.stet is a longer tour.

| Call | What it does |
|-|-|
| `stemmer.english()` | Returns Porter's rules for English (1980, with his later changes), as a `RuleTable` that you can edit. Words of one or two letters are left alone. |
| `Stemmer(table, protected)` | Makes a stemmer. Protecting "news" doesn't protect other words that pass through that form. |
| `.stem(word)` | Returns the `word`, its `stem` and its `trace`. |
| `stemmer.replay(word, trace)` | Applies a trace, with no table. It checks no conditions. It fails with `TraceMismatch` at the first step that doesn't fit: one whose suffix isn't there, or that would leave no letters, even if a later step would add some. |
| `.merges(words)` | Says which of the words each rule merges. |
| `.audit(groups)` | Says which groups were split or wrongly merged, and by which rules. |

## Your own rules
```stet
import text/stemmer { Rule, RuleTable, Stage, Stemmer }

fn main() {
  plural = Stage {
    name: "plural",
    rules: [
      Rule { suffix: "ies", replacement: "y", condition: :letters_at_least(2) },
      Rule { suffix: "ss", replacement: "ss" },  // This keeps "glass" from the next rule.
      Rule { suffix: "s", condition: :has_vowel },
    ],
  }

  plurals = Stemmer(RuleTable { stages: [plural] })
  Console.print("{plurals.stem("ponies")}")  // ponies -> pony (plural: -ies to -y)
}
```
Stages run once each, in order. In a stage, only the rules with the longest matching suffix are tried, and the first whose condition holds fires. If none does, the stage leaves the word alone, and **doesn't try a shorter suffix**. A rule never fires if it would leave nothing.

A condition is about the letters that remain before the suffix.

| Condition | Holds if |
|-|-|
| `:always` | Always. It's the default. |
| `:has_vowel` | They include a vowel. |
| `:measure_at_least(n)`, `:measure_at_most(n)` | A consonant follows a vowel that many times: 0 in "tree", 1 in "trouble", 2 in "private". |
| `:letters_at_least(n)` | There are that many. |
| `:ends_in_sounds([:consonant, :vowel])` | They end in that pattern. |
| `:ends_in_one_of("st")` | The last is one of those. |
| `:ends_in_double_consonant` | They end in the same consonant twice. |
| `:all_of([…])`, `:any_of([…])`, `:none_of([…])` | All, any or none of those conditions hold. |

A letter is a Unicode character. A table's `alphabet` says which are vowels, as in `Alphabet { vowels: "aeiouáéíóú", semivowels: "" }`, and the rest are consonants. By default the vowels are a, e, i, o and u, and y is a semivowel, which is a vowel only after a consonant. A table's `min_letters` leaves shorter words alone.

## Reports
```stet
import text/stemmer { Stemmer }

fn main() {
  english = Stemmer(stemmer.english())
  for entry in english.merges(["connect", "connected", "hopping"]) { Console.print("{entry}") }

  audit = english.audit([["gas", "gases"], ["organ", "organs"], ["organize"]])
  if not audit.is_clean() { Console.print("{audit}") }
}
```
```text
participle: drop -ed
  connect = connect + connected
Group 0 was split:
  gas -> ga (plural: drop -s)
  gases -> gase (plural: drop -s)
  gas would stem to gas, but a rule fired (plural: drop -s)
  gases would stem to gas, but a rule refused it (final e: drop -e)
Groups 1, 2 were wrongly merged as organ:
  organ, organs -> organ
  organize -> organ (last suffix: drop -ize)
```
Both reports are also plain data, whose fields are described in merges.stet, audit.stet and splits.stet. Groups, stages and rules are numbered from 0. A merge that's listed under several rules is shared, as a `Frozen<Merge>`, so write `merge.value` to compare it with a `Merge`.

- A rule **merges** two words if it changes one of them in the stage where they come together for good.
- A merge is **wrong** if no group has both words. A word may be in several groups.
- A group is **split** if its words get more than one stem. Each stem is listed with the rules that led to it. The `causes` are the decisions that kept words apart: a rule that fired, refused or was in the way, or a word that was protected or too short. Reversing one, for one word or for each of two, would give them the same stem. Two causes that only work together are both listed, as for "gas" and "gases" above. "run" and "ran" have no cause.
- A rule is **in the way** (`:in_the_way`) if its suffix kept a shorter one from being tried, whether it fired, was refused or changes nothing. To reverse that is to take the rule out of the table. With the plural table above, "movie" and "movies" give `movies would stem to movie, but a rule was in the way (plural: -ies to -y)`. If the rule is already a cause for that word and stem, as one that fired or refused, it isn't listed again.
- A word that's left alone is `:protected` if unprotecting it is enough, and `:too_short` if lowering `min_letters` is enough. If it takes both, that's one cause, `:protected_and_too_short`, as in `ay would stem to ai, but it's protected and too short`.

On one core, English takes about 0.4 s for a million words, and an audit of a million takes about 10 s and 1 GB. Three things cost more:
- **A stage with thousands of rules.** A word is tried against each rule that ends in its last byte, so with 50,000 rules a million words can take a minute.
- **Printing all of `merges`,** if many rules make one merge, since each rule shows all of its words.
- **Auditing thousands of words with one stem,** if they all share a group and each has others of its own. They're compared pair by pair, which takes about 8 s for 64,000.

## What's proved
These hold for every table, alphabet and word, in any call that returns. The claims compare the code with plain definitions, which are in model.stet and at the ends of the other files.

**Stemming**
- At most one rule fires in each stage. It's the first that has the longest matching suffix, whose condition holds, and that leaves some letters. If there's such a rule, it does fire, unless the word is protected or too short. The trace lists exactly those rules.
- Each condition means what its row above says, whatever a letter's size in bytes.
- A protected word comes back untouched, with an empty trace.
- A word that isn't empty never gets an empty stem, and no replay of any trace turns it into nothing.
- Replaying a word's trace on it succeeds, and gives exactly its stem. Any other replay fails just when a step doesn't fit, and names the first such step.

**Splits**
- An audit reports a group as split exactly when two of its words get different stems. The split has one part for each stem, with just the words that get it.
- Every cause is true. It's about a word of that group, and names a stem that the word doesn't get now. The word does get that stem if the rule that fired or refused has its condition negated, if the rule that's in the way is taken out, if the protected word is unprotected, or if the minimum is lowered to the short word's length, with no other change. A cause that says "protected and too short" is about a word that's both, and takes both of those changes.
- If taking one rule out of the table would join two words in different parts, the split names that rule as a cause for one of them.

**Merges**
- Any two words that share a stem but no group are in different branches of a wrong merge. Every word that's listed has such a partner there, and the merge's `groups` are just those words' groups.
- `merges` lists every two words that share a stem, under each rule of the merge that joins them, and lists no other words.
- In both reports, a merge's forms and stem are its words' own. Each branch names the rule that changed its words in the stage where they came together for good.

No index is out of range and no lookup fails. A call can still run out of memory, or of stack if conditions are nested many thousands deep. `Rule.apply`, if you call it yourself, checks as it runs that the word has the suffix.

## What's only tested
- **That the English table is Porter's.** The tests compare 458 words with SQLite's Porter stemmer, and check 27 traces. Another test makes over 500 small slips in the table, to each rule and each part of a condition, and one of those words has to notice each. SQLite differs on the whole words "ies", "sses" and "eed", where the table follows Porter.
- **Which of the true causes a split lists,** beyond those above: that it has each decision whose reversal would help to join two parts, and no others, and that a rule is only "in the way" if it hid a shorter one.
- **The rules that a part lists,** the order of the reports' entries, and that a repeated word counts once.
- That the reports' time and memory go by the number of words, for several shapes of table and ways of grouping.
- The default alphabet and `min_letters`, `is_clean`, and the wording of the reports.

The reports are also compared with slow, plain models, on generated tables of up to six stages and eight rules in each, with every kind of condition, and letters of one to four bytes.
