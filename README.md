# stemmer
A Stet package that reduces words to shared search stems, so that a search for "connections" finds "connected". It comes with English rules and a list of irregular words, or takes your own. Each stem has a trace, and two reports show what the rules do to your vocabulary.

Add it to your program with `stet add PATH/TO/THIS/FOLDER text/stemmer`. It needs no grants.

```stet
import text/stemmer { Stemmer }

fn main() {
  english = Stemmer(stemmer.english(), protected: ["news"])

  stemmed = english.stem("connections")
  Console.print(stemmed.stem)                                  // connect
  for step in stemmed.trace { Console.print("{step}") }        // plural: drop -s
                                                               // last suffix: drop -ion
  Console.print(stemmer.replay("connections", stemmed.trace))  // connect
  Console.print(english.stem("news").stem)                     // news
}
```

Give it one word at a time, in lower case unless you ask it to [ignore case](#ignoring-case). Suffixes and protected words are matched exactly, and nothing else is folded or normalized. A stem is a search key, and needn't be a word ("ponies" gives "poni"). The English table is Porter's, and doesn't drop possessives, so "dog's" doesn't get the stem of "dog" (it gives "dog'"). To find one by the other, take off the possessive first. Make a `Stemmer` once and keep it, since making one indexes the rules. demo/main.stet is a longer tour.

| Call | What it does |
|-|-|
| `stemmer.english()` | Returns Porter's rules for English (1980, with his later changes), as a `RuleTable` that you can edit. Words of one or two letters are left alone. |
| `Stemmer(table, protected, ignore_case)` | Makes a stemmer. Protecting "news" doesn't protect other words that pass through that form. |
| `stemmer.english_exceptions()` | Returns over 200 English irregular verb forms and plurals, as a list of `Exception`s that you can edit. They're only used if you pass them in. |
| `Stemmer.with_exceptions(table, exceptions, protected, ignore_case)` | Makes a stemmer that also has exceptions. It fails with `BadException` if a pair is at fault. `.exceptions()` and `.base_of(form)` read them back. |
| `.stem(word)` | Returns the `word`, its `stem` and its `trace`. |
| `stemmer.replay(word, trace)` | Applies a trace, with no table. It checks no conditions. It fails with `TraceMismatch` at the first step that doesn't fit: one whose suffix isn't there, an exception or a lowering that isn't of the whole word, or one that would leave no letters, even if a later step would add some. |
| `.merges(words)` | Says which of the words each rule merges. |
| `.audit(groups)` | Says which groups were split or wrongly merged, and by which rules. |

## Your own rules
```stet
import text/stemmer { Rule, RuleTable, Stage, Stemmer }

fn main() {
  plural = Stage {
    name: "plural",
    rules: [
      Rule { suffix: "ies", replacement: "y", condition: :letters_at_least(2) },
      Rule { suffix: "ss", replacement: "ss" },  // This keeps "glass" from the next rule.
      Rule { suffix: "s", condition: :has_vowel },
    ],
  }

  plurals = Stemmer(RuleTable { stages: [plural] })
  Console.print("{plurals.stem("ponies")}")  // ponies -> pony (plural: -ies to -y)
}
```
Stages run once each, in order. In a stage, only the rules with the longest matching suffix are tried, and the first whose condition holds fires. If none does, the stage leaves the word alone, and **doesn't try a shorter suffix**. A rule never fires if it would leave nothing.

A condition is about the letters that remain before the suffix.

| Condition | Holds if |
|-|-|
| `:always` | Always. It's the default. |
| `:has_vowel` | They include a vowel. |
| `:measure_at_least(n)`, `:measure_at_most(n)` | A consonant follows a vowel that many times: 0 in "tree", 1 in "trouble", 2 in "private". |
| `:letters_at_least(n)` | There are that many. |
| `:ends_in_sounds([:consonant, :vowel])` | They end in that pattern. |
| `:ends_in_one_of("st")` | The last is one of those. |
| `:ends_in_double_consonant` | They end in the same consonant twice. |
| `:all_of([…])`, `:any_of([…])`, `:none_of([…])` | All, any or none of those conditions hold. |

A letter is a Unicode character. A table's `alphabet` says which are vowels, as in `Alphabet { vowels: "aeiouáéíóú", semivowels: "" }`, and the rest are consonants. By default the vowels are a, e, i, o and u, and y is a semivowel, which is a vowel only after a consonant. A table's `min_letters` leaves shorter words alone.

## Exceptions
No suffix rule takes "ran" to "run" without also catching "veteran". An `Exception` is a form and its base, and the form gets exactly the stem that its base gets, even if the base is protected or too short. A form is matched exactly, against the whole word as given (or as lowered, if case is ignored), at any length. A protected form stays untouched.

The English list has the common irregular verbs and plurals, and some regular forms that the table misses, such as "tried", "skies" and "added". Each plural in -men or -children also has a pair with an -s added, since people type "womens" for "women's". With the English table, each pair changes its form's stem. **It leaves out forms that are commonly another word too,** such as "left", "saw", "found", "thought", "leaves" and "lives". Add those if your documents only use them one way.

**The list covers common words, and you add any others that you need.** For example, "stuffed", "stuffing", "freed" and "dwarves" still miss their bases, and the list parts "criterias" from "criteria". Each form needs a pair of its own, so adding "stuffed" doesn't mend "stuffing".

A few of its plurals can be verbs too, such as "analyses", "calves", "halves" and "shelves". **The list takes such a form as the plural, which parts it from the verb,** so "shelves" finds "shelf", and not "shelve" or "shelved". Take its pair out if your documents mean the verb.

To mend a split that an audit found, add a pair whose form is the stray word, and whose base is a word of the part that it should join. Then audit again, since an exception can also cause a split or a wrong merge.
```stet
import text/stemmer { Exception, Stemmer }

fn main() {
  groups: List<List<Text>> = [["run", "ran"], ["person", "persons", "people"]]
  var pairs = stemmer.english_exceptions()
  Console.print("{Stemmer.with_exceptions(stemmer.english(), pairs).audit(groups)}")

  pairs.push(Exception { form: "people", base: "person" })
  mended = Stemmer.with_exceptions(stemmer.english(), pairs)
  Console.print("{mended.stem("people")}")
  Console.print("{mended.audit(groups)}")
}
```
```text
Group 1 was split:
  person, persons -> person (plural: drop -s)
  people -> peopl (final e: drop -e)
  No single rule is to blame.
people -> person (exception: people to person)
No group was split or wrongly merged.
```
A form's trace is one step for its exception, and then its base's trace. `step.is_exception()` tells that step from a rule's. Its `suffix` is the form, its `replacement` is the base, its `stage` is -1 and its `rule` is 0, so don't look it up in the table.

A repeated pair counts once. A list is refused if a pair is at fault, whatever is protected. `BadException` has the first such `pair`, its `position` from 0, and the first `reason` that applies:

| Reason | The pair is at fault because |
|-|-|
| `:empty` | Its form or its base is empty. |
| `:different_base` | An earlier pair gives its form a different base. To change a base, take the old pair out first. |
| `:base_is_a_form` | Its base is the form of any pair, itself included. Use that pair's base. |
| `:not_lower_case` | The stemmer is to ignore case, and its form or its base isn't in lower case. |

## Ignoring case
Words from running text come with capitals. With `ignore_case: true`, a word gets the stem that its lower-case spelling gets. It's off by default.
```stet
import text/stemmer { Stemmer }

fn main() {
  english = Stemmer(stemmer.english(), protected: ["news", "AIDS"], ignore_case: true)
  for word in ["CATS", "News", "AIDS", "Aids"] { Console.print("{english.stem(word)}") }

  pairs = stemmer.english_exceptions()
  irregular = Stemmer.with_exceptions(stemmer.english(), pairs, ignore_case: true)
  Console.print("{irregular.stem("Ran")}")
}
```
```text
CATS -> cat (lower case: CATS to cats; plural: drop -s)
News -> news (lower case: News to news)
AIDS -> AIDS
Aids -> aid (lower case: Aids to aids; plural: drop -s)
Ran -> run (lower case: Ran to ran; exception: ran to run)
```
The spelling is Unicode's default one, for no particular language, so "ΟΔΟΣ" gives "οδος", and "MASS" and "Maß" stay apart. The table is used as it's written, so write its suffixes in lower case. Exceptions have to be in lower case.

**A protected word still comes back untouched, capitals and all,** so a search for "aids" won't find "AIDS" above. To protect a word however it's written, list it in lower case, like "news".

**An abbreviation can be taken for a form.** With the English exceptions, "LED" gives "lead" while "LEDs" gives "led", so a search for "LED" finds "leads" and misses "LEDs". Likewise "SAT" gives "sit". The word alone can't settle this. If your documents mean the abbreviation, protect "led" in lower case, or take its pair out. Then "LED" and "LEDs" both give "led", and so does the verb "led".

If lowering changes a word, its trace is one step for that, and then its lower-case spelling's trace. `step.is_lowering()` tells that step from others. Its `suffix` is the word, its `replacement` is the spelling, its `stage` is -2 and its `rule` is 0. Results and reports show each word as you gave it, so "Cat" and "cat" are two words.

## Reports
```stet
import text/stemmer { Stemmer }

fn main() {
  english = Stemmer(stemmer.english())
  for entry in english.merges(["connect", "connected", "hopping"]) { Console.print("{entry}") }

  audit = english.audit([["gas", "gases"], ["organ", "organs"], ["organize"]])
  if not audit.is_clean() { Console.print("{audit}") }
}
```
```text
participle: drop -ed
  connect = connect + connected
Group 0 was split:
  gas -> ga (plural: drop -s)
  gases -> gase (plural: drop -s)
  gas would stem to gas, but a rule fired (plural: drop -s)
  gases would stem to gas, but a rule refused it (final e: drop -e)
Groups 1, 2 were wrongly merged as organ:
  organ, organs -> organ
  organize -> organ (last suffix: drop -ize)
```
Both reports are also plain data, whose fields are described in merges.stet, audit.stet and splits.stet. Groups, stages and rules are numbered from 0. A word that's repeated in a list or a group counts once. A merge that's listed under several rules is shared, as a `Frozen<Merge>`, so write `merge.value` to compare it with a `Merge`.

- A rule **merges** two words if it changes one of them in the stage where they come together for good.
- A merge is **wrong** if no group has both words. A word may be in several groups.
- A group is **split** if its words get more than one stem. Each stem is listed with the rules that led to it. The `causes` are the decisions that kept words apart: a rule that fired, refused or was in the way, or a word that was protected or too short. Reversing one would give its word a stem that a word of another part has now, or would get by a cause of its own. Two causes that lead to the same stem are both listed, as for "gas" and "gases" above. "run" and "ran" have no cause.
- **A cause is true of its own word, and acting on it may not mend the split,** since changing the table moves other words too. With both conditions above negated, "gas" gives "gas", but "gases" gives "gases". The only cause for "virus" and "viruses" goes the same way. An [exception](#exceptions) mends a split without moving other words, so give "gases" the base "gas", and "viruses" the base "virus".
- A rule is **in the way** (`:in_the_way`) if its suffix kept a shorter one from being tried, whether it fired, was refused or changes nothing. To reverse that is to take the rule out of the table. With the plural table above, "movie" and "movies" give `movies would stem to movie, but a rule was in the way (plural: -ies to -y)`. If the rule is already a cause for that word and stem, as one that fired or refused, it isn't listed again.
- A word that's left alone is `:protected` if unprotecting it is enough, and `:too_short` if lowering `min_letters` is enough. If it takes both, that's one cause, `:protected_and_too_short`, as in `ay would stem to ai, but it's protected and too short`.
- The **exceptions** act like a stage before the first, and a report names one wherever it would name a rule. They come before the rules, in their list's order. As a cause, an exception is `:exception_applied`, as in `found would stem to found, but an exception applied (found to find)`, and to reverse it is to take that pair out. What the rules did to a base are causes for its form, and a base that's left alone is `:base_protected`, `:base_too_short` or `:base_protected_and_too_short`. A protected form is just `:protected`, with the stem that its exception would give it.
- **Lowering** acts like a stage before the exceptions, and a report names its steps wherever it would name a rule. They come first, by the code points of their words. It's never a cause. A lowered word has its lower-case spelling's causes, so `News would stem to new, but it's protected` is about protecting "news". A protected word with capitals is just `:protected`, however short it is, with the stem that its lower-case spelling gets.

On one core, English takes about 0.4 s for a million words, and an audit of a million takes about 10 s and 1 GB. Exceptions are looked up by hash, so 100,000 of them add little to that. Ignoring case adds about a fifth to stemming and a half to an audit, if one word in five has capitals. Three things cost more:
- **A stage with thousands of rules.** A word is tried against each rule that ends in its last byte, so with 50,000 rules a million words can take a minute.
- **Printing all of `merges`,** if many rules, exceptions or lowerings make one merge, since each shows all of its words.
- **Auditing thousands of words with one stem,** if they all share a group and each has others of its own. They're compared pair by pair, which takes about 8 s for 64,000.

## Printed words
Results, steps, exceptions and reports print a word, form, base or stem in double quotes if it's empty, or has a comma, a double quote, Unicode white space, a control character or a byte-order mark. A refusal always quotes its pair. The data has no quotes.
```text
Group 0 was split:
  "cats, dogs" -> "cats, dog" (plural: drop -s)
  "cats " -> "cats "
  cats -> cat (plural: drop -s)
  No single rule is to blame.
```
Inside the quotes, `\"`, `\\`, `\n`, `\r` and `\t` stand for those five characters. Any other control character, any other white space but the plain space, and a byte-order mark are written by code point, as in `\u{a0}` and `\u{0}`.

Other words print as they are, so two can still look alike, as "café" does with and without a combining accent. A rule's stage name, suffix and replacement are never quoted. A `Merge`, a `Branch` or a `Part` that you print by itself is shown field by field, as Stet shows any record.

## What's proved
These hold for every table, alphabet, list of exceptions and word, in any call that returns. Unless a rule says otherwise, it holds whether or not case is ignored. The claims compare the code with plain definitions, which are in model.stet and at the ends of the other files.

**Stemming**
- A word is lowered if case is ignored, then replaced by its base if it's a form, and then goes through the stages unless it's too short. If the word, its lowered spelling or its base is protected, it stops there.
- At most one rule fires in each stage, and only the rules with the longest matching suffix are tried. The one that fires is the first of those whose condition holds and that leaves some letters. If there's none, no rule fires, even if one with a shorter suffix could.
- The trace lists exactly the rules that fired, after any lowering and exception.
- Each condition means what its row above says, whatever a letter's size in bytes.
- A protected word comes back untouched, with an empty trace.
- A word that isn't empty never gets an empty stem, and no replay of any trace turns it into nothing.
- Replaying a word's trace on it succeeds, and gives exactly its stem. Any other replay fails just when a step doesn't fit, and names the first such step.

**Exceptions**
- A list is refused just when a pair is at fault, and the failure has the first such pair, its position and its first reason. Otherwise the stemmer has each of the pairs, and no others.
- A form that isn't protected gets exactly its base's stem. Its trace is its exception, and then its base's trace.
- An exception changes no stem or trace but those of its own form, and of words that are lowered to it.

**Ignoring case**
- With the option on, a word that isn't protected gets exactly its lower-case spelling's stem. If that spelling differs, the word's trace is its lowering, and then that spelling's trace.
- A word that's already in lower case gets the same stem and trace with the option on as with it off.
- With the option off, no word is lowered, and no pair is refused for its case.

**Splits**
- An audit reports a group as split exactly when two of its words get different stems. The split has one part for each stem, with just the words that get it.
- Every cause is true. It names a word of that group, and a stem that the word doesn't get now, but would after just this change:
  - If a rule fired or refused, negate its condition.
  - If a rule was in the way or an exception applied, take it out.
  - If the word or its base is protected, unprotect it. If it's too short, reduce `min_letters` to its length. If the cause says both, do both. For a lowered word, that means its lower-case spelling.
- Lowering is never a cause.
- If taking out one rule or one exception would join two words in different parts, the split names it as a cause for one of them.

**Merges**
- Any two words that share a stem but no group are in different branches of a wrong merge. Every word that's listed has such a partner there, and the merge's `groups` are just those words' groups.
- `merges` lists every two words that share a stem, under each rule of the merge that joins them, and lists no other words.
- In both reports, a merge's forms and stem are its words' own. Each branch names the rule, exception or lowering that changed its words in the stage where they came together for good, or none if that stage didn't change them.

**Printed words**
- The text that's written for a word can be read back as just that word, so different words never get the same text. It has no line break of any kind, and if it isn't in quotes, no space or comma. That each printout uses that text is only tested.

No index is out of range and no lookup fails, except that two things are only checked as they run, and panic if they're false. One is that an exception that a report names is in the list. The other is that a word has the rule's suffix, if you call `Rule.apply` yourself. A call can also run out of memory, or of stack if conditions are nested many thousands deep.

## What's only tested
- **That the English table is Porter's.** The tests compare 458 words with SQLite's Porter stemmer, and check 27 traces. Another test makes over 500 small slips in the table, to each rule and each part of a condition, and one of those words has to notice each. SQLite differs on the whole words "ies", "sses" and "eed", where the table follows Porter.
- **The English exceptions:** that the list is accepted, that each pair changes its form's stem, that it merges no two of its bases, and that "womens" and its like find their plurals. Other tests spell the regular forms of its bases and of some 60 sample words, and expect each to find its word, but for a few known misses such as "stuffed" and "freed". Which forms are commonly another word is a matter of judgment.
- **That the lower-case spelling is Unicode's.** The proofs take it to be whatever Stet's `unicode.lower` gives.
- **Which of the true causes a split lists,** beyond those above: that it has each decision whose reversal would give its word a stem that another part has or could get, and no others, that a lowered word has all of its spelling's, and that a rule is only "in the way" if it hid a shorter one.
- **The rules that a part lists,** the order of the reports' entries, that a repeated word counts once, and what `.exceptions()` returns.
- That the reports' time and memory go by the number of words, for several shapes of table and ways of grouping, with 100,000 exceptions, and with 32,768 spellings of one word.
- **That every printout quotes its words.** Generated words with awkward characters are read back from results, steps, exceptions, refusals and reports. Which characters are quoted, and how each is written, is checked for all of Unicode.
- The default alphabet and `min_letters`, that case matters by default, `is_clean`, and the wording of the reports.

The reports are also compared with slow, plain models, on generated tables of up to six stages and eight rules in each, with every kind of condition, up to ten exceptions, and letters of one to four bytes, with case ignored and not.
