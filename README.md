# stemmer
This Stet package reduces words to shared search stems, so that a search for "connections" finds "connected". You stem each word of your documents and each word of a query, and then compare the stems. It comes with rules for English, and it can take your own. It can also check its rules against your vocabulary, and say which rule parted words that belong together or joined words that don't.

The way that rules are applied is [proved](#whats-proved) for every table and word, and so is most of what the reports say. That the English rules and exceptions are the right ones is [only tested](#whats-only-tested).

## Getting started
Make a program, and add this package to it. The package needs no grants.
```sh
stet new search tool empty
cd search
stet add PATH/TO/THIS/FOLDER text/stemmer
```
Put this in src/main.stet, and run it with `stet run`. The other examples here run in the same way, and each is followed by what it prints.
```stet
import text/stemmer { Stemmer }

fn main() {
  english = Stemmer(stemmer.english(), protected: ["news"])
  for word in ["connections", "connected", "news"] { Console.print(english.stem(word).stem) }

  stemmed = english.stem("connections")
  for step in stemmed.trace { Console.print("{step}") }
  Console.print(stemmer.replay("connections", stemmed.trace))
}
```
```text
connect
connect
news
plural: drop -s
last suffix: drop -ion
connect
```
The first two words get one stem, and "news" comes back untouched because it's protected. A stem is a search key, and needn't be a word ("ponies" gives "poni"). Each stem comes with a trace of the steps that led to it, and replaying that trace on the word gives the stem again.

Give the stemmer one word at a time, in lower case unless you ask it to [ignore case](#ignoring-case). Make a `Stemmer` once and keep it, since making one indexes the rules. demo/main.stet is a longer tour, and [Limits](#limits-and-ways-out) lists the words that may surprise you.

| Call | What it does |
|-|-|
| `stemmer.english()` | Returns Porter's rules for English (1980, with his later changes), as a `RuleTable` that you can edit. Words of one or two letters are left alone. |
| `Stemmer(table, protected, ignore_case)` | Makes a stemmer. Only the table is required. |
| `.stem(word)` | Returns the `word`, its `stem` and its `trace`. |
| `stemmer.replay(word, trace)` | Applies a [trace](#traces) to a word, with no table. |
| `stemmer.english_exceptions()` | Returns over 200 English verb forms and plurals that the table misses, as a list of `Exception`s that you can edit. They're only used if you pass them in. |
| `Stemmer.with_exceptions(table, exceptions, protected, ignore_case)` | Makes a stemmer that also has [exceptions](#exceptions). |
| `.protects(word)` | Says whether that exact spelling is protected, even if case is ignored. |
| `.base_of(form)` | Returns the base that an exception gives that exact spelling, if any, whether or not it's protected. |
| `.exceptions()` | Returns the exceptions in their list's order, with no repeats. |
| `.audit(groups)` | [Reports](#reports) which groups were split or wrongly merged, and by which rules. |
| `.merges(words)` | Reports which of the words each rule merges. |

## Exceptions
No suffix rule takes "ran" to "run" without also catching "veteran". An `Exception` is a pair of a form, such as "ran", and its base, such as "run". The form gets exactly the stem that its base gets.
```stet
import text/stemmer { Exception, Stemmer }

fn main() {
  var pairs = stemmer.english_exceptions()
  pairs.push(Exception { form: "people", base: "person" })
  english = Stemmer.with_exceptions(stemmer.english(), pairs)
  for word in ["ran", "mice", "people"] { Console.print("{english.stem(word)}") }
}
```
```text
ran -> run (exception: ran to run)
mice -> mous (exception: mice to mouse; final e: drop -e)
people -> person (exception: people to person)
```
The English list has the common irregular verbs and plurals, and some regular forms that the table misses, such as "tried", "skies" and "added". Each plural in -men or -children also has a pair with an -s added, since people type "womens" for "women's". With the English table, each pair changes its form's stem.

**The list covers common words, and you add any others that you need.** For example, "stuffed", "stuffing", "freed" and "dwarves" still miss their bases, and the list parts "criterias" from "criteria". Each form needs a pair of its own, so adding "stuffed" doesn't mend "stuffing".

A form is matched exactly, against the whole word as given (or as lowered, if case is ignored), at any length. It gets its base's stem even if the base is protected or too short, but a protected form stays untouched.

A repeated pair counts once. If a pair is at fault, `with_exceptions` fails with `BadException`, whatever is protected. The failure has the first such `pair`, its `position` from 0, and the first `reason` that applies:

| Reason | The pair is at fault because |
|-|-|
| `:empty` | Its form or its base is empty. |
| `:different_base` | An earlier pair gives its form a different base. To change a base, take the old pair out first. |
| `:base_is_a_form` | Its base is the form of any pair, itself included. Use that pair's base. |
| `:not_lower_case` | The stemmer is to ignore case, and its form or its base isn't in lower case. |

## Ignoring case
Words from running text come with capitals. With `ignore_case: true`, a word gets the stem that its lower-case spelling gets. It's off by default.
```stet
import text/stemmer { Stemmer }

fn main() {
  english = Stemmer(stemmer.english(), protected: ["news", "AIDS"], ignore_case: true)
  for word in ["CATS", "News", "AIDS", "Aids"] { Console.print("{english.stem(word)}") }

  pairs = stemmer.english_exceptions()
  with_pairs = Stemmer.with_exceptions(stemmer.english(), pairs, ignore_case: true)
  Console.print("{with_pairs.stem("Ran")}")
}
```
```text
CATS -> cat (lower case: CATS to cats; plural: drop -s)
News -> news (lower case: News to news)
AIDS -> AIDS
Aids -> aid (lower case: Aids to aids; plural: drop -s)
Ran -> run (lower case: Ran to ran; exception: ran to run)
```
The table is used as it's written, so write its suffixes in lower case. Exceptions have to be in lower case too. Results and reports show each word as you gave it, so "Cat" and "cat" are two words.

## Your own rules
A table is a list of stages, and each stage is a list of rules that replace a suffix. You can write a table from scratch, as here, or edit the one that `stemmer.english()` returns.
```stet
import text/stemmer { Rule, RuleTable, Stage, Stemmer }

fn main() {
  plural = Stage {
    name: "plural",
    rules: [
      Rule { suffix: "ies", replacement: "y", condition: :letters_at_least(2) },
      Rule { suffix: "ss", replacement: "ss" },  // This keeps "glass" from the next rule.
      Rule { suffix: "s", condition: :has_vowel },
    ],
  }

  plurals = Stemmer(RuleTable { stages: [plural] })
  Console.print("{plurals.stem("ponies")}")
}
```
```text
ponies -> pony (plural: -ies to -y)
```
Stages run once each, in order. In a stage, only the rules with the longest matching suffix are tried, and the first whose condition holds fires. If none does, the stage leaves the word alone, and **doesn't try a shorter suffix**. A rule never fires if it would leave nothing.

A condition is about the letters that remain before the suffix.

| Condition | Holds if |
|-|-|
| `:always` | Always. It's the default. |
| `:has_vowel` | They include a vowel. |
| `:measure_at_least(n)`, `:measure_at_most(n)` | A consonant follows a vowel that many times: 0 in "tree", 1 in "trouble", 2 in "private". |
| `:letters_at_least(n)` | There are that many. |
| `:ends_in_sounds([:consonant, :vowel])` | They end in that pattern. |
| `:ends_in_one_of("st")` | The last is one of those. |
| `:ends_in_double_consonant` | They end in the same consonant twice. |
| `:all_of([…])`, `:any_of([…])`, `:none_of([…])` | All, any or none of those conditions hold. |

A letter is a Unicode character. A table's `alphabet` says which are vowels, as in `Alphabet { vowels: "aeiouáéíóú", semivowels: "" }`, and the rest are consonants. By default the vowels are a, e, i, o and u, and y is a semivowel, which is a vowel only after a consonant. A table's `min_letters` leaves shorter words alone.

## Reports
### Auditing your vocabulary
Give `audit` groups of words that belong together. A group is **split** if its words get more than one stem. Two words are **wrongly merged** if they get one stem, but no group has both. A word may be in several groups.
```stet
import text/stemmer { Stemmer }

fn main() {
  english = Stemmer(stemmer.english())
  audit = english.audit([["gas", "gases"], ["organ", "organs"], ["organize"]])
  if not audit.is_clean() { Console.print("{audit}") }
}
```
```text
Group 0 was split:
  gas -> ga (plural: drop -s)
  gases -> gase (plural: drop -s)
  gas would stem to gas, but a rule fired (plural: drop -s)
  gases would stem to gas, but a rule refused it (final e: drop -e)
Groups 1, 2 were wrongly merged as organ:
  organ, organs -> organ
  organize -> organ (last suffix: drop -ize)
```
A split has one **part** for each stem, with its words and the rules that led there. Then come its **causes**, which are the decisions that kept the parts apart. A wrong merge shows the words, and the rule that brought them together.

To mend a split, add an exception whose form is the stray word, and whose base is a word of the part that it should join. Here, give "gases" the base "gas". To end a wrong merge, you can protect the word that a rule changed, such as "organize". Then audit again, since either change can cause another split or wrong merge.

### Seeing what each rule merges
A rule **merges** two words if it changes one of them in the stage where they come together for good. `merges` takes a plain list of words, and has an entry for each such rule.
```stet
import text/stemmer { Stemmer }

fn main() {
  english = Stemmer(stemmer.english())
  for entry in english.merges(["connect", "connected", "hopping"]) { Console.print("{entry}") }
}
```
```text
participle: drop -ed
  connect = connect + connected
```

### Reading a cause
A cause names one decision about one word. Reversing it would give that word a stem that a word of another part has now, or would get by a cause of its own. So two causes that lead to the same stem are both listed, as for "gas" and "gases" above. A split such as "run" and "ran" has no cause, and says "No single rule is to blame."

| The report says | Its `decision` | To reverse it |
|-|-|-|
| a rule fired | `:fired` | Negate the rule's condition. |
| a rule refused it | `:refused` | Negate the rule's condition. |
| a rule was in the way | `:in_the_way` | Take the rule out of the table. |
| an exception applied | `:exception_applied` | Take the pair out of the list. |
| it's protected | `:protected` | Unprotect the word. |
| it's too short | `:too_short` | Reduce `min_letters` to the word's length. |
| it's protected and too short | `:protected_and_too_short` | Do both, since neither is enough alone. |
| its base is protected, too short, or both | `:base_protected`, `:base_too_short`, `:base_protected_and_too_short` | Do the same for the form's base. |

**A cause explains a split, and acting on it may not mend it,** since changing the table moves other words too. With both conditions above negated, "gas" gives "gas", but "gases" gives "gases". The only cause for "virus" and "viruses" goes the same way. An exception mends a split without moving other words.

A rule is **in the way** if its suffix kept a shorter one from being tried, whether it fired, was refused or changes nothing. With the plural table above, "movie" and "movies" give `movies would stem to movie, but a rule was in the way (plural: -ies to -y)`. If the rule is already a cause for that word and stem, as one that fired or refused, it isn't listed again.

### Exceptions and lowering in a report
The exceptions act like a stage before the table's first, and lowering acts like a stage before that. A report names their steps wherever it would name a rule. Lowerings come first, by the code points of their words, then exceptions in their list's order, and then rules in the table's.

What the rules did to a base are causes for its form. Lowering is never a cause, and a lowered word has its lower-case spelling's causes. So `News would stem to new, but it's protected` is about protecting "news".

A protected word that would otherwise be lowered, or be replaced by its base, is just `:protected`, however short it is. Its cause has the stem that its lower-case spelling or its base gets.

### Reports as data
Both reports are also plain data, whose fields are described in audit.stet, splits.stet, wrong_merges.stet and merges.stet. Groups, stages and rules are numbered from 0. A word that's repeated in a list or a group counts once.

A `Merge` has a branch for each form that its words came from. `Merge.rules()` returns the rules that brought those branches together, so `wrong.merge.rules()` says what to blame for a wrong merge. In the result of `merges`, a merge that's listed under several rules is shared, as a `Frozen<Merge>`, so write `merge.value` to compare it with a `Merge`.

## Limits and ways out
- **Possessives aren't dropped.** "dog's" gives "dog'", and so doesn't find "dog". Take off the possessive before you stem the word.
- **Nothing but case is ever normalized.** Suffixes, forms and protected words are matched exactly, so "café" with a combining accent is another word than "café" without one. Normalize your text first if it may have both.
- **Lowering is Unicode's default one,** for no particular language. So "ΟΔΟΣ" gives "οδος", and "MASS" and "Maß" stay apart. If you need other rules, lower the words yourself.
- **Protection covers only the word that you list.** With "general" protected, "generals" still passes through that form, and gives "gener". To keep the two together, add an exception that gives "generals" the base "general".
- **A protected word keeps its capitals, even when case is ignored.** With "AIDS" protected, a search for "aids" won't find it. To protect a word however it's written, list it in lower case.
- **The English exceptions leave out forms that are commonly another word too,** such as "left", "saw", "found", "thought", "leaves" and "lives". Add those if your documents only use them one way.
- **They take a plural that can be a verb too as the plural,** as with "analyses", "calves", "halves" and "shelves". So "shelves" finds "shelf", and not "shelve" or "shelved". Take its pair out if your documents mean the verb.
- **An abbreviation can be taken for a form when case is ignored.** With the English exceptions, "LED" gives "lead" while "LEDs" gives "led", so a search for "LED" finds "leads" and misses "LEDs". Likewise "SAT" gives "sit". If your documents mean the abbreviation, protect "led" in lower case, or take its pair out. Then "LED" and "LEDs" both give "led", and so does the verb "led".

## Speed
On one core, English takes about 0.4 s for a million words, and an audit of a million takes about 10 s and 1 GB. Exceptions are looked up by hash, so 100,000 of them add little to that. Ignoring case adds about a fifth to stemming and a half to an audit, if one word in five has capitals. Three things cost more:
- **A stage with thousands of rules.** A word is tried against each rule that ends in its last byte, so with 50,000 rules a million words can take a minute. If the rules are for whole words, make them exceptions.
- **Printing all of `merges`,** if many rules, exceptions or lowerings make one merge, since each shows all of its words. Print only the entries that you need.
- **Auditing thousands of words with one stem,** if they all share a group and each has others of its own. They're compared pair by pair, so twice as many take four times as long. With 64,000 forms of one base, all in one group and each in another of its own, that takes 20 to 27 s. It takes longer if each is in more groups, and took over 3 minutes with seven of its own. Leave out any group that's wholly inside another, since it adds no words that belong together.

## Traces
A trace has a step for lowering if that changed the word, then one for its exception if it's a form, and then one for each rule that fired. Each step has a `suffix` and a `replacement`. A rule's `stage` and `rule` are its position in the table, but the other two kinds of step aren't in the table.

| Step | How to tell it | `suffix` | `replacement` | `stage` | `rule` |
|-|-|-|-|-|-|
| Lowering | `step.is_lowering()` | The word | Its lower-case spelling | -2 | 0 |
| Exception | `step.is_exception()` | The form | Its base | -1 | 0 |

`replay` checks no conditions, so it can apply a trace to another word too. It fails with `TraceMismatch` at the first step that doesn't fit. That's one whose suffix isn't there, an exception or a lowering that isn't of the whole word, or one that would leave no letters, even if a later step would add some.

## Printed words
Results, steps, exceptions and reports print a word, form, base or stem in double quotes if it's empty, or has a comma, a double quote, Unicode white space, a control character or a byte-order mark. A refusal always quotes its pair. The data has no quotes.
```text
Group 0 was split:
  "cats, dogs" -> "cats, dog" (plural: drop -s)
  "cats " -> "cats "
  cats -> cat (plural: drop -s)
  No single rule is to blame.
```
Inside the quotes, `\"`, `\\`, `\n`, `\r` and `\t` stand for those five characters. Any other control character, any other white space but the plain space, and a byte-order mark are written by code point, as in `\u{a0}` and `\u{0}`.

Other words print as they are, so two can still look alike, as "café" does with and without a combining accent. A rule's stage name, suffix and replacement are never quoted. A `Merge`, a `Branch` or a `Part` that you print by itself is shown field by field, as Stet shows any record.

## What's proved
The compiler proves the statements below. They hold for every table, alphabet, list of exceptions and word, in any call that returns. Unless a rule says otherwise, it holds whether or not case is ignored. The claims compare the code with plain definitions, which are in model.stet, in trace_model.stet and at the ends of the other files. The claims about several calls together are in laws.stet.

**Stemming**
- A word is lowered if case is ignored, then replaced by its base if it's a form, and then goes through the stages unless it's too short. If the word, its lowered spelling or its base is protected, it stops there.
- At most one rule fires in each stage, and only the rules with the longest matching suffix are tried. The one that fires is the first of those whose condition holds and that leaves some letters. If there's none, no rule fires, even if one with a shorter suffix could.
- The trace lists exactly the rules that fired, after any lowering and exception.
- Each condition means what its row above says, whatever a letter's size in bytes.
- A protected word comes back untouched, with an empty trace. `protects` is true of just the words that you listed.
- A word that isn't empty never gets an empty stem, and no replay of any trace turns it into nothing.
- Replaying a word's trace on it succeeds, and gives exactly its stem. Any other replay fails just when a step doesn't fit, and names the first such step.

**Exceptions**
- A list is refused just when a pair is at fault, and the failure has the first such pair, its position and its first reason. Otherwise the stemmer has each of the pairs, and no others.
- A form that isn't protected gets exactly its base's stem. Its trace is its exception, and then its base's trace.
- An exception changes no stem or trace but those of its own form, and of words that are lowered to it.

**Ignoring case**
- With the option on, a word that isn't protected gets exactly its lower-case spelling's stem. If that spelling differs, the word's trace is its lowering, and then that spelling's trace.
- A word that's already in lower case gets the same stem and trace with the option on as with it off.
- With the option off, no word is lowered, and no pair is refused for its case.

**Splits**
- An audit reports a group as split exactly when two of its words get different stems. The split has one part for each stem, with just the words that get it.
- Every cause is true. It names a word of that group, and a stem that the word doesn't get now, but would after just this change:
  - If a rule fired or refused, negate its condition.
  - If a rule was in the way or an exception applied, take it out.
  - If the word or its base is protected, unprotect it. If it's too short, reduce `min_letters` to its length. If the cause says both, do both. For a lowered word, that means its lower-case spelling.
- Lowering is never a cause.
- If taking out one rule or one exception would join two words in different parts, the split names it as a cause for one of them.

**Merges**
- Any two words that share a stem but no group are in different branches of a wrong merge. Every word that's listed has such a partner there, and the merge's `groups` are just those words' groups.
- `merges` lists every two words that share a stem, under each rule of the merge that joins them, and lists no other words.
- In both reports, a merge's forms and stem are its words' own. Each branch names the rule, exception or lowering that changed its words in the stage where they came together for good, or none if that stage didn't change them.

**Printed words**
- The text that's written for a word can be read back as just that word, so different words never get the same text. It has no line break of any kind, and if it isn't in quotes, no space or comma. That each printout uses that text is only tested.

No index is out of range and no lookup fails, except that two things are only checked as they run, and panic if they're false. One is that an exception that a report names is in the list. The other is that a word has the rule's suffix, if you call `Rule.apply` yourself. A call can also run out of memory, or of stack if conditions are nested many thousands deep.

## What's only tested
Tests check the rest, on examples and on generated inputs.
- **That the English table is Porter's.** The tests compare 458 words with SQLite's Porter stemmer, and check 27 traces. Another test makes over 500 small slips in the table, to each rule and each part of a condition, and one of those words has to notice each. SQLite differs on the whole words "ies", "sses" and "eed", where the table follows Porter.
- **The English exceptions:** that the list is accepted, that each pair changes its form's stem, that it merges no two of its bases, and that "womens" and its like find their plurals. Other tests spell the regular forms of its bases and of some 60 sample words, and expect each to find its word, but for a few known misses such as "stuffed" and "freed". Which forms are commonly another word is a matter of judgment.
- **That the lower-case spelling is Unicode's.** The proofs take it to be whatever Stet's `unicode.lower` gives.
- **Which of the true causes a split lists,** beyond those above: that it has each decision whose reversal would give its word a stem that another part has or could get, and no others, that a lowered word has all of its spelling's, and that a rule is only "in the way" if it hid a shorter one.
- **The rules that a part lists,** the order of the reports' entries, that a repeated word counts once, and what `.exceptions()` and `Merge.rules()` return.
- That the reports' time and memory go by the number of words, for several shapes of table and ways of grouping, with 100,000 exceptions, and with 32,768 spellings of one word.
- **That every printout quotes its words.** Generated words with awkward characters are read back from results, steps, exceptions, refusals and reports. Which characters are quoted, and how each is written, is checked for all of Unicode.
- The default alphabet and `min_letters`, that case matters by default, `is_clean`, and the wording of the reports.

The reports are also compared with slow, plain models, on generated tables of up to six stages and eight rules in each, with every kind of condition, up to ten exceptions, and letters of one to four bytes, with case ignored and not.
