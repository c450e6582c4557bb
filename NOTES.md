# Notes

## Open questions
- Should the English exceptions have more regular forms? These still miss their bases, as "added"
  and "shelves" do without the list: "stuffed", "erred", "purred", "ebbed", "egged" and their -ing
  forms, "freed", "vies", "vied", "vying", "dwarves", "sheaves" and "wharves". The list also parts
  "criterias" from "criteria", and likewise any other form with an -s added, but for the plurals in
  -men and -children. The ticket lets no stem change but those of the forms that it names, so these
  are left out.

## Rules that must always hold
All of these hold with exceptions too. The exceptions act like a stage before the first one, and a
report names one wherever it would name a rule. They also hold when case is ignored. Lowering then
acts like a stage before the exceptions, and a word that's lowered to a form counts as that form.

1. At most one rule fires in each stage, and no rule of that stage has a longer suffix that matches.
   So when the longest matching suffix is refused, no shorter one fires.
2. A rule fires only if its condition holds of the letters that remain.
3. A protected word comes back untouched, even one with capitals when case is ignored. Listing it in
   lower case then protects every spelling.
4. No word is reduced to nothing, by stemming it or by replaying any trace on it.
5. Replaying a word's own trace on it always succeeds, and gives exactly the reported stem.
6. A group is reported as split exactly when its words get different stems.
7. Words that share a stem but no group are always reported as wrongly merged, with the rule that
   brought them together, and no others are.
8. If taking one rule out of the table would give two words in different parts of a split the same
   stem, that split names that rule as a cause. Taking out an exception counts as taking out a rule.
9. Every cause is true, with no exception: making just the change that it names gives that word that
   stem. To reverse a rule that fired or refused is to negate its condition. To reverse an exception
   is to take its pair out of the list, with any repeats.
10. A form that isn't protected always gets exactly its base's stem.
11. An exception changes no stem or trace but its own form's. So its step doesn't say where it is in
    the list, which adding or removing another pair would change.
12. When case is ignored, a word that isn't itself protected gets the stem of its lower-case
    spelling. If that differs from the word, its trace is one step for lowering, and then that
    spelling's trace.
13. A word that's already in lower case gets the same stem and trace whether or not case is ignored.
14. Lowering is never a cause of a split. A lowered word has its lower-case spelling's causes, so
    "it's protected" and "it's too short" are said of that spelling.
15. Unless the caller asks to ignore case, nothing is lowered or refused for its case, and the option
    costs no time. Nothing but case is ever normalized.
16. Different words never print as the same text, and no word puts a line break into a report.

## Other rules
- Before -ed or -ing, the English table doesn't undouble "yy", capitals, accented letters or digits,
  as Porter's own code can.
- The English table counts capital vowels as vowels, so "Agreed" gives "Agre". Its suffixes are in
  lower case, so "CONNECTIONS" is left alone unless case is ignored. Accented letters, digits and
  apostrophes are consonants.
- "womens" and its like are pairs of their own in the English exceptions, so protecting "women" or
  taking its pair out doesn't change the stem of "womens".
- The empty word is its own stem. Only a table with `min_letters: 0` can add to it.
- A suffix may be the whole word, as in "went" to "go". It may also be empty, and then matches when
  no other does.
- A rule that changes nothing, such as -ss to -ss, is in the trace, but isn't listed as a rule that
  merged words or led to a stem.
- A control character is one in Unicode's category Cc. So a word isn't quoted for a zero-width space
  or a mark that changes the direction of text, and nor for a backslash alone.
- A word that's repeated in a list or a group counts once.
- A split's causes are in the order of its group's words, and then of the table, with a word's
  exception first. A rule that's a cause twice for one word, with different stems, is listed as
  fired or refused first.
- Where a report has rules in the table's order, exceptions come first, in their list's order. A
  repeated pair has the place of its first copy, but every copy counts in a refusal's position.
- In a replay, an exception's step fits only if its form is all that the steps before it left. So
  does a lowering step, with its word. A word's own trace has those before any rule, but a trace
  that's put together by hand needn't.
- When case is ignored, a protected word with capitals is just "protected" as a cause, however short
  it is, with the stem that its lower-case spelling gets.
- A pair's first three faults go by its exact spelling even when case is ignored, so ran/run, Ran/go
  is refused for its capital, and not for a different base.
