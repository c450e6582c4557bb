# Notes

## Rules that must always hold
In these rules, the exceptions count as a stage before a table's first, and each of them as a rule. So does lowering, which comes before the exceptions.

1. At most one rule fires in each stage. No rule of that stage has a longer suffix that matches, and its condition holds of the letters that remain. So when the longest matching suffix is refused, no shorter one fires.
2. A protected word comes back untouched, even a form, or a word with capitals when case is ignored.
3. No word is reduced to nothing, by stemming it or by replaying any trace on it.
4. Replaying a word's own trace on it always succeeds, and gives exactly the reported stem.
5. A form that isn't protected gets exactly its base's stem, and its exception changes no other word's stem or trace. So an exception's step doesn't say where it is in the list, which adding or removing another pair would change.
6. When case is ignored, a word that isn't itself protected is lowered, in one step if that changes it. From there it has the stem, trace and causes that its lower-case spelling has whether or not case is ignored. So a word that's lowered to a form counts as that form, and protecting a word in lower case protects every spelling.
7. Nothing but case is ever normalized. Unless the caller asks to ignore case, nothing is lowered or refused for its case, and no time is spent on it.
8. A group is reported as split exactly when its words get different stems.
9. Words that share a stem but no group are always reported as wrongly merged, with the rule that brought them together, and no others are.
10. If taking out one rule or exception would give two words in different parts of a split the same stem, that split names it as a cause. Lowering is never a cause.
11. Every cause is true: making just the change that it names gives that word that stem. To reverse a rule that fired or refused is to negate its condition. To reverse an exception is to take its pair out of the list, with any repeats.
12. Different words never print as the same text, and no word puts a line break into a report.

## Other rules
- Before -ed or -ing, the English table doesn't undouble "yy", capitals, accented letters or digits, as Porter's own code can.
- The English table counts capital vowels as vowels, so "Agreed" gives "Agre", but its suffixes are in lower case. Accented letters, digits and apostrophes are consonants.
- Protecting "women", or taking its pair out of the English exceptions, doesn't change the stem of "womens". So it is with the other plurals in -men or -children.
- The empty word is its own stem. Only a table with `min_letters: 0` can add to it.
- A suffix may be the whole word, as in "went" to "go". It may also be empty, and then matches when no other does.
- A rule that changes nothing, such as -ss to -ss, is in the trace, but isn't listed as a rule that merged words or led to a stem.
- A trace that's put together by hand may have an exception or a lowering after a rule. That step fits if its form or word is all that the steps before it left.
- A pair's first three faults go by its exact spelling even when case is ignored, so ran/run, Ran/go is refused for its capital, and not for a different base.
- A repeated pair has the place of its first copy in a report, but every copy counts in a refusal's position.
- A split's causes are in the order of its group's words, and then of the table, with a word's exception first. A rule that's a cause twice for one word, with different stems, is listed as fired or refused first.
- A control character is one in Unicode's category Cc. So a word isn't quoted for a zero-width space or a mark that changes the direction of text, and nor for a backslash alone.
