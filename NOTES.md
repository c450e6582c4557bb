# Notes

## Open questions
- **If the longest matching suffix fails its condition, may a shorter one fire?** We say no, as
  Porter's algorithm does: the stage leaves the word alone. Otherwise "feed", which the rule for
  -eed refuses, would lose -ed and become "fe".
- **Which rule "split" a group?** Its words were different from the start, so often no rule parted
  them, as with "run" and "ran". We list the rules that led to each stem, and blame a rule only if
  deciding it the other way would have brought words together.

## Rules that must always hold
1. At most one rule fires in each stage, and no rule of that stage has a longer suffix that matches.
2. A rule fires only if its condition holds of the letters that remain.
3. A protected word comes back untouched.
4. No word is reduced to nothing.
5. Replaying a trace on the original word gives exactly the reported stem.
6. A group is reported as split exactly when its words get different stems.
7. Words that share a stem but no group are always reported as wrongly merged, with the rule that
   brought them together, and no others are.

## Other rules
- The English table doesn't undouble "yy" before -ed or -ing, as Porter's own code can.
- The English table counts capital vowels as vowels, so "Agreed" gives "Agre". Its suffixes are in
  lower case, so "CONNECTIONS" is left alone. Accented letters, digits and apostrophes are consonants.
- The empty word is its own stem. Only a table with `min_letters: 0` can add to it.
- A suffix may be the whole word, as in "went" to "go". It may also be empty, and then matches when
  no other does.
- A rule that changes nothing, such as -ss to -ss, is in the trace, but isn't listed as a rule that
  merged words or led to a stem.
- A word that's repeated in a list or a group counts once.
- A split's cause says "protected" for a word that's both protected and too short.
