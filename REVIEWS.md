# Reviews

## 2027-01-07, at f301b84
**No bug found.** Everything was tried from a separate program that added the package with `stet add`. All 140 claims are proved there too.

### What was tried
- README.md's examples, the ticket's cases on refusals, replays and reports, and traces put together by hand.
- 40,000 random stemmers against a new model in Python, which finds each cause by really making its change. They had every kind of condition, empty words and suffixes, tied rules, exceptions, protected words with capitals, and letters such as ß, İ and Σ, with case ignored and not. Stems, traces, refusals and both printed reports all agreed. The order of wrong merges, and of the merges under one rule, wasn't compared.
- 500,000 real and made-up words against SQLite's Porter stemmer. They differ only on "ies", "sses", "eed", "eeds" and words with "yy". README.md and NOTES.md cover those.
- Lowering against Python's, for Unicode 14's assigned characters from the space up, alone and beside a sigma. They differ only for a sigma beside U+0295 or U+1171E, most likely because Stet has a later Unicode.
- A million words, grouped in four ways (at most 8 s and 1.3 GB for both reports), words of a million letters, 2,000 stages, 2,000 rules with one suffix, 500,000 protected words, and conditions nested 100,000 deep.

### For the owner to decide
These all follow from what README.md or NOTES.md says, but could hurt a user.

1. **Protecting a word with capitals hides it from a search that ignores case.** With "Paris" protected and `ignore_case`, "Paris" gives "Paris", but "paris" and "PARIS" give "pari". Without the protection, all three would match. This is the open question in NOTES.md. Protecting "paris" avoids it.
2. **The English exceptions catch abbreviations when case is ignored.** "LED" gives "lead" while "LEDs" gives "led", so a search for "LED" finds "leads" and misses "LEDs". "SAT" and "Sat" give "sit", and "AM" gives "be". Protecting "LED" doesn't join it to "LEDs". Should README.md warn of this?
3. **The English exceptions split the British verb "analyse".** Without them, "analyse" and "analyses" both give "analys". With them, "analyses" gives "analysi". The list is meant to leave out forms that are commonly another word. Should this one go?
4. **Words that look alike can get different stems,** since nothing is normalized. "café" with a combining accent doesn't match "café" with a plain é. With `ignore_case`, "İstanbul" keeps a combining dot, and doesn't match "Istanbul". The ticket asks for this.
5. **The slow kind of audit can be slower than README.md says,** which is about 8 s for 64,000 words with one stem. If they're 64,000 exceptions with one base, all in one group and each in another of its own, it took 23 to 25 s. They needn't all share a group, either. In two groups of half each, with every form also paired with the base, 16,000 took 0.3 s and 64,000 took 5.7 s. No real vocabulary is likely to have so many words for one stem.
6. **Printing all of `merges` grows by the square** of the exceptions that have one base: 30 MB for 2,000, and 124 MB for 4,000.

## 2027-01-07, a second review, at e4c1ed8
**No bug found.** This one looked where the first didn't, again from a separate program that added the package. It didn't check README.md's "What's proved", or try a JavaScript build.

### What was tried
- The reports as data, and not as text, against a new model in Python: every field of each step, merge, branch, part and cause, and `.exceptions()`. The input was 89,604 words from real documents, with the English table and exceptions, and with case ignored and not. Then came 3,000 edited English tables, with stages repeated, mixed, thinned or named "exception", and with overlapping groups. All agreed, with all ten kinds of cause. So did the order, except among merges of one stem in one stage, where none is promised.
- Acting on an audit: making the changes that its causes name, and stemming again.
- Each English exception, for the real words that it joins and parts.
- Eight tasks using one stemmer at once, a stemmer as a `const`, editing a table after making its stemmer, saving traces and replaying them, and the package's `stet release`.
- Empty groups, and words with commas, spaces, line breaks, a NUL or a byte-order mark.
- Three million words drawn by their real frequencies, in groups of 5 to 30,000 (an audit took at most 6 s), a million Cyrillic words with 1,500 rules (12 s), 1,000 forms of one base with a group for each pair (5 s), and lowering a word of a million sigmas.

### For the owner to decide
None of these breaks a rule in README.md or NOTES.md, but each could hurt a user.

1. **Making the changes that an audit names can leave the group split.** A cause is true of its own word, but changing the table moves the other words too. For README.md's "gas" and "gases", both causes promise "gas". With both conditions negated, the stems are "gas" and "gases". For "virus" and "viruses", the only cause promises "virus", but with that change "viruses" gives "viruses". Among pairs of a word and its -s, -es, -ed or -ing form, that happened in 12 of 99 splits with one cause, and in all 15 with two that "only work together". An exception mends both of those examples. Should README.md say that a cause explains a split, and may not mend it?
2. **The English exceptions part "womens" from "women",** and likewise "mens" and "childrens", which people often type in a search. Without the exceptions, each pair matches. With them, "women" gives "woman" and "womens" gives "women". They also part "hypotheses" from "hypothesize", and "calves" from "calve" and "calving".
3. **"try" doesn't find "tries" or "tried", even with the English exceptions.** It gives "try", and they give "tri". So it is with "cry", "dry" and "spy". That's Porter's rule, but the list mends it for "fly" and "flies". It also lacks "halves" and "shelves". Should these be added?
4. **A caller can't save a trace, or load a list of exceptions, as it stands.** `json.encode(stemmed.trace)` and `json.decode<List<Exception>>(…)` don't compile, and nor does saving a trace in Stet's binary format. The compiler asks for a line that only this package can add. Copying the fields into a record of the caller's own works, and a `RuleTable` can be saved as it is. Should `Step` and `Exception` be savable too?
5. **The printed reports don't quote words.** The one word "cats, dogs" reads as two, "cats " looks like "cats", and a word with a line break can pass for a line of the report. The data is right.
