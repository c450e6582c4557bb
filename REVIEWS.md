# Reviews

## 2027-01-07, at f301b84
**No bug found.** Everything was tried from a separate program that added the package with `stet add`. All 140 claims are proved there too.

### What was tried
- README.md's examples, the ticket's cases on refusals, replays and reports, and traces put together by hand.
- 40,000 random stemmers against a new model in Python, which finds each cause by really making its change. They had every kind of condition, empty words and suffixes, tied rules, exceptions, protected words with capitals, and letters such as ß, İ and Σ, with case ignored and not. Stems, traces, refusals and both printed reports all agreed. The order of wrong merges, and of the merges under one rule, wasn't compared.
- 500,000 real and made-up words against SQLite's Porter stemmer. They differ only on "ies", "sses", "eed", "eeds" and words with "yy". README.md and NOTES.md cover those.
- Lowering against Python's, for Unicode 14's assigned characters from the space up, alone and beside a sigma. They differ only for a sigma beside U+0295 or U+1171E, most likely because Stet has a later Unicode.
- A million words, grouped in four ways (at most 8 s and 1.3 GB for both reports), words of a million letters, 2,000 stages, 2,000 rules with one suffix, 500,000 protected words, and conditions nested 100,000 deep.

### For the owner to decide
These all follow from what README.md or NOTES.md says, but could hurt a user.

1. **Protecting a word with capitals hides it from a search that ignores case.** With "Paris" protected and `ignore_case`, "Paris" gives "Paris", but "paris" and "PARIS" give "pari". Without the protection, all three would match. This is the open question in NOTES.md. Protecting "paris" avoids it.
2. **The English exceptions catch abbreviations when case is ignored.** "LED" gives "lead" while "LEDs" gives "led", so a search for "LED" finds "leads" and misses "LEDs". "SAT" and "Sat" give "sit", and "AM" gives "be". Protecting "LED" doesn't join it to "LEDs". Should README.md warn of this?
3. **The English exceptions split the British verb "analyse".** Without them, "analyse" and "analyses" both give "analys". With them, "analyses" gives "analysi". The list is meant to leave out forms that are commonly another word. Should this one go?
4. **Words that look alike can get different stems,** since nothing is normalized. "café" with a combining accent doesn't match "café" with a plain é. With `ignore_case`, "İstanbul" keeps a combining dot, and doesn't match "Istanbul". The ticket asks for this.
5. **The slow kind of audit can be slower than README.md says,** which is about 8 s for 64,000 words with one stem. If they're 64,000 exceptions with one base, all in one group and each in another of its own, it took 23 to 25 s. They needn't all share a group, either. In two groups of half each, with every form also paired with the base, 16,000 took 0.3 s and 64,000 took 5.7 s. No real vocabulary is likely to have so many words for one stem.
6. **Printing all of `merges` grows by the square** of the exceptions that have one base: 30 MB for 2,000, and 124 MB for 4,000.
