# Reviews

## 2027-01-06, after articles were added
No bug found.

Tried, from a program that adds the package:
- 2,000 generated nations against a separately written model, at every level, on one core and on
  several. They had overlapping articles, contractions, expansions, marks, grouped headings, escapes,
  about 250 letters, accents or cases, and numbers of hundreds of digits. Sorts, ties, sections
  and lookups all matched, as did `compare` and the keys' order for each pair of neighbors.
- About 50 faulty or odd rules, such as bad escapes, repeated articles, clashing headings and a byte
  order mark. Each was accepted or refused as README.md and NOTES.md say.
- Half a million names that are identical, differ only in their article, share 100 bytes, or have a
  few of 5 MB among them. Each sort took under a second. When all had the same letters, it took about
  5 s if their accents differed, and 18 s if only their hyphens and apostrophes did.
- The benchmark, before and after articles, with no `article` line. The digest is the same, and so
  are the times, within noise.

### A proof that didn't go through
`stet prove collate.stet` proved 307 claims, but its search reached its limit at index.stet:74. That
holds up the claims that each name is in its own heading's section and that no heading comes twice.
`stet prove --thorough` on `Collator.sections_by` stopped at the same step. The gate passed when this
code landed, and wasn't run for this review, so see whether it still does. No wrong section was seen.

### For the owner to decide
These follow the rules as they're written, but could hurt a user. The examples use Valdria's rules,
and 1 to 3 add `article The\s the\s L' De\s De\sLa\s`.

1. A name comes and goes as a reader types it. "De La M" finds "De La Mer", but "De" and "De La "
   don't, and "De L" and "De La" find "Lake" instead. Nor do "The" and "The " find "The Ash". "The '"
   finds every name, since it has no letter past its article.
2. Case counts in a query's article, and nowhere else in a lookup. "l'isle" doesn't find "L'Isle",
   nor "de la m" "De La Mer", nor "THE ASH" "The Ash". Likewise "L’Isle", with a curly apostrophe, is
   filed under L. Listing every form is the only remedy.
3. "The Ash" doesn't find "The The Ash". This is the open question in NOTES.md.
4. "Élan" typed with a combining accent is filed after "Ezra", and "elan" doesn't find it, though it
   looks just like the "Élan" that's filed beside "Elan" and is found.
5. "Gate 1,000" comes before "Gate 3", and "Gate １０", in full-width digits, before "Gate ９".
6. `#` starts a comment even inside a word. In rules that don't define `c`, `letter c# C#` is
   accepted, and defines `c` alone.

## 2027-01-06, a second look, where the first didn't
No bug found. The gate passes on this code, and `stet prove --thorough` proves all 310 claims,
including those at index.stet:74. The quicker `stet prove collate.stet` wasn't run again.

Tried, from a program that adds the package:
- The parser, on 30,000 copies of the sample nations with characters dropped or added, or lines
  moved, repeated or cut short, against one written separately in Python. They refused the same
  21,487, at the same line and column, and gave the rest the same order and sections.
- `sort_by` on types that it isn't proved for: large, unique, borrowing and frozen records, and
  variants. Each was tried at every level and 16 sizes from 0 to 65,537, and some with `sections_by`
  or `look_up_by`. All were right, as were sorts of part of a list, and of 16,777,217 names (8 s).
- A name function that gives a different answer each time. No item was lost, and positions stayed
  within the list.
- Eight sorts at once with one Collator, a sort in a canceled task, and sorts after others were
  stopped by a limit on time or memory. All were right. So were a Collator made as a `const`, and a
  release of a program that sorts its own records.
- Half a million names in awkward orders, with 100-digit numbers, or in an alphabet of 20,000
  letters, each sorted in under a second. Names that all tie on letters, or just miss a contraction
  or an article of 100 letters, took 4 to 10 s.

### For the owner to decide
These follow the rules as they're written, but could hurt a user. They use the sample nations as
they are.

1. Case can count in a lookup with no article, though README.md says that it never does, as does the
   review above. In Valdria, neither "mchale" nor "MCHALE" finds "McHale", since `ch` and `CH` are one
   letter and `cH` is two. Nor does case fold in a letter that the rules leave out. Ilmare has no `j`,
   so "jade" doesn't find "Jade", and "Jade", "Quay" and "jade" are in order.
2. A query that stops inside a contraction misses ordinary names. In Valdria, "Lon" doesn't find
   "Long Marsh", nor "Wel" "Wells", and "Long" finds "Long Marsh" but not "Longhill".
3. A key at the `:spelling` level can be the start of another, so bytes that are added after it, such
   as a region or an id, can change the order. In Valdria "Oak" comes before "Oak'", but with "north"
   added to each key, it comes after. README.md doesn't warn of this.
4. Ilmare ignores spaces, but a space still breaks a contraction, so "kingshall" doesn't find
   "Kings Hall", nor "kings hall" "Kingshall".
5. A refusal prints a spelling without its escapes. `letter \u{a}\u{1b} \u{a}\u{1b}` gives a message
   with a real line break and escape character in it.
