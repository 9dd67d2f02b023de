# collate
Sorts a fantasy atlas's place names the way each invented nation would. You write a nation's alphabet as rules, and this package compiles them into tables of weights for base letter, accent and case.

Add it to a program with `stet add PATH/TO/collate atlas/collate`.

```stet
import atlas/collate { Collator }

const rules = """
  letter a A | á Á
  letter c C
  letter h H
  letter ch Ch CH   # one letter, filed after h
  letter t T
  expand þ = t h    # one rune, filed as two letters
  ignore -
  """

fn main() {
  collator = Collator(rules)  // Bad rules fail with, say, "line 3, column 8: …".
  var names: List<Text> = ["Chat", "Hat 10", "þat", "Hat 9", "Tt", "Cát", "Ta", "cat"]
  collator.sort(edit names)
  Console.print(names.join(", "))  // cat, Cát, Hat 9, Hat 10, Chat, Ta, þat, Tt
}
```

| Call | What it does |
|-|-|
| `Collator(rules)` | Compiles rules, or fails with a `RuleError` that has a `place` (line and column) and a `problem`. |
| `sort(edit names)` | Sorts a list of Texts. |
| `sort_by(edit towns, town => town.name)` | Sorts anything by its name. Ties keep their order. |
| `compare(a, b)` | Returns `:before`, `:same` or `:after`, without allocating. |
| `is_before(a, b)` | The same as a Bool, for a search or a sort of your own. |
| `key(name)` | Returns bytes whose plain order is the nation's. Keys are only comparable if they come from the same rules and level. Before you add bytes after one, see below. |
| `append_key(edit buffer, name)` | Adds that key to a buffer. The same goes for what you add after it. |

All but the first take a last argument, the level, which is the finest difference that counts: `:letter`, `:accent`, `:case`, or by default `:spelling`. So `compare("cat", "Cát", :letter)` is `:same`.

At the `:letter`, `:accent` and `:case` levels, bytes that are added after two different keys never change their order. So a town's key can be followed by its region, to order towns of the same name. **The `:spelling` level, which is the default, makes no such promise**, since one of its keys can be the start of another. In Valdria "Oak" comes before "Oak'", but with "north" after both keys, it comes after.

`import atlas/collate/nations` has the rules of three sample nations, `valdria`, `skarn` and `ilmare`, whose files in nations/ are good ones to start from. To see them side by side, use `stet run demo/main.stet`.

## An index
A sorted list can be printed under headings, and searched by the names' first letters.

```stet
import atlas/collate { Collator }
import atlas/collate/nations

fn main() {
  collator = Collator(nations.valdria)
  var names: List<Text> = ["Zed", "Chasm", "Cyr", "9 Wells", "Xan", "Cairn", "山"]
  collator.sort(edit names)

  for section in collator.sections(names) {
    title: Text = match section.heading {
      :letter(label) => label
      :numbers => "0-9"
      :others => "Other"
      :no_letter => "Unnamed"
    }

    Console.print("{title}: {names[section.start..section.end].join(", ")}")
  }

  found = collator.look_up(names, "c")
  Console.print("Found {names[found.start..found.end].join(" and ")}")
}
```
```text
0-9: 9 Wells
C: Cairn, Cyr
Ch: Chasm
X-Z: Xan, Zed
Other: 山
Found Cairn and Cyr
```

| Call | What it does |
|-|-|
| `heading(name)` | Returns `:letter(label)`, `:numbers`, `:others` for unmentioned characters, or `:no_letter`. |
| `sections(names)` | Returns each `heading` that has names, in order, with the position where they `start` and the one just past their `end`. |
| `begins_with(name, query)` | Whether the query's letters are the name's first letters, without allocating. |
| `look_up(names, query)` | Returns the `start` and `end` of the names that begin with the query, by binary search and without allocating. With no match, both are where the query would be filed. |
| `sections_by(towns, town => town.name)`, `look_up_by(towns, town => town.name, query)` | The same, for anything that has a name. |

Names and queries are each read as the order reads them: an article, marks and ignored spellings are passed over, the longest contraction wins, and an expansion counts as its parts. A name's first letter decides its heading. A query may end between an expansion's parts, and one with no letters finds every name.

The list can be sorted at any level. If it isn't sorted, the answer may be useless, but its positions are still within the list.

### What a lookup can miss
A lookup goes by letters alone, and only the rules can say which spellings are one letter. So **it overlooks accents and case only where the rules say so**:

| Nation | Query | Misses | Because | To find it |
|-|-|-|-|-|
| Valdria | "mchale" | "McHale" | `ch` is one letter, and `cH` is two. | Change the rule for ch to `letter ch Ch CH cH`. |
| Valdria | "elan" | "Élan", typed with a combining accent | No rule mentions U+0301, so it counts as a letter. | Add `marks \u{301}`. |
| Ilmare | "jade" | "Jade" | No rule mentions `j` or `J`, so they're different letters. | Add `letter j J`. |

Each of those changes where such names are filed too, so sort again, and rebuild any keys that you saved.

A lookup also has these limits:
- A contraction or a number is one whole letter. In Valdria, "Lon" misses "Long Marsh", "c" misses "Chasm", and "Gate 1" misses "Gate 10".
- An ignored character breaks a contraction. In Ilmare, "kingshall" misses "Kings Hall".
- An article is matched character for character, and a query's is passed over too. With `article The\s`, "The Ash" misses "The The Ash", since it asks for the names that are filed under "Ash".

## The rules
There's one rule to a line, and `#` starts a comment. A `#` that directly follows a word is refused, so write `c\#` for a spelling that has one, and put a space before a comment. A *spelling* is one or more characters, but no digits. Each can be defined only once.

| Rule | Meaning |
|-|-|
| `letter a A \| á Á` | The alphabet's next letter. Bars separate its accents, and the spellings between bars are one accent's cases, all in filing order. |
| `letter ch Ch CH` | A spelling of several characters is a contraction. Where several fit, the longest wins. |
| `expand æ = a e` | An expansion: `æ` is filed as `a` and then `e`. The parts are spellings from anywhere in the rules, but not other expansions. |
| `marks ' \u{301}` | These count as accents and not as letters, and come in this order. A mark is one more accent after its letter's own, so `a`, `a'`, `á` and `á'` are in order. |
| `ignore - \s` | These have no weight. |
| `numbers` | Numbers are filed at this point in the alphabet. Without it, they come before everything else. |
| `others` | Characters that no rule mentions are filed here, by code point. Without it, they come after everything else. |
| `heading A B Ch` | Makes each spelling the label of its letter in an index. Without a heading rule, a letter's label is the first spelling in its own rule. |
| `heading X-Z = x y z` | Puts letters under one label, which is any one word, even with digits. They have to be listed as they're filed, with no letter, numbers or others between them. |
| `article The\s the\s L'` | Each word is an article. A name that starts with one is filed by what follows it. |

Heading rules can stand anywhere, and change no order and no key. They can only name spellings that a `letter` rule defines. No letter can be given a heading twice, and no two headings can have the same label, even by default.

Write `\s` for a space, `\u{HEX}` for any character, and `\\`, `\|`, `\=` or `\#` for those four. A character that can't be seen, such as a soft hyphen, has to be escaped. A space is a character like any other, so start with `letter \s` to file "Gate End" before "Gateby".

A refusal prints as one line. Where it quotes a word, a tab, a line break or any other character that can't be seen is written as `\u{HEX}`, and a backslash as `\\`. A space stays a space. The `problem` still holds the word's real characters.

## Articles
With `article The\s the\s L'`, "The Marsh" is filed and headed as "Marsh" would be, beside "Marsh End". Article rules can stand anywhere, any number of times. An article is written as a spelling is, and another rule may define the same word, but no article can be listed twice.

A name has an article if it starts with one, character for character, and at least one more character follows. So **each form has to be listed**, such as "The" and "the", and so does the space after it, or "Thenby" would be filed as "nby". If several fit, the longest wins. Only one is passed over, and only at the very start.

"The Wold" and "Wold" are the same at the `:letter`, `:accent` and `:case` levels, and at `:spelling` "Wold" comes first.

A query's article is passed over just as a name's is, so "ash" and "The Ash" both find "The Ash". The queries "The" and "The " don't, since they have no article until something follows it, and nor does "THE Ash" unless that form is listed.

## The order
Each name's article, if it has one, is passed over. Two names are then compared by all their letters, then by all their accents, and then by all their cases, from left to right each time. A name that runs out first comes first. If they still tie, one without an article comes first, and after that the whole names' code points decide. A run of the digits 0 to 9 counts as one letter, and goes by its value, however long it is.

Articles are found by binary search, a byte at a time (articles.stet). A comparison skips the bytes that the names share at the front of what's left, backs up until no character, contraction or number is cut (seams.stet), and weighs the rest only until the order is decided (lazy.stet). Spellings are found in a byte trie (tables.stet), so the time is linear in the names' length, times the longest contraction's at worst.

## Speed
Most spellings are looked up by two bytes, without the trie (pairs.stet), and their weights are packed into integers (packed.stet). What doesn't fit, such as a number of over six digits or a letter past about the 245th, takes a plain and slower path with the same answers. A sort builds one letter key per name, sorts those as numbers (letter_keys.stet), and shares a long list among the cores. Names that tie on letters are then sorted by their full keys, which takes more memory, unless they're identical or are a few with one odd name among them. So even half a million that differ only in their hyphens sort in about 0.6 s, much as they would by `key`.

| For half a million made-up names | Time |
|-|-|
| `sort` or `sort_by` | 0.05 s on four cores, or 0.12 s on one |
| Sorting by `is_before` alone | 0.43 s |
| Finding each by binary search | 0.65 s |
| Building every key | 0.06 s |

With a few articles in the rules, a sort takes a little longer, and a comparison about twice as long.

To time it yourself, build the benchmark with `stet build bench/gazetteer.stet -o tmp/gazetteer`, and run tmp/gazetteer.

## What's proved, and what's tested
The proofs start once the rules have been read. They show that names are filed by the weights, articles and labels that the parser returns. **That those are the ones that your rules call for is only tested.** filing.stet states the order plainly, and the claims are in collate.stet.

Proved, for any rules that are accepted, any names and any level:
- `compare` and `is_before` give the order that's described above. The longest article that fits is passed over, the longest contraction wins, and letters outweigh accents, which outweigh case.
- Comparing two names gives the same answer as comparing their keys. `append_key` leaves what was in the buffer alone.
- Except at the `:spelling` level, no key is the start of a different key, and bytes that are added after two different keys never change their order.
- Three names never form a cycle, and at the `:spelling` level a name is only the same as itself.
- If two names are identical up to where each has a number, the smaller number comes first, however many digits they have.
- A name with an article is filed, headed and looked up as the rest of it would be, unless the rest has an article too. So "The Marsh" ties with "Marsh", except at the `:spelling` level, where "Marsh" comes first.
- Passing over articles doesn't change the order of two names that have none.
- `sort` leaves the names in order, loses and duplicates none, and keeps ties in the order that they had.
- A name's heading depends only on its first letter, past any article.
- In a sorted list, every name is in exactly one section, which is its own heading's. No section is empty, and no heading comes twice.
- `begins_with` is true just when the query's letters are the name's first letters, past the article of each. So a query that stops before the end of a name's article, or right at it, can miss that name.
- In a sorted list, `look_up` gives exactly the names that begin with the query. With no match, it gives the place where the query's letters would be filed.
- Even if a list isn't sorted, the positions from `sections` and `look_up` are within it.
- Every call ends and never panics, including compiling any text as rules.

Where the proofs stop:
- For your own records, `sort_by`, `sections_by` and `look_up_by` are only tested. They have the same claims and run the same code for any items, but are proved only for a few types, and for a function that has no effects. The types are Ints, the benchmark's records for `sort_by`, and Texts for the other two.
- The proofs take Stet's own libraries on trust, including how they share work among the cores. They assume that memory doesn't run out.
- `stet add` still reports some unproved guards and loops, because its quick check doesn't use these proofs. So a program that says `must not panic` can't be released if it calls `Collator` or `sort`. Put `claim never panics` on your own function that sorts instead.

Checked by the compiler: `compare`, `is_before`, `begins_with` and `look_up` never allocate, and nor does `look_up_by` unless your function does.

Only tested:
- That the parser accepts good rules and gives each spelling the weights that they call for, so that letters are filed as they're listed and an expansion gets its parts' weights. Whole orders and sorts are compared with a slow, plain version (tests/model.tests) on generated nations and names, including large alphabets, long expansions and articles.
- That the parser returns the articles that the rules list, and that they change no key of a name that has none (tests/articles.tests).
- That letters, numbers and unmentioned characters get the headings that the rules call for, and that heading rules change no key (tests/headings.tests).
- That bad rules are refused, at the right line and column, and that a refusal is one line with no unseen character in it (rules/parser.tests, tests/refusals.tests).
- That keys which were saved still match. On half a million names, every answer matches a digest from before the package was tuned (test/gazetteer.sh).
- The speed, on half a million names, numbers of 20 million digits and half a million rules or articles, that a comparison stops once the order is decided, and that a lookup looks at no more than 40 of half a million names (test/full_size.sh).
- That a sort of names that tie on letters takes at most three times as long as going by their keys (test/ties.sh).
- That `claim never panics` can be proved of your own function that sorts (slow/user_claim.sh, which is run by hand).
- That the example of an index prints what's shown (test/readme.sh).
