# collate
This package sorts a fantasy atlas's place names the way each invented nation would. One nation files "ch" as a single letter, another reads one rune as two, and all put Gate 9 before Gate 10. You write a nation's alphabet as rules, and the package compiles them into a `Collator`. That sorts and compares names, divides a sorted list under headings, and looks names up in it.

## Sorting names
Add the package to a program with `stet add PATH/TO/collate atlas/collate`. Then compile the rules once, and sort as many lists as you like.

```stet
import atlas/collate { Collator }

const rules = """
  letter a A | á Á
  letter c C
  letter h H
  letter ch Ch CH   # one letter, filed after h
  letter t T
  expand þ = t h    # one rune, filed as two letters
  ignore -
  """

fn main() {
  collator = Collator(rules)  // Bad rules fail with, say, "line 3, column 8: …".
  var names: List<Text> = ["Chat", "Hat 10", "þat", "Hat 9", "Tt", "Cát", "Ta", "cat"]
  collator.sort(edit names)
  Console.print(names.join(", "))
}
```
```text
cat, Cát, Hat 9, Hat 10, Chat, Ta, þat, Tt
```

| Call | What it does |
|-|-|
| `Collator(rules)` | Compiles rules, or fails with a `RuleError`. |
| `sort(edit names)` | Sorts a list of Texts. |
| `sort_by(edit towns, town => town.name)` | Sorts anything by its name. |
| `compare(a, b)` | Returns `:before`, `:same` or `:after`, without allocating. |
| `is_before(a, b)` | Returns the same answer as a Bool, for a search or a sort of your own. |

All but the first take a last argument, the *level*, which is the finest difference that counts: `:letter`, `:accent`, `:case`, or by default `:spelling`. So `compare("cat", "Cát", :letter)` is `:same`. A sort keeps names that are the same in the order that they had.

`import atlas/collate/nations` has the rules of three sample nations, `valdria`, `skarn` and `ilmare`, whose files in nations/ are good ones to start from. To see them side by side, use `stet run demo/main.stet`.

## Writing rules
There's one rule to a line, and `#` starts a comment. A *spelling* is one or more characters, but no digits. Each can be defined only once.

| Rule | Meaning |
|-|-|
| `letter a A \| á Á` | The alphabet's next letter. Bars separate its accents, and the spellings between bars are one accent's cases, all in filing order. |
| `letter ch Ch CH` | A spelling of several characters is a contraction. Where several fit, the longest wins. |
| `expand æ = a e` | An expansion: `æ` is filed as `a` and then `e`. The parts are spellings from anywhere in the rules, but not other expansions. |
| `marks ' \u{301}` | These count as accents and not as letters, and come in this order. A mark is one more accent after its letter's own, so `a`, `a'`, `á` and `á'` are in order. |
| `ignore - \s` | These have no weight. |
| `numbers` | Numbers are filed at this point in the alphabet. Without it, they come before everything else. |
| `others` | Characters that no rule mentions are filed here, by code point. Without it, they come after everything else. |
| `heading A B Ch` | Makes each spelling the label of its letter in an index. Without a heading rule, a letter's label is the first spelling in its own rule. |
| `heading X-Z = x y z` | Puts letters under one label, which is any one word, even with digits. They have to be listed as they're filed, with no letter, numbers or others between them. |
| `article The\s the\s L'` | Each word is an article. A name that starts with one is filed by what follows it. |

Heading rules can stand anywhere, and change no order and no key. They can only name spellings that a `letter` rule defines. No letter can be given a heading twice, and no two headings can have the same label, even by default.

Article rules can stand anywhere, any number of times. An article is written as a spelling is, and another rule may define the same word, but no article can be listed twice.

Write `\s` for a space, `\u{HEX}` for any character, and `\\`, `\|`, `\=` or `\#` for those four. A character that can't be seen, such as a soft hyphen, has to be escaped. A `#` that directly follows a word is refused, so write `c\#` for a spelling that has one, and put a space before a comment.

When rules are refused, the `RuleError` has a `place` (line and column) and a `problem`, and prints as one line. Where that line quotes a word, a tab, a line break or any other character that can't be seen is written as `\u{HEX}`, and a backslash as `\\`. A space stays a space. The `problem` still holds the word's real characters.

## The order
Each name's article, if it has one, is passed over. Two names are then compared by all their letters, then by all their accents, and then by all their cases, from left to right each time. A name that runs out first comes first. If they still tie at the `:spelling` level, one without an article comes first, and after that the whole names' code points decide.

- A run of the digits 0 to 9 counts as one letter, and goes by its value, however long it is. No other character is a digit, so "Gate １０", in full-width digits, comes before "Gate ９".
- Text isn't normalized, and no case is implied. `é` as one character and as `e` with a combining accent are different spellings, and a rule for `a` says nothing of `A`.
- A space is a character like any other, so start with `letter \s` to file "Gate End" before "Gateby".
- An ignored character still breaks a contraction. With `ignore -`, "c-h" is c and then h.

### Articles
With `article The\s the\s L'`, "The Marsh" is filed and headed as "Marsh" would be, beside "Marsh End". "The Marsh" and "Marsh" are the same at every level but `:spelling`.

A name has an article if it starts with one, character for character, and at least one more character follows. So **each form has to be listed**, such as "The" and "the", and so does the space after it, or "Thenby" would be filed as "nby". If several fit, the longest wins. Only one is passed over, and only at the very start.

## An index
A sorted list can be printed under headings, and searched by the names' first letters.

```stet
import atlas/collate { Collator }
import atlas/collate/nations

fn main() {
  collator = Collator(nations.valdria)
  var names: List<Text> = ["Zed", "Chasm", "Cyr", "9 Wells", "Xan", "Cairn", "山"]
  collator.sort(edit names)

  for section in collator.sections(names) {
    title: Text = match section.heading {
      :letter(label) => label
      :numbers => "0-9"
      :others => "Other"
      :no_letter => "Unnamed"
    }

    Console.print("{title}: {names[section.start..section.end].join(", ")}")
  }

  found = collator.look_up(names, "c")
  Console.print("Found {names[found.start..found.end].join(" and ")}")
}
```
```text
0-9: 9 Wells
C: Cairn, Cyr
Ch: Chasm
X-Z: Xan, Zed
Other: 山
Found Cairn and Cyr
```

| Call | What it does |
|-|-|
| `heading(name)` | Returns `:letter(label)`, `:numbers`, `:others` for unmentioned characters, or `:no_letter`. |
| `sections(names)` | Returns each `heading` that has names, in order, with the position where they `start` and the one just past their `end`. |
| `begins_with(name, query)` | Whether the query's letters are the name's first letters, without allocating. |
| `look_up(names, query)` | Returns the `start` and `end` of the names that begin with the query, by binary search and without allocating. With no match, both are where the query would be filed. |
| `sections_by(towns, town => town.name)`, `look_up_by(towns, town => town.name, query)` | The same, for anything that has a name. |

Names and queries are each read as the order reads them, and only their letters count. A name's first letter decides its heading. A query may end between an expansion's parts, and one with no letters finds every name.

The list can be sorted at any level. If it isn't sorted, the answer may be useless, but its positions are still within the list.

### What a lookup can miss
A lookup goes by letters alone, and only the rules can say which spellings are one letter. So **it overlooks accents and case only where the rules say so**:

| Nation | Query | Misses | Because | To find it |
|-|-|-|-|-|
| Valdria | "mchale" | "McHale" | `ch` is one letter, and `cH` is two. | Change the rule for ch to `letter ch Ch CH cH`. |
| Valdria | "elan" | "Élan", typed with a combining accent | No rule mentions U+0301, so it counts as a letter. | Add `marks \u{301}`. |
| Ilmare | "jade" | "Jade" | No rule mentions `j` or `J`, so they're different letters. | Add `letter j J`. |

Each of those changes where such names are filed too, so sort again, and rebuild any keys that you saved.

A lookup also has these limits:
- A contraction or a number is one whole letter. In Valdria, "Lon" misses "Long Marsh", "c" misses "Chasm", and "Gate 1" misses "Gate 10".
- A query and a name have to have the same contractions. In Ilmare, "kingshall" misses "Kings Hall", whose ignored space breaks the `sh`.
- A query's article is passed over just as a name's is. With `article The\s`, "ash" and "The Ash" both find "The Ash", but both miss "The The Ash", which isn't filed under "Ash". A query that stops inside a name's article, or right at its end, can miss that name, as "The" and "The " miss "The Ash". So does "THE Ash", unless that form is listed.

## Sort keys
A name's *key* is a list of bytes, and keys in the order of their bytes are in the nation's order. Use keys where something else does the sorting, such as a database.

| Call | What it does |
|-|-|
| `key(name)` | Returns the name's key. |
| `append_key(edit buffer, name)` | Adds that key to a buffer. |

Both take a level, as a sort does. Keys are only comparable if they come from the same rules and level.

At the `:letter`, `:accent` and `:case` levels, bytes that are added after two different keys never change their order. So a town's key can be followed by its region, to order towns of the same name. **The `:spelling` level, which is the default, makes no such promise**, since one of its keys can be the start of another. In Valdria "Oak" comes before "Oak'", but with "north" after both keys, it comes after.

## Speed
| For half a million made-up names | Time |
|-|-|
| `sort` or `sort_by` | 0.05 s on four cores, or 0.12 s on one |
| Sorting by `is_before` alone | 0.43 s |
| Finding each by binary search | 0.65 s |
| Building every key | 0.06 s |

- A sort of a long list may use every core, and gives the same list on any number of them.
- A comparison stops once the order is decided. Its time is linear in the names' length, times the longest contraction's at worst.
- With a few articles in the rules, a sort takes a little longer, and a comparison about twice as long.
- Some things are slower to weigh, such as a number of over six digits or a letter past about the 245th.
- Names that tie on letters take more time and memory to sort. Half a million that differ only in their hyphens take about 0.6 s, much as they would by `key`.

To time it yourself, see bench/README.md.

## What's proved, and what's tested
Most of the proofs show that names are filed by the weights, articles and labels that the parser returns. **That those are the ones that your rules call for is only tested.** filing.stet states the order, and the claims about each call are in collate.stet.

Of reading the rules, two things are proved:
- Compiling any text ends, and never panics.
- No word is cut short. When a line is split into words, each runs up to a blank, a `|`, a `=` or the end of the line.

These are proved for any rules that are accepted, any names and any level:
- `compare` and `is_before` give the order that's described above. The longest article that fits is passed over, the longest contraction wins, and letters outweigh accents, which outweigh case.
- Comparing two names gives the same answer as comparing their keys. `append_key` leaves what was in the buffer alone.
- Except at the `:spelling` level, no key is the start of a different key, and bytes that are added after two different keys never change their order.
- Three names never form a cycle, and at the `:spelling` level a name is only the same as itself.
- If two names are identical up to where each has a number, the smaller number comes first, however many digits they have.
- A name with an article is filed, headed and looked up as the rest of it would be, unless the rest has an article too. So "The Marsh" ties with "Marsh", except at the `:spelling` level, where "Marsh" comes first.
- Passing over articles doesn't change the order of two names that have none.
- `sort` leaves the names in order, loses and duplicates none, and keeps ties in the order that they had.
- A name's heading depends only on its first letter, past any article.
- In a sorted list, every name is in exactly one section, which is its own heading's. No section is empty, and no heading comes twice.
- `begins_with` is true just when the query's letters are the name's first letters, past the article of each.
- In a sorted list, `look_up` gives exactly the names that begin with the query. With no match, it gives the place where the query's letters would be filed.
- Even if a list isn't sorted, the positions from `sections` and `look_up` are within it.
- Every call ends, and never panics.

The proofs have these limits:
- For your own records, `sort_by`, `sections_by` and `look_up_by` are only tested. They have the same claims and run the same code for any items, but are proved only for a few types, and for a function that has no effects. The types are Ints, the benchmark's records for `sort_by`, and Texts for the other two.
- The proofs take Stet's own libraries on trust, including how they share work among the cores. They assume that memory doesn't run out.
- `stet add` still reports some unproved guards and loops, because its quick check doesn't use these proofs. So a program that says `must not panic` can't be released if it calls `Collator` or `sort`. Put `claim never panics` on your own function that sorts instead.

The compiler checks that `compare`, `is_before`, `begins_with` and `look_up` never allocate, and nor does `look_up_by` unless your function does.

These are only tested:
- That the parser accepts good rules and gives each spelling the weights that they call for, so that letters are filed as they're listed and an expansion gets its parts' weights. Whole orders and sorts are compared with a slow, simple model (tests/model.tests) on generated nations and names, including large alphabets, long expansions and articles.
- That the parser returns the articles that the rules list, and that they change no key of a name that has none (tests/articles.tests).
- That letters, numbers and unmentioned characters get the headings that the rules call for, and that heading rules change no key (tests/headings.tests).
- That bad rules are refused, at the right line and column, and that a refusal is one line with no unseen character in it (tests/refusals.tests, tests/generated_refusals.tests).
- That keys which were saved still match. On half a million names, every answer matches a digest from before the package was tuned (test/gazetteer.sh).
- The speed, on half a million names, numbers of 20 million digits and half a million rules or articles, that a comparison stops once the order is decided, and that a lookup looks at no more than 40 of half a million names (test/full_size.sh).
- That a sort of names that tie on letters takes at most three times as long as going by their keys (test/ties.sh).
- That `claim never panics` can be proved of your own function that sorts (slow/user_claim.sh, which is run by hand).
- That both examples on this page print what's shown (test/readme.sh).

## How it works
You only need this section to change the package.

| Job | Where | How |
|-|-|-|
| Reading rules | rules/ | Each spelling is given weights for base letter, accent and case. |
| Weighing a name | articles.stet, tables.stet, pairs.stet, packed.stet, reader.stet | Articles are found by binary search, a byte at a time. Spellings are in a byte trie, but most are looked up by two bytes without it, and their weights are packed into integers. What doesn't fit takes a slow path with the same answers. |
| Comparing | lazy.stet, seams.stet | A comparison skips the bytes that the names share at the front, backs up until no character, contraction or number is cut, and weighs the rest only as far as it has to. |
| Building keys | keys.stet | A key has the letter weights, then the accents', then the cases', and then the name itself, as far as its level calls for. |
| Choosing a sort | sorting.stet, pairwise.stet | A short list is sorted by comparing pairs. |
| Sorting a long list | sort_job.stet, long_sort.stet, letter_keys.stet, rearranging.stet | One letter key is built for each name. Those are sorted as numbers, a part to a core, and the items are then moved into place. |
| Breaking ties | tie_breaking.stet | Names that tie on letters are sorted by their full keys, unless they're identical or are a few with one odd name among them. |
| The index | headings.stet, index.stet | Sections and matches are found by binary search. |
