# Notes

## Rules that must always hold
1. Comparing two names gives the same answer as comparing their full keys, and never allocates.
2. Three names never form a cycle, whatever characters they have, even ones that the rules never
   mention.
3. Names are filed as the nation's rules say: the longest contraction wins, an expansion counts as
   its parts, and any difference of letter outweighs accents, which outweigh case.
4. Gate 9 comes before Gate 10, however many digits the numbers have.
5. A name with an article is filed by what follows it, in comparisons, keys, sorts and headings. A
   name without one has the same key, and so the same order, with or without the article rules.
6. Heading rules change no order and no key.
7. Keys that were saved still match.
8. At the letter, accent and case levels, no key is the start of a different key, so bytes added
   after two different keys never change their order. The spelling level makes no such promise.
9. A sort loses no name, and keeps ties in their order. Half a million names take seconds at most,
   and names that tie on letters take at most about three times as long as building their keys and
   sorting those.
10. In a sorted list, every name is in exactly one section, which is its own heading's, and no
    heading comes twice.
11. A lookup gives exactly the names that begin with the query, once the article of each is passed
    over. It never allocates, and looks at a few dozen of half a million names, however many match.
12. On a list that isn't sorted, sections and lookups still end, with positions inside the list.
13. Malformed or contradictory rules are refused, and never cut short inside a word. A refusal gives
    the line and column at fault, and is one line with no unseen character in it.

## Other rules that a user would notice
- A number has no sign, point or separator. Even an ignored character ends it, so `1,000` is the
  numbers 1 and 0.
- Leading zeros count only at the `:spelling` level, where `Gate 09` comes before `Gate 9`.
- An expansion's parts never contract with each other or with their neighbors.
- An article is matched before the name is read as letters, so it can cut a contraction. With
  `article c`, `chasm` is filed as `hasm`.
- An ignored character counts when an article is matched. With `ignore -` and `article The\s`,
  `-The Ash` has no article, and `The -` has one, and no letter.
- `sort_by` calls its function only on the caller's thread.
- Empty rules are accepted.
- The characters that can't be seen are control characters, blanks other than a space or a tab, and
  those with no shape of their own, such as a zero-width space, a soft hyphen, or an emoji's joiner
  or variation selector. A comment may hold them without an escape.
- A byte order mark, U+FEFF, is passed over at the very start of the rules, and takes no column.
  Anywhere else it's a character that can't be seen.
- A line of rules ends with LF or CR LF. Any other line break, such as CR alone, is refused, even in
  a comment.
- `|` and `=` aren't words, so a `#` directly after one starts a comment.
- Only one fault in the rules is reported: one on the first line that has any, except that an
  expansion's parts are looked up after every line has been read, and what the heading rules say is
  checked after that. A heading rule that fits neither form is reported with its line. Within a
  line, the first bad escape, unseen character or `#` after a word is reported ahead of any other
  fault.
- A letter gives up its default label if any heading rule names it, even a later one that's refused
  for another reason. It's that rule's fault that is reported.
- Labels are told apart by their exact characters, so `a` and `A` can label different letters.
