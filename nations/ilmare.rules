# Ilmare sings its vowels first, and ö is a letter of its own. Its gazetteers go letter by letter,
# as if names had no spaces, and a breath (') counts as an accent.
letter a A | á Á | â Â
letter e E | é É | ê Ê
letter i I | í Í | y Y
letter o O | ó Ó
letter ö Ö
letter u U | ú Ú
letter l L
letter r R
letter m M
letter n N
letter s S | z Z
letter sh Sh SH
letter th Th TH þ Þ
letter f F | v V | w W
letter h H
letter t T | d D
letter p P | b B
letter k K | c C | g G
others
numbers
marks '
ignore \s -

expand æ = a e
expand Æ = A e

heading A E I O Ö U L R M N S Sh Th F H T P K
