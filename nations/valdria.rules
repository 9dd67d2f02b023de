# Valdria files pairs of letters as one: ch comes after h, ll after l, and ng after n.
# Its gazetteers go word by word, so a space comes before everything else.
letter \s
numbers
letter a A | á Á | â Â
letter b B
letter c C
letter d D
letter e E | é É | ê Ê
letter f F
letter g G
letter h H
letter ch Ch CH
letter i I | í Í
letter j J
letter k K
letter l L
letter ll Ll LL
letter m M
letter n N
letter ng Ng NG
letter ngh Ngh NGH  # This wins over ng, since it's longer.
letter o O | ó Ó | ö Ö
letter p P
letter q Q
letter r R
letter s S
letter t T
letter u U | ú Ú
letter v V
letter w W
letter x X
letter y Y
letter z Z
ignore - '

heading A B C D E F G H Ch I J K L Ll M N Ng Ngh O P Q R S T U V W
heading X-Z = x y z
