# Skarn keeps the order of the old rune row, puts capitals first, and reads some runes as two.
letter \s -
letter F f ᚠ
letter U u ᚢ | Ú ú
letter A a ᚨ | Á á | Â â
letter R r ᚱ
letter K k ᚲ | C c | Q q
letter G g ᚷ
letter W w ᚹ | V v
letter H h ᚺ
letter N n ᚾ
letter I i ᛁ | Í í
letter J j ᛃ | Y y
letter P p ᛈ
letter Z z ᛉ
letter S s ᛊ
letter T t ᛏ
letter B b ᛒ
letter E e ᛖ | É é | Ê ê
letter M m ᛗ
letter L l ᛚ
letter D d ᛞ
letter O o ᛟ | Ó ó | Ö ö
numbers
ignore '

expand ᚦ = ᛏ ᚺ
expand Þ = T h
expand þ = t h
expand ᛜ = ᚾ ᚷ
expand Æ = A e
expand æ = a e
expand X = K s
expand x = k s
