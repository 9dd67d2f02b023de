# Which program to run
Build a program before you time it, since `stet run` doesn't optimize. For example, run `stet build bench/gazetteer.stet -o tmp/gazetteer` at the package's top, and then tmp/gazetteer.

| To find out | Run | The script that runs it in the gate |
|-|-|-|
| How fast ordinary sorts, searches and keys are, and whether any answer has changed | gazetteer.stet | test/gazetteer.sh, which checks the digest that it prints |
| Whether every call still works on half a million names, and on outsized names and rules | full_size/main.stet | test/full_size.sh |
| Whether names that tie on letters are sorted within three times as long as by their keys | ties.stet | test/ties.sh, on one core |

The test at full size has a folder so that it can be a main.stet. Under another name, the prover tries the lookup's lemmas on names of any size, and fails.

The other two files aren't programs. timing.stet is the timer, and names.stet makes up the names. The digest depends on those names, so don't change them.
