#!/bin/sh
# Adds the package to a new program, and proves `claim never panics` of a function that sorts, as
# README.md advises. That proves much of the package again, which can take minutes.
set -e
package=$PWD
folder=$(mktemp -d)
trap 'rm -rf "$folder"' EXIT
stet new "$folder/user" tool empty
cd "$folder/user"
stet add "$package" atlas/collate

cat > src/main.stet <<'END'
import atlas/collate { Collator }

data Town { name: Text, page: Int }

fn sort_both(collator: Collator, edit names: [Text], edit towns: [Town]) {
  claim never panics

  collator.sort(edit names)
  collator.sort_by(edit towns, town => town.name)
}

fn main() {
  var towns = List.filled_by(500, page => Town { name: "Gate {page}", page })
  var names = towns.map(town => town.name)
  sort_both(Collator(""), edit names, edit towns)
  Console.print("{names[0]} is on page {towns[0].page}")
}
END

stet prove
