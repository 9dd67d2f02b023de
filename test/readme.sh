#!/bin/sh
# Runs each of README.md's examples, and expects the output that's shown below it.
set -e
mkdir -p tmp/readme

# Prints the block in language $1 from the section whose title is $2.
block() {
  sed -n "/^## $2\$/,/^## /p" README.md | sed -n "/^\`\`\`$1\$/,/^\`\`\`\$/p" | sed '1d;$d'
}

for section in 'Sorting names' 'An index'; do
  block stet "$section" | sed 's|^import atlas/|import |' > tmp/readme/example.stet
  block text "$section" > tmp/readme/expected
  test -s tmp/readme/expected
  stet run tmp/readme/example.stet > tmp/readme/printed
  diff tmp/readme/expected tmp/readme/printed
done
