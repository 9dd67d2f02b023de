#!/bin/sh
# Runs README.md's example of an index, and expects the output that's shown below it.
set -e
mkdir -p tmp/readme

block() {
  sed -n '/^## An index/,/^## The rules/p' README.md | sed -n "/^\`\`\`$1\$/,/^\`\`\`\$/p" | sed '1d;$d'
}

block stet | sed 's|^import atlas/|import |' > tmp/readme/example.stet
block text > tmp/readme/expected
stet run tmp/readme/example.stet > tmp/readme/printed
diff tmp/readme/expected tmp/readme/printed
