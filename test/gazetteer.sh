#!/bin/sh
# Sorts, searches and keys half a million names in each sample nation. The digest of the answers was
# recorded before the package was tuned, so it also shows that keys which were saved still match.
set -e
mkdir -p tmp
stet build bench/gazetteer.stet -o tmp/gazetteer
test "$(timeout 120 tmp/gazetteer 1)" = f52109e4e2ffffac
