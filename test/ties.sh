#!/bin/sh
# Sorts names that tie on letters, and checks the order and the time against going by keys. That
# uses one core, so the sorts get one too, or a large machine could hide a slow one.
set -e
mkdir -p tmp
stet build bench/ties.stet -o tmp/ties
STET_CORES=1 timeout 240 tmp/ties
