#!/bin/sh
# Runs the test at full size, which checks its own answers on half a million names and on outsized
# inputs. The whole of it takes about ten seconds, so the limit leaves room for a slow machine.
set -e
mkdir -p tmp
stet build bench/full_size/main.stet -o tmp/full_size
timeout 120 tmp/full_size
