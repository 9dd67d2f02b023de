#!/bin/sh
# Runs the optimized benchmark, which checks its own answers on half a million names and on outsized
# inputs. The whole of it takes about ten seconds, so the limit leaves room for a slow machine.
set -e
mkdir -p tmp
stet build bench/main.stet -o tmp/bench
timeout 120 tmp/bench
