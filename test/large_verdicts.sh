#!/bin/sh
# Runs tests/large_verdicts.stet as an optimized build, which takes about ten seconds.
set -eu

work=$(mktemp -d)
trap 'rm -rf "$work"' EXIT

stet build tests/large_verdicts.stet -o "$work/large_verdicts"
timeout 300 "$work/large_verdicts"
