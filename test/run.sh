#!/bin/sh
# Tries the built program, $PROGRAM, from an empty folder.
set -eu
examples=$(dirname "$0")/../examples

"$PROGRAM" plan "$examples/kitchen.json" > out
grep -q '20:45' out
"$PROGRAM" --help | grep -q usage
