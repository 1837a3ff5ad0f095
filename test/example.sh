#!/bin/sh
# Runs the example study on the real vector instructions, with each engine and other options.
set -eu
. "$(dirname "$0")/helpers.sh"

check_engines "$example"
grep -qx 'Recommended: early' books.out

# The same seed repeats a run exactly, and another seed doesn't.
"$PROGRAM" "$example" --books | cmp - books.out
"$PROGRAM" "$example" --books --seed 2 > other.out
if cmp -s books.out other.out; then echo "the seed changed nothing"; exit 1; fi

# With long droughts, "worst only" replaces many herds, but "early" keeps more.
"$PROGRAM" "$example" --block 8 | grep -qx 'Recommended: early'
