#!/bin/sh
# Takes a month out of the middle of one of the example's seasons.
set -eu
. "$(dirname "$0")/helpers.sh"

# The column of months shows the gap, so the file is refused.
cp -R "$example" study
sed 88d "$example/pasture.csv" > study/pasture.csv
status=0
"$PROGRAM" study 2> refusal || status=$?
test $status = 1
grep -q 'pasture.csv: in season "2009 long"' refusal

# Without that column, it shows as a season with a length of its own.
sed 88d "$example/pasture.csv" | cut -d, -f1,3- > study/pasture.csv
"$PROGRAM" study | tr -s ' ' > slipped.out
grep -qx 'past seasons of 6 months 1 2009 long' slipped.out
