#!/bin/sh
# Gives the example's contracts deadlines.
set -eu
. "$(dirname "$0")/helpers.sh"

# With a deadline of two months, "early but slow" is never late.
cp -R "$example" study
sed '1s/$/,deadline_months/; 2,$s/$/,/; /^early but slow/s/$/2/' "$example/contracts.csv" \
  > study/contracts.csv
"$PROGRAM" study | tr -s ' ' > hurried.out
grep -qx 'early but slow 150 169,456 84.1% 86.9% 50,198 0' hurried.out

# A contract that misses its deadline is marked, and can still be recommended.
{ head -n 1 study/contracts.csv; echo w4,70,40,4,3,1400,20,2; } > missed.csv
mv missed.csv study/contracts.csv
"$PROGRAM" study > missed.out
grep -q '^w4 .* 0  misses its deadline$' missed.out
grep -qx 'Recommended: w4' missed.out
