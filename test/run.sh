#!/bin/sh
# Runs the built program, $PROGRAM, on the example study. It starts in an empty folder.
set -eu
example=$(dirname "$0")/../example

"$PROGRAM" "$example" --books > out
grep -qx 'Recommended: early' out

# The same seed repeats a run exactly, and another seed doesn't.
"$PROGRAM" "$example" --books | cmp - out
"$PROGRAM" "$example" --books --seed 2 > other
if cmp -s out other; then echo "the seed changed nothing"; exit 1; fi

# The real vector instructions give the plain version's answers.
"$PROGRAM" "$example" --books --plain | cmp - out
"$PROGRAM" "$example" > counts
sed '/^Recommended/q' out | cmp - counts

# The README shows what the example really prints.
readme_from() {
  sed -n "/^    $1/,/$2/s/^\(    \)\{0,1\}//p" "$example/../README.md"
}

readme_from 'households  ' '^    Recommended' | diff - counts

# And what it prints with the README's contracts that choose their cover.
cp -R "$example" covered
readme_from 'name,' '^$' > covered/contracts.csv
"$PROGRAM" covered | sed -n '/^contract/,$p' > covered.out
readme_from 'contract \{13\}premium' '^    Recommended' | diff - covered.out

# And what it says of a deadline of two months for "early but slow".
cp -R "$example" hurried
sed '1s/$/,deadline_months/; 2,$s/$/,/; /^early but slow/s/$/2/' "$example/contracts.csv" \
  > hurried/contracts.csv
"$PROGRAM" hurried | tr -s ' ' > hurried.out
grep -qx 'early but slow 150 169,456 84.1% 86.9% 50,198 0' hurried.out

# A contract that misses its deadline is marked, and can still be recommended.
{ head -n 1 hurried/contracts.csv; echo w4,70,40,4,3,1400,20,2; } > missed.csv
mv missed.csv hurried/contracts.csv
"$PROGRAM" hurried > missed.out
grep -q '^w4 .* 0  misses its deadline$' missed.out
grep -qx 'Recommended: w4' missed.out

# A month that's missing from the middle of a season is refused.
cp -R "$example" short
sed 88d "$example/pasture.csv" > short/pasture.csv
status=0
"$PROGRAM" short 2> refusal || status=$?
test $status = 1
grep -q 'pasture.csv: in season "2009 long"' refusal

# With no column of months, it shows as a season with a length of its own.
sed 88d "$example/pasture.csv" | cut -d, -f1,3- > short/pasture.csv
"$PROGRAM" short | tr -s ' ' > slipped
grep -qx 'past seasons of 6 months 1 2009 long' slipped

# With long droughts, "worst only" replaces many herds, but "early" keeps more.
"$PROGRAM" "$example" --block 8 | grep -qx 'Recommended: early'
