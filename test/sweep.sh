#!/bin/sh
# Writes a designer's sweep of one district into ./sweep: the example's pasture and scheme, 3,000
# households and 60 contracts. Then compares the lanes with the plain version on one round of it.
# ./covered is the same sweep, with contracts that choose their cover. ./hurried adds deadlines.
# To time one, run `$PROGRAM sweep --futures 5000` afterward.
set -eu
. "$(dirname "$0")/helpers.sh"

mkdir -p sweep
cp "$example/pasture.csv" "$example/scheme.json" sweep

# The herds are roughly log-normal, around 110 animals.
awk 'BEGIN {
  print "animals"
  x = 1
  for (i = 0; i < 3000; i++) {
    normal = -6
    for (k = 0; k < 12; k++) { x = x * 16807 % 2147483647; normal += x / 2147483647 }
    animals = int(110 * exp(normal / 2))
    print (animals < 400 ? animals : 400)
  }
}' > sweep/herds.csv

{
  echo name,trigger,exit,watch_months,delay_months,sum_insured,loading
  for trigger in 60 65 70 75 80; do
    for watch in 1 2 3 12; do
      for delay in 0 1 3; do
        echo "t$trigger w$watch d$delay,$trigger,$((trigger - 30)),$watch,$delay,1400,20"
      done
    done
  done
} > sweep/contracts.csv

"$PROGRAM" sweep --futures 1 > counts.out
"$PROGRAM" sweep --futures 1 --plain > plain.out
diff counts.out plain.out

# The contracts take these covers in turn. The last gives the whole budget to the one smallest herd.
cp -R sweep covered
awk 'BEGIN { count = split(",, ,120, ,,400 60,150,80 ,,5 100,, ,25,", covers, " ") }
  { print $0 "," (NR == 1 ? "min_herd,max_herd,max_insured" : covers[NR % count + 1]) }
' sweep/contracts.csv > covered/contracts.csv

check_lanes covered --futures 1

# Those contracts take each deadline in turn, or none.
cp -R covered hurried
awk '{ print $0 "," (NR == 1 ? "deadline_months" : NR % 13 ? NR % 13 : "") }' \
  covered/contracts.csv > hurried/contracts.csv

check_lanes hurried --futures 1
