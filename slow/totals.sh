#!/bin/sh
# Adds up books that are too large for a Size: 800 households are each paid 10,000,000 shillings in
# each of 100 seasons of 100,000 futures, and never spend any. Run it in an empty folder, with the
# built program as $PROGRAM.
set -eu

mkdir study
printf '%s\n' season,pasture,fodder_cost,sale_price good,100,1,1 > study/pasture.csv
awk 'BEGIN { print "animals"; for (i = 0; i < 800; i++) print 1 }' > study/herds.csv
printf '%s\n' name,trigger,exit,watch_months,delay_months,sum_insured,loading \
  always,1000,999,1,0,1,0 > study/contracts.csv
cat > study/scheme.json <<END
{"budget": 10000000, "premium_limit": 1, "herding": {
  "viable_herd": 1, "largest_herd": 1, "living_cost": 0, "milk_value": 0,
  "restock_price": 1, "birth_percent": 0, "hunger_line": 1, "bare_death_percent": 0,
  "bad_season_percent": 1, "local_spread": 0}}
END

# The last season's payout is still on its way when a future ends.
"$PROGRAM" study --books --futures 100000 --seasons 100 > out
tr -s ' ' < out | grep -qx 'always 79,200,000,000,000,000 0 0 0 0 79,200,000,000,000,000'
tr -s ' ' < out | grep -qx 'always 80,000,000,000,000,000 800,000,000,000,000 79,200,000,000,000,000'
