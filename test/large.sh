#!/bin/sh
# Compares the lanes with the plain version on long futures, on many households, and on the largest
# numbers that the files allow.
set -eu
. "$(dirname "$0")/helpers.sh"

cp -R "$example" long
head -n 19 "$example/herds.csv" > long/herds.csv
check_engines long --futures 1 --seasons 2000

cp -R "$example" many
awk 'BEGIN { print "animals"; for (i = 0; i < 5001; i++) print i % 450 }' > many/herds.csv
check_engines many --futures 1 --seasons 4

# Writes the scheme for a herd that doubles, up to its limit, in every season that isn't bad.
# Its arguments are the largest herd, the budget, and the living cost and value of milk.
write_scheme() {
  cat > extreme/scheme.json <<END
{"budget": $2, "premium_limit": 10000000, "herding": {
  "viable_herd": $1, "largest_herd": $1, "living_cost": $3, "milk_value": $3,
  "restock_price": 1, "birth_percent": 100, "hunger_line": 100, "bare_death_percent": 100,
  "bad_season_percent": 100, "local_spread": 0}}
END
}

mkdir extreme
printf '%s\n' season,pasture,fodder_cost,sale_price good,1000,1,1 dry,50,10000000,10000000 \
  > extreme/pasture.csv
printf '%s\n' name,trigger,exit,watch_months,delay_months,sum_insured,loading \
  most,1000,999,1,0,10000000,0 latest,1000,0,12,1000,10000000,1000 > extreme/contracts.csv

printf '%s\n' animals 1000000 0 > extreme/herds.csv
write_scheme 1000000 10000000 10000000
check_engines extreme --futures 1 --seasons 2000

# Each season fits in a lane here, but the deaths of a million seasons don't.
printf '%s\n' animals 32767 > extreme/herds.csv
write_scheme 32767 1 0
check_engines extreme --futures 1 --seasons 1000000 --block 1000000

# Pays by the animal at the largest caps, and then gives one small herd the budget of 5,001.
printf '%s\n' name,trigger,exit,watch_months,delay_months,sum_insured,loading,max_herd,max_insured \
  all,1000,999,1,0,10000000,0,,1000000 one,1000,0,1,0,10000000,1000,1,1000000 > extreme/contracts.csv
printf '%s\n' animals 1000000 999999 1 0 > extreme/herds.csv
write_scheme 1000000 10000000 10000000
check_engines extreme --futures 1 --seasons 2000

awk 'BEGIN { print "animals\n1"; for (i = 0; i < 5000; i++) print 32767 - i }' > extreme/herds.csv
write_scheme 32767 10000000 0
check_engines extreme --futures 1 --seasons 20

# Hurries the longest delay by the least and the most, for the largest herd and budget.
printf '%s\n' season,pasture,fodder_cost,sale_price good,1000,1,1 > extreme/pasture.csv
awk 'BEGIN { for (i = 0; i < 12; i++) print "dry,50,10000000,10000000" }' >> extreme/pasture.csv
printf '%s\n' name,trigger,exit,watch_months,delay_months,sum_insured,loading,deadline_months \
  least,1000,999,1,1000,10000000,0,1 most,1000,0,12,1000,10000000,1000,12 > extreme/contracts.csv
printf '%s\n' animals 1000000 0 > extreme/herds.csv
write_scheme 1000000 10000000 10000000
check_engines extreme --futures 1 --seasons 2000
