#!/bin/sh
# A largest_herd that no herd reaches changes no number, and costs little time.
set -eu
. "$(dirname "$0")/helpers.sh"

# Copies the example into ./study, with these changes to its scheme.
write_study() {
  rm -rf study
  cp -R "$example" study
  sed "$1" "$example/scheme.json" > scheme.json
}

set_limit() {
  sed "s/\"largest_herd\": 400/\"largest_herd\": $1/" scheme.json > study/scheme.json
}

# Runs ./study with these options. A larger limit has to give the same report as 32,767, in twice
# the processor time. That's counted in whole seconds, so it gets up to two more.
check_limits() {
  set_limit 32767
  ("$PROGRAM" study "$@" > expected; times > spent)
  seconds=$(awk -F '[ms]' 'NR == 2 { print int(2 * (60 * $1 + $2)) + 2 }' spent)
  for limit in 32768 100000 1000000; do
    set_limit $limit
    (ulimit -t "$seconds"; exec "$PROGRAM" study "$@" > out) ||
      { echo "at $limit, $* failed or took over $seconds s"; exit 1; }
    diff expected out
  done
}

write_study ''
check_limits --futures 20000
sed -n '/^contract/,$p' out > ranking
diff - ranking <<END
contract           premium  herds stayed  share  at end  bad, unpaid   bad, late
early                  150     3,282,714  82.0%   84.8%      997,111           0
worst only              32     3,212,931  80.3%   83.8%    5,684,034           0
generous               277     3,180,283  79.4%   82.4%      713,426           0  above the limit
early but slow         150     3,107,530  77.6%   81.7%      997,111   5,342,713
first month            110     3,079,623  76.9%   79.7%      868,717           0
season's end           217     2,902,441  72.5%   77.5%    1,125,646  10,683,347  above the limit
cash every season      158     2,832,414  70.8%   74.7%            0           0
no insurance             0     2,644,719  66.1%   67.9%   11,808,993           0

Recommended: early
END

# Births alone would take a herd past 32,767 in these long futures, but droughts hold it back.
write_study 's/"birth_percent": 14/"birth_percent": 6/'
check_limits --futures 2000 --seasons 80
check_limits --futures 300 --seasons 80 --books

# And here forced sales do.
write_study 's/"living_cost": 6000/"living_cost": 200000/'
check_limits --futures 2000 --seasons 80

# These have 3,000 households and 60 contracts, which pay evenly or choose their cover.
write_study ''
awk 'BEGIN { print "animals"; for (i = 0; i < 3000; i++) print 20 + i % 381 }' > study/herds.csv
for cover in , 120, ,400; do
  awk -v cover=$cover 'BEGIN {
    print "name,trigger,exit,watch_months,delay_months,sum_insured,loading,max_herd,max_insured"
    for (i = 0; i < 60; i++) print i "," 60 + i % 5 * 5 ",35," 1 + i % 4 "," i % 3 ",1400,20," cover
  }' > study/contracts.csv

  check_limits --futures 240
  check_limits --futures 1 --books
done
