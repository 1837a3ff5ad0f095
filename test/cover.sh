#!/bin/sh
# Runs contracts that choose their cover on four of the example's years and 70 of its households.
set -eu
. "$(dirname "$0")/helpers.sh"

mkdir study
cp "$example/scheme.json" study
grep -E '^(season|2008|2009|2010|2011)' "$example/pasture.csv" > study/pasture.csv
head -n 71 "$example/herds.csv" > study/herds.csv
cat > study/contracts.csv <<END
name,trigger,exit,watch_months,delay_months,sum_insured,loading,min_herd,max_herd,max_insured
early,70,40,3,0,1400,20,,,
early small herds,70,40,3,0,1400,20,,120,
early by the animal,70,40,3,0,1400,20,,,400
slow and capped,70,40,3,3,1400,20,60,150,80
five animals,70,40,3,0,1400,20,,,5
END

cat > expected <<END
households                                70
past seasons                               8
past seasons of 5 months                   4
past seasons of 7 months                   4
futures                                   16
seasons in each future                    10
herds followed                         1,120
bad seasons that they met              3,924
animals needed to live on                 50
budget, KSh a household a season       6,000
premium limit, KSh an animal a season    200

contract             premium  herds stayed  share  at end  bad, unpaid  bad, late
slow and capped          104           280  25.0%   26.7%        1,197        705
early by the animal       48           279  24.9%   25.5%          247          0
early                    371           259  23.1%   24.7%          247          0  above the limit
five animals           1,200           259  23.1%   24.7%          247          0  above the limit
early small herds        371           228  20.4%   21.6%        1,880          0  above the limit
no insurance               0           194  17.3%   18.0%        3,924          0

cover                households  animals insured  cost a season  largest payout
slow and capped              52            4,062        419,990          26,011
early by the animal          70            8,926        419,985          42,021
early                        70                -        419,979          18,867
five animals                 70              350        419,979          18,867
early small herds            39                -        419,995          33,864
no insurance                  0                -              0               0

Recommended: slow and capped
END

check_engines study --futures 16 --seasons 10
diff expected counts.out
