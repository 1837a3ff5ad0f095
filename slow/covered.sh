#!/bin/sh
# Runs 5,000 futures of the sweep whose contracts choose their cover, which has to take seconds and
# not minutes. With the larger budget, one household is paid more than a lane holds. Run it in an
# empty folder, with the program from `stet build` as $PROGRAM.
set -eu

sh "$(dirname "$0")/../test/sweep.sh"
timeout 30 "$PROGRAM" covered --futures 5000 > out
tr -s ' ' < out | grep -qx 'herds followed 15,120,000'

sed 's/"budget": 6000/"budget": 20000/' sweep/scheme.json > covered/scheme.json
timeout 30 "$PROGRAM" covered --futures 5000 > out
tr -s ' ' < out | grep -qx 'budget, KSh a household a season 20,000'
