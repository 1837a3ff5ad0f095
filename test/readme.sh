#!/bin/sh
# Checks that README.md's examples print what it shows.
set -eu
. "$(dirname "$0")/helpers.sh"

# Prints the first fenced block of this language under this heading, or fails if there's none.
block() {
  awk -v heading="$1" -v fence="\`\`\`$2" '
    is_open && /^```/ { exit }
    is_open { print }
    /^#+ / { sub(/^#+ /, ""); section = $0 }
    section == heading && $0 == fence { is_open = 1 }
    END { if (!is_open) exit 1 }
  ' "$example/../README.md"
}

# The commands run as they're shown, but with the program already built.
mkdir tmp
ln -s "$PROGRAM" tmp/main
cp -R "$example" example

block 'Run the example' sh | grep -vx 'stet build' | sh -e > out
block 'Run the example' text | diff - out

block 'The books' sh | sh -e > out
block 'The books' text > expected
grep -Fx -f expected out | diff expected -

block 'Choosing who is covered' csv > example/contracts.csv
tmp/main example | sed -n '/^contract/,$p' > out
block 'Choosing who is covered' text | diff - out
