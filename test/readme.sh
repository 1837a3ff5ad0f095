#!/bin/sh
# Checks that README.md's examples print what it shows.
set -eu
. "$(dirname "$0")/helpers.sh"

# Prints the fenced block of this language that's under this heading.
block() {
  awk -v heading="$1" -v fence="\`\`\`$2" '
    is_open && /^```/ { exit }
    is_open { print }
    /^#+ / { sub(/^#+ /, ""); section = $0 }
    section == heading && $0 == fence { is_open = 1 }
    END { if (!is_open) { print "README.md has no " fence " under " heading > "/dev/stderr"; exit 1 } }
  ' "$example/../README.md"
}

"$PROGRAM" "$example" > out
block 'Run the example' text | diff - out

cp -R "$example" study
block 'Choosing who is covered' csv > study/contracts.csv
"$PROGRAM" study | sed -n '/^contract/,$p' > out
block 'Choosing who is covered' text | diff - out
