# What the scripts here share. Each starts in an empty folder, with the built program as $PROGRAM.
example=$(dirname "$0")/../example

# Prints a report up to its recommendation, which leaves out any books.
without_books() {
  sed -E '/^(Recommended|No recommendation):/q' "$1"
}

# Checks that counting and bookkeeping agree on the run with these arguments. Their reports are left
# in counts.out and books.out.
check_lanes() {
  "$PROGRAM" "$@" > counts.out
  "$PROGRAM" "$@" --books > books.out
  without_books books.out | diff counts.out -
}

# The same, and that the plain version agrees with them.
check_engines() {
  check_lanes "$@"
  "$PROGRAM" "$@" --books --plain > plain.out
  diff books.out plain.out
}
