#!/bin/sh
# Runs README.md's example as it's shown, and expects the report and the script that it shows.
set -eu

readme=$(dirname "$0")/../README.md

# Prints the blocks of code whose language matches a pattern.
blocks() {
  awk -v opening="^...($1)\$" '/^```/ { inside = $0 ~ opening; next } inside' "$readme"
}

# The program is already built, so this stands in for the example's `stet release -o PATH`.
stet() {
  mkdir "$(dirname "$3")"
  printf '#!/bin/sh\nexec "$PROGRAM" "$@"\n' > "$3"
  chmod +x "$3"
}

blocks 'text|python' > expected
test -s expected

# As in a terminal, the example goes on after `migrate` exits with 1.
(set +e; export TMPDIR="$PWD"; eval "$(blocks sh)") > printed 2>&1
diff expected printed
