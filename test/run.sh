#!/bin/sh
# Runs the built program, $PROGRAM, with its Python, on the examples.
set -eu
tests=$(dirname "$0")
examples=$tests/../examples

# Runs the program, saves what it prints in the files out and err, and checks its exit code.
expect_exit() {
  expected_code=$1
  shift
  code=0
  "$PROGRAM" "$@" > out 2> err || code=$?
  if [ "$code" != "$expected_code" ]; then
    echo "$*: expected exit code $expected_code, but got $code: $(cat err)"
    exit 1
  fi
}

expect_text() {
  grep -qF -- "$2" "$1" || { echo "expected '$2' in $1, but got: $(cat "$1")"; exit 1; }
}

expect_exit 0 allocate "$examples/estonia.json" "$examples/town.json"
diff "$tests/files/town-seats.txt" out

expect_exit 2 allocate "$examples/estonia.json" missing
expect_text err 'no such file or folder'

expect_exit 1 compare "$examples/estonia.json" "$examples/lost-seat.json"
expect_text out 'The first award that differs is seat 7 in district Parish.'

expect_exit 0 allocate "$examples/d-hondt.json" "$examples/harbour.json" --decisions "$examples/lots.json"
expect_text out '7 seats: 7 awarded (2 by tie decision), 0 awaiting a tie decision'

expect_exit 1 compare "$examples/d-hondt.json" "$examples/harbour.json" --decisions "$examples/lots.json"
expect_text out 'effect: the older module goes against a tie decision'

expect_exit 0 allocate "$examples/d-hondt.json" "$examples/harbour.json" --decisions "$examples/order.json"
expect_text out '7 seats: 7 awarded (2 by tie decision), 0 awaiting a tie decision'

expect_exit 1 near-ties "$examples/estonia.json"
expect_text out '21185  elections'
expect_text out 'Election 3551: P1 at the quota for its seat 2, in a district of 7'

expect_exit 0 near-ties "$examples/estonia.json" --show 3551
mv out close.json
expect_exit 1 compare "$examples/estonia.json" close.json
expect_text out 'P1: older 1, exact 2'
