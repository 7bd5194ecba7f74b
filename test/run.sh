#!/bin/sh
# Tests the output and exit codes of the built program, $PROGRAM. It runs in an empty folder.
set -eu

# Runs a command, saves what it prints in the files out and err, and checks its exit code.
expect_exit() {
  expected_code=$1
  shift
  code=0
  "$@" > out 2> err || code=$?
  if [ "$code" != "$expected_code" ]; then
    echo "$*: expected exit code $expected_code, but got $code: $(cat err)"
    exit 1
  fi
}

expect_text() {
  grep -qF -- "$2" "$1" || { echo "expected '$2' in $1, but got: $(cat "$1")"; exit 1; }
}

# Checks that the default search reaches these sizes, from degree 1 up.
expect_sizes() {
  shape=$1
  shift
  degree=1
  for size in "$@"; do
    expect_exit 0 "$PROGRAM" "$shape" "$degree"
    expect_text out "$shape, degree $degree: $size point"
    degree=$((degree + 1))
  done
}

# These are the sizes of Witherden and Vincent (2015).
expect_sizes triangle 1 3 6 6 7 12 15 16 19 25 28 33 37 42 49 55 60 67 73 79
expect_sizes tetrahedron 1 4 8 14 14 24 35 46 59 81

# The attempts run on several threads, in no fixed order, and still give the same report.
expect_exit 0 "$PROGRAM" triangle 12
mv out first
expect_exit 0 "$PROGRAM" triangle 12
diff first out

expect_exit 2 "$PROGRAM" square 3
expect_text err 'triangle, tetrahedron'

expect_exit 0 "$PROGRAM" --help
expect_text out usage
expect_text out '--from FILE'
expect_text out '--margin M'
expect_text out 'A wide margin costs points, or leaves no rule.'
