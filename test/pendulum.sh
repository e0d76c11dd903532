#!/bin/sh
# Builds the pendulum, and checks what it prints for README.md's run, at rest and for a bad angle.
set -eu

folder=$(mktemp -d)
trap 'rm -rf "$folder"' EXIT
stet build examples/pendulum/main.stet -o "$folder/pendulum"

fail() {
  printf '%s\nThe pendulum printed:\n%s\n' "$1" "$output"
  exit 1
}

# Runs the pendulum, and keeps what it prints with single spaces between the columns.
swing() {
  status=0
  "$folder/pendulum" "$@" > "$folder/output" 2>&1 || status=$?
  output=$(sed 's/^ *//; s/  */ /g' "$folder/output")
}

expect_status() { [ "$status" = "$1" ] || fail "It exited with $status, and not $1."; }
expect_line() { echo "$output" | grep -qxF -- "$1" || fail "This line is missing: $1"; }
expect_rows() { [ "$(echo "$output" | grep '^[0-9]')" = "$1" ] || fail "The rows should be: $1"; }

swing
expect_status 0
expect_line "5 7.9e-13 2.0e-28 2.2e-60"
expect_line "Double (order 20) parts after 16.75 s."
expect_line "Double-double (order 38) parts after 36 s."
expect_line "Quad-double (order 75) parts after 64 s."

swing --top 0 --middle 0 --bottom 0 --seconds 7
expect_status 0
expect_rows "5 0.0e0 0.0e0 0.0e0
7 0.0e0 0.0e0 0.0e0"
expect_line "Double (order 20) is still on the path after 7 s."
expect_line "Double-double (order 38) is still on the path after 7 s."
expect_line "Quad-double (order 75) is still on the path after 7 s."

swing --top 400
expect_status 2
expect_rows ""
echo "$output" | grep -qF "from -360 to 360" || fail "It doesn't say which angles are allowed."
