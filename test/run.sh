#!/bin/sh
# Tests the output and exit codes of the built program, $PROGRAM.
set -eu

scratch=$(mktemp -d)
trap 'rm -rf "$scratch"' EXIT
cd "$scratch"

# Runs a command, saves what it prints in the files out and err, and checks its exit code.
expect_exit() {
  expected_code=$1
  shift
  code=0
  "$@" > out 2> err || code=$?
  if [ "$code" != "$expected_code" ]; then
    echo "$*: expected exit code $expected_code, but got $code: $(cat err)"
    exit 1
  fi
}

expect_text() {
  grep -qF -- "$2" "$1" || { echo "expected '$2' in $1, but got: $(cat "$1")"; exit 1; }
}

examples=$(dirname "$0")/../examples

expect_exit 0 "$PROGRAM" "$examples/salkantay.json"
diff "$examples/salkantay.prices.txt" out

# README.md shows just what that prints.
sed -n '/^```text$/,/^```$/p' "$examples/../README.md" | grep -v '^```' | diff - out

expect_exit 2 "$PROGRAM" missing
expect_text err 'no such file or folder'

expect_exit 0 "$PROGRAM" --help
expect_text out usage

# Every write to /dev/full fails, as on a full disk.
price_to_full_disk() { "$PROGRAM" "$examples/salkantay.json" > /dev/full; }
expect_exit 3 price_to_full_disk
head -n 1 err | grep -q '^trek-price: the output is incomplete:'
