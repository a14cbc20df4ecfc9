#!/bin/sh
# Tests the output and exit codes of the built program, $PROGRAM. It runs in an empty folder.
set -eu

# Runs a command, saves what it prints in the files out and err, and checks its exit code.
expect_exit() {
  expected_code=$1
  shift
  code=0
  "$@" > out 2> err || code=$?
  if [ "$code" != "$expected_code" ]; then
    echo "$*: expected exit code $expected_code, but got $code: $(cat err)"
    exit 1
  fi
}

expect_text() {
  grep -qF -- "$2" "$1" || { echo "expected '$2' in $1, but got: $(cat "$1")"; exit 1; }
}

printf 'a,b\nx,y\nx,\n' > in.csv
expect_exit 0 "$PROGRAM" in.csv -q a -q b
expect_text out '<svg'
expect_exit 0 "$PROGRAM" in.csv -q a -q b --table
expect_text out 'x,,1'

expect_exit 2 "$PROGRAM" missing -q a -q b
expect_text err 'no such file or folder'

# The responses are never overwritten, however they're read and whatever they're called. Another
# file is, even if it has the same contents.
cp in.csv kept.csv
ln -s in.csv link.csv
ln in.csv twin.csv
for input in in.csv link.csv twin.csv; do
  for operand in "$input" /dev/stdin ""; do
    for output in in.csv "$PWD/in.csv" link.csv twin.csv; do
      expect_exit 2 "$PROGRAM" $operand -q a -q b -o "$output" < "$input"
      expect_text err '--out is the input file'
      cmp "$output" kept.csv
    done
    cp kept.csv other.csv
    expect_exit 0 "$PROGRAM" $operand -q a -q b -o other.csv < "$input"
    expect_text other.csv '<svg'
  done
done

expect_exit 0 "$PROGRAM" --help
expect_text out usage
