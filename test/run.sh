#!/bin/sh
# Tests the output and exit codes of the built program, $PROGRAM. It runs in an empty folder.
set -eu

# Runs a command, saves what it prints in the files out and err, and checks its exit code.
expect_exit() {
  expected_code=$1
  shift
  code=0
  "$@" > out 2> err || code=$?
  if [ "$code" != "$expected_code" ]; then
    echo "$*: expected exit code $expected_code, but got $code: $(cat err)"
    exit 1
  fi
}

expect_text() {
  grep -qF -- "$2" "$1" || { echo "expected '$2' in $1, but got: $(cat "$1")"; exit 1; }
}

example=$(dirname "$0")/../example

expect_exit 0 "$PROGRAM" "$example" --today 2027-01-14 --out results
expect_text results/changes.csv 'CV-101,Answer,2,2027-01-12,2027-01-14,Rule 6(c)'
expect_text results/conflicts.csv 'CV-104,Reply,6,2027-01-15,reply before filing'
expect_text results/notices.txt 'Witness list is now due on 2027-01-08.'
expect_text results/edits.csv 'CV-109,Hearing,14,reset_from,'
expect_text err 'deadlines: edits.csv has 1 edit to make before another closure'

# The results were saved, even if the summary can't be printed.
if [ -c /dev/full ]; then
  expect_exit 0 sh -c '"$@" > /dev/full' sh "$PROGRAM" "$example" --today 2027-01-14 --out unseen
  expect_text err 'the results were saved'
  expect_text err 'edits.csv has 1 edit'
  cmp results/notices.txt unseen/notices.txt

  # The same goes for the reminder about the edits.
  expect_exit 0 sh -c '"$@" 2> /dev/full' sh "$PROGRAM" "$example" --today 2027-01-14 --out unheard
  cmp results/edits.csv unheard/edits.csv
fi

# A pipe in place of the docket is refused, and isn't waited for.
cp -r "$example" piped
rm piped/cases.csv
mkfifo piped/cases.csv
expect_exit 2 "$PROGRAM" piped --today 2027-01-14 --out other
expect_text err "it's a pipe"

expect_exit 3 "$PROGRAM" "$example" --today 2027-01-14 --out results
expect_text err 'exists'

expect_exit 2 "$PROGRAM" missing --today 2027-01-14 --out other
expect_text err 'no such file or folder'

expect_exit 0 "$PROGRAM" --help
expect_text out usage
