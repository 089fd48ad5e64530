#!/bin/sh
# Runs the built program, $PROGRAM, on the owner's cases. Each folder in cases/ has the two files to
# read, any further options, and the report, the JSON or the error that they should give.
set -eu

run_case() {
  options=
  if [ -f "$case/options.txt" ]; then options=$(cat "$case/options.txt"); fi
  "$PROGRAM" "$case/tables.json" "$case/household.json" $options "$@" > out
}

for case in "$(dirname "$0")"/cases/*; do
  if [ -f "$case/error.txt" ]; then
    code=0
    run_case 2> err || code=$?
    [ "$code" = 1 ]
    [ ! -s out ]
    diff "$case/error.txt" err
  elif [ -f "$case/screening.json" ]; then
    run_case --json
    diff "$case/screening.json" out
  else
    run_case
    diff "$case/report.txt" out
  fi
done
