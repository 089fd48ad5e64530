#!/bin/sh
# Runs the built program, $PROGRAM, on the owner's cases. Each folder in cases/ has the two files to
# read, and the report or the JSON that they should give.
set -eu

for case in "$(dirname "$0")"/cases/*; do
  if [ -f "$case/screening.json" ]; then
    "$PROGRAM" "$case/tables.json" "$case/household.json" --json > out
    diff "$case/screening.json" out
  else
    "$PROGRAM" "$case/tables.json" "$case/household.json" > out
    diff "$case/report.txt" out
  fi
done
