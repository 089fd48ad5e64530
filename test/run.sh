#!/bin/sh
# Runs the built program, $PROGRAM, on the demo.
set -eu
demo=$(dirname "$0")/../demo

"$PROGRAM" "$demo/procedures.json" "$demo/household.json" > out
diff "$demo/report.txt" out

code=0
"$PROGRAM" "$demo/procedures.json" missing 2> err || code=$?
[ "$code" = 2 ]
grep -qF 'no such file or folder' err
