#!/bin/sh
# Runs the README's example through the built program, $PROGRAM. It starts in an empty folder.
set -eu

examples=$(dirname "$0")/../examples

"$PROGRAM" "$examples/shop.json" "$examples/job.json" > out
diff "$examples/report.txt" out

code=0
"$PROGRAM" "$examples/shop.json" missing.json > out 2> err || code=$?
test "$code" = 2
test ! -s out
grep -qF 'missing.json: no such file or folder' err
