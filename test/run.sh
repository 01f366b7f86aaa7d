#!/bin/sh
# Runs the built program, $PROGRAM, on a real file. It starts in an empty folder.
set -eu
examples=$(dirname "$0")/../examples

code=0
"$PROGRAM" "$examples/invoices.csv" > report || code=$?
test "$code" = 1
diff "$examples/report.txt" report

code=0
"$PROGRAM" --triage "$examples/invoices.csv" > triage || code=$?
test "$code" = 1
diff "$examples/triage.csv" triage

code=0
"$PROGRAM" missing.csv 2> error || code=$?
test "$code" = 2
grep -q 'no such file or folder' error

# A report that can't be written mustn't look like a finished run.
if [ -c /dev/full ]; then
  for option in '' --triage; do
    code=0
    "$PROGRAM" $option "$examples/invoices.csv" > /dev/full 2> error || code=$?
    test "$code" = 2
    grep -q 'the report is incomplete' error
  done
fi

"$PROGRAM" --help | grep -q usage
