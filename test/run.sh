#!/bin/sh
# Runs the built program, $PROGRAM, on the sample.
set -eu
sample=$(dirname "$0")/../sample

"$PROGRAM" statements "$sample/journals.json" "$sample/holdings.csv" > statements.csv
diff "$sample/statements.csv" statements.csv

"$PROGRAM" statements "$sample/journals.json" "$sample/holdings.csv" --years > years.csv
diff "$sample/years.csv" years.csv

"$PROGRAM" claims "$sample/journals.json" "$sample/holdings.csv" "$sample/subscriptions.csv" \
  --as-of 1995-10 > claims.csv
diff "$sample/claims.csv" claims.csv

code=0
"$PROGRAM" audit "$sample/journals.json" "$sample/holdings.csv" > audit.txt || code=$?
diff "$sample/audit.txt" audit.txt
test "$code" = 1
