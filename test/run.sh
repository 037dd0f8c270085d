#!/bin/sh
# Runs the built program, $PROGRAM, on the sample survey.
set -e
sample="$(cd "$(dirname "$0")/../sample" && pwd)"
scratch=$(mktemp -d)
trap 'rm -rf "$scratch"' EXIT
cd "$scratch"

"$PROGRAM" "$sample/field_book.csv" "$sample/published.csv" > report
diff "$sample/report.txt" report

code=0
"$PROGRAM" missing "$sample/published.csv" 2> error || code=$?
test "$code" = 2
grep -q 'no such file or folder' error

code=0
"$PROGRAM" "$sample/field_book.csv" "$sample/published.csv" > /dev/full 2> error || code=$?
test "$code" = 3
grep -q 'the output is incomplete' error

"$PROGRAM" "$sample/field_book.csv" "$sample/published.csv" --add-runs "$sample/new_runs.csv" > report
test "$(tail -n 1 report)" = "DEPOT    confirmed, held fixed  disturbed"
