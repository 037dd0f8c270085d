#!/bin/sh
# Runs the built program, $PROGRAM, on the sample survey.
set -e
sample="$(cd "$(dirname "$0")/../sample" && pwd)"
scratch=$(mktemp -d)
trap 'rm -rf "$scratch"' EXIT
cd "$scratch"

"$PROGRAM" "$sample/field_book.csv" "$sample/published.csv" > report
diff "$sample/report.txt" report

code=0
"$PROGRAM" missing "$sample/published.csv" 2> error || code=$?
test "$code" = 2
grep -q 'no such file or folder' error

code=0
"$PROGRAM" "$sample/field_book.csv" "$sample/published.csv" > /dev/full 2> error || code=$?
test "$code" = 3
grep -q 'the output is incomplete' error

"$PROGRAM" "$sample/field_book.csv" "$sample/published.csv" --add-runs "$sample/new_runs.csv" > report
test "$(tail -n 1 report)" = "DEPOT    confirmed, held fixed  disturbed"

# A name reaches the CSV byte for byte, whatever control characters it has.
printf 'name,height_m\nA\033[1m,\n"B\r\nC",\n' > list.csv
head -n 1 "$sample/field_book.csv" > book.csv
"$PROGRAM" book.csv list.csv --csv > saved.csv
printf '%s,,,,,unsettled,no,no published height\n' "$(printf 'A\033[1m,1')" "$(printf '"B\r\nC",2')" > rows
tail -n +2 saved.csv | cmp rows -

code=0
"$PROGRAM" book.csv list.csv --csv > /dev/full 2> error || code=$?
test "$code" = 3
grep -q 'the output is incomplete' error

# If its warnings can't be written, there's no CSV. Where there are none, that doesn't matter.
sed 's/-3.4830/-3.5830/' "$sample/field_book.csv" > misbooked.csv
code=0
"$PROGRAM" misbooked.csv "$sample/published.csv" --csv > saved.csv 2> /dev/full || code=$?
test "$code" = 3
test ! -s saved.csv
"$PROGRAM" "$sample/field_book.csv" "$sample/published.csv" --csv > saved.csv 2> /dev/full
