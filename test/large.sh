#!/bin/sh
# Runs the built program, $PROGRAM, on more marks than a county has: a square grid, which has far
# more loops than real leveling does. The runs are up to 0.2 mm out, and every 97th mark is
# published 5 cm too high. Just those have to be found disturbed. Then one run is misbooked by
# 0.1 m, and has to be the only suspect. The CSV has to say what the report does.
set -e
side=${1:-120}
scratch=$(mktemp -d)
trap 'rm -rf "$scratch"' EXIT
cd "$scratch"

awk -v side="$side" '
  function height(mark) { return 200 + 90 * sin(mark / 7) }
  function level(from, to) {
    error = ((from * 31 + to * 17) % 5 - 2) / 10000
    printf "M%d,M%d,%.5f,%.1f,%s\n", from, to, height(to) - height(from) + error, 1 + to % 9 / 4,
      from % 3 ? "second" : "first" > "book.csv"
  }
  BEGIN {
    print "name,height_m" > "list.csv"
    print "from,to,rise_m,length_km,order" > "book.csv"
    for (mark = 0; mark < side * side; mark++) {
      printf "M%d,%.4f\n", mark, height(mark) + (mark % 97 ? 0 : 0.05) > "list.csv"
      if (mark % 97 == 0) print "M" mark > "moved"
      if (mark % side) level(mark - 1, mark)
      if (mark >= side) level(mark - side, mark)
    }
  }'

"$PROGRAM" book.csv list.csv --retire M1 > report

sort moved > expected
awk '/^M.* disturbed(:|$)/ { print $1 }' report | sort | diff expected -

# Retiring M1 leaves the corner on a spur.
test "$(awk '/ disturbed: hangs on an unchecked run$/ { print $1 }' report)" = M0

moved=$(($(wc -l < moved)))
sound=$((side * side - moved - 1))
grep -qx "$sound confirmed, $moved disturbed, 0 unsettled; $sound held fixed" report
test "$(tail -n 1 report)" = "M1       confirmed, held fixed  retired"
test "$(grep -c 'in doubt' report)" = 0

awk -F, -v OFS=, -v line=$((side * side)) '
  NR == line { $3 = sprintf("%.5f", $3 + 0.1) }
  NR == 1 || NR == line { print > "blunder.csv" }
  { print }' book.csv > misbooked.csv

"$PROGRAM" misbooked.csv list.csv --all-runs > report
grep -qx "Part 1 has runs that don't close, so its verdicts are in doubt." report
test "$(grep -cE ' (passes|fails|suspect)$' report)" = $((2 * side * (side - 1)))
test "$(awk '/ suspect$/ { print $1 "," $2 }' report)" = "$(tail -n 1 blunder.csv | cut -d, -f1,2)"

"$PROGRAM" misbooked.csv list.csv --csv > saved.csv 2> warnings
awk 'NF == 0 { exit } NR > 1 { gsub(/[+,:]/, ""); print $1, $2, $3, $4, $5, $6, $7 }' report > expected
awk -F, 'NR > 1 { print $1, $2, $3, $4, $5, $6, $7 }' saved.csv | diff expected -
test "$(awk '/ suspect$/ { print $1 "," $2 }' warnings)" = "$(tail -n 1 blunder.csv | cut -d, -f1,2)"
"$PROGRAM" misbooked.csv saved.csv --all-runs | diff report -

"$PROGRAM" misbooked.csv list.csv --leave-out blunder.csv > report
test "$(grep -c 'in doubt' report)" = 0
grep -qx "$((sound + 1)) confirmed, $moved disturbed, 0 unsettled; $((sound + 1)) held fixed" report
