#!/bin/sh
# Thousands of overlapping grants are planned in seconds. The planner checks its own answers, so this
# only has to see that it finishes.
set -e

# Writes 50,000 expenses over about three years, and GRANTS grants that each last up to LENGTH days
# and list a quarter of the CATEGORIES. The grants add up to about PERCENT of the expenses.
write_books() {
  awk -v grants="$1" -v length_="$2" -v categories="$3" -v percent="$4" '
    function date(n) { return sprintf("%d-%02d-%02d", 2027 + int(n / 336), n % 336 / 28 + 1, n % 28 + 1) }
    BEGIN {
      srand(1)
      print "grant,total,start,end,category,cap" > "grants.csv"
      for (g = 0; g < grants; g++) {
        start = int(rand() * 900)
        total = rand() * 50000 * 1000 / grants * percent / 100
        terms = sprintf("%.2f,%s,%s", total, date(start), date(start + int(rand() * length_)))
        for (c = 0; c < categories; c++)
          if (rand() < 0.25) printf "G%d,%s,c%d,%.2f\n", g, terms, c, rand() * total * 16 / categories > "grants.csv"
      }
      print "id,date,category,amount" > "expenses.csv"
      for (e = 0; e < 50000; e++)
        printf "E%d,%s,c%d,%.2f\n", e, date(int(rand() * 1000)), rand() * categories, rand() * 1000 > "expenses.csv"
    }'
}

# Each of these plans takes a few seconds. The limit is on processor time, so a busy machine is fine.
plan() {
  (ulimit -t 30; "$PROGRAM" grants.csv expenses.csv > plan.txt) || { echo "no plan in 30 s: $*"; exit 1; }
}

# Money that's short, about right or plentiful, in few categories or many, from long or short grants.
for shape in "5000 500 30 80" "5000 500 30 100" "5000 500 30 300" "3000 200 100 100" "50000 3 4 200"; do
  write_books $shape
  plan "$shape"
done

# Each grant takes the older of its two costs, and then the last one makes them all move along.
awk '
  BEGIN {
    year = ",2027-01-01,2027-12-31,"
    print "grant,total,start,end,category,cap\nLast,1" year "c0,1" > "grants.csv"
    print "id,date,category,amount" > "expenses.csv"
    for (at = 0; at < 15000; at++) {
      print "G" at ",1" year "c" at ",1\nG" at ",,,,c" at + 1 ",1" > "grants.csv"
    }
    for (at = 0; at <= 15000; at++) printf "E%05d,2027-06-01,c%d,1\n", at, at > "expenses.csv"
  }'
plan "a chain of moves"
