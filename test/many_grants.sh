#!/bin/sh
# Thousands of overlapping grants are planned in seconds. The planner checks its own answers, so this
# only has to see that it finishes.
set -e
. "$(dirname "$0")/helpers.sh"

expect_plan() {
  plan grants.csv expenses.csv > plan.txt || { echo "no plan in $cpu_seconds s: $1"; exit 1; }
}

# Money that's short, about right or plentiful, in few categories or many, from long or short grants.
# The 50,000 expenses cover about three years, and the grants add up to about PERCENT of them.
while read -r count days categories percent; do
  random_grants count="$count" categories="$categories" starts=900 days="$days" \
    total=$((500000 * percent / count)) cap_percent=$((1600 / categories)) > grants.csv
  random_expenses count=50000 categories="$categories" days=1000 > expenses.csv
  expect_plan "$count $days $categories $percent"
done <<END
5000 500 30 80
5000 500 30 100
5000 500 30 300
3000 200 100 100
50000 3 4 200
END

# Each grant takes the older of its two costs, and then the last one makes them all move along.
awk '
  BEGIN {
    year = ",2027-01-01,2027-12-31,"
    print "grant,total,start,end,category,cap\nLast,1" year "c0,1" > "grants.csv"
    print "id,date,category,amount" > "expenses.csv"
    for (at = 0; at < 15000; at++) {
      print "G" at ",1" year "c" at ",1\nG" at ",,,,c" at + 1 ",1" > "grants.csv"
    }
    for (at = 0; at <= 15000; at++) printf "E%05d,2027-06-01,c%d,1\n", at, at > "expenses.csv"
  }'
expect_plan "a chain of moves"
