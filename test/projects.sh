#!/bin/sh
# Books that are coded by project, in which each grant has categories of its own, take about as long
# when money is short as when it's ample.
set -e
. "$(dirname "$0")/helpers.sh"
cpu_seconds=60

# Writes COUNT expenses of 100.00, spread evenly over CATEGORIES and the year.
write_expenses() {
  awk -v count="$1" -v categories="$2" 'BEGIN {
    srand(1)
    print "id,date,category,amount"
    for (e = 0; e < count; e++)
      printf "E%d,2027-%02d-%02d,project account %d,100\n", e, 1 + rand() * 12, 1 + rand() * 28, e % categories
  }' > expenses.csv
}

# Prints COUNT grants that each have EACH categories, a TOTAL, a CAP on each category, and an END.
grants() {
  awk -v count="$1" -v each="$2" -v total="$3" -v cap="$4" -v end="$5" 'BEGIN {
    print "grant,total,start,end,category,cap"
    for (c = 0; c < count * each; c++)
      printf "G%d,%d,2027-01-01,%s,project account %d,%d\n", c / each, total, end, c, cap
  }'
}

# Plans NAME.csv into NAME.out, and prints the processor time in milliseconds.
cost() {
  name=$1
  shift
  (plan "$name.csv" expenses.csv "$@" > "$name.out" && times > times.txt) || exit 1
  awk -F '[ms ]' 'NR == 2 { printf "%d\n", 1000 * (60 * ($1 + $4) + $2 + $5) }' times.txt
}

# The two times should be about equal. The margin is for a busy machine.
expect_like() {
  echo "$1: $2 ms, against $3 ms"
  [ "$2" -le $((3 * $3 + 500)) ]
}

# Whatever leaves a cost uncovered, no step may spend time on the grants that lack its category. So
# thousands of grants take about as long as one ample grant with all of the categories.
write_expenses 100000 25000
grants 1 25000 10000000 400 2027-12-31 > one.csv
one=$(cost one)
plan one.csv expenses.csv --csv > booked.csv
one_booked=$(cost one --booked booked.csv)
while read -r count total cap end why; do
  grants "$count" 5 "$total" "$cap" "$end" > many.csv
  many=$(cost many)
  expect_like "$why" "$many" "$one"
  grep -q "$why" many.out
  plan many.csv expenses.csv --csv > booked.csv
  many=$(cost many --booked booked.csv)
  expect_like "$why, booked" "$many" "$one_booked"
done <<END
5000 1600 400 2027-12-31 at their caps or totals
5000 2000 300 2027-12-31 at their caps or totals
5000 2000 400 2027-06-30 outside its grants' dates
2500 2000 400 2027-12-31 no grant has this category
5000 2000 400 2027-12-31 None.
END

write_expenses 1000000 30000
grants 1000 30 120000 1000000 2027-12-31 > ample.csv
grants 1000 30 80000 1000000 2027-12-31 > short.csv
ample=$(cost ample --csv)
short=$(cost short --csv)
expect_like "1,000 grants" "$short" "$ample"
[ "$(wc -l < short.out)" -eq 800001 ]

# A close makes two plans, so that it can say what the booked shares cost.
mv short.out booked.csv
short=$(cost short --csv --booked booked.csv)
expect_like "1,000 grants, booked" "$short" $((2 * ample))
sed '2,$s/,[^,]*$/,0.00/' booked.csv | cmp - short.out

write_expenses 1000000 50000
grants 5000 10 16000 1000000 2027-12-31 > short.csv
short=$(cost short --csv)
expect_like "5,000 grants" "$short" "$ample"
[ "$(wc -l < short.out)" -eq 800001 ]
