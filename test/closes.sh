#!/bin/sh
# Closes a year of 300,000 costs with the built program: eleven months, and then the whole year with
# those booked. The second plan is checked against the files, and then given back as booked.
set -e
. "$(dirname "$0")/helpers.sh"

random_grants count=300 categories=30 starts=200 days=136 to_year_end=50 total=1100000 cap=400000 > grants.csv
random_expenses count=300000 categories=30 days=336 > year.csv

# Flex is booked for the wages before the rent comes in, so keeping that share has a cost.
cat >> grants.csv <<END
Flex,1500.00,2027-01-01,2027-12-30,wages,1500.00
Flex,1500.00,2027-01-01,2027-12-30,rent,1500.00
Youth,1500.00,2027-01-01,2027-12-31,wages,1500.00
END
printf 'wages,2027-01-31,wages,1500.00\nrent,2027-12-01,rent,1500.00\n' >> year.csv
grep -v ',2027-12-' year.csv > eleven_months.csv

plan grants.csv eleven_months.csv --csv > november.csv
plan --booked november.csv --csv grants.csv year.csv > december.csv

run_awk '
  FNR == 1 { next }
  FILENAME == "grants.csv" { keep_grant(); next }
  FILENAME == "year.csv" { keep_expense(); next }
  FILENAME == "november.csv" { booked[$1, $4] = cents($5); rows++; next }
  {
    if (($1, $4) in seen) fail("a second row: " $0)
    seen[$1, $4]
    if (cents($5) - cents($6) != booked[$1, $4] + 0) fail("the wrong new part: " $0)
    if (cents($6) < 0) fail("a booked share was reduced: " $0)
    pay($1, $4, cents($5))
    if (cents($6) > 0) new_rows++
  }

  END {
    if (rows < 250000 || new_rows < 10000) fail("only " rows " booked and " new_rows " new")
    for (pair in booked) if (!(pair in seen)) fail("a booked share is missing: " pair)
  }' FS=, grants.csv year.csv november.csv december.csv

plan grants.csv year.csv --booked december.csv --csv > again.csv
sed '2,$s/,[^,]*$/,0.00/' december.csv | cmp - again.csv

# The cost of the booked shares is the difference between the two reports' returns.
returned() { awk '$1 == "Total" { gsub(/[,.]/, "", $NF); cents = $NF } END { print cents }' "$1"; }
plan grants.csv year.csv --booked november.csv > close.txt
plan grants.csv year.csv > fresh.txt
cost=$(sed -n '$s/^A plan from nothing would return \(.*\) less\.$/\1/p' close.txt | tr -d ,.)
[ "$cost" -eq $(expr "$(returned close.txt)" - "$(returned fresh.txt)") ]
