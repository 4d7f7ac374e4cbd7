#!/bin/sh
# Closes a year of 300,000 costs with the built program: eleven months, and then the whole year with
# those booked. The second plan is checked against the files, and then given back as booked.
set -e

awk '
  function date(n) { return sprintf("2027-%02d-%02d", n / 28 + 1, n % 28 + 1) }
  function money(most) { return sprintf("%d.%02d", rand() * most, rand() * 100) }
  BEGIN {
    srand(1)
    print "grant,total,start,end,category,cap" > "grants.csv"
    for (g = 0; g < 300; g++) {
      start = int(rand() * 200)
      terms = money(1100000) "," date(start) "," date(rand() < 0.5 ? 335 : start + int(rand() * 136))
      for (c = 0; c < 30; c++)
        if (rand() < 0.25) print "G" g "," terms ",c" c "," money(400000) > "grants.csv"
    }
    print "id,date,category,amount" > "year.csv"
    for (e = 0; e < 300000; e++)
      print "E" e "," date(int(rand() * 336)) ",c" int(rand() * 30) "," money(1000) > "year.csv"
  }'

# Flex is booked for the wages before the rent comes in, so keeping that share has a cost.
cat >> grants.csv <<END
Flex,1500.00,2027-01-01,2027-12-30,wages,1500.00
Flex,1500.00,2027-01-01,2027-12-30,rent,1500.00
Youth,1500.00,2027-01-01,2027-12-31,wages,1500.00
END
printf 'wages,2027-01-31,wages,1500.00\nrent,2027-12-01,rent,1500.00\n' >> year.csv
grep -v ',2027-12-' year.csv > eleven_months.csv

# Each run takes a few seconds. The limit is on processor time, so a busy machine is fine.
plan() { (ulimit -t 30; "$PROGRAM" "$@"); }

plan grants.csv eleven_months.csv --csv > november.csv
plan --booked november.csv --csv grants.csv year.csv > december.csv

awk -F, '
  function cents(text) { sub(/\./, "", text); return text + 0 }
  function fail(why) { print why; failed = 1; exit 1 }

  FNR == 1 { next }
  FILENAME == "grants.csv" { left[$1] = cents($2); start[$1] = $3; end[$1] = $4; room[$1, $5] = cents($6); next }
  FILENAME == "year.csv" { date[$1] = $2; category[$1] = $3; owed[$1] = cents($4); next }
  FILENAME == "november.csv" { booked[$1, $4] = cents($5); rows++; next }
  {
    if (($1, $4) in seen) fail("a second row: " $0)
    seen[$1, $4]
    if (cents($5) - cents($6) != booked[$1, $4] + 0) fail("the wrong new part: " $0)
    if (cents($6) < 0) fail("a booked share was reduced: " $0)
    if (date[$1] < start[$4] || date[$1] > end[$4]) fail("outside the dates: " $0)
    if ((owed[$1] -= cents($5)) < 0) fail("funded twice: " $0)
    if ((room[$4, category[$1]] -= cents($5)) < 0) fail("over a cap: " $0)
    if ((left[$4] -= cents($5)) < 0) fail("over a total: " $0)
    if (cents($6) > 0) new_rows++
  }

  END {
    if (failed) exit 1
    if (rows < 250000 || new_rows < 10000) fail("only " rows " booked and " new_rows " new")
    for (pair in booked) if (!(pair in seen)) fail("a booked share is missing: " pair)
  }' grants.csv year.csv november.csv december.csv

plan grants.csv year.csv --booked december.csv --csv > again.csv
sed '2,$s/,[^,]*$/,0.00/' december.csv | cmp - again.csv

# The cost of the booked shares is the difference between the two reports' returns.
returned() { awk '$1 == "Total" { gsub(/[,.]/, "", $NF); cents = $NF } END { print cents }' "$1"; }
plan grants.csv year.csv --booked november.csv > close.txt
plan grants.csv year.csv > fresh.txt
cost=$(sed -n '$s/^A plan from nothing would return \(.*\) less\.$/\1/p' close.txt | tr -d ,.)
[ "$cost" -eq $(expr "$(returned close.txt)" - "$(returned fresh.txt)") ]
