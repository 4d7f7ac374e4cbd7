#!/bin/sh
# Plans a file of 200,000 expenses and as many refunds with the built program. It has to print
# just what it does for the same expenses, corrected by hand.
set -e

awk '
  function date(n) { return sprintf("2027-%02d-%02d", n / 28 + 1, n % 28 + 1) }
  function money(cents) { return sprintf("%d.%02d", cents / 100, cents % 100) }
  BEGIN {
    srand(1)
    print "grant,total,start,end,category,cap" > "grants.csv"
    for (g = 0; g < 300; g++) {
      start = int(rand() * 200)
      terms = money(int(rand() * 50000000)) "," date(start) "," date(start + int(rand() * 136))
      for (c = 0; c < 30; c++)
        if (rand() < 0.25) print "G" g "," terms ",c" c "," money(int(rand() * 15000000)) > "grants.csv"
    }

    # Each refund names any expense, above it or below, and one in ten takes all that is left.
    count = 200000
    for (e = 0; e < count; e++) left[e] = gross[e] = int(rand() * 100000)
    print "id,date,category,amount,refund_of" > "with_refunds.csv"
    for (e = 0; e < count; e++) {
      start_of_row[e] = "E" e "," date(int(rand() * 336)) ",c" int(rand() * 30)
      print start_of_row[e] "," money(gross[e]) "," > "with_refunds.csv"
      named = int(rand() * count)
      back = rand() < 0.1 ? left[named] : int(rand() * left[named])
      left[named] -= back
      print "R" e "," date(int(rand() * 336)) ",,-" money(back) ",e" named > "with_refunds.csv"
    }

    print "id,date,category,amount" > "corrected.csv"
    for (e = 0; e < count; e++) print start_of_row[e] "," money(left[e]) > "corrected.csv"
  }'

# Each run takes about a second. The limit is on processor time, so a busy machine is fine.
plan() { (ulimit -t 30; "$PROGRAM" "$@"); }

plan grants.csv corrected.csv > by_hand.txt
plan grants.csv with_refunds.csv > refunded.txt
cmp by_hand.txt refunded.txt
[ "$(wc -l < refunded.txt)" -gt 150000 ]
