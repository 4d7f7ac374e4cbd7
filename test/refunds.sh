#!/bin/sh
# Plans a file of 200,000 expenses and as many refunds with the built program. It has to print
# just what it does for the same expenses, corrected by hand.
set -e
. "$(dirname "$0")/helpers.sh"

random_grants count=300 categories=30 starts=200 days=136 total=500000 cap=150000 > grants.csv
random_expenses count=200000 categories=30 days=336 > gross.csv

# Each refund names any expense, above it or below, and one in ten takes all that is left.
run_awk '
  NR > 1 { keep_expense(); row[count++] = $0 }
  END {
    srand(3)
    print "id,date,category,amount,refund_of" > "with_refunds.csv"
    for (e = 0; e < count; e++) {
      named = below(count)
      back = rand() < 0.1 ? owed["E" named] : below(owed["E" named])
      owed["E" named] -= back
      print row[e] "," > "with_refunds.csv"
      print "R" e "," date(below(336)) ",,-" money(back) ",e" named > "with_refunds.csv"
    }

    print "id,date,category,amount" > "corrected.csv"
    for (e = 0; e < count; e++) {
      id = "E" e
      print id "," date_of[id] "," category_of[id] "," money(owed[id]) > "corrected.csv"
    }
  }' FS=, gross.csv

plan grants.csv corrected.csv > by_hand.txt
plan grants.csv with_refunds.csv > refunded.txt
cmp by_hand.txt refunded.txt
[ "$(wc -l < refunded.txt)" -gt 150000 ]
