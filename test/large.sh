#!/bin/sh
# Plans 200,000 expenses over 300 grants with the built program, and checks what it prints against
# the two files: the shares, the balances, the reasons and the totals.
set -e
. "$(dirname "$0")/helpers.sh"

random_grants count=300 categories=30 starts=900 days=500 total=700000 cap=150000 > grants.csv
random_expenses count=200000 categories=30 days=1000 > expenses.csv
printf 'late,2040-01-01,c0,5.00\nunlisted,2027-01-01,c30,5.00\n' >> expenses.csv

plan grants.csv expenses.csv > plan.txt

run_awk '
  # No reason says that a grant has room, since the best plan leaves none.
  function reason(id,    names, count, i, name) {
    if (!(category_of[id] in grants_for)) return "no grant has this category"
    if (!((date_of[id], category_of[id]) in reasons)) {
      reasons[date_of[id], category_of[id]] = "outside its grants\047 dates"
      count = split(grants_for[category_of[id]], names)
      for (i = 1; i <= count; i++) {
        name = names[i]
        if (date_of[id] < start[name] || date_of[id] > end[name]) continue
        if (left[name] > 0 && room[name, category_of[id]] > 0) fail(name " could pay for " id)
        reasons[date_of[id], category_of[id]] = "its grants are at their caps or totals"
      }
    }
    return reasons[date_of[id], category_of[id]]
  }

  FNR == 1 && FILENAME != "plan.txt" { next }
  FILENAME == "grants.csv" { keep_grant(); grants_for[$5] = grants_for[$5] " " $1; next }
  FILENAME == "expenses.csv" { keep_expense(); next }

  /^(PLAN|UNCOVERED|RETURNED)/ { section = $1 }
  section == "PLAN" && $1 in owed {
    shares++
    spent += cents($6)
    pay($1, $5, cents($6))
  }
  section == "UNCOVERED" && $1 in owed {
    owed[$1] -= cents($5)
    uncovered += cents($5)
    why = $0
    sub(/.*  /, "", why)
    if (why != reason($1)) fail("the wrong reason: " $0)
    if (!(why in seen)) kinds++
    seen[why]
  }
  section == "RETURNED" && $1 in left { left[$1] -= cents($5); returned += cents($5) }

  $1 == "Total" {
    totals++
    if (section == "PLAN") right = cents($2) == spent
    if (section == "UNCOVERED") right = cents($2) == uncovered
    if (section == "RETURNED") right = cents($2) == spent + returned && cents($3) == spent && cents($4) == returned
    if (!right) fail("the wrong total: " $0)
  }

  END {
    if (shares < 100000) fail("only " shares " shares")
    if (totals != 3 || kinds != 3) fail(totals " totals and " kinds " kinds of reason")
    for (id in owed) if (owed[id] != 0) fail("the uncovered part of " id " is wrong")
    for (name in left) if (left[name] != 0) fail("the return of " name " is wrong")
  }' FS=, grants.csv expenses.csv FS=' ' plan.txt
