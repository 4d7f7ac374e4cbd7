#!/bin/sh
# Plans 200,000 expenses over 300 grants with the built program, and checks what it prints against
# the two files: the shares, the balances, the reasons and the totals.
set -e

awk '
  function date(n) { return sprintf("%d-%02d-%02d", 2027 + int(n / 336), n % 336 / 28 + 1, n % 28 + 1) }
  function money(most) { return sprintf("%d.%02d", rand() * most, rand() * 100) }
  BEGIN {
    srand(1)
    print "grant,total,start,end,category,cap" > "grants.csv"
    for (g = 0; g < 300; g++) {
      start = int(rand() * 900)
      terms = money(700000) "," date(start) "," date(start + int(rand() * 500))
      for (c = 0; c < 30; c++)
        if (rand() < 0.25) print "G" g "," terms ",c" c "," money(150000) > "grants.csv"
    }
    print "id,date,category,amount" > "expenses.csv"
    for (e = 0; e < 200000; e++)
      print "E" e "," date(int(rand() * 1000)) ",c" int(rand() * 30) "," money(1000) > "expenses.csv"
    print "late,2040-01-01,c0,5.00" > "expenses.csv"
    print "unlisted,2027-01-01,c30,5.00" > "expenses.csv"
  }'

"$PROGRAM" grants.csv expenses.csv > plan.txt

awk '
  function cents(text) { gsub(/[,.]/, "", text); return text + 0 }
  function fail(why) { print why; failed = 1; exit 1 }

  # No reason says that a grant has room, since the best plan leaves none.
  function reason(id,    names, count, i, name) {
    if (!(category[id] in listed)) return "no grant has this category"
    if (!((date[id], category[id]) in reasons)) {
      reasons[date[id], category[id]] = "outside its grants\047 dates"
      count = split(listed[category[id]], names)
      for (i = 1; i <= count; i++) {
        name = names[i]
        if (date[id] < start[name] || date[id] > end[name]) continue
        if (left[name] > 0 && room[name, category[id]] > 0) fail(name " could pay for " id)
        reasons[date[id], category[id]] = "its grants are at their caps or totals"
      }
    }
    return reasons[date[id], category[id]]
  }

  FNR == 1 && FILENAME != "plan.txt" { next }
  FILENAME == "grants.csv" { left[$1] = cents($2); start[$1] = $3; end[$1] = $4; room[$1, $5] = cents($6); listed[$5] = listed[$5] " " $1; next }
  FILENAME == "expenses.csv" { date[$1] = $2; category[$1] = $3; owed[$1] = cents($4); next }

  /^(PLAN|UNCOVERED|RETURNED)/ { section = $1 }
  section == "PLAN" && $1 in owed {
    shares++
    spent += cents($6)
    if (date[$1] < start[$5] || date[$1] > end[$5]) fail("outside the dates: " $0)
    if ((owed[$1] -= cents($6)) < 0) fail("funded twice: " $0)
    if ((room[$5, category[$1]] -= cents($6)) < 0) fail("over a cap: " $0)
    if ((left[$5] -= cents($6)) < 0) fail("over a total: " $0)
  }
  section == "UNCOVERED" && $1 in owed {
    owed[$1] -= cents($5)
    uncovered += cents($5)
    why = $0
    sub(/.*  /, "", why)
    if (why != reason($1)) fail("the wrong reason: " $0)
    if (!(why in seen)) kinds++
    seen[why]
  }
  section == "RETURNED" && $1 in left { left[$1] -= cents($5); returned += cents($5) }

  $1 == "Total" {
    totals++
    if (section == "PLAN") right = cents($2) == spent
    if (section == "UNCOVERED") right = cents($2) == uncovered
    if (section == "RETURNED") right = cents($2) == spent + returned && cents($3) == spent && cents($4) == returned
    if (!right) fail("the wrong total: " $0)
  }

  END {
    if (failed) exit 1
    if (shares < 100000) fail("only " shares " shares")
    if (totals != 3 || kinds != 3) fail(totals " totals and " kinds " kinds of reason")
    for (id in owed) if (owed[id] != 0) fail("the uncovered part of " id " is wrong")
    for (name in left) if (left[name] != 0) fail("the return of " name " is wrong")
  }' FS=, grants.csv expenses.csv FS=' ' plan.txt
