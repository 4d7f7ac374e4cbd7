# Functions for the scripts' awk programs. helpers.sh puts this in front of each one.

# Day 0 is 2027-01-01. Every month has 28 days, so a year has 336.
function date(day) { return sprintf("%d-%02d-%02d", 2027 + int(day / 336), day % 336 / 28 + 1, day % 28 + 1) }

function below(limit) { return int(rand() * limit) }

# These turn cents into an amount's text, and back.
function money(count) { return sprintf("%d.%02d", count / 100, count % 100) }
function cents(text) { gsub(/[,.]/, "", text); return text + 0 }

# An exit still runs the END rules, so the first of them stops the others.
function fail(why) { print why; failed = 1; exit 1 }
END { if (failed) exit 1 }

# These two keep the current row of a file that random_grants or random_expenses wrote.
function keep_grant() { left[$1] = cents($2); start[$1] = $3; end[$1] = $4; room[$1, $5] = cents($6) }
function keep_expense() { date_of[$1] = $2; category_of[$1] = $3; owed[$1] = cents($4) }

# Takes a share off what's left of its expense, its cap and its grant. Fails if it breaks a rule.
function pay(id, grant, share) {
  if (date_of[id] < start[grant] || date_of[id] > end[grant]) fail("outside the dates: " $0)
  if ((owed[id] -= share) < 0) fail("funded twice: " $0)
  if ((room[grant, category_of[id]] -= share) < 0) fail("over a cap: " $0)
  if ((left[grant] -= share) < 0) fail("over a total: " $0)
}
