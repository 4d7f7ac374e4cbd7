# Notes

## Open questions about the spec
- Should every caller of the library have to give an expense's spelling? A `Category` is a key of the
  caps, so it can't hold two spellings that are equal. `read_expenses` and `Expense(…)` keep the
  spelling. An `Expense { … }` that's built without one still compiles, but shows `Maßnahmen` as
  `massnahmen`. Requiring it would fix that, and make those callers change their code.

## Rules that must always hold
1. No cost is funded twice: its shares add up to no more than the expense, to the cent.
2. A grant pays only for expenses in its categories, and between its dates.
3. A grant stays within each of its caps, and within its total.
4. No plan that keeps rules 1 to 3, and any booked shares, returns less money than ours.
5. What's shown as uncovered, or as going back, is exactly what the shares leave.
6. An expense or a grant that's listed twice is refused, and never counted twice. That holds for
   shares that a caller chose, too.
7. The reason that's shown for an uncovered cost is true, even in a plan that isn't the best.
8. Every booked share is in the plan, for at least its booked amount. Rules 1 to 3 count booked and
   new shares together.
9. A plan's CSV, given back as booked with the same grants and expenses, gives the same shares with
   nothing new.
10. Each refund comes off the expense that it names, to the cent, and off no other. The rules above
    go by what's left of the expense.
11. The order of the rows has no effect on who pays for what.
12. A file with no heading that counts as `refund_of` is planned at just the amounts that it gives.
13. A booked row that gives a date or a category never counts toward an expense with a different one.
14. Spellings that count as the same share one total and one cap, however they're shown.

## Other rules
- Expense ids and grant names count as the same if they differ only in case, in invisible characters,
  in the spaces around them, in the kind or number of spaces between their words, or in having `‘` or
  `’` for `'`. No other mark counts as an apostrophe. They're shown as written, and a grant as on its
  first row. Two expenses with different ids are two costs, however alike, and get no warning.
- Categories are matched in that way too. Each is shown as its own row spells it, in lower case, with
  no invisible characters and one space between words.
- Column names are also matched in that way, except that a curly apostrophe isn't a straight one.
- A category needs a cap. For one with no cap of its own, give the grant's total. Caps may add up to
  more or less than the total.
- A grant is refused if it ends before it starts, lists a category twice, or has rows that disagree
  on its total or dates.
- An amount is never rounded. One with more than two decimal places, a decimal comma or an exponent
  is refused. Zero is allowed. All amounts are taken to be in one currency.
- A negative amount is refused unless its row has a `refund_of`, because ignoring a refund would let
  a grant pay for money that came back. So is `-0`. A `refund_of` that has only spaces or invisible
  characters is blank.
- The hyphens that a `refund_of` heading may have are `-` and Unicode's hyphen and no-break hyphen.
  A dash isn't one.
- A refund's amount has one minus sign or one pair of parentheses, outside any `$`. So `$-5`, `5-`
  and `(-5)` are refused.
- A refund is refused if another row has its id, so one that's pasted twice never comes off twice.
  It's also refused if two expenses have the id that it names.
- A refund's date has to be a date, but may be before its expense's. A refund of zero is checked like
  any other.
- A refund never reduces a booked share. If it leaves less of an expense than is booked, the booked
  row is refused, with the excess. A booked row can't name a refund.
- Dates are written as 2027-03-31, and no other form is guessed at.
- A file that isn't UTF-8 counts as one that can't be read, so the command exits with 2.
- One mistake in a file stops the command, with no plan printed. Every row of the expenses is read
  before any refund is matched, so the mistake that's named there may not be the first.
- `report.render` panics on a plan that `audit.check` wouldn't give for those grants and expenses.
  So do `render_close` and `render_csv`.
- Among costs of one category and day, the first by id is covered first.
- The number of split expenses isn't guaranteed to be the fewest.
- In a tie, ids and names are compared character by character, so E-10 comes before E-9. In an
  expense's id, capitals come before small letters. In a grant's name, case has no effect, and `‘`
  and `’` count as `'`.
- A booked row is refused if it names an unknown expense or grant, has an unreadable amount or date,
  gives a date or a category that isn't its expense's, repeats an earlier row's expense and grant, is
  outside the grant's categories or dates, or with the rows above it passes the expense's amount, the
  cap or the total. If several of those apply, the first is named. If both the date and the category
  differ, both are named.
- A booked row's date or category is blank if it has only spaces or invisible characters.
- A booked row of zero is checked like any other, so a later row can repeat it. It books nothing.
- Mistakes in the grants or expenses, even a repeated id, come before anything about the booked file.
  Then comes its first bad row, whether that breaks a rule or can't be read as a row.
- A booked file needs its header, even with no rows. An empty one is refused, since it may have been
  overwritten by mistake.
- A second `--booked` exits with 2, and never replaces the first.
- What the booked shares leave is shared out by the same tie rules as a plan from nothing.
- `--csv` writes ids and names exactly as they are, so that they match at the next close. Unlike the
  report, it keeps control characters, and it doesn't escape a cell that starts with `=`.
