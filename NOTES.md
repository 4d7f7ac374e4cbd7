# Notes

## Rules that must always hold
1. No cost is funded twice: its shares add up to no more than the expense, to the cent.
2. A grant pays only for expenses in its categories and dates, and stays within each of its caps and
   its total. Spellings that count as the same share one total and one cap, however they're shown.
3. An expense or a grant that's listed twice is refused, even with shares that a caller chose.
4. An expense is planned at the amount that its row gives, less exactly the refunds that name it in a
   `refund_of` column. The other rules go by what's left.
5. Every booked share is in the plan, for at least its booked amount. Rules 1 and 2 count booked and
   new shares together.
6. A booked row that gives a date or a category never counts toward an expense with a different one.
7. No plan that keeps rules 1 and 2, and any booked shares, returns less money than ours.
8. What's shown as uncovered, or as going back, is exactly what the shares leave. The reason that's
   shown for an uncovered cost is true, even in a plan that isn't the best.
9. A plan's CSV, given back as booked with the same grants and expenses, gives the same shares with
   nothing new.
10. The order of the rows has no effect on who pays for what.

## Other rules

### Names
- Names match whatever the spaces around them, and the kind or number of spaces between their words.
  Only `‘` and `’` count as `'`. Column headings match in the same way, except that a curly
  apostrophe isn't a straight one there.
- Ids and grant names are shown as written, and a grant as on its first row. A category is shown with
  no invisible characters and one space between words.
- `--csv` writes ids and names exactly as they are, so that they match at the next close. Unlike the
  report, it keeps control characters.

### Cells
- An amount is never rounded. One with more than two decimal places, a decimal comma or an exponent
  is refused. Zero is allowed. All amounts are taken to be in one currency.
- A refund's amount has one minus sign or one pair of parentheses, outside any `$`. So `$-5`, `5-`
  and `(-5)` are refused. Any other amount is refused if it has a sign, even as `-0`.
- Dates are written as 2027-03-31, and no other form is guessed at.
- A cell of only spaces is blank. So is one of only invisible characters, but just in `refund_of` and
  in a booked row's date or category. A row of only spaces and zero-width characters is passed over.

### Grants
- A category needs a cap. For one with no cap of its own, give the grant's total. Caps may add up to
  more or less than the total.
- A grant is refused if it ends before it starts, lists a category twice, or has rows that disagree
  on its total or dates.

### Refunds
- The hyphens that a `refund_of` heading may have are `-` and Unicode's hyphen and no-break hyphen.
  A dash isn't one.
- A refund's date may be before its expense's. A refund of zero is checked like any other.

### Booked shares
- A booked file needs its header, even with no rows. An empty one is refused, since it may have been
  overwritten by mistake.
- A booked row can't name a refund.
- A booked row of zero is checked like any other, so a later row can't repeat it. It books nothing.
- A second `--booked` exits with 2, and never replaces the first.

### Mistakes
- One mistake in a file stops the command, with no plan printed. A file that isn't UTF-8 counts as
  one that can't be read.
- Every row of the expenses is read before any refund is matched, so the mistake that's named there
  may not be the first.
- A mistake in the grants or expenses, even a repeated id, comes before a booked file that can't be
  read. That file's first bad row is named, whether it breaks a rule or can't be read as a row.
- If a booked row has several mistakes, an unknown expense or grant comes first, then an unreadable
  amount or date, and then the others in README.md's order. If both its date and its category differ
  from the expense's, both are named.

### Ties
- Among costs of one category and day, the first by id is covered first.
- Ids and names are compared character by character, so E-10 comes before E-9. In an expense's id,
  capitals come before small letters. In a grant's name, case has no effect, and `‘` and `’` count
  as `'`.
- The number of split expenses isn't guaranteed to be the fewest.
