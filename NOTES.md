# Notes

## Open questions about the spec
- **Refunds.** The spec doesn't mention negative expenses. They're refused, because ignoring one
  would let a grant pay for money that came back. Subtract a refund from its expense first.
- **Money that's already spent.** A plan starts from nothing. To plan the rest of a year, give each
  grant's remaining total and caps, and only the costs that no grant has paid yet.
- **One invoice under two ids.** Both are funded, even with the same date, category and amount, since
  two equal fares or salaries on one day are common. Should such pairs get a warning?
- **A misspelled grant.** If a grant's rows repeat its total, a typo in its name on one of them makes
  a second grant with the whole total. Both are listed in the plan. Leaving the total blank after the
  first row gets the typo refused. Should that be required?
- **A comma without quotes.** A row that's typed as `E-1,2027-03-15,Rent,1,250.00` is refused, unless
  it also leaves out a later column, such as a memo. Then it reads as 1.00, with the memo "250.00".
  Should that be refused? It would also refuse a true amount of 1 beside a balance of 250.00.
- **Two unused columns of one name.** The file is refused. Should they be ignored instead?
- **Which cost stays uncovered.** The spec leaves this open. A grant that runs out may pay December's
  rent and leave January's food, and on one day E-10 is covered before E-9. Should it go strictly by
  date, or by number?

## Rules that must always hold
1. No cost is funded twice: its shares add up to no more than the expense, to the cent.
2. A grant pays only for expenses in its categories, and between its dates.
3. A grant stays within each of its caps, and within its total.
4. No plan that keeps rules 1 to 3 returns less money than ours.
5. What's shown as uncovered, or as going back, is exactly what the shares leave.
6. An expense or a grant that's listed twice is refused, and never counted twice. That holds for
   shares that a caller chose, too.
7. The reason that's shown for an uncovered cost is true, even in a plan that isn't the best.

## Other rules
- Expense ids and grant names count as the same if they differ only in case, in invisible characters,
  in the spaces around them, or in the kind or number of spaces between their words. Two expenses
  with different ids are two costs, however alike they are.
- Categories and column names are matched in that way too, and categories are shown in lower case.
- A category needs a cap. For one with no cap of its own, give the grant's total. Caps may add up to
  more or less than the total.
- A grant is refused if it ends before it starts, lists a category twice, or has rows that disagree
  on its total or dates.
- An amount is never rounded. One with more than two decimal places, a decimal comma or an exponent
  is refused. Zero is allowed. All amounts are taken to be in one currency.
- Dates are written as 2027-03-31, and no other form is guessed at.
- A file that isn't UTF-8 counts as one that can't be read, so the command exits with 2.
- The first mistake in a file stops the command, with no plan printed.
- `report.render` panics on a plan that `audit.check` wouldn't give for those grants and expenses.
- Among costs of one category and day, the first by id is covered first.
- The number of split expenses isn't guaranteed to be the fewest.
- In a tie, ids and names are compared character by character, so E-10 comes before E-9. In an
  expense's id, capitals come before small letters. In a grant's name, case has no effect.
