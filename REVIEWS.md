# Reviews

## 2027-01-06, at 4e177c2

**No bug found.**

### What I tried
- 5,000 random books with refunds through the built command, half with booked shares, against a
  separate maximum flow. All kept every limit, and agreed on what each grant spends, what's new and
  what the booked shares cost. The oldest cost came first, shuffling and respelling changed nothing,
  and each plan's CSV, given back as booked, added nothing.
- Odd amounts, signs and dates, the largest amounts, and refunds that are full, a cent over, of
  themselves or of a booked expense. Accents, invisible and control characters, line breaks in ids,
  repeated rows and columns, empty and cut files, links, pipes and a full disk.
- The library from another project, with README.md's example, a refund, bad shares and a stale close.
- Size. A million expenses over 1,000 grants took 4 s and 540 MB, a million refunds of one expense
  1 s, 100,000 expenses over 1,000 to 5,000 grants at most 3.3 s, and a chain of 20,000 grants 7.5 s.

### For the owner to decide
None of these breaks a stated rule, but each could hurt a user, and none gets a warning. README.md or
NOTES.md already names the gaps behind the first four.

1. **A misspelled grant spends its total twice.** A 900.00 grant has a Rent row as `Children's` and a
   Travel row as `Children’s`, with a curly apostrophe. Both give the total and dates. The plan spends
   1,800.00. Should two grants with the same total and dates get a warning?
2. **An unquoted comma cuts an amount short, and that now includes a refund.** Under
   `id,date,category,refund_of,amount,memo`, the row `R-1,2027-03-02,,E-1,-1,250.00` takes off 1.00.
   A grant then paid 900.00 of a 1,300.00 expense that had really cost 50.00. A short expense only
   claims too little, but a short refund overcharges the funder. Should such a row be refused?
3. **One invoice or refund under two ids counts twice.** R-1 and R-2, each -200 of E-1 on the same
   day, left 250.25 of 650.25. Should rows that differ only in their ids get a warning?
4. **`--csv` passes formulas on.** The id `=1+1` is written as it is, for a spreadsheet to run. That
   matters if ids come from suppliers' invoices. Should such an id be refused?
5. **Ditto marks in a memo hide rows.** E-2 and E-3 each have a lone `"` as their memo, in the last
   column. That's valid CSV for one memo of two lines, so E-3 is in neither the plan nor the uncovered
   costs. It takes a file typed by hand. Should a cell that holds what looks like a row get a warning?
6. **A file that's cut short can still be read.** With its last row lost, a booked file gave that
   share as new again, so it could be entered in the ledger twice. A last cell of `-200.25` cut to
   `-20` takes off 20.00. Should the command show each file's row count and total, to check against
   the ledger?
7. **`render_close` can show an outdated cost.** Make the close in README.md's library example, raise
   the cap from 500 to 900, and render the old close with the new grant. Its cost shows as "None.",
   though a plan from nothing would return 150.25 less. The function's comment forbids this, and the
   command never does it. Should it panic, as it does when an expense's amount has changed?
