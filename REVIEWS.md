# Reviews

## 2027-01-06, at 4e177c2

**No bug found.**

### What I tried
- 5,000 random books with refunds through the built command, half with booked shares, against a
  separate maximum flow. All kept every limit, and agreed on what each grant spends, what's new and
  what the booked shares cost. The oldest cost came first, shuffling and respelling changed nothing,
  and each plan's CSV, given back as booked, added nothing.
- Odd amounts, signs and dates, the largest amounts, and refunds that are full, a cent over, of
  themselves or of a booked expense. Accents, invisible and control characters, line breaks in ids,
  repeated rows and columns, empty and cut files, links, pipes and a full disk.
- The library from another project, with README.md's example, a refund, bad shares and a stale close.
- Size. A million expenses over 1,000 grants took 4 s and 540 MB, a million refunds of one expense
  1 s, 100,000 expenses over 1,000 to 5,000 grants at most 3.3 s, and a chain of 20,000 grants 7.5 s.

### For the owner to decide
None of these breaks a stated rule, but each could hurt a user, and none gets a warning. README.md or
NOTES.md already names the gaps behind the first four.

1. **A misspelled grant spends its total twice.** A 900.00 grant has a Rent row as `Children's` and a
   Travel row as `Children’s`, with a curly apostrophe. Both give the total and dates. The plan spends
   1,800.00. Should two grants with the same total and dates get a warning?
2. **An unquoted comma cuts an amount short, and that now includes a refund.** Under
   `id,date,category,refund_of,amount,memo`, the row `R-1,2027-03-02,,E-1,-1,250.00` takes off 1.00.
   A grant then paid 900.00 of a 1,300.00 expense that had really cost 50.00. A short expense only
   claims too little, but a short refund overcharges the funder. Should such a row be refused?
3. **One invoice or refund under two ids counts twice.** R-1 and R-2, each -200 of E-1 on the same
   day, left 250.25 of 650.25. Should rows that differ only in their ids get a warning?
4. **`--csv` passes formulas on.** The id `=1+1` is written as it is, for a spreadsheet to run. That
   matters if ids come from suppliers' invoices. Should such an id be refused?
5. **Ditto marks in a memo hide rows.** E-2 and E-3 each have a lone `"` as their memo, in the last
   column. That's valid CSV for one memo of two lines, so E-3 is in neither the plan nor the uncovered
   costs. It takes a file typed by hand. Should a cell that holds what looks like a row get a warning?
6. **A file that's cut short can still be read.** With its last row lost, a booked file gave that
   share as new again, so it could be entered in the ledger twice. A last cell of `-200.25` cut to
   `-20` takes off 20.00. Should the command show each file's row count and total, to check against
   the ledger?
7. **`render_close` can show an outdated cost.** Make the close in README.md's library example, raise
   the cap from 500 to 900, and render the old close with the new grant. Its cost shows as "None.",
   though a plan from nothing would return 150.25 less. The function's comment forbids this, and the
   command never does it. Should it panic, as it does when an expense's amount has changed?

## 2027-01-06, a second review, at 3b041d2

**Three bugs: two of speed, and one of spelling.** No plan broke a rule about money.

### Bugs, worst first
1. **It takes minutes when each grant has its own categories and money is short.** A ledger whose
   accounts are coded by project looks like that. Here the grants come to 80% of the expenses:

       awk -v G=5000 -v K=10 -v N=1000000 'BEGIN {
         print "grant,total,start,end,category,cap" > "g.csv"
         for (c = 0; c < G * K; c++)
           printf "G%d,%d,2027-01-01,2027-12-31,project account %d,%d\n",
             c / K, 80 * N / G, c, N > "g.csv"
         print "id,date,category,amount" > "e.csv"
         for (e = 0; e < N; e++)
           printf "E%d,2027-%02d-%02d,project account %d,100\n",
             e, 1 + rand() * 12, 1 + rand() * 28, e % (G * K) > "e.csv"
       }'
       tmp/main g.csv e.csv > plan.txt

   It should take seconds. README.md says about 3 for a million expenses over 1,000 grants, and no
   expense here has a choice of grant. It took **141 s**, against 11 s with each total raised by half.
   At README.md's own size, `G=1000` and `K=30`, it took **24 s**, against 5 s with the higher totals.
   With its own CSV as `--booked`, that size took **57 s**. Smaller books are fine: 300,000 expenses
   over 300 grants took 3 s, or 8 s when booked.
2. **It takes a minute or more when staggered grants come to almost exactly the costs.** One grant
   of a year starts each day:

       from datetime import date, timedelta
       G, day = 3000, lambda n: date(2027, 1, 1) + timedelta(n)
       open("g.csv", "w").write("grant,total,start,end,category,cap\n" + "".join(
           f"G{g},3000,{day(g)},{day(g + 365)},c{k},2000\n" for g in range(G) for k in range(2)))
       open("e.csv", "w").write("id,date,category,amount\n" + "".join(
           f"E{i},{day(i // 30)},c{i % 2},{i * 7919 % 201}\n" for i in range(G * 30)))

   These 90,000 expenses and 3,000 grants should take less than the 5 s that README.md gives for
   100,000 and 5,000. They took **49 s**, and 56 s on another run. With totals of 2900 or 3100, they
   took 1 or 2 s. `G = 5000` took **86 s**, against 4 s with totals of 3300. This is a narrow case.
   Books of about that size with random starts and totals took at most 10 s.
3. **Some German and Greek categories are misspelled in the output.** Give a grant and two expenses
   the categories `maßnahmen` and `μισθός`. NOTES.md says that categories are shown in lower case,
   which these already are, so they should be unchanged. `--csv` wrote `massnahmen` and `μισθόσ`. The
   report does the same, and shows `Straße` as `strasse`. The amounts were right.

### What else I tried
- 400 years of 12 closes each, with each close's CSV booked at the next. Between closes came new,
  raised and extended grants, new categories, late invoices and refunds. In all 4,800, the new parts
  so far added up to each share, the oldest cost came first, and a separate maximum flow agreed on
  each grant's spending and the booked shares' cost. The uncovered and returned tables were right.
- Options in every position, empty, repeated or misspelled. Odd file names, swapped and joined files,
  the output as input, semicolons, CR line ends, a totals row, unnamed columns, the years 0000 and
  9999, a category of 2,000 characters, and 3,000 grants whose dates lie one within another.

### For the owner to decide
These come on top of the seven above. None breaks a stated rule, and none gets a warning.

8. **If an export renumbers its rows, a cost is funded twice.** January's CSV books id 1, 1,000.00 of
   rent on 2027-01-31. In the next export, a late travel invoice is 1 and that rent is 2. The booked
   share moves to the travel, and the rent is given as 1,000.00 new again, though its cap is 1,000.00.
   Changing a booked expense's category moves its share to the other cap in the same way. Should a
   booked row be refused if it has a date or a category, as `--csv` writes, that isn't its expense's?
9. **A refund can be funded as a cost.** Head the column `Refund of`, with a space, and write the
   refund with no sign, as in `R-1,2027-03-20,Rent,200,E-1`. The column is ignored, and a grant paid
   850.00 for a 650.00 expense that had really cost 450.00. Either slip alone is refused. Should a
   heading that's nearly `refund_of` be refused?
10. **A plan's CSV is accepted as the expenses,** if no expense in it is split. With README.md's
    booked-2.csv in that place, the uncovered costs show as "None.", and the 6,000.00 rent as costing
    4,500.00. Should expenses with just the header that `--csv` writes be refused?
11. **An id or a category that looks blank is accepted.** With only a zero-width space as its id, an
    expense is funded on a row that shows no id. As a category, it leaves the cost uncovered. Should
    those be refused as blank, since such a `refund_of` counts as blank?
