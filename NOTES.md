# Notes

## Open questions about the spec
- **Refunds.** The spec doesn't mention negative expenses. They're refused, because ignoring one
  would let a grant pay for money that came back. Subtract a refund from its expense first.
- **Money that's already spent.** A plan starts from nothing. To plan the rest of a year, give each
  grant's remaining total and caps, and only the costs that no grant has paid yet.

## Rules that must always hold
1. No cost is funded twice: its shares add up to no more than the expense, to the cent.
2. A grant pays only for expenses in its categories, and between its dates.
3. A grant stays within each of its caps, and within its total.
4. No plan that keeps rules 1 to 3 returns less money than ours.
5. What's shown as uncovered, or as going back, is exactly what the shares leave.
6. An expense or a grant that's listed twice is refused, and never counted twice.
