// The books that booked shares leave, and why the best plan for those is the best around the
// shares.
import ../audit { Balances, Plan }
import ../funding { Category, Expense, Grant, Money, Rival, Share }
import ./bookings

// The same grants and expenses, with only the totals, caps and costs that are left.
pub fn books(grants: [Grant], expenses: [Expense], left: Balances) -> (List<Grant>, List<Expense>) {
  (
    List.filled_by(grants.size, at => {
      Grant { ..grants[at], total: left.returned[at], caps: left.room[at] }
    }),
    List.filled_by(expenses.size, at => Expense { ..expenses[at], amount: left.uncovered[at] }),
  )
}

// ## The proof

spec fn are_left(
  grants: [Grant],
  expenses: [Expense],
  booked: [Share],
  open_grants: [Grant],
  open_expenses: [Expense],
) -> Bool {
  open_grants.size == grants.size
    and open_expenses.size == expenses.size
    and (every at, open in open_expenses {
      open.date == expenses[at].date
        and open.category == expenses[at].category
        and open.amount.units == expenses[at].amount.units - funding.paid_for(booked, at)
    })
    and every at, open in open_grants {
      open.start == grants[at].start
        and open.end == grants[at].end
        and open.total.units == grants[at].total.units - funding.paid_by(booked, at)
        and (every category, _ in grants[at].caps { open.caps.has(category) })
        and every category, room in open.caps {
          grants[at].caps.get(category) is some(cap)
            and room.units == cap.units - funding.paid_in(expenses, booked, at, category)
        }
    }
}

// Add the booked shares to a plan for what they leave, and the whole keeps every rule, and leaves
// just what that plan does.
pub proof fn whole_holds(
  grants: [Grant],
  expenses: [Expense],
  booked: [Share],
  open_grants: [Grant],
  open_expenses: [Expense],
  rest: Plan,
  whole: [Share],
) {
  require funding.is_allowed(grants, expenses, booked)
  require are_left(grants, expenses, booked, open_grants, open_expenses)
  require funding.is_allowed(open_grants, open_expenses, rest.shares)
  require audit.adds_up(open_grants, open_expenses, rest)
  require funding.has_no_pair_twice(whole), bookings.is_merged(whole, booked, rest.shares)
  claim funding.is_allowed(grants, expenses, whole)
  claim audit.is_uncovered(expenses, whole, rest.uncovered)
  claim audit.is_returned(grants, whole, rest.returned)
  claim funding.paid(whole) == funding.paid(booked) + funding.paid(rest.shares)

  merged_is_sum(grants, expenses, whole, booked, rest.shares)
  prove every at: Int, category: Category {
    funding.paid_in(open_expenses, rest.shares, at, category)
      == funding.paid_in(expenses, rest.shares, at, category)
  }
}

// Take the merged shares out of the two lists, and nothing is left.
proof fn merged_is_sum(
  grants: [Grant],
  expenses: [Expense],
  whole: [Share],
  part: [Share],
  rest: [Share],
) {
  require funding.pays_only_eligible_costs(grants, expenses, part)
  require funding.pays_only_eligible_costs(grants, expenses, rest)
  require funding.has_no_pair_twice(whole), bookings.is_merged(whole, part, rest)
  claim is_sum(expenses, whole, part, rest)
  claim funding.pays_only_eligible_costs(grants, expenses, whole)

  both = part + rest
  prove is_sum(expenses, both, part, rest)
  prove every share in whole {
    funding.paid_on(whole, share.expense, share.grant) >= share.amount.units
  }

  less_all_subtracts(grants, expenses, both, whole)
  extra = less_all(both, whole)
  prove every share in extra {
    funding.paid_on(extra, share.expense, share.grant) >= share.amount.units
  }

  prove every share in extra { share.amount == 0 }
  prove every share in whole {
    any other in both { funding.is_same_pair(other, share) }
  }
}

// Take the booked shares out of any plan that keeps them, and the rest is a plan for what they
// leave. So a ceiling on the rest, plus what's booked, is a ceiling on the whole.
pub proof fn ceiling_holds(
  grants: [Grant],
  expenses: [Expense],
  booked: [Share],
  open_grants: [Grant],
  open_expenses: [Expense],
  most: Int,
) {
  require funding.has_no_pair_twice(booked)
  require are_left(grants, expenses, booked, open_grants, open_expenses)
  require funding.is_ceiling(open_grants, open_expenses, most - funding.paid(booked))
  claim every other: List<Share> {
    if funding.is_allowed(grants, expenses, other) and funding.keeps_booked(other, booked) {
      funding.paid(other) <= most
    }
  } by {
    rest = Rival { shares: less_all(other, booked) }
    less_all_subtracts(grants, expenses, other, booked)
    rest_is_allowed(grants, expenses, booked, open_grants, open_expenses, other, rest.shares)
  }
}

// Shares that keep the booked ones add to each no more than they add in all.
pub proof fn only_adds(grants: [Grant], expenses: [Expense], booked: [Share], shares: [Share]) {
  require funding.pays_only_eligible_costs(grants, expenses, shares)
  require funding.has_no_pair_twice(booked), funding.keeps_booked(shares, booked)
  claim every expense: Int, grant: Int {
    0
      <= funding.paid_on(shares, expense, grant) - funding.paid_on(booked, expense, grant)
      <= funding.paid(shares) - funding.paid(booked)
  }

  less_all_subtracts(grants, expenses, shares, booked)
}

proof fn rest_is_allowed(
  grants: [Grant],
  expenses: [Expense],
  booked: [Share],
  open_grants: [Grant],
  open_expenses: [Expense],
  whole: [Share],
  rest: [Share],
) {
  require are_left(grants, expenses, booked, open_grants, open_expenses)
  require funding.is_allowed(grants, expenses, whole), is_sum(expenses, whole, booked, rest)
  require funding.pays_only_eligible_costs(grants, expenses, rest)
  claim funding.is_allowed(open_grants, open_expenses, rest)

  prove every at: Int, category: Category {
    funding.paid_in(open_expenses, rest, at, category)
      == funding.paid_in(expenses, rest, at, category)
  }
}

// Whether `whole` pays what `part` and `rest` do together, however that's counted.
spec fn is_sum(expenses: [Expense], whole: [Share], part: [Share], rest: [Share]) -> Bool {
  funding.paid(whole) == funding.paid(part) + funding.paid(rest)
    and (every at: Int {
      funding.paid_for(whole, at) == funding.paid_for(part, at) + funding.paid_for(rest, at)
    })
    and (every at: Int {
      funding.paid_by(whole, at) == funding.paid_by(part, at) + funding.paid_by(rest, at)
    })
    and (every at: Int, category: Category {
      funding.paid_in(expenses, whole, at, category)
        == funding.paid_in(expenses, part, at, category)
          + funding.paid_in(expenses, rest, at, category)
    })
    and every expense: Int, grant: Int {
      funding.paid_on(whole, expense, grant)
        == funding.paid_on(part, expense, grant) + funding.paid_on(rest, expense, grant)
    }
}

spec fn less_all(shares: [Share], booked: [Share]) -> [Share] {
  last = booked.last() else return shares
  less(less_all(shares, booked[..booked.size - 1]), last)
}

// Takes one share's amount out of the shares that have its expense and its grant.
spec fn less(shares: [Share], taken: Share) -> [Share] {
  last = shares.last() else return []
  part = if funding.is_same_pair(last, taken) {
    min(last.amount, taken.amount)
  } else {
    Money.units(0)
  }

  less(shares[..shares.size - 1], Share { ..taken, amount: taken.amount - part })
    + [Share { ..last, amount: last.amount - part }]
}

proof fn less_all_subtracts(
  grants: [Grant],
  expenses: [Expense],
  shares: [Share],
  booked: [Share],
) {
  require funding.pays_only_eligible_costs(grants, expenses, shares)
  require funding.has_no_pair_twice(booked), funding.keeps_booked(shares, booked)
  claim is_sum(expenses, shares, booked, less_all(shares, booked))
  claim funding.pays_only_eligible_costs(grants, expenses, less_all(shares, booked))

  if booked.last() is some(last) {
    earlier = booked[..booked.size - 1]
    less_all_subtracts(grants, expenses, shares, earlier)
    prove funding.paid_on(earlier, last.expense, last.grant) == 0
    less_subtracts(grants, expenses, less_all(shares, earlier), last)
  }
}

proof fn less_subtracts(grants: [Grant], expenses: [Expense], shares: [Share], taken: Share) {
  require funding.pays_only_eligible_costs(grants, expenses, shares)
  require funding.paid_on(shares, taken.expense, taken.grant) >= taken.amount.units
  claim is_sum(expenses, shares, [taken], less(shares, taken))
  claim funding.pays_only_eligible_costs(grants, expenses, less(shares, taken))

  if shares.last() is some(last) {
    part = if funding.is_same_pair(last, taken) {
      min(last.amount, taken.amount)
    } else {
      Money.units(0)
    }

    less_subtracts(grants, expenses, shares[..shares.size - 1], Share {
      ..taken,
      amount: taken.amount - part,
    })
  }
}
