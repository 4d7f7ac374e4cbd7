// Plans which grant pays for what.
pub module

import ./audit { BadShare, Plan }
import ./funding { Amount, Expense, Grant, Money, Share }
import ./src/bookings
import ./src/limits
import ./src/remainder
import ./src/search

// Sums are kept as cents in an Int, which holds a little more than this.
pub const max_sum: Amount = 90_000_000_000_000_000

pub type Refusal = repeated_grant(name: Text) | repeated_expense(id: Text) | too_much_money

pub Refusal is Shown {
  fn text(self) -> Text {
    match self {
      :repeated_grant(name) => "the grant \"{name}\" is listed twice"
      :repeated_expense(id) => "the expense \"{id}\" is listed twice"
      :too_much_money =>
        "the grants or the expenses add up to more than {max_sum.text().with_commas()}"
    }
  }
}

// A plan that was made around booked shares, as at a month's close.
pub type Close {
  pub readonly plan: Plan,         // Each share is whole: what was booked, and what's new.
  pub readonly new: List<Amount>,  // For each of the plan's shares, the part that wasn't booked.
  pub readonly cost: Amount,       // How much less a plan from nothing would return.
}

pub Close is Equal

// Returns a plan that sends back as little money as any can. Names and ids have to differ by more
// than case, spacing, curly apostrophes or invisible characters, or a row that was pasted twice
// would be funded twice.
//
// The search isn't trusted. Its answer is checked on every call, and a wrong one would panic.
pub fn plan(grants: [Grant], expenses: [Expense]) -> Plan fails Refusal {
  // No cost is funded twice, and each grant keeps to its categories, dates, caps and total.
  claim if succeeds { funding.is_allowed(grants, expenses, result.shares) }

  // Nor is one funded twice under its id, on whichever rows that appears.
  claim if succeeds { funding.pays_no_id_twice(expenses, result.shares) }

  // What's uncovered and what's returned are exactly what the shares leave.
  claim if succeeds { audit.adds_up(grants, expenses, result) }

  // No other way to share out the costs within those rules returns less.
  claim if succeeds {
    every other: List<Share> {
      if funding.is_allowed(grants, expenses, other) {
        cents_in(result.returned) <= funding.unspent(grants, other)
      }
    }
  }

  // No cost is left uncovered while a grant that may pay for it still has room.
  claim if succeeds {
    every at, expense in expenses {
      if result.uncovered[at] > 0 {
        not funding.has_room_for(grants, expenses, result.shares, expense)
      }
    }
  }

  // No money appears or vanishes: what the grants spend is what the expenses receive.
  claim if succeeds {
    grants.sum(grant => grant.total.units) - cents_in(result.returned)
      == expenses.sum(expense => expense.amount.units) - cents_in(result.uncovered)
  }

  // Nothing is counted twice by being listed twice, and only that or too much money is refused.
  claim succeeds == can_be_planned(grants, expenses)

  check_books(grants, expenses)
  best = best_plan(grants, expenses)

  proof audit.returned_is_unspent(grants, expenses, best)
  proof audit.uncovered_is_unpaid(grants, expenses, best)
  proof best_leaves_no_room(grants, expenses, best.shares)
  best
}

// Like `plan`, but never moves or reduces the shares that are already booked. The grants and
// expenses keep their full amounts. A mistake in those comes first, and then the first bad share.
pub fn plan_around(grants: [Grant], expenses: [Expense], booked: [Share]) -> Close
    fails Refusal | BadShare {
  // Every booked share is in the plan, for at least its booked amount.
  claim if succeeds { funding.keeps_booked(result.plan.shares, booked) }

  // Booked and new together keep every rule, and the balances are exactly what they leave.
  claim if succeeds {
    funding.is_allowed(grants, expenses, result.plan.shares)
      and funding.pays_no_id_twice(expenses, result.plan.shares)
      and audit.adds_up(grants, expenses, result.plan)
  }

  // No other plan that keeps the booked shares returns less.
  claim if succeeds {
    every other: List<Share> {
      if funding.is_allowed(grants, expenses, other) and funding.keeps_booked(other, booked) {
        cents_in(result.plan.returned) <= funding.unspent(grants, other)
      }
    }
  }

  // There's one share for each expense and grant, and what's new is the part that wasn't booked.
  claim if succeeds { bookings.is_itemized(result.plan.shares, result.new, booked) }

  // The cost is exactly how much less the best plan from nothing returns.
  claim if succeeds {
    is_least_unspent(grants, expenses, cents_in(result.plan.returned) - result.cost.units)
  }

  // It refuses only the books that `plan` does, and then the first bad share, for a true reason.
  claim succeeds
    == (can_be_planned(grants, expenses) and funding.can_be_booked(grants, expenses, booked))

  claim if fails BadShare { at, mistake } {
    can_be_planned(grants, expenses)
      and bookings.is_first_bad(grants, expenses, booked, at, mistake)
  }

  check_books(grants, expenses)
  before = bookings.check(grants, expenses, booked)

  (open_grants, open_expenses) = remainder.books(grants, expenses, before)
  rest = best_plan(open_grants, open_expenses)
  (shares, new) = bookings.combine(booked, rest.shares)
  spent = cents_paid(shares)
  proof remainder.whole_holds(grants, expenses, booked, open_grants, open_expenses, rest, shares)
  proof audit.rows_are_ids(expenses, shares)

  whole = Plan { shares, uncovered: rest.uncovered, returned: rest.returned }
  proof audit.returned_is_unspent(grants, expenses, whole)
  proof remainder.ceiling_holds(grants, expenses, booked, open_grants, open_expenses, spent)

  // With nothing booked, this is the plan from nothing, and there's no need to search again.
  if booked.is_empty() { return Close { plan: whole, new, cost: 0 } }

  fresh = best_plan(grants, expenses)
  Close { plan: whole, new, cost: Money.units(cents_paid(fresh.shares) - spent) }
}

// Refuses just the grants and expenses that `plan` does, without making a plan.
pub fn check_books(grants: [Grant], expenses: [Expense]) fails Refusal {
  claim succeeds == can_be_planned(grants, expenses)

  match audit.find_repeat(grants, expenses) {
    some(:grant(name)) => fail Refusal.repeated_grant(name)
    some(:expense(id)) => fail Refusal.repeated_expense(id)
    none => {}
  }

  granted = grants.sum(grant => i128(grant.total.units))
  incurred = expenses.sum(expense => i128(expense.amount.units))
  if max(granted, incurred) > max_sum.units { fail Refusal.too_much_money }
}

// The search's shares are audited, and have to reach a ceiling that no plan can pass.
fn best_plan(grants: [Grant], expenses: [Expense]) -> Plan {
  proved require funding.lists_nothing_twice(grants, expenses)
  claim funding.is_allowed(grants, expenses, result.shares)
    and funding.pays_no_id_twice(expenses, result.shares)
    and audit.adds_up(grants, expenses, result)

  claim funding.is_ceiling(grants, expenses, funding.paid(result.shares))

  proposal = search.propose(grants, expenses)
  left = audit.balances(grants, expenses, proposal.shares) catch _ {
    panic("the search broke a rule")
  }

  if limits.ceiling(grants, expenses, proposal.bottleneck) != cents_paid(proposal.shares) {
    panic("the search didn't show that its plan is the best")
  }

  Plan { shares: proposal.shares, uncovered: left.uncovered, returned: left.returned }
}

fn cents_paid(shares: [Share]) -> Int { shares.sum(share => share.amount.units) }

// ## The rules, as claims use them

pub spec fn can_be_planned(grants: [Grant], expenses: [Expense]) -> Bool {
  funding.lists_nothing_twice(grants, expenses)
    and grants.sum(grant => grant.total.units) <= max_sum.units
    and expenses.sum(expense => expense.amount.units) <= max_sum.units
}

// Whether some shares that keep the rules send back this many cents, and none send back fewer.
spec fn is_least_unspent(grants: [Grant], expenses: [Expense], cents: Int) -> Bool {
  (any best: List<Share> {
    funding.is_allowed(grants, expenses, best) and funding.unspent(grants, best) == cents
  })
    and every other: List<Share> {
      if funding.is_allowed(grants, expenses, other) { cents <= funding.unspent(grants, other) }
    }
}

spec fn cents_in(amounts: [Amount]) -> Int { amounts.sum(amount => amount.units) }

// ## The proof

// A close's shares, given back as booked, are accepted, and give the same shares with nothing new.
// This is only here to be proved.
fn is_settled(grants: [Grant], expenses: [Expense], booked: [Share]) -> ProofOnly<Bool> {
  claim if succeeds { result }

  first = plan_around(grants, expenses, booked).plan
  shares = first.shares
  proof audit.returned_is_unspent(grants, expenses, first)
  again = plan_around(grants, expenses, shares) catch _ { return proof_only(false) }
  proof remainder.only_adds(grants, expenses, shares, again.plan.shares)
  prove every share in again.plan.shares {
    funding.paid_on(again.plan.shares, share.expense, share.grant) >= share.amount.units
  }

  spec is_unchanged = every expense: Int, grant: Int {
    funding.paid_on(again.plan.shares, expense, grant) == funding.paid_on(shares, expense, grant)
  }

  proof_only(is_unchanged and every amount in again.new { amount == 0 })
}

// If there were room, the same shares and one more cent would be a better plan.
proof fn best_leaves_no_room(grants: [Grant], expenses: [Expense], shares: [Share]) {
  require funding.is_allowed(grants, expenses, shares)
  require grants.size <= 1 << 56, expenses.size <= 1 << 56
  require funding.is_ceiling(grants, expenses, funding.paid(shares))

  claim every at, expense in expenses {
    if funding.paid_for(shares, at) < expense.amount.units {
      not funding.has_room_for(grants, expenses, shares, expense)
    }
  }

  prove every at, expense in expenses {
    every payer, _ in grants {
      funding.paid_for(shares, at) >= expense.amount.units
        or not funding.has_room(grants, expenses, shares, payer, expense)
    }
  } by {
    one_more_cent(grants, expenses, shares, Share { expense: at, grant: payer, amount: 0.01 })
  }
}

proof fn one_more_cent(grants: [Grant], expenses: [Expense], shares: [Share], cent: Share) {
  require funding.is_allowed(grants, expenses, shares)
  require funding.is_ceiling(grants, expenses, funding.paid(shares))
  require cent.amount == 0.01, cent.expense < expenses.size
  claim funding.paid_for(shares, cent.expense) >= expenses[cent.expense].amount.units
    or not funding.has_room(grants, expenses, shares, cent.grant, expenses[cent.expense])

  // This pays more than the ceiling, so it has to break a rule.
  better = funding.Rival { shares: shares + [cent] }
  prove not funding.is_allowed(grants, expenses, better.shares)
}
