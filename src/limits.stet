// Shows that no plan could spend more, without trusting the search that made this one.
//
// If every share that the rules allow counts against one of a set of limits, then no plan can spend
// more than those limits add up to. A plan that spends exactly that much is the best there is.
import time
import ../funding { Category, Expense, Grant, Share }
import ./listings { Listings }

pub type Limit = amount(expense: Size) | cap(grant: Size, category: Category) | total(grant: Size)

// Returns a number of cents that no plan can spend more than, or none if a grant could pay for an
// expense without counting against any of these limits.
pub fn ceiling(grants: [Grant], expenses: [Expense], limits: Set<Limit>) -> Int? {
  claim if result is some(most) { funding.is_ceiling(grants, expenses, most) }

  if not blocks_every_share(grants, expenses, limits) { return none }

  limit_list = limits.keys()
  most = limit_list.sum(limit => cents(grants, expenses, limit))
  prove every rival: funding.Rival {
    if funding.is_allowed(grants, expenses, rival.shares) { funding.paid(rival.shares) <= most }
  } by {
    limits_bound_spending(grants, expenses, limits, limit_list, rival.shares)
  }

  most
}

// Nothing can be spent against a limit that names no expense, cap or grant.
fn cents(grants: [Grant], expenses: [Expense], limit: Limit) -> Int {
  match limit {
    :amount(expense) => expenses.get(expense)?.amount.units else 0
    :cap(at, category) => {
      grant = grants.get(at) else return 0
      grant.caps.get(category)?.units else 0
    }
    :total(grant) => grants.get(grant)?.total.units else 0
  }
}

fn blocks_every_share(grants: [Grant], expenses: [Expense], limits: Set<Limit>) -> Bool {
  claim if result { is_every_share_blocked(grants, expenses, limits) }

  grant_index = listings.of(grants)

  // Expenses with the same date and category have the same payers, so only one needs a look.
  var checked = Set<(time.Date, Category)>()
  for at, expense in expenses {
    invariant every key in checked { are_payers_blocked(grants, limits, key.0, key.1) }

    // The claim holds for the expenses so far.
    invariant is_every_share_blocked(grants, expenses[..at], limits)

    if limits.has(:amount(at)) or checked.has((expense.date, expense.category)) { continue }
    if not blocks_payers(grants, grant_index, limits, expense) { return false }
    checked.add((expense.date, expense.category))
  }

  true
}

fn blocks_payers(
  grants: [Grant],
  grant_index: Listings,
  limits: Set<Limit>,
  expense: Expense,
) -> Bool {
  proved require listings.are_of(grants, grant_index)
  claim if result {
    are_payers_blocked(grants, limits, expense.date, expense.category)
  }

  candidates = grant_index.get(expense.category) else return true
  candidates.all(at => {
    not grants[at].may_pay(expense)
      or limits.has(:total(at))
      or limits.has(:cap(at, expense.category))
  })
}

// ## The proof

spec fn is_every_share_blocked(grants: [Grant], expenses: [Expense], limits: Set<Limit>) -> Bool {
  every at, expense in expenses {
    limits.has(:amount(at)) or are_payers_blocked(grants, limits, expense.date, expense.category)
  }
}

spec fn are_payers_blocked(
  grants: [Grant],
  limits: Set<Limit>,
  date: time.Date,
  category: Category,
) -> Bool {
  every at, grant in grants {
    if grant.start <= date <= grant.end and grant.caps.has(category) {
      limits.has(:total(at)) or limits.has(:cap(at, category))
    }
  }
}

// How much of a share counts against a limit: all of it, or nothing.
spec fn charge(expenses: [Expense], share: Share, limit: Limit) -> Int {
  counts = match limit {
    :amount(expense) => share.expense == expense
    :cap(grant, category) => share.grant == grant and funding.is_in(expenses, share, category)
    :total(grant) => share.grant == grant
  }

  if counts { share.amount.units } else { 0 }
}

spec fn charges_of(expenses: [Expense], share: Share, limits: [Limit]) -> Int {
  limits.sum(limit => charge(expenses, share, limit))
}

spec fn charges_to(expenses: [Expense], shares: [Share], limit: Limit) -> Int {
  shares.sum(share => charge(expenses, share, limit))
}

// Adds up all the charges in two ways. By share, they come to at least what's paid. By limit, they
// come to at most the limits' sum.
proof fn limits_bound_spending(
  grants: [Grant],
  expenses: [Expense],
  limits: Set<Limit>,
  limit_list: [Limit],
  shares: [Share],
) {
  require funding.is_allowed(grants, expenses, shares)
  require is_every_share_blocked(grants, expenses, limits)
  require every limit in limits { limit_list.has(limit) }
  claim funding.paid(shares) <= limit_list.sum(limit => cents(grants, expenses, limit))

  // Each share counts in full against its expense, its grant's total or its grant's cap.
  prove every share in shares {
    share.amount.units <= charges_of(expenses, share, limit_list)
  } by {
    if not limits.has(:amount(share.expense)) and not limits.has(:total(share.grant)) {
      charged_in_full(
        expenses,
        share,
        limit_list,
        :cap(share.grant, expenses[share.expense].category),
      )
    }
  }

  // The shares are allowed, so they keep each limit.
  prove every limit in limit_list {
    charges_to(expenses, shares, limit) <= cents(grants, expenses, limit)
  }

  sum_by_rows_or_columns(
    shares,
    limit_list,
    (share, limit) => charge(expenses, share, limit),
    share => charges_of(expenses, share, limit_list),
    limit => charges_to(expenses, shares, limit),
  )
}

proof fn charged_in_full(expenses: [Expense], share: Share, limit_list: [Limit], limit: Limit) {
  require limit_list.has(limit)
  claim charge(expenses, share, limit) <= charges_of(expenses, share, limit_list)
}
