// Says why a cost is uncovered, whether or not the plan is the best.
import time
import ../audit { Balances }
import ../funding { Category, Expense, Grant, Share }
import ./listings { Listings }

pub table Reason | words: Str {
  no_category    | "no grant has this category"
  outside_dates  | "outside its grants' dates"
  grants_full    | "its grants are at their caps or totals"
  room_left      | "a grant that may pay still has room"
}

// What each reason means, for one of the expenses.
spec fn is_true(
  reason: Reason,
  grants: [Grant],
  expenses: [Expense],
  shares: [Share],
  expense: Expense,
) -> Bool {
  is_listed = any grant in grants { grant.caps.has(expense.category) }
  has_payer = any grant in grants { funding.is_eligible(grant, expense) }
  match reason {
    :no_category => not is_listed
    :outside_dates => is_listed and not has_payer
    :grants_full => has_payer and not funding.has_room_for(grants, expenses, shares, expense)
    :room_left => funding.has_room_for(grants, expenses, shares, expense)
  }
}

spec fn is_explained(
  why: Reason?,
  grants: [Grant],
  expenses: [Expense],
  shares: [Share],
  at: Int,
) -> Bool {
  expense = expenses.get(at) else return false
  reason = why else return funding.paid_for(shares, at) == expense.amount.units
  funding.paid_for(shares, at) < expense.amount.units
    and is_true(reason, grants, expenses, shares, expense)
}

// Returns a reason for each expense, or none for one that's covered in full.
pub fn explain(
  grants: [Grant],
  expenses: [Expense],
  shares: [Share],
  left: Balances,
) -> List<Reason?> {
  proved require audit.is_left(grants, expenses, shares, left)
  claim result.size == expenses.size
  claim every at, reason in result { is_explained(reason, grants, expenses, shares, at) }

  grant_index = listings.of(grants)

  // Expenses with the same date and category have the same payers, so they share a reason.
  var known = Map<(time.Date, Category), Reason>(), reasons = List<Reason?>()
  for at, expense in expenses {
    invariant every key, reason in known {
      every other in expenses {
        if (other.date, other.category) == key { is_true(reason, grants, expenses, shares, other) }
      }
    }

    if left.uncovered[at] == 0 {
      reasons.push(none)
      continue
    }

    key = (expense.date, expense.category)
    reason = known.get(key) else reason_for(grants, grant_index, expenses, shares, left, expense)
    known[key] = reason
    reasons.push(reason)
  }

  reasons
}

fn reason_for(
  grants: [Grant],
  grant_index: Listings,
  expenses: [Expense],
  shares: [Share],
  left: Balances,
  expense: Expense,
) -> Reason {
  proved require audit.is_left(grants, expenses, shares, left), listings.are_of(grants, grant_index)
  claim is_true(result, grants, expenses, shares, expense)

  candidates = grant_index.get(expense.category) else return :no_category
  if not candidates.any(at => grants[at].may_pay(expense)) { return :outside_dates }

  has_room = candidates.any(at => {
    left.returned[at] > 0 and grants[at].may_pay(expense) and left.room[at][expense.category] > 0
  })

  if has_room { :room_left } else { :grants_full }
}
