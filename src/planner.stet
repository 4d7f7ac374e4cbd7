// Plans which grant pays for what.
pub module

import ./audit { Plan }
import ./funding { Expense, Grant, Share }
import ./limits
import ./search

// Returns a plan that sends back as little money as any can. The search isn't trusted: its answer
// is checked on every call, and a wrong one would panic.
pub fn plan(grants: [Grant], expenses: [Expense]) -> Plan {
  // No cost is funded twice, and each grant keeps to its categories, dates, caps and total.
  claim funding.is_allowed(grants, expenses, result.shares)

  // What's uncovered and what's returned are exactly what the shares leave.
  claim audit.adds_up(grants, expenses, result)

  // No other way to share out the costs within those rules returns less.
  claim every other: List<Share> {
    if funding.is_allowed(grants, expenses, other) {
      result.returned.sum(amount => amount.units) <= funding.unspent(grants, other)
    }
  }

  // No money appears or vanishes: what the grants spend is what the expenses receive.
  claim grants.sum(grant => grant.total.units) - result.returned.sum(amount => amount.units)
    == expenses.sum(expense => expense.amount.units) - result.uncovered.sum(amount => amount.units)

  proposal = search.propose(grants, expenses)
  checked = audit.check(grants, expenses, proposal.shares) else panic("the search broke a rule")
  spent = checked.shares.sum(share => share.amount.units)
  if limits.ceiling(grants, expenses, proposal.bottleneck) != spent {
    panic("the search didn't show that its plan is the best")
  }

  proof audit.returned_is_unspent(grants, expenses, checked)
  proof audit.uncovered_is_unpaid(grants, expenses, checked)
  checked
}
