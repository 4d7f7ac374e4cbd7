// Plans which grant pays for what.
pub module

import ./audit { Plan }
import ./funding { Expense, Grant }
import ./search

// Returns a plan that sends back as little money as any can.
pub fn plan(grants: [Grant], expenses: [Expense]) -> Plan {
  claim funding.is_allowed(grants, expenses, result.shares)
  claim audit.adds_up(grants, expenses, result)

  audit.check(grants, expenses, search.best_shares(grants, expenses))
    else panic("the search broke a rule")
}
