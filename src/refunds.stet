// Takes refunds off the expenses that they name.
import ../funding { Amount, Expense }
import ./names

// The amount is what came back, so it has no sign.
pub data Refund { id: Text, expense_id: Text, amount: Amount }

// A refund that can't be taken off, by its position in its list.
pub data BadRefund { at: Size, mistake: Mistake }

pub type Mistake =
  | repeated_id  // An expense or an earlier refund has this refund's own id.
  | unknown_expense
  | of_refund
  | repeated_expense
  | over_expense(excess: Amount)  // Together with the refunds before it.

pub Mistake is Shown {
  fn text(self) -> Text {
    match self {
      :repeated_id => "another row has this refund's id"
      :unknown_expense => "there's no such expense"
      :of_refund => "that's a refund, and not an expense"
      :repeated_expense => "that expense is listed twice"
      :over_expense(excess) => "this passes the expense's amount by {excess.text().with_commas()}"
    }
  }
}

// What has an id.
type Owner = expense(at: Size) | several_expenses | refund

// Returns the same expenses, each at its amount less its refunds. A repeated expense that no refund
// names is left for the planner to refuse.
pub fn take_off(take expenses: List<Expense>, refunds: [Refund]) -> List<Expense> fails BadRefund {
  if refunds.is_empty() { return expenses }

  owners = owners_by_key(expenses, refunds)
  for at, refund in refunds {
    owner = owners.get(names.key(refund.expense_id))
      else fail BadRefund { at, mistake: :unknown_expense }

    named = match owner {
      :expense(position) => position
      :several_expenses => fail BadRefund { at, mistake: :repeated_expense }
      :refund => fail BadRefund { at, mistake: :of_refund }
    }

    left = expenses[named].amount
    if refund.amount > left {
      fail BadRefund { at, mistake: :over_expense(refund.amount - left) }
    }

    expenses[named].amount = left - refund.amount
  }

  expenses
}

// Fails at a refund whose id isn't its own, or one that was pasted twice would come off twice.
fn owners_by_key(expenses: [Expense], refunds: [Refund]) -> Map<Text, Owner> fails BadRefund {
  var owners = Map<Text, Owner>()
  for at, expense in expenses {
    key = names.key(expense.id)
    owners[key] = if owners.has(key) { :several_expenses } else { :expense(at) }
  }

  for at, refund in refunds {
    key = names.key(refund.id)
    if owners.has(key) { fail BadRefund { at, mistake: :repeated_id } }
    owners[key] = :refund
  }

  owners
}
