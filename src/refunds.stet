// Takes refunds off the expenses that they name.
import ../funding { Amount, Expense }
import ./names

// The amount is what came back, so it has no sign.
pub data Refund { id: Text, expense_id: Text, amount: Amount }

// A refund that can't be taken off, by its position in its list.
pub data BadRefund { at: Size, mistake: Mistake }

pub type Mistake =
  | repeated_id  // An expense or an earlier refund has this refund's own id.
  | unknown_expense
  | of_refund
  | repeated_expense
  | over_expense(excess: Amount)  // Together with the refunds before it.

pub Mistake is Shown {
  fn text(self) -> Text {
    match self {
      :repeated_id => "another row has this refund's id"
      :unknown_expense => "there's no such expense"
      :of_refund => "that's a refund, and not an expense"
      :repeated_expense => "that expense is listed twice"
      :over_expense(excess) => "this passes the expense's amount by {excess.text().with_commas()}"
    }
  }
}

// What has an id.
type Owner = expense(at: Size) | several_expenses | refund

// Returns the same expenses, each at its amount less its refunds. A repeated expense that no refund
// names is left for the planner to refuse.
pub fn take_off(take expenses: List<Expense>, refunds: [Refund]) -> List<Expense> fails BadRefund {
  claim never panics

  // Each refund comes off the expense that it names, to the cent, and off no other.
  claim if succeeds { are_net(old expenses, refunds, result) }

  // No money appears or vanishes, so no refund is dropped or comes off twice.
  claim if succeeds { cost(result) == cost(old expenses) - refunded(refunds) }

  // It accepts all that the rules allow, and nothing else, and refuses for a true reason.
  claim succeeds == can_be_taken_off(old expenses, refunds)
  claim if fails BadRefund { at, mistake } { is_true(mistake, old expenses, refunds, at) }

  if refunds.is_empty() { return expenses }

  owners = owners_by_key(expenses, refunds)
  for at, refund in refunds {
    invariant are_net(old expenses, refunds[..at], expenses)

    owner = owners.get(names.key(refund.expense_id))
      else fail BadRefund { at, mistake: :unknown_expense }

    named = match owner {
      :expense(position) => position
      :several_expenses => fail BadRefund { at, mistake: :repeated_expense }
      :refund => fail BadRefund { at, mistake: :of_refund }
    }

    left = expenses[named].amount
    if refund.amount > left {
      fail BadRefund { at, mistake: :over_expense(refund.amount - left) }
    }

    expenses[named].amount = left - refund.amount
  }

  expenses
}

// Fails at a refund whose id isn't its own, or one that was pasted twice would come off twice.
fn owners_by_key(expenses: [Expense], refunds: [Refund]) -> Map<Text, Owner> fails BadRefund {
  claim succeeds == have_own_ids(expenses, refunds)
  claim if succeeds { are_owners(result, expenses, refunds) }
  claim if fails BadRefund { at, mistake } {
    mistake is :repeated_id and is_true(mistake, expenses, refunds, at)
  }

  var owners = Map<Text, Owner>()
  for at, expense in expenses {
    invariant every earlier in 0..at { owners.has(names.key(expenses[earlier].id)) }
    invariant every key, owner in owners {
      match owner {
        :expense(only) => only < at
          and every other in 0..at { (names.key(expenses[other].id) == key) == (other == only) }
        :several_expenses => is_repeated(expenses, key)
        :refund => false
      }
    }

    key = names.key(expense.id)
    prove if owners.get(key) is some(:expense(only)) {
      only < at and names.key(expenses[only].id) == key
    }

    owners[key] = if owners.has(key) { :several_expenses } else { :expense(at) }
  }

  for at, refund in refunds {
    invariant are_owners(owners, expenses, refunds[..at])
    invariant have_own_ids(expenses, refunds[..at])

    key = names.key(refund.id)
    prove owners.has(key) == repeats_an_id(expenses, refunds, at)
    if owners.has(key) { fail BadRefund { at, mistake: :repeated_id } }
    owners[key] = :refund
  }

  owners
}

// An expense is left with the same amount wherever it's listed, and in any order of the refunds.
// This is only here to be proved.
fn ignores_order(
  expenses: [Expense],
  refunds: [Refund],
  other_expenses: [Expense],
  reordered: [Refund],
) -> ProofOnly<Bool> {
  proved require is_permutation(refunds, reordered)
  claim if succeeds { result }

  net = take_off(copy expenses, refunds)
  other_net = take_off(copy other_expenses, reordered)
  proof_only(
    every at,
    expense in expenses {
      every other_at, other in other_expenses {
        if other == expense { other_net[other_at].amount == net[at].amount }
      }
    },
  )
}

// ## The rules, as claims use them. Sums are in cents.

// Whether `net` has the same expenses, with nothing changed but that their refunds have come off.
spec fn are_net(expenses: [Expense], refunds: [Refund], net: [Expense]) -> Bool {
  net.size == expenses.size and every at, expense in expenses {
    net[at].id == expense.id
      and net[at].date == expense.date
      and net[at].category == expense.category
      and net[at].spelling == expense.spelling
      and net[at].amount.units == expense.amount.units - refunded_on(refunds, expense.id)
  }
}

spec fn can_be_taken_off(expenses: [Expense], refunds: [Refund]) -> Bool {
  have_own_ids(expenses, refunds)
    and (every refund in refunds { names_one(expenses, refund) })
    and every expense in expenses { refunded_on(refunds, expense.id) <= expense.amount.units }
}

spec fn have_own_ids(expenses: [Expense], refunds: [Refund]) -> Bool {
  every at in 0..refunds.size { not repeats_an_id(expenses, refunds, at) }
}

spec fn repeats_an_id(expenses: [Expense], refunds: [Refund], at: Int) -> Bool {
  refund = refunds.get(at) else return false
  is_expense(expenses, names.key(refund.id)) or is_refund(refunds[..at], names.key(refund.id))
}

spec fn names_one(expenses: [Expense], refund: Refund) -> Bool {
  key = names.key(refund.expense_id)
  is_expense(expenses, key) and not is_repeated(expenses, key)
}

// What each mistake means, for the refund at this position.
spec fn is_true(mistake: Mistake, expenses: [Expense], refunds: [Refund], at: Int) -> Bool {
  refund = refunds.get(at) else return false
  key = names.key(refund.expense_id)
  match mistake {
    :repeated_id => repeats_an_id(expenses, refunds, at)
    :unknown_expense => not is_expense(expenses, key) and not is_refund(refunds, key)
    :of_refund => is_refund(refunds, key) and not is_expense(expenses, key)
    :repeated_expense => is_repeated(expenses, key)
    :over_expense(excess) => 0 < excess <= refund.amount and any expense in expenses {
      names.key(expense.id) == key
        and refunded_on(refunds[..at], expense.id) + refund.amount.units
          == expense.amount.units + excess.units
    }
  }
}

spec fn are_owners(owners: Map<Text, Owner>, expenses: [Expense], refunds: [Refund]) -> Bool {
  (every expense in expenses { owners.has(names.key(expense.id)) })
    and (every refund in refunds { owners.has(names.key(refund.id)) })
    and every key, owner in owners {
      match owner {
        :expense(at) => at < expenses.size
          and names.key(expenses[at].id) == key
          and every other, expense in expenses { (names.key(expense.id) == key) == (other == at) }
        :several_expenses => is_repeated(expenses, key)
        :refund => is_refund(refunds, key) and not is_expense(expenses, key)
      }
    }
}

spec fn is_expense(expenses: [Expense], key: Text) -> Bool {
  any expense in expenses { names.key(expense.id) == key }
}

spec fn is_repeated(expenses: [Expense], key: Text) -> Bool {
  any later in 0..expenses.size {
    names.key(expenses[later].id) == key
      and any earlier in 0..later { names.key(expenses[earlier].id) == key }
  }
}

spec fn is_refund(refunds: [Refund], key: Text) -> Bool {
  any refund in refunds { names.key(refund.id) == key }
}

// What came back on the expense that has this id.
spec fn refunded_on(refunds: [Refund], id: Text) -> Int {
  refunds.sum(refund => {
    if names.key(refund.expense_id) == names.key(id) { refund.amount.units } else { 0 }
  })
}

spec fn refunded(refunds: [Refund]) -> Int { refunds.sum(refund => refund.amount.units) }

spec fn cost(expenses: [Expense]) -> Int { expenses.sum(expense => expense.amount.units) }
