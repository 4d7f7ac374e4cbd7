// Checks shares against the rules, whoever chose them, and works out what they leave.
pub module

import ./funding { Amount, Category, Expense, Grant, Share }
import ./src/names

pub data Plan {
  shares: List<Share>,
  uncovered: List<Amount>,  // For each expense, the part that no grant pays.
  returned: List<Amount>,   // For each grant, what goes back to its funder.
}

// All that some shares leave.
internal data Balances {
  uncovered: List<Amount>,
  returned: List<Amount>,
  room: List<Map<Category, Amount>>,  // For each grant, what's left under each of its caps.
}

// Whether `uncovered` and `returned` are exactly what the plan's shares leave.
pub spec fn adds_up(grants: [Grant], expenses: [Expense], plan: Plan) -> Bool {
  is_uncovered(expenses, plan.shares, plan.uncovered)
    and is_returned(grants, plan.shares, plan.returned)
}

pub spec fn is_uncovered(expenses: [Expense], shares: [Share], uncovered: [Amount]) -> Bool {
  uncovered.size == expenses.size and every at, expense in expenses {
    uncovered[at].units == expense.amount.units - funding.paid_for(shares, at)
  }
}

pub spec fn is_returned(grants: [Grant], shares: [Share], returned: [Amount]) -> Bool {
  returned.size == grants.size and every at, grant in grants {
    returned[at].units == grant.total.units - funding.paid_by(shares, at)
  }
}

// Returns the plan that these shares make, or none if they break a rule or if a grant or an expense
// is listed twice.
pub fn check(grants: [Grant], expenses: [Expense], take shares: List<Share>) -> Plan? {
  // It accepts all that the rules allow, and nothing else.
  claim (result is not none)
    == (funding.lists_nothing_twice(grants, expenses)
      and funding.is_allowed(grants, expenses, old shares))

  claim if result is some(plan) {
    plan.shares == old shares
      and funding.pays_no_id_twice(expenses, plan.shares)
      and adds_up(grants, expenses, plan)
  }

  if has_repeats(grants, expenses) { return none }

  left = try balances(grants, expenses, shares)
  Plan { shares, uncovered: left.uncovered, returned: left.returned }
}

internal fn has_repeats(grants: [Grant], expenses: [Expense]) -> Bool {
  claim result == not funding.lists_nothing_twice(grants, expenses)

  first_repeat(grants.map(grant => grant.name)) is not none
    or first_repeat(expenses.map(expense => expense.id)) is not none
}

internal fn first_repeat(listed: [Text]) -> Text? {
  claim (result is none) == funding.are_distinct(listed)

  var seen = Set<Text>()
  for at, name in listed {
    invariant every earlier in 0..at { seen.has(names.key(listed[earlier])) }
    invariant every key in seen {
      any earlier in 0..at { names.key(listed[earlier]) == key }
    }

    if not seen.add(names.key(name)) { return name }
  }

  none
}

// Returns what these shares leave, or none if they break a rule. The caller looks for repeats.
internal fn balances(grants: [Grant], expenses: [Expense], shares: [Share]) -> Balances? {
  proved require funding.lists_nothing_twice(grants, expenses)
  claim never panics
  claim (result is not none) == funding.is_allowed(grants, expenses, shares)
  claim if result is some(left) {
    is_left(grants, expenses, shares, left) and funding.pays_no_id_twice(expenses, shares)
  }

  var uncovered: List<Amount> = expenses.map(expense => expense.amount)
  var returned: List<Amount> = grants.map(grant => grant.total)
  var room = grants.map(grant => grant.caps)
  for at, share in shares {
    invariant funding.pays_only_eligible_costs(grants, expenses, shares[..at])
    invariant is_uncovered(expenses, shares[..at], uncovered)
    invariant is_returned(grants, shares[..at], returned)
    invariant is_room(grants, expenses, shares[..at], room)

    grant = try grants.get(share.grant)
    expense = try expenses.get(share.expense)
    if not grant.may_pay(expense) { return none }

    under_cap = try room[share.grant].get(expense.category)
    room[share.grant][expense.category] = try Amount.of(under_cap - share.amount)
    uncovered[share.expense] = try Amount.of(uncovered[share.expense] - share.amount)
    returned[share.grant] = try Amount.of(returned[share.grant] - share.amount)
  }

  proof rows_are_ids(expenses, shares)
  Balances { uncovered, returned, room }
}

// When no id is repeated, what's paid under an id is what's paid for its one row.
proof fn rows_are_ids(expenses: [Expense], shares: [Share]) {
  require funding.are_distinct(expenses.map(expense => expense.id))
  claim every at, expense in expenses {
    funding.paid_for_id(expenses, shares, expense.id) == funding.paid_for(shares, at)
  }
}

internal spec fn is_left(
  grants: [Grant],
  expenses: [Expense],
  shares: [Share],
  left: Balances,
) -> Bool {
  is_uncovered(expenses, shares, left.uncovered)
    and is_returned(grants, shares, left.returned)
    and is_room(grants, expenses, shares, left.room)
}

// Whether `room` has what the shares leave under each cap of each grant.
spec fn is_room(
  grants: [Grant],
  expenses: [Expense],
  shares: [Share],
  room: [Map<Category, Amount>],
) -> Bool {
  room.size == grants.size and every at, grant in grants {
    every category, cap in grant.caps {
      room[at].get(category) is some(left)
        and left.units == cap.units - funding.paid_in(expenses, shares, at, category)
    }
  }
}

pub proof fn returned_is_unspent(grants: [Grant], expenses: [Expense], plan: Plan) {
  require funding.is_allowed(grants, expenses, plan.shares), adds_up(grants, expenses, plan)
  claim plan.returned.sum(amount => amount.units) == funding.unspent(grants, plan.shares)

  first_grants_add_up(grants, plan.shares, plan.returned, grants.size)
}

proof fn first_grants_add_up(grants: [Grant], shares: [Share], returned: [Amount], count: Int) {
  require is_returned(grants, shares, returned), 0 <= count <= grants.size
  claim grants[..count].sum(grant => grant.total.units) - returned[..count].sum(left => left.units)
    == shares.sum(share => if share.grant < count { share.amount.units } else { 0 })

  if count > 0 { first_grants_add_up(grants, shares, returned, count - 1) }
}

pub proof fn uncovered_is_unpaid(grants: [Grant], expenses: [Expense], plan: Plan) {
  require funding.is_allowed(grants, expenses, plan.shares), adds_up(grants, expenses, plan)
  claim plan.uncovered.sum(amount => amount.units)
    == expenses.sum(expense => expense.amount.units) - funding.paid(plan.shares)

  first_expenses_add_up(expenses, plan.shares, plan.uncovered, expenses.size)
}

proof fn first_expenses_add_up(
  expenses: [Expense],
  shares: [Share],
  uncovered: [Amount],
  count: Int,
) {
  require is_uncovered(expenses, shares, uncovered), 0 <= count <= expenses.size
  claim expenses[..count].sum(cost => cost.amount.units)
      - uncovered[..count].sum(left => left.units)
    == shares.sum(share => if share.expense < count { share.amount.units } else { 0 })

  if count > 0 {
    first_expenses_add_up(expenses, shares, uncovered, count - 1)
  }
}
