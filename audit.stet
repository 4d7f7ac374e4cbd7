// Checks shares against the rules, whoever chose them, and works out what they leave.
pub module

import ./funding { Amount, Category, Expense, Grant, Share }
import ./src/names

pub data Plan {
  shares: List<Share>,
  uncovered: List<Amount>,  // For each expense, the part that no grant pays.
  returned: List<Amount>,   // For each grant, what goes back to its funder.
}

// The first share that breaks a rule, by its position in its list.
pub data BadShare { at: Size, mistake: Mistake }

// A share passes a limit together with those before it.
pub type Mistake =
  | unknown_expense
  | unknown_grant
  | repeated  // Only booked shares have to differ in their expense or their grant.
  | outside_categories
  | outside_dates
  | over_expense(excess: Amount)
  | over_cap(excess: Amount)
  | over_total(excess: Amount)

pub BadShare is Shown {
  fn text(self) -> Text { "the share at position {@at}: {@mistake}" }
}

pub Mistake is Shown {
  fn text(self) -> Text {
    match self {
      :unknown_expense => "there's no such expense"
      :unknown_grant => "there's no such grant"
      :repeated => "the same expense and grant were already given"
      :outside_categories => "the expense is outside the grant's categories"
      :outside_dates => "the expense is outside the grant's dates"
      :over_expense(excess) => "this passes the expense's amount by {excess.text().with_commas()}"
      :over_cap(excess) => "this passes the grant's cap by {excess.text().with_commas()}"
      :over_total(excess) => "this passes the grant's total by {excess.text().with_commas()}"
    }
  }
}

// All that some shares leave.
internal data Balances {
  uncovered: List<Amount>,
  returned: List<Amount>,
  room: List<Map<Category, Amount>>,  // For each grant, what's left under each of its caps.
}

// Whether `uncovered` and `returned` are exactly what the plan's shares leave.
pub spec fn adds_up(grants: [Grant], expenses: [Expense], plan: Plan) -> Bool {
  is_uncovered(expenses, plan.shares, plan.uncovered)
    and is_returned(grants, plan.shares, plan.returned)
}

pub spec fn is_uncovered(expenses: [Expense], shares: [Share], uncovered: [Amount]) -> Bool {
  uncovered.size == expenses.size and every at, expense in expenses {
    uncovered[at].units == expense.amount.units - funding.paid_for(shares, at)
  }
}

pub spec fn is_returned(grants: [Grant], shares: [Share], returned: [Amount]) -> Bool {
  returned.size == grants.size and every at, grant in grants {
    returned[at].units == grant.total.units - funding.paid_by(shares, at)
  }
}

// Returns the plan that these shares make, or none if they break a rule or if a grant or an expense
// is listed twice.
pub fn check(grants: [Grant], expenses: [Expense], take shares: List<Share>) -> Plan? {
  // It accepts all that the rules allow, and nothing else.
  claim (result is not none)
    == (funding.lists_nothing_twice(grants, expenses)
      and funding.is_allowed(grants, expenses, old shares))

  claim if result is some(plan) {
    plan.shares == old shares
      and funding.pays_no_id_twice(expenses, plan.shares)
      and adds_up(grants, expenses, plan)
  }

  if find_repeat(grants, expenses) is not none { return none }

  left = balances(grants, expenses, shares) catch _ { return none }
  Plan { shares, uncovered: left.uncovered, returned: left.returned }
}

internal type Repeat = grant(name: Text) | expense(id: Text)

// The first grant that's listed twice, or else the first such expense.
internal fn find_repeat(grants: [Grant], expenses: [Expense]) -> Repeat? {
  claim (result is none) == funding.lists_nothing_twice(grants, expenses)

  if first_repeat(grants.map(grant => grant.name)) is some(name) { return Repeat.grant(name) }
  if first_repeat(expenses.map(expense => expense.id)) is some(id) { return Repeat.expense(id) }
  none
}

fn first_repeat(ids_or_names: [Text]) -> Text? {
  claim (result is none) == funding.are_distinct(ids_or_names)

  var seen = Set<Text>()
  for at, name in ids_or_names {
    // The set has every earlier key, and no others.
    invariant every earlier in 0..at { seen.has(names.key(ids_or_names[earlier])) }
    invariant every key in seen {
      any earlier in 0..at { names.key(ids_or_names[earlier]) == key }
    }

    if not seen.add(names.key(name)) { return name }
  }

  none
}

// Returns what these shares leave, or fails at the first that breaks a rule. The caller looks for
// a grant or an expense that's listed twice.
internal fn balances(grants: [Grant], expenses: [Expense], shares: [Share]) -> Balances
    fails BadShare {
  proved require funding.lists_nothing_twice(grants, expenses)
  claim never panics
  claim succeeds == funding.is_allowed(grants, expenses, shares)
  claim if succeeds {
    is_left(grants, expenses, shares, result) and funding.pays_no_id_twice(expenses, shares)
  }

  claim if fails BadShare { at, mistake } {
    at < shares.size
      and funding.is_allowed(grants, expenses, shares[..at])
      and is_true(mistake, grants, expenses, shares[..at], shares[at])
  }

  var uncovered: List<Amount> = expenses.map(expense => expense.amount)
  var returned: List<Amount> = grants.map(grant => grant.total)
  var room = grants.map(grant => grant.caps)
  for at, share in shares {
    invariant funding.pays_only_eligible_costs(grants, expenses, shares[..at])
    invariant is_uncovered(expenses, shares[..at], uncovered)
    invariant is_returned(grants, shares[..at], returned)
    invariant is_room(grants, expenses, shares[..at], room)

    expense = expenses.get(share.expense) else fail BadShare { at, mistake: :unknown_expense }
    grant = grants.get(share.grant) else fail BadShare { at, mistake: :unknown_grant }
    if not grant.caps.has(expense.category) { fail BadShare { at, mistake: :outside_categories } }
    if not grant.may_pay(expense) { fail BadShare { at, mistake: :outside_dates } }

    unpaid = uncovered[share.expense]
    under_cap = room[share.grant][expense.category]
    unspent = returned[share.grant]
    amount = share.amount
    if amount > unpaid {
      fail BadShare { at, mistake: :over_expense(amount - unpaid) }
    }

    if amount > under_cap { fail BadShare { at, mistake: :over_cap(amount - under_cap) } }
    if amount > unspent { fail BadShare { at, mistake: :over_total(amount - unspent) } }

    uncovered[share.expense] = unpaid - amount
    room[share.grant][expense.category] = under_cap - amount
    returned[share.grant] = unspent - amount
  }

  proof rows_are_ids(expenses, shares)
  Balances { uncovered, returned, room }
}

// What each mistake means, for a share that comes after the `earlier` ones.
pub spec fn is_true(
  mistake: Mistake,
  grants: [Grant],
  expenses: [Expense],
  earlier: [Share],
  share: Share,
) -> Bool {
  expense = expenses.get(share.expense) else return mistake is :unknown_expense
  grant = grants.get(share.grant) else return mistake is :unknown_grant
  cap = grant.caps.get(expense.category) else return mistake is :outside_categories
  cents = share.amount.units
  match mistake {
    :unknown_expense | :unknown_grant | :outside_categories => false
    :repeated => any other in earlier { funding.is_same_pair(other, share) }
    :outside_dates => expense.date < grant.start or grant.end < expense.date
    :over_expense(excess) =>
      passes_by(funding.paid_for(earlier, share.expense) + cents, expense.amount, excess)
    :over_cap(excess) => passes_by(
      funding.paid_in(expenses, earlier, share.grant, expense.category) + cents,
      cap,
      excess,
    )
    :over_total(excess) =>
      passes_by(funding.paid_by(earlier, share.grant) + cents, grant.total, excess)
  }
}

spec fn passes_by(cents: Int, limit: Amount, excess: Amount) -> Bool {
  excess > 0 and cents == limit.units + excess.units
}

// When no id is repeated, what's paid under an id is what's paid for its one row.
internal proof fn rows_are_ids(expenses: [Expense], shares: [Share]) {
  require funding.are_distinct(expenses.map(expense => expense.id))
  claim every at, expense in expenses {
    funding.paid_for_id(expenses, shares, expense.id) == funding.paid_for(shares, at)
  }
}

internal spec fn is_left(
  grants: [Grant],
  expenses: [Expense],
  shares: [Share],
  left: Balances,
) -> Bool {
  is_uncovered(expenses, shares, left.uncovered)
    and is_returned(grants, shares, left.returned)
    and is_room(grants, expenses, shares, left.room)
}

// Whether `room` has what the shares leave under each cap of each grant.
spec fn is_room(
  grants: [Grant],
  expenses: [Expense],
  shares: [Share],
  room: [Map<Category, Amount>],
) -> Bool {
  room.size == grants.size and every at, grant in grants {
    (every category, _ in room[at] { grant.caps.has(category) })
      and every category, cap in grant.caps {
        room[at].get(category) is some(left)
          and left.units == cap.units - funding.paid_in(expenses, shares, at, category)
      }
  }
}

pub proof fn returned_is_unspent(grants: [Grant], expenses: [Expense], plan: Plan) {
  require funding.is_allowed(grants, expenses, plan.shares), adds_up(grants, expenses, plan)
  claim plan.returned.sum(amount => amount.units) == funding.unspent(grants, plan.shares)

  first_grants_add_up(grants, plan.shares, plan.returned, grants.size)
}

proof fn first_grants_add_up(grants: [Grant], shares: [Share], returned: [Amount], count: Int) {
  require is_returned(grants, shares, returned), 0 <= count <= grants.size
  claim grants[..count].sum(grant => grant.total.units) - returned[..count].sum(left => left.units)
    == shares.sum(share => if share.grant < count { share.amount.units } else { 0 })

  if count > 0 { first_grants_add_up(grants, shares, returned, count - 1) }
}

pub proof fn uncovered_is_unpaid(grants: [Grant], expenses: [Expense], plan: Plan) {
  require funding.is_allowed(grants, expenses, plan.shares), adds_up(grants, expenses, plan)
  claim plan.uncovered.sum(amount => amount.units)
    == expenses.sum(expense => expense.amount.units) - funding.paid(plan.shares)

  first_expenses_add_up(expenses, plan.shares, plan.uncovered, expenses.size)
}

proof fn first_expenses_add_up(
  expenses: [Expense],
  shares: [Share],
  uncovered: [Amount],
  count: Int,
) {
  require is_uncovered(expenses, shares, uncovered), 0 <= count <= expenses.size
  claim expenses[..count].sum(cost => cost.amount.units)
      - uncovered[..count].sum(left => left.units)
    == shares.sum(share => if share.expense < count { share.amount.units } else { 0 })

  if count > 0 {
    first_expenses_add_up(expenses, shares, uncovered, count - 1)
  }
}
