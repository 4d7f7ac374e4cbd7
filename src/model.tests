// Compares the planner with trying every plan, on books that hold just a few cents.
import random
import ./fixtures { day, random_booked, random_expenses, random_grants }
import ../funding { Amount, Category, Expense, Grant, Share }
import ../allocate

// Gives each cent of cost to each grant that can take it, or to none. Returns every list of what
// the grants could be left with.
fn every_outcome(grants: [Grant], cents: [Expense]) -> List<List<Amount>> {
  cent = cents.first() else return [grants.map(each_grant => each_grant.total)]
  var outcomes = every_outcome(grants, cents[1..])
  for at, payer in grants {
    cap = payer.caps.get(cent.category) else continue
    if cent.date < payer.start or cent.date > payer.end or cap == 0 or payer.total == 0 { continue }
    var after = copy grants
    after[at].total -= 0.01
    after[at].caps[cent.category] = cap - 0.01
    outcomes.append(every_outcome(after, cents[1..]))
  }

  outcomes
}

test "returns the least that any plan does, and breaks ties toward the grant that ends first" {
  var rng = random.new(1)
  for _ in 0..2_000 {
    grants = random_grants(edit rng, 3, 3, 4).sorted_by(one => (one.end, one.name[..]))
    expenses = random_expenses(edit rng, 6, 3, 2)
    cents = expenses.flat_map(cost => List.filled(cost.amount.units, cost))
    best = every_outcome(grants, cents).min_by(left => (left.sum(), left))
    expect best == allocate.plan(grants, expenses).returned
  }
}

fn named_shares(grants: [Grant], expenses: [Expense]) -> List<(Text, Text, Amount)> {
  shares = allocate.plan(grants, expenses).shares
  shares.map(share => (expenses[share.expense].id, grants[share.grant].name, share.amount)).sorted()
}

// These books are too large to try every plan, but the planner panics unless it finds the best.
test "the order of the grants and expenses has no effect on the plan" (seed: u64) {
  var rng = random.new(seed)
  var grants = random_grants(edit rng, 15, 30, 40_000)
  var expenses = random_expenses(edit rng, 60, 30, 8_000)
  shares = named_shares(grants, expenses)
  rng.shuffle(edit grants)
  rng.shuffle(edit expenses)
  expect named_shares(grants, expenses) == shares
}

fn payers(grants: [Grant], cost: Expense) -> List<Bool> {
  grants.map(one => one.caps.has(cost.category) and one.start <= cost.date <= one.end)
}

// Short grants come and go within long ones, so the same payers turn up again on later days.
test "no cost gets a cent while an older one with the same category and payers is short" (
  seed: u64,
) {
  var rng = random.new(seed)
  for _ in 0..10 {
    var grants = random_grants(edit rng, 2 + rng.below(6), 12, 40)
    for edit one in grants {
      if rng.below(2) == 0 { (one.start, one.end) = (day(0), day(12 + rng.below(3))) }
    }

    var expenses = random_expenses(edit rng, 40, 12, 8)
    rng.shuffle(edit expenses)
    uncovered = allocate.plan(grants, expenses).uncovered

    var passed_over = Set<(Category, List<Bool>)>()
    for at in List
        .filled_by(40, at => at)
        .sorted_by(at => (expenses[at].date, expenses[at].id[..])) {
      queue = (expenses[at].category, payers(grants, expenses[at]))
      if passed_over.has(queue) { expect uncovered[at] == expenses[at].amount }
      if uncovered[at] > 0 { passed_over.add(queue) }
    }
  }
}

// The planner's checks are proved, so all that's left to go wrong is a panic or a hang.
test "the search passes its checks on books of any shape, and with amounts of any size" (
  seed: u64,
) {
  var rng = random.new(seed)
  for most_cents in [1, 5, 1_000, 1 << 32, allocate.max_sum.units / 40] {
    days = 1 + rng.below(20)
    grants = random_grants(edit rng, rng.below(41), days, most_cents)
    expenses = random_expenses(edit rng, rng.below(41), days, most_cents)
    expect allocate.plan(grants, expenses).shares.all(share => share.amount > 0)
  }
}

fn amount_on(shares: [Share], wanted: Share) -> Amount {
  shares
    .filter(one => (one.expense, one.grant) == (wanted.expense, wanted.grant))
    .sum(one => one.amount)
}

// The books as a manager would have to rewrite them by hand, to plan the rest from nothing.
fn less_booked(
  grants: [Grant],
  expenses: [Expense],
  booked: [Share],
) -> (List<Grant>, List<Expense>) {
  var payers = copy grants, costs = copy expenses
  for one in booked {
    costs[one.expense].amount -= one.amount
    payers[one.grant].total -= one.amount
    payers[one.grant].caps[costs[one.expense].category] -= one.amount
  }

  (payers, costs)
}

test "around booked shares, returns the least that any plan does, with the same tiebreak" {
  var rng = random.new(2)
  for _ in 0..1_000 {
    grants = random_grants(edit rng, 3, 2, 5).sorted_by(one => (one.end, one.name[..]))
    expenses = random_expenses(edit rng, 6, 2, 2)
    booked = random_booked(edit rng, grants, expenses)
    (payers, costs) = less_booked(grants, expenses, booked)
    cents = costs.flat_map(cost => List.filled(cost.amount.units, cost))
    best = every_outcome(payers, cents).min_by(left => (left.sum(), left))
    close = allocate.plan_around(grants, expenses, booked)
    expect best == close.plan.returned
    expect close.cost == close.plan.returned.sum() - allocate.plan(grants, expenses).returned.sum()
  }
}

test "a close is the booked shares, and a plan from nothing for what they leave" (seed: u64) {
  var rng = random.new(seed)
  most_cents = each(4, 300_000, allocate.max_sum.units / 40)
  grants = random_grants(edit rng, rng.below(8), 4, 3 * most_cents)
  expenses = random_expenses(edit rng, rng.below(20), 4, most_cents)
  booked = random_booked(edit rng, grants, expenses)
  (payers, costs) = less_booked(grants, expenses, booked)
  added = allocate.plan(payers, costs).shares

  var expected = List<Share>()
  for cost in 0..expenses.size {
    for payer in 0..grants.size {
      pair = Share { expense: cost, grant: payer, amount: 0 }
      amount = amount_on(booked + added, pair)
      if amount > 0 { expected.push(Share { ..pair, amount }) }
    }
  }

  close = allocate.plan_around(grants, expenses, booked)
  expect close.plan.shares == expected
  expect close.new == expected.map(one => amount_on(added, one))
  expect allocate.plan_around(grants, expenses, []).plan == allocate.plan(grants, expenses)
}
