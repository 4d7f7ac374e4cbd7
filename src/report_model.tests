// Compares every row of the report with one that's worked out plainly, from the shares alone.
import random
import ./fixtures { cents_up_to, random_booked, random_expenses, random_grants }
import ../allocate
import ../audit
import ../funding { Expense, Grant, Money, Share }
import ../report

fn shown(amount: Money) -> Text { amount.text().with_commas() }

fn sum_where(shares: [Share], counts: fn(Share) -> Bool) -> Money {
  shares.filter(counts).sum(share => share.amount)
}

fn described(cost: Expense) -> Text { "{cost.id} {cost.date} {cost.category} {shown(cost.amount)}" }

fn expected_shares(grants: [Grant], expenses: [Expense], shares: [Share]) -> List<Text> {
  if shares.is_empty() { return ["No grant pays for anything."] }

  var rows: List<Text> = ["Expense Date Category Cost Paid by Share"]
  for share in shares {
    rows.push(
      "{described(expenses[share.expense])} {grants[share.grant].name} {shown(share.amount)}"
    )
  }

  rows + ["Total {shown(sum_where(shares, _ => true))}"]
}

fn expected_reason(grants: [Grant], expenses: [Expense], shares: [Share], cost: Expense) -> Text {
  var is_listed = false, has_payer = false
  for at, grant in grants {
    cap = grant.caps.get(cost.category) else continue
    is_listed = true
    if cost.date < grant.start or cost.date > grant.end { continue }
    has_payer = true
    own = shares.filter(share => share.grant == at)
    in_category = sum_where(own, share => expenses[share.expense].category == cost.category)
    if in_category < cap and sum_where(own, _ => true) < grant.total {
      return "a grant that may pay still has room"
    }
  }

  if has_payer { return "its grants are at their caps or totals" }
  if is_listed { "outside its grants' dates" } else { "no grant has this category" }
}

fn expected_uncovered(grants: [Grant], expenses: [Expense], shares: [Share]) -> List<Text> {
  var rows: List<Text> = ["Expense Date Category Cost Uncovered Why"], total: Money = 0
  for at, cost in expenses {
    unpaid = cost.amount - sum_where(shares, share => share.expense == at)
    if unpaid == 0 { continue }
    rows.push("{described(cost)} {shown(unpaid)} {expected_reason(grants, expenses, shares, cost)}")
    total += unpaid
  }

  if total == 0 { ["None."] } else { rows + ["Total {shown(total)}"] }
}

fn expected_returns(grants: [Grant], shares: [Share]) -> List<Text> {
  var rows: List<Text> = ["Grant Ends Granted Spent Returned"]
  for at, grant in grants {
    spent = sum_where(shares, share => share.grant == at)
    rows.push("{grant.name} {grant.end} {return_cells(grant.total, spent)}")
  }

  rows + ["Total {return_cells(grants.sum(grant => grant.total), sum_where(shares, _ => true))}"]
}

fn return_cells(granted: Money, spent: Money) -> Text {
  "{shown(granted)} {shown(spent)} {shown(granted - spent)}"
}

fn expected_balances(grants: [Grant], expenses: [Expense], shares: [Share]) -> List<Text> {
  var rows: List<Text> = ["", "UNCOVERED COSTS"]
  rows += expected_uncovered(grants, expenses, shares) + ["", "RETURNED TO FUNDERS"]
  rows + expected_returns(grants, shares)
}

fn unpadded_lines(text: Str) -> List<Text> {
  text.lines().map(line => line.words().list().join(" "))
}

fn expect_true_report(grants: [Grant], expenses: [Expense], plan: audit.Plan) {
  var expected: List<Text> = ["PLAN"]
  expected += expected_shares(grants, expenses, plan.shares)
  expected += expected_balances(grants, expenses, plan.shares)
  expect unpadded_lines(report.render(grants, expenses, plan)) == expected
}

// A few cents often meet a limit exactly, and large amounts have commas.
test "every row, reason and total is right, in the best plan and in a worse one" (seed: u64) {
  var rng = random.new(seed)
  most_cents = each(4, 300_000)
  grants = random_grants(edit rng, rng.below(5), 4, 2 * most_cents)
  expenses = random_expenses(edit rng, rng.below(12), 4, most_cents)
  best = allocate.plan(grants, expenses)
  expect_true_report(grants, expenses, best)

  var shares = copy best.shares
  for edit share in shares {
    if rng.below(2) == 0 { share.amount = cents_up_to(edit rng, share.amount.units) }
  }

  rng.shuffle(edit shares)
  expect_true_report(grants, expenses, try audit.check(grants, expenses, shares))
}

test "a close's report adds what's new to each row and the total, and ends with its cost" (
  seed: u64,
) {
  var rng = random.new(seed)
  most_cents = each(4, 300_000)
  grants = random_grants(edit rng, rng.below(8), 2, 2 * most_cents)
  expenses = random_expenses(edit rng, rng.below(12), 2, most_cents)
  booked = random_booked(edit rng, grants, expenses)
  close = allocate.plan_around(grants, expenses, booked)
  shares = close.plan.shares
  spent = sum_where(shares, _ => true)

  var rows = expected_shares(grants, expenses, shares)
  if not shares.is_empty() {
    rows[0] += " New"
    for at, share in shares {
      was = sum_where(booked, one => one.expense == share.expense and one.grant == share.grant)
      rows[at + 1] += " {shown(share.amount - was)}"
    }

    rows[rows.size - 1] += " {shown(spent - sum_where(booked, _ => true))}"
  }

  cost = sum_where(allocate.plan(grants, expenses).shares, _ => true) - spent
  var expected: List<Text> = ["PLAN"]
  expected += rows + expected_balances(grants, expenses, shares) + ["", "COST OF BOOKED SHARES"]
  expected.push(
    if cost == 0 { "None." } else { "A plan from nothing would return {shown(cost)} less." }
  )
  expect unpadded_lines(report.render_close(grants, expenses, close)) == expected
}
