// Lays out a plan as text: who pays for what, what's uncovered, and what goes back.
pub module

import unicode
import ./audit { Plan }
import ./funding { Expense, Grant, Money }

// The plan has to be the one that `allocate.plan` gave for these grants and expenses.
pub fn render(grants: [Grant], expenses: [Expense], plan: Plan) -> Text {
  require plan.returned.size == grants.size, plan.uncovered.size == expenses.size

  [
    "PLAN\n{shares_table(grants, expenses, plan)}",
    "UNCOVERED COSTS\n{uncovered_table(grants, expenses, plan)}",
    "RETURNED TO FUNDERS\n{returns_table(grants, plan)}",
  ].join("\n")
}

fn shares_table(grants: [Grant], expenses: [Expense], plan: Plan) -> Text {
  if plan.shares.is_empty() { return "No grant pays for anything.\n" }

  var rows: List<List<Text>> = [["Expense", "Date", "Category", "Cost", "Paid by", "Share"]]
  for share in plan.shares {
    rows.push(describe(expenses[share.expense]) + [grants[share.grant].name, money(share.amount)])
  }

  rows.push(["Total", "", "", "", "", money(plan.shares.sum(share => share.amount))])
  unicode.format_table(rows, [:left, :left, :left, :right, :left, :right])
}

fn uncovered_table(grants: [Grant], expenses: [Expense], plan: Plan) -> Text {
  if plan.uncovered.all(amount => amount == 0) { return "None.\n" }

  var rows: List<List<Text>> = [["Expense", "Date", "Category", "Cost", "Uncovered", "Why"]]
  for at, expense in expenses {
    if plan.uncovered[at] == 0 { continue }
    rows.push(describe(expense) + [money(plan.uncovered[at]), why_uncovered(grants, expense)])
  }

  rows.push(["Total", "", "", "", money(plan.uncovered.sum())])
  unicode.format_table(rows, [:left, :left, :left, :right, :right, :left])
}

// If a grant that may pay still had room, the plan wouldn't be the best.
fn why_uncovered(grants: [Grant], expense: Expense) -> Text {
  if not grants.any(grant => grant.caps.has(expense.category)) {
    "no grant has this category"
  } else if not grants.any(grant => grant.may_pay(expense)) {
    "outside its grants' dates"
  } else {
    "its grants are at their caps or totals"
  }
}

fn returns_table(grants: [Grant], plan: Plan) -> Text {
  var rows: List<List<Text>> = [["Grant", "Ends", "Granted", "Spent", "Returned"]]
  for at, grant in grants {
    rows.push(returns_row(grant.name, "{grant.end}", grant.total, plan.returned[at]))
  }

  rows.push(returns_row("Total", "", grants.sum(grant => grant.total), plan.returned.sum()))
  unicode.format_table(rows, [:left, :left, :right, :right, :right])
}

fn returns_row(name: Str, ends: Str, granted: Money, returned: Money) -> List<Text> {
  [name, ends, money(granted), money(granted - returned), money(returned)]
}

fn describe(expense: Expense) -> List<Text> {
  [expense.id, "{expense.date}", expense.category, money(expense.amount)]
}

fn money(amount: Money) -> Text { amount.text().with_commas() }
