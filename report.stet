// Lays out a plan as text: who pays for what, what's uncovered, and what goes back.
pub module

import unicode
import ./allocate { Close }
import ./audit { Balances, Plan }
import ./funding { Amount, Expense, Grant }
import ./src/reasons { Reason }

// The plan may be any that `allocate.plan` or `audit.check` gives for these grants and expenses.
// Anyone can build or change a Plan, so it's audited again, and any other one panics.
pub fn render(grants: [Grant], expenses: [Expense], plan: Plan) -> Text {
  left = audit_or_panic(grants, expenses, plan)
  tables(grants, expenses, plan, left, [share_column(plan)])
}

// Also shows what's new, and what the booked shares cost. The close has to be the one that
// `allocate.plan_around` gave for these grants and expenses, and its plan is audited again.
pub fn render_close(grants: [Grant], expenses: [Expense], close: Close) -> Text {
  left = audit_or_panic(grants, expenses, close.plan)
  columns = [share_column(close.plan), Column { heading: "New", amounts: close.new }]
  cost = if close.cost == 0 {
    "None."
  } else {
    "A plan from nothing would return {money(close.cost.units)} less."
  }

  "{tables(grants, expenses, close.plan, left, columns)}\nCOST OF BOOKED SHARES\n{cost}\n"
}

// Just the plan's rows, which `sheets.read_booked` reads at the next close. The close is audited as
// in `render_close`.
pub fn render_csv(grants: [Grant], expenses: [Expense], close: Close) -> Text {
  _ = audit_or_panic(grants, expenses, close.plan)
  var text = "id,date,category,grant,amount,new\n"
  for at, share in close.plan.shares {
    expense = expenses[share.expense]
    text.add("{csv_cell(expense.id)},{expense.date},{csv_cell(expense.shown_category())},")
    text.add("{csv_cell(grants[share.grant].name)},{share.amount},{close.new[at]}\n")
  }

  text
}

const needs_quotes = ascii_set(",\"\r\n")

// csv.Writer won't do, since it also quotes a cell that starts with a byte-order mark.
fn csv_cell(text: Str) -> Text {
  if text.find_in(needs_quotes) is none { return text }
  "\"{text.replace("\"", "\"\"")}\""
}

// ## The audit

fn audit_or_panic(grants: [Grant], expenses: [Expense], plan: Plan) -> Balances {
  audited_balances(grants, expenses, plan) else panic("the plan doesn't pass the audit")
}

fn audited_balances(grants: [Grant], expenses: [Expense], plan: Plan) -> Balances? {
  claim (result is not none)
    == (funding.lists_nothing_twice(grants, expenses)
      and funding.is_allowed(grants, expenses, plan.shares)
      and audit.adds_up(grants, expenses, plan))

  claim if result is some(left) { audit.is_left(grants, expenses, plan.shares, left) }

  if audit.find_repeat(grants, expenses) is not none { return none }

  left = audit.balances(grants, expenses, plan.shares) catch _ { return none }
  if left.uncovered != plan.uncovered or left.returned != plan.returned { return none }
  left
}

// ## The tables

// A column at the right of the plan's table. It has an amount for each share, and their total.
type Column { heading: Text, amounts: List<Amount> }

fn share_column(plan: Plan) -> Column {
  Column { heading: "Share", amounts: plan.shares.map(share => share.amount) }
}

fn tables(
  grants: [Grant],
  expenses: [Expense],
  plan: Plan,
  left: Balances,
  columns: [Column],
) -> Text {
  proved require audit.is_left(grants, expenses, plan.shares, left)

  why = reasons.explain(grants, expenses, plan.shares, left)
  [
    "PLAN\n{shares_table(grants, expenses, plan, columns)}",
    "UNCOVERED COSTS\n{uncovered_table(expenses, plan, why)}",
    "RETURNED TO FUNDERS\n{returns_table(grants, plan)}",
  ].join("\n")
}

fn shares_table(grants: [Grant], expenses: [Expense], plan: Plan, columns: [Column]) -> Text {
  if plan.shares.is_empty() { return "No grant pays for anything.\n" }

  headings = columns.map(column => column.heading)
  var rows: List<List<Text>> = [["Expense", "Date", "Category", "Cost", "Paid by"] + headings]
  for at, share in plan.shares {
    var row = describe(expenses[share.expense])
    row.push(grants[share.grant].name)
    for column in columns { row.push(money(column.amounts[at].units)) }
    rows.push(row)
  }

  rows.push(["Total", "", "", "", ""] + columns.map(column => money(total(column.amounts))))
  alignments = columns.map(_ => unicode.Align.right)
  unicode.format_table(rows, [:left, :left, :left, :right, :left] + alignments)
}

fn uncovered_table(expenses: [Expense], plan: Plan, why: [Reason?]) -> Text {
  if plan.uncovered.all(amount => amount == 0) { return "None.\n" }

  var rows: List<List<Text>> = [["Expense", "Date", "Category", "Cost", "Uncovered", "Why"]]
  for at, expense in expenses {
    reason = why[at] else continue
    rows.push(describe(expense) + [money(plan.uncovered[at].units), reason.words])
  }

  rows.push(["Total", "", "", "", money(total(plan.uncovered))])
  unicode.format_table(rows, [:left, :left, :left, :right, :right, :left])
}

fn returns_table(grants: [Grant], plan: Plan) -> Text {
  var rows: List<List<Text>> = [["Grant", "Ends", "Granted", "Spent", "Returned"]]
  for at, grant in grants {
    rows.push(returns_row(grant.name, "{grant.end}", grant.total.units, plan.returned[at].units))
  }

  rows.push(returns_row("Total", "", total(grants.map(grant => grant.total)), total(plan.returned)))
  unicode.format_table(rows, [:left, :left, :right, :right, :right])
}

fn returns_row(name: Str, ends: Str, granted: i128, returned: i128) -> List<Text> {
  [name, ends, money(granted), money(granted - returned), money(returned)]
}

fn describe(expense: Expense) -> List<Text> {
  [expense.id, "{expense.date}", expense.shown_category(), money(expense.amount.units)]
}

// In cents, since the amounts of an audited plan may add up to more than an Amount can hold.
fn total(amounts: [Amount]) -> i128 {
  claim never panics
  claim result == amounts.sum(amount => amount.units)

  amounts.sum(amount => i128(amount.units))
}

// Takes cents, so that it serves for totals too. Padding the digits is quicker than dividing.
fn money(cents: i128) -> Text {
  require cents >= 0

  var digits = "{cents}"
  while digits.size < 3 { digits.insert(0, "0") }
  digits.insert(digits.size - 2, ".")
  digits.with_commas()
}
