// Reads grants, expenses and booked shares from CSV, as a spreadsheet saves it.
pub module

import unicode
import ./allocate
import ./audit { Mistake }
import ./funding { Category, Expense, Grant, Share }
import ./src/amounts
import ./src/bookings
import ./src/names
import ./src/refunds { Refund }
import ./src/rows { Row, each_row }

// A mistake in a file: its `line`, and a `message` that says what's wrong.
pub type SheetError = rows.SheetError

// ## Grants

// Reads the columns grant, total, start, end, category and cap. A grant has a row for each of its
// categories. After its first row, its total and dates are either the same or blank.
pub fn read_grants(text: Str) -> List<Grant> fails SheetError {
  var grants = Map<Text, Grant>()
  each_row(text, ["grant", "total", "start", "end", "category", "cap"], row => {
    key = names.key(row.required("grant"))
    if grants.get(key) is some(grant) {
      check_same_terms(row, grant)
    } else {
      grants[key] = new_grant(row)
    }

    edit grant = grants.get(key) else panic("the grant was just found or added")
    add_cap(row, edit grant)
  })

  grants.values()
}

fn new_grant(row: Row) -> Grant {
  (start, end) = (row.date("start"), row.date("end"))
  if end < start { fail row.error("the grant ends before it starts") }
  Grant { name: row.required("grant"), total: row.amount("total"), start, end, caps: Map() }
}

fn check_same_terms(row: Row, grant: Grant) {
  differs = (row.has_more_than_spaces("total") and row.amount("total") != grant.total)
    or (row.has_more_than_spaces("start") and row.date("start") != grant.start)
    or (row.has_more_than_spaces("end") and row.date("end") != grant.end)
  if differs {
    fail row.error("an earlier row gives \"{grant.name}\" another total or other dates")
  }
}

fn add_cap(row: Row, edit grant: Grant) {
  written = row.required("category")
  category = Category(written)
  if grant.caps.has(category) {
    fail row.error("\"{grant.name}\" already has a cap on {names.shown(written)}")
  }

  grant.caps[category] = row.amount("cap")
}

// ## Expenses and their refunds

// Reads the columns id, date, category and amount, and refund_of if it's there. A row with an
// expense's id in that is a refund. It comes off that expense's amount, and isn't in the list.
pub fn read_expenses(text: Str) -> List<Expense> fails SheetError {
  var expenses = List<Expense>(), refund_rows = List<Refund>(), lines = List<Int>()
  each_row(text, ["id", "date", "category", "amount"], row => {
    if row.has_visible_text("refund_of") {
      refund_rows.push(read_refund(row))
      lines.push(row.line())
    } else {
      expenses.push(read_expense(row))
    }
  }, column_of: expenses_column)

  refunds.take_off(expenses, refund_rows) catch bad {
    refund = refund_rows[bad.at]
    message = "refund \"{refund.id}\" of \"{refund.expense_id}\": {bad.mistake}"
    fail SheetError { line: lines[bad.at], message }
  }
}

// Any other column that's missing is refused. But if refund_of's heading were passed over, refunds
// would be funded as costs.
fn expenses_column(heading: Str) -> Text {
  key = names.heading_key(heading)
  parts = unicode.split_where(key, mark => mark is ' ' | '_' | '-' | '\u{2010}' | '\u{2011}')
  if parts.join("") == "refundof" { "refund_of" } else { key }
}

fn read_expense(row: Row) -> Expense {
  // This comes first, since a refund that lacks its refund_of may well lack a category too.
  if amounts.is_negative(row.cell("amount")) {
    fail row.error(
      "amount can't be negative, unless refund_of has the id of the expense it refunds"
    )
  }

  Expense(row.required("id"), row.date("date"), row.required("category"), row.amount("amount"))
}

fn read_refund(row: Row) -> Refund {
  id = row.required("id")
  _ = row.date("date")
  text = row.required("amount")
  amount = amounts.parse(amounts.without_sign(text))
    else fail row.error("amount \"{text}\" isn't an amount such as -1250.00")

  if amount > 0 and not amounts.is_negative(text) {
    fail row.error("a refund's amount can't be above zero")
  }

  Refund { id, expense_id: row.cell("refund_of"), amount }
}

// ## Booked shares

// The rows of a booked file that have been read: each one's share, and its line.
type BookedRows { shares: List<Share> = [], lines: List<Int> = [] }

// Reads the columns id, grant and amount, as shares that `allocate.plan_around` accepts for these
// grants and expenses. A mistake in those comes first, and then the first bad row. A row that gives
// a date or a category has to give its expense's.
pub fn read_booked(text: Str, grants: [Grant], expenses: [Expense]) -> List<Share>
    fails SheetError | allocate.Refusal {
  claim if succeeds { funding.can_be_booked(grants, expenses, result) }

  allocate.check_books(grants, expenses)

  var booked = BookedRows {}
  booked.add_rows(text, grants, expenses) catch unreadable {
    booked.check_rules(grants, expenses)  // A row above that breaks a rule comes first.
    fail unreadable
  }

  booked.check_rules(grants, expenses)
  booked.shares
}

// Fails at the first row that isn't a share of these grants and expenses, and keeps those above it.
fn BookedRows.add_rows(edit self, text: Str, grants: [Grant], expenses: [Expense]) {
  expense_at = positions_by_key(expenses.map(expense => expense.id))
  grant_at = positions_by_key(grants.map(grant => grant.name))
  each_row(text, ["id", "grant", "amount"], row => {
    share = read_share(row, expenses, expense_at, grant_at) catch e {
      fail booking_error(e.line, row.cell("id"), row.cell("grant"), e.message)
    }

    @shares.push(share)
    @lines.push(row.line())
  })
}

// Fails at the first row that repeats another, is outside its grant's terms or passes a limit.
fn BookedRows.check_rules(self, grants: [Grant], expenses: [Expense]) {
  proved require funding.lists_nothing_twice(grants, expenses)
  claim if succeeds { funding.can_be_booked(grants, expenses, @shares) }

  _ = bookings.check(grants, expenses, @shares) catch bad {
    share = @shares[bad.at]
    (id, name) = (expenses[share.expense].id, grants[share.grant].name)
    fail booking_error(@lines[bad.at], id, name, "{bad.mistake}")
  }
}

fn positions_by_key(ids_or_names: [Text]) -> Map<Text, Size> {
  var positions = Map<Text, Size>()
  for at, name in ids_or_names { positions[names.key(name)] = at }
  positions
}

fn read_share(
  row: Row,
  expenses: [Expense],
  expense_at: Map<Text, Size>,
  grant_at: Map<Text, Size>,
) -> Share {
  share = Share {
    expense: find_position(row, "id", expense_at, :unknown_expense),
    grant: find_position(row, "grant", grant_at, :unknown_grant),
    amount: row.amount("amount"),
  }

  check_same_cost(row, expenses[share.expense])
  share
}

// A caller's own id or name may be blank, so a blank cell is refused only if it matches nothing.
fn find_position(row: Row, column: Str, positions: Map<Text, Size>, unknown: Mistake) -> Size {
  if positions.get(names.key(row.cell(column))) is some(at) { return at }
  _ = row.required(column)
  fail row.error("{unknown}")
}

// An export that renumbers its rows gives a booked id to another cost.
fn check_same_cost(row: Row, expense: Expense) {
  var differences = List<Text>()
  if row.has_visible_text("date") and row.date("date") != expense.date {
    differences.push("the date is {row.date("date")}, but the expense's is {expense.date}")
  }

  if row.has_visible_text("category") and Category(row.cell("category")) != expense.category {
    (given, actual) = (names.shown(row.cell("category")), expense.shown_category())
    differences.push("the category is \"{given}\", but the expense's is \"{actual}\"")
  }

  if not differences.is_empty() { fail row.error(differences.join("; ")) }
}

fn booking_error(line: Int, id: Str, grant: Str, problem: Str) -> SheetError {
  SheetError { line, message: "expense \"{id}\", grant \"{grant}\": {problem}" }
}
