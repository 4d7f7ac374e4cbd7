// Reads grants, expenses and booked shares from CSV, as a spreadsheet saves it.
pub module

import csv
import time
import unicode
import ./allocate
import ./audit { Mistake }
import ./funding { Amount, Category, Expense, Grant, Share }
import ./src/amounts
import ./src/ledger
import ./src/names
import ./src/refunds { Refund }

pub data SheetError { line: Int, message: Text }

pub SheetError is Shown {
  fn text(self) -> Text { "line {@line}: {@message}" }
}

// Reads the columns grant, total, start, end, category and cap. A grant has a row for each of its
// categories. After its first row, its total and dates are either the same or blank.
pub fn read_grants(text: Str) -> List<Grant> fails SheetError {
  var grants = Map<Text, Grant>()
  each_row(text, ["grant", "total", "start", "end", "category", "cap"], names.column_key, row => {
    key = names.key(row.required("grant"))
    if grants.get(key) is some(grant) {
      row.check_same_terms(grant)
    } else {
      grants[key] = row.new_grant()
    }

    edit grant = grants.get(key) else panic("the grant was just found or added")
    category = row.category()
    if grant.caps.has(category) {
      fail row.error("\"{grant.name}\" already has a cap on {row.shown_category()}")
    }

    grant.caps[category] = row.amount("cap")
  })

  grants.values()
}

// Reads the columns id, date, category and amount, and refund_of if it's there. A row with an
// expense's id in that is a refund. It comes off that expense's amount, and isn't in the list.
pub fn read_expenses(text: Str) -> List<Expense> fails SheetError {
  var expenses = List<Expense>(), listed = List<Refund>(), lines = List<Int>()
  each_row(text, ["id", "date", "category", "amount"], expenses_column, row => {
    if row.gives("refund_of") {
      listed.push(row.refund())
      lines.push(row.reader.line)
    } else {
      expenses.push(row.expense())
    }
  })

  refunds.take_off(expenses, listed) catch bad {
    refund = listed[bad.at]
    message = "refund \"{refund.id}\" of \"{refund.expense_id}\": {bad.mistake}"
    fail SheetError { line: lines[bad.at], message }
  }
}

// Any other column that's missing is refused. But if this one's heading were passed over, refunds
// would be funded as costs.
fn expenses_column(heading: Str) -> Text {
  key = names.column_key(heading)
  parts = unicode.split_where(key, mark => mark is ' ' | '_' | '-' | '\u{2010}' | '\u{2011}')
  if parts.join("") == "refundof" { "refund_of" } else { key }
}

// Reads the columns id, grant and amount, as shares that `allocate.plan_around` accepts for these
// grants and expenses. A mistake in those comes first, and then the first bad row. A row that gives
// a date or a category has to give its expense's.
pub fn read_booked(text: Str, grants: [Grant], expenses: [Expense]) -> List<Share>
    fails SheetError | allocate.Refusal {
  claim if succeeds { funding.can_be_booked(grants, expenses, result) }

  allocate.check_books(grants, expenses)

  expense_at = positions_by_key(expenses.map(expense => expense.id))
  grant_at = positions_by_key(grants.map(grant => grant.name))
  var booked = List<Share>(), lines = List<Int>(), unread: SheetError? = none
  each_row(text, ["id", "grant", "amount"], names.column_key, row => {
    booked.push(row.share(expenses, expense_at, grant_at) catch e {
      fail booking_error(e.line, row.cell("id"), row.cell("grant"), e.message)
    })

    lines.push(row.reader.line)
  }) catch e {
    unread = e
  }

  // A row that breaks a rule comes before a later one that couldn't be read.
  _ = ledger.check(grants, expenses, booked) catch bad {
    id = expenses[booked[bad.at].expense].id
    fail booking_error(lines[bad.at], id, grants[booked[bad.at].grant].name, "{bad.mistake}")
  }

  if unread is some(e) { fail e }
  booked
}

fn positions_by_key(listed: [Text]) -> Map<Text, Size> {
  var positions = Map<Text, Size>()
  for at, name in listed { positions[names.key(name)] = at }
  positions
}

fn booking_error(line: Int, id: Str, grant: Str, problem: Str) -> SheetError {
  SheetError { line, message: "expense \"{id}\", grant \"{grant}\": {problem}" }
}

type Row { reader: read csv.Reader }

// Columns may be in any order and any case. Other columns and blank rows are passed over.
fn each_row(text: Str, columns: [Str], column_of: fn(Str) -> Text, visit: fn(Row) fails SheetError)
    fails SheetError {
  {
    var reader = csv.named_reader(text, ',')
    reader.rename_columns(column_of)
    for column in columns {
      if not reader.names.has(column) {
        fail SheetError { line: reader.line, message: "there's no column named {column}" }
      }
    }

    while reader.next() {
      if not reader.row.all(cell => cell.is_blank()) { visit(Row { reader }) }
    }
  } catch csv.ParseError(e) {
    fail SheetError { line: e.line, message: "{e.kind.message()}" }
  }
}

fn Row.new_grant(self) -> Grant {
  (start, end) = (@date("start"), @date("end"))
  if end < start { fail @error("the grant ends before it starts") }
  Grant { name: @required("grant"), total: @amount("total"), start, end, caps: Map() }
}

fn Row.check_same_terms(self, grant: Grant) {
  differs = (@has("total") and @amount("total") != grant.total)
    or (@has("start") and @date("start") != grant.start)
    or (@has("end") and @date("end") != grant.end)
  if differs {
    fail @error("an earlier row gives \"{grant.name}\" another total or other dates")
  }
}

fn Row.expense(self) -> Expense {
  // This comes first, since a refund that lacks its refund_of may well lack a category too.
  if amounts.is_negative(@cell("amount")) {
    fail @error("amount can't be negative, unless refund_of has the id of the expense it refunds")
  }

  Expense(@required("id"), @date("date"), @required("category"), @amount("amount"))
}

fn Row.refund(self) -> Refund {
  id = @required("id")
  _ = @date("date")
  text = @required("amount")
  amount = amounts.parse(amounts.without_sign(text))
    else fail @error("amount \"{text}\" isn't an amount such as -1250.00")

  if amount > 0 and not amounts.is_negative(text) {
    fail @error("a refund's amount can't be above zero")
  }

  Refund { id, expense_id: @cell("refund_of"), amount }
}

fn Row.share(
  self,
  expenses: [Expense],
  expense_at: Map<Text, Size>,
  grant_at: Map<Text, Size>,
) -> Share {
  share = Share {
    expense: @position("id", expense_at, :unknown_expense),
    grant: @position("grant", grant_at, :unknown_grant),
    amount: @amount("amount"),
  }

  @check_same_cost(expenses[share.expense])
  share
}

// An export that renumbers its rows gives a booked id to another cost.
fn Row.check_same_cost(self, expense: Expense) {
  var differences = List<Text>()
  if @gives("date") and @date("date") != expense.date {
    differences.push("the date is {@date("date")}, but the expense's is {expense.date}")
  }

  if @gives("category") and @category() != expense.category {
    differences.push(
      "the category is \"{@shown_category()}\", but the expense's is \"{expense.shown_category()}\""
    )
  }

  if not differences.is_empty() { fail @error(differences.join("; ")) }
}

// A caller's own id or name may be blank, so a blank cell is refused only if it matches nothing.
fn Row.position(self, column: Str, positions: Map<Text, Size>, unknown: Mistake) -> Size {
  if positions.get(names.key(@cell(column))) is some(at) { return at }
  _ = @required(column)
  fail @error("{unknown}")
}

fn Row.category(self) -> Category { Category(@required("category")) }

fn Row.shown_category(self) -> Text { names.shown(@cell("category")) }

fn Row.date(self, column: Str) -> time.Date {
  text = @required(column)
  time.Date.parse(text) else fail @error("{column} \"{text}\" isn't a date such as 2027-03-31")
}

fn Row.amount(self, column: Str) -> Amount {
  text = @required(column)
  if amounts.is_negative(text) { fail @error("{column} can't be negative") }
  amounts.parse(text) else fail @error("{column} \"{text}\" isn't an amount such as 1250.00")
}

fn Row.required(self, column: Str) -> Text {
  if not @has(column) { fail @error("{column} is blank") }
  @cell(column)
}

// For a column that may be missing. A cell with only invisible characters looks blank, so it is.
fn Row.gives(self, column: Str) -> Bool {
  @reader.get(column) is some(cell) and not names.is_blank(cell)
}

fn Row.has(self, column: Str) -> Bool { not @cell(column).is_empty() }

fn Row.cell(self, column: Str) -> Str {
  unicode.trim(@reader.get(column) else panic("the header was checked for this column"))
}

fn Row.error(self, message: Str) -> SheetError { SheetError { line: @reader.line, message } }
