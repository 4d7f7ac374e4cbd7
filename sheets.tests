import random
import ./funding { Amount, Money }
import ./src/fixtures {
  cents_up_to, day, expense, grant, random_expenses, random_grants, respelled, share,
}

const grant_header: Str = "grant,total,start,end,category,cap\n"
const arts_row: Str = "Arts,100,2027-01-01,2027-01-31,Rent,60\n"
const expense_header: Str = "id,date,category,amount\n"
const refund_header: Str = "id,date,category,amount,refund_of\n"
const rent_row: Str = "E-1,2027-01-05,Rent,2000,\n"

const needs_refund_of: Str =
  "amount can't be negative, unless refund_of has the id of the expense it refunds"

fn read_sample_booked(text: Str) -> List<Share> {
  grants = [
    grant("Arts", 1_000, (1, 60), [("rent", 900), ("supplies", 500)]),
    grant("Bank", 1_000, (1, 31), [("rent", 900)]),
  ]

  expenses = [
    expense("E-1", 5, "rent", 500),
    expense("E-2", 36, "rent", 700),
    expense("E-3", 41, "supplies", 120.50),
  ]

  read_booked(text, grants, expenses)
}

type Sheet = grants | expenses | refunds | booked | dated_booked

// What's wrong with a file that has these rows under its header. Refunds come after an expense of
// 2,000.00, which is on line 2.
fn error_in(sheet: Sheet, rows: Str) -> Text {
  {
    match sheet {
      :grants => _ = read_grants("{grant_header}{rows}")
      :expenses => _ = read_expenses("{expense_header}{rows}")
      :refunds => _ = read_expenses("{refund_header}{rent_row}{rows}")
      :booked => _ = read_sample_booked("id,grant,amount\n{rows}")
      :dated_booked => _ = read_sample_booked("id,date,category,grant,amount\n{rows}")
    }
  } catch e {
    return "{e}"
  }

  "accepted"
}

// Writes the columns in any order, with some blank rows.
fn csv_text(edit rng: random.Rng, header: Str, rows: [List<Text>]) -> Text {
  names = header.trim().split(',').list()
  var order = List.filled_by(names.size, at => at)
  rng.shuffle(edit order)
  var text = "{order.map(at => names[at]).join(",")}\n"
  for row in rows {
    if rng.below(4) == 0 { text.add("{",".repeat(names.size - 1)}\n") }
    text.add("{order.map(at => row[at]).join(",")}\n")
  }

  text
}

fn amount_cell(edit rng: random.Rng, amount: Amount) -> Text {
  match rng.below(3) {
    0 => amount.text()
    1 => " {amount.text().without_trailing_zeros()} "
    else => "\"${amount.text().with_commas()}\""
  }
}

// ## Any file

test "a file that lacks a column is refused" {
  expect read_expenses("id,date,amount\n") fails SheetError {
    line: 1,
    message: "there's no column named category",
  }

  expect read_expenses("") fails SheetError { line: 1, message: "there's no column named id" }
}

test "a repeated column is refused, and neither copy is chosen" {
  expect read_expenses("id,date,category,amount,Amount\na,2027-02-01,rent,1,2\n") fails SheetError {
    line: 1,
    message: "two columns have the same name",
  }
}

test "columns whose headings differ in their apostrophes are still two columns" {
  text = "id,date,category,amount,Donor's,Donor’s\nE-1,2027-01-01,Rent,5,,\n"
  expect read_expenses(text) == [expense("E-1", 1, "rent", 5)]
}

test "a comma outside quotes doesn't cut an amount short" {
  expect read_expenses("{expense_header}a,2027-02-01,rent,1,250.00") fails SheetError {
    line: 2,
    ..,
  }
}

test "a date in any other form isn't guessed at" {
  date = each("01/05/2027", "2027/01/05", "2027-1-5", "27-01-05", "20270105", "2027-01-05T00:00")
  expect error_in(:expenses, "a,{date},rent,1")
    == "line 2: date \"{date}\" isn't a date such as 2027-03-31"
}

test "no cell makes a reader panic" (cell: Text, column: u8) {
  var cells: List<Text> = ["Arts", "1", "2027-01-01", "2027-01-02", "rent", "1"]
  cells[column % 6] = cell
  _ = error_in(:grants, cells.join(","))
  _ = error_in(:expenses, [cells[0], cells[3], cells[4], cells[5]].join(","))
  _ = error_in(:refunds, [cells[0], cells[3], cells[4], "-{cells[5]}", "E-{cells[1]}"].join(","))
  _ = error_in(:booked, [cells[4], cells[0], cells[5]].join(","))
}

// ## Grants

test "a grant's rows are gathered, with its terms repeated or left blank" {
  rows = """
    Bank,5,2027-01-02,2027-01-02,rent,9
    arts ,100.00,2027-01-01,2027-01-31,Food,70
    Arts,,,,fuel,0
    """
  expect read_grants("{grant_header}{arts_row}{rows}") == [
    grant("Arts", 100, (1, 31), [("rent", 60), ("food", 70), ("fuel", 0)]),
    grant("Bank", 5, (2, 2), [("rent", 9)]),
  ]
}

test "any grants read back, however their rows are mixed" (seed: u64) {
  var rng = random.new(seed)
  grants = random_grants(edit rng, rng.below(8), 800, 500_000).filter(one => one.caps.size > 0)
  var lines = grants.flat_map(one => one.caps.keys().map(category => (one, category)))
  rng.shuffle(edit lines)

  var seen = Set<Text>(), rows = List<List<Text>>()
  for (one, category) in lines {
    var row: List<Text> = [one.name, amount_cell(edit rng, one.total), "{one.start}", "{one.end}"]
    if not seen.add(one.name) {
      row[0] = one.name.upper_ascii()
      for at in 1..4 {
        if rng.below(2) == 0 { row[at] = "" }
      }
    }

    rows.push(row + [category.name, amount_cell(edit rng, one.caps[category])])
  }

  expect read_grants(csv_text(edit rng, grant_header, rows)).sorted_by(one => one.name) == grants
}

test "a grant whose rows disagree, or leave something out, is refused" {
  for terms in ["101,,", ",2027-01-02,", ",,2027-02-01"] {
    expect error_in(:grants, "{arts_row}Arts,{terms},food,1")
      == `line 3: an earlier row gives "Arts" another total or other dates`
  }

  expect error_in(:grants, "{arts_row}Arts,,,,RENT,1") == `line 3: "Arts" already has a cap on rent`
  expect error_in(:grants, "{arts_row}Arts,,,,food,") == "line 3: cap is blank"
  expect error_in(:grants, "Arts,,2027-01-01,2027-01-01,food,1") == "line 2: total is blank"
  expect error_in(:grants, "Arts,1,2027-01-02,2027-01-01,food,1")
    == "line 2: the grant ends before it starts"
}

test "a grant that's pasted twice is refused, and its caps aren't added up" {
  expect error_in(:grants, "{arts_row}Bank,5,2027-01-02,2027-01-02,rent,9\n{arts_row}")
    == `line 4: "Arts" already has a cap on rent`
}

test "a negative grant is refused with no mention of refunds" {
  expect error_in(:grants, "Arts,-1,2027-01-01,2027-01-31,Rent,1")
    == "line 2: total can't be negative"
  expect error_in(:grants, "Arts,1,2027-01-01,2027-01-31,Rent,(1)")
    == "line 2: cap can't be negative"
}

// ## Expenses

test "expenses are read as a spreadsheet saves them" {
  header = "\u{feff}Amount,Memo, Category ,ID,Date\r\n"
  expect read_expenses("{header}\"$1,250.50\",\"a, b\", Rent ,E-1,2027-01-05\r\n,,,,\r\n")
    == [expense("E-1", 5, "rent", 1250.50)]
}

test "any expenses read back, with none lost, merged or changed" (seed: u64) {
  var rng = random.new(seed)
  var expenses = random_expenses(edit rng, rng.below(20), 800, 500_000)

  // A repeated row has to reach the planner, which refuses it.
  if expenses.last() is some(last) { expenses.push(last) }

  var rows = List<List<Text>>()
  for cost in expenses {
    amount = amount_cell(edit rng, cost.amount)
    rows.push([cost.id, "{cost.date}", cost.category.name.upper_ascii(), amount])
  }

  expect read_expenses(csv_text(edit rng, expense_header, rows)) == expenses
}

test "a bad expense is refused, with its line" {
  expect error_in(:expenses, "a,2027-02-30,rent,1")
    == `line 2: date "2027-02-30" isn't a date such as 2027-03-31`
  expect error_in(:expenses, "\na,2027-02-01,rent,-1") == "line 3: {needs_refund_of}"
  expect error_in(:expenses, "a,2027-02-01,rent,1.005")
    == `line 2: amount "1.005" isn't an amount such as 1250.00`
  expect error_in(:expenses, ",2027-02-01,rent,1") == "line 2: id is blank"
}

// ## Telling a refund from an expense

test "a refund is refused in a file with no refund_of, however it's written" {
  expect error_in(:expenses, "a,2027-02-01,rent,{each("-$5.00", "(5.00)")}")
    == "line 2: {needs_refund_of}"
  expect error_in(:expenses, "a,2027-02-01,rent,5.00-")
    == `line 2: amount "5.00-" isn't an amount such as 1250.00`
}

test "a row whose refund_of looks blank is an expense, and can't be negative" {
  blank = each("", " ", "\u{a0}", "\u{200b}")
  expect read_expenses("{refund_header}E-1,2027-01-05,Rent,20,{blank}")
    == [expense("E-1", 5, "rent", 20)]
  expect error_in(:refunds, "R-1,2027-01-06,{each("Rent", "")},{each("-5", "(5)", "-0")},{blank}")
    == "line 3: {needs_refund_of}"
}

const separators: List<Text> = [" ", "-", "_", "\u{2010}", "\u{2011}"]

// These letters in any case, with any spaces, hyphens and underscores among them.
fn heading_cell(edit rng: random.Rng, letters: Str) -> Text {
  var heading = ""
  for letter in "{letters} ".chars {
    while rng.below(4) == 0 { heading.add(separators[rng.below(separators.size)]) }
    heading.push_char(letter)
  }

  "\"{respelled(edit rng, heading)}\""
}

test "a heading is refund_of exactly when it has just those letters" (seed: u64) {
  var rng = random.new(seed)
  letters = each("refundof", "refund", "refundsof", "refundofid", "refund.of", "refund/of")
  text = "id,date,category,amount,{heading_cell(edit rng, letters)}\n{rent_row}"
  ids = read_expenses("{text}R-1,2027-01-06,Rent,0,E-1").map(cost => cost.id)
  expect ids.join(" ") == if letters == "refundof" { "E-1" } else { "E-1 R-1" }
}

test "two headings for refund_of are refused in the expenses, and ignored elsewhere" (seed: u64) {
  var rng = random.new(seed)
  twice = "{heading_cell(edit rng, "refundof")},{heading_cell(edit rng, "refundof")}"
  expect read_expenses("id,date,category,amount,{twice}\n") fails SheetError {
    line: 1,
    message: "two columns have the same name",
  }

  expect read_grants("refund_of,Refund of,{grant_header}") == []
  expect read_booked("refund_of,Refund of,id,grant,amount", [], []) == []
}

test "no other heading is guessed at" {
  expect read_expenses("i_d,date,category,amount\n") fails SheetError { line: 1, .. }
  expect read_expenses("id,date,category,amount,a-mount,paid by,paid_by\n") == []
}

// ## Refunds

test "a refund's amount comes after a minus sign or in parentheses, unless it's zero" {
  (cell, left) = each(
    ("-120", Money.units(1_880_00)),
    (" -$120.5 ", Money.units(1_879_50)),
    (`"(1,250.00)"`, Money.units(750_00)),
    (`"($2,000)"`, Money.units(0)),
    ("0", Money.units(2_000_00)),
    ("-0.00", Money.units(2_000_00)),
    ("($0)", Money.units(2_000_00)),
  )

  expect read_expenses("{refund_header}{rent_row}R-1,2027-01-06,,{cell},E-1")
    == [expense("E-1", 5, "rent", left)]
}

test "a refund's amount that could be misread is refused" {
  cell = each("-", "()", "(5", "(50", "5)", "5-", "--5", "(-5)", "-(5)", "((5))", "$-5", "-1.005")
  expect error_in(:refunds, "R-1,2027-01-06,,{cell},E-1")
    == "line 3: amount \"{cell}\" isn't an amount such as -1250.00"
}

test "a bad refund is refused with its line and what's wrong" {
  (rows, expected) = each(
    (",2027-01-06,,-1,E-1", "line 3: id is blank"),
    ("R-1,,,-1,E-1", "line 3: date is blank"),
    ("R-1,soon,,-1,E-1", `line 3: date "soon" isn't a date such as 2027-03-31`),
    ("R-1,2027-01-06,,,E-1", "line 3: amount is blank"),
    ("R-1,2027-01-06,,0.01,E-1", "line 3: a refund's amount can't be above zero"),
    ("R-1,2027-01-06,,0,E-9", `line 3: refund "R-1" of "E-9": there's no such expense`),
    (
      "R-1,2027-01-06,,-1,R-2\nR-2,2027-01-06,,-1,E-1",
      `line 3: refund "R-1" of "R-2": that's a refund, and not an expense`,
    ),
    (
      "R-1,2027-01-06,,-1,E-1\nR-1,2027-01-06,,-1,E-1",
      `line 4: refund "R-1" of "E-1": another row has this refund's id`,
    ),
    (
      "R-1,2027-01-06,,-1,E-1\n{rent_row}",
      `line 3: refund "R-1" of "E-1": that expense is listed twice`,
    ),
    (
      "R-1,2027-01-09,,-1500,E-1\n\n,,,,\nR-2,2027-01-06,,-1750.25,e-1\nR-3,2027-01-06,,-1,E-1",
      `line 6: refund "R-2" of "e-1": this passes the expense's amount by 1,250.25`,
    ),
  )

  expect error_in(:refunds, rows) == expected
}

fn refund_cell(edit rng: random.Rng, amount: Amount) -> Text {
  match rng.below(3) {
    0 => "-{amount.text().without_trailing_zeros()}"
    1 => "\"-${amount.text().with_commas()}\""
    else => "\"({amount.text().with_commas()})\""
  }
}

// A file whose refunds leave just these expenses. It's made by adding, and its rows are shuffled.
fn refunded_file(edit rng: random.Rng, expenses: [Expense], most_cents: Int) -> Text {
  var rows = List<List<Text>>()
  for cost in expenses {
    var gross = cost.amount
    for _ in 0..rng.below(4) {
      back = cents_up_to(edit rng, most_cents)
      gross += back
      (date, category) = (day(rng.below(800)), ["", "rent", "other income"][rng.below(3)])
      named = "\"{respelled(edit rng, cost.id)}\""
      rows.push(["refund {rows.size}", "{date}", category, refund_cell(edit rng, back), named])
    }

    rows.push([cost.id, "{cost.date}", cost.category.name, amount_cell(edit rng, gross), ""])
  }

  rng.shuffle(edit rows)
  csv_text(edit rng, refund_header, rows)
}

fn payments(grants: [Grant], expenses: [Expense]) -> List<(Text, Size, Amount)> {
  shares = allocate.plan(grants, expenses).shares
  shares.map(paid => (expenses[paid.expense].id, paid.grant, paid.amount)).sorted()
}

test "a file with refunds, in any order, is planned like one corrected by hand" (seed: u64) {
  var rng = random.new(seed)
  most_cents = each(3, 500_000, allocate.max_sum.units / 40)
  grants = random_grants(edit rng, rng.below(8), 3, 3 * most_cents)
  corrected = random_expenses(edit rng, rng.below(20), 3, most_cents)
  netted = read_expenses(refunded_file(edit rng, corrected, most_cents))
  expect netted.sorted_by(cost => cost.id) == corrected.sorted_by(cost => cost.id)
  expect payments(grants, netted) == payments(grants, corrected)
}

// ## Booked shares

test "booked shares are read like the other files, and there may be none" {
  text =
    "\u{feff}Grant,Amount,ID,memo\r\nARTS,$20.50,e-3,deposit\r\n,,,\r\n bank ,0,E-\u{200b}1,\r\n"
  expect read_sample_booked(text) == [share(2, 0, 20.50), share(0, 1, 0)]
  expect read_sample_booked("id,grant,amount") == []
  expect read_sample_booked("") fails SheetError { line: 1, message: "there's no column named id" }
}

test "a bad booked row is refused with its line, its expense, its grant and what's wrong" {
  (rows, expected) = each(
    ("E-9,Arts,0", `line 2: expense "E-9", grant "Arts": there's no such expense`),
    ("E-1,Art,0", `line 2: expense "E-1", grant "Art": there's no such grant`),
    (",Arts,1", `line 2: expense "", grant "Arts": id is blank`),
    ("E-1,Arts,-1", `line 2: expense "E-1", grant "Arts": amount can't be negative`),
    (
      "E-3,Bank,0",
      `line 2: expense "E-3", grant "Bank": the expense is outside the grant's categories`,
    ),
    ("E-2,Bank,0", `line 2: expense "E-2", grant "Bank": the expense is outside the grant's dates`),
    (
      "E-1,Arts,0\n\n,,\ne-1,arts,1",
      `line 5: expense "E-1", grant "Arts": the same expense and grant were already given`,
    ),
    (
      "\"E-1\n\",Arts,300\nE-1,Bank,200.01",
      `line 4: expense "E-1", grant "Bank": this passes the expense's amount by 0.01`,
    ),
    (
      "E-1,Arts,500\nE-2,Arts,417.25",
      `line 3: expense "E-2", grant "Arts": this passes the grant's cap by 17.25`,
    ),
    (
      "E-1,Arts,500\nE-2,Arts,400\nE-3,Arts,120",
      `line 4: expense "E-3", grant "Arts": this passes the grant's total by 20.00`,
    ),
  )

  expect error_in(:booked, rows) == expected
}

test "the first bad booked row is the one that's named, whatever is wrong with each" {
  bad: List<Text> = [
    "E-1,Arts,501", "E-2,Bank,1", "E-9,Arts,1", "E-1,Arts,x", "E-1,Arts", "E\"1,a,1",
  ]
  first = bad[each(0..6)]
  expect error_in(:booked, first).starts_with("line 2: ")
  expect error_in(:booked, "{first}\n{bad[each(0..6)]}") == error_in(:booked, first)
}

test "a mistake in the books comes before any in the booked file" {
  rent = expense("E-1", 1, "rent", 1)
  expect read_booked("", [], [rent, rent]) fails allocate.Refusal.repeated_expense("E-1")
}

// ## A booked row's date and category

test "a booked row's date has to be readable" {
  date = each("01/05/2027", "2027-1-5", "2027-02-30", "soon")
  expect error_in(:dated_booked, "E-1,{date},Rent,Arts,1")
    == "line 2: expense \"E-1\", grant \"Arts\": date \"{date}\" isn't a date such as 2027-03-31"
}

// The next export of the same costs, in which some have traded ids or been corrected.
fn next_export(edit rng: random.Rng, expenses: [Expense]) -> List<Expense> {
  var next = copy expenses
  for _ in 0..rng.below(3) {
    (at, other) = (rng.below(next.size), rng.below(next.size))
    match rng.below(3) {
      0 => (next[at].id, next[other].id) = (next[other].id, next[at].id)
      1 => next[at].date = day(rng.below(800))
      else => next[at] = Expense { ..next[other], id: next[at].id, date: next[at].date }
    }
  }

  rng.shuffle(edit next)
  next
}

// Every row keeps the grant's limits, so only its date or its category can be wrong.
test "a booked row counts exactly when its expense has the date and category that it gives" (
  seed: u64,
) {
  var rng = random.new(seed)
  grants = [grant("Arts", 9, (0, 800), [("rent", 9), ("food", 9), ("fuel", 9)])]
  before = random_expenses(edit rng, 1 + rng.below(6), each(2, 800), 0)
  now = next_export(edit rng, before)
  (date_heading, category_heading) = (each("Date", "posted"), each("category", "memo"))

  var text = "id,{date_heading},grant,{category_heading},amount\n"
  var shares = List<Share>(), wrong_lines = List<Int>()
  for row, was in before {
    (has_date, has_category) = (rng.below(4) > 0, rng.below(4) > 0)
    date = if has_date { "{was.date}" } else { respelled(edit rng, "").replace("\n", " ") }
    category = respelled(edit rng, if has_category { was.category.name } else { "" })
    text.add("{was.id},{date},Arts,{category.replace("\n", " ")},0\n")

    at = try now.find_where(cost => cost.id == was.id)
    shares.push(share(at, 0, 0))
    is_wrong = (date_heading == "Date" and has_date and now[at].date != was.date)
      or (category_heading == "category" and has_category and now[at].category != was.category)
    if is_wrong { wrong_lines.push(row + 2) }
  }

  if wrong_lines.first() is some(first) {
    expect read_booked(text, grants, now) fails SheetError { line, .. } and line == first
  } else {
    expect read_booked(text, grants, now) == shares
  }
}

test "a booked row's mismatch is named before any rule that the row also breaks" {
  (row, id, payer) = each(
    ("E-1,2027-01-06,,Arts,1", "E-1", "Arts"),    // It repeats the first row.
    ("E-3,2027-01-06,,Bank,1", "E-3", "Bank"),    // It's outside the categories.
    ("E-2,2027-01-06,,Bank,1", "E-2", "Bank"),    // It's outside the dates.
    ("E-1,2027-01-06,,Bank,1", "E-1", "Bank"),    // It passes the expense's amount.
    ("E-2,2027-01-06,,Arts,401", "E-2", "Arts"),  // It passes the cap.
  )

  first = "E-1,2027-01-05,Rent,Arts,500"
  start = "line 3: expense \"{id}\", grant \"{payer}\": "
  expect error_in(:dated_booked, "{first}\n{row}")
    .starts_with("{start}the date is 2027-01-06, but ")
  expect error_in(:dated_booked, "{first}\n{row.replace("2027-01-06,", ",Fuel")}")
    .starts_with("{start}the category is \"fuel\", but ")
}

test "a booked row that breaks a rule comes before a later mismatch" {
  expect error_in(:dated_booked, "E-1,2027-01-05,Rent,Arts,501\nE-2,2027-01-05,Fuel,Arts,1")
    == `line 2: expense "E-1", grant "Arts": this passes the expense's amount by 1.00`
}
