import ./src/fixtures { expense, grant }

const grant_header: Str = "grant,total,start,end,category,cap\n"
const arts_row: Str = "Arts,100,2027-01-01,2027-01-31,Rent,60\n"
const expense_header: Str = "id,date,category,amount\n"

fn grants_error(rows: Str) -> Text {
  _ = read_grants("{grant_header}{rows}") catch e { return "{e}" }
  "accepted"
}

fn expenses_error(rows: Str) -> Text {
  _ = read_expenses("{expense_header}{rows}") catch e { return "{e}" }
  "accepted"
}

test "a grant's rows are gathered, with its terms repeated or left blank" {
  rows = """
    Bank,5,2027-01-02,2027-01-02,rent,9
    arts ,100.00,2027-01-01,2027-01-31,Food,70
    Arts,,,,fuel,0
    """
  expect read_grants("{grant_header}{arts_row}{rows}") == [
    grant("Arts", 100, (1, 31), [("rent", 60), ("food", 70), ("fuel", 0)]),
    grant("Bank", 5, (2, 2), [("rent", 9)]),
  ]
}

test "a grant whose rows disagree, or leave something out, is refused" {
  for terms in ["101,,", ",2027-01-02,", ",,2027-02-01"] {
    expect grants_error("{arts_row}Arts,{terms},food,1")
      == `line 3: an earlier row gives "Arts" another total or other dates`
  }

  expect grants_error("{arts_row}Arts,,,,RENT,1") == `line 3: "Arts" already has a cap on rent`
  expect grants_error("{arts_row}Arts,,,,food,") == "line 3: cap is blank"
  expect grants_error("Arts,,2027-01-01,2027-01-01,food,1") == "line 2: total is blank"
  expect grants_error("Arts,1,2027-01-02,2027-01-01,food,1")
    == "line 2: the grant ends before it starts"
}

test "expenses are read as a spreadsheet saves them" {
  header = "\u{feff}Amount,Memo, Category ,ID,Date\r\n"
  expect read_expenses("{header}\"$1,250.50\",\"a, b\", Rent ,E-1,2027-01-05\r\n,,,,\r\n")
    == [expense("E-1", 5, "rent", 1250.50)]
}

test "a bad expense is refused, with its line" {
  expect expenses_error("a,2027-02-30,rent,1")
    == `line 2: date "2027-02-30" isn't a date such as 2027-03-31`
  expect expenses_error("\na,2027-02-01,rent,-1") == "line 3: amount can't be negative"
  expect expenses_error("a,2027-02-01,rent,1.005")
    == `line 2: amount "1.005" isn't an amount such as 1250.00`
  expect expenses_error(",2027-02-01,rent,1") == "line 2: id is blank"
  expect read_expenses("id,date,amount\n") fails SheetError {
    line: 1,
    message: "there's no column named category",
  }

  expect read_expenses("") fails SheetError { line: 1, message: "there's no column named id" }
}

test "a comma outside quotes doesn't cut an amount short" {
  expect read_expenses("{expense_header}a,2027-02-01,rent,1,250.00") fails SheetError {
    line: 2,
    ..,
  }
}

test "an amount that could be misread is refused" {
  expect parse_amount(
    each("1.200", "12,50", "0,500", "1.250,5", "1.2E+11", "$-5", "$", ".", "1.2.3")
  ) is none
  expect parse_amount("92233720368547758.08") is none
}

test "any amount reads back, with commas or without" (amount: Amount) {
  expect parse_amount(amount.text()) == amount
  expect parse_amount("${amount.text().with_commas()}") == amount
}

test "no cell makes a reader panic" (cell: Text, column: u8) {
  var cells: List<Text> = ["Arts", "1", "2027-01-01", "2027-01-02", "rent", "1"]
  cells[column % 6] = cell
  _ = grants_error(cells.join(","))
  _ = expenses_error([cells[0], cells[3], cells[4], cells[5]].join(","))
}
