// Walks the rows of a CSV file, and reads their cells as text, dates and amounts.
import csv
import time
import unicode
import ../funding { Amount }
import ./amounts
import ./names

pub data SheetError { line: Int, message: Text }

pub SheetError is Shown {
  fn text(self) -> Text { "line {@line}: {@message}" }
}

pub type Row { reader: read csv.Reader }

// Visits each row that has something in it. The file has to have these columns, in any order, and
// may have others. `column_of` says which column a heading stands for.
pub fn each_row(
  text: Str,
  columns: [Str],
  visit: fn(Row) fails SheetError,
  column_of: fn(Str) -> Text = names.heading_key,
) fails SheetError {
  {
    var reader = csv.named_reader(text, ',')
    reader.rename_columns(column_of)
    for column in columns {
      if not reader.names.has(column) {
        fail SheetError { line: reader.line, message: "there's no column named {column}" }
      }
    }

    while reader.next() {
      row = Row { reader }
      if row.has_more_than_spaces_and_zero_widths() { visit(row) }
    }
  } catch csv.ParseError(e) {
    fail SheetError { line: e.line, message: "{e.kind.message()}" }
  }
}

pub fn Row.line(self) -> Int { @reader.line }

pub fn Row.error(self, message: Str) -> SheetError { SheetError { line: @line(), message } }

// ## Cells

// The cell's text, without the spaces around it.
pub fn Row.cell(self, column: Str) -> Str {
  unicode.trim(@reader.get(column) else panic("the header was checked for this column"))
}

pub fn Row.required(self, column: Str) -> Text {
  if not @has_more_than_spaces(column) { fail @error("{column} is blank") }
  @cell(column)
}

pub fn Row.date(self, column: Str) -> time.Date {
  text = @required(column)
  time.Date.parse(text) else fail @error("{column} \"{text}\" isn't a date such as 2027-03-31")
}

pub fn Row.amount(self, column: Str) -> Amount {
  text = @required(column)
  if amounts.is_negative(text) { fail @error("{column} can't be negative") }
  amounts.parse(text) else fail @error("{column} \"{text}\" isn't an amount such as 1250.00")
}

// ## What counts as blank
//
// These three differ on invisible characters, so one can't stand in for another.

// For a column that the file has to have. Any invisible character counts as text.
pub fn Row.has_more_than_spaces(self, column: Str) -> Bool { not @cell(column).is_empty() }

// For a column that may be missing. No invisible character counts as text.
pub fn Row.has_visible_text(self, column: Str) -> Bool {
  @reader.get(column) is some(cell) and names.is_visible(cell)
}

// For a whole row. A zero-width space or joiner doesn't count as text, but a direction mark or a
// soft hyphen does.
fn Row.has_more_than_spaces_and_zero_widths(self) -> Bool {
  @reader.row.any(cell => not cell.is_blank())
}
