// allocate GRANTS EXPENSES [--booked FILE] [--csv]
import cli
import io
import system
import ../allocate
import ../audit
import ../funding
import ../report
import ../sheets

// Plans which grant pays for each expense, so that the least money goes back unspent.
data Options {
  grants: cli.File,    // CSV with the columns grant, total, start, end, category and cap
  expenses: cli.File,  // CSV with the columns id, date, category, amount and maybe refund_of
  booked: cli.File?,   // CSV with the columns id, grant and amount, of shares to keep
  csv: Bool,           // print only the plan, as CSV that the next close can give to --booked
}

Options is cli.Cli {
  grants as "GRANTS", expenses as "EXPENSES", booked as "--booked FILE"
}

type Failure = invalid(Text) | unreadable(Text)

fn read_sheet<T: Owned>(
  path: Path,
  parse: fn(Str) -> T fails sheets.SheetError | allocate.Refusal,
) -> T {
  text = io.read_text(path) catch e { fail Failure.unreadable(e.unquoted()) }
  parse(text) catch sheets.SheetError(e) { fail Failure.invalid("{path.display()}: {e}") }
}

fn plan_files(options: Options) -> Text {
  grants = read_sheet(options.grants.path(), sheets.read_grants)
  expenses = read_sheet(options.expenses.path(), sheets.read_expenses)
  if options.booked is none and not options.csv {
    return report.render(grants, expenses, allocate.plan(grants, expenses))
  }

  var booked = List<funding.Share>()
  if options.booked?.path() is some(path) {
    // A mistake in the books comes first, even if the booked file can't be read.
    allocate.check_books(grants, expenses)
    booked = read_sheet(path, text => sheets.read_booked(text, grants, expenses))
  }

  close = allocate.plan_around(grants, expenses, booked) catch audit.BadShare(_) {
    panic("the booked shares were checked as they were read")
  }

  if options.csv { return report.render_csv(grants, expenses, close) }
  report.render_close(grants, expenses, close)
}

fn complain(exit_code: u8, message: Str) -> u8 {
  io.report(exit_code, "allocate: {system.unquoted_line(message)}")
}

fn main() -> u8 {
  // If a second --booked replaced the first, the first file's shares would be free to move.
  options = cli.read<Options>("allocate", reject_repeats: true) catch e { return cli.report(e) }
  text = plan_files(options) catch failure {
    return match failure {
      allocate.Refusal(refusal) => complain(1, "{refusal}")
      Failure.invalid(message) => complain(1, message)
      Failure.unreadable(message) => complain(2, message)
    }
  }

  io.with_stdout(add => add(text)) catch e { return complain(3, "the output is incomplete: {e}") }

  0
}
