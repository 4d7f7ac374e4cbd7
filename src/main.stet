// allocate GRANTS EXPENSES
import cli
import io
import system
import ../allocate
import ../report
import ../sheets

// Plans which grant pays for each expense, so that the least money goes back unspent.
data Options {
  grants: cli.File,    // CSV with the columns grant, total, start, end, category and cap
  expenses: cli.File,  // CSV with the columns id, date, category and amount
}

Options is cli.Cli { grants as "GRANTS", expenses as "EXPENSES" }

type Failure = invalid(Text) | unreadable(Text)

fn read_sheet<T: Owned>(file: cli.File, parse: fn(Str) -> T fails sheets.SheetError) -> T {
  text = io.read_text(file.path()) catch e { fail Failure.unreadable(e.unquoted()) }
  parse(text) catch e { fail Failure.invalid("{file.path().display()}: {e}") }
}

fn plan_files(options: Options) -> Text {
  grants = read_sheet(options.grants, sheets.read_grants)
  expenses = read_sheet(options.expenses, sheets.read_expenses)
  plan = allocate.plan(grants, expenses) catch e { fail Failure.invalid("{e}") }
  report.render(grants, expenses, plan)
}

fn complain(exit_code: u8, message: Str) -> u8 {
  io.report(exit_code, "allocate: {system.unquoted_line(message)}")
}

fn main() -> u8 {
  options = cli.read<Options>("allocate") catch e { return cli.report(e) }
  text = plan_files(options) catch failure {
    return match failure {
      :invalid(message) => complain(1, message)
      :unreadable(message) => complain(2, message)
    }
  }

  io.with_stdout(add => add(text)) catch e { return complain(3, "the output is incomplete: {e}") }

  0
}
