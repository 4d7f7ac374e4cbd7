// These tests run the real main on a simulated machine.
import server/scenarios { CommandResult, run_command, write_file }

const example_grants: Str = embed "../example/grants.csv"
const example_expenses: Str = embed "../example/expenses.csv"
const example_plan: Str = embed "../example/plan.txt"

fn with_example(scene: fn()) {
  scenarios.run(
    main,
    autostart: false,
    files: [("g", example_grants), ("e", example_expenses)],
    scene,
  )
}

test "the example shows the plan, the uncovered costs and the returns" with scenarios {
  with_example(() => {
    expect run_command("g e") == CommandResult { stdout: example_plan }
  })
}

test "with no expenses, every grant goes back whole" with scenarios {
  expected = """
    PLAN
    No grant pays for anything.

    UNCOVERED COSTS
    None.

    RETURNED TO FUNDERS
    Grant           Ends          Granted  Spent   Returned
    Community Fund  2027-06-30  10,000.00   0.00  10,000.00
    Youth Trust     2027-12-31   9,000.00   0.00   9,000.00
    Total                       19,000.00   0.00  19,000.00

    """
  with_example(() => {
    write_file("e", "id,date,category,amount\n")
    expect run_command("g e") == CommandResult { stdout: expected }
  })
}

test "a mistake in a file gives no plan, and exits with 1" with scenarios {
  with_example(() => {
    expect run_command("e g") == CommandResult {
      exit_code: 1,
      stderr: "allocate: e: line 1: there's no column named grant\n",
    }

    write_file("e", "{example_expenses}E-101,2027-01-31,Salaries,5500.00,Pasted twice\n")
    expect run_command("g e")
      == CommandResult { exit_code: 1, stderr: "allocate: the expense \"E-101\" is listed twice\n" }
  })
}

test "a missing file or operand exits with 2" with scenarios {
  with_example(() => {
    expect run_command("g x")
      == CommandResult { exit_code: 2, stderr: "allocate: x: no such file or folder\n" }
    expect run_command("g").exit_code == 2
  })
}

test "a name can't send control characters to the terminal" with scenarios {
  with_example(() => {
    row = "\u{1b}[2J,2027-01-31,rent,1\n"
    write_file("e", "id,date,category,amount\n{row}")
    expect run_command("g e").stdout.contains("\n\u{fffd}[2J ")

    write_file("e", "id,date,category,amount\n{row}{row}")
    refused = run_command("g e")
    expect refused.stderr.contains("listed twice") and not refused.stderr.contains("\u{1b}")
  })
}

// Text that's copied from a web page or an e-mail often has a direction mark, which isn't printed.
test "an invisible character in an id doesn't get an expense paid twice" with scenarios {
  with_example(() => {
    write_file("e", "{example_expenses}\u{200e}E-105,2027-03-15,Supplies,412.80,Art materials\n")
    refused = run_command("g e")
    expect refused.exit_code == 1 and refused.stdout == ""
    expect refused.stderr.ends_with("E-105\" is listed twice\n")
  })
}
