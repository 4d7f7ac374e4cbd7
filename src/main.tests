// These tests run the real main on a simulated machine.
import server/scenarios { CommandResult, run_command, write_file }

// Runs the scene with the grants in the file g, and the expenses in the file e.
fn with_books(grants: Str, expenses: Str, scene: fn()) {
  scenarios.run(main, autostart: false, files: [("g", grants), ("e", expenses)], scene)
}

fn refusal(message: Str, exit_code: u8 = 1) -> CommandResult {
  CommandResult { exit_code, stderr: "allocate: {message}\n" }
}

// ## Books that several tests use

const example_grants: Str = embed "../example/grants.csv"
const example_expenses: Str = embed "../example/expenses.csv"
const example_january: Str = embed "../example/january.csv"
const example_plan: Str = embed "../example/plan.txt"

const flex_grants: Str = """
  grant,total,start,end,category,cap
  Flex,1000,2027-01-01,2027-06-30,Salaries,1000
  Flex,,,,Rent,1000
  Youth,1000,2027-01-01,2027-12-31,Salaries,1000

  """

const flex_expenses: Str = """
  id,date,category,amount
  E-1,2027-01-31,Salaries,1000
  E-2,2027-02-01,Rent,1000

  """

const arts_grants: Str = """
  grant,total,start,end,category,cap
  Arts,2000,2027-01-01,2027-12-31,Rent,900
  Arts,,,,Supplies,500

  """

const arts_expenses: Str = """
  id,date,category,amount
  E-1,2027-01-05,Rent,500
  E-2,2027-02-05,Rent,700
  E-3,2027-02-10,Supplies,120.50

  """

const rent_grant: Str = """
  grant,total,start,end,category,cap
  Arts,900.00,2027-01-01,2027-06-30,Rent,500.00

  """

const rent_and_travel: Str = """
  grant,total,start,end,category,cap
  Arts,3000.00,2027-01-01,2027-12-31,Rent,1000.00
  Arts,,,,Travel,1500.00

  """

const one_rent: Str = """
  id,date,category,amount
  E-1,2027-03-01,Rent,650.25

  """

const refunded_rent: Str = """
  id,date,category,amount,refund_of
  E-1,2027-03-01,Rent,650.25,
  R-1,2027-03-20,Rent,-200.25,E-1

  """

// ## The plan

test "the example shows the plan, the uncovered costs and the returns" with scenarios {
  with_books(example_grants, example_expenses, () => {
    expect run_command("g e") == CommandResult { stdout: example_plan }
  })
}

test "with no expenses, every grant goes back whole" with scenarios {
  expected = """
    PLAN
    No grant pays for anything.

    UNCOVERED COSTS
    None.

    RETURNED TO FUNDERS
    Grant           Ends          Granted  Spent   Returned
    Community Fund  2027-06-30  10,000.00   0.00  10,000.00
    Youth Trust     2027-12-31   9,000.00   0.00   9,000.00
    Total                       19,000.00   0.00  19,000.00

    """
  with_books(example_grants, "id,date,category,amount\n", () => {
    expect run_command("g e") == CommandResult { stdout: expected }
  })
}

test "each uncovered cost is shown with its own reason" with scenarios {
  grants = """
    grant,total,start,end,category,cap
    Flex,1000,2027-01-01,2027-06-30,Salaries,1000
    Flex,,,,Rent,1000
    Youth,1500,2027-01-01,2027-12-31,Salaries,1200

    """
  expenses = """
    id,date,category,amount
    E-1,2027-01-01,Salaries,1000
    E-2,2027-06-30,Rent,1100
    E-3,2027-07-01,Rent,50
    E-4,2027-03-01,Catering,80.25

    """
  expected = """
    PLAN
    Expense  Date        Category      Cost  Paid by     Share
    E-1      2027-01-01  salaries  1,000.00  Youth    1,000.00
    E-2      2027-06-30  rent      1,100.00  Flex     1,000.00
    Total                                             2,000.00

    UNCOVERED COSTS
    Expense  Date        Category      Cost  Uncovered  Why
    E-2      2027-06-30  rent      1,100.00     100.00  its grants are at their caps or totals
    E-3      2027-07-01  rent         50.00      50.00  outside its grants' dates
    E-4      2027-03-01  catering     80.25      80.25  no grant has this category
    Total                                       230.25

    RETURNED TO FUNDERS
    Grant  Ends         Granted     Spent  Returned
    Flex   2027-06-30  1,000.00  1,000.00      0.00
    Youth  2027-12-31  1,500.00  1,000.00    500.00
    Total              2,500.00  2,000.00    500.00

    """
  with_books(grants, expenses, () => {
    expect run_command("g e") == CommandResult { stdout: expected }
  })
}

test "ties go by a grant's end and name, and by an expense's date and id" with scenarios {
  grants = """
    grant,total,start,end,category,cap
    Annual,100,2027-01-01,2027-12-31,Rent,100
    Oak,100,2027-01-01,2027-06-30,Rent,100
    O’Brien,100,2027-01-01,2027-06-30,Rent,100
    Trips,100,2027-01-01,2027-12-31,Travel,100

    """
  expenses = """
    id,date,category,amount
    E-1,2027-02-01,Rent,150
    E-2,2027-03-02,Travel,60
    E-9,2027-03-01,Travel,60
    E-10,2027-03-01,Travel,60

    """
  expected = """
    id,date,category,grant,amount,new
    E-1,2027-02-01,rent,Oak,50.00,50.00
    E-1,2027-02-01,rent,O’Brien,100.00,100.00
    E-9,2027-03-01,travel,Trips,40.00,40.00
    E-10,2027-03-01,travel,Trips,60.00,60.00

    """
  with_books(grants, expenses, () => {
    expect run_command("g e --csv") == CommandResult { stdout: expected }
  })
}

// ## Mistakes and exit codes

test "a mistake in a file gives no plan, and exits with 1" with scenarios {
  with_books(example_grants, example_expenses, () => {
    expect run_command("e g") == refusal("e: line 1: there's no column named grant")

    write_file("e", "{example_expenses}E-101,2027-01-31,Salaries,5500.00,Pasted twice\n")
    expect run_command("g e") == refusal(`the expense "E-101" is listed twice`)
  })
}

test "a missing file or operand exits with 2" with scenarios {
  with_books(example_grants, example_expenses, () => {
    expect run_command("g x") == refusal("x: no such file or folder", exit_code: 2)
    expect run_command("g").exit_code == 2
  })
}

test "an unreadable booked file exits with 2, unless the books have a mistake" with scenarios {
  with_books(arts_grants, arts_expenses, () => {
    expect run_command("g e --booked x") == refusal("x: no such file or folder", exit_code: 2)

    write_file("e", "{arts_expenses}E-1,2027-01-05,Rent,500\n")
    write_file("b", "id,grant,amount\nE-9,Arts,5\n")
    expect run_command("g e --booked x") == refusal(`the expense "E-1" is listed twice`)
    expect run_command("g e --booked b") == refusal(`the expense "E-1" is listed twice`)
  })
}

test "an id that's repeated in another case comes before a missing booked file" with scenarios {
  with_books(rent_grant, "{one_rent}e-1,2027-03-02,Rent,10.00\n", () => {
    expect run_command("g e --booked x") == refusal(`the expense "e-1" is listed twice`)
  })
}

test "a second booked file is refused, and doesn't replace the first" with scenarios {
  with_books(flex_grants, flex_expenses, () => {
    write_file("a", "id,grant,amount\nE-1,Flex,600\n")
    write_file("b", "id,grant,amount\n")
    refused = run_command("g e --booked a --booked b")
    expect refused.exit_code == 2
      and refused.stdout == ""
      and refused.stderr.contains("given twice")
  })
}

test "the same booked file is refused if it's given twice" with scenarios {
  with_books(rent_grant, one_rent, () => {
    write_file("b", "id,grant,amount\nE-1,Arts,200\n")
    refused = run_command("g e --booked b --booked b")
    expect refused.exit_code == 2 and refused.stdout == ""
    expect refused.stderr.contains("given twice")
  })
}

// ## Spellings and invisible characters

test "a curly apostrophe doesn't double a grant, or leave a cost uncovered" with scenarios {
  grants = """
    grant,total,start,end,category,cap
    Children's,900.00,2027-01-01,2027-12-31,Rent,900.00
    Children’s,900.00,2027-01-01,2027-12-31,Kids' travel,900.00

    """
  expenses = "id,date,category,amount\nE-1,2027-03-01,Rent,600\nE-2,2027-03-02,Kids’ travel,900\n"
  expected = """
    id,date,category,grant,amount,new
    E-1,2027-03-01,rent,Children's,600.00,0.00
    E-2,2027-03-02,kids’ travel,Children's,300.00,300.00

    """
  with_books(grants, expenses, () => {
    write_file("b", "id,grant,amount\nE-1,Children's,600.00\n")
    expect run_command("g e --booked b --csv") == CommandResult { stdout: expected }
  })
}

test "a category is shown as its row spells it, and its spellings share one cap" with scenarios {
  grants = """
    grant,total,start,end,category,cap
    Arts,900.00,2027-01-01,2027-12-31,Massnahmen,120.00
    Arts,,,,μισθός,500.00

    """
  expenses = """
    id,date,category,amount
    E-1,2027-03-01,Maßnahmen,100.00
    E-2,2027-03-02,MASSNAHMEN,50.00
    E-3,2027-03-03,μισθός,70.00

    """
  expected = """
    id,date,category,grant,amount,new
    E-1,2027-03-01,maßnahmen,Arts,100.00,100.00
    E-2,2027-03-02,massnahmen,Arts,20.00,20.00
    E-3,2027-03-03,μισθός,Arts,70.00,70.00

    """
  with_books(grants, expenses, () => {
    expect run_command("g e --csv") == CommandResult { stdout: expected }
  })
}

// Text that's copied from a web page or an e-mail often has a direction mark, which isn't printed.
test "an invisible character in an id doesn't get an expense paid twice" with scenarios {
  with_books(example_grants, example_expenses, () => {
    write_file("e", "{example_expenses}\u{200e}E-105,2027-03-15,Supplies,412.80,Art materials\n")
    refused = run_command("g e")
    expect refused.exit_code == 1 and refused.stdout == ""
    expect refused.stderr.ends_with("E-105\" is listed twice\n")
  })
}

test "an optional cell of only invisible characters is blank" with scenarios {
  expenses = """
    id,date,category,amount,refund_of,Donor's,Donor’s
    , ,,,,,
    E-1,2027-03-01,Rent,650.25,\u{200b},,

    """
  expected = "id,date,category,grant,amount,new\nE-1,2027-03-01,rent,Arts,500.00,300.00\n"
  with_books(rent_grant, expenses, () => {
    write_file("b", "id,date,category,grant,amount\nE-1,\u{200b},\u{a0}\u{200b},Arts,200\n")
    expect run_command("g e --booked b --csv") == CommandResult { stdout: expected }
  })
}

test "a grant's total of only invisible characters isn't blank" with scenarios {
  with_books("{rent_grant}Arts,\u{200b},,,Travel,100.00\n", one_rent, () => {
    expect run_command("g e")
      == refusal("g: line 3: total \"\u{200b}\" isn't an amount such as 1250.00")
  })
}

test "a name can't send control characters to the terminal" with scenarios {
  with_books(example_grants, example_expenses, () => {
    row = "\u{1b}[2J,2027-01-31,rent,1\n"
    write_file("e", "id,date,category,amount\n{row}")
    expect run_command("g e").stdout.contains("\n\u{fffd}[2J ")

    write_file("e", "id,date,category,amount\n{row}{row}")
    refused = run_command("g e")
    expect refused.stderr.contains("listed twice") and not refused.stderr.contains("\u{1b}")
  })
}

// ## Refunds

test "an expense is planned and shown at its amount less its refund" with scenarios {
  expenses = "{refunded_rent}E-2,2027-04-01,Rent,120.00,\n"
  expected = """
    PLAN
    Expense  Date        Category    Cost  Paid by   Share
    E-1      2027-03-01  rent      450.00  Arts     450.00
    E-2      2027-04-01  rent      120.00  Arts      50.00
    Total                                           500.00

    UNCOVERED COSTS
    Expense  Date        Category    Cost  Uncovered  Why
    E-2      2027-04-01  rent      120.00      70.00  its grants are at their caps or totals
    Total                                      70.00

    RETURNED TO FUNDERS
    Grant  Ends        Granted   Spent  Returned
    Arts   2027-06-30   900.00  500.00    400.00
    Total               900.00  500.00    400.00

    """
  with_books(rent_grant, expenses, () => {
    expect run_command("g e") == CommandResult { stdout: expected }
  })
}

test "a refund's place, date and category have no effect, and a full one leaves no row"
    with scenarios {
  grants = """
    grant,total,start,end,category,cap
    Youth Trust,5000.00,2027-01-01,2027-06-30,Travel,4000.00

    """
  expenses = """
    Refund_Of,id,date,category,amount
    e-7,CN-1,2027-08-02,,"(1,250.00)"
    ,E-7,2027-06-30,Travel,"3,000.00"
    ,E-8,2027-05-05,Catering,300
    E-8,CN-2,2027-05-06,Travel,-300
    E-7,CN-3,2027-07-01,Other income,-$120.5
    E-7,CN-4,2027-07-02,,0.00

    """
  expected = """
    PLAN
    Expense  Date        Category      Cost  Paid by         Share
    E-7      2027-06-30  travel    1,629.50  Youth Trust  1,629.50
    Total                                                 1,629.50

    UNCOVERED COSTS
    None.

    RETURNED TO FUNDERS
    Grant        Ends         Granted     Spent  Returned
    Youth Trust  2027-06-30  5,000.00  1,629.50  3,370.50
    Total                    5,000.00  1,629.50  3,370.50

    """
  with_books(grants, expenses, () => {
    expect run_command("g e") == CommandResult { stdout: expected }
  })
}

test "a refund gets no row in the CSV" with scenarios {
  grants = """
    grant,total,start,end,category,cap
    Arts,600.00,2027-01-01,2027-06-30,Rent,600.00
    Arts,,,,Supplies,600.00
    Bank,1000.00,2027-01-01,2027-12-31,Rent,350.00

    """
  expenses = """
    id,date,category,amount,refund_of
    E-1,2027-02-01,Rent,1000.00,
    E-2,2027-02-10,Supplies,280.00,
    R-1,2027-02-15,Supplies,(30.00),E-2
    R-2,2027-02-20,Rent,($300.00),E-1

    """
  expected = """
    id,date,category,grant,amount,new
    E-1,2027-02-01,rent,Arts,350.00,350.00
    E-1,2027-02-01,rent,Bank,350.00,350.00
    E-2,2027-02-10,supplies,Arts,250.00,250.00

    """
  with_books(grants, expenses, () => {
    expect run_command("g e --csv") == CommandResult { stdout: expected }
  })
}

test "a refund under the heading Refund of isn't funded as a cost" with scenarios {
  rows = "E-1,2027-03-01,Rent,650.00,\nR-1,2027-03-20,Rent,200,E-1\n"
  grants = "grant,total,start,end,category,cap\nArts,900.00,2027-01-01,2027-12-31,Rent,900.00\n"
  with_books(grants, "id,date,category,amount,Refund of\n{rows}", () => {
    expect run_command("g e") == refusal("e: line 3: a refund's amount can't be above zero")

    write_file("e", "id,date,category,amount,Refund-Of\n{rows.replace("200,", "-200,")}")
    expect run_command("g e --csv") == CommandResult {
      stdout: "id,date,category,grant,amount,new\nE-1,2027-03-01,rent,Arts,450.00,450.00\n",
    }
  })
}

test "a negative amount with no refund_of gives no plan, and mentions that column" with scenarios {
  with_books(rent_grant, "{one_rent}R-1,2027-03-20,Rent,-200.25\n", () => {
    expect run_command("g e") == refusal(
      "e: line 3: amount can't be negative, unless refund_of has the id of the expense it refunds"
    )
  })
}

test "a bad refund gives no plan, and exits with 1" with scenarios {
  cases: List<(Text, Text)> = [
    ("-467.25,E-1", `refund "R-2" of "E-1": this passes the expense's amount by 17.25`),
    ("-10.00,E-9", `refund "R-2" of "E-9": there's no such expense`),
    ("-10.00,R-1", `refund "R-2" of "R-1": that's a refund, and not an expense`),
    ("10.00,E-1", "a refund's amount can't be above zero"),
  ]

  with_books(rent_grant, refunded_rent, () => {
    for (cells, problem) in cases {
      write_file("e", "{refunded_rent}R-2,2027-03-25,Rent,{cells}\n")
      expect run_command("g e") == refusal("e: line 4: {problem}")
    }
  })
}

test "a booked share is neither reduced by a refund nor left paying for it" with scenarios {
  kept = "id,date,category,grant,amount,new\nE-1,2027-03-01,rent,Arts,450.00,0.00\n"
  with_books(rent_grant, refunded_rent, () => {
    write_file("b", "id,grant,amount\nE-1,Arts,450\n")
    expect run_command("g e --booked b --csv") == CommandResult { stdout: kept }

    write_file("b", "id,grant,amount\nE-1,Arts,500\n")
    expect run_command("g e --booked b") == refusal(
      `b: line 2: expense "E-1", grant "Arts": this passes the expense's amount by 50.00`
    )

    write_file("b", "id,grant,amount\nR-1,Arts,0\n")
    expect run_command("g e --booked b")
      == refusal(`b: line 2: expense "R-1", grant "Arts": there's no such expense`)
  })
}

// ## Booked shares

test "a booked share is kept, and the report says what's new and what that costs" with scenarios {
  expected = """
    PLAN
    Expense  Date        Category      Cost  Paid by     Share     New
    E-1      2027-01-31  salaries  1,000.00  Flex       600.00    0.00
    E-1      2027-01-31  salaries  1,000.00  Youth      400.00  400.00
    E-2      2027-02-01  rent      1,000.00  Flex       400.00  400.00
    Total                                             1,400.00  800.00

    UNCOVERED COSTS
    Expense  Date        Category      Cost  Uncovered  Why
    E-2      2027-02-01  rent      1,000.00     600.00  its grants are at their caps or totals
    Total                                       600.00

    RETURNED TO FUNDERS
    Grant  Ends         Granted     Spent  Returned
    Flex   2027-06-30  1,000.00  1,000.00      0.00
    Youth  2027-12-31  1,000.00    400.00    600.00
    Total              2,000.00  1,400.00    600.00

    COST OF BOOKED SHARES
    A plan from nothing would return 600.00 less.

    """
  with_books(flex_grants, flex_expenses, () => {
    write_file("b", "id,grant,amount\nE-1,Flex,600\n")
    expect run_command("g e --booked b") == CommandResult { stdout: expected }
  })
}

test "booked shares are shown in the plan's order and spelling" with scenarios {
  expected = """
    PLAN
    Expense  Date        Category    Cost  Paid by     Share     New
    E-1      2027-01-05  rent      500.00  Arts       300.00  300.00
    E-2      2027-02-05  rent      700.00  Arts       600.00    0.00
    E-3      2027-02-10  supplies  120.50  Arts       120.50  100.00
    Total                                           1,020.50  400.00

    UNCOVERED COSTS
    Expense  Date        Category    Cost  Uncovered  Why
    E-1      2027-01-05  rent      500.00     200.00  its grants are at their caps or totals
    E-2      2027-02-05  rent      700.00     100.00  its grants are at their caps or totals
    Total                                     300.00

    RETURNED TO FUNDERS
    Grant  Ends         Granted     Spent  Returned
    Arts   2027-12-31  2,000.00  1,020.50    979.50
    Total              2,000.00  1,020.50    979.50

    COST OF BOOKED SHARES
    None.

    """
  with_books(arts_grants, arts_expenses, () => {
    write_file("b", "Grant,Amount,ID,memo\nARTS,$20.50,e-3,deposit\n arts ,600,E-2,\nArts,0,E-1,\n")
    expect run_command("--booked b g e") == CommandResult { stdout: expected }
  })
}

test "a close in which no grant pays has no table of shares, and no cost" with scenarios {
  expected = """
    PLAN
    No grant pays for anything.

    UNCOVERED COSTS
    Expense  Date        Category    Cost  Uncovered  Why
    E-1      2027-07-01  rent      650.25     650.25  outside its grants' dates
    Total                                     650.25

    RETURNED TO FUNDERS
    Grant  Ends        Granted  Spent  Returned
    Arts   2027-06-30   900.00   0.00    900.00
    Total               900.00   0.00    900.00

    COST OF BOOKED SHARES
    None.

    """
  with_books(rent_grant, "id,date,category,amount\nE-1,2027-07-01,Rent,650.25\n", () => {
    write_file("b", "id,grant,amount\n")
    expect run_command("g e --booked b") == CommandResult { stdout: expected }
  })
}

test "one close's CSV is the next one's booked file" with scenarios {
  grants = """
    grant,total,start,end,category,cap
    Youth,9000,2027-01-01,2027-12-31,Salaries,7500
    "Smith, Jones Fund",4000,2027-01-01,2027-06-30,Salaries,3000
    "Smith, Jones Fund",,,,Rent,4000

    """
  january = "id,date,category,amount\nE-1,2027-01-31,Salaries,5500\nE-2,2027-01-31,Catering,80\n"
  first = """
    id,date,category,grant,amount,new
    E-1,2027-01-31,salaries,Youth,2500.00,2500.00
    E-1,2027-01-31,salaries,"Smith, Jones Fund",3000.00,3000.00

    """
  second = """
    id,date,category,grant,amount,new
    E-1,2027-01-31,salaries,Youth,2500.00,0.00
    E-1,2027-01-31,salaries,"Smith, Jones Fund",3000.00,0.00
    E-3,2027-02-01,rent,"Smith, Jones Fund",1000.00,1000.00
    E-4,2027-02-28,salaries,Youth,5000.00,5000.00

    """
  with_books(grants, january, () => {
    expect run_command("g e --csv") == CommandResult { stdout: first }

    write_file("b", first)
    write_file("e", "{january}E-3,2027-02-01,Rent,2000\nE-4,2027-02-28,Salaries,5500\n")
    expect run_command("--csv g e --booked b") == CommandResult { stdout: second }
  })
}

test "the example's two closes go as README.md shows" with scenarios {
  second = """
    id,date,category,grant,amount,new
    E-101,2027-01-31,salaries,Community Fund,5500.00,0.00
    E-102,2027-02-01,rent,Community Fund,4500.00,4500.00
    E-103,2027-02-28,salaries,Youth Trust,5500.00,5500.00
    E-105,2027-03-15,supplies,Youth Trust,412.80,412.80

    """
  with_books(example_grants, example_expenses, () => {
    write_file("j", example_january)
    write_file("b", run_command("g j --csv").stdout)
    expect run_command("g e --booked b --csv") == CommandResult { stdout: second }
    expect run_command("g e --booked b").stdout.ends_with("would return 2,000.00 less.\n")
  })
}

// ## Bad booked rows

test "the first bad booked row gives no plan, and exits with 1" with scenarios {
  with_books(arts_grants, arts_expenses, () => {
    write_file("b", "id,grant,amount\nE-1,Arts,480\nE-3,Arts,100\nE-2,Arts,437.25\n")
    expect run_command("g e --booked b")
      == refusal(`b: line 4: expense "E-2", grant "Arts": this passes the grant's cap by 17.25`)

    write_file("b", "id,grant,amount\nE-1,Arts,100\ne-1,arts,100\nE-9,Arts,5\n")
    expect run_command("g e --booked b") == refusal(
      `b: line 3: expense "E-1", grant "Arts": the same expense and grant were already given`
    )
  })
}

test "a booked row that breaks a rule comes before a later one that's unreadable" with scenarios {
  with_books(rent_grant, one_rent, () => {
    write_file("b", "id,grant,amount\nE-1,Arts,517.25\nE-1,Arts,lots\n")
    expect run_command("g e --booked b")
      == refusal(`b: line 2: expense "E-1", grant "Arts": this passes the grant's cap by 17.25`)
  })
}

test "a bad booked row gives no CSV either, not even its header" with scenarios {
  with_books(flex_grants, flex_expenses, () => {
    write_file("b", "id,grant,amount\nE-1,Flex,600\nE-1,Youth,400.01\n")
    expect run_command("g e --booked b --csv") == refusal(
      `b: line 3: expense "E-1", grant "Youth": this passes the expense's amount by 0.01`
    )
  })
}

test "a renumbered export is refused, and its rent isn't funded again" with scenarios {
  with_books(rent_and_travel, "id,date,category,amount\n1,2027-01-31,Rent,1000.00\n", () => {
    write_file("b", run_command("g e --csv").stdout)
    write_file("e", "id,date,category,amount\n1,2027-01-20,Travel,1200\n2,2027-01-31,Rent,1000\n")
    dates = "the date is 2027-01-31, but the expense's is 2027-01-20"
    categories = `the category is "rent", but the expense's is "travel"`
    expect run_command("g e --booked b --csv")
      == refusal("b: line 2: expense \"1\", grant \"Arts\": {dates}; {categories}")
  })
}

test "a booked file may have just a date or just a category to check" with scenarios {
  expenses = "id,date,category,amount\n1,2027-01-05,Rent,400.00\n2,2027-01-31,Travel,250.00\n"
  with_books(rent_and_travel, expenses, () => {
    write_file("b", "id,Date,grant,amount\n1,2027-01-31,Arts,400.00\n")
    expect run_command("g e --booked b") == refusal(
      `b: line 2: expense "1", grant "Arts": the date is 2027-01-31, but the expense's is 2027-01-05`
    )

    write_file("b", "id,category,grant,amount\n1,rent,Arts,400.00\n2,rent,Arts,250.00\n")
    expect run_command("g e --booked b") == refusal(
      `b: line 3: expense "2", grant "Arts": the category is "rent", but the expense's is "travel"`
    )
  })
}

test "a booked row's blank date or category isn't checked" with scenarios {
  expenses = "id,date,category,amount\nE-1,2027-01-31,Rent,1200.00\nE-2,2027-02-10,Travel,250.00\n"
  booked = """
    id,date,category,grant,amount,new
    E-1,, RENT ,Arts,400.00,400.00
    E-2,2027-02-10,,Arts,250.00,250.00

    """
  expected = """
    id,date,category,grant,amount,new
    E-1,2027-01-31,rent,Arts,1000.00,600.00
    E-2,2027-02-10,travel,Arts,250.00,0.00

    """
  with_books(rent_and_travel, expenses, () => {
    write_file("b", booked)
    expect run_command("g e --booked b --csv") == CommandResult { stdout: expected }
  })
}
