import sim
import tasks
import ./src/fixtures { expense, grant, share }
import ./funding { Money, Share }

fn audited(grants: [Grant], expenses: [Expense], shares: [Share]) -> Plan {
  audit.check(grants, expenses, shares) else panic("these shares are allowed")
}

test "a cost that a grant could still pay isn't blamed on caps or totals" {
  grants = [grant("Arts", 900, (1, 30), [("rent", 500)])]
  expenses = [expense("E-1", 1, "rent", 650.25)]
  expect render(grants, expenses, audited(grants, expenses, [share(0, 0, 10)])) == """
    PLAN
    Expense  Date        Category    Cost  Paid by  Share
    E-1      2027-01-01  rent      650.25  Arts     10.00
    Total                                           10.00

    UNCOVERED COSTS
    Expense  Date        Category    Cost  Uncovered  Why
    E-1      2027-01-01  rent      650.25     640.25  a grant that may pay still has room
    Total                                     640.25

    RETURNED TO FUNDERS
    Grant  Ends        Granted  Spent  Returned
    Arts   2027-01-30   900.00  10.00    890.00
    Total               900.00  10.00    890.00

    """
}

test "a grant has room until the last cent of its cap or its total" {
  capped = grant("Arts", 900, (1, 30), [("rent", 500)])
  small = grant("Arts", 500, (1, 30), [("rent", 900)])
  grants = [each(capped, small), grant("Later", 9, (2, 30), [("rent", 9)])]
  expenses = [expense("E-1", 1, "rent", 650.25)]
  expect render(grants, expenses, audited(grants, expenses, [share(0, 0, 499.99)]))
    .contains("150.26  a grant that may pay still has room\n")
  expect render(grants, expenses, audited(grants, expenses, [share(0, 0, 500)]))
    .contains("150.25  its grants are at their caps or totals\n")
}

fn is_shown(grants: [Grant], expenses: [Expense], plan: Plan) -> Bool {
  _ = tasks.isolated(() => render(grants, expenses, plan)) catch _ { return false }
  true
}

test "a plan that was changed, or is for other books, isn't shown" {
  grants = [grant("Arts", 900, (1, 30), [("rent", 500)])]
  expenses = [expense("E-1", 1, "rent", 100), expense("E-2", 1, "rent", 100)]
  plan = audited(grants, expenses, [share(0, 0, 100), share(1, 0, 100)])
  expect is_shown(grants, expenses, plan)

  sim.allow_panics(5)
  expect not is_shown(grants, expenses, Plan { ..plan, returned: [0] })
  expect not is_shown(grants, expenses, Plan { ..plan, uncovered: [0, 0.01] })
  expect not is_shown(grants, expenses, Plan { ..plan, shares: [share(0, 0, 200)] })
  expect not is_shown(grants, [expenses[0], expenses[0]], plan)
  expect not is_shown([grant("Arts", 900, (2, 30), [("rent", 500)])], expenses, plan)
}

// The planner refuses books this large, but the audit has no need to.
test "totals are exact even when they're more than an amount can hold" {
  most = Money.units(Int.max_value())
  grants = ["A", "B", "C"].map(name => grant(name, most, (1, 9), [("rent", most)]))
  expenses = ["a", "b", "c", "d"].map(id => expense(id, 1, "rent", most))
  text = render(grants, expenses, audited(grants, expenses, [share(0, 0, most), share(1, 1, most)]))
  twice = "184,467,440,737,095,516.14"
  expect text.lines().filter(line => line.starts_with("Total")).map(line => line.words().list())
    == [
      ["Total", twice],
      ["Total", twice],
      ["Total", "276,701,161,105,643,274.21", twice, "92,233,720,368,547,758.07"],
    ]
}

const csv_header: Str = "id,date,category,grant,amount,new\n"

test "a CSV cell is quoted only if it has a comma, a quote or a line break" {
  (name, cell) = each(
    ("a, b", `"a, b"`),
    (`5" pipe`, `"5"" pipe"`),
    ("a\nb", "\"a\nb\""),
    ("a\rb", "\"a\rb\""),
    ("\u{feff}=a; b\t'", "\u{feff}=a; b\t'"),
  )

  grants = [grant(name, 9_000, (1, 9), [("Rent, Heat", 9_000)])]
  expenses = [expense(name, 1, "Rent, Heat", 1_250)]
  expect render_csv(grants, expenses, allocate.plan_around(grants, expenses, [share(0, 0, 0.50)]))
    == "{csv_header}{cell},2027-01-01,\"rent, heat\",{cell},1250.00,1249.50\n"
}

test "a caller's category is shown as it's spelled, unless it has since been changed" {
  grants = [grant("Arts", 9, (1, 9), [("MASSNAHMEN", 9), ("rent", 9)])]
  spelled = expense("E-1", 1, " Maßnahmen", 1)
  moved = Expense { ..spelled, id: "E-2", category: funding.Category("Rent") }
  plain = Expense { id: "E-3", date: spelled.date, category: spelled.category, amount: 1 }
  expenses = [spelled, moved, plain]
  rows = render_csv(grants, expenses, allocate.plan_around(grants, expenses, [])).lines()
  expect rows[1..].map(row => row.split(',').list()[2]) == ["maßnahmen", "rent", "massnahmen"]
}

test "the CSV of a plan with no shares is just its header" {
  expect render_csv([], [], allocate.plan_around([], [], [])) == csv_header
}

test "a close that's for other books isn't shown or written" {
  grants = [grant("Arts", 900, (1, 30), [("rent", 500)])]
  close = allocate.plan_around(grants, [expense("E-1", 1, "rent", 100)], [share(0, 0, 1)])
  other = [expense("E-1", 1, "rent", 99)]

  sim.allow_panics(2)
  expect tasks.isolated(() => render_close(grants, other, close)) fails _
  expect tasks.isolated(() => render_csv(grants, other, close)) fails _
}
