import ./src/fixtures { expense, grant, share }

fn sample_grants() -> List<Grant> {
  [
    grant("Arts", 100, (10, 20), [("rent", 60), ("food", 70)]),
    grant("Bank", 500, (1, 99), [("rent", 500)]),
  ]
}

fn sample_expenses() -> List<Expense> {
  [
    expense("first day", 10, "rent", 50),
    expense("last day", 20, "rent", 50),
    expense("lunch", 15, "food", 80),
    expense("too early", 9, "rent", 5),
    expense("too late", 21, "rent", 5),
  ]
}

fn check_sample(shares: [Share]) -> Plan? { check(sample_grants(), sample_expenses(), shares) }

test "shares may reach every limit exactly" {
  shares = [share(0, 0, 50), share(1, 0, 10), share(1, 1, 40), share(2, 0, 40)]
  expect check_sample(shares) == Plan { shares, uncovered: [0, 0, 40, 5, 5], returned: [0, 460] }
}

test "a cent over an expense, a cap or a total is refused" {
  expect check_sample([share(0, 0, 25), share(0, 1, 25.01)]) is none
  expect check_sample([share(0, 0, 50), share(1, 0, 10.01)]) is none
  expect check_sample([share(0, 0, 50), share(2, 0, 50.01)]) is none
}

test "a share outside its grant's dates or categories is refused" {
  expect check_sample([share(3, 0, 1)]) is none
  expect check_sample([share(4, 0, 1)]) is none
  expect check_sample([share(2, 1, 1)]) is none
}

test "a share of an expense or a grant that doesn't exist is refused" {
  expect check_sample([share(5, 0, 1)]) is none
  expect check_sample([share(0, 2, 1)]) is none
}

test "an expense that's listed twice is refused, and not paid twice" {
  grants = [grant("Arts", 900, (1, 30), [("rent", 900)])]
  shares = [share(0, 0, 100), share(1, 0, 100)]
  first = expense("E-1", 5, "rent", 100)
  expect check(grants, [first, expense(each("E-1", " e-1 "), 5, "rent", 100)], shares) is none
  expect check(grants, [first, expense("E-2", 5, "rent", 100)], shares)
    == Plan { shares, uncovered: [0, 0], returned: [700] }
}

test "a grant that's listed twice is refused, and not spent twice" {
  expenses = [expense("office", 5, "rent", 200)]
  shares = [share(0, 0, 100), share(0, 1, 100)]
  first = grant("Arts", 100, (1, 30), [("rent", 100)])
  expect check([first, Grant { ..first, name: each("Arts", "ARTS ") }], expenses, shares) is none
  expect check([first, Grant { ..first, name: "Bank" }], expenses, shares)
    == Plan { shares, uncovered: [0], returned: [0, 0] }
}

test "shares needn't be the best, in order, or one for each expense and grant" {
  expect check_sample([])
    == Plan { shares: [], uncovered: [50, 50, 80, 5, 5], returned: [100, 500] }

  shares = [share(4, 1, 2), share(0, 0, 0), share(4, 1, 3), share(2, 0, 0.01)]
  expect check_sample(shares)
    == Plan { shares, uncovered: [50, 50, 79.99, 5, 0], returned: [99.99, 495] }
}

fn complaint(shares: [Share]) -> Text {
  _ = balances(sample_grants(), sample_expenses(), shares) catch e { return "{e.at}: {e.mistake}" }
  "accepted"
}

test "the first share that breaks a rule is named, with what's wrong" {
  expect complaint([share(5, 2, 1)]) == "0: there's no such expense"
  expect complaint([share(0, 0, 1), share(0, 2, 1), share(5, 0, 1)]) == "1: there's no such grant"
  expect complaint([share(2, 1, 0)]) == "0: the expense is outside the grant's categories"
  expect complaint([share(each(3, 4), 0, 0)]) == "0: the expense is outside the grant's dates"
}

test "a limit that's passed is named with the excess: the expense, then the cap, then the total" {
  expect complaint([share(0, 1, 25), share(0, 0, 1_525)])
    == "1: this passes the expense's amount by 1,500.00"
  expect complaint([share(0, 0, 50), share(2, 0, 70.25)])
    == "1: this passes the grant's cap by 0.25"
  expect complaint([share(0, 0, 50), share(2, 0, 50.01), share(1, 0, 9)])
    == "1: this passes the grant's total by 0.01"
}
