import ./src/fixtures { expense, grant, share }

test "a cost moves off a flexible grant to make room for one that nothing else covers" {
  grants = [
    grant("Flexible", 100, (1, 30), [("rent", 100), ("travel", 100)]),
    grant("Rent only", 100, (1, 60), [("rent", 100)]),
  ]

  expenses = [expense("office", 1, "rent", 100), expense("train", 2, "travel", 100)]
  expect plan(grants, expenses)
    == Plan { shares: [share(0, 1, 100), share(1, 0, 100)], uncovered: [0, 0], returned: [0, 0] }
}

test "an expense is split among grants, to the cent" {
  grants = [
    grant("Capped", 90, (1, 30), [("rent", 33.33)]),
    grant("Small", 50.01, (1, 30), [("rent", 90)]),
  ]

  expect plan(grants, [expense("office", 5, "rent", 100)]) == Plan {
    shares: [share(0, 0, 33.33), share(0, 1, 50.01)],
    uncovered: [16.66],
    returned: [56.67, 0],
  }
}

test "a grant pays on its first and last days, and on none outside them" {
  expenses = [9, 10, 20, 21].map(on_day => expense("day {on_day}", on_day, "rent", 1))
  expect plan([grant("Arts", 9, (10, 20), [("rent", 9)])], expenses).uncovered == [1, 0, 0, 1]
}

test "in a tie, the grant that ends first is spent first, and then the first by name" {
  grants = [
    grant("A", 10, (1, 90), [("rent", 10)]),
    grant("C", 10, (1, 30), [("rent", 10)]),
    grant("B", 10, (1, 30), [("rent", 10)]),
  ]

  expect plan(grants, [expense("office", 5, "rent", 15)]).returned == [10, 5, 0]
}

test "of costs that the same grants may pay, the oldest is covered first" {
  expenses = [expense("a", 7, "rent", 6), expense("b", 5, "rent", 6), expense("c", 6, "rent", 6)]
  expect plan([grant("Arts", 10, (1, 30), [("rent", 10)])], expenses).uncovered == [6, 0, 2]
}

test "of costs on the same day, the first by id is covered first, character by character" {
  expenses = ["e-1", "E-9", "E-10"].map(id => expense(id, 5, "rent", 6))
  expect plan([grant("Arts", 10, (1, 30), [("rent", 10)])], expenses).uncovered == [6, 2, 0]
}

test "the oldest is covered first, when the same grant may pay before and after another's dates" {
  grants = [grant("Year", 8, (1, 30), [("rent", 8)]), grant("Week", 6, (10, 16), [("rent", 6)])]
  expenses = [
    expense("after", 20, "rent", 6),
    expense("during", 12, "rent", 6),
    expense("before", 5, "rent", 6),
  ]

  expect plan(grants, expenses).uncovered == [4, 0, 0]
}

// Flexible pays for the lunch at first. Then Food takes that over, and Flexible moves to the rent.
test "the oldest is covered first, when money is moved to make room" {
  grants = [
    grant("Flexible", 8, (1, 30), [("food", 8), ("rent", 8)]),
    grant("Food", 8, (1, 60), [("food", 8)]),
    grant("Week", 0, (10, 16), [("rent", 6)]),
  ]

  expenses = [
    expense("b", 20, "rent", 3),
    expense("a", 20, "rent", 3),
    expense("z", 5, "rent", 6),
    expense("lunch", 1, "food", 8),
  ]

  expect plan(grants[..1], expenses).uncovered == [3, 3, 6, 0]
  expect plan(grants, expenses).uncovered == [3, 1, 0, 0]
}

test "there may be no grants, no expenses, or no money" {
  expect plan([], []) == Plan { shares: [], uncovered: [], returned: [] }
  expect plan([], [expense("a", 1, "rent", 6)]).uncovered == [6]
  expect plan([grant("Arts", 10, (1, 1), [])], []).returned == [10]
  expect plan([grant("Arts", 10, (1, 1), [("rent", 5)])], [expense("a", 1, "rent", 0)]).shares == []
}

test "an expense or a grant that's listed twice is refused, whatever its case" {
  twice = [
    expense("INV-1", 1, "rent", 6),
    expense("x", 1, "rent", 6),
    expense(" inv-1", 2, "food", 7),
  ]
  expect plan([], twice) fails :repeated_expense(" inv-1")
  expect plan(
    [grant("Arts", 1, (1, 2), []), grant("Arts", 1, (1, 2), [])],
    [],
  ) fails :repeated_grant("Arts")
  expect plan(
    [grant("Arts", 1, (1, 2), []), grant("ARTS ", 2, (3, 4), [])],
    [],
  ) fails :repeated_grant("ARTS ")
}

test "the largest sums are planned exactly, and a cent more is refused" {
  largest_cap = funding.Money.units(Int.max_value())
  large = grant("Large", max_sum, (1, 9), [("rent", largest_cap), ("food", largest_cap)])
  costs = [expense("a", 1, "rent", max_sum - 0.01), expense("b", 1, "food", 0.01)]
  expect plan([large], costs).returned == [0]
  expect plan([large], costs + [expense("c", 1, "rent", 0.01)]) fails :too_much_money
  expect plan([large, grant("Cent", 0.01, (1, 9), [])], costs) fails :too_much_money
}

test "each refusal says what's wrong" {
  expect "{Refusal.repeated_grant("Arts")}" == `the grant "Arts" is listed twice`
  expect "{Refusal.too_much_money}"
    == "the grants or the expenses add up to more than 90,000,000,000,000,000.00"
}

// Each grant takes the older of its two costs at first. The last grant can only pay for the very
// first cost, so every other grant has to move along by one.
test "a chain of a thousand grants moves to make room for one more" {
  expenses = List.filled_by(1_001, at => expense("E{at}", at, "c{at}", 1))
  chain = List.filled_by(1_000, at => {
    grant("G{at}", 1, (at, at + 1), [("c{at}", 1), ("c{at + 1}", 1)])
  })

  expect plan(chain, expenses).uncovered.last() == 1
  expect plan(chain + [grant("Last", 1, (0, 9_999), [("c0", 1)])], expenses).returned.sum() == 0
}

test "a partly booked cost is topped up by the same grant, as one share" {
  grants = [grant("Arts", 900, (1, 365), [("rent", 500)])]
  expenses = [expense("E-1", 74, "rent", 650.25)]
  close = plan_around(grants, expenses, [share(0, 0, 200)])
  expect close.plan == Plan { shares: [share(0, 0, 500)], uncovered: [150.25], returned: [400] }
  expect close.new == [300] and close.cost == 0

  expect plan_around(grants, expenses, [share(0, 0, 500.01)]) fails BadShare {
    at: 0,
    mistake: :over_cap(0.01),
  }

  expect plan_around(grants, expenses, [share(0, 1, 200)]) fails BadShare {
    at: 0,
    mistake: :unknown_grant,
  }
}

test "a booked share stays where it is, even if moving it would return less" {
  grants = [
    grant("Flexible", 100, (1, 30), [("rent", 100), ("travel", 100)]),
    grant("Rent only", 100, (1, 60), [("rent", 100)]),
  ]

  expenses = [expense("office", 1, "rent", 100), expense("train", 2, "travel", 100)]
  close = plan_around(grants, expenses, [share(0, 0, 60)])
  expect close.plan.shares == [share(0, 0, 60), share(0, 1, 40), share(1, 0, 40)]
  expect close.new == [0, 40, 40] and close.plan.returned == [0, 60] and close.cost == 60
}

test "a booked share of zero is checked, and books nothing" {
  grants = [grant("A", 9, (1, 5), [("rent", 9)]), grant("B", 9, (1, 9), [("rent", 9)])]
  expenses = [expense("a", 1, "rent", 6), expense("b", 9, "rent", 0)]
  expect plan_around(grants, expenses, [share(0, 1, 0)]).plan.shares == [share(0, 0, 6)]
  expect plan_around(grants, expenses, [share(1, 0, 0)]) fails BadShare {
    at: 0,
    mistake: :outside_dates,
  }

  expect plan_around(grants, expenses, [share(0, 1, 0), share(0, 1, 1)]) fails BadShare {
    at: 1,
    mistake: :repeated,
  }
}

test "a mistake in the books comes first, and then the first bad share" {
  grants = [grant("Arts", 9, (1, 9), [("rent", 9)])]
  rent = expense("a", 1, "rent", 6)
  expect plan_around(grants, [rent, rent], [share(7, 0, 1)]) fails Refusal.repeated_expense("a")
  expect plan_around(
    grants,
    [rent],
    [share(0, 0, 1), share(7, 0, 1), share(0, 0, 1)],
  ) fails BadShare { at: 1, mistake: :unknown_expense }
  expect plan_around(
    grants,
    [rent],
    [share(0, 0, 6), share(0, 0, 6), share(7, 0, 1)],
  ) fails BadShare { at: 1, mistake: :repeated }
}

test "the largest sums can be booked, and the largest amount is refused" {
  most = funding.Money.units(Int.max_value())
  grants = [grant("Large", max_sum, (1, 9), [("rent", most)])]
  costs = [expense("a", 1, "rent", max_sum - 0.01), expense("b", 1, "rent", 0.01)]
  expect plan_around(grants, costs, [share(0, 0, max_sum - 0.02)]).new == [0.01, 0.01]
  expect plan_around(grants, costs, [share(0, 0, 1), share(1, 0, most)]) fails BadShare {
    at: 1,
    mistake: :over_expense(most - 0.01),
  }
}
