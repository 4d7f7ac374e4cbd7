import ./fixtures { expense, grant }

fn ceiling_of_sample(limits: [Limit]) -> Int? {
  grants = [
    grant("Arts", 100, (1, 10), [("rent", 60), ("food", 70)]),
    grant("Bank", 30, (5, 20), [("rent", 500)]),
  ]

  expenses = [
    expense("Arts only", 1, "rent", 50),
    expense("either", 5, "rent", 50),
    expense("lunch", 5, "food", 8),
    expense("neither", 21, "rent", 999),
  ]

  ceiling(grants, expenses, Set.of(limits))
}

test "limits that every share counts against give a ceiling" {
  expect ceiling_of_sample([:total(0), :total(1)]) == 130_00
  expect ceiling_of_sample([:amount(0), :amount(1), :amount(2)]) == 108_00
  expect ceiling_of_sample([:cap(0, Category("rent")), :total(1), :amount(2)]) == 98_00
}

test "limits that leave a way to spend give no ceiling" {
  expect ceiling_of_sample([]) is none
  expect ceiling_of_sample([:total(0)]) is none
  expect ceiling_of_sample([:cap(0, Category("rent")), :total(1)]) is none
}
