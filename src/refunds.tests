import ./fixtures { expense }

fn refund(id: Str, expense_id: Str, amount: Amount) -> Refund { Refund { id, expense_id, amount } }

// These are alike in all but their ids.
fn two_rents() -> List<Expense> {
  [expense("E-1", 5, "rent", 100), expense("E-10", 5, "rent", 100)]
}

test "refunds come off the expense that they name, and off no other" {
  refunds = [refund("R-1", "E-10", 30.25), refund("R-2", "e-10", 0.01), refund("R-3", "E-1", 0)]
  expect take_off(two_rents(), refunds)
    == [expense("E-1", 5, "rent", 100), expense("E-10", 5, "rent", 69.74)]
}

test "an expense that's refunded in full is left at zero" {
  expect take_off(two_rents(), [refund("R-1", "E-1", 60), refund("R-2", "E-1", 40)])
    == [expense("E-1", 5, "rent", 0), expense("E-10", 5, "rent", 100)]
}

test "a bad refund is refused, with its position and what's wrong" {
  (bad, mistake) = each(
    (refund("R-2", "E-9", 0), Mistake.unknown_expense),
    (refund("R-2", "R-1", 0), Mistake.of_refund),
    (refund("R-2", "R-2", 0), Mistake.of_refund),
    (refund("R-2", "R-3", 0), Mistake.of_refund),
    (refund("R-2", "E-1", 70.01), Mistake.over_expense(0.01)),
    (refund("r-1", "E-1", 30), Mistake.repeated_id),
    (refund("E-1", "E-1", 1), Mistake.repeated_id),
    (refund("e-10", "E-1", 1), Mistake.repeated_id),
  )

  refunds = [refund("R-1", "E-1", 30), bad, refund("R-3", "E-1", 5)]
  expect take_off(two_rents(), refunds) fails BadRefund { at: 1, mistake: found }
    and found == mistake
}

test "a refund of an expense that's listed twice comes off neither" {
  expenses = two_rents() + [expense("e-1", 6, "food", 1)]
  expect take_off(expenses, [refund("R-1", "E-1", 50)]) fails BadRefund {
    at: 0,
    mistake: :repeated_expense,
  }

  // The repeat still has to reach the planner, which refuses it.
  expect take_off(expenses, [refund("R-1", "E-10", 0)]) == expenses
}

test "refunds that add up to more than an amount can hold are refused, with the exact excess" {
  most: Amount = 92_233_720_368_547_758.07
  refunds = [refund("R-1", "E-1", most), refund("R-2", "E-1", most)]
  expect take_off([expense("E-1", 1, "rent", most)], refunds) fails BadRefund {
    at: 1,
    mistake: :over_expense(92_233_720_368_547_758.07),
  }
}
