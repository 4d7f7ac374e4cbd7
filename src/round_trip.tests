// A plan's CSV, given back as booked, gives the same shares with nothing new.
import random
import unicode
import ./fixtures { expense, grant, random_booked, random_expenses, random_grants, respelled }
import ../allocate
import ../funding { Amount, Expense, Grant, Money }
import ../report
import ../sheets

pub fn expect_csv_reads_back(grants: [Grant], expenses: [Expense], close: allocate.Close) {
  booked = sheets.read_booked(report.render_csv(grants, expenses, close), grants, expenses)
  again = allocate.plan_around(grants, expenses, booked)
  expect booked == close.plan.shares and again.plan == close.plan and again.cost == close.cost
  expect again.new.all(amount => amount == 0)
}

test "a plan's CSV, given back as booked, gives the same shares with nothing new" (seed: u64) {
  var rng = random.new(seed)
  most_cents = each(4, 300_000, allocate.max_sum.units / 40)
  var grants = random_grants(edit rng, rng.below(8), 3, 3 * most_cents)
  var expenses = random_expenses(edit rng, rng.below(20), 3, most_cents)
  for edit one in grants { one.name = respelled(edit rng, "{one.name}, café") }
  for edit one in expenses { one.id = respelled(edit rng, "\"{one.id}\"") }

  booked = random_booked(edit rng, grants, expenses)
  expect_csv_reads_back(grants, expenses, allocate.plan_around(grants, expenses, booked))
}

test "a plan's CSV reads back whatever a caller's id, name and category are" (
  id: Text,
  name: Text,
  category: Text,
) {
  grants = [grant(each(name, ""), 9, (1, 1), [(category, 9)])]
  expenses = [expense(each(id, " "), 1, category, 5)]
  expect_csv_reads_back(grants, expenses, allocate.plan_around(grants, expenses, []))
}

// Changing case can depend on the letters around a character, and on its accents.
test "a plan's CSV reads back with any character that has a case in its category" {
  var text = "id,date,category,amount\n"
  for code in u32(0x80)..0x2_0000 {
    letter = Char.of(code) else continue
    if not unicode.is_upper(letter) and unicode.fold_full("{letter}") == "{letter}" { continue }
    text.add("{code},2027-01-01,{letter}\u{301}a{letter} {letter}\u{345}\u{323} a{letter}’,1\n")
  }

  // A caller may build an expense with no spelling.
  keeps_spelling = each(true, false)
  expenses = sheets.read_expenses(text)
    .map(cost => Expense { ..cost, spelling: if keeps_spelling { cost.spelling } else { none } })

  caps = Map.of(expenses, cost => (cost.category, Amount(Money.units(9_00))))
  grants = [Grant { ..grant("A", 9_000, (1, 1), []), caps }]
  close = allocate.plan_around(grants, expenses, [])
  expect close.plan.shares.size == expenses.size > 1_000
  expect_csv_reads_back(grants, expenses, close)
}
