// Short ways for tests to make grants and expenses.
import random
import time
import unicode
import ../audit
import ../funding { Amount, Category, Expense, Grant, Money, Share }

// Day 1 is 1 January 2027.
pub fn day(number: Int) -> time.Date {
  time.Date { year: 2026, month: 12, day: 31 }.plus_days(number) else panic("there's no such day")
}

pub fn grant(name: Str, total: Amount, days: (Int, Int), caps: [(Text, Amount)]) -> Grant {
  by_category = Map.of(caps, ((category, cap)) => (Category(category), cap))
  Grant { name, total, start: day(days.0), end: day(days.1), caps: by_category }
}

pub fn expense(id: Str, on_day: Int, category: Str, amount: Amount) -> Expense {
  Expense(id, day(on_day), category, amount)
}

pub fn share(expense_at: Size, grant_at: Size, amount: Amount) -> Share {
  Share { expense: expense_at, grant: grant_at, amount }
}

const categories: List<Text> = ["rent", "food", "fuel"]

pub fn cents_up_to(edit rng: random.Rng, most: Int) -> Amount { Money.units(rng.below(most + 1)) }

pub fn random_grants(edit rng: random.Rng, count: Size, days: Int, most_cents: Int) -> List<Grant> {
  List.filled_by(count, number => {
    (one, other) = (rng.below(days), rng.below(days))
    covered = categories.filter(_ => rng.below(4) > 0)
    caps = covered.map(category => (category, cents_up_to(edit rng, most_cents)))
    total = cents_up_to(edit rng, most_cents)
    grant("donor's grant {number}", total, (min(one, other), max(one, other)), caps)
  })
}

pub fn random_expenses(
  edit rng: random.Rng,
  count: Size,
  days: Int,
  most_cents: Int,
) -> List<Expense> {
  List.filled_by(count, number => {
    category = categories[rng.below(categories.size)]
    expense("vendor's cost {number}", rng.below(days), category, cents_up_to(edit rng, most_cents))
  })
}

// Shares that can be booked, in any order. Some are zero, and they're seldom part of the best plan.
pub fn random_booked(edit rng: random.Rng, grants: [Grant], expenses: [Expense]) -> List<Share> {
  var pairs = List<(Size, Size)>(), booked = List<Share>()
  for cost in 0..expenses.size {
    for payer in 0..grants.size {
      if rng.below(2) == 0 { pairs.push((cost, payer)) }
    }
  }

  rng.shuffle(edit pairs)
  for (cost, payer) in pairs {
    next = share(cost, payer, cents_up_to(edit rng, expenses[cost].amount.units))
    if audit.check(grants, expenses, booked + [next]) is not none { booked.push(next) }
  }

  booked
}

const spaces: List<Text> = [" ", "  ", "\t", "\n", "\u{a0}", "\u{202f}", "\u{3000}"]
const unseen: List<Text> = ["\u{ad}", "\u{200b}", "\u{200e}", "\u{202c}", "\u{2060}", "\u{feff}"]

// One of the choices a quarter of the time, and otherwise nothing.
fn sometimes(edit rng: random.Rng, choices: [Text]) -> Text {
  if rng.below(4) == 0 { choices[rng.below(choices.size)] } else { "" }
}

// The same name as it might be typed or pasted: in another case, with other spaces between and
// around its words, with curly apostrophes, and with characters that can't be seen.
pub fn respelled(edit rng: random.Rng, name: Str) -> Text {
  var text = sometimes(edit rng, unseen) + sometimes(edit rng, spaces)
  for letter in name.chars {
    text.add(sometimes(edit rng, unseen))
    text.add(match (letter, rng.below(3)) {
      (' ', _) => spaces[rng.below(spaces.size)]
      ('\'', 0) => "‘"
      ('\'', 1) => "’"
      ('é', 0) => "e{sometimes(edit rng, unseen)}\u{301}"
      (_, 1) => unicode.upper("{letter}")
      else => "{letter}"
    })
  }

  text + sometimes(edit rng, spaces) + sometimes(edit rng, unseen)
}
