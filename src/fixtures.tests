// Short ways for tests to make grants and expenses.
import time
import ../funding { Amount, Expense, Grant, Share }

// Day 1 is 1 January 2027.
pub fn day(number: Int) -> time.Date {
  time.Date { year: 2026, month: 12, day: 31 }.plus_days(number) else panic("there's no such day")
}

pub fn grant(name: Str, total: Amount, days: (Int, Int), caps: [(Text, Amount)]) -> Grant {
  Grant { name, total, start: day(days.0), end: day(days.1), caps: Map.of_pairs(caps) }
}

pub fn expense(id: Str, on_day: Int, category: Str, amount: Amount) -> Expense {
  Expense { id, date: day(on_day), category, amount }
}

pub fn share(expense_at: Size, grant_at: Size, amount: Amount) -> Share {
  Share { expense: expense_at, grant: grant_at, amount }
}
