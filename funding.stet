// Grants, expenses, and the rules about which may pay for which.
pub module

import time
import ./src/names

pub type Money = Decimal(2)
pub type Amount = Money where it >= 0

// A kind of cost. It keeps just one spelling of its name, so Category("Rent ") == Category("rent").
// That spelling is for matching. To show an expense's category, use `Expense.shown_category`.
pub type Category { pub readonly name: Text }

pub fn Category.new(name: Str) -> Category { Category { name: names.key(name) } }

pub Category is Equal

pub Category is Shown {
  fn text(self) -> Text { @name }
}

pub data Grant {
  name: Text,
  total: Amount,
  start: time.Date,             // The first day that it pays for.
  end: time.Date,               // The last day that it pays for.
  caps: Map<Category, Amount>,  // The only categories that it pays for, and the most for each.
} where start <= end

pub data Expense {
  id: Text,
  date: time.Date,
  category: Category,
  amount: Amount,
  spelling: Text? = none,  // The category as written, if its name won't do. No plan reads this.
}

// Takes the category as it's written, and keeps its spelling.
pub fn Expense.new(id: Str, date: time.Date, written: Str, amount: Amount) -> Expense {
  category = Category(written)

  // ASCII is always shown as it's matched, and testing for that first saves a tenth of a large run.
  is_as_named = written.is_ascii() or names.shown(written) == category.name
  Expense { id, date, category, amount, spelling: if is_as_named { none } else { written } }
}

// A spelling is passed over unless it's of this category, since a caller may have changed that.
pub fn Expense.shown_category(self) -> Text {
  if @spelling is some(written) and Category(written) == @category { return names.shown(written) }
  @category.name
}

// The part of one expense that one grant pays. Both are named by their positions in their lists.
pub data Share { expense: Size, grant: Size, amount: Amount }

pub fn Grant.may_pay(self, expense: Expense) -> Bool {
  claim result == is_eligible(self, expense)

  @start <= expense.date <= @end and @caps.has(expense.category)
}

// ## The rules, as claims use them. Sums are in cents.

// Whether each grant and each expense has just one row. The other rules go by position, so they
// would count a row that was pasted twice as two.
pub spec fn lists_nothing_twice(grants: [Grant], expenses: [Expense]) -> Bool {
  are_distinct(grants.map(grant => grant.name))
    and are_distinct(expenses.map(expense => expense.id))
}

pub spec fn are_distinct(listed: [Text]) -> Bool {
  every later in 0..listed.size {
    every earlier in 0..later { names.key(listed[earlier]) != names.key(listed[later]) }
  }
}

// Whether these shares keep every rule about who may pay, and how much.
pub spec fn is_allowed(grants: [Grant], expenses: [Expense], shares: [Share]) -> Bool {
  pays_only_eligible_costs(grants, expenses, shares)
    and funds_nothing_twice(expenses, shares)
    and is_within_caps(grants, expenses, shares)
    and is_within_totals(grants, shares)
}

// Whether a plan can be made around these shares.
pub spec fn can_be_booked(grants: [Grant], expenses: [Expense], booked: [Share]) -> Bool {
  is_allowed(grants, expenses, booked) and has_no_pair_twice(booked)
}

pub spec fn has_no_pair_twice(shares: [Share]) -> Bool {
  every later in 0..shares.size {
    every earlier in 0..later { not is_same_pair(shares[earlier], shares[later]) }
  }
}

pub spec fn is_same_pair(one: Share, other: Share) -> Bool {
  one.expense == other.expense and one.grant == other.grant
}

// Whether each booked share's grant still pays at least that much of its expense.
pub spec fn keeps_booked(shares: [Share], booked: [Share]) -> Bool {
  every kept in booked {
    paid_on(shares, kept.expense, kept.grant) >= kept.amount.units
  }
}

pub spec fn is_eligible(grant: Grant, expense: Expense) -> Bool {
  grant.caps.has(expense.category) and grant.start <= expense.date and expense.date <= grant.end
}

pub spec fn pays_only_eligible_costs(
  grants: [Grant],
  expenses: [Expense],
  shares: [Share],
) -> Bool {
  every share in shares {
    share.grant < grants.size
      and share.expense < expenses.size
      and is_eligible(grants[share.grant], expenses[share.expense])
  }
}

pub spec fn funds_nothing_twice(expenses: [Expense], shares: [Share]) -> Bool {
  every at, expense in expenses { paid_for(shares, at) <= expense.amount.units }
}

// The same, as a funder would check it: by the id on the invoice, and not by its row.
pub spec fn pays_no_id_twice(expenses: [Expense], shares: [Share]) -> Bool {
  every expense in expenses {
    paid_for_id(expenses, shares, expense.id) <= expense.amount.units
  }
}

pub spec fn is_within_caps(grants: [Grant], expenses: [Expense], shares: [Share]) -> Bool {
  every at, grant in grants {
    every category, cap in grant.caps { paid_in(expenses, shares, at, category) <= cap.units }
  }
}

pub spec fn is_within_totals(grants: [Grant], shares: [Share]) -> Bool {
  every at, grant in grants { paid_by(shares, at) <= grant.total.units }
}

// Whether a grant that may pay for this expense has money left, and room under its cap.
pub spec fn has_room_for(
  grants: [Grant],
  expenses: [Expense],
  shares: [Share],
  expense: Expense,
) -> Bool {
  any at in 0..grants.size { has_room(grants, expenses, shares, at, expense) }
}

pub spec fn has_room(
  grants: [Grant],
  expenses: [Expense],
  shares: [Share],
  at: Int,
  expense: Expense,
) -> Bool {
  grant = grants.get(at) else return false
  is_eligible(grant, expense)
    and paid_by(shares, at) < grant.total.units
    and paid_in(expenses, shares, at, expense.category) < grant.caps[expense.category].units
}

// Whether no shares that keep the rules pay more than this many cents.
pub spec fn is_ceiling(grants: [Grant], expenses: [Expense], most: Int) -> Bool {
  every rival: Rival {
    if is_allowed(grants, expenses, rival.shares) { paid(rival.shares) <= most }
  }
}

// Any shares at all. A list in a spec has no limit on its size, so a proof can always add one more.
pub spec data Rival { shares: List<Share> }

// What goes back to all the funders.
pub spec fn unspent(grants: [Grant], shares: [Share]) -> Int {
  grants.sum(grant => grant.total.units) - paid(shares)
}

pub spec fn paid(shares: [Share]) -> Int { shares.sum(share => share.amount.units) }

// What all the grants pay for one expense.
pub spec fn paid_for(shares: [Share], expense: Int) -> Int {
  shares.sum(share => if share.expense == expense { share.amount.units } else { 0 })
}

// What all the grants pay for all the rows that have this id.
pub spec fn paid_for_id(expenses: [Expense], shares: [Share], id: Text) -> Int {
  shares.sum(share => if has_id(expenses, share, id) { share.amount.units } else { 0 })
}

pub spec fn has_id(expenses: [Expense], share: Share, id: Text) -> Bool {
  share.expense < expenses.size and expenses[share.expense].id == id
}

// What one grant pays for one expense.
pub spec fn paid_on(shares: [Share], expense: Int, grant: Int) -> Int {
  shares.sum(share => {
    if share.expense == expense and share.grant == grant { share.amount.units } else { 0 }
  })
}

// What one grant pays in all.
pub spec fn paid_by(shares: [Share], grant: Int) -> Int {
  shares.sum(share => if share.grant == grant { share.amount.units } else { 0 })
}

// What one grant pays in one category.
pub spec fn paid_in(expenses: [Expense], shares: [Share], grant: Int, category: Category) -> Int {
  shares.sum(share => {
    if share.grant == grant and is_in(expenses, share, category) { share.amount.units } else { 0 }
  })
}

pub spec fn is_in(expenses: [Expense], share: Share, category: Category) -> Bool {
  share.expense < expenses.size and expenses[share.expense].category == category
}
