// Shares that are already booked: checks them, takes them out of the books, and adds new ones to
// them.
import ../audit { BadShare, Balances }
import ../funding { Amount, Expense, Grant, Share }

// The positions of an expense and a grant.
type Pair = (Size, Size)

// Returns what the booked shares leave, or fails at the first bad one.
pub fn check(grants: [Grant], expenses: [Expense], booked: [Share]) -> Balances fails BadShare {
  proved require funding.lists_nothing_twice(grants, expenses)
  claim succeeds == funding.can_be_booked(grants, expenses, booked)
  claim if succeeds { audit.is_left(grants, expenses, booked, result) }
  claim if fails BadShare { at, mistake } { is_first_bad(grants, expenses, booked, at, mistake) }

  repeat = find_repeat(booked) else return audit.balances(grants, expenses, booked)
  _ = audit.balances(grants, expenses, booked[..repeat])  // An earlier mistake comes first.
  fail BadShare { at: repeat, mistake: :repeated }
}

// Whether the shares before this one can be booked, and this one has this mistake.
pub spec fn is_first_bad(
  grants: [Grant],
  expenses: [Expense],
  booked: [Share],
  at: Size,
  mistake: audit.Mistake,
) -> Bool {
  at < booked.size
    and funding.can_be_booked(grants, expenses, booked[..at])
    and audit.is_true(mistake, grants, expenses, booked[..at], booked[at])
}

fn find_repeat(shares: [Share]) -> Size? {
  var seen = Set<Pair>()
  for at, share in shares {
    if not seen.add((share.expense, share.grant)) { return at }
  }

  none
}

// The same books, with only the totals, caps and costs that are left.
pub fn remainder(
  grants: [Grant],
  expenses: [Expense],
  left: Balances,
) -> (List<Grant>, List<Expense>) {
  (
    List.filled_by(grants.size, at => {
      Grant { ..grants[at], total: left.returned[at], caps: left.room[at] }
    }),
    List.filled_by(expenses.size, at => Expense { ..expenses[at], amount: left.uncovered[at] }),
  )
}

// Returns one share for each expense and grant, in a plan's order, and the part of each that's new.
pub fn combine(booked: [Share], added: [Share]) -> (List<Share>, List<Amount>) {
  whole = by_pair(booked + added)
  new = by_pair(added)
  pairs = whole.keys().sorted()
  (
    pairs.map(pair => Share { expense: pair.0, grant: pair.1, amount: whole[pair] }),
    pairs.map(pair => new.get(pair) else 0),
  )
}

// Leaves out the pairs for which nothing is paid.
fn by_pair(shares: [Share]) -> Map<Pair, Amount> {
  var amounts = Map<Pair, Amount>()
  for share in shares {
    if share.amount > 0 {
      amounts.get_or_insert((share.expense, share.grant), 0) += share.amount
    }
  }

  amounts
}
