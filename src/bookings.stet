// Checks the shares that are already booked, and adds new ones to them.
import ../audit { BadShare, Balances }
import ../funding { Amount, Expense, Grant, Share }

// The positions of an expense and a grant.
type Pair = (Size, Size)

// Returns what the booked shares leave, or fails at the first bad one.
pub fn check(grants: [Grant], expenses: [Expense], booked: [Share]) -> Balances fails BadShare {
  proved require funding.lists_nothing_twice(grants, expenses)
  claim succeeds == funding.can_be_booked(grants, expenses, booked)
  claim if succeeds { audit.is_left(grants, expenses, booked, result) }
  claim if fails BadShare { at, mistake } { is_first_bad(grants, expenses, booked, at, mistake) }

  repeat = find_repeat(booked) else return audit.balances(grants, expenses, booked)
  _ = audit.balances(grants, expenses, booked[..repeat])  // An earlier mistake comes first.
  fail BadShare { at: repeat, mistake: :repeated }
}

// Whether the shares before this one can be booked, and this one has this mistake.
pub spec fn is_first_bad(
  grants: [Grant],
  expenses: [Expense],
  booked: [Share],
  at: Size,
  mistake: audit.Mistake,
) -> Bool {
  at < booked.size
    and funding.can_be_booked(grants, expenses, booked[..at])
    and audit.is_true(mistake, grants, expenses, booked[..at], booked[at])
}

fn find_repeat(shares: [Share]) -> Size? {
  claim funding.has_no_pair_twice(shares[..result else shares.size])
  claim if result is some(at) {
    at < shares.size and any other in shares[..at] { funding.is_same_pair(other, shares[at]) }
  }

  var seen = Set<Pair>()
  for at, share in shares {
    // The set has every earlier pair, and no others.
    invariant every other in shares[..at] { seen.has((other.expense, other.grant)) }
    invariant every pair in seen {
      any other in shares[..at] { (other.expense, other.grant) == pair }
    }

    if not seen.add((share.expense, share.grant)) { return at }
  }

  none
}

// Returns one share for each expense and grant, in a plan's order, and the part of each that's new.
pub fn combine(booked: [Share], added: [Share]) -> (List<Share>, List<Amount>) {
  claim funding.keeps_booked(result.0, booked) and is_itemized(result.0, result.1, booked)
  claim is_merged(result.0, booked, added)

  whole = by_pair(booked + added)
  new = by_pair(added)
  pairs = whole.keys().sorted()
  shares = pairs.map(pair => Share { expense: pair.0, grant: pair.1, amount: whole[pair] })
  prove every pair, _ in whole {
    any share in shares { (share.expense, share.grant) == pair }
  }

  proof pays_as_mapped(shares, whole)

  (shares, pairs.map(pair => new.get(pair) else 0))
}

// Whether each expense and grant has at most one share, and `new` has the part that wasn't booked.
pub spec fn is_itemized(shares: [Share], new: [Amount], booked: [Share]) -> Bool {
  funding.has_no_pair_twice(shares) and new.size == shares.size and every at, share in shares {
    new[at].units == share.amount.units - funding.paid_on(booked, share.expense, share.grant)
  }
}

// Whether each expense and grant has what the two lists pay together, and no share is empty.
pub spec fn is_merged(shares: [Share], booked: [Share], added: [Share]) -> Bool {
  (every share in shares { share.amount > 0 }) and every expense: Int, grant: Int {
    funding.paid_on(shares, expense, grant)
      == funding.paid_on(booked, expense, grant) + funding.paid_on(added, expense, grant)
  }
}

// Leaves out the pairs for which nothing is paid.
fn by_pair(shares: [Share]) -> Map<Pair, Amount> {
  claim every pair: Pair {
    (result.get(pair)?.units else 0) == funding.paid_on(shares, pair.0, pair.1)
  }

  claim every _, amount in result { amount > 0 }

  var amounts = Map<Pair, Amount>()
  for share in shares {
    if share.amount > 0 {
      amounts.get_or_insert((share.expense, share.grant), 0) += share.amount
    }
  }

  amounts
}

// Shares that are a map's entries, each once, pay just what it says.
proof fn pays_as_mapped(shares: [Share], amounts: Map<Pair, Amount>) {
  require funding.has_no_pair_twice(shares)
  require every share in shares { amounts.get((share.expense, share.grant)) == share.amount }
  claim every pair: Pair {
    funding.paid_on(shares, pair.0, pair.1)
      == if any share in shares { (share.expense, share.grant) == pair } {
        amounts.get(pair)?.units else 0
      } else {
        0
      }
  }

  if not shares.is_empty() { pays_as_mapped(shares[..shares.size - 1], amounts) }
}
