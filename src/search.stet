// Finds the shares that spend the most, as a maximum flow of money:
//
//     grant --(cap)--> budget line --(no limit)--> pool of expenses --(their sum)--> sink
//
// A budget line is one category of one grant. A pool is the expenses of one category that the same
// grants may pay, so the network's size hardly depends on the number of expenses.
import time
import ./flow
import ../funding { Amount, Category, Expense, Grant, Money, Share }
import ./limits { Limit }
import ./listings
import ./names

// The shares, and the limits that stop any plan from spending more. Neither has been checked.
pub data Proposal { shares: List<Share>, bottleneck: Set<Limit> }

type Line { grant: Size, category: Category, node: Size }
type Payer { grant: Size, edge: Size }
type Pool { node: Size, expenses: List<Size>, payers: List<Payer> }  // The oldest expense is first.

// The expenses' sum has to be less than the largest Int, which stands for "no limit" on an edge.
pub fn propose(grants: [Grant], expenses: [Expense]) -> Proposal {
  var network = flow.Network.new()
  grant_nodes = grants.map(_ => network.add_node())
  order = spending_order(grants)
  turns = positions(grants.size).sorted_by(turn => order[turn])  // Each grant's place in the order.
  grant_index = listings.of(grants)

  var all_lines = List<Line>(), pools = List<Pool>()
  for category, members in by_category(expenses) {
    var lines = List<Line>()
    for grant in grant_index.get(category)?.sorted_by(at => turns[at]) else [] {
      node = network.add_node()
      _ = network.add_edge(grant_nodes[grant], node, grants[grant].caps[category].units)
      lines.push(Line { grant, category, node })
    }

    // The runs before and after a short grant can have the same payers. The older one is covered
    // first because its edges are added first, and no flow is ever taken back from the sink.
    for run in runs_with_same_payers(grants, expenses, lines, members) {
      eligible = lines.filter(line => grants[line.grant].may_pay(expenses[run[0]]))
      pools.push(add_pool(edit network, expenses, run, eligible))
    }

    all_lines.append(lines)
  }

  for grant in order {
    _ = network.send(grant_nodes[grant], grants[grant].total.units)
  }

  shares = pools.flat_map(pool => share_out(network, expenses, pool))
  Proposal {
    shares: shares.sorted_by(share => (share.expense, share.grant)),
    bottleneck: minimum_cut(network, grant_nodes, all_lines, pools),
  }
}

// This is the tiebreak. Each grant spends all that it can before the next one starts, so what's
// left over is on the grants that have the longest to find other costs. A grant's name is
// spelled as on its first row, so only its key is the same in any order of the rows.
fn spending_order(grants: [Grant]) -> List<Size> {
  positions(grants.size).sorted_by(at => (grants[at].end, names.key(grants[at].name)))
}

// Each category's expenses, oldest first. The order of the input has no effect on this.
fn by_category(expenses: [Expense]) -> Map<Category, List<Size>> {
  // Sorting the keys themselves is faster than looking them up for each comparison.
  var keys = List.filled_by(expenses.size, at => (expenses[at].date, expenses[at].id[..], Size(at)))
  keys.sort()
  keys.map(key => key.2).group_by(at => expenses[at].category)
}

fn positions(count: Size) -> List<Size> { List.filled_by(count, at => Size(at)) }

// Cuts a category's expenses, which are in order of date, wherever one of its grants starts or
// ends.
fn runs_with_same_payers(
  grants: [Grant],
  expenses: [Expense],
  lines: [Line],
  members: [Size],
) -> List<List<Size>> {
  starts = lines.map(line => grants[line.grant].start).sorted()
  ends = lines.map(line => grants[line.grant].end).sorted()
  members.group_by(at => started_and_ended(starts, ends, expenses[at].date)).values()
}

fn started_and_ended(starts: [time.Date], ends: [time.Date], date: time.Date) -> (Int, Int) {
  (starts.partition_point(start => start <= date), ends.partition_point(end => end < date))
}

fn add_pool(
  edit network: flow.Network,
  expenses: [Expense],
  members: [Size],
  lines: [Line],
) -> Pool {
  node = network.add_node()
  _ = network.add_edge(node, flow.sink, members.sum(at => expenses[at].amount.units))
  payers = lines.map(line => {
    Payer { grant: line.grant, edge: network.add_edge(line.node, node, Int.max_value()) }
  })

  Pool { node, expenses: members, payers }
}

// Hands each grant's payment to the pool's expenses, oldest first. An expense is only split where
// one grant's payment runs out.
fn share_out(network: flow.Network, expenses: [Expense], pool: Pool) -> List<Share> {
  var shares = List<Share>(), next: Size = 0, covered: Money = 0
  for payer in pool.payers {
    var payment = Money.units(network.flow_on(payer.edge))
    while payment > 0 {
      expense = pool.expenses[next]
      amount: Amount = min(payment, expenses[expense].amount - covered)
      if amount > 0 { shares.push(Share { expense, grant: payer.grant, amount }) }
      payment -= amount
      covered += amount
      if covered == expenses[expense].amount { (next, covered) = (next + 1, 0) }
    }
  }

  shares
}

// The limits that separate the money that's stuck from the costs that are uncovered. All are full.
fn minimum_cut(
  network: flow.Network,
  grant_nodes: [Size],
  lines: [Line],
  pools: [Pool],
) -> Set<Limit> {
  var cut = Set<Limit>()
  for grant, node in grant_nodes {
    if not network.is_stuck(node) { cut.add(:total(grant)) }
  }

  for line in lines {
    if network.is_stuck(grant_nodes[line.grant]) and not network.is_stuck(line.node) {
      cut.add(:cap(line.grant, line.category))
    }
  }

  for pool in pools {
    if network.is_stuck(pool.node) { cut.extend(pool.expenses.map(at => Limit.amount(at))) }
  }

  cut
}
