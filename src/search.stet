// Finds the shares that spend the most, as a maximum flow of money:
//
//     grant --(cap)--> budget line --(no limit)--> pool of expenses --(their sum)--> sink
//
// A budget line is one category of one grant. A pool is the expenses of one category that the same
// grants may pay, so the network's size hardly depends on the number of expenses.
import time
import ./flow
import ../funding { Amount, Category, Expense, Grant, Money, Share }
import ./limits { Limit }
import ./listings
import ./names

// The shares, and the limits that stop any plan from spending more. Neither has been checked.
pub data Proposal { shares: List<Share>, bottleneck: Set<Limit> }

type Line { grant: Size, category: Category, node: Size }
type Payer { grant: Size, edge: Size }
type Pool { node: Size, expenses: List<Size>, payers: List<Payer> }  // The oldest expense is first.

// The books as a network, and what its nodes stand for.
type Model {
  network: flow.Network,
  grant_nodes: List<Size>,
  lines: List<Line> = [],
  pools: List<Pool> = [],
}

// The expenses' sum has to be less than the largest Int, which stands for "no limit" on an edge.
pub fn propose(grants: [Grant], expenses: [Expense]) -> Proposal {
  order = spending_order(grants)
  var model = Model(grants, expenses, order)
  for grant in order {
    _ = model.network.send(model.grant_nodes[grant], grants[grant].total.units)
  }

  shares = model.pools.flat_map(pool => share_out(model.network, expenses, pool))
  Proposal {
    shares: shares.sorted_by(share => (share.expense, share.grant)),
    bottleneck: model.minimum_cut(),
  }
}

// This is the tiebreak. Each grant spends all that it can before the next one starts, so what's
// left over is on the grants that have the longest to find other costs. A grant's name is
// spelled as on its first row, so only its key is the same in any order of the rows.
fn spending_order(grants: [Grant]) -> List<Size> {
  positions = List.filled_by(grants.size, at => Size(at))
  positions.sorted_by(at => (grants[at].end, names.key(grants[at].name)))
}

// For each grant, its place in the order.
fn ranks_in(order: [Size]) -> List<Size> {
  var ranks = List.filled(order.size, Size(0))
  for rank, grant in order { ranks[grant] = rank }
  ranks
}

// ## Building the network

fn Model.new(grants: [Grant], expenses: [Expense], order: [Size]) -> Model {
  var network = flow.Network.new()
  grant_nodes = grants.map(_ => network.add_node())
  var model = Model { network, grant_nodes }

  ranks = ranks_in(order)
  grant_index = listings.of(grants)
  for category, members in by_category(expenses) {
    payers = grant_index.get(category)?.sorted_by(grant => ranks[grant]) else []
    model.add_category(grants, expenses, category, payers, members)
  }

  model
}

// Adds a line for each of the category's grants, and pools for its expenses.
fn Model.add_category(
  edit self,
  grants: [Grant],
  expenses: [Expense],
  category: Category,
  payers: [Size],
  members: [Size],
) {
  lines = payers.map(grant => @add_line(grant, category, grants[grant].caps[category]))

  // The runs before and after a short grant can have the same payers. The older one is covered
  // first because its edges are added first, and no flow is ever taken back from the sink.
  for run in runs_with_same_payers(grants, expenses, lines, members) {
    @add_pool(expenses, run, lines.filter(line => grants[line.grant].may_pay(expenses[run[0]])))
  }

  @lines.append(lines)
}

fn Model.add_line(edit self, grant: Size, category: Category, cap: Amount) -> Line {
  node = @network.add_node()
  _ = @network.add_edge(@grant_nodes[grant], node, cap.units)
  Line { grant, category, node }
}

fn Model.add_pool(edit self, expenses: [Expense], members: [Size], lines: [Line]) {
  node = @network.add_node()
  _ = @network.add_edge(node, flow.sink, members.sum(at => expenses[at].amount.units))
  payers = lines.map(line => {
    Payer { grant: line.grant, edge: @network.add_edge(line.node, node, Int.max_value()) }
  })

  @pools.push(Pool { node, expenses: members, payers })
}

// Each category's expenses, oldest first. The order of the input has no effect on this.
fn by_category(expenses: [Expense]) -> Map<Category, List<Size>> {
  // Sorting the keys themselves is faster than looking them up for each comparison.
  var keys = List.filled_by(expenses.size, at => (expenses[at].date, expenses[at].id[..], Size(at)))
  keys.sort()
  keys.map(key => key.2).group_by(at => expenses[at].category)
}

// Cuts a category's expenses, which are in order of date, wherever one of its grants starts or
// ends.
fn runs_with_same_payers(
  grants: [Grant],
  expenses: [Expense],
  lines: [Line],
  members: [Size],
) -> List<List<Size>> {
  starts = lines.map(line => grants[line.grant].start).sorted()
  ends = lines.map(line => grants[line.grant].end).sorted()
  members.group_by(at => started_and_ended(starts, ends, expenses[at].date)).values()
}

fn started_and_ended(starts: [time.Date], ends: [time.Date], date: time.Date) -> (Int, Int) {
  (starts.partition_point(start => start <= date), ends.partition_point(end => end < date))
}

// ## Reading the flow

// Hands each grant's payment to the pool's expenses, oldest first. An expense is only split where
// one grant's payment runs out.
fn share_out(network: flow.Network, expenses: [Expense], pool: Pool) -> List<Share> {
  var shares = List<Share>(), next: Size = 0, covered: Money = 0
  for payer in pool.payers {
    var payment = Money.units(network.flow_on(payer.edge))
    while payment > 0 {
      expense = pool.expenses[next]
      amount: Amount = min(payment, expenses[expense].amount - covered)
      if amount > 0 { shares.push(Share { expense, grant: payer.grant, amount }) }
      payment -= amount
      covered += amount
      if covered == expenses[expense].amount { (next, covered) = (next + 1, 0) }
    }
  }

  shares
}

// The limits that separate the money that's stuck from the costs that are uncovered. All are full.
fn Model.minimum_cut(self) -> Set<Limit> {
  var cut = Set<Limit>()
  for grant, node in @grant_nodes {
    if not @network.is_stuck(node) { cut.add(:total(grant)) }
  }

  for line in @lines {
    if @network.is_stuck(@grant_nodes[line.grant]) and not @network.is_stuck(line.node) {
      cut.add(:cap(line.grant, line.category))
    }
  }

  for pool in @pools {
    if @network.is_stuck(pool.node) { cut.extend(pool.expenses.map(at => Limit.amount(at))) }
  }

  cut
}
