// Maximum flow along shortest paths, from one source after another.
//
// Each node keeps an estimate of its distance to the sink, which guides the search. Sending flow
// never brings a node nearer, so the estimates carry over from one source to the next. Searching
// afresh for each would read most of the network thousands of times.
//
// The graph library's max_flow won't do here. Its capacities have 32 bits, which is under 43
// million in cents, and it can't let one source go before another.

// Every network begins with this node, where all flow ends.
pub const sink: Size = 0

// Edge e is the arcs 2e, which can add flow to it, and 2e + 1, which can take that flow back.
type Arc { to: Size, room: Int }

type Node {
  arcs: List<Size> = [],
  distance: Size? = 0,  // No way to the sink has fewer arcs than this. None if there's no way.
  next_arc: Size = 0,   // The arcs before this one are no more use until the distance changes.
}

pub type Network {
  nodes: List<Node>,
  arcs: List<Arc>,
  layers: List<Set<Size>>,  // The nodes at each distance.
  rescanned: Int = 0,       // The arcs that `raise_distance` has read since the last measuring.
}

pub fn Network.new() -> Network {
  Network { nodes: [Node {}], arcs: [], layers: [Set.of([sink])] }
}

pub fn Network.add_node(edit self) -> Size {
  @nodes.push(Node {})
  @place(@nodes.size - 1, 0)
  @nodes.size - 1
}

// Returns the edge's number. Flow tries a node's edges in the order that they were added. Add them
// all before the first `send`.
pub fn Network.add_edge(edit self, from: Size, to: Size, capacity: Int) -> Size {
  require capacity >= 0

  first = @arcs.size
  @arcs.push(Arc { to, room: capacity })
  @arcs.push(Arc { to: from, room: 0 })
  @nodes[from].arcs.push(first)
  @nodes[to].arcs.push(first + 1)
  first / 2
}

pub fn Network.flow_on(self, edge: Size) -> Int { @arcs[2 * edge + 1].room }

// Whether this node is known to have no way to the sink. A source that couldn't send all that it
// had is stuck. Every edge from a stuck node to any other kind is full, so those edges are part of
// a minimum cut.
pub fn Network.is_stuck(self, node: Size) -> Bool { @nodes[node].distance is none }

// Sends as much of `supply` as can reach the sink, and returns how much that was. Flow from earlier
// sources may be rerouted to make room, but is never reduced.
pub fn Network.send(edit self, source: Size, supply: Int) -> Int {
  require source != sink, supply >= 0

  var sent = 0, path = List<Size>(), node = source
  while sent < supply and not @is_stuck(source) {
    if node == sink {
      sent += @push_along(path, supply - sent)
      path.clear()
      node = source
    } else if @find_arc_onward(node) is some(arc) {
      path.push(arc)
      node = @arcs[arc].to
    } else if @rescanned > @arcs.size {
      // Raising distances one at a time has now cost as much as measuring them all would.
      @measure_distances()
      path.clear()
      node = source
    } else {
      // This is a dead end, so it's further from the sink than it seemed. Step back.
      @raise_distance(node)
      if path.pop() is some(arc) { node = @arcs[opposite(arc)].to }
    }
  }

  sent
}

// Returns the first arc that has room and leads one step nearer to the sink.
fn Network.find_arc_onward(edit self, node: Size) -> Size? {
  nearer = @distance_of(node) - 1
  while @nodes[node].arcs.get(@nodes[node].next_arc) is some(arc) {
    if @arcs[arc].room > 0 and @nodes[@arcs[arc].to].distance == nearer { return arc }
    @nodes[node].next_arc += 1
  }

  none
}

// Puts a node one step beyond the nearest that it has room to reach. If there's none, it's stuck.
fn Network.raise_distance(edit self, node: Size) {
  was = @distance_of(node)
  var nearest: Size? = none
  for arc in @nodes[node].arcs {
    if @arcs[arc].room == 0 { continue }
    distance = @nodes[@arcs[arc].to].distance else continue
    nearest = min(distance, nearest else distance)
  }

  @rescanned += @nodes[node].arcs.size
  _ = @layers[was].swap_remove(node)
  if nearest is some(distance) { @place(node, distance + 1) } else { @nodes[node].distance = none }

  // A way to the sink passes through every smaller distance, so there's none from beyond a gap.
  if @layers[was].is_empty() {
    for layer in @layers.split_off(was) {
      for beyond in layer { @nodes[beyond].distance = none }
    }
  }
}

// Makes every distance exact, by searching breadth first, back from the sink.
fn Network.measure_distances(edit self) {
  for edit node in @nodes { node.distance = none }
  @layers.clear()
  @rescanned = 0
  @place(sink, 0)

  var distance: Size = 0
  while distance < @layers.size {
    for node in @layers[distance].keys() {
      for position in 0..@nodes[node].arcs.size {
        arc = @nodes[node].arcs[position]
        from = @arcs[arc].to
        if @arcs[opposite(arc)].room > 0 and @is_stuck(from) { @place(from, distance + 1) }
      }
    }

    distance += 1
  }
}

fn Network.distance_of(self, node: Size) -> Size {
  @nodes[node].distance else panic("no path goes through a stuck node")
}

// Gives a distance to a node that isn't in any layer.
fn Network.place(edit self, node: Size, distance: Size) {
  (@nodes[node].distance, @nodes[node].next_arc) = (distance, 0)
  @layers.grow_to(distance + 1, Set())
  @layers[distance].add(node)
}

// Sends as much of `supply` as the path has room for, and returns how much that was.
fn Network.push_along(edit self, path: [Size], supply: Int) -> Int {
  var amount = supply
  for arc in path { amount = min(amount, @arcs[arc].room) }
  for arc in path {
    @arcs[arc].room -= amount
    @arcs[opposite(arc)].room += amount
  }

  amount
}

fn opposite(arc: Size) -> Size { arc ^ 1 }
