// Maximum flow, by Dinic's algorithm, from one source after another.
//
// The graph library's max_flow won't do here. Its capacities have 32 bits, which is under 43
// million in cents, and it can't let one source go before another.

// Every network begins with this node, where all flow ends.
pub const sink: Size = 0

// Edge e is the arcs 2e, which can add flow to it, and 2e + 1, which can take that flow back.
type Arc { to: Size, room: Int }

// A node's level is its distance from the source in the current round.
type Level = unseen | at(Size) | stuck

type Node {
  arcs: List<Size> = [],
  level: Level = :unseen,
  next_arc: Size = 0,  // The arcs before this one are no more use in the current round.
}

pub type Network { nodes: List<Node>, arcs: List<Arc> }

pub fn Network.new() -> Network { Network { nodes: [Node {}], arcs: [] } }

pub fn Network.add_node(edit self) -> Size {
  @nodes.push(Node {})
  @nodes.size - 1
}

// Returns the edge's number. Flow tries a node's edges in the order that they were added. Add them
// all before the first `send`.
pub fn Network.add_edge(edit self, from: Size, to: Size, capacity: Int) -> Size {
  require capacity >= 0

  first = @arcs.size
  @arcs.push(Arc { to, room: capacity })
  @arcs.push(Arc { to: from, room: 0 })
  @nodes[from].arcs.push(first)
  @nodes[to].arcs.push(first + 1)
  first / 2
}

pub fn Network.flow_on(self, edge: Size) -> Int { @arcs[2 * edge + 1].room }

// Whether this node could be reached from a source that couldn't send all that it had. Every edge
// from a stuck node to any other kind is full, so those edges are part of a minimum cut.
pub fn Network.is_stuck(self, node: Size) -> Bool { @nodes[node].level == :stuck }

// Sends as much of `supply` as can reach the sink, and returns how much that was. Flow from earlier
// sources may be rerouted to make room, but is never reduced.
pub fn Network.send(edit self, source: Size, supply: Int) -> Int {
  require source != sink, supply >= 0

  var left = supply
  while left > 0 and not @is_stuck(source) {
    seen = @assign_levels(source)
    if @nodes[sink].level == :unseen {
      // No later flow can open a way out of these nodes, so later searches skip them.
      for node in seen { @nodes[node].level = :stuck }
    } else {
      left -= @fill_shortest_paths(source, left)
      for node in seen { (@nodes[node].level, @nodes[node].next_arc) = (:unseen, 0) }
    }
  }

  supply - left
}

// Searches breadth first until it finds the sink, and returns the nodes that it gave a level.
fn Network.assign_levels(edit self, source: Size) -> List<Size> {
  @nodes[source].level = :at(0)
  var seen: List<Size> = [source], done: Size = 0
  while done < seen.size {
    node = seen[done]
    done += 1
    next_level = @level_after(node)
    for position in 0..@nodes[node].arcs.size {
      arc = @arcs[@nodes[node].arcs[position]]
      if arc.room == 0 or @nodes[arc.to].level != :unseen { continue }
      @nodes[arc.to].level = next_level
      seen.push(arc.to)
      if arc.to == sink { return seen }
    }
  }

  seen
}

fn Network.level_after(self, node: Size) -> Level {
  :at(distance) = @nodes[node].level else panic("a search only visits nodes that have a level")
  :at(distance + 1)
}

// Sends up to `supply` along paths that go up one level at each step, and returns how much it sent.
fn Network.fill_shortest_paths(edit self, source: Size, supply: Int) -> Int {
  var sent = 0, path = List<Size>(), node = source
  while sent < supply {
    if node == sink {
      sent += @push_along(path, supply - sent)
      path.clear()
      node = source
    } else if @find_arc_onward(node) is some(arc) {
      path.push(arc)
      node = @arcs[arc].to
    } else {
      // This is a dead end, so step back and pass over the arc that led here.
      arc = path.pop() else break
      node = @arcs[opposite(arc)].to
      @nodes[node].next_arc += 1
    }
  }

  sent
}

fn Network.find_arc_onward(edit self, node: Size) -> Size? {
  next_level = @level_after(node)
  while @nodes[node].arcs.get(@nodes[node].next_arc) is some(arc) {
    if @arcs[arc].room > 0 and @nodes[@arcs[arc].to].level == next_level { return arc }
    @nodes[node].next_arc += 1
  }

  none
}

// Sends as much of `supply` as the path has room for, and returns how much that was.
fn Network.push_along(edit self, path: [Size], supply: Int) -> Int {
  var amount = supply
  for arc in path { amount = min(amount, @arcs[arc].room) }
  for arc in path {
    @arcs[arc].room -= amount
    @arcs[opposite(arc)].room += amount
  }

  amount
}

fn opposite(arc: Size) -> Size { arc ^ 1 }
