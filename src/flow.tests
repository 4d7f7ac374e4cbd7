import graph

test "earlier flow is rerouted to make room, but not reduced" {
  var network = Network.new()
  flexible = network.add_node()
  narrow = network.add_node()
  wanted = network.add_node()
  spare = network.add_node()
  to_wanted = network.add_edge(flexible, wanted, 9)
  to_spare = network.add_edge(flexible, spare, 9)
  _ = network.add_edge(narrow, wanted, 9)
  _ = network.add_edge(wanted, sink, 5)
  _ = network.add_edge(spare, sink, 3)

  expect network.send(flexible, 5) == 5
  expect network.flow_on(to_wanted) == 5 and not network.is_stuck(flexible)
  expect network.send(narrow, 5) == 3
  expect network.flow_on(to_wanted) == 2 and network.flow_on(to_spare) == 3
  expect network.is_stuck(narrow) and not network.is_stuck(sink)
}

type SmallNode = Int where 0 <= it <= 6
type SmallSource = Int where 1 <= it <= 6

test "agrees with the graph library after each source" (
  edges: List<(SmallNode, SmallNode, u8)>,
  sources: List<(SmallSource, u8)>,
) {
  var network = Network.new()
  for _ in 1..=6 { _ = network.add_node() }
  for (from, to, capacity) in edges { _ = network.add_edge(from, to, capacity) }

  // The library has one source, node 7, which gets an edge to each of ours in turn.
  var ends: List<(Int, Int)> = edges.map(edge => (Int(edge.0), Int(edge.1)))
  var capacities = edges.map(edge => u32(edge.2)), sent = 0
  for (source, supply) in sources {
    sent += network.send(source, supply)
    ends.push((7, source))
    capacities.push(supply)
    reference = graph.Network.from_edges(8, ends) else panic("every node exists")
    expect sent == reference.max_flow(7, sink, capacities).total
  }
}
