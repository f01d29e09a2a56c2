// Orders and searches the fixtures by what they need. It knows them only by number, and `needs` has
// a list for each.

import graph { Graph }

// Each node needs the next, and the last needs the first.
pub data Cycle { nodes: List<Size> }

pub type Dependencies { pub readonly needs: List<List<Size>>, graph: Graph }
  claim @graph.node_count == @needs.size and are_in_range(@needs)
  claim every node in 0..@needs.size {
    every needed in @needs[node] { @graph.has_edge(node, u32.wrap(needed)) }
  }

  claim every node in 0..@needs.size {
    every needed: u32 {
      if @graph.has_edge(node, needed) { @needs[node].has(Size(needed)) }
    }
  }

pub fn Dependencies.new(take needs: List<List<Size>>) -> Dependencies {
  claim result.needs == old needs

  graph = Graph.from_edges(needs.size, edges_of(needs)) else {
    panic("each need is a node, and there are no more than a graph can hold")
  }

  Dependencies { needs, graph }
}

fn edges_of(needs: [List<Size>]) -> List<(Int, Int)> {
  claim every edge in result { 0 <= edge.0 < needs.size and needs[edge.0].has(edge.1) }
  claim every node in 0..needs.size {
    every needed in needs[node] { result.has((node, needed)) }
  }

  var edges = List<(Int, Int)>()
  for node, row in needs { edges.append(row.map(needed => (Int(node), Int(needed)))) }

  edges
}

// Returns all the nodes, each after those that it needs.
pub fn Dependencies.order(self) -> List<Size> fails Cycle {
  claim if succeeds { is_order(result, @needs) }
  claim if fails Cycle { nodes } { is_ring(nodes, @needs) }

  order = @graph.reverse_toposort() catch found {
    // The library doesn't prove its cycles.
    nodes = found.nodes.map(node => Size(node))
    if not @has_ring(nodes) { panic("the cycle that was found isn't one") }
    fail Cycle { nodes }
  }

  nodes = order.map(node => Size(node))
  proof pigeonhole(range_list(0, nodes.size), node => node, nodes)
  prove every at in 0..nodes.size {
    every needed in @needs[nodes[at]] { nodes[..at].has(needed) }
  }

  nodes
}

// Rearranges an order so that the starts and all that they lead to come first, in the order that
// they would have if there were no other nodes.
//
// Picking them out of `order` wouldn't do, since any other node brings its needs forward there. So
// they're ordered in a second graph, in which the others need nothing. That one can't stand in for
// the first, since it has lost the other nodes' order and their cycles.
pub fn Dependencies.put_first(self, starts: [Size], order: [Size]) -> List<Size> {
  proved require is_order(order, @needs)
  claim is_order(result, @needs)

  var is_marked = List.filled(@needs.size, false)
  reached = Set.of(@reachable(starts, edit is_marked))
  own_needs =
    List.filled_by(@needs.size, node => if reached.has(node) { copy @needs[node] } else { [] })
  own_order = Dependencies.new(own_needs).order() catch _ { panic("fewer needs make no new cycle") }
  places = inverse(own_order)
  order.sorted_by(node => if reached.has(node) { places[node] } else { places.size })
}

// Returns where each number comes in the order.
pub fn inverse(order: [Size]) -> List<Size> {
  proved require every number in 0..order.size { order.has(number) }
  claim result.size == order.size
  claim every number in 0..order.size {
    result[number] < order.size and order[result[number]] == number
  }

  var places = List.filled(order.size, Size(0))
  for place, number in order { places[number] = place }
  places
}

fn Dependencies.has_ring(self, nodes: [Size]) -> Bool {
  nodes.size > 0
    and nodes.all(node => node < @needs.size)
    and (every at in 1..nodes.size { @needs[nodes[at - 1]].has(nodes[at]) })
    and @needs[nodes[nodes.size - 1]].has(nodes[0])
}

// Returns the starts and all that they lead to. `is_marked` is scratch space that's all false
// before and after, so that each search only costs as much as it finds.
pub fn Dependencies.reachable(self, starts: [Size], edit is_marked: [Bool]) -> List<Size> {
  proved require every mark in is_marked { not mark }
  claim every mark in is_marked { not mark }
  claim result.all_distinct(node => node)
  claim is_closure(result, starts, @needs)

  // allow(slow-guard): it only looks at the starts.
  found = @graph.mark_reached(edit is_marked, starts, (_, _) => true)
  for node in found { is_marked[node] = false }
  found.map(node => Size(node))
}

pub spec fn are_in_range(needs: [List<Size>]) -> Bool {
  every row in needs {
    every needed in row { needed < needs.size }
  }
}

// Whether `order` has each node once, and none needs itself or a later one.
pub spec fn is_order(order: [Size], needs: [List<Size>]) -> Bool {
  order.size == needs.size
    and (every node in order { node < needs.size })
    and (every node in 0..needs.size { order.has(node) })
    and order.all_distinct(node => node)
    and every at in 0..order.size {
      every later in at..order.size { not needs[order[at]].has(order[later]) }
    }
}

pub spec fn is_ring(nodes: [Size], needs: [List<Size>]) -> Bool {
  nodes.size > 0
    and (every node in nodes { node < needs.size })
    and (every at in 1..nodes.size { needs[nodes[at - 1]].has(nodes[at]) })
    and needs[nodes[nodes.size - 1]].has(nodes[0])
}

// Whether `nodes` has the starts and whatever its own members need, and nothing else.
pub spec fn is_closure(nodes: [Size], starts: [Size], needs: [List<Size>]) -> Bool {
  (every start in starts { nodes.has(start) })
    and (every node in nodes { node < needs.size })
    and (every node in nodes {
      every needed in needs[node] { nodes.has(needed) }
    })
    and every node in nodes {
      starts.has(node) or any user in nodes { needs[user].has(node) }
    }
}
