// Chooses the loops whose equations describe a mechanism. They're kept short, since a small loop
// that only shows as the difference of two long ones has the rounding errors of both.
import graph

// An edge on a loop. The sign is 1 if the loop goes from its first node to its second, or else -1.
pub data Crossing { edge: Size, sign: F64 }

pub fn network(node_count: Size, edges: [(Int, Int)]) -> graph.Network {
  graph.Network.undirected(node_count, edges) else panic("each edge is between two of the nodes")
}

// Numbers the nodes in the order that a breadth-first search meets them.
fn search_turns(node_count: Size, edges: [(Int, Int)]) -> List<Int> {
  whole = network(node_count, edges)
  var turns = List.filled(node_count, 0), met = 0
  for start in 0..node_count {
    if turns[start] > 0 { continue }
    for node in whole.graph.reachable([start]) {
      met += 1
      turns[node] = met
    }
  }

  turns
}

// Returns just enough loops that any other is a sum of these. It adds the edges from the first node
// outward, and closes each by the shortest way through those before it.
fn basis(node_count: Size, edges: [(Int, Int)]) -> List<List<Crossing>> {
  turns = search_turns(node_count, edges)
  order = List
    .filled_by(edges.size, edge => edge)
    .sorted_by(edge => max(turns[edges[edge].0], turns[edges[edge].1]))
  ordered = order.map(edge => edges[edge])
  var found = List<List<Crossing>>()
  for added, (first, second) in ordered {
    earlier = network(node_count, ordered[..added])
    way = earlier.shortest_path(first, second, List.filled(added, u32(1))) else continue
    crossings = List.filled_by(way.edges.size, step => {
      edge = order[way.edges[step]]
      Crossing { edge, sign: if way.nodes[step] == edges[edge].0 { 1.0 } else { -1.0 } }
    })

    found.push(crossings + [Crossing { edge: order[added], sign: -1.0 }])
  }

  found
}

// The same loops, in groups that share no edges, and so don't affect each other.
pub fn groups(node_count: Size, edges: [(Int, Int)]) -> List<List<List<Crossing>>> {
  found = basis(node_count, edges)
  var joined = graph.UnionFind.new()
  for crossings in found {
    for each in crossings { _ = joined.union(crossings[0].edge, each.edge) }
  }

  labels = joined.labels(edges.size)
  found.group_by(crossings => labels[crossings[0].edge]).values()
}

test "a ladder's loops are its squares, and a separate pair of edges is a loop too" {
  rails = [(0, 1), (1, 2), (2, 3), (4, 5), (5, 6), (6, 7)]
  edges = rails[..] + [(3, 7), (2, 6), (1, 5), (0, 4), (8, 9), (9, 8)]
  expect basis(10, edges).map(crossings => crossings.size) == [4, 4, 4, 2]
  expect groups(10, edges).map(group => group.size) == [3, 1]
}
