const node_count = 5

type Node = Int where 0 <= it < node_count
type Rank = Int where 0 <= it <= 2

// Kruskal's algorithm, in the plainest way. It returns the edges that it keeps, and each node's
// group.
fn model(edges: [Edge]) -> (Set<Int>, List<Int>) {
  var kept = Set<Int>(), groups = List.filled_by(node_count, node => Int(node))
  for rank in 0..=2 {
    for index, edge in edges {
      (merged, into) = (groups[edge.first], groups[edge.second])
      if edge.rank != rank or merged == into { continue }
      kept.add(index)
      groups = groups.map(group => if group == merged { into } else { group })
    }
  }

  (kept, groups)
}

test "keeps the edges that Kruskal's algorithm keeps" (
  root: Node,
  drawn: List<(Node, Node, Rank)>,
) {
  edges = drawn.map(((first, second, rank)) => Edge { first, second, rank })
  (kept, groups) = model(edges)
  tree = grow(node_count, root, edges) catch e {
    expect not e.nodes.is_empty()
    for node in 0..node_count { expect e.nodes.has(node) == (groups[node] != groups[root]) }
    return
  }

  for index in 0..edges.size { expect tree.has(index) == kept.has(index) }
}

test "the way around a loop leaves out the branches that lead to it" {
  edges = [(0, 1), (1, 2), (3, 1), (2, 3)].map(((first, second)) => Edge { first, second, rank: 0 })
  expect grow(4, 0, edges).way_around(3)
    == [Leg { edge: 1, start: 2, end: 1 }, Leg { edge: 2, start: 1, end: 3 }]
}
