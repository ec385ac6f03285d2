// A minimum spanning tree, grown from a root by Prim's algorithm. Each edge that it leaves out
// closes one loop, and no edge on that loop has a higher rank. Among equal ranks, the last edge is
// left out.

pub data Edge { first: Size, second: Size, rank: Int }

// One edge of a walk, in the direction that it's crossed.
pub data Leg { edge: Size, start: Size, end: Size }

// The nodes that no walk from the root gets to.
pub data Unreached { nodes: List<Size> }

pub spec fn crosses(edges: [Edge], leg: Leg) -> Bool {
  leg.edge < edges.size
    and ((edges[leg.edge].first == leg.start and edges[leg.edge].second == leg.end)
      or (edges[leg.edge].first == leg.end and edges[leg.edge].second == leg.start))
}

pub spec fn is_walk(legs: [Leg], start: Int, end: Int) -> Bool {
  if legs.is_empty() { return start == end }
  legs[0].start == start
    and legs[legs.size - 1].end == end
    and every i in 1..legs.size { legs[i - 1].end == legs[i].start }
}

// Whether the walk never comes back to a node, and never crosses an edge twice.
pub spec fn never_repeats(legs: [Leg]) -> Bool {
  every j in 0..legs.size {
    every i in 0..=j {
      legs[i].start != legs[j].end and (i == j or legs[i].edge != legs[j].edge)
    }
  }
}

// Whether no edge leads into or out of the group of nodes.
pub spec fn is_closed(edges: [Edge], group: [Size]) -> Bool {
  every edge in edges { group.has(edge.first) == group.has(edge.second) }
}

// Each node has a turn, which is when it joined the tree. The root's is 0, and `branches[k]` leads
// from an earlier node to the one whose turn is k + 1.
pub type Tree {
  pub readonly edges: List<Edge>,
  pub readonly root: Size,
  pub readonly turns: List<Size>,
  pub readonly branches: List<Leg>,
}
  claim @turns.size == @branches.size + 1
  claim every edge in @edges { edge.first < @turns.size and edge.second < @turns.size }
  claim every turn in @turns { turn < @turns.size }
  claim is_grown(@edges, @root, @turns, @branches)

// Holds while the tree grows too, when a node that hasn't joined has the turn `turns.size`.
pub spec fn is_grown(edges: [Edge], root: Size, turns: [Size], branches: [Leg]) -> Bool {
  root < turns.size
    and turns[root] == 0
    and (every k, branch in branches {
      crosses(edges, branch)
        and branch.start < turns.size
        and branch.end < turns.size
        and turns[branch.start] <= k
        and turns[branch.end] == k + 1
    })
    and (every node, turn in turns {
      if turn < turns.size {
        turn <= branches.size and node == if turn == 0 { root } else { branches[turn - 1].end }
      }
    })
    // While an edge had just one end in the tree, nothing of a higher rank was chosen over it.
    and (every edge in edges {
      edge.first < turns.size and edge.second < turns.size and every k, branch in branches {
        if (turns[edge.first] <= k) != (turns[edge.second] <= k) {
          edges[branch.edge].rank <= edge.rank
        }
      }
    })
}

// Finds the first edge of the lowest rank that leads out of the tree.
fn cheapest_way_out(edges: [Edge], turns: [Size]) -> Leg? {
  proved require every edge in edges { edge.first < turns.size and edge.second < turns.size }
  claim if result is some(leg) {
    crosses(edges, leg) and turns[leg.start] < turns.size and turns[leg.end] >= turns.size
  }

  claim every edge in edges {
    if (turns[edge.first] < turns.size) != (turns[edge.second] < turns.size) {
      result is some(leg) and edges[leg.edge].rank <= edge.rank
    }
  }

  var best: Leg? = none
  for index, edge in edges {
    has_first = turns[edge.first] < turns.size
    if has_first == (turns[edge.second] < turns.size) { continue }
    if best is some(leg) and edges[leg.edge].rank <= edge.rank { continue }
    (start, end) = if has_first { (edge.first, edge.second) } else { (edge.second, edge.first) }
    best = Leg { edge: index, start, end }
  }

  best
}

pub fn grow(node_count: Size, root: Size, take edges: List<Edge>) -> Tree {
  require root < node_count
  require edges.all(edge => edge.first < node_count and edge.second < node_count)
  claim if succeeds {
    result.edges == old edges and result.root == root and result.turns.size == node_count
  }

  claim if fails Unreached(e) {
    not e.nodes.is_empty()
      and not e.nodes.has(root)
      and is_closed(old edges, e.nodes)
      and every node in e.nodes { node < node_count and e.nodes.count_of(node) == 1 }
  }

  // Every other node is joined to the root, since no closed group separates the two.
  claim every group: List<Size> {
    if is_closed(old edges, group) {
      every node in 0..node_count {
        group.has(node) == group.has(root) or (fails Unreached(e) and e.nodes.has(node))
      }
    }
  }

  var turns: List<Size> = List.filled(node_count, node_count), branches = List<Leg>()
  turns[root] = 0
  while branches.size + 1 < node_count {
    invariant turns.count(turn => turn < node_count) == branches.size + 1

    // The finished tree's claim holds of each smaller tree on the way.
    invariant is_grown(edges, root, turns, branches)
    invariant every group: List<Size> {
      if is_closed(edges, group) {
        every node in 0..node_count {
          if turns[node] < node_count { group.has(node) == group.has(root) }
        }
      }
    }

    branch = cheapest_way_out(edges, turns) else fail unreached(turns)
    branches.push(branch)
    turns[branch.end] = branches.size
  }

  Tree { edges, root, turns, branches }
}

fn unreached(turns: [Size]) -> Unreached {
  claim every node in result.nodes { node < turns.size }
  claim every node, turn in turns {
    result.nodes.count_of(node) == if turn >= turns.size { 1 } else { 0 }
  }

  var nodes = List<Size>()
  for node, turn in turns {
    if turn >= turns.size { nodes.push(node) }
  }

  Unreached { nodes }
}

// Whether the edge is one of the tree's branches.
pub fn Tree.has(self, edge: Size) -> Bool {
  require edge < @edges.size
  claim result == @branches.any(branch => branch.edge == edge)

  later = max(@turns[@edges[edge].first], @turns[@edges[edge].second])
  later > 0 and @branches[later - 1].edge == edge
}

// Walks along branches from the edge's first node to its second. For an edge that was left out,
// this is the rest of the loop that it closes.
pub fn Tree.way_around(self, edge: Size) -> List<Leg> {
  require edge < @edges.size
  claim is_walk(result, @edges[edge].first, @edges[edge].second) and never_repeats(result)
  claim every leg in result {
    crosses(@edges, leg) and @has(leg.edge) and @edges[leg.edge].rank <= @edges[edge].rank
  }

  var up = List<Leg>(), down = List<Leg>()
  var near = @edges[edge].first, far = @edges[edge].second
  while near != far {
    invariant is_walk(up, @edges[edge].first, near) and is_walk(down, far, @edges[edge].second)
    invariant every leg in up {
      crosses(@edges, leg) and @turns[leg.start] > max(@turns[near], @turns[far])
    }

    invariant every leg in down {
      crosses(@edges, leg) and @turns[leg.end] > max(@turns[near], @turns[far])
    }

    invariant never_repeats(up) and never_repeats(down)
    invariant every rising in up {
      every falling in down { rising.start != falling.end }
    }

    // The edge could have been chosen in place of any branch that joined between the two nodes.
    invariant every k, branch in @branches {
      if (@turns[near] <= k) != (@turns[far] <= k) { @edges[branch.edge].rank <= @edges[edge].rank }
    }

    // The node that joined later can't be an ancestor of the other, so it's the one to climb from.
    if @turns[near] > @turns[far] {
      branch = @branches[@turns[near] - 1]
      up.push(Leg { edge: branch.edge, start: near, end: branch.start })
      near = branch.start
    } else {
      branch = @branches[@turns[far] - 1]
      down.insert(0, branch)
      far = branch.start
    }
  }

  up + down
}
