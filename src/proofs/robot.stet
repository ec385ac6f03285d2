// Lemmas about the loops of a robot.
part of robot

proof fn crossings_join_up(design: Assembly, link_of: [Size], legs: [Leg], start: Size, end: Size) {
  require link_of.size == design.parts.size and start < link_of.size and end < link_of.size
  require spanning.is_walk(legs, start, end)
  require every leg in legs {
    link_of.get(leg.start) == link_of.get(leg.end) or rules.crosses(design, leg)
  }

  claim rules.link_after(design, link_of, link_of[start], crossings(link_of, legs)) == link_of[end]

  if legs.last() is some(last) {
    crossings_join_up(design, link_of, legs[..legs.size - 1], start, last.start)
  }
}

proof fn crossings_are_distinct(link_of: [Size], legs: [Leg]) {
  require spanning.never_repeats(legs)
  claim every joint in crossings(link_of, legs) { crossings(link_of, legs).count_of(joint) == 1 }

  if not legs.is_empty() { crossings_are_distinct(link_of, legs[..legs.size - 1]) }
}

// A loop of parts is also a loop of links, once the steps inside a link are left out.
pub proof fn rest_of_loop_is_real(design: Assembly, built: Robot, cut: Loop) {
  require rules.accounts_for_every_joint(design, built) and rules.cuts_real_loops(design, built)
  require built.cuts.has(cut)
  claim rules.is_rest_of_loop(
    design,
    built,
    cut.connection,
    crossings(built.link_of, cut.way_around),
  )

  closing = design.connections[cut.connection]
  crossings_join_up(design, built.link_of, cut.way_around, closing.first, closing.second)
  crossings_are_distinct(built.link_of, cut.way_around)
}

// Whether the node joined the tree by the branch with this number, or hangs from the one that did.
spec fn is_beyond(tree: spanning.Tree, branch: Size, node: Size) -> Bool {
  decreases tree.turns.get(node) else 0

  turn = tree.turns.get(node) else return false
  if turn <= branch + 1 { return turn == branch + 1 }
  is_beyond(tree, branch, tree.branches[turn - 1].start)
}

// Climbs from both nodes as `way_around` does, and never meets a branch of so high a rank.
proof fn cheap_edge_stays_on_one_side(tree: spanning.Tree, branch: Size, near: Size, far: Size) {
  require branch < tree.branches.size and near < tree.turns.size and far < tree.turns.size
  require every k, each in tree.branches {
    if (tree.turns[near] <= k) != (tree.turns[far] <= k) {
      tree.edges[each.edge].rank < tree.edges[tree.branches[branch].edge].rank
    }
  }

  decreases tree.turns[near] + tree.turns[far]
  claim is_beyond(tree, branch, near) == is_beyond(tree, branch, far)

  if tree.turns[near] > tree.turns[far] {
    cheap_edge_stays_on_one_side(tree, branch, tree.branches[tree.turns[near] - 1].start, far)
  } else if near != far {
    cheap_edge_stays_on_one_side(tree, branch, near, tree.branches[tree.turns[far] - 1].start)
  }
}

proof fn walk_stays_on_one_side(
  tree: spanning.Tree,
  branch: Size,
  legs: [Leg],
  start: Size,
  end: Size,
) {
  require spanning.is_walk(legs, start, end)
  require every leg in legs {
    is_beyond(tree, branch, leg.start) == is_beyond(tree, branch, leg.end)
  }

  claim is_beyond(tree, branch, start) == is_beyond(tree, branch, end)

  if legs.last() is some(last) {
    walk_stays_on_one_side(tree, branch, legs[..legs.size - 1], start, last.start)
  }
}

// If the loop's own motor is a branch, the rest of the loop has to get to its far side. No other
// branch does that, and no fixed connection, so it takes a motor that isn't in the tree.
proof fn some_motor_is_left_out(design: Assembly, ties: [Tie], tree: spanning.Tree, found: Loop) {
  require spans(design, ties, tree) and rules.has_no_choice(design, found)
  claim any index, connection in design.connections {
    rules.has_motor(connection) and not tree.has(index) and rules.passes_through(found, index)
  }

  closing = design.connections[found.connection]
  branch = tree.branches.find_where(each => each.edge == found.connection) else return
  if found.way_around.any(
    leg => rules.has_motor(design.connections[leg.edge]) and not tree.has(leg.edge)
  ) {
    return
  }

  prove every leg in found.way_around {
    is_beyond(tree, branch, leg.start) == is_beyond(tree, branch, leg.end)
  } by {
    if design.connections[leg.edge].joint is none {
      cheap_edge_stays_on_one_side(tree, branch, leg.start, leg.end)
    }
  }

  walk_stays_on_one_side(tree, branch, found.way_around, closing.first, closing.second)
}
