// Turns an assembly into a tree of rigid links: which parts are fused, which link hangs from which,
// and which joints are cut. It only looks at what's connected to what, and never at a position.
part proofs/robot

import ./assembly { Assembly, Connection, Milligrams, Part }
import ./rules
import ./spanning { Edge, Leg }

pub data Link { parts: List<Size> = [], mass: Milligrams = 0 }

// How a link hangs from its parent.
pub data Mount { connection: Size, parent: Size }

// Two parts that are known not to move against each other. They needn't have a connection.
pub data Tie { first: Size, second: Size }

// A connection, and the other way around from its first part to its second. That may cross ties,
// which are numbered after the connections.
pub data Loop { connection: Size, way_around: List<Leg> }

// The base is link 0, and `mounts[k]` holds link k + 1.
pub data Robot {
  links: List<Link>,
  link_of: List<Size>,  // The link of each part.
  mounts: List<Mount>,
  cuts: List<Loop>,
  locked: List<Size>,  // The joints that can't move, since both of their parts are in one link.
}

// The joints between different links, whether they're kept or cut.
pub fn Robot.moving_joints(self) -> List<Size> {
  @mounts.map(mount => mount.connection) + @cuts.map(cut => cut.connection)
}

// The joints that remain of a cut loop, in order.
pub fn Robot.joints_around(self, cut: Loop) -> List<Size> {
  claim result == crossings(@link_of, cut.way_around)

  cut.way_around.filter(leg => @link_of[leg.start] != @link_of[leg.end]).map(leg => leg.edge)
}

// The connections by which a walk goes from one link to another.
pub spec fn crossings(link_of: [Size], legs: [Leg]) -> [Size] {
  legs.filter(leg => link_of.get(leg.start) != link_of.get(leg.end)).map(leg => leg.edge)
}

pub type Refusal = unattached(parts: List<Size>) | unsupported(loops: List<Loop>)

// A loop is opened at its edge of the highest rank. Powered joints rank below ties, so that no
// mistake in the geometry can push one out of the tree.
table Role  | rank: Int | fuses: Bool {
  fixed     | 0         | true
  powered   | 1         | false
  tie       | 2         | true
  unpowered | 3         | false
}

// The rank of an unpowered joint that the user has named to be cut.
const named_rank = Role.unpowered.rank + 1

fn role(design: Assembly, edge: Size) -> Role {
  connection = design.connections.get(edge) else return :tie
  if connection.is_fixed() { return :fixed }
  if connection.is_powered() { :powered } else { :unpowered }
}

spec fn spans(design: Assembly, ties: [Tie], tree: spanning.Tree) -> Bool {
  tree.root == design.base
    and tree.turns.size == design.parts.size
    and tree.edges.size == design.connections.size + ties.size
    and every index, edge in tree.edges {
      edge == edge_at(design, ties, index, is_named: edge.rank == named_rank)
    }
}

fn edge_at(design: Assembly, ties: [Tie], index: Size, is_named: Bool) -> Edge {
  require index < design.connections.size + ties.size

  own = role(design, index)
  rank = if is_named and own == :unpowered { named_rank } else { own.rank }
  if design.connections.get(index) is some(each) {
    return Edge { first: each.first, second: each.second, rank }
  }

  tie = ties[index - design.connections.size]
  Edge { first: tie.first, second: tie.second, rank }
}

fn span(design: Assembly, ties: [Tie], named: Set<Size>) -> spanning.Tree {
  proved require ties.is_empty() or rules.is_one_piece(design)
  claim if succeeds { spans(design, ties, result) and rules.is_one_piece(design) }
  claim if fails spanning.Unreached(e) { rules.lists_loose_parts(design, e.nodes) }

  edges = List.filled_by(design.connections.size + ties.size, index => {
    edge_at(design, ties, index, named.has(index))
  })

  spanning.grow(design.parts.size, design.base, edges)
}

// Ranks also decide the order of the links. So if a named joint has to stay, the same tree is grown
// again with that joint at its usual rank.
fn span_cutting(design: Assembly, ties: [Tie], named: Set<Size>) -> spanning.Tree {
  proved require ties.is_empty() or rules.is_one_piece(design)
  claim if succeeds { spans(design, ties, result) and rules.is_one_piece(design) }
  claim if fails spanning.Unreached(e) { rules.lists_loose_parts(design, e.nodes) }

  tree = span(design, ties, named)
  left_out = Set.of(named.keys().filter(index => not tree.has(index)))
  if left_out.size == named.size { tree } else { span(design, ties, left_out) }
}

fn unsupported_loops(design: Assembly, ties: [Tie], tree: spanning.Tree) -> List<Loop> {
  proved require spans(design, ties, tree)
  claim rules.lists_unsupported(design, result)
  claim if result.is_empty() {
    every index, connection in design.connections {
      if rules.has_motor(connection) { tree.has(index) }
    }
  }

  var loops = List<Loop>()
  for index, connection in design.connections {
    // Without these, the search for a proof only just succeeds.
    invariant every each in loops { rules.has_no_choice(design, each) }
    invariant every earlier in 0..index {
      if rules.has_motor(design.connections[earlier]) and not tree.has(earlier) {
        any each in loops { each.connection == earlier }
      }
    }

    if connection.is_powered() and not tree.has(index) {
      loops.push(Loop { connection: index, way_around: tree.way_around(index) })
    }
  }

  prove every found: Loop {
    if rules.has_no_choice(design, found) {
      any each in loops { rules.passes_through(found, each.connection) }
    }
  } by {
    some_motor_is_left_out(design, ties, tree, found)
  }

  loops
}

spec fn is_fused(design: Assembly, link_of: [Size], branch: Leg) -> Bool {
  role(design, branch.edge).fuses and link_of.get(branch.start) == link_of.get(branch.end)
}

// Follows the branches out from the base, and starts a new link at each joint that moves.
fn mount_links(design: Assembly, ties: [Tie], tree: spanning.Tree) -> (List<Size>, List<Mount>) {
  proved require spans(design, ties, tree)
  claim result.0.size == design.parts.size and result.0[design.base] == 0
  claim every link in result.0 { link <= result.1.size }
  claim every k, mount in result.1 {
    mount.parent <= k and rules.holds(design, result.0, mount, k + 1)
  }

  claim every branch in tree.branches {
    is_fused(design, result.0, branch) or any mount in result.1 { mount.connection == branch.edge }
  }

  claim every mount in result.1 { tree.has(mount.connection) }
  claim every index in 0..design.connections.size {
    result.1.count(mount => mount.connection == index) <= 1
  }

  claim rules.keeps_fixed_together(design, result.0)
  claim rules.fuses_only(design, ties, result.0)

  var link_of: List<Size> = List.filled(design.parts.size, 0), mounts = List<Mount>()
  spec var newest = 0
  for turn, branch in tree.branches {
    invariant every link in link_of { link <= mounts.size }
    invariant every k, mount in mounts {
      mount.parent <= k
        and rules.holds(design, link_of, mount, k + 1)
        and tree.turns[design.connections[mount.connection].first] <= turn
        and tree.turns[design.connections[mount.connection].second] <= turn
    }

    invariant every marks: List<Size> {
      if rules.keeps_rigid_together(design, ties, marks) {
        every a in 0..link_of.size {
          every b in 0..link_of.size {
            if tree.turns[a] <= turn and tree.turns[b] <= turn and link_of[a] == link_of[b] {
              marks[a] == marks[b]
            }
          }
        }
      }
    }

    // Fixed connections are taken first, so a part that has one leading out is in the newest link.
    invariant every connection in design.connections {
      if connection.joint is none {
        if tree.turns[connection.first] <= turn and tree.turns[connection.second] <= turn {
          link_of[connection.first] == link_of[connection.second]
        } else {
          (tree.turns[connection.first] > turn or link_of[connection.first] == newest)
            and (tree.turns[connection.second] > turn or link_of[connection.second] == newest)
        }
      }
    }

    parent = link_of[branch.start]
    if role(design, branch.edge).fuses {
      link_of[branch.end] = parent
    } else {
      mounts.push(Mount { connection: branch.edge, parent })
      link_of[branch.end] = mounts.size
    }

    spec newest = link_of[branch.end]
  }

  (link_of, mounts)
}

// Whether the link has just its own share of the first `count` parts, and weighs what they do.
spec fn has_its_parts(parts: [Part], link_of: [Size], link: Link, number: Int, count: Int) -> Bool {
  link.mass == link.parts.sum(part => parts.get(part)?.mass else 0)
    and (every part in link.parts { part < count })
    and (every k, part in link.parts {
      every j in 0..k { link.parts[j] < part }
    })
    and every part in 0..link_of.size {
      link.parts.count_of(part) == if part < count and link_of[part] == number { 1 } else { 0 }
    }
}

fn gather_parts(parts: [Part], link_of: [Size], link_count: Size) -> List<Link> {
  proved require link_of.size == parts.size and every link in link_of { link < link_count }
  claim result.size == link_count
  claim result.sum(link => link.mass) == parts.sum(part => part.mass)
  claim every number, link in result { has_its_parts(parts, link_of, link, number, parts.size) }

  var links = List.filled(link_count, Link {})
  for index, part in parts {
    invariant every number, link in links { has_its_parts(parts, link_of, link, number, index) }

    edit link = links[link_of[index]]
    link.parts.push(index)
    link.mass += part.mass
  }

  links
}

// Tied parts are fused as if they were fixed together, unless that would lose a powered joint. The
// named connections are cut ahead of any others, if they're unpowered joints.
pub fn build(design: Assembly, ties: [Tie] = [], named: Set<Size> = Set()) -> Robot {
  proved require ties.is_empty() or rules.is_one_piece(design)
  claim if succeeds { rules.has_each_part_once(design, result) }
  claim if succeeds { rules.keeps_mass(design, result) }
  claim if succeeds { rules.is_tree(design, result) }
  claim if succeeds { rules.keeps_motors(design, result) }
  claim if succeeds { rules.keeps_fixed_together(design, result.link_of) }
  claim if succeeds { rules.fuses_only(design, ties, result.link_of) }
  claim if succeeds { rules.accounts_for_every_joint(design, result) }
  claim if succeeds { rules.cuts_real_loops(design, result) }
  claim if fails Refusal.unattached(parts) {
    rules.lists_loose_parts(design, parts)
  } else {
    rules.is_one_piece(design)
  }

  claim if succeeds {
    every found: Loop { not rules.has_no_choice(design, found) }
  }

  claim if fails Refusal.unsupported(found) {
    not found.is_empty() and rules.lists_unsupported(design, found)
  }

  tree = span_cutting(design, ties, named) catch e { fail Refusal.unattached(e.nodes) }
  loops = unsupported_loops(design, ties, tree)
  if not loops.is_empty() { fail Refusal.unsupported(loops) }

  (link_of, mounts) = mount_links(design, ties, tree)
  prove every index, connection in design.connections {
    if tree.has(index) {
      link_of[connection.first] == link_of[connection.second]
        or any mount in mounts { mount.connection == index }
    }
  }

  var cuts = List<Loop>(), locked = List<Size>()
  for index, connection in design.connections {
    invariant every each in locked { each < index }
    invariant every cut in cuts {
      rules.goes_around(design, cut)
        and every leg in cut.way_around { spanning.crosses(tree.edges, leg) and tree.has(leg.edge) }
    }

    invariant every earlier, each in design.connections {
      is_listed = earlier < index and each.joint is not none
      is_inside = link_of[each.first] == link_of[each.second]
      locked.count_of(earlier) == (if is_listed and is_inside { 1 } else { 0 })
        and cuts.count(cut => cut.connection == earlier)
          == (if is_listed and not is_inside and not tree.has(earlier) { 1 } else { 0 })
    }

    if connection.is_fixed() { continue }
    if link_of[connection.first] == link_of[connection.second] {
      locked.push(index)
    } else if not tree.has(index) {
      cuts.push(Loop { connection: index, way_around: tree.way_around(index) })
    }
  }

  links = gather_parts(design.parts, link_of, mounts.size + 1)
  Robot { links, link_of, mounts, cuts, locked }
}
