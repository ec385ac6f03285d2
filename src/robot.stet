// Turns an assembly into a tree of rigid links: which parts are fused, which link hangs from which,
// and which joints are cut. It only looks at what's connected to what, and never at a position.
import ./assembly { Assembly, Connection, Milligrams, Part }
import ./spanning { Edge, Leg }

pub data Link { parts: List<Size> = [], mass: Milligrams = 0 }

// How a link hangs from its parent.
pub data Mount { connection: Size, parent: Size }

// A connection, and the other way around from its first part to its second.
pub data Loop { connection: Size, way_around: List<Leg> }

// The base is link 0, and `mounts[k]` holds link k + 1.
pub data Robot {
  links: List<Link>,
  link_of: List<Size>,  // The link of each part.
  mounts: List<Mount>,
  cuts: List<Loop>,
  locked: List<Size>,  // The joints that can't move, since both of their parts are in one link.
}

pub type Refusal = unattached(parts: List<Size>) | unsupported(loops: List<Loop>)

// A loop is opened at its connection of the highest rank.
table Role  | rank: Int {
  fixed     | 0
  powered   | 1
  unpowered | 2
}

fn role(connection: Connection) -> Role {
  if connection.is_fixed() {
    :fixed
  } else if connection.is_powered() {
    :powered
  } else {
    :unpowered
  }
}

fn span(design: Assembly) -> spanning.Tree {
  edges = design.connections.map(each => {
    Edge { first: each.first, second: each.second, rank: role(each).rank }
  })

  spanning.grow(design.parts.size, design.base, edges)
}

fn unsupported_loops(design: Assembly, tree: spanning.Tree) -> List<Loop> {
  var loops = List<Loop>()
  for index, connection in design.connections {
    if connection.is_powered() and not tree.has(index) {
      loops.push(Loop { connection: index, way_around: tree.way_around(index) })
    }
  }

  loops
}

// Follows the branches out from the base, and starts a new link at each joint.
fn mount_links(design: Assembly, tree: spanning.Tree) -> (List<Size>, List<Mount>) {
  var link_of: List<Size> = List.filled(design.parts.size, 0), mounts = List<Mount>()
  for branch in tree.branches {
    parent = link_of[branch.start]
    if design.connections[branch.edge].is_fixed() {
      link_of[branch.end] = parent
    } else {
      mounts.push(Mount { connection: branch.edge, parent })
      link_of[branch.end] = mounts.size
    }
  }

  (link_of, mounts)
}

fn gather_parts(parts: [Part], link_of: [Size], link_count: Size) -> List<Link> {
  var links = List.filled(link_count, Link {})
  for index, part in parts {
    edit link = links[link_of[index]]
    link.parts.push(index)
    link.mass += part.mass
  }

  links
}

pub fn build(design: Assembly) -> Robot {
  tree = span(design) catch e { fail Refusal.unattached(e.nodes) }
  loops = unsupported_loops(design, tree)
  if not loops.is_empty() { fail Refusal.unsupported(loops) }

  (link_of, mounts) = mount_links(design, tree)
  var cuts = List<Loop>(), locked = List<Size>()
  for index, connection in design.connections {
    if connection.is_fixed() { continue }
    if link_of[connection.first] == link_of[connection.second] {
      locked.push(index)
    } else if not tree.has(index) {
      cuts.push(Loop { connection: index, way_around: tree.way_around(index) })
    }
  }

  links = gather_parts(design.parts, link_of, mounts.size + 1)
  Robot { links, link_of, mounts, cuts, locked }
}
