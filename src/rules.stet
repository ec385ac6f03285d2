// The rules in NOTES.md, in the form that the conversion claims them. None of this is ever run.
import ./assembly { Assembly, Connection }
import ./robot { Loop, Mount, Robot, Tie }
import ./spanning { Leg }

pub spec fn has_motor(connection: Connection) -> Bool {
  connection.joint is some(joint) and joint.motor is not none
}

// No two parts share a name, nor do two connections. No name has a NUL, which XML can't hold.
pub spec fn has_good_names(design: Assembly) -> Bool {
  (every a, part in design.parts {
    not part.name.bytes.has(0) and every b in 0..a { design.parts[b].name != part.name }
  })
    and every a, connection in design.connections {
      not connection.name.bytes.has(0)
        and every b in 0..a { design.connections[b].name != connection.name }
    }
}

// A part is listed once in its own link, and in no other. Links list nothing else, and keep the
// order of the file.
pub spec fn has_each_part_once(design: Assembly, built: Robot) -> Bool {
  built.link_of.size == design.parts.size
    and (every link in built.link_of { link < built.links.size })
    and (every number, link in built.links {
      (every part in link.parts { part < design.parts.size })
        and (every k, part in link.parts {
          every j in 0..k { link.parts[j] < part }
        })
        and every part in 0..design.parts.size {
          link.parts.count_of(part) == if built.link_of[part] == number { 1 } else { 0 }
        }
    })
}

pub spec fn keeps_mass(design: Assembly, built: Robot) -> Bool {
  built.links.sum(link => link.mass) == design.parts.sum(part => part.mass)
    and every link in built.links {
      link.mass == link.parts.sum(part => design.parts.get(part)?.mass else 0)
    }
}

// Whether the mount is a joint of the assembly, between its parent and this child.
pub spec fn holds(design: Assembly, link_of: [Size], mount: Mount, child: Int) -> Bool {
  connection = design.connections.get(mount.connection) else return false
  first = link_of.get(connection.first) else return false
  second = link_of.get(connection.second) else return false
  connection.joint is not none
    and ((first == mount.parent and second == child) or (first == child and second == mount.parent))
}

// Each link but the base has one mount. Its parent comes before it, so parents lead to the base.
pub spec fn is_tree(design: Assembly, built: Robot) -> Bool {
  built.links.size == built.mounts.size + 1
    and built.link_of.get(design.base) == 0
    and every k, mount in built.mounts {
      mount.parent <= k and holds(design, built.link_of, mount, k + 1)
    }
}

pub spec fn keeps_motors(design: Assembly, built: Robot) -> Bool {
  (every index, connection in design.connections {
    if has_motor(connection) {
      any mount in built.mounts { mount.connection == index }
    }
  })
    and every cut in built.cuts {
      design.connections.get(cut.connection) is some(connection)
        and connection.joint is some(joint)
        and joint.motor is none
    }
}

// Whether the marks are the same at both ends of each fixed connection.
pub spec fn keeps_fixed_together(design: Assembly, marks: [Size]) -> Bool {
  marks.size == design.parts.size and every connection in design.connections {
    if connection.joint is none { marks[connection.first] == marks[connection.second] }
  }
}

pub spec fn keeps_rigid_together(design: Assembly, ties: [Tie], marks: [Size]) -> Bool {
  keeps_fixed_together(design, marks)
    and every tie in ties { marks.get(tie.first) == marks.get(tie.second) }
}

// Whether parts that share a link have the same mark.
pub spec fn follows_marks(link_of: [Size], marks: [Size]) -> Bool {
  marks.size == link_of.size and every a in 0..link_of.size {
    every b in 0..link_of.size {
      if link_of[a] == link_of[b] { marks[a] == marks[b] }
    }
  }
}

// Parts only share a link when a chain of fixed connections and ties joins them. Otherwise
// some marks that keep rigid parts together would tell them apart.
pub spec fn fuses_only(design: Assembly, ties: [Tie], link_of: [Size]) -> Bool {
  every marks: List<Size> {
    if keeps_rigid_together(design, ties, marks) { follows_marks(link_of, marks) }
  }
}

// A joint inside a link is listed once as locked. One between two links is either kept once or cut
// once. Nothing else is in those lists.
pub spec fn accounts_for_every_joint(design: Assembly, built: Robot) -> Bool {
  built.link_of.size == design.parts.size
    and (every mount in built.mounts { mount.connection < design.connections.size })
    and (every cut in built.cuts { cut.connection < design.connections.size })
    and (every index in built.locked { index < design.connections.size })
    and every index, connection in design.connections {
      is_joint = connection.joint is not none
      is_inside = built.link_of[connection.first] == built.link_of[connection.second]
      times_kept = built.mounts.count(mount => mount.connection == index)
      times_cut = built.cuts.count(cut => cut.connection == index)
      built.locked.count_of(index) == (if is_joint and is_inside { 1 } else { 0 })
        and times_kept + times_cut == (if is_joint and not is_inside { 1 } else { 0 })
    }
}

// The list has just the named joints that aren't cut, once each, in the file's order.
pub spec fn lists_uncut(design: Assembly, named: Set<Size>, built: Robot, uncut: [Size]) -> Bool {
  (every k, index in uncut {
    index < design.connections.size and every j in 0..k { uncut[j] < index }
  })
    and every index in 0..design.connections.size {
      uncut.has(index) == (named.has(index) and every cut in built.cuts { cut.connection != index })
    }
}

// The link that's reached from `start` by crossing each joint in turn, or none if they don't join
// up.
pub spec fn link_after(design: Assembly, link_of: [Size], start: Int, joints: [Size]) -> Int? {
  last = joints.last() else return start
  from = try link_after(design, link_of, start, joints[..joints.size - 1])
  connection = try design.connections.get(last)
  (first, second) = (try link_of.get(connection.first), try link_of.get(connection.second))
  if from == first { return second }
  if from == second { first } else { none }
}

// Whether these are distinct joints of the tree, which lead in order from the link of the cut
// joint's first part to that of its second.
pub spec fn is_rest_of_loop(design: Assembly, built: Robot, cut: Size, joints: [Size]) -> Bool {
  closing = design.connections.get(cut) else return false
  first = built.link_of.get(closing.first) else return false
  second = built.link_of.get(closing.second) else return false
  first != second
    and link_after(design, built.link_of, first, joints) == second
    and every joint in joints {
      joints.count_of(joint) == 1 and any mount in built.mounts { mount.connection == joint }
    }
}

pub spec fn crosses(design: Assembly, leg: Leg) -> Bool {
  design.connections.get(leg.edge) is some(crossed)
    and ((crossed.first == leg.start and crossed.second == leg.end)
      or (crossed.first == leg.end and crossed.second == leg.start))
}

// Whether the way around leads from one side of the connection to the other, and visits no part
// twice.
pub spec fn goes_around(design: Assembly, found: Loop) -> Bool {
  closing = design.connections.get(found.connection) else return false
  spanning.is_walk(found.way_around, closing.first, closing.second)
    and spanning.never_repeats(found.way_around)
    and every leg in found.way_around { leg.edge != found.connection }
}

// Whether it does that by connections of the assembly alone.
pub spec fn is_loop(design: Assembly, found: Loop) -> Bool {
  goes_around(design, found) and every leg in found.way_around { crosses(design, leg) }
}

// Each cut opens a real loop of links, which no other cut opens.
pub spec fn cuts_real_loops(design: Assembly, built: Robot) -> Bool {
  every cut in built.cuts {
    goes_around(design, cut) and every leg in cut.way_around {
      built.link_of.get(leg.start) == built.link_of.get(leg.end)
        or (crosses(design, leg) and any mount in built.mounts { mount.connection == leg.edge })
    }
  }
}

// Whether no connection leads into or out of the group of parts.
pub spec fn is_closed(design: Assembly, group: [Size]) -> Bool {
  every connection in design.connections {
    group.has(connection.first) == group.has(connection.second)
  }
}

// Whether a chain of connections joins the part to the base, so that no closed group separates
// them.
pub spec fn is_attached(design: Assembly, part: Int) -> Bool {
  every group: List<Size> {
    if is_closed(design, group) { group.has(part) == group.has(design.base) }
  }
}

pub spec fn is_one_piece(design: Assembly) -> Bool {
  every part in 0..design.parts.size { is_attached(design, part) }
}

// Whether some parts aren't attached, and the list has each of them once, and nothing else.
pub spec fn lists_loose_parts(design: Assembly, loose: [Size]) -> Bool {
  not loose.is_empty()
    and (every part in loose { part < design.parts.size })
    and every part in 0..design.parts.size {
      loose.count_of(part) == if is_attached(design, part) { 0 } else { 1 }
    }
}

// Whether this is a real loop through a powered joint, with no unpowered joint on it.
pub spec fn has_no_choice(design: Assembly, found: Loop) -> Bool {
  is_loop(design, found)
    and has_motor(design.connections[found.connection])
    and every leg in found.way_around {
      design.connections[leg.edge].joint is none or has_motor(design.connections[leg.edge])
    }
}

pub spec fn passes_through(found: Loop, connection: Size) -> Bool {
  found.connection == connection or any leg in found.way_around { leg.edge == connection }
}

// Whether the listed loops have no choice, and every loop that has none passes through a powered
// joint that's listed. So the list is empty just when there is no such loop.
pub spec fn lists_unsupported(design: Assembly, listed: [Loop]) -> Bool {
  (every each in listed { has_no_choice(design, each) }) and every found: Loop {
    if has_no_choice(design, found) {
      any each in listed { passes_through(found, each.connection) }
    }
  }
}

// All the rules about a robot that the URDF and the report rely on.
pub spec fn is_faithful(design: Assembly, built: Robot) -> Bool {
  has_each_part_once(design, built)
    and keeps_mass(design, built)
    and is_tree(design, built)
    and keeps_motors(design, built)
    and accounts_for_every_joint(design, built)
    and cuts_real_loops(design, built)
}

// The base link is named for the base part, and any other for its heaviest part, the first on a
// tie. Just one name fits, so the URDF and the report agree on it.
pub spec fn is_link_name(design: Assembly, built: Robot, link: Int, name: [u8]) -> Bool {
  if link == 0 { return name == design.parts[design.base].name.bytes }
  built.link_of.size == design.parts.size and any number, part in design.parts {
    built.link_of[number] == link
      and part.name.bytes == name
      and every other, rival in design.parts {
        if built.link_of[other] == link {
          rival.mass < part.mass or (rival.mass == part.mass and other >= number)
        }
      }
  }
}

pub spec fn is_true_reason(design: Assembly, refusal: robot.Refusal) -> Bool {
  match refusal {
    :unattached(parts) => lists_loose_parts(design, parts)
    :unsupported(loops) => not loops.is_empty() and lists_unsupported(design, loops)
  }
}
