// What the report has to say. None of this is ever run.
import ./assembly { Assembly }
import ./report { Contents }
import ./robot { Loop, Robot }
import ./rules
import ./spanning { Leg }
import ./stops_rules

pub spec fn part_name(design: Assembly, part: Int) -> [u8] {
  design.parts.get(part)?.name.bytes else []
}

spec fn connection_name(design: Assembly, index: Int) -> [u8] {
  design.connections.get(index)?.name.bytes else []
}

pub spec fn in_milligrams(mass: Int) -> [u8] { decimal_with_commas(mass) + " mg" }

// The line gives the same total twice, and it's that of the assembly's parts.
pub spec fn mass_line(design: Assembly) -> [u8] {
  total = in_milligrams(design.parts.sum(part => part.mass))
  "Mass: ".bytes + total + " in the parts, " + total + " in the links\n"
}

// A link as the table shows it.
pub spec data Listed {
  name: List<u8>,
  parent: List<u8>,
  joint: List<u8>,
  mass: List<u8>,
  parts: List<List<u8>>,
}

// Reads the rows below the header. One with a mass starts a link, and each gives the link a part.
pub spec fn read_rows(rows: [List<Text>]) -> List<Listed> {
  some([name, parent, joint, mass, part]) = rows.last() else return []
  earlier = read_rows(rows[..rows.size - 1])
  if mass != "" {
    return earlier + [
      Listed {
        name: name.bytes,
        parent: parent.bytes,
        joint: joint.bytes,
        mass: mass.bytes,
        parts: [part.bytes],
      },
    ]
  }

  link = earlier.last() else return []
  earlier[..earlier.size - 1] + [Listed { ..link, parts: link.parts + [part.bytes] }]
}

// Whether it shows the link's own name, parent, joint and mass.
pub spec fn heads_link(listed: Listed, design: Assembly, built: Robot, number: Int) -> Bool {
  link = built.links.get(number) else return false
  rules.is_link_name(design, built, number, listed.name)
    and listed.mass == in_milligrams(link.mass)
    and if built.mounts.get(number - 1) is some(mount) {
      rules.is_link_name(design, built, mount.parent, listed.parent)
        and listed.joint == connection_name(design, mount.connection)
    } else {
      listed.parent == "-" and listed.joint == "-"
    }
}

pub spec fn names_parts(listed: Listed, design: Assembly, parts: [Size]) -> Bool {
  listed.parts.size == parts.size
    and every k, part in parts { listed.parts[k] == part_name(design, part) }
}

// Whether the table has just the first `count` links, each with just its own parts.
pub spec fn lists_links(found: [Listed], design: Assembly, built: Robot, count: Int) -> Bool {
  found.size == count and every number, listed in found {
    heads_link(listed, design, built, number)
      and names_parts(listed, design, built.links[number].parts)
  }
}

pub spec fn heading(design: Assembly, index: Size) -> [u8] {
  connection = design.connections.get(index) else return []
  joint = connection.joint else return []
  motion = if joint.motion == :hinge { "hinge" } else { "slider" }
  "  ".bytes
    + connection.name
    + ": a "
    + motion
    + " between the parts "
    + part_name(design, connection.first)
    + " and "
    + part_name(design, connection.second)
    + "\n"
}

// Whether the paragraph names the joint, which has no motor, and then the real rest of its loop,
// and says what became of its limits.
pub spec fn tells_cut(paragraph: [u8], design: Assembly, built: Robot, cut: Loop) -> Bool {
  connection = design.connections.get(cut.connection) else return false
  joints = robot.crossings(built.link_of, cut.way_around)
  names = joints.map(index => connection_name(design, index)).join(", ")
  not rules.has_motor(connection)
    and rules.is_rest_of_loop(design, built, cut.connection, joints)
    and paragraph.starts_with(
      heading(design, cut.connection) + "    Rest of its loop: " + names + "\n"
    )
    and paragraph.contains(fate_of_limits(design, built, cut))
}

// How the line about the cut's limits starts, if it has any.
pub spec fn fate_of_limits(design: Assembly, built: Robot, cut: Loop) -> [u8] {
  if stops_rules.own_limits(design, cut.connection) is none { return [] }
  kept = stops_rules.receiver(design, built, cut) else return "    Limits lost: "
  "    Limits passed to ".bytes + connection_name(design, kept) + ": "
}

pub spec fn tells(contents: Contents, design: Assembly, built: Robot) -> Bool {
  contents.summary.bytes.contains(mass_line(design))
    and lists_links(read_rows(contents.rows), design, built, built.links.size)
    and contents.cuts.size == built.cuts.size
    and (every k, cut in built.cuts { tells_cut(contents.cuts[k], design, built, cut) })
    and contents.locked.size == built.locked.size
    and every k, index in built.locked { contents.locked[k].bytes == heading(design, index) }
}

pub spec fn uncut_line(design: Assembly, index: Size) -> [u8] {
  "  Joint ".bytes + connection_name(design, index) + " is not cut, though --cut names it.\n"
}

// Whether the last warnings are one for each of these joints, in order.
pub spec fn warns_of_uncut(contents: Contents, design: Assembly, uncut: [Size]) -> Bool {
  first = contents.warnings.size - uncut.size
  first >= 0 and every k, index in uncut {
    contents.warnings[first + k].bytes == uncut_line(design, index)
  }
}

pub spec fn titled(title: [u8], paragraphs: [[u8]]) -> [u8] {
  if paragraphs.is_empty() { [] } else { "\n".bytes + title + "\n" + paragraphs.join("") }
}

// Whether the text is the contents and nothing else, with `table_text` for the rows.
pub spec fn lays_out(text: [u8], contents: Contents, table_text: [u8]) -> Bool {
  text
    == contents.summary.bytes
      + "\n"
      + table_text
      + titled("Cut joints", contents.cuts)
      + titled("Closed again in the MJCF", contents.closed)
      + titled(
        "Locked joints, whose parts can't move against each other and are fused",
        contents.locked,
      )
      + titled("Warnings", contents.warnings)
}

pub spec fn step_line(design: Assembly, leg: Leg) -> [u8] {
  connection = design.connections.get(leg.edge) else return []
  kind = if rules.has_motor(connection) { "powered" } else { "fixed" }
  "    ".bytes
    + part_name(design, leg.start)
    + " to "
    + part_name(design, leg.end)
    + " by "
    + connection.name
    + " ("
    + kind
    + ")\n"
}

pub spec fn traced(design: Assembly, found: Loop) -> [u8] {
  heading(design, found.connection) + found.way_around.flat_map(leg => step_line(design, leg))
}

// Whether the report gives just this reason, with each of its parts or loops.
pub spec fn tells_refusal(text: [u8], design: Assembly, refusal: robot.Refusal) -> Bool {
  text
    == design.name.bytes + ": can't be made into a tree\n" + match refusal {
      :unattached(parts) => titled(
        "Parts that aren't connected to the base, ".bytes + part_name(design, design.base),
        parts.map(part => "  ".bytes + part_name(design, part) + "\n"),
      )
      :unsupported(loops) => titled(
        "Unsupported loops: each of these powered joints closes one with no unpowered joint to cut",
        loops.map(found => traced(design, found)),
      )
    }
}
