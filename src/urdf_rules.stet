// What the URDF's text has to say. It's read here a line at a time, by a reader that shares nothing
// with the writer, and that knows its links, masses and joints. None of this is ever run.
import ./assembly { Assembly }
import ./robot { Robot }
import ./rules

pub spec data LinkElement { name: List<u8>, milligrams: Int }
pub spec data JointElement { name: List<u8>, parent: List<u8>, child: List<u8> }

// It's garbled if a value can't be read, or if one is out of place or is given twice.
pub spec data Description { links: List<LinkElement>, joints: List<JointElement>, is_garbled: Bool }

pub spec fn Description.with_link(self, name: [u8], milligrams: Int) -> Description {
  Description { ..self, links: @links + [LinkElement { name, milligrams }] }
}

pub spec fn Description.with_mass(self, milligrams: Int) -> Description? {
  link = try @links.last()
  if link.milligrams != 0 { return none }
  Description { ..self, links: @links[..@links.size - 1] }.with_link(link.name, milligrams)
}

pub spec fn Description.with_joint(self, name: [u8], parent: [u8], child: [u8]) -> Description {
  Description { ..self, joints: @joints + [JointElement { name, parent, child }] }
}

// Reads kilograms with six places.
pub spec fn milligrams_in(value: [u8]) -> Int? {
  (whole, some(places)) = value.cut('.') else return none
  if places.size != 6 { return none }
  (try whole.parse_digits(10)) * 1_000_000 + (try places.parse_digits(10))
}

// If the line starts with `opening`, this is what follows, up to the next quote.
pub spec fn value_after(opening: [u8], line: [u8]) -> [u8]? {
  if line.starts_with(opening) { line[opening.size..].cut('"').0 } else { none }
}

// A mass belongs to the latest link, and a parent or a child to the latest joint.
pub spec fn Description.after(self, line: [u8]) -> Description? {
  if value_after(`  <link name="`, line) is some(name) {
    return @with_link(try name.html_decoded(), 0)
  }

  if value_after(`      <mass value="`, line) is some(mass) {
    return @with_mass(try milligrams_in(mass))
  }

  if value_after(`  <joint name="`, line) is some(name) {
    return @with_joint(try name.html_decoded(), "", "")
  }

  if value_after(`    <parent link="`, line) is some(name) {
    joint = try @joints.last()
    if not joint.parent.is_empty() { return none }
    earlier = Description { ..self, joints: @joints[..@joints.size - 1] }
    return earlier.with_joint(joint.name, try name.html_decoded(), joint.child)
  }

  if value_after(`    <child link="`, line) is some(name) {
    joint = try @joints.last()
    if not joint.child.is_empty() { return none }
    earlier = Description { ..self, joints: @joints[..@joints.size - 1] }
    return earlier.with_joint(joint.name, joint.parent, try name.html_decoded())
  }

  self
}

// Whether the reader passes over this line.
pub spec fn is_detail(line: [u8]) -> Bool {
  not line.starts_with(`  <link name="`)
    and not line.starts_with(`      <mass value="`)
    and not line.starts_with(`  <joint name="`)
    and not line.starts_with(`    <parent link="`)
    and not line.starts_with(`    <child link="`)
}

pub spec fn read_lines(lines: [[u8]]) -> Description {
  opaque
  line = lines.last() else return Description { links: [], joints: [], is_garbled: false }
  earlier = read_lines(lines[..lines.size - 1])
  earlier.after(line) else Description { ..earlier, is_garbled: true }
}

pub spec fn read(text: [u8]) -> Description { read_lines(text.parts('\n')) }

// Whether it has just the robot's links, with their masses, and just its kept joints.
pub spec fn describes(found: Description, design: Assembly, built: Robot) -> Bool {
  not found.is_garbled
    and found.links.size == built.links.size
    and found.joints.size == built.mounts.size
    and (every number, link in found.links {
      rules.is_link_name(design, built, number, link.name)
        and link.milligrams == built.links[number].mass
    })
    and every k, mount in built.mounts {
      design.connections.get(mount.connection)?.name.bytes == found.joints[k].name
        and found.links.get(mount.parent)?.name == found.joints[k].parent
        and found.links.get(k + 1)?.name == found.joints[k].child
    }
}

// The rest are the rules of SPEC.md as a simulator meets them, so they don't mention the robot.

pub spec fn keeps_mass(found: Description, design: Assembly) -> Bool {
  found.links.sum(link => link.milligrams) == design.parts.sum(part => part.mass)
}

// Links have distinct names, and the base's is first. Every other is the child of just one joint,
// and its parent comes before it.
pub spec fn is_tree(found: Description, design: Assembly) -> Bool {
  found.links.first()?.name == design.parts[design.base].name.bytes
    and found.joints.size == found.links.size - 1
    and every number, link in found.links {
      (every earlier in 0..number { found.links[earlier].name != link.name })
        and found.joints.count(joint => joint.child == link.name)
          == (if number == 0 { 0 } else { 1 })
        and every joint in found.joints {
          if joint.child == link.name {
            any earlier in 0..number { found.links[earlier].name == joint.parent }
          }
        }
    }
}

// Joints have distinct names, and every powered joint's is among them.
pub spec fn keeps_motors(found: Description, design: Assembly) -> Bool {
  (every k, joint in found.joints {
    every earlier in 0..k { found.joints[earlier].name != joint.name }
  })
    and every connection in design.connections {
      if rules.has_motor(connection) {
        any joint in found.joints { joint.name == connection.name.bytes }
      }
    }
}

pub spec fn keeps_the_spec(found: Description, design: Assembly) -> Bool {
  not found.is_garbled
    and keeps_mass(found, design)
    and is_tree(found, design)
    and keeps_motors(found, design)
}
