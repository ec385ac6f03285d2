// Writes the robot in URDF, the Unified Robot Description Format.
part proofs/urdf

import ./assembly { Assembly, Joint, Limits, Matrix, Milligrams, Motor, Part }
import ./balance
import ./frames { Frame }
import ./inertias { Figures }
import ./numbers { decimal, kilograms, triple }
import ./robot { Link, Robot }
import ./rules
import ./stops
import ./urdf_rules { read_lines }
import ./xml { escaped }

// URDF needs an effort and a speed wherever there are limits. Some simulators take a speed of 0 to
// mean that the joint can't move, so a free joint gets one that it will never reach.
const no_motor = Motor { effort: 0.0, speed: 1000.0 }

// The proof reads the text back by lines, so each is checked as it's written.
type Line = Text where not it.bytes.has('\n')

// Adds a line that says nothing about which links there are, what they weigh or how they're joined.
fn add_detail(edit lines: List<Line>, take line: Line) {
  proved require urdf_rules.is_detail(line)
  claim read_lines(lines) == read_lines(old lines)

  lines.push(line)
}

fn open_link(edit lines: List<Line>, name: Str) {
  proved require not name.bytes.has(0)
  claim read_lines(lines) == read_lines(old lines).with_link(name, 0)

  value = escaped(name)
  proof value_reads_back(`  <link name="`, value, ">")
  lines.push("  <link name=\"{value}\">")
}

fn add_mass(edit lines: List<Line>, mass: Milligrams) {
  claim if read_lines(old lines).with_mass(mass) is some(expected) { read_lines(lines) == expected }

  value = kilograms(mass)
  proof value_reads_back(`      <mass value="`, value, "/>")
  lines.push("      <mass value=\"{value}\"/>")
}

fn open_joint(edit lines: List<Line>, name: Str, kind: Str, parent: Str, child: Str) {
  proved require not name.bytes.has(0) and not parent.bytes.has(0) and not child.bytes.has(0)
  claim read_lines(lines) == read_lines(old lines).with_joint(name, parent, child)

  (name_value, parent_value, child_value) = (escaped(name), escaped(parent), escaped(child))
  proof value_reads_back(`  <joint name="`, name_value, " type=\"" + kind.bytes + "\">")
  proof value_reads_back(`    <parent link="`, parent_value, "/>")
  proof value_reads_back(`    <child link="`, child_value, "/>")
  lines.push("  <joint name=\"{name_value}\" type=\"{kind}\">")
  prove read_lines(lines) == read_lines(old lines).with_joint(name, "", "")
  lines.push("    <parent link=\"{parent_value}\"/>")
  prove read_lines(lines) == read_lines(old lines).with_joint(name, parent, "")
  lines.push("    <child link=\"{child_value}\"/>")
}

fn inertia_element(inertia: Matrix) -> Text {
  claim result.starts_with("<inertia")

  Figures { xx, yy, zz, xy, xz, yz } = inertias.figures(inertia)
  "<inertia ixx=\"{xx}\" ixy=\"{xy}\" ixz=\"{xz}\" iyy=\"{yy}\" iyz=\"{yz}\" izz=\"{zz}\"/>"
}

fn add_mesh(edit lines: List<Line>, part: Part, frame: Frame) {
  claim read_lines(lines) == read_lines(old lines)

  mesh = part.mesh else return
  for tag in ["visual", "collision"] {
    add_detail(edit lines, "    <{tag} name=\"{escaped(part.name)}\">")
    add_detail(
      edit lines,
      "      <origin xyz=\"{triple(frame.local(part.position))}\" rpy=\"{triple(part.rotation)}\"/>",
    )
    add_detail(
      edit lines,
      "      <geometry><mesh filename=\"{escaped(mesh)}\" scale=\"0.001 0.001 0.001\"/></geometry>",
    )
    add_detail(edit lines, "    </{tag}>")
  }
}

fn add_link(edit lines: List<Line>, design: Assembly, link: Link, frame: Frame) {
  proved require not frame.name.bytes.has(0)
  proved require link.mass == link.parts.sum(part => design.parts.get(part)?.mass else 0)
  claim read_lines(lines) == read_lines(old lines).with_link(frame.name, link.mass)

  parts = link.parts.map(part => design.parts[part])
  open_link(edit lines, frame.name)
  if balance.combine(parts) is some(combined) {
    add_detail(edit lines, "    <inertial>")
    add_detail(
      edit lines,
      "      <origin xyz=\"{triple(frame.local(combined.center))}\" rpy=\"0 0 0\"/>",
    )
    add_mass(edit lines, link.mass)
    add_detail(edit lines, "      {inertia_element(combined.inertia)}")
    add_detail(edit lines, "    </inertial>")
  }

  for part in parts { add_mesh(edit lines, part, frame) }
  add_detail(edit lines, "  </link>")
}

fn joint_type(joint: Joint) -> Str {
  match joint.motion {
    :hinge => if joint.limits is none { "continuous" } else { "revolute" }
    :slider => "prismatic"
  }
}

fn limit_element(joint: Joint) -> Text? {
  claim if result is some(element) { element.starts_with("<limit") }

  if joint.limits is none and joint.motor is none { return none }
  motor = joint.motor else no_motor
  travel =
    joint.limits.map(ends => " lower=\"{decimal(ends.lower)}\" upper=\"{decimal(ends.upper)}\"")
  "<limit{travel else ""} effort=\"{decimal(motor.effort)}\" velocity=\"{decimal(motor.speed)}\"/>"
}

fn add_joint(
  edit lines: List<Line>,
  design: Assembly,
  built: Robot,
  link_frames: [Frame],
  child: Size,
  limits: Limits?,
) {
  proved require rules.has_good_names(design) and rules.is_tree(design, built)
  proved require link_frames.size == built.links.size and 0 < child < built.links.size
  proved require every frame in link_frames { not frame.name.bytes.has(0) }
  claim read_lines(lines) == read_lines(old lines).with_joint(
    design.connections[built.mounts[child - 1].connection].name,
    link_frames[built.mounts[child - 1].parent].name,
    link_frames[child].name,
  )

  mount = built.mounts[child - 1]
  connection = design.connections[mount.connection]
  joint = Joint { ..frames.joint_at(design, mount.connection), limits }
  parent = link_frames[mount.parent]
  axis = frames.axis_moving(design, built, mount.connection, child)
  open_joint(edit lines, connection.name, joint_type(joint), parent.name, link_frames[child].name)
  add_detail(edit lines, "    <origin xyz=\"{triple(parent.local(joint.point))}\" rpy=\"0 0 0\"/>")
  add_detail(edit lines, "    <axis xyz=\"{triple(axis)}\"/>")
  if limit_element(joint) is some(limit) { add_detail(edit lines, "    {limit}") }
  add_detail(edit lines, "  </joint>")
}

pub fn write(design: Assembly, built: Robot) -> Text {
  proved require rules.has_good_names(design) and rules.is_faithful(design, built)
  claim urdf_rules.describes(urdf_rules.read(result), design, built)
  claim urdf_rules.keeps_the_spec(urdf_rules.read(result), design) by {
    describing_keeps_the_spec(urdf_rules.read(result), design, built)
  }

  link_frames = frames.of_links(design, built)
  limits = stops.of_connections(design, built)
  var lines = List<Line>()
  add_detail(edit lines, `<?xml version="1.0" encoding="UTF-8"?>`)
  add_detail(edit lines, "<robot name=\"{escaped(design.name)}\">")
  for number, link in built.links {
    // The text so far has just the earlier links, and no joints yet.
    invariant has_written(read_lines(lines), design, built, link_frames, number, 0)

    add_link(edit lines, design, link, link_frames[number])
  }

  for child in 1..built.links.size {
    invariant has_written(
      read_lines(lines),
      design,
      built,
      link_frames,
      built.links.size,
      child - 1,
    )

    add_joint(
      edit lines,
      design,
      built,
      link_frames,
      child,
      limits[built.mounts[child - 1].connection],
    )
  }

  add_detail(edit lines, "</robot>")
  add_detail(edit lines, "")
  proof lines_read_back(lines)
  lines.join("\n")
}
