// Writes the robot in URDF, the Unified Robot Description Format.
import codec
import ./assembly { Assembly, Joint, Matrix, Motor, Part }
import ./balance
import ./frames { Frame }
import ./numbers { decimal, kilograms, triple }
import ./robot { Link, Robot }

const special_in_xml = ascii_set("&<>\"")

// URDF needs an effort and a speed wherever there are limits. Some simulators take a speed of 0 to
// mean that the joint can't move, so a free joint gets one that it will never reach.
const no_motor = Motor { effort: 0.0, speed: 1000.0 }

fn escaped(text: Str) -> Text { codec.escape_markup(text, special_in_xml) }

fn inertia_element(inertia: Matrix) -> Text {
  // A screw's inertia is far below a billionth of a kg m², so a small one gets more places.
  largest = max(inertia.x.x, max(inertia.y.y, inertia.z.z))
  places = if largest < 1e-6 { 18 } else { 12 }
  entries = [
    ("ixx", inertia.x.x),
    ("ixy", inertia.y.x),
    ("ixz", inertia.z.x),
    ("iyy", inertia.y.y),
    ("iyz", inertia.z.y),
    ("izz", inertia.z.z),
  ]
  attributes = entries.map(((name, value)) => "{name}=\"{decimal(value, places)}\"")
  "<inertia {attributes.join(" ")}/>"
}

fn add_mesh(edit lines: List<Text>, part: Part, frame: Frame) {
  mesh = part.mesh else return
  for tag in ["visual", "collision"] {
    lines.push("    <{tag} name=\"{escaped(part.name)}\">")
    lines.push(
      "      <origin xyz=\"{triple(frame.local(part.position))}\" rpy=\"{triple(part.rotation)}\"/>"
    )
    lines.push(
      "      <geometry><mesh filename=\"{escaped(mesh)}\" scale=\"0.001 0.001 0.001\"/></geometry>"
    )
    lines.push("    </{tag}>")
  }
}

fn add_link(edit lines: List<Text>, design: Assembly, link: Link, frame: Frame) {
  parts = link.parts.map(part => design.parts[part])
  lines.push("  <link name=\"{escaped(frame.name)}\">")
  if balance.combine(parts) is some(combined) {
    lines.push("    <inertial>")
    lines.push("      <origin xyz=\"{triple(frame.local(combined.center))}\" rpy=\"0 0 0\"/>")
    lines.push("      <mass value=\"{kilograms(link.mass)}\"/>")
    lines.push("      {inertia_element(combined.inertia)}")
    lines.push("    </inertial>")
  }

  for part in parts { add_mesh(edit lines, part, frame) }
  lines.push("  </link>")
}

fn joint_type(joint: Joint) -> Str {
  match joint.motion {
    :hinge => if joint.limits is none { "continuous" } else { "revolute" }
    :slider => "prismatic"
  }
}

fn limit_element(joint: Joint) -> Text? {
  if joint.limits is none and joint.motor is none { return none }
  motor = joint.motor else no_motor
  travel =
    joint.limits.map(ends => " lower=\"{decimal(ends.lower)}\" upper=\"{decimal(ends.upper)}\"")
  "<limit{travel else ""} effort=\"{decimal(motor.effort)}\" velocity=\"{decimal(motor.speed)}\"/>"
}

fn add_joint(
  edit lines: List<Text>,
  design: Assembly,
  built: Robot,
  link_frames: [Frame],
  child: Size,
) {
  mount = built.mounts[child - 1]
  connection = design.connections[mount.connection]
  joint = frames.joint_at(design, mount.connection)
  parent = link_frames[mount.parent]

  // URDF moves the child. If that's the first part, the opposite axis keeps the joint's sign and
  // limits.
  axis = if built.link_of[connection.second] == child { joint.axis } else { joint.axis * -1.0 }
  lines.push("  <joint name=\"{escaped(connection.name)}\" type=\"{joint_type(joint)}\">")
  lines.push("    <parent link=\"{escaped(parent.name)}\"/>")
  lines.push("    <child link=\"{escaped(link_frames[child].name)}\"/>")
  lines.push("    <origin xyz=\"{triple(parent.local(joint.point))}\" rpy=\"0 0 0\"/>")
  lines.push("    <axis xyz=\"{triple(axis)}\"/>")
  if limit_element(joint) is some(limit) { lines.push("    {limit}") }
  lines.push("  </joint>")
}

pub fn write(design: Assembly, built: Robot) -> Text {
  link_frames = frames.of_links(design, built)
  var lines: List<Text> = [
    `<?xml version="1.0" encoding="UTF-8"?>`,
    "<robot name=\"{escaped(design.name)}\">",
  ]
  for number, link in built.links { add_link(edit lines, design, link, link_frames[number]) }
  for child in 1..built.links.size { add_joint(edit lines, design, built, link_frames, child) }
  lines.push("</robot>\n")
  lines.join("\n")
}
