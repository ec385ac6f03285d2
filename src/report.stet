// Tells the reader what became of each part and joint, and what the simulator won't know.
import unicode
import ./assembly { Assembly, Limits, Milligrams, Motion }
import ./balance
import ./bodies
import ./conversion { Conversion }
import ./frames { Frame }
import ./mobility
import ./numbers { decimal, triple }
import ./report_rules { lists_links, read_rows }
import ./robot { Loop, Robot }
import ./rules
import ./soundness
import ./stops

// What the report says, before it's laid out.
pub data Contents {
  summary: Text,
  rows: List<List<Text>>,  // The table of links, without its header.
  cuts: List<Text>,
  closed: List<Text>,
  locked: List<Text>,
  warnings: List<Text>,
}

fn section(title: Str, paragraphs: [Text]) -> Text {
  claim result.bytes == report_rules.titled(title, paragraphs)

  if paragraphs.is_empty() { "" } else { "\n{title}\n{paragraphs.join("")}" }
}

fn milligrams(mass: Milligrams) -> Text { "{mass.with_commas()} mg" }

fn summary(design: Assembly, built: Robot) -> Text {
  proved require rules.keeps_mass(design, built)
  claim result.bytes.contains(report_rules.mass_line(design))

  counts = [
    design.parts.size.with_noun("part", "parts"),
    built.links.size.with_noun("link", "links"),
    "{built.mounts.size.with_noun("joint", "joints")} kept",
    "{built.cuts.size} cut",
    "{built.locked.size} locked",
  ]
  in_parts = milligrams(design.parts.sum(part => part.mass))
  in_links = milligrams(built.links.sum(link => link.mass))
  freedoms = mobility.degrees_of_freedom(design, built)
  "{design.name}: {counts.join(", ")}\n"
    + "Mass: {in_parts} in the parts, {in_links} in the links\n"
    + "Degrees of freedom: {freedoms} in the assembly as drawn, {built.mounts.size} in the tree\n"
}

// Has a row for each part. A link's own columns are filled in on its first row.
fn link_rows(design: Assembly, built: Robot, link_frames: [Frame]) -> List<List<Text>> {
  proved require rules.has_each_part_once(design, built) and rules.is_tree(design, built)
  proved require link_frames.size == built.links.size
  proved require every number, frame in link_frames {
    rules.is_link_name(design, built, number, frame.name)
  }

  claim lists_links(read_rows(result), design, built, built.links.size)

  var rows = List<List<Text>>()
  for number, link in built.links {
    invariant lists_links(read_rows(rows), design, built, number)

    spec earlier = read_rows(rows)
    var cells: List<Text> = [link_frames[number].name, "-", "-", milligrams(link.mass)]
    if number > 0 {
      mount = built.mounts[number - 1]
      cells[1] = link_frames[mount.parent].name
      cells[2] = design.connections[mount.connection].name
    }

    spec head = report_rules.Listed {
      name: cells[0].bytes,
      parent: cells[1].bytes,
      joint: cells[2].bytes,
      mass: cells[3].bytes,
      parts: [],
    }

    for done, part in link.parts {
      invariant if done == 0 {
        read_rows(rows) == earlier
          and cells[0].bytes == head.name
          and cells[1].bytes == head.parent
          and cells[2].bytes == head.joint
          and cells[3].bytes == head.mass
      } else {
        cells[3] == ""
          and read_rows(rows)
            == earlier + [
              report_rules.Listed {
                ..head,
                parts: link.parts[..done].map(each => report_rules.part_name(design, each)),
              },
            ]
      }

      rows.push(cells + [design.parts[part].name])
      cells = ["", "", "", ""]
    }
  }

  rows
}

fn heading(design: Assembly, index: Size) -> Text {
  claim result.bytes == report_rules.heading(design, index)

  connection = design.connections[index]
  motion = frames.joint_at(design, index).motion
  (first, second) = (design.parts[connection.first].name, design.parts[connection.second].name)
  "  {connection.name}: a {motion.name} between the parts {first} and {second}\n"
}

table describe_loss(motion: Motion, count: Int) -> Text {
  _       | 0 => "none, as the rest of the loop allows just the same motion"
  :hinge  | _ => "{count}, which kept these points together and these axes in line"
  :slider | _ => "{count}, which kept these points on the axis and the links from turning"
}

fn describe_limits(motion: Motion, limits: Limits) -> Text {
  unit = match motion {
    :hinge => "rad"
    :slider => "m"
  }

  "{decimal(limits.lower)} to {decimal(limits.upper)} {unit}"
}

// Says what became of the cut's limits, if it has any.
fn limits_line(design: Assembly, built: Robot, cut: Loop) -> Text {
  claim result.bytes.starts_with(report_rules.fate_of_limits(design, built, cut))

  joint = frames.joint_at(design, cut.connection)
  limits = joint.limits else return ""
  passed = stops.passed_by(design, built, cut)
    else return "    Limits lost: {describe_limits(joint.motion, limits)}\n"
  kept = design.connections[passed.kept].name
  "    Limits passed to {kept}: {describe_limits(joint.motion, passed.limits)}\n"
}

fn describe_cut(design: Assembly, built: Robot, link_frames: [Frame], cut: Loop) -> Text {
  proved require rules.is_faithful(design, built) and built.cuts.has(cut)
  claim report_rules.tells_cut(result, design, built, cut)

  proof robot.rest_of_loop_is_real(design, built, cut)
  connection = design.connections[cut.connection]
  joint = frames.joint_at(design, cut.connection)
  others = built.joints_around(cut).map(index => design.connections[index].name)
  lost = mobility.constraints_lost(design, built, cut)

  var text = heading(design, cut.connection)
  text += "    Rest of its loop: {others.join(", ")}\n"
  text += "    Constraints lost: {describe_loss(joint.motion, lost)}\n"
  for part in [connection.first, connection.second] {
    frame = link_frames[built.link_of[part]]
    text += "    Point in link {frame.name}: {triple(frame.local(joint.point))} m\n"
  }

  text += "    Axis in both links: {triple(joint.axis)}\n"
  last_line = limits_line(design, built, cut)
  proof contains_start_of_tail(text, last_line, report_rules.fate_of_limits(design, built, cut))
  text + last_line
}

proof fn contains_start_of_tail(head: [u8], tail: [u8], start: [u8]) {
  require tail.starts_with(start)
  claim (head + tail).contains(start)
}

// Has a line for each cut that the MJCF closes again.
fn closed_lines(design: Assembly, built: Robot, link_frames: [Frame]) -> List<Text> {
  proved require rules.has_good_names(design) and rules.is_faithful(design, built)

  bodies.of_robot(design, built)[built.links.size..].map(body => {
    mount = body.mount else panic("a copy hangs from its cut joint")
    (joint, link) = (design.connections[mount.connection].name, link_frames[body.link].name)
    "  {joint}: on {body.name}, with {milligrams(body.mass)} of link {link}\n"
  })
}

table describe_flaw(flaw: soundness.Flaw) -> Str {
  :no_inertia_about_an_axis => "no inertia about some axis. Give its parts inertia_kg_mm2."
  :excess_moment            => "an inertia that no real body has. Give its parts' inertia_kg_mm2 to more places."
}

fn mass_warnings(design: Assembly, built: Robot, link_frames: [Frame]) -> List<Text> {
  var lines = List<Text>()
  for number, link in built.links {
    name = link_frames[number].name
    combined = balance.combine(link.parts.map(part => design.parts[part])) else {
      lines.push("  Link {name} has no mass, so a simulator may drop it.\n")
      continue
    }

    flaw = soundness.flaw_of_link(combined.inertia) else continue
    lines.push("  Link {name} has {describe_flaw(flaw)}\n")
  }

  lines
}

fn jam_warning(design: Assembly, index: Size) -> Text {
  "  Powered joint {design.connections[index].name} can move in the tree, but the assembly jams it.\n"
}

fn uncut_warning(design: Assembly, index: Size) -> Text {
  claim result.bytes == report_rules.uncut_line(design, index)

  "  Joint {design.connections[index].name} is not cut, though --cut names it.\n"
}

fn travel_warning(design: Assembly, index: Size) -> Text {
  "  Joint {design.connections[index].name} has no travel, as its stops meet.\n"
}

fn contents_of(design: Assembly, converted: Conversion, has_mjcf: Bool) -> Contents {
  proved require rules.has_good_names(design) and rules.is_faithful(design, converted.built)
  claim report_rules.tells(result, design, converted.built)
  claim report_rules.warns_of_uncut(result, design, converted.uncut)

  built = converted.built
  link_frames = frames.of_links(design, built)
  jams = converted.jammed.map(index => jam_warning(design, index))
  stopped = stops.without_travel(design, built).map(index => travel_warning(design, index))
  others = jams + stopped + mass_warnings(design, built, link_frames)
  Contents {
    summary: summary(design, built),
    rows: link_rows(design, built, link_frames),
    cuts: built.cuts.map(cut => describe_cut(design, built, link_frames, cut)),
    closed: if has_mjcf { closed_lines(design, built, link_frames) } else { [] },
    locked: built.locked.map(index => heading(design, index)),
    warnings: others + converted.uncut.map(index => uncut_warning(design, index)),
  }
}

pub fn of_conversion(design: Assembly, converted: Conversion, has_mjcf: Bool = false) -> Text {
  proved require rules.has_good_names(design) and rules.is_faithful(design, converted.built)
  claim any contents_of(_, _, _) returned contents {
    report_rules.tells(contents, design, converted.built)
      and report_rules.warns_of_uncut(contents, design, converted.uncut)
      and any unicode.format_table(rows, _) returned table_text {
        rows.size > 0
          and rows[1..] == contents.rows
          and report_rules.lays_out(result, contents, table_text)
      }
  }

  contents = contents_of(design, converted, has_mjcf)
  header: List<List<Text>> = [["Link", "Parent", "Joint", "Mass", "Parts"]]
  table_text = unicode.format_table(header + contents.rows, [:left, :left, :left, :right])
  "{contents.summary}\n{table_text}"
    + section("Cut joints", contents.cuts)
    + section("Closed again in the MJCF", contents.closed)
    + section(
      "Locked joints, whose parts can't move against each other and are fused",
      contents.locked,
    )
    + section("Warnings", contents.warnings)
}

fn describe_unsupported(design: Assembly, found: Loop) -> Text {
  proved require rules.has_no_choice(design, found)
  claim result.bytes == report_rules.traced(design, found)

  var text = heading(design, found.connection)
  for leg in found.way_around {
    connection = design.connections[leg.edge]
    kind = if connection.is_fixed() { "fixed" } else { "powered" }
    (start, end) = (design.parts[leg.start].name, design.parts[leg.end].name)
    text += "    {start} to {end} by {connection.name} ({kind})\n"
  }

  text
}

pub fn of_refusal(design: Assembly, refusal: robot.Refusal) -> Text {
  proved require rules.is_true_reason(design, refusal)
  claim report_rules.tells_refusal(result, design, refusal)

  reasons = match refusal {
    :unattached(parts) => section(
      "Parts that aren't connected to the base, {design.parts[design.base].name}",
      parts.map(part => "  {design.parts[part].name}\n"),
    )
    :unsupported(loops) => section(
      "Unsupported loops: each of these powered joints closes one with no unpowered joint to cut",
      loops.map(found => describe_unsupported(design, found)),
    )
  }

  "{design.name}: can't be made into a tree\n{reasons}"
}
