// Takes generated assembly files through the whole conversion, and then reads the URDF and the
// report as their user would. Nothing here looks at the tree that they were written from.
import json
import ./assembly_file
import ./report
import ./samples { Stem, in_one_piece }
import ./urdf

const part_names: List<Text> = [
  "a&b",
  `<link name="x">`,
  "भुजा",
  "Cut joints",
  `1/4" nut`,
  "a&amp;b",
]

const part_count = 6

type PartNumber = Int where 0 <= it < part_count
type Mass = Int where 0 <= it <= 1 << 60
type Step = Int where -2 <= it <= 2
type Axis = Int where 0 <= it < 3
type Kind = fixed | hinge | slider

// Limits, in degrees or millimeters.
table Travel  | ends: (Int, Int) {
  forward     | (0, 90)
  backward    | (-120, 0)
  short       | (-90, 180)
  long        | (-50, 250)
  over_a_turn | (-400, 720)
}

// Points are on a grid of 100 mm, and axes are along x, y or z.
data DrawnPart { mass: Mass, position: [Step; 3] }

data DrawnConnection {
  ends: [PartNumber; 2],
  kind: Kind,
  point: [Step; 3],
  axis: Axis,
  is_reversed: Bool,
  travel: Travel,
  is_free: Bool,
  has_motor: Bool,
  is_named: Bool,
}

DrawnConnection is Stem {
  fn first_part(self) -> Size { @ends[0] }
  fn joining(self, first: Size, second: Size) -> DrawnConnection {
    DrawnConnection { ..self, ends: [first, second] }
  }
}

fn DrawnConnection.is_powered(self) -> Bool { @kind != :fixed and @has_motor }

// A slider always has limits.
fn DrawnConnection.limits(self) -> (Int, Int)? {
  if @kind == :hinge and @is_free { none } else { @travel.ends }
}

fn connection_name(index: Int) -> Text { "<c{index}>" }

fn millimeters(point: [Step; 3]) -> List<Int> { point.map(step => 100 * step) }

fn DrawnConnection.direction(self) -> List<Int> {
  List.filled_by(3, k => if k != @axis { 0 } else if @is_reversed { -1 } else { 1 })
}

fn DrawnConnection.entry(self, index: Int) -> Text {
  ends = @ends.map(end => json.encode(part_names[end])).join(", ")
  start = "\"name\": \"{connection_name(index)}\", \"type\": \"{@kind.name}\", \"parts\": [{ends}]"
  (unit, motor) = match @kind {
    :fixed => return "\{{start}}"
    :hinge => ("deg", `, "motor": {"torque_nm": 7, "speed_deg_s": 360}`)
    :slider => ("mm", `, "motor": {"force_n": 7, "speed_mm_s": 100}`)
  }

  line = "\"point_mm\": {millimeters(@point)}, \"axis\": {@direction()}"
  limits = @limits().map(span => ", \"limits_{unit}\": [{span.0}, {span.1}]") else ""
  "\{{start}, {line}{limits}{if @has_motor { motor } else { "" }}}"
}

fn assembly_text(base: PartNumber, parts: [DrawnPart], connections: [DrawnConnection]) -> Text {
  part_entries = List.filled_by(parts.size, k => {
    (name, position) = (json.encode(part_names[k]), millimeters(parts[k].position))
    "\{\"name\": {name}, \"mass_mg\": {parts[k].mass}, \"position_mm\": {position}}"
  })

  entries = List.filled_by(connections.size, index => connections[index].entry(index))
  "\{\"name\": \"drawn\", \"base\": {json.encode(part_names[base])}, "
    + "\"parts\": [{part_entries.join(", ")}], \"connections\": [{entries.join(", ")}]}"
}

fn between(text: Str, opening: Str, closing: Str) -> Text? {
  (try text.cut_text(opening).1).cut_text(closing).0
}

// The value of the first attribute that starts in this way.
fn attribute(element: Str, opening: Str) -> Text? {
  value = try between(element, "{opening}=\"", "\"")
  value.replace("&lt;", "<").replace("&gt;", ">").replace("&quot;", "\"").replace("&amp;", "&")
}

// Maps the name of each element with this tag to its text.
fn elements(description: Str, tag: Str) -> Map<Text, Text> {
  var found = Map<Text, Text>()
  for piece in description.split_text("<{tag} ").list()[1..] {
    name = attribute(piece, "name") else panic("a {tag} has no name")
    expect not found.has(name)
    found[name] = piece.cut_text("</{tag}>").0
  }

  found
}

// Reads numbers such as "0.1 0 -0.2", in thousandths.
fn thousandths(numbers: Text?) -> List<F64> {
  text = numbers else panic("the numbers are missing")
  text.words().map(word => ((word.to_float() else panic("not a number")) * 1000.0).round_to(5))
}

fn floats(numbers: [Int]) -> List<F64> { numbers.map(number => F64(number)) }

// The two texts, in pieces.
data Output {
  links: Map<Text, Text>,
  joints: Map<Text, Text>,
  sections: List<Text>,
  rows: Map<Text, List<Text>>,  // The first row of each link in the report's table.
  link_of: Map<Text, Text>,     // The link that the table lists each part under.
}

fn Output.new(description: Str, printed: Str) -> Output {
  sections: List<Text> = printed.trim().split_text("\n\n").map(section => "{section}\n")
  var rows = Map<Text, List<Text>>(), link_of = Map<Text, Text>(), link = ""
  for line in sections[1].lines()[1..] {
    cells: List<Text> =
      line.split_text("  ").filter(cell => cell != "").map(cell => "{cell.trim()}")
    if cells.size > 1 {
      link = cells[0]
      expect cells.size == 5 and not rows.has(link)
      rows[link] = cells
    }

    expect not link_of.has(cells[cells.size - 1])
    link_of[cells[cells.size - 1]] = link
  }

  (links, joints) = (elements(description, "link"), elements(description, "joint"))
  Output { links, joints, sections, rows, link_of }
}

fn Output.section(self, title: Str) -> Text {
  @sections.first_where(section => section.starts_with(title)) else ""
}

fn Output.link_with(self, part: PartNumber) -> Text {
  @link_of.get(part_names[part]) else panic("a part isn't in the table")
}

fn Output.joints_above(self, link: Str) -> List<Text> {
  @joints.values().filter(joint => attribute(joint, "<child link") == link)
}

// Converts a point in the link's frame to the assembly's, by following parents to the base.
fn Output.in_assembly(self, link: Str, point: Text?) -> List<F64> {
  var at: Text = link, sum = thousandths(point)
  for _ in 0..part_count {
    [joint] = @joints_above(at) else return sum
    for k, offset in thousandths(attribute(joint, "<origin xyz")) { sum[k] += offset }
    at = attribute(joint, "<parent link") else panic("a joint has no parent")
  }

  panic("parents go around in a circle")
}

fn Output.check_links(self, base: PartNumber, parts: [DrawnPart]) {
  expect @link_of.keys().sorted() == part_names.sorted()
  expect @links.keys().sorted() == @rows.keys().sorted() and @joints.size == @links.size - 1
  total = parts.sum(part => part.mass).with_commas()
  expect @sections[0].contains("\nMass: {total} mg in the parts, {total} mg in the links\n")
  for name, link in @links {
    expect @joints_above(name).size == if name == @link_with(base) { 0 } else { 1 }
    var mass = 0, moment = [0.0; 3]
    for number in 0..part_count {
      if @link_with(number) != name { continue }
      mass += parts[number].mass
      for k, offset in millimeters(parts[number].position) {
        moment[k] += F64(parts[number].mass) * F64(offset)
      }
    }

    expect @rows.get(name)?.get(3) == "{mass.with_commas()} mg"
    (whole, some(places)) =
      (attribute(link, "<mass value") else "0.000000").cut('.') else panic("a mass has no point")
    expect places.size == 6 and "{whole}{places}".to_int() == mass
    if mass == 0 { continue }
    for k, center in @in_assembly(name, attribute(link, "<origin xyz")) {
      expect (center - moment[k] / F64(mass)).abs() < 1e-4
    }
  }
}

// Whether two joints are between the same links, and allow the same motion.
fn Output.are_twins(self, a: DrawnConnection, b: DrawnConnection) -> Bool {
  a.ends.map(end => @link_with(end)).sorted() == b.ends.map(end => @link_with(end)).sorted()
    and a.kind == b.kind
    and a.axis == b.axis
    and (a.kind == :slider or [0, 1, 2].all(k => k == a.axis or a.point[k] == b.point[k]))
}

// The joint's travel when this link of its two moves by 1 along or about +x, +y or +z.
fn Output.travel_of(self, drawn: DrawnConnection, link: Str) -> Int {
  drawn.direction().sum() * if @link_with(drawn.ends[1]) == link { 1 } else { -1 }
}

// Moves the kept joint a step at a time each way, until one of these twins stops it. Returns
// the two ends in radians or meters, or nothing if it never stops.
fn Output.reach(self, kept: DrawnConnection, twins: [DrawnConnection]) -> List<F64> {
  link = @link_with(kept.ends[1])
  stops = twins.filter_map(twin => {
    (@travel_of(twin, link) * @travel_of(kept, link), try twin.limits())
  })

  if stops.is_empty() { return [] }
  [-1, 1].map(step => {
    var at = 0
    while stops.all(((rate, ends)) => ends.0 <= rate * (at + step) <= ends.1) { at += step }
    if kept.kind == :hinge { F64(at).to_radians().round_to(9) } else { F64(at) / 1000.0 }
  })
}

fn Output.check_kept(
  self,
  name: Str,
  drawn: DrawnConnection,
  joint: Str,
  connections: [DrawnConnection],
) {
  parent = attribute(joint, "<parent link") else panic("a joint has no parent")
  child = attribute(joint, "<child link") else panic("a joint has no child")
  ends = drawn.ends.map(end => @link_with(end))
  expect ends == [parent, child] or ends == [child, parent]
  expect @rows.get(child) is some(row) and row[1] == parent and row[2] == name
  expect @in_assembly(child, "0 0 0") == floats(millimeters(drawn.point))
  sign = if child == ends[1] { 1000 } else { -1000 }
  expect thousandths(attribute(joint, "<axis xyz")) == floats(drawn.direction().map(x => sign * x))

  reach = @reach(drawn, connections.filter(other => @are_twins(drawn, other)))
  (kind, speed) = if drawn.kind == :hinge {
    (if reach.is_empty() { "continuous" } else { "revolute" }, "6.283185307")
  } else {
    ("prismatic", "0.1")
  }

  expect attribute(joint, " type") == kind
  expect ["lower", "upper"].filter_map(end => attribute(joint, end)) == reach.map(end => "{end}")
  if reach.is_empty() and not drawn.has_motor {
    expect not joint.contains("<limit")
    return
  }

  expect attribute(joint, "effort") == if drawn.has_motor { "7" } else { "0" }
  expect attribute(joint, "velocity") == if drawn.has_motor { speed } else { "1000" }
}

fn Output.fate_of_limits(self, cut: DrawnConnection, connections: [DrawnConnection]) -> Text? {
  var fate = "lost", measured_by = cut
  for index, other in connections {
    if @joints.has(connection_name(index)) and @are_twins(cut, other) {
      fate = "passed to {connection_name(index)}"
      measured_by = other
    }
  }

  [lower, upper] = @reach(measured_by, [cut]) else return none
  "{fate}: {lower} to {upper} {if cut.kind == :hinge { "rad" } else { "m" }}"
}

fn Output.check_cut(self, drawn: DrawnConnection, paragraph: Str, connections: [DrawnConnection]) {
  ends = drawn.ends.map(end => @link_with(end))
  others = (between(paragraph, "Rest of its loop: ", "\n") else "").split_text(", ").list()
  var visited: List<Text> = [ends[0]]
  for name in others {
    joint = @joints.get(name) else panic("the rest of a loop isn't in the URDF")
    sides = ["<parent link", "<child link"].map(opening => attribute(joint, opening) else "")
    from = sides.find(visited[visited.size - 1]) else panic("the rest of a loop doesn't join up")
    expect not visited.has(sides[1 - from])
    visited.push(sides[1 - from])
  }

  expect visited.last() == ends[1]
  for link in ends {
    point = between(paragraph, "Point in link {link}: ", " m\n")
    expect @in_assembly(link, point) == floats(millimeters(drawn.point))
  }

  expect thousandths(between(paragraph, "Axis in both links: ", "\n"))
    == floats(drawn.direction().map(x => 1000 * x))
  expect paragraph.count("Limits") == if drawn.limits() is none { 0 } else { 1 }
  expect between(paragraph, "Limits ", "\n") == @fate_of_limits(drawn, connections)
}

fn Output.check_connection(
  self,
  name: Str,
  drawn: DrawnConnection,
  connections: [DrawnConnection],
) {
  (first, second) = (part_names[drawn.ends[0]], part_names[drawn.ends[1]])
  heading = "\n  {name}: a {drawn.kind.name} between the parts {first} and {second}\n"
  (cuts, locked) = (@section("Cut joints\n"), @section("Locked joints"))
  fates = (@joints.has(name), cuts.count(heading), locked.count(heading))
  is_inside = @link_with(drawn.ends[0]) == @link_with(drawn.ends[1])
  if drawn.kind == :fixed {
    expect is_inside and fates == (false, 0, 0)
  } else if @joints.get(name) is some(joint) {
    expect not is_inside and fates == (true, 0, 0)
    @check_kept(name, drawn, joint, connections)
  } else if is_inside {
    expect not drawn.has_motor and fates == (false, 0, 1)
  } else {
    expect not drawn.has_motor and fates == (false, 1, 0)
    @check_cut(drawn, (between(cuts, heading, "\n  <") else "") + "\n", connections)
  }
}

// Joints in line that have no travel together get one warning. It names the one that's kept, or
// else the first that has limits.
fn Output.check_travel_warnings(self, connections: [DrawnConnection]) {
  joints = List.filled_by(connections.size, index => index).filter(index => {
    ends = connections[index].ends
    @link_with(ends[0]) != @link_with(ends[1])
  })

  stopped = joints.filter(index => {
    twins = joints.filter(other => @are_twins(connections[index], connections[other]))
    kept = twins.first_where(twin => @joints.has(connection_name(twin)))
    first = twins.first_where(twin => connections[twin].limits() is not none)
    (kept else first) == index
      and @reach(connections[index], twins.map(twin => connections[twin])) == [0.0, 0.0]
  })

  expect @section("Warnings").lines().filter(line => line.contains("no travel")).join("\n")
    == stopped
      .map(index => "  Joint {connection_name(index)} has no travel, as its stops meet.")
      .join("\n")
}

fn checked_output(
  base: PartNumber,
  parts: [DrawnPart],
  connections: [DrawnConnection],
  named: Set<Size>,
) -> Output? {
  design = assembly_file.read(assembly_text(base, parts, connections))
  converted = convert(design, named) catch :unsupported(_) { return none }
  output = Output(urdf.write(design, converted.built), report.of_conversion(design, converted))
  output.check_links(base, parts)
  output.check_travel_warnings(connections)
  for index, drawn in connections {
    name = connection_name(index)
    output.check_connection(name, drawn, connections)
    times_cut = output.section("Cut joints\n").count("\n  {name}: ")
    expect output.section("Warnings").count("  Joint {name} is not cut, though --cut names it.\n")
      == if named.has(index) { 1 - times_cut } else { 0 }
  }

  output
}

// Converts the file twice: as it is, and with some of its joints named to be cut.
fn check_conversion(base: PartNumber, parts: [DrawnPart], connections: [DrawnConnection]) {
  var named = Set<Size>()
  for index, drawn in connections {
    if drawn.is_named and drawn.kind != :fixed { named.add(index) }
  }

  plain = checked_output(base, parts, connections, Set())
  expect checked_output(base, parts, connections, named)?.link_of == plain?.link_of
}

test "the URDF and the report keep the rules, and agree with the file and each other" (
  base: PartNumber,
  parts: [DrawnPart; 6],
  stems: [DrawnConnection; 5],
  extras: List<DrawnConnection>,
) {
  // robot.tests has the assemblies that are refused.
  closing = extras.filter(each => each.ends[0] != each.ends[1])
  check_conversion(base, parts, closing.first_items(4) + in_one_piece(stems))
}

// Puts each twin in line with one of the first `count` connections, and somewhere among them.
fn with_twins(
  take connections: List<DrawnConnection>,
  count: Size,
  twins: [DrawnConnection],
) -> List<DrawnConnection> {
  for twin in twins {
    DrawnConnection { ends, kind, point, axis, .. } = connections[twin.ends[0] % count]
    var beside = DrawnConnection { ..twin, ends, kind, axis, has_motor: false }
    if kind == :hinge {
      beside.point = point
      beside.point[axis] = twin.point[axis]
    }

    if twin.ends[1] % 2 == 1 { beside.ends.reverse() }
    connections.insert(twin.ends[1], beside)
  }

  connections
}

// The test above seldom draws two joints in line.
test "a joint goes just as far as all the bearings or rails beside it allow" (
  base: PartNumber,
  parts: [DrawnPart; 6],
  stems: [DrawnConnection; 5],
  twins: [DrawnConnection; 6],
) {
  check_conversion(base, parts, with_twins(in_one_piece(stems), stems.size, twins))
}

// In a ring, all of a joint's bearings may be cut.
test "stops that meet are warned of once, whichever of their bearings or rails are cut" (
  base: PartNumber,
  parts: [DrawnPart; 6],
  sides: [DrawnConnection; 6],
  twins: [DrawnConnection; 6],
) {
  // It's flat, so that it moves. Only the joints that get twins can be cut.
  var ring = List<DrawnConnection>()
  for k, side in sides {
    ends: [PartNumber; 2] = [k, (k + 1) % part_count]
    axis: Axis = if side.kind == :slider { k % 2 } else { 2 }
    ring.push(DrawnConnection { ..side, ends, axis, has_motor: k >= 2 })
  }

  check_conversion(base, parts, with_twins(ring, 2, twins))
}
