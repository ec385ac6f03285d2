// Reads an assembly from its JSON file, which is in millimeters and degrees, as CAD programs are.
// Everything that can be wrong with the file's contents is refused here.
import json { Json }
import scan
import vectors { vec3 }
import extra/space
import ./assembly {
  Assembly, Connection, Joint, Limits, Matrix, Milligrams, Motion, Motor, Part, Vector,
}
import ./rules
import ./soundness

pub data InvalidAssembly { message: Text }

// Beyond this an angle has no usable sine. It also keeps every product that we form finite.
type Number = F64 where -1e15 <= it <= 1e15, "must be from -1e15 to 1e15"
type Positive = F64 where 0.0 < it <= 1e15, "must be above 0 and at most 1e15"
type Triple = [Number; 3]
type Name = Text where is_name(it), "must be printable text that isn't blank"

type Travel = [Number; 2]
  where it[0] <= 0.0 <= it[1] and it[0] < it[1],
    "must be a lower and a higher limit, which include 0, where the joint is drawn"

data AssemblyEntry is Json {
  name: Name,
  base: Name,
  parts: List<PartEntry>,
  connections: List<ConnectionEntry> = [],
}

data PartEntry {
  name: Name,
  mass_mg: Milligrams,
  position_mm: Triple = [0.0, 0.0, 0.0],
  rotation_deg: Triple = [0.0, 0.0, 0.0],
  center_mm: Triple = [0.0, 0.0, 0.0],
  inertia_kg_mm2: InertiaEntry? = none,
  mesh: Name? = none,
}

data InertiaEntry {
  xx: Number,
  yy: Number,
  zz: Number,
  xy: Number = 0.0,
  xz: Number = 0.0,
  yz: Number = 0.0,
}

type ConnectionEntry = fixed(FixedEntry) | hinge(HingeEntry) | slider(SliderEntry)
ConnectionEntry is Json { tag = :member("type") }

data FixedEntry { name: Name, parts: [Name; 2] }

data HingeEntry {
  name: Name,
  parts: [Name; 2],
  point_mm: Triple,
  axis: Triple,
  limits_deg: Travel? = none,
  motor: HingeMotor? = none,
}

// URDF has no slider without limits.
data SliderEntry {
  name: Name,
  parts: [Name; 2],
  point_mm: Triple,
  axis: Triple,
  limits_mm: Travel,
  motor: SliderMotor? = none,
}

data HingeMotor { torque_nm: Positive, speed_deg_s: Positive }
data SliderMotor { force_n: Positive, speed_mm_s: Positive }

// Names go in the report and in XML, which has no way to write U+FFFE or U+FFFF.
fn is_name(text: Str) -> Bool {
  claim if result { not text.bytes.has(0) }

  not text.is_blank()
    and text.chars.all(c => not c.is_unsafe_to_print() and Int(c) is not 0xFFFE | 0xFFFF)
}

fn invalid(message: Str) -> InvalidAssembly { InvalidAssembly { message } }

fn meters(millimeters: F64) -> F64 { millimeters / 1000.0 }

fn vector(triple: Triple) -> Vector { vec3(triple[0], triple[1], triple[2]) }

fn InertiaEntry.matrix(self) -> Matrix {
  space.Mat3 { x: vec3(@xx, @xy, @xz), y: vec3(@xy, @yy, @yz), z: vec3(@xz, @yz, @zz) } / 1e6
}

fn PartEntry.part(self) -> Part {
  var part = Part {
    name: @name,
    mass: @mass_mg,
    position: vector(@position_mm).map(meters),
    rotation: vector(@rotation_deg).map(F64.to_radians),
    center: vector(@center_mm).map(meters),
    mesh: @mesh,
  }

  if @inertia_kg_mm2 is some(inertia) { part.inertia = inertia.matrix() }
  if not soundness.is_acceptable_for_part(part.inertia) {
    fail invalid("part \"{@name}\" has an inertia that no real body has")
  }

  part
}

fn unit_axis(connection: Str, axis: Triple) -> Vector {
  // The squares of tiny numbers lose their digits, so the axis is scaled up first.
  largest = max(axis[0].abs(), max(axis[1].abs(), axis[2].abs()))
  if largest == 0.0 {
    fail invalid("connection \"{connection}\" has an axis of no length")
  }

  scaled = vector(axis).map(each => each / largest)
  scaled / scaled.length()
}

fn HingeEntry.joint(self) -> Joint {
  Joint {
    motion: :hinge,
    point: vector(@point_mm).map(meters),
    axis: unit_axis(@name, @axis),
    limits: @limits_deg.map(ends => Limits {
      lower: ends[0].to_radians(),
      upper: ends[1].to_radians(),
    }),
    motor: @motor.map(motor => Motor {
      effort: motor.torque_nm,
      speed: motor.speed_deg_s.to_radians(),
    }),
  }
}

fn SliderEntry.joint(self) -> Joint {
  Joint {
    motion: :slider,
    point: vector(@point_mm).map(meters),
    axis: unit_axis(@name, @axis),
    limits: Limits { lower: meters(@limits_mm[0]), upper: meters(@limits_mm[1]) },
    motor: @motor.map(motor => Motor { effort: motor.force_n, speed: meters(motor.speed_mm_s) }),
  }
}

// Maps each name to its position in the list.
fn number_names(plural: Str, names: [Text]) -> Map<Text, Size> {
  claim if succeeds {
    (every number, name in names { result.get(name) == number })
      and every name, number in result { names.get(number) == name }
  }

  var numbers = Map<Text, Size>()
  for number, name in names {
    if numbers.has(name) { fail invalid("two {plural} are named \"{name}\"") }
    numbers[name] = number
  }

  numbers
}

fn connect(name: Str, ends: [Name; 2], joint: Joint?, parts: Map<Text, Size>) -> Connection {
  numbers = ends.map(end => {
    parts.get(end) else fail invalid("connection \"{name}\" names \"{end}\", which isn't a part")
  })

  if ends[0] == ends[1] {
    fail invalid("connection \"{name}\" joins \"{ends[0]}\" to itself")
  }

  Connection { name, first: numbers[0], second: numbers[1], joint }
}

fn ConnectionEntry.connection(self, parts: Map<Text, Size>) -> Connection {
  match self {
    :fixed(entry) => connect(entry.name, entry.parts, none, parts)
    :hinge(entry) => connect(entry.name, entry.parts, entry.joint(), parts)
    :slider(entry) => connect(entry.name, entry.parts, entry.joint(), parts)
  }
}

fn check_total_mass(parts: [Part]) {
  claim succeeds == (parts.sum(part => part.mass) <= Int.max_value())

  var total = 0
  for part in parts {
    total = total.checked_add(part.mass) else fail invalid("the total mass is too large to count")
  }
}

fn decode(source: Str) -> AssemblyEntry {
  json.decode_strict<AssemblyEntry>(source, accepts_non_finite: false) catch e {
    offset = e.offset else fail invalid("{e}")
    fail invalid("line {scan.position(source, offset).line}: {e}")
  }
}

// Whether the connection has this name, and joins the parts with these names in this order.
spec fn joins(parts: [Part], connection: Connection, name: Str, ends: [Name; 2]) -> Bool {
  connection.name == name
    and parts.get(connection.first)?.name == ends[0]
    and parts.get(connection.second)?.name == ends[1]
}

spec fn moves(connection: Connection, motion: Motion, is_powered: Bool) -> Bool {
  connection.joint is some(joint)
    and joint.motion == motion
    and (joint.motor is not none) == is_powered
}

spec fn is_connection_for(parts: [Part], connection: Connection, entry: ConnectionEntry) -> Bool {
  match entry {
    :fixed(each) => joins(parts, connection, each.name, each.parts) and connection.joint is none
    :hinge(each) => joins(parts, connection, each.name, each.parts)
      and moves(connection, :hinge, each.motor is not none)
    :slider(each) => joins(parts, connection, each.name, each.parts)
      and moves(connection, :slider, each.motor is not none)
  }
}

// Whether the assembly has all that the rules of SPEC.md depend on just as the file has it.
spec fn is_read_from(design: Assembly, entry: AssemblyEntry) -> Bool {
  design.parts[design.base].name == entry.base
    and design.parts.size == entry.parts.size
    and design.connections.size == entry.connections.size
    and (every k, part in design.parts {
      part.name == entry.parts[k].name and part.mass == entry.parts[k].mass_mg
    })
    and every k, connection in design.connections {
      is_connection_for(design.parts, connection, entry.connections[k])
    }
}

fn AssemblyEntry.assembly(self) -> Assembly {
  claim if succeeds { rules.has_good_names(result) and is_read_from(result, self) }

  var parts = List<Part>(), connections = List<Connection>()
  for done, entry in @parts {
    invariant parts.size == done and every k, part in parts {
      part.name == @parts[k].name and part.mass == @parts[k].mass_mg
    }

    invariant every part in parts { not part.name.bytes.has(0) }

    parts.push(entry.part())
  }

  check_total_mass(parts)
  part_numbers = number_names("parts", parts.map(part => part.name))
  base = part_numbers.get(@base) else fail invalid("the base \"{@base}\" isn't a part")
  for done, entry in @connections {
    invariant connections.size == done and every k, connection in connections {
      is_connection_for(parts, connection, @connections[k])
    }

    invariant every connection in connections { not connection.name.bytes.has(0) }

    connections.push(entry.connection(part_numbers))
  }

  _ = number_names("connections", connections.map(each => each.name))
  Assembly { name: @name, base, parts, connections }
}

pub fn read(source: [u8]) -> Assembly {
  claim if succeeds { rules.has_good_names(result) }
  claim if succeeds {
    any decode(text) returned entry { text.bytes == source and is_read_from(result, entry) }
  }

  text = source.utf8() else fail invalid("the assembly isn't UTF-8 text")
  decode(text).assembly()
}
