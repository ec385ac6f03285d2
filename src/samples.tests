// Short ways to write assemblies in tests. Parts are named a, b, c and so on, and a is the base.
import vectors { vec3 }
import extra/space
import ./assembly { Assembly, Connection, Joint, Limits, Matrix, Motor, Part, Vector }
import ./conversion

pub const x_axis: Vector = vec3(1.0, 0.0, 0.0)
pub const y_axis: Vector = vec3(0.0, 1.0, 0.0)
pub const z_axis: Vector = vec3(0.0, 0.0, 1.0)

pub fn diagonal(x: F64, y: F64, z: F64) -> Matrix { Matrix.from_scale(vec3(x, y, z)) }

pub fn fixed(first: Size, second: Size) -> Connection { Connection { name: "", first, second } }

pub fn hinge(
  first: Size,
  second: Size,
  point: Vector = Vector.zero(),
  axis: Vector = z_axis,
) -> Connection {
  Connection { name: "", first, second, joint: Joint { motion: :hinge, point, axis } }
}

pub fn slider(first: Size, second: Size, axis: Vector = x_axis) -> Connection {
  limits = Limits { lower: -0.1, upper: 0.2 }
  Connection {
    name: "",
    first,
    second,
    joint: Joint { motion: :slider, point: Vector.zero(), axis, limits },
  }
}

pub fn powered(take connection: Connection) -> Connection {
  if edit connection.joint is some(joint) { joint.motor = Motor { effort: 2.0, speed: 3.0 } }
  connection
}

pub fn limited(take connection: Connection, lower: F64, upper: F64) -> Connection {
  if edit connection.joint is some(joint) { joint.limits = Limits { lower, upper } }
  connection
}

// Hinges about z at these points, each joining a part to the next, and the last back to the first.
pub fn flat_ring(points: [(F64, F64)]) -> List<Connection> {
  List.filled_by(
    points.size,
    k => hinge(k, (k + 1) % points.size, vec3(points[k].0, points[k].1, 0.0)),
  )
}

pub fn four_bar() -> List<Connection> {
  flat_ring([(0.0, 0.0), (0.1, 0.2), (0.5, 0.3), (0.4, 0.0)])
}

// The parts weigh 1 kg, 2 kg, 4 kg and so on, and start again after z with aa. The connections are
// named c0, c1 and so on.
pub fn assembly_of(part_count: Size, take connections: List<Connection>) -> Assembly {
  for index in 0..connections.size { connections[index].name = "c{index}" }
  parts = List.filled_by(part_count, index => {
    letter = index % 26
    Part { name: "{Char(u8('a' + u8(letter)))}".repeat(index / 26 + 1), mass: 1_000_000 << letter }
  })

  Assembly { name: "sample", base: 0, parts, connections }
}

// A generated connection, whose parts are any at all until it's made a stem.
pub trait Stem {
  first_part(self) -> Size
  joining(self, first: Size, second: Size) -> Self
}

// Has stem k join part k + 1 to an earlier part, so that together they hold all in one piece.
pub fn in_one_piece<T: Stem>(stems: [T]) -> List<T> {
  List.filled_by(stems.size, k => stems[k].joining(k + 1, stems[k].first_part() % (k + 1)))
}

// The parts of each link that the assembly is converted to, in the table's order.
pub fn links_of(part_count: Size, connections: [Connection]) -> List<List<Size>> {
  conversion.convert(assembly_of(part_count, connections)).built.links.map(link => link.parts)
}

// Turns and moves a drawing, and rounds it as an export might: points to 0.01 mm, and axes to four
// places. The bits of `swaps` say which connections list their parts the other way around.
pub fn redrawn(take connections: List<Connection>, angles: [u8; 3], swaps: u8) -> List<Connection> {
  turn = space.Quat.from_euler(:xyz, F64(angles[0]), F64(angles[1]), F64(angles[2]))
  for k in 0..connections.size {
    edit connection = connections[k]
    if (swaps >> (k % 8)) & 1 == 1 { swap(edit connection.first, edit connection.second) }
    edit joint = connection.joint else continue
    joint.point = (turn.rotate(joint.point) + vec3(30.0, -20.0, 5.0)).map(x => x.round_to(5))
    joint.axis = turn.rotate(joint.axis).map(x => x.round_to(4))
  }

  connections
}
