// A model in exact arithmetic, which knows nothing of loops or tolerances. Each part has its own
// six velocities, and each connection says how those of its two parts differ.
// mechanisms.tests compares the program with it.
import graph
import vectors { vec3 }
import ./assembly { Connection }
import ./samples { Stem, fixed, hinge, powered, slider }

const prime = 2_147_483_647
pub const model_part_count = 5
const model_axes = [[0, 0, 1], [0, 1, 0], [1, 0, 0], [1, 1, 0]]

pub type PartNumber = Int where 0 <= it < model_part_count
const model_parts: List<PartNumber> = [0, 1, 2, 3, 4]

pub type Step = Int where -1 <= it <= 1
pub type AxisNumber = Int where 0 <= it < 4
pub type Kind = bolt | pin | rail | motor

// The point is on a grid of 100 mm.
pub data Sketch { ends: [PartNumber; 2], kind: Kind, point: [Step; 3], axis: AxisNumber }

pub Sketch is Stem {
  fn first_part(self) -> Size { @ends[0] }
  fn joining(self, first: Size, second: Size) -> Sketch { Sketch { ..self, ends: [first, second] } }
}

pub fn Sketch.connection(self) -> Connection {
  point = vec3(F64(@point[0]), F64(@point[1]), F64(@point[2])) * 0.1
  [x, y, z] = model_axes[@axis]
  axis = vec3(F64(x), F64(y), F64(z)) / F64(x + y + z).sqrt()
  match @kind {
    :bolt => fixed(@ends[0], @ends[1])
    :pin => hinge(@ends[0], @ends[1], point, axis)
    :rail => slider(@ends[0], @ends[1], axis)
    :motor => powered(hinge(@ends[0], @ends[1], point, axis))
  }
}

fn Sketch.motion(self) -> [Int; 6] {
  [x, y, z] = model_axes[@axis]
  [a, b, c] = @point
  match @kind {
    :bolt => [0; 6]
    :rail => [0, 0, 0, x, y, z]
    :pin | :motor => [x, y, z, b * z - c * y, c * x - a * z, a * y - b * x]
  }
}

fn Sketch.bolted(self) -> Sketch { Sketch { ..self, kind: :bolt } }

// Counts the ways that the parts can move, which are six for a single rigid body.
pub fn exact_freedoms(connections: [Sketch]) -> Int {
  width = 6 * model_part_count + connections.size
  var pivots = List<(Size, List<Int>)>()
  for index, each in connections {
    for k, velocity in each.motion() {
      var row = List.filled(width, 0)
      row[6 * each.ends[0] + k] = 1
      row[6 * each.ends[1] + k] = -1
      row[6 * model_part_count + index] = velocity
      for (column, pivot) in pivots {
        factor = row[column]
        if factor == 0 { continue }
        for at, entry in pivot { row[at] = (row[at] * pivot[column] - entry * factor) % prime }
      }

      if row.find_where(entry => entry != 0) is some(column) { pivots.push((column, row)) }
    }
  }

  width - pivots.size - connections.count(each => each.kind == :bolt)
}

pub fn can_move(connections: [Sketch], joint: Sketch) -> Bool {
  exact_freedoms(connections + [joint.bolted()]) < exact_freedoms(connections)
}

fn bolt(first: PartNumber, second: PartNumber) -> Sketch {
  Sketch { ends: [first, second], kind: :bolt, point: [0; 3], axis: 0 }
}

// Numbers the groups of parts that are joined by bolts, and by joints that move just as this does.
fn groups_along(connections: [Sketch], line: Sketch) -> List<Size> {
  var groups = graph.UnionFind.new()
  for each in connections {
    if each.kind == :bolt or each.motion() == line.motion() {
      _ = groups.union(each.ends[0], each.ends[1])
    }
  }

  groups.labels(model_part_count)
}

// Joins each of the parts to the first of them that's in its group, by a copy of `line`.
fn join_groups(parts: [PartNumber], group_of: [Size], line: Sketch) -> List<Sketch> {
  parts.filter_map(part => {
    first = try parts.first_where(other => other < part and group_of[other] == group_of[part])
    Sketch { ..line, ends: [first, part] }
  })
}

// Every plane that the model's joints can move in is across one of these.
const model_normals = [[0, 0, 1], [0, 1, 0], [1, 0, 0], [1, 1, 0], [1, -1, 0]]

// Whether it only turns about the normal, or only slides across it unless `may_rise`.
fn Sketch.keeps_to(self, normal: [Int; 3], may_rise: Bool) -> Bool {
  axis = model_axes[@axis]
  match @kind {
    :bolt => true
    :rail => may_rise or [0, 1, 2].sum(k => axis[k] * normal[k]) == 0
    :pin | :motor => axis == normal
  }
}

// Two parts that a line joins, and that are also joined within a kind of motion that the line
// leaves.
fn stuck_parts(connections: [Sketch]) -> List<PartNumber>? {
  body_of = groups_along(connections, bolt(0, 0))
  for normal in model_normals {
    for may_rise in [false, true] {
      within =
        connections.filter(each => each.keeps_to(normal, may_rise)).map(each => each.bolted())
      side_of = groups_along(within, bolt(0, 0))
      for line in connections.filter(each => not each.keeps_to(normal, may_rise)) {
        axle_of = groups_along(connections, line)
        for a in model_parts {
          b = model_parts.first_where(b => {
            body_of[a] != body_of[b] and axle_of[a] == axle_of[b] and side_of[a] == side_of[b]
          }) else continue

          return [a, b]
        }
      }
    }
  }

  none
}

// Tries every set of parts, and bolts it together if the lines between them leave it no freedom. It
// bolts parts that are stuck too.
pub fn exact_bodies(take connections: List<Sketch>) -> List<Size> {
  sets = List.filled_by(32, bits => model_parts.filter(part => (bits >> part) & 1 == 1))
  lines = connections.group_by(each => each.motion()).values().map(same => same[0]) + [bolt(0, 0)]
  loop {
    body_of = groups_along(connections, bolt(0, 0))
    rigid = sets.first_where(parts => {
      if parts.all(part => body_of[part] == body_of[parts[0]]) { return false }
      inside = lines.flat_map(line => join_groups(parts, groups_along(connections, line), line))
      exact_freedoms(inside) == 6 * (model_part_count - parts.size + 1)
    })
      else stuck_parts(connections)
      else return body_of

    connections += rigid[1..].map(part => bolt(rigid[0], part))
  }
}

pub fn bolts_within(group_of: [Size]) -> List<Sketch> {
  join_groups(model_parts, group_of, bolt(0, 0))
}
