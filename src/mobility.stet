// Works out from their geometry how loops can move. Going once around a loop, the joints'
// velocities have to cancel, which makes six linear equations. These hold in the pose that's drawn.
import graph
import ./assembly { Assembly, Joint, Vector }
import ./equations
import ./frames
import ./loops
import ./robot { Loop, Robot, Tie }

// A drawing's numbers are rounded, so a misalignment of less than this counts as none. It's in
// radians, or is a fraction of the loop's size. If it's too large, a rigid loop is only cut and
// reported, but if it's too small, a linkage that moves is fused.
const tolerance = 1e-3
const smallest_loop_size = 0.1  // In meters, so that 0.1 mm is always within the tolerance.

// What each joint is off by, in the same units, with the digits that README.md asks for. In a large
// linkage that adds up to more than the tolerance. Counts go by the likely figure, and fusing by
// the safe one.
const likely_rounding = 1.5e-4
const safe_rounding = 5e-4

// Rounding can give this much speed to a joint of a small rigid loop. It's safe to be generous,
// since a joint that's slower is only looked at again.
const creep = 0.1

// A joint on a loop. The sign is 1 if the loop goes from its first part to its second, or else -1.
data Crossing { connection: Size, sign: F64 }

// Distances on a loop are taken from `origin`, in units of `size`, so they compare with angles.
data Circuit { crossings: List<Crossing>, origin: Vector, size: F64 }

fn Circuit.new(design: Assembly, take crossings: List<Crossing>) -> Circuit {
  // Where a slider is drawn makes no difference to how it moves.
  points = crossings
    .map(each => frames.joint_at(design, each.connection))
    .filter(joint => joint.motion == :hinge)
    .map(joint => joint.point)
  origin = points.first() else Vector.zero()
  var size = smallest_loop_size
  for point in points { size = max(size, (point - origin).length()) }
  Circuit { crossings, origin, size }
}

// The angular and linear velocity that a joint adds when it moves by a radian, or by one `stroke`.
fn Circuit.twist(self, joint: Joint, stroke: F64) -> [F64; 6] {
  (angular, linear) = match joint.motion {
    :hinge => (joint.axis, (joint.point - @origin).cross(joint.axis) / @size)
    :slider => (Vector.zero(), joint.axis * (stroke / @size))
  }

  [angular.x, angular.y, angular.z, linear.x, linear.y, linear.z]
}

// The joints on some loops, and how they can move together.
data Mechanism { joints: List<Size>, solution: equations.Solution }

fn solve(design: Assembly, circuits: [Circuit], rounding: F64) -> Mechanism {
  var columns = Map<Size, Size>()
  for circuit in circuits {
    for each in circuit.crossings { _ = columns.get_or_insert(each.connection, columns.size) }
  }

  stroke = circuits.min_by(circuit => circuit.size)?.size else panic("a mechanism has a loop")
  var rows = List.filled(6 * circuits.size, List.filled(columns.size, 0.0))
  for number, circuit in circuits {
    for each in circuit.crossings {
      column = columns.get(each.connection) else panic("each joint was given a column")
      for k, velocity in circuit.twist(frames.joint_at(design, each.connection), stroke) {
        rows[6 * number + k][column] = each.sign * velocity
      }
    }
  }

  Mechanism {
    joints: columns.keys(),
    solution: equations.solve(rows, columns.size, tolerance, rounding),
  }
}

// How many independent constraints the cut joint put on the other joints of its loop, from 0 to 5.
pub fn constraints_lost(design: Assembly, built: Robot, cut: Loop) -> Int {
  // In a single loop, a sign can't change the rank.
  joints = built.joints_around(cut) + [cut.connection]
  crossings = joints.map(connection => Crossing { connection, sign: 1.0 })

  // One equation only gives the velocity of the cut joint itself.
  solve(design, [Circuit(design, crossings)], likely_rounding).solution.rank - 1
}

// Returns loops of the chosen joints, enough that any other loop of them is a sum of these.
fn circuits_among(design: Assembly, bolted: Robot, chosen: Set<Size>) -> List<Circuit> {
  joints = chosen.keys()
  ends = joints.map(index => {
    connection = design.connections[index]
    (Int(bolted.link_of[connection.first]), Int(bolted.link_of[connection.second]))
  })

  loops.basis(bolted.links.size, ends).map(crossings => {
    Circuit(design, crossings.map(each => Crossing {
      connection: joints[each.edge],
      sign: each.sign,
    }))
  })
}

// Loops that share no joints don't affect each other, so they're solved apart.
fn mechanisms_among(
  design: Assembly,
  bolted: Robot,
  chosen: Set<Size>,
  rounding: F64,
) -> List<Mechanism> {
  circuits = circuits_among(design, bolted, chosen)
  var groups = graph.UnionFind.new()
  for circuit in circuits {
    for each in circuit.crossings {
      _ = groups.union(circuit.crossings[0].connection, each.connection)
    }
  }

  labels = groups.labels(design.connections.size)
  circuits
    .group_by(circuit => labels[circuit.crossings[0].connection])
    .values()
    .map(group => solve(design, group, rounding))
}

// Returns those of the joints that hold each other still.
//
// A joint that has no velocity in the drawn pose may still move, as a piston does from the end of
// its stroke. So this drops the joints that do have one and solves again, and only calls a
// mechanism rigid when none of its own joints can move.
fn rigid_among(design: Assembly, bolted: Robot, joints: [Size]) -> Set<Size> {
  var rigid = Set<Size>(), suspects = Set.of(joints)
  while not suspects.is_empty() {
    var still = Set<Size>()
    for mechanism in mechanisms_among(design, bolted, suspects, safe_rounding) {
      if mechanism.solution.rank == mechanism.joints.size {
        rigid.extend(mechanism.joints)
        continue
      }

      for column, index in mechanism.joints {
        if mechanism.solution.example[column].abs() < creep { still.add(index) }
      }
    }

    suspects = still
  }

  rigid
}

// What can't move at all.
pub data Rigidity {
  ties: List<Tie> = [],     // The parts to fuse.
  jammed: List<Size> = [],  // Powered joints. Fusing their loops would lose them, so those are cut.
}

// `bolted` is the robot with only its fixed connections fused.
pub fn find_rigid(design: Assembly, bolted: Robot) -> Rigidity {
  var rigid = rigid_among(design, bolted, bolted.moving_joints())
  jammed = rigid.keys().filter(index => design.connections[index].is_powered()).sorted()
  if not jammed.is_empty() {
    rigid = rigid_among(design, bolted, rigid.keys().filter(index => not jammed.has(index)))
  }

  ties = rigid.keys().sorted().map(index => Tie {
    first: design.connections[index].first,
    second: design.connections[index].second,
  })

  Rigidity { ties, jammed }
}

// How many independent ways the robot could move from the drawn pose, if no joint were cut.
pub fn degrees_of_freedom(design: Assembly, built: Robot) -> Int {
  joints = Set.of(built.moving_joints())
  joints.size
    - mechanisms_among(design, built, joints, likely_rounding).sum(each => each.solution.rank)
}
