// Works out from their geometry how loops can move. Going once around a loop, the joints'
// velocities have to cancel, which makes six linear equations. These hold in the pose that's drawn.
import ./assembly { Assembly, Joint, Vector }
import ./equations
import ./frames
import ./robot { Loop, Robot }

// A drawing's numbers are rounded, so a misalignment of less than this counts as none. It's in
// radians, or is a fraction of the loop's size. If it's too large, a rigid loop is only cut and
// reported, but if it's too small, a linkage that moves is fused.
const tolerance = 1e-3
const smallest_loop_size = 0.1  // In meters, so that 0.1 mm is always within the tolerance.

// A joint on a loop. The sign is 1 if the loop goes from its first part to its second, or else -1.
data Crossing { connection: Size, sign: F64 }

// Distances on a loop are taken from `origin`, in units of `size`, so they compare with angles.
data Circuit { crossings: List<Crossing>, origin: Vector, size: F64 }

fn Circuit.new(design: Assembly, take crossings: List<Crossing>) -> Circuit {
  // Where a slider is drawn makes no difference to how it moves.
  points = crossings
    .map(each => frames.joint_at(design, each.connection))
    .filter(joint => joint.motion == :hinge)
    .map(joint => joint.point)
  origin = points.first() else Vector.zero()
  var size = smallest_loop_size
  for point in points { size = max(size, (point - origin).length()) }
  Circuit { crossings, origin, size }
}

// The angular and linear velocity that a joint adds when it moves by a radian, or by one `stroke`.
fn Circuit.twist(self, joint: Joint, stroke: F64) -> [F64; 6] {
  (angular, linear) = match joint.motion {
    :hinge => (joint.axis, (joint.point - @origin).cross(joint.axis) / @size)
    :slider => (Vector.zero(), joint.axis * (stroke / @size))
  }

  [angular.x, angular.y, angular.z, linear.x, linear.y, linear.z]
}

// The joints on some loops, and how they can move together.
data Mechanism { joints: List<Size>, solution: equations.Solution }

fn solve(design: Assembly, circuits: [Circuit]) -> Mechanism {
  var columns = Map<Size, Size>()
  for circuit in circuits {
    for each in circuit.crossings { _ = columns.get_or_insert(each.connection, columns.size) }
  }

  stroke = circuits.min_by(circuit => circuit.size)?.size else panic("a mechanism has a loop")
  var rows = List.filled(6 * circuits.size, List.filled(columns.size, 0.0))
  for number, circuit in circuits {
    for each in circuit.crossings {
      column = columns.get(each.connection) else panic("each joint was given a column")
      for k, velocity in circuit.twist(frames.joint_at(design, each.connection), stroke) {
        rows[6 * number + k][column] = each.sign * velocity
      }
    }
  }

  Mechanism { joints: columns.keys(), solution: equations.solve(rows, columns.size, tolerance) }
}

// How many independent constraints the cut joint put on the other joints of its loop, from 0 to 5.
pub fn constraints_lost(design: Assembly, built: Robot, cut: Loop) -> Int {
  // In a single loop, a sign can't change the rank.
  joints = built.joints_around(cut) + [cut.connection]
  crossings = joints.map(connection => Crossing { connection, sign: 1.0 })

  // One equation only gives the velocity of the cut joint itself.
  solve(design, [Circuit(design, crossings)]).solution.rank - 1
}
