// Works out from their geometry how loops can move. Going once around a loop, the joints'
// velocities have to cancel, which makes six linear equations. These hold in the pose that's drawn.
import ./assembly { Joint, Vector }
import ./equations
import ./linkage { Coupling }
import ./loops { Crossing }
import ./tolerances { safe_rounding, smallest_loop_size, tolerance }

// Distances on a loop are taken from `origin`, in units of `size`, so they compare with angles.
data Circuit { crossings: List<Crossing>, origin: Vector, size: F64 }

fn Circuit.new(couplings: [Coupling], take crossings: List<Crossing>) -> Circuit {
  // Where a slider is drawn makes no difference to how it moves.
  points = crossings
    .map(each => couplings[each.edge].joint)
    .filter(joint => joint.motion == :hinge)
    .map(joint => joint.point)
  origin = points.first() else Vector.zero()
  var size = smallest_loop_size
  for point in points { size = max(size, (point - origin).length()) }
  Circuit { crossings, origin, size }
}

// The couplings as a single loop, in which a sign can't change the rank.
fn Circuit.around(couplings: [Coupling]) -> Circuit {
  Circuit(couplings, List.filled_by(couplings.size, edge => Crossing { edge, sign: 1.0 }))
}

// The angular and linear velocity that a joint adds when it moves by a radian, or by one `stroke`.
fn Circuit.twist(self, joint: Joint, stroke: F64) -> [F64; 6] {
  (angular, linear) = match joint.motion {
    :hinge => (joint.axis, (joint.point - @origin).cross(joint.axis) / @size)
    :slider => (Vector.zero(), joint.axis * (stroke / @size))
  }

  [angular.x, angular.y, angular.z, linear.x, linear.y, linear.z]
}

// The joints on some loops, and how they can move together.
pub data Mechanism { couplings: List<Coupling>, solution: equations.Solution }

fn solve(couplings: [Coupling], circuits: [Circuit], rounding: F64) -> Mechanism {
  var columns = Map<Size, Size>()
  for circuit in circuits {
    for each in circuit.crossings { _ = columns.get_or_insert(each.edge, columns.size) }
  }

  stroke = circuits.min_by(circuit => circuit.size)?.size else panic("a mechanism has a loop")
  var rows = List.filled(6 * circuits.size, List.filled(columns.size, 0.0))
  for number, circuit in circuits {
    for each in circuit.crossings {
      column = columns.get(each.edge) else panic("each joint was given a column")
      for k, velocity in circuit.twist(couplings[each.edge].joint, stroke) {
        rows[6 * number + k][column] = each.sign * velocity
      }
    }
  }

  Mechanism {
    couplings: columns.keys().map(edge => couplings[edge]),
    solution: equations.solve(rows, columns.size, tolerance, rounding),
  }
}

// Solves each group of loops by itself.
pub fn mechanisms_among(link_count: Size, couplings: [Coupling], rounding: F64) -> List<Mechanism> {
  linkage.loop_groups(link_count, couplings)
    .map(group => solve(couplings, group.map(crossings => Circuit(couplings, crossings)), rounding))
}

// How many independent equations the couplings make, as a single loop.
pub fn loop_rank(couplings: [Coupling], rounding: F64) -> Size {
  solve(couplings, [Circuit.around(couplings)], rounding).solution.rank
}

// Whether no joint of this one loop can move.
pub fn is_rigid_loop(couplings: [Coupling]) -> Bool {
  loop_rank(couplings, safe_rounding) == couplings.size
}

// Whether the rest of a loop has a motion, as drawn, that lets its last joint move.
pub fn can_follow(rest: [Coupling], last: Coupling) -> Bool {
  couplings = rest + [last]
  whole = Circuit.around(couplings)
  open = Circuit { ..whole, crossings: whole.crossings[..rest.size] }
  solve(couplings, [whole], safe_rounding).solution.rank
    <= solve(couplings, [open], safe_rounding).solution.rank
}
