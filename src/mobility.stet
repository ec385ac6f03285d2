// Works out from their geometry how loops can move. Going once around a loop, the joints'
// velocities have to cancel, which makes six linear equations. These hold in the pose that's drawn.
import graph
import ./assembly { Assembly, Connection, Joint, Vector }
import ./axles
import ./bearings
import ./equations
import ./frames
import ./hubs
import ./linkage { Coupling, couplings_of }
import ./loops { Crossing }
import ./robot { Loop, Robot, Tie }
import ./stuck
import ./tolerances { likely_rounding, safe_rounding, smallest_loop_size, tolerance }
import ./triangles

// Distances on a loop are taken from `origin`, in units of `size`, so they compare with angles.
data Circuit { crossings: List<Crossing>, origin: Vector, size: F64 }

fn Circuit.new(couplings: [Coupling], take crossings: List<Crossing>) -> Circuit {
  // Where a slider is drawn makes no difference to how it moves.
  points = crossings
    .map(each => couplings[each.edge].joint)
    .filter(joint => joint.motion == :hinge)
    .map(joint => joint.point)
  origin = points.first() else Vector.zero()
  var size = smallest_loop_size
  for point in points { size = max(size, (point - origin).length()) }
  Circuit { crossings, origin, size }
}

// The couplings as a single loop, in which a sign can't change the rank.
fn Circuit.around(couplings: [Coupling]) -> Circuit {
  Circuit(couplings, List.filled_by(couplings.size, edge => Crossing { edge, sign: 1.0 }))
}

// The angular and linear velocity that a joint adds when it moves by a radian, or by one `stroke`.
fn Circuit.twist(self, joint: Joint, stroke: F64) -> [F64; 6] {
  (angular, linear) = match joint.motion {
    :hinge => (joint.axis, (joint.point - @origin).cross(joint.axis) / @size)
    :slider => (Vector.zero(), joint.axis * (stroke / @size))
  }

  [angular.x, angular.y, angular.z, linear.x, linear.y, linear.z]
}

// The joints on some loops, and how they can move together.
data Mechanism { couplings: List<Coupling>, solution: equations.Solution }

fn solve(couplings: [Coupling], circuits: [Circuit], rounding: F64) -> Mechanism {
  var columns = Map<Size, Size>()
  for circuit in circuits {
    for each in circuit.crossings { _ = columns.get_or_insert(each.edge, columns.size) }
  }

  stroke = circuits.min_by(circuit => circuit.size)?.size else panic("a mechanism has a loop")
  var rows = List.filled(6 * circuits.size, List.filled(columns.size, 0.0))
  for number, circuit in circuits {
    for each in circuit.crossings {
      column = columns.get(each.edge) else panic("each joint was given a column")
      for k, velocity in circuit.twist(couplings[each.edge].joint, stroke) {
        rows[6 * number + k][column] = each.sign * velocity
      }
    }
  }

  Mechanism {
    couplings: columns.keys().map(edge => couplings[edge]),
    solution: equations.solve(rows, columns.size, tolerance, rounding),
  }
}

// How many independent constraints the cut joint put on the other joints of its loop, from 0 to 5.
pub fn constraints_lost(design: Assembly, built: Robot, cut: Loop) -> Int {
  joints = built.joints_around(cut) + [cut.connection]
  if joints is [kept, _] {
    is_repeat = bearings.is_in_line(
      frames.joint_at(design, kept),
      frames.joint_at(design, cut.connection),
    ) or bearings.in_line_with(design, built, kept).has(cut.connection)
    return if is_repeat { 0 } else { 1 }
  }

  // One equation only gives the velocity of the cut joint itself.
  couplings = couplings_of(design, built.link_of, joints)
  solve(couplings, [Circuit.around(couplings)], likely_rounding).solution.rank - 1
}

// Whether no joint of this one loop can move.
pub fn is_rigid_loop(couplings: [Coupling]) -> Bool {
  solve(couplings, [Circuit.around(couplings)], safe_rounding).solution.rank == couplings.size
}

// Whether the rest of a loop has a motion, as drawn, that lets its last joint move.
pub fn can_follow(rest: [Coupling], last: Coupling) -> Bool {
  couplings = rest + [last]
  whole = Circuit.around(couplings)
  open = Circuit { ..whole, crossings: whole.crossings[..rest.size] }
  solve(couplings, [whole], safe_rounding).solution.rank
    <= solve(couplings, [open], safe_rounding).solution.rank
}

fn mechanisms_among(link_count: Size, couplings: [Coupling], rounding: F64) -> List<Mechanism> {
  linkage.loop_groups(link_count, couplings)
    .map(group => solve(couplings, group.map(crossings => Circuit(couplings, crossings)), rounding))
}

// Returns couplings that hold each other still.
//
// A joint that has no velocity in the drawn pose may still move, as a piston does from the end of
// its stroke. So this drops the joints that do have one and solves again, and only calls a
// mechanism rigid when none of its own joints can move.
fn rigid_among(link_count: Size, take suspects: List<Coupling>) -> List<Coupling> {
  var rigid = List<Coupling>()
  while not suspects.is_empty() {
    var still = List<Coupling>()
    for mechanism in mechanisms_among(
      link_count,
      bearings.without_repeats(suspects),
      safe_rounding,
    ) {
      if mechanism.solution.rank == mechanism.couplings.size {
        rigid.extend(mechanism.couplings)
      } else {
        still.append(axles.still_couplings(mechanism.couplings, mechanism.solution.example))
      }
    }

    suspects = still
  }

  rigid
}

// Returns some couplings that are rigid, if any are. The smallest loops are the surest and
// quickest.
fn some_rigid(link_count: Size, couplings: [Coupling]) -> List<Coupling> {
  var rigid = bearings.clashing(couplings)
  if not rigid.is_empty() { return rigid }
  distinct = bearings.without_repeats(couplings)
  shortcuts = axles.shortcuts(distinct)
  indirect = shortcuts.flat_map(axle => axle)
  rigid = bearings.clashing(couplings + indirect)
  if rigid.is_empty() {
    rigid = triangles.rigid_among(shortcuts + couplings.map(each => [each]))
  }

  if rigid.is_empty() {
    rigid = stuck.among(link_count, distinct, distinct + indirect)
  }

  if rigid.is_empty() { rigid = rigid_among(link_count, couplings) }
  if rigid.is_empty() {
    rigid = hubs.neighborhoods(link_count, distinct).flat_map(few => rigid_among(link_count, few))
  }

  rigid
}

// Merges the parts' bodies wherever these joints hold one still against another.
fn merge_rigid(design: Assembly, body_count: Size, edit body_of: List<Size>, joints: [Size]) {
  // A new body may complete an axle, and so hold more parts still.
  loop {
    between = couplings_of(design, body_of, joints).filter(each => each.first != each.second)
    rigid = some_rigid(body_count, between)
    if rigid.is_empty() { return }
    var merged = graph.UnionFind.new()
    for each in rigid { _ = merged.union(each.first, each.second) }
    labels = merged.labels(body_count)
    body_of = body_of.map(body => labels[body])
  }
}

// Gives each part a number, which is shared by the parts that these joints hold still against it.
fn bodies(design: Assembly, bolted: Robot, joints: [Size]) -> List<Size> {
  var body_of = bolted.link_of
  count = bolted.links.size
  for group in linkage.on_loops(count, couplings_of(design, bolted.link_of, joints)) {
    own = group.map(k => joints[k])

    // A door's middle hinge may be on a bracket, which has to join the frame before the door is
    // judged.
    undecided = bearings.undecided(couplings_of(design, body_of, own)).map(k => own[k])
    if not undecided.is_empty() {
      merge_rigid(design, count, edit body_of, own.filter(index => not undecided.has(index)))
    }

    merge_rigid(design, count, edit body_of, own)
  }

  body_of
}

// What can't move at all.
pub data Rigidity {
  ties: List<Tie> = [],     // The parts to fuse.
  jammed: List<Size> = [],  // Powered joints. Fusing their loops would lose them, so those are cut.
}

// `bolted` is the robot with only its fixed connections fused.
pub fn find_rigid(design: Assembly, bolted: Robot) -> Rigidity {
  var joints = bolted.moving_joints().sorted(), body_of = bodies(design, bolted, joints)
  jammed = joints.filter(index => {
    each = design.connections[index]
    each.is_powered() and body_of[each.first] == body_of[each.second]
  })

  if not jammed.is_empty() {
    joints.retain(index => not jammed.has(index))
    body_of = bodies(design, bolted, joints)
  }

  // If motors keep a body from being one link, earlier ties win. So those along joints come first.
  var ties = List<Tie>()
  for index in joints {
    Connection { first, second, .. } = design.connections[index]
    if body_of[first] == body_of[second] { ties.push(Tie { first, second }) }
  }

  for _, parts in bolted.links.map(link => link.parts[0]).group_by(part => body_of[part]) {
    for second in parts[1..] { ties.push(Tie { first: parts[0], second }) }
  }

  Rigidity { ties, jammed }
}

// How many independent ways the robot could move from the drawn pose, if no joint were cut.
pub fn degrees_of_freedom(design: Assembly, built: Robot) -> Int {
  couplings = bearings.without_repeats(couplings_of(design, built.link_of, built.moving_joints()))
  mechanisms = mechanisms_among(built.links.size, couplings, likely_rounding)
  couplings.size - mechanisms.sum(each => each.solution.rank)
}
