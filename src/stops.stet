// Keeps the stops of cut bearings and rails. Such a cut only repeats the motion of a joint that's
// kept, so its limits can pass to that joint.
//
// Joints in line go as far as the `overlap` of their limits, once each is seen from one of them.
// That gives both the limits that are written, and the warning that stops meet.
import ./assembly { Assembly, Limits }
import ./bearings
import ./frames
import ./mobility
import ./robot { Loop, Robot }
import ./stops_rules { allows }

// A cut joint's limits, as the kept joint measures travel. `kept` is that joint's connection.
pub data Passed { kept: Size, limits: Limits }

// Given two joints in line between the same links, whether one's travel is minus the other's.
fn are_opposed(design: Assembly, built: Robot, a: Size, b: Size) -> Bool {
  has_opposite_axis = frames.joint_at(design, a).axis.dot(frames.joint_at(design, b).axis) < 0.0
  has_swapped_sides =
    built.link_of[design.connections[a].first] != built.link_of[design.connections[b].first]
  has_opposite_axis != has_swapped_sides
}

// A joint's own limits, as another that's in line with it measures travel.
fn limits_as_seen_by(design: Assembly, built: Robot, joint: Size, other: Size) -> Limits? {
  own = try frames.joint_at(design, joint).limits
  if are_opposed(design, built, joint, other) {
    Limits { lower: -own.upper, upper: -own.lower }
  } else {
    own
  }
}

// The travel that both allow. With no limits so far, any travel is allowed.
fn overlap(so_far: Limits?, more: Limits) -> Limits {
  ends = so_far else return more
  Limits { lower: max(ends.lower, more.lower), upper: min(ends.upper, more.upper) }
}

// If the cut is a second bearing or rail, returns the kept joint whose motion it repeats.
pub fn repeated_joint(design: Assembly, built: Robot, cut: Loop) -> Size? {
  [kept] = built.joints_around(cut) else return none
  if mobility.constraints_lost(design, built, cut) == 0 { kept } else { none }
}

fn has_limits(design: Assembly, cut: Loop) -> Bool {
  frames.joint_at(design, cut.connection).limits is not none
}

// Returns none if the cut has no limits, or loses them.
pub fn passed_by(design: Assembly, built: Robot, cut: Loop) -> Passed? {
  claim result?.kept == stops_rules.receiver(design, built, cut)
  claim if result is some(passed) {
    every travel: F64 {
      allows(passed.limits, travel)
        == stops_rules.cut_allows(design, built, cut, passed.kept, travel)
    }
  }

  if not has_limits(design, cut) { return none }
  kept = try repeated_joint(design, built, cut)
  Passed { kept, limits: try limits_as_seen_by(design, built, cut.connection, kept) }
}

// Returns each connection's limits, narrowed by all that are passed to it.
pub fn of_connections(design: Assembly, built: Robot) -> List<Limits?> {
  claim result.size == design.connections.size
  claim every index, narrowed in result {
    every travel: F64 {
      allows(narrowed, travel) == stops_rules.all_allow(design, built, built.cuts, index, travel)
    }
  }

  var limits: List<Limits?> = design.connections.map(each => each.joint?.limits)
  for cut in built.cuts {
    passed = passed_by(design, built, cut) else continue
    limits[passed.kept] = overlap(limits[passed.kept], passed.limits)
  }

  limits
}

// Whether the limits of these joints, which are in line, overlap in 0 alone. That's the same from
// any of them. So if one is kept, this is whether `of_connections` leaves it no travel.
fn stops_meet(design: Assembly, built: Robot, joints: [Size]) -> Bool {
  var shared_limits: Limits? = none
  for joint in joints {
    limits = limits_as_seen_by(design, built, joint, joints[0]) else continue
    shared_limits = overlap(shared_limits, limits)
  }

  shared_limits is some(ends) and ends.lower == ends.upper
}

// Returns a joint for each set of bearings or rails whose stops meet, in the file's order. It's the
// one that's kept, or if they're all cut, the first that has limits.
pub fn without_travel(design: Assembly, built: Robot) -> List<Size> {
  var stopped = List<Size>(), seen = Set<Size>()
  for cut in built.cuts {
    if seen.has(cut.connection) or not has_limits(design, cut) { continue }
    in_line = bearings.in_line_with(design, built, cut.connection)
    seen.extend(in_line)
    if in_line.size > 1 and stops_meet(design, built, in_line) {
      stopped.push(repeated_joint(design, built, cut) else cut.connection)
    }
  }

  stopped.sorted()
}
