// Keeps the stops of cut bearings and rails. Such a cut only repeats the motion of a joint that's
// kept, so its limits can pass to that joint.
import ./assembly { Assembly, Limits }
import ./bearings
import ./frames
import ./mobility
import ./robot { Loop, Robot }
import ./stops_rules { allows }

// A cut joint's limits, as the kept joint measures travel. `kept` is that joint's connection.
pub data Passed { kept: Size, limits: Limits }

// Given two joints in line between the same links, whether one's travel is minus the other's.
fn are_opposed(design: Assembly, built: Robot, a: Size, b: Size) -> Bool {
  has_opposite_axis = frames.joint_at(design, a).axis.dot(frames.joint_at(design, b).axis) < 0.0
  has_swapped_sides =
    built.link_of[design.connections[a].first] != built.link_of[design.connections[b].first]
  has_opposite_axis != has_swapped_sides
}

fn mirrored(limits: Limits) -> Limits { Limits { lower: -limits.upper, upper: -limits.lower } }

fn overlap(a: Limits, b: Limits) -> Limits {
  Limits { lower: max(a.lower, b.lower), upper: min(a.upper, b.upper) }
}

// If the cut is a second bearing or rail, returns the kept joint whose motion it repeats.
pub fn repeated_joint(design: Assembly, built: Robot, cut: Loop) -> Size? {
  [kept] = built.joints_around(cut) else return none
  if mobility.constraints_lost(design, built, cut) == 0 { kept } else { none }
}

// Returns none if the cut has no limits, or loses them.
pub fn passed_by(design: Assembly, built: Robot, cut: Loop) -> Passed? {
  claim result?.kept == stops_rules.receiver(design, built, cut)
  claim if result is some(passed) {
    every travel: F64 {
      allows(passed.limits, travel)
        == stops_rules.cut_allows(design, built, cut, passed.kept, travel)
    }
  }

  limits = try frames.joint_at(design, cut.connection).limits
  kept = try repeated_joint(design, built, cut)
  is_opposed = are_opposed(design, built, cut.connection, kept)
  Passed { kept, limits: if is_opposed { mirrored(limits) } else { limits } }
}

// Returns each connection's limits, narrowed by all that are passed to it.
pub fn of_connections(design: Assembly, built: Robot) -> List<Limits?> {
  claim result.size == design.connections.size
  claim every index, narrowed in result {
    every travel: F64 {
      allows(narrowed, travel) == stops_rules.all_allow(design, built, built.cuts, index, travel)
    }
  }

  var limits: List<Limits?> = design.connections.map(each => each.joint?.limits)
  for cut in built.cuts {
    passed = passed_by(design, built, cut) else continue
    limits[passed.kept] = overlap(limits[passed.kept] else passed.limits, passed.limits)
  }

  limits
}

// Whether these joints, which are in line, have limits that together leave only 0.
fn stops_meet(design: Assembly, built: Robot, joints: [Size]) -> Bool {
  ranges = joints.filter_map(index => {
    limits = try frames.joint_at(design, index).limits
    if are_opposed(design, built, index, joints[0]) { mirrored(limits) } else { limits }
  })

  ranges.any(ends => ends.lower == 0.0) and ranges.any(ends => ends.upper == 0.0)
}

// Returns a joint for each set of bearings or rails whose stops meet, in the file's order. It's the
// one that's kept, or if they're all cut, the first that has limits.
pub fn without_travel(design: Assembly, built: Robot) -> List<Size> {
  var stopped = List<Size>(), seen = Set<Size>()
  for cut in built.cuts {
    if seen.has(cut.connection) or frames.joint_at(design, cut.connection).limits is none {
      continue
    }

    in_line = bearings.in_line_with(design, built, cut.connection)
    seen.extend(in_line)
    if in_line.size > 1 and stops_meet(design, built, in_line) {
      stopped.push(repeated_joint(design, built, cut) else cut.connection)
    }
  }

  stopped.sorted()
}
