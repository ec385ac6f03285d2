// The rules in NOTES.md about limits that are passed on. None of this is ever run.
import ./assembly { Assembly, Limits }
import ./mobility
import ./robot { Loop, Robot }

pub spec fn allows(limits: Limits?, travel: F64) -> Bool {
  ends = limits else return true
  ends.lower <= travel <= ends.upper
}

pub spec fn own_limits(design: Assembly, index: Int) -> Limits? {
  design.connections.get(index)?.joint?.limits
}

// The connection that the cut's limits pass to, if it has any and doesn't lose them.
pub spec fn receiver(design: Assembly, built: Robot, cut: Loop) -> Size? {
  if own_limits(design, cut.connection) is none { return none }
  [kept] = robot.crossings(built.link_of, cut.way_around) else return none
  if mobility.constraints_lost(design, built, cut) == 0 { kept } else { none }
}

// Whether the cut joint is within its own limits when the kept one has this travel.
pub spec fn cut_allows(design: Assembly, built: Robot, cut: Loop, kept: Int, travel: F64) -> Bool {
  a = design.connections.get(cut.connection) else return false
  b = design.connections.get(kept) else return false
  (some(cut_joint), some(kept_joint)) = (a.joint, b.joint) else return false
  along_axis = if cut_joint.axis.dot(kept_joint.axis) < 0.0 { -travel } else { travel }
  has_same_sides = built.link_of.get(a.first) == built.link_of.get(b.first)
  allows(cut_joint.limits, if has_same_sides { along_axis } else { -along_axis })
}

// Whether the joint allows this travel, and so do all of these cuts that pass their limits to it.
pub spec fn all_allow(
  design: Assembly,
  built: Robot,
  cuts: [Loop],
  kept: Int,
  travel: F64,
) -> Bool {
  allows(own_limits(design, kept), travel) and every cut in cuts {
    if receiver(design, built, cut) == kept { cut_allows(design, built, cut, kept, travel) }
  }
}
