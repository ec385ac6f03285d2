// The report's counts: the constraints that each cut loses, and the degrees of freedom.
import ./assembly { Assembly }
import ./bearings
import ./frames
import ./kinematics
import ./linkage { couplings_of }
import ./robot { Loop, Robot }
import ./tolerances { likely_rounding }

// How many independent constraints the cut joint put on the other joints of its loop, from 0 to 5.
pub fn constraints_lost(design: Assembly, built: Robot, cut: Loop) -> Int {
  joints = built.joints_around(cut) + [cut.connection]
  if joints is [kept, _] {
    is_repeat = bearings.is_in_line(
      frames.joint_at(design, kept),
      frames.joint_at(design, cut.connection),
    ) or bearings.in_line_with(design, built, kept).has(cut.connection)
    return if is_repeat { 0 } else { 1 }
  }

  // One equation only gives the velocity of the cut joint itself.
  kinematics.loop_rank(couplings_of(design, built.link_of, joints), likely_rounding) - 1
}

// How many independent ways the robot could move from the drawn pose, if no joint were cut.
pub fn degrees_of_freedom(design: Assembly, built: Robot) -> Int {
  couplings = bearings.without_repeats(couplings_of(design, built.link_of, built.moving_joints()))
  mechanisms = kinematics.mechanisms_among(built.links.size, couplings, likely_rounding)
  couplings.size - mechanisms.sum(each => each.solution.rank)
}
