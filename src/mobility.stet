// The report's counts: the constraints that each cut loses, and the degrees of freedom.
import ./assembly { Assembly }
import ./bearings
import ./kinematics
import ./linkage { couplings_of }
import ./robot { Loop, Robot }
import ./tolerances { likely_rounding }

// How many independent constraints the cut joint put on the other joints of its loop, from 0 to 5.
pub fn constraints_lost(design: Assembly, built: Robot, cut: Loop) -> Int {
  match built.joints_around(cut) {
    // Two joints between the same links either repeat each other, or hold the links still. Their
    // equations can't say which, since they don't see the bearings that may put the two in line.
    [kept] => if bearings.repeats(design, built, cut.connection, kept) { 0 } else { 1 }

    // One equation only gives the velocity of the cut joint itself.
    rest => {
      couplings = couplings_of(design, built.link_of, rest + [cut.connection])
      kinematics.loop_rank(couplings, likely_rounding) - 1
    }
  }
}

// How many independent ways the robot could move from the drawn pose, if no joint were cut.
pub fn degrees_of_freedom(design: Assembly, built: Robot) -> Int {
  couplings = bearings.without_repeats(couplings_of(design, built.link_of, built.moving_joints()))
  mechanisms = kinematics.mechanisms_among(built.links.size, couplings, likely_rounding)
  couplings.size - mechanisms.sum(each => each.solution.rank)
}
