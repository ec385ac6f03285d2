// How far a drawing may be off before it counts as a different mechanism.

// A drawing's numbers are rounded, so a misalignment of less than this counts as none. It's in
// radians, or is a fraction of the loop's size. If it's too large, a rigid loop is only cut and
// reported, but if it's too small, a linkage that moves is fused.
pub const tolerance = 1e-3
pub const smallest_loop_size = 0.1  // In meters, so that 0.1 mm is always within the tolerance.

// What each joint is off by, in the same units, with the digits that README.md asks for. In a large
// linkage that adds up to more than the tolerance. Counts go by the likely figure, and fusing by
// the safe one.
pub const likely_rounding = 1.5e-4
pub const safe_rounding = tolerance
