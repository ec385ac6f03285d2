// Judges whether an inertia is one that a body can have. A part's figures were rounded by whoever
// wrote them, so it's allowed more than a link, which a simulator has to accept. The digits that
// are finally written are allowed nothing, and inertias.stet checks those.
import ./assembly { Matrix, Vector }

pub fn trace(matrix: Matrix) -> F64 { matrix.x.x + matrix.y.y + matrix.z.z }

// Whether all the eigenvalues of a symmetric matrix are above `floor`. It goes by the pivots of an
// elimination, since a thin strip's determinant loses too many digits.
fn exceeds(matrix: Matrix, floor: F64) -> Bool {
  rest = matrix - Matrix.identity() * floor
  if rest.x.x <= 0.0 { return false }
  y = rest.y - rest.x * (rest.y.x / rest.x.x)
  z = rest.z - rest.x * (rest.z.x / rest.x.x)
  y.y > 0.0 and y.y * z.z > y.z * z.y
}

// Whether a principal moment is above the other two together, by at least this share of all three.
// No real body has such a moment, and a thin plate is just at the bound.
fn has_excess_moment(inertia: Matrix, share: F64) -> Bool {
  spread = Matrix.identity() * (trace(inertia) / 2.0) - inertia
  inertia != Matrix.from_scale(Vector.zero())
    and not exceeds(spread, -share / 2.0 * trace(inertia).abs())
}

// An excess of 1% is allowed for rounding. But rounding never makes a moment negative, beyond a
// float's last bits.
pub fn is_acceptable_for_part(inertia: Matrix) -> Bool {
  if min(inertia.x.x, min(inertia.y.y, inertia.z.z)) < -1e-12 * trace(inertia) { return false }
  not has_excess_moment(inertia, 0.01)
}

// An excess of exactly a millionth passes, whatever its last bits.
fn is_acceptable_for_link(inertia: Matrix) -> Bool { not has_excess_moment(inertia, 1e-6 + 1e-14) }

// A simulator divides by the inertia. That of a point, or of points in a row, is 0 about some axis,
// apart from rounding.
fn resists_every_turn(inertia: Matrix) -> Bool { exceeds(inertia, 1e-9 * trace(inertia) + 1e-18) }

pub type Flaw = no_inertia_about_an_axis | excess_moment

// Returns none if a link's inertia is sound. The report warns of a flaw, and a link without one is
// written with figures that a body can have. So both have to ask here.
pub fn flaw_of_link(inertia: Matrix) -> Flaw? {
  if not resists_every_turn(inertia) { return :no_inertia_about_an_axis }
  if is_acceptable_for_link(inertia) { none } else { :excess_moment }
}

// A flat body's largest moment is just the other two together, which is an excess of 0. The share
// is a little below that, to take in a body that's so near the bound that its digits may cross it.
pub fn is_flat(inertia: Matrix) -> Bool { has_excess_moment(inertia, -1e-10) }
