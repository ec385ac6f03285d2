// Combines the balance points and inertias of parts that are fused.
import vectors { vec3 }
import extra/space
import ./assembly { Matrix, Part, Vector }

// Both are in the assembly's frame, and the inertia is about the center.
pub data Balance { center: Vector, inertia: Matrix }

// Rotates from the part's own frame to the assembly's.
fn orientation(part: Part) -> Matrix {
  Matrix.from_quat(space.Quat.from_euler(:zyx, part.rotation.z, part.rotation.y, part.rotation.x))
}

fn center_in_assembly(part: Part) -> Vector { part.position + orientation(part).apply(part.center) }

fn kilograms(part: Part) -> F64 { F64(part.mass) / 1e6 }

// The inertia of one kilogram at this offset, for the parallel axis theorem.
fn point_inertia(offset: Vector) -> Matrix {
  outer = Matrix { x: offset * offset.x, y: offset * offset.y, z: offset * offset.z }
  Matrix.identity() * offset.length_squared() - outer
}

// Returns none if the parts have no mass, and so no balance point.
pub fn combine(parts: [Part]) -> Balance? {
  claim (result is none) == parts.all(part => part.mass == 0)

  if parts.all(part => part.mass == 0) { return none }
  var mass = 0.0, moment: Vector = Vector.zero()
  for part in parts {
    mass += kilograms(part)
    moment += center_in_assembly(part) * kilograms(part)
  }

  center = moment / mass
  var inertia = Matrix.from_scale(vec3(0.0, 0.0, 0.0))
  for part in parts {
    turn = orientation(part)
    inertia += turn.times(part.inertia).times(turn.transpose())
    inertia += point_inertia(center_in_assembly(part) - center) * kilograms(part)
  }

  Balance { center, inertia }
}

pub fn trace(matrix: Matrix) -> F64 { matrix.x.x + matrix.y.y + matrix.z.z }

// Whether all the eigenvalues of a symmetric matrix are above `floor`. It goes by the pivots of an
// elimination, since a thin strip's determinant loses too many digits.
fn exceeds(matrix: Matrix, floor: F64) -> Bool {
  rest = matrix - Matrix.identity() * floor
  if rest.x.x <= 0.0 { return false }
  y = rest.y - rest.x * (rest.y.x / rest.x.x)
  z = rest.z - rest.x * (rest.z.x / rest.x.x)
  y.y > 0.0 and y.y * z.z > y.z * z.y
}

// Whether a principal moment is above the other two together, by at least this share of all three.
// No real body has such a moment, and a thin plate is just at the bound.
pub fn has_excess_moment(inertia: Matrix, share: F64) -> Bool {
  spread = Matrix.identity() * (trace(inertia) / 2.0) - inertia
  inertia != Matrix.from_scale(Vector.zero())
    and not exceeds(spread, -share / 2.0 * trace(inertia).abs())
}

// An excess of 1% is allowed for rounding. But rounding never makes a moment negative, beyond a
// float's last bits.
pub fn is_possible(inertia: Matrix) -> Bool {
  if min(inertia.x.x, min(inertia.y.y, inertia.z.z)) < -1e-12 * trace(inertia) { return false }
  not has_excess_moment(inertia, 0.01)
}

// What a strict simulator asks. An excess of exactly a millionth passes, whatever its last bits.
pub fn is_strictly_possible(inertia: Matrix) -> Bool {
  not has_excess_moment(inertia, 1e-6 + 1e-14)
}

// A simulator divides by the inertia. That of a point, or of points in a row, is 0 about some axis,
// apart from rounding.
pub fn resists_every_turn(inertia: Matrix) -> Bool {
  exceeds(inertia, 1e-9 * trace(inertia) + 1e-18)
}
