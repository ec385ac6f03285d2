// Combines the balance points and inertias of parts that are fused.
import vectors { vec3 }
import extra/space
import ./assembly { Matrix, Part, Vector }

// Both are in the assembly's frame, and the inertia is about the center.
pub data Balance { center: Vector, inertia: Matrix }

// Rotates from the part's own frame to the assembly's.
fn orientation(part: Part) -> Matrix {
  Matrix.from_quat(space.Quat.from_euler(:zyx, part.rotation.z, part.rotation.y, part.rotation.x))
}

fn center_in_assembly(part: Part) -> Vector { part.position + orientation(part).apply(part.center) }

fn kilograms(part: Part) -> F64 { F64(part.mass) / 1e6 }

// The inertia of one kilogram at this offset, for the parallel axis theorem.
fn point_inertia(offset: Vector) -> Matrix {
  outer = Matrix { x: offset * offset.x, y: offset * offset.y, z: offset * offset.z }
  Matrix.identity() * offset.length_squared() - outer
}

// Returns none if the parts have no mass, and so no balance point.
pub fn combine(parts: [Part]) -> Balance? {
  claim (result is none) == parts.all(part => part.mass == 0)

  if parts.all(part => part.mass == 0) { return none }
  var mass = 0.0, moment: Vector = Vector.zero()
  for part in parts {
    mass += kilograms(part)
    moment += center_in_assembly(part) * kilograms(part)
  }

  center = moment / mass
  var inertia = Matrix.from_scale(vec3(0.0, 0.0, 0.0))
  for part in parts {
    turn = orientation(part)
    inertia += turn.times(part.inertia).times(turn.transpose())
    inertia += point_inertia(center_in_assembly(part) - center) * kilograms(part)
  }

  Balance { center, inertia }
}
