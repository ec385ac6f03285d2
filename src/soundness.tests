import vectors { vec3 }
import ./assembly { Part }
import ./balance
import ./samples { diagonal }

test "a point, a rod and a rounded plate are possible, but not every matrix is" {
  expect is_acceptable_for_part(
    each(diagonal(0.0, 0.0, 0.0), diagonal(0.0, 1.0, 1.0), diagonal(1.0, 1.0, 2.01))
  )
  expect not is_acceptable_for_part(
    each(diagonal(1.0, 1.0, 2.1), diagonal(-1.0, 1.0, 1.0), diagonal(-1.0, -1.0, -1.0))
  )
}

type Side = Int where 1 <= it <= 2000

test "any box is possible, and none is once a moment has the wrong sign" (sides: [Side; 3]) {
  stretch = each(1.0, 10.0)
  (x, y, z) = ((F64(sides[0]) * stretch).powi(2), F64(sides[1]).powi(2), F64(sides[2]).powi(2))
  (a, b, c) = (y + z, x + z, x + y)
  expect is_acceptable_for_part(diagonal(a, b, c))
  expect not is_acceptable_for_part(
    each(diagonal(-a, b, c), diagonal(b, -a, c), diagonal(b, c, -a))
  )
}

type Degrees = Int where -180 <= it <= 180

fn turned_by(angles: [Degrees; 3], inertia: Matrix) -> Matrix {
  rotation = vec3(F64(angles[0]), F64(angles[1]), F64(angles[2])).map(F64.to_radians)
  plate = Part { name: "plate", mass: 1000, rotation, inertia }
  balance.combine([plate])?.inertia else panic("the plate has mass")
}

test "a plate of any shape, size and tilt may be off by a millionth, but no more" (
  angles: [Degrees; 3],
) {
  (narrow, scale) = (each(10.0, 300_000.0, 499_999.0), each(1e-18, 1e-6, 1e3))
  for excess in [-10.0, 0.0, 1.99, 2.0, 2.01, 10_000.0] {
    // The moments add up to two million.
    plate = diagonal(narrow, 1e6 - narrow - excess / 2.0, 1e6 + excess / 2.0) * scale
    expect is_acceptable_for_link(turned_by(angles, plate)) == (excess <= 2.0)
  }
}

test "a thin, tilted strip may be off by exactly a millionth" {
  strip = diagonal(10.0, 999_989.0, 1_000_001.0) * 1e-18
  expect is_acceptable_for_link(turned_by([0, -11, 14], strip))
}

test "an exact rod is acceptable for a link at any tilt" (angles: [Degrees; 3]) {
  expect is_acceptable_for_link(turned_by(angles, diagonal(each(0.0, 1e-8), 1.0, 1.0)))
}
