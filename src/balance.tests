import math { pi }

fn is_near(a: Matrix, b: Matrix) -> Bool {
  gap = a - b
  gap.x.length() + gap.y.length() + gap.z.length() < 1e-9
}

fn diagonal(x: F64, y: F64, z: F64) -> Matrix { Matrix.from_scale(vec3(x, y, z)) }

fn balance_of(parts: [Part]) -> Balance { combine(parts) else panic("these parts have mass") }

test "two weights balance nearer the heavier one" {
  both = balance_of([
    Part { name: "light", mass: 1_000_000 },
    Part { name: "heavy", mass: 3_000_000, position: vec3(4.0, 0.0, 0.0) },
  ])
  expect both.center == vec3(3.0, 0.0, 0.0)
  expect is_near(both.inertia, diagonal(0.0, 12.0, 12.0))
}

test "a part is rolled, then pitched, then yawed, about the assembly's axes" {
  // Rolling and then yawing by a quarter turn takes x to y, y to z and z to x.
  turned = balance_of([
    Part {
      name: "block",
      mass: 1,
      rotation: vec3(pi / 2.0, 0.0, pi / 2.0),
      center: vec3(1.0, 2.0, 3.0),
      inertia: diagonal(4.0, 5.0, 6.0),
    },
  ])
  expect (turned.center - vec3(3.0, 1.0, 2.0)).length() < 1e-9
  expect is_near(turned.inertia, diagonal(6.0, 4.0, 5.0))
}

test "products of inertia have the tensor's sign" {
  both = balance_of([
    Part { name: "a", mass: 1_000_000, position: vec3(1.0, 1.0, 0.0) },
    Part { name: "b", mass: 1_000_000, position: vec3(-1.0, -1.0, 0.0) },
  ])
  expect both.inertia.x.y == -2.0
}

type Length = Int where 1 <= it <= 9

// A solid bar along x, with a square section of 1 m and a mass of 1 kg for each meter.
fn bar(start: Int, length: Length) -> Part {
  size = F64(length)
  across = size * (size * size + 1.0) / 12.0
  Part {
    name: "bar",
    mass: length * 1_000_000,
    position: vec3(F64(start), 0.0, 0.0),
    center: vec3(size / 2.0, 0.0, 0.0),
    inertia: diagonal(size / 6.0, across, across),
  }
}

test "the pieces of a bar combine into the whole bar" {
  cut = each(1..9)
  pieces = balance_of([bar(0, cut), bar(cut, 9 - cut)])
  expect (pieces.center - bar(0, 9).center).length() < 1e-9
  expect is_near(pieces.inertia, bar(0, 9).inertia)
}

expect combine([Part { name: "marker", mass: 0 }]) is none

test "a point, a rod and a rounded plate are possible, but not every matrix is" {
  expect is_possible(
    each(diagonal(0.0, 0.0, 0.0), diagonal(0.0, 1.0, 1.0), diagonal(1.0, 1.0, 2.01))
  )
  expect not is_possible(
    each(diagonal(1.0, 1.0, 2.1), diagonal(-1.0, 1.0, 1.0), diagonal(-1.0, -1.0, -1.0))
  )
}

type Side = Int where 1 <= it <= 2000

test "any box is possible, and none is once a moment has the wrong sign" (sides: [Side; 3]) {
  stretch = each(1.0, 10.0)
  (x, y, z) = ((F64(sides[0]) * stretch).powi(2), F64(sides[1]).powi(2), F64(sides[2]).powi(2))
  (a, b, c) = (y + z, x + z, x + y)
  expect is_possible(diagonal(a, b, c))
  expect not is_possible(each(diagonal(-a, b, c), diagonal(b, -a, c), diagonal(b, c, -a)))
}

type Degrees = Int where -180 <= it <= 180

fn turned_by(angles: [Degrees; 3], inertia: Matrix) -> Matrix {
  rotation = vec3(F64(angles[0]), F64(angles[1]), F64(angles[2])).map(F64.to_radians)
  balance_of([Part { name: "plate", mass: 1000, rotation, inertia }]).inertia
}

test "a plate of any shape, size and tilt may be off by a millionth, but no more" (
  angles: [Degrees; 3],
) {
  (narrow, scale) = (each(10.0, 300_000.0, 499_999.0), each(1e-18, 1e-6, 1e3))
  for excess in [-10.0, 0.0, 1.99, 2.0, 2.01, 10_000.0] {
    // The moments add up to two million.
    plate = diagonal(narrow, 1e6 - narrow - excess / 2.0, 1e6 + excess / 2.0) * scale
    expect is_strictly_possible(turned_by(angles, plate)) == (excess <= 2.0)
  }
}

test "a thin, tilted strip may be off by exactly a millionth" {
  strip = diagonal(10.0, 999_989.0, 1_000_001.0) * 1e-18
  expect is_strictly_possible(turned_by([0, -11, 14], strip))
}

test "an exact rod is strictly possible at any tilt" (angles: [Degrees; 3]) {
  expect is_strictly_possible(turned_by(angles, diagonal(each(0.0, 1e-8), 1.0, 1.0)))
}
