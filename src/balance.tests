import math { pi }
import ./samples { diagonal }

fn is_near(a: Matrix, b: Matrix) -> Bool {
  gap = a - b
  gap.x.length() + gap.y.length() + gap.z.length() < 1e-9
}

fn balance_of(parts: [Part]) -> Balance { combine(parts) else panic("these parts have mass") }

test "two weights balance nearer the heavier one" {
  both = balance_of([
    Part { name: "light", mass: 1_000_000 },
    Part { name: "heavy", mass: 3_000_000, position: vec3(4.0, 0.0, 0.0) },
  ])
  expect both.center == vec3(3.0, 0.0, 0.0)
  expect is_near(both.inertia, diagonal(0.0, 12.0, 12.0))
}

test "a part is rolled, then pitched, then yawed, about the assembly's axes" {
  // Rolling and then yawing by a quarter turn takes x to y, y to z and z to x.
  turned = balance_of([
    Part {
      name: "block",
      mass: 1,
      rotation: vec3(pi / 2.0, 0.0, pi / 2.0),
      center: vec3(1.0, 2.0, 3.0),
      inertia: diagonal(4.0, 5.0, 6.0),
    },
  ])
  expect (turned.center - vec3(3.0, 1.0, 2.0)).length() < 1e-9
  expect is_near(turned.inertia, diagonal(6.0, 4.0, 5.0))
}

test "products of inertia have the tensor's sign" {
  both = balance_of([
    Part { name: "a", mass: 1_000_000, position: vec3(1.0, 1.0, 0.0) },
    Part { name: "b", mass: 1_000_000, position: vec3(-1.0, -1.0, 0.0) },
  ])
  expect both.inertia.x.y == -2.0
}

type Length = Int where 1 <= it <= 9

// A solid bar along x, with a square section of 1 m and a mass of 1 kg for each meter.
fn bar(start: Int, length: Length) -> Part {
  size = F64(length)
  across = size * (size * size + 1.0) / 12.0
  Part {
    name: "bar",
    mass: length * 1_000_000,
    position: vec3(F64(start), 0.0, 0.0),
    center: vec3(size / 2.0, 0.0, 0.0),
    inertia: diagonal(size / 6.0, across, across),
  }
}

test "the pieces of a bar combine into the whole bar" {
  cut = each(1..9)
  pieces = balance_of([bar(0, cut), bar(cut, 9 - cut)])
  expect (pieces.center - bar(0, 9).center).length() < 1e-9
  expect is_near(pieces.inertia, bar(0, 9).inertia)
}

expect combine([Part { name: "marker", mass: 0 }]) is none
