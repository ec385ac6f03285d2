import random
import vectors { vec3 }
import ./assembly { Connection, Vector }
import ./conversion
import ./samples { assembly_of, fixed, hinge, powered, redrawn, slider, y_axis }

const frame = 0
const rod = 1

type SlatCount = Int where 12 <= it <= 40
type Pitch = Int where 100 <= it <= 300
type Arm = Int where 5 <= it <= 30

fn at(x: Int, y: Int) -> Vector { vec3(F64(x), F64(y), 0.0) / 1000.0 }

// Slat k is part k + 2. Connection 2k hinges it to the frame, and the next one to the rod.
fn louvre(count: SlatCount, pitch: Pitch, arm: Arm) -> List<Connection> {
  List.filled_by(2 * count, index => {
    (slat, end) = (index / 2, index % 2)
    hinge(end, slat + 2, at(pitch * slat, arm * end))
  })
}

// What holds one slat still.
type Lock = bolt | dowel | strut | sliding_strut

// The strut is part `spare`, which is otherwise just bolted to the frame.
fn Lock.connections(self, slat: Size, x: Int, spare: Size) -> List<Connection> {
  tip = at(x, -20)
  match self {
    :bolt => [fixed(frame, slat), fixed(frame, spare)]
    :dowel => [hinge(frame, slat, tip), fixed(frame, spare)]
    :strut => [hinge(spare, slat, tip), hinge(frame, spare, at(x + 30, 0))]
    :sliding_strut => [hinge(spare, slat, tip), slider(frame, spare, y_axis)]
  }
}

test "one slat that's held still locks a whole louvre, however it's ordered and pinned" (
  count: SlatCount,
  pitch: Pitch,
  arm: Arm,
  lock: Lock,
  has_loose_pins: Bool,
  seed: u8,
  angles: [u8; 3],
) {
  var rng = random.new(seed), connections = louvre(count, pitch, arm), part_count = count + 3
  held = each(count - 1, rng.below(count))
  connections += lock.connections(held + 2, pitch * held, count + 2)
  pin_count = if has_loose_pins { count } else { 0 }
  for slat in 0..pin_count {
    connections.push(Connection { ..connections[2 * slat + 1], first: part_count })
    connections[2 * slat + 1].second = part_count
    part_count += 1
  }

  has_motor = each(false, true)
  if has_motor {
    driven = 2 * ((held + 1) % count)
    connections[driven] = powered(connections[driven])
  }

  if seed % 2 == 1 { rng.shuffle(edit connections) }
  converted = conversion.convert(assembly_of(part_count, redrawn(connections, angles, seed)))
  expect converted.jammed.size == if has_motor { 1 } else { 0 }
  expect converted.built.links.size == 1 + pin_count + converted.jammed.size
}

type Slope = Int where -1 <= it <= 1

// Once the stand is fused, there's no triangle left, but the rod can't follow both slats and tie.
test "a triangle locks a whole louvre by a tie to its rod, in any order" (
  count: SlatCount,
  pitch: Pitch,
  arm: Arm,
  slope: Slope,
  seed: u8,
  angles: [u8; 3],
) {
  var rng = random.new(seed)
  (mast, brace, tie) = (count + 2, count + 3, count + 4)
  x = pitch * each(count - 1, rng.below(count)) + 20
  var connections = louvre(count, pitch, arm) + [
    hinge(frame, mast, at(x, -80)),
    hinge(mast, brace, at(x + 20, -40)),
    hinge(brace, frame, at(x + 50, -80)),
    hinge(mast, tie, at(x + 40, arm + 30 * slope)),
    hinge(tie, rod, at(x, arm)),
  ]
  if seed % 2 == 1 { rng.shuffle(edit connections) }
  design = assembly_of(count + 5, redrawn(connections, angles, seed))
  expect conversion.convert(design).built.links.size == 1
}

type Hundredths = Int where 0 <= it <= 200

// The heights are on both sides of the tolerance.
test "a thin triangle that's fused alone is fused in any order, and in a linkage" (
  apex: Pitch,
  height: Hundredths,
  count: SlatCount,
  seed: u8,
  angles: [u8; 3],
) {
  var rng = random.new(seed)
  (foot, head) = (hinge(frame, 2), hinge(1, 2, at(0, -20)))
  heel = hinge(frame, 1, at(0, apex) + vec3(F64(height) / 1e5, 0.0, 0.0))
  var triangle = redrawn([foot, head, heel], angles, 0)
  alone = conversion.convert(assembly_of(3, triangle)).built
  rng.shuffle(edit triangle)
  expect conversion.convert(assembly_of(3, triangle)).built.links.size == alone.links.size
  if alone.links.size > 1 { return }

  // The triangle's part 1 becomes a strut, which is all that holds the first slat.
  strut = count + 2
  braces = [Connection { ..head, first: strut }, Connection { ..heel, second: strut }]
  var linkage = redrawn(louvre(count, 100, 30) + braces, angles, 0)
  rng.shuffle(edit linkage)
  expect conversion.convert(assembly_of(count + 3, linkage)).built.links.size == 1
}
