import random
import vectors { vec3 }
import ./assembly { Connection, Vector }
import ./conversion
import ./samples {
  assembly_of, fixed, hinge, links_of, powered, redrawn, slider, x_axis, y_axis, z_axis,
}

type Step = Int where -3 <= it <= 3
type Heading = Int where 0 <= it < 6

fn at(place: [Step; 2]) -> Vector { vec3(F64(place[0]), F64(place[1]), 0.0) * 0.1 }

// A direction that's this many radians above the xy plane.
fn toward(heading: Heading, rise: F64) -> Vector {
  angle = F64(30 * heading).to_radians()
  vec3(angle.cos() * rise.cos(), angle.sin() * rise.cos(), rise.sin())
}

data LoopJoint { is_slider: Bool, place: [Step; 2], heading: Heading }

fn LoopJoint.flat(self, first: Size, second: Size) -> Connection {
  if @is_slider {
    slider(first, second, toward(@heading, 0.0))
  } else {
    hinge(first, second, at(@place))
  }
}

fn LoopJoint.tilted(self, first: Size, second: Size, tilt: F64) -> Connection {
  if @is_slider {
    slider(first, second, toward(@heading, tilt))
  } else {
    hinge(first, second, at(@place), toward(@heading, F64(90).to_radians() - tilt))
  }
}

// The joint `odd` is between parts 0 and 1. It has to be jammed if it's powered, and otherwise act
// as a bolt, even with a loose part in the middle of it.
fn check_stuck(odd: Connection, rest: [Connection], count: Size, seed: u8, angles: [u8; 3]) {
  driven = assembly_of(count, redrawn([powered(odd)] + rest, angles, seed))
  expect conversion.convert(driven).jammed == [0]

  bolted = links_of(count, redrawn([fixed(0, 1)] + rest, angles, seed)).sorted()
  has_loose_part = each(false, true)
  var rng = random.new(seed), connections = rest + [odd]
  if has_loose_part {
    connections = rest + [Connection { ..odd, second: count }, Connection { ..odd, first: count }]
  }

  rng.shuffle(edit connections)
  if has_loose_part {
    expect links_of(count + 1, redrawn(connections, angles, seed)).sorted() == bolted + [[count]]
  } else {
    expect links_of(count, redrawn(connections, angles, seed)).sorted() == bolted
  }
}

test "a joint that leaves its loop's plane is as good as a bolt" (
  odd: LoopJoint,
  others: [LoopJoint; 8],
  seed: u8,
  angles: [u8; 3],
) {
  count = each(4, 5, 6, 9)
  rest = List.filled_by(count - 1, k => others[k].flat(k + 1, (k + 2) % count))
  check_stuck(odd.tilted(0, 1, each(0.02, F64(90).to_radians())), rest, count, seed, angles)
}

test "so is a hinge whose loop otherwise has only sliders" (
  odd: LoopJoint,
  headings: [Heading; 6],
  seed: u8,
  angles: [u8; 3],
) {
  count = each(4, 5, 7)
  rest = List.filled_by(count - 1, k => {
    slider(
      k + 1,
      (k + 2) % count,
      toward(headings[k], if (seed >> k) & 1 == 1 { 1.0 } else { 0.0 }),
    )
  })

  check_stuck(hinge(0, 1, at(odd.place), toward(odd.heading, 0.5)), rest, count, seed, angles)
}

test "a joint is stuck by a flat loop, even if it's on a shorter one that isn't flat" {
  corners: List<[Step; 2]> = [[-1, 1], [-1, 2], [0, 3], [1, 3], [2, 2], [2, 1], [1, 0]]
  ring = List.filled_by(7, k => hinge(k + 1, (k + 2) % 8, at(corners[k])))
  leg = [
    slider(1, 8, x_axis),
    slider(8, 9, y_axis),
    hinge(9, 10, y_axis, x_axis),
    hinge(10, 11, y_axis, y_axis),
    hinge(11, 12),
    slider(12, 0, z_axis),
  ]
  expect links_of(13, ring + leg + [hinge(0, 1, axis: x_axis)])[0].has(1)
}

fn check_nothing_is_stuck(take ring: List<Connection>, angles: [u8; 3], swaps: u8) {
  expect links_of(ring.size, redrawn(ring, angles, swaps)).size == ring.size
  driven = each(0..ring.size)
  ring[driven] = powered(ring[driven])
  expect conversion.convert(assembly_of(ring.size, redrawn(ring, angles, swaps))).jammed == []
}

test "a piston or a rocker that only pauses isn't stuck" (angles: [u8; 3], swaps: u8) {
  crank = [hinge(0, 1), hinge(1, 2, at([1, 0])), hinge(2, 3, at([3, 0]))]
  check_nothing_is_stuck(crank[..] + [each(slider(3, 0), hinge(3, 0, at([3, 2])))], angles, swaps)
}

test "a Scotch yoke at the end of its stroke isn't stuck" (angles: [u8; 3], swaps: u8) {
  yoke = [hinge(0, 1), hinge(1, 2, at([1, 0])), slider(2, 3, y_axis), slider(3, 0, x_axis)]
  check_nothing_is_stuck(yoke, angles, swaps)
}

type Meters = Int where 1 <= it <= 200

// Three of its axes are so nearly parallel that the fourth may seem to leave their plane.
test "a four-bar on a large sphere isn't stuck" (radius: Meters, angles: [u8; 3], swaps: u8) {
  corners: List<[Step; 2]> = [[0, 0], [1, 0], [3, 3], [0, 1]]
  ring = List.filled_by(4, k => {
    axis = (at(corners[k]) + z_axis * F64(radius)).normalize() else panic("it has a length")
    hinge(k, (k + 1) % 4, at(corners[k]), axis)
  })

  check_nothing_is_stuck(ring, angles, swaps)
}
