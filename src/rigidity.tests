import random
import vectors { vec3 }
import ./assembly { Vector }
import ./conversion
import ./mobility { degrees_of_freedom }
import ./samples {
  assembly_of, fixed, flat_ring, four_bar, hinge, links_of, powered, redrawn, slider, x_axis,
  y_axis, z_axis,
}

fn rigidity_of(part_count: Size, connections: [Connection]) -> Rigidity {
  design = assembly_of(part_count, connections)
  find(design, robot.build(design))
}

fn rigid_joints(part_count: Size, connections: [Connection]) -> List<Size> {
  ties = rigidity_of(part_count, connections).ties
  var joints = List<Size>()
  for index, each in connections {
    if not each.is_fixed() and ties.has(Tie { first: each.first, second: each.second }) {
      joints.push(index)
    }
  }

  joints
}

fn freedoms(part_count: Size, connections: [Connection]) -> Int {
  design = assembly_of(part_count, connections)
  degrees_of_freedom(design, robot.build(design))
}

fn triangle() -> List<Connection> { flat_ring([(0.0, 0.0), (0.3, 0.0), (0.0, 0.4)]) }

test "a pinned triangle is rigid, and so is a plate with two pins or crossed rails" {
  expect rigid_joints(3, triangle()) == [0, 1, 2]
  expect rigid_joints(2, [hinge(0, 1), hinge(0, 1, vec3(0.005, 0.0, 0.0))]) == [0, 1]
  expect rigid_joints(2, [slider(0, 1, x_axis), slider(0, 1, y_axis)]) == [0, 1]
  expect rigid_joints(3, [hinge(0, 1), fixed(1, 2), slider(2, 0, z_axis)]) == [0, 2]
}

test "the tolerance is a tenth of a millimeter, or a thousandth of a radian or of the loop" {
  door = [hinge(0, 1)]
  expect rigid_joints(2, door[..] + [hinge(0, 1, vec3(0.00005, 0.0, 0.0))]) == []
  expect rigid_joints(2, door[..] + [hinge(0, 1, vec3(0.0003, 0.0, 0.0))]) == [0, 1]
  expect rigid_joints(2, door[..] + [hinge(0, 1, vec3(0.001, 0.0, 2.0))]) == []
  expect rigid_joints(2, door[..] + [hinge(0, 1, vec3(0.006, 0.0, 2.0))]) == [0, 1]
  expect rigid_joints(2, door[..] + [hinge(0, 1, axis: vec3(0.0005, 0.0, 1.0))]) == []
  expect rigid_joints(2, door[..] + [hinge(0, 1, axis: vec3(0.003, 0.0, 1.0))]) == [0, 1]
}

test "a four-bar moves until it's braced" {
  expect rigid_joints(4, four_bar()) == [] and freedoms(4, four_bar()) == 1
  braced = four_bar() + [hinge(0, 4, vec3(0.0, -0.2, 0.0)), hinge(4, 2, vec3(0.6, 0.6, 0.0))]
  expect rigid_joints(5, braced) == [0, 1, 2, 3, 4, 5] and freedoms(5, braced) == 0
}

test "a triangle is rigid even as one bar of a linkage that moves" {
  bracket = [
    hinge(1, 4, vec3(-0.1, 0.1, 0.0)),
    hinge(4, 5, vec3(-0.2, 0.3, 0.0)),
    hinge(5, 1, vec3(0.0, 0.3, 0.0)),
  ]
  linkage = [hinge(0, 1), hinge(4, 2, vec3(0.1, 0.2, 0.0))] + four_bar()[2..] + bracket
  expect rigid_joints(6, linkage) == [4, 5, 6] and freedoms(6, linkage) == 1
}

test "a piston that's drawn at the end of its stroke isn't rigid" {
  engine = [
    hinge(0, 1),
    hinge(1, 2, vec3(0.1, 0.0, 0.0)),
    hinge(2, 3, vec3(0.4, 0.0, 0.0)),
    slider(3, 0),
  ]
  expect rigid_joints(4, engine) == []
}

test "a motor in a rigid loop is jammed, and its loop isn't fused" {
  expect rigidity_of(3, [powered(triangle()[0])] + triangle()[1..]) == Rigidity { jammed: [0] }
}

test "a plate on two pins is fused, even in the loop of a jammed motor" {
  connections = [powered(triangle()[0])] + triangle()[1..] + [hinge(1, 2, vec3(0.2, 0.3, 0.0))]
  converted = conversion.convert(assembly_of(3, connections))
  expect converted.jammed == [0] and converted.built.locked == [1, 3]
}

// Joins two parts by a pin that's a part too, and turns freely in both.
fn loose_pin(first: Size, pin: Size, second: Size, point: Vector) -> List<Connection> {
  [hinge(first, pin, point), hinge(second, pin, point + z_axis * 0.2)]
}

test "parts that hold each other through loose pins are fused, and the pins still spin" {
  dowels = loose_pin(0, 2, 1, Vector.zero()) + loose_pin(0, 3, 1, x_axis)
  expect links_of(4, dowels) == [[0, 1], [2], [3]]
  roller_arm = loose_pin(1, 3, 2, x_axis) + [powered(hinge(0, 1)), hinge(0, 2, z_axis)]
  expect links_of(4, roller_arm) == [[0], [1, 2], [3]]
}

test "a motor is jammed by a loose pin through its arm" {
  expect rigidity_of(3, loose_pin(0, 2, 1, x_axis) + [powered(hinge(0, 1))]).jammed == [2]
}

// Counting bars and joints would call each of these rigid.
table Linkage  | part_count: Size {
  flat         | 4
  spherical    | 4
  sarrus       | 6
  three_cranks | 5
  door         | 2
}

fn Linkage.connections(self) -> List<Connection> {
  match self {
    :flat => four_bar()
    :spherical => {
      axes = [x_axis, vec3(0.6, 0.8, 0.0), vec3(0.0, 0.6, 0.8), z_axis]
      List.filled_by(4, k => hinge(k, (k + 1) % 4, axes[k] * 0.2, axes[k]))
    }
    :sarrus => [
      hinge(0, 1, vec3(0.1, 0.0, 0.0), y_axis),
      hinge(1, 2, vec3(0.2, 0.0, 0.1), y_axis),
      hinge(2, 3, vec3(0.1, 0.0, 0.2), y_axis),
      hinge(0, 4, vec3(0.0, 0.1, 0.0), x_axis),
      hinge(4, 5, vec3(0.0, 0.2, 0.1), x_axis),
      hinge(5, 3, vec3(0.0, 0.1, 0.2), x_axis),
    ]
    :three_cranks => List.filled_by(6, k => {
      (crank, end) = (k / 2, k % 2)
      hinge(end, 2 + crank, vec3(0.3 * F64(crank) + 0.05 * F64(end), 0.1 * F64(end), 0.0))
    })
    :door => [hinge(0, 1), hinge(0, 1, vec3(0.0, 0.0, 2.0))]
  }
}

test "a linkage moves, however it's turned and rounded" (
  linkage: Linkage,
  angles: [u8; 3],
  swaps: u8,
) {
  connections = redrawn(linkage.connections(), angles, swaps)
  expect rigid_joints(linkage.part_count, connections) == []
  expect freedoms(linkage.part_count, connections) == 1
}

test "a triangle is rigid, however it's turned and rounded" (angles: [u8; 3], swaps: u8) {
  expect rigid_joints(3, redrawn(triangle(), angles, swaps)) == [0, 1, 2]
}

type Millimeters = Int where 1 <= it <= 10

// Shrinks the linkage, and moves one end of a joint onto a tab, which two pins hold to the old
// part. Just those pins should then be rigid.
fn Linkage.check_tab(self, gap: Millimeters, seed: u8, angles: [u8; 3]) {
  var rng = random.new(seed), connections = @connections()
  for edit connection in connections {
    if edit connection.joint is some(joint) { joint.point = joint.point * 0.2 }
  }

  tab = @part_count
  holder = replace(edit connections[rng.below(connections.size)].first, tab)
  connections += [hinge(holder, tab), hinge(holder, tab, x_axis * (F64(gap) / 1000.0))]
  rng.shuffle(edit connections)
  rigid = rigid_joints(tab + 1, redrawn(connections, angles, 0))
  expect rigid.map(index => connections[index].second) == [tab, tab]
}

test "a tab on two close pins is rigid, even on a linkage that's rounded" {
  Linkage.three_cranks.check_tab(1, 2, [0, 1, 1])
}

test "a pinned tab is rigid on any linkage, however it's ordered, turned and rounded" (
  linkage: Linkage,
  gap: Millimeters,
  seed: u8,
  angles: [u8; 3],
) {
  linkage.check_tab(gap, seed, angles)
}

// Two scissor linkages side by side. Each bar is pinned to its twin at its upper end.
fn twin_scissors(stages: Size) -> List<Connection> {
  var pins = List<Connection>()
  for stage in 0..stages {
    (first, y) = (4 * stage, 0.15 * F64(stage))
    for (bar, z) in [(first, 0.0), (first + 2, 0.6)] {
      pins.push(hinge(bar, bar + 1, vec3(0.0, y + 0.075, z)))
      if stage > 0 {
        pins.push(hinge(bar - 4, bar + 1, vec3(0.04, y, z)))
        pins.push(hinge(bar - 3, bar, vec3(-0.04, y, z)))
      }
    }

    pins.push(hinge(first, first + 2, vec3(0.04, y + 0.15, 0.3)))
    pins.push(hinge(first + 1, first + 3, vec3(-0.04, y + 0.15, 0.3)))
  }

  pins
}

test "rounding doesn't add up until a scissor lift of 240 bars seems rigid" {
  lift = redrawn(twin_scissors(60), [6, 8, 1], 0)
  expect freedoms(240, lift) == 1

  // Above the first stage, a bar and its twin share two axles, and so move as one.
  expect rigid_joints(240, lift).map(index => lift[index])
    == lift.filter(pin => pin.first >= 4 and pin.second == pin.first + 2)
}

test "two motors that drive one pinned beam are both kept, so its pins are cut" {
  pins = [hinge(1, 2, vec3(0.1, 0.0, 0.0)), hinge(1, 2, vec3(0.2, 0.0, 0.0))]
  connections = pins[..] + [powered(hinge(0, 1)), powered(hinge(0, 2))]
  expect rigid_joints(3, connections) == [0, 1]
  built = conversion.convert(assembly_of(3, connections)).built
  expect built.mounts.map(mount => mount.connection) == [2, 3]
  expect built.cuts.map(cut => cut.connection) == [0, 1] and built.locked.is_empty()
}
