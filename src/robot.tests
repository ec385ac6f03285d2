import ./samples { Stem, assembly_of, fixed, hinge, in_one_piece, powered, slider }

test "fixed parts are fused, and joints hang from the side that's nearer the base" {
  robot = build(assembly_of(5, [fixed(3, 1), hinge(1, 2), fixed(0, 2), slider(3, 4)]))
  expect robot.links == [
    Link { parts: [0, 2], mass: 5_000_000 },
    Link { parts: [1, 3], mass: 10_000_000 },
    Link { parts: [4], mass: 16_000_000 },
  ]
  expect robot.mounts == [Mount { connection: 1, parent: 0 }, Mount { connection: 3, parent: 1 }]
  expect robot.cuts.is_empty() and robot.locked.is_empty()
}

test "a loop is cut at its last unpowered joint" {
  robot = build(assembly_of(4, [hinge(0, 1), hinge(1, 2), hinge(2, 3), powered(hinge(3, 0))]))
  expect robot.cuts.map(cut => cut.connection) == [2]
  expect robot.cuts[0].way_around.map(leg => leg.edge) == [1, 0, 3]
}

test "a loop is cut at its last named joint, but never at a motor" {
  design = assembly_of(4, [hinge(0, 1), hinge(1, 2), hinge(2, 3), powered(hinge(3, 0))])
  (named, cut) = each<(List<Size>, Size)>(([0], 0), ([1, 0], 1), ([0, 3], 0), ([3], 2))
  expect build(design, named: Set.of(named)).cuts.map(each => each.connection) == [cut]
}

test "a named joint that has to stay doesn't change the order of the links" {
  design = assembly_of(3, [hinge(0, 1), hinge(0, 2)])
  expect build(design, named: Set.of([0])) == build(design)
}

test "a motor whose sides are bolted together is unsupported, with the bolts named" {
  _ = build(assembly_of(3, [powered(hinge(0, 2)), fixed(0, 1), fixed(1, 2)])) catch e {
    :unsupported([only]) = e else panic("expected one unsupported loop")
    expect only.connection == 0 and only.way_around.map(leg => leg.edge) == [1, 2]
    return
  }

  expect false
}

test "rigid joints are fused, but a powered one never is" {
  design = assembly_of(4, [hinge(0, 1), hinge(1, 2), hinge(2, 0), powered(hinge(2, 3))])
  robot =
    build(design, design.connections.map(each => Tie { first: each.first, second: each.second }))
  expect robot.links.map(link => link.parts) == [[0, 1, 2], [3]]
  expect robot.locked == [0, 1, 2] and robot.cuts.is_empty()
}

test "tied parts share a link, even with a part that moves between them" {
  robot = build(assembly_of(3, [hinge(0, 1), hinge(1, 2)]), [Tie { first: 0, second: 2 }])
  expect robot.links.map(link => link.parts) == [[0, 2], [1]]
  expect robot.cuts.map(cut => cut.connection) == [1] and robot.joints_around(robot.cuts[0]) == [0]
}

const part_count = 5

type PartNumber = Int where 0 <= it < part_count
type Kind = bolt | pin | motor

// Whether a chain of the allowed connections leads from one part to the other.
fn is_joined(design: Assembly, start: Int, end: Int, is_allowed: fn(Int) -> Bool) -> Bool {
  var reached = Set.of([start])
  for _ in design.parts {
    for index, each in design.connections {
      if is_allowed(index) and (reached.has(each.first) or reached.has(each.second)) {
        reached.extend([Int(each.first), Int(each.second)])
      }
    }
  }

  reached.has(end)
}

fn connection_of(first: PartNumber, second: PartNumber, kind: Kind) -> Connection {
  match kind {
    :bolt => fixed(first, second)
    :pin => hinge(first, second)
    :motor => powered(hinge(first, second))
  }
}

test "matches a model of the spec" (base: PartNumber, drawn: List<(PartNumber, PartNumber, Kind)>) {
  listed = drawn.filter(((first, second, _)) => first != second).first_items(9)
  kinds = listed.map(((_, _, kind)) => kind)
  var design = assembly_of(
    part_count,
    listed.map(((first, second, kind)) => connection_of(first, second, kind)),
  )
  design.base = base

  var loose = List<Size>(), has_no_choice = false
  for part in 0..part_count {
    if not is_joined(design, base, part, _ => true) { loose.push(part) }
  }

  for index, each in design.connections {
    is_bypassed =
      is_joined(design, each.first, each.second, other => other != index and kinds[other] != :pin)
    if kinds[index] == :motor and is_bypassed { has_no_choice = true }
  }

  robot = build(design) catch e {
    match e {
      :unattached(parts) => expect parts == loose and not loose.is_empty()
      :unsupported(_) => expect has_no_choice and loose.is_empty()
    }

    return
  }

  expect loose.is_empty() and not has_no_choice
  expect robot.links[0].parts.has(base)
  for a in 0..part_count {
    for b in 0..part_count {
      expect robot.links.any(link => link.parts.has(a) and link.parts.has(b))
        == is_joined(design, a, b, index => kinds[index] == :bolt)
    }
  }

  for index, each in design.connections {
    if kinds[index] == :bolt { continue }
    is_locked = is_joined(design, each.first, each.second, other => kinds[other] == :bolt)
    is_spare = kinds[index] == :pin
      and is_joined(design, each.first, each.second, other => other < index or kinds[other] != :pin)
    expect robot.locked.has(index) == is_locked
    expect robot.cuts.any(cut => cut.connection == index) == (is_spare and not is_locked)
    expect robot.mounts.any(mount => mount.connection == index) == not is_spare
  }
}

// A connection, and whether --cut names it.
data CutCandidate { first: PartNumber, second: PartNumber, kind: Kind, is_named: Bool }

CutCandidate is Stem {
  fn first_part(self) -> Size { @first }
  fn joining(self, first: Size, second: Size) -> CutCandidate {
    CutCandidate { ..self, first, second }
  }
}

test "named joints are cut first, from the last back, unless a link would come loose" (
  stems: [CutCandidate; 4],
  extras: [CutCandidate; 4],
  tied: List<(PartNumber, PartNumber)>,
) {
  drawn = extras.filter(each => each.first != each.second) + in_one_piece(stems)
  design =
    assembly_of(part_count, drawn.map(each => connection_of(each.first, each.second, each.kind)))
  ties = tied.first_items(2).map(((first, second)) => Tie { first, second })
  indexes: List<Size> = List.filled_by(drawn.size, index => index)
  plain = build(design, ties) catch :unsupported(_) { return }
  robot = build(design, ties, Set.of(indexes.filter(index => drawn[index].is_named)))
  expect robot.links.map(link => link.parts).sorted()
    == plain.links.map(link => link.parts).sorted()
  expect robot.locked == plain.locked

  // The model takes the pins away one at a time, from a design that has a part for each link.
  links = assembly_of(plain.links.size, drawn.map(each => {
    hinge(plain.link_of[each.first], plain.link_of[each.second])
  }))

  pins = indexes.filter(index => drawn[index].kind == :pin and not plain.locked.has(index))
  var cut = List<Size>()
  for index in reverse pins.sorted_by(pin => (drawn[pin].is_named, pin)) {
    Connection { first, second, .. } = links.connections[index]
    if is_joined(
      links,
      first,
      second,
      other => other != index and not cut.any(pin => pin == other),
    ) {
      cut.push(index)
    }
  }

  expect robot.cuts.map(each => each.connection) == cut.sorted()

  // All else follows from the cuts, whichever names led to them.
  expect robot == build(design, ties, Set.of(cut))
}
