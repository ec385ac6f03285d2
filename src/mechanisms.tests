// Compares what's fused, jammed and counted with two models, on mechanisms of five parts.
import vectors { vec3 }
import ./assembly { Connection }
import ./conversion
import ./exact_model {
  Sketch, bolts_within, can_move, exact_bodies, exact_freedoms, model_part_count,
}
import ./mobility { constraints_lost, degrees_of_freedom }
import ./rigidity
import ./robot
import ./samples { assembly_of, hinge, in_one_piece, redrawn }

// In a flat mechanism with no special alignments, a body has three freedoms and a hinge takes two.
// So this merges the smallest set of bodies that has enough hinges inside it, until there is none.
fn bodies_by_counting(hinges: [Connection]) -> List<Int> {
  var body: List<Int> = [0, 1, 2, 3, 4]
  sets = List
    .filled_by(32, bits => body.filter(each => (bits >> each) & 1 == 1))
    .sorted_by(set => set.size)
  loop {
    merged = sets.first_where(set => {
      inside = hinges.count(each => {
        body[each.first] != body[each.second]
          and set.has(body[each.first])
          and set.has(body[each.second])
      })

      set.size > 1 and 2 * inside >= 3 * (set.size - 1)
    }) else return body

    body = body.map(each => if merged.has(each) { merged[0] } else { each })
  }
}

test "every way to hinge five flat parts gives the rigid bodies that counting does" {
  var pairs = List<Connection>()
  for second in 0..5 {
    for first in 0..second {
      angle = F64(pairs.size * pairs.size)
      pairs.push(
        hinge(first, second, vec3(angle.cos(), angle.sin(), 0.0) * (0.3 + 0.05 * F64(pairs.size)))
      )
    }
  }

  for bits in 0..1024 {
    var hinges = List<Connection>()
    for k, pair in pairs {
      if (bits >> k) & 1 == 1 { hinges.push(pair) }
    }

    design = assembly_of(5, hinges)
    bolted = robot.build(design) catch :unattached(_) { continue }
    built = robot.build(design, rigidity.find(design, bolted).ties)
    body = bodies_by_counting(hinges)
    for pair in pairs {
      expect (built.link_of[pair.first] == built.link_of[pair.second])
        == (body[pair.first] == body[pair.second])
    }
  }
}

// Whether there's an unpowered joint in every loop that has a motor.
fn is_supported(connections: [Sketch]) -> Bool {
  design = assembly_of(model_part_count, connections.map(each => each.connection()))
  _ = robot.build(design) catch _ { return false }
  true
}

fn mechanism_of(stems: [Sketch; 4], extras: [Sketch; 4]) -> List<Sketch> {
  extras.filter(each => each.ends[0] != each.ends[1]) + in_one_piece(stems)
}

test "a spatial mechanism moves as an exact model does, however it's turned and rounded" (
  stems: [Sketch; 4],
  extras: [Sketch; 4],
  angles: [u8; 3],
  swaps: u8,
) {
  exact = mechanism_of(stems, extras)
  drawn = redrawn(exact.map(each => each.connection()), angles, swaps)
  design = assembly_of(model_part_count, drawn)
  converted = conversion.convert(design) catch :unsupported(_) { return }
  built = converted.built

  expect degrees_of_freedom(design, built) == exact_freedoms(exact) - 6
  for each in bolts_within(built.link_of) { expect not can_move(exact, each) }

  still = exact_bodies(exact)
  var unjammed = List<Sketch>()
  for index, each in exact {
    is_jammed = each.kind == :motor and still[each.ends[0]] == still[each.ends[1]]
    expect converted.jammed.count(motor => motor == index) == if is_jammed { 1 } else { 0 }
    if not is_jammed { unjammed.push(each) }
  }

  body_of = exact_bodies(unjammed)
  expect bolts_within(built.link_of).all(each => body_of[each.ends[0]] == body_of[each.ends[1]])
  if is_supported(exact + bolts_within(body_of)) {
    expect bolts_within(built.link_of) == bolts_within(body_of)
  }

  tree = bolts_within(built.link_of) + built.mounts.map(mount => exact[mount.connection])
  for cut in built.cuts {
    expect constraints_lost(design, built, cut)
      == exact_freedoms(tree) - exact_freedoms(tree + [exact[cut.connection]])
  }
}

test "a loose part in the middle of a joint adds one link, and frees nothing else" (
  stems: [Sketch; 4],
  extras: [Sketch; 4],
  picks: [u8; 4],
  angles: [u8; 3],
  swaps: u8,
) {
  var connections = mechanism_of(stems, extras).map(each => each.connection())
  before = conversion.convert(assembly_of(model_part_count, connections)) catch :unsupported(_) {
    return
  }

  var added = 0
  for pick in picks {
    index = pick % connections.size
    if connections[index].is_fixed() or connections[index].is_powered() { continue }
    connections.push(Connection { ..connections[index], first: model_part_count + added })
    connections[index].second = model_part_count + added
    added += 1
  }

  after =
    conversion.convert(assembly_of(model_part_count + added, redrawn(connections, angles, swaps)))
  expect after.built.links.size == before.built.links.size + added and after.jammed == before.jammed
}
