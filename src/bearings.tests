import vectors { vec3 }
import ./assembly { Connection, Limits }
import ./conversion
import ./mobility
import ./samples { assembly_of, fixed, hinge, limited, redrawn, slider }
import ./stops

const frame = 0
const door = 1
const bracket = 2
const strut = 3
const flap = 4

// Each rung is 0.08 mm or 0.0008 radians from the next, so it's in line with just its neighbors.
type Rung = Int where 0 <= it < 5
type Drift = offset_hinge | tilted_hinge | tilted_rail

fn Drift.bearing(self, first: Size, second: Size, rung: Rung, height: F64) -> Connection {
  tilted = vec3(F64.sin(0.0008 * F64(rung)), 0.0, F64.cos(0.0008 * F64(rung)))
  match self {
    :offset_hinge => hinge(first, second, vec3(0.00008 * F64(rung), 0.0, height))
    :tilted_hinge => hinge(first, second, tilted * height, tilted)
    :tilted_rail => slider(first, second, tilted)
  }
}

// The ways that a bracket and a strut are made part of the frame.
type Hold = bolts | dowels | triangle

fn Hold.connections(self) -> List<Connection> {
  (a, b, c) = (vec3(0.1, 0.0, 0.0), vec3(0.2, 0.0, 0.0), vec3(0.1, 0.1, 0.0))
  match self {
    :bolts => [fixed(frame, bracket), fixed(frame, strut)]
    :dowels => [hinge(frame, bracket, a), hinge(frame, bracket, b), fixed(frame, strut)]
    :triangle => [hinge(frame, bracket, a), hinge(frame, strut, b), hinge(bracket, strut, c)]
  }
}

data Bearing { rung: Rung, is_on_bracket: Bool, is_named: Bool }

test "a door turns just when a chain joins its own bearings, whichever are first or cut" (
  drift: Drift,
  drawn: [Bearing; 5],
  hold: Hold,
  flap_rung: Rung,
  angles: [u8; 3],
) {
  own = drawn[..each(2..=5)]
  var connections = List<Connection>(), named = Set<Size>()
  for k, each in own {
    host = if each.is_on_bracket { bracket } else { frame }
    connections.push(limited(drift.bearing(host, door, each.rung, 0.01 * F64(k)), 0.0, F64(9 - k)))
    if each.is_named { named.add(k) }
  }

  // The flap's bearing is between other links, so it can't fill a gap in the door's chain.
  connections += hold.connections() + [drift.bearing(frame, flap, flap_rung, 0.0)]
  rungs = own.map(each => each.rung).sorted()
  is_chain = every k in 1..rungs.size { rungs[k] - rungs[k - 1] <= 1 }
  design = assembly_of(5, if is_chain { redrawn(connections, angles, 0) } else { connections })
  built = conversion.convert(design, named).built
  expect built.links.size == if is_chain { 3 } else { 2 }
  expect mobility.degrees_of_freedom(design, built) == built.links.size - 1
  if not is_chain { return }

  kept = built.mounts[built.link_of[door] - 1].connection
  expect built.cuts.map(cut => stops.repeated_joint(design, built, cut))
    == List.filled(own.size - 1, some(kept))
  expect stops.of_connections(design, built)[kept]
    == Limits { lower: 0.0, upper: F64(10 - own.size) }
}
