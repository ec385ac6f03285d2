import vectors { vec3 }
import ./samples { assembly_of, hinge, powered, slider }

fn bodies_of(design: Assembly) -> List<Body> { of_robot(design, robot.build(design)) }

// A motor turns b, which has this many pegs through the base as well.
fn pegged(count: Size) -> Assembly {
  pegs = List.filled_by(count, k => hinge(0, 1, vec3(F64(k + 1), 0.0, 0.0)))
  assembly_of(2, [powered(hinge(0, 1))] + pegs)
}

test "a cut comes back on a copy of its second link, or of its first if the second is the base" {
  off_axis = vec3(1.0, 0.0, 0.0)
  design = assembly_of(3, [hinge(0, 1), slider(0, 2), hinge(2, 1, off_axis), hinge(2, 0, off_axis)])
  expect bodies_of(design) == [
    Body { name: "a", link: 0, mount: none, mass: 1_000_000 },
    Body { name: "b", link: 1, mount: Mount { connection: 0, parent: 0 }, mass: 1_000_000 },
    Body { name: "c", link: 2, mount: Mount { connection: 1, parent: 0 }, mass: 2_000_000 },
    Body { name: "b@c2", link: 1, mount: Mount { connection: 2, parent: 2 }, mass: 1_000_000 },
    Body { name: "c@c3", link: 2, mount: Mount { connection: 3, parent: 0 }, mass: 2_000_000 },
  ]
}

test "a second bearing or rail gets no copy, whether or not it has limits" {
  design = assembly_of(3, [hinge(0, 1), hinge(1, 0), slider(0, 2), slider(0, 2)])
  expect bodies_of(design).map(body => body.name) == ["a", "b", "c"]
}

test "a cut that loses no constraints is closed if the rest of its loop is two joints" {
  design = assembly_of(3, [hinge(0, 1), hinge(1, 2), hinge(0, 2)])
  expect bodies_of(design).map(body => body.name) == ["a", "b", "c", "c@c2"]
}

test "a link keeps all of the remainder, and may leave its copies nothing" {
  (mass, shares) = each((1001, [335, 333, 333]), (2, [2, 0, 0]), (0, [0, 0, 0]))
  var design = pegged(2)
  design.parts[1].mass = mass
  expect bodies_of(design)[1..].map(body => body.mass) == shares
}

test "a name that's reserved or taken gets underscores until it's free" {
  var design = pegged(2)
  design.parts[1].name = "world"
  design.parts[0].name = "world_"
  expect bodies_of(design).map(body => body.name) == ["world_", "world__", "world@c1", "world@c2"]

  design.parts[0].name = "world@c1"
  design.connections[2].name = "c1_"
  expect bodies_of(design).map(body => body.name)
    == ["world@c1", "world_", "world@c1_", "world@c1__"]
}
