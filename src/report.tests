import vectors { vec3 }
import ./assembly { Matrix }
import ./samples { assembly_of, fixed, hinge, limited, powered, slider }

fn report_for(design: Assembly) -> Text {
  converted = conversion.convert(design) catch refusal { return of_refusal(design, refusal).trim() }
  of_conversion(design, converted).trim()
}

test "the report lists links, cut joints, locked joints and warnings" {
  var design = assembly_of(5, [
    powered(hinge(0, 1, vec3(-1.0, 0.0, 0.0))),
    hinge(1, 2, vec3(-1.0, 1.0, 0.0)),
    fixed(2, 3),
    hinge(2, 3),
    hinge(3, 4, vec3(2.0, 0.0, 0.0)),
    slider(0, 4),
  ])
  design.parts[0].inertia = Matrix.identity()
  design.parts[1].inertia = Matrix.identity()
  design.parts[3].position = vec3(0.1, 0.2, 0.3)
  design.parts[4].mass = 0
  expect report_for(design) == `
    sample: 5 parts, 4 links, 3 joints kept, 1 cut, 1 locked
    Mass: 15,000,000 mg in the parts, 15,000,000 mg in the links
    Degrees of freedom: 1 in the assembly as drawn, 3 in the tree

    Link  Parent  Joint           Mass  Parts
    a     -       -       1,000,000 mg  a
    b     a       c0      2,000,000 mg  b
    d     b       c1     12,000,000 mg  c
                                        d
    e     d       c4              0 mg  e

    Cut joints
      c5: a slider between the parts a and e
        Rest of its loop: c0, c1, c4
        Constraints lost: 2, which kept these points on the axis and the links from turning
        Point in link a: 0 0 0 m
        Point in link e: -2 0 0 m
        Axis in both links: 1 0 0
        Limits lost: -0.1 to 0.2 m

    Locked joints, whose parts can't move against each other and are fused
      c3: a hinge between the parts c and d

    Warnings
      Link d has no inertia about some axis. Give its parts inertia_kg_mm2.
      Link e has no mass, so a simulator may drop it.
    `
}

test "a motor whose bearing is out of line is kept, with a warning" {
  text = report_for(assembly_of(2, [hinge(0, 1, vec3(0.01, 0.0, 0.0)), powered(hinge(0, 1))]))
  expect text.contains("1 joint kept, 1 cut, 0 locked") and text.contains("Cut joints\n  c0:")
  expect text.contains("Powered joint c1 can move in the tree, but the assembly jams it.")
}

test "warnings are of jammed motors, then of stops that meet in the file's order, then of links" {
  var design = assembly_of(4, [
    hinge(1, 2),
    limited(hinge(0, 1), 0.0, 1.0),
    limited(hinge(0, 1), -1.0, 0.0),
    limited(hinge(1, 2), 0.0, 1.0),
    limited(hinge(2, 1), 0.0, 1.0),
    powered(hinge(0, 3)),
    slider(0, 3),
  ])
  for part in 1..4 { design.parts[part].inertia = Matrix.identity() }
  expect report_for(design).ends_with(`
    Warnings
      Powered joint c5 can move in the tree, but the assembly jams it.
      Joint c0 has no travel, as its stops meet.
      Joint c1 has no travel, as its stops meet.
      Link a has no inertia about some axis. Give its parts inertia_kg_mm2.
    `)
}

test "a joint's own limits get no warning, even if they're too small to survive in meters" {
  rail = limited(slider(0, 1), 0.0, 1e-323 / 1000.0)
  expect not report_for(assembly_of(2, [rail])).contains("no travel")
  expect not report_for(assembly_of(2, [rail, fixed(0, 1)])).contains("no travel")
}

test "links get one warning each, in the table's order" {
  var design = assembly_of(4, [hinge(0, 3), hinge(3, 2), hinge(2, 1)])
  for part in 0..3 {
    design.parts[part].inertia = Matrix.from_scale(vec3(36.0, 16.0, 53.0))
  }

  design.parts[2].mass = 0
  design.parts[3].inertia = Matrix.from_scale(vec3(0.0, 100.0, 101.0))
  expect report_for(design).ends_with(`
    Warnings
      Link a has an inertia that no real body has. Give its parts' inertia_kg_mm2 to more places.
      Link d has no inertia about some axis. Give its parts inertia_kg_mm2.
      Link c has no mass, so a simulator may drop it.
      Link b has an inertia that no real body has. Give its parts' inertia_kg_mm2 to more places.
    `)
}

test "named joints that aren't cut are warned of last, in the file's order" {
  design = assembly_of(3, [powered(hinge(0, 1)), hinge(1, 2), hinge(0, 1, vec3(1.0, 0.0, 0.0))])
  named = of_conversion(design, conversion.convert(design, Set.of([2, 1, 0])))
  expect named.contains("\nWarnings\n  Powered joint c0 can move in the tree")
  expect named
    == of_conversion(design, conversion.convert(design))
      + "  Joint c0 is not cut, though --cut names it.\n"
      + "  Joint c1 is not cut, though --cut names it.\n"
}

test "each unsupported loop is traced from part to part" {
  design =
    assembly_of(3, [powered(hinge(0, 1)), fixed(2, 1), powered(slider(0, 2)), powered(hinge(1, 2))])
  expect report_for(design) == `
    sample: can't be made into a tree

    Unsupported loops: each of these powered joints closes one with no unpowered joint to cut
      c2: a slider between the parts a and c
        a to b by c0 (powered)
        b to c by c1 (fixed)
      c3: a hinge between the parts b and c
        b to c by c1 (fixed)
    `
}

test "parts that float free are named" {
  expect report_for(assembly_of(4, [fixed(0, 2), hinge(1, 3)])) == `
    sample: can't be made into a tree

    Parts that aren't connected to the base, a
      b
      d
    `
}

test "the cuts that an MJCF closes get a section, and the rest is unchanged" {
  var design = assembly_of(3, [
    powered(hinge(0, 1)),
    hinge(1, 0, vec3(1.0, 0.0, 0.0)),
    hinge(0, 1),
    hinge(0, 1, vec3(2.0, 0.0, 0.0)),
    fixed(0, 2),
    hinge(0, 2),
  ])
  design.parts[1].name = "world"
  converted = conversion.convert(design)
  closed = `
    Closed again in the MJCF
      c1: on world@c1, with 666,666 mg of link world
      c3: on world@c3, with 666,666 mg of link world
    `
  expect of_conversion(design, converted, has_mjcf: true)
    == of_conversion(design, converted).replace("\nLocked joints", "\n{closed}\n\nLocked joints")
  expect of_conversion(design, converted, has_mjcf: true).contains(closed)
}

test "an MJCF that closes no cut doesn't change the report" {
  design = assembly_of(2, [hinge(0, 1), hinge(0, 1)])
  converted = conversion.convert(design)
  expect of_conversion(design, converted, has_mjcf: true) == of_conversion(design, converted)
}
