// Which parts are fused, and which motors are jammed.
import server/scenarios
import ./helpers { Hinge, assembly_text, block, blocks, check_report }

// The last slat is bolted to the frame. Any motor is on the first one's hinge.
fn louvre(count: Size, pitch: Int, arm: Int, has_motor: Bool) -> Text {
  slats = List.filled_by(count, k => "s{k}")
  var connections = List<Text>()
  for k, slat in slats {
    x = F64(pitch * k)
    foot = Hinge {
      name: "p{k}",
      parts: ["frame", slat],
      point_mm: [x, 0.0, 0.0],
      is_powered: has_motor and k == 0,
    }

    tip = Hinge { name: "q{k}", parts: [slat, "rod"], point_mm: [x, F64(arm), 0.0] }
    connections.push(
      if k == count - 1 {
        "\{\"name\": \"bolt\", \"type\": \"fixed\", \"parts\": [\"frame\", \"{slat}\"]}"
      } else {
        foot.entry()
      }
    )

    connections.push(tip.entry())
  }

  parts = blocks(["frame", "s0", "rod"]) + slats[1..].map(slat => block(slat))
  assembly_text("frame", parts, connections.join(", "))
}

// The report's section on locked joints, if they're those of the slats from `first` on.
fn locked_slats(first: Size, count: Size) -> Text {
  var text = "Locked joints, whose parts can't move against each other and are fused"
  for k in first..count {
    if k < count - 1 { text += "\n  p{k}: a hinge between the parts frame and s{k}" }
    text += "\n  q{k}: a hinge between the parts s{k} and rod"
  }

  text
}

test "a louvre with one slat bolted is one link" with scenarios {
  start = `
    t: 26 parts, 1 link, 0 joints kept, 0 cut, 47 locked
    Mass: 26,000 mg in the parts, 26,000 mg in the links
    Degrees of freedom: 0 in the assembly as drawn, 0 in the tree

    Link   Parent  Joint       Mass  Parts
    frame  -       -      26,000 mg  frame
                                     s0
                                     rod
    `
  rows = List.filled_by(23, k => "{" ".repeat(33)}s{k + 1}\n").join("")
  check_report(louvre(24, 100, 15, has_motor: false), "{start}\n{rows}\n{locked_slats(0, 24)}")
}

test "a motor on a bolted louvre is jammed, and the rest is fused" with scenarios {
  start = `
    t: 14 parts, 2 links, 1 joint kept, 1 cut, 21 locked
    Mass: 14,000 mg in the parts, 14,000 mg in the links
    Degrees of freedom: 0 in the assembly as drawn, 1 in the tree

    Link   Parent  Joint       Mass  Parts
    frame  -       -      13,000 mg  frame
                                     rod
                                     s1
                                     s2
                                     s3
                                     s4
                                     s5
                                     s6
                                     s7
                                     s8
                                     s9
                                     s10
                                     s11
    s0     frame   p0      1,000 mg  s0

    Cut joints
      q0: a hinge between the parts s0 and rod
        Rest of its loop: p0
        Constraints lost: 1, which kept these points together and these axes in line
        Point in link s0: 0 0.01 0 m
        Point in link frame: 0 0.01 0 m
        Axis in both links: 0 0 1
    `
  warnings = "Warnings\n  Powered joint p0 can move in the tree, but the assembly jams it."
  check_report(
    louvre(12, 200, 10, has_motor: true),
    "{start}\n\n{locked_slats(1, 12)}\n\n{warnings}",
  )
}

test "a five-bar's motor with a mistyped axis is jammed" with scenarios {
  source = assembly_text("frame", blocks(["frame", "a", "b", "c", "d"]), `
    {"name": "left", "type": "hinge", "parts": ["frame", "a"],
     "point_mm": [0, 0, 0], "axis": [1, 0, 0],
     "motor": {"torque_nm": 2, "speed_deg_s": 180}},
    {"name": "ab", "type": "hinge", "parts": ["a", "b"],
     "point_mm": [-40, 90, 0], "axis": [0, 0, 1]},
    {"name": "bc", "type": "hinge", "parts": ["b", "c"],
     "point_mm": [50, 170, 0], "axis": [0, 0, 1]},
    {"name": "cd", "type": "hinge", "parts": ["c", "d"],
     "point_mm": [140, 90, 0], "axis": [0, 0, 1]},
    {"name": "right", "type": "hinge", "parts": ["frame", "d"],
     "point_mm": [100, 0, 0], "axis": [0, 0, 1],
     "motor": {"torque_nm": 2, "speed_deg_s": 180}}
    `)
  printed = `
    t: 5 parts, 5 links, 4 joints kept, 1 cut, 0 locked
    Mass: 5,000 mg in the parts, 5,000 mg in the links
    Degrees of freedom: 1 in the assembly as drawn, 4 in the tree

    Link   Parent  Joint      Mass  Parts
    frame  -       -      1,000 mg  frame
    a      frame   left   1,000 mg  a
    d      frame   right  1,000 mg  d
    b      a       ab     1,000 mg  b
    c      b       bc     1,000 mg  c

    Cut joints
      cd: a hinge between the parts c and d
        Rest of its loop: bc, ab, left, right
        Constraints lost: 3, which kept these points together and these axes in line
        Point in link c: 0.09 -0.08 0 m
        Point in link d: 0.04 0.09 0 m
        Axis in both links: 0 0 1

    Warnings
      Powered joint left can move in the tree, but the assembly jams it.
    `
  check_report(source, printed)
}

test "a triangle is fused, though it has a slider along one pin" with scenarios {
  source = assembly_text("frame", blocks(["frame", "mast", "brace", "bush", "pin"]), `
    {"name": "foot", "type": "hinge", "parts": ["frame", "mast"],
     "point_mm": [0, 0, 0], "axis": [0, 0, 1]},
    {"name": "heel", "type": "hinge", "parts": ["frame", "brace"],
     "point_mm": [100, 0, 0], "axis": [0, 0, 1]},
    {"name": "outer", "type": "hinge", "parts": ["brace", "bush"],
     "point_mm": [0, 150, 0], "axis": [0, 0, 1]},
    {"name": "play", "type": "slider", "parts": ["bush", "pin"],
     "point_mm": [0, 150, 0], "axis": [0, 0, 1], "limits_mm": [-50, 50]},
    {"name": "inner", "type": "hinge", "parts": ["pin", "mast"],
     "point_mm": [0, 150, 0], "axis": [0, 0, 1]}
    `)
  printed = `
    t: 5 parts, 2 links, 1 joint kept, 1 cut, 3 locked
    Mass: 5,000 mg in the parts, 5,000 mg in the links
    Degrees of freedom: 1 in the assembly as drawn, 1 in the tree

    Link   Parent  Joint      Mass  Parts
    frame  -       -      3,000 mg  frame
                                    mast
                                    brace
    bush   frame   outer  2,000 mg  bush
                                    pin

    Cut joints
      inner: a hinge between the parts pin and mast
        Rest of its loop: outer
        Constraints lost: none, as the rest of the loop allows just the same motion
        Point in link bush: 0 0 0 m
        Point in link frame: 0 0.15 0 m
        Axis in both links: 0 0 1

    Locked joints, whose parts can't move against each other and are fused
      foot: a hinge between the parts frame and mast
      heel: a hinge between the parts frame and brace
      play: a slider between the parts bush and pin
    `
  check_report(source, printed)
}

test "a hinge whose loop otherwise has only sliders is locked" with scenarios {
  source = assembly_text("frame", blocks(["frame", "bed", "wedge", "ram"]), `
    {"name": "swivel", "type": "hinge", "parts": ["frame", "bed"],
     "point_mm": [0, 0, 0], "axis": [0, 0, 1]},
    {"name": "feed", "type": "slider", "parts": ["bed", "wedge"],
     "point_mm": [0, 0, 0], "axis": [1, 0, 0], "limits_mm": [-50, 50]},
    {"name": "face", "type": "slider", "parts": ["wedge", "ram"],
     "point_mm": [60, 0, 0], "axis": [4, 3, 0], "limits_mm": [-50, 50]},
    {"name": "guide", "type": "slider", "parts": ["frame", "ram"],
     "point_mm": [60, 40, 0], "axis": [0, 1, 0], "limits_mm": [-50, 50]}
    `)
  printed = `
    t: 4 parts, 3 links, 2 joints kept, 1 cut, 1 locked
    Mass: 4,000 mg in the parts, 4,000 mg in the links
    Degrees of freedom: 1 in the assembly as drawn, 2 in the tree

    Link   Parent  Joint      Mass  Parts
    frame  -       -      2,000 mg  frame
                                    bed
    wedge  frame   feed   1,000 mg  wedge
    ram    wedge   face   1,000 mg  ram

    Cut joints
      guide: a slider between the parts frame and ram
        Rest of its loop: feed, face
        Constraints lost: 1, which kept these points on the axis and the links from turning
        Point in link frame: 0.06 0.04 0 m
        Point in link ram: 0 0.04 0 m
        Axis in both links: 0 1 0
        Limits lost: -0.05 to 0.05 m

    Locked joints, whose parts can't move against each other and are fused
      swivel: a hinge between the parts frame and bed
    `
  check_report(source, printed)
}

test "a plate on two loose dowels is fused, and the dowels still spin" with scenarios {
  parts = blocks(["frame", "dowel", "plate"]) + [`{"name": "peg", "mass_mg": 0}`]
  source = assembly_text("frame", parts, `
    {"name": "a", "type": "hinge", "parts": ["frame", "dowel"],
     "point_mm": [0, 0, 0], "axis": [0, 0, 1]},
    {"name": "b", "type": "hinge", "parts": ["dowel", "plate"],
     "point_mm": [0, 0, 10], "axis": [0, 0, 1]},
    {"name": "c", "type": "hinge", "parts": ["frame", "peg"],
     "point_mm": [50, 0, 0], "axis": [0, 0, 1]},
    {"name": "d", "type": "hinge", "parts": ["peg", "plate"],
     "point_mm": [50, 0, 10], "axis": [0, 0, 1]}
    `)
  printed = `
    t: 4 parts, 3 links, 2 joints kept, 2 cut, 0 locked
    Mass: 3,000 mg in the parts, 3,000 mg in the links
    Degrees of freedom: 2 in the assembly as drawn, 2 in the tree

    Link   Parent  Joint      Mass  Parts
    frame  -       -      2,000 mg  frame
                                    plate
    dowel  frame   a      1,000 mg  dowel
    peg    frame   c          0 mg  peg

    Cut joints
      b: a hinge between the parts dowel and plate
        Rest of its loop: a
        Constraints lost: none, as the rest of the loop allows just the same motion
        Point in link dowel: 0 0 0.01 m
        Point in link frame: 0 0 0.01 m
        Axis in both links: 0 0 1
      d: a hinge between the parts peg and plate
        Rest of its loop: c
        Constraints lost: none, as the rest of the loop allows just the same motion
        Point in link peg: 0 0 0.01 m
        Point in link frame: 0.05 0 0.01 m
        Axis in both links: 0 0 1

    Warnings
      Link peg has no mass, so a simulator may drop it.
    `
  check_report(source, printed)
}

test "two motors whose cranks are pinned together twice are both kept" with scenarios {
  source = assembly_text("frame", blocks(["frame", "a", "b"]), `
    {"name": "left", "type": "hinge", "parts": ["frame", "a"],
     "point_mm": [0, 0, 0], "axis": [0, 0, 1],
     "motor": {"torque_nm": 2, "speed_deg_s": 180}},
    {"name": "right", "type": "hinge", "parts": ["frame", "b"],
     "point_mm": [0, 0, 50], "axis": [0, 0, 1],
     "motor": {"torque_nm": 2, "speed_deg_s": 180}},
    {"name": "inner", "type": "hinge", "parts": ["a", "b"],
     "point_mm": [40, 0, 0], "axis": [0, 0, 1]},
    {"name": "outer", "type": "hinge", "parts": ["a", "b"],
     "point_mm": [80, 0, 0], "axis": [0, 0, 1]}
    `)
  printed = `
    t: 3 parts, 3 links, 2 joints kept, 2 cut, 0 locked
    Mass: 3,000 mg in the parts, 3,000 mg in the links
    Degrees of freedom: 1 in the assembly as drawn, 2 in the tree

    Link   Parent  Joint      Mass  Parts
    frame  -       -      1,000 mg  frame
    a      frame   left   1,000 mg  a
    b      frame   right  1,000 mg  b

    Cut joints
      inner: a hinge between the parts a and b
        Rest of its loop: left, right
        Constraints lost: 1, which kept these points together and these axes in line
        Point in link a: 0.04 0 0 m
        Point in link b: 0.04 0 -0.05 m
        Axis in both links: 0 0 1
      outer: a hinge between the parts a and b
        Rest of its loop: left, right
        Constraints lost: 1, which kept these points together and these axes in line
        Point in link a: 0.08 0 0 m
        Point in link b: 0.08 0 -0.05 m
        Axis in both links: 0 0 1
    `
  check_report(source, printed)
}

test "a ram that's drawn at dead center isn't jammed" with scenarios {
  source = assembly_text("frame", blocks(["frame", "crank", "rod", "piston"]), `
    {"name": "main", "type": "hinge", "parts": ["frame", "crank"],
     "point_mm": [0, 0, 0], "axis": [0, 0, 1]},
    {"name": "big_end", "type": "hinge", "parts": ["crank", "rod"],
     "point_mm": [40, 0, 0], "axis": [0, 0, 1]},
    {"name": "small_end", "type": "hinge", "parts": ["rod", "piston"],
     "point_mm": [160, 0, 0], "axis": [0, 0, 1]},
    {"name": "ram", "type": "slider", "parts": ["frame", "piston"],
     "point_mm": [160, 0, 0], "axis": [1, 0, 0], "limits_mm": [-80, 0],
     "motor": {"force_n": 100, "speed_mm_s": 10}}
    `)
  printed = `
    t: 4 parts, 4 links, 3 joints kept, 1 cut, 0 locked
    Mass: 4,000 mg in the parts, 4,000 mg in the links
    Degrees of freedom: 1 in the assembly as drawn, 3 in the tree

    Link    Parent  Joint        Mass  Parts
    frame   -       -        1,000 mg  frame
    piston  frame   ram      1,000 mg  piston
    crank   frame   main     1,000 mg  crank
    rod     crank   big_end  1,000 mg  rod

    Cut joints
      small_end: a hinge between the parts rod and piston
        Rest of its loop: big_end, main, ram
        Constraints lost: 2, which kept these points together and these axes in line
        Point in link rod: 0.12 0 0 m
        Point in link piston: 0 0 0 m
        Axis in both links: 0 0 1
    `
  check_report(source, printed)
}
