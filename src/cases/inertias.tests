// Which inertias get a warning, and how the others are written.
import big
import server/scenarios
import ./four_bars { upright }
import ./helpers { assembly_text, block, check_run, entries, saved }

test "a rounded plate gets a warning, unless it's fused into a real body, and an exact one doesn't"
    with scenarios {
  parts: List<Text> = [
    `{"name": "base", "mass_mg": 1000, "inertia_kg_mm2": {"xx": 10, "yy": 10, "zz": 10}}`,
    `{"name": "lid", "mass_mg": 1000, "inertia_kg_mm2": {"xx": 36, "yy": 16, "zz": 53}}`,
    `{"name": "flap", "mass_mg": 1000, "inertia_kg_mm2": {"xx": 36, "yy": 16, "zz": 52}, `
      + `"rotation_deg": [20, 35, 50]}`,
    `{"name": "shim", "mass_mg": 1000, "inertia_kg_mm2": {"xx": 36, "yy": 16, "zz": 53}}`,
  ]
  source = assembly_text("base", parts, `
    {"name": "a", "type": "hinge", "parts": ["base", "lid"],
     "point_mm": [0, 0, 0], "axis": [0, 0, 1]},
    {"name": "b", "type": "hinge", "parts": ["base", "flap"],
     "point_mm": [100, 0, 0], "axis": [0, 0, 1]},
    {"name": "bolt", "type": "fixed", "parts": ["base", "shim"]}
    `)
  printed = `
    t: 4 parts, 3 links, 2 joints kept, 0 cut, 0 locked
    Mass: 4,000 mg in the parts, 4,000 mg in the links
    Degrees of freedom: 2 in the assembly as drawn, 2 in the tree

    Link  Parent  Joint      Mass  Parts
    base  -       -      2,000 mg  base
                                   shim
    lid   base    a      1,000 mg  lid
    flap  base    b      1,000 mg  flap

    Warnings
      Link lid has an inertia that no real body has. Give its parts' inertia_kg_mm2 to more places.
    `
  check_run(source, "", printed, () => {
    expect (saved("r.urdf").cut_text(`<link name="lid">`).1 else "").cut_text("</link>").0
      .contains(`ixx="0.000036" ixy="0" ixz="0" iyy="0.000016" iyz="0" izz="0.000053"`)
  })
}

// The figures that follow each `opening`, in units of 1e-30 kg m², and in the order that they're
// in.
fn figures_after(text: Str, opening: Str) -> List<List<big.Integer>> {
  text.split_text(opening).list()[1..].map(rest => {
    rest.cut('/').0.replace("\"", " ").words().filter(word => not word.ends_with("=")).map(word => {
      (whole, places) = word.cut('.')
      big.Integer.parse_decimal(whole + (places else "").pad_end(30, '0'))
        else panic("not a number")
    })
  })
}

// These links all lie in the xy plane, so zz is a principal moment.
fn is_possible_if_flat(xx: big.Integer, yy: big.Integer, zz: big.Integer, xy: big.Integer) -> Bool {
  gap_squared = xx.sub(yy).pow(2).add(xy.pow(2).mul_int(4))
  xx.sign() > 0
    and xx.mul(yy).compare(xy.pow(2)) > 0
    and zz.sign() > 0
    and zz.compare(xx.add(yy)) <= 0
    and gap_squared.compare(zz.pow(2)) <= 0
}

test "a wire, a slanted row and a plate's copy are written with possible inertias" with scenarios {
  parts: List<Text> = [
    block("frame"),
    `{"name": "crank", "mass_mg": 2000}`,
    `{"name": "wire", "mass_mg": 60, "inertia_kg_mm2": {"xx": 3e-07, "yy": 1.8, "zz": 1.8}}`,
    `{"name": "plate", "mass_mg": 112107, "inertia_kg_mm2": {"xx": 19, "yy": 269, "zz": 288}}`,
    `{"name": "nut", "mass_mg": 500, "position_mm": [-12.59, 15.54, 0]}`,
    `{"name": "weight", "mass_mg": 10000, "position_mm": [-25.17, 31.09, 0]}`,
  ]

  // The four-bar's rod is the wire, and its rocker is the plate.
  hinges = entries(upright.hinges()).replace("rod", "wire").replace("rocker", "plate")
  source = assembly_text(
    "frame",
    parts,
    hinges + ", " + `
      {"name": "x", "type": "fixed", "parts": ["crank", "nut"]},
      {"name": "y", "type": "fixed", "parts": ["crank", "weight"]}
      `,
  )
  printed = `
    t: 6 parts, 4 links, 3 joints kept, 1 cut, 0 locked
    Mass: 125,667 mg in the parts, 125,667 mg in the links
    Degrees of freedom: 1 in the assembly as drawn, 3 in the tree

    Link    Parent  Joint        Mass  Parts
    frame   -       -        1,000 mg  frame
    weight  frame   drive   12,500 mg  crank
                                       nut
                                       weight
    wire    weight  elbow       60 mg  wire
    plate   wire    knee   112,107 mg  plate

    Cut joints
      pivot: a hinge between the parts frame and plate
        Rest of its loop: drive, elbow, knee
        Constraints lost: 2, which kept these points together and these axes in line
        Point in link frame: 0.1 0 0 m
        Point in link plate: 0 -0.08 0 m
        Axis in both links: 0 0 1

    Closed again in the MJCF
      pivot: on plate@pivot, with 56,053 mg of link plate
    `
  check_run(source, "--mjcf r.xml", printed, () => {
    (links, bodies) =
      (figures_after(saved("r.urdf"), "<inertia "), figures_after(saved("r.xml"), "fullinertia="))
    expect links.size == 4 and bodies.size == 5
    for each in links {
      expect is_possible_if_flat(each[0], each[3], each[5], each[1])
    }

    for each in bodies {
      expect is_possible_if_flat(each[0], each[1], each[2], each[3])
    }
  })
}
