// The owner's worked examples of stops and inertias.
import server/scenarios
import ./cases/helpers { assembly_text, blocks, check_run, saved, urdf_joint }

test "a motor gets its bearing's stops" with scenarios {
  source = assembly_text("base", blocks(["base", "arm"]), `
    {"name": "bearing", "type": "hinge", "parts": ["base", "arm"],
     "point_mm": [0, 0, 40], "axis": [0, 0, 1], "limits_deg": [-30, 90]},
    {"name": "shoulder", "type": "hinge", "parts": ["base", "arm"],
     "point_mm": [0, 0, 0], "axis": [0, 0, 1],
     "motor": {"torque_nm": 2, "speed_deg_s": 180}}
    `)
  printed = `
    t: 2 parts, 2 links, 1 joint kept, 1 cut, 0 locked
    Mass: 2,000 mg in the parts, 2,000 mg in the links
    Degrees of freedom: 1 in the assembly as drawn, 1 in the tree

    Link  Parent  Joint         Mass  Parts
    base  -       -         1,000 mg  base
    arm   base    shoulder  1,000 mg  arm

    Cut joints
      bearing: a hinge between the parts base and arm
        Rest of its loop: shoulder
        Constraints lost: none, as the rest of the loop allows just the same motion
        Point in link base: 0 0 0.04 m
        Point in link arm: 0 0 0.04 m
        Axis in both links: 0 0 1
        Limits passed to shoulder: -0.523598776 to 1.570796327 rad
    `
  check_run(source, "", printed, () => {
    expect urdf_joint("shoulder").kind == "revolute"
    expect urdf_joint("shoulder").limit
      == `lower="-0.523598776" upper="1.570796327" effort="2" velocity="3.141592654"`
  })
}

test "a screw runs only as far as both of its rails" with scenarios {
  source = assembly_text("base", blocks(["base", "car"]), `
    {"name": "near", "type": "slider", "parts": ["base", "car"],
     "point_mm": [0, 50, 0], "axis": [1, 0, 0], "limits_mm": [-30, 250]},
    {"name": "screw", "type": "slider", "parts": ["base", "car"],
     "point_mm": [0, 0, 0], "axis": [1, 0, 0], "limits_mm": [-50, 400],
     "motor": {"force_n": 100, "speed_mm_s": 10}},
    {"name": "far", "type": "slider", "parts": ["base", "car"],
     "point_mm": [0, -50, 0], "axis": [-1, 0, 0], "limits_mm": [-300, 20]}
    `)
  printed = `
    t: 2 parts, 2 links, 1 joint kept, 2 cut, 0 locked
    Mass: 2,000 mg in the parts, 2,000 mg in the links
    Degrees of freedom: 1 in the assembly as drawn, 1 in the tree

    Link  Parent  Joint      Mass  Parts
    base  -       -      1,000 mg  base
    car   base    screw  1,000 mg  car

    Cut joints
      near: a slider between the parts base and car
        Rest of its loop: screw
        Constraints lost: none, as the rest of the loop allows just the same motion
        Point in link base: 0 0.05 0 m
        Point in link car: 0 0.05 0 m
        Axis in both links: 1 0 0
        Limits passed to screw: -0.03 to 0.25 m
      far: a slider between the parts base and car
        Rest of its loop: screw
        Constraints lost: none, as the rest of the loop allows just the same motion
        Point in link base: 0 -0.05 0 m
        Point in link car: 0 -0.05 0 m
        Axis in both links: -1 0 0
        Limits passed to screw: -0.02 to 0.3 m
    `
  check_run(source, "", printed, () => {
    expect urdf_joint("screw").kind == "prismatic"
    expect urdf_joint("screw").limit == `lower="-0.02" upper="0.25" effort="100" velocity="0.01"`
  })
}

test "swapped sides mirror the limits, and an opposite axis mirrors them back" with scenarios {
  source = assembly_text("base", blocks(["door", "base", "leaf"]), `
    {"name": "top", "type": "hinge", "parts": ["door", "base"],
     "point_mm": [0, 0, 0], "axis": [0, 0, 1]},
    {"name": "bolt", "type": "fixed", "parts": ["door", "leaf"]},
    {"name": "mid", "type": "hinge", "parts": ["base", "leaf"],
     "point_mm": [0, 0, -100], "axis": [0, 0, 1], "limits_deg": [0, 90]},
    {"name": "low", "type": "hinge", "parts": ["base", "door"],
     "point_mm": [0, 0, -200], "axis": [0, 0, -1], "limits_deg": [-45, 120]}
    `)
  printed = `
    t: 3 parts, 2 links, 1 joint kept, 2 cut, 0 locked
    Mass: 3,000 mg in the parts, 3,000 mg in the links
    Degrees of freedom: 1 in the assembly as drawn, 1 in the tree

    Link  Parent  Joint      Mass  Parts
    base  -       -      1,000 mg  base
    door  base    top    2,000 mg  door
                                   leaf

    Cut joints
      mid: a hinge between the parts base and leaf
        Rest of its loop: top
        Constraints lost: none, as the rest of the loop allows just the same motion
        Point in link base: 0 0 -0.1 m
        Point in link door: 0 0 -0.1 m
        Axis in both links: 0 0 1
        Limits passed to top: -1.570796327 to 0 rad
      low: a hinge between the parts base and door
        Rest of its loop: top
        Constraints lost: none, as the rest of the loop allows just the same motion
        Point in link base: 0 0 -0.2 m
        Point in link door: 0 0 -0.2 m
        Axis in both links: 0 0 -1
        Limits passed to top: -0.785398163 to 2.094395102 rad
    `
  check_run(source, "", printed, () => {
    expect urdf_joint("top").kind == "revolute"
    expect urdf_joint("top").limit == `lower="-0.785398163" upper="0" effort="0" velocity="1000"`
    expect urdf_joint("top").axis == "0 0 -1"
  })
}

test "limits are lost over two joints, or along with a constraint" with scenarios {
  source = assembly_text("base", blocks(["base", "pin", "arm", "cam"]), `
    {"name": "a", "type": "hinge", "parts": ["base", "pin"],
     "point_mm": [0, 0, 0], "axis": [0, 0, 1]},
    {"name": "b", "type": "hinge", "parts": ["pin", "arm"],
     "point_mm": [0, 0, 10], "axis": [0, 0, 1]},
    {"name": "stop", "type": "hinge", "parts": ["base", "arm"],
     "point_mm": [0, 0, 20], "axis": [0, 0, 1], "limits_deg": [0, 90]},
    {"name": "drive", "type": "hinge", "parts": ["base", "cam"],
     "point_mm": [100, 0, 0], "axis": [0, 0, 1],
     "motor": {"torque_nm": 2, "speed_deg_s": 180}},
    {"name": "peg", "type": "hinge", "parts": ["base", "cam"],
     "point_mm": [140, 0, 0], "axis": [0, 0, 1], "limits_deg": [-45, 45]}
    `)
  printed = `
    t: 4 parts, 4 links, 3 joints kept, 2 cut, 0 locked
    Mass: 4,000 mg in the parts, 4,000 mg in the links
    Degrees of freedom: 2 in the assembly as drawn, 3 in the tree

    Link  Parent  Joint      Mass  Parts
    base  -       -      1,000 mg  base
    cam   base    drive  1,000 mg  cam
    pin   base    a      1,000 mg  pin
    arm   pin     b      1,000 mg  arm

    Cut joints
      stop: a hinge between the parts base and arm
        Rest of its loop: a, b
        Constraints lost: none, as the rest of the loop allows just the same motion
        Point in link base: 0 0 0.02 m
        Point in link arm: 0 0 0.01 m
        Axis in both links: 0 0 1
        Limits lost: 0 to 1.570796327 rad
      peg: a hinge between the parts base and cam
        Rest of its loop: drive
        Constraints lost: 1, which kept these points together and these axes in line
        Point in link base: 0.14 0 0 m
        Point in link cam: 0.04 0 0 m
        Axis in both links: 0 0 1
        Limits lost: -0.785398163 to 0.785398163 rad

    Warnings
      Powered joint drive can move in the tree, but the assembly jams it.
    `
  check_run(source, "", printed, () => {
    for name in ["a", "b"] {
      expect urdf_joint(name).kind == "continuous" and urdf_joint(name).limit is none
    }

    expect urdf_joint("drive").kind == "continuous"
    expect urdf_joint("drive").limit == `effort="2" velocity="3.141592654"`
  })
}

test "a joint whose stops meet is kept, with a warning" with scenarios {
  source = assembly_text("base", blocks(["base", "car"]), `
    {"name": "left", "type": "slider", "parts": ["base", "car"],
     "point_mm": [0, 0, 0], "axis": [1, 0, 0], "limits_mm": [0, 50],
     "motor": {"force_n": 100, "speed_mm_s": 10}},
    {"name": "right", "type": "slider", "parts": ["car", "base"],
     "point_mm": [0, 90, 0], "axis": [1, 0, 0], "limits_mm": [0, 50]}
    `)
  printed = `
    t: 2 parts, 2 links, 1 joint kept, 1 cut, 0 locked
    Mass: 2,000 mg in the parts, 2,000 mg in the links
    Degrees of freedom: 1 in the assembly as drawn, 1 in the tree

    Link  Parent  Joint      Mass  Parts
    base  -       -      1,000 mg  base
    car   base    left   1,000 mg  car

    Cut joints
      right: a slider between the parts car and base
        Rest of its loop: left
        Constraints lost: none, as the rest of the loop allows just the same motion
        Point in link car: 0 0.09 0 m
        Point in link base: 0 0.09 0 m
        Axis in both links: 1 0 0
        Limits passed to left: -0.05 to 0 m

    Warnings
      Joint left has no travel, as its stops meet.
    `
  check_run(source, "", printed, () => {
    expect urdf_joint("left").kind == "prismatic"
    expect urdf_joint("left").limit == `lower="0" upper="0" effort="100" velocity="0.01"`
  })
}

test "a rounded plate gets a warning, unless it's fused into a real body, and an exact one doesn't"
    with scenarios {
  parts: List<Text> = [
    `{"name": "base", "mass_mg": 1000, "inertia_kg_mm2": {"xx": 10, "yy": 10, "zz": 10}}`,
    `{"name": "lid", "mass_mg": 1000, "inertia_kg_mm2": {"xx": 36, "yy": 16, "zz": 53}}`,
    `{"name": "flap", "mass_mg": 1000, "inertia_kg_mm2": {"xx": 36, "yy": 16, "zz": 52}, `
      + `"rotation_deg": [20, 35, 50]}`,
    `{"name": "shim", "mass_mg": 1000, "inertia_kg_mm2": {"xx": 36, "yy": 16, "zz": 53}}`,
  ]
  source = assembly_text("base", parts, `
    {"name": "a", "type": "hinge", "parts": ["base", "lid"],
     "point_mm": [0, 0, 0], "axis": [0, 0, 1]},
    {"name": "b", "type": "hinge", "parts": ["base", "flap"],
     "point_mm": [100, 0, 0], "axis": [0, 0, 1]},
    {"name": "bolt", "type": "fixed", "parts": ["base", "shim"]}
    `)
  printed = `
    t: 4 parts, 3 links, 2 joints kept, 0 cut, 0 locked
    Mass: 4,000 mg in the parts, 4,000 mg in the links
    Degrees of freedom: 2 in the assembly as drawn, 2 in the tree

    Link  Parent  Joint      Mass  Parts
    base  -       -      2,000 mg  base
                                   shim
    lid   base    a      1,000 mg  lid
    flap  base    b      1,000 mg  flap

    Warnings
      Link lid has an inertia that no real body has. Give its parts' inertia_kg_mm2 to more places.
    `
  check_run(source, "", printed, () => {
    expect (saved("r.urdf").cut_text(`<link name="lid">`).1 else "").cut_text("</link>").0
      .contains(`ixx="0.000036" ixy="0" ixz="0" iyy="0.000016" iyz="0" izz="0.000053"`)
  })
}
