// The owner's worked examples, each from its assembly file to its URDF and its whole report.
import ./assembly_file
import ./conversion
import ./report
import ./urdf

// Parts of one gram that get no warning.
fn blocks(names: [Str]) -> Text {
  body = `"mass_mg": 1000, "inertia_kg_mm2": {"xx": 1, "yy": 1, "zz": 1}`
  names.map(name => "\{\"name\": \"{name}\", {body}}").join(", ")
}

// Returns the URDF and the report.
fn texts_for(parts: Str, connections: Str) -> (Text, Text) {
  lists = "\"parts\": [{parts}], \"connections\": [{connections}]"
  design = assembly_file.read(`{"name": "t", "base": "base", ` + lists + "}")
  converted = conversion.convert(design)
  (urdf.write(design, converted.built), report.of_conversion(design, converted).trim())
}

// The joint's type, and then the attributes of its limit element, if it has one.
fn joint_in(description: Str, name: Str) -> Text? {
  joint = (try description.cut_text("<joint name=\"{name}\" type=\"").1).cut_text("</joint>").0
  limit = joint.cut_text("<limit").1 else ""
  "{joint.cut('"').0}{limit.cut('/').0}"
}

test "a motor gets its bearing's stops" {
  (description, printed) = texts_for(blocks(["base", "arm"]), `
    {"name": "bearing", "type": "hinge", "parts": ["base", "arm"],
     "point_mm": [0, 0, 40], "axis": [0, 0, 1], "limits_deg": [-30, 90]},
    {"name": "shoulder", "type": "hinge", "parts": ["base", "arm"],
     "point_mm": [0, 0, 0], "axis": [0, 0, 1],
     "motor": {"torque_nm": 2, "speed_deg_s": 180}}
    `)
  expect joint_in(description, "shoulder")
    == `revolute lower="-0.523598776" upper="1.570796327" effort="2" velocity="3.141592654"`
  expect printed == `
    t: 2 parts, 2 links, 1 joint kept, 1 cut, 0 locked
    Mass: 2,000 mg in the parts, 2,000 mg in the links
    Degrees of freedom: 1 in the assembly as drawn, 1 in the tree

    Link  Parent  Joint         Mass  Parts
    base  -       -         1,000 mg  base
    arm   base    shoulder  1,000 mg  arm

    Cut joints
      bearing: a hinge between the parts base and arm
        Rest of its loop: shoulder
        Constraints lost: none, as the rest of the loop allows just the same motion
        Point in link base: 0 0 0.04 m
        Point in link arm: 0 0 0.04 m
        Axis in both links: 0 0 1
        Limits passed to shoulder: -0.523598776 to 1.570796327 rad
    `
}

test "a screw runs only as far as both of its rails" {
  (description, printed) = texts_for(blocks(["base", "car"]), `
    {"name": "near", "type": "slider", "parts": ["base", "car"],
     "point_mm": [0, 50, 0], "axis": [1, 0, 0], "limits_mm": [-30, 250]},
    {"name": "screw", "type": "slider", "parts": ["base", "car"],
     "point_mm": [0, 0, 0], "axis": [1, 0, 0], "limits_mm": [-50, 400],
     "motor": {"force_n": 100, "speed_mm_s": 10}},
    {"name": "far", "type": "slider", "parts": ["base", "car"],
     "point_mm": [0, -50, 0], "axis": [-1, 0, 0], "limits_mm": [-300, 20]}
    `)
  expect joint_in(description, "screw")
    == `prismatic lower="-0.02" upper="0.25" effort="100" velocity="0.01"`
  expect printed == `
    t: 2 parts, 2 links, 1 joint kept, 2 cut, 0 locked
    Mass: 2,000 mg in the parts, 2,000 mg in the links
    Degrees of freedom: 1 in the assembly as drawn, 1 in the tree

    Link  Parent  Joint      Mass  Parts
    base  -       -      1,000 mg  base
    car   base    screw  1,000 mg  car

    Cut joints
      near: a slider between the parts base and car
        Rest of its loop: screw
        Constraints lost: none, as the rest of the loop allows just the same motion
        Point in link base: 0 0.05 0 m
        Point in link car: 0 0.05 0 m
        Axis in both links: 1 0 0
        Limits passed to screw: -0.03 to 0.25 m
      far: a slider between the parts base and car
        Rest of its loop: screw
        Constraints lost: none, as the rest of the loop allows just the same motion
        Point in link base: 0 -0.05 0 m
        Point in link car: 0 -0.05 0 m
        Axis in both links: -1 0 0
        Limits passed to screw: -0.02 to 0.3 m
    `
}

test "swapped sides mirror the limits, and an opposite axis mirrors them back" {
  (description, printed) = texts_for(blocks(["door", "base", "leaf"]), `
    {"name": "top", "type": "hinge", "parts": ["door", "base"],
     "point_mm": [0, 0, 0], "axis": [0, 0, 1]},
    {"name": "bolt", "type": "fixed", "parts": ["door", "leaf"]},
    {"name": "mid", "type": "hinge", "parts": ["base", "leaf"],
     "point_mm": [0, 0, -100], "axis": [0, 0, 1], "limits_deg": [0, 90]},
    {"name": "low", "type": "hinge", "parts": ["base", "door"],
     "point_mm": [0, 0, -200], "axis": [0, 0, -1], "limits_deg": [-45, 120]}
    `)
  expect joint_in(description, "top")
    == `revolute lower="-0.785398163" upper="0" effort="0" velocity="1000"`
  expect description.contains(`<axis xyz="0 0 -1"/>`)
  expect printed == `
    t: 3 parts, 2 links, 1 joint kept, 2 cut, 0 locked
    Mass: 3,000 mg in the parts, 3,000 mg in the links
    Degrees of freedom: 1 in the assembly as drawn, 1 in the tree

    Link  Parent  Joint      Mass  Parts
    base  -       -      1,000 mg  base
    door  base    top    2,000 mg  door
                                   leaf

    Cut joints
      mid: a hinge between the parts base and leaf
        Rest of its loop: top
        Constraints lost: none, as the rest of the loop allows just the same motion
        Point in link base: 0 0 -0.1 m
        Point in link door: 0 0 -0.1 m
        Axis in both links: 0 0 1
        Limits passed to top: -1.570796327 to 0 rad
      low: a hinge between the parts base and door
        Rest of its loop: top
        Constraints lost: none, as the rest of the loop allows just the same motion
        Point in link base: 0 0 -0.2 m
        Point in link door: 0 0 -0.2 m
        Axis in both links: 0 0 -1
        Limits passed to top: -0.785398163 to 2.094395102 rad
    `
}

test "limits are lost over two joints, or along with a constraint" {
  (description, printed) = texts_for(blocks(["base", "pin", "arm", "cam"]), `
    {"name": "a", "type": "hinge", "parts": ["base", "pin"],
     "point_mm": [0, 0, 0], "axis": [0, 0, 1]},
    {"name": "b", "type": "hinge", "parts": ["pin", "arm"],
     "point_mm": [0, 0, 10], "axis": [0, 0, 1]},
    {"name": "stop", "type": "hinge", "parts": ["base", "arm"],
     "point_mm": [0, 0, 20], "axis": [0, 0, 1], "limits_deg": [0, 90]},
    {"name": "drive", "type": "hinge", "parts": ["base", "cam"],
     "point_mm": [100, 0, 0], "axis": [0, 0, 1],
     "motor": {"torque_nm": 2, "speed_deg_s": 180}},
    {"name": "peg", "type": "hinge", "parts": ["base", "cam"],
     "point_mm": [140, 0, 0], "axis": [0, 0, 1], "limits_deg": [-45, 45]}
    `)
  expect joint_in(description, "a") == "continuous" and joint_in(description, "b") == "continuous"
  expect joint_in(description, "drive") == `continuous effort="2" velocity="3.141592654"`
  expect printed == `
    t: 4 parts, 4 links, 3 joints kept, 2 cut, 0 locked
    Mass: 4,000 mg in the parts, 4,000 mg in the links
    Degrees of freedom: 2 in the assembly as drawn, 3 in the tree

    Link  Parent  Joint      Mass  Parts
    base  -       -      1,000 mg  base
    cam   base    drive  1,000 mg  cam
    pin   base    a      1,000 mg  pin
    arm   pin     b      1,000 mg  arm

    Cut joints
      stop: a hinge between the parts base and arm
        Rest of its loop: a, b
        Constraints lost: none, as the rest of the loop allows just the same motion
        Point in link base: 0 0 0.02 m
        Point in link arm: 0 0 0.01 m
        Axis in both links: 0 0 1
        Limits lost: 0 to 1.570796327 rad
      peg: a hinge between the parts base and cam
        Rest of its loop: drive
        Constraints lost: 1, which kept these points together and these axes in line
        Point in link base: 0.14 0 0 m
        Point in link cam: 0.04 0 0 m
        Axis in both links: 0 0 1
        Limits lost: -0.785398163 to 0.785398163 rad

    Warnings
      Powered joint drive can move in the tree, but the assembly jams it.
    `
}

test "a joint whose stops meet is kept, with a warning" {
  (description, printed) = texts_for(blocks(["base", "car"]), `
    {"name": "left", "type": "slider", "parts": ["base", "car"],
     "point_mm": [0, 0, 0], "axis": [1, 0, 0], "limits_mm": [0, 50],
     "motor": {"force_n": 100, "speed_mm_s": 10}},
    {"name": "right", "type": "slider", "parts": ["car", "base"],
     "point_mm": [0, 90, 0], "axis": [1, 0, 0], "limits_mm": [0, 50]}
    `)
  expect joint_in(description, "left")
    == `prismatic lower="0" upper="0" effort="100" velocity="0.01"`
  expect printed == `
    t: 2 parts, 2 links, 1 joint kept, 1 cut, 0 locked
    Mass: 2,000 mg in the parts, 2,000 mg in the links
    Degrees of freedom: 1 in the assembly as drawn, 1 in the tree

    Link  Parent  Joint      Mass  Parts
    base  -       -      1,000 mg  base
    car   base    left   1,000 mg  car

    Cut joints
      right: a slider between the parts car and base
        Rest of its loop: left
        Constraints lost: none, as the rest of the loop allows just the same motion
        Point in link car: 0 0.09 0 m
        Point in link base: 0 0.09 0 m
        Axis in both links: 1 0 0
        Limits passed to left: -0.05 to 0 m

    Warnings
      Joint left has no travel, as its stops meet.
    `
}

test "a rounded plate gets a warning, unless it's fused into a real body, and an exact one doesn't" {
  parts = `
    {"name": "base", "mass_mg": 1000, "inertia_kg_mm2": {"xx": 10, "yy": 10, "zz": 10}},
    {"name": "lid", "mass_mg": 1000, "inertia_kg_mm2": {"xx": 36, "yy": 16, "zz": 53}},
    {"name": "flap", "mass_mg": 1000, "inertia_kg_mm2": {"xx": 36, "yy": 16, "zz": 52},
     "rotation_deg": [20, 35, 50]},
    {"name": "shim", "mass_mg": 1000, "inertia_kg_mm2": {"xx": 36, "yy": 16, "zz": 53}}
    `
  (description, printed) = texts_for(parts, `
    {"name": "a", "type": "hinge", "parts": ["base", "lid"],
     "point_mm": [0, 0, 0], "axis": [0, 0, 1]},
    {"name": "b", "type": "hinge", "parts": ["base", "flap"],
     "point_mm": [100, 0, 0], "axis": [0, 0, 1]},
    {"name": "bolt", "type": "fixed", "parts": ["base", "shim"]}
    `)
  expect (description.cut_text(`<link name="lid">`).1 else "").cut_text("</link>").0
    .contains(`ixx="0.000036" ixy="0" ixz="0" iyy="0.000016" iyz="0" izz="0.000053"`)
  expect printed == `
    t: 4 parts, 3 links, 2 joints kept, 0 cut, 0 locked
    Mass: 4,000 mg in the parts, 4,000 mg in the links
    Degrees of freedom: 2 in the assembly as drawn, 2 in the tree

    Link  Parent  Joint      Mass  Parts
    base  -       -      2,000 mg  base
                                   shim
    lid   base    a      1,000 mg  lid
    flap  base    b      1,000 mg  flap

    Warnings
      Link lid has an inertia that no real body has. Give its parts' inertia_kg_mm2 to more places.
    `
}
