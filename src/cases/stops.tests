// What becomes of a cut joint's limits, and of stops that meet.
import server/scenarios
import ./four_bars { four_bar_text, upright }
import ./helpers {
  Hinge, assembly_text, block, blocks, body_in, check_report, check_run, saved, urdf_joint,
}

test "a motor gets its bearing's stops" with scenarios {
  source = assembly_text("base", blocks(["base", "arm"]), `
    {"name": "bearing", "type": "hinge", "parts": ["base", "arm"],
     "point_mm": [0, 0, 40], "axis": [0, 0, 1], "limits_deg": [-30, 90]},
    {"name": "shoulder", "type": "hinge", "parts": ["base", "arm"],
     "point_mm": [0, 0, 0], "axis": [0, 0, 1],
     "motor": {"torque_nm": 2, "speed_deg_s": 180}}
    `)
  printed = `
    t: 2 parts, 2 links, 1 joint kept, 1 cut, 0 locked
    Mass: 2,000 mg in the parts, 2,000 mg in the links
    Degrees of freedom: 1 in the assembly as drawn, 1 in the tree

    Link  Parent  Joint         Mass  Parts
    base  -       -         1,000 mg  base
    arm   base    shoulder  1,000 mg  arm

    Cut joints
      bearing: a hinge between the parts base and arm
        Rest of its loop: shoulder
        Constraints lost: none, as the rest of the loop allows just the same motion
        Point in link base: 0 0 0.04 m
        Point in link arm: 0 0 0.04 m
        Axis in both links: 0 0 1
        Limits passed to shoulder: -0.523598776 to 1.570796327 rad
    `
  check_run(source, "", printed, () => {
    expect urdf_joint("shoulder").kind == "revolute"
    expect urdf_joint("shoulder").limit
      == `lower="-0.523598776" upper="1.570796327" effort="2" velocity="3.141592654"`
  })
}

test "a screw runs only as far as both of its rails" with scenarios {
  source = assembly_text("base", blocks(["base", "car"]), `
    {"name": "near", "type": "slider", "parts": ["base", "car"],
     "point_mm": [0, 50, 0], "axis": [1, 0, 0], "limits_mm": [-30, 250]},
    {"name": "screw", "type": "slider", "parts": ["base", "car"],
     "point_mm": [0, 0, 0], "axis": [1, 0, 0], "limits_mm": [-50, 400],
     "motor": {"force_n": 100, "speed_mm_s": 10}},
    {"name": "far", "type": "slider", "parts": ["base", "car"],
     "point_mm": [0, -50, 0], "axis": [-1, 0, 0], "limits_mm": [-300, 20]}
    `)
  printed = `
    t: 2 parts, 2 links, 1 joint kept, 2 cut, 0 locked
    Mass: 2,000 mg in the parts, 2,000 mg in the links
    Degrees of freedom: 1 in the assembly as drawn, 1 in the tree

    Link  Parent  Joint      Mass  Parts
    base  -       -      1,000 mg  base
    car   base    screw  1,000 mg  car

    Cut joints
      near: a slider between the parts base and car
        Rest of its loop: screw
        Constraints lost: none, as the rest of the loop allows just the same motion
        Point in link base: 0 0.05 0 m
        Point in link car: 0 0.05 0 m
        Axis in both links: 1 0 0
        Limits passed to screw: -0.03 to 0.25 m
      far: a slider between the parts base and car
        Rest of its loop: screw
        Constraints lost: none, as the rest of the loop allows just the same motion
        Point in link base: 0 -0.05 0 m
        Point in link car: 0 -0.05 0 m
        Axis in both links: -1 0 0
        Limits passed to screw: -0.02 to 0.3 m
    `
  check_run(source, "", printed, () => {
    expect urdf_joint("screw").kind == "prismatic"
    expect urdf_joint("screw").limit == `lower="-0.02" upper="0.25" effort="100" velocity="0.01"`
  })
}

test "swapped sides mirror the limits, and an opposite axis mirrors them back" with scenarios {
  source = assembly_text("base", blocks(["door", "base", "leaf"]), `
    {"name": "top", "type": "hinge", "parts": ["door", "base"],
     "point_mm": [0, 0, 0], "axis": [0, 0, 1]},
    {"name": "bolt", "type": "fixed", "parts": ["door", "leaf"]},
    {"name": "mid", "type": "hinge", "parts": ["base", "leaf"],
     "point_mm": [0, 0, -100], "axis": [0, 0, 1], "limits_deg": [0, 90]},
    {"name": "low", "type": "hinge", "parts": ["base", "door"],
     "point_mm": [0, 0, -200], "axis": [0, 0, -1], "limits_deg": [-45, 120]}
    `)
  printed = `
    t: 3 parts, 2 links, 1 joint kept, 2 cut, 0 locked
    Mass: 3,000 mg in the parts, 3,000 mg in the links
    Degrees of freedom: 1 in the assembly as drawn, 1 in the tree

    Link  Parent  Joint      Mass  Parts
    base  -       -      1,000 mg  base
    door  base    top    2,000 mg  door
                                   leaf

    Cut joints
      mid: a hinge between the parts base and leaf
        Rest of its loop: top
        Constraints lost: none, as the rest of the loop allows just the same motion
        Point in link base: 0 0 -0.1 m
        Point in link door: 0 0 -0.1 m
        Axis in both links: 0 0 1
        Limits passed to top: -1.570796327 to 0 rad
      low: a hinge between the parts base and door
        Rest of its loop: top
        Constraints lost: none, as the rest of the loop allows just the same motion
        Point in link base: 0 0 -0.2 m
        Point in link door: 0 0 -0.2 m
        Axis in both links: 0 0 -1
        Limits passed to top: -0.785398163 to 2.094395102 rad
    `
  check_run(source, "", printed, () => {
    expect urdf_joint("top").kind == "revolute"
    expect urdf_joint("top").limit == `lower="-0.785398163" upper="0" effort="0" velocity="1000"`
    expect urdf_joint("top").axis == "0 0 -1"
  })
}

test "a named bearing passes its limits to the later one" with scenarios {
  source = assembly_text("post", blocks(["post", "door"]), `
    {"name": "top", "type": "hinge", "parts": ["post", "door"],
     "point_mm": [0, 0, 900], "axis": [0, 0, 1], "limits_deg": [0, 120]},
    {"name": "bottom", "type": "hinge", "parts": ["door", "post"],
     "point_mm": [0, 0, 100], "axis": [0, 0, 1], "limits_deg": [-90, 10]}
    `)
  printed = `
    t: 2 parts, 2 links, 1 joint kept, 1 cut, 0 locked
    Mass: 2,000 mg in the parts, 2,000 mg in the links
    Degrees of freedom: 1 in the assembly as drawn, 1 in the tree

    Link  Parent  Joint       Mass  Parts
    post  -       -       1,000 mg  post
    door  post    bottom  1,000 mg  door

    Cut joints
      top: a hinge between the parts post and door
        Rest of its loop: bottom
        Constraints lost: none, as the rest of the loop allows just the same motion
        Point in link post: 0 0 0.9 m
        Point in link door: 0 0 0.8 m
        Axis in both links: 0 0 1
        Limits passed to bottom: -2.094395102 to 0 rad
    `
  check_run(source, "--cut top", printed, () => {
    expect urdf_joint("bottom").axis == "0 0 -1"
    expect urdf_joint("bottom").limit == `lower="-1.570796327" upper="0" effort="0" velocity="1000"`
  })
}

test "limits are lost over two joints, or along with a constraint" with scenarios {
  source = assembly_text("base", blocks(["base", "pin", "arm", "cam"]), `
    {"name": "a", "type": "hinge", "parts": ["base", "pin"],
     "point_mm": [0, 0, 0], "axis": [0, 0, 1]},
    {"name": "b", "type": "hinge", "parts": ["pin", "arm"],
     "point_mm": [0, 0, 10], "axis": [0, 0, 1]},
    {"name": "stop", "type": "hinge", "parts": ["base", "arm"],
     "point_mm": [0, 0, 20], "axis": [0, 0, 1], "limits_deg": [0, 90]},
    {"name": "drive", "type": "hinge", "parts": ["base", "cam"],
     "point_mm": [100, 0, 0], "axis": [0, 0, 1],
     "motor": {"torque_nm": 2, "speed_deg_s": 180}},
    {"name": "peg", "type": "hinge", "parts": ["base", "cam"],
     "point_mm": [140, 0, 0], "axis": [0, 0, 1], "limits_deg": [-45, 45]}
    `)
  printed = `
    t: 4 parts, 4 links, 3 joints kept, 2 cut, 0 locked
    Mass: 4,000 mg in the parts, 4,000 mg in the links
    Degrees of freedom: 2 in the assembly as drawn, 3 in the tree

    Link  Parent  Joint      Mass  Parts
    base  -       -      1,000 mg  base
    cam   base    drive  1,000 mg  cam
    pin   base    a      1,000 mg  pin
    arm   pin     b      1,000 mg  arm

    Cut joints
      stop: a hinge between the parts base and arm
        Rest of its loop: a, b
        Constraints lost: none, as the rest of the loop allows just the same motion
        Point in link base: 0 0 0.02 m
        Point in link arm: 0 0 0.01 m
        Axis in both links: 0 0 1
        Limits lost: 0 to 1.570796327 rad
      peg: a hinge between the parts base and cam
        Rest of its loop: drive
        Constraints lost: 1, which kept these points together and these axes in line
        Point in link base: 0.14 0 0 m
        Point in link cam: 0.04 0 0 m
        Axis in both links: 0 0 1
        Limits lost: -0.785398163 to 0.785398163 rad

    Warnings
      Powered joint drive can move in the tree, but the assembly jams it.
    `
  check_run(source, "", printed, () => {
    for name in ["a", "b"] {
      expect urdf_joint(name).kind == "continuous" and urdf_joint(name).limit is none
    }

    expect urdf_joint("drive").kind == "continuous"
    expect urdf_joint("drive").limit == `effort="2" velocity="3.141592654"`
  })
}

test "a joint whose stops meet is kept, with a warning" with scenarios {
  source = assembly_text("base", blocks(["base", "car"]), `
    {"name": "left", "type": "slider", "parts": ["base", "car"],
     "point_mm": [0, 0, 0], "axis": [1, 0, 0], "limits_mm": [0, 50],
     "motor": {"force_n": 100, "speed_mm_s": 10}},
    {"name": "right", "type": "slider", "parts": ["car", "base"],
     "point_mm": [0, 90, 0], "axis": [1, 0, 0], "limits_mm": [0, 50]}
    `)
  printed = `
    t: 2 parts, 2 links, 1 joint kept, 1 cut, 0 locked
    Mass: 2,000 mg in the parts, 2,000 mg in the links
    Degrees of freedom: 1 in the assembly as drawn, 1 in the tree

    Link  Parent  Joint      Mass  Parts
    base  -       -      1,000 mg  base
    car   base    left   1,000 mg  car

    Cut joints
      right: a slider between the parts car and base
        Rest of its loop: left
        Constraints lost: none, as the rest of the loop allows just the same motion
        Point in link car: 0 0.09 0 m
        Point in link base: 0 0.09 0 m
        Axis in both links: 1 0 0
        Limits passed to left: -0.05 to 0 m

    Warnings
      Joint left has no travel, as its stops meet.
    `
  check_run(source, "", printed, () => {
    expect urdf_joint("left").kind == "prismatic"
    expect urdf_joint("left").limit == `lower="0" upper="0" effort="100" velocity="0.01"`
  })
}

test "a screw whose stops meet is held, and its rail gets no copy" with scenarios {
  parts = [
    block("frame"),
    block("car"),
    block(
      "cover",
      400,
      `, "position_mm": [10, 0, 20], "rotation_deg": [90, 0, 45], "mesh": "cover.stl"`,
    ),
  ]
  source = assembly_text("frame", parts, `
    {"name": "screw", "type": "slider", "parts": ["frame", "car"],
     "point_mm": [0, 0, 0], "axis": [1, 0, 0], "limits_mm": [0, 50],
     "motor": {"force_n": 100, "speed_mm_s": 10}},
    {"name": "rail", "type": "slider", "parts": ["car", "frame"],
     "point_mm": [0, 90, 0], "axis": [1, 0, 0], "limits_mm": [0, 50]},
    {"name": "bolt", "type": "fixed", "parts": ["car", "cover"]}
    `)
  printed = `
    t: 3 parts, 2 links, 1 joint kept, 1 cut, 0 locked
    Mass: 2,400 mg in the parts, 2,400 mg in the links
    Degrees of freedom: 1 in the assembly as drawn, 1 in the tree

    Link   Parent  Joint      Mass  Parts
    frame  -       -      1,000 mg  frame
    car    frame   screw  1,400 mg  car
                                    cover

    Cut joints
      rail: a slider between the parts car and frame
        Rest of its loop: screw
        Constraints lost: none, as the rest of the loop allows just the same motion
        Point in link car: 0 0.09 0 m
        Point in link frame: 0 0.09 0 m
        Axis in both links: 1 0 0
        Limits passed to screw: -0.05 to 0 m

    Warnings
      Joint screw has no travel, as its stops meet.
    `
  check_run(source, "--mjcf r.xml", printed, () => {
    model = saved("r.xml")
    expect model.count("<body ") == 2 and not model.contains("<weld")
    expect model.contains("<equality>\n    <joint joint1=\"screw\"/>")
    expect model.contains(`kv="10000"`)
    car = body_in(model, "car")
    expect car.contains(`<joint name="screw" type="slide" axis="1 0 0"/>`)
    expect car.contains(`mesh="cover" pos="0.01 0 0.02" euler="1.570796327 0 0.785398163"`)
  })
}

test "stops that meet are warned of when both of their bearings are cut" with scenarios {
  source = four_bar_text([
    upright.drive,
    upright.crank_pin,
    upright.rocker_pin,
    Hinge { ..upright.pivot, name: "top", point_mm: [100.0, 0.0, 20.0], limits_deg: [0, 45] },
    Hinge { ..upright.pivot, name: "low", point_mm: [100.0, 0.0, -20.0], limits_deg: [-45, 0] },
  ])
  printed = `
    t: 4 parts, 4 links, 3 joints kept, 2 cut, 0 locked
    Mass: 4,000 mg in the parts, 4,000 mg in the links
    Degrees of freedom: 1 in the assembly as drawn, 3 in the tree

    Link    Parent  Joint      Mass  Parts
    frame   -       -      1,000 mg  frame
    crank   frame   drive  1,000 mg  crank
    rod     crank   elbow  1,000 mg  rod
    rocker  rod     knee   1,000 mg  rocker

    Cut joints
      top: a hinge between the parts frame and rocker
        Rest of its loop: drive, elbow, knee
        Constraints lost: 2, which kept these points together and these axes in line
        Point in link frame: 0.1 0 0.02 m
        Point in link rocker: 0 -0.08 0.02 m
        Axis in both links: 0 0 1
        Limits lost: 0 to 0.785398163 rad
      low: a hinge between the parts frame and rocker
        Rest of its loop: drive, elbow, knee
        Constraints lost: 2, which kept these points together and these axes in line
        Point in link frame: 0.1 0 -0.02 m
        Point in link rocker: 0 -0.08 -0.02 m
        Axis in both links: 0 0 1
        Limits lost: -0.785398163 to 0 rad

    Warnings
      Joint top has no travel, as its stops meet.
    `
  check_report(source, printed)
}

test "of cut bearings, the first with limits is warned of, and each keeps its own axis"
    with scenarios {
  source = four_bar_text([
    upright.drive,
    upright.crank_pin,
    upright.rocker_pin,
    Hinge { ..upright.pivot, name: "free" },
    Hinge { ..upright.pivot, name: "top", point_mm: [100.08, 0.0, 20.0], limits_deg: [0, 45] },
    Hinge { ..upright.pivot, name: "low", point_mm: [100.0, 0.0, -20.0], limits_deg: [-45, 0] },
  ])
  printed = `
    t: 4 parts, 4 links, 3 joints kept, 3 cut, 0 locked
    Mass: 4,000 mg in the parts, 4,000 mg in the links
    Degrees of freedom: 1 in the assembly as drawn, 3 in the tree

    Link    Parent  Joint      Mass  Parts
    frame   -       -      1,000 mg  frame
    crank   frame   drive  1,000 mg  crank
    rod     crank   elbow  1,000 mg  rod
    rocker  rod     knee   1,000 mg  rocker

    Cut joints
      free: a hinge between the parts frame and rocker
        Rest of its loop: drive, elbow, knee
        Constraints lost: 2, which kept these points together and these axes in line
        Point in link frame: 0.1 0 0 m
        Point in link rocker: 0 -0.08 0 m
        Axis in both links: 0 0 1
      top: a hinge between the parts frame and rocker
        Rest of its loop: drive, elbow, knee
        Constraints lost: 2, which kept these points together and these axes in line
        Point in link frame: 0.10008 0 0.02 m
        Point in link rocker: 0.00008 -0.08 0.02 m
        Axis in both links: 0 0 1
        Limits lost: 0 to 0.785398163 rad
      low: a hinge between the parts frame and rocker
        Rest of its loop: drive, elbow, knee
        Constraints lost: 2, which kept these points together and these axes in line
        Point in link frame: 0.1 0 -0.02 m
        Point in link rocker: 0 -0.08 -0.02 m
        Axis in both links: 0 0 1
        Limits lost: -0.785398163 to 0 rad

    Closed again in the MJCF
      free: on rocker@free, with 250 mg of link rocker
      top: on rocker@top, with 250 mg of link rocker
      low: on rocker@low, with 250 mg of link rocker

    Warnings
      Joint top has no travel, as its stops meet.
    `
  check_run(source, "--mjcf r.xml", printed, () => {
    model = saved("r.xml")
    expect model.count("<weld ") == 3
    expect body_in(model, "rocker@top").starts_with(`pos="0.10008 0 0.02"`)
    expect body_in(model, "rocker@top").contains(`range="0 0.785398163"`)
    expect body_in(model, "rocker@low").contains(`range="-0.785398163 0"`)
  })
}
