// Which bearings count as in line.
import server/scenarios
import ./helpers { assembly_text, blocks, check_report, check_run, saved, urdf_joint }

fn check_door(source: Str, options: Str, printed: Str) {
  check_run(source, options, printed, () => {
    expect urdf_joint("top").kind == "revolute"
    expect urdf_joint("top").limit == `lower="0" upper="0.785398163" effort="0" velocity="1000"`
    model = saved("r.xml")
    expect model.contains(`<joint name="top" type="hinge" axis="0 0 1" range="0 0.785398163"/>`)
    expect not model.contains("<weld")
  })
}

test "a door on three hinges turns when the middle one is cut" with scenarios {
  source = assembly_text("frame", blocks(["frame", "door"]), `
    {"name": "mid", "type": "hinge", "parts": ["frame", "door"],
     "point_mm": [0, 0, 0], "axis": [0, 0, 1]},
    {"name": "top", "type": "hinge", "parts": ["frame", "door"],
     "point_mm": [0.08, 0, 40], "axis": [0, 0, 1]},
    {"name": "low", "type": "hinge", "parts": ["frame", "door"],
     "point_mm": [-0.08, 0, -40], "axis": [0, 0, 1], "limits_deg": [0, 45]}
    `)
  printed = `
    t: 2 parts, 2 links, 1 joint kept, 2 cut, 0 locked
    Mass: 2,000 mg in the parts, 2,000 mg in the links
    Degrees of freedom: 1 in the assembly as drawn, 1 in the tree

    Link   Parent  Joint      Mass  Parts
    frame  -       -      1,000 mg  frame
    door   frame   top    1,000 mg  door

    Cut joints
      mid: a hinge between the parts frame and door
        Rest of its loop: top
        Constraints lost: none, as the rest of the loop allows just the same motion
        Point in link frame: 0 0 0 m
        Point in link door: -0.00008 0 -0.04 m
        Axis in both links: 0 0 1
      low: a hinge between the parts frame and door
        Rest of its loop: top
        Constraints lost: none, as the rest of the loop allows just the same motion
        Point in link frame: -0.00008 0 -0.04 m
        Point in link door: -0.00016 0 -0.08 m
        Axis in both links: 0 0 1
        Limits passed to top: 0 to 0.785398163 rad
    `
  check_door(source, "--mjcf r.xml --cut mid", printed)
}

test "a door on three hinges turns when the middle one is last in the file" with scenarios {
  source = assembly_text("frame", blocks(["frame", "door"]), `
    {"name": "top", "type": "hinge", "parts": ["frame", "door"],
     "point_mm": [0.08, 0, 40], "axis": [0, 0, 1]},
    {"name": "low", "type": "hinge", "parts": ["frame", "door"],
     "point_mm": [-0.08, 0, -40], "axis": [0, 0, 1], "limits_deg": [0, 45]},
    {"name": "mid", "type": "hinge", "parts": ["frame", "door"],
     "point_mm": [0, 0, 0], "axis": [0, 0, 1]}
    `)
  printed = `
    t: 2 parts, 2 links, 1 joint kept, 2 cut, 0 locked
    Mass: 2,000 mg in the parts, 2,000 mg in the links
    Degrees of freedom: 1 in the assembly as drawn, 1 in the tree

    Link   Parent  Joint      Mass  Parts
    frame  -       -      1,000 mg  frame
    door   frame   top    1,000 mg  door

    Cut joints
      low: a hinge between the parts frame and door
        Rest of its loop: top
        Constraints lost: none, as the rest of the loop allows just the same motion
        Point in link frame: -0.00008 0 -0.04 m
        Point in link door: -0.00016 0 -0.08 m
        Axis in both links: 0 0 1
        Limits passed to top: 0 to 0.785398163 rad
      mid: a hinge between the parts frame and door
        Rest of its loop: top
        Constraints lost: none, as the rest of the loop allows just the same motion
        Point in link frame: 0 0 0 m
        Point in link door: -0.00008 0 -0.04 m
        Axis in both links: 0 0 1
    `
  check_door(source, "--mjcf r.xml", printed)
}

test "a door is held still by a hinge that no chain puts in line" with scenarios {
  source = assembly_text("frame", blocks(["frame", "door"]), `
    {"name": "top", "type": "hinge", "parts": ["frame", "door"],
     "point_mm": [0, 0, 40], "axis": [0, 0, 1]},
    {"name": "mid", "type": "hinge", "parts": ["frame", "door"],
     "point_mm": [0.08, 0, 0], "axis": [0, 0, 1]},
    {"name": "low", "type": "hinge", "parts": ["frame", "door"],
     "point_mm": [0.24, 0, -40], "axis": [0, 0, 1]}
    `)
  printed = `
    t: 2 parts, 1 link, 0 joints kept, 0 cut, 3 locked
    Mass: 2,000 mg in the parts, 2,000 mg in the links
    Degrees of freedom: 0 in the assembly as drawn, 0 in the tree

    Link   Parent  Joint      Mass  Parts
    frame  -       -      2,000 mg  frame
                                    door

    Locked joints, whose parts can't move against each other and are fused
      top: a hinge between the parts frame and door
      mid: a hinge between the parts frame and door
      low: a hinge between the parts frame and door
    `
  check_report(source, printed)
}
