// The owner's examples of faults, each through the real command.
import server/scenarios { CommandResult, read_file, run_command }
import ./mjcf_cases { assembly_text, block, with_assembly }

fn blocks(names: [Str]) -> List<Text> { names.map(name => block(name)) }

fn saved(file: Str) -> Text { read_file(file) else panic("it wasn't saved") }

fn check_door(source: Str, options: Str, printed: Str) {
  with_assembly(source, () => {
    expect run_command("a.json --out r.urdf {options}") == CommandResult { stdout: "{printed}\n" }
    (description, model) = (saved("r.urdf"), saved("r.xml"))
    expect description.contains(`<joint name="top" type="revolute">`)
    expect description.contains(`lower="0" upper="0.785398163"`)
    expect model.contains(`<joint name="top" type="hinge" axis="0 0 1" range="0 0.785398163"/>`)
    expect not model.contains("<weld")
  })
}

test "a door on three hinges turns when the middle one is cut" with scenarios {
  source = assembly_text("frame", blocks(["frame", "door"]), `
    {"name": "mid", "type": "hinge", "parts": ["frame", "door"],
     "point_mm": [0, 0, 0], "axis": [0, 0, 1]},
    {"name": "top", "type": "hinge", "parts": ["frame", "door"],
     "point_mm": [0.08, 0, 40], "axis": [0, 0, 1]},
    {"name": "low", "type": "hinge", "parts": ["frame", "door"],
     "point_mm": [-0.08, 0, -40], "axis": [0, 0, 1], "limits_deg": [0, 45]}
    `)
  printed = `
    t: 2 parts, 2 links, 1 joint kept, 2 cut, 0 locked
    Mass: 2,000 mg in the parts, 2,000 mg in the links
    Degrees of freedom: 1 in the assembly as drawn, 1 in the tree

    Link   Parent  Joint      Mass  Parts
    frame  -       -      1,000 mg  frame
    door   frame   top    1,000 mg  door

    Cut joints
      mid: a hinge between the parts frame and door
        Rest of its loop: top
        Constraints lost: none, as the rest of the loop allows just the same motion
        Point in link frame: 0 0 0 m
        Point in link door: -0.00008 0 -0.04 m
        Axis in both links: 0 0 1
      low: a hinge between the parts frame and door
        Rest of its loop: top
        Constraints lost: none, as the rest of the loop allows just the same motion
        Point in link frame: -0.00008 0 -0.04 m
        Point in link door: -0.00016 0 -0.08 m
        Axis in both links: 0 0 1
        Limits passed to top: 0 to 0.785398163 rad
    `
  check_door(source, "--mjcf r.xml --cut mid", printed)
}

test "a door on three hinges turns when the middle one is last in the file" with scenarios {
  source = assembly_text("frame", blocks(["frame", "door"]), `
    {"name": "top", "type": "hinge", "parts": ["frame", "door"],
     "point_mm": [0.08, 0, 40], "axis": [0, 0, 1]},
    {"name": "low", "type": "hinge", "parts": ["frame", "door"],
     "point_mm": [-0.08, 0, -40], "axis": [0, 0, 1], "limits_deg": [0, 45]},
    {"name": "mid", "type": "hinge", "parts": ["frame", "door"],
     "point_mm": [0, 0, 0], "axis": [0, 0, 1]}
    `)
  printed = `
    t: 2 parts, 2 links, 1 joint kept, 2 cut, 0 locked
    Mass: 2,000 mg in the parts, 2,000 mg in the links
    Degrees of freedom: 1 in the assembly as drawn, 1 in the tree

    Link   Parent  Joint      Mass  Parts
    frame  -       -      1,000 mg  frame
    door   frame   top    1,000 mg  door

    Cut joints
      low: a hinge between the parts frame and door
        Rest of its loop: top
        Constraints lost: none, as the rest of the loop allows just the same motion
        Point in link frame: -0.00008 0 -0.04 m
        Point in link door: -0.00016 0 -0.08 m
        Axis in both links: 0 0 1
        Limits passed to top: 0 to 0.785398163 rad
      mid: a hinge between the parts frame and door
        Rest of its loop: top
        Constraints lost: none, as the rest of the loop allows just the same motion
        Point in link frame: 0 0 0 m
        Point in link door: -0.00008 0 -0.04 m
        Axis in both links: 0 0 1
    `
  check_door(source, "--mjcf r.xml", printed)
}

fn check_report(source: Str, printed: Str) {
  with_assembly(source, () => {
    expect run_command("a.json --out r.urdf") == CommandResult { stdout: "{printed}\n" }
  })
}

test "stops that meet are warned of when both of their bearings are cut" with scenarios {
  source = assembly_text("frame", blocks(["frame", "crank", "rod", "rocker"]), `
    {"name": "drive", "type": "hinge", "parts": ["frame", "crank"],
     "point_mm": [0, 0, 0], "axis": [0, 0, 1],
     "motor": {"torque_nm": 2, "speed_deg_s": 180}},
    {"name": "elbow", "type": "hinge", "parts": ["crank", "rod"],
     "point_mm": [0, 40, 0], "axis": [0, 0, 1]},
    {"name": "knee", "type": "hinge", "parts": ["rod", "rocker"],
     "point_mm": [100, 80, 0], "axis": [0, 0, 1]},
    {"name": "top", "type": "hinge", "parts": ["frame", "rocker"],
     "point_mm": [100, 0, 20], "axis": [0, 0, 1], "limits_deg": [0, 45]},
    {"name": "low", "type": "hinge", "parts": ["frame", "rocker"],
     "point_mm": [100, 0, -20], "axis": [0, 0, 1], "limits_deg": [-45, 0]}
    `)
  printed = `
    t: 4 parts, 4 links, 3 joints kept, 2 cut, 0 locked
    Mass: 4,000 mg in the parts, 4,000 mg in the links
    Degrees of freedom: 1 in the assembly as drawn, 3 in the tree

    Link    Parent  Joint      Mass  Parts
    frame   -       -      1,000 mg  frame
    crank   frame   drive  1,000 mg  crank
    rod     crank   elbow  1,000 mg  rod
    rocker  rod     knee   1,000 mg  rocker

    Cut joints
      top: a hinge between the parts frame and rocker
        Rest of its loop: drive, elbow, knee
        Constraints lost: 2, which kept these points together and these axes in line
        Point in link frame: 0.1 0 0.02 m
        Point in link rocker: 0 -0.08 0.02 m
        Axis in both links: 0 0 1
        Limits lost: 0 to 0.785398163 rad
      low: a hinge between the parts frame and rocker
        Rest of its loop: drive, elbow, knee
        Constraints lost: 2, which kept these points together and these axes in line
        Point in link frame: 0.1 0 -0.02 m
        Point in link rocker: 0 -0.08 -0.02 m
        Axis in both links: 0 0 1
        Limits lost: -0.785398163 to 0 rad

    Warnings
      Joint top has no travel, as its stops meet.
    `
  check_report(source, printed)
}
