// Where loops are cut when --cut names joints.
import server/scenarios { run_command }
import ./four_bars { four_bar_text, leaning, upright }
import ./helpers {
  Hinge, assembly_text, blocks, body_in, check_run, parent_of, saved, urdf_joint, urdf_joint_names,
}

test "a four-bar that's cut at its elbow keeps the rocker's stops" with scenarios {
  source = four_bar_text(leaning.hinges())
  printed = `
    t: 4 parts, 4 links, 3 joints kept, 1 cut, 0 locked
    Mass: 4,000 mg in the parts, 4,000 mg in the links
    Degrees of freedom: 1 in the assembly as drawn, 3 in the tree

    Link    Parent  Joint      Mass  Parts
    frame   -       -      1,000 mg  frame
    crank   frame   drive  1,000 mg  crank
    rocker  frame   pivot  1,000 mg  rocker
    rod     rocker  wrist  1,000 mg  rod

    Cut joints
      elbow: a hinge between the parts crank and rod
        Rest of its loop: drive, pivot, wrist
        Constraints lost: 2, which kept these points together and these axes in line
        Point in link crank: 0.02 0.04 0 m
        Point in link rod: -0.13 -0.05 0 m
        Axis in both links: 0 0 1
    `
  check_run(source, "--cut elbow", printed, () => {
    expect not saved("r.urdf").contains("elbow")
    pivot = urdf_joint("pivot")
    expect pivot.parent == "frame" and pivot.child == "rocker" and pivot.axis == "0 0 -1"
    expect pivot.limit == `lower="-0.523598776" upper="0.785398163" effort="0" velocity="1000"`
  })
}

test "of two named joints on one loop, the later is cut and closed again" with scenarios {
  elbow = Hinge { ..leaning.crank_pin, limits_deg: [-20, 60] }
  source = four_bar_text([leaning.drive, leaning.rocker_pin, elbow, leaning.pivot])
  printed = `
    t: 4 parts, 4 links, 3 joints kept, 1 cut, 0 locked
    Mass: 4,000 mg in the parts, 4,000 mg in the links
    Degrees of freedom: 1 in the assembly as drawn, 3 in the tree

    Link    Parent  Joint      Mass  Parts
    frame   -       -      1,000 mg  frame
    crank   frame   drive  1,000 mg  crank
    rocker  frame   pivot  1,000 mg  rocker
    rod     rocker  wrist  1,000 mg  rod

    Cut joints
      elbow: a hinge between the parts crank and rod
        Rest of its loop: drive, pivot, wrist
        Constraints lost: 2, which kept these points together and these axes in line
        Point in link crank: 0.02 0.04 0 m
        Point in link rod: -0.13 -0.05 0 m
        Axis in both links: 0 0 1
        Limits lost: -0.34906585 to 1.047197551 rad

    Closed again in the MJCF
      elbow: on rod@elbow, with 500 mg of link rod

    Warnings
      Joint wrist is not cut, though --cut names it.
    `
  check_run(source, "--mjcf r.xml --cut elbow --cut wrist", printed, () => {
    model = saved("r.xml")
    expect parent_of(model, "rod@elbow") == "crank"
    expect model.contains(`<weld body1="rod@elbow" body2="rod"/>`)
    expect body_in(model, "rod@elbow")
      .contains(`<joint name="elbow" type="hinge" axis="0 0 1" range="-0.34906585 1.047197551"/>`)
  })
}

test "a locked joint and one on no loop are each warned of once" with scenarios {
  source = assembly_text(
    "frame",
    blocks(["frame", "mast", "brace"]) + [`{"name": "flag", "mass_mg": 1000}`],
    `
      {"name": "foot", "type": "hinge", "parts": ["frame", "mast"],
       "point_mm": [0, 0, 0], "axis": [0, 0, 1]},
      {"name": "top", "type": "hinge", "parts": ["mast", "brace"],
       "point_mm": [50, 80, 0], "axis": [0, 0, 1]},
      {"name": "heel", "type": "hinge", "parts": ["brace", "frame"],
       "point_mm": [100, 0, 0], "axis": [0, 0, 1]},
      {"name": "swing", "type": "hinge", "parts": ["mast", "flag"],
       "point_mm": [0, 200, 0], "axis": [0, 0, 1]}
      `,
  )
  printed = `
    t: 4 parts, 2 links, 1 joint kept, 0 cut, 3 locked
    Mass: 4,000 mg in the parts, 4,000 mg in the links
    Degrees of freedom: 1 in the assembly as drawn, 1 in the tree

    Link   Parent  Joint      Mass  Parts
    frame  -       -      3,000 mg  frame
                                    mast
                                    brace
    flag   frame   swing  1,000 mg  flag

    Locked joints, whose parts can't move against each other and are fused
      foot: a hinge between the parts frame and mast
      top: a hinge between the parts mast and brace
      heel: a hinge between the parts brace and frame

    Warnings
      Link flag has no inertia about some axis. Give its parts inertia_kg_mm2.
      Joint heel is not cut, though --cut names it.
      Joint swing is not cut, though --cut names it.
    `
  check_run(source, "--cut swing --cut heel --cut swing", printed, () => {
    expect urdf_joint_names() == ["swing"]
  })
}

test "two loops are cut at two named joints" with scenarios {
  source = assembly_text("frame", blocks(["frame", "left", "bar", "mid", "right"]), `
    {"name": "drive", "type": "hinge", "parts": ["frame", "left"],
     "point_mm": [0, 0, 0], "axis": [0, 0, 1],
     "motor": {"torque_nm": 2, "speed_deg_s": 180}},
    {"name": "left_top", "type": "hinge", "parts": ["left", "bar"],
     "point_mm": [30, 80, 0], "axis": [0, 0, 1]},
    {"name": "mid_foot", "type": "hinge", "parts": ["frame", "mid"],
     "point_mm": [100, 0, 0], "axis": [0, 0, 1]},
    {"name": "right_foot", "type": "hinge", "parts": ["frame", "right"],
     "point_mm": [200, 0, 0], "axis": [0, 0, 1]},
    {"name": "mid_top", "type": "hinge", "parts": ["mid", "bar"],
     "point_mm": [130, 80, 0], "axis": [0, 0, 1]},
    {"name": "right_top", "type": "hinge", "parts": ["right", "bar"],
     "point_mm": [230, 80, 0], "axis": [0, 0, 1]}
    `)
  printed = `
    t: 5 parts, 5 links, 4 joints kept, 2 cut, 0 locked
    Mass: 5,000 mg in the parts, 5,000 mg in the links
    Degrees of freedom: 1 in the assembly as drawn, 4 in the tree

    Link   Parent  Joint          Mass  Parts
    frame  -       -          1,000 mg  frame
    left   frame   drive      1,000 mg  left
    bar    left    left_top   1,000 mg  bar
    mid    bar     mid_top    1,000 mg  mid
    right  bar     right_top  1,000 mg  right

    Cut joints
      mid_foot: a hinge between the parts frame and mid
        Rest of its loop: drive, left_top, mid_top
        Constraints lost: 2, which kept these points together and these axes in line
        Point in link frame: 0.1 0 0 m
        Point in link mid: -0.03 -0.08 0 m
        Axis in both links: 0 0 1
      right_foot: a hinge between the parts frame and right
        Rest of its loop: drive, left_top, right_top
        Constraints lost: 2, which kept these points together and these axes in line
        Point in link frame: 0.2 0 0 m
        Point in link right: -0.03 -0.08 0 m
        Axis in both links: 0 0 1
    `
  check_run(source, "--cut right_foot --cut mid_foot", printed, () => {
    expect urdf_joint_names() == ["drive", "left_top", "mid_top", "right_top"]
  })
}

test "a linkage is only cut at a joint with two bearings if both are named" with scenarios {
  source = four_bar_text([
    upright.drive,
    Hinge { ..upright.crank_pin, name: "near", point_mm: [0.0, 40.0, 10.0] },
    Hinge { ..upright.crank_pin, name: "far", point_mm: [0.0, 40.0, -10.0] },
    upright.rocker_pin,
    upright.pivot,
  ])
  printed = `
    t: 4 parts, 4 links, 3 joints kept, 2 cut, 0 locked
    Mass: 4,000 mg in the parts, 4,000 mg in the links
    Degrees of freedom: 1 in the assembly as drawn, 3 in the tree

    Link    Parent  Joint      Mass  Parts
    frame   -       -      1,000 mg  frame
    crank   frame   drive  1,000 mg  crank
    rod     crank   far    1,000 mg  rod
    rocker  rod     knee   1,000 mg  rocker

    Cut joints
      near: a hinge between the parts crank and rod
        Rest of its loop: far
        Constraints lost: none, as the rest of the loop allows just the same motion
        Point in link crank: 0 0.04 0.01 m
        Point in link rod: 0 0 0.02 m
        Axis in both links: 0 0 1
      pivot: a hinge between the parts frame and rocker
        Rest of its loop: drive, far, knee
        Constraints lost: 2, which kept these points together and these axes in line
        Point in link frame: 0.1 0 0 m
        Point in link rocker: 0 -0.08 0 m
        Axis in both links: 0 0 1

    Warnings
      Joint drive is not cut, though --cut names it.
    `
  check_run(source, "--cut near --cut drive", printed, () => {
    expect urdf_joint_names() == ["drive", "far", "knee"]
    expect run_command("a.json --out r.urdf --cut near --cut far").exit_code == 0
    expect urdf_joint_names() == ["drive", "pivot", "knee"]
  })
}
