// How the MJCF closes each cut again, on a copy of a link.
import server/scenarios
import ./four_bars { four_bar_parts, four_bar_text, leaning }
import ./helpers { assembly_text, block, body_in, check_run, parent_of, saved }

test "a four-bar that's cut at the base is closed on a copy of its rocker" with scenarios {
  var four_bar = leaning, parts = four_bar_parts
  four_bar.pivot.axis = [0, 0, -1]
  parts[3] = block("rocker", 1001, `, "position_mm": [140, 0, 0], "center_mm": [5, 45, 0]`)
  printed = `
    t: 4 parts, 4 links, 3 joints kept, 1 cut, 0 locked
    Mass: 4,001 mg in the parts, 4,001 mg in the links
    Degrees of freedom: 1 in the assembly as drawn, 3 in the tree

    Link    Parent  Joint      Mass  Parts
    frame   -       -      1,000 mg  frame
    crank   frame   drive  1,000 mg  crank
    rod     crank   elbow  1,000 mg  rod
    rocker  rod     wrist  1,001 mg  rocker

    Cut joints
      pivot: a hinge between the parts rocker and frame
        Rest of its loop: wrist, elbow, drive
        Constraints lost: 2, which kept these points together and these axes in line
        Point in link rocker: -0.01 -0.09 0 m
        Point in link frame: 0.14 0 0 m
        Axis in both links: 0 0 -1
        Limits lost: -0.523598776 to 0.785398163 rad

    Closed again in the MJCF
      pivot: on rocker@pivot, with 500 mg of link rocker
    `
  check_run(four_bar_text(four_bar.hinges(), parts), "--mjcf r.xml", printed, () => {
    model = saved("r.xml")
    expect parent_of(model, "rocker@pivot") == "frame"
    twin = body_in(model, "rocker@pivot")
    expect twin.starts_with(`pos="0.14 0 0"`)
    expect twin.contains(`<inertial pos="0.005 0.045 0" mass="0.000500"`)
    expect twin.contains(`name="pivot" type="hinge" axis="0 0 1" range="-0.523598776 0.785398163"`)
    expect body_in(model, "rocker").contains(`<inertial pos="-0.005 -0.045 0" mass="0.000501"`)
    expect model.contains(`<weld body1="rocker@pivot" body2="rocker"/>`)
    expect model.contains(
      `joint="drive" ctrlrange="-3.141592654 3.141592654" forcerange="-2 2" kv="0.636619772"`
    )
  })
}

test "a piston's bore comes back on a copy of its whole link" with scenarios {
  parts = [
    block("frame"),
    block("crank"),
    block("rod"),
    block("piston", 84000),
    block("ring", 2500),
  ]
  source = assembly_text("frame", parts, `
    {"name": "drive", "type": "hinge", "parts": ["frame", "crank"],
     "point_mm": [0, 0, 0], "axis": [0, 0, 1],
     "motor": {"torque_nm": 2, "speed_deg_s": 180}},
    {"name": "big_end", "type": "hinge", "parts": ["crank", "rod"],
     "point_mm": [30, 30, 0], "axis": [0, 0, 1]},
    {"name": "small_end", "type": "hinge", "parts": ["rod", "piston"],
     "point_mm": [150, 0, 0], "axis": [0, 0, 1]},
    {"name": "clip", "type": "fixed", "parts": ["piston", "ring"]},
    {"name": "bore", "type": "slider", "parts": ["frame", "ring"],
     "point_mm": [150, 0, 0], "axis": [-1, 0, 0], "limits_mm": [-10, 80]}
    `)
  printed = `
    t: 5 parts, 4 links, 3 joints kept, 1 cut, 0 locked
    Mass: 89,500 mg in the parts, 89,500 mg in the links
    Degrees of freedom: 1 in the assembly as drawn, 3 in the tree

    Link    Parent  Joint           Mass  Parts
    frame   -       -           1,000 mg  frame
    crank   frame   drive       1,000 mg  crank
    rod     crank   big_end     1,000 mg  rod
    piston  rod     small_end  86,500 mg  piston
                                          ring

    Cut joints
      bore: a slider between the parts frame and ring
        Rest of its loop: drive, big_end, small_end
        Constraints lost: 2, which kept these points on the axis and the links from turning
        Point in link frame: 0.15 0 0 m
        Point in link piston: 0 0 0 m
        Axis in both links: -1 0 0
        Limits lost: -0.01 to 0.08 m

    Closed again in the MJCF
      bore: on piston@bore, with 43,250 mg of link piston
    `
  check_run(source, "--mjcf r.xml", printed, () => {
    model = saved("r.xml")
    expect parent_of(model, "piston@bore") == "frame"
    expect body_in(model, "piston@bore")
      .contains(`name="bore" type="slide" axis="-1 0 0" range="-0.01 0.08"`)
  })
}

test "a bar shares its mass with two copies, on a base named world" with scenarios {
  parts = [block("world"), block("left"), block("bar"), block("mid"), block("right")]
  source = assembly_text("world", parts, `
    {"name": "drive", "type": "hinge", "parts": ["world", "left"],
     "point_mm": [0, 0, 0], "axis": [0, 0, 1],
     "motor": {"torque_nm": 2, "speed_deg_s": 180}},
    {"name": "left_top", "type": "hinge", "parts": ["left", "bar"],
     "point_mm": [30, 80, 0], "axis": [0, 0, 1]},
    {"name": "mid_foot", "type": "hinge", "parts": ["world", "mid"],
     "point_mm": [100, 0, 0], "axis": [0, 0, 1]},
    {"name": "right_foot", "type": "hinge", "parts": ["world", "right"],
     "point_mm": [200, 0, 0], "axis": [0, 0, 1]},
    {"name": "mid_top", "type": "hinge", "parts": ["mid", "bar"],
     "point_mm": [130, 80, 0], "axis": [0, 0, 1]},
    {"name": "right_top", "type": "hinge", "parts": ["right", "bar"],
     "point_mm": [230, 80, 0], "axis": [0, 0, 1]}
    `)
  printed = `
    t: 5 parts, 5 links, 4 joints kept, 2 cut, 0 locked
    Mass: 5,000 mg in the parts, 5,000 mg in the links
    Degrees of freedom: 1 in the assembly as drawn, 4 in the tree

    Link   Parent  Joint           Mass  Parts
    world  -       -           1,000 mg  world
    left   world   drive       1,000 mg  left
    bar    left    left_top    1,000 mg  bar
    mid    world   mid_foot    1,000 mg  mid
    right  world   right_foot  1,000 mg  right

    Cut joints
      mid_top: a hinge between the parts mid and bar
        Rest of its loop: mid_foot, drive, left_top
        Constraints lost: 2, which kept these points together and these axes in line
        Point in link mid: 0.03 0.08 0 m
        Point in link bar: 0.1 0 0 m
        Axis in both links: 0 0 1
      right_top: a hinge between the parts right and bar
        Rest of its loop: right_foot, drive, left_top
        Constraints lost: 2, which kept these points together and these axes in line
        Point in link right: 0.03 0.08 0 m
        Point in link bar: 0.2 0 0 m
        Axis in both links: 0 0 1

    Closed again in the MJCF
      mid_top: on bar@mid_top, with 333 mg of link bar
      right_top: on bar@right_top, with 333 mg of link bar
    `
  check_run(source, "--mjcf r.xml", printed, () => {
    model = saved("r.xml")
    expect model.contains("<worldbody>\n    <body name=\"world_\"")
    expect body_in(model, "bar").contains(`mass="0.000334"`)
    for name in ["bar@mid_top", "bar@right_top"] {
      expect body_in(model, name).contains(`mass="0.000333" fullinertia="0.000000333 `)
    }
  })
}

test "a stop on two joints and a peg that jams a motor both come back" with scenarios {
  parts = [block("frame"), block("arm@stop"), block("arm"), block("cam"), block("tab")]
  source = assembly_text("frame", parts, `
    {"name": "a", "type": "hinge", "parts": ["frame", "arm@stop"],
     "point_mm": [0, 0, 0], "axis": [0, 0, 1]},
    {"name": "b", "type": "hinge", "parts": ["arm@stop", "arm"],
     "point_mm": [0, 0, 10], "axis": [0, 0, 1]},
    {"name": "stop", "type": "hinge", "parts": ["frame", "arm"],
     "point_mm": [0, 0, 20], "axis": [0, 0, 1], "limits_deg": [0, 90]},
    {"name": "drive", "type": "hinge", "parts": ["frame", "cam"],
     "point_mm": [100, 0, 0], "axis": [0, 0, 1],
     "motor": {"torque_nm": 2, "speed_deg_s": 180}},
    {"name": "peg", "type": "hinge", "parts": ["frame", "cam"],
     "point_mm": [140, 0, 0], "axis": [0, 0, 1]},
    {"name": "pin1", "type": "hinge", "parts": ["frame", "tab"],
     "point_mm": [0, 100, 0], "axis": [0, 0, 1]},
    {"name": "pin2", "type": "hinge", "parts": ["frame", "tab"],
     "point_mm": [40, 100, 0], "axis": [0, 0, 1]}
    `)
  printed = `
    t: 5 parts, 4 links, 3 joints kept, 2 cut, 2 locked
    Mass: 5,000 mg in the parts, 5,000 mg in the links
    Degrees of freedom: 2 in the assembly as drawn, 3 in the tree

    Link      Parent    Joint      Mass  Parts
    frame     -         -      2,000 mg  frame
                                         tab
    cam       frame     drive  1,000 mg  cam
    arm@stop  frame     a      1,000 mg  arm@stop
    arm       arm@stop  b      1,000 mg  arm

    Cut joints
      stop: a hinge between the parts frame and arm
        Rest of its loop: a, b
        Constraints lost: none, as the rest of the loop allows just the same motion
        Point in link frame: 0 0 0.02 m
        Point in link arm: 0 0 0.01 m
        Axis in both links: 0 0 1
        Limits lost: 0 to 1.570796327 rad
      peg: a hinge between the parts frame and cam
        Rest of its loop: drive
        Constraints lost: 1, which kept these points together and these axes in line
        Point in link frame: 0.14 0 0 m
        Point in link cam: 0.04 0 0 m
        Axis in both links: 0 0 1

    Closed again in the MJCF
      stop: on arm@stop_, with 500 mg of link arm
      peg: on cam@peg, with 500 mg of link cam

    Locked joints, whose parts can't move against each other and are fused
      pin1: a hinge between the parts frame and tab
      pin2: a hinge between the parts frame and tab

    Warnings
      Powered joint drive can move in the tree, but the assembly jams it.
    `
  check_run(source, "--mjcf r.xml", printed, () => {
    model = saved("r.xml")
    expect parent_of(model, "arm@stop_") == "frame" and parent_of(model, "cam@peg") == "frame"
    expect body_in(model, "arm@stop_")
      .contains(`name="stop" type="hinge" axis="0 0 1" range="0 1.570796327"`)
    expect body_in(model, "cam@peg").starts_with(`pos="0.14 0 0"`)
    expect body_in(model, "cam").starts_with(`pos="0.1 0 0"`)
    expect model.contains(`<weld body1="cam@peg" body2="cam"/>`)
  })
}
