import vectors { vec3 }
import ./assembly { Matrix }
import ./samples { assembly_of, fixed, hinge, limited, powered, slider }

fn model_of(design: Assembly) -> Text { write(design, robot.build(design)) }

test "bodies nest in the table's order, and a copy comes after its host's children" {
  var design = assembly_of(4, [
    hinge(0, 1, vec3(1.0, 0.0, 0.0)),
    slider(2, 1),
    limited(hinge(0, 3, vec3(0.0, 2.0, 0.0)), -1.0, 2.0),
    limited(hinge(1, 3, vec3(1.0, 2.0, 0.0)), -0.5, 0.25),
  ])
  design.parts[2].mass = 0
  design.parts[3].position = vec3(0.0, 2.0, 3.0)
  design.parts[3].inertia = Matrix {
    x: vec3(7.0, 1.0, 2.0),
    y: vec3(1.0, 8.0, 3.0),
    z: vec3(2.0, 3.0, 9.0),
  }

  expect model_of(design).trim() == `
    <?xml version="1.0" encoding="UTF-8"?>
    <mujoco model="sample">
      <compiler angle="radian" eulerseq="XYZ" autolimits="true" inertiafromgeom="false"/>
      <option integrator="implicitfast"/>
      <worldbody>
        <body name="a" pos="0 0 0">
          <inertial pos="0 0 0" mass="1.000000" fullinertia="0 0 0 0 0 0"/>
          <body name="b" pos="1 0 0">
            <inertial pos="-1 0 0" mass="2.000000" fullinertia="0 0 0 0 0 0"/>
            <joint name="c0" type="hinge" axis="0 0 1"/>
            <body name="c" pos="-1 0 0">
              <joint name="c1" type="slide" axis="-1 0 0" range="-0.1 0.2"/>
            </body>
            <body name="d@c3" pos="0 2 0">
              <inertial pos="-1 0 3" mass="4.000000" fullinertia="3.5 4 4.5 0.5 1 1.5"/>
              <joint name="c3" type="hinge" axis="0 0 1" range="-0.5 0.25"/>
            </body>
          </body>
          <body name="d" pos="0 2 0">
            <inertial pos="0 0 3" mass="4.000000" fullinertia="3.5 4 4.5 0.5 1 1.5"/>
            <joint name="c2" type="hinge" axis="0 0 1" range="-1 2"/>
          </body>
        </body>
      </worldbody>
      <equality>
        <weld body1="d@c3" body2="d"/>
      </equality>
    </mujoco>
    `
}

test "a joint is held just when both of its limits are written as 0, on a link or a copy" {
  (upper, is_held) = each((4e-10, true), (6e-10, false))
  text = model_of(assembly_of(2, [
    limited(hinge(0, 1), -4e-10, upper),
    limited(hinge(0, 1, vec3(1.0, 0.0, 0.0)), -4e-10, upper),
  ]))
  expect text.count(`range="0 0.000000001"`) == text.count("range=")
  expect text.count("range=") == if is_held { 0 } else { 2 }
  for name in ["c0", "c1"] {
    expect text.contains("<joint joint1=\"{name}\"/>") == is_held
  }
}

test "a copy of 0 mg has no inertial element, and its link keeps all the inertia" {
  var design = assembly_of(2, [hinge(0, 1), hinge(0, 1, vec3(1.0, 0.0, 0.0))])
  design.parts[1].mass = 1
  design.parts[1].inertia = Matrix.identity() * 1.25e-13
  text = model_of(design)
  expect text.count("<inertial") == 2
  expect text.contains(`mass="0.000001" fullinertia="0.000000000000125 `)
}

test "no name can add markup, and a weld names the body of a link called world" {
  var design = assembly_of(2, [hinge(0, 1), hinge(0, 1, vec3(1.0, 0.0, 0.0))])
  design.name = "R&D"
  design.parts[1].name = "world"
  design.connections[1].name = `<1/4">`
  text = model_of(design)
  expect text.contains(`<mujoco model="R&amp;D">`)
  expect text.contains(`<weld body1="world@&lt;1/4&quot;&gt;" body2="world_"/>`)
}

test "motors are in the assembly's order, and not the tree's" {
  text = model_of(assembly_of(4, [powered(slider(2, 3)), hinge(1, 2), powered(hinge(0, 1))]))
  expect text.cut_text("</worldbody>\n").1?.trim_end() == `
      <actuator>
        <velocity name="c0" joint="c0" ctrlrange="-3 3" forcerange="-2 2" kv="0.666666667"/>
        <velocity name="c2" joint="c2" ctrlrange="-3 3" forcerange="-2 2" kv="0.666666667"/>
      </actuator>
    </mujoco>
    `
}

test "a mesh is on its link's body, and not on the copy" {
  var design = assembly_of(3, [
    hinge(0, 1, vec3(1.0, 0.0, 0.0)),
    fixed(1, 2),
    hinge(0, 2, vec3(2.0, 0.0, 0.0)),
  ])
  design.parts[1].mesh = "b & c.stl"
  design.parts[1].position = vec3(0.0, 0.5, 0.0)
  design.parts[1].rotation = vec3(0.25, 0.0, -1.0)
  (link, some(rest)) = model_of(design).cut_text(`<body name="c@c2"`) else panic("c has a copy")
  expect link.contains(`<mesh name="b" file="b &amp; c.stl" scale="0.001 0.001 0.001"/>`)
  expect link.cut_text(`<body name="c"`).1?.contains(
    `<geom type="mesh" mesh="b" pos="-1 0.5 0" euler="0.25 0 -1" contype="1" conaffinity="0"/>`
  ) == true
  expect link.count("<geom") == 1 and link.count("<mesh") == 1 and not rest.contains("<geom")
}
