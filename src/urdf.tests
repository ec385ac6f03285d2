import vectors { vec3 }
import ./samples { assembly_of, fixed, hinge, powered, slider }

fn description(design: Assembly) -> Text { write(design, robot.build(design)) }

test "joints, balance points and meshes are relative to their links" {
  var design =
    assembly_of(4, [powered(hinge(0, 1, vec3(1.0, 0.0, 0.0))), fixed(1, 2), slider(3, 2)])
  design.parts[1].position = vec3(4.0, 0.0, 0.0)
  design.parts[2].position = vec3(1.0, 0.0, 0.0)
  design.parts[3].position = vec3(0.0, 0.5, 0.0)
  design.parts[3].rotation = vec3(0.25, 0.0, 0.0)
  design.parts[3].mesh = "d.stl"
  expect description(design).trim() == `
    <?xml version="1.0" encoding="UTF-8"?>
    <robot name="sample">
      <link name="a">
        <inertial>
          <origin xyz="0 0 0" rpy="0 0 0"/>
          <mass value="1.000000"/>
          <inertia ixx="0" ixy="0" ixz="0" iyy="0" iyz="0" izz="0"/>
        </inertial>
      </link>
      <link name="c">
        <inertial>
          <origin xyz="1 0 0" rpy="0 0 0"/>
          <mass value="6.000000"/>
          <inertia ixx="0" ixy="0" ixz="0" iyy="12" iyz="0" izz="12"/>
        </inertial>
      </link>
      <link name="d">
        <inertial>
          <origin xyz="0 0.5 0" rpy="0 0 0"/>
          <mass value="8.000000"/>
          <inertia ixx="0" ixy="0" ixz="0" iyy="0" iyz="0" izz="0"/>
        </inertial>
        <visual name="d">
          <origin xyz="0 0.5 0" rpy="0.25 0 0"/>
          <geometry><mesh filename="d.stl" scale="0.001 0.001 0.001"/></geometry>
        </visual>
        <collision name="d">
          <origin xyz="0 0.5 0" rpy="0.25 0 0"/>
          <geometry><mesh filename="d.stl" scale="0.001 0.001 0.001"/></geometry>
        </collision>
      </link>
      <joint name="c0" type="continuous">
        <parent link="a"/>
        <child link="c"/>
        <origin xyz="1 0 0" rpy="0 0 0"/>
        <axis xyz="0 0 1"/>
        <limit effort="2" velocity="3"/>
      </joint>
      <joint name="c2" type="prismatic">
        <parent link="c"/>
        <child link="d"/>
        <origin xyz="-1 0 0" rpy="0 0 0"/>
        <axis xyz="-1 0 0"/>
        <limit lower="-0.1" upper="0.2" effort="0" velocity="1000"/>
      </joint>
    </robot>
    `
}

test "a free hinge has no limit, and a link with no mass has no inertial element" {
  var design = assembly_of(2, [hinge(0, 1)])
  design.parts[1].mass = 0
  expect not description(design).contains("<limit")
  expect description(design).contains("<link name=\"b\">\n  </link>")
}

test "a name can't add markup" {
  var design = assembly_of(1, [])
  design.parts[0].name = `1/4" <nut> & bolt`
  expect description(design).contains(`<link name="1/4&quot; &lt;nut&gt; &amp; bolt">`)
}

test "an apostrophe is written as a reference that XML knows" {
  var design = assembly_of(1, [])
  design.parts[0].name = "Ravi's arm"
  expect description(design).contains(`<link name="Ravi&#39;s arm">`)
}

test "a screw's inertia keeps its digits" {
  var design = assembly_of(1, [])
  design.parts[0].inertia = Matrix.from_scale(vec3(1.25e-13, 2.5e-13, 2.5e-13))
  expect description(design).contains(`ixx="0.000000000000125"`)
}

test "each product of inertia is written under its own name" {
  var design = assembly_of(1, [])
  design.parts[0].inertia = Matrix {
    x: vec3(7.0, 1.0, 2.0),
    y: vec3(1.0, 8.0, 3.0),
    z: vec3(2.0, 3.0, 9.0),
  }

  expect description(design).contains(`<inertia ixx="7" ixy="1" ixz="2" iyy="8" iyz="3" izz="9"/>`)
}

test "a mesh's file and the robot's name can't add markup either" {
  var design = assembly_of(1, [])
  design.name = `"R&D"`
  design.parts[0].name = "<a>"
  design.parts[0].mesh = `1/4" & up.stl`
  text = description(design)
  expect text.contains(`<robot name="&quot;R&amp;D&quot;">`)
  expect text.contains(`<visual name="&lt;a&gt;">`)
  expect text.count(`filename="1/4&quot; &amp; up.stl"`) == 2
}
