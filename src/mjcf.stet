// Writes the robot in MJCF, MuJoCo's format, with its loops closed.
import ./assembly { Assembly, Limits, Motor, Part, Vector }
import ./balance { Balance }
import ./bodies { Body }
import ./frames { Frame }
import ./inertias { Figures }
import ./numbers { decimal, kilograms, triple }
import ./robot { Robot }
import ./rules
import ./stops
import ./xml { Writer }

// What the elements are written from.
data Model {
  design: read Assembly,
  built: read Robot,
  bodies: List<Body>,
  frames: List<Frame>,       // One for each body.
  balances: List<Balance?>,  // One for each link.
  limits: List<Limits?>,     // One for each connection.
}

fn Model.new(design: Assembly, built: Robot) -> Model {
  proved require rules.has_good_names(design) and rules.is_faithful(design, built)

  all_bodies = bodies.of_robot(design, built)
  Model {
    design,
    built,
    bodies: all_bodies,
    frames: all_bodies.map(body => Frame {
      name: body.name,
      origin: body.mount.map(mount => frames.joint_at(design, mount.connection).point)
        else Vector.zero(),
    }),
    balances: built.links.map(link => balance.combine(link.parts.map(part => design.parts[part]))),
    limits: stops.of_connections(design, built),
  }
}

fn range(lower: F64, upper: F64) -> Text { "{decimal(lower)} {decimal(upper)}" }

// MuJoCo takes a range of 0 to 0 as no limits, so such a joint is held by an equality instead.
fn Model.is_held(self, connection: Size) -> Bool {
  @limits[connection] is some(ends) and range(ends.lower, ends.upper) == "0 0"
}

fn Model.add_inertial(self, edit out: Writer, number: Size) {
  body = @bodies[number]
  if body.mass == 0 { return }
  whole = @balances[body.link] else panic("a body only has mass if its link does")
  share = F64(body.mass) / F64(@built.links[body.link].mass)
  Figures { xx, yy, zz, xy, xz, yz } = inertias.figures(whole.inertia, share)
  out.add("inertial", [
    ("pos", triple(@frames[number].local(whole.center))),
    ("mass", kilograms(body.mass)),
    ("fullinertia", "{xx} {yy} {zz} {xy} {xz} {yz}"),
  ])
}

fn Model.add_joint(self, edit out: Writer, connection: Size, link: Size) {
  kind = match frames.joint_at(@design, connection).motion {
    :hinge => "hinge"
    :slider => "slide"
  }

  var attributes: List<(Text, Text)> = [
    ("name", @design.connections[connection].name),
    ("type", kind),
    ("axis", triple(frames.axis_moving(@design, @built, connection, link))),
  ]
  if @limits[connection] is some(ends) and not @is_held(connection) {
    attributes.push(("range", range(ends.lower, ends.upper)))
  }

  out.add("joint", attributes)
}

// The mesh touches the robot's surroundings, but not the rest of the robot.
fn add_geom(edit out: Writer, part: Part, frame: Frame) {
  if part.mesh is none { return }
  out.add("geom", [
    ("type", "mesh"),
    ("mesh", part.name),
    ("pos", triple(frame.local(part.position))),
    ("euler", triple(part.rotation)),
    ("contype", "1"),
    ("conaffinity", "0"),
  ])
}

// Adds all of the body but those inside it.
fn Model.open_body(self, edit out: Writer, number: Size) {
  body = @bodies[number]
  origin = @frames[number].origin
  position = body.mount.map(mount => @frames[mount.parent].local(origin)) else origin
  out.open("body", [("name", body.name), ("pos", triple(position))])
  @add_inertial(edit out, number)
  if body.mount is some(mount) { @add_joint(edit out, mount.connection, body.link) }
  if number == body.link {
    for part in @built.links[number].parts {
      add_geom(edit out, @design.parts[part], @frames[number])
    }
  }
}

type Step = open(Size) | close

// It keeps a stack of its own, since a chain may be too long to follow by recursion.
fn Model.add_bodies(self, edit out: Writer) {
  var children = List.filled(@bodies.size, List<Size>())
  for number, body in @bodies {
    if body.mount is some(mount) { children[mount.parent].push(number) }
  }

  out.open("worldbody")
  var steps: List<Step> = [:close, :open(0)]
  while steps.pop() is some(step) {
    match step {
      :open(number) => {
        @open_body(edit out, number)
        steps.push(:close)
        for child in reverse children[number] { steps.push(:open(child)) }
      }
      :close => out.close()
    }
  }
}

fn Model.add_equalities(self, edit out: Writer) {
  copies = @bodies[@built.links.size..]
  held = @bodies.filter_map(body => body.mount?.connection).filter(index => @is_held(index))
  if copies.is_empty() and held.is_empty() { return }
  out.open("equality")
  for body in copies {
    out.add("weld", [("body1", body.name), ("body2", @bodies[body.link].name)])
  }

  for index in held {
    out.add("joint", [("joint1", @design.connections[index].name)])
  }

  out.close()
}

fn add_assets(edit out: Writer, design: Assembly) {
  meshes = design.parts.filter_map(part => (part.name, try part.mesh))
  if meshes.is_empty() { return }
  out.open("asset")
  for (name, file) in meshes {
    out.add("mesh", [("name", name), ("file", file), ("scale", "0.001 0.001 0.001")])
  }

  out.close()
}

data Actuator { name: Text, motor: Motor }

fn actuators_of(design: Assembly) -> List<Actuator> {
  claim if rules.has_good_names(design) {
    every connection in design.connections {
      result.count(each => each.name == connection.name)
        == if rules.has_motor(connection) { 1 } else { 0 }
    }
  }

  design.connections.filter_map(each => Actuator { name: each.name, motor: try each.joint?.motor })
}

fn add_actuators(edit out: Writer, design: Assembly) {
  actuators = actuators_of(design)
  if actuators.is_empty() { return }
  out.open("actuator")
  for Actuator { name, motor } in actuators {
    out.add("velocity", [
      ("name", name),
      ("joint", name),
      ("ctrlrange", range(-motor.speed, motor.speed)),
      ("forcerange", range(-motor.effort, motor.effort)),
      ("kv", decimal(motor.effort / motor.speed)),
    ])
  }

  out.close()
}

pub fn write(design: Assembly, built: Robot) -> Text {
  proved require rules.has_good_names(design) and rules.is_faithful(design, built)

  model = Model(design, built)
  var out = Writer()
  out.open("mujoco", [("model", design.name)])
  out.add("compiler", [
    ("angle", "radian"),
    ("eulerseq", "XYZ"),
    ("autolimits", "true"),
    ("inertiafromgeom", "false"),
  ])
  out.add("option", [("integrator", "implicitfast")])
  add_assets(edit out, design)
  model.add_bodies(edit out)
  model.add_equalities(edit out)
  add_actuators(edit out, design)
  out.close()
  out.finish()
}
