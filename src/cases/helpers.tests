// This folder has the owner's worked examples, with a file for each subject. Each example goes
// through the real command. These helpers write its assembly, run it, and read what it saved.
import server/scenarios { CommandResult, read_file, run_command }
import ../main

// A part that gets no warning.
pub fn block(name: Str, mass: Int = 1000, more: Str = "") -> Text {
  inertia = `"inertia_kg_mm2": {"xx": 1, "yy": 1, "zz": 1}`
  "\{\"name\": \"{name}\", \"mass_mg\": {mass}, {inertia}{more}}"
}

pub fn blocks(names: [Str]) -> List<Text> { names.map(name => block(name)) }

// For hinges that are generated, or that several examples share.
pub data Hinge {
  name: Text,
  parts: [Text; 2],
  point_mm: [F64; 3],
  axis: [Int; 3] = [0, 0, 1],
  limits_deg: [Int; 2]? = none,
  is_powered: Bool = false,
}

pub fn Hinge.entry(self) -> Text {
  sides = "\"type\": \"hinge\", \"parts\": [\"{@parts[0]}\", \"{@parts[1]}\"]"
  line = "\"point_mm\": {@point_mm}, \"axis\": {@axis}"
  limits = @limits_deg.map(ends => ", \"limits_deg\": {ends}") else ""
  motor = if @is_powered { `, "motor": {"torque_nm": 2, "speed_deg_s": 180}` } else { "" }
  "\{\"name\": \"{@name}\", {sides}, {line}{limits}{motor}}"
}

pub fn entries(hinges: [Hinge]) -> Text { hinges.map(hinge => hinge.entry()).join(", ") }

pub fn assembly_text(base: Str, parts: [Text], connections: Str) -> Text {
  lists = "\"parts\": [{parts.join(", ")}], \"connections\": [{connections}]"
  "\{\"name\": \"t\", \"base\": \"{base}\", {lists}}"
}

pub fn with_assembly(source: Str, scene: fn()) {
  scenarios.run(main.main, autostart: false, files: [("a.json", source.bytes)], scene)
}

// The command has to succeed with these options, and print just this report.
pub fn check_run(source: Str, options: Str, printed: Str, check_files: fn()) {
  with_assembly(source, () => {
    expect run_command("a.json --out r.urdf {options}") == CommandResult { stdout: "{printed}\n" }
    check_files()
  })
}

pub fn check_report(source: Str, printed: Str) {
  check_run(source, "", printed, () => {})
}

pub fn saved(file: Str) -> Text { read_file(file) else panic("it wasn't saved") }

pub fn urdf_joint_names() -> List<Text> {
  saved("r.urdf").split_text(`<joint name="`).list()[1..].map(rest => "{rest.cut('"').0}")
}

// `limit` has the attributes of the limit element, and is none if there's no such element.
pub data UrdfJoint { kind: Text, parent: Text, child: Text, axis: Text, limit: Text? }

pub fn urdf_joint(name: Str) -> UrdfJoint {
  description = saved("r.urdf")
  rest = description.cut_text("<joint name=\"{name}\"").1 else panic("there's no such joint")
  joint = rest.cut_text("</joint>").0
  UrdfJoint {
    kind: value_after(joint, " type"),
    parent: value_after(joint, "<parent link"),
    child: value_after(joint, "<child link"),
    axis: value_after(joint, "<axis xyz"),
    limit: joint.cut_text("<limit ").1.map(attributes => "{attributes.cut('/').0}"),
  }
}

fn value_after(element: Str, opening: Str) -> Text {
  (element.cut_text("{opening}=\"").1 else panic("there's no such attribute")).cut('"').0
}

// The name of the body that this one is directly inside.
pub fn parent_of(model: Str, name: Str) -> Text? {
  var open = List<Text>()
  for line in model.cut_text("<body name=\"{name}\"").0.lines() {
    if line.cut_text("<body name=\"").1 is some(rest) { open.push(rest.cut('"').0) }
    if line.contains("</body>") { _ = open.pop() }
  }

  open.last()
}

// The body's own text, from its position up to any body inside it.
pub fn body_in(model: Str, name: Str) -> Text {
  rest = model.cut_text("<body name=\"{name}\" ").1 else panic("there's no such body")
  rest.cut_text("body").0
}
