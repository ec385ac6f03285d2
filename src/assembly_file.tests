import math { pi }

const sample = `
  {"name": "lift", "base": "frame", "parts": [
    {"name": "arm", "mass_mg": 250, "position_mm": [10, 20, 30], "rotation_deg": [0, 90, 180],
     "center_mm": [5, 0, 0], "inertia_kg_mm2": {"xx": 4, "yy": 5, "zz": 6, "xy": -1}, "mesh": "a.stl"},
    {"name": "frame", "mass_mg": 1000}],
  "connections": [
    {"name": "bolt", "type": "fixed", "parts": ["frame", "arm"]},
    {"name": "pin", "type": "hinge", "parts": ["arm", "frame"], "point_mm": [0, 0, 500],
     "axis": [0, 2, 0], "limits_deg": [-90, 180], "motor": {"torque_nm": 2, "speed_deg_s": 360}},
    {"name": "rail", "type": "slider", "parts": ["arm", "frame"], "point_mm": [1, 0, 0],
     "axis": [1, 0, 0], "limits_mm": [0, 250], "motor": {"force_n": 40, "speed_mm_s": 100}}]}
  `

test "an assembly is read into meters and radians" {
  lift = read(sample)
  expect lift.name == "lift" and lift.base == 1
  expect lift.parts[0] == Part {
    name: "arm",
    mass: 250,
    position: vec3(0.01, 0.02, 0.03),
    rotation: vec3(0.0, pi / 2.0, pi),
    center: vec3(0.005, 0.0, 0.0),
    inertia: space.Mat3 {
      x: vec3(4e-6, -1e-6, 0.0),
      y: vec3(-1e-6, 5e-6, 0.0),
      z: vec3(0.0, 0.0, 6e-6),
    },
    mesh: "a.stl",
  }

  expect lift.parts[1] == Part { name: "frame", mass: 1000 }
  expect lift.connections[0] == Connection { name: "bolt", first: 1, second: 0 }
  expect lift.connections[1].joint == Joint {
    motion: :hinge,
    point: vec3(0.0, 0.0, 0.5),
    axis: vec3(0.0, 1.0, 0.0),
    limits: Limits { lower: -pi / 2.0, upper: pi },
    motor: Motor { effort: 2.0, speed: 2.0 * pi },
  }

  expect lift.connections[2].joint == Joint {
    motion: :slider,
    point: vec3(0.001, 0.0, 0.0),
    axis: vec3(1.0, 0.0, 0.0),
    limits: Limits { lower: 0.0, upper: 0.25 },
    motor: Motor { effort: 40.0, speed: 0.1 },
  }
}

// Returns the reason why the sample is refused after this change to it.
fn refusal(before: Str, after: Str) -> Text {
  _ = read(sample.replace(before, after)) catch e { return e.message }
  "accepted"
}

test "names have to be distinct and known" {
  expect refusal(`"name": "arm"`, `"name": "frame"`) == `two parts are named "frame"`
  expect refusal(`"pin"`, `"bolt"`) == `two connections are named "bolt"`
  expect refusal(`"base": "frame"`, `"base": "floor"`) == `the base "floor" isn't a part`
  expect refusal(`["frame", "arm"]`, `["frame", "leg"]`)
    == `connection "bolt" names "leg", which isn't a part`
  expect refusal(`["frame", "arm"]`, `["arm", "arm"]`) == `connection "bolt" joins "arm" to itself`
}

test "a name may be in any script, but has to be printable" {
  expect refusal(`"lift"`, `"भुजा क्\u200dष"`) == "accepted"
  expect refusal(`"lift"`, each(`""`, `" "`, `"a\nb"`, `"\u001b"`, `"\uffff"`))
    == `line 1: "name": must be printable text that isn't blank`
}

test "numbers are checked as they come in" {
  expect refusal("1000}", each("-1}", "0.5}")).starts_with(`line 4: "parts[1].mass_mg"`)
  expect refusal("1000}", "9223372036854775807}") == "the total mass is too large to count"
  expect refusal("[10, 20", each("[1e16, 20", "[1e999, 20", `["NaN", 20`))
    .contains("position_mm[0]")
  expect refusal(`"xy": -1`, `"xy": -9`) == `part "arm" has an inertia that no real body has`
  expect refusal("[0, 2, 0]", "[0, 0, 0]") == `connection "pin" has an axis of no length`
  expect refusal("[0, 250]", each("[0, 0]", "[5, 250]", "[250, -1]")).contains("which include 0")
  expect refusal(`"force_n": 40`, `"force_n": 0`).contains("must be above 0")
}

test "a mass is written in digits alone" {
  expect refusal("1000}", each("1000.0}", "1e3}")).starts_with(`line 4: "parts[1].mass_mg"`)
}

// Otherwise a powered joint would be taken for an unpowered one, and might be cut.
test "a misspelled field is refused" { expect refusal(`"motor"`, `"moter"`).contains("moter") }

test "an axis has a length of 1, however it's scaled" {
  scale = each("e-320", "e-162", "e0", "e14")
  joint = read(sample.replace("[0, 2, 0]", "[3{scale}, -4{scale}, 0]")).connections[1].joint
  expect joint is some(hinge) and (hinge.axis - vec3(0.6, -0.8, 0.0)).length() < 1e-12
}

test "a motor can't be hidden by a second field, or put on a fixed connection" {
  expect refusal(`"speed_deg_s": 360}`, `"speed_deg_s": 360}, "motor": null`).contains("twice")
  expect refusal(`"type": "hinge"`, `"type": "fixed"`).contains("connections[1]")
}

test "a slider needs limits" {
  expect refusal(`"limits_mm": [0, 250],`, "").contains("limits_mm")
}

test "a mass is read exactly, even where a float would round it" {
  expect read(sample.replace("1000}", "9007199254740993}")).parts[1].mass == 9007199254740993
}

test "a file that isn't UTF-8, or has no parts, is refused" {
  expect read([u8(0xFF), 0xFE]) fails InvalidAssembly { message: "the assembly isn't UTF-8 text" }
  expect read(`{"name": "none", "base": "a", "parts": []}`) fails InvalidAssembly {
    message: `the base "a" isn't a part`,
  }
}

test "a long bar can't have a negative moment of inertia" {
  expect refusal(`"xx": 4, "yy": 5, "zz": 6, "xy": -1`, `"xx": -5, "yy": 400, "zz": 400`)
    == `part "arm" has an inertia that no real body has`
}
