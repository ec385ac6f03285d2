// These tests run the real main on a simulated machine.
import server/scenarios {
  CommandResult, check_all_or_nothing, check_concurrent, read_file, run_command, write_file,
}

const scoop: Str = embed "../examples/scoop.json"

const arm: Str = embed "../examples/arm.json"
const readme: Str = embed "../README.md"

const brick = `{"name": "brick", "base": "a", "parts": [{"name": "a", "mass_mg": 5}]}`

fn with_tool(scene: fn()) {
  files = [("scoop.json", scoop), ("brick.json", brick), ("robot.urdf", "old")]
  scenarios.run(main, autostart: false, files: files.map(x => (x.0, x.1.bytes)), scene)
}

test "the description is saved, and the report is printed" with scenarios {
  with_tool(() => {
    outcome = run_command("scoop.json --out robot.urdf")
    expect outcome.exit_code == 0 and outcome.stderr == ""
    expect outcome.stdout.starts_with("scoop: 9 parts, 5 links, 4 joints kept, 2 cut, 3 locked\n")
    expect outcome.stdout.contains("Mass: 2,866,500 mg in the parts, 2,866,500 mg in the links")
    expect outcome.stdout.contains("Cut joints\n  rocker_pin: a hinge")
    saved = read_file("robot.urdf") else ""
    expect saved.contains(`<joint name="lift" type="revolute">`)
      and not saved.contains("rocker_pin")
  })
}

test "README.md shows its examples as they run" with scenarios {
  expect readme.contains("```json\n{arm}```")
  with_tool(() => {
    write_file("arm.json", arm)
    outcome = run_command(each("arm.json -o arm.urdf", "scoop.json -o scoop.urdf --mjcf scoop.xml"))
    expect outcome.exit_code == 0 and readme.contains("```text\n{outcome.stdout}```")
  })
}

test "an unsupported loop is reported, and the old description is left alone" with scenarios {
  with_tool(() => {
    bolt = `{"name": "oops", "type": "fixed", "parts": ["crank", "chassis"]},`
    write_file("bolted.json", scoop.replace(`"connections": [`, `"connections": [` + bolt))
    outcome = run_command("bolted.json --out robot.urdf")
    expect outcome.exit_code == 1
    expect outcome.stdout.contains("Unsupported loops")
      and outcome.stdout.contains("by oops (fixed)")
    expect read_file("robot.urdf") == "old"
  })
}

test "a loose part is reported, and the old description is left alone" with scenarios {
  with_tool(() => {
    write_file("loose.json", brick.replace("}]", `}, {"name": "nut", "mass_mg": 1}]`))
    expect run_command("loose.json --out robot.urdf") == CommandResult {
      exit_code: 1,
      stdout: "brick: can't be made into a tree\n\nParts that aren't connected to the base, a\n  nut\n",
      stderr: "joint-tree: no robot description was saved, and the report says why\n",
    }

    expect read_file("robot.urdf") == "old"
  })
}

fn failure(exit_code: u8, message: Str) -> CommandResult {
  CommandResult { exit_code, stderr: "joint-tree: {message}\n" }
}

test "bad input exits with 2, and a failed save with 3" with scenarios {
  with_tool(() => {
    write_file("bad.json", brick.replace(`"base": "a"`, `"base": "b"`))
    expect run_command("bad.json -o robot.urdf") == failure(2, `the base "b" isn't a part`)
    expect run_command("x -o robot.urdf") == failure(2, `"x": no such file or folder`)
    expect run_command("brick.json -o ./brick.json")
      == failure(2, "--out would overwrite the assembly")
    expect run_command("brick.json").exit_code == 2
    expect run_command("brick.json -o no/robot.urdf").exit_code == 3
    expect read_file("robot.urdf") == "old" and read_file("brick.json") == brick
  })
}

test "--mjcf saves a second file, and adds only its section to the report" with scenarios {
  with_tool(() => {
    plain = run_command("scoop.json --out plain.urdf").stdout
    closed = "Closed again in the MJCF\n"
      + "  rocker_pin: on bucket@rocker_pin, with 93,250 mg of link bucket\n"
    expect run_command("scoop.json --out robot.urdf --mjcf robot.xml")
      == CommandResult { stdout: plain.replace("\nLocked joints", "\n{closed}\nLocked joints") }
    expect read_file("robot.urdf") == read_file("plain.urdf")
    expect (read_file("robot.xml") else "").contains(
      `<weld body1="bucket@rocker_pin" body2="bucket"/>`
    )
  })
}

test "--mjcf can't be the assembly or the URDF, whether or not that exists" with scenarios {
  with_tool(() => {
    expect run_command("brick.json -o robot.urdf --mjcf ./brick.json")
      == failure(2, "--mjcf would overwrite the assembly")
    for urdf_name in ["robot.urdf", "new.urdf"] {
      expect run_command("brick.json -o {urdf_name} --mjcf ./{urdf_name}")
        == failure(2, "--mjcf would overwrite the URDF")
    }

    expect read_file("robot.urdf") == "old" and read_file("brick.json") == brick
    expect read_file("new.urdf") is none
  })
}

test "of several errors, an output that would overwrite a file is given first" with scenarios {
  with_tool(() => {
    write_file("bad.json", "[]")
    expect run_command("bad.json -o bad.json --mjcf bad.json")
      == failure(2, "--mjcf would overwrite the URDF")
    expect run_command("x -o robot.urdf --mjcf robot.urdf")
      == failure(2, "--mjcf would overwrite the URDF")
    expect run_command("bad.json -o bad.json --mjcf robot.xml")
      == failure(2, "--out would overwrite the assembly")
    expect run_command("bad.json -o robot.urdf --mjcf bad.json")
      == failure(2, "--mjcf would overwrite the assembly")
  })
}

test "bad input saves neither file, and a failed save of either exits with 3" with scenarios {
  with_tool(() => {
    write_file("bad.json", "[]")
    expect run_command("bad.json -o robot.urdf --mjcf robot.xml").exit_code == 2
    expect run_command("brick.json -o no/robot.urdf --mjcf robot.xml")
      == failure(3, `"no/robot.urdf": no such file or folder`)
    expect read_file("robot.urdf") == "old" and read_file("robot.xml") is none
    expect run_command("brick.json -o robot.urdf --mjcf no/robot.xml")
      == failure(3, `"no/robot.xml": no such file or folder`)
  })
}

test "--cut takes a joint's exact name, whatever is in it" with scenarios {
  name = each("-pin", "--out", "a,b", " भुजा 1/4 ", "a=b")
  with_tool(() => {
    write_file("odd.json", scoop.replace("crank_pin", name))
    outcome = run_command("--cut '{name}' odd.json -o robot.urdf")
    expect outcome.exit_code == 0 and outcome.stdout.contains("\n  {name}: a hinge")
    expect not outcome.stdout.contains("is not cut")
  })
}

test "--cut refuses the first name that's no joint's, ahead of a loose part" with scenarios {
  name = each("knee", "Lift", "lift ", "lif", "chassis", "")
  with_tool(() => {
    loose = `"parts": [{"name": "stray", "mass_mg": 1},`
    write_file("loose.json", scoop.replace("\"parts\": [\n", loose))
    expect run_command("loose.json -o robot.urdf --cut lift").exit_code == 1
    expect run_command(
      "loose.json -o robot.urdf --mjcf robot.xml --cut lift --cut '{name}' --cut a"
    ) == failure(2, "--cut: no hinge or slider is named {name}")
    expect read_file("robot.urdf") == "old" and read_file("robot.xml") is none
  })
}

test "--cut isn't checked until the assembly is read" with scenarios {
  with_tool(() => {
    write_file("bad.json", brick.replace(`"base": "a"`, `"base": "b"`))
    expect run_command("bad.json -o robot.urdf --cut knee")
      == failure(2, `the base "b" isn't a part`)
  })
}

test "whatever fails, the description is the old one or the new one" with scenarios {
  with_tool(() => check_all_or_nothing("brick.json --out robot.urdf"))
}

test "whatever fails, each of two descriptions is the old one or the new one" with scenarios {
  other = each("robot.urdf", "robot.xml")
  with_tool(() => {
    write_file("robot.xml", "old")
    check_all_or_nothing("brick.json --out robot.urdf --mjcf robot.xml", ignored_files: [other])
  })
}

test "two runs at once leave one whole description" with scenarios {
  with_tool(() => check_concurrent("brick.json --out robot.urdf", "scoop.json --out robot.urdf"))
}
