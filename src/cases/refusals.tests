// Runs that are refused, and so save nothing.
import server/scenarios { CommandResult, read_file, run_command }
import ./four_bars { four_bar_parts, four_bar_text, leaning }
import ./helpers { assembly_text, block, blocks, entries, with_assembly }

test "neither file is saved if they're the same one" with scenarios {
  with_assembly(four_bar_text(leaning.hinges()), () => {
    expect run_command("a.json --out r.urdf --mjcf ./r.urdf")
      == CommandResult { exit_code: 2, stderr: "joint-tree: --mjcf would overwrite the URDF\n" }
    expect read_file("r.urdf") is none
  })
}

test "neither file is saved for a loop of motors" with scenarios {
  parts = [block("frame"), block("shaft")]
  source = assembly_text("frame", parts, `
    {"name": "m1", "type": "hinge", "parts": ["frame", "shaft"],
     "point_mm": [0, 0, 0], "axis": [0, 0, 1],
     "motor": {"torque_nm": 2, "speed_deg_s": 180}},
    {"name": "m2", "type": "hinge", "parts": ["frame", "shaft"],
     "point_mm": [0, 0, 120], "axis": [0, 0, 1],
     "motor": {"torque_nm": 2, "speed_deg_s": 180}}
    `)
  printed = `
    t: can't be made into a tree

    Unsupported loops: each of these powered joints closes one with no unpowered joint to cut
      m2: a hinge between the parts frame and shaft
        frame to shaft by m1 (powered)
    `
  with_assembly(source, () => {
    outcome = run_command("a.json --out r.urdf --mjcf r.xml")
    expect outcome.exit_code == 1 and outcome.stdout == "{printed}\n"
    expect read_file("r.urdf") is none and read_file("r.xml") is none
  })
}

fn check_name_refused(source: Str, name: Str) {
  with_assembly(source, () => {
    expect run_command("a.json --out r.urdf --cut elbow --cut {name}") == CommandResult {
      exit_code: 2,
      stderr: "joint-tree: --cut: no hinge or slider is named {name}\n",
    }

    expect read_file("r.urdf") is none
  })
}

test "--cut refuses a name that nothing has" with scenarios {
  check_name_refused(four_bar_text(leaning.hinges()), "knee")
}

test "--cut refuses a fixed connection's name" with scenarios {
  clip = `, {"name": "clip", "type": "fixed", "parts": ["rod", "tag"]}`
  check_name_refused(
    assembly_text("frame", four_bar_parts + [block("tag")], entries(leaning.hinges()) + clip),
    "clip",
  )
}

test "nothing is saved if some parts aren't connected to the base" with scenarios {
  source = assembly_text("frame", blocks(["frame", "door", "nut", "screw"]), `
    {"name": "top", "type": "hinge", "parts": ["frame", "door"],
     "point_mm": [0, 0, 0], "axis": [0, 0, 1]},
    {"name": "thread", "type": "fixed", "parts": ["nut", "screw"]}
    `)
  printed = `
    t: can't be made into a tree

    Parts that aren't connected to the base, frame
      nut
      screw
    `
  with_assembly(source, () => {
    outcome = run_command("a.json --out r.urdf")
    expect outcome.exit_code == 1 and outcome.stdout == "{printed}\n"
    expect read_file("r.urdf") is none
  })
}
