// These tests run the real main on a simulated machine.
import server/scenarios { CommandResult, run_command }

const brick = `{"name": "brick", "base": "a", "parts": [{"name": "a", "mass_mg": 5}]}`

test "an assembly is read, and a missing or invalid one is refused" with scenarios {
  scenarios.run(main, autostart: false, files: [("brick.json", brick), ("bad.json", "[]")], () => {
    expect run_command("brick.json") == CommandResult { stdout: "brick: 1 part\n" }
    expect run_command("x")
      == CommandResult { exit_code: 2, stderr: "joint-tree: \"x\": no such file or folder\n" }
    expect run_command("bad.json").exit_code == 2
  })
}
