// These tests run the real main on a simulated machine.
import server/scenarios { CommandResult, run_command }

const creek = "unit: ML\nsource: Spring\ntown: Mill\nSpring -> Mill: 1200\n"

fn with_tool(scene: fn()) {
  files: [(Str, [u8])] = [("creek", creek), ("typo", "source: Spring\nSpring -> Mil: 1\n")]
  scenarios.run(main, autostart: false, files: files, scene)
}

test "each exit code" with scenarios {
  with_tool(() => {
    expect run_command("creek") == CommandResult { stdout: "Scale: 1 pixel = 3 ML\n" }
    expect run_command("typo")
      == CommandResult { exit_code: 1, stderr: "ribbons: line 2: no place is named \"Mil\"\n" }
    expect run_command("x")
      == CommandResult { exit_code: 2, stderr: "ribbons: \"x\": no such file or folder\n" }
  })
}
