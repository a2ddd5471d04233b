// These tests run the real main on a simulated machine.
import server/scenarios { CommandResult, run_command }

fn with_maps(scene: fn()) {
  files = [("lane", "Aa..bB\n"), ("typo", "Aa?bB\n"), ("uneven", "Aa\nB\n"), ("empty", "")]
  scenarios.run(main, autostart: false, files: files.map(x => (x.0, x.1.bytes)), scene)
}

fn bad_input(message: Str) -> CommandResult {
  CommandResult { exit_code: 2, stderr: "fence: {message}\n" }
}

test "plan draws the paddocks" with scenarios {
  with_maps(() => {
    expect run_command("plan lane") == CommandResult { stdout: "Wo...w\n\nw...oW\n" }
  })
}

test "a map that can't be read exits with 2" with scenarios {
  with_maps(() => {
    expect run_command("plan missing") == bad_input("missing: no such file or folder")
    expect run_command("plan empty") == bad_input("empty: the map is empty")
    expect run_command("plan uneven") == bad_input("uneven: row 2 has 1 cell, but row 1 has 2")
    expect run_command("plan typo")
      == bad_input("typo: row 1, column 3: expected one of . # w a A b B x X")
  })
}
