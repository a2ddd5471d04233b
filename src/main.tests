// These tests run the real main on a simulated machine.
import server/scenarios { CommandResult, run_command }

fn with_maps(scene: fn()) {
  files = [
    ("lane", "Aa..bB\n"),
    ("typo", "Aa?bB\n"),
    ("uneven", "Aa\nB\n"),
    ("empty", ""),
    ("lonely", "A"),
    ("dry", "aB"),
    ("split", "A.aB"),
    ("cliff", "A#B"),
  ]
  scenarios.run(main, autostart: false, files: files.map(x => (x.0, x.1.bytes)), scene)
}

fn bad_input(message: Str) -> CommandResult {
  CommandResult { exit_code: 2, stderr: "fence: {message}\n" }
}

test "plan draws each stage" with scenarios {
  stdout = """
    Stage 0, the old paddock: 2 cells
    Wo...w

    Stage 1: 6 cells, sharing the water at row 1, column 1 with stage 0
    WooooW

    Stage 2, the new paddock: 2 cells, sharing the water at row 1, column 6 with stage 1
    w...oW

    """
  with_maps(() => { expect run_command("plan lane") == CommandResult { stdout } })
}

fn refused(reason: Str) -> CommandResult {
  CommandResult { exit_code: 1, stderr: "fence: the move is refused: {reason}\n" }
}

test "a refusal is explained, and exits with 1" with scenarios {
  with_maps(() => {
    expect run_command("plan lonely")
      == refused("the new paddock isn't on the map. Mark it with b.")
    expect run_command("plan dry")
      == refused("the old paddock has no water point. Mark one with A.")
    expect run_command("plan split") == refused(
      "the old paddock is in pieces, so its animals might not share water. "
        + "There's no way inside it from row 1, column 1 to row 1, column 3."
    )
    expect run_command("plan cliff") == refused(
      "impassable ground cuts off the new paddock. "
        + "There's no way from row 1, column 1 to row 1, column 3."
    )
  })
}

test "a map that can't be read exits with 2" with scenarios {
  with_maps(() => {
    expect run_command("plan missing") == bad_input("missing: no such file or folder")
    expect run_command("plan empty") == bad_input("empty: the map is empty")
    expect run_command("plan uneven") == bad_input("uneven: row 2 has 1 cell, but row 1 has 2")
    expect run_command("plan typo")
      == bad_input("typo: row 1, column 3: expected one of . # w a A b B x X")
  })
}
