// Helpers that run the real main on a simulated machine. The tests that use them are in the
// main_*.tests files, one for each subject.
import server/scenarios { CommandResult, run_command }

// Runs a command on a new machine, whose file map.txt holds the map.
pub fn fence(arguments: Str, map: Str) -> CommandResult {
  var result = CommandResult {}
  scenarios.run(main, autostart: false, files: [("map.txt", map.bytes)], () => {
    result = run_command(arguments)
  })

  result
}

pub fn bad_input(message: Str) -> CommandResult {
  CommandResult { exit_code: 2, stderr: "fence: {message}\n" }
}

pub fn refused(reason: Str) -> CommandResult {
  CommandResult { exit_code: 1, stderr: "fence: the move is refused: {reason}\n" }
}
