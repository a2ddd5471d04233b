// The `fence` command. Only this module reads files and prints.
import cli
import io
import system
import ./plan { Plan }
import ./planner
import ./ranch

// Moves a herd from one virtual paddock to another.
type Command =
  | plan(map: cli.File)  // draw the stages of the move, or say why it's refused

Command is cli.Cli

table Exit    | code: u8 {
  done        | 0
  refused     | 1
  bad_input   | 2
  lost_output | 3
}

type Failure { exit: Exit, message: Text }

fn plan_move(map: cli.File) -> Plan {
  text = io.read_text(map.path()) catch e {
    fail Failure { exit: :bad_input, message: e.unquoted() }
  }

  land = ranch.parse(text) catch e {
    fail Failure { exit: :bad_input, message: "{map.text()}: {e}" }
  }

  planner.make_plan(land) catch reason {
    fail Failure { exit: :refused, message: "the move is refused: {reason}" }
  }
}

fn print_plan(map: cli.File) -> Exit {
  move = plan_move(map)
  io.with_stdout(
    print => for stage, boundary in move.boundaries {
      if stage > 0 { print("\n") }
      print("{move.describe(stage)}\n")
      print(move.land.draw(boundary.value))
    }
  )

  :done
}

fn report(exit: Exit, message: Str) -> u8 {
  io.report(exit.code, "fence: {system.unquoted_line(message)}")
}

fn main() -> u8 {
  command = cli.read<Command>("fence") catch e { return cli.report(e) }
  exit = match command {
    :plan(map) => print_plan(map)
  } catch e {
    return match e {
      Failure(failure) => report(failure.exit, failure.message)
      io.Error(lost) => report(:lost_output, "the output is incomplete: {lost.text()}")
    }
  }

  exit.code
}
