// The `fence` command. Only this module reads files and prints.
import cli
import io
import system
import ./ranch { Ranch }

// Moves a herd from one virtual paddock to another.
type Command =
  | plan(map: cli.File)  // draw the paddocks

Command is cli.Cli

table Exit    | code: u8 {
  done        | 0
  bad_input   | 2
  lost_output | 3
}

type Failure { exit: Exit, message: Text }

fn read_ranch(map: cli.File) -> Ranch {
  text = io.read_text(map.path()) catch e {
    fail Failure { exit: :bad_input, message: e.unquoted() }
  }

  ranch.parse(text) catch e {
    fail Failure { exit: :bad_input, message: "{map.text()}: {e}" }
  }
}

fn print_plan(map: cli.File) -> Exit {
  land = read_ranch(map)
  io.with_stdout(print => {
    print(land.draw(land.old_paddock))
    print("\n")
    print(land.draw(land.new_paddock))
  })

  :done
}

fn report(exit: Exit, message: Str) -> u8 {
  io.report(exit.code, "fence: {system.unquoted_line(message)}")
}

fn main() -> u8 {
  command = cli.read<Command>("fence") catch e { return cli.report(e) }
  exit = match command {
    :plan(map) => print_plan(map)
  } catch e {
    return match e {
      Failure(failure) => report(failure.exit, failure.message)
      io.Error(lost) => report(:lost_output, "the output is incomplete: {lost.text()}")
    }
  }

  exit.code
}
