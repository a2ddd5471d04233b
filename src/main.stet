// The `fence` command. Only this module reads files and prints.
import cli
import io
import system
import ./lane { Margin, default_margin }
import ./plan { MaxWalk, Plan }
import ./planner
import ./ranch
import ./report
import ./simulation { Settings, Simulation }

// Moves a herd from one virtual paddock to another.
type Command =
  | plan(map: cli.File, Layout)           // draw the stages of the move, or say why it's refused
  | run(map: cli.File, Layout, Settings)  // simulate the move, with lost messages and crashes

data Layout {
  max_walk: MaxWalk?,               // keep every animal within N steps of water
  margin: Margin = default_margin,  // spare 0 to 50 cells on each side of the route
}

Command is cli.Cli

table Exit    | code: u8 {
  done        | 0
  refused     | 1
  bad_input   | 2
  unfinished  | 3
  lost_output | 4
}

type Failure { exit: Exit, message: Text }

fn plan_move(map: cli.File, layout: Layout) -> Plan {
  // A plan or a refusal is about the map that's in the file, and the limit and margin that were
  // given.
  claim before planner.make_plan(land, max_walk, margin) {
    max_walk == layout.max_walk
      and margin == layout.margin
      and any io.read_text(path, _) returned text {
        path == map.path() and ranch.is_drawn_by(land, text.trim_end().lines())
      }
  }

  claim if succeeds {
    any planner.make_plan(_, _, _) returned move { identical(move, result) }
  }

  claim if fails Failure(failure) { (failure.exit is :refused) == planner.make_plan failed _ }

  text = io.read_text(map.path()) catch e {
    fail Failure { exit: :bad_input, message: e.unquoted() }
  }

  land = ranch.parse(text) catch e {
    fail Failure { exit: :bad_input, message: "{map.text()}: {e}" }
  }

  planner.make_plan(land, layout.max_walk, layout.margin) catch reason {
    fail Failure { exit: :refused, message: "the move is refused: {reason}" }
  }
}

fn print_plan(map: cli.File, layout: Layout) -> Exit {
  move = plan_move(map, layout)
  io.with_stdout(
    print => for stage, boundary in move.boundaries {
      if stage > 0 { print("\n") }
      print("{move.describe(stage)}\n")
      print(move.land.draw(boundary.value))
    }
  )

  :done
}

fn print_run(map: cli.File, layout: Layout, settings: Settings) -> Exit {
  // The report is about that plan and the whole herd, and the exit code agrees with it.
  claim before report.outcome(cluster, _) {
    cluster.herd.size == settings.collars and any plan_move(file, kept) returned move {
      file == map and kept == layout and identical(cluster.station.plan.value, move)
    }
  }

  claim if succeeds {
    any report.outcome(cluster, _) returned _ { (result is :done) == cluster.is_complete() }
  }

  // A run may be stopped at any time, so no tick starts while output is waiting in a buffer.
  claim before Simulation.advance(_) {
    after Stdout.write(_) returned _ { Stdout.flush returned :done }
  }

  claim never uses Console except [Stdout.write]

  var run = Simulation.new(plan_move(map, layout), settings), tally = report.Tally.new()
  while not run.is_over() {
    var lines = ""
    for event in run.advance() {
      tally.count(event)
      if settings.trace or report.is_milestone(event) {
        lines.add("tick {run.tick}: {report.describe(event)}\n")
      }
    }

    if not lines.is_empty() { print_now(lines) }
  }

  print_now("{report.outcome(run.cluster, run.tick)}\n{tally}\n")
  if run.cluster.is_complete() { :done } else { :unfinished }
}

// Unlike io.write_stdout, this exits with 141 if the output is a closed pipe.
fn print_now(text: Str) { io.with_stdout(print => print(text)) }

fn complain(exit: Exit, message: Str) -> u8 {
  io.report(exit.code, "fence: {system.unquoted_line(message)}")
}

fn main() -> u8 {
  command = cli.read<Command>("fence", reject_repeats: true) catch e { return cli.report(e) }
  exit = match command {
    :plan(map, layout) => print_plan(map, layout)
    :run(map, layout, settings) => print_run(map, layout, settings)
  } catch e {
    return match e {
      Failure(failure) => complain(failure.exit, failure.message)
      io.Error(lost) => complain(:lost_output, "the output is incomplete: {lost.text()}")
    }
  }

  exit.code
}
