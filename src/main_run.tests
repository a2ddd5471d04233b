// What `run` prints, and how it exits.
import server/scenarios { CommandResult }
import ./main { bad_input, fence }

const calm = "--collars 1 --loss 0 --repeats 0 --crashes 0 --delay 1"

test "run prints each milestone, and exits with 0 when the move is complete" with scenarios {
  map = "Aa..bB"
  stdout = """
    tick 3: the coordinator opens stage 1
    tick 4: collar 1 adopts stage 1 at row 1, column 2
    tick 6: the coordinator opens stage 2
    tick 10: collar 1 adopts stage 2 at row 1, column 5
    The move is complete after 11 ticks. Every collar is on the new paddock.
    Messages: 19 sent, 0 repeated, 0 lost. Crashes: 0.

    """
  expect fence("run map.txt {calm}", map) == CommandResult { stdout }
}

test "a trace shows each message, and an unfinished move exits with 3" with scenarios {
  map = "Aa..bB"
  stdout = """
    tick 1: sent offer of stage 0 to collar 1
    tick 2: delivered offer of stage 0 to collar 1
    tick 2: sent ack of stage 0 from collar 1
    tick 2: sent offer of stage 0 to collar 1
    The move is unfinished after 2 ticks, at stage 0 of 2.
    The coordinator is waiting for collar 1.
    Every animal can walk to the water at row 1, column 1.
    Messages: 3 sent, 0 repeated, 0 lost. Crashes: 0.

    """
  expect fence("run map.txt {calm} --ticks 2 --trace", map)
    == CommandResult { exit_code: 3, stdout }
}

test "a run can end while the coordinator is down" with scenarios {
  map = "Aa..bB"
  stdout = """
    tick 1: the coordinator crashes
    tick 1: collar 1 crashes
    The move is unfinished after 1 tick, at stage 0 of 2.
    The coordinator is down, and has yet to hear from collar 1.
    Every animal can walk to the water at row 1, column 1.
    Messages: 0 sent, 0 repeated, 0 lost. Crashes: 2.

    """
  expect fence("run map.txt --collars 1 --crashes 100 --ticks 1 --trace", map)
    == CommandResult { exit_code: 3, stdout }
}

test "the report names each collar that a crashed coordinator has yet to hear from" with scenarios {
  map = "aA..B"
  stdout = """
    The move is unfinished after 1 tick, at stage 0 of 2.
    The coordinator is down, and has yet to hear from collars 1, 2.
    Every animal can walk to the water at row 1, column 2.
    Messages: 0 sent, 0 repeated, 0 lost. Crashes: 3.

    """
  expect fence("run map.txt --collars 2 --crashes 100 --ticks 1", map)
    == CommandResult { exit_code: 3, stdout }
}

test "a stalled run names the silent collars" with scenarios {
  map = "Aa..bB"
  result = fence("run map.txt --silent 4 --silent 2 --crashes 0 --ticks 500", map)
  expect result.exit_code == 3
  expect result.stdout.lines()[..2] == [
    "The move is unfinished after 500 ticks, at stage 0 of 2.",
    "The coordinator is waiting for collars 2, 4.",
  ]
  expect fence("run map.txt --silent 6", map)
    == bad_input("--silent names a collar that isn't in the herd (see --help)")
}

test "a stalled run names the silent collar, even if it ends during a crash" with scenarios {
  map = "Aa..bB"
  result = fence("run map.txt --silent 2 --downtime 1000000 --ticks 500", map)
  expect result.stdout.lines()[1] == "The coordinator is down, and has yet to hear from collar 2."
}

test "a refused move sends nothing" with scenarios {
  map = "A#B"
  expect fence("run map.txt --trace", map) == fence("plan map.txt", map)
}
