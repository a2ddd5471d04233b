// These tests run the real main on a simulated machine.
import codec
import sha256
import server/scenarios { CommandResult, run_command }
import ./model

// Runs a command on a new machine, whose file map.txt holds the map.
fn fence(arguments: Str, map: Str) -> CommandResult {
  var result = CommandResult {}
  scenarios.run(main, autostart: false, files: [("map.txt", map.bytes)], () => {
    result = run_command(arguments)
  })

  result
}

fn bad_input(message: Str) -> CommandResult {
  CommandResult { exit_code: 2, stderr: "fence: {message}\n" }
}

test "plan draws each stage" with scenarios {
  map = "Aa..bB"
  stdout = """
    Stage 0, the old paddock: 2 cells
    Wo...w

    Stage 1: 6 cells, sharing the water at row 1, column 1 with stage 0
    WooooW

    Stage 2, the new paddock: 2 cells, sharing the water at row 1, column 6 with stage 1
    w...oW

    """
  expect fence("plan map.txt", map) == CommandResult { stdout }
}

test "plan names the water that each stage shares with the one before" with scenarios {
  map = "A....w....w....B"
  stdout = """
    Stage 0, the old paddock: 1 cell
    W....w....w....w

    Stage 1: 7 cells, sharing the water at row 1, column 1 with stage 0
    WooooWo...w....w

    Stage 2: 8 cells, sharing the water at row 1, column 6 with stage 1
    w...oWooooWo...w

    Stage 3: 7 cells, sharing the water at row 1, column 11 with stage 2
    w....w...oWooooW

    Stage 4, the new paddock: 1 cell, sharing the water at row 1, column 16 with stage 3
    w....w....w....W

    """
  expect fence("plan map.txt", map) == CommandResult { stdout }
}

fn refused(reason: Str) -> CommandResult {
  CommandResult { exit_code: 1, stderr: "fence: the move is refused: {reason}\n" }
}

test "a refusal is explained, and exits with 1" with scenarios {
  expect fence("plan map.txt", "A") == refused("the new paddock isn't on the map. Mark it with b.")
  expect fence("plan map.txt", "aB")
    == refused("the old paddock has no water point. Mark one with A.")
  expect fence("plan map.txt", "A.aB") == refused(
    "the old paddock is in pieces, so its animals might not share water. "
      + "There's no way inside it from row 1, column 1 to row 1, column 3."
  )
  expect fence("plan map.txt", "A#B") == refused(
    "impassable ground cuts off the new paddock. "
      + "There's no way from row 1, column 1 to row 1, column 3."
  )
}

test "a map that can't be read exits with 2" with scenarios {
  expect fence("plan missing", "AB") == bad_input("missing: no such file or folder")
  expect fence("plan map.txt", "") == bad_input("map.txt: the map is empty")
  expect fence("plan map.txt", "Aa\nB\n") == bad_input("map.txt: row 2 has 1 cell, but row 1 has 2")
  expect fence("plan map.txt", "Aa?bB\n")
    == bad_input("map.txt: row 1, column 3: expected one of . # w a A b B x X")
}

const calm = "--collars 1 --loss 0 --repeats 0 --crashes 0 --delay 1"

test "run prints each milestone, and exits with 0 when the move is complete" with scenarios {
  map = "Aa..bB"
  stdout = """
    tick 3: the coordinator opens stage 1
    tick 4: collar 1 adopts stage 1 at row 1, column 2
    tick 6: the coordinator opens stage 2
    tick 10: collar 1 adopts stage 2 at row 1, column 5
    The move is complete after 11 ticks. Every collar is on the new paddock.
    Messages: 19 sent, 0 repeated, 0 lost. Crashes: 0.

    """
  expect fence("run map.txt {calm}", map) == CommandResult { stdout }
}

test "a trace shows each message, and an unfinished move exits with 3" with scenarios {
  map = "Aa..bB"
  stdout = """
    tick 1: sent offer of stage 0 to collar 1
    tick 2: delivered offer of stage 0 to collar 1
    tick 2: sent ack of stage 0 from collar 1
    tick 2: sent offer of stage 0 to collar 1
    The move is unfinished after 2 ticks, at stage 0 of 2.
    The coordinator is waiting for collar 1.
    Every animal can walk to the water at row 1, column 1.
    Messages: 3 sent, 0 repeated, 0 lost. Crashes: 0.

    """
  expect fence("run map.txt {calm} --ticks 2 --trace", map)
    == CommandResult { exit_code: 3, stdout }
}

test "a run can end while the coordinator is down" with scenarios {
  map = "Aa..bB"
  stdout = """
    tick 1: the coordinator crashes
    tick 1: collar 1 crashes
    The move is unfinished after 1 tick, at stage 0 of 2.
    The coordinator is down, and has yet to hear from collar 1.
    Every animal can walk to the water at row 1, column 1.
    Messages: 0 sent, 0 repeated, 0 lost. Crashes: 2.

    """
  expect fence("run map.txt --collars 1 --crashes 100 --ticks 1 --trace", map)
    == CommandResult { exit_code: 3, stdout }
}

test "a stalled run names the silent collars" with scenarios {
  map = "Aa..bB"
  result = fence("run map.txt --silent 4 --silent 2 --crashes 0 --ticks 500", map)
  expect result.exit_code == 3
  expect result.stdout.lines()[..2] == [
    "The move is unfinished after 500 ticks, at stage 0 of 2.",
    "The coordinator is waiting for collars 2, 4.",
  ]
  expect fence("run map.txt --silent 6", map)
    == bad_input("--silent names a collar that isn't in the herd (see --help)")
}

test "a stalled run names the silent collar, even if it ends during a crash" with scenarios {
  map = "Aa..bB"
  result = fence("run map.txt --silent 2 --downtime 1000000 --ticks 500", map)
  expect result.stdout.lines()[1] == "The coordinator is down, and has yet to hear from collar 2."
}

test "a refused move sends nothing" with scenarios {
  map = "A#B"
  expect fence("run map.txt --trace", map) == fence("plan map.txt", map)
}

test "a setting that's out of range exits with 2" with scenarios {
  map = "Aa..bB"
  expect fence("run map.txt --loss 101", map)
    == bad_input("--loss: must be from 0 to 100 (see --help)")
  option =
    each("--collars 0", "--delay 0", "--downtime 0", "--ticks -1", "--crashes -1", "--repeats nan")
  expect fence("run map.txt {option}", map).exit_code == 2
}

test "a tight limit sends the lane around by the water" with scenarios {
  map = """
    A.........B
    .#########.
    .....w.....
    """

  stdout = """
    Stage 0, the old paddock: 1 cell; the longest walk to water is 0 steps
    W.........w
    .#########.
    .....w.....

    Stage 1: 10 cells, sharing the water at row 1, column 1 with stage 0; the longest walk to water is 3 steps
    Wo........w
    o#########.
    oooooWo....

    Stage 2: 10 cells, sharing the water at row 3, column 6 with stage 1; the longest walk to water is 3 steps
    w........oW
    .#########o
    ....oWooooo

    Stage 3, the new paddock: 1 cell, sharing the water at row 1, column 11 with stage 2; the longest walk to water is 0 steps
    w.........W
    .#########.
    .....w.....

    """
  expect fence("plan map.txt --max-walk 3", map) == CommandResult { stdout }
}

test "a loose limit lets the lane go straight" with scenarios {
  map = """
    A.........B
    .#########.
    .....w.....
    """

  stdout = """
    Stage 0, the old paddock: 1 cell; the longest walk to water is 0 steps
    W.........w
    .#########.
    .....w.....

    Stage 1: 13 cells, sharing the water at row 1, column 1 with stage 0; the longest walk to water is 5 steps
    WoooooooooW
    o#########o
    .....w.....

    Stage 2, the new paddock: 1 cell, sharing the water at row 1, column 11 with stage 1; the longest walk to water is 0 steps
    w.........W
    .#########.
    .....w.....

    """
  expect fence("plan map.txt --max-walk 5", map) == CommandResult { stdout }
}

test "a limit narrows the lane where its sides are too far from water" with scenarios {
  map = """
    aa.............bb
    aA......w......Bb
    aa.............bb
    """

  stdout = """
    Stage 0, the old paddock: 6 cells; the longest walk to water is 2 steps
    oo...............
    oW......w......w.
    oo...............

    Stage 1: 24 cells, sharing the water at row 2, column 2 with stage 0; the longest walk to water is 3 steps
    oooo..ooo........
    oWooooooWo.....w.
    oooo..ooo........

    Stage 2: 24 cells, sharing the water at row 2, column 9 with stage 1; the longest walk to water is 3 steps
    ........ooo..oooo
    .w.....oWooooooWo
    ........ooo..oooo

    Stage 3, the new paddock: 6 cells, sharing the water at row 2, column 16 with stage 2; the longest walk to water is 2 steps
    ...............oo
    .w......w......Wo
    ...............oo

    """
  expect fence("plan map.txt --max-walk 3", map) == CommandResult { stdout }
}

test "a limit can make the lane double back from a dead end" with scenarios {
  map = """
    A.........B
    #####.#####
    #####w#####
    """

  stdout = """
    Stage 0, the old paddock: 1 cell; the longest walk to water is 0 steps
    W.........w
    #####.#####
    #####w#####

    Stage 1: 9 cells, sharing the water at row 1, column 1 with stage 0; the longest walk to water is 3 steps
    Woooooo...w
    #####o#####
    #####W#####

    Stage 2: 9 cells, sharing the water at row 3, column 6 with stage 1; the longest walk to water is 3 steps
    w...ooooooW
    #####o#####
    #####W#####

    Stage 3, the new paddock: 1 cell, sharing the water at row 1, column 11 with stage 2; the longest walk to water is 0 steps
    w.........W
    #####.#####
    #####w#####

    """
  expect fence("plan map.txt --max-walk 3", map) == CommandResult { stdout }
}

test "a route takes the wetter of two ways that are as short" with scenarios {
  map = """
    A.www.w.......
    .w#####.......
    .w#####.......
    ..#####.......
    .......w.....B
    """

  stdout = """
    Stage 0, the old paddock: 1 cell; the longest walk to water is 0 steps
    W.www.w.......
    .w#####.......
    .w#####.......
    ..#####.......
    .......w.....w

    Stage 1: 7 cells, sharing the water at row 1, column 1 with stage 0; the longest walk to water is 1 step
    WoWWWoW.......
    .w#####.......
    .w#####.......
    ..#####.......
    .......w.....w

    Stage 2: 6 cells, sharing the water at row 1, column 7 with stage 1; the longest walk to water is 2 steps
    w.www.Wo......
    .w#####o......
    .w#####o......
    ..#####o......
    .......W.....w

    Stage 3: 7 cells, sharing the water at row 5, column 8 with stage 2; the longest walk to water is 3 steps
    w.www.w.......
    .w#####.......
    .w#####.......
    ..#####.......
    .......WoooooW

    Stage 4, the new paddock: 1 cell, sharing the water at row 5, column 14 with stage 3; the longest walk to water is 0 steps
    w.www.w.......
    .w#####.......
    .w#####.......
    ..#####.......
    .......w.....W

    """
  expect fence("plan map.txt --max-walk 3 --margin 0", map) == CommandResult { stdout }
}

test "a route leaves a run of water for a trough that's out of its way" with scenarios {
  map = """
    Aw.w.........B
    ###.#########.
    ###......w....
    """

  stdout = """
    Stage 0, the old paddock: 1 cell; the longest walk to water is 0 steps
    Ww.w.........w
    ###.#########.
    ###......w....

    Stage 1: 14 cells, sharing the water at row 1, column 1 with stage 0; the longest walk to water is 4 steps
    WWoWo........w
    ###o#########.
    ###ooooooWo...

    Stage 2: 9 cells, sharing the water at row 3, column 10 with stage 1; the longest walk to water is 3 steps
    ww.w........oW
    ###.#########o
    ###.....oWoooo

    Stage 3, the new paddock: 1 cell, sharing the water at row 1, column 14 with stage 2; the longest walk to water is 0 steps
    ww.w.........W
    ###.#########.
    ###......w....

    """
  expect fence("plan map.txt --max-walk 4", map) == CommandResult { stdout }
}

test "a route passes that trough by, once the limit allows it" with scenarios {
  map = """
    Aw.w.........B
    ###.#########.
    ###......w....
    """

  stdout = """
    Stage 0, the old paddock: 1 cell; the longest walk to water is 0 steps
    Ww.w.........w
    ###.#########.
    ###......w....

    Stage 1: 16 cells, sharing the water at row 1, column 1 with stage 0; the longest walk to water is 5 steps
    WWoWoooooooooW
    ###o#########o
    ###......w....

    Stage 2, the new paddock: 1 cell, sharing the water at row 1, column 14 with stage 1; the longest walk to water is 0 steps
    ww.w.........W
    ###.#########.
    ###......w....

    """
  expect fence("plan map.txt --max-walk 5", map) == CommandResult { stdout }
}

test "a route goes back over ground that it crossed with more thirst" with scenarios {
  map = """
    Aww.......B
    ######.####
    ######w####
    """

  stdout = """
    Stage 0, the old paddock: 1 cell; the longest walk to water is 0 steps
    Www.......w
    ######.####
    ######w####

    Stage 1: 10 cells, sharing the water at row 1, column 1 with stage 0; the longest walk to water is 3 steps
    WWWooooo..w
    ######o####
    ######W####

    Stage 2: 8 cells, sharing the water at row 3, column 7 with stage 1; the longest walk to water is 3 steps
    www..oooooW
    ######o####
    ######W####

    Stage 3, the new paddock: 1 cell, sharing the water at row 1, column 11 with stage 2; the longest walk to water is 0 steps
    www.......W
    ######.####
    ######w####

    """
  expect fence("plan map.txt --max-walk 3", map) == CommandResult { stdout }
}

test "a limit doesn't end a leg at every water point" with scenarios {
  map = "A..w..w..w..B"
  stdout = """
    Stage 0, the old paddock: 1 cell; the longest walk to water is 0 steps
    W..w..w..w..w

    Stage 1: 8 cells, sharing the water at row 1, column 1 with stage 0; the longest walk to water is 1 step
    WooWooWo.w..w

    Stage 2: 8 cells, sharing the water at row 1, column 7 with stage 1; the longest walk to water is 1 step
    w..w.oWooWooW

    Stage 3, the new paddock: 1 cell, sharing the water at row 1, column 13 with stage 2; the longest walk to water is 0 steps
    w..w..w..w..W

    """
  expect fence("plan map.txt --max-walk 1", map) == CommandResult { stdout }
}

test "a limit's refusal says where water is lacking, and gives a limit that works" with scenarios {
  gap = "A....w.........w...B"
  deep = """
    Aaaaw.........B
    aaaa...........
    """

  command = each("plan", "run")
  expect fence("{command} map.txt --max-walk 2", gap) == refused(
    "the water is too far apart. "
      + "The best route has 10 dry steps, from row 1, column 6 to row 1, column 16. "
      + "The smallest limit that allows the move is 5."
  )
  expect fence("{command} map.txt --max-walk 2", deep) == refused(
    "the old paddock has ground too far from water. The walk from row 2, column 4 is 4 steps. "
      + "The smallest limit that allows the move is 5."
  )
  for map in [gap, deep] {
    expect fence("{command} map.txt --max-walk 4", map).exit_code == 1
    expect fence("{command} map.txt --max-walk 5", map).exit_code == 0
  }
}

test "a limit has to be a whole number, at least 1" with scenarios {
  map = "Aa..bB"
  command = each("plan", "run")
  expect fence("{command} map.txt --max-walk 0", map)
    == bad_input("--max-walk: must be at least 1 (see --help)")
  for value in ["-1", "1.5", "far", ""] {
    expect fence("{command} map.txt --max-walk={value}", map).exit_code == 2
  }

  expect fence("{command} map.txt --max-walk {Int.max_value()}", map).exit_code == 0
}

test "an unfinished run with a limit gives the longest walk to water" with scenarios {
  map = """
    Aa........B
    a#########.
    .....w.....
    """

  stdout = """
    The move is unfinished after 1 tick, at stage 0 of 3.
    The coordinator is waiting for collar 1.
    Every animal can walk to the water at row 1, column 1.
    The longest walk to water is 1 step.
    Messages: 1 sent, 0 repeated, 1 lost. Crashes: 0.

    """
  options = "--max-walk 3 --collars 1 --silent 1 --ticks 1 --loss 0 --repeats 0 --crashes 0"
  expect fence("run map.txt {options}", map) == CommandResult { exit_code: 3, stdout }
}

// A digest of what `plan` and `run` print for many maps.
fn digest_of_moves(options: Str, only_refusals: Bool = false) -> Text {
  var printed = ""
  for seed in 0..20 {
    for map in [model.random_map(seed), model.random_trek(seed)] {
      for command in ["plan", "run"] {
        result = fence("{command} map.txt {options}", map)
        if only_refusals and result.exit_code != 1 { continue }
        printed.add("{result.exit_code}\n{result.stdout}{result.stderr}")
      }
    }
  }

  codec.hex(sha256.sha256(printed))[..16]
}

// The order of a boundary's cells decides which water a heading names and which way an animal is
// cued. The model doesn't see that order, so this compares with a recording.
test "the usual lane's plans and runs are as they were recorded" with scenarios {
  expect digest_of_moves(each("", "--margin 1")) == "a35b0fc103c887b4"
}

// A change in which of several tied routes is taken would change this one too.
test "the usual lane's plans and runs with a limit are as they were recorded" with scenarios {
  expect digest_of_moves(each("--max-walk 4", "--max-walk 4 --margin 1")) == "26cfa7b69dfd7cfd"
}

test "a limit's refusals are as they were recorded" with scenarios {
  expect digest_of_moves("--max-walk 2", only_refusals: true) == "6c7509e1646ca267"
  expect digest_of_moves("--max-walk 4", only_refusals: true) == "d3d977e390b6c41b"
}

test "a margin widens each leg" with scenarios {
  map = """
    .............
    .............
    .............
    A.....w.....B
    .............
    .............
    .............
    """

  stdout = """
    Stage 0, the old paddock: 1 cell
    .............
    .............
    .............
    W.....w.....w
    .............
    .............
    .............

    Stage 1: 32 cells, sharing the water at row 4, column 1 with stage 0
    .............
    .ooooo.......
    ooooooo......
    WoooooWo....w
    ooooooo......
    .ooooo.......
    .............

    Stage 2: 42 cells, sharing the water at row 4, column 7 with stage 1
    .............
    .....ooooooo.
    ....ooooooooo
    w..oooWoooooW
    ....ooooooooo
    .....ooooooo.
    .............

    Stage 3, the new paddock: 1 cell, sharing the water at row 4, column 13 with stage 2
    .............
    .............
    .............
    w.....w.....W
    .............
    .............
    .............

    """
  expect fence("plan map.txt --margin 2", map) == CommandResult { stdout }
}

test "a margin of 0 gives the bare route" with scenarios {
  map = """
    aa..............
    aA....w........B
    aa..............
    """

  stdout = """
    Stage 0, the old paddock: 6 cells
    oo..............
    oW....w........w
    oo..............

    Stage 1: 11 cells, sharing the water at row 2, column 2 with stage 0
    oo..............
    oWooooW........w
    oo..............

    Stage 2: 10 cells, sharing the water at row 2, column 7 with stage 1
    ................
    .w....WooooooooW
    ................

    Stage 3, the new paddock: 1 cell, sharing the water at row 2, column 16 with stage 2
    ................
    .w....w........W
    ................

    """
  expect fence("plan map.txt --margin 0", map) == CommandResult { stdout }
}

test "a margin takes in ground behind a rock, and gives the paddocks none" with scenarios {
  map = """
    .........
    .........
    .........
    ....#....
    A.......B
    """

  stdout = """
    Stage 0, the old paddock: 1 cell
    .........
    .........
    .........
    ....#....
    W.......w

    Stage 1: 33 cells, sharing the water at row 5, column 1 with stage 0
    .........
    .ooooooo.
    ooooooooo
    oooo#oooo
    WoooooooW

    Stage 2, the new paddock: 1 cell, sharing the water at row 5, column 9 with stage 1
    .........
    .........
    .........
    ....#....
    w.......W

    """
  expect fence("plan map.txt --margin 3", map) == CommandResult { stdout }
}

test "a trough that a wider lane takes in doesn't start a leg" with scenarios {
  map = """
    ......w......
    .............
    A...........B
    .............
    """

  stdout = """
    Stage 0, the old paddock: 1 cell
    ......w......
    .............
    W...........w
    .............

    Stage 1: 50 cells, sharing the water at row 3, column 1 with stage 0
    .oooooWooooo.
    ooooooooooooo
    WoooooooooooW
    ooooooooooooo

    Stage 2, the new paddock: 1 cell, sharing the water at row 3, column 13 with stage 1
    ......w......
    .............
    w...........W
    .............

    """
  expect fence("plan map.txt --margin 2", map) == CommandResult { stdout }
}

test "a margin goes with a limit" with scenarios {
  map = """
    .............
    .............
    .............
    A.....w.....B
    .............
    .............
    .............
    """

  stdout = """
    Stage 0, the old paddock: 1 cell; the longest walk to water is 0 steps
    .............
    .............
    .............
    W.....w.....w
    .............
    .............
    .............

    Stage 1: 39 cells, sharing the water at row 4, column 1 with stage 0; the longest walk to water is 5 steps
    .............
    ooooooo......
    oooooooo.....
    WoooooWoo...w
    oooooooo.....
    ooooooo......
    .............

    Stage 2: 39 cells, sharing the water at row 4, column 7 with stage 1; the longest walk to water is 5 steps
    .............
    ......ooooooo
    .....oooooooo
    w...ooWoooooW
    .....oooooooo
    ......ooooooo
    .............

    Stage 3, the new paddock: 1 cell, sharing the water at row 4, column 13 with stage 2; the longest walk to water is 0 steps
    .............
    .............
    .............
    w.....w.....W
    .............
    .............
    .............

    """
  expect fence("plan map.txt --margin 2 --max-walk 9", map) == CommandResult { stdout }
}

test "the widest margin stops at the map's edge" with scenarios {
  map = """
    .....
    .A.B.
    .....
    """

  stdout = """
    Stage 0, the old paddock: 1 cell
    .....
    .W.w.
    .....

    Stage 1: 15 cells, sharing the water at row 2, column 2 with stage 0
    ooooo
    oWoWo
    ooooo

    Stage 2, the new paddock: 1 cell, sharing the water at row 2, column 4 with stage 1
    .....
    .w.W.
    .....

    """
  expect fence("plan map.txt --margin 50", map) == CommandResult { stdout }
}

test "run takes a margin too" with scenarios {
  map = """
    .............
    A.....w.....B
    .............
    """

  stdout = """
    The move is unfinished after 1 tick, at stage 0 of 3.
    The coordinator is waiting for collar 1.
    Every animal can walk to the water at row 2, column 1.
    Messages: 1 sent, 0 repeated, 1 lost. Crashes: 0.

    """
  options = "--margin 3 --collars 1 --silent 1 --ticks 1 --loss 0 --repeats 0 --crashes 0"
  expect fence("run map.txt {options}", map) == CommandResult { exit_code: 3, stdout }
}

test "a margin has to be a whole number from 0 to 50, and is in the help" with scenarios {
  map = "Aa..bB"
  command = each("plan", "run")
  for value in ["-1", "51"] {
    expect fence("{command} map.txt --margin {value}", map)
      == bad_input("--margin: must be from 0 to 50 (see --help)")
  }

  for value in ["1.5", "wide", "", "99999999999999999999"] {
    result = fence("{command} map.txt --margin={value}", map)
    expect result.exit_code == 2 and result.stderr.contains("--margin")
  }

  expect fence("{command} --help", map).stdout.contains("--margin N")
}

test "a run's animals use the ground that its margin opens" with scenarios {
  map = """
    .............
    .............
    .............
    A.....w.....B
    .............
    .............
    .............
    """

  // No paddock has ground in row 2, which is two rows from the route.
  expect not fence("run map.txt --collars 50", map).stdout.contains("at row 2,")
  expect fence("run map.txt --collars 50 --margin 2", map).stdout.contains("at row 2,")
}

fn given_twice(option: Str) -> CommandResult { bad_input("{option} was given twice (see --help)") }

test "an option's second value doesn't replace its first" with scenarios {
  map = "Aa..bB"
  expect fence("plan map.txt --max-walk 3 --max-walk 30", map) == given_twice("--max-walk")
  expect fence("plan map.txt --margin 2 --margin 3", map) == given_twice("--margin")
  expect fence("run map.txt --seed 1 --collars 2 --seed 1", map) == given_twice("--seed")
}

test "no option that takes a number can be given twice, however it's written" with scenarios {
  map = "Aa..bB"
  command = each("plan", "run")
  for line in fence("{command} --help", map).stdout.lines() {
    [option, "N", ..] = line.words().list() else continue
    expect fence("{command} {option}=1 map.txt {option} 1", map) == given_twice(option)
  }
}

test "--silent can be repeated, and so can a flag" with scenarios {
  map = "Aa..bB"
  stdout = """
    The move is unfinished after 1 tick, at stage 0 of 2.
    The coordinator is waiting for collars 1, 2.
    Every animal can walk to the water at row 1, column 1.
    Messages: 2 sent, 0 repeated, 2 lost. Crashes: 0.

    """
  options = "--collars 2 --silent 1 --silent 2 --ticks 1 --loss 0 --repeats 0 --crashes 0"
  expect fence("run map.txt {options}", map) == CommandResult { exit_code: 3, stdout }
  expect fence("run map.txt --trace --trace", map) == fence("run map.txt --trace", map)
}
