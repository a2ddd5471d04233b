// What --margin does to a plan and a run.
import server/scenarios { CommandResult }
import ./main { fence }

test "a margin widens each leg" with scenarios {
  map = """
    .............
    .............
    .............
    A.....w.....B
    .............
    .............
    .............
    """

  stdout = """
    Stage 0, the old paddock: 1 cell
    .............
    .............
    .............
    W.....w.....w
    .............
    .............
    .............

    Stage 1: 32 cells, sharing the water at row 4, column 1 with stage 0
    .............
    .ooooo.......
    ooooooo......
    WoooooWo....w
    ooooooo......
    .ooooo.......
    .............

    Stage 2: 42 cells, sharing the water at row 4, column 7 with stage 1
    .............
    .....ooooooo.
    ....ooooooooo
    w..oooWoooooW
    ....ooooooooo
    .....ooooooo.
    .............

    Stage 3, the new paddock: 1 cell, sharing the water at row 4, column 13 with stage 2
    .............
    .............
    .............
    w.....w.....W
    .............
    .............
    .............

    """
  expect fence("plan map.txt --margin 2", map) == CommandResult { stdout }
}

test "a margin of 0 gives the bare route" with scenarios {
  map = """
    aa..............
    aA....w........B
    aa..............
    """

  stdout = """
    Stage 0, the old paddock: 6 cells
    oo..............
    oW....w........w
    oo..............

    Stage 1: 11 cells, sharing the water at row 2, column 2 with stage 0
    oo..............
    oWooooW........w
    oo..............

    Stage 2: 10 cells, sharing the water at row 2, column 7 with stage 1
    ................
    .w....WooooooooW
    ................

    Stage 3, the new paddock: 1 cell, sharing the water at row 2, column 16 with stage 2
    ................
    .w....w........W
    ................

    """
  expect fence("plan map.txt --margin 0", map) == CommandResult { stdout }
}

test "at a margin of 0, legs that meet beside a trough both take it in" with scenarios {
  map = """
    A...........B
    .......w.....
    """

  stdout = """
    Stage 0, the old paddock: 1 cell
    W...........w
    .......w.....

    Stage 1: 9 cells, sharing the water at row 1, column 1 with stage 0
    Wooooooo....w
    .......W.....

    Stage 2: 7 cells, sharing the water at row 2, column 8 with stage 1
    w......oooooW
    .......W.....

    Stage 3, the new paddock: 1 cell, sharing the water at row 1, column 13 with stage 2
    w...........W
    .......w.....

    """
  expect fence("plan map.txt --margin 0", map) == CommandResult { stdout }
}

test "the widest margin stops at the map's edge" with scenarios {
  map = """
    .....
    .A.B.
    .....
    """

  stdout = """
    Stage 0, the old paddock: 1 cell
    .....
    .W.w.
    .....

    Stage 1: 15 cells, sharing the water at row 2, column 2 with stage 0
    ooooo
    oWoWo
    ooooo

    Stage 2, the new paddock: 1 cell, sharing the water at row 2, column 4 with stage 1
    .....
    .w.W.
    .....

    """
  expect fence("plan map.txt --margin 50", map) == CommandResult { stdout }
}

test "a margin takes in ground behind a rock, and gives the paddocks none" with scenarios {
  map = """
    .........
    .........
    .........
    ....#....
    A.......B
    """

  stdout = """
    Stage 0, the old paddock: 1 cell
    .........
    .........
    .........
    ....#....
    W.......w

    Stage 1: 33 cells, sharing the water at row 5, column 1 with stage 0
    .........
    .ooooooo.
    ooooooooo
    oooo#oooo
    WoooooooW

    Stage 2, the new paddock: 1 cell, sharing the water at row 5, column 9 with stage 1
    .........
    .........
    .........
    ....#....
    w.......W

    """
  expect fence("plan map.txt --margin 3", map) == CommandResult { stdout }
}

test "a margin doesn't reach water behind a wall" with scenarios {
  map = """
    ......
    A....B
    ######
    ..w...
    """

  stdout = """
    Stage 0, the old paddock: 1 cell
    ......
    W....w
    ######
    ..w...

    Stage 1: 12 cells, sharing the water at row 2, column 1 with stage 0
    oooooo
    WooooW
    ######
    ..w...

    Stage 2, the new paddock: 1 cell, sharing the water at row 2, column 6 with stage 1
    ......
    w....W
    ######
    ..w...

    """
  expect fence("plan map.txt --margin 2", map) == CommandResult { stdout }
}

test "paddocks that touch get no margin" with scenarios {
  map = """
    aaaa####
    aAaa####
    aaaabbbb
    ....bbBb
    """

  stdout = """
    Stage 0, the old paddock: 12 cells
    oooo####
    oWoo####
    oooo....
    ......w.

    Stage 1: 20 cells, sharing the water at row 2, column 2 with stage 0
    oooo####
    oWoo####
    oooooooo
    ....ooWo

    Stage 2, the new paddock: 8 cells, sharing the water at row 4, column 7 with stage 1
    ....####
    .w..####
    ....oooo
    ....ooWo

    """
  expect fence("plan map.txt --margin 5", map) == CommandResult { stdout }
}

test "a trough that a wider lane takes in doesn't start a leg" with scenarios {
  map = """
    ......w......
    .............
    A...........B
    .............
    """

  stdout = """
    Stage 0, the old paddock: 1 cell
    ......w......
    .............
    W...........w
    .............

    Stage 1: 50 cells, sharing the water at row 3, column 1 with stage 0
    .oooooWooooo.
    ooooooooooooo
    WoooooooooooW
    ooooooooooooo

    Stage 2, the new paddock: 1 cell, sharing the water at row 3, column 13 with stage 1
    ......w......
    .............
    w...........W
    .............

    """
  expect fence("plan map.txt --margin 2", map) == CommandResult { stdout }
}

test "a margin goes with a limit" with scenarios {
  map = """
    .............
    .............
    .............
    A.....w.....B
    .............
    .............
    .............
    """

  stdout = """
    Stage 0, the old paddock: 1 cell; the longest walk to water is 0 steps
    .............
    .............
    .............
    W.....w.....w
    .............
    .............
    .............

    Stage 1: 39 cells, sharing the water at row 4, column 1 with stage 0; the longest walk to water is 5 steps
    .............
    ooooooo......
    oooooooo.....
    WoooooWoo...w
    oooooooo.....
    ooooooo......
    .............

    Stage 2: 39 cells, sharing the water at row 4, column 7 with stage 1; the longest walk to water is 5 steps
    .............
    ......ooooooo
    .....oooooooo
    w...ooWoooooW
    .....oooooooo
    ......ooooooo
    .............

    Stage 3, the new paddock: 1 cell, sharing the water at row 4, column 13 with stage 2; the longest walk to water is 0 steps
    .............
    .............
    .............
    w.....w.....W
    .............
    .............
    .............

    """
  expect fence("plan map.txt --margin 2 --max-walk 9", map) == CommandResult { stdout }
}

test "a limit narrows a wide margin" with scenarios {
  map = """
    A...B
    .....
    .....
    .....
    """

  stdout = """
    Stage 0, the old paddock: 1 cell; the longest walk to water is 0 steps
    W...w
    .....
    .....
    .....

    Stage 1: 11 cells, sharing the water at row 1, column 1 with stage 0; the longest walk to water is 2 steps
    WoooW
    oo.oo
    o...o
    .....

    Stage 2, the new paddock: 1 cell, sharing the water at row 1, column 5 with stage 1; the longest walk to water is 0 steps
    w...W
    .....
    .....
    .....

    """
  expect fence("plan map.txt --max-walk 2 --margin 3", map) == CommandResult { stdout }
}

test "run takes a margin too" with scenarios {
  map = """
    .............
    A.....w.....B
    .............
    """

  stdout = """
    The move is unfinished after 1 tick, at stage 0 of 3.
    The coordinator is waiting for collar 1.
    Every animal can walk to the water at row 2, column 1.
    Messages: 1 sent, 0 repeated, 1 lost. Crashes: 0.

    """
  options = "--margin 3 --collars 1 --silent 1 --ticks 1 --loss 0 --repeats 0 --crashes 0"
  expect fence("run map.txt {options}", map) == CommandResult { exit_code: 3, stdout }
}

test "a run's animals use the ground that its margin opens" with scenarios {
  map = """
    .............
    .............
    .............
    A.....w.....B
    .............
    .............
    .............
    """

  // No paddock has ground in row 2, which is two rows from the route.
  expect not fence("run map.txt --collars 50", map).stdout.contains("at row 2,")
  expect fence("run map.txt --collars 50 --margin 2", map).stdout.contains("at row 2,")
}
