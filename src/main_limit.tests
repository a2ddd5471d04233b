// What --max-walk does to a plan, a refusal and a run.
import server/scenarios { CommandResult }
import ./main { fence, refused }

test "a tight limit sends the lane around by the water" with scenarios {
  map = """
    A.........B
    .#########.
    .....w.....
    """

  stdout = """
    Stage 0, the old paddock: 1 cell; the longest walk to water is 0 steps
    W.........w
    .#########.
    .....w.....

    Stage 1: 10 cells, sharing the water at row 1, column 1 with stage 0; the longest walk to water is 3 steps
    Wo........w
    o#########.
    oooooWo....

    Stage 2: 10 cells, sharing the water at row 3, column 6 with stage 1; the longest walk to water is 3 steps
    w........oW
    .#########o
    ....oWooooo

    Stage 3, the new paddock: 1 cell, sharing the water at row 1, column 11 with stage 2; the longest walk to water is 0 steps
    w.........W
    .#########.
    .....w.....

    """
  expect fence("plan map.txt --max-walk 3", map) == CommandResult { stdout }
}

test "a loose limit lets the lane go straight" with scenarios {
  map = """
    A.........B
    .#########.
    .....w.....
    """

  stdout = """
    Stage 0, the old paddock: 1 cell; the longest walk to water is 0 steps
    W.........w
    .#########.
    .....w.....

    Stage 1: 13 cells, sharing the water at row 1, column 1 with stage 0; the longest walk to water is 5 steps
    WoooooooooW
    o#########o
    .....w.....

    Stage 2, the new paddock: 1 cell, sharing the water at row 1, column 11 with stage 1; the longest walk to water is 0 steps
    w.........W
    .#########.
    .....w.....

    """
  expect fence("plan map.txt --max-walk 5", map) == CommandResult { stdout }
}

test "a limit can make the lane double back from a dead end" with scenarios {
  map = """
    A.........B
    #####.#####
    #####w#####
    """

  stdout = """
    Stage 0, the old paddock: 1 cell; the longest walk to water is 0 steps
    W.........w
    #####.#####
    #####w#####

    Stage 1: 9 cells, sharing the water at row 1, column 1 with stage 0; the longest walk to water is 3 steps
    Woooooo...w
    #####o#####
    #####W#####

    Stage 2: 9 cells, sharing the water at row 3, column 6 with stage 1; the longest walk to water is 3 steps
    w...ooooooW
    #####o#####
    #####W#####

    Stage 3, the new paddock: 1 cell, sharing the water at row 1, column 11 with stage 2; the longest walk to water is 0 steps
    w.........W
    #####.#####
    #####w#####

    """
  expect fence("plan map.txt --max-walk 3", map) == CommandResult { stdout }
}

test "a route takes the wetter of two ways that are as short" with scenarios {
  map = """
    A.www.w.......
    .w#####.......
    .w#####.......
    ..#####.......
    .......w.....B
    """

  stdout = """
    Stage 0, the old paddock: 1 cell; the longest walk to water is 0 steps
    W.www.w.......
    .w#####.......
    .w#####.......
    ..#####.......
    .......w.....w

    Stage 1: 7 cells, sharing the water at row 1, column 1 with stage 0; the longest walk to water is 1 step
    WoWWWoW.......
    .w#####.......
    .w#####.......
    ..#####.......
    .......w.....w

    Stage 2: 6 cells, sharing the water at row 1, column 7 with stage 1; the longest walk to water is 2 steps
    w.www.Wo......
    .w#####o......
    .w#####o......
    ..#####o......
    .......W.....w

    Stage 3: 7 cells, sharing the water at row 5, column 8 with stage 2; the longest walk to water is 3 steps
    w.www.w.......
    .w#####.......
    .w#####.......
    ..#####.......
    .......WoooooW

    Stage 4, the new paddock: 1 cell, sharing the water at row 5, column 14 with stage 3; the longest walk to water is 0 steps
    w.www.w.......
    .w#####.......
    .w#####.......
    ..#####.......
    .......w.....W

    """
  expect fence("plan map.txt --max-walk 3 --margin 0", map) == CommandResult { stdout }
}

test "a route leaves a run of water for a trough that's out of its way" with scenarios {
  map = """
    Aw.w.........B
    ###.#########.
    ###......w....
    """

  stdout = """
    Stage 0, the old paddock: 1 cell; the longest walk to water is 0 steps
    Ww.w.........w
    ###.#########.
    ###......w....

    Stage 1: 14 cells, sharing the water at row 1, column 1 with stage 0; the longest walk to water is 4 steps
    WWoWo........w
    ###o#########.
    ###ooooooWo...

    Stage 2: 9 cells, sharing the water at row 3, column 10 with stage 1; the longest walk to water is 3 steps
    ww.w........oW
    ###.#########o
    ###.....oWoooo

    Stage 3, the new paddock: 1 cell, sharing the water at row 1, column 14 with stage 2; the longest walk to water is 0 steps
    ww.w.........W
    ###.#########.
    ###......w....

    """
  expect fence("plan map.txt --max-walk 4", map) == CommandResult { stdout }
}

test "a route passes that trough by, once the limit allows it" with scenarios {
  map = """
    Aw.w.........B
    ###.#########.
    ###......w....
    """

  stdout = """
    Stage 0, the old paddock: 1 cell; the longest walk to water is 0 steps
    Ww.w.........w
    ###.#########.
    ###......w....

    Stage 1: 16 cells, sharing the water at row 1, column 1 with stage 0; the longest walk to water is 5 steps
    WWoWoooooooooW
    ###o#########o
    ###......w....

    Stage 2, the new paddock: 1 cell, sharing the water at row 1, column 14 with stage 1; the longest walk to water is 0 steps
    ww.w.........W
    ###.#########.
    ###......w....

    """
  expect fence("plan map.txt --max-walk 5", map) == CommandResult { stdout }
}

test "a route goes back over ground that it crossed with more thirst" with scenarios {
  map = """
    Aww.......B
    ######.####
    ######w####
    """

  stdout = """
    Stage 0, the old paddock: 1 cell; the longest walk to water is 0 steps
    Www.......w
    ######.####
    ######w####

    Stage 1: 10 cells, sharing the water at row 1, column 1 with stage 0; the longest walk to water is 3 steps
    WWWooooo..w
    ######o####
    ######W####

    Stage 2: 8 cells, sharing the water at row 3, column 7 with stage 1; the longest walk to water is 3 steps
    www..oooooW
    ######o####
    ######W####

    Stage 3, the new paddock: 1 cell, sharing the water at row 1, column 11 with stage 2; the longest walk to water is 0 steps
    www.......W
    ######.####
    ######w####

    """
  expect fence("plan map.txt --max-walk 3", map) == CommandResult { stdout }
}

test "a limit narrows the lane where its sides are too far from water" with scenarios {
  map = """
    aa.............bb
    aA......w......Bb
    aa.............bb
    """

  stdout = """
    Stage 0, the old paddock: 6 cells; the longest walk to water is 2 steps
    oo...............
    oW......w......w.
    oo...............

    Stage 1: 24 cells, sharing the water at row 2, column 2 with stage 0; the longest walk to water is 3 steps
    oooo..ooo........
    oWooooooWo.....w.
    oooo..ooo........

    Stage 2: 24 cells, sharing the water at row 2, column 9 with stage 1; the longest walk to water is 3 steps
    ........ooo..oooo
    .w.....oWooooooWo
    ........ooo..oooo

    Stage 3, the new paddock: 6 cells, sharing the water at row 2, column 16 with stage 2; the longest walk to water is 2 steps
    ...............oo
    .w......w......Wo
    ...............oo

    """
  expect fence("plan map.txt --max-walk 3", map) == CommandResult { stdout }
}

test "a limit doesn't end a leg at every water point" with scenarios {
  map = "A..w..w..w..B"
  stdout = """
    Stage 0, the old paddock: 1 cell; the longest walk to water is 0 steps
    W..w..w..w..w

    Stage 1: 8 cells, sharing the water at row 1, column 1 with stage 0; the longest walk to water is 1 step
    WooWooWo.w..w

    Stage 2: 8 cells, sharing the water at row 1, column 7 with stage 1; the longest walk to water is 1 step
    w..w.oWooWooW

    Stage 3, the new paddock: 1 cell, sharing the water at row 1, column 13 with stage 2; the longest walk to water is 0 steps
    w..w..w..w..W

    """
  expect fence("plan map.txt --max-walk 1", map) == CommandResult { stdout }
}

test "a limit's refusal says where water is lacking, and gives a limit that works" with scenarios {
  gap = "A....w.........w...B"
  deep = """
    Aaaaw.........B
    aaaa...........
    """

  command = each("plan", "run")
  expect fence("{command} map.txt --max-walk 2", gap) == refused(
    "the water is too far apart. "
      + "The best route has 10 dry steps, from row 1, column 6 to row 1, column 16. "
      + "The smallest limit that allows the move is 5."
  )
  expect fence("{command} map.txt --max-walk 2", deep) == refused(
    "the old paddock has ground too far from water. The walk from row 2, column 4 is 4 steps. "
      + "The smallest limit that allows the move is 5."
  )
  for map in [gap, deep] {
    expect fence("{command} map.txt --max-walk 4", map).exit_code == 1
    expect fence("{command} map.txt --max-walk 5", map).exit_code == 0
  }
}

test "a paddock in pieces is refused for that, before any limit" with scenarios {
  map = "aaA..Bb#b"
  expect fence("run map.txt --max-walk 1", map) == refused(
    "the new paddock is in pieces, so its animals might not share water. "
      + "There's no way inside it from row 1, column 6 to row 1, column 9."
  )
}

test "an unfinished run with a limit gives the longest walk to water" with scenarios {
  map = """
    Aa........B
    a#########.
    .....w.....
    """

  stdout = """
    The move is unfinished after 1 tick, at stage 0 of 3.
    The coordinator is waiting for collar 1.
    Every animal can walk to the water at row 1, column 1.
    The longest walk to water is 1 step.
    Messages: 1 sent, 0 repeated, 1 lost. Crashes: 0.

    """
  options = "--max-walk 3 --collars 1 --silent 1 --ticks 1 --loss 0 --repeats 0 --crashes 0"
  expect fence("run map.txt {options}", map) == CommandResult { exit_code: 3, stdout }
}
