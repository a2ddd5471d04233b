// What `plan` prints with no options.
import server/scenarios { CommandResult }
import ./main { bad_input, fence, refused }

test "plan draws each stage" with scenarios {
  map = "Aa..bB"
  stdout = """
    Stage 0, the old paddock: 2 cells
    Wo...w

    Stage 1: 6 cells, sharing the water at row 1, column 1 with stage 0
    WooooW

    Stage 2, the new paddock: 2 cells, sharing the water at row 1, column 6 with stage 1
    w...oW

    """
  expect fence("plan map.txt", map) == CommandResult { stdout }
}

test "plan names the water that each stage shares with the one before" with scenarios {
  map = "A....w....w....B"
  stdout = """
    Stage 0, the old paddock: 1 cell
    W....w....w....w

    Stage 1: 7 cells, sharing the water at row 1, column 1 with stage 0
    WooooWo...w....w

    Stage 2: 8 cells, sharing the water at row 1, column 6 with stage 1
    w...oWooooWo...w

    Stage 3: 7 cells, sharing the water at row 1, column 11 with stage 2
    w....w...oWooooW

    Stage 4, the new paddock: 1 cell, sharing the water at row 1, column 16 with stage 3
    w....w....w....W

    """
  expect fence("plan map.txt", map) == CommandResult { stdout }
}

test "a drawing says which part of a wide map it shows" with scenarios {
  map = "A..................................B"
  stdout = """
    Stage 0, the old paddock: 1 cell
    Rows 1 to 1, columns 1 to 31:
    W..............................

    Stage 1: 36 cells, sharing the water at row 1, column 1 with stage 0
    WooooooooooooooooooooooooooooooooooW

    Stage 2, the new paddock: 1 cell, sharing the water at row 1, column 36 with stage 1
    Rows 1 to 1, columns 6 to 36:
    ..............................W

    """
  expect fence("plan map.txt", map) == CommandResult { stdout }
}

test "a map may have CR LF, a blank last line and paddocks that overlap" with scenarios {
  map = "aaXb\r\n.xxb\r\n\r\n"
  stdout = """
    Stage 0, the old paddock: 5 cells
    ooW.
    .oo.

    Stage 1, the new paddock: 5 cells, sharing the water at row 1, column 3 with stage 0
    ..Wo
    .ooo

    """
  expect fence("plan map.txt", map) == CommandResult { stdout }
}

test "a refusal is explained, and exits with 1" with scenarios {
  expect fence("plan map.txt", "A") == refused("the new paddock isn't on the map. Mark it with b.")
  expect fence("plan map.txt", "aB")
    == refused("the old paddock has no water point. Mark one with A.")
  expect fence("plan map.txt", "A.aB") == refused(
    "the old paddock is in pieces, so its animals might not share water. "
      + "There's no way inside it from row 1, column 1 to row 1, column 3."
  )
  expect fence("plan map.txt", "A#B") == refused(
    "impassable ground cuts off the new paddock. "
      + "There's no way from row 1, column 1 to row 1, column 3."
  )
}

test "a map that can't be read exits with 2" with scenarios {
  expect fence("plan missing", "AB") == bad_input("missing: no such file or folder")
  expect fence("plan map.txt", "") == bad_input("map.txt: the map is empty")
  expect fence("plan map.txt", "Aa\nB\n") == bad_input("map.txt: row 2 has 1 cell, but row 1 has 2")
  expect fence("plan map.txt", "Aa?bB\n")
    == bad_input("map.txt: row 1, column 3: expected one of . # w a A b B x X")
}
