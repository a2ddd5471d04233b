import ./model { Spot }

fn drawings(map: Str) -> List<Text> {
  move = make_plan(ranch.parse(map))
  move.boundaries.map(boundary => move.land.draw(boundary.value).trim_end().replace("\n", "/"))
}

test "paddocks that share water need no stage between them" {
  expect drawings("aXb") == ["oW.", ".Wo"]
  expect drawings("X") == ["W", "W"]
}

test "paddocks that touch or overlap, but share no water, are opened together" {
  expect drawings("AB\n..") == ["Ww/..", "WW/..", "wW/.."]
  expect drawings("AxB") == ["Wow", "WoW", "woW"]
}

test "the lane goes around impassable ground, and leaves other ground closed" {
  expect drawings("A#B\n...\n...\n...")[1] == "W#W/ooo/ooo/..."
}

test "the ground behind the herd closes at each water point that the lane passes" {
  expect drawings("A....w....w....B") == [
    "W....w....w....w",
    "WooooWo...w....w",
    "w...oWooooWo...w",
    "w....w...oWooooW",
    "w....w....w....W",
  ]
}

test "a lane beside a stream doesn't stop at every step" {
  expect drawings("A..............B\n#wwwwwwwwwwwwww#").size == 5
}

test "the lane passes water without stopping, if that would leave a short leg" {
  expect drawings(each("A.w.........B", "A.........w.B")).size == 3
}

// Returns whether the move was planned.
fn check_against_model(map: Str) -> Bool {
  move = make_plan(ranch.parse(map)) catch _ {
    expect not model.can_move(map)
    return false
  }

  expect model.can_move(map)
  if not model.share_water(map, model.old_paddock(map), model.new_paddock(map)) {
    expect shortest_route(move.land).size == model.cells_between(map)
  }

  stages = move.boundaries.map(boundary => boundary.value.map(cell => (cell.row, cell.column)))
  expect stages[0].sorted() == model.old_paddock(map)
  expect stages[stages.size - 1].sorted() == model.new_paddock(map)
  for number, stage in stages {
    expect model.range(map, stage, stage[0]).size == stage.size
    if number > 0 { expect model.share_water(map, stages[number - 1], stage) }
  }

  true
}

test "every map of two rows and two columns is planned if it can be" {
  symbols = ["#", ".", "w", "a", "A", "b", "B", "x", "X"]
  pairs = symbols.flat_map(left => symbols.map(right => "{left}{right}"))
  for top in pairs {
    for bottom in pairs { _ = check_against_model("{top}\n{bottom}") }
  }
}

test "larger maps are planned if they can be" (seed: Int) {
  _ = check_against_model(model.random_map(seed))
}

test "the random maps include many moves of each kind" {
  var planned = 0
  for seed in 0..200 {
    if check_against_model(model.random_map(seed)) { planned += 1 }
  }

  expect 50 <= planned <= 150
}
