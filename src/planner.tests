import ./cells { spots_in, spots_of }
import ./model { Spot }

fn drawings(map: Str, max_walk: MaxWalk? = none, margin: Margin = 1) -> List<Text> {
  move = make_plan(ranch.parse(map), max_walk, margin)
  move.boundaries.map(boundary => move.land.draw(boundary.value).trim_end().replace("\n", "/"))
}

test "paddocks that share water need no stage between them" {
  expect drawings("aXb") == ["oW.", ".Wo"]
  expect drawings("X") == ["W", "W"]
}

test "paddocks that touch or overlap, but share no water, are opened together" {
  expect drawings("AB\n..") == ["Ww/..", "WW/..", "wW/.."]
  expect drawings("AxB") == ["Wow", "WoW", "woW"]
}

test "the lane goes around impassable ground, and leaves other ground closed" {
  expect drawings("A#B\n...\n...\n...")[1] == "W#W/ooo/ooo/..."
}

test "the ground behind the herd closes at each water point that the lane passes" {
  expect drawings("A....w....w....B") == [
    "W....w....w....w",
    "WooooWo...w....w",
    "w...oWooooWo...w",
    "w....w...oWooooW",
    "w....w....w....W",
  ]
}

test "a lane beside a stream doesn't stop at every step" {
  expect drawings("A..............B\n#wwwwwwwwwwwwww#").size == 5
}

test "the lane passes water without stopping, if that would leave a short leg" {
  expect drawings(each("A.w.........B", "A.........w.B")).size == 3
}

fn stages_of(move: Plan) -> List<List<Spot>> {
  move.boundaries.map(boundary => spots_in(boundary.value))
}

// The stages go from paddock to paddock, and each is in one piece and shares water with the next.
fn expect_safe(map: Str, stages: [List<Spot>]) {
  expect stages[0] == model.old_paddock(map)
  expect stages[stages.size - 1] == model.new_paddock(map)
  for number, stage in stages {
    expect model.range(map, stage, stage[0]).size == stage.size
    if number > 0 { expect model.share_water(map, stages[number - 1], stage) }
  }
}

// The stages that the model makes of the route that the planner chooses.
fn model_stages(map: Str, max_walk: MaxWalk?, margin: Margin) -> List<List<Spot>> {
  route = spots_of(choose_route(ranch.parse(map), max_walk).cells)
  between = if max_walk is some(limit) {
    model.legs(map, route, limit, margin)
  } else {
    model.legs_between(map, route[1..route.size - 1], margin)
  }

  [model.old_paddock(map)] + between + [model.new_paddock(map)]
}

// Returns whether the move was planned.
fn check_against_model(map: Str) -> Bool {
  move = make_plan(ranch.parse(map)) catch _ {
    expect not model.can_move(map)
    return false
  }

  expect model.can_move(map)
  if not model.share_water(map, model.old_paddock(map), model.new_paddock(map)) {
    expect max(shortest_crossing(move.land).size - 2, 0) == model.cells_between(map)
  }

  expect_safe(map, stages_of(move))
  true
}

test "every map of two rows and two columns is planned if it can be" {
  symbols = ["#", ".", "w", "a", "A", "b", "B", "x", "X"]
  pairs = symbols.flat_map(left => symbols.map(right => "{left}{right}"))
  for top in pairs {
    for bottom in pairs { _ = check_against_model("{top}\n{bottom}") }
  }
}

test "larger maps are planned if they can be" (seed: Int) {
  _ = check_against_model(model.random_map(seed))
}

test "the random maps include many moves of each kind" {
  var planned = 0
  for seed in 0..200 {
    if check_against_model(model.random_map(seed)) { planned += 1 }
  }

  expect 50 <= planned <= 150
}

test "with a limit, paddocks that share water still need no stage between them" {
  expect drawings("aXb", 1) == ["oW.", ".Wo"]
  expect make_plan(ranch.parse("aaXb"), 1) fails :far_ground(:origin, _, 2)
}

test "with a limit, a leg ends at the first water that's 5 steps from its start and from the end" {
  expect drawings("A....w....B", 9) == ["W....w....w", "WooooWo...w", "w...oWooooW", "w....w....W"]
  expect drawings(each("A...w.....B", "A.....w...B"), 9).size == 3
  expect drawings("A....ww....B", 9)[1] == "WooooWW....w"
}

test "the other reasons for a refusal come before the limit's" {
  expect make_plan(ranch.parse("aaaA#B"), 1) fails :no_route(_, _)
  expect make_plan(ranch.parse("aaaA.b"), 1) fails :dry(:destination)
}

// Returns how many stages the plan has, or none if the limit refuses the move.
fn check_limit_against_model(map: Str, limit: MaxWalk, smallest: Int) -> Int? {
  move = make_plan(ranch.parse(map), limit) catch reason {
    expect limit < smallest
    expect "{reason}".ends_with("The smallest limit that allows the move is {smallest}.")
    return none
  }

  expect limit >= smallest
  stages = stages_of(move)
  expect stages == model_stages(map, limit, 1)
  expect_safe(map, stages)
  for number, stage in stages {
    expect move.longest_walk(number) == model.longest_walk(map, stage) <= limit
  }

  stages.size
}

test "a limit refuses a move only if it's below the smallest, and legs are as the model's" (
  seed: Int,
) {
  map = each(model.random_map(seed), model.random_trek(seed))
  if not model.can_move(map) { return }
  smallest = model.smallest_limit(map)
  for limit in [1, max(smallest - 1, 1), smallest, smallest + 1, Int.max_value()] {
    _ = check_limit_against_model(map, limit, smallest)
  }
}

test "the random treks include moves that a limit refuses, and ones with several legs" {
  maps = List.filled_by(60, seed => model.random_trek(seed)).filter(map => model.can_move(map))
  sizes = maps.map(map => check_limit_against_model(map, 3, model.smallest_limit(map)))
  expect sizes.count(size => size is none) >= 10
  expect sizes.count(size => size is some(stages) and stages > 3) >= 5
}

test "at a margin of 0, a leg that ends just short of water takes it in" {
  expect drawings("A.....w.....B", margin: 0)[1..3] == ["WoooooW.....w", "w....oWoooooW"]
}

test "at a margin of 0, a leg that starts just past water takes it in" {
  expect drawings("A...w......B", margin: 0)[1..3] == ["WoooWo.....w", "w...WooooooW"]
}

test "at a margin of 0, legs that meet beside water take in one trough, on the route if they can" {
  expect drawings(".....w.....\nA.........B\n.....w.....", margin: 0)[1..3]
    == [".....W...../Wooooo....w/.....w.....", ".....W...../w....oooooW/.....w....."]
  expect drawings(".....w.....\nA.....w...B", margin: 0)[1] == ".....w...../WoooooW...w"
}

test "ground that a margin reaches over a wall is left out, even if it has water" {
  expect drawings("A...B\n#####\n..w..", each(none, 9), 2)[1] == "WoooW/#####/..w.."
}

test "ground behind a wall is taken in once the margin covers a way around" {
  map = "A...B\n####.\n....."
  expect drawings(map, margin: 2)[1] == "WoooW/####o/....."
  expect drawings(map, margin: 3)[1] == "WoooW/####o/ooooo"
}

test "a limit narrows a wide lane, and a trough that this cuts off is left out" {
  expect drawings("A.B\n...\n...\n...\n.w.", 1, 50)[1] == "WoW/o.o/.../.../.w."
  expect drawings("A.B\n...\n...\n...\n.w.", 2, 50)[1] == "WoW/ooo/ooo/ooo/oWo"
}

test "a margin adds nothing if the paddocks touch or share water" {
  expect drawings("AB\n..", margin: each(0, 50)) == ["Ww/..", "WW/..", "wW/.."]
  expect drawings("aXb\n...", each(none, 1), 50) == ["oW./...", ".Wo/..."]
}

test "legs are as the model's at any margin" (seed: Int) {
  map = model.random_trek(seed)
  if not model.can_move(map) { return }
  smallest = model.smallest_limit(map)
  limits: List<MaxWalk?> = [none, smallest, smallest + 3]
  for max_walk in limits {
    for margin in [0, 1, 2, 3, 50] {
      expect stages_of(make_plan(ranch.parse(map), max_walk, margin))
        == model_stages(map, max_walk, margin)
    }
  }
}

test "a wider margin has as many stages, and takes no ground out of any" (seed: Int) {
  map = each(model.random_map(seed), model.random_trek(seed))
  if not model.can_move(map) { return }
  max_walk: MaxWalk? = each(none, model.smallest_limit(map))
  land = ranch.parse(map)
  var narrower = stages_of(make_plan(land, max_walk, 0))
  for margin in [1, 2, 3, 4, 9, 50] {
    wider = stages_of(make_plan(land, max_walk, margin))
    expect wider.size == narrower.size
    for number, stage in narrower { expect stage.all(spot => wider[number].has(spot)) }
    narrower = wider
  }
}
