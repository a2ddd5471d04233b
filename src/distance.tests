import ./cells { spot_of, spots_of }
import ./model { Spot }
import ./ranch

fn farthest_in_old_paddock(map: Str) -> (Spot, Int) {
  land = ranch.parse(map)
  Farthest { cell, steps } = farthest(land.old_paddock, land.water)
  (spot_of(cell), steps)
}

test "a walk stays inside the boundary, and water outside it doesn't count" {
  expect farthest_in_old_paddock("Aaaaw") == ((1, 4), 3)
  expect farthest_in_old_paddock("A.a\naaa") == ((1, 3), 4)
  expect farthest_in_old_paddock("A") == ((1, 1), 0)
}

test "the farthest cell is the first by row, and then by column" {
  expect farthest_in_old_paddock("aAa") == ((1, 1), 1)
  expect farthest_in_old_paddock("Aa\naA") == ((1, 2), 1)
}

test "each cell's walk is the fewest steps to water" (seed: Int) {
  map = model.random_map(seed)
  land = ranch.parse(map)
  found = steps_to(land.walkable, land.water).map((cell, steps) => (spot_of(cell), steps))
  expect Map.of_pairs(found) == model.walks(map, model.walkable(map))
}

fn walk_between_paddocks(map: Str) -> List<Spot> {
  land = ranch.parse(map)
  walk = shortest_walk(land.walkable, land.old_paddock.key_at(0), land.new_paddock.key_at(0))
  spots_of(walk)
}

test "the shortest walk goes around a rock by the nearer side, and includes both ends" {
  expect walk_between_paddocks("...\nA#B\n.#.\n...") == [(2, 1), (1, 1), (1, 2), (1, 3), (2, 3)]
  expect walk_between_paddocks("X.") == [(1, 1)]
}
