// Tests both searches for a route from water to water.
import ./cells { spot_of }
import ./model { Spot }
import ./plan { MaxWalk }
import ./refusal_search { driest_stretch }
import ./scouting { shortest_within }

fn steps_within(map: Str, max_walk: MaxWalk) -> Int? {
  (try shortest_within(ranch.parse(map), max_walk)).size - 1
}

test "a stretch may have 2N+1 steps, and no more" {
  expect steps_within("A....B", 2) == 5
  expect steps_within("A.....B", 2) is none
  expect steps_within("A.....B", Int.max_value()) == 6
}

test "a route detours or doubles back for water, but only if it has to" {
  detour = "A.........B\n.#########.\n.....w....."
  expect steps_within(detour, 3) == 14 and steps_within(detour, 5) == 10

  dead_end = "A.........B\n#####.#####\n#####w#####"
  expect steps_within(dead_end, 3) == 14 and steps_within(dead_end, 5) == 10
}

fn driest(map: Str) -> (Spot, Spot, Int) {
  stretch = driest_stretch(ranch.parse(map))
  (spot_of(stretch.from), spot_of(stretch.to), stretch.steps)
}

test "the driest stretch is named in the direction of travel" {
  expect driest("A..w....w.B") == ((1, 4), (1, 9), 5)
  expect driest("B..w....w.A") == ((1, 9), (1, 4), 5)
}

test "the driest stretch isn't one that leads nowhere, or one that a detour avoids" {
  expect driest("w....A....B") == ((1, 6), (1, 11), 5)
  expect driest("A...w...B\n..w......") == ((1, 5), (1, 9), 4)
}

fn check_routes(map: Str) {
  land = ranch.parse(map)
  between = model.gaps(map)
  for max_walk in [1, 2, 3, 4, 6, 100] {
    found = shortest_within(land, max_walk)
    expect found.map(route => route.size - 1) == model.route_steps(map, between, 2 * max_walk + 1)
    route = found else continue
    expect model.spots(map, "AX").has(spot_of(route[0]))
    expect model.spots(map, "BX").has(spot_of(route[route.size - 1]))
    expect route.all(cell => land.walkable.has(cell))
    expect every i in 1..route.size { route[i - 1].neighbors().has(route[i]) }
    expect route.split_where(cell => land.water.has(cell)).all(dry => dry.size <= 2 * max_walk)
  }

  (from, to, steps) = driest(map)
  expect steps == model.driest_steps(map, between) and steps == between[(from, to)]
  expect model.hops_from(between, [to], steps).any((spot, _) => model.spots(map, "BX").has(spot))
  if steps > 1 {
    easier = model.hops_from(between, model.spots(map, "AX"), steps - 1)
    expect easier.has(from) and not easier.has(to)
  }
}

test "routes are as short, and as well watered, as a plain model's" (seed: Int) {
  map = each(model.random_map(seed), model.random_trek(seed), model.random_stream(seed))
  if model.can_move(map) { check_routes(map) }
}
