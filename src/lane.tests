import random
import ./cells { spots_in, spots_of }
import ./model
import ./ranch

test "a margin counts rows apart plus columns apart, even across impassable ground" {
  land = ranch.parse(".....\n..#..\n.....\n.....")
  expect land.draw(along(land, [Cell { row: 3, column: 3 }], 2)) == "..o..\n.o#o.\nooooo\n.ooo.\n"
}

test "a lane is as the model's, however its route turns and doubles back" (seed: Int) {
  map = model.random_trek(seed)
  land = ranch.parse(map)
  var rng = random.new(seed), path: List<Cell> = [Cell { row: 3, column: 2 }]
  for _ in 0..rng.below(60) {
    next = path[path.size - 1].neighbors()[rng.below(4)]
    if land.walkable.has(next) { path.push(next) }
  }

  for margin in [0, 1, 2, 3, 7, 50] {
    expect spots_in(along(land, path, margin)) == model.lane(map, spots_of(path), margin)
  }
}
