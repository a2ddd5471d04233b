import ./ranch

fn count_reachable(map: Str) -> Int {
  reachable(ranch.parse(map).walkable, Cell { row: 1, column: 1 }).size
}

test "an animal walks around impassable ground, but not through it" {
  expect count_reachable(".#.\n.#.\n...") == 7
  expect count_reachable(".#.\n.#.\n.#.") == 3
}

test "an animal can't squeeze between two corners" { expect count_reachable(".#\n#.") == 1 }
