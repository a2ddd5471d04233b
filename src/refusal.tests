fn reason_for(map: Str) -> Refusal? { find(ranch.parse(map)) }
fn at(row: Int, column: Int) -> Cell { Cell { row, column } }

test "a paddock that's missing or has no water is refused" {
  expect reason_for("..B") == :missing(:origin)
  expect reason_for("A..") == :missing(:destination)
  expect reason_for("awB") == :dry(:origin)
  expect reason_for("Awb") == :dry(:destination)
}

test "a paddock in pieces is refused, even if each piece has water" {
  expect reason_for("A.A\nBBB") == :split(:origin, at(1, 1), at(1, 3))
  expect reason_for("AB#\nA#b") == :split(:destination, at(1, 2), at(2, 3))
}

test "a paddock that's cut off is refused, and one that a detour reaches isn't" {
  expect reason_for("A#B\n.#.") == :no_route(at(1, 1), at(1, 3))
  expect reason_for("A#\n#B") == :no_route(at(1, 1), at(2, 2))
  expect reason_for("A#B\n...") is none
}
