fn reason_for(map: Str) -> Refusal? { find(ranch.parse(map)) }
fn at(row: Int, column: Int) -> Cell { Cell { row, column } }

test "a paddock that's missing or has no water is refused" {
  expect reason_for("..B") == :missing(:origin)
  expect reason_for("A..") == :missing(:destination)
  expect reason_for("awB") == :dry(:origin)
  expect reason_for("Awb") == :dry(:destination)
}

test "a paddock in pieces is refused, even if each piece has water" {
  expect reason_for("A.A\nBBB") == :split(:origin, at(1, 1), at(1, 3))
  expect reason_for("AB#\nA#b") == :split(:destination, at(1, 2), at(2, 3))
}

test "a paddock that's cut off is refused, and one that a detour reaches isn't" {
  expect reason_for("A#B\n.#.") == :no_route(at(1, 1), at(1, 3))
  expect reason_for("A#\n#B") == :no_route(at(1, 1), at(2, 2))
  expect reason_for("A#B\n...") is none
}

fn explanation(map: Str) -> Text { "{reason_for(map) else panic("it's refused")}" }

test "an explanation names the paddock that's at fault, and the symbol that would mend it" {
  expect explanation("B") == "the old paddock isn't on the map. Mark it with a."
  expect explanation("A") == "the new paddock isn't on the map. Mark it with b."
  expect explanation("aB") == "the old paddock has no water point. Mark one with A."
  expect explanation("Ab") == "the new paddock has no water point. Mark one with B."
  expect explanation("A.aB").starts_with("the old paddock is in pieces")
  expect explanation("AB.b").starts_with("the new paddock is in pieces")
}

fn far_ground_in(map: Str, max_walk: MaxWalk) -> Text? {
  "{try find_far_ground(ranch.parse(map), max_walk)}"
}

test "a paddock with a walk over the limit is refused, and the old one comes first" {
  expect far_ground_in("aaABbbb", 1)
    == "the old paddock has ground too far from water. "
      + "The walk from row 1, column 1 is 2 steps. The smallest limit that allows the move is 3."
  expect far_ground_in("aaABbbb", 2)
    == "the new paddock has ground too far from water. "
      + "The walk from row 1, column 7 is 3 steps. The smallest limit that allows the move is 3."
  expect far_ground_in("aaABbbb", 3) is none
}

test "the smallest limit covers the route too, and is written as the option takes it" {
  map = "aaA{".".repeat(2400)}B"
  expect far_ground_in(map, 1) is some(text) and text.ends_with("allows the move is 1200.")
  expect "{explain_dry_route(ranch.parse(map))}"
    == "the water is too far apart. "
      + "The best route has 2,401 dry steps, from row 1, column 3 to row 1, column 2404. "
      + "The smallest limit that allows the move is 1200."
}
