fn reason_for(map: Str) -> Refusal? { find(ranch.parse(map)) }
fn at(row: Int, column: Int) -> Cell { Cell { row, column } }

test "a paddock that's missing or has no water is refused" {
  expect reason_for("..B") == :missing(:origin)
  expect reason_for("A..") == :missing(:destination)
  expect reason_for("awB") == :dry(:origin)
  expect reason_for("Awb") == :dry(:destination)
}

test "a paddock in pieces is refused, even if each piece has water" {
  expect reason_for("A.A\nBBB") == :split(:origin, at(1, 1), at(1, 3))
  expect reason_for("AB#\nA#b") == :split(:destination, at(1, 2), at(2, 3))
}

test "a paddock that's cut off is refused, and one that a detour reaches isn't" {
  expect reason_for("A#B\n.#.") == :no_route(at(1, 1), at(1, 3))
  expect reason_for("A#\n#B") == :no_route(at(1, 1), at(2, 2))
  expect reason_for("A#B\n...") is none
}

fn explanation(map: Str) -> Text { "{reason_for(map) else panic("it's refused")}" }

test "an explanation names the paddock that's at fault, and the symbol that would mend it" {
  expect explanation("B") == "the old paddock isn't on the map. Mark it with a."
  expect explanation("A") == "the new paddock isn't on the map. Mark it with b."
  expect explanation("aB") == "the old paddock has no water point. Mark one with A."
  expect explanation("Ab") == "the new paddock has no water point. Mark one with B."
  expect explanation("A.aB").starts_with("the old paddock is in pieces")
  expect explanation("AB.b").starts_with("the new paddock is in pieces")
}
