// Each stage is drawn like the map, with an `o` for each cell inside its boundary.
fn accepts(map: Str, stages: [Str]) -> Bool {
  boundaries = stages.map(stage => Frozen.of(ranch.parse(stage.replace("o", "a")).old_paddock))
  Plan.checked(ranch.parse(map), boundaries) is not none
}

test "stages that hand the herd from water to water are accepted" {
  expect accepts("A.w.B", ["o....", "ooooo", "....o"])
  expect accepts("A.w.B", ["o....", "ooo..", "..ooo", "....o"])
  expect accepts("aXb", ["oo.", ".oo"])
}

test "consecutive stages that overlap only on dry ground are rejected" {
  expect not accepts("A...B", ["o....", "ooo..", "..ooo", "....o"])
  expect not accepts("AxB", ["oo.", ".oo"])
}

test "a stage that holds the water, but no way to it, is rejected" {
  expect not accepts("A...B", ["o....", "oo.oo", "....o"])
}

test "a stage that crosses impassable ground is rejected" {
  expect not accepts("A.#.B", ["o....", "ooooo", "....o"])
}

test "a plan has to begin and end at the paddocks" {
  expect not accepts("A...B", ["ooooo", "....o"])
  expect not accepts("A...B", ["o....", "ooooo"])
  expect not accepts("A...B", [])
}
