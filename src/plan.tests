// Each stage is drawn like the map, with an `o` for each cell inside its boundary.
fn plan_of(map: Str, stages: [Str], max_walk: MaxWalk?) -> Plan? {
  boundaries = stages.map(stage => Frozen.of(ranch.parse(stage.replace("o", "a")).old_paddock))
  Plan.checked(ranch.parse(map), boundaries, max_walk)
}

fn accepts(map: Str, stages: [Str], max_walk: MaxWalk? = none) -> Bool {
  plan_of(map, stages, max_walk) is not none
}

test "stages that hand the herd from water to water are accepted" {
  expect accepts("A.w.B", ["o....", "ooooo", "....o"])
  expect accepts("A.w.B", ["o....", "ooo..", "..ooo", "....o"])
  expect accepts("aXb", ["oo.", ".oo"])
}

test "consecutive stages that overlap only on dry ground are rejected" {
  expect not accepts("A...B", ["o....", "ooo..", "..ooo", "....o"])
  expect not accepts("AxB", ["oo.", ".oo"])
}

test "a stage that holds the water, but no way to it, is rejected" {
  expect not accepts("A...B", ["o....", "oo.oo", "....o"])
}

test "a stage that crosses impassable ground is rejected" {
  expect not accepts("A.#.B", ["o....", "ooooo", "....o"])
}

test "a plan has to begin and end at the paddocks" {
  expect not accepts("A...B", ["ooooo", "....o"])
  expect not accepts("A...B", ["o....", "ooooo"])
  expect not accepts("A...B", [])
}

test "a plan is rejected if any stage has a walk over the limit" {
  (map, stages) = each(
    ("Aaaw.B", ["ooo...", "oooooo", ".....o"]),
    ("A....B", ["o.....", "oooooo", ".....o"]),
    ("A.wbbB", ["o.....", "oooooo", "...ooo"]),
  )

  expect accepts(map, stages, max_walk: 2) and not accepts(map, stages, max_walk: 1)
}

test "with a limit, a stage's heading ends with its longest walk" {
  move = plan_of("Aa...B", ["oo....", "oooooo", ".....o"], 9) else panic("it's safe")
  expect move.describe(0)
    == "Stage 0, the old paddock: 2 cells; the longest walk to water is 1 step"
  expect move.describe(1).ends_with("with stage 0; the longest walk to water is 2 steps")
  expect move.describe(2).ends_with("with stage 1; the longest walk to water is 0 steps")
}
