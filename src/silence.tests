fn silent_ticks(text: Str, collar: Int) -> List<Int> {
  silence = Silence.read(text) else panic("it's well formed")
  [1, 2, 3, 4, 5].filter(tick => silence.covers(collar, tick))
}

test "a silence covers one collar, from its first tick to its last" {
  expect silent_ticks("3", 3) == [1, 2, 3, 4, 5]
  expect silent_ticks("3@4", 3) == [4, 5]
  expect silent_ticks("3@2-4", 3) == [2, 3, 4]
  expect silent_ticks("3@2-2", 3) == [2]
  expect silent_ticks("3", 2) == []
}

test "a malformed silence is rejected" {
  expect Silence.read(each("", "x", "0", "-1", "3@", "@2", "3@0", "3@2-", "3@4-2", "3@1-2-3"))
    is none
}
