fn wave_of(steps: Steps, to_go: Int, size: Size) -> Wave {
  scout = Scout { cell: Cell { row: 1, column: 1 }, thirst: 0, drink: 0 }
  Wave { steps, to_go, scouts: List.filled(size, scout) }
}

test "waves leave by estimate and then by steps, with ties joined and empty ones dropped" {
  var waiting = Waves.new()
  waiting.push(wave_of(3, 5, 1))
  waiting.push(wave_of(0, 9, 1))
  waiting.push(wave_of(1, 1, 0))
  waiting.push(wave_of(2, 6, 1))
  waiting.push(wave_of(3, 5, 2))
  expect waiting.pop() == wave_of(2, 6, 1)
  expect waiting.pop() == wave_of(3, 5, 3)
  expect waiting.pop() == wave_of(0, 9, 1)
  expect waiting.pop() is none
}
