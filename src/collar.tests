import ./cells { column }

// Stage n holds the columns n and n + 1.
fn stage(number: Int) -> Stage {
  Stage { number, boundary: Frozen.of(Set.of([column(number), column(number + 1)])) }
}

test "a collar adopts a stage only once its animal is inside, and saves it" {
  var collar = Collar.start(stage(1))
  expect collar.handle(:offer(stage(2))) == Actions {}
  expect collar.handle(:position(column(1))) == Actions {}
  expect collar.active == stage(1)

  expect collar.handle(:position(column(2))) == Actions { save: stage(2), ack: 2 }
  expect collar.active == stage(2) and collar.pending is none
}

test "a repeated offer is acknowledged again, but only once it's active" {
  var collar = Collar.start(stage(1))
  expect collar.handle(:offer(stage(1))) == Actions { ack: 1 }
  expect collar.handle(:offer(stage(2))) == Actions {}
  expect collar.handle(:offer(stage(2))) == Actions {}
}

test "a stale offer is ignored, even if the animal is inside it" {
  var collar = Collar.start(stage(2))
  expect collar.handle(:offer(stage(1))) == Actions {}
  expect collar.handle(:position(column(2))) == Actions {}
  expect collar.active == stage(2)
}

test "a stale offer doesn't displace the pending one" {
  var collar = Collar.start(stage(2))
  _ = collar.handle(:offer(stage(3)))
  _ = collar.handle(:offer(stage(each(1, 2))))
  expect collar.pending == stage(3)
}
