import ./cells { column, spots_of }
import ./planner
import ./ranch

fn lane() -> Frozen<Plan> { Frozen.of(planner.make_plan(ranch.parse("Aa.B"))) }
fn stage(number: Int) -> Stage { Stage { number, boundary: lane().boundaries[number] } }

fn offered_the_lane() -> Animal {
  var animal = Animal.new(column(1), stage(0))
  expect animal.receive(stage(1), :survives) is none
  animal
}

test "an animal steps north, south, east or west, and can't jump or cut a corner" {
  field = Stage { number: 0, boundary: Frozen.of(ranch.parse("aaaa\naaaa\naaaa").old_paddock) }
  start = Cell { row: 2, column: 2 }
  moves = field.boundary.value.keys().filter(cell => {
    var animal = Animal.new(start, field)
    animal.step_to(cell)
    expect animal.position == cell or animal.position == start
    animal.position != start
  })

  expect spots_of(moves) == [(1, 2), (2, 1), (2, 3), (3, 2)]
}

test "an animal stays inside its boundary, even while its collar is down" {
  var animal = offered_the_lane()
  if each(false, true) { animal.crash() }
  animal.step_to(column(2))
  animal.step_to(column(3))
  expect animal.position == column(2)
}

test "a collar that crashes before it saves stays on its stage, and forgets the offer" {
  var animal = offered_the_lane()
  expect animal.locate(:crashes_before_save) is none
  animal.restart()
  expect animal.locate(:survives) is none and animal.active() == stage(0)
}

test "a collar that crashes after it saves keeps the new stage, and acknowledges it later" {
  var animal = offered_the_lane()
  expect animal.locate(:crashes_before_send) is none
  expect animal.receive(stage(1), :survives) is none and animal.active() == stage(1)
  animal.restart()
  expect animal.receive(stage(1), :survives) == 1
}

test "a restarted coordinator asks only the collars whose acknowledgments it hadn't saved" {
  var station = Station.new(lane(), 2)
  _ = station.run(:ack(1, 0), :survives)
  station.crash()
  expect station.run(:timer, :survives) == []
  station.restart()
  expect station.run(:timer, :survives) == [:offer(2, stage(0))]
}

test "a coordinator that crashes as it moves on resumes from what it saved" {
  (fate, resumes_at) = each((Fate.crashes_before_save, 0), (Fate.crashes_before_send, 1))
  var station = Station.new(lane(), 1)
  expect station.run(:ack(1, 0), fate) == []
  station.restart()
  expect station.run(:timer, :survives) == [:offer(1, stage(resumes_at))]
}
