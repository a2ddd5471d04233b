import random
import ./cells { column, spot_of, spots_in }
import ./model
import ./planner
import ./ranch

const map = "Aa....w....B"  // Its plan has four stages, with a stop at the water in the middle.

fn herd_of_three() -> Cluster {
  Cluster.new(Frozen.of(planner.make_plan(ranch.parse(map))), [column(1), column(2), column(1)])
}

fn Cluster.stages(self) -> List<Int> { @herd.map(animal => animal.active().number) }

// Tests the spec's rule on the map itself, with no help from the plan.
fn Cluster.expect_shared_water(self) {
  ranges = @herd.map(animal => {
    model.range(map, spots_in(animal.active().boundary.value), spot_of(animal.position))
  })

  expect ranges.all(a => ranges.all(b => model.share_water(map, a, b)))
}

// A round with no faults, in which these collars' animals step toward the new paddock.
fn Cluster.calm_round(edit self, walkers: [Int]) {
  @remind(:survives)
  while @network.size > 0 { @deliver(0, :survives) }
  for collar in walkers {
    @walk(collar, column(@herd[collar - 1].position.column + 1))
    @locate(collar, :survives)
  }

  @expect_shared_water()
}

test "the herd arrives when nothing goes wrong" {
  var cluster = herd_of_three()
  for _ in 0..20 { cluster.calm_round([1, 2, 3]) }
  expect cluster.is_complete() and cluster.stages() == [3, 3, 3]
}

test "one collar holds the others a stage ahead of it, for as long as it takes" {
  var cluster = herd_of_three()
  for _ in 0..100 { cluster.calm_round([1, 2]) }
  expect not cluster.is_complete() and cluster.stages() == [1, 1, 0]

  for _ in 0..20 { cluster.calm_round([1, 2, 3]) }
  expect cluster.is_complete()
}

// Has one thing happen to one node or message. Repeats are likelier than losses, so that stale
// messages pile up.
fn Cluster.random_event(edit self, edit rng: random.Rng) {
  collar = rng.between(1, @herd.size)
  node: Node = if rng.chance(0.25) { :coordinator } else { :collar(collar) }
  fate = if rng.chance(0.9) { Fate.survives } else { Fate.all[rng.between(1, 2)] }
  message = if @network.size > 0 { rng.below(@network.size) } else { none }
  here = @herd[collar - 1].position.column
  match rng.below(20) {
    0 => if rng.chance(0.3) { @crash(node) }
    1..=2 => @restart(node)
    3 => @remind(fate)
    4 => if message is some(index) { @lose(index) }
    5..=7 => if message is some(index) { @repeat(index) }
    8..=12 => if message is some(index) { @deliver(index, fate) }
    13..=15 => @locate(collar, fate)
    16 => @walk(collar, column(here - 1))
    else => @walk(collar, column(here + 1))
  }
}

test "the rules hold after every event, and the move ends once the faults stop" (seed: u16) {
  var cluster = herd_of_three(), rng = random.new(seed)
  for _ in 0..rng.below(1500) {
    before = cluster.stages()
    cluster.random_event(edit rng)
    cluster.expect_shared_water()
    for index, stage in cluster.stages() { expect stage >= before[index] }
  }

  for node in [Node.coordinator, :collar(1), :collar(2), :collar(3)] { cluster.restart(node) }
  for _ in 0..20 { cluster.calm_round([1, 2, 3]) }
  expect cluster.is_complete() and cluster.herd.all(animal => animal.position == column(12))
}
