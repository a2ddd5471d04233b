import ./cells { spot_of, spots_in }
import ./model
import ./planner
import ./ranch
import ./simulation { Settings, Simulation }

// Each leg leaves the water behind it, so the first water in a boundary isn't in the next one.
const map = "Aa....w.....w....bB"

test "wherever a run stops, the whole herd can reach the water that's named" {
  var run = Simulation.new(planner.make_plan(ranch.parse(map)), Settings { seed: each(1..4) })
  var split_at = Set<Int>()
  while not run.is_over() {
    stages = run.cluster.herd.map(animal => animal.active().number).sorted()
    if stages[0] != stages[stages.size - 1] { split_at.add(stages[0]) }

    [standing, _, last_line] =
      outcome(run.cluster, run.tick).lines() else panic("it has three lines")
    expect standing.ends_with("at stage {run.cluster.station.saved_stage} of 4.")
    named = model.water(map).filter(spot => {
      last_line == "Every animal can walk to the water at row {spot.0}, column {spot.1}."
    })

    expect named.size == 1
    for animal in run.cluster.herd {
      boundary = spots_in(animal.active().boundary.value)
      expect model.range(map, boundary, spot_of(animal.position)).has(named[0])
    }

    _ = run.advance()
  }

  // The herd was seen astride each pair of stages.
  expect split_at.keys() == [0, 1, 2, 3]
}

test "with a limit, the report gives the longest walk of the stages that collars are on" {
  uneven = "Aa......w....w......bB"
  var run = Simulation.new(planner.make_plan(ranch.parse(uneven), 4), Settings { seed: each(1..4) })
  var figures = List<Int>()
  while not run.is_over() {
    walks = run.cluster.herd.map(animal => {
      model.longest_walk(uneven, spots_in(animal.active().boundary.value))
    })

    longest = walks.max() else panic("there's a herd")
    expect outcome(run.cluster, run.tick).lines()[3..]
      == ["The longest walk to water is {longest.with_noun("step", "steps")}."]
    figures.push(longest)
    _ = run.advance()
  }

  figures.dedup()
  expect figures == [1, 4, 2, 4, 1]
  expect outcome(run.cluster, run.tick).lines().size == 1
}

fn collars_named(report: Str) -> List<Int> {
  report.lines()[1].words().filter_map(word => word.trim_chars(ascii_set(",.")).to_int())
}

// The collars that the coordinator would send its offer to, once it was running.
fn collars_asked(take cluster: Cluster) -> List<Int> {
  cluster.restart(:coordinator)
  in_flight = cluster.network.size
  cluster.remind(:survives)
  cluster.network[in_flight..]
    .filter_map(message => if message is :offer(collar, _) { collar } else { none })
    .sorted()
}

test "wherever a run stops, the report names just the collars that hold it up" (seed: u16) {
  settings = Settings { seed, crashes: 5.0, ticks: 300 }
  var run = Simulation.new(planner.make_plan(ranch.parse(map)), settings)
  while not run.is_over() {
    named = collars_named(outcome(run.cluster, run.tick))
    for index, animal in run.cluster.herd {
      if animal.active().number < run.cluster.station.saved_stage { expect named.has(index + 1) }
    }

    expect named == collars_asked(run.cluster)
    _ = run.advance()
  }
}

test "a coordinator that crashes after the very last acknowledgment is waiting for nobody" {
  var run = Simulation.new(planner.make_plan(ranch.parse(map)), Settings {})
  while not run.is_over() { _ = run.advance() }

  var cluster = copy run.cluster
  cluster.crash(:coordinator)
  expect holdup(cluster) == "The coordinator is down, but has heard from every collar."
}

const ack = Message.ack(2, 1)

test describe {
  :crashed(:collar(2))     => "collar 2 crashes"
  :restarted(:coordinator) => "the coordinator restarts"
  :sent(ack)               => "sent ack of stage 1 from collar 2"
  :repeated(ack)           => "repeated ack of stage 1 from collar 2"
  :lost(ack)               => "lost ack of stage 1 from collar 2"
  :delivered(ack)          => "delivered ack of stage 1 from collar 2"
}

test "a tally counts each kind of event by itself" {
  var tally = Tally.new()
  kinds = [Event.crashed(:coordinator), :lost(ack), :repeated(ack), :sent(ack), :delivered(ack)]
  for index, event in kinds {
    for _ in 0..=index { tally.count(event) }
  }

  expect "{tally}" == "Messages: 4 sent, 3 repeated, 2 lost. Crashes: 1."
}
