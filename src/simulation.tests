import ./cells { spot_of, spots_in }
import ./model
import ./planner
import ./ranch

const lane = "Aa.....w.....bB\naa..#.....#..bb"

fn start(map: Str, settings: Settings, margin: Int = 1) -> Simulation {
  Simulation.new(planner.make_plan(ranch.parse(map), none, margin), settings)
}

fn Simulation.finish(edit self) -> List<Event> {
  var events = List<Event>()
  while not @is_over() { events.append(@advance()) }
  events
}

fn events_of(settings: Settings) -> List<Event> {
  var run = start(lane, settings)
  run.finish()
}

test "a seed repeats its run, and another seed gives another" {
  expect events_of(Settings { seed: 7 }) == events_of(Settings { seed: 7 })
  expect events_of(Settings { seed: 7 }) != events_of(Settings { seed: 8 })
}

test "no faults happen if they're turned off" {
  events = events_of(Settings { loss: 0.0, repeats: 0.0, crashes: 0.0 })
  expect not events.any(event => event is :lost(_) | :repeated(_) | :crashed(_) | :restarted(_))
}

test "a rough run has every kind of fault, and stale offers that arrive" {
  var run =
    start(lane, Settings { collars: 30, loss: 30.0, repeats: 50.0, delay: 20, crashes: 2.0 })
  events = run.finish()
  expect run.cluster.is_complete()
  expect events.any(event => event is :lost(_)) and events.any(event => event is :repeated(_))
  expect events.has(:restarted(:coordinator)) and events.has(:restarted(:collar(1)))

  var stages = [0; 30], stale = 0
  for event in events {
    if event is :adopted(collar, stage, _) { stages[collar - 1] = stage }
    if event is :delivered(:offer(to, stage)) and stage.number < stages[to - 1] { stale += 1 }
  }

  expect stale > 0
}

test "a coordinator that keeps crashing still hears from a large herd" {
  var run = start(lane, Settings { collars: 50, loss: 50.0, crashes: 10.0, ticks: 3000 })
  _ = run.finish()
  expect run.cluster.is_complete()
}

test "a coordinator that crashes whenever its offer is due still moves the herd" {
  var run = start(lane, Settings { crashes: 100.0, downtime: 1, delay: 4, ticks: 100_000 })
  _ = run.finish()
  expect run.cluster.is_complete()
}

test "nothing opens if every message is lost" {
  var run = start(lane, Settings { loss: 100.0, ticks: 200 })
  expect not run.finish().any(event => event is :opened(_) | :adopted(_, _, _))
  expect run.tick == 200 and not run.cluster.is_complete()
}

test "a collar that falls silent stalls the move, and the rest get no more than a stage ahead" {
  var run = start(lane, Settings { silent: [Silence { collar: 2, first_tick: 30 }], ticks: 2000 })
  _ = run.finish()
  stalled_at = run.cluster.herd[1].active().number
  expect not run.cluster.is_complete() and 1 <= stalled_at < 3
  expect run.cluster.herd.all(animal => stalled_at <= animal.active().number <= stalled_at + 1)
}

test "the move goes on when the silence ends" {
  var run =
    start(lane, Settings { silent: [Silence { collar: 2, first_tick: 30, last_tick: 1000 }] })
  _ = run.finish()
  expect run.cluster.is_complete() and run.tick > 1000
}

fn collar_of(message: Message) -> Int {
  match message {
    :offer(collar, _) | :ack(collar, _) => collar
  }
}

test "messages that are in flight when a collar falls silent are lost, in both directions" {
  var in_flight = List<Message>()
  for first_tick in 2..=20 {
    silent = [Silence { collar: 2, first_tick }]
    var run = start(lane, Settings { loss: 0.0, crashes: 0.0, silent, ticks: 200 })
    for _ in 1..first_tick { _ = run.advance() }
    in_flight.extend(run.cluster.network)

    expect not run.finish().any(event => event is :delivered(message) and collar_of(message) == 2)
    expect not run.cluster.network.any(message => collar_of(message) == 2)
  }

  expect in_flight.any(message => message is :offer(2, _))
  expect in_flight.any(message => message is :ack(2, _))
}

test "messages that are sent during a silence are lost, and don't arrive after it" {
  silent = [Silence { collar: 1, last_tick: 40 }]
  var run = start(lane, Settings { collars: 1, loss: 0.0, crashes: 0.0, silent })
  for _ in 1..=40 {
    _ = run.advance()
    expect run.cluster.network == []
  }

  _ = run.advance()
  expect run.cluster.network.size > 0
}

fn receiver_of(message: Message) -> Node {
  if message is :offer(collar, _) { :collar(collar) } else { :coordinator }
}

test "the events tell what really happened, and an animal takes one step in a tick" (seed: u16) {
  var run = start(lane, Settings { collars: 3, seed, repeats: 30.0, crashes: 5.0, ticks: 300 })
  var down = Set<Node>(), stages = [0; 3], opened = 0, in_flight = List<Message>()
  while not run.is_over() {
    before = run.cluster.herd.map(animal => animal.position)
    for event in run.advance() {
      match event {
        :opened(stage) => opened = stage
        :adopted(collar, stage, position) => {
          expect position == run.cluster.herd[collar - 1].position
          stages[collar - 1] = stage
        }
        :crashed(node) => expect down.add(node)
        :restarted(node) => expect down.swap_remove(node)
        :sent(message) | :repeated(message) => in_flight.push(message)
        :lost(message) | :delivered(message) => {
          expect event is :lost(_) or not down.has(receiver_of(message))
          _ = in_flight.remove(in_flight.find(message) else panic("it was sent"))
        }
      }
    }

    expect opened == run.cluster.station.saved_stage and in_flight.size == run.cluster.network.size
    expect down.has(:coordinator) == (run.cluster.station.memory is none)
    for index, animal in run.cluster.herd {
      expect down.has(:collar(index + 1)) == (animal.memory is none)
      expect stages[index] == animal.active().number
      (from, to) = (before[index], animal.position)
      expect (from.row - to.row).abs() + (from.column - to.column).abs() <= 1
    }
  }
}

test "a crash comes before a save in some runs, and after it in others" {
  var was_saved = Set<Bool>()
  for seed in 0..100 {
    var run = start(lane, Settings { collars: 1, seed, crashes: 30.0, downtime: 1, ticks: 50 })
    while not run.is_over() and run.cluster.station.saved_stage == 0 {
      events = run.advance()
      if events.has(:delivered(:ack(1, 0))) and events.has(:crashed(:coordinator)) {
        was_saved.add(events.has(:opened(1)))
      }
    }
  }

  expect was_saved.size == 2
}

test "the coordinator repeats its offer at the pace of the delay" {
  var run = start(lane, Settings { collars: 1, loss: 100.0, crashes: 0.0, delay: 7 })
  var offered_at = List<Int>()
  for tick in 1..=25 {
    if run.advance().any(event => event is :sent(_)) { offered_at.push(tick) }
  }

  expect offered_at == [1, 8, 15, 22]
}

test "an offer that falls due during a crash goes out on restart, and none is early" (seed: u16) {
  var run = start(lane, Settings { collars: 1, seed, loss: 100.0, crashes: 10.0, delay: 7 })
  var ticks_since_offer = 7
  for _ in 0..200 {
    has_offered = run.advance().any(event => event is :sent(_))
    expect has_offered == (ticks_since_offer >= 7 and run.cluster.is_up(:coordinator))
    ticks_since_offer = if has_offered { 1 } else { ticks_since_offer + 1 }
  }
}

test "a crashed node stays down for the downtime, on average" {
  downtime = each(2, 30)
  var run = start(lane, Settings { collars: 50, loss: 100.0, crashes: 10.0, downtime })
  var ticks_down = 0, restarts = 0
  for _ in 0..1000 {
    restarts += run.advance().count(event => event is :restarted(:collar(_)))
    ticks_down += run.cluster.herd.count(animal => animal.memory is none)
  }

  expect 0.9 <= F64(ticks_down) / F64(restarts * downtime) <= 1.1
}

type Level = u8 where it <= 3

test "on any map and network, water is shared at every tick and the herd arrives" (
  seed: u16,
  loss: Level,
  repeats: Level,
  delay: Level,
  crashes: Level,
) {
  map = model.random_map(seed)
  if not model.can_move(map) { return }
  var run = start(
    map,
    Settings {
      collars: 3,
      seed,
      loss: F64(loss) * 15.0,
      repeats: F64(repeats) * 33.0,
      delay: 1 + delay,
      crashes: F64(crashes),
    },
    each(0, 1, 3),
  )

  // A range only changes with the stage, so long as the animal stays inside it.
  var stages = [-1; 3], ranges = List.filled(3, List<model.Spot>())
  while not run.is_over() {
    _ = run.advance()
    for index, animal in run.cluster.herd {
      spot = spot_of(animal.position)
      expect animal.active().number >= stages[index]
      if animal.active().number > stages[index] {
        stages[index] = animal.active().number
        ranges[index] = model.range(map, spots_in(animal.active().boundary.value), spot)
      }

      expect ranges[index].has(spot)
    }

    expect ranges.all(a => ranges.all(b => model.share_water(map, a, b)))
  }

  expect run.cluster.is_complete() and ranges.all(range => range == model.new_paddock(map))
}

test "with a limit, each animal is near water at every tick, and the herd arrives" (
  seed: u16,
  loss: Level,
  crashes: Level,
) {
  map = model.random_trek(seed)
  if not model.can_move(map) { return }
  limit = model.smallest_limit(map)
  settings = Settings { collars: 3, seed, loss: F64(loss) * 15.0, crashes: F64(crashes) }
  var run = Simulation.new(planner.make_plan(ranch.parse(map), limit, each(0, 1, 3)), settings)
  var walks_by_stage = Map<Int, Map<model.Spot, Int>>()
  while not run.is_over() {
    for animal in run.cluster.herd {
      walks = walks_by_stage.get_or_insert_by(animal.active().number, () => {
        model.walks(map, spots_in(animal.active().boundary.value))
      })

      expect walks[spot_of(animal.position)] <= limit
    }

    _ = run.advance()
  }

  expect run.cluster.is_complete()
}

// At 100%, with a downtime of 1, the crashes keep a strict rhythm that a timer could fall in with.
test "the herd arrives however often nodes crash, and whatever the pace of the offers" (
  seed: u16,
  crashes: Level,
  downtime: Level,
  delay: Level,
) {
  var run = start("Aa..bB", Settings {
    collars: 2,
    seed,
    crashes: 25.0 * F64(1 + crashes),
    downtime: 1 + downtime,
    delay: 1 + delay,
    ticks: 100_000,
  })

  _ = run.finish()
  expect run.cluster.is_complete()
}
