// Drives a cluster a tick at a time. Every choice comes from one seeded generator, so the same plan
// and settings give the same run.
import cli
import random
import ./cluster { Cluster, Node }
import ./grid { Cell, trails }
import ./messages { Message }
import ./nodes { Fate }
import ./plan { Plan }
import ./silence { Silence }

pub type Percent = F64 where 0.0 <= it <= 100.0, "must be from 0 to 100"
pub type Count = Int where 1 <= it <= 1 << 56  // This is the largest Size.

pub data Settings {
  collars: Count = 5,          // how many animals are in the herd
  seed: Int = 1,               // the same seed repeats a run
  loss: Percent = 20.0,        // percent of messages that are lost
  repeats: Percent = 10.0,     // percent of the rest that are sent twice
  delay: Count = 4,            // most messages take from 1 tick to this many
  crashes: Percent = 1.0,      // percent chance that a node crashes in a tick
  downtime: Count = 10,        // average ticks that a crashed node stays down
  silent: List<Silence> = [],  // silence COLLAR, COLLAR@TICK or COLLAR@FIRST-LAST
  ticks: Count = 10_000,       // stop after this many, even if the move isn't complete
  trace: Bool = false,         // print every message, crash and restart
} where silent.all(each => each.collar <= collars), "--silent names a collar that isn't in the herd"

pub Settings is cli.Cli { silent as "--silent WHO" }

const chance_of_heeding_cue = 0.7

// A few messages take far longer than the rest. Without them, few would arrive after their stage.
const chance_of_straggling = 0.1
const straggler_slowdown = 25

pub type Event =
  | opened(stage: Int)
  | adopted(collar: Int, stage: Int, position: Cell)
  | crashed(Node)
  | restarted(Node)
  | sent(Message)
  | repeated(Message)
  | lost(Message)
  | delivered(Message)

pub type Simulation {
  pub readonly cluster: Cluster,
  pub readonly tick: Int = 0,
  settings: Settings,
  rng: random.Rng,
  reminder_due: Int = 1,  // The tick from which the coordinator should repeat its offer.
  arrivals: List<Int> = [],  // The tick when each message is due, in the network's order.
  crashing: Map<Node, Fate> = Map(),  // These nodes go down during this tick.
  cues: Map<Int, Map<Cell, Cell>> = Map(),  // For each stage, the way into it from the one before.
  events: List<Event> = [],
}
  claim every method { goes_on_from(old @cluster, @cluster) }

// Scatters the herd over the old paddock.
pub fn Simulation.new(take move: Plan, settings: Settings) -> Simulation uses nothing {
  claim identical(result.cluster.station.plan.value, old move)
  claim result.cluster.herd.size == settings.collars

  var rng = random.new(settings.seed)
  paddock = move.land.old_paddock
  positions = List.filled_by(settings.collars, _ => paddock.key_at(rng.below(paddock.size)))
  Simulation { cluster: Cluster.new(Frozen.of(move), positions), settings, rng }
}

pub fn Simulation.is_over(self) -> Bool { @cluster.is_complete() or @tick >= @settings.ticks }

// Runs one tick, and returns what happened in it.
pub fn Simulation.advance(edit self) -> List<Event> uses nothing {
  claim @tick == old @tick + 1

  // No message reaches a silent collar or is heard from one, even if it was already in flight.
  claim before Cluster.deliver(cluster, index, _) {
    cluster.network.get(index) is some(message)
      and not is_silenced(old @settings, message, old @tick + 1)
  }

  @tick += 1
  @crash_or_restart(:coordinator)
  for collar in 1..=@settings.collars { @crash_or_restart(:collar(collar)) }

  // This goes backward because a removal moves the last message into the gap.
  for index in reverse 0..@cluster.network.size {
    if @arrivals[index] <= @tick { @deliver(index) }
  }

  if @tick >= @reminder_due { @remind() }
  for collar in 1..=@settings.collars {
    @graze(collar)
    @locate(collar)
  }

  for node, _ in replace(edit @crashing, Map()) {
    @cluster.crash(node)
    @events.push(:crashed(node))
  }

  replace(edit @events, [])
}

// Cluster's own claim says this of each of its methods, but wouldn't stop a tick from replacing it.
spec fn goes_on_from(before: Cluster, after: Cluster) -> Bool {
  identical(after.station.plan, before.station.plan)
    and after.herd.size == before.herd.size
    and every i in 0..after.herd.size {
      after.herd[i].active().number >= before.herd[i].active().number
    }
}

spec fn is_silenced(settings: Settings, message: Message, tick: Int) -> Bool {
  collar = match message {
    :offer(to, _) => to
    :ack(from, _) => from
  }

  any gap in settings.silent {
    gap.collar == collar and gap.first_tick <= tick <= (gap.last_tick else tick)
  }
}

fn Simulation.one_in(edit self, count: Count) -> Bool { @rng.below(count) == 0 }
fn Simulation.happens(edit self, percent: Percent) -> Bool { @rng.chance(percent / 100.0) }
fn Simulation.fate_of(self, node: Node) -> Fate { @crashing.get(node) else :survives }

// A node that's to crash does so partway through its next input, or else at the end of the tick.
fn Simulation.crash_or_restart(edit self, node: Node) {
  if @cluster.is_up(node) {
    if @happens(@settings.crashes) {
      fate: Fate = if @one_in(2) { :crashes_before_save } else { :crashes_before_send }
      @crashing[node] = fate
    }
  } else if @one_in(@settings.downtime) {
    @cluster.restart(node)
    @events.push(:restarted(node))
  }
}

fn Simulation.deliver(edit self, index: Int) {
  message = @cluster.network[index]
  receiver: Node = match message {
    :offer(collar, _) => :collar(collar)
    :ack(_, _) => :coordinator
  }

  if not @cluster.is_up(receiver) or @is_cut_off(message) { return @lose(index) }

  @events.push(:delivered(message))
  stage = @cluster.station.saved_stage
  @cluster.deliver(index, @fate_of(receiver))
  _ = @arrivals.swap_remove(index)
  if @cluster.station.saved_stage != stage { @events.push(:opened(@cluster.station.saved_stage)) }
  @transmit()
}

// A reminder stays due until it's sent. Otherwise crashes could fall on every one.
fn Simulation.remind(edit self) {
  @cluster.remind(@fate_of(:coordinator))
  if @cluster.is_up(:coordinator) { @reminder_due = @tick + @settings.delay }
  @transmit()
}

fn Simulation.locate(edit self, collar: Int) {
  stage = @cluster.herd[collar - 1].active().number
  @cluster.locate(collar, @fate_of(:collar(collar)))
  animal = @cluster.herd[collar - 1]
  if animal.active().number != stage {
    @events.push(:adopted(collar, animal.active().number, animal.position))
  }

  @transmit()
}

// Decides what becomes of the messages that a node has just put at the end of the network's list.
fn Simulation.transmit(edit self) {
  first = @arrivals.size
  for _ in first..@cluster.network.size { @schedule_arrival() }
  for index in reverse first..@cluster.network.size {
    @events.push(:sent(@cluster.network[index]))
    if @is_cut_off(@cluster.network[index]) or @happens(@settings.loss) {
      @lose(index)
    } else if @happens(@settings.repeats) {
      @events.push(:repeated(@cluster.network[index]))
      @cluster.repeat(index)
      @schedule_arrival()
    }
  }
}

fn Simulation.is_cut_off(self, message: Message) -> Bool {
  match message {
    :offer(collar, _) | :ack(collar, _) => @settings.silent.any(each => each.covers(collar, @tick))
  }
}

fn Simulation.schedule_arrival(edit self) {
  slowdown = if @rng.chance(chance_of_straggling) { straggler_slowdown } else { 1 }
  @arrivals.push(@tick + @rng.between(1, @settings.delay * slowdown))
}

fn Simulation.lose(edit self, index: Int) {
  @events.push(:lost(@cluster.network[index]))
  @cluster.lose(index)
  _ = @arrivals.swap_remove(index)
}

// An animal usually follows its collar's cue toward the pending boundary, and otherwise wanders.
fn Simulation.graze(edit self, collar: Int) {
  animal = @cluster.herd[collar - 1]
  here = animal.position
  cell = if animal.memory?.pending is some(next) and @rng.chance(chance_of_heeding_cue) {
    @cues.get_or_insert_by(next.number, () => {
      trails(animal.active().boundary.value, next.boundary.value)
    })[here]
  } else {
    here.neighbors()[@rng.below(4)]
  }

  @cluster.walk(collar, cell)
}
