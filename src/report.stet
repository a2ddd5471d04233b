// Tells the rancher what happened in a run.
import ./cluster { Cluster, Node }
import ./distance { is_watered }
import ./grid { Cell }
import ./guarantees { can_drink_at }
import ./messages { Message }
import ./plan { common_water }
import ./simulation { Event }

// Only a trace shows the other events.
pub fn is_milestone(event: Event) -> Bool { event is :opened(_) | :adopted(_, _, _) }

pub fn describe(event: Event) -> Text {
  match event {
    :opened(stage) => "the coordinator opens stage {stage}"
    :adopted(collar, stage, position) => "collar {collar} adopts stage {stage} at {position}"
    :crashed(node) => "{node_name(node)} crashes"
    :restarted(node) => "{node_name(node)} restarts"
    :sent(message) => "sent {message_name(message)}"
    :repeated(message) => "repeated {message_name(message)}"
    :lost(message) => "lost {message_name(message)}"
    :delivered(message) => "delivered {message_name(message)}"
  }
}

fn node_name(node: Node) -> Text {
  match node {
    :coordinator => "the coordinator"
    :collar(number) => "collar {number}"
  }
}

fn message_name(message: Message) -> Text {
  match message {
    :offer(collar, stage) => "offer of stage {stage.number} to collar {collar}"
    :ack(collar, number) => "ack of stage {number} from collar {collar}"
  }
}

pub type Tally { sent: Int = 0, repeated: Int = 0, lost: Int = 0, crashes: Int = 0 }

pub fn Tally.new() -> Tally { Tally {} }

pub fn Tally.count(edit self, event: Event) {
  match event {
    :sent(_) => @sent += 1
    :repeated(_) => @repeated += 1
    :lost(_) => @lost += 1
    :crashed(_) => @crashes += 1
    :opened(_) | :adopted(_, _, _) | :restarted(_) | :delivered(_) => {}
  }
}

pub Tally is Shown {
  fn text(self) -> Text {
    "Messages: {@sent.with_commas()} sent, {@repeated.with_commas()} repeated, "
      + "{@lost.with_commas()} lost. Crashes: {@crashes.with_commas()}."
  }
}

// Says where the move stands, and if it's unfinished, what's holding it up.
pub fn outcome(cluster: Cluster, ticks: Int) -> Text {
  // It calls the move complete only if every collar is on the new paddock.
  spec land = cluster.station.plan.land
  claim result.starts_with("The move is complete") == cluster.is_complete()
  claim if result.starts_with("The move is complete") {
    every animal in cluster.herd { animal.active().boundary.value == land.new_paddock }
  }

  // Otherwise it names water that the whole herd can reach.
  claim cluster.is_complete() or any water: Cell {
    result.ends_with("Every animal can walk to the water at {water}.{walk_line(cluster)}")
      and every animal in cluster.herd { can_drink_at(land, animal, water) }
  }

  time = ticks.with_noun("tick", "ticks")
  if cluster.is_complete() {
    return "The move is complete after {time}. Every collar is on the new paddock."
  }

  move = cluster.station.plan
  current = cluster.station.saved_stage
  water = water_for_all(cluster)
  text = "The move is unfinished after {time}, at stage {current} of {move.last_stage()}.\n"
    + "{holdup(cluster)}\n"
    + "Every animal can walk to the water at {water}.{walk_line(cluster)}"

  // This is the first letter that tells it from a complete move's report.
  prove text.bytes["The move is ".size] == 'u'
  text
}

// The herd spans at most two stages, so water that the earliest shares with the latest will do.
fn water_for_all(cluster: Cluster) -> Cell {
  require cluster.herd.size > 0
  claim never panics
  claim every animal in cluster.herd { can_drink_at(cluster.station.plan.land, animal, result) }

  stages = cluster.herd.map(animal => animal.active())
  rear = stages.min_by(stage => stage.number) else panic("there's a herd")
  front = stages.max_by(stage => stage.number) else panic("there's a herd")
  common_water(cluster.station.plan.land, rear.boundary.value, front.boundary.value)
    else panic("any two collars share water")
}

// A move with a limit has one more line.
fn walk_line(cluster: Cluster) -> Text {
  claim (result == "") == (cluster.station.plan.max_walk is none)

  if cluster.station.plan.max_walk is none { return "" }
  "\nThe longest walk to water is {longest_walk(cluster).with_noun("step", "steps")}."
}

// This covers the stages that collars are on, which may not be the one that's being offered.
fn longest_walk(cluster: Cluster) -> Int {
  spec water = cluster.station.plan.land.water
  claim every animal in cluster.herd { is_watered(animal.active().boundary.value, water, result) }
  claim any animal in cluster.herd {
    not is_watered(animal.active().boundary.value, water, result - 1)
  }

  stages = Set.of(cluster.herd.map(animal => animal.active().number))
  stages.map(stage => cluster.station.plan.longest_walk(stage)).max() else panic("there's a herd")
}

// A crash is seldom what has stalled a move, so the collars are named even during one.
fn holdup(cluster: Cluster) -> Text {
  collars = cluster.station.awaited_collars().map(collar => "{collar}")
  noun = if collars.size == 1 { "collar" } else { "collars" }
  names = "{noun} {collars.join(", ")}"
  if cluster.is_up(:coordinator) { return "The coordinator is waiting for {names}." }
  if collars.is_empty() {
    return "The coordinator is down, but has heard from every collar."
  }

  "The coordinator is down, and has yet to hear from {names}."
}
