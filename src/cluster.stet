// The nodes and the network between them. Each method is one thing that can happen, and the claims
// hold after any of them in any order, so they cover every run, whatever drives it.
import ./grid { Cell, is_beside }
import ./messages { Message, Stage }
import ./nodes { Animal, Fate, Station }
import ./plan { Plan }

pub type Node = coordinator | collar(Int)

pub type Cluster {
  pub readonly station: Station,
  pub readonly herd: List<Animal>,           // Collar 1 is first.
  pub readonly network: List<Message> = [],  // The messages in flight, in no order.
}
  claim @herd.size == @station.herd_size
  claim every i in 0..@herd.size { is_in_step(@station, @herd[i]) }
  claim every message in @network { is_honest(@station, @herd, message) }

  // The coordinator only stops waiting for a collar that has saved the current stage.
  claim every i in 0..@herd.size {
    if @station.saved_acks.has(i + 1) { @herd[i].saved.number == @station.saved_stage }
  }

  // No collar ever goes back to an earlier stage, and the plan never changes.
  claim every method {
    @herd.size == (old @herd).size
      and identical(@station.plan, old @station.plan)
      and every i in 0..@herd.size { @herd[i].active().number >= (old @herd)[i].active().number }
  }

  // An animal only ever moves to a cell beside it, so it can't jump over a fence or a rock.
  claim every method {
    @herd.size == (old @herd).size and every i in 0..@herd.size {
      @herd[i].position == (old @herd)[i].position
        or is_beside((old @herd)[i].position, @herd[i].position)
    }
  }

// The stage is one of the plan's, and the coordinator has reached it.
spec fn is_issued(station: Station, stage: Stage) -> Bool {
  0 <= stage.number <= station.saved_stage
    and identical(stage.boundary, station.plan.boundaries[stage.number])
}

// The collar is on the coordinator's stage or the one before.
spec fn is_in_step(station: Station, animal: Animal) -> Bool {
  is_issued(station, animal.saved)
    and animal.saved.number >= station.saved_stage - 1
    and if animal.memory is some(running) and running.pending is some(next) {
      is_issued(station, next)
    }
}

spec fn is_honest(station: Station, herd: [Animal], message: Message) -> Bool {
  match message {
    :offer(collar, stage) => 1 <= collar <= herd.size and is_issued(station, stage)
    :ack(collar, number) => 1 <= collar <= herd.size and number <= herd[collar - 1].saved.number
  }
}

// Puts an animal at each position, all of which have to be in the old paddock.
pub fn Cluster.new(move: Frozen<Plan>, positions: [Cell]) -> Cluster {
  require positions.all(cell => move.boundaries[0].value.has(cell))
  claim identical(result.station.plan, move) and result.herd.size == positions.size

  first = Stage { number: 0, boundary: move.boundaries[0] }
  herd = positions.map(cell => Animal.new(cell, first))
  Cluster { station: Station.new(move, herd.size), herd }
}

pub fn Cluster.is_complete(self) -> Bool {
  @station.memory is some(running) and running.is_complete()
}

pub fn Cluster.is_up(self, node: Node) -> Bool {
  match node {
    :coordinator => @station.memory is not none
    :collar(number) => @herd[number - 1].memory is not none
  }
}

// Takes a message off the network, and gives it to its node. It's lost if that node is down.
pub fn Cluster.deliver(edit self, index: Int, fate: Fate) {
  require 0 <= index < @network.size

  match @network.swap_remove(index) {
    :offer(collar, stage) => if @herd[collar - 1].receive(stage, fate) is some(number) {
      @network.push(:ack(collar, number))
    }
    :ack(collar, number) => @network.append(@station.run(:ack(collar, number), fate))
  }
}

pub fn Cluster.lose(edit self, index: Int) {
  require 0 <= index < @network.size

  _ = @network.swap_remove(index)
}

// Adds a copy of a message at the end of the network's list.
pub fn Cluster.repeat(edit self, index: Int) {
  require 0 <= index < @network.size

  @network.push(@network[index])
}

// The coordinator's timer goes off.
pub fn Cluster.remind(edit self, fate: Fate) { @network.append(@station.run(:timer, fate)) }

// A collar takes a fix of its animal's position.
pub fn Cluster.locate(edit self, collar: Int, fate: Fate) {
  require 1 <= collar <= @herd.size

  if @herd[collar - 1].locate(fate) is some(number) { @network.push(:ack(collar, number)) }
}

// An animal tries to step to a cell.
pub fn Cluster.walk(edit self, collar: Int, cell: Cell) {
  require 1 <= collar <= @herd.size

  @herd[collar - 1].step_to(cell)
}

pub fn Cluster.crash(edit self, node: Node) {
  match node {
    :coordinator => @station.crash()
    :collar(number) => @herd[number - 1].crash()
  }
}

pub fn Cluster.restart(edit self, node: Node) {
  match node {
    :coordinator => @station.restart()
    :collar(number) => @herd[number - 1].restart()
  }
}
