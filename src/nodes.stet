// The simulated hardware that the rules run on. Each node has memory, which a crash wipes, and
// storage, which it keeps. A save is all or nothing.
import ./collar { Collar }
import ./coordinator { Coordinator }
import ./grid { Cell, is_beside }
import ./messages { Message, Stage }
import ./plan { Plan }

// How far a node gets with one input.
pub type Fate = survives | crashes_before_save | crashes_before_send

// An animal, and the collar that it wears.
pub type Animal {
  pub readonly position: Cell,
  pub readonly saved: Stage,
  pub readonly memory: Collar?,  // This is none while the collar is down.
}
  claim @saved.boundary.value.has(@position)
  claim if @memory is some(running) { identical(running.active, @saved) }
  claim every method { @saved.number >= old @saved.number }

pub fn Animal.new(position: Cell, take stage: Stage) -> Animal {
  require stage.boundary.value.has(position)

  Animal { position, saved: stage, memory: Collar.start(stage) }
}

// The stage whose boundary holds the animal. The fence stays up while the collar is down.
pub fn Animal.active(self) -> read Stage {
  if @memory is some(running) { running.active } else { @saved }
}

// The collar turns the animal back if it tries to leave the boundary.
pub fn Animal.step_to(edit self, cell: Cell) {
  spec is_allowed = is_beside(old @position, cell) and (old @saved).boundary.value.has(cell)
  claim @position == if is_allowed { cell } else { old @position }

  if @position.neighbors().has(cell) and @active().boundary.value.has(cell) { @position = cell }
}

// This and `locate` return the number of the stage that the collar acknowledges, if it does.
pub fn Animal.receive(edit self, offer: Stage, fate: Fate) -> Int? { @run(:offer(offer), fate) }

pub fn Animal.locate(edit self, fate: Fate) -> Int? { @run(:position(@position), fate) }

fn Animal.run(edit self, input: collar.Input, fate: Fate) -> Int? {
  proved require if input is :position(cell) { cell == @position }

  var running = try @memory.take()
  actions = running.handle(input)
  if fate is :crashes_before_save { return none }
  if actions.save is some(stage) { @saved = stage }
  if fate is :crashes_before_send { return none }
  @memory = running
  actions.ack
}

pub fn Animal.crash(edit self) { @memory = none }

pub fn Animal.restart(edit self) { @memory = Collar.start(@saved) }

// The base station, which runs the coordinator.
pub type Station {
  pub readonly plan: Frozen<Plan>,
  pub readonly herd_size: Size,
  pub readonly saved_stage: Int = 0,
  pub readonly saved_acks: Set<Int> = Set(),
  pub readonly memory: Coordinator?,  // This is none while the station is down.
}
  claim 0 <= @saved_stage < @plan.boundaries.size
  claim if @memory is some(running) {
    running.stage == @saved_stage
      and running.herd_size == @herd_size
      and identical(running.plan, @plan)
      and every collar in 1..=@herd_size {
        running.waiting_for.has(collar) != @saved_acks.has(collar)
      }
  }

pub fn Station.new(take plan: Frozen<Plan>, herd_size: Size) -> Station {
  Station { plan, herd_size, memory: Coordinator.start(plan, herd_size, 0, Set()) }
}

// The collars whose acknowledgment of the current stage hasn't been saved, in order.
pub fn Station.awaited_collars(self) -> List<Int> {
  List.filled_by(@herd_size, index => index + 1).filter(collar => not @saved_acks.has(collar))
}

// Returns the messages that the coordinator sends.
pub fn Station.run(edit self, input: coordinator.Input, fate: Fate) -> List<Message> {
  var running = @memory.take() else return []
  actions = running.handle(input)
  if fate is :crashes_before_save { return [] }
  match actions.save {
    some(:acknowledged(collar)) => @saved_acks.add(collar)
    some(:opened(stage)) => {
      @saved_stage = stage
      @saved_acks.clear()
    }
    none => {}
  }

  if fate is :crashes_before_send { return [] }
  @memory = running
  actions.send
}

pub fn Station.crash(edit self) { @memory = none }

pub fn Station.restart(edit self) {
  @memory = Coordinator.start(@plan, @herd_size, @saved_stage, @saved_acks)
}
