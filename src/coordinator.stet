// The rules that the coordinator follows. They do no input or output, and return what the base
// station must do.
import ./messages { Message, Stage }
import ./plan { Plan }

// This is the coordinator's memory. The plan and the herd's size are saved before the move begins,
// and its progress as it's made.
pub type Coordinator {
  pub readonly plan: Frozen<Plan>,
  pub readonly herd_size: Size,  // Collars are numbered from 1.
  pub readonly stage: Int,
  pub readonly waiting_for: Set<Int>,
}
  claim 0 <= @stage < @plan.boundaries.size
  claim every collar in @waiting_for { 1 <= collar <= @herd_size }

pub type Input = ack(collar: Int, number: Int) | timer

// Acknowledgments are saved too. Otherwise a coordinator that crashed more often than it could hear
// from the whole herd would never move on.
pub type Record =
  | acknowledged(collar: Int)
  | opened(stage: Int)  // This discards the acknowledgments of the stage before.

// The save has to finish before the messages are sent.
pub data Actions { save: Record? = none, send: List<Message> = [] }

// A move starts at stage 0, so nothing opens until every collar has answered once.
pub fn Coordinator.start(
  take plan: Frozen<Plan>,
  herd_size: Size,
  saved_stage: Int,
  saved_acks: Set<Int>,
) -> Coordinator {
  require 0 <= saved_stage < plan.boundaries.size

  waiting_for = whole_herd(herd_size).difference(saved_acks)
  Coordinator { plan, herd_size, stage: saved_stage, waiting_for }
}

fn whole_herd(size: Size) -> Set<Int> {
  claim every collar: Int { result.has(collar) == (1 <= collar <= size) }

  var collars = Set<Int>()
  for index in 0..size { collars.add(index + 1) }

  collars
}

pub fn Coordinator.is_complete(self) -> Bool {
  @stage == @plan.last_stage() and @waiting_for.is_empty()
}

pub fn Coordinator.handle(edit self, input: Input) -> Actions {
  match input {
    :ack(collar, number) => @count_ack(collar, number)
    :timer => Actions { send: @offers() }
  }
}

// There's no timeout here. A silent collar's animal may still depend on the last stage's water.
fn Coordinator.count_ack(edit self, collar: Int, number: Int) -> Actions {
  // The move goes on exactly when the last collar acknowledges the current stage.
  spec before = old self
  spec is_last_ack = number == before.stage
    and before.waiting_for.has(collar)
    and every other in before.waiting_for { other == collar }
  spec moves_on = is_last_ack and before.stage < before.plan.last_stage()
  claim @stage == before.stage + if moves_on { 1 } else { 0 }

  if number != @stage or not @waiting_for.has(collar) { return Actions {} }
  @waiting_for.swap_remove(collar)
  if not @waiting_for.is_empty() or @stage == @plan.last_stage() {
    return Actions { save: :acknowledged(collar) }
  }

  @stage += 1
  @waiting_for = whole_herd(@herd_size)
  Actions { save: :opened(@stage), send: @offers() }
}

fn Coordinator.offers(self) -> List<Message> {
  stage = Stage { number: @stage, boundary: @plan.boundaries[@stage] }
  @waiting_for.map(collar => Message.offer(collar, stage))
}
