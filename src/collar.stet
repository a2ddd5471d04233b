// The rules that a collar follows. They do no input or output, and return what the device must do.
import ./grid { Cell }
import ./messages { Stage }

// This is the collar's memory, which a crash wipes. Only the active stage is saved.
pub type Collar {
  pub readonly active: Stage,
  pub readonly pending: Stage? = none,  // The collar cues its animal toward this boundary.
}
  claim if @pending is some(next) { next.number > @active.number }
  claim every method { @active.number >= old @active.number }

pub type Input = offer(Stage) | position(Cell)

// The save has to finish before the acknowledgment is sent.
pub data Actions { save: Stage? = none, ack: Int? = none }

pub fn Collar.start(take saved: Stage) -> Collar { Collar { active: saved } }

pub fn Collar.handle(edit self, input: Input) -> Actions {
  match input {
    :offer(stage) => @consider(stage)
    :position(cell) => @adopt_if_inside(cell)
  }
}

fn Collar.consider(edit self, offer: Stage) -> Actions {
  // The coordinator asks again if it missed the acknowledgment, or crashed before saving it.
  if offer.number == @active.number { return Actions { ack: offer.number } }

  newest = @pending?.number else @active.number
  if offer.number > newest { @pending = offer }
  Actions {}
}

// Switching while the animal is outside the new boundary would fence it out, away from the water.
fn Collar.adopt_if_inside(edit self, position: Cell) -> Actions {
  // It never waits longer than it has to.
  claim if old @pending is some(next) and next.boundary.value.has(position) {
    identical(@active, next) and result.ack == next.number
  }

  next = @pending else return Actions {}
  if not next.boundary.value.has(position) { return Actions {} }
  @active = next
  @pending = none
  Actions { save: @active, ack: @active.number }
}
