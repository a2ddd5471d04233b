// What the coordinator and the collars say to each other.
import ./plan { Boundary }

pub data Stage { number: Int, boundary: Boundary }

// Either message may be lost, or arrive late, out of order or more than once.
pub type Message =
  | offer(collar: Int, stage: Stage)  // To a collar: adopt this stage when you can.
  | ack(collar: Int, number: Int)     // From a collar: I've saved this stage, and it's active.
