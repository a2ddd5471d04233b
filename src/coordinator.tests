import ./planner
import ./ranch

// The plan has the stages 0, 1 and 2, and the herd has two collars.
fn started_at(stage: Int) -> Coordinator {
  Coordinator.start(Frozen.of(planner.make_plan(ranch.parse("A.B"))), 2, stage, Set())
}

fn sent(actions: Actions) -> List<Text> {
  actions.send.map(message => match message {
    :offer(collar, stage) => "stage {stage.number} to {collar}"
    :ack(_, _) => "an ack"
  })
}

test "the next stage is saved and sent when the last collar acknowledges" {
  var coordinator = started_at(0)
  expect coordinator.handle(:ack(2, 0)) == Actions { save: :acknowledged(2) }
  actions = coordinator.handle(:ack(1, 0))
  expect actions.save == :opened(1) and sent(actions) == ["stage 1 to 1", "stage 1 to 2"]
}

test "a repeated or stale acknowledgment doesn't stand in for a missing one" {
  var coordinator = started_at(1)
  _ = coordinator.handle(:ack(1, 1))
  expect coordinator.handle(each(Input.ack(1, 1), Input.ack(2, 0), Input.ack(3, 1))) == Actions {}
  expect coordinator.stage == 1 and coordinator.waiting_for.keys() == [2]
}

test "the timer asks again, but only those that haven't answered" {
  var coordinator = started_at(1)
  expect sent(coordinator.handle(:timer)) == ["stage 1 to 1", "stage 1 to 2"]
  _ = coordinator.handle(:ack(1, 1))
  for _ in 0..100 { expect sent(coordinator.handle(:timer)) == ["stage 1 to 2"] }
}

test "the move is complete when every collar has acknowledged the last stage" {
  var coordinator = started_at(2)
  _ = coordinator.handle(:ack(1, 2))
  expect not coordinator.is_complete()
  expect coordinator.handle(:ack(2, 2)) == Actions { save: :acknowledged(2) }
  expect coordinator.is_complete() and coordinator.handle(:timer) == Actions {}
}
