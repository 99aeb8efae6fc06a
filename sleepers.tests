import ./plan { Branch, Uplink }

const solo: NodeId = 1

// One show that gets a byte each microsecond, and has just spent its burst of 10.
fn drained() -> Sleepers {
  show = Branch { name: "solo", guarantee: 1_000_000, ceiling: 1_000_000, burst: 10 }
  var sleepers = Sleepers.new(Plan.new(Uplink { rate: 1_000_000, burst: 10, children: [show] }))
  _ = sleepers.ask(none, solo, 10, 0)
  sleepers
}

fn asleep(take step: Step) -> Sleep {
  :sleep(sleep) = step else panic("it was granted")
  sleep
}

test "a grant that its sender never came for is refunded, and only once" {
  var sleepers = drained()
  keeper = asleep(sleepers.ask(none, solo, 4, 0))
  leaver = asleep(sleepers.ask(none, solo, 4, 0))
  expect keeper.alarm == 4 and leaver.alarm is none
  expect sleepers.resume(keeper.ticket, 8) is :send(_)
  for _ in 0..2 { sleepers.leave(leaver.ticket, 8) }
  expect sleepers.berths.all(berth => berth.serial is none and berth.granted is none)
  expect sleepers.keeper is none
  expect sleepers.ask(none, solo, 4, 8) is :send(_)
  expect asleep(sleepers.ask(none, solo, 1, 8)).alarm == 9
}

test "a sender that wakes early, or with an old reading of the clock, sleeps again" {
  var sleepers = drained()
  first = asleep(sleepers.ask(none, solo, 10, 5))
  expect asleep(sleepers.resume(first.ticket, each(0, 5, 9))) == first
  expect sleepers.resume(first.ticket, 10) is :send(_)
}

test "a grant rings its own sender's bell, and one more if the timer changes hands" {
  var sleepers = drained()
  line = List.filled_by(5, _ => asleep(sleepers.ask(none, solo, 4, 0)))
  expect sleepers.take_chores().bells.is_empty()

  // The first in line kept the timer. It passes that far down the line, where it then stays.
  expect sleepers.resume(line[0].ticket, 4) is :send(_)
  expect sleepers.take_chores().bells == [line[4].bell]
  expect asleep(sleepers.resume(line[4].ticket, 8)).alarm == 12
  expect sleepers.take_chores().bells == [line[1].bell]
  expect sleepers.resume(line[1].ticket, 8) is :send(_)
  expect sleepers.take_chores().bells.is_empty()
}

test "a thread keeps its bell, and one that's in use isn't given to another sender" {
  var sleepers = drained()
  first = asleep(sleepers.ask(7, solo, 4, 0))
  second = asleep(sleepers.ask(7, solo, 4, 0))
  expect second.bell != first.bell
  expect sleepers.resume(first.ticket, 4) is :send(_)
  third = asleep(sleepers.ask(7, solo, 4, 4))
  expect third.bell == first.bell

  // The first sender's ticket is no good for the berth that it has left.
  sleepers.leave(first.ticket, 4)
  expect sleepers.resume(third.ticket, 12) is :send(_)
}

test "a sender that leaves before it hears that it was turned away leaves nothing behind" {
  var sleepers = drained()
  leaver = asleep(sleepers.ask(none, solo, 10, 0))
  stayer = asleep(sleepers.ask(none, solo, 4, 0))
  show = Branch { name: "solo", guarantee: 1_000_000, ceiling: 1_000_000, burst: 5 }
  revision = Revision.new(sleepers.plan(), Uplink { rate: 1_000_000, burst: 10, children: [show] })
  for _ in 0..2 { sleepers.change(revision, 1) }
  expect sleepers.take_chores().bells == [leaver.bell, stayer.bell]
  sleepers.leave(leaver.ticket, 1)
  expect asleep(sleepers.resume(stayer.ticket, 1)).alarm == 4
  expect sleepers.resume(stayer.ticket, 4) is :send(_)
  expect sleepers.berths.all(berth => berth.serial is none and berth.refusal is none)
}
