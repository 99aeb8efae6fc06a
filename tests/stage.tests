// Runs the senders of traffic.tests against the scheduler itself, with no threads or loans. That's
// quicker, and no time passes during a call, however many there are at once.

import random { Rng }
import tasks { Notify }
import ../ledger { Charge }
import ../plan { NodeId, Plan, Uplink }
import ../revision { Revision }
import ../sleepers { Sleep, Sleepers, Step }
import ./traffic { Change, Sender, Sent, check_ceilings }

data Asleep { sender: Size, asked: Int, sleep: Sleep }

type Stage {
  rng: Rng,
  scheduler: Sleepers,
  senders: [Sender],
  timer_delay: Int,
  // When each sender that's awake will next ask.
  asks: Heap<(Int, Size)> = Heap(),
  asleep: Map<Notify, Asleep> = Map(),
  timer: (Int, Notify)? = none,
  sent: List<Sent> = [],
  now: Int = 0,
}

fn Stage.ask_at(edit self, time: Int, at: Size) {
  if time < @senders[at].stop { @asks.push((time, at), (a, b) => a < b) }
}

fn Stage.ask(edit self, at: Size) {
  Sender { path, bytes, waits, .. } = @senders[at]
  show: NodeId = @scheduler.plan().find_show(path) else panic("no such show")
  if waits {
    @follow(at, @now, @scheduler.ask(none, show, bytes, @now))
  } else {
    @send(at, @now, @scheduler.take_available(show, bytes, @now))
  }
}

fn Stage.send(edit self, at: Size, asked: Int, take granted: Charge?) {
  sender = @senders[at]
  @ask_at(@now + sender.gap, at)
  charge = take granted else return
  unused = min(sender.unused, charge.bytes)
  @sent.push(Sent { path: sender.path, bytes: charge.bytes - unused, asked, granted: @now })
  if unused > 0 { @scheduler.refund(charge, unused, @now) }
}

fn Stage.follow(edit self, sender: Size, asked: Int, take step: Step) {
  match take step {
    :send(charge) => @send(sender, asked, charge)
    :sleep(sleep) => {
      @asleep[sleep.bell] = Asleep { sender, asked, sleep }
      if sleep.alarm is some(alarm) { @timer = (alarm + @rng.below(@timer_delay + 1), sleep.bell) }
    }
    :give_up(_) => panic("a request was refused")
  }
}

fn Stage.wake(edit self, bell: Notify) {
  Asleep { sender, asked, sleep } = @asleep.swap_remove(bell) else return
  if sleep.alarm is not none and @timer?.1 == bell { @timer = none }
  @follow(sender, asked, @scheduler.resume(sleep.ticket, @now))
}

fn Stage.ring_bells(edit self) {
  loop {
    bells = @scheduler.take_chores().bells
    if bells.is_empty() { break }
    for bell in bells { @wake(bell) }
  }

  expect (@timer is none) == @asleep.is_empty()
}

// Every run checks every branch's ceiling.
pub fn play(
  uplink: Uplink,
  senders: [Sender],
  timer_delay: Int,
  end: Int,
  changes: [Change] = [],
) -> List<Sent> {
  require senders.all(each => each.clump is none)

  scheduler = Sleepers.new(Plan.new(uplink))
  var stage = Stage { rng: random.new(end), scheduler, senders, timer_delay }, changed = 0
  for at, sender in senders { stage.ask_at(sender.start, at) }
  loop {
    next_call = min(stage.asks.peek()?.0 else end, stage.timer?.0 else end)
    stage.now = min(next_call, changes.get(changed)?.at else end)
    if stage.now >= end { break }
    if stage.now < next_call {
      stage.scheduler.change(
        Revision.new(stage.scheduler.plan(), changes[changed].uplink),
        stage.now,
      )
      changed += 1
    } else if stage.asks.peek()?.0 == stage.now {
      stage.ask(stage.asks.pop((a, b) => a < b)?.1 else panic("it was just there"))
    } else {
      stage.wake(stage.timer?.1 else panic("nothing else is due"))
    }

    stage.ring_bells()
  }

  check_ceilings(uplink, stage.sent, changes)
  stage.sent
}
