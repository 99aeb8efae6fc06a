// Describes senders, runs them through the public calls, and measures what they sent. Times are in
// microseconds.

import bandwidth { Branch, Limiter, Uplink }
import clock { Timer }
import random
import sim
import tasks

const second = 1_000_000

// A test's waits are whole milliseconds, so with this tick they're exact to the microsecond.
const slow_tick = 1ms

// It counts each `tick` of the test's own time as a microsecond.
type ScaledClock { start: MonotonicTime, tick: Duration }

ScaledClock is Clock {
  fn monotonic_micros(self) -> Int { (Clock.monotonic() - @start).micros() / @tick.micros() }

  forward now, monotonic
}

// Each wait is late by anything up to `delay`.
type LateTimer { delay: Int }

LateTimer is Timer {
  fn sleep(self, time: Duration) -> Timer.sleep {
    var rng = random.new(Clock.monotonic_micros())
    Timer.sleep((time.micros() + rng.below(@delay + 1)) * slow_tick)
  }

  fn block_core(self, time: Duration) { Timer.block_core(time) }
}

// It asks for `bytes` from `start` until `stop`, refunds `unused` of each grant at once, and asks
// again after `gap`. One that doesn't wait takes what's there, and needs a gap.
pub data Sender {
  path: Text,
  bytes: Size,
  gap: Int,
  start: Int = 0,
  stop: Int = Int.max_value(),
  unused: Size = 0,
  waits: Bool = true,
  // If it has one, it asks for this much after every `gap`, in requests of at most `bytes`, even if
  // earlier ones are still waiting. No thread could, so this is only for `serve` in rig.tests.
  clump: Int? = none,
}

// `bytes` leaves out what was refunded.
pub data Sent { path: Text, bytes: Int, asked: Int, granted: Int }

// A plan that a thread of its own gives the limiter at some time.
pub data Change { at: Int, uplink: Uplink }

// `sent` is in order of time.
pub data Traffic { sent: List<Sent>, loans: Int }

fn ask(show: bandwidth.Show, sender: Sender) -> bandwidth.Grant {
  if sender.waits { show.acquire(sender.bytes) } else { show.take_available(sender.bytes) }
}

fn send(sender: Sender, tick: Duration) -> List<Sent> {
  require sender.clump is none

  show = bandwidth.find_show(sender.path)
  var sent = List<Sent>()
  _ = tasks.sleep(sender.start * tick)
  while Clock.monotonic_micros() < sender.stop {
    asked = Clock.monotonic_micros()
    grant = ask(show, sender) catch tasks.CancelReason(_) { return sent }
    (granted, unused) = (Clock.monotonic_micros(), min(sender.unused, grant.bytes))
    sent.push(Sent { path: sender.path, bytes: grant.bytes - unused, asked, granted })
    grant.refund(unused)
    if sender.gap > 0 { _ = tasks.sleep(sender.gap * tick) }
  }

  sent
}

fn make_changes(changes: [Change]) {
  for change in changes {
    _ = tasks.sleep((change.at - Clock.monotonic_micros()) * slow_tick)
    bandwidth.change_plan(change.uplink)
  }
}

// The first this many threads go through no gate.
pub const ungated = 32

// Has some threads come and go, and keep their seats.
pub fn take_seats(count: Int, path: Str) {
  for _ in 0..count {
    _ = tasks.isolated(() => bandwidth.find_show(path).largest_grant)
  }
}

// Runs each sender as a thread of its own, so that they have seats, go through gates and get loans.
// Whoever is still waiting at `end` gives up. Every run checks every branch's ceiling.
pub fn run(
  uplink: Uplink,
  senders: [Sender],
  timer_delay: Int,
  end: Int,
  changes: [Change] = [],
) -> Traffic {
  sim.set_max_delay(0ms)
  with Clock = ScaledClock { start: Clock.monotonic(), tick: slow_tick },
      Timer = LateTimer { delay: timer_delay },
      Limiter = bandwidth.new(uplink) {
    // All but two of the senders then have a gate.
    take_seats(ungated - 2, senders[0].path)
    (by_sender, _) = tasks.limit_waits(
      end * slow_tick,
      () => tasks.all(
        () => tasks.map(senders, sender => tasks.isolated(() => send(sender, slow_tick))),
        () => tasks.isolated(() => make_changes(changes)),
      ),
    )

    sent = in_order(by_sender)
    check_ceilings(uplink, sent, changes)
    Traffic { sent, loans: Limiter.accept.calls.size }
  }
}

// Like `run`, but the senders are tasks of one thread, whose timer counts whole milliseconds.
pub fn run_as_tasks(uplink: Uplink, senders: [Sender], end: Int) -> List<Sent> {
  sim.set_max_delay(0ms)
  with Clock = ScaledClock { start: Clock.monotonic(), tick: 1us },
      Limiter = bandwidth.new(uplink) {
    sent = in_order(tasks.limit_waits(end * 1us, () => tasks.map(senders, each => send(each, 1us))))
    check_ceilings(uplink, sent)
    sent
  }
}

fn in_order(by_sender: [List<Sent>]) -> List<Sent> {
  by_sender.flat_map(each => each).sorted_by(each => each.granted)
}

pub fn largest_grant(uplink: Uplink, path: Str) -> Size {
  with Limiter = bandwidth.new(uplink) { bandwidth.find_show(path).largest_grant }
}

// Over any stretch of time, a branch sends at most the burst that it had at the start, plus each
// ceiling times the time that it was in force. One that's not in a plan has neither.
pub fn check_ceilings(uplink: Uplink, sent: [Sent], changes: [Change] = []) {
  plans = [Change { at: 0, uplink }] + changes
  by_path = plans.map(plan => ceilings_of(plan.uplink))
  for path, grants in grants_by_branch(sent) {
    limits = by_path.map(each => each.get(path) else (0, 0))
    var at = 0, time = 0, allowed = limits[0].1 * second
    for (granted, bytes) in grants {
      // A grant in the microsecond of a change may have come before it.
      while plans.get(at + 1) is some(next) and next.at < granted {
        allowed = min(allowed + limits[at].0 * (next.at - time), limits[at].1 * second)
        (at, time) = (at + 1, next.at)
      }

      allowed = min(allowed + limits[at].0 * (granted - time), limits[at].1 * second)
      (allowed, time) = (allowed - bytes * second, granted)
      expect allowed >= 0
    }
  }
}

// The time and bytes of each grant that counts against each branch. The uplink's path is empty.
fn grants_by_branch(sent: [Sent]) -> Map<Text, List<(Int, Int)>> {
  var found = Map<Text, List<(Int, Int)>>()
  for each in sent {
    var path: Str = each.path
    loop {
      found.get_or_insert(path, []).push((each.granted, each.bytes))
      if path.is_empty() { break }
      path = path[..path.find_last('/') else 0]
    }
  }

  found
}

// Each branch's ceiling and burst.
fn ceilings_of(uplink: Uplink) -> Map<Text, (Int, Int)> {
  var found = Map<Text, (Int, Int)>()
  found[""] = (uplink.rate, uplink.burst)
  add_ceilings(uplink.children, "", edit found)
  found
}

fn add_ceilings(family: [Branch], folder: Str, edit found: Map<Text, (Int, Int)>) {
  for branch in family {
    found["{folder}{branch.name}"] = (branch.ceiling, branch.burst)
    add_ceilings(branch.children, "{folder}{branch.name}/", edit found)
  }
}

pub fn under(branch: Str, sent: [Sent]) -> List<Sent> {
  folder = "{branch}/"
  sent.filter(each => each.path == branch or each.path.starts_with(folder))
}

// The most by which any stretch between `start` and `end` has fallen short of a rate, in bytes.
pub fn most_behind(sent: [Sent], rate: Int, start: Int, end: Int) -> Int {
  var behind = 0, most = 0, time = start
  for each in sent.filter(each => start <= each.granted < end) {
    behind += rate * (each.granted - time)
    (most, time) = (max(most, behind), each.granted)
    behind = max(behind - each.bytes * second, 0)
  }

  max(most, behind + rate * (end - time)).ceil_div(second)
}
