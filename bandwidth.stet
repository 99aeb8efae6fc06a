// Lets many sending threads share one uplink, through a tree of token buckets.
//
//     with bandwidth.Limiter = bandwidth.new(uplink) {
//       show = bandwidth.find_show("acme/daily")
//       grant = show.acquire(chunk.size)  // This sleeps until it's the sender's turn.
//       sent = send(chunk)
//       grant.refund(chunk.size - sent)
//     }

pub module

import clock { Timer }
import tasks { CancelReason, Notify }
import ./bucket
import ./plan { NodeId, Plan }
import ./sleepers { Sleepers }
import ./tree

pub type Uplink = plan.Uplink
pub type Branch = plan.Branch
pub type BadPlan = plan.BadPlan
pub type Problem = plan.Problem

// Provide this around the call that starts the threads. It has one lock, since every grant has to
// reach the uplink's bucket anyway.
pub locked port Limiter = Shared

// `id` tells this limiter's shows and grants from another's.
pub port type Shared { id: Notify, plan: Frozen<Plan>, sleepers: Sleepers }

// A leaf of the tree. Any number of threads can have a copy.
pub type Show { limiter: Notify, id: NodeId, pub readonly largest_grant: Positive }

// Permission to send `bytes` now. Dropping it counts them all as sent, and takes no lock.
pub unique type Grant { pub readonly bytes: Size, limiter: Notify, charge: Charge? }

pub data NoSuchShow { path: Text }

NoSuchShow is Shown {
  fn text(self) -> Text { "there's no show at {@path}" }
}

// No wait could make room for this request under every ceiling. Send it in pieces.
pub data TooLarge { bytes: Int, largest_grant: Int }

TooLarge is Shown {
  fn text(self) -> Text {
    "{@bytes} bytes is more than the smallest burst on the way to the uplink, which is {@largest_grant}"
  }
}

// Returns a provider of Limiter, with every bucket full.
pub fn new(uplink: Uplink) -> Shared fails BadPlan uses tasks {
  checked = Plan.new(uplink)
  Shared { id: Notify.new(), sleepers: Sleepers.new(checked), plan: checked }
}

// Finds a branch that has no children, by a path such as "acme/daily".
pub fn find_show(path: Str) -> Show fails NoSuchShow uses Limiter {
  Limiter.find(path) else fail NoSuchShow { path }
}

// Sleeps until `bytes` may be sent. If the task is canceled or reaches its deadline first, this
// fails and nothing is charged.
pub fn Show.acquire(self, bytes: Size) -> Grant fails TooLarge | CancelReason
    uses Limiter, Clock, Timer, tasks {
  if bytes > @largest_grant { fail TooLarge { bytes, largest_grant: @largest_grant } }
  if not tasks.may_wait() {
    fail tasks.cancel_reason() else panic("only a cancel refuses a wait")
  }

  if bytes == 0 { return Grant { bytes, limiter: @limiter, charge: none } }
  answer = Limiter.ask(self, bytes, Clock.monotonic_micros())
  (step, bells) = take answer else panic("this show is another limiter's")
  charge = match take step {
    :send(charge) => {
      ring(bells)
      charge
    }
    :sleep(sleep) => wait_for_turn(sleep, bells)
  }

  Grant { bytes, limiter: @limiter, charge }
}

// Gives back the bytes that weren't sent, for others to use. This uses the grant up, so a second
// refund doesn't compile.
pub fn Grant.refund(take self, unused: Size) uses Limiter, Clock, tasks {
  require unused <= @bytes

  Grant { limiter, charge, .. } = take self
  if unused > 0 and take charge is some(paid) {
    bells = Limiter.refund(limiter, paid, unused, Clock.monotonic_micros())
    ring(bells else panic("this grant is another limiter's"))
  }
}

// A place in line. Its cleanup also runs if the sender is stopped while it sleeps, which could
// otherwise leave nobody keeping the timer.
unique type Place { ticket: Ticket } cleanup leave(ticket)

fn leave(ticket: Ticket) { ring(Limiter.leave(ticket, Clock.monotonic_micros())) }

fn wait_for_turn(first: Sleep, take first_bells: List<Notify>) -> Charge fails CancelReason {
  place = Place { ticket: first.ticket }
  ring(first_bells)
  var sleep = first
  loop {
    // Nothing may wait between the limiter's answer and this, or a ring of the bell could be
    // missed. The keeper uses Timer because that's exact to the microsecond, and tests can replace
    // it.
    if sleep.alarm is some(alarm) {
      _ = tasks.cancel_on_wake(
        sleep.bell,
        () => Timer.sleep(max(alarm - Clock.monotonic_micros(), 0) * 1us),
      )
    } else {
      _ = sleep.bell.wait()
    }

    if tasks.cancel_reason() is some(reason) { fail reason }
    (step, bells) = Limiter.resume(sleep.ticket, Clock.monotonic_micros())
    ring(bells)
    match take step {
      :send(charge) => {
        place.cancel_cleanup()
        return charge
      }
      :sleep(next) => sleep = next
    }
  }
}

// Bells are rung after the lock is released. Otherwise a woken thread can take the CPU from the one
// that holds the lock, and the rest pile up behind it. They're rung by a cleanup, so that nobody is
// left asleep if the caller is stopped partway.
unique type Ringing { bells: List<Notify> } cleanup wake_each(bells)

fn ring(take bells: List<Notify>) {
  if bells.is_empty() { return }
  ringing = Ringing { bells }
  _ = take ringing
}

fn wake_each(bells: [Notify]) {
  for bell in bells { bell.wake_all() }
}

// Limiter's operations name these types, so they have to be listed. Callers have no use for them.
pub type Charge = tree.Charge
pub type Micros = bucket.Micros
pub type Positive = bucket.Positive
pub type Sleep = sleepers.Sleep
pub type Step = sleepers.Step
pub type Ticket = tree.Ticket

// These hold the lock. A panic there would end the process, so a caller's mistake is only reported.

internal fn Shared.find(self, path: Str) -> Show? {
  id = try @plan.find_show(path)
  Show { limiter: @id, id, largest_grant: @plan.largest_grant(id) }
}

internal fn Shared.ask(edit self, show: Show, bytes: Positive, now: Micros) -> (Step, List<Notify>)?
    uses tasks {
  if show.limiter != @id { return none }
  (@sleepers.ask(show.id, bytes, now), @sleepers.take_bells())
}

internal fn Shared.resume(edit self, ticket: Ticket, now: Micros) -> (Step, List<Notify>) {
  (@sleepers.resume(ticket, now), @sleepers.take_bells())
}

internal fn Shared.leave(edit self, ticket: Ticket, now: Micros) -> List<Notify> {
  @sleepers.leave(ticket, now)
  @sleepers.take_bells()
}

internal fn Shared.refund(
  edit self,
  limiter: Notify,
  take charge: Charge,
  unused: Positive,
  now: Micros,
) -> List<Notify>? {
  if limiter != @id { return none }
  @sleepers.refund(charge, unused, now)
  @sleepers.take_bells()
}
