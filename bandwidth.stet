// Lets many sending threads share one uplink, through a tree of token buckets.
//
//     with bandwidth.Limiter = bandwidth.new(uplink) {
//       show = bandwidth.find_show("acme/daily")
//       grant = show.acquire(chunk.size)  // This sleeps until it's the sender's turn.
//       sent = send(chunk)
//       grant.refund(chunk.size - sent)
//     }

pub module

part parts
part parts/catalog, parts/entrances, parts/lanes, parts/planner, parts/roster, parts/scheduler

import clock { Timer }
import tasks { CancelReason, Notify, UnitId }
import ./bucket
import ./desk { Desk, Habit }
import ./gate { Gate }
import ./ledger { DeskId }
import ./plan { NodeId }
import ./revision
import ./sleepers { Sleepers, seat_count }
import ./tree
import ./turnstile { Turnstile }

pub type Uplink = plan.Uplink
pub type Branch = plan.Branch
pub type BadPlan = plan.BadPlan
pub type Problem = plan.Problem

// Provide this around the call that starts the threads.
pub locked port Limiter = Part

pub type Shared = List<Part>

// A leaf of the tree. Any number of threads can have a copy.
pub type Show {
  limiter: Notify,
  path: Text,
  id: Tenant,
  // This is as it was when the show was found. A new plan can change `current_largest_grant`.
  pub readonly largest_grant: Positive,
  has_loans: Bool,
  // This saves the thread that found the show from looking up its seat for each grant.
  finder: Sender,
}

// Permission to send `bytes` now. Dropping it counts them all as sent, and takes no lock.
pub unique type Grant { pub readonly bytes: Size, limiter: Notify, seat: Seat?, charge: Charge? }

pub data NoSuchShow { path: Text }

NoSuchShow is Shown {
  fn text(self) -> Text { "there's no show at {@path}" }
}

// This request would break a ceiling, or small ones could starve it. Send it in pieces.
pub data TooLarge { bytes: Int, largest_grant: Int }

TooLarge is Shown {
  fn text(self) -> Text {
    "{@bytes} bytes is more than the show's largest grant, which is {@largest_grant}"
  }
}

// Returns a provider of Limiter, with every bucket full.
pub fn new(uplink: Uplink) -> Shared fails BadPlan uses tasks { make_parts(Plan.new(uplink)) }

// Gives the limiter a whole new plan, which is in force by the time that this returns. Branches are
// matched by path. One that stays keeps its tokens, up to its new burst, and a new one starts
// empty. If this fails, nothing has changed.
pub fn change_plan(uplink: Uplink) fails BadPlan uses Limiter, Clock, tasks {
  change = Change { version: Limiter.revise(planner, uplink) }
  _ = take change
}

// Finds a branch that has no children, by a path such as "acme/daily".
pub fn find_show(path: Str) -> Show fails NoSuchShow uses Limiter {
  Listing { limiter, id, largest_grant, has_loans } = look_up(path)
  Show { limiter, path, id, largest_grant, has_loans, finder: this_sender() }
}

// The most that `acquire` accepts under the plan that's now in force.
pub fn Show.current_largest_grant(self) -> Positive fails NoSuchShow uses Limiter {
  listing = look_up(@path)
  if listing.limiter != @limiter { panic("this show is another limiter's") }
  if listing.id != @id { fail NoSuchShow { path: @path } }
  listing.largest_grant
}

// Sleeps until `bytes` may be sent. If a new plan removes the show or makes the request too large,
// this fails and nothing is charged.
//
// It also fails if the task is canceled or reaches its deadline first. That request isn't charged
// either, except that it stays charged to a branch whose limits change after its turn has come and
// before its sender leaves.
pub fn Show.acquire(self, bytes: Size) -> Grant fails TooLarge | NoSuchShow | CancelReason
    uses Limiter, Clock, Timer, tasks {
  // The scheduler has the last word, but these requests wouldn't reach it.
  if bytes == 0 or (bytes > @largest_grant and tasks.is_canceled()) {
    largest_grant = @current_largest_grant()
    if bytes > largest_grant { fail TooLarge { bytes, largest_grant } }
  }

  seat = @callers_seat()
  if bytes == 0 {
    give_way()
    return Grant { bytes, limiter: @limiter, seat, charge: none }
  }

  charge = @ask(seat, bytes) catch Refusal(refusal) {
    :too_large(largest_grant) = refusal else fail NoSuchShow { path: @path }
    fail TooLarge { bytes, largest_grant }
  }

  Grant { bytes, limiter: @limiter, seat, charge }
}

// Grants as many of `most` bytes as the show can have right now, which may be zero, and is at most
// its largest grant. It never waits for allowance, but if other shows leave it short, the show's
// guarantee is held for its next takes, for 10 ms. It fails if the show has been removed, or the
// task is already canceled.
pub fn Show.take_available(self, most: Size) -> Grant fails NoSuchShow | CancelReason
    uses Limiter, Clock, tasks {
  claim never uses wait_for_turn
  claim never uses through_gate

  // This wouldn't reach the scheduler, but still has to fail for a show that's gone.
  if most == 0 { _ = @current_largest_grant() }
  give_way()
  seat = @callers_seat()
  charge = if most == 0 { none } else { @take_from_scheduler(seat, most) }
  Grant { bytes: charge?.bytes else 0, limiter: @limiter, seat, charge }
}

// Gives back the bytes that weren't sent, for others to use. This uses the grant up, so a second
// refund doesn't compile.
pub fn Grant.refund(take self, unused: Size) uses Limiter, Clock, tasks {
  require unused <= @bytes

  if unused == 0 { return }
  if @seat is some(own) and @charge?.is_from_loan == true and @charge.take() is some(drawn) {
    @charge = Limiter.undraw(lane_of(main_desk(own)), @limiter, own, drawn, unused)
    if @charge is none { return }
  }

  // This skips the gate, since a refund mustn't wait.
  charge = @charge.take() else panic("a grant of any bytes has a charge")
  chores = Limiter.refund(scheduler, @limiter, charge, unused, Clock.monotonic_micros())
  do_chores(chores else panic("this grant is another limiter's"))
}

// Lets the thread's other tasks run now and then, so that a cancel can arrive.
inline fn give_way() fails CancelReason {
  if not tasks.may_wait() {
    fail tasks.cancel_reason() else panic("only a cancel refuses a wait")
  }
}

// Tries each way to a grant, from the cheapest to the one that may sleep.
inline fn Show.ask(self, seat: Seat?, bytes: Positive) -> Charge fails Refusal | CancelReason {
  visit = match take @draw_on_loan(seat, bytes) {
    :drawn(charge) => return charge
    :visit(needed) => needed
  }

  reading = reusable_reading(seat, visit)
  if reading is none { give_way() }
  @grant_at_once(seat, bytes) else @ask_scheduler(seat, bytes, visit, reading)
}

inline fn Show.draw_on_loan(self, seat: Seat?, bytes: Positive) -> Draw {
  if @has_loans and seat is some(own) and not tasks.is_canceled() {
    Limiter.draw(lane_of(main_desk(own)), @limiter, own, @id, bytes, Clock.monotonic_micros())
  } else {
    :visit(Visit {})
  }
}

// The longer that a busy thread is away from the scheduler's lock, the more often that lock changes
// cores, which costs more than a grant does. So one that's back at once, and has no gate to wait
// at, neither gives way nor reads the clock again.
inline fn reusable_reading(seat: Seat?, visit: Visit) -> Micros? {
  if entrance_of(seat) is none { visit.back_at } else { none }
}

// A shorter way to a grant that's due now, for a thread that has no loans and no gate.
inline fn Show.grant_at_once(self, seat: Seat?, bytes: Positive) -> Charge? {
  if @has_loans or entrance_of(seat) is not none { return none }
  Limiter.grant_at_once(scheduler, @limiter, @id, bytes, Clock.monotonic_micros())
}

inline fn Show.ask_scheduler(
  self,
  seat: Seat?,
  bytes: Positive,
  visit: Visit,
  reading: Micros?,
) -> Charge fails Refusal | CancelReason {
  (start, errand) = through_gate(seat, () => {
    now = reading else Clock.monotonic_micros()
    answer = Limiter.ask(scheduler, @limiter, seat, @id, bytes, visit, now)
    (step, chores, lent) = take answer else panic("this show is another limiter's")
    (Start.of(step, lent), errand_for(chores))
  })

  match take start {
    :send(charge, lent) => {
      _ = take errand
      if lent is some(loan) { Limiter.accept(lane_of(loan.desk), loan) }
      charge
    }
    :give_up(refusal) => fail refusal
    :sleep(place, sleep) => wait_for_turn(seat, place, sleep, errand)
  }
}

// A request is granted at once, perhaps with a loan, or it's refused, or it takes a place in line.
type Start = send(Charge, Loan?) | give_up(Refusal) | sleep(Place, Sleep)

inline fn Start.of(take step: Step, lent: Loan?) -> Start {
  match take step {
    :send(charge) => :send(charge, lent)
    :give_up(refusal) => :give_up(refusal)
    :sleep(sleep) => :sleep(Place { ticket: sleep.ticket }, sleep)
  }
}

// A place in line. Its cleanup also runs if the sender is stopped while it sleeps, which could
// otherwise leave nobody keeping the timer.
unique type Place { ticket: Ticket } cleanup leave(ticket)

fn leave(ticket: Ticket) {
  do_chores(Limiter.leave(scheduler, ticket, Clock.monotonic_micros()))
}

fn wait_for_turn(seat: Seat?, take place: Place, first: Sleep, take first_errand: Errand?) -> Charge
    fails Refusal | CancelReason {
  var sleep = first, errand = first_errand
  loop {
    // A recall may grant this very request, and a task doesn't hear a bell that it rings itself.
    may_sleep = errand?.chores.recalls.is_empty() else true
    _ = take errand
    if may_sleep { sleep_until_rung(sleep) }
    if tasks.cancel_reason() is some(reason) { fail reason }
    (step, more) = through_gate(seat, () => {
      (answer, chores) = Limiter.resume(scheduler, place.ticket, Clock.monotonic_micros())
      (answer, errand_for(chores))
    })

    match take step {
      :send(charge) => {
        _ = take more
        place.cancel_cleanup()
        return charge
      }
      :give_up(refusal) => {
        place.cancel_cleanup()
        fail refusal
      }
      :sleep(next) => (sleep, errand) = (next, more)
    }
  }
}

// Nothing may wait between the limiter's answer and this, or a ring of the bell could be missed.
// The keeper uses Timer because that's exact to the microsecond, and tests can replace it.
inline fn sleep_until_rung(sleep: Sleep) {
  if sleep.alarm is some(alarm) {
    tasks.cancel_on_wake(sleep.bell, () => sleep_until(alarm))
  } else {
    _ = sleep.bell.wait()
  }
}

// Timer takes a length of time, and a replaced clock may jump before the sleep has begun. The first
// reading here tells such a clock where to count from, since the limiter makes no other like it.
inline fn sleep_until(alarm: Int) {
  _ = Clock.monotonic()
  _ = Timer.sleep(max(alarm - Clock.monotonic_micros(), 0) * 1us)
}

inline fn Show.take_from_scheduler(self, seat: Seat?, most: Positive) -> Charge? fails NoSuchShow {
  (taken, errand) = through_turnstile(seat, () => {
    answer = Limiter.take_available(scheduler, @limiter, @id, most, Clock.monotonic_micros())
    (outcome, chores) = take answer else panic("this show is another limiter's")
    (outcome, errand_for(chores))
  })

  _ = take errand
  match take taken {
    :granted(charge) => charge
    :nothing => none
    :removed => fail NoSuchShow { path: @path }
  }
}

// Bells are rung after the lock is released. Otherwise a woken thread can take the CPU from the one
// that holds the lock, and the rest pile up behind it. Chores are done by a cleanup, so that nobody
// is left asleep if the caller is stopped partway.
// allow(may-not-terminate): it only goes deeper for loans that hadn't been recalled before.
unique type Errand { chores: Chores } cleanup ring_and_recall(chores)

inline fn errand_for(take chores: Chores) -> Errand? {
  if chores.bells.is_empty() and chores.recalls.is_empty() { none } else { Errand { chores } }
}

inline fn do_chores(take chores: Chores) {
  errand = errand_for(chores)
  _ = take errand
}

fn ring_and_recall(chores: Chores) {
  for bell in chores.bells { bell.wake_all() }
  for recalled in chores.recalls {
    loan = Limiter.hand_in(lane_of(recalled.desk), recalled)
    do_chores(Limiter.repay(scheduler, loan, Clock.monotonic_micros()))
  }
}

// Limiter's operations name these types, so they have to be listed. Callers have no use for them.
pub type Charge = ledger.Charge
pub type Chores = sleepers.Chores
pub type Limits = plan.Limits
pub type Loan = ledger.Loan
pub type Micros = bucket.Micros
pub type Plan = plan.Plan
pub type Positive = bucket.Positive
pub type Refusal = plan.Refusal
pub type Revision = revision.Revision
pub type Seat = sleepers.Seat
pub type Sleep = sleepers.Sleep
pub type Step = sleepers.Step
pub type Tenant = plan.Tenant
pub type Ticket = tree.Ticket
pub type Visit = desk.Visit
