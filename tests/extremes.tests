// No plan that's accepted ends the program, however large or small its limits are.

import random { Rng }
import sim
import tasks
import ../bandwidth { Branch, Limiter, ManualClock, Uplink }
import ../ledger { Charge, Loan }
import ../plan { NodeId, Plan }
import ../revision { Revision }
import ../sleepers { Sleep, Sleepers, Step }

const unlimited = Int.max_value()

// Asks at each of these microseconds, which are an hour apart in the test's own time. Returns when
// each request was granted.
fn ask_at(path: Str, bytes: Size, times: [Int]) -> List<Int> {
  tasks.isolated(() => {
    show = bandwidth.find_show(path)
    times.map(time => {
      _ = tasks.sleep((time - ManualClock.elapsed().micros()) * 1h)
      _ = show.acquire(bytes)
      ManualClock.elapsed().micros()
    })
  })
}

test "with late turns, every turn is right under the largest burst" with bandwidth {
  sim.set_max_delay(0ms)
  a = Branch { name: "a", guarantee: 1000, ceiling: 1000, burst: 10_000 }
  b = Branch { name: "b", guarantee: 1_000_000, ceiling: 1_000_000, burst: 10 }
  uplink = Uplink { rate: 10_000_000, burst: unlimited, children: [a, b], allows_late_turns: true }
  with Limiter = bandwidth.new(uplink) {
    // A limiter's only thread gets no loan.
    _ = bandwidth.find_show("a")
    (of_a, of_b, _) = tasks.all(
      () => ask_at("a", 1, [1, 2]),
      () => ask_at("b", 10, [0, 3]),
      () => for step in 0..20 {
        _ = tasks.sleep(if step == 0 { 30m } else { 1h })
        ManualClock.advance(1us)
      },
    )

    expect of_a == [1, 2] and of_b == [0, 10] and Limiter.accept.calls.size == 1
  }
}

// It's at most `most`, and usually near one end of that range.
fn extreme(edit rng: Rng, most: Int) -> Int {
  choices = [1, 2, 10, 1000, 1_000_000, 1_000_000_000_000, most / 2, most - 1, most, most]
  choices[rng.below(choices.size)].clamp(1, most)
}

fn extreme_children(edit rng: Rng, rate: Int, depth: Int) -> List<Branch> {
  var children = List<Branch>(), left = rate
  while left > 0 and children.size < 3 {
    guarantee = extreme(edit rng, left)
    left -= guarantee
    has_children = depth > 1 and children.is_empty()
    children.push(Branch {
      name: if rng.below(10) == 0 { "new {children.size}" } else { "{children.size}" },
      guarantee,
      ceiling: max(guarantee, extreme(edit rng, unlimited)),
      burst: extreme(edit rng, unlimited),
      children: if has_children { extreme_children(edit rng, guarantee, depth - 1) } else { [] },
    })
  }

  children
}

fn extreme_uplink(edit rng: Rng, allows_late_turns: Bool) -> Uplink {
  (rate, burst) = (extreme(edit rng, unlimited), extreme(edit rng, unlimited))
  Uplink { rate, burst, children: extreme_children(edit rng, rate, 3), allows_late_turns }
}

type Run {
  rng: Rng,
  scheduler: Sleepers,
  asleep: List<Sleep> = [],
  charges: List<Charge> = [],
  loans: Map<Size, Loan> = Map(),
  now: Int = 0,
}

fn Run.follow(edit self, take step: Step) {
  match take step {
    :send(charge) => @charges.push(charge)
    :sleep(sleep) => @asleep.push(sleep)
    :give_up(_) => {}
  }
}

fn Run.wake(edit self, at: Size) { @follow(@scheduler.resume(@asleep.remove(at).ticket, @now)) }

fn Run.repay(edit self, recalls: [Loan]) {
  for loan in recalls { @scheduler.repay(@loans[loan.desk], @now) }
}

fn Run.do_chores(edit self) {
  loop {
    chores = @scheduler.take_chores()
    if chores.bells.is_empty() and chores.recalls.is_empty() { return }
    @repay(chores.recalls)
    for bell in chores.bells {
      @wake(@asleep.find_where(each => each.bell == bell) else continue)
    }
  }
}

fn Run.step(edit self) {
  plan = @scheduler.plan()
  shows = List
    .filled_by(plan.size(), id => NodeId(id))
    .filter(id => plan.height(id) == 0 and not plan.is_vacant(id))
  show = shows[@rng.below(shows.size)]
  bytes = extreme(edit @rng, min(plan.largest_grant(show), Size.largest()))
  match @rng.below(20) {
    0..=3 => @follow(@scheduler.ask(none, show, bytes, @now))
    4..=8 => if take @scheduler.take_available(show, bytes, @now) is some(charge) {
      @charges.push(charge)
    }
    9..=11 => if @scheduler.lend(@rng.below(3), show, bytes) is some(loan) {
      @loans[loan.desk] = loan
      _ = @loans[loan.desk].draw(show, bytes, @now)
    }
    12 => if @charges.pop() is some(charge) {
      unused = extreme(edit @rng, charge.bytes)
      @scheduler.refund(charge, unused, @now)
    }
    13..=15 if not @asleep.is_empty() =>
      @scheduler.leave(@asleep.remove(@rng.below(@asleep.size)).ticket, @now)
    16 => {
      revision = Revision.new(plan, extreme_uplink(edit @rng, plan.allows_late_turns))
      @repay(@scheduler.begin_change(revision))
      @scheduler.change(revision, @now)
    }
    else => {
      @now += [1, 1, 10, 1000, 1000, 1_000_000, 1_000_000_000_000][@rng.below(7)]
      @wake(@asleep.find_where(each => each.alarm is some(alarm) and alarm <= @now) else return)
    }
  }
}

test "under any limits, no call panics, and one sleeper keeps the timer" (
  seed: u32,
  allows_late_turns: Bool,
) {
  set_time_limit(120s)
  check_extremes(seed, allows_late_turns)
}

test "a hold doesn't ask for vast arrears a few bytes at a time" {
  check_extremes(1_835_135, false)
}

fn check_extremes(seed: u32, allows_late_turns: Bool) {
  var rng = random.new(seed)
  plan = Plan.new(extreme_uplink(edit rng, allows_late_turns))
  var run = Run { rng, scheduler: Sleepers.new(plan) }
  for _ in 0..2000 {
    run.step()
    run.do_chores()
    expect run.asleep.count(each => each.alarm is not none) == min(run.asleep.size, 1)
  }
}
