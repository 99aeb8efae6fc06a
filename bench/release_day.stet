// A release day at a large podcast network, on real threads and the real clock. A third of the
// episodes are from one hit show, which borrows. It fails if the uplink passes its ceiling.
//
// Usage: release_day GIGABITS_A_SECOND [THREADS] [late] [changing], where 0 is an uplink that's
// never full, and `late` allows late turns. With `changing`, a full uplink gets a new plan each
// second.

import bandwidth { Branch, Limiter, NoSuchShow, Uplink }
import cores
import random { Rng }
import tasks
import unix { Process }

const mb = 1_000_000
const chunk = 16_000
const publishers = 10_000
const shows_per_publisher = 10
const hit = "network 0/show 0"

// A full uplink runs for a time, and one that's never full for a number of grants.
const full_time = 5s
const roomy_grants = 5_000_000
const roomy_rate = 10_000_000 * mb

// Each new plan changes this many shows' ceilings, and replaces as many more.
const shows_per_change = 100

// With a higher ceiling, the hit's burst would last the whole run and it would never borrow.
const most_for_hit = 1_000_000 * mb

locked port Totals = Sent { add, total }

data Sent { grants: Int = 0, bytes: Int = 0 }

fn Sent.add(edit self, more: Sent) {
  @grants += more.grants
  @bytes += more.bytes
}

fn Sent.total(self) -> Sent { self }

// A burst is 10 ms of the ceiling, as README.md advises.
fn branch(name: Str, guarantee: Int, ceiling: Int, take children: List<Branch> = []) -> Branch {
  Branch { name, guarantee, ceiling, burst: ceiling / 100, children }
}

// The whole uplink is promised, in equal parts.
fn network(rate: Int) -> Uplink {
  hit_ceiling = min(rate, most_for_hit)
  children = List.filled_by(publishers, publisher => {
    shows = List.filled_by(
      shows_per_publisher,
      show => branch(
        "show {show}",
        rate / publishers / shows_per_publisher,
        if publisher == 0 and show == 0 { hit_ceiling } else { rate / 10 },
      ),
    )

    ceiling = if publisher == 0 { hit_ceiling } else { rate / 5 }
    branch("network {publisher}", rate / publishers, ceiling, shows)
  })

  Uplink { rate, burst: rate / 50, children }
}

fn next_episode(edit rng: Rng) -> Text {
  if rng.below(3) == 0 { return hit }
  show = 1 + rng.below(publishers * shows_per_publisher - 1)
  "network {show / shows_per_publisher}/show {show % shows_per_publisher}"
}

// Sends episodes until it has had `grants` or reaches its deadline.
fn send(thread: Int, grants: Int) -> Sent {
  var rng = random.new(thread), sent = Sent {}
  loop {
    show = bandwidth.find_show(next_episode(edit rng)) catch NoSuchShow(_) { continue }
    var left = 2 * mb + rng.below(4 * mb)
    while left > 0 {
      if sent.grants == grants { return sent }
      grant = show.acquire(min(left, chunk)) catch error {
        if error is NoSuchShow(_) { break }
        return sent
      }

      unused = if rng.below(10) == 0 { rng.below(grant.bytes) } else { 0 }
      left -= grant.bytes - unused
      sent.add(Sent { grants: 1, bytes: grant.bytes - unused })
      grant.refund(unused)
    }
  }
}

// Gives a new plan each second until its deadline, and returns how long the slowest took.
fn operate(take uplink: Uplink) -> Duration {
  var rng = random.new(0), slowest = 0s, next = Clock.monotonic() + 500ms
  while tasks.sleep(next - Clock.monotonic()) is :woke {
    for n in 0..2 * shows_per_change {
      edit show =
        uplink.children[1 + rng.below(publishers - 1)].children[rng.below(shows_per_publisher)]
      if n < shows_per_change { show.ceiling += 1 } else { show.name = "new {show.name}" }
    }

    start = Clock.monotonic()
    bandwidth.change_plan(uplink)
    (slowest, next) = (max(slowest, Clock.monotonic() - start), next + 1s)
  }

  slowest
}

data Usage { cpu_micros: Int, peak_bytes: Int }

fn usage() -> Usage {
  :ok(user, system, peak_bytes) = Process.resource_usage() else panic("the system didn't say")
  Usage { cpu_micros: user + system, peak_bytes }
}

fn main() -> u8 {
  numbers =
    Env.args().filter(arg => arg != "late" and arg != "changing").map(arg => arg.to_int() else -1)
  if numbers is not [0..=1000] | [0..=1000, 1..=256] {
    Log.line(
      "usage: release_day GIGABITS_A_SECOND [THREADS] [late] [changing], where 0 is never full"
    )
    return 2
  }

  is_full = numbers[0] > 0
  threads = numbers.get(1) else 256
  rate = if is_full { numbers[0] * 125 * mb } else { roomy_rate }
  uplink = Uplink { ..network(rate), allows_late_turns: Env.args().any(arg => arg == "late") }
  planned = Clock.monotonic()
  with Limiter = bandwidth.new(uplink), Totals = Sent {} {
    (start, before) = (Clock.monotonic(), usage())
    if is_full and Env.args().any(arg => arg == "changing") {
      (_, slowest) = tasks.limit_waits(
        full_time,
        () => tasks.all(
          () => cores.each(threads, n => Totals.add(send(n, -1))),
          () => operate(uplink),
        ),
      )

      Console.print("the slowest change took {slowest.ms()} ms")
    } else if is_full {
      tasks.limit_waits(full_time, () => cores.each(threads, n => Totals.add(send(n, -1))))
    } else {
      cores.each(threads, n => Totals.add(send(n, roomy_grants.ceil_div(threads))))
    }

    (micros, after) = ((Clock.monotonic() - start).micros(), usage())
    Sent { grants, bytes } = Totals.total()
    allowed = uplink.burst + i128(rate) * micros / 1_000_000
    cpu = (after.cpu_micros - before.cpu_micros) * 1000 / max(grants, 1)
    used = (F64(bytes) * 100.0 / F64(Int(allowed))).to_fixed(1)
    Console.print(
      "{grants} grants in {micros / 1000} ms, {cpu} ns of CPU each, {used}% of the allowance, "
        + "{(start - planned).ms()} ms to set up, {after.peak_bytes / mb} MB"
    )
    if bytes > allowed { 1 } else { 0 }
  }
}
