// Times grants on real threads. It fails if the uplink ever sent more than its rate and burst
// allow.
//
// Usage: bench THREADS SHOWS BYTES_A_SECOND [late], where `late` allows late turns

import bandwidth { Branch, Limiter, Uplink }
import cores
import tasks

const chunk = 16_000
const shows_per_publisher = 10
const run_time = 1s

locked port Grants = Counter { add, total }

type Counter { count: Int = 0 }

fn Counter.add(edit self, more: Int) { @count += more }

fn Counter.total(self) -> Int { @count }

// Every branch can borrow the whole uplink, and save up a fiftieth of a second of it.
fn network(shows: Int, rate: Int) -> Uplink {
  publishers = shows.ceil_div(shows_per_publisher)
  show = Branch {
    name: "",
    guarantee: rate / publishers / shows_per_publisher,
    ceiling: rate,
    burst: max(rate / 50, 2 * chunk),
  }

  children = List.filled_by(shows_per_publisher, n => Branch { ..show, name: "{n}" })
  publisher = Branch { ..show, guarantee: rate / publishers, children }
  Uplink {
    rate,
    burst: show.burst,
    children: List.filled_by(publishers, n => Branch { ..publisher, name: "{n}" }),
  }
}

// Each thread goes round its own share of the shows.
fn send(thread: Int, threads: Int, shows: Int) {
  mine = List.filled_by(shows.ceil_div(threads), n => {
    id = (thread + n * threads) % shows
    bandwidth.find_show("{id / shows_per_publisher}/{id % shows_per_publisher}")
  })

  var count = 0
  loop {
    for show in mine {
      _ = show.acquire(chunk) catch tasks.CancelReason(_) {
        Grants.add(count)
        return
      }

      count += 1
    }
  }
}

fn main() -> u8 {
  numbers = Env.args().filter(arg => arg != "late").map(arg => arg.to_int() else 0)
  if numbers is not [1..=256, _, _] or numbers.any(number => number < 1) {
    Log.line("usage: bench THREADS SHOWS BYTES_A_SECOND [late], with at most 256 threads")
    return 2
  }

  (threads, shows, rate) = (numbers[0], numbers[1], numbers[2])
  uplink = Uplink {
    ..network(shows, rate),
    allows_late_turns: Env.args().any(arg => arg == "late"),
  }

  with Limiter = bandwidth.new(uplink), Grants = Counter {} {
    start = Clock.monotonic()
    tasks.limit_waits(run_time, () => cores.each(threads, thread => send(thread, threads, shows)))
    micros = (Clock.monotonic() - start).micros()
    allowed = uplink.burst + i128(rate) * micros / 1_000_000
    grants = Grants.total()
    percent = i128(grants) * chunk * 100 / allowed
    Console.print(
      "{grants} grants, {micros * 1000 / max(grants, 1)} ns each, {percent}% of the allowance"
    )
    if grants * chunk > allowed { 1 } else { 0 }
  }
}
