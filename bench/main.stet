// Times grants on real threads. It fails if the uplink ever sent more than its rate and burst
// allow.
//
// Usage: bench THREADS SHOWS BYTES_A_SECOND [late] [takes | mixed], where `late` allows late turns.
// With `takes`, every thread takes what's there without waiting, and with `mixed`, every other one.

import bandwidth { Branch, Limiter, Uplink }
import cores
import tasks

const chunk = 16_000
const shows_per_publisher = 10
const run_time = 1s
const words: List<Text> = ["late", "takes", "mixed"]

locked port Grants = Counter { add, total }

data Counter { grants: Int = 0, bytes: Int = 0 }

fn Counter.add(edit self, more: Counter) {
  @grants += more.grants
  @bytes += more.bytes
}

fn Counter.total(self) -> Counter { self }

// Every branch can borrow the whole uplink, and save up a fiftieth of a second of it.
fn network(shows: Int, rate: Int) -> Uplink {
  publishers = shows.ceil_div(shows_per_publisher)
  show = Branch {
    name: "",
    guarantee: rate / publishers / shows_per_publisher,
    ceiling: rate,
    burst: max(rate / 50, 2 * chunk),
  }

  children = List.filled_by(shows_per_publisher, n => Branch { ..show, name: "{n}" })
  publisher = Branch { ..show, guarantee: rate / publishers, children }
  Uplink {
    rate,
    burst: show.burst,
    children: List.filled_by(publishers, n => Branch { ..publisher, name: "{n}" }),
  }
}

// Each thread goes round its own share of the shows.
fn send(thread: Int, threads: Int, shows: Int, waits: Bool) {
  mine = List.filled_by(shows.ceil_div(threads), n => {
    id = (thread + n * threads) % shows
    bandwidth.find_show("{id / shows_per_publisher}/{id % shows_per_publisher}")
  })

  var count = Counter {}
  loop {
    for show in mine {
      grant = (if waits {
        show.acquire(chunk)
      } else {
        show.take_available(chunk)
      }) catch tasks.CancelReason(_) {
        Grants.add(count)
        return
      }

      count.add(Counter { grants: 1, bytes: grant.bytes })
    }
  }
}

fn is_given(word: Str) -> Bool { Env.args().any(arg => arg == word) }

fn main() -> u8 {
  numbers = Env.args().filter(arg => words.all(word => arg != word)).map(arg => arg.to_int() else 0)
  if numbers is not [1..=256, _, _] or numbers.any(number => number < 1) {
    Log.line(
      "usage: bench THREADS SHOWS BYTES_A_SECOND [late] [takes | mixed], with at most 256 threads"
    )
    return 2
  }

  (threads, shows, rate) = (numbers[0], numbers[1], numbers[2])
  uplink = Uplink { ..network(shows, rate), allows_late_turns: is_given("late") }

  waits = [not is_given("takes"), not is_given("takes") and not is_given("mixed")]
  with Limiter = bandwidth.new(uplink), Grants = Counter {} {
    start = Clock.monotonic()
    tasks.limit_waits(
      run_time,
      () => cores.each(threads, thread => send(thread, threads, shows, waits[thread % 2])),
    )
    micros = (Clock.monotonic() - start).micros()
    allowed = uplink.burst + i128(rate) * micros / 1_000_000
    Counter { grants, bytes } = Grants.total()
    percent = i128(bytes) * 100 / allowed
    Console.print(
      "{grants} grants, {micros * 1000 / max(grants, 1)} ns each, {percent}% of the allowance"
    )
    if bytes > allowed { 1 } else { 0 }
  }
}
