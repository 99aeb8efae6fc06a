// One large show beside 200 small busy ones, on real threads and the real clock. It's guaranteed
// half of the uplink, and they share the other half. Prints how much of its guarantee it got.
//
// Usage: guarantee MEGABYTES_A_SECOND SENDERS REQUEST_BYTES

import bandwidth { Branch, Limiter, Uplink }
import cores
import tasks

const small_shows = 200
const small_request = 16_000
const run_time = 3s

locked port Large = Counter { add, total }

type Counter { bytes: Int = 0 }

fn Counter.add(edit self, more: Int) { @bytes += more }

fn Counter.total(self) -> Int { @bytes }

// The large show and the uplink can save up 50 ms, and a small show about 10 ms of its ceiling.
fn network(rate: Int) -> Uplink {
  large = Branch { name: "large", guarantee: rate / 2, ceiling: rate / 2, burst: rate / 40 }
  small = List.filled_by(small_shows, n => Branch {
    name: "{n}",
    guarantee: rate / 2 / small_shows,
    ceiling: rate / 10,
    burst: rate / 1000 + 4 * small_request,
  })

  Uplink { rate, burst: rate / 20, children: [large] + small }
}

// Asks again as soon as it's granted, and returns the bytes that it got by its deadline.
fn send(path: Str, bytes: Size) -> Int {
  show = bandwidth.find_show(path)
  var sent = 0
  loop {
    grant = show.acquire(bytes) catch tasks.CancelReason(_) { return sent }
    sent += grant.bytes
  }
}

fn main() -> u8 {
  numbers = Env.args().map(arg => arg.to_int() else 0)
  if numbers is not [10..=100_000, 1..=56, 1..=250_000] {
    Log.line("usage: guarantee MEGABYTES_A_SECOND SENDERS REQUEST_BYTES, with at most 56 senders")
    return 2
  }

  (rate, senders, bytes) = (numbers[0] * 1_000_000, numbers[1], numbers[2])
  with Limiter = bandwidth.new(network(rate)), Large = Counter {} {
    tasks.limit_waits(run_time, () => cores.each(senders + small_shows, n => {
      if n < senders {
        Large.add(send("large", bytes))
      } else {
        _ = send("{n - senders}", small_request)
      }
    }))

    Console.print("{Large.total() * 100 / (rate / 2 * run_time.seconds())}% of its guarantee")
  }

  0
}
