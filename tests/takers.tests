// Shows that only take what's there, on a full uplink.

import bandwidth { Branch, Uplink }
import ./traffic { Sender, Sent, run, under }

const mb = 1_000_000
const second = 1_000_000

const hit = Branch { name: "hit", guarantee: 10 * mb, ceiling: 100 * mb, burst: mb }
const daily = Branch { ..hit, name: "daily", guarantee: 50 * mb }
const uplink = Uplink { rate: 100 * mb, burst: mb, children: [hit, daily] }

fn sent_between(path: Str, sent: [Sent], start: Int, end: Int) -> Int {
  under(path, sent).filter(each => start <= each.granted < end).sum(each => each.bytes)
}

fn expect_guarantees(of_hit: Int, of_daily: Int) {
  expect of_daily >= 98 * mb
  expect of_hit >= 19 * mb
  expect of_hit + of_daily >= 196 * mb
}

test "a show that's last in its loop gets its guarantee"
    with bandwidth, bandwidth.Limiter = bandwidth.new(uplink) {
  set_time_limit(120s)
  shows = ["hit", "daily"].map(name => bandwidth.find_show(name))
  var sent = [0, 0]
  for ms in 0..3000 {
    for at, show in shows {
      bytes = List.filled_by(8, _ => show.take_available(16_000).bytes).sum()
      if ms >= 1000 { sent[at] += bytes }
    }

    bandwidth.ManualClock.advance(1ms)
  }

  expect_guarantees(sent[0], sent[1])
}

const sleeper = Sender { path: "hit", bytes: 16_000, gap: 0, stop: 5 * second }
const taker = Sender { path: "daily", bytes: 16_000, gap: 1000, stop: 3 * second, waits: false }

test "it gets that beside sleeping borrowers too, who have it all back once it stops" {
  set_time_limit(120s)
  sent = run(uplink, List.filled(8, sleeper) + List.filled(8, taker), 0, 5 * second).sent
  expect_guarantees(
    sent_between("hit", sent, second, 3 * second),
    sent_between("daily", sent, second, 3 * second),
  )

  expect sent_between("hit", sent, 4 * second, 5 * second) >= 99 * mb
}
