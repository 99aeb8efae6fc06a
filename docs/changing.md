# Changing the plan

Any thread can give the limiter a new plan while senders run. Here a link fails partway through a download:

```stet
import cores
import podcasts/bandwidth { Branch, Limiter, TooLarge, Uplink }
import tasks

const mb = 1_000_000

fn network(rate: Int, burst: Int) -> Uplink {
  daily = Branch { name: "daily", guarantee: rate, ceiling: rate, burst }
  Uplink { rate, burst, children: [daily] }
}

fn send_episode(size: Size) {
  show = bandwidth.find_show("daily")
  var left = size, piece = show.largest_grant
  while left > 0 {
    grant = show.acquire(min(left, piece)) catch TooLarge(refusal) {
      piece = refusal.largest_grant
      continue
    }

    left -= grant.bytes
  }
}

fn main() {
  with Limiter = bandwidth.new(network(10 * mb, 200_000)) {
    cores.each(2, n => if n == 0 {
      send_episode(3 * mb)
    } else {
      _ = tasks.sleep(100ms)
      bandwidth.change_plan(network(2 * mb, 40_000))
    })
  }

  Console.print("sent 3 MB, the last of it more slowly")
}
```

The new plan takes effect all at once, by the limiter's time. Once the call returns, nothing is granted under the old limits, even with late turns. A bad plan fails as it would for `new`, and one with the other choice of late turns fails with the problem `:other_turns`.

- **Branches are matched by path.** One that stays keeps what its buckets hold, cut down to its new burst, and fills at its new rates. So does the uplink. A larger burst adds no tokens, and an unchanged plan changes nobody's turn.
- **A new branch starts empty.** A show that becomes a publisher, or the reverse, is removed and new.
- **Waiting requests keep their places,** and get their turns under the new limits. One that's now too large fails at once with `TooLarge`, and isn't charged.
- **A `Show` that was found earlier** works under the new limits. If the show is removed, its requests fail at once with `NoSuchShow`, uncharged. If its path comes back, senders have to find it again.
- **An earlier grant** stays good, and can be refunded once, even if its show is gone. Branches whose limits haven't changed get back what they otherwise would. Changed and new ones get nothing.
- **Guarantees** hold, within [these margins](guarantees.md#through-changes-of-plan).
