// A request that comes while hurried threads are drawing on loans, through the public calls.

import bandwidth { Branch, Uplink }
import random { Rng }
import ./traffic { Sender, Sent, run, under }

// The uplink sends a byte each microsecond, so sizes are also times.
const rate = 1_000_000

// What docs/guarantees.md adds to the delay.
const fixed_delay = 102

// `slow` is the sender that's being watched. `rivals` are the borrowed grants that compete with it.
data Race { slow: List<Sent>, rivals: List<Sent>, longest_wait: Int }

// Hurried shows, inside the slow one's publisher and outside it, borrow up to twice the uplink. The
// slow one asks for up to its largest grant, which is half of the uplink's burst.
fn race(edit rng: Rng, is_guaranteed: Bool) -> Race {
  (burst, timer_delay) = (200 + rng.below(400), [0, 5, 100][rng.below(3)])
  bytes = if rng.below(2) == 0 { burst } else { burst / 2 + rng.below(burst / 2) }
  borrower = Branch { name: "", guarantee: 1, ceiling: rate, burst }
  slow = Branch { ..borrower, name: "slow", guarantee: if is_guaranteed { rate / 2 } else { 1 } }
  var inside: List<Branch> = [slow], outside = List<Branch>()
  count = 2 + rng.below(5)
  end = 16_000

  // The first of these spends what the slow show starts with.
  var senders: List<Sender> = [Sender { path: "acme/slow", bytes: burst, gap: 1, stop: 1 }]
  for n in 0..count {
    is_inside = rng.below(2) == 0
    edit family = if is_inside { inside } else { outside }
    family.push(Branch { ..borrower, name: "{n}" })
    path = if is_inside { "acme/{n}" } else { "{n}" }
    senders.push(Sender { path, bytes: burst, gap: 1, stop: 1 })

    // The first two leave enough to spare for loans. The rest fill the uplink for a while.
    (start, stop) = if n < 2 { (6000, end) } else { (10_000 + rng.below(4000), end) }
    senders.push(Sender { path, bytes: 1 + rng.below(3), gap: 8 + rng.below(12), start, stop })
    if n >= 2 { senders.push(Sender { path, bytes: 3, gap: 6, start, stop }) }
  }

  senders.push(Sender {
    path: "acme/slow",
    bytes,
    gap: 2 * burst + rng.below(1000),
    start: 6500 + rng.below(500),
    stop: end - 2000,
  })

  // While a request waits for its publisher's ceiling, shows outside may borrow, and it may then
  // have to wait for the uplink too.
  is_publisher_tight = rng.below(2) == 0
  slack = if is_publisher_tight { 1 } else { 10 }
  acme = Branch {
    name: "acme",
    guarantee: slow.guarantee + count,
    ceiling: slack * rate,
    burst: 2 * slack * burst,
    children: inside,
  }

  uplink = Uplink { rate, burst: 2 * burst, children: [acme] + outside, allows_late_turns: true }
  outcome = run(uplink, senders, timer_delay, end)
  expect outcome.loans > 0
  late = outcome.sent.filter(each => each.asked >= 6000)
  ahead = if is_guaranteed { 0 } else { 3 * count }
  competing = if is_publisher_tight { under("acme", late) } else { late }
  waits = if is_publisher_tight { 2 } else { 1 }
  Race {
    slow: under("acme/slow", late),
    rivals: competing.filter(each => each.path != "acme/slow"),
    longest_wait: waits * (bytes + ahead + timer_delay + fixed_delay),
  }
}

test "no borrower draws on a loan while a guaranteed request waits" (seed: u32) {
  set_time_limit(120s)
  var rng = random.new(seed)
  Race { slow, rivals, longest_wait } = race(edit rng, is_guaranteed: true)
  expect slow.size >= 3
  for each in slow {
    expect each.granted - each.asked <= longest_wait
    expect not rivals.any(rival => each.asked < rival.granted < each.granted)
  }
}

test "a large request that borrows waits for one request of each show, whatever was lent" (
  seed: u32,
) {
  set_time_limit(120s)
  var rng = random.new(seed)
  Race { slow, longest_wait, .. } = race(edit rng, is_guaranteed: false)
  expect slow.size >= 3
  for each in slow { expect each.granted - each.asked <= longest_wait }
}

test "a large request isn't starved by small borrowers while a sibling sends a little" {
  archive = Branch { name: "archive", guarantee: 1, ceiling: rate, burst: 1000 }
  news = Branch { ..archive, name: "news", guarantee: rate / 10 }
  acme = Branch {
    ..archive,
    name: "acme",
    guarantee: rate / 2,
    burst: 2000,
    children: [archive, news],
  }

  uplink = Uplink {
    rate,
    burst: 2000,
    children: [acme, Branch { ..archive, name: "hit" }],
    allows_late_turns: each(false, true),
  }

  end = 20_000
  senders = [
    Sender { path: "acme/archive", bytes: 1000, gap: 0, stop: end },
    Sender { path: "acme/news", bytes: 10, gap: 500, stop: end },
    Sender { path: "hit", bytes: 10, gap: 0, stop: end },
  ]

  // Its own guarantee would take 1,000 s for each request. The publisher and then the uplink each
  // take 1,000 us to save up for one, and the sibling sends at most 50 bytes meanwhile.
  large = under("acme/archive", run(uplink, senders, 0, end).sent)
  expect large.size >= 10 and large.all(each => each.granted - each.asked <= 2050)
}
