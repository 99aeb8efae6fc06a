// Taking what's there, through the public calls.

import bandwidth { Branch, Limiter, ManualClock, NoSuchShow, Uplink }
import cores
import random
import tasks
import ./by_hand { expect_turn, set_clock, wants }
import ./traffic { Change, Sender, run, under }

const a = Branch { name: "a", guarantee: 1000, ceiling: 1000, burst: 1000 }
const b = Branch { name: "b", guarantee: 1000, ceiling: 4000, burst: 2000 }
const usual = Uplink { rate: 10_000, burst: 10_000, children: [a, b] }

test "a take gets the whole bytes that are there, and leaves the rest of a byte"
    with bandwidth, Limiter = bandwidth.new(usual) {
  expect [0, 300, 900, 900].map(most => wants("a", most)) == [0, 300, 700, 0]
  for (time, expected) in [(999us, 0), (1000us, 1), (251_500us, 250), (252_000us, 1)] {
    set_clock(time)
    expect wants("a", 900) == expected
  }
}

test "a take borrows, and is charged as an ordinary grant is"
    with bandwidth, Limiter = bandwidth.new(usual) {
  expect wants("b", 5000) == 2000
  set_clock(250ms)
  expect wants("b", 5000) == 1000
  expect_turn("b", 400, 350ms, () => {})
}

test "a take gets no more than the uplink has"
    with bandwidth, Limiter = bandwidth.new(Uplink { ..usual, rate: 2000, burst: 2500 }) {
  expect wants("a", 1000) == 1000 and wants("b", 2000) == 1500
  set_clock(100ms)
  expect wants("b", 2000) == 200
}

test "a take gets at most the largest grant" with bandwidth {
  c = Branch { name: "c", guarantee: 2000, ceiling: 2000, burst: 2000 }
  p = Branch { ..c, name: "p", burst: 1001, children: [c] }
  with Limiter = bandwidth.new(Uplink { ..usual, children: [a, b, p] }) {
    expect List.filled_by(3, _ => wants("p/c", 5000)) == [501, 500, 0]
  }
}

test "what's refunded can be taken again" with bandwidth, Limiter = bandwidth.new(usual) {
  show = bandwidth.find_show("a")
  grant = show.take_available(5000)
  expect grant.bytes == 1000
  grant.refund(600)
  expect wants("a", 5000) == 600
  show.take_available(5000).refund(0)
}

test "a take goes by the plan that's in force" with bandwidth, Limiter = bandwidth.new(usual) {
  show = bandwidth.find_show("a")
  set_clock(1s)
  bandwidth.change_plan(Uplink { ..usual, children: [Branch { ..a, burst: 5000 }, b] })
  set_clock(3s)
  expect show.take_available(9000).bytes == 3000
  set_clock(4s)

  // It stays removed even once its path has come back.
  for next in [Uplink { ..usual, children: [b] }, usual] {
    bandwidth.change_plan(next)
    for most in [1, 0] {
      expect show.take_available(most) fails NoSuchShow { path: "a" }
    }
  }
}

test "64 threads that take at once all return, and share exactly the burst"
    with bandwidth, Limiter = bandwidth.new(usual) {
  set_time_limit(120s)
  taken = simulate(
    only: [],
    () => cores.map(List.filled(64, 30), most => tasks.isolated(() => wants("a", most))),
  )

  expect taken.sorted() == List.filled(30, 0) + [10] + List.filled(33, 30)
}

test "the largest takes work under the largest limits, even past a waiting request" with bandwidth {
  (most, huge) = (1 << 56, Int.max_value())
  sleeper = Branch { name: "b", guarantee: huge / 2, ceiling: huge, burst: huge }
  shows: List<Branch> = [Branch { ..sleeper, name: "a", guarantee: huge / 4 }, sleeper]
  with Limiter = bandwidth.new(Uplink { rate: huge, burst: most, children: shows }) {
    expect wants("a", most) == most
    expect_turn("b", most, 11_719us, () => {
      set_clock(6000us)

      // With half of b's guarantee, it can go first with just under half as many bytes.
      expect wants("a", most) == 36_028_797_018_963_967
    })
  }
}

test "a canceled task takes nothing" with bandwidth, Limiter = bandwidth.new(usual) {
  most = each(0, 1, 5000)
  expect tasks.limit_waits(0s, () => wants("a", most)) fails :timed_out
  expect wants("a", 5000) == 1000
}

test "a take doesn't pass its own show's waiting request"
    with bandwidth, Limiter = bandwidth.new(usual) {
  expect wants("a", 1000) == 1000
  expect_turn(
    "a",
    1000,
    1s,
    () => for n in 1..10 {
      set_clock(n * 100ms)
      expect wants("a", 1) == 0 and wants("b", 10) == 10
    },
  )
}

// Either show can empty this uplink.
const narrow = Uplink { rate: 2000, burst: 2000, children: [Branch { ..b, name: "a" }, b] }

test "takes pass a waiting guaranteed request only as far as their share goes"
    with bandwidth, Limiter = bandwidth.new(narrow) {
  expect wants("a", 1000) == 1000 and wants("b", 1000) == 1000
  expect_turn("b", 1000, 600ms, () => {
    set_clock(100ms)
    expect wants("a", 2000) == 200
    set_clock(400ms)
    expect wants("a", 2000) == 0
  })
}

test "a take that comes before a late keeper leaves a guaranteed request its turn"
    with bandwidth, Limiter = bandwidth.new(narrow) {
  expect wants("a", 1000) == 1000 and wants("b", 1000) == 1000
  expect_turn("b", 1000, 600ms, () => {
    set_clock(600ms)
    expect wants("a", 2000) == 200 and Limiter.resume.calls.is_empty()
  })
}

// Empties the uplink and a's guarantee, and then has b wait to borrow.
fn beside_a_borrower(expected_turn: Duration, meanwhile: fn()) {
  expect wants("a", 500) == 500 and wants("b", 2000) == 1500
  expect_turn("b", 1000, expected_turn, meanwhile)
}

const uneven = Uplink {
  ..narrow,
  children: [Branch { ..b, name: "a", guarantee: 100, burst: 500 }, Branch { ..b, guarantee: 1 }],
}

test "a take passes a waiting borrower with what its guarantee holds, and no more"
    with bandwidth, Limiter = bandwidth.new(uneven) {
  beside_a_borrower(520ms, () => {
    set_clock(400ms)
    expect wants("a", 500) == 40 and wants("a", 500) == 0
  })
}

test "a borrower that's due goes before a take only if it leaves the take's guarantee room"
    with bandwidth, Limiter = bandwidth.new(uneven) {
  (time, taken, turn) = each((500ms, 50, 525ms), (520ms, 52, 526ms), (700ms, 400, 700ms))
  beside_a_borrower(turn, () => {
    set_clock(time)
    expect wants("a", 500) == taken and Limiter.resume.calls.is_empty()
  })
}

// The uplink sends a byte each microsecond.
fn random_uplink(edit rng: random.Rng, allows_late_turns: Bool) -> Uplink {
  shows = ["takes", "sleeps", "both"].map(name => Branch {
    name,
    guarantee: [1, 50_000, 150_000][rng.below(3)],
    ceiling: [150_000, 1_000_000][rng.below(2)],
    burst: 100 + rng.below(400),
  })

  acme = Branch {
    name: "acme",
    guarantee: 450_000,
    ceiling: 600_000,
    burst: 200 + rng.below(400),
    children: shows,
  }

  Uplink {
    rate: 1_000_000,
    burst: 200 + rng.below(800),
    children: shows + [acme],
    allows_late_turns,
  }
}

test "however the two calls are mixed, no ceiling is passed and no take waits" (
  seed: u32,
  allows_late_turns: Bool,
) {
  set_time_limit(120s)
  var rng = random.new(seed), senders = List<Sender>()
  end = 3000
  for folder in ["", "acme/"] {
    for (name, waits) in [("takes", false), ("sleeps", true), ("both", false), ("both", true)] {
      senders.push(Sender {
        path: "{folder}{name}",
        bytes: if waits { [1, 2, 100][rng.below(3)] } else { [5, 50, 5000][rng.below(3)] },
        gap: if waits { 5 + rng.below(15) } else { 1 + rng.below(400) },
        start: rng.below(end / 2),
        stop: end,
        unused: rng.below(2),
        waits,
      })
    }
  }

  changes = List.filled_by(rng.below(3), n => Change {
    at: (n + 1) * 1000,
    uplink: random_uplink(edit rng, allows_late_turns),
  })

  // This checks the ceilings.
  sent = run(
    random_uplink(edit rng, allows_late_turns),
    senders,
    [0, 5, 100][rng.below(3)],
    end,
    changes,
  ).sent
  taken = under("takes", sent) + under("acme/takes", sent)
  expect not taken.is_empty() and taken.all(each => each.granted == each.asked)
}
