// Threads in a hurry, which draw their grants from loans.

import bandwidth { Branch, Limiter, ManualClock, Uplink }
import cores
import tasks
import ./traffic { take_seats, ungated }

fn two_shows(burst: Int) -> bandwidth.Shared {
  children = ["a", "b"].map(name => Branch { name, guarantee: 1, ceiling: 1000, burst })
  bandwidth.new(Uplink { rate: 1000, burst, children, allows_late_turns: true })
}

// Each isolated call counts as a thread of its own. This one takes 10 bytes in each of two
// microseconds, which gets it a loan, and then draws `more` grants of 10.
fn hurry(more: Int) {
  tasks.isolated(() => {
    show = bandwidth.find_show("a")
    for _ in 0..2 {
      ManualClock.advance(1us)
      _ = show.acquire(10)
    }

    for _ in 0..more { show.acquire(20).refund(10) }
  })
}

test "a thread in a hurry leaves the scheduler alone, and what it didn't use isn't waited for"
    with bandwidth, Limiter = two_shows(1000) {
  other = bandwidth.find_show("b")
  ManualClock.advance(1s)
  hurry(5)
  expect Limiter.ask.calls.size == 2 and Limiter.refund.calls.is_empty()

  // The clock is standing still, so this would never end if it had to wait.
  _ = other.acquire(930)
  expect tasks.limit_waits(1h, () => other.acquire(1).bytes) fails :timed_out
}

test "what a thread didn't use comes back from each of the loans that it goes round"
    with bandwidth, Limiter = two_shows(1000) {
  other = bandwidth.find_show("b")
  tasks.isolated(() => {
    shows = ["a", "b"].map(name => bandwidth.find_show(name))
    var held = List<bandwidth.Grant>()
    for n in 0..10 {
      ManualClock.advance(1us)
      held.push(shows[n % 2].acquire(4))
    }

    for grant in take held { grant.refund(1) }
  })

  // The last five came from loans, which kept their refunds.
  expect Limiter.accept.calls.size == 2 and Limiter.refund.calls.size == 5
  _ = other.acquire(970)
  expect tasks.limit_waits(1h, () => other.acquire(1).bytes) fails :timed_out
}

test "a take that a loan leaves short recalls it, so that the next one isn't"
    with bandwidth, Limiter = two_shows(1000) {
  show = bandwidth.find_show(each("a", "b"))
  hurry(5)

  // The loan is still open, or has expired.
  ManualClock.advance(each(0us, 500us))
  first = show.take_available(5000).bytes
  expect first < 930 and first + show.take_available(5000).bytes == 930
  expect show.take_available(5000).bytes == 0
}

test "a thread gets no loan while the clock stands still"
    with bandwidth, Limiter = two_shows(1000) {
  show = bandwidth.find_show("a")
  tasks.isolated(() => for _ in 0..20 { _ = show.acquire(10) })
  expect Limiter.accept.calls.is_empty()
}

test "a canceled thread draws nothing from its loan" with bandwidth, Limiter = two_shows(1000) {
  show = bandwidth.find_show("a")
  tasks.isolated(() => {
    for _ in 0..2 {
      ManualClock.advance(1us)
      _ = show.acquire(10)
    }

    expect Limiter.accept.calls.size == 1
    expect tasks.limit_waits(0s, () => show.acquire(10).bytes) fails :timed_out
  })
}

test "a canceled thread that's back at once gets no grant"
    with bandwidth, Limiter = two_shows(1000) {
  shows = ["a", "b"].map(name => bandwidth.find_show(name))
  tasks.isolated(() => {
    for show in shows {
      ManualClock.advance(1us)
      _ = show.acquire(10)
    }

    ManualClock.advance(1us)
    expect tasks.limit_waits(0s, () => shows[0].acquire(10).bytes) fails :timed_out
  })
}

type Bytes = Int where 1 <= it <= 60
type Sizes = List<Bytes> where it.size <= 8
type Threads = List<Sizes> where 2 <= it.size <= 4

// Goes round its shows, and asks for each size in turn until one has to wait. Returns the bytes
// that it was granted.
fn rush(paths: [Str], sizes: [Int]) -> Int {
  shows = paths.map(path => bandwidth.find_show(path))
  var total = 0
  for at, bytes in sizes {
    ManualClock.advance(1us)
    show = shows[at % shows.size]
    grant = tasks.limit_waits(1h, () => show.acquire(bytes)) catch :timed_out { return total }
    unused = if at % 3 == 1 { bytes / 2 } else { 0 }
    grant.refund(unused)
    total += bytes - unused
  }

  total
}

test "in any order of hurried threads, exactly the burst can be had" (
  threads: Threads,
  goes_round: Bool,
) with bandwidth {
  set_time_limit(120s)
  with Limiter = two_shows(600) {
    take_seats(each(0, ungated), "a")
    last = bandwidth.find_show("a")
    sent = simulate(
      only: [],
      () => cores.map(
        List.filled_by(threads.size, n => n),
        n => tasks.isolated(
          () => rush(if goes_round { ["a", "b"] } else { [["a", "b"][n % 2]] }, threads[n])
        ),
      ),
    ).sum()

    // So little time has passed that no bucket has gained a byte.
    expect sent <= 600
    _ = last.acquire(600 - sent)
    expect tasks.limit_waits(1h, () => last.acquire(1).bytes) fails :timed_out
  }
}
