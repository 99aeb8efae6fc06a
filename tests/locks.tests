// What a grant costs in locks, on an uplink that's never full.

import bandwidth { Branch, Limiter, ManualClock, Uplink }
import tasks

fn roomy(allows_late_turns: Bool) -> bandwidth.Shared {
  show = Branch { name: "", guarantee: 1000, ceiling: 1_000_000, burst: 1_000_000 }
  children = List.filled_by(100, n => Branch { ..show, name: "{n}" })
  bandwidth.new(Uplink { rate: 1_000_000, burst: 1_000_000, children, allows_late_turns })
}

// Each thread in turn asks these shows for a grant, a microsecond apart.
fn serve(threads: Int, order: [Int]) {
  for _ in 0..threads {
    tasks.isolated(() => {
      shows = List.filled_by(100, n => bandwidth.find_show("{n}"))
      for at in order {
        ManualClock.advance(1us)
        _ = shows[at].acquire(10)
      }
    })
  }
}

test "threads that change show at each grant wait at no gate, and waste no loan" with bandwidth {
  with Limiter = roomy(each(false, true)) {
    serve(each(4, 16), List.filled_by(200, n => n % 100))
    expect Limiter.enter_gate.calls.is_empty() and Limiter.accept.calls.is_empty()
  }
}

test "a thread that's quick to go round its shows keeps a loan for each" with bandwidth {
  with Limiter = roomy(allows_late_turns: true) {
    _ = bandwidth.find_show("0")
    serve(1, List.filled_by(80, n => n % 10))

    // It asks each show twice, and the first once more, before it's known to be going round.
    expect Limiter.ask.calls.size == 21 and Limiter.accept.calls.size == 10
  }
}

type ShowNumber = Int where 0 <= it < 4
type Order = List<ShowNumber> where it.size <= 30
type Threads = Int where 2 <= it <= 32

test "in any order of shows, a few threads take no lock that does them no good" (
  threads: Threads,
  order: Order,
  allows_late_turns: Bool,
) with bandwidth {
  with Limiter = roomy(allows_late_turns) {
    serve(threads, order.map(each => Int(each)))
    grants = threads * order.size
    expect Limiter.enter_gate.calls.is_empty()
    expect Limiter.grant_at_once.calls.size + Limiter.ask.calls.size <= grants
    expect Limiter.draw.calls.size <= if allows_late_turns { grants } else { 0 }

    // Only asking a show again can earn a loan.
    expect Limiter.accept.calls.size <= threads * (order.size - Set.of(order).size)
  }
}
