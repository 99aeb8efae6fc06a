// What a grant costs in locks, on an uplink that's never full.

import bandwidth { Branch, Limiter, ManualClock, Uplink }
import tasks

fn roomy(allows_late_turns: Bool) -> bandwidth.Shared {
  show = Branch { name: "", guarantee: 1000, ceiling: 1_000_000, burst: 1_000_000 }
  children = List.filled_by(4, n => Branch { ..show, name: "{n}" })
  bandwidth.new(Uplink { rate: 1_000_000, burst: 1_000_000, children, allows_late_turns })
}

// Each thread in turn asks these shows for a grant, a microsecond apart.
fn serve(threads: Int, order: [Int]) {
  for _ in 0..threads {
    tasks.isolated(() => {
      shows = List.filled_by(4, n => bandwidth.find_show("{n}"))
      for at in order {
        ManualClock.advance(1us)
        _ = shows[at].acquire(10)
      }
    })
  }
}

test "threads that change show at each grant wait at no gate, and take no loan" with bandwidth {
  with Limiter = roomy(each(false, true)) {
    serve(each(4, 16), List.filled_by(20, n => n % 4))
    expect Limiter.enter.calls.is_empty() and Limiter.accept.calls.is_empty()
  }
}

type ShowNumber = Int where 0 <= it < 4
type Order = List<ShowNumber> where it.size <= 30
type Threads = Int where 2 <= it <= 32

test "in any order of shows, a few threads take no lock that does them no good" (
  threads: Threads,
  order: Order,
  allows_late_turns: Bool,
) with bandwidth {
  with Limiter = roomy(allows_late_turns) {
    serve(threads, order.map(each => Int(each)))
    grants = threads * order.size
    expect Limiter.enter.calls.is_empty() and Limiter.ask.calls.size <= grants
    expect Limiter.draw.calls.size <= if allows_late_turns { grants } else { 0 }

    // Only asking the same show twice running can earn a loan.
    repeats = List.filled_by(order.size, at => at > 0 and order[at] == order[at - 1])
    expect Limiter.accept.calls.size <= threads * repeats.count(each => each)
  }
}
