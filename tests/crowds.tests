// Many senders at once.

import bandwidth { Branch, Limiter, NoSuchShow, Uplink }
import clock { Timer }
import cores
import sim
import tasks
import ./traffic { take_seats, ungated }

// 1,000 bytes a second, shared evenly by shows that are named "0", "1" and so on.
fn uplink(shows: Size, burst: Int) -> Uplink {
  children = List.filled_by(shows, n => Branch {
    name: "{n}",
    guarantee: 1000 / shows,
    ceiling: 1000,
    burst,
  })

  Uplink { rate: 1000, burst, children }
}

fn network(shows: Size, burst: Int) -> bandwidth.Shared { bandwidth.new(uplink(shows, burst)) }

shared port Timers = TimerCounts { change, most }

type TimerCounts { running: Int = 0, most_running: Int = 0 }

fn TimerCounts.change(edit self, by: Int) {
  @running += by
  @most_running = max(@most_running, @running)
}

fn TimerCounts.most(self) -> Int { @most_running }

type CountingTimer {}

CountingTimer is Timer {
  fn sleep(self, time: Duration) -> Timer.sleep {
    Timers.change(1)
    end = Timer.sleep(time)
    Timers.change(-1)
    end
  }

  forward block_core
}

test "300 sleepers share one timer, and a grant wakes no crowd" {
  sim.set_max_delay(0ms)
  shows = each(1, 10, 100)
  with Timers = TimerCounts {}, Timer = CountingTimer {}, Limiter = network(shows, 20) {
    start = Clock.monotonic()
    tasks.each_index(300, sender => {
      show = bandwidth.find_show("{sender % shows}")
      for _ in 0..4 { _ = show.acquire(10) }
    })

    // The first 20 bytes are the burst, and the uplink is never idle after that.
    expect Clock.monotonic() - start == (1200 * 10 - 20) * 1ms
    expect Timers.most() == 1

    // A grant wakes the keeper and its own sender. The keeper also wakes when a guarantee refills.
    expect Limiter.grant_at_once.calls.size == 1200 and Limiter.ask.calls.size == 1200 - 2
    expect Limiter.resume.calls.size <= 3 * 1200
  }
}

test "a change of every limit wakes only those that it turns away, and the keeper" {
  sim.set_max_delay(0ms)
  with Timers = TimerCounts {}, Timer = CountingTimer {}, Limiter = network(100, 1000) {
    _ = bandwidth.find_show("0").acquire(1000)
    (rate, shows) = (each(1000, 2000), each(100, 98))
    var next = Uplink { ..uplink(100, 999), rate }
    next.children.truncate(shows)
    (granted, _) = tasks.all(
      () => tasks.map_index(300, sender => {
        bandwidth.find_show("{sender % 100}").acquire(500).bytes catch NoSuchShow(_) { 0 }
      }),
      () => {
        _ = tasks.sleep(10ms)
        bandwidth.change_plan(next)
        _ = tasks.sleep(10ms)
        expect Limiter.resume.calls.size <= 3 * (100 - shows) + 1
      },
    )

    expect granted.sum() == 3 * shows * 500 and Timers.most() == 1
  }
}

type Bytes = Int where 1 <= it <= 20
type Patience = Int where 0 <= it <= 40

// What a sender does. One with no patience set waits as long as it takes.
data Errand { is_second_show: Bool, bytes: Bytes, unused: Bytes?, patience_ms: Patience? }

type Errands = List<Errand> where 2 <= it.size <= 6

// A grant is made at some time between `asked` and `granted`.
data Sent { bytes: Int, asked: MonotonicTime, granted: MonotonicTime }

fn run(errand: Errand) -> Sent? {
  show = bandwidth.find_show("{Int(errand.is_second_show)}")
  asked = Clock.monotonic()
  patience = if errand.patience_ms is some(ms) { ms * 1ms } else { 24h }
  grant = tasks.limit_waits(patience, () => show.acquire(errand.bytes)) catch :timed_out {
    return none
  }

  granted = Clock.monotonic()
  unused = min(errand.unused else 0, errand.bytes)
  grant.refund(unused)
  Sent { bytes: errand.bytes - unused, asked, granted }
}

test "in any order of threads, nobody is left asleep or passes the ceiling" (errands: Errands) {
  set_time_limit(120s)
  with Limiter = network(2, 20) {
    take_seats(each(0, ungated), "0")
    outcomes = simulate(only: [], () => cores.map(errands, errand => run(errand)))
    for at, errand in errands {
      expect errand.patience_ms is not none or outcomes[at] is not none
    }

    sent = outcomes.filter_map(outcome => outcome)
    for first in sent {
      for last in sent.filter(each => each.granted >= first.asked) {
        inside = sent.filter(each => each.asked >= first.asked and each.granted <= last.granted)
        expect inside.sum(each => each.bytes) <= 20 + (last.granted - first.asked).ms()
      }
    }

    // Nothing is left in line, so once the buckets have refilled, a whole burst goes at once.
    _ = tasks.sleep(1s)
    resumes = Limiter.resume.calls.size
    _ = bandwidth.find_show(each("0", "1")).acquire(20)
    expect Limiter.resume.calls.size == resumes
  }
}
