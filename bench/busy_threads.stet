// Finds the longest take on 120 real threads, while eight more are busy with other work. Those have
// takes of their own under way, in tasks that can't run meanwhile. Nothing is ever short.

import bandwidth { Branch, Limiter, Uplink }
import cores
import tasks

const threads = 128
const busy_threads = 8
const plenty = 1_000_000_000_000

locked port Takes = Longest { note, longest }

type Longest { time: Duration = 0s }

fn Longest.note(edit self, time: Duration) { @time = max(@time, time) }

fn Longest.longest(self) -> Duration { @time }

// Takes without pause until it's canceled, and returns how long its longest take lasted.
fn keep_taking(show: bandwidth.Show) -> Duration {
  var longest = 0s
  loop {
    start = Clock.monotonic()
    _ = show.take_available(1000) catch tasks.CancelReason(_) { return longest }
    longest = max(longest, Clock.monotonic() - start)
  }
}

fn compute() {
  _ = tasks.sleep(500ms)
  start = Clock.monotonic()
  while Clock.monotonic() - start < 5s {}
}

fn run_thread(thread: Int) {
  show = bandwidth.find_show("solo")
  if thread < threads - busy_threads {
    Takes.note(keep_taking(show))
  } else {
    tasks.each_index(21, task => if task == 0 { compute() } else { _ = keep_taking(show) })
  }
}

fn main() {
  solo = Branch { name: "solo", guarantee: plenty, ceiling: plenty, burst: plenty }
  uplink = Uplink { rate: plenty, burst: plenty, children: [solo] }
  with Limiter = bandwidth.new(uplink), Takes = Longest {} {
    tasks.limit_waits(7s, () => cores.each(threads, thread => run_thread(thread)))
    Console.print("{Takes.longest().ms()} ms for the longest take")
  }
}
