// Threads give new plans while others send, in any order, and may be stopped at any of their calls.

import bandwidth { Branch, Limiter, ManualClock, NoSuchShow, Show, TooLarge, Uplink }
import cores
import sim
import tasks
import ./by_hand { earn_loan }
import ./traffic { take_seats, ungated }

type Bytes = Int where 1 <= it <= 20

// The uplink sends a byte each millisecond. Its shows, a and perhaps b, have the same burst.
fn network(burst: Int, has_b: Bool, allows_late_turns: Bool) -> Uplink {
  a = Branch { name: "a", guarantee: 500, ceiling: 1000, burst }
  children: List<Branch> = if has_b { [a, Branch { ..a, name: "b" }] } else { [a] }
  Uplink { rate: 1000, burst: 20, children, allows_late_turns }
}

// It's a request to a or b, or else a plan with or without b, whose shows have this burst.
data Job { is_plan: Bool, has_b: Bool, bytes: Bytes }

type Jobs = List<Job> where 2 <= it.size <= 4

// A sender that's left asleep fails with a timeout.
fn send(show: Show, bytes: Bytes) -> Int { tasks.limit_waits(1h, () => show.acquire(bytes)).bytes }

// A sender has to be granted, or given a reason that one of the plans bears out.
fn do_job(job: Job, plans: [Job], shows: [Show], is_late: Bool) {
  if job.is_plan {
    return bandwidth.change_plan(network(job.bytes, job.has_b, is_late))
  }

  _ = send(shows[Int(job.has_b)], job.bytes) catch error {
    match error {
      TooLarge(refusal) => expect plans.any(plan => job.bytes > plan.bytes == refusal.largest_grant)
      NoSuchShow(_) => expect job.has_b and plans.any(plan => not plan.has_b)
      else => panic("it was left asleep")
    }
  }
}

// Whoever finds a show sees the same plan as the scheduler has. Returns that plan.
fn plan_in_force() -> Job {
  a = bandwidth.find_show("a")
  b = some(bandwidth.find_show("b")) catch NoSuchShow(_) { none }
  bytes = a.largest_grant
  for show in [some(a), b].filter_map(show => show) {
    expect send(show, bytes) == bytes
    expect show.acquire(bytes + 1) fails TooLarge { bytes: bytes + 1, largest_grant: bytes }
  }

  Job { is_plan: true, has_b: b is not none, bytes }
}

test "in any order of threads, one whole plan wins, and each sender is granted or told why not" (
  jobs: Jobs,
  is_late: Bool,
) with Limiter = bandwidth.new(network(20, true, is_late)) {
  set_time_limit(120s)
  take_seats(each(0, ungated), "a")
  (shows, plans) = (["a", "b"].map(bandwidth.find_show), jobs.filter(job => job.is_plan))
  _ = shows[0].acquire(20)
  simulate(only: [], () => cores.map(jobs, job => do_job(job, plans, shows, is_late)))
  expect plans.has(plan_in_force()) or plans.is_empty()
}

test "a thread sees its own plan as soon as it has given it, while another gives the same"
    with Limiter = bandwidth.new(network(20, true, false)) {
  b = bandwidth.find_show("b")
  simulate(only: [], () => cores.each(3, _ => {
    bandwidth.change_plan(network(5, false, false))
    expect bandwidth.find_show("a").largest_grant == 5
    expect b.acquire(1) fails NoSuchShow { path: "b" }
  }))
}

test "a sender that has been refused by a new plan finds that plan"
    with Limiter = bandwidth.new(network(20, true, false)) {
  a = bandwidth.find_show("a")
  _ = a.acquire(20)
  simulate(only: [], () => cores.each(2, thread => {
    if thread == 0 { return bandwidth.change_plan(network(5, true, false)) }
    _ = a.acquire(20) catch TooLarge(_) {
      expect a.current_largest_grant() == 5 and bandwidth.find_show("b").largest_grant == 5
    }
  }))
}

test "wherever an operator is stopped, its plan is all there or not at all, and nobody oversleeps" {
  sim.set_max_delay(0ms)
  is_late = each(false, true)
  (first, next) =
    (Job { is_plan: true, has_b: true, bytes: 20 }, Job { is_plan: true, has_b: false, bytes: 5 })
  with Limiter = bandwidth.new(network(20, true, is_late)) {
    shows = ["a", "b"].map(bandwidth.find_show)
    _ = shows[0].acquire(20)
    requests = [(false, 20), (true, 3), (false, 4)].map(((has_b, bytes)) => Job {
      is_plan: false,
      has_b,
      bytes,
    })

    simulate(
      only: [:task_panic],
      () => tasks.all(
        () => tasks.map(requests, job => do_job(job, [next], shows, is_late)),
        () => {
          _ = tasks.sleep(1ms)
          tasks.isolated(() => do_job(next, [], shows, is_late)) catch tasks.StopReport(_) {}
        },
      ),
    )

    expect [first, next].has(plan_in_force())

    // The next operator isn't held up.
    do_job(first, [], shows, is_late)
    expect plan_in_force() == first
  }
}

test "wherever an operator is stopped, no old loan outlives its plan, and lending goes on"
    with bandwidth, Limiter = bandwidth.new(roomy(1000)) {
  take_seats(1, "a")
  a = bandwidth.find_show("a")
  earn_loan(a)
  simulate(
    only: [:task_panic],
    () => tasks.isolated(() => bandwidth.change_plan(roomy(500))) catch tasks.StopReport(_) {},
  )

  if a.current_largest_grant() == 500 {
    asked = Limiter.ask.calls.size
    _ = a.acquire(1)
    expect Limiter.ask.calls.size == asked + 1
  }

  ManualClock.advance(1s)
  earn_loan(a)
}

fn roomy(burst: Int) -> Uplink { Uplink { ..network(burst, true, true), burst } }
