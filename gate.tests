import random
import tasks { Notify }

fn full_gate() -> (Gate, List<Notify>) {
  var full = Gate.new()
  inside = List.filled_by(capacity, _ => Notify.new())
  for bell in inside { expect full.enter(bell, false) }
  (full, inside)
}

test "a thread that's woken and finds its place taken is the next to be woken" {
  var (full, inside) = full_gate()
  (first, second, late) = (Notify.new(), Notify.new(), Notify.new())
  expect not full.enter(first, false) and not full.enter(second, false)
  expect full.exit(inside[0]) == first
  expect full.enter(late, false) and not full.enter(first, true)
  expect full.exit(late) == first
}

test "a thread that's woken and gives up passes its wake on" {
  var (full, inside) = full_gate()
  (first, second) = (Notify.new(), Notify.new())
  expect not full.enter(first, false) and not full.enter(second, false)
  expect full.exit(inside[0]) == first
  expect full.exit(first) == second
}

data Stage = away | inside | asleep | woken

test "a gate is never too full, and nobody sleeps at one that nobody will open" (seed: u32) {
  var rng = random.new(seed), only = Gate.new()
  bells = List.filled_by(3 * capacity, _ => Notify.new())
  var stages: List<Stage> = List.filled_by(bells.size, _ => :away)
  for _ in 0..300 {
    who = rng.below(bells.size)

    // A thread can be stopped at any stage, and its exit can be repeated.
    if stages[who] is :inside or rng.below(8) == 0 {
      stages[who] = :away
      if only.exit(bells[who]) is some(bell) {
        next = bells.find(bell) else panic("that's nobody's bell")
        expect stages[next] is :asleep
        stages[next] = :woken
      }
    } else if stages[who] is not :asleep {
      is_in = only.enter(bells[who], stages[who] is :woken)
      stages[who] = if is_in { :inside } else { :asleep }
    }

    expect stages.count(stage => stage is :inside) <= capacity
    expect not stages.has(:asleep) or stages.has(:inside) or stages.has(:woken)
  }
}

test "a gate turns a thread away at most twice and wakes it soon, however others cut in" (
  seed: u32,
) {
  var rng = random.new(seed), only = Gate.new()
  bells = List.filled_by(3 * capacity, _ => Notify.new())
  var stages: List<Stage> = List.filled_by(bells.size, _ => :away)
  var refusals = List.filled(bells.size, 0), exits_slept = List.filled(bells.size, 0)
  for _ in 0..1000 {
    who = rng.below(bells.size)
    if stages[who] is :inside {
      (stages[who], refusals[who], exits_slept[who]) = (:away, 0, 0)
      for other, stage in stages {
        if stage is :asleep { exits_slept[other] += 1 }
      }

      if only.exit(bells[who]) is some(bell) {
        stages[bells.find(bell) else panic("that's nobody's bell")] = :woken
      }
    } else if stages[who] is :asleep {
      // The runtime may wake a thread whose bell wasn't rung.
      if rng.below(8) == 0 and only.enter(bells[who], true) { stages[who] = :inside }
    } else if stages[who] is :away or rng.below(4) == 0 {
      // One that was woken is slow to run, so a newcomer usually gets there first.
      is_in = only.enter(bells[who], stages[who] is :woken)
      stages[who] = if is_in { :inside } else { :asleep }
      if not is_in { refusals[who] += 1 }
    }

    expect refusals.all(count => count <= 2)
    expect exits_slept.all(count => count <= 3 * bells.size)
  }
}
