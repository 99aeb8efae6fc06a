import random
import tasks { Notify }

data Stage = away | inside | asleep | woken

// A task that's woken may not run for a long time, since its thread can be busy with other work.
test "a take sleeps only while another is in the middle of its call" (seed: u32) {
  var rng = random.new(seed), beside = Gate.new(), only = Turnstile.new(edit beside)
  bells = List.filled_by(6 * capacity, _ => Notify.new())
  var stages: List<Stage> = List.filled_by(bells.size, _ => :away)
  var waits = List.filled(bells.size, 0)
  for _ in 0..1000 {
    who = rng.below(bells.size)
    if stages[who] is :inside or rng.below(30) == 0 {
      (stages[who], waits[who]) = (:away, 0)
      for bell in only.exit(bells[who]) {
        stages[bells.find(bell) else panic("that's nobody's bell")] = :woken
      }
    } else if stages[who] is :away or rng.below(if stages[who] is :woken { 8 } else { 30 }) == 0 {
      // The runtime may also wake a thread whose bell wasn't rung.
      stages[who] = if only.enter(bells[who], waits[who]) { :inside } else { :asleep }
      waits[who] += 1
    }

    expect not stages.has(:asleep) or stages.has(:inside)
  }
}

test "a gate and its turnstile let in no more newcomers than the gate did alone" {
  var beside = Gate.new()
  earlier = List.filled_by(each(0..=4), _ => Notify.new())
  for bell in earlier { expect beside.enter(bell, false) }
  var only = Turnstile.new(edit beside), admitted = 0
  for bell in earlier { _ = beside.exit(bell) }
  for _ in 0..4 { admitted += Int(beside.enter(Notify.new(), false)) }
  expect admitted == 2
  for _ in 0..4 { admitted += Int(only.enter(Notify.new(), 0)) }
  expect admitted == 4
}
