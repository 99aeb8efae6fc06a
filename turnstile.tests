import random
import tasks { Notify }

data Stage = away | inside | asleep | woken

// A task that's woken may not run for a long time, since its thread can be busy with other work.
test "a take sleeps only while another is in the middle of its call" (seed: u32) {
  var rng = random.new(seed), only = Turnstile.new()
  bells = List.filled_by(6 * capacity, _ => Notify.new())
  var stages: List<Stage> = List.filled_by(bells.size, _ => :away)
  for _ in 0..1000 {
    who = rng.below(bells.size)
    if stages[who] is :inside or rng.below(30) == 0 {
      stages[who] = :away
      for bell in only.exit(bells[who]) {
        stages[bells.find(bell) else panic("that's nobody's bell")] = :woken
      }
    } else if stages[who] is :away {
      stages[who] = if only.enter(bells[who]) { :inside } else { :asleep }
    } else if rng.below(if stages[who] is :woken { 8 } else { 30 }) == 0 {
      // The runtime may wake a thread whose bell wasn't rung.
      only.push_through(bells[who])
      stages[who] = :inside
    }

    expect not stages.has(:asleep) or stages.has(:inside)
  }
}
