// Lets only a few threads go to the scheduler's lock at once.
//
// When hundreds of threads wait for one lock on a few cores, as they do when its holder loses its
// core, the lock's queue never drains again, and each call takes hundreds of times as long. So the
// rest wait at a gate. A place isn't kept for a thread that's woken, since it may not run for a
// long time.

import tasks { Notify }

const capacity = 4

// A thread is known by the bell that it waits on.
pub type Gate { inside: List<Notify> = [], waiting: Deque<Notify> = Deque() }

pub fn Gate.new() -> Gate { Gate {} }

// If this returns false, the thread should wait for its bell and try again. One that has waited
// already goes back to the head of the line.
pub fn Gate.enter(edit self, bell: Notify, has_waited: Bool) -> Bool {
  @forget(bell)
  if @inside.size == capacity {
    if has_waited { @waiting.push_front(bell) } else { @waiting.push_back(bell) }
    return false
  }

  @inside.push(bell)
  true
}

// Returns a bell to ring. A thread calls this whether or not it got in, and it's safe to repeat.
pub fn Gate.exit(edit self, bell: Notify) -> Notify? {
  @forget(bell)
  if @inside.size < capacity { @waiting.pop_front() } else { none }
}

inline fn Gate.forget(edit self, bell: Notify) {
  if @inside.find(bell) is some(at) {
    _ = @inside.swap_remove(at)
  } else if not @waiting.is_empty() {
    @waiting.retain(other => other != bell)
  }
}
