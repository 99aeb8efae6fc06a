// Does for takes what a gate does for other calls, but never depends on a task that has waited.
//
// Such a task may not run again for seconds, if its thread is busy with other work. So no place is
// kept for it, and it isn't relied on to wake anyone. Instead, it goes in as soon as it runs, even
// if that makes too many. Newcomers wait meanwhile, so the lock's queue still drains.

import tasks { Notify }

// It's less than a gate's, to allow for those that push through.
const capacity = 2

// A thread is known by the bell that it waits on.
pub type Turnstile { inside: List<Notify> = [], waiting: Deque<Notify> = Deque() }
  // Nobody waits unless another thread is in the middle of its call.
  claim @waiting.is_empty() or not @inside.is_empty()

pub fn Turnstile.new() -> Turnstile { Turnstile {} }

// If this returns false, the thread should wait for its bell, and then push through.
pub fn Turnstile.enter(edit self, bell: Notify) -> Bool {
  claim result == (old @inside.size < capacity)
  claim @inside == if result { old @inside + [bell] } else { old @inside }

  has_room = @inside.size < capacity
  if has_room { @inside.push(bell) } else { @waiting.push_back(bell) }
  has_room
}

pub fn Turnstile.push_through(edit self, bell: Notify) {
  // It may have woken without being rung.
  @waiting.retain(other => other != bell)
  @inside.push(bell)
}

// Returns the bells to ring. A thread calls this whether or not it got in, and it's safe to repeat.
pub fn Turnstile.exit(edit self, bell: Notify) -> List<Notify> {
  // Only its own call puts a thread inside, and none leaves the line without being rung.
  claim every other in @inside { (old @inside).has(other) }
  claim @inside.size == old @inside.size - Int((old @inside).has(bell))
  claim every other in (old @waiting).items() {
    other == bell or @waiting.has(other) or result.has(other)
  }

  if @inside.find(bell) is some(at) {
    _ = @inside.swap_remove(at)
  } else {
    @waiting.retain(other => other != bell)
  }

  if @waiting.is_empty() or @inside.size >= capacity { return [] }
  if @inside.is_empty() { return replace(edit @waiting, Deque()).map(other => other) }
  [@waiting.pop_front() else panic("somebody is waiting")]
}
