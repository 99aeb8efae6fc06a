// Does for takes what a gate does for other calls, but never depends on a task that has waited.
//
// Such a task may not run again for seconds, if its thread is busy with other work. So no place is
// kept for it, and it isn't relied on to wake anyone. Instead, each wait lets it past one more
// thread inside, so that newcomers can't keep it out.

import tasks { Notify }
import ./gate { Gate }

const capacity = gate.turnstile_places

// A thread is known by the bell that it waits on.
pub type Turnstile { inside: List<Notify> = [], waiting: Deque<Notify> = Deque() }
  // Nobody waits unless another thread is in the middle of its call.
  claim @waiting.is_empty() or not @inside.is_empty()

pub fn Turnstile.new(edit beside: Gate) -> Turnstile {
  beside.make_room_for_turnstile()
  Turnstile {}
}

// If this returns false, the thread should wait for its bell and try again.
pub fn Turnstile.enter(edit self, bell: Notify, waits: Size) -> Bool {
  claim result == (old @inside.size < capacity + waits)
  claim @inside == if result { old @inside + [bell] } else { old @inside }

  // It may have woken without being rung.
  if waits > 0 { @waiting.retain(other => other != bell) }
  has_room = @inside.size < capacity + waits
  if has_room {
    @inside.push(bell)
  } else if waits > 0 {
    @waiting.push_front(bell)
  } else {
    @waiting.push_back(bell)
  }

  has_room
}

// Returns the bells to ring. A thread calls this whether or not it got in, and it's safe to repeat.
pub fn Turnstile.exit(edit self, bell: Notify) -> List<Notify> {
  // Only its own call puts a thread inside, and none leaves the line without being rung.
  claim every other in @inside { (old @inside).has(other) }
  claim @inside.size == old @inside.size - Int((old @inside).has(bell))
  claim every other in (old @waiting).items() {
    other == bell or @waiting.has(other) or result.has(other)
  }

  if @inside.find(bell) is some(at) {
    _ = @inside.swap_remove(at)
  } else {
    @waiting.retain(other => other != bell)
  }

  if @waiting.is_empty() or @inside.size >= capacity { return [] }
  if @inside.is_empty() { return replace(edit @waiting, Deque()).map(other => other) }
  [@waiting.pop_front() else panic("somebody is waiting")]
}
