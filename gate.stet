// Lets only a few threads go to the scheduler's lock at once.
//
// When hundreds of threads wait for one lock on a few cores, as they do when its holder loses its
// core, the lock's queue never drains again, and each call takes hundreds of times as long. So the
// rest wait at a gate. The first time that a thread is woken, no place is kept for it, since it may
// not run for a long time. If it's passed then, it's given a place before it's woken again.

import tasks { Notify }

const capacity = 4

// A turnstile's places come out of its gate's, since the lock can't bear any more threads.
pub const turnstile_places = capacity / 2

// Who has one of the places, or is due one. A thread is known by the bell that it waits on, and the
// turnstile's places are numbered.
type Occupant = thread(Notify) | turnstile(Int)

inline fn Occupant.bell(self) -> Notify? {
  if self is :thread(bell) { bell } else { none }
}

pub type Gate {
  inside: List<Occupant> = [],
  waiting: Deque<Notify> = Deque(),
  // These get the next places. A thread is here because it was woken, and found its place taken.
  passed: Deque<Occupant> = Deque(),
}
  claim @inside.size <= capacity
  // So no newcomer can get in ahead of a thread that has been passed.
  claim @passed.is_empty() or @inside.size == capacity

pub fn Gate.new() -> Gate { Gate {} }

// Gives a turnstile its places for good. Any that are in use go to it as they're given up.
pub fn Gate.make_room_for_turnstile(edit self) {
  claim (old @inside).is_prefix_of(@inside) and (old @passed).items().is_prefix_of(@passed.items())

  for number in 0..turnstile_places {
    place = Occupant.turnstile(number)
    if @inside.size < capacity { @inside.push(place) } else { @passed.push_back(place) }
  }
}

// If this returns false, the thread should wait for its bell and try again.
pub fn Gate.enter(edit self, bell: Notify, has_waited: Bool) -> Bool {
  claim result == ((old @inside).has(:thread(bell)) or old @inside.size < capacity)
  claim result == @inside.has(:thread(bell)) and (old @inside).is_prefix_of(@inside)
  claim (old @passed).items().is_prefix_of(@passed.items())
  claim if not result {
    (old @waiting).items().is_prefix_of(@waiting.items())
      and if has_waited and not (old @waiting).has(bell) {
        @passed.has(:thread(bell))
      } else {
        @waiting.has(bell) or @passed.has(:thread(bell))
      }
  }

  if @inside.has(:thread(bell)) { return true }
  if @inside.size < capacity {
    forget(edit @waiting, bell)
    @inside.push(:thread(bell))
    return true
  }

  // A thread that woke without being rung keeps its place in line.
  if @waiting.has(bell) or @passed.has(:thread(bell)) { return false }
  if has_waited { @passed.push_back(:thread(bell)) } else { @waiting.push_back(bell) }
  false
}

// Returns a bell to ring. A thread calls this whether or not it got in, and it's safe to repeat.
pub fn Gate.exit(edit self, bell: Notify) -> Notify? {
  // Only its own exit takes a thread's place away.
  claim every other in old @inside { other == :thread(bell) or @inside.has(other) }

  // A place that's given up goes to the thread that was passed first.
  claim if (old @inside).has(:thread(bell)) and (old @passed).first() is some(next) {
    result == next.bell() and @inside.has(next) and @passed.items() == (old @passed).items()[1..]
  }

  // If there's none, the one that has waited longest is woken.
  claim if (old @inside).has(:thread(bell)) and (old @passed).is_empty() {
    result == (old @waiting).first()
  }

  if @inside.find(:thread(bell)) is some(at) {
    _ = @inside.swap_remove(at)
  } else {
    forget(edit @waiting, bell)
    forget(edit @passed, Occupant.thread(bell))
  }

  if @inside.size == capacity { return none }
  next = @passed.pop_front() else return @waiting.pop_front()
  @inside.push(next)
  next.bell()
}

inline fn forget<T: Equal + Owned>(edit line: Deque<T>, leaver: T) {
  if not line.is_empty() { line.retain(other => other != leaver) }
}
