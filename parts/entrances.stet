// All but the first few threads go to the scheduler by one of a few *entrances*. Each has a gate
// for `acquire`, and the first take that comes opens a turnstile beside it.

part of bandwidth

// So few threads can't swamp the scheduler's lock, and a gate would double the cost of their
// grants.
const ungated_seats = 32

type Entrance { gate: Gate, turnstile: Turnstile? = none }

inline fn entrance_of(seat: Seat?) -> Int? {
  if seat is some(own) and own >= ungated_seats {
    first_entrance + own % entrance_count
  } else {
    none
  }
}

unique type GatePass { key: Int, bell: Notify } cleanup exit_gate(key, bell)

fn exit_gate(key: Int, bell: Notify) {
  if Limiter.exit_gate(key, bell) is some(next) { next.wake_all() }
}

// A task that's canceled can't wait, so it goes around the gate. One that has passed a limit is
// stopped at its next lock, and leaving the gate takes one. So `call` has to build any Place or
// Errand before it returns.
inline fn through_gate<R: Owned>(seat: Seat?, call: fn() -> R) -> R {
  key = entrance_of(seat) else return call()
  pass = GatePass { key, bell: Notify.new() }
  var has_waited = false
  while not Limiter.enter_gate(pass.key, pass.bell, has_waited) and pass.bell.wait() is :woke {
    has_waited = true
  }

  answer = call()
  _ = take pass
  answer
}

// `tasks.isolated_yielding` can pause a take inside a turnstile, to do other work.
const turnstile_patience = 250ms

unique type TurnstilePass { key: Int, bell: Notify } cleanup exit_turnstile(key, bell)

fn exit_turnstile(key: Int, bell: Notify) {
  for next in Limiter.exit_turnstile(key, bell) { next.wake_all() }
}

// This is `through_gate` for a take. `call` mustn't wait, since other threads' takes wait for it.
inline fn through_turnstile<R: Owned>(seat: Seat?, call: nonblocking fn() -> R) -> R {
  key = entrance_of(seat) else return call()
  pass = TurnstilePass { key, bell: Notify.new() }
  var waits = 0
  while not Limiter.enter_turnstile(pass.key, pass.bell, waits) {
    if pass.bell.wait(turnstile_patience) is :canceled { break }
    waits += 1
  }

  answer = call()
  _ = take pass
  answer
}

internal fn Part.enter_gate(edit self, _key: Int, bell: Notify, has_waited: Bool) -> Bool {
  @as_entrance().gate.enter(bell, has_waited)
}

internal fn Part.exit_gate(edit self, _key: Int, bell: Notify) -> Notify? {
  @as_entrance().gate.exit(bell)
}

internal fn Part.enter_turnstile(edit self, _key: Int, bell: Notify, waits: Size) -> Bool {
  edit entrance = @as_entrance()
  if entrance.turnstile is none { entrance.turnstile = Turnstile.new(edit entrance.gate) }
  edit opened = entrance.turnstile else panic("it has been made")
  opened.enter(bell, waits)
}

internal fn Part.exit_turnstile(edit self, _key: Int, bell: Notify) -> List<Notify> {
  if edit @as_entrance().turnstile is some(opened) { opened.exit(bell) } else { [] }
}

inline fn Part.as_entrance(self) -> edit Entrance {
  if edit @role is :entrance(found) { found } else { panic("that's not an entrance's key") }
}
