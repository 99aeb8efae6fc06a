// Decides which waiting senders to wake. Each has a bell of its own, so a grant wakes only the
// sender that it's for. One of them, the *keeper*, also sleeps on a timer for the tree's next
// alarm.

import tasks { Notify }
import ./bucket { Micros, Positive }
import ./plan { NodeId, Plan }
import ./tree { Charge, Ticket, Tree }

// What a sender should do next: send, or sleep until its bell rings. Only the keeper gets an alarm.
pub type Step = send(Charge) | sleep(Sleep)

pub data Sleep { ticket: Ticket, bell: Notify, alarm: Int? }

data Sleeper { show: NodeId, bell: Notify }
data Keeper { ticket: Ticket, alarm: Int }

pub type Sleepers {
  tree: Tree,
  waiting: Map<Ticket, Sleeper> = Map(),
  // Grants whose senders have been woken, and haven't come for them yet.
  granted: Map<Ticket, Charge> = Map(),
  // Between calls, there's a keeper exactly when somebody is waiting.
  keeper: Keeper? = none,
  to_ring: List<Notify> = [],
}

pub fn Sleepers.new(plan: Frozen<Plan>) -> Sleepers { Sleepers { tree: Tree.new(plan) } }

pub fn Sleepers.ask(edit self, show: NodeId, bytes: Positive, now: Micros) -> Step {
  @tree.advance(now)
  if @tree.grant_at_once(show, bytes) is some(charge) { return :send(charge) }
  ticket = @tree.enqueue(show, bytes)
  @waiting[ticket] = Sleeper { show, bell: Notify.new() }
  @resume(ticket, now)
}

// A sender calls this each time that it wakes.
pub fn Sleepers.resume(edit self, ticket: Ticket, now: Micros) -> Step {
  @tree.advance(now)
  @dispatch(ticket)
  if @granted.swap_remove(ticket) is some(charge) { return :send(charge) }
  alarm = if @keeper is some(keeper) and keeper.ticket == ticket {
    some(keeper.alarm)
  } else {
    none
  }

  :sleep(Sleep { ticket, bell: @waiting[ticket].bell, alarm })
}

// Ends a wait early. If the request was granted meanwhile, that's refunded. It's safe to repeat.
pub fn Sleepers.leave(edit self, ticket: Ticket, now: Micros) {
  @tree.advance(now)
  if @remove(ticket) is some(sleeper) { @tree.withdraw(sleeper.show, ticket) }
  if @granted.swap_remove(ticket) is some(charge) {
    bytes = charge.bytes
    @tree.refund(charge, bytes)
  }

  @dispatch(none)
}

pub fn Sleepers.refund(edit self, take charge: Charge, unused: Positive, now: Micros) {
  @tree.advance(now)
  @tree.refund(charge, unused)
  @dispatch(none)
}

// Returns the bells that the last call has left for its caller to ring.
pub fn Sleepers.take_bells(edit self) -> List<Notify> { replace(edit @to_ring, []) }

// Makes every grant that's due, and sees that somebody keeps the timer. `caller` is awake already.
fn Sleepers.dispatch(edit self, caller: Ticket?) {
  while take @tree.next_grant() is some((ticket, charge)) {
    sleeper = @remove(ticket) else panic("every request in the tree has a sleeper")
    @granted[ticket] = charge
    if ticket != caller { @to_ring.push(sleeper.bell) }
  }

  due = @tree.next_due() else return

  // If the alarm has only moved later, waking the keeper now would cost as much as its waking
  // early.
  if @keeper is some(keeper) and keeper.ticket != caller and keeper.alarm <= due { return }
  ticket = @keeper?.ticket else @choose_keeper(caller)
  @keeper = Keeper { ticket, alarm: due }
  if ticket != caller { @to_ring.push(@waiting[ticket].bell) }
}

// The caller needs no wake. Failing that, the map's last entry is among the newest, so it's likely
// to wait longest before the timer has to change hands again.
fn Sleepers.choose_keeper(self, caller: Ticket?) -> Ticket {
  if caller is some(ticket) and @waiting.has(ticket) { return ticket }
  @waiting.key_at(@waiting.size - 1)
}

fn Sleepers.remove(edit self, ticket: Ticket) -> Sleeper? {
  if @keeper?.ticket == ticket { @keeper = none }
  @waiting.swap_remove(ticket)
}
