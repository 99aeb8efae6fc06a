// Makes every grant and loan, and takes back what isn't used. Nothing else can make a Charge or
// change a bucket, so the ceilings hold whatever the scheduler decides.
//
// The ceilings set a whole loan aside, and are charged when it closes, which is when it's repaid or
// expires. So they count its bytes late, by at most `loan_time`, and never early. The guarantees
// pay for it at once, as they would for one large grant. Unless the plan allows late turns, there
// are no loans.

import ./bucket { Micros, Positive, last_micro, tokens_per_byte }
import ./heirs { Heirs }
import ./meters { At, Bill, Credit, Meters, within_burst }
import ./plan { NodeId, Plan, Tenant, root }
import ./revision { Revision, keeps_paths, stays }

// In microseconds.
pub const loan_time = 100

// A refund has to come back in full only for this many grants, and each loan has at least one.
const closings_kept = 512

// What a grant took from the tree. It can't be copied, and a refund uses it up. `guarantor` is the
// height of the lowest node whose guarantee paid.
pub unique type Charge {
  pub readonly bytes: Positive,
  pub readonly show: NodeId,
  born: Int,
  pub readonly guarantor: Size,
  serial: Int,
  pub readonly is_from_loan: Bool = false,
}

// Moves some of its bytes to a charge of their own, which can be refunded separately.
pub fn Charge.split_off(edit self, bytes: Positive) -> Charge {
  require bytes < @bytes
  claim result.bytes == bytes and @bytes == old @bytes - bytes
  claim result.show == @show and result.serial == @serial

  @bytes -= bytes
  Charge {
    bytes,
    show: @show,
    born: @born,
    guarantor: @guarantor,
    serial: @serial,
    is_from_loan: @is_from_loan,
  }
}

// Names a desk, which is where a thread keeps one loan.
pub type DeskId = Size

type Bytes = Int where it >= 0

// Its thread draws on one copy of this, and the ledger keeps another as it was made. A loan can
// be handed in any number of times, and is only repaid once.
pub type Loan {
  pub readonly desk: DeskId,
  pub readonly show: NodeId,
  pub readonly born: Int,
  guarantor: Size,
  pub readonly serial: Int,
  bytes: Positive,
  pub readonly left: Bytes,
  pub readonly expires: Micros,
  pub readonly last_used: Micros,
}

// Grants part of the loan, if it covers this request.
pub inline fn Loan.draw(edit self, show: NodeId, bytes: Positive, now: Micros) -> Charge? {
  claim (result is not none) == (show == @show and bytes <= old @left and now <= @expires)
  claim if result is some(charge) {
    charge.show == show
      and charge.bytes == bytes
      and charge.is_from_loan
      and charge.born == @born
      and @has_paid(charge)
      and @left == old @left - bytes
      and @last_used >= now
  } else {
    @left == old @left
  }

  claim @last_used >= old @last_used and @is_copy_of(old self)

  if show != @show or bytes > @left or now > @expires { return none }
  @left -= bytes
  @last_used = max(@last_used, now)
  Charge { bytes, show, born: @born, guarantor: @guarantor, serial: @serial, is_from_loan: true }
}

pub fn Loan.is_used(self) -> Bool { @left < @bytes }

pub fn Loan.has_paid(self, charge: Charge) -> Bool { charge.serial == @serial }

pub fn Loan.refund(edit self, take charge: Charge, unused: Positive) {
  require @has_paid(charge), unused <= charge.bytes
  claim @left == old @left + unused and @last_used == old @last_used and @is_copy_of(old self)

  @left += unused
}

// What's kept until a loan is repaid. `closing` is the serial under which the ceilings were charged
// for it.
type Lent { loan: Loan, closing: Int? = none }

data Closing { loan: Int, serial: Int }

// A line in the history that proofs keep. A grant has one, and so does a loan once it closes.
// What's given back has negative bytes, and the serial and time of the line that it's taken from.
pub data Entry { show: NodeId, bytes: Int, serial: Int, time: Micros }

// When a serial was given out. `charged` is a loan's closing, or else the serial itself.
data Stamp { time: Micros, charged: Int }

// A plan that's no longer in force, with the serial and the time of the change that ended it.
pub data Era { plan: Frozen<Plan>, serial: Int, end: Micros }

pub type Ledger {
  pub readonly meters: Meters,
  // Numbers the grants, loans and closings. It's next to the meters' time, since a grant writes
  // both.
  next_serial: Int = 0,
  by_desk: List<Lent?> = [],
  // The desks whose loans haven't closed, oldest first.
  open: List<DeskId> = [],
  closings: Deque<Closing> = Deque(),
  heirs: Heirs,
  history: ProofOnly<List<Entry>> = proof_only([]),
  stamps: ProofOnly<List<Stamp>> = proof_only([]),
  eras: ProofOnly<List<Era>> = proof_only([]),
}
  // With exact turns, every byte is charged as it's granted, by a time that never goes back.
  claim @meters.plan.allows_late_turns or every desk in @by_desk { desk is none }
  // Each ceiling has set aside just the open loans that pass through it.
  claim every id in 0..@meters.plan.size() {
    @meters.reading(id).set_aside == lent(@by_desk, @meters.plan, id, 0)
  }
  // Whatever a branch has sent since any serial is still owed, or has been paid for by its limits.
  claim every id in 0..@meters.plan.size() {
    every since, stamp in @stamps {
      sent_since(@history, @meters.plan, id, since) * tokens_per_byte
        <= @meters.owed(id, since)
          + @meters.plan.limits_of(id).ceiling * (@meters.now - stamp.time)
          + carried(@eras, @meters.plan, id, since, stamp.time)
    }
  }
  // Only bytes that are given back ever stop counting.
  claim every pub method except [repay, refund, change] { @counts_no_less(old self) }
  claim every pub method except [change] { identical(@eras, old @eras) }
  claim every pub method except [advance] { @meters.now == old @meters.now }
  // A loan that has been repaid is never awaited again.
  claim every pub method {
    @next_serial >= old @next_serial and every loan: Loan {
      if loan.serial < old @next_serial and not (old self).awaits(loan) { not @awaits(loan) }
    }
  }
  claim @heirs.are_gone_from(@meters.plan)
  // The rest tie the history to the real fields.
  claim @stamps.size == @next_serial
  claim every serial, stamp in @stamps {
    stamp.time <= @meters.now and serial <= stamp.charged < @stamps.size
  }
  claim every later in 0..@stamps.size {
    every earlier in 0..later { @stamps[earlier].time <= @stamps[later].time }
  }
  claim every entry in @history { @stamps.get(entry.serial)?.time == entry.time }
  claim every era in @eras { @stamps.get(era.serial)?.time == era.end }
  claim every closing in @closings { is_charged_by(@stamps, closing.loan, closing.serial) }
  claim every desk in @by_desk {
    if desk is some(held) {
      is_charged_by(@stamps, held.loan.serial, held.closing else held.loan.serial)
    }
  }

pub fn Ledger.new(plan: Frozen<Plan>) -> Ledger {
  Ledger { meters: Meters.new(plan), heirs: Heirs.new() }
}

// A show has to be located before it's given a grant or a loan.
pub inline fn Ledger.locate(edit self, show: NodeId) -> At { @meters.locate(show) }

// A loan that expires before it's repaid has to be taken as all used, until it's known not to be.
pub inline fn Ledger.advance(edit self, now: Micros) {
  claim @meters.now == max(old @meters.now, now) and @counts_no_less(old self)

  while @open.first() is some(desk) and @lent_to(desk).loan.expires <= now {
    invariant old @meters.now <= @meters.now <= max(old @meters.now, now)
      and @counts_no_less(old self)

    Loan { bytes, expires, .. } = @lent_to(desk).loan
    @meters.advance(expires)
    @close(desk, bytes)
  }

  @meters.advance(now)
}

// Grants `bytes`, if every ceiling on the show's path has room.
pub inline fn Ledger.grant(edit self, show: NodeId, bytes: Positive, guarantor: Size) -> Charge? {
  claim (result is not none) == (old @meters).path_has_room(show, bytes)
  claim if result is some(charge) {
    charge.show == show
      and charge.bytes == bytes
      and charge.guarantor == guarantor
      and @payer(charge) == show
      and @time_of(charge) == @meters.now
      and @counts(old self, show, bytes, @meters.now)
      and @meters.is_path_charged(
        old @meters,
        show,
        Bill { sent: bytes, guaranteed: bytes, guarantor },
        charge.serial,
      )
  } else {
    identical(self, old self)
  }

  if not @meters.has_room(show, bytes) { return none }
  serial = @take_serial()
  @meters.charge(show, Bill { sent: bytes, guaranteed: bytes, guarantor }, serial)
  @meters.tidy()
  @history = proof_only(@history + [Entry { show, bytes, serial, time: @meters.now }])
  Charge { bytes, show, born: @meters.plan.born(show), guarantor, serial }
}

// Lends `bytes`, if the plan allows late turns and every ceiling on the show's path has room. A
// desk can have only one loan at a time.
pub fn Ledger.lend(
  edit self,
  desk: DeskId,
  show: NodeId,
  bytes: Positive,
  guarantor: Size,
) -> Loan? {
  claim if result is some(loan) {
    loan.show == show
      and loan.born == @meters.plan.born(show)
      and @awaits(loan)
      and loan.left == bytes
      and loan.expires <= @meters.now + loan_time
      and @counts(old self, show, bytes, loan.expires)
      and @meters.is_path_charged(
        old @meters,
        show,
        Bill { set_aside: bytes, guaranteed: bytes, guarantor },
        loan.serial,
      )
  } else {
    @counts_the_same(old self)
  }

  if not @meters.plan.allows_late_turns { return none }
  @by_desk.grow_to(desk + 1, none)
  if @by_desk[desk] is not none or not @meters.has_room(show, bytes) { return none }
  (serial, now) = (@take_serial(), @meters.now)
  @meters.charge(show, Bill { set_aside: bytes, guaranteed: bytes, guarantor }, serial)
  expires = min(now + loan_time, last_micro)
  born = @meters.plan.born(show)
  loan = Loan { desk, show, born, guarantor, serial, bytes, left: bytes, expires, last_used: now }
  @by_desk[desk] = Lent { loan }
  @open.push(desk)
  loan
}

// Takes back what's left of a loan that nobody will draw on again. The time has to have reached its
// last use. Returns false if it has been repaid already.
pub fn Ledger.repay(edit self, loan: Loan) -> Bool {
  require @meters.now >= loan.last_used
  claim result == (old self).awaits(loan) and not @awaits(loan)
  claim if not result { identical(self, old self) }
  claim identical(@meters.plan, old @meters.plan)
  claim every id in 0..@meters.plan.size() {
    every start in 0..=@meters.now {
      @counted(id, start)
        >= (old self).counted(id, start)
          - if (old self).has_counted(loan, id, start) { loan.left } else { 0 }
    }
  }

  if @by_desk[loan.desk]?.loan.serial != loan.serial { return false }
  closing = @lent_to(loan.desk).closing
  Loan { show, guarantor, serial, bytes, .. } = @lent_to(loan.desk).loan
  if closing is none { @close(loan.desk, bytes - loan.left) }
  @by_desk[loan.desk] = none
  if loan.left > 0 {
    credit = Credit {
      bytes: loan.left,
      guarantor,
      ceiling_serial: closing,
      guarantee_serial: serial,
    }

    _ = @meters.refund(show, credit)
    if closing is not none {
      @history = proof_only(@history + [refund_entry(@stamps, show, loan.left, serial)])
    }
  }

  true
}

// The lowest node that paid for a grant and is still there, which is usually its show.
pub inline fn Ledger.payer(self, charge: Charge) -> NodeId {
  claim if charge.show < @meters.plan.size() and charge.born == @meters.plan.born(charge.show) {
    result == charge.show
  }

  show = Tenant { id: charge.show, born: charge.born }
  if @meters.plan.has(show) { show.id } else { @heirs.of(show) }
}

// Gives the unused part of a grant back to the buckets that paid for it. Returns the bytes that
// every ceiling above its payer got back.
pub fn Ledger.refund(edit self, take charge: Charge, unused: Positive) -> Int {
  require unused <= charge.bytes, 0 <= charge.serial < @next_serial
  claim identical(@meters.plan, old @meters.plan)
  claim every id in 0..@meters.plan.size() {
    every start in 0..=@meters.now {
      @counted(id, start)
        >= (old self).counted(id, start)
          - if @meters.plan.is_within(@payer(charge), id) and start <= @time_of(charge) {
            unused
          } else {
            0
          }
    }
  }

  credit = Credit {
    bytes: unused,
    guarantor: charge.guarantor,
    ceiling_serial: if charge.is_from_loan { @closing_of(charge.serial) } else { charge.serial },
    guarantee_serial: charge.serial,
  }

  payer = @payer(charge)
  @history = proof_only(@history + [refund_entry(@stamps, payer, unused, charge.serial)])
  @meters.refund(payer, credit)
}

pub inline fn Ledger.thin_out(edit self, at: At) {
  claim @counts_the_same(old self)

  @meters.thin_out(at)
}

// The loans that haven't been repaid, as they were made.
pub fn Ledger.loans(self) -> List<Loan> { @by_desk.filter_map(desk => desk?.loan) }

// Puts a new plan in force from now on. Every loan has to have been repaid.
pub fn Ledger.change(edit self, revision: Revision) {
  require revision.before == @meters.plan, every desk in @by_desk { desk is none }
  claim identical(@meters.plan, revision.after)
  claim @meters.plan.allows_late_turns == old @meters.plan.allows_late_turns
  claim every id in 0..@meters.plan.size() {
    @meters.reading(id) == (old @meters).reading(id).after(revision, id)
  }

  // A branch that stays has sent just as much, and may send no more. A new one starts with neither.
  claim every id in 0..@meters.plan.size() {
    every start in 0..=@meters.now {
      if revision.keeps(id) {
        @counted(id, start) == (old self).counted(id, start)
          and @allowed(id, start) == (old self).allowed(id, start)
      } else {
        @counted(id, start) == 0 and @allowed(id, start) == 0
      }
    }
  }

  // So an earlier grant is refunded only to branches that it still counts against.
  claim every charge: Charge {
    if charge.born <= revision.before.version {
      @payer(charge) == root or @payer(charge) == revision.lowest_kept((old self).payer(charge))
    }
  }

  serial = @take_serial()
  @heirs.revise(revision, @meters)
  @meters.change(revision, serial)
  @eras = proof_only(@eras + [Era { plan: revision.before, serial, end: @meters.now }])

  // Ids are used again, so a removed show's bytes now count as its survivor's.
  @history =
    proof_only(@history.map(entry => Entry { ..entry, show: revision.lowest_kept(entry.show) }))
  prove every id in 0..@meters.plan.size() {
    every entry in old @history {
      @meters.plan.is_within(revision.lowest_kept(entry.show), id)
        == (revision.keeps(id) and revision.before.is_within(entry.show, id))
    }
  } by {
    keeps_paths(revision, entry.show, id)
  }
}

fn Ledger.close(edit self, desk: DeskId, used: Int) {
  require @by_desk.get(desk) is some(some(held))
    and held.closing is none
    and 0 <= used <= held.loan.bytes
  spec was = (old self).lent_to(desk).loan
  claim @meters.now == old @meters.now and identical(@meters.plan, old @meters.plan)
  claim every other: Loan { @awaits(other) == (old self).awaits(other) }
  claim @by_desk.size == old @by_desk.size
    and @lent_to(desk).loan == was
    and @next_serial > old @next_serial
  claim every id in 0..@meters.plan.size() {
    every start: Micros {
      @counted(id, start)
        == (old self).counted(id, start)
          + counts_for(@meters.plan, was.show, used, @meters.now, id, start)
          - counts_for(@meters.plan, was.show, was.bytes, was.expires, id, start)
    }
  }

  loan = @lent_to(desk).loan
  serial = @take_serial()
  @by_desk[desk] = Lent { loan, closing: serial }
  @open.retain(other => other != desk)
  if @closings.size == closings_kept { _ = @closings.pop_front() }
  @closings.push_back(Closing { loan: loan.serial, serial })
  @meters.charge(loan.show, Bill { sent: used, set_aside: -loan.bytes }, serial)
  @history =
    proof_only(@history + [Entry { show: loan.show, bytes: used, serial, time: @meters.now }])
  @stamps =
    proof_only(@stamps.with_item_at(loan.serial, Stamp { ..@stamps[loan.serial], charged: serial }))
}

// The serial under which the ceilings paid for a loan. If that has been forgotten, this is an
// earlier one, which can only make a refund smaller.
fn Ledger.closing_of(edit self, loan: Int) -> Int {
  require 0 <= loan < @next_serial
  claim is_charged_by(@stamps, loan, result) and @next_serial >= old @next_serial
  claim every other: Loan { @awaits(other) == (old self).awaits(other) }
  claim @meters.now == old @meters.now and identical(@meters.plan, old @meters.plan)
  claim every id in 0..@meters.plan.size() {
    every start in 0..=@meters.now { @counted(id, start) >= (old self).counted(id, start) }
  }

  // A refund comes here because its loan has been handed in, but it may have got here first.
  if @open.first_where(desk => @lent_to(desk).loan.serial == loan) is some(desk) {
    @close(desk, @lent_to(desk).loan.bytes)
  }

  for at in reverse 0..@closings.size {
    if @closings[at].loan == loan { return @closings[at].serial }
  }

  loan
}

inline fn Ledger.lent_to(self, desk: DeskId) -> Lent {
  @by_desk[desk] else panic("this desk has a loan")
}

inline fn Ledger.take_serial(edit self) -> Int {
  @stamps = proof_only(@stamps + [Stamp { time: @meters.now, charged: @next_serial }])
  @next_serial += 1
  @next_serial - 1
}

// Whether they're the same loan, however much has been drawn on each.
pub spec fn Loan.is_copy_of(self, other: Loan) -> Bool {
  self == Loan { ..other, left: @left, last_used: @last_used }
}

// The bytes that count against a branch in the stretch of time from `start` until now. They're what
// was granted in it and not given back, and the same for each loan that could be drawn on in it.
pub spec fn Ledger.counted(self, branch: NodeId, start: Micros) -> Int {
  plan = @meters.plan
  @history.sum(entry => counts_for(plan, entry.show, entry.bytes, entry.time, branch, start))
    + lent(@by_desk, plan, branch, start)
}

// The most tokens that a branch may send from `start` until now.
pub spec fn Ledger.allowed(self, branch: NodeId, start: Micros) -> Int {
  allowance(@eras, @meters.plan, branch, start, @meters.now)
}

// The burst that a branch had at `start`, plus each ceiling times the time that it was in force.
// One that came later had no burst. `plan` followed the `eras`, and was in force until `end`.
spec fn allowance(
  eras: [Era],
  plan: Frozen<Plan>,
  branch: NodeId,
  start: Micros,
  end: Micros,
) -> Int {
  if branch >= plan.size() { return 0 }
  limits = plan.limits_of(branch)
  if eras.last() is some(last) and last.end >= start {
    earlier = allowance(eras[..eras.size - 1], last.plan, branch, start, last.end)
    limits.ceiling * (end - last.end) + if stays(last.plan, plan, branch) { earlier } else { 0 }
  } else {
    limits.ceiling * (end - start) + limits.burst * tokens_per_byte
  }
}

// How many more tokens a branch's earlier limits allowed than those in `plan` would have, since a
// serial that was given out at `time`.
spec fn carried(eras: [Era], plan: Frozen<Plan>, branch: NodeId, since: Int, time: Micros) -> Int {
  opaque

  claim result == 0 or (eras.last() is some(latest) and latest.serial >= since)

  last = eras.last() else return 0
  if last.serial < since or branch >= plan.size() { return 0 }
  instead = worth(plan, branch, last.end - time)
  if not stays(last.plan, plan, branch) { return -instead }
  carried(eras[..eras.size - 1], last.plan, branch, since, time)
    + worth(last.plan, branch, last.end - time)
    - instead
}

// The tokens that one plan allows a branch in a stretch of time.
spec fn worth(plan: Frozen<Plan>, branch: NodeId, length: Int) -> Int {
  if branch >= plan.size() { return 0 }
  limits = plan.limits_of(branch)
  limits.burst * tokens_per_byte + limits.ceiling * length
}

// Whether a show has just these bytes more than it had before, and they can be sent until `time`.
pub spec fn Ledger.counts(self, before: Ledger, show: NodeId, bytes: Int, time: Micros) -> Bool {
  identical(@meters.plan, before.meters.plan) and every id in 0..@meters.plan.size() {
    every start: Micros {
      @counted(id, start)
        == before.counted(id, start) + counts_for(@meters.plan, show, bytes, time, id, start)
    }
  }
}

// Whether nothing has been charged or given back.
pub spec fn Ledger.counts_the_same(self, before: Ledger) -> Bool {
  identical(@meters.plan, before.meters.plan) and every id in 0..@meters.plan.size() {
    every start: Micros { @counted(id, start) == before.counted(id, start) }
  }
}

pub spec fn Ledger.counts_no_less(self, before: Ledger) -> Bool {
  identical(@meters.plan, before.meters.plan) and every id in 0..@meters.plan.size() {
    every start: Micros { @counted(id, start) >= before.counted(id, start) }
  }
}

// When the ceilings were charged for a grant.
pub spec fn Ledger.time_of(self, charge: Charge) -> Micros { time_charged(@stamps, charge.serial) }

pub spec fn Ledger.awaits(self, loan: Loan) -> Bool {
  @by_desk.get(loan.desk) is some(some(held)) and held.loan.serial == loan.serial
}

// Whether a loan that hasn't been repaid is among the bytes that are `counted`.
pub spec fn Ledger.has_counted(self, loan: Loan, branch: NodeId, start: Micros) -> Bool {
  @by_desk.get(loan.desk) is some(some(held))
    and @meters.plan.is_within(held.loan.show, branch)
    and (held.closing is none or start <= time_charged(@stamps, loan.serial))
}

spec fn counts_for(
  plan: Frozen<Plan>,
  show: NodeId,
  bytes: Int,
  time: Micros,
  branch: NodeId,
  start: Micros,
) -> Int {
  if plan.is_within(show, branch) and time >= start { bytes } else { 0 }
}

spec fn lent(by_desk: [Lent?], plan: Frozen<Plan>, branch: NodeId, start: Micros) -> Int {
  by_desk.sum(desk => if desk is some(held) and held.closing is none {
    counts_for(plan, held.loan.show, held.loan.bytes, held.loan.expires, branch, start)
  } else {
    0
  })
}

spec fn sent_since(history: [Entry], plan: Frozen<Plan>, branch: NodeId, since: Int) -> Int {
  history.sum(entry => if plan.is_within(entry.show, branch) and entry.serial >= since {
    entry.bytes
  } else {
    0
  })
}

// Whether a grant or a loan was charged under this serial or a later one.
spec fn is_charged_by(stamps: [Stamp], made: Int, serial: Int) -> Bool {
  stamps.get(made) is some(stamp) and serial <= stamp.charged
}

spec fn time_charged(stamps: [Stamp], serial: Int) -> Micros {
  stamps.get(stamps.get(serial)?.charged else -1)?.time else 0
}

spec fn refund_entry(stamps: [Stamp], show: NodeId, bytes: Positive, serial: Int) -> Entry {
  Entry {
    show,
    bytes: -bytes,
    serial: stamps.get(serial)?.charged else 0,
    time: time_charged(stamps, serial),
  }
}

proof fn within_allowance(
  eras: [Era],
  plan: Frozen<Plan>,
  branch: NodeId,
  start: Micros,
  end: Micros,
  since: Int,
  time: Micros,
) {
  require start <= time, every era in eras { (era.serial >= since) == (era.end >= start) }
  claim worth(plan, branch, end - time) + carried(eras, plan, branch, since, time)
    <= allowance(eras, plan, branch, start, end)

  if eras.last() is some(last) {
    within_allowance(eras[..eras.size - 1], last.plan, branch, start, last.end, since, time)
  }
}

// No branch ever sends more than its ceilings and burst allow, over any stretch of time.
pub proof fn keeps_ceiling(ledger: Ledger, branch: NodeId, start: Micros) {
  require branch < ledger.meters.plan.size() and start <= ledger.meters.now

  spec limits = ledger.meters.plan.limits_of(branch)
  claim ledger.counted(branch, start) <= ledger.allowed(branch, start) / tokens_per_byte

  // If the plan hasn't changed in that time, this is all that it comes to.
  claim if ledger.eras.all(era => era.end < start) {
    ledger.counted(branch, start)
      <= limits.burst + limits.ceiling * (ledger.meters.now - start) / 1_000_000
  }

  spec plan = ledger.meters.plan
  spec since = ledger.stamps.find_where(stamp => stamp.time >= start) else ledger.stamps.size
  within_burst(ledger.meters, branch, since)
  prove lent(ledger.by_desk, plan, branch, start) <= lent(ledger.by_desk, plan, branch, 0)

  // Serials rise with time, so the stretch begins at one of them.
  prove every entry in ledger.history { (entry.serial >= since) == (entry.time >= start) }
  spec time = ledger.stamps.get(since)?.time else ledger.meters.now
  within_allowance(ledger.eras, plan, branch, start, ledger.meters.now, since, time)
}
