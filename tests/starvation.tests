// A large request is never starved by small ones, and they aren't shut out for it.
//
// The first tests are of a bare tree, whose guaranteed requests come in step with each other and
// leave little over. The later ones go through the public calls.

import random { Rng }
import ../plan { Branch, Uplink }
import ./rig { Spells, serve }
import ./traffic { Change, Sender, Sent, largest_grant, run, under }

// The uplink sends a byte each microsecond, so sizes are also times.
const rate = 1_000_000

const largest_small = 23

// Cuts the senders' requests down to what their shows accept.
fn accepted(uplink: Uplink, senders: [Sender]) -> List<Sender> {
  senders.map(each => Sender { ..each, bytes: min(each.bytes, largest_grant(uplink, each.path)) })
}

fn borrower(name: Str, burst: Int) -> Branch { Branch { name, guarantee: 1, ceiling: rate, burst } }

fn greedy(path: Str, bytes: Int) -> Sender { Sender { path, bytes, gap: 0 } }

fn taker(path: Str, bytes: Int, gap: Int) -> Sender { Sender { path, bytes, gap, waits: false } }

// `patience` is how long it takes to fill this branch's bucket and each one below it, from what
// guaranteed requests leave over.
data Level { branch: Branch, senders: List<Sender>, patience: Int }

// Each branch has a show whose guaranteed requests come once in every one or two beats, and may
// have a small borrower.
fn level(edit rng: Rng, folder: Str, ceiling: Int, beat: Int, depth: Int) -> Level {
  var made = Level {
    branch: Branch { ..borrower("acme", [200, 500, 1000][rng.below(3)]), ceiling },
    senders: [greedy("{folder}large", 4000)],
    patience: 0,
  }

  if depth == 0 {
    made.branch.children.push(borrower("large", 1000))
  } else {
    inner = level(edit rng, "{folder}acme/", ceiling / 100 * (30 + rng.below(30)), beat, depth - 1)
    (made.senders, made.patience) = (inner.senders, inner.patience)
    made.branch.children.push(inner.branch)
    made.branch.burst *= [1, 1, 4][rng.below(3)]
  }

  unpromised = ceiling - made.branch.children[0].guarantee
  period = beat * [1, 1, 2][rng.below(3)]
  percent = rng.below(15) + if depth == 0 { 80 } else { 40 }
  bytes = unpromised * percent * period / 100 / rate
  guarantee = (bytes * rate).ceil_div(period)
  made.branch.children.push(Branch {
    name: "daily",
    guarantee,
    ceiling: [guarantee, rate][rng.below(2)],
    burst: 2 * bytes,
  })

  piece = [16, bytes][rng.below(2)]
  start = rng.below(period)
  made.senders.push(Sender {
    path: "{folder}daily",
    bytes: piece,
    clump: bytes,
    gap: period,
    start,
  })

  if folder.is_empty() or rng.below(2) == 0 {
    made.branch.children.push(borrower("hit", 50))
    made.senders.push(greedy("{folder}hit", largest_small - rng.below(20)))
  }

  made.branch.guarantee = made.branch.children.sum(child => child.guarantee)
  made.patience += made.branch.burst * rate / (ceiling - made.branch.guarantee)
  made
}

// Takes a small borrower's request off the burst of each branch that has a publisher under it.
fn tightened(branch: Branch) -> Branch {
  if branch.children.all(child => child.children.is_empty()) { return branch }
  children = branch.children.map(child => tightened(child))
  Branch { ..branch, burst: branch.burst - largest_small, children }
}

fn uplink_of(top: Branch) -> Uplink { Uplink { rate, burst: top.burst, children: top.children } }

// Every branch's limits are other ones, but none is lower. A publisher's burst may be twice as
// large.
fn loosened(edit rng: Rng, take branch: Branch) -> Branch {
  branch.ceiling += 1
  branch.burst *= 1 + rng.below(2)
  for edit child in branch.children { child = loosened(edit rng, child) }
  if branch.name == "hit" or branch.name == "large" { branch.guarantee += 1 }
  if not branch.children.is_empty() {
    branch.children.push(borrower("idle", 1))
    branch.guarantee = branch.children.sum(child => child.guarantee)
  }

  branch
}

// With `has_takes`, the small borrowers don't wait.
fn check_largest_request(
  seed: u32,
  is_clumped: Bool,
  has_changes: Bool = false,
  has_takes: Bool = false,
) {
  var rng = random.new(seed)
  beat = if is_clumped { 1000 + 1000 * (seed % 2) } else { 100 }
  made = level(edit rng, "", rate, beat, 1 + rng.below(2))
  (uplink, tight) = (uplink_of(made.branch), uplink_of(tightened(made.branch)))
  senders = accepted(uplink, made.senders[..1]) + accepted(tight, made.senders[1..])
  (large, delay) = (senders[0].path, [0, 0, 5][rng.below(3)])
  longest = 2 * made.patience + 6 * beat
  period = beat / 10 * [1, 3, 10, 10, 20, 47][rng.below(6)]
  length = [1, period / 2, period - 1][rng.below(3)]
  loose = loosened(edit rng, made.branch)
  spells = if has_changes {
    some(Spells { uplink: uplink_of(loose), length, period })
  } else {
    none
  }

  mixed = senders.map(each => if has_takes and each.path.ends_with("hit") {
    taker(each.path, each.bytes, [3, 7, 31][rng.below(3)])
  } else {
    each
  })

  served = serve(uplink, mixed, delay, 12 * longest, enough: 12, spells)
  expect served["hit"].longest_wait() <= longest

  // A clump that's larger than a burst can make a publisher overflow whatever the borrowers do. If
  // that leaves no room, or less than one small request's worth, the large one has to wait.
  if is_clumped {
    others = senders.filter(each => not each.path.ends_with("hit"))
    alone = serve(tight, others, delay, 12 * longest, enough: 12)
    if alone[large].longest_wait() > longest / 2 { return }

    // So can a burst that keeps being cut. Nor is it the changes' fault if the other plan leaves no
    // room by itself.
    if has_changes {
      other = serve(uplink_of(loose), senders, delay, 12 * longest, enough: 12)
      changing = serve(uplink, others, delay, 12 * longest, enough: 12, spells)
      if max(other[large].longest_wait(), changing[large].longest_wait()) > longest / 2 { return }
    }
  }

  expect served[large].longest_wait() <= longest
}

test "the largest request waits about as long as the leftovers take to fill its path" (seed: u32) {
  set_time_limit(120s)
  check_largest_request(seed, is_clumped: false)
}

test "the largest request isn't starved when guaranteed requests come in large clumps" (seed: u32) {
  set_time_limit(120s)
  check_largest_request(seed, is_clumped: true)
}

test "the largest request isn't starved while every limit keeps changing" (
  seed: u32,
  is_clumped: Bool,
) {
  set_time_limit(120s)
  check_largest_request(seed, is_clumped, has_changes: true)
}

test "the largest request isn't starved by small takes" (seed: u32, is_clumped: Bool) {
  set_time_limit(120s)
  check_largest_request(seed, is_clumped, has_takes: true)
}

fn with_roomy_hits(take branch: Branch) -> Branch {
  if branch.name == "hit" { branch.burst = 4000 }
  for edit child in branch.children { child = with_roomy_hits(child) }
  branch
}

// There are no large clumps here, since those never leave a whole burst to spare for such a take.
test "the largest request isn't starved by takes that want a whole burst" (seed: u32) {
  set_time_limit(120s)
  var rng = random.new(seed)
  beat = 100
  made = level(edit rng, "", rate, beat, 1 + rng.below(2))
  senders = made.senders.map(each => if each.path.ends_with("hit") {
    taker(each.path, 4000, [3, 31, 100, 1000][rng.below(4)])
  } else {
    each
  })

  // Their bursts are raised by a change of plan, so that they have no savings to spend.
  (roomy, longest) = (uplink_of(with_roomy_hits(made.branch)), 2 * made.patience + 6 * beat)
  (delay, end) = ([0, 0, 5][rng.below(3)], 12 * longest)
  spells = Spells { uplink: roomy, length: end, period: end }
  served = serve(uplink_of(made.branch), accepted(roomy, senders), delay, end, enough: 12, spells)
  expect served[senders[0].path].longest_wait() <= longest
}

test "a publisher's overflow isn't missed when its burst is raised before its next grant" {
  check_largest_request(each(865, 2620, 3069), is_clumped: true, has_changes: true)
}

// The publisher's guaranteed requests take all of its ceiling once the large request has been to
// the uplink, so that request then waits for its own guarantee.
test "a request that's held up for good costs other borrowers nothing, given safe bursts" (
  seed: u32,
) {
  set_time_limit(120s)
  var rng = random.new(seed)
  (delay, is_safe, end) = ([0, 5, 100][rng.below(3)], rng.below(2) == 0, 60_000)
  (burst, acme_burst) = if is_safe { (4 * 200 + delay + 2, 10 * 200 + delay) } else { (400, 400) }
  daily = Branch { name: "daily", guarantee: rate / 4, ceiling: rate, burst: 10_000 }
  acme = Branch {
    name: "acme",
    guarantee: daily.guarantee + 1,
    ceiling: daily.guarantee + 1,
    burst: acme_burst,
    children: [daily, borrower("large", if is_safe { 200 } else { burst })],
  }

  senders = [
    greedy("acme/large", burst),
    greedy("hit", 4 + rng.below(if is_safe { 196 } else { 20 })),
    Sender { ..greedy("acme/daily", 16), start: 1000 + rng.below(1000) },
  ]

  uplink = Uplink { rate, burst, children: [acme, borrower("hit", 10_000)] }
  served = serve(uplink, accepted(uplink, senders), delay, end)
  expect served["acme/large"].longest_wait() > end / 2
  expect served["hit"].longest_wait() <= acme_burst + 2 * burst + delay
  expect not is_safe or served.values().sum(each => each.bytes) >= end
}

test "small borrowers aren't shut out while an earmark grows to fill a very large burst" {
  daily = Branch { name: "daily", guarantee: rate / 4, ceiling: rate, burst: 10_000 }
  acme = Branch {
    name: "acme",
    guarantee: daily.guarantee + 1,
    ceiling: daily.guarantee + 1,
    burst: 32,
    children: [daily, borrower("large", 16)],
  }

  // The hit spends the uplink's savings first. After that, each late wake finds the publisher full.
  uplink = Uplink { rate, burst: 100_000, children: [acme, borrower("hit", 100_000)] }

  // Each take comes just after one, when guaranteed requests have uncovered the earmark.
  hit = each(greedy("hit", 50), taker("hit", 200, 200))
  senders = [greedy("acme/large", 16), hit, greedy("acme/daily", 16)]
  expect serve(uplink, senders, 200, 400_000)["hit"].longest_wait() <= 1000
}

test "a large request gets its turns between guaranteed requests that come in clumps" {
  daily = Branch { name: "daily", guarantee: 382_000, ceiling: 382_000, burst: 1000 }
  acme = Branch {
    name: "acme",
    guarantee: daily.guarantee + 1,
    ceiling: 420_000,
    burst: 500,
    children: [daily, borrower("large", 250)],
  }

  steady = Branch { name: "steady", guarantee: 350_000, ceiling: 350_000, burst: 1000 }
  uplink = Uplink { rate, burst: 4000, children: [acme, steady, borrower("hit", 16)] }
  senders: List<Sender> = [
    Sender { ..greedy("acme/large", 250), start: 10_000 },
    Sender { path: "acme/daily", bytes: 191, clump: 764, gap: 2000, start: 1729 },
    Sender { path: "steady", bytes: 700, clump: 700, gap: 2000, start: 1261 },
  ]

  // The publisher's leftovers pay for a request every 6,600 µs.
  others = each(senders, senders + [greedy("hit", 16)])
  expect serve(uplink, others, 0, 200_000)["acme/large"].longest_wait() <= 20_000
}

// A branch's children, and the senders of the small requests among them.
data Nest { children: List<Branch>, senders: List<Sender> = [], large: Text }

// A large request that can only borrow, under publishers whose bursts barely allow it. At every
// level, small borrowers want all that there is, and small guaranteed requests come now and then.
fn nest(edit rng: Rng, folder: Str, bytes: Int, depth: Int) -> Nest {
  show = borrower("large", bytes)
  var made = Nest { children: [show], large: "{folder}large" }
  if depth > 0 {
    made = nest(edit rng, "{folder}acme/", bytes, depth - 1)
    made.children = [
      Branch {
        name: "acme",
        guarantee: made.children.sum(child => child.guarantee),
        ceiling: rate * [1, 1, 2][rng.below(3)],
        burst: 2 * bytes + [0, 0, 3][rng.below(3)],
        children: made.children,
      },
    ]
  }

  // These use their whole guarantee, so the publisher has none left to lend.
  (small, gap) = (2 + rng.below(3), 60 + rng.below(100))
  count = 1 + rng.below(2)
  guarantee = (count * small * rate).ceil_div(gap)
  made.children.push(Branch { name: "news", guarantee, ceiling: rate, burst: 4 * count * small })
  made.senders.grow_by(count, Sender { path: "{folder}news", bytes: small, gap })
  if folder.is_empty() or rng.below(2) == 0 {
    made.children.push(Branch { ..show, name: "hit", burst: 10 })
    made.senders.push(Sender { path: "{folder}hit", bytes: 3 + rng.below(6), gap: 0 })
  }

  made
}

test "a large borrower waits about as long as each branch above it takes to save up" (seed: u32) {
  set_time_limit(120s)
  var rng = random.new(seed)
  (bytes, depth, end) = (200 + rng.below(200), 1 + rng.below(2), 12_000)
  Nest { children, senders, large } = nest(edit rng, "", bytes, depth)
  uplink = Uplink {
    rate,
    burst: 2 * bytes * [1, 1, 5][rng.below(3)],
    children,
    allows_late_turns: each(false, true),
  }

  all = senders + [Sender { path: large, bytes, gap: rng.below(500) }]
  sent = under(large, run(uplink, all, [0, 0, 5][rng.below(3)], end).sent)

  // Guaranteed requests take at most half of any ceiling.
  longest = 2 * bytes * (depth + 1)
  expect sent.all(each => each.granted - each.asked <= longest)
  expect end - (sent.last()?.granted else 0) <= 500 + longest
}

const mb = 1_000_000
const second = 1_000_000
const archive_time = 20 * second

// The archive asks for all that it may, under a publisher whose other show is busy with guaranteed
// requests. Outside it are another such show and a small borrower. The rates are in MB/s.
fn archive_network(steady: Int, daily: Int, acme: Int) -> Uplink {
  archive = Branch { name: "archive", guarantee: 1000, ceiling: 100 * mb, burst: mb }
  children: List<Branch> = [
    Branch { name: "steady", guarantee: steady * mb, ceiling: steady * mb, burst: mb },
    Branch { ..archive, name: "hit", guarantee: mb },
    Branch {
      name: "acme",
      guarantee: daily * mb + 1000,
      ceiling: acme * mb,
      burst: mb,
      children: [
        Branch { name: "daily", guarantee: daily * mb, ceiling: daily * mb, burst: mb },
        archive,
      ],
    },
  ]

  Uplink { rate: 100 * mb, burst: mb, children }
}

fn send_all(uplink: Uplink, changes: [Change] = []) -> List<Sent> {
  small = Sender { path: "steady", bytes: 16_000, gap: 0, start: 1, stop: archive_time }
  largest = largest_grant(uplink, "acme/archive")
  senders = [
    small,
    Sender { ..small, path: "hit", start: 2 },
    Sender { ..small, path: "acme/daily", start: 3 },
    Sender { ..small, path: "acme/archive", bytes: largest, start: second / 10 },
  ]

  run(uplink, senders, 0, archive_time, changes).sent
}

// This counts the request that's still waiting at the end.
fn longest_wait(path: Str, sent: [Sent]) -> Int {
  own = under(path, sent)
  max(
    own.map(each => each.granted - each.asked).max() else 0,
    archive_time - (own.last()?.granted else 0),
  )
}

fn bytes_a_second(path: Str, sent: [Sent]) -> Int {
  under(path, sent).sum(each => each.bytes) / (archive_time / second)
}

test "the largest request and every small sender get their turns on a full uplink" {
  set_time_limit(120s)
  expect_turns_for_all(send_all(archive_network(steady: 45, daily: 36, acme: 40)))
}

test "the largest request and every small sender get their turns while the plan keeps changing" {
  set_time_limit(120s)
  first = Uplink {
    ..archive_network(steady: 45, daily: 36, acme: 40),
    allows_late_turns: each(false, true),
  }

  var other = copy first
  other.children[1].ceiling = 90 * mb
  other.children.push(Branch { name: "idle", guarantee: mb, ceiling: mb, burst: mb })
  changes = List.filled_by(1999, n => Change {
    at: (n + 1) * 10_000,
    uplink: if n % 2 == 0 { other } else { first },
  })

  expect_turns_for_all(send_all(first, changes))
}

fn expect_turns_for_all(sent: [Sent]) {
  expect longest_wait("acme/archive", sent) <= 2 * second
  expect (bytes_a_second("steady", sent) + mb / 2) / mb == 45
  expect (bytes_a_second("acme/daily", sent) + mb / 2) / mb == 36
  expect bytes_a_second("hit", sent) >= 5 * mb
}

test "the largest request gets its turns when most of the uplink is spare" {
  set_time_limit(120s)
  uplink = archive_network(steady: 10, daily: 30, acme: 35)
  sent = send_all(Uplink { ..uplink, allows_late_turns: each(false, true) })
  expect longest_wait("acme/archive", sent) <= 2 * second
}
