// A sender that asks for all that its show accepts, under a publisher whose other show is busy with
// guaranteed requests. Outside it are another such show and a small borrower.

import bandwidth { Branch, Uplink }
import ./traffic { Change, Sender, Sent, largest_grant, run, under }

const mb = 1_000_000
const second = 1_000_000
const end = 20 * second

// The rates are in MB/s.
fn network(steady: Int, daily: Int, acme: Int) -> Uplink {
  archive = Branch { name: "archive", guarantee: 1000, ceiling: 100 * mb, burst: mb }
  children: List<Branch> = [
    Branch { name: "steady", guarantee: steady * mb, ceiling: steady * mb, burst: mb },
    Branch { ..archive, name: "hit", guarantee: mb },
    Branch {
      name: "acme",
      guarantee: daily * mb + 1000,
      ceiling: acme * mb,
      burst: mb,
      children: [
        Branch { name: "daily", guarantee: daily * mb, ceiling: daily * mb, burst: mb },
        archive,
      ],
    },
  ]

  Uplink { rate: 100 * mb, burst: mb, children }
}

fn send_all(uplink: Uplink, changes: [Change] = []) -> List<Sent> {
  small = Sender { path: "steady", bytes: 16_000, gap: 0, start: 1, stop: end }
  largest = largest_grant(uplink, "acme/archive")
  senders = [
    small,
    Sender { ..small, path: "hit", start: 2 },
    Sender { ..small, path: "acme/daily", start: 3 },
    Sender { ..small, path: "acme/archive", bytes: largest, start: second / 10 },
  ]

  run(uplink, senders, 0, end, changes).sent
}

// This counts the request that's still waiting at the end.
fn longest_wait(path: Str, sent: [Sent]) -> Int {
  own = under(path, sent)
  max(own.map(each => each.granted - each.asked).max() else 0, end - (own.last()?.granted else 0))
}

fn bytes_a_second(path: Str, sent: [Sent]) -> Int {
  under(path, sent).sum(each => each.bytes) / (end / second)
}

test "the largest request gets its turns, and so does everyone else" {
  set_time_limit(120s)
  expect_turns_for_all(send_all(network(steady: 45, daily: 36, acme: 40)))
}

test "they still do when the plan changes every 10 ms" {
  set_time_limit(120s)
  first = Uplink {
    ..network(steady: 45, daily: 36, acme: 40),
    allows_late_turns: each(false, true),
  }

  var other = copy first
  other.children[1].ceiling = 90 * mb
  other.children.push(Branch { name: "idle", guarantee: mb, ceiling: mb, burst: mb })
  changes = List.filled_by(1999, n => Change {
    at: (n + 1) * 10_000,
    uplink: if n % 2 == 0 { other } else { first },
  })

  expect_turns_for_all(send_all(first, changes))
}

fn expect_turns_for_all(sent: [Sent]) {
  expect longest_wait("acme/archive", sent) <= 2 * second
  expect (bytes_a_second("steady", sent) + mb / 2) / mb == 45
  expect (bytes_a_second("acme/daily", sent) + mb / 2) / mb == 36
  expect bytes_a_second("hit", sent) >= 5 * mb
}

test "the largest request gets its turns when most of the uplink is spare" {
  set_time_limit(120s)
  uplink = network(steady: 10, daily: 30, acme: 35)
  sent = send_all(Uplink { ..uplink, allows_late_turns: each(false, true) })
  expect longest_wait("acme/archive", sent) <= 2 * second
}
