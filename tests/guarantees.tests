// One large show beside many small ones, on an uplink that's all promised. Every sender asks again
// as soon as it's granted.

import bandwidth { Branch, Uplink }
import ./traffic { Sender, run_as_tasks }

const mb = 1_000_000
const second = 1_000_000
const seconds = 5
const end = seconds * second

fn busy(path: Str) -> Sender { Sender { path, bytes: 16_000, gap: 0, stop: end } }

// Daily's bytes in each second, and each other show's in all, in the order of their senders.
data Outcome { daily: List<Int>, others: List<Int> }

// Runs `others` beside daily, which is guaranteed half of the uplink.
fn beside_daily(
  branches: [Branch],
  others: [Sender],
  dailies: [Sender] = eight_dailies,
) -> Outcome {
  daily = Branch { name: "daily", guarantee: 50 * mb, ceiling: 50 * mb, burst: 500_000 }
  uplink = Uplink { rate: 100 * mb, burst: 2 * mb, children: [daily] + branches }
  var by_second = List.filled(seconds, 0), by_show = Map.of(others, each => (each.path, 0))
  for each in run_as_tasks(uplink, dailies + others, end) {
    if each.granted >= end { break }
    if each.path == "daily" {
      by_second[each.granted / second] += each.bytes
    } else {
      by_show[each.path] += each.bytes
    }
  }

  Outcome { daily: by_second, others: by_show.values() }
}

const eight_dailies: List<Sender> = List.filled(8, busy("daily"))

// These share the other half.
fn small_shows(count: Size) -> List<Branch> {
  List.filled_by(count, n => Branch {
    name: "{n}",
    guarantee: 50 * mb / count,
    ceiling: 10 * mb,
    burst: 200_000,
  })
}

fn senders(count: Size, folder: Str = "") -> List<Sender> {
  List.filled_by(count, n => busy("{folder}{n}"))
}

fn least(amounts: [Int]) -> Int { amounts.min() else panic("there are none") }

test "a busy show gets its guarantee beside 200 small ones" {
  sent = beside_daily(small_shows(200), senders(200))
  expect least(sent.daily) >= 49 * mb
  expect least(sent.others) >= 1_200_000
  expect sent.daily.sum() + sent.others.sum() >= 499 * mb
}

test "a busy show gets its guarantee beside a publisher of 200 small ones" {
  publisher = Branch {
    name: "acme",
    guarantee: 50 * mb,
    ceiling: 100 * mb,
    burst: 2 * mb,
    children: small_shows(200),
  }

  sent = beside_daily([publisher], senders(200, "acme/"))
  expect least(sent.daily) >= 49 * mb
  expect least(sent.others) >= 1_200_000
  expect sent.daily.sum() + sent.others.sum() >= 499 * mb
}

test "a busy show gets its guarantee beside 100 small ones" {
  sent = beside_daily(small_shows(100), senders(100))
  expect least(sent.daily) >= 49 * mb
  expect least(sent.others) >= 2_400_000
  expect sent.daily.sum() + sent.others.sum() >= 499 * mb
}

test "a busy show keeps its guarantee when 200 small ones start later" {
  sent = beside_daily(
    small_shows(200),
    senders(200).map(sender => Sender { ..sender, start: 2 * second }),
  )
  expect least(sent.daily) >= 49 * mb
  expect least(sent.others) >= 700_000
}

test "a small show that asks for its whole burst neither starves nor hurts the others" {
  large = each(0, 199)
  var others = senders(200)
  others[large].bytes = 200_000
  var sent = beside_daily(small_shows(200), others)
  expect least(sent.daily) >= 49 * mb
  expect sent.others.remove(large) >= 5 * 200_000
  expect least(sent.others) >= 1_200_000
}

test "a show with one sender makes up for the time that large requests take" {
  others = senders(200).map(sender => Sender { ..sender, bytes: 100_000 })
  sent = beside_daily(small_shows(200), others, [busy("daily")])
  expect least(sent.daily) >= 49 * mb
  expect least(sent.others) >= 1_200_000
}

test "a busy show keeps its guarantee when every other asks for its whole burst" {
  sent =
    beside_daily(small_shows(200), senders(200).map(sender => Sender { ..sender, bytes: 200_000 }))
  expect least(sent.daily) >= 49 * mb
  expect least(sent.others) >= 5 * 200_000
}

test "bytes that are refunded at once don't count against a guarantee" {
  set_time_limit(120s)
  (own, others) = each((6000, 0), (15_000, 0), (0, 6000), (12_000, 3000))
  sent = beside_daily(
    small_shows(200),
    senders(200).map(sender => Sender { ..sender, unused: others }),
    eight_dailies.map(sender => Sender { ..sender, unused: own }),
  )

  expect least(sent.daily) >= 49 * mb
  expect least(sent.others) >= 1_200_000
}

// The bytes sent by a publisher that's guaranteed 25 MB/s, nearly all of which its one show has to
// borrow. Every other second, 100 small shows spend the 20 MB that they've saved.
fn sent_by_publisher(burst: Int) -> Int {
  talk = Branch { name: "talk", guarantee: 1 * mb, ceiling: 100 * mb, burst: 500_000 }
  acme = Branch { name: "acme", guarantee: 25 * mb, ceiling: 25 * mb, burst, children: [talk] }
  crowds = [0, 2 * second, 4 * second].flat_map(start => senders(100)
    .map(sender => Sender { ..sender, start, stop: start + second }))

  talkers = List.filled(8, busy("acme/talk"))
  sent = beside_daily([acme] + small_shows(200)[..100], talkers + crowds)
  expect least(sent.daily) >= 49 * mb
  sent.others[0]
}

test "a publisher whose show borrows needs a burst that outlasts other shows' savings" {
  expect sent_by_publisher(2 * mb) < 90 * mb

  // This is the other shows' bursts, and its own margin with a timer that's 1 ms late.
  burst = 100 * 200_000 + 500_000 + 194_000
  expect sent_by_publisher(burst) >= seconds * 25 * mb - burst
}
