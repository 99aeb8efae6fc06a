// A large request that can only borrow, under publishers whose bursts barely allow it. At every
// level, small borrowers want all that there is, and small guaranteed requests come now and then.

import bandwidth { Branch, Uplink }
import random { Rng }
import ./traffic { Sender, run, under }

// The uplink sends a byte each microsecond, so sizes are also times.
const rate = 1_000_000

const end = 12_000

// A branch's children, and the senders of the small requests among them.
data Level { children: List<Branch>, senders: List<Sender> = [], large: Text }

fn level(edit rng: Rng, folder: Str, bytes: Int, depth: Int) -> Level {
  show = Branch { name: "large", guarantee: 1, ceiling: rate, burst: bytes }
  var made = Level { children: [show], large: "{folder}large" }
  if depth > 0 {
    made = level(edit rng, "{folder}acme/", bytes, depth - 1)
    made.children = [
      Branch {
        name: "acme",
        guarantee: made.children.sum(child => child.guarantee),
        ceiling: rate * [1, 1, 2][rng.below(3)],
        burst: 2 * bytes + [0, 0, 3][rng.below(3)],
        children: made.children,
      },
    ]
  }

  // These use their whole guarantee, so the publisher has none left to lend.
  (small, gap) = (2 + rng.below(3), 60 + rng.below(100))
  count = 1 + rng.below(2)
  guarantee = (count * small * rate).ceil_div(gap)
  made.children.push(Branch { name: "news", guarantee, ceiling: rate, burst: 4 * count * small })
  made.senders.grow_by(count, Sender { path: "{folder}news", bytes: small, gap, stop: end })
  if folder.is_empty() or rng.below(2) == 0 {
    made.children.push(Branch { ..show, name: "hit", burst: 10 })
    made.senders.push(Sender { path: "{folder}hit", bytes: 3 + rng.below(6), gap: 0, stop: end })
  }

  made
}

test "a large borrower waits about as long as each branch above it takes to save up" (seed: u32) {
  set_time_limit(120s)
  var rng = random.new(seed)
  (bytes, depth) = (200 + rng.below(200), 1 + rng.below(2))
  Level { children, senders, large } = level(edit rng, "", bytes, depth)
  uplink = Uplink {
    rate,
    burst: 2 * bytes * [1, 1, 5][rng.below(3)],
    children,
    allows_late_turns: each(false, true),
  }

  all = senders + [Sender { path: large, bytes, gap: rng.below(500), stop: end }]
  sent = under(large, run(uplink, all, [0, 0, 5][rng.below(3)], end).sent)

  // Guaranteed requests take at most half of any ceiling.
  longest = 2 * bytes * (depth + 1)
  expect sent.all(each => each.granted - each.asked <= longest)
  expect end - (sent.last()?.granted else 0) <= 500 + longest
}
