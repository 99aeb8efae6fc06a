import random { Rng }
import ./plan { Branch, Tenant }
import ./tests/sketches { show_paths }

fn branch(name: Str, take children: List<Branch> = []) -> Branch {
  guarantee = 1 + children.sum(child => child.guarantee)
  Branch { name, guarantee, ceiling: 1000, burst: 50, children }
}

fn uplink_of(take children: List<Branch>) -> Uplink { Uplink { rate: 1000, burst: 40, children } }

// Its ids are 1 for acme, 2 for solo, 3 for acme/daily and 4 for acme/news.
fn first_plan() -> Frozen<Plan> {
  Plan.new(uplink_of([branch("acme", [branch("daily"), branch("news")]), branch("solo")]))
}

test "the same branches in another order change nothing" {
  same = uplink_of([branch("solo"), branch("acme", [branch("news"), branch("daily")])])
  revision = Revision.new(first_plan(), same)
  expect revision.changed.is_empty() and revision.after.find_show("acme/news") == 4
}

test "a branch with other limits stays, and a new one takes the id of one that's removed" {
  daily = Branch { ..branch("daily"), burst: 51 }
  revision = Revision.new(first_plan(), uplink_of([branch("acme", [branch("hit"), daily])]))
  expect revision.changed == [2, 3, 4] and revision.after.find_show("acme/hit") == 2
  expect revision.changed.map(id => revision.survivor(id)) == [root, 3, 1]
  expect revision.after.find_show(each("solo", "acme/news", "")) is none
}

test "a show that becomes a publisher, or the reverse, is removed and new" {
  revision = Revision.new(first_plan(), uplink_of([branch("acme"), branch("solo", [branch("a")])]))
  expect revision.changed == [1, 2, 3, 4] and not revision.changed.any(id => revision.keeps(id))
}

test "a bad plan fails as a first one would, before its choice of turns is looked at" {
  bad = uplink_of([branch("solo"), branch("solo"), Branch { ..branch("acme"), burst: 0 }])
  expect Revision.new(first_plan(), Uplink {
    ..bad,
    allows_late_turns: each(false, true),
  }) fails BadPlan { path: "solo", problem: :repeated_name }

  expect Revision.new(first_plan(), Uplink {
    ..uplink_of([]),
    allows_late_turns: true,
  }) fails BadPlan { path: "", problem: :other_turns }
}

// Up to three children at each of `depth` levels, out of four names.
fn random_children(edit rng: Rng, depth: Int) -> List<Branch> {
  var names = ["a", "b", "c", "d"], children = List<Branch>()
  rng.shuffle(edit names)
  for name in names[..rng.below(4)] {
    children.push(branch(name, if depth > 1 { random_children(edit rng, depth - 1) } else { [] }))
  }

  children
}

test "through any plans, a show is the same one for just as long as its path stays" (seed: u32) {
  var rng = random.new(seed), last = Plan.new(uplink_of([]))
  var shows = Map<Text, Tenant>(), removed = List<Tenant>()
  for _ in 0..30 {
    children = random_children(edit rng, 3)
    last = last.successor(uplink_of(children))
    paths = show_paths(children)
    for path, show in shows {
      if paths.has(path) { continue }
      expect last.find_show(path) is none
      removed.push(show)
    }

    shows.retain((path, _) => paths.has(path))
    for path in paths {
      id = last.find_show(path) else panic("no such show")
      expect shows.get_or_insert(path, Tenant { id, born: last.version }).id == id
    }

    expect shows.all((_, show) => last.has(show)) and not removed.any(show => last.has(show))
  }
}

test "ids are used again, however many branches come and go" {
  var rng = random.new(1), last = Plan.new(uplink_of([]))
  for _ in 0..5000 {
    last = last.successor(uplink_of(random_children(edit rng, 3)))
  }

  // No plan has more than 40 nodes, and each of three levels may have to pass over free ids.
  expect last.size() <= 3 * 40
}
