import json

fn branch(name: Str, guarantee: Int, take children: List<Branch> = []) -> Branch {
  Branch { name, guarantee, ceiling: 100, burst: 50, children }
}

fn plan_of(take children: List<Branch>) -> Frozen<Plan> {
  Plan.new(Uplink { rate: 100, burst: 40, children })
}

fn complaint(uplink: Uplink) -> Text {
  _ = Plan.new(uplink) catch e { return "{e}" }
  "accepted"
}

test "a show is found by its path, and a publisher isn't a show" {
  plan =
    plan_of([branch("acme", 60, [branch("daily", 30), branch("news", 30)]), branch("news", 40)])
  expect plan.find_show("news") == 2 and plan.find_show("acme/news") == 4
  expect plan.find_show(each("", "acme", "daily", "acme/", "/news", "news/news")) is none
  expect List.filled_by(plan.size(), id => plan.height(id))
    == [root_height, root_height - 1, 0, 0, 0]
}

test "the largest grant is the smallest burst on the way, halved above a publisher's show" {
  (own, publisher, largest) = each((50, 7, 4), (50, 8, 4), (50, 1, 1), (50, 100, 20), (15, 100, 15))
  daily = Branch { ..branch("daily", 30), burst: own }
  plan = plan_of([
    Branch { ..branch("acme", 60, [daily]), burst: publisher },
    branch("solo", 1),
    Branch { ..branch("small", 1), burst: 30 },
  ])

  ids = ["acme/daily", "solo", "small"].map(path => plan.find_show(path) else panic("no such show"))
  expect ids.map(id => plan.largest_grant(id)) == [largest, 40, 30]
}

test "a bad branch is refused, with its path" {
  (bad, path, problem) = each(
    (branch("", 1), "a/b/", Problem.bad_name),
    (branch("x/y", 1), "a/b/x/y", Problem.bad_name),
    (branch("twin", 1), "a/b/twin", Problem.repeated_name),
    (branch("x", each(0, Int.min_value())), "a/b/x", Problem.no_rate),
    (Branch { ..branch("x", 1), burst: 0 }, "a/b/x", Problem.no_burst),
    (Branch { ..branch("x", 2), ceiling: 1 }, "a/b/x", Problem.low_ceiling),
    (branch("x", 10), "a/b", Problem.promises_too_much),
    (branch("x", Int.max_value()), "a/b", Problem.promises_too_much),
  )

  children = [branch("other", 1), branch("a", 10, [branch("b", 10, [branch("twin", 1), bad])])]
  expect complaint(Uplink { rate: 100, burst: 40, children }) == "{path}: {problem.message}"
}

test "the uplink can't promise more than its rate" {
  expect complaint(Uplink { rate: 100, burst: 1, children: [branch("a", 50), branch("b", 51)] })
    == "the uplink: its children's guarantees add up to more than it can count on"
  expect complaint(Uplink { rate: 1, burst: 1, children: [] }) == "accepted"
}

test "a tree can be read from JSON" {
  solo = `{"name": "solo", "guarantee": 1, "ceiling": 2, "burst": 3}`
  uplink = json.decode<Uplink>(`{"rate": 9, "burst": 5, "children": [` + solo + "]}")
  expect uplink.children == [Branch { name: "solo", guarantee: 1, ceiling: 2, burst: 3 }]
}

type Name = Text where 1 <= it.size <= 3

test "finding shows agrees with a Map of their paths" (names: List<(Name, Name)>, other: Text) {
  var publishers = Map<Text, Set<Text>>()
  for (publisher, show) in names {
    if not "{publisher}{show}".has('/') { publishers.get_or_insert(publisher, Set()).add(show) }
  }

  children = publishers.map((name, shows) => Branch {
    ..branch(name, shows.size, shows.keys().map(show => branch(show, 1))),
    ceiling: 1_000_000,
  })

  plan = Plan.new(Uplink { rate: 1_000_000, burst: 40, children })
  var ids = Map<Text, NodeId>()
  for publisher, shows in publishers {
    for show in shows { ids["{publisher}/{show}"] = 1 + publishers.size + ids.size }
  }

  expect plan.find_show(other) == ids.get(other)
  for (publisher, _) in names {
    for (_, show) in names {
      expect plan.find_show("{publisher}/{show}") == ids.get("{publisher}/{show}")
    }
  }
}
