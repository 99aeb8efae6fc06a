// Draws crowded trees in which the busy shows, and the branches above them, have the least bursts
// that docs/guarantees.md allows.

import random { Rng }
import ../plan { Branch, Uplink }

pub const second = 1_000_000

// A busy show always has a request waiting, once it has started. The rest come and go in crowds.
pub type Habit = busy | crowd | impatient | refunding

// A branch before it has a burst. `largest` is the largest request that's made in it.
pub data Sketch { guarantee: Int, largest: Int, habit: Habit = :crowd, children: List<Sketch> = [] }

pub fn largest_of(sketches: [Sketch]) -> Int {
  sketches.map(each => each.largest).max() else panic("there are none")
}

// A few large branches and a crowd of small shows, which are usually promised all of `rate`.
pub fn random_sketches(edit rng: Rng, rate: Int, depth: Int) -> List<Sketch> {
  large = 1 + rng.below(2)
  small = rng.below(50)
  for_large = rate * (1 + rng.below(9)) / 10
  var sketches = List<Sketch>()
  for _ in 0..large {
    guarantee = for_large / large
    if depth > 1 and rng.below(2) == 0 {
      children = random_sketches(edit rng, guarantee, depth - 1)
      sketches.push(Sketch { guarantee, largest: largest_of(children), children })
    } else {
      sketches.push(Sketch { guarantee, largest: 5 + rng.below(20), habit: :busy })
    }
  }

  size = 5 + rng.below(60)
  usual = Habit.all[rng.below(4)]
  for _ in 0..small {
    sketches.push(Sketch {
      guarantee: (rate - for_large) / small / if rng.below(20) == 0 { 2 } else { 1 },
      largest: if rng.below(4) == 0 { 1 + rng.below(size) } else { size },
      habit: if rng.below(4) == 0 { Habit.all[rng.below(4)] } else { usual },
    })
  }

  sketches
}

// The formula in docs/guarantees.md. `lateness` is in microseconds.
pub data Margin { bytes: Int, guarantee: Int, lateness: Int }

pub fn Margin.of_uplink(rate: Int, largest: Int, lateness: Int) -> Margin {
  Margin { bytes: 4 * largest + (rate * lateness).ceil_div(second), guarantee: rate, lateness }
}

pub fn Margin.of_child(self, child: Sketch) -> Margin {
  bytes = (if child.children.is_empty() { 3 } else { 8 }) * child.largest
    + (child.guarantee * @lateness).ceil_div(second)
    + (@bytes * child.guarantee).ceil_div(@guarantee)
  Margin { ..self, bytes, guarantee: child.guarantee }
}

pub data Drawn { path: Text, sketch: Sketch, margin: Int }

pub data Network { uplink: Uplink, shows: List<Drawn>, sketches: List<Sketch> }

pub fn random_network(edit rng: Rng, lateness: Int) -> Network {
  rate = 500_000 + rng.below(1_000_000)
  network_of(edit rng, rate, random_sketches(edit rng, rate, 3), lateness)
}

// The same shows, with another rate, other bursts and ceilings, and guarantees that may be a
// thousand times larger or smaller.
pub fn Network.redrawn(self, edit rng: Rng, lateness: Int) -> Network {
  rate = 200_000 + rng.below(1_300_000)
  network_of(edit rng, rate, redivided(edit rng, @sketches, rate), lateness)
}

fn least_guarantee(sketch: Sketch) -> Int {
  1 + sketch.children.sum(child => least_guarantee(child))
}

fn redivided(edit rng: Rng, take sketches: List<Sketch>, rate: Int) -> List<Sketch> {
  spare = rate - sketches.sum(each => least_guarantee(each))
  weights = sketches.map(each => {
    is_large = each.habit is :busy or not each.children.is_empty()
    [1, 100, 100, 1000][rng.below(4)] * if is_large { 10 } else { 1 }
  })

  for at, edit sketch in sketches {
    sketch.guarantee = least_guarantee(sketch) + spare * weights[at] / weights.sum()
    sketch.children = redivided(edit rng, sketch.children, sketch.guarantee)
  }

  sketches
}

fn network_of(edit rng: Rng, rate: Int, sketches: [Sketch], lateness: Int) -> Network {
  margin = Margin.of_uplink(rate, largest_of(sketches), lateness)
  var shows = List<Drawn>()
  children = branches(edit rng, sketches, margin, "", edit shows)
  Network {
    uplink: Uplink { rate, burst: margin.bytes * [1, 1, 20][rng.below(3)], children },
    shows,
    sketches,
  }
}

// What docs/guarantees.md adds to a show's margin once a limit on its path has changed.
pub fn Network.extra_margin(self, path: Str) -> Int {
  var extra = 0, family = @sketches
  for name in path.split('/') {
    extra += 2 * family.size * largest_of(family)
    family = family[name.to_int() else panic("names are positions")].children
  }

  extra
}

// The same shows, where every branch has the lowest guarantee that it has in any of these.
pub fn lowest_of(edit rng: Rng, networks: [Network], lateness: Int) -> Network {
  var rate = networks[0].uplink.rate, sketches = copy networks[0].sketches
  for network in networks {
    rate = min(rate, network.uplink.rate)
    lower_guarantees(edit sketches, network.sketches)
  }

  network_of(edit rng, rate, sketches, lateness)
}

fn lower_guarantees(edit sketches: [Sketch], others: [Sketch]) {
  for at, edit sketch in sketches {
    sketch.guarantee = min(sketch.guarantee, others[at].guarantee)
    lower_guarantees(edit sketch.children, others[at].children)
  }
}

// Gives every branch the larger of its bursts in two plans for the same shows.
pub fn Network.match_bursts(edit self, other: Uplink) {
  @uplink.burst = max(@uplink.burst, other.burst)
  match_bursts(edit @uplink.children, other.children)
}

fn match_bursts(edit family: [Branch], others: [Branch]) {
  for at, edit branch in family {
    branch.burst = max(branch.burst, others[at].burst)
    match_bursts(edit branch.children, others[at].children)
  }
}

// Replaces some or all of the shows that aren't busy, and moves guarantees between them.
pub fn Network.stir(edit self, edit rng: Rng) {
  odds = [1, 2, 20][rng.below(3)]
  stir(edit rng, edit @uplink.children, @sketches, odds)
  paths = show_paths(@uplink.children)
  for at, edit drawn in @shows { drawn.path = paths[at] }
}

fn stir(edit rng: Rng, edit family: [Branch], sketches: [Sketch], odds: Int) {
  var loose = 0
  for at, edit branch in family {
    stir(edit rng, edit branch.children, sketches[at].children, odds)
    if sketches[at].habit is :busy or not branch.children.is_empty() { continue }
    if rng.below(odds) > 0 { continue }
    if rng.below(2) == 0 {
      branch.name = if branch.name == "{at}" { "new {at}" } else { "{at}" }
    }

    loose += branch.guarantee
    branch.guarantee = if rng.below(2) == 0 { loose } else { 1 + rng.below(loose) }
    loose -= branch.guarantee
    branch.ceiling = branch.guarantee * [1, 2, 1000][rng.below(3)]
    branch.burst = sketches[at].largest * [1, 10, 100][rng.below(3)]
  }

  // What's left over goes to the first of them, so that as much is promised as before.
  at = sketches.find_where(each => each.habit is not :busy and each.children.is_empty()) else return
  family[at].guarantee += loose
  family[at].ceiling += loose
}

// The path of every show, in order.
pub fn show_paths(branches: [Branch]) -> List<Text> {
  branches.flat_map(branch => if branch.children.is_empty() {
    [branch.name]
  } else {
    show_paths(branch.children).map(path => "{branch.name}/{path}")
  })
}

// Loans are only made where there's plenty to spare. This keeps the busy shows from filling the
// uplink, and gives the rest enough burst for a loan.
pub fn Network.make_room_for_loans(edit self) {
  for drawn in @shows { make_room(edit @uplink.children, drawn.path, drawn.sketch) }
}

fn make_room(edit family: [Branch], path: Str, show: Sketch) {
  (name, rest) = path.cut('/')
  edit branch = family.first_where(each => each.name == name) else panic("no such branch")
  if rest is some(below) { return make_room(edit branch.children, below, show) }
  if show.habit is :busy {
    branch.ceiling = branch.guarantee
  } else {
    branch.burst = max(branch.burst, 10 * show.largest)
  }
}

// Other shows get any burst, from just one request to long savings.
fn branches(
  edit rng: Rng,
  sketches: [Sketch],
  above: Margin,
  folder: Str,
  edit shows: List<Drawn>,
) -> List<Branch> {
  var found = List<Branch>()
  savings = [1, 2, 10, 100][rng.below(4)]
  for n, sketch in sketches {
    margin = above.of_child(sketch)
    is_show = sketch.children.is_empty()
    found.push(Branch {
      name: "{n}",
      guarantee: sketch.guarantee,
      ceiling: sketch.guarantee * [1, 1, 2, 1000][rng.below(4)],
      burst: if is_show and sketch.habit is not :busy {
        savings * sketch.largest
      } else {
        margin.bytes
      },
      children: branches(edit rng, sketch.children, margin, "{folder}{n}/", edit shows),
    })

    if is_show {
      shows.push(Drawn { path: "{folder}{n}", sketch, margin: margin.bytes })
    }
  }

  found
}
