// The tree as an operator describes it, and the checks that it has to pass.

import json { Json }
import ./bucket { Positive }

// The root of the tree. Rates are in bytes a second, and bursts are in bytes.
pub data Uplink { rate: Int, burst: Int, children: List<Branch> }

// A publisher, or if it has no children, a show. It can count on `guarantee`, and borrows up to
// `ceiling`. `burst` is how much unused allowance it can save up.
pub data Branch {
  name: Text,
  guarantee: Int,
  ceiling: Int,
  burst: Int,
  children: List<Branch> = [],
}

Uplink is Json

pub table Problem   | message: Str {
  bad_name          | "its name is empty or has a slash"
  repeated_name     | "another branch has the same name"
  no_rate           | "its guarantee or rate is less than one byte a second"
  no_burst          | "its burst is less than one byte"
  low_ceiling       | "its ceiling is below its guarantee"
  promises_too_much | "its children's guarantees add up to more than it can count on"
}

// `path` is empty if the problem is with the uplink itself.
pub data BadPlan { path: Text, problem: Problem }

BadPlan is Shown {
  fn text(self) -> Text {
    "{if @path.is_empty() { "the uplink" } else { @path }}: {@problem.message}"
  }
}

// A node's position in its plan.
pub type NodeId = Size

pub const root: NodeId = 0

pub data NodePlan {
  parent: NodeId?,
  first_child: NodeId = 0,
  child_count: Size = 0,
  // 0 for a show, and otherwise one more than the highest of its children.
  height: Size = 0,
  guarantee: Positive,
  ceiling: Positive,
  burst: Positive,
  // The smallest burst from here up to the root. A larger grant would break some ceiling.
  largest_grant: Positive,
}

// A tree that has passed the checks. The root is first, and siblings are next to each other.
pub type Plan { pub readonly nodes: List<NodePlan> = [], ids: Map<(NodeId, Text), NodeId> = Map() }

pub fn Plan.new(uplink: Uplink) -> Plan fails BadPlan {
  var plan = Plan {}, children_of = List<[Branch]>(), parent = root
  plan.add(none, "", uplink.rate, uplink.rate, uplink.burst, uplink.children)
  children_of.push(uplink.children)
  while children_of.get(parent) is some(found) {
    children: [Branch] = found
    plan.nodes[parent].first_child = plan.nodes.size
    for child in children {
      plan.add(parent, child.name, child.guarantee, child.ceiling, child.burst, child.children)
      children_of.push(child.children)
    }

    parent += 1
  }

  for id in reverse 0..plan.nodes.size {
    above = plan.nodes[id].parent else continue
    plan.nodes[above].height = max(plan.nodes[above].height, plan.nodes[id].height + 1)
  }

  plan
}

// Finds a show by a path such as "acme/daily".
pub fn Plan.find_show(self, path: Str) -> NodeId? {
  var id = root
  for name in path.split('/') { id = try @ids.get((id, name)) }
  if @nodes[id].child_count == 0 { id } else { none }
}

fn Plan.add(
  edit self,
  parent: NodeId?,
  name: Str,
  guarantee: Int,
  ceiling: Int,
  burst: Int,
  children: [Branch],
) fails BadPlan {
  found = @naming_problem(parent, name) else limits_problem(guarantee, ceiling, burst, children)
  if found is some(problem) { fail BadPlan { path: @path_of(parent, name), problem } }

  var largest_grant = burst
  if parent is some(above) {
    largest_grant = min(burst, @nodes[above].largest_grant)
    @ids[(above, name)] = @nodes.size
  }

  @nodes.push(NodePlan {
    parent,
    child_count: children.size,
    guarantee,
    ceiling,
    burst,
    largest_grant,
  })
}

fn Plan.naming_problem(self, parent: NodeId?, name: Str) -> Problem? {
  above = try parent
  if name.is_empty() or name.has('/') { return :bad_name }
  if @ids.has((above, name)) { :repeated_name } else { none }
}

fn limits_problem(guarantee: Int, ceiling: Int, burst: Int, children: [Branch]) -> Problem? {
  // With no guarantee at all, other shows' guaranteed requests could go ahead of this one forever.
  if guarantee < 1 { return :no_rate }
  if burst < 1 { return :no_burst }
  if ceiling < guarantee { return :low_ceiling }
  var promised = i128(0)
  for child in children { promised += child.guarantee }
  if promised > guarantee { :promises_too_much } else { none }
}

fn Plan.path_of(self, parent: NodeId?, name: Str) -> Text {
  var names: List<Str> = [name], above = parent else root

  // Every node but the root has an entry, and they were added in the nodes' order.
  while above != root {
    (next, above_name) = @ids.key_at(above - 1)
    names.push(above_name)
    above = next
  }

  names.reversed().join("/")
}
