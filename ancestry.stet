// Lemmas that compare a node's ancestors at two times, or in two forests.

part of forest

// A node has the same ancestors if each of them has the same parent.
pub proof fn ancestors_carry_over(a: Forest, a_time: Tick, b: Forest, b_time: Tick, node: Size) {
  require every upper: Size {
    if a.contains(upper, node, a_time) { a.parent(upper, a_time) == b.parent(upper, b_time) }
  }

  decreases a.rank(node, a_time)
  claim every upper: Size {
    a.contains(upper, node, a_time) == b.contains(upper, node, b_time)
  }

  if a.parent(node, a_time) is some(parent) { ancestors_carry_over(a, a_time, b, b_time, parent) }
}

// A node has no new ancestor in `b` if `b` has no new link.
pub proof fn no_new_ancestors(a: Forest, a_time: Tick, b: Forest, b_time: Tick, node: Size) {
  require every other: Size {
    b.parent(other, b_time) is none or b.parent(other, b_time) == a.parent(other, a_time)
  }

  decreases b.rank(node, b_time)
  claim every upper: Size {
    if b.contains(upper, node, b_time) { a.contains(upper, node, a_time) }
  }

  if b.parent(node, b_time) is some(parent) { no_new_ancestors(a, a_time, b, b_time, parent) }
}

// If only `moved` has a new parent in `b`, any new ancestor is reached by way of those two.
pub proof fn new_ancestors_use_the_link(
  a: Forest,
  b: Forest,
  moved: Size,
  above: Size,
  node: Size,
  time: Tick,
) {
  require every other: Size {
    other == moved or b.parent(other, time) == a.parent(other, time)
  }

  require b.parent(moved, time) == above
  decreases b.rank(node, time)
  claim every upper: Size {
    if b.contains(upper, node, time) {
      a.contains(upper, node, time)
        or (a.contains(moved, node, time) and a.contains(upper, above, time))
    }
  }

  if b.parent(node, time) is some(parent) {
    new_ancestors_use_the_link(a, b, moved, above, parent, time)
  }
}

// A link that's left after forgetting was in force from its start right up to the cutoff.
pub proof fn trimmed_ancestors_lasted(
  whole: Forest,
  trimmed: Forest,
  cutoff: Moment,
  node: Size,
  time: Tick,
  later: Tick,
) {
  require trimmed.is_trimmed_from(whole, cutoff)
  require time == later or time <= later <= tick(cutoff)
  claim every upper: Size {
    if trimmed.contains(upper, node, time) { whole.contains(upper, node, later) }
  }
}

pub proof fn ancestors_are_known(forest: Forest, upper: Size, node: Size, time: Tick) {
  decreases forest.rank(node, time)
  claim if forest.contains(upper, node, time) { upper == node or upper < forest.timelines.size }

  if forest.parent(node, time) is some(parent) { ancestors_are_known(forest, upper, parent, time) }
}

pub proof fn there_is_one_root(forest: Forest, root: Size, other: Size, node: Size, time: Tick) {
  require forest.contains(root, node, time) and forest.parent(root, time) is none
  require forest.contains(other, node, time) and forest.parent(other, time) is none
  decreases forest.rank(node, time)
  claim root == other

  if forest.parent(node, time) is some(parent) {
    there_is_one_root(forest, root, other, parent, time)
  }
}

// Two nodes have the same route wherever its nodes have the same parents.
pub proof fn route_carries_over(
  a: Forest,
  a_time: Tick,
  b: Forest,
  b_time: Tick,
  route: Route,
  source: Size,
  target: Size,
) {
  require a.is_route(route, source, target, a_time) and a.timelines.size == b.timelines.size
  require every node in route.from_source { b.parent(node, b_time) == a.parent(node, a_time) }
  require every node in route.from_target { b.parent(node, b_time) == a.parent(node, a_time) }
  claim b.is_route(route, source, target, b_time)

  climb_has_what_is_between(b, route.from_source, source, route.ancestor, b_time)
  climb_has_what_is_between(b, route.from_target, target, route.ancestor, b_time)
  climb_is_rising(b, route.from_source, source, route.ancestor, b_time)
}

proof fn climb_is_rising(forest: Forest, nodes: [Size], start: Size, top: Size, time: Tick) {
  require forest.is_climb(nodes, start, top, time)
  decreases nodes.size
  claim forest.is_rising(nodes, time)

  if not nodes.is_empty() and forest.parent(start, time) is some(parent) {
    climb_is_rising(forest, nodes[1..], parent, top, time)
  }
}
