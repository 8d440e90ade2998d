// Steps in the proofs of forest.stet, and facts about any forest that other proofs use.

part of forest

// One forest at one time.

pub proof fn no_node_is_its_own_ancestor(forest: Forest, node: Int, time: Tick) {
  claim if forest.parent(node, time) is some(parent) { not forest.contains(node, parent, time) }

  if forest.parent(node, time) is some(parent) {
    ancestors_are_shallower(forest, node, parent, time)
  }
}

proof fn ancestors_are_shallower(forest: Forest, upper: Int, node: Int, time: Tick) {
  decreases forest.rank(node, time)
  claim if forest.contains(upper, node, time) and upper != node {
    forest.ancestor_count(upper, time) < forest.ancestor_count(node, time)
  }

  if forest.parent(node, time) is some(parent) {
    ancestors_are_shallower(forest, upper, parent, time)
  }
}

pub proof fn ancestors_exist(forest: Forest, upper: Size, node: Size, time: Tick) {
  decreases forest.rank(node, time)
  claim if forest.contains(upper, node, time) { upper == node or upper < forest.timelines.size }

  if forest.parent(node, time) is some(parent) { ancestors_exist(forest, upper, parent, time) }
}

// The ancestors of a node are in a line, and the nearer of two is the deeper.
pub proof fn ancestors_are_in_line(forest: Forest, node: Size, other: Size, time: Tick) {
  require forest.contains(other, node, time)
  decreases forest.rank(node, time)
  claim every upper: Size {
    forest.contains(upper, other, time)
      == (forest.contains(upper, node, time)
        and forest.ancestor_count(upper, time) <= forest.ancestor_count(other, time))
  }

  claim every lower: Size {
    if forest.contains(lower, node, time)
        and forest.ancestor_count(lower, time) >= forest.ancestor_count(other, time) {
      forest.contains(other, lower, time)
    }
  }

  prove every upper: Size {
    if forest.contains(upper, node, time) and upper != node {
      forest.ancestor_count(upper, time) < forest.ancestor_count(node, time)
    }
  } by {
    ancestors_are_shallower(forest, upper, node, time)
  }

  if other != node and forest.parent(node, time) is some(parent) {
    ancestors_are_in_line(forest, parent, other, time)
  }
}

pub proof fn there_is_one_root(forest: Forest, root: Size, other: Size, node: Size, time: Tick) {
  require forest.contains(root, node, time) and forest.parent(root, time) is none
  require forest.contains(other, node, time) and forest.parent(other, time) is none
  decreases forest.rank(node, time)
  claim root == other

  if forest.parent(node, time) is some(parent) {
    there_is_one_root(forest, root, other, parent, time)
  }
}

pub proof fn other_roots_never_meet(
  forest: Forest,
  a: Size,
  b: Size,
  tops: (Size, Size),
  time: Tick,
) {
  require forest.contains(tops.0, a, time) and forest.parent(tops.0, time) is none
  require forest.contains(tops.1, b, time) and forest.parent(tops.1, time) is none
  require tops.0 != tops.1
  claim forest.is_nearest_ancestor(none, a, b, time)

  ancestors_are_in_line(forest, a, tops.0, time)
  ancestors_are_in_line(forest, b, tops.1, time)
  prove every node: Size {
    not (forest.contains(node, a, time) and forest.contains(node, b, time))
  } by {
    if forest.contains(node, a, time) and forest.contains(node, b, time) {
      there_is_one_root(forest, tops.0, tops.1, node, time)
    }
  }
}

pub proof fn climb_has_what_is_between(
  forest: Forest,
  nodes: [Size],
  start: Size,
  top: Size,
  time: Tick,
) {
  require forest.is_climb(nodes, start, top, time)
  decreases nodes.size
  claim every node: Size {
    forest.contains(node, start, time) == (nodes.has(node) or forest.contains(node, top, time))
  }

  claim every node in nodes { not forest.contains(node, top, time) }
  claim not nodes.has(top)

  if not nodes.is_empty() and forest.parent(start, time) is some(parent) {
    climb_has_what_is_between(forest, nodes[1..], parent, top, time)
    no_node_is_its_own_ancestor(forest, start, time)
  }
}

proof fn climb_is_unique(forest: Forest, a: [Size], b: [Size], start: Size, top: Size, time: Tick) {
  require forest.is_climb(a, start, top, time) and forest.is_climb(b, start, top, time)
  require not a.has(top) and not b.has(top)
  decreases a.size
  claim a == b

  if not a.is_empty() and not b.is_empty() and forest.parent(start, time) is some(parent) {
    climb_is_unique(forest, a[1..], b[1..], parent, top, time)
  }
}

proof fn climb_is_rising(forest: Forest, nodes: [Size], start: Size, top: Size, time: Tick) {
  require forest.is_climb(nodes, start, top, time)
  decreases nodes.size
  claim forest.is_rising(nodes, time)

  if not nodes.is_empty() and forest.parent(start, time) is some(parent) {
    climb_is_rising(forest, nodes[1..], parent, top, time)
  }
}

// Two climbs that first meet at `top` are the route between their starts.
pub proof fn route_is_unique(
  forest: Forest,
  route: Route,
  source: Size,
  target: Size,
  top: Size,
  left: [Size],
  right: [Size],
  time: Tick,
) {
  require forest.is_route(route, source, target, time)
  require forest.is_climb(left, source, top, time) and forest.is_climb(right, target, top, time)
  require every node in left { not right.has(node) }
  claim route.ancestor == top and route.from_source == left and route.from_target == right

  climb_has_what_is_between(forest, left, source, top, time)
  climb_has_what_is_between(forest, right, target, top, time)
  climb_has_what_is_between(forest, route.from_source, source, route.ancestor, time)

  // The two tops are each at or above the other, so they're the same node.
  prove forest.contains(route.ancestor, top, time) and forest.contains(top, route.ancestor, time)
  ancestors_are_shallower(forest, top, route.ancestor, time)
  ancestors_are_shallower(forest, route.ancestor, top, time)
  climb_is_unique(forest, left, route.from_source, source, top, time)
  climb_is_unique(forest, right, route.from_target, target, top, time)
}

// Two times, or two forests.

// A node has the same ancestors if each of them has the same parent.
pub proof fn ancestors_carry_over(a: Forest, a_time: Tick, b: Forest, b_time: Tick, node: Size) {
  require every upper: Size {
    if a.contains(upper, node, a_time) { a.parent(upper, a_time) == b.parent(upper, b_time) }
  }

  decreases a.rank(node, a_time)
  claim every upper: Size {
    a.contains(upper, node, a_time) == b.contains(upper, node, b_time)
  }

  if a.parent(node, a_time) is some(parent) { ancestors_carry_over(a, a_time, b, b_time, parent) }
}

// A node has no new ancestor in `b` if `b` has no new link.
pub proof fn no_new_ancestors(a: Forest, a_time: Tick, b: Forest, b_time: Tick, node: Size) {
  require every other: Size {
    b.parent(other, b_time) is none or b.parent(other, b_time) == a.parent(other, a_time)
  }

  decreases b.rank(node, b_time)
  claim every upper: Size {
    if b.contains(upper, node, b_time) { a.contains(upper, node, a_time) }
  }

  if b.parent(node, b_time) is some(parent) { no_new_ancestors(a, a_time, b, b_time, parent) }
}

// If only `moved` has a new parent in `b`, any new ancestor is reached by way of those two.
pub proof fn new_ancestors_use_the_link(
  a: Forest,
  b: Forest,
  moved: Size,
  above: Size,
  node: Size,
  time: Tick,
) {
  require every other: Size {
    other == moved or b.parent(other, time) == a.parent(other, time)
  }

  require b.parent(moved, time) == above
  decreases b.rank(node, time)
  claim every upper: Size {
    if b.contains(upper, node, time) {
      a.contains(upper, node, time)
        or (a.contains(moved, node, time) and a.contains(upper, above, time))
    }
  }

  if b.parent(node, time) is some(parent) {
    new_ancestors_use_the_link(a, b, moved, above, parent, time)
  }
}

// Two nodes have the same route in any forest where its nodes have the same parents.
pub proof fn route_carries_over(
  a: Forest,
  b: Forest,
  route: Route,
  source: Size,
  target: Size,
  time: Tick,
) {
  require a.is_route(route, source, target, time) and a.timelines.size == b.timelines.size
  require every node in route.from_source { b.parent(node, time) == a.parent(node, time) }
  require every node in route.from_target { b.parent(node, time) == a.parent(node, time) }
  claim b.is_route(route, source, target, time)

  climb_has_what_is_between(b, route.from_source, source, route.ancestor, time)
  climb_has_what_is_between(b, route.from_target, target, route.ancestor, time)
  climb_is_rising(b, route.from_source, source, route.ancestor, time)
}

// The climb to `top` is the same whenever its nodes have the same parents.
pub proof fn climb_lasts(forest: Forest, node: Size, top: Size, time: Tick, other: Tick) {
  require forest.contains(top, node, time)
  require every link: Size {
    if forest.is_on_route(link, node, top, time) {
      forest.parent(link, other) == forest.parent(link, time)
    }
  }

  decreases forest.rank(node, time)
  claim forest.contains(top, node, other)
  claim forest.ancestor_count(node, other) - forest.ancestor_count(top, other)
    == forest.ancestor_count(node, time) - forest.ancestor_count(top, time)
  claim every link: Size {
    forest.is_on_route(link, node, top, other) == forest.is_on_route(link, node, top, time)
  }

  if node != top and forest.parent(node, time) is some(parent) {
    no_node_is_its_own_ancestor(forest, node, time)
    ancestors_are_in_line(forest, parent, top, time)
    climb_lasts(forest, parent, top, time, other)
  }
}

// So is the route between any two nodes, whether or not they meet.
pub proof fn route_lasts(forest: Forest, top: Size?, a: Size, b: Size, time: Tick, other: Tick) {
  require forest.is_nearest_ancestor(top, a, b, time)
  require every link: Size {
    if forest.is_on_route(link, a, b, time) {
      forest.parent(link, other) == forest.parent(link, time)
    }
  }

  claim forest.is_nearest_ancestor(top, a, b, other)
  claim every link: Size {
    forest.is_on_route(link, a, b, other) == forest.is_on_route(link, a, b, time)
  }

  if top is some(ancestor) {
    climb_lasts(forest, a, ancestor, time, other)
    climb_lasts(forest, b, ancestor, time, other)
    ancestors_are_in_line(forest, a, ancestor, other)
    ancestors_are_in_line(forest, b, ancestor, other)
  } else {
    ancestors_carry_over(forest, time, forest, other, a)
    ancestors_carry_over(forest, time, forest, other, b)
  }
}
