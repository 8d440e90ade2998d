// Lemmas that compare a node's ancestors at two times, or in two forests.

part of forest

// A node has the same ancestors if each of them has the same parent.
pub proof fn ancestors_carry_over(a: Forest, a_time: Tick, b: Forest, b_time: Tick, node: Size) {
  require every upper: Size {
    if a.contains(upper, node, a_time) { a.parent(upper, a_time) == b.parent(upper, b_time) }
  }

  decreases a.rank(node, a_time)
  claim every upper: Size {
    a.contains(upper, node, a_time) == b.contains(upper, node, b_time)
  }

  if a.parent(node, a_time) is some(parent) { ancestors_carry_over(a, a_time, b, b_time, parent) }
}

// A node has no new ancestor in `b` if `b` has no new link.
pub proof fn no_new_ancestors(a: Forest, a_time: Tick, b: Forest, b_time: Tick, node: Size) {
  require every other: Size {
    b.parent(other, b_time) is none or b.parent(other, b_time) == a.parent(other, a_time)
  }

  decreases b.rank(node, b_time)
  claim every upper: Size {
    if b.contains(upper, node, b_time) { a.contains(upper, node, a_time) }
  }

  if b.parent(node, b_time) is some(parent) { no_new_ancestors(a, a_time, b, b_time, parent) }
}

// If only `moved` has a new parent in `b`, any new ancestor is reached by way of those two.
pub proof fn new_ancestors_use_the_link(
  a: Forest,
  b: Forest,
  moved: Size,
  above: Size,
  node: Size,
  time: Tick,
) {
  require every other: Size {
    other == moved or b.parent(other, time) == a.parent(other, time)
  }

  require b.parent(moved, time) == above
  decreases b.rank(node, time)
  claim every upper: Size {
    if b.contains(upper, node, time) {
      a.contains(upper, node, time)
        or (a.contains(moved, node, time) and a.contains(upper, above, time))
    }
  }

  if b.parent(node, time) is some(parent) {
    new_ancestors_use_the_link(a, b, moved, above, parent, time)
  }
}

// A link that's left after forgetting was in force from its start right up to the cutoff.
pub proof fn trimmed_ancestors_lasted(
  whole: Forest,
  trimmed: Forest,
  cutoff: Moment,
  node: Size,
  time: Tick,
  later: Tick,
) {
  require trimmed.is_trimmed_from(whole, cutoff)
  require time == later or time <= later <= tick(cutoff)
  claim every upper: Size {
    if trimmed.contains(upper, node, time) { whole.contains(upper, node, later) }
  }
}

pub proof fn ancestors_are_known(forest: Forest, upper: Size, node: Size, time: Tick) {
  decreases forest.rank(node, time)
  claim if forest.contains(upper, node, time) { upper == node or upper < forest.timelines.size }

  if forest.parent(node, time) is some(parent) { ancestors_are_known(forest, upper, parent, time) }
}

pub proof fn there_is_one_root(forest: Forest, root: Size, other: Size, node: Size, time: Tick) {
  require forest.contains(root, node, time) and forest.parent(root, time) is none
  require forest.contains(other, node, time) and forest.parent(other, time) is none
  decreases forest.rank(node, time)
  claim root == other

  if forest.parent(node, time) is some(parent) {
    there_is_one_root(forest, root, other, parent, time)
  }
}

// Two nodes have the same route wherever its nodes have the same parents.
pub proof fn route_carries_over(
  a: Forest,
  a_time: Tick,
  b: Forest,
  b_time: Tick,
  route: Route,
  source: Size,
  target: Size,
) {
  require a.is_route(route, source, target, a_time) and a.timelines.size == b.timelines.size
  require every node in route.from_source { b.parent(node, b_time) == a.parent(node, a_time) }
  require every node in route.from_target { b.parent(node, b_time) == a.parent(node, a_time) }
  claim b.is_route(route, source, target, b_time)

  climb_has_what_is_between(b, route.from_source, source, route.ancestor, b_time)
  climb_has_what_is_between(b, route.from_target, target, route.ancestor, b_time)
  climb_is_rising(b, route.from_source, source, route.ancestor, b_time)
}

proof fn climb_is_rising(forest: Forest, nodes: [Size], start: Size, top: Size, time: Tick) {
  require forest.is_climb(nodes, start, top, time)
  decreases nodes.size
  claim forest.is_rising(nodes, time)

  if not nodes.is_empty() and forest.parent(start, time) is some(parent) {
    climb_is_rising(forest, nodes[1..], parent, top, time)
  }
}

// The ancestors of a node are in a line, and the nearer of two is the deeper.
pub proof fn ancestors_are_in_line(forest: Forest, node: Size, other: Size, time: Tick) {
  require forest.contains(other, node, time)
  decreases forest.rank(node, time)
  claim every upper: Size {
    forest.contains(upper, other, time)
      == (forest.contains(upper, node, time)
        and forest.ancestor_count(upper, time) <= forest.ancestor_count(other, time))
  }

  claim every lower: Size {
    if forest.contains(lower, node, time)
        and forest.ancestor_count(lower, time) >= forest.ancestor_count(other, time) {
      forest.contains(other, lower, time)
    }
  }

  prove every upper: Size {
    if forest.contains(upper, node, time) and upper != node {
      forest.ancestor_count(upper, time) < forest.ancestor_count(node, time)
    }
  } by {
    ancestors_are_shallower(forest, upper, node, time)
  }

  if other != node and forest.parent(node, time) is some(parent) {
    ancestors_are_in_line(forest, parent, other, time)
  }
}

// The way up to `top` is the same whenever its nodes have the same parents.
pub proof fn climb_lasts(forest: Forest, node: Size, top: Size, time: Tick, other: Tick) {
  require forest.contains(top, node, time)
  require every link: Size {
    if forest.is_between(link, node, top, time) {
      forest.parent(link, other) == forest.parent(link, time)
    }
  }

  decreases forest.rank(node, time)
  claim forest.contains(top, node, other)
  claim forest.ancestor_count(node, other) - forest.ancestor_count(top, other)
    == forest.ancestor_count(node, time) - forest.ancestor_count(top, time)
  claim every link: Size {
    forest.is_between(link, node, top, other) == forest.is_between(link, node, top, time)
  }

  if node != top and forest.parent(node, time) is some(parent) {
    no_node_is_its_own_ancestor(forest, node, time)
    ancestors_are_in_line(forest, parent, top, time)
    climb_lasts(forest, parent, top, time, other)
  }
}

// So is the way between any two nodes, whether or not they meet.
pub proof fn way_lasts(forest: Forest, top: Size?, a: Size, b: Size, time: Tick, other: Tick) {
  require forest.meet_at(top, a, b, time)
  require every link: Size {
    if forest.is_between(link, a, b, time) {
      forest.parent(link, other) == forest.parent(link, time)
    }
  }

  claim forest.meet_at(top, a, b, other)
  claim every link: Size {
    forest.is_between(link, a, b, other) == forest.is_between(link, a, b, time)
  }

  if top is some(ancestor) {
    climb_lasts(forest, a, ancestor, time, other)
    climb_lasts(forest, b, ancestor, time, other)
    ancestors_are_in_line(forest, a, ancestor, other)
    ancestors_are_in_line(forest, b, ancestor, other)
  } else {
    ancestors_carry_over(forest, time, forest, other, a)
    ancestors_carry_over(forest, time, forest, other, b)
  }
}

pub proof fn other_roots_never_meet(
  forest: Forest,
  a: Size,
  b: Size,
  tops: (Size, Size),
  time: Tick,
) {
  require forest.contains(tops.0, a, time) and forest.parent(tops.0, time) is none
  require forest.contains(tops.1, b, time) and forest.parent(tops.1, time) is none
  require tops.0 != tops.1
  claim forest.meet_at(none, a, b, time)

  ancestors_are_in_line(forest, a, tops.0, time)
  ancestors_are_in_line(forest, b, tops.1, time)
  prove every node: Size {
    not (forest.contains(node, a, time) and forest.contains(node, b, time))
  } by {
    if forest.contains(node, a, time) and forest.contains(node, b, time) {
      there_is_one_root(forest, tops.0, tops.1, node, time)
    }
  }
}

pub proof fn descendants_may_be_under(forest: Forest, search: Search, node: Size, time: Tick) {
  require search.is_untied(forest.ties)
  decreases forest.rank(node, time)
  claim every upper: Size {
    if forest.contains(upper, node, time) and search.may_be_under(forest.ties, upper) {
      search.may_be_under(forest.ties, node)
    }
  }

  if forest.parent(node, time) is some(parent) {
    descendants_may_be_under(forest, search, parent, time)
  }
}
