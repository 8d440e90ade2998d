// Which node is whose parent. This is all of the tree's shape, with no names, poses or times.

// The ranks exist only in proofs. Every node outranks its parent, so no walk upward can loop.
pub type Forest { pub readonly parents: List<Size?>, ranks: ProofOnly<Ranks> }
  claim @ranks.values.size == @parents.size
  claim every rank in @ranks.values { rank >= 0 }
  claim every node, parent in @parents {
    if parent is some(above) {
      above < @parents.size and @ranks.values[above] < @ranks.values[node]
    }
  }

spec data Ranks { values: List<Int> }

pub spec fn Forest.parent(self, node: Int) -> Size? {
  if 0 <= node < @parents.size { @parents[node] } else { none }
}

spec fn Forest.rank(self, node: Int) -> Int { @ranks.values.get(node) else 0 }

// Whether `upper` is `node` or one of its ancestors.
pub spec fn Forest.contains(self, upper: Int, node: Int) -> Bool {
  decreases @rank(node)

  upper == node or (@parent(node) is some(parent) and @contains(upper, parent))
}

spec fn Forest.ancestor_count(self, node: Int) -> Int {
  decreases @rank(node)
  claim result >= 0

  if @parent(node) is some(parent) { @ancestor_count(parent) + 1 } else { 0 }
}

// Whether `nodes` goes from `start` up to just below `top`, one parent at a time.
pub spec fn Forest.is_climb(self, nodes: [Size], start: Int, top: Int) -> Bool {
  (nodes.first() else top) == start and every i, node in nodes {
    @parent(node) is some(parent) and parent == (nodes.get(i + 1) else top)
  }
}

// Whether each of `nodes` is at or above all those before it.
pub spec fn Forest.is_rising(self, nodes: [Size]) -> Bool {
  every j in 0..nodes.size {
    every i in 0..=j { @contains(nodes[j], nodes[i]) }
  }
}

pub proof fn no_node_is_its_own_ancestor(forest: Forest, node: Int) {
  claim if forest.parent(node) is some(parent) { not forest.contains(node, parent) }

  if forest.parent(node) is some(parent) { ancestors_are_shallower(forest, node, parent) }
}

proof fn ancestors_are_shallower(forest: Forest, upper: Int, node: Int) {
  decreases forest.rank(node)
  claim if forest.contains(upper, node) and upper != node {
    forest.ancestor_count(upper) < forest.ancestor_count(node)
  }

  if forest.parent(node) is some(parent) { ancestors_are_shallower(forest, upper, parent) }
}

pub fn Forest.new() -> Forest {
  claim result.parents.is_empty()

  Forest { parents: [], ranks: proof_only(Ranks { values: [] }) }
}

// Adds a node, under a parent or as a root. Nothing is below it yet, so it can't close a cycle.
pub fn Forest.add(edit self, parent: Size?) {
  proved require if parent is some(above) { above < @parents.size }
  claim @parents == old @parents + [parent]

  spec rank = if parent is some(above) { @rank(above) + 1 } else { 0 }
  @ranks = proof_only(Ranks { values: @ranks.values + [rank] })
  @parents.push(parent)
}

// Puts `node` under `parent`. Returns false if that would make it its own ancestor.
pub fn Forest.attach(edit self, node: Size, parent: Size) -> Bool {
  proved require node < @parents.size and parent < @parents.size
  claim terminates
  claim result == not (old self).contains(node, parent)
  claim @parents == if result { (old @parents).with_item_at(node, parent) } else { old @parents }
  claim result or identical(self, old self)

  if @is_at_or_above(node, parent) { return false }

  // Everything from `node` down is ranked again, to come after the new parent.
  spec before = self
  spec ranks =
    range_list(0, @parents.size).map(other => before.rank_after_attach(node, parent, other))
  @ranks = proof_only(Ranks { values: ranks })
  @parents[node] = parent
  true
}

spec fn Forest.rank_after_attach(self, node: Int, parent: Int, other: Int) -> Int {
  @rank(other) + if @contains(node, other) { @rank(parent) + 1 } else { 0 }
}

pub fn Forest.detach(edit self, node: Size) {
  proved require node < @parents.size
  claim @parents == (old @parents).with_item_at(node, none)

  @parents[node] = none
}

fn Forest.is_at_or_above(self, upper: Size, node: Size) -> Bool {
  proved require node < @parents.size
  claim result == @contains(upper, node)

  var at = node
  while at != upper {
    decreases @rank(at)

    at = @parents[at] else return false
  }

  true
}

pub fn Forest.root(self, node: Size) -> Size {
  proved require node < @parents.size
  claim terminates
  claim result < @parents.size and @contains(result, node) and @parent(result) is none

  var at = node
  while @parents[at] is some(parent) {
    invariant every upper: Int {
      if @contains(upper, at) { @contains(upper, node) }
    }

    decreases @rank(at)

    at = parent
  }

  at
}

// The way between two nodes. Each list climbs from its end of the route, and leaves out the
// ancestor.
pub data Route { ancestor: Size, from_source: List<Size>, from_target: List<Size> }

pub spec fn Forest.is_route(self, route: Route, source: Int, target: Int) -> Bool {
  route.ancestor < @parents.size
    and @contains(route.ancestor, source)
    and @contains(route.ancestor, target)
    and @is_climb(route.from_source, source, route.ancestor)
    and @is_climb(route.from_target, target, route.ancestor)
    and @is_rising(route.from_source)
    and @is_rising(route.from_target)
    and every node: Size {
      route.from_source.has(node) == (@contains(node, source) and not @contains(node, target))
        and route.from_target.has(node) == (@contains(node, target) and not @contains(node, source))
    }
}

// Two climbs that first meet at `top` are the route between their starts.
pub proof fn route_is_unique(
  forest: Forest,
  route: Route,
  source: Size,
  target: Size,
  top: Size,
  left: [Size],
  right: [Size],
) {
  require forest.is_route(route, source, target)
  require forest.is_climb(left, source, top) and forest.is_climb(right, target, top)
  require every node in left { not right.has(node) }
  claim route.ancestor == top and route.from_source == left and route.from_target == right

  climb_has_what_is_between(forest, left, source, top)
  climb_has_what_is_between(forest, right, target, top)
  climb_has_what_is_between(forest, route.from_source, source, route.ancestor)

  // The two tops are each at or above the other, so they're the same node.
  prove forest.contains(route.ancestor, top) and forest.contains(top, route.ancestor)
  ancestors_are_shallower(forest, top, route.ancestor)
  ancestors_are_shallower(forest, route.ancestor, top)
  climb_is_unique(forest, left, route.from_source, source, top)
  climb_is_unique(forest, right, route.from_target, target, top)
}

pub proof fn climb_has_what_is_between(forest: Forest, nodes: [Size], start: Size, top: Size) {
  require forest.is_climb(nodes, start, top)
  decreases nodes.size
  claim every node: Size {
    forest.contains(node, start) == (nodes.has(node) or forest.contains(node, top))
  }

  claim not nodes.has(top)

  if not nodes.is_empty() and forest.parent(start) is some(parent) {
    climb_has_what_is_between(forest, nodes[1..], parent, top)
  }
}

proof fn climb_is_unique(forest: Forest, a: [Size], b: [Size], start: Size, top: Size) {
  require forest.is_climb(a, start, top) and forest.is_climb(b, start, top)
  require not a.has(top) and not b.has(top)
  decreases a.size
  claim a == b

  if not a.is_empty() and not b.is_empty() and forest.parent(start) is some(parent) {
    climb_is_unique(forest, a[1..], b[1..], parent, top)
  }
}

// Returns none if the nodes have no ancestor in common.
pub fn Forest.route(self, source: Size, target: Size) -> Route? {
  proved require source < @parents.size and target < @parents.size
  claim terminates
  claim if result is some(route) {
    @is_route(route, source, target)
  } else {
    every node: Size { not (@contains(node, source) and @contains(node, target)) }
  }

  ancestor = try @common_ancestor(source, target)
  Route { ancestor, from_source: @climb(source, ancestor), from_target: @climb(target, ancestor) }
}

fn Forest.common_ancestor(self, source: Size, target: Size) -> Size? {
  proved require source < @parents.size and target < @parents.size
  claim if result is some(ancestor) {
    ancestor < @parents.size and @contains(ancestor, source) and @contains(ancestor, target)
  }

  claim every node: Size {
    (@contains(node, source) and @contains(node, target))
      == (result is some(ancestor) and @contains(node, ancestor))
  }

  var a = source, b = target, lead = @depth_difference(source, target)
  while a != b {
    invariant lead == @ancestor_count(a) - @ancestor_count(b)
    invariant every node: Size {
      (@contains(node, source) and @contains(node, target))
        == (@contains(node, a) and @contains(node, b))
    }

    decreases @ancestor_count(a) + @ancestor_count(b)

    // The deeper of the two can't be the other's ancestor, so it's safe to step past it.
    proof ancestors_are_shallower(self, a, b)
    proof ancestors_are_shallower(self, b, a)
    if lead >= 0 {
      a = try @parents[a]
      lead -= 1
    } else {
      b = try @parents[b]
      lead += 1
    }
  }

  a
}

// Returns how much deeper `source` is than `target`. It looks twice as far up each time until the
// two meet, so the work depends on the way between them, and not on how much is above it.
fn Forest.depth_difference(self, source: Size, target: Size) -> Int {
  proved require source < @parents.size and target < @parents.size
  claim result == @ancestor_count(source) - @ancestor_count(target)

  var reach = 1
  loop {
    invariant reach >= 1
    decreases max(@ancestor_count(source) + @ancestor_count(target) + 1 - reach, 0)

    twice = reach.checked_mul(2) else panic("no tree is that deep")
    (top, up) = @ascend(source, reach, goal: none)
    (end, down) = @ascend(target, twice, goal: top)
    are_roots = up < reach and down < twice
    if end == top or are_roots { return up - down }
    reach = twice
  }
}

// Goes up from `node` by `limit` steps, or until it's at `goal` or a root. Returns where it
// stopped, and the number of steps.
fn Forest.ascend(self, node: Size, limit: Int, goal: Size?) -> (Size, Int) {
  proved require node < @parents.size and limit >= 0
  claim 0 <= result.1 <= limit and result.1 == @ancestor_count(node) - @ancestor_count(result.0)
  claim result.1 == limit or result.0 == goal or @parent(result.0) is none

  var at = node, steps = 0
  while steps < limit and at != goal {
    invariant steps == @ancestor_count(node) - @ancestor_count(at)

    at = @parents[at] else break
    steps += 1
  }

  (at, steps)
}

fn Forest.climb(self, start: Size, top: Size) -> List<Size> {
  proved require start < @parents.size and @contains(top, start)
  claim @is_climb(result, start, top) and @is_rising(result)
  claim every node: Size {
    result.has(node) == (@contains(node, start) and not @contains(node, top))
  }

  var nodes = List<Size>(), at = start
  while at != top {
    invariant at < @parents.size and @contains(top, at) and @is_climb(nodes, start, at)
    invariant @is_rising(nodes) and every node in nodes { @contains(at, node) }
    invariant every node: Size {
      @contains(node, start) == (nodes.has(node) or @contains(node, at))
    }

    decreases @rank(at)

    proof ancestors_are_shallower(self, top, at)
    proof ancestors_are_shallower(self, at, top)
    nodes.push(at)
    at = @parents[at] else never
  }

  nodes
}
