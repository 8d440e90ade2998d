// Which node is whose parent at each time. This is all of the tree's shape, with no names or poses.

part proofs/forest

import ./moments { Tick, earliest, latest, tick }
import ./timeline { Term, Timeline }

// The ranks exist only in proofs. At any one time every node outranks its parent, so no walk upward
// can loop.
pub type Forest { pub readonly timelines: List<Timeline>, ranks: ProofOnly<Ranks> }
  claim every line in @timelines {
    every term in line.terms.items { term.parent < @timelines.size }
  }

  claim every node, line in @timelines {
    every time: Tick {
      if line.parent(time) is some(above) { @ranks.of(above, time) < @ranks.of(node, time) }
    }
  }

// Each node has a rank for every tick.
spec data Ranks { values: List<List<Int>> }

spec fn Ranks.of(self, node: Int, time: Tick) -> Int {
  max(@values.get(node)?.get(time - earliest) else 0, 0)
}

pub spec fn Forest.parent(self, node: Int, time: Tick) -> Size? {
  if 0 <= node < @timelines.size { @timelines[node].parent(time) } else { none }
}

// Whether the node has the same term in force, or none, at both times.
pub spec fn Forest.is_steady(self, node: Size, other: Tick, time: Tick) -> Bool {
  node >= @timelines.size or @timelines[node].place(other) == @timelines[node].place(time)
}

pub spec fn Forest.rank(self, node: Int, time: Tick) -> Int { @ranks.of(node, time) }

// Whether `upper` is `node` or one of its ancestors.
pub spec fn Forest.contains(self, upper: Int, node: Int, time: Tick) -> Bool {
  decreases @rank(node, time)

  upper == node or (@parent(node, time) is some(parent) and @contains(upper, parent, time))
}

pub spec fn Forest.ancestor_count(self, node: Int, time: Tick) -> Int {
  decreases @rank(node, time)
  claim result >= 0

  if @parent(node, time) is some(parent) { @ancestor_count(parent, time) + 1 } else { 0 }
}

// Whether the link from `node` to its parent is on the route from `a` to `b`. A link above their
// common ancestor contains both of them, and a link on another branch contains neither.
pub spec fn Forest.is_on_route(self, node: Size, a: Size, b: Size, time: Tick) -> Bool {
  @contains(node, a, time) != @contains(node, b, time)
}

// Whether `top` is the nearest ancestor that two nodes have in common, or none if there's none.
pub spec fn Forest.is_nearest_ancestor(self, top: Size?, a: Size, b: Size, time: Tick) -> Bool {
  every node: Size {
    (@contains(node, a, time) and @contains(node, b, time))
      == (top is some(ancestor) and @contains(node, ancestor, time))
  }
}

// Whether `nodes` goes from `start` up to just below `top`, one parent at a time.
pub spec fn Forest.is_climb(self, nodes: [Size], start: Int, top: Int, time: Tick) -> Bool {
  (nodes.first() else top) == start and every i, node in nodes {
    @parent(node, time) is some(parent) and parent == (nodes.get(i + 1) else top)
  }
}

// Whether each of `nodes` is at or above all those before it.
pub spec fn Forest.is_rising(self, nodes: [Size], time: Tick) -> Bool {
  every j in 0..nodes.size {
    every i in 0..=j { @contains(nodes[j], nodes[i], time) }
  }
}

pub fn Forest.new() -> Forest {
  claim result.timelines.is_empty()

  Forest { timelines: [], ranks: proof_only(Ranks { values: [] }) }
}

// Adds a root.
pub fn Forest.add(edit self) {
  claim @timelines.size == old @timelines.size + 1
  claim @timelines[old @timelines.size].terms.items.size == 0
  claim every node, line in old @timelines { identical(@timelines[node], line) }
  claim every upper: Size, node: Size, time: Tick {
    @contains(upper, node, time) == (old self).contains(upper, node, time)
  }

  @timelines.push(Timeline.new())
}

// Puts `node` under the term's parent, from the term's start on.
pub fn Forest.attach(edit self, node: Size, term: Term) {
  proved require node < @timelines.size and term.parent < @timelines.size
  proved require every earlier in @timelines[node].terms.items { earlier.start < term.start }
  proved require @timelines[node].terms.items.size > 0 or term.start == earliest
  proved require not @ever_contains(node, term.parent, term.start, latest)
  claim @has_same_timelines(old self, except: node)
  claim @timelines[node].is_extension_of((old @timelines)[node], term)
  claim every upper: Size, lower: Size, time: Tick {
    if @contains(upper, lower, time) and not (old self).contains(upper, lower, time) {
      time >= term.start
        and (old self).contains(node, lower, time)
        and (old self).contains(upper, term.parent, time)
    }
  } by {
    if time >= term.start {
      new_ancestors_use_the_link(old self, self, node, term.parent, lower, time)
    } else {
      no_new_ancestors(old self, time, self, time, lower)
    }
  }

  // Everything from `node` down is ranked again, to come after the new parent.
  spec before = self
  spec ranks = range_list(0, @timelines.size).map(
    other => range_list(earliest, latest + 1)
      .map(time => before.rank_after_attach(node, term, other, time))
  )

  @timelines[node].add(term)
  @ranks = proof_only(Ranks { values: ranks })
}

spec fn Forest.rank_after_attach(self, node: Int, term: Term, other: Int, at: Int) -> Int {
  time = Tick.of(at) else return 0
  is_moved = time >= term.start and @contains(node, other, time)
  @rank(other, time) + if is_moved { @rank(term.parent, time) + 1 } else { 0 }
}

// Makes `node` a root at all times.
pub fn Forest.detach(edit self, node: Size) {
  proved require node < @timelines.size
  claim @has_same_timelines(old self, except: node) and @timelines[node].terms.items.size == 0
  claim every upper: Size, lower: Size, time: Tick {
    if @contains(upper, lower, time) { (old self).contains(upper, lower, time) }
  } by {
    no_new_ancestors(old self, time, self, time, lower)
  }

  @timelines[node] = Timeline.new()
}

// Drops the terms that ended before `cutoff`. A node has no parent at the times that it forgets.
pub fn Forest.forget_before(edit self, cutoff: Moment) {
  claim @is_trimmed_from(old self, cutoff)

  for edit line in @timelines { line.forget_before(cutoff) }
}

pub spec fn Forest.is_trimmed_from(self, whole: Forest, cutoff: Moment) -> Bool {
  @timelines.size == whole.timelines.size
    and every node, line in @timelines { line.is_tail_of(whole.timelines[node], cutoff) }
}

pub spec fn Forest.has_same_timelines(self, other: Forest, except: Size) -> Bool {
  @timelines.size == other.timelines.size
    and every node, line in @timelines { node == except or identical(line, other.timelines[node]) }
}

pub fn Forest.parent_at(self, node: Size, time: Tick) -> Size? {
  proved require node < @timelines.size
  claim result == @parent(node, time)

  @timelines[node].term_at(time)?.parent
}

// This is quicker than asking for a parent, since it needs no search.
pub fn Forest.is_root(self, node: Size, time: Tick) -> Bool {
  proved require node < @timelines.size
  claim result == (@parent(node, time) is none)

  time < (@timelines[node].terms.items.first() else return true).start
}

pub spec fn Forest.ever_contains(self, upper: Int, node: Int, first: Tick, last: Tick) -> Bool {
  any time: Tick { first <= time <= last and @contains(upper, node, time) }
}

// Returns the node's root at that time.
pub fn Forest.root(self, node: Size, time: Tick) -> Size {
  proved require node < @timelines.size
  claim terminates
  claim result < @timelines.size
  claim @contains(result, node, time) and @parent(result, time) is none
  claim every upper: Size {
    if @contains(upper, node, time) and @parent(upper, time) is none { upper == result }
  } by {
    there_is_one_root(self, upper, result, node, time)
  }

  var at = node
  while @parent_at(at, time) is some(parent) {
    invariant every upper: Size {
      if @contains(upper, at, time) { @contains(upper, node, time) }
    }

    decreases @rank(at, time)

    at = parent
  }

  at
}

// The links between two nodes. Each list climbs from its end of the route, and leaves out the
// ancestor.
pub data Route { ancestor: Size, from_source: List<Size>, from_target: List<Size> }

pub spec fn Forest.is_route(self, route: Route, source: Int, target: Int, time: Tick) -> Bool {
  route.ancestor < @timelines.size
    and @contains(route.ancestor, source, time)
    and @contains(route.ancestor, target, time)
    and @is_climb(route.from_source, source, route.ancestor, time)
    and @is_climb(route.from_target, target, route.ancestor, time)
    and @is_rising(route.from_source, time)
    and @is_rising(route.from_target, time)
    and every node: Size {
      route.from_source.has(node)
          == (@contains(node, source, time) and not @contains(node, target, time))
        and route.from_target.has(node)
          == (@contains(node, target, time) and not @contains(node, source, time))
    }
}

// Returns none if the nodes have no ancestor in common.
pub fn Forest.route(self, source: Size, target: Size, time: Tick) -> Route? {
  proved require source < @timelines.size and target < @timelines.size
  claim terminates
  claim if result is some(route) {
    @is_route(route, source, target, time)
  } else {
    every node: Size {
      not (@contains(node, source, time) and @contains(node, target, time))
    }
  }

  ancestor = try @common_ancestor(source, target, time)
  Route {
    ancestor,
    from_source: @climb(source, ancestor, time),
    from_target: @climb(target, ancestor, time),
  }
}

pub spec fn Forest.has_links(self, route: Route, time: Tick) -> Bool {
  (every node in route.from_source { @parent(node, time) is not none })
    and every node in route.from_target { @parent(node, time) is not none }
}

fn Forest.common_ancestor(self, source: Size, target: Size, time: Tick) -> Size? {
  proved require source < @timelines.size and target < @timelines.size
  claim if result is some(ancestor) {
    ancestor < @timelines.size
      and @contains(ancestor, source, time)
      and @contains(ancestor, target, time)
  }

  claim every node: Size {
    (@contains(node, source, time) and @contains(node, target, time))
      == (result is some(ancestor) and @contains(node, ancestor, time))
  }

  var a = source, b = target, lead = @depth_difference(source, target, time)
  while a != b {
    invariant lead == @ancestor_count(a, time) - @ancestor_count(b, time)
    invariant every node: Size {
      (@contains(node, source, time) and @contains(node, target, time))
        == (@contains(node, a, time) and @contains(node, b, time))
    }

    decreases @ancestor_count(a, time) + @ancestor_count(b, time)

    // The deeper of the two can't be the other's ancestor, so it's safe to step past it.
    proof ancestors_are_shallower(self, a, b, time)
    proof ancestors_are_shallower(self, b, a, time)
    if lead >= 0 {
      a = try @parent_at(a, time)
      lead -= 1
    } else {
      b = try @parent_at(b, time)
      lead += 1
    }
  }

  a
}

// Returns how much deeper `source` is than `target`. It looks twice as far up each time until the
// two meet, so the work depends on their route, and not on how much is above it.
fn Forest.depth_difference(self, source: Size, target: Size, time: Tick) -> Int {
  proved require source < @timelines.size and target < @timelines.size
  claim result == @ancestor_count(source, time) - @ancestor_count(target, time)

  var reach = 1
  loop {
    invariant reach >= 1
    decreases max(@ancestor_count(source, time) + @ancestor_count(target, time) + 1 - reach, 0)

    twice = reach.checked_mul(2) else panic("no tree is that deep")
    (top, up) = @ascend(source, reach, time, goal: none)
    (end, down) = @ascend(target, twice, time, goal: top)
    are_roots = up < reach and down < twice
    if end == top or are_roots { return up - down }
    reach = twice
  }
}

// Goes up from `node` by `limit` steps, or until it's at `goal` or a root. Returns where it
// stopped, and the number of steps.
fn Forest.ascend(self, node: Size, limit: Int, time: Tick, goal: Size?) -> (Size, Int) {
  proved require node < @timelines.size and limit >= 0
  claim 0 <= result.1 <= limit
    and result.1 == @ancestor_count(node, time) - @ancestor_count(result.0, time)
  claim result.1 == limit or result.0 == goal or @parent(result.0, time) is none

  var at = node, steps = 0
  while steps < limit and at != goal {
    at = @parent_at(at, time) else break
    steps += 1
  }

  (at, steps)
}

fn Forest.climb(self, start: Size, top: Size, time: Tick) -> List<Size> {
  proved require start < @timelines.size and @contains(top, start, time)
  claim @is_climb(result, start, top, time) and @is_rising(result, time)
  claim every node: Size {
    result.has(node) == (@contains(node, start, time) and not @contains(node, top, time))
  }

  var nodes = List<Size>(), at = start
  while at != top {
    invariant at < @timelines.size
      and @contains(top, at, time)
      and @is_climb(nodes, start, at, time)
    invariant @is_rising(nodes, time) and every node in nodes { @contains(at, node, time) }
    invariant every node: Size {
      @contains(node, start, time) == (nodes.has(node) or @contains(node, at, time))
    }

    decreases @rank(at, time)

    proof ancestors_are_shallower(self, top, at, time)
    proof ancestors_are_shallower(self, at, top, time)
    nodes.push(at)
    at = @parent_at(at, time) else never
  }

  nodes
}
