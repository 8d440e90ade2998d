// Which links lead from one frame to another at one moment, or why none do.
//
// There are two walks that find a route, because each would be too slow for the other's job:
// - `route` lists the links. A lookup needs each one's pose, so it can't do less, and it keeps
//   nothing.
// - `route_summary`, in legs.stet, only says where the route turns and what its links have been
//   doing. `span` and the check for a loop ask that at one time after another, and it keeps the
//   parts of a long route that haven't changed.
//
// They work out a link's span by the same function, and are held to the same definitions. Those are
// written once, for frames' ids. Where a caller's claim needs one, a version for names finds the
// ids.

part of posetree

fn Tree.route(self, source: Str, target: Str, now: Tick) -> Route {
  claim succeeds == @are_connected(source, target, now)
  claim if fails error { @says_why_apart(error, source, target, now) }
  claim if succeeds { @is_route(result, source, target, now) }
  claim if succeeds and source == target {
    result.from_source.is_empty() and result.from_target.is_empty()
  }

  claim if @parent_when(source, now) == target {
    succeeds
      and result.from_source.size == 1
      and result.from_source[0] == @ids.get(source)
      and result.from_target.is_empty()
  }

  claim if succeeds {
    every id: Size {
      (result.from_source.has(id) or result.from_target.has(id))
        == (@forest.parent(id, now) is not none
          and @is_on_route(@frames[id].name, source, target, now))
    }
  }

  claim if succeeds {
    every id, frame in @frames {
      if @is_on_route(frame.name, source, target, now) { @forest.parent(id, now) is not none }
    }
  }

  source_id = @id(source)
  target_id = @id(target)
  @forest.route(source_id, target_id, now) else fail @why_apart(source_id, target_id, now)
}

fn Tree.why_apart(self, source: Size, target: Size, now: Tick) -> LookupError {
  proved require source < @frames.size and target < @frames.size
  claim @says_why_apart(result, @frames[source].name, @frames[target].name, now)

  source_root = @forest.root(source, now)
  target_root = @forest.root(target, now)
  if (@forgotten_link_miss(source_root, now) else @forgotten_link_miss(target_root, now))
      is some(miss) {
    return :outside_history(miss)
  }

  :disconnected(Disconnection {
    source: @frames[source].name,
    source_root: @frames[source_root].name,
    target: @frames[target].name,
    target_root: @frames[target_root].name,
  })
}

fn Tree.route_links(self, route: Route, now: Tick) -> List<Link> {
  proved require @forest.has_links(route, now)
  spec ids = route.from_source + route.from_target.reversed()
  claim result.size == ids.size and every i, id in ids { result[i] == @link(id, now) }
  claim every link: Link {
    result.has(link)
      == (@ids.get(link.frame) is some(id)
        and (route.from_source.has(id) or route.from_target.has(id))
        and @parent_when(link.frame, now) == link.parent)
  }

  (route.from_source + route.from_target.reversed()).map(id => @link(id, now))
}

fn Tree.link(self, id: Size, now: Tick) -> Link {
  proved require @forest.parent(id, now) is not none

  parent = @forest.parent_at(id, now) else never
  Link { frame: @frames[id].name, parent: @frames[parent].name }
}

// Definitions for the claims.

// Whether both frames exist, and have an ancestor in common.
pub spec fn Tree.are_connected(self, source: Str, target: Str, now: Tick) -> Bool {
  @ids.get(source) is some(source_id)
    and @ids.get(target) is some(target_id)
    and any id in 0..@frames.size {
      @forest.contains(id, source_id, now) and @forest.contains(id, target_id, now)
    }
}

// Whether the link from `frame` to its parent is on the route from `source` to `target`.
pub spec fn Tree.is_on_route(self, frame: Str, source: Str, target: Str, now: Tick) -> Bool {
  @ids.get(frame) is some(id)
    and @ids.get(source) is some(source_id)
    and @ids.get(target) is some(target_id)
    and @forest.is_on_route(id, source_id, target_id, now)
}

spec fn Tree.is_route(self, route: Route, source: Str, target: Str, now: Tick) -> Bool {
  @ids.get(source) is some(source_id)
    and @ids.get(target) is some(target_id)
    and @forest.is_route(route, source_id, target_id, now)
}

// Whether `upper` is the lowest frame that's at or above both of the others.
pub spec fn Tree.is_nearest_ancestor(
  self,
  upper: Str,
  source: Str,
  target: Str,
  now: Tick,
) -> Bool {
  @ids.get(upper) is some(id)
    and @ids.get(source) is some(source_id)
    and @ids.get(target) is some(target_id)
    and @forest.is_nearest_ancestor(id, source_id, target_id, now)
}

// Whether `links` lead from `source` to `target`, each starting where the last one ended. Those
// that are above the source are followed upward, and the others downward.
pub spec fn Tree.is_walk(self, links: [Link], source: Str, target: Str, now: Tick) -> Bool {
  starts =
    links.map(link => if @contains(link.frame, source, now) { link.frame } else { link.parent })
  ends =
    links.map(link => if @contains(link.frame, source, now) { link.parent } else { link.frame })
  (starts.first() else target) == source
    and every i, end in ends { end == (starts.get(i + 1) else target) }
}

// Whether `error` names the first of the frames that's unknown, or else the first whose way up ends
// at a forgotten link, or else the root of each.
pub spec fn Tree.says_why_apart(
  self,
  error: LookupError,
  source: Str,
  target: Str,
  now: Tick,
) -> Bool {
  if not @knows(source) { return error is :unknown_frame(name) and name == source }
  if not @knows(target) { return error is :unknown_frame(name) and name == target }

  if @is_cut_off(source, now) or @is_cut_off(target, now) {
    return error is :outside_history(miss)
      and @contains(miss.link.frame, if @is_cut_off(source, now) { source } else { target }, now)
      and @explains_forgotten_link(miss, now)
  }

  error is :disconnected(ends)
    and ends.source == source
    and ends.target == target
    and @is_root_of(ends.source_root, source, now)
    and @is_root_of(ends.target_root, target, now)
}

pub spec fn Tree.is_root_of(self, root: Str, frame: Str, now: Tick) -> Bool {
  @contains(root, frame, now) and @parent_when(root, now) is none
}
