// Steps in the proofs of off_route.stet.

part of posetree

// A frame has its own id in each tree, so two trees are compared by name. This is `other`'s id for
// the frame that has that id here.
spec fn Tree.id_in(self, other: Tree, id: Size) -> Size {
  if id < @frames.size { other.ids.get(@frames[id].name) else 0 } else { 0 }
}

// A climb in `a` is a climb in `b` too, if `b` gives those frames the same parents.
proof fn climb_carries_over(a: Tree, b: Tree, ids: [Size], start: Size, top: Size, now: Tick) {
  require start < a.frames.size and top < a.frames.size and a.forest.is_climb(ids, start, top, now)
  require every id in ids {
    a.parent_when(a.frames[id].name, now) == b.parent_when(a.frames[id].name, now)
  }

  spec others = ids.map(id => a.id_in(b, id))
  claim a.has_same_frames(b, ids, others, now)
  claim b.forest.is_climb(others, a.id_in(b, start), a.id_in(b, top), now)
  claim b.knows(a.frames[start].name) == b.knows(a.frames[top].name)
}

proof fn stays_connected(a: Tree, b: Tree, source: Str, target: Str, now: Tick) {
  require a.has_same_route(b, source, target, now)
  claim if a.route(source, target, now) returns _ { b.are_connected(source, target, now) }

  if a.route(source, target, now) returns route
      and a.ids.get(source) is some(source_id)
      and a.ids.get(target) is some(target_id) {
    climb_carries_over(a, b, route.from_source, source_id, route.ancestor, now)
    climb_carries_over(a, b, route.from_target, target_id, route.ancestor, now)
    top = a.id_in(b, route.ancestor)
    forest.climb_has_what_is_between(
      b.forest,
      route.from_source.map(id => a.id_in(b, id)),
      a.id_in(b, source_id),
      top,
      now,
    )
    forest.climb_has_what_is_between(
      b.forest,
      route.from_target.map(id => a.id_in(b, id)),
      a.id_in(b, target_id),
      top,
      now,
    )
  }
}

// Both climbs carry over to `b` and still first meet at the top, so they're its route.
proof fn routes_match(
  a: Tree,
  b: Tree,
  route: Route,
  other: Route,
  source: Str,
  target: Str,
  now: Tick,
) {
  require a.has_same_route(b, source, target, now)
  require a.is_route(route, source, target, now) and b.is_route(other, source, target, now)
  claim a.frames[route.ancestor].name == b.frames[other.ancestor].name
  claim a.has_same_frames(b, route.from_source, other.from_source, now)
  claim a.has_same_frames(b, route.from_target, other.from_target, now)

  if a.ids.get(source) is some(source_id) and a.ids.get(target) is some(target_id) {
    climb_carries_over(a, b, route.from_source, source_id, route.ancestor, now)
    climb_carries_over(a, b, route.from_target, target_id, route.ancestor, now)
    left = route.from_source.map(id => a.id_in(b, id))
    right = route.from_target.map(id => a.id_in(b, id))
    sides_stay_apart(a, b, route, left, right, now)

    top = a.id_in(b, route.ancestor)
    forest.route_is_unique(
      b.forest,
      other,
      a.id_in(b, source_id),
      a.id_in(b, target_id),
      top,
      left,
      right,
      now,
    )
  }
}

proof fn sides_stay_apart(a: Tree, b: Tree, route: Route, left: [Size], right: [Size], now: Tick) {
  require a.has_same_frames(b, route.from_source, left, now)
  require a.has_same_frames(b, route.from_target, right, now)
  require every id in route.from_source { not route.from_target.has(id) }
  claim every id in left { not right.has(id) }
}

proof fn same_spans_agree(a: Tree, b: Tree, ids: [Size], others: [Size], now: Tick) {
  require a.has_same_frames(b, ids, others, now)
  require every id in ids { a.has_same_link(b, a.frames[id].name, now) }

  claim a.shared_span(ids, now) == b.shared_span(others, now)

  moments.same_moments_are_same_span(a.shared_span(ids, now), b.shared_span(others, now))
}

proof fn same_link_has_same_miss(a: Tree, b: Tree, miss: Miss, other: Miss, time: Moment) {
  require a.explains(miss, time) and b.explains(other, time) and miss.link == other.link
  require identical(a.motion(miss.link.frame, tick(time)), b.motion(miss.link.frame, tick(time)))
  claim miss == other
}
