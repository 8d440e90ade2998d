// Steps in the proofs of the claims in queries.stet and laws.stet. Callers needn't read them.

part of posetree

proof fn route_is_walk(tree: Tree, route: Route, source: Str, target: Str, now: Tick) {
  require tree.is_route(route, source, target, now)
  claim if tree.route_links(route, now) returns links { tree.is_walk(links, source, target, now) }

  if tree.route_links(route, now) returns links {
    up = route.from_source.size
    prove every i in 0..up {
      links[i] == tree.link(route.from_source[i], now)
        and tree.contains(links[i].frame, source, now)
    }

    prove every i in up..links.size {
      links[i] == tree.link(route.from_target[links.size - 1 - i], now)
        and not tree.contains(links[i].frame, source, now)
    }
  }
}

proof fn first_gap_is_named_first(
  tree: Tree,
  route: Route,
  source: Str,
  target: Str,
  time: Moment,
) {
  require tree.is_route(route, source, target, tick(time))
  claim if tree.first_gap(route, time) is some(id) {
    every link: Link {
      if tree.is_on_route(link.frame, source, target, tick(time)) and tree.misses(link, time) {
        tree.is_named_first(tree.frames[id].name, link.frame, source, tick(time))
      }
    }
  }
}

// A frame has its own id in each tree, so two trees are compared by name. This is `other`'s id for
// the frame that has that id here.
spec fn Tree.id_in(self, other: Tree, id: Size) -> Size {
  if id < @frames.size { other.ids.get(@frames[id].name) else 0 } else { 0 }
}

// Whether `ids` here and `others` there are the same frames, with the same parents.
spec fn Tree.has_same_frames(self, other: Tree, ids: [Size], others: [Size], now: Tick) -> Bool {
  ids.size == others.size and every i, id in ids {
    @forest.parent(id, now) is some(parent)
      and other.forest.parent(others[i], now) is some(other_parent)
      and @frames[id].name == other.frames[others[i]].name
      and @frames[parent].name == other.frames[other_parent].name
  }
}

// A climb in `a` is a climb in `b` too, if `b` gives those frames the same parents.
proof fn climb_carries_over(a: Tree, b: Tree, ids: [Size], start: Size, top: Size, now: Tick) {
  require start < a.frames.size and top < a.frames.size and a.forest.is_climb(ids, start, top, now)
  require every id in ids {
    a.parent_when(a.frames[id].name, now) == b.parent_when(a.frames[id].name, now)
  }

  spec others = ids.map(id => a.id_in(b, id))
  claim a.has_same_frames(b, ids, others, now)
  claim b.forest.is_climb(others, a.id_in(b, start), a.id_in(b, top), now)
  claim b.knows(a.frames[start].name) == b.knows(a.frames[top].name)
}

proof fn stays_connected(a: Tree, b: Tree, source: Str, target: Str, now: Tick) {
  require a.has_same_route(b, source, target, now)
  claim if a.route(source, target, now) returns _ { b.are_connected(source, target, now) }

  if a.route(source, target, now) returns route
      and a.ids.get(source) is some(source_id)
      and a.ids.get(target) is some(target_id) {
    climb_carries_over(a, b, route.from_source, source_id, route.ancestor, now)
    climb_carries_over(a, b, route.from_target, target_id, route.ancestor, now)
    top = a.id_in(b, route.ancestor)
    forest.climb_has_what_is_between(
      b.forest,
      route.from_source.map(id => a.id_in(b, id)),
      a.id_in(b, source_id),
      top,
      now,
    )
    forest.climb_has_what_is_between(
      b.forest,
      route.from_target.map(id => a.id_in(b, id)),
      a.id_in(b, target_id),
      top,
      now,
    )
  }
}

// Both climbs carry over to `b` and still first meet at the top, so they're its route.
proof fn routes_match(
  a: Tree,
  b: Tree,
  route: Route,
  other: Route,
  source: Str,
  target: Str,
  now: Tick,
) {
  require a.has_same_route(b, source, target, now)
  require a.is_route(route, source, target, now) and b.is_route(other, source, target, now)
  claim a.frames[route.ancestor].name == b.frames[other.ancestor].name
  claim a.has_same_frames(b, route.from_source, other.from_source, now)
  claim a.has_same_frames(b, route.from_target, other.from_target, now)

  if a.ids.get(source) is some(source_id) and a.ids.get(target) is some(target_id) {
    climb_carries_over(a, b, route.from_source, source_id, route.ancestor, now)
    climb_carries_over(a, b, route.from_target, target_id, route.ancestor, now)
    left = route.from_source.map(id => a.id_in(b, id))
    right = route.from_target.map(id => a.id_in(b, id))
    sides_stay_apart(a, b, route, left, right, now)

    top = a.id_in(b, route.ancestor)
    forest.route_is_unique(
      b.forest,
      other,
      a.id_in(b, source_id),
      a.id_in(b, target_id),
      top,
      left,
      right,
      now,
    )
  }
}

proof fn sides_stay_apart(a: Tree, b: Tree, route: Route, left: [Size], right: [Size], now: Tick) {
  require a.has_same_frames(b, route.from_source, left, now)
  require a.has_same_frames(b, route.from_target, right, now)
  require every id in route.from_source { not route.from_target.has(id) }
  claim every id in left { not right.has(id) }
}

proof fn same_spans_agree(a: Tree, b: Tree, ids: [Size], others: [Size], now: Tick) {
  require a.has_same_frames(b, ids, others, now)
  require every id in ids { a.has_same_link(b, a.frames[id].name, now) }

  claim a.shared_span(ids, now) == b.shared_span(others, now)

  spans.same_moments_are_same_span(a.shared_span(ids, now), b.shared_span(others, now))
}

// Whether `others` there are the links that `ids` are here, with all that `time` needs of them.
spec fn Tree.has_same_readings(
  self,
  other: Tree,
  ids: [Size],
  others: [Size],
  time: Moment,
) -> Bool {
  @has_same_frames(other, ids, others, tick(time)) and every i, id in ids {
    @motion_of(id, tick(time)) is some(full)
      and other.motion_of(others[i], tick(time)) is some(motion)
      and motion.is_trimmed_from(full, time)
  }
}

proof fn same_link_agrees(a: Motion, b: Motion, time: Moment, pose: Pose, other: Pose) {
  require b.is_trimmed_from(a, time) and a.is_at(time, pose) and b.is_at(time, other)
  claim identical(pose, other)
}

proof fn same_links_agree(a: Tree, b: Tree, ids: [Size], others: [Size], time: Moment) {
  require a.has_same_readings(b, ids, others, time)

  claim if a.link_poses(ids, time) returns found {
    if b.link_poses(others, time) returns other { identical(found, other) }
  }

  claim match a.first_gap_in(ids, time) {
    none => b.first_gap_in(others, time) is none
    some(id) => b.first_gap_in(others, time) is some(other)
      and a.link(id, tick(time)) == b.link(other, tick(time))
  }

  prove every i, id in ids { a.covers(id, time) == b.covers(others[i], time) }

  if a.link_poses(ids, time) returns found and b.link_poses(others, time) returns other {
    prove every i, id in ids { identical(found[i], other[i]) } by {
      if a.motion_of(id, tick(time)) is some(full)
          and b.motion_of(others[i], tick(time)) is some(motion) {
        same_link_agrees(full, motion, time, found[i], other[i])
      }
    }
  }
}

proof fn same_transforms_agree(a: Tree, b: Tree, route: Route, other: Route, time: Moment) {
  require a.has_same_readings(b, route.from_source, other.from_source, time)
  require a.has_same_readings(b, route.from_target, other.from_target, time)

  claim if a.route_transform(route, time) returns found {
    if b.route_transform(other, time) returns other_found { identical(found, other_found) }
  }

  claim if a.route_transform(route, time) returns _ { not (b.route_transform(other, time) fails) }
  claim if b.route_transform(other, time) returns _ { not (a.route_transform(route, time) fails) }
  claim if a.route_transform(route, time) fails error {
    if b.route_transform(other, time) fails other_error { is_same_refusal(error, other_error) }
  }

  same_links_agree(a, b, route.from_source, other.from_source, time)
  same_links_agree(a, b, route.from_target, other.from_target, time)
}

proof fn same_shape_has_same_route(a: Tree, b: Tree, source: Str, target: Str, now: Tick) {
  require identical(a.ids, b.ids) and identical(a.forest, b.forest)
  claim if a.route(source, target, now) returns route {
    identical(b.route(source, target, now), route)
  }

  claim if a.route(source, target, now) fails error { b.route(source, target, now) fails error }

  prove every id in 0..a.frames.size { a.frames[id].name == b.frames[id].name }
}

proof fn same_frames_have_same_links(a: Tree, b: Tree, route: Route, other: Route, now: Tick) {
  require a.has_same_frames(b, route.from_source, other.from_source, now)
  require a.has_same_frames(b, route.from_target, other.from_target, now)
  claim identical(a.route_links(route, now), b.route_links(other, now))
}

// This leaves out the span and where a history starts, so that it holds for a trimmed tree too.
proof fn same_lookups_agree(
  a: Tree,
  b: Tree,
  route: Route,
  other: Route,
  source: Str,
  target: Str,
  time: Moment,
) {
  require a.route(source, target, tick(time)) returns a_route and identical(a_route, route)
  require b.route(source, target, tick(time)) returns b_route and identical(b_route, other)
  require a.frames[route.ancestor].name == b.frames[other.ancestor].name
  require a.has_same_readings(b, route.from_source, other.from_source, time)
  require a.has_same_readings(b, route.from_target, other.from_target, time)

  spec in_a = a.lookup(source, target, time)
  spec in_b = b.lookup(source, target, time)

  claim if in_a returns answer {
    if in_b returns found { identical(answer, Answer { ..found, span: answer.span }) }
  }

  claim if in_a fails error {
    if in_b fails found { is_same_refusal(error, found) }
  }

  claim if in_a returns _ { not (in_b fails) }
  claim if in_b returns _ { not (in_a fails) }

  same_transforms_agree(a, b, route, other, time)
  same_frames_have_same_links(a, b, route, other, tick(time))
}

proof fn same_link_has_same_miss(a: Tree, b: Tree, miss: Miss, other: Miss, time: Moment) {
  require a.explains(miss, time) and b.explains(other, time) and miss.link == other.link
  require identical(a.motion(miss.link.frame, tick(time)), b.motion(miss.link.frame, tick(time)))
  claim miss == other
}

proof fn trimming_keeps_readings(
  whole: Tree,
  trimmed: Tree,
  cutoff: Moment,
  ids: [Size],
  time: Moment,
) {
  require trimmed.is_trimmed_from(whole, cutoff)
  require every id in ids { whole.forest.parent(id, tick(time)) is not none }
  require time >= cutoff or trimmed.first_gap_in(ids, time) is none
  claim whole.has_same_readings(trimmed, ids, ids, time)
}
