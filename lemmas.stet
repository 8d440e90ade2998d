// Steps in the proofs of the claims in queries.stet and laws.stet. Callers needn't read them.

part of posetree

proof fn route_is_walk(tree: Tree, route: Route, source: Str, target: Str) {
  require tree.is_route(route, source, target)
  claim if tree.route_links(route) returns links { tree.is_walk(links, source, target) }

  if tree.route_links(route) returns links {
    up = route.from_source.size
    prove every i in 0..up {
      links[i] == tree.link(route.from_source[i]) and tree.contains(links[i].frame, source)
    }

    prove every i in up..links.size {
      links[i] == tree.link(route.from_target[links.size - 1 - i])
        and not tree.contains(links[i].frame, source)
    }
  }
}

proof fn first_gap_is_named_first(
  tree: Tree,
  route: Route,
  source: Str,
  target: Str,
  time: Moment,
) {
  require tree.is_route(route, source, target)
  claim if tree.first_gap(route, time) is some(id) {
    every link: Link {
      if tree.is_on_route(link.frame, source, target) and tree.misses(link, time) {
        tree.is_named_first(tree.frames[id].name, link.frame, source)
      }
    }
  }
}

// A frame has its own id in each tree, so two trees are compared by name. This is `other`'s id for
// the frame that has that id here.
spec fn Tree.id_in(self, other: Tree, id: Size) -> Size {
  if id < @frames.size { other.ids.get(@frames[id].name) else 0 } else { 0 }
}

// Whether `ids` here and `others` there are the same frames, with the same parents.
spec fn Tree.has_same_frames(self, other: Tree, ids: [Size], others: [Size]) -> Bool {
  ids.size == others.size and every i, id in ids {
    @forest.parent(id, latest) is some(parent)
      and other.forest.parent(others[i], latest) is some(other_parent)
      and @frames[id].name == other.frames[others[i]].name
      and @frames[parent].name == other.frames[other_parent].name
  }
}

// A climb in `a` is a climb in `b` too, if `b` gives those frames the same parents.
proof fn climb_carries_over(a: Tree, b: Tree, ids: [Size], start: Size, top: Size) {
  require start < a.frames.size
    and top < a.frames.size
    and a.forest.is_climb(ids, start, top, latest)
  require every id in ids { a.parent(a.frames[id].name) == b.parent(a.frames[id].name) }

  spec others = ids.map(id => a.id_in(b, id))
  claim a.has_same_frames(b, ids, others)
  claim b.forest.is_climb(others, a.id_in(b, start), a.id_in(b, top), latest)
  claim b.knows(a.frames[start].name) == b.knows(a.frames[top].name)
}

proof fn stays_connected(a: Tree, b: Tree, source: Str, target: Str) {
  require a.has_same_route(b, source, target)
  claim if a.route(source, target) returns _ { b.are_connected(source, target) }

  if a.route(source, target) returns route
      and a.ids.get(source) is some(source_id)
      and a.ids.get(target) is some(target_id) {
    climb_carries_over(a, b, route.from_source, source_id, route.ancestor)
    climb_carries_over(a, b, route.from_target, target_id, route.ancestor)
    top = a.id_in(b, route.ancestor)
    forest.climb_has_what_is_between(
      b.forest,
      route.from_source.map(id => a.id_in(b, id)),
      a.id_in(b, source_id),
      top,
      latest,
    )
    forest.climb_has_what_is_between(
      b.forest,
      route.from_target.map(id => a.id_in(b, id)),
      a.id_in(b, target_id),
      top,
      latest,
    )
  }
}

// Both climbs carry over to `b` and still first meet at the top, so they're its route.
proof fn routes_match(a: Tree, b: Tree, route: Route, other: Route, source: Str, target: Str) {
  require a.has_same_route(b, source, target)
  require a.is_route(route, source, target) and b.is_route(other, source, target)
  claim a.frames[route.ancestor].name == b.frames[other.ancestor].name
  claim a.has_same_frames(b, route.from_source, other.from_source)
  claim a.has_same_frames(b, route.from_target, other.from_target)

  if a.ids.get(source) is some(source_id) and a.ids.get(target) is some(target_id) {
    climb_carries_over(a, b, route.from_source, source_id, route.ancestor)
    climb_carries_over(a, b, route.from_target, target_id, route.ancestor)
    left = route.from_source.map(id => a.id_in(b, id))
    right = route.from_target.map(id => a.id_in(b, id))
    sides_stay_apart(a, b, route, left, right)

    top = a.id_in(b, route.ancestor)
    forest.route_is_unique(
      b.forest,
      other,
      a.id_in(b, source_id),
      a.id_in(b, target_id),
      top,
      left,
      right,
      latest,
    )
  }
}

proof fn sides_stay_apart(a: Tree, b: Tree, route: Route, left: [Size], right: [Size]) {
  require a.has_same_frames(b, route.from_source, left)
  require a.has_same_frames(b, route.from_target, right)
  require every id in route.from_source { not route.from_target.has(id) }
  claim every id in left { not right.has(id) }
}

proof fn same_spans_agree(a: Tree, b: Tree, ids: [Size], others: [Size]) {
  require a.has_same_frames(b, ids, others)
  require every i, id in ids { identical(a.frames[id].motion, b.frames[others[i]].motion) }

  claim a.shared_span(ids) == b.shared_span(others)

  spans.same_moments_are_same_span(a.shared_span(ids), b.shared_span(others))
}

// Whether `others` there are the links that `ids` are here, with all that `time` needs of them.
spec fn Tree.has_same_readings(
  self,
  other: Tree,
  ids: [Size],
  others: [Size],
  time: Moment,
) -> Bool {
  @has_same_frames(other, ids, others)
    and every i, id in ids { other.frames[others[i]].is_trimmed_from(@frames[id], time) }
}

proof fn same_link_agrees(a: Frame, b: Frame, time: Moment, pose: Pose, other: Pose) {
  require b.is_trimmed_from(a, time) and a.is_at(time, pose) and b.is_at(time, other)
  claim identical(pose, other)
}

proof fn same_links_agree(a: Tree, b: Tree, ids: [Size], others: [Size], time: Moment) {
  require a.has_same_readings(b, ids, others, time)

  claim if a.link_poses(ids, time) returns found {
    if b.link_poses(others, time) returns other { identical(found, other) }
  }

  claim match a.first_gap_in(ids, time) {
    none => b.first_gap_in(others, time) is none
    some(id) => b.first_gap_in(others, time) is some(other) and a.link(id) == b.link(other)
  }

  prove every i, id in ids {
    a.frames[id].covers(time) == b.frames[others[i]].covers(time)
  }

  if a.link_poses(ids, time) returns found and b.link_poses(others, time) returns other {
    prove every i, id in ids { identical(found[i], other[i]) } by {
      same_link_agrees(a.frames[id], b.frames[others[i]], time, found[i], other[i])
    }
  }
}

proof fn same_transforms_agree(a: Tree, b: Tree, route: Route, other: Route, time: Moment) {
  require a.has_same_readings(b, route.from_source, other.from_source, time)
  require a.has_same_readings(b, route.from_target, other.from_target, time)

  claim if a.route_transform(route, time) returns found {
    if b.route_transform(other, time) returns other_found { identical(found, other_found) }
  }

  claim if a.route_transform(route, time) returns _ { not (b.route_transform(other, time) fails) }
  claim if b.route_transform(other, time) returns _ { not (a.route_transform(route, time) fails) }
  claim if a.route_transform(route, time) fails error {
    if b.route_transform(other, time) fails other_error { is_same_refusal(error, other_error) }
  }

  same_links_agree(a, b, route.from_source, other.from_source, time)
  same_links_agree(a, b, route.from_target, other.from_target, time)
}

proof fn same_shape_has_same_route(a: Tree, b: Tree, source: Str, target: Str) {
  require identical(a.ids, b.ids) and identical(a.forest, b.forest)
  claim if a.route(source, target) returns route { identical(b.route(source, target), route) }
  claim if a.route(source, target) fails error { b.route(source, target) fails error }

  prove every id in 0..a.frames.size { a.frames[id].name == b.frames[id].name }
}

proof fn same_frames_have_same_links(a: Tree, b: Tree, route: Route, other: Route) {
  require a.has_same_frames(b, route.from_source, other.from_source)
  require a.has_same_frames(b, route.from_target, other.from_target)
  claim identical(a.route_links(route), b.route_links(other))
}

// This leaves out the span and where a history starts, so that it holds for a trimmed tree too.
proof fn same_lookups_agree(
  a: Tree,
  b: Tree,
  route: Route,
  other: Route,
  source: Str,
  target: Str,
  time: Moment,
) {
  require a.route(source, target) returns a_route and identical(a_route, route)
  require b.route(source, target) returns b_route and identical(b_route, other)
  require a.frames[route.ancestor].name == b.frames[other.ancestor].name
  require a.has_same_readings(b, route.from_source, other.from_source, time)
  require a.has_same_readings(b, route.from_target, other.from_target, time)

  spec in_a = a.lookup(source, target, time)
  spec in_b = b.lookup(source, target, time)

  claim if in_a returns answer {
    if in_b returns found { identical(answer, Answer { ..found, span: answer.span }) }
  }

  claim if in_a fails error {
    if in_b fails found { is_same_refusal(error, found) }
  }

  claim if in_a returns _ { not (in_b fails) }
  claim if in_b returns _ { not (in_a fails) }

  same_transforms_agree(a, b, route, other, time)
  same_frames_have_same_links(a, b, route, other)
}

proof fn same_link_has_same_miss(a: Tree, b: Tree, miss: Miss, other: Miss, time: Moment) {
  require a.explains(miss, time) and b.explains(other, time) and miss.link == other.link
  require identical(a.motion(miss.link.frame), b.motion(miss.link.frame))
  claim miss == other
}

proof fn trimming_keeps_readings(
  whole: Tree,
  trimmed: Tree,
  cutoff: Moment,
  ids: [Size],
  time: Moment,
) {
  require trimmed.is_trimmed_from(whole, cutoff)
  require every id in ids { whole.forest.parent(id, latest) is not none }
  require time >= cutoff or trimmed.first_gap_in(ids, time) is none
  claim whole.has_same_readings(trimmed, ids, ids, time)
}
