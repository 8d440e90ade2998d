// Steps in comparing a lookup in two trees, which the laws on forgetting, handovers, limits and
// links off the route all take.

part of posetree

proof fn same_ids_have_same_names(a: Tree, b: Tree) {
  require identical(a.ids, b.ids)
  claim a.frames.size == b.frames.size
  claim every id, frame in a.frames { frame.name == b.frames[id].name }
}

// Whether two trees have the same frames, with the same parents at that time.
spec fn Tree.has_same_shape(self, other: Tree, now: Tick) -> Bool {
  identical(@ids, other.ids)
    and every id: Size { @forest.parent(id, now) == other.forest.parent(id, now) }
}

proof fn same_shape_has_same_ancestors(a: Tree, b: Tree, frame: Str, now: Tick) {
  require a.has_same_shape(b, now)
  claim every upper: Text {
    a.contains(upper, frame, now) == b.contains(upper, frame, now)
  }

  if a.ids.get(frame) is some(id) {
    forest.ancestors_carry_over(a.forest, now, b.forest, now, id)
  }
}

proof fn same_parents_have_same_route(
  a: Tree,
  b: Tree,
  route: Route,
  source: Str,
  target: Str,
  now: Tick,
) {
  require identical(a.ids, b.ids) and a.is_route(route, source, target, now)
  require every id in route.from_source { a.forest.parent(id, now) == b.forest.parent(id, now) }
  require every id in route.from_target { a.forest.parent(id, now) == b.forest.parent(id, now) }
  claim b.are_connected(source, target, now)
  claim if b.route(source, target, now) returns other { identical(other, route) }

  same_ids_have_same_names(a, b)
  if a.ids.get(source) is some(source_id) and a.ids.get(target) is some(target_id) {
    forest.route_carries_over(a.forest, b.forest, route, source_id, target_id, now)
    if b.route(source, target, now) returns other {
      forest.route_is_unique(
        b.forest, other, source_id, target_id, route.ancestor, route.from_source, route.from_target,
        now,
      )
    }
  }
}

// Whether `ids` here and `others` there are the same frames, with the same parents.
spec fn Tree.has_same_frames(self, other: Tree, ids: [Size], others: [Size], now: Tick) -> Bool {
  ids.size == others.size and every i, id in ids {
    @forest.parent(id, now) is some(parent)
      and other.forest.parent(others[i], now) is some(other_parent)
      and @frames[id].name == other.frames[others[i]].name
      and @frames[parent].name == other.frames[other_parent].name
  }
}

proof fn same_frames_have_same_links(a: Tree, b: Tree, route: Route, other: Route, now: Tick) {
  require a.has_same_frames(b, route.from_source, other.from_source, now)
  require a.has_same_frames(b, route.from_target, other.from_target, now)
  claim identical(a.route_links(route, now), b.route_links(other, now))
}

// Whether `others` there are the links that `ids` are here, with all that `time` needs of them.
spec fn Tree.has_same_readings(
  self,
  other: Tree,
  ids: [Size],
  others: [Size],
  time: Moment,
) -> Bool {
  @has_same_frames(other, ids, others, tick(time)) and every i, id in ids {
    @motion_of(id, tick(time)) is some(full)
      and other.motion_of(others[i], tick(time)) is some(motion)
      and motion.reads_as(full, time)
  }
}

// Whether this has the poses and the limit that `time` needs of `full`, or its poses and a limit
// that makes no difference then.
spec fn Motion.reads_as(self, full: Motion, time: Moment) -> Bool {
  @is_trimmed_from(full, time)
    or (self is :moving(history)
      and full is :moving(same)
      and history.has_same_poses(same)
      and history.covers(time)
      and same.covers(time))
}

proof fn same_link_covers(a: Motion, b: Motion, time: Moment) {
  require b.reads_as(a, time)
  claim if a is :moving(history) and b is :moving(other) {
    history.covers(time) == other.covers(time)
  }
}

proof fn same_link_agrees(a: Motion, b: Motion, time: Moment, pose: Pose, other: Pose) {
  require b.reads_as(a, time) and a.is_at(time, pose) and b.is_at(time, other)
  claim identical(pose, other)
}

proof fn same_links_agree(a: Tree, b: Tree, ids: [Size], others: [Size], time: Moment) {
  require a.has_same_readings(b, ids, others, time)

  claim if a.link_poses(ids, time) returns found {
    if b.link_poses(others, time) returns other { identical(found, other) }
  }

  claim match a.first_uncovered_in(ids, time) {
    none => b.first_uncovered_in(others, time) is none
    some(id) => b.first_uncovered_in(others, time) is some(other)
      and a.link(id, tick(time)) == b.link(other, tick(time))
  }

  prove every i, id in ids { a.covers(id, time) == b.covers(others[i], time) } by {
    if a.motion_of(id, tick(time)) is some(full)
        and b.motion_of(others[i], tick(time)) is some(motion) {
      same_link_covers(full, motion, time)
    }
  }

  if a.link_poses(ids, time) returns found and b.link_poses(others, time) returns other {
    prove every i, id in ids { identical(found[i], other[i]) } by {
      if a.motion_of(id, tick(time)) is some(full)
          and b.motion_of(others[i], tick(time)) is some(motion) {
        same_link_agrees(full, motion, time, found[i], other[i])
      }
    }
  }
}

proof fn same_transforms_agree(a: Tree, b: Tree, route: Route, other: Route, time: Moment) {
  require a.has_same_readings(b, route.from_source, other.from_source, time)
  require a.has_same_readings(b, route.from_target, other.from_target, time)

  claim if a.route_transform(route, time) returns found {
    if b.route_transform(other, time) returns other_found { identical(found, other_found) }
  }

  claim if a.route_transform(route, time) returns _ { not (b.route_transform(other, time) fails) }
  claim if b.route_transform(other, time) returns _ { not (a.route_transform(route, time) fails) }
  claim if a.route_transform(route, time) fails error {
    if b.route_transform(other, time) fails other_error { is_same_refusal(error, other_error) }
  }

  same_links_agree(a, b, route.from_source, other.from_source, time)
  same_links_agree(a, b, route.from_target, other.from_target, time)
  if a.route_transform(route, time) fails error
      and b.route_transform(other, time) fails other_error {
    if a.first_uncovered_in(route.from_source, time) is not none {
      same_uncovered_links_agree(
        a, b, route.from_source, other.from_source, time, error, other_error,
      )
    } else if a.first_uncovered_in(route.from_target, time) is not none {
      same_uncovered_links_agree(
        a, b, route.from_target, other.from_target, time, error, other_error,
      )
    }
  }
}

proof fn same_uncovered_links_agree(
  a: Tree,
  b: Tree,
  ids: [Size],
  others: [Size],
  time: Moment,
  error: LookupError,
  other: LookupError,
) {
  require a.has_same_readings(b, ids, others, time)
  require a.first_uncovered_in(ids, time) is some(id) and a.blames(error, id, time)
  require b.first_uncovered_in(others, time) is some(id) and b.blames(other, id, time)
  claim is_same_refusal(error, other)

  same_links_agree(a, b, ids, others, time)
  if a.first_uncovered_in(ids, time) is some(id) and ids.find(id) is some(i) {
    prove blamed(error) == blamed(other)
    prove a.blames(error, ids[i], time) and b.blames(other, others[i], time)
    if a.motion_of(id, tick(time)) is some(:moving(history))
        and b.motion_of(others[i], tick(time)) is some(:moving(tail)) {
      tail_has_same_dropout(history, tail, time)
      dropouts_are_apart(history, time)
    }
  }
}

// This leaves out the span and where a history starts, so that it holds for a trimmed tree too.
proof fn same_lookups_agree(
  a: Tree,
  b: Tree,
  route: Route,
  other: Route,
  source: Str,
  target: Str,
  time: Moment,
) {
  require a.route(source, target, tick(time)) returns a_route and identical(a_route, route)
  require b.route(source, target, tick(time)) returns b_route and identical(b_route, other)
  require a.frames[route.ancestor].name == b.frames[other.ancestor].name
  require a.has_same_readings(b, route.from_source, other.from_source, time)
  require a.has_same_readings(b, route.from_target, other.from_target, time)

  spec in_a = a.lookup(source, target, time)
  spec in_b = b.lookup(source, target, time)

  claim if in_a returns answer {
    if in_b returns found { identical(answer, Answer { ..found, span: answer.span }) }
  }

  claim if in_a fails error {
    if in_b fails found { is_same_refusal(error, found) }
  }

  claim if in_a returns _ { not (in_b fails) }
  claim if in_b returns _ { not (in_a fails) }

  same_transforms_agree(a, b, route, other, time)
  same_frames_have_same_links(a, b, route, other, tick(time))
}
