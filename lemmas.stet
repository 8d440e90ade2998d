// Steps in the proofs of the claims in the other parts. Callers needn't read them.

part of posetree

proof fn route_is_walk(tree: Tree, route: Route, source: Str, target: Str, now: Tick) {
  require tree.is_route(route, source, target, now)
  claim if tree.route_links(route, now) returns links { tree.is_walk(links, source, target, now) }

  if tree.route_links(route, now) returns links {
    up = route.from_source.size
    prove every i in 0..up {
      links[i] == tree.link(route.from_source[i], now)
        and tree.contains(links[i].frame, source, now)
    }

    prove every i in up..links.size {
      links[i] == tree.link(route.from_target[links.size - 1 - i], now)
        and not tree.contains(links[i].frame, source, now)
    }
  }
}

proof fn first_gap_is_named_first(
  tree: Tree,
  route: Route,
  source: Str,
  target: Str,
  time: Moment,
) {
  require tree.is_route(route, source, target, tick(time))
  claim if tree.first_gap(route, time) is some(id) {
    tree.is_on_route(tree.frames[id].name, source, target, tick(time))
  }

  claim if tree.first_gap(route, time) is some(id) {
    every link: Link {
      if tree.is_on_route(link.frame, source, target, tick(time)) and tree.misses(link, time) {
        tree.is_named_first(tree.frames[id].name, link.frame, source, tick(time))
      }
    }
  }
}

proof fn route_has_nearest_ancestor(tree: Tree, route: Route, source: Str, target: Str, now: Tick) {
  require tree.is_route(route, source, target, now)
  claim tree.is_nearest_ancestor(tree.frames[route.ancestor].name, source, target, now)

  if tree.ids.get(source) is some(source_id) and tree.ids.get(target) is some(target_id) {
    forest.climb_has_what_is_between(tree.forest, route.from_source, source_id, route.ancestor, now)
  }
}

proof fn route_has_its_frames(tree: Tree, route: Route, source: Str, target: Str, now: Tick) {
  require tree.is_route(route, source, target, now)
  claim tree.forest.has_links(route, now) and tree.are_connected(source, target, now)
  claim every id, frame in tree.frames {
    tree.is_on_route(frame.name, source, target, now)
      == (route.from_source.has(id) or route.from_target.has(id))
  }
}

proof fn route_has_span(tree: Tree, route: Route, source: Str, target: Str, now: Tick) {
  require tree.is_route(route, source, target, now)
  claim tree.is_span(tree.route_span(route, now), source, target, now)

  route_has_its_frames(tree, route, source, target, now)
}

// While a route's links are in force, it's the one that a lookup takes.
proof fn route_lasts(tree: Tree, route: Route, source: Str, target: Str, now: Tick, other: Tick) {
  require tree.is_route(route, source, target, now) and tree.forest.keeps_route(route, other, now)
  claim tree.is_route(route, source, target, other) and tree.are_connected(source, target, other)

  if tree.ids.get(source) is some(source_id) and tree.ids.get(target) is some(target_id) {
    forest.route_carries_over(tree.forest, now, tree.forest, other, route, source_id, target_id)
  }
}

proof fn route_span_decides(
  tree: Tree,
  route: Route,
  source: Str,
  target: Str,
  now: Tick,
  time: Moment,
) {
  require tree.is_route(route, source, target, now)
  claim tree.route_span(route, now).has(time)
    == (tree.forest.keeps_route(route, tick(time), now)
      and (every id in route.from_source { tree.is_same_stretch(id, tick(time), now) })
      and (every id in route.from_target { tree.is_same_stretch(id, tick(time), now) })
      and tree.can_look_up(source, target, time))
  claim if tree.forest.keeps_route(route, tick(time), now) {
    tree.can_look_up(source, target, time) == (tree.first_gap(route, time) is none)
  }

  if tree.forest.keeps_route(route, tick(time), now) {
    route_lasts(tree, route, source, target, now, tick(time))
    route_has_its_frames(tree, route, source, target, tick(time))
    prove tree.is_covered(source, target, time)
      == ((every id in route.from_source { tree.covers(id, time) })
        and every id in route.from_target { tree.covers(id, time) })
    prove every id in route.from_source {
      tree.serves(id, now, time)
        == (tree.covers(id, time) and tree.is_same_stretch(id, tick(time), now))
    }

    prove every id in route.from_target {
      tree.serves(id, now, time)
        == (tree.covers(id, time) and tree.is_same_stretch(id, tick(time), now))
    }
  }
}

proof fn covered_links_are_within_limits(tree: Tree, time: Moment) {
  claim every id, frame in tree.frames {
    if tree.covers(id, time) { tree.is_within_limit(frame.name, time) }
  } by {
    if tree.motion_of(id, tick(time)) is some(:moving(known)) { history.gaps_are_known(known) }
  }
}

proof fn span_is_answered(tree: Tree, route: Route, source: Str, target: Str, now: Tick) {
  require tree.is_route(route, source, target, now)
  claim every time: Moment {
    if tree.route_span(route, now).has(time) { tree.can_look_up(source, target, time) }
  } by {
    route_span_decides(tree, route, source, target, now, time)
  }
}

// A frame has its own id in each tree, so two trees are compared by name. This is `other`'s id for
// the frame that has that id here.
spec fn Tree.id_in(self, other: Tree, id: Size) -> Size {
  if id < @frames.size { other.ids.get(@frames[id].name) else 0 } else { 0 }
}

// Whether `ids` here and `others` there are the same frames, with the same parents.
spec fn Tree.has_same_frames(self, other: Tree, ids: [Size], others: [Size], now: Tick) -> Bool {
  ids.size == others.size and every i, id in ids {
    @forest.parent(id, now) is some(parent)
      and other.forest.parent(others[i], now) is some(other_parent)
      and @frames[id].name == other.frames[others[i]].name
      and @frames[parent].name == other.frames[other_parent].name
  }
}

// A climb in `a` is a climb in `b` too, if `b` gives those frames the same parents.
proof fn climb_carries_over(a: Tree, b: Tree, ids: [Size], start: Size, top: Size, now: Tick) {
  require start < a.frames.size and top < a.frames.size and a.forest.is_climb(ids, start, top, now)
  require every id in ids {
    a.parent_when(a.frames[id].name, now) == b.parent_when(a.frames[id].name, now)
  }

  spec others = ids.map(id => a.id_in(b, id))
  claim a.has_same_frames(b, ids, others, now)
  claim b.forest.is_climb(others, a.id_in(b, start), a.id_in(b, top), now)
  claim b.knows(a.frames[start].name) == b.knows(a.frames[top].name)
}

proof fn stays_connected(a: Tree, b: Tree, source: Str, target: Str, now: Tick) {
  require a.has_same_route(b, source, target, now)
  claim if a.route(source, target, now) returns _ { b.are_connected(source, target, now) }

  if a.route(source, target, now) returns route
      and a.ids.get(source) is some(source_id)
      and a.ids.get(target) is some(target_id) {
    climb_carries_over(a, b, route.from_source, source_id, route.ancestor, now)
    climb_carries_over(a, b, route.from_target, target_id, route.ancestor, now)
    top = a.id_in(b, route.ancestor)
    forest.climb_has_what_is_between(
      b.forest,
      route.from_source.map(id => a.id_in(b, id)),
      a.id_in(b, source_id),
      top,
      now,
    )
    forest.climb_has_what_is_between(
      b.forest,
      route.from_target.map(id => a.id_in(b, id)),
      a.id_in(b, target_id),
      top,
      now,
    )
  }
}

// Both climbs carry over to `b` and still first meet at the top, so they're its route.
proof fn routes_match(
  a: Tree,
  b: Tree,
  route: Route,
  other: Route,
  source: Str,
  target: Str,
  now: Tick,
) {
  require a.has_same_route(b, source, target, now)
  require a.is_route(route, source, target, now) and b.is_route(other, source, target, now)
  claim a.frames[route.ancestor].name == b.frames[other.ancestor].name
  claim a.has_same_frames(b, route.from_source, other.from_source, now)
  claim a.has_same_frames(b, route.from_target, other.from_target, now)

  if a.ids.get(source) is some(source_id) and a.ids.get(target) is some(target_id) {
    climb_carries_over(a, b, route.from_source, source_id, route.ancestor, now)
    climb_carries_over(a, b, route.from_target, target_id, route.ancestor, now)
    left = route.from_source.map(id => a.id_in(b, id))
    right = route.from_target.map(id => a.id_in(b, id))
    sides_stay_apart(a, b, route, left, right, now)

    top = a.id_in(b, route.ancestor)
    forest.route_is_unique(
      b.forest,
      other,
      a.id_in(b, source_id),
      a.id_in(b, target_id),
      top,
      left,
      right,
      now,
    )
  }
}

proof fn sides_stay_apart(a: Tree, b: Tree, route: Route, left: [Size], right: [Size], now: Tick) {
  require a.has_same_frames(b, route.from_source, left, now)
  require a.has_same_frames(b, route.from_target, right, now)
  require every id in route.from_source { not route.from_target.has(id) }
  claim every id in left { not right.has(id) }
}

proof fn same_spans_agree(a: Tree, b: Tree, ids: [Size], others: [Size], now: Tick) {
  require a.has_same_frames(b, ids, others, now)
  require every id in ids { a.has_same_link(b, a.frames[id].name, now) }

  claim a.shared_span(ids, now) == b.shared_span(others, now)

  moments.same_moments_are_same_span(a.shared_span(ids, now), b.shared_span(others, now))
}

// Whether `others` there are the links that `ids` are here, with all that `time` needs of them.
spec fn Tree.has_same_readings(
  self,
  other: Tree,
  ids: [Size],
  others: [Size],
  time: Moment,
) -> Bool {
  @has_same_frames(other, ids, others, tick(time)) and every i, id in ids {
    @motion_of(id, tick(time)) is some(full)
      and other.motion_of(others[i], tick(time)) is some(motion)
      and motion.reads_as(full, time)
  }
}

// Whether this has the poses and the limit that `time` needs of `full`, or its poses and a limit
// that makes no difference then.
spec fn Motion.reads_as(self, full: Motion, time: Moment) -> Bool {
  @is_trimmed_from(full, time)
    or (self is :moving(known)
      and full is :moving(same)
      and known.has_same_poses(same)
      and known.covers(time)
      and same.covers(time))
}

proof fn same_link_covers(a: Motion, b: Motion, time: Moment) {
  require b.reads_as(a, time)
  claim if a is :moving(known) and b is :moving(other) { known.covers(time) == other.covers(time) }
}

proof fn same_link_agrees(a: Motion, b: Motion, time: Moment, pose: Pose, other: Pose) {
  require b.reads_as(a, time) and a.is_at(time, pose) and b.is_at(time, other)
  claim identical(pose, other)
}

proof fn same_links_agree(a: Tree, b: Tree, ids: [Size], others: [Size], time: Moment) {
  require a.has_same_readings(b, ids, others, time)

  claim if a.link_poses(ids, time) returns found {
    if b.link_poses(others, time) returns other { identical(found, other) }
  }

  claim match a.first_gap_in(ids, time) {
    none => b.first_gap_in(others, time) is none
    some(id) => b.first_gap_in(others, time) is some(other)
      and a.link(id, tick(time)) == b.link(other, tick(time))
  }

  prove every i, id in ids { a.covers(id, time) == b.covers(others[i], time) } by {
    if a.motion_of(id, tick(time)) is some(full)
        and b.motion_of(others[i], tick(time)) is some(motion) {
      same_link_covers(full, motion, time)
    }
  }

  if a.link_poses(ids, time) returns found and b.link_poses(others, time) returns other {
    prove every i, id in ids { identical(found[i], other[i]) } by {
      if a.motion_of(id, tick(time)) is some(full)
          and b.motion_of(others[i], tick(time)) is some(motion) {
        same_link_agrees(full, motion, time, found[i], other[i])
      }
    }
  }
}

proof fn same_transforms_agree(a: Tree, b: Tree, route: Route, other: Route, time: Moment) {
  require a.has_same_readings(b, route.from_source, other.from_source, time)
  require a.has_same_readings(b, route.from_target, other.from_target, time)

  claim if a.route_transform(route, time) returns found {
    if b.route_transform(other, time) returns other_found { identical(found, other_found) }
  }

  claim if a.route_transform(route, time) returns _ { not (b.route_transform(other, time) fails) }
  claim if b.route_transform(other, time) returns _ { not (a.route_transform(route, time) fails) }
  claim if a.route_transform(route, time) fails error {
    if b.route_transform(other, time) fails other_error { is_same_refusal(error, other_error) }
  }

  same_links_agree(a, b, route.from_source, other.from_source, time)
  same_links_agree(a, b, route.from_target, other.from_target, time)
  if a.route_transform(route, time) fails error
      and b.route_transform(other, time) fails other_error {
    if a.first_gap_in(route.from_source, time) is not none {
      same_gaps_agree(a, b, route.from_source, other.from_source, time, error, other_error)
    } else if a.first_gap_in(route.from_target, time) is not none {
      same_gaps_agree(a, b, route.from_target, other.from_target, time, error, other_error)
    }
  }
}

proof fn same_gaps_agree(
  a: Tree,
  b: Tree,
  ids: [Size],
  others: [Size],
  time: Moment,
  error: LookupError,
  other: LookupError,
) {
  require a.has_same_readings(b, ids, others, time)
  require a.first_gap_in(ids, time) is some(id) and a.blames(error, id, time)
  require b.first_gap_in(others, time) is some(id) and b.blames(other, id, time)
  claim is_same_refusal(error, other)

  same_links_agree(a, b, ids, others, time)
  if a.first_gap_in(ids, time) is some(id) and ids.find(id) is some(i) {
    prove blamed(error) == blamed(other)
    prove a.blames(error, ids[i], time) and b.blames(other, others[i], time)
    if a.motion_of(id, tick(time)) is some(:moving(known))
        and b.motion_of(others[i], tick(time)) is some(:moving(tail)) {
      history.tail_has_same_dropout(known, tail, time)
      history.dropouts_are_apart(known, time)
    }
  }
}

// Whether two trees have the same frames, with the same parents at that time.
spec fn Tree.has_same_shape(self, other: Tree, now: Tick) -> Bool {
  identical(@ids, other.ids)
    and every id: Size { @forest.parent(id, now) == other.forest.parent(id, now) }
}

proof fn same_ids_have_same_names(a: Tree, b: Tree) {
  require identical(a.ids, b.ids)
  claim a.frames.size == b.frames.size
  claim every id, frame in a.frames { frame.name == b.frames[id].name }

  prove if a.frames.size > 0 {
    b.ids.get(a.frames[a.frames.size - 1].name) == a.frames.size - 1
  }

  prove if b.frames.size > 0 {
    a.ids.get(b.frames[b.frames.size - 1].name) == b.frames.size - 1
  }
}

proof fn same_parents_have_same_route(
  a: Tree,
  b: Tree,
  route: Route,
  source: Str,
  target: Str,
  now: Tick,
) {
  require identical(a.ids, b.ids) and a.is_route(route, source, target, now)
  require every id in route.from_source { a.forest.parent(id, now) == b.forest.parent(id, now) }
  require every id in route.from_target { a.forest.parent(id, now) == b.forest.parent(id, now) }
  claim b.are_connected(source, target, now)
  claim if b.route(source, target, now) returns other { identical(other, route) }

  same_ids_have_same_names(a, b)
  if a.ids.get(source) is some(source_id) and a.ids.get(target) is some(target_id) {
    forest.route_carries_over(a.forest, now, b.forest, now, route, source_id, target_id)
    if b.route(source, target, now) returns other {
      forest.route_is_unique(
        b.forest, other, source_id, target_id, route.ancestor, route.from_source, route.from_target,
        now,
      )
    }
  }
}

proof fn same_shape_has_same_ancestors(a: Tree, b: Tree, frame: Str, now: Tick) {
  require a.has_same_shape(b, now)
  claim every upper: Text {
    a.contains(upper, frame, now) == b.contains(upper, frame, now)
  }

  if a.ids.get(frame) is some(id) {
    forest.ancestors_carry_over(a.forest, now, b.forest, now, id)
  }
}

proof fn a_frame_has_one_root(tree: Tree, frame: Str, now: Tick) {
  claim every a: Text, b: Text {
    if tree.is_root_of(a, frame, now) and tree.is_root_of(b, frame, now) { a == b }
  } by {
    if tree.ids.get(a) is some(root)
        and tree.ids.get(b) is some(other)
        and tree.ids.get(frame) is some(id) {
      forest.there_is_one_root(tree.forest, root, other, id, now)
    }
  }
}

proof fn trimming_keeps_drop(
  whole: Tree,
  trimmed: Tree,
  cutoff: Moment,
  miss: Miss,
  other: Miss,
  now: Tick,
) {
  require trimmed.is_trimmed_from(whole, cutoff) and now >= tick(cutoff)
  require whole.explains_drop(miss, now) and trimmed.explains_drop(other, now)
  require miss.link.frame == other.link.frame
  claim miss.link == other.link and miss.time == other.time and miss.last == other.last

  same_ids_have_same_names(whole, trimmed)
}

proof fn trimming_keeps_why_apart(
  whole: Tree,
  trimmed: Tree,
  cutoff: Moment,
  error: LookupError,
  other: LookupError,
  source: Str,
  target: Str,
  now: Tick,
) {
  require trimmed.is_trimmed_from(whole, cutoff) and now >= tick(cutoff)
  require whole.says_why_apart(error, source, target, now)
    and trimmed.says_why_apart(other, source, target, now)
  claim is_same_refusal(error, other)

  same_ids_have_same_names(whole, trimmed)
  same_shape_has_same_ancestors(whole, trimmed, source, now)
  same_shape_has_same_ancestors(whole, trimmed, target, now)
  prove every frame: Text {
    whole.parent_when(frame, now) == trimmed.parent_when(frame, now)
      and whole.has_dropped(frame, now) == trimmed.has_dropped(frame, now)
  }

  prove whole.is_cut_off(source, now) == trimmed.is_cut_off(source, now)
  prove whole.is_cut_off(target, now) == trimmed.is_cut_off(target, now)
  a_frame_has_one_root(whole, source, now)
  a_frame_has_one_root(whole, target, now)
  if error is :outside_history(miss) and other is :outside_history(other_miss) {
    prove whole.parent_when(miss.link.frame, now) is none
      and trimmed.parent_when(other_miss.link.frame, now) is none
    trimming_keeps_drop(whole, trimmed, cutoff, miss, other_miss, now)
  }
}

proof fn same_frames_have_same_links(a: Tree, b: Tree, route: Route, other: Route, now: Tick) {
  require a.has_same_frames(b, route.from_source, other.from_source, now)
  require a.has_same_frames(b, route.from_target, other.from_target, now)
  claim identical(a.route_links(route, now), b.route_links(other, now))
}

// This leaves out the span and where a history starts, so that it holds for a trimmed tree too.
proof fn same_lookups_agree(
  a: Tree,
  b: Tree,
  route: Route,
  other: Route,
  source: Str,
  target: Str,
  time: Moment,
) {
  require a.route(source, target, tick(time)) returns a_route and identical(a_route, route)
  require b.route(source, target, tick(time)) returns b_route and identical(b_route, other)
  require a.frames[route.ancestor].name == b.frames[other.ancestor].name
  require a.has_same_readings(b, route.from_source, other.from_source, time)
  require a.has_same_readings(b, route.from_target, other.from_target, time)

  spec in_a = a.lookup(source, target, time)
  spec in_b = b.lookup(source, target, time)

  claim if in_a returns answer {
    if in_b returns found { identical(answer, Answer { ..found, span: answer.span }) }
  }

  claim if in_a fails error {
    if in_b fails found { is_same_refusal(error, found) }
  }

  claim if in_a returns _ { not (in_b fails) }
  claim if in_b returns _ { not (in_a fails) }

  same_transforms_agree(a, b, route, other, time)
  same_frames_have_same_links(a, b, route, other, tick(time))
}

proof fn same_link_has_same_miss(a: Tree, b: Tree, miss: Miss, other: Miss, time: Moment) {
  require a.explains(miss, time) and b.explains(other, time) and miss.link == other.link
  require identical(a.motion(miss.link.frame, tick(time)), b.motion(miss.link.frame, tick(time)))
  claim miss == other
}

proof fn trimming_keeps_readings(
  whole: Tree,
  trimmed: Tree,
  cutoff: Moment,
  ids: [Size],
  time: Moment,
) {
  require trimmed.is_trimmed_from(whole, cutoff)
  require every id in ids { whole.forest.parent(id, tick(time)) is not none }
  require every id in ids { trimmed.forest.parent(id, tick(time)) is not none }
  require time >= cutoff or trimmed.first_gap_in(ids, time) is none
  claim whole.has_same_readings(trimmed, ids, ids, time)

  same_ids_have_same_names(whole, trimmed)
}

proof fn clearing_keeps_readings(limited: Tree, plain: Tree, ids: [Size], time: Moment) {
  require limited.has_same_poses(plain) and plain.has_no_limits()
  require every id in ids { limited.forest.parent(id, tick(time)) is not none }
  require limited.first_gap_in(ids, time) is none
  claim limited.has_same_readings(plain, ids, ids, time)

  same_ids_have_same_names(limited, plain)
}

// A handover only replaces moments at which the frame has no pose, and never had one.
proof fn handover_keeps_poses(before: Tree, after: Tree, frame: Str, parent: Str, end: Moment) {
  require before.can_hand_over(frame, parent, end) and after.has_same_past(before, end)
  require after.has_same_links(before, except: frame) and after.has_same_former_parents(before)
  claim every other: Text { after.keeps_poses(before, other) }

  same_ids_have_same_names(before, after)
  prove every other: Text, time: Moment {
    if other != frame or time <= end {
      after.parent_when(other, tick(time)) == before.parent_when(other, tick(time))
        and identical(after.motion(other, tick(time)), before.motion(other, tick(time)))
    }
  }

  prove every time: Moment {
    if time > end {
      identical(before.motion(frame, tick(time)), before.motion(frame, latest))
    }
  }

  prove every within: Text, time: Moment, pose: Pose {
    if time > end { not before.has_recorded(frame, within, time, pose) }
  }

  prove every time: Moment {
    if time > end { not before.has_forgotten(frame, time) }
  }
}

// A forgotten link keeps its tie, so even a loop through one is a run of ties.
proof fn untied_frames_make_no_loop(tree: Tree, search: Search, start: Tick) {
  require search.is_untied(tree.forest.ties)
  claim not tree.forest.ever_contains(search.upper, search.lower, start, latest)
  claim not tree.loops_through_former(search.upper, search.lower, start)

  prove every node: Size, time: Tick {
    every upper: Size {
      if tree.forest.contains(upper, node, time) and search.may_be_under(tree.forest.ties, upper) {
        search.may_be_under(tree.forest.ties, node)
      }
    }
  } by {
    forest.descendants_may_be_under(tree.forest, search, node, time)
  }
}
