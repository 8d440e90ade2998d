// Steps in the proofs of legs.stet.

part of posetree

proof fn one_link_is_route(tree: Tree, id: Size, now: Tick) {
  claim if tree.forest.parent(id, now) is some(parent) {
    every other: Size {
      tree.forest.is_on_route(other, id, parent, now) == (other == id)
    }
  }

  forest.no_node_is_its_own_ancestor(tree.forest, id, now)
}

// The links between `a` and `c` are those of the two parts.
proof fn activities_join(
  tree: Tree,
  first: Activity,
  next: Activity,
  a: Size,
  b: Size,
  c: Size,
  now: Tick,
) {
  require tree.is_activity(first, a, b, now) and tree.is_activity(next, b, c, now)
  require every id: Size {
    tree.forest.is_on_route(id, a, c, now)
      == (tree.forest.is_on_route(id, a, b, now) or tree.forest.is_on_route(id, b, c, now))
  }

  claim tree.is_activity(first.join(next), a, c, now)
}

proof fn legs_join(tree: Tree, first: Leg, next: Leg, id: Size, now: Tick) {
  require tree.leads_up(first, id, now) and tree.leads_up(next, first.top, now)
  claim tree.forest.contains(next.top, id, now)
  claim tree.is_activity(first.links.join(next.links), id, next.top, now)

  forest.ancestors_are_in_line(tree.forest, id, first.top, now)
  forest.ancestors_are_in_line(tree.forest, first.top, next.top, now)
  activities_join(tree, first.links, next.links, id, first.top, next.top, now)
}

proof fn leg_grows(tree: Tree, leg: Leg, next: Leg, id: Size, level: Level, now: Tick) {
  require level > 0 and height(leg.top) < level
  require tree.is_start_of_leg(leg, id, level, now) and tree.is_leg(next, leg.top, level - 1, now)
  claim every whole: Leg {
    if whole.is_sum_of(leg, next) { tree.is_start_of_leg(whole, id, level, now) }
  }

  legs_join(tree, leg, next, id, now)
}

// A leg is the same at an earlier time, if no link of it has started or resumed since then.
proof fn leg_lasts(tree: Tree, leg: Leg, id: Size, level: Level, time: Tick, now: Tick) {
  require tree.is_leg(leg, id, level, time)
    and max(leg.links.start, leg.links.resumed) <= now <= time
  claim tree.is_leg(leg, id, level, now)

  forest.climb_lasts(tree.forest, id, leg.top, time, now)
  activity_lasts(tree, leg.links, id, leg.top, time, now)
}

proof fn activity_lasts(tree: Tree, links: Activity, a: Size, b: Size, time: Tick, now: Tick) {
  require tree.is_activity(links, a, b, time) and max(links.start, links.resumed) <= now <= time
  require every id: Size {
    tree.forest.is_on_route(id, a, b, now) == tree.forest.is_on_route(id, a, b, time)
  }

  claim tree.is_activity(links, a, b, now)

  prove every id: Size {
    if tree.forest.is_on_route(id, a, b, time) {
      tree.forest.is_steady(id, now, time) and tree.is_same_stretch(id, now, time)
    }
  }

  prove every id: Size {
    if tree.forest.is_on_route(id, a, b, time) {
      identical(tree.motion_of(id, now), tree.motion_of(id, time))
        and tree.is_open_before(id, now) == tree.is_open_before(id, time)
        and tree.is_open_after(id, now) == tree.is_open_after(id, time)
    }
  }

  prove every id: Size, other: Tick {
    if tree.forest.is_on_route(id, a, b, time) {
      tree.is_same_stretch(id, other, now) == tree.is_same_stretch(id, other, time)
        and tree.forest.is_steady(id, other, now) == tree.forest.is_steady(id, other, time)
    }
  }

  prove every id: Size, other: Moment {
    if tree.forest.is_on_route(id, a, b, time) {
      tree.serves(id, now, other) == tree.serves(id, time, other)
        and tree.is_silent(id, now, other) == tree.is_silent(id, time, other)
    }
  }
}

proof fn legs_stay_apart(tree: Tree, up: Leg, down: Leg, source: Size, target: Size, now: Tick) {
  require tree.leads_up(up, source, now) and tree.forest.parent(up.top, now) is none
  require tree.leads_up(down, target, now) and tree.forest.parent(down.top, now) is none
  require up.top != down.top
  claim tree.is_summary(
    RouteSummary { ancestor: none, links: up.links.join(down.links) },
    source,
    target,
    now,
  )

  forest.other_roots_never_meet(tree.forest, source, target, (up.top, down.top), now)
  prove every id: Size {
    tree.forest.is_on_route(id, source, target, now)
      == (id == up.top
        or id == down.top
        or tree.forest.is_on_route(id, source, up.top, now)
        or tree.forest.is_on_route(id, target, down.top, now))
  }

  prove every time: Tick {
    if time <= now {
      tree.forest.is_steady(up.top, time, now) and tree.forest.is_steady(down.top, time, now)
    }
  }
}

// `leg` starts at `id`, which is above `a`, and `rival` at `other`, which is above `b`.
proof fn deeper_leg_is_safe(
  tree: Tree,
  leg: Leg,
  rival: Leg,
  id: Size,
  other: Size,
  a: Size,
  b: Size,
  level: Level,
  now: Tick,
) {
  spec shape = tree.forest

  require tree.is_leg(leg, id, level, now) and tree.is_leg(rival, other, level, now) and id != other
  require shape.contains(id, a, now) and shape.contains(other, b, now)
  require tree.stays_below(id, a, b, now) and tree.stays_below(other, a, b, now)
  require any top: Size { shape.contains(top, a, now) and shape.contains(top, b, now) }
  require shape.ancestor_count(leg.top, now) >= shape.ancestor_count(rival.top, now)
  require leg.top != rival.top or (leg.length > 0 and (level == 0 or rival.length == 0))

  claim leg.length > 0 and tree.stays_below(leg.top, a, b, now)

  prove every top: Size {
    if shape.contains(top, a, now) and shape.contains(top, b, now) {
      leg.length > 0 and shape.contains(top, leg.top, now)
    }
  } by {
    leg_stops_in_time(tree, leg, rival, id, other, top, level, now)
  }
}

proof fn leg_stops_in_time(
  tree: Tree,
  leg: Leg,
  rival: Leg,
  id: Size,
  other: Size,
  top: Size,
  level: Level,
  now: Tick,
) {
  spec shape = tree.forest

  require tree.is_leg(leg, id, level, now) and tree.is_leg(rival, other, level, now) and id != other
  require shape.contains(top, id, now) and shape.contains(top, other, now)
  require shape.ancestor_count(leg.top, now) >= shape.ancestor_count(rival.top, now)
  require leg.top != rival.top or (leg.length > 0 and (level == 0 or rival.length == 0))

  claim leg.length > 0 and shape.contains(top, leg.top, now)

  forest.ancestors_are_in_line(shape, id, leg.top, now)
  forest.ancestors_are_in_line(shape, id, top, now)
  forest.ancestors_are_in_line(shape, other, top, now)
}

proof fn legs_meet(tree: Tree, left: Leg, right: Leg, source: Size, target: Size, now: Tick) {
  require tree.leads_up(left, source, now) and tree.leads_up(right, target, now)
  require left.top == right.top and tree.stays_below(left.top, source, target, now)
  claim tree.is_summary(
    RouteSummary { ancestor: left.top, links: left.links.join(right.links) },
    source,
    target,
    now,
  )

  forest.ancestors_are_in_line(tree.forest, source, left.top, now)
  forest.ancestors_are_in_line(tree.forest, target, left.top, now)
  prove every id: Size {
    tree.forest.is_on_route(id, left.top, target, now)
      == tree.forest.is_on_route(id, target, left.top, now)
  }

  activities_join(tree, left.links, right.links, source, left.top, target, now)
}
