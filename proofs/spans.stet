// Steps in the proofs of spans.stet.

part of posetree

proof fn route_has_span(tree: Tree, route: Route, source: Str, target: Str, now: Tick) {
  require tree.is_route(route, source, target, now)
  claim tree.is_span(tree.route_span(route, now), source, target, now)

  route_has_its_frames(tree, route, source, target, now)
}

proof fn span_is_answered(tree: Tree, route: Route, source: Str, target: Str, now: Tick) {
  require tree.is_route(route, source, target, now)
  claim every time: Moment {
    if tree.route_span(route, now).has(time) { tree.can_look_up(source, target, time) }
  } by {
    route_span_decides(tree, route, source, target, now, time)
  }
}

proof fn route_span_decides(
  tree: Tree,
  route: Route,
  source: Str,
  target: Str,
  now: Tick,
  time: Moment,
) {
  require tree.is_route(route, source, target, now)
  claim tree.route_span(route, now).has(time)
    == (tree.forest.keeps_route(route, tick(time), now)
      and (every id in route.from_source { tree.is_same_stretch(id, tick(time), now) })
      and (every id in route.from_target { tree.is_same_stretch(id, tick(time), now) })
      and tree.can_look_up(source, target, time))
  claim if tree.forest.keeps_route(route, tick(time), now) {
    tree.can_look_up(source, target, time) == (tree.first_uncovered(route, time) is none)
  }

  if tree.forest.keeps_route(route, tick(time), now) {
    route_lasts(tree, route, source, target, now, tick(time))
    route_has_its_frames(tree, route, source, target, tick(time))
    prove tree.is_covered(source, target, time)
      == ((every id in route.from_source { tree.covers(id, time) })
        and every id in route.from_target { tree.covers(id, time) })
    prove every id in route.from_source {
      tree.serves(id, now, time)
        == (tree.covers(id, time) and tree.is_same_stretch(id, tick(time), now))
    }

    prove every id in route.from_target {
      tree.serves(id, now, time)
        == (tree.covers(id, time) and tree.is_same_stretch(id, tick(time), now))
    }
  }
}

proof fn way_makes_phase(tree: Tree, way: Way, source: Str, target: Str, now: Tick) {
  require tree.ids.get(source) is some(a)
    and tree.ids.get(target) is some(b)
    and tree.is_way(way, a, b, now)

  spec phase = way.phase()

  claim tree.is_phase(phase, source, target, now)
  claim if tree.are_connected(source, target, now) {
    tree.is_span(phase.answered(), source, target, now)
      and if tree.is_lasting(source, target, now) { phase.start == earliest }
  }

  if tree.ids.get(source) is some(a) and tree.ids.get(target) is some(b) {
    prove every time: Tick {
      if way.links.start <= time <= now {
        tree.are_connected(source, target, time) == (way.ancestor is not none)
      }
    } by {
      way_decides(tree, way, source, target, a, b, now, time)
    }

    if way.ancestor is not none {
      way_has_span(tree, way, source, target, a, b, now)
      prove every time: Moment {
        if way.links.span.has(time) {
          tick(time) >= phase.start and tree.can_look_up(source, target, time)
        } else {
          not (phase.start <= tick(time) <= now and tree.can_look_up(source, target, time))
        }
      } by {
        span_decides(tree, way, source, target, a, b, now, time)
      }
    }
  }
}

// While a way's links are in force, they're the route that a lookup takes.
proof fn way_decides(
  tree: Tree,
  way: Way,
  source: Str,
  target: Str,
  a: Size,
  b: Size,
  now: Tick,
  time: Tick,
) {
  require tree.ids.get(source) == a
    and tree.ids.get(target) == b
    and tree.forest.meet_at(way.ancestor, a, b, now)
  require if way.ancestor is some(top) { top < tree.frames.size }
  require every id: Size {
    if tree.forest.is_between(id, a, b, now) { tree.forest.is_steady(id, time, now) }
  }

  claim tree.are_connected(source, target, time) == (way.ancestor is not none)
  claim every id, frame in tree.frames {
    tree.is_on_route(frame.name, source, target, time) == tree.forest.is_between(id, a, b, now)
  }

  claim every id: Size {
    if tree.forest.is_between(id, a, b, now) { id < tree.frames.size }
  } by {
    forest.ancestors_exist(tree.forest, id, a, now)
    forest.ancestors_exist(tree.forest, id, b, now)
  }

  forest.way_lasts(tree.forest, way.ancestor, a, b, now, time)
  if way.ancestor is some(top) { prove tree.forest.contains(top, top, time) }
}

proof fn way_has_span(tree: Tree, way: Way, source: Str, target: Str, a: Size, b: Size, now: Tick) {
  require tree.ids.get(source) == a and tree.ids.get(target) == b
  require tree.is_way(way, a, b, now) and way.ancestor is not none
  claim tree.is_span(way.links.span, source, target, now)
  claim if tree.is_lasting(source, target, now) {
    way.links.start == earliest and way.links.resumed == earliest
  }

  way_decides(tree, way, source, target, a, b, now, now)
  prove every id: Size {
    if tree.is_lasting(source, target, now) and tree.forest.is_between(id, a, b, now) {
      tree.forest.is_steady(id, earliest, now) and tree.is_same_stretch(id, earliest, now)
    }
  }
}

proof fn span_decides(
  tree: Tree,
  way: Way,
  source: Str,
  target: Str,
  a: Size,
  b: Size,
  now: Tick,
  time: Moment,
) {
  require tree.ids.get(source) == a and tree.ids.get(target) == b
  require tree.is_way(way, a, b, now) and way.ancestor is not none
  claim if way.links.span.has(time) {
    tick(time) >= way.phase().start and tree.can_look_up(source, target, time)
  } else {
    not (way.phase().start <= tick(time) <= now and tree.can_look_up(source, target, time))
  }

  if way.links.span.has(time) or way.links.start <= tick(time) <= now {
    way_decides(tree, way, source, target, a, b, now, tick(time))
    prove tree.is_covered(source, target, time) == every id: Size {
      if tree.forest.is_between(id, a, b, now) { tree.covers(id, time) }
    }

    prove every id: Size {
      if tree.forest.is_between(id, a, b, now) {
        tree.is_silent(id, now, time) != tree.covers(id, time)
          and tree.serves(id, now, time)
            == (tree.covers(id, time) and tree.is_same_stretch(id, tick(time), now))
      }
    }
  }
}
