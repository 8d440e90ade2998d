// Steps in the proofs of spans.stet.

part of posetree

proof fn route_has_span(tree: Tree, route: Route, source: Str, target: Str, now: Tick) {
  require tree.is_route(route, source, target, now)
  claim tree.is_span(tree.route_span(route, now), source, target, now)

  if tree.ids.get(source) is some(a) and tree.ids.get(target) is some(b) {
    prove every id: Size {
      tree.forest.is_on_route(id, a, b, now)
        == (route.from_source.has(id) or route.from_target.has(id))
    }
  }
}

proof fn span_has_its_moment(tree: Tree, route: Route, time: Moment) {
  require tree.forest.has_links(route, tick(time))
  claim if tree.first_uncovered(route, time) is none {
    tree.route_span(route, tick(time)).has(time)
  }
}

proof fn span_is_answered(tree: Tree, route: Route, source: Str, target: Str, now: Tick) {
  require tree.is_route(route, source, target, now)

  spec span = tree.route_span(route, now)
  claim every time: Moment {
    if span.has(time) { tree.can_look_up(source, target, time) }
  } by {
    if tree.ids.get(source) is some(a) and tree.ids.get(target) is some(b) {
      route_has_nearest_ancestor(tree, route, source, target, now)
      links_decide(tree, route.ancestor, source, target, a, b, now, time)
    }
  }
}

// While a route's links are in force, a lookup is answered just when each of them has a pose.
proof fn links_decide(
  tree: Tree,
  ancestor: Size?,
  source: Str,
  target: Str,
  a: Size,
  b: Size,
  now: Tick,
  time: Moment,
) {
  require tree.ids.get(source) == a and tree.ids.get(target) == b
  require tree.forest.is_nearest_ancestor(ancestor, a, b, now)
  require ancestor is some(top) and top < tree.frames.size
  require every id: Size {
    if tree.forest.is_on_route(id, a, b, now) { tree.forest.is_steady(id, tick(time), now) }
  }

  claim tree.can_look_up(source, target, time) == every id: Size {
    if tree.forest.is_on_route(id, a, b, now) { tree.covers(id, time) }
  }

  route_decides(tree, ancestor, source, target, a, b, now, tick(time))
}

proof fn summary_makes_phase(
  tree: Tree,
  summary: RouteSummary,
  source: Str,
  target: Str,
  now: Tick,
) {
  require tree.ids.get(source) is some(a)
    and tree.ids.get(target) is some(b)
    and tree.is_summary(summary, a, b, now)

  spec phase = summary.phase()

  claim tree.is_phase(phase, source, target, now)
  claim if tree.are_connected(source, target, now) {
    tree.is_span(phase.answered(), source, target, now)
      and if tree.is_lasting(source, target, now) { phase.start == earliest }
  }

  if tree.ids.get(source) is some(a) and tree.ids.get(target) is some(b) {
    prove every time: Tick {
      if summary.links.start <= time <= now {
        tree.are_connected(source, target, time) == (summary.ancestor is not none)
      }
    } by {
      route_decides(tree, summary.ancestor, source, target, a, b, now, time)
    }

    if summary.ancestor is not none {
      summary_has_span(tree, summary, source, target, a, b, now)
      prove every time: Moment {
        if summary.links.span.has(time) {
          tick(time) >= phase.start and tree.can_look_up(source, target, time)
        } else {
          not (phase.start <= tick(time) <= now and tree.can_look_up(source, target, time))
        }
      } by {
        span_decides(tree, summary, source, target, a, b, now, time)
      }
    }
  }
}

proof fn summary_has_span(
  tree: Tree,
  summary: RouteSummary,
  source: Str,
  target: Str,
  a: Size,
  b: Size,
  now: Tick,
) {
  require tree.ids.get(source) == a and tree.ids.get(target) == b
  require tree.is_summary(summary, a, b, now) and summary.ancestor is not none
  claim tree.is_span(summary.links.span, source, target, now)
  claim if tree.is_lasting(source, target, now) {
    summary.links.start == earliest and summary.links.resumed == earliest
  }

  prove every id: Size {
    if tree.is_lasting(source, target, now) and tree.forest.is_on_route(id, a, b, now) {
      tree.forest.is_steady(id, earliest, now) and tree.is_same_stretch(id, earliest, now)
    }
  }
}

proof fn span_decides(
  tree: Tree,
  summary: RouteSummary,
  source: Str,
  target: Str,
  a: Size,
  b: Size,
  now: Tick,
  time: Moment,
) {
  require tree.ids.get(source) == a and tree.ids.get(target) == b
  require tree.is_summary(summary, a, b, now) and summary.ancestor is not none
  claim if summary.links.span.has(time) {
    tick(time) >= summary.phase().start and tree.can_look_up(source, target, time)
  } else {
    not (summary.phase().start <= tick(time) <= now and tree.can_look_up(source, target, time))
  }

  if summary.links.span.has(time) or summary.links.start <= tick(time) <= now {
    links_decide(tree, summary.ancestor, source, target, a, b, now, time)
    prove every id: Size {
      if tree.forest.is_on_route(id, a, b, now) {
        tree.is_silent(id, now, time) != tree.covers(id, time)
          and tree.serves(id, now, time)
            == (tree.covers(id, time) and tree.is_same_stretch(id, tick(time), now))
      }
    }
  }
}
