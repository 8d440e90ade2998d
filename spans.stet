// When two frames can be looked up: by one answer's links, or across handovers and dropouts.

part of posetree

// Returns the latest unbroken stretch of moments at which a lookup from `source` to `target` has
// all the history that it needs and meets no dropout, whichever links it uses. It fails only if
// they're never connected.
pub fn Tree.span(self, source: Str, target: Str) -> Span fails LookupError {
  claim terminates
  claim succeeds == any time: Tick { @are_connected(source, target, time) }
  claim if fails error { @says_why_apart(error, source, target, latest) }
  claim if succeeds {
    @ends_with(result, source, target) and @is_whole(result, source, target)
  }

  // If no link on the route was ever handed over or has a dropout, it's the span that an answer
  // has.
  claim if @are_connected(source, target, latest) and @is_lasting(source, target, latest) {
    succeeds and @is_span(result, source, target, latest)
  }

  var cache = LegCache()
  var phase = @latest_answered_phase(source, target, edit cache)
  var span = phase.answered()

  // While the span goes back to the start of a phase, the phase before may carry it on.
  while phase.start > earliest and span.first().map(tick) == phase.start {
    invariant @are_legs(cache)
    invariant @ends_with(span, source, target) and @is_whole_within(span, phase, source, target)
    decreases phase.start - earliest

    before = phase.start - 1
    phase = @phase(source, target, before, edit cache)
    earlier = phase.answered()
    if not earlier.has(moment(before)) { break }
    span = moments.with_ends(earlier.first(), span.last())
  }

  span
}

// A time over which two frames keep one route and have at most one stretch of answers, or stay
// apart. The span is that of the route's answers, or none if they're apart.
data Phase { start: Tick, span: Span? }

fn Phase.answered(self) -> Span { @span else :empty }

// Returns the latest phase in which a lookup can be answered, or else the earliest of all.
fn Tree.latest_answered_phase(self, source: Str, target: Str, edit cache: LegCache) -> Phase {
  proved require @are_legs(cache)
  claim @are_legs(cache)
  claim succeeds == any time: Tick { @are_connected(source, target, time) }
  claim if fails error { @says_why_apart(error, source, target, latest) }
  claim if succeeds { @ends_with(result.answered(), source, target) }
  claim if succeeds { @is_whole_within(result.answered(), result, source, target) }
  claim if @are_connected(source, target, latest) and @is_lasting(source, target, latest) {
    succeeds and result.start == earliest and @is_span(result.answered(), source, target, latest)
  }

  spec var now: Tick = latest
  var phase = @phase(source, target, latest, edit cache)
  var is_connected = phase.span is not none
  while phase.answered() is :empty and phase.start > earliest {
    invariant @are_legs(cache) and @is_phase(phase, source, target, now)
    invariant is_connected
      == any time: Tick { time >= phase.start and @are_connected(source, target, time) }
    invariant every time: Moment {
      if tick(time) > now { not @can_look_up(source, target, time) }
    }

    decreases phase.start - earliest

    spec now = phase.start - 1
    phase = @phase(source, target, phase.start - 1, edit cache)
    if phase.span is not none { is_connected = true }
  }

  if not is_connected { fail @why_apart(@id(source), @id(target), latest) }
  phase
}

fn Tree.phase(self, source: Str, target: Str, now: Tick, edit cache: LegCache) -> Phase {
  proved require @are_legs(cache)
  claim @are_legs(cache)
  claim succeeds == (@knows(source) and @knows(target))
  claim if fails error { @says_why_apart(error, source, target, latest) }
  claim if succeeds { @is_phase(result, source, target, now) }
  claim if @are_connected(source, target, now) {
    succeeds and @is_span(result.answered(), source, target, now)
  }

  claim if @are_connected(source, target, now) and @is_lasting(source, target, now) {
    succeeds and result.start == earliest
  }

  summary = @route_summary(@id(source), @id(target), now, edit cache)
  proof summary_makes_phase(self, summary, source, target, now)
  summary.phase()
}

// A phase starts after the route's last handover and its last dropout. But while one link is silent
// nothing is answered, so it takes in all of that time, whatever dropouts the others had.
fn RouteSummary.phase(self) -> Phase {
  if @ancestor is none { return Phase { start: @links.start, span: none } }
  Phase { start: max(@links.start, min(@links.resumed, @links.silent)), span: @links.span }
}

fn Tree.route_span(self, route: Route, now: Tick) -> Span {
  proved require @forest.has_links(route, now)

  @shared_span(route.from_source, now).overlap(@shared_span(route.from_target, now))
}

fn Tree.shared_span(self, ids: [Size], now: Tick) -> Span {
  proved require every id in ids { @forest.parent(id, now) is not none }
  claim every time: Moment {
    result.has(time) == every id in ids { @serves(id, now, time) }
  }

  claim result.is_tidy()
  claim result.has_no_start() == every id in ids { @is_open_before(id, now) }
  claim result.has_no_end() == every id in ids { @is_open_after(id, now) }

  var span = Span.always
  for id in ids {
    place = @forest.timelines[id].find(now) else never
    span = span.overlap(@link_activity(id, place, now).span)
  }

  span
}

// Definitions for the claims.

// Whether `span` is just the moments at which the links that are on the route now are all in force
// and have history, as far as the nearest dropouts. It's open at an end only if they're all fixed,
// and no handover limits them.
spec fn Tree.is_span_of(self, span: Span, a: Size, b: Size, now: Tick) -> Bool {
  has_no_start = every id: Size {
    if @forest.is_on_route(id, a, b, now) { @is_open_before(id, now) }
  }

  has_no_end = every id: Size {
    if @forest.is_on_route(id, a, b, now) { @is_open_after(id, now) }
  }

  span.is_tidy()
    and span.has_no_start() == has_no_start
    and span.has_no_end() == has_no_end
    and every time: Moment {
      span.has(time) == every id: Size {
        if @forest.is_on_route(id, a, b, now) { @serves(id, now, time) }
      }
    }
}

pub spec fn Tree.is_span(self, span: Span, source: Str, target: Str, now: Tick) -> Bool {
  @ids.get(source) is some(source_id)
    and @ids.get(target) is some(target_id)
    and @is_span_of(span, source_id, target_id, now)
}

// Whether the link that a frame has now is fixed, and no handover started it.
spec fn Tree.is_open_before(self, id: Size, now: Tick) -> Bool {
  @motion_of(id, now) is some(:fixed(_)) and @in_force(@frames[id].name, now).has_no_start()
}

// Whether the link that a frame has now is fixed, and no handover ends it.
spec fn Tree.is_open_after(self, id: Size, now: Tick) -> Bool {
  @motion_of(id, now) is some(:fixed(_)) and @in_force(@frames[id].name, now).has_no_end()
}

// Whether the link that a frame has now is in force at that moment too, and has history then,
// with no dropout in between.
spec fn Tree.serves(self, id: Size, now: Tick, time: Moment) -> Bool {
  id < @frames.size
    and @forest.timelines[id].place(tick(time)) == @forest.timelines[id].place(now)
    and @covers(id, time)
    and @is_same_stretch(id, tick(time), now)
}

// Whether the link that a frame has now has no dropout that ends between the two times.
spec fn Tree.is_same_stretch(self, id: Size, other: Tick, now: Tick) -> Bool {
  if @motion_of(id, now) is some(:moving(history)) { history.is_same_stretch(other, now) }
}

// Whether the frames are connected as they are now from the phase's start, and its span says when
// they can be looked up in that time.
spec fn Tree.is_phase(self, phase: Phase, source: Str, target: Str, now: Tick) -> Bool {
  is_connected = phase.span is not none
  stays = every time: Tick {
    if phase.start <= time <= now { @are_connected(source, target, time) == is_connected }
  }

  phase.start <= now
    and @are_connected(source, target, now) == is_connected
    and stays
    and phase.answered().is_tidy()
    and every time: Moment {
      if phase.answered().has(time) {
        tick(time) >= phase.start and @can_look_up(source, target, time)
      } else {
        not (phase.start <= tick(time) <= now and @can_look_up(source, target, time))
      }
    }
}

// Whether only the phase before this one could carry the span further back.
spec fn Tree.is_whole_within(self, span: Span, phase: Phase, source: Str, target: Str) -> Bool {
  (phase.start > earliest and span.first() is some(first) and tick(first) == phase.start)
    or @is_whole(span, source, target)
}

// Whether the frames can be looked up throughout `span`, and at no other moment but earlier ones.
pub spec fn Tree.ends_with(self, span: Span, source: Str, target: Str) -> Bool {
  span.is_tidy() and every time: Moment {
    if @can_look_up(source, target, time) {
      span.has(time) or (span.first() is some(first) and time < first)
    } else {
      not span.has(time)
    }
  }
}

// Whether the frames can't be looked up just before `span`.
pub spec fn Tree.is_whole(self, span: Span, source: Str, target: Str) -> Bool {
  every time: Moment {
    if span.first() is some(first) and tick(time) + 1 == tick(first) {
      not @can_look_up(source, target, time)
    }
  }
}

// Whether each link that's on the route now is in force at all times, and has had no dropout.
pub spec fn Tree.is_lasting(self, source: Str, target: Str, now: Tick) -> Bool {
  every id, frame in @frames {
    if @is_on_route(frame.name, source, target, now) {
      @in_force(frame.name, now) is :always and @is_same_stretch(id, earliest, now)
    }
  }
}
