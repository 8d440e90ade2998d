// A summary of a route, for a question that asks for one at one time after another. routes.stet
// says why a lookup takes another walk.
//
// A handover changes little of a long route, so the route is cut into legs, which are kept until
// one of their links changes. As in a skip list, each frame has a height, and a leg of some level
// runs up to the next frame that's at least that high. It's made of about eight legs of the level
// below, down to level 0, where a leg is one link.

part of posetree

// No frame is this high, so a leg of this level ends at a root.
const top_level = 8

type Level = Int where 0 <= it <= top_level

// A shorter leg is quicker to work out again than to keep.
const shortest_kept = 8

// The id is scrambled, so that the high frames are spread along any route, however it was built.
fn height(id: Size) -> Level {
  claim result < top_level

  min((u64(id + 1) *% 0x9E37_79B9_7F4A_7C15).leading_zeros() / 3, top_level - 1)
}

// What some links have been doing, up to a time.
data Activity {
  start: Tick = earliest,    // The newest of them came into force then.
  resumed: Tick = earliest,  // Their last dropout to end did so then.
  silent: Tick = latest,     // One of them has answered nothing from then on.
  span: Span = :always,      // This is the span that an answer by those links has.
}

fn Activity.join(self, other: Activity) -> Activity {
  Activity {
    start: max(@start, other.start),
    resumed: max(@resumed, other.resumed),
    silent: min(@silent, other.silent),
    span: @span.overlap(other.span),
  }
}

// Returns what the link that a frame has now has been doing. Its span is the moments at which it's
// in force and has history, up to its nearest dropouts. This is inline so that a lookup, which only
// reads the span, doesn't pay for the rest.
inline fn Tree.link_activity(self, id: Size, place: Size, now: Tick) -> Activity {
  proved require id < @frames.size and place == @forest.timelines[id].place(now)
  claim every time: Moment { result.span.has(time) == @serves(id, now, time) }
  claim result.span.is_tidy()
  claim result.span.has_no_start() == @is_open_before(id, now)
    and result.span.has_no_end() == @is_open_after(id, now)

  line = @forest.timelines[id]
  var link = Activity { start: line.terms.items[place].start, span: line.span(place) }
  if @frames[id].motions.items[place] is :moving(history) {
    (first, last) = history.stretch(now)
    link.resumed = if first > history.first() { tick(first) } else { earliest }
    link.silent = if now < tick(first) { earliest } else { tick(last) + 1 }
    link.span = link.span.overlap(:between(first, last))
  }

  link
}

// The links from some frame up to `top`.
data Leg { top: Size, length: Size = 0, links: Activity = Activity {} }

fn Leg.then(self, next: Leg) -> Leg {
  claim result.is_sum_of(self, next)

  length = Size.of(@length + next.length) else panic("no tree is that deep")
  Leg { top: next.top, length, links: @links.join(next.links) }
}

// The legs that one question has worked out, by their first frame and level, with the time that
// each was for.
type LegCache = Map<(Size, Level), (Leg, Tick)>

// If the frames have no ancestor in common, the links are those up to their roots.
data RouteSummary { ancestor: Size?, links: Activity }

fn Tree.route_summary(
  self,
  source: Size,
  target: Size,
  now: Tick,
  edit cache: LegCache,
) -> RouteSummary {
  proved require source < @frames.size and target < @frames.size
  proved require @are_legs(cache)
  claim terminates
  claim @are_legs(cache) and @is_summary(result, source, target, now)

  // Longer legs are tried until two meet, so the work doesn't depend on how much is above the
  // route.
  var level: Level = 0
  var up = @leg(source, level, now, edit cache), down = @leg(target, level, now, edit cache)
  while up.top != down.top {
    invariant @are_legs(cache)
    invariant @is_leg(up, source, level, now) and @is_leg(down, target, level, now)
    decreases top_level - level

    if @forest.is_root(up.top, now) and @forest.is_root(down.top, now) {
      proof legs_stay_apart(self, up, down, source, target, now)
      return RouteSummary { ancestor: none, links: up.links.join(down.links) }
    }

    level += 1
    up = @leg(source, level, now, edit cache)
    down = @leg(target, level, now, edit cache)
  }

  // Then shorter ones find the nearest ancestor. Two legs that passed it would end at one frame, so
  // of two that don't, the one that ends deeper is safe to take. Nothing passes a root.
  lead = up.length - down.length
  var left = Leg { top: source }, right = Leg { top: target }
  while left.top != right.top {
    invariant @are_legs(cache)
    invariant @leads_up(left, source, now) and @leads_up(right, target, now)
    invariant @is_leg(up, left.top, level, now) and @is_leg(down, right.top, level, now)
    invariant @stays_below(left.top, source, target, now)
      and @stays_below(right.top, source, target, now)
    decreases level + @forest.ancestor_count(left.top, now) + @forest.ancestor_count(right.top, now)

    if up.top == down.top and up.length > 0 and down.length > 0 and level > 0 {
      level -= 1
      up = @leg(left.top, level, now, edit cache)
      down = @leg(right.top, level, now, edit cache)
    } else if up.length > 0 and left.length + up.length - lead <= right.length + down.length {
      proof deeper_leg_is_safe(self, up, down, left.top, right.top, source, target, level, now)
      proof legs_join(self, left, up, source, now)
      left = left.then(up)
      up = @leg(left.top, level, now, edit cache)
    } else {
      proof deeper_leg_is_safe(self, down, up, right.top, left.top, target, source, level, now)
      proof legs_join(self, right, down, target, now)
      right = right.then(down)
      down = @leg(right.top, level, now, edit cache)
    }
  }

  proof legs_meet(self, left, right, source, target, now)
  RouteSummary { ancestor: left.top, links: left.links.join(right.links) }
}

// Returns the links up to the frame's nearest ancestor that's at least as high as `level`, or else
// to its root.
fn Tree.leg(self, id: Size, level: Level, now: Tick, edit cache: LegCache) -> Leg {
  proved require id < @frames.size and @are_legs(cache)
  decreases level
  claim terminates
  claim @are_legs(cache) and @is_leg(result, id, level, now)

  if level == 0 or @forest.is_root(id, now) { return @link_leg(id, now) }

  if cache.get((id, level)) is some((kept, time))
      and max(kept.links.start, kept.links.resumed) <= now <= time {
    proof leg_lasts(self, kept, id, level, time, now)
    return kept
  }

  var leg = @leg(id, level - 1, now, edit cache)
  while height(leg.top) < level and not @forest.is_root(leg.top, now) {
    invariant @are_legs(cache) and @is_start_of_leg(leg, id, level, now)
    decreases @forest.ancestor_count(leg.top, now)

    next = @leg(leg.top, level - 1, now, edit cache)
    proof leg_grows(self, leg, next, id, level, now)
    leg = leg.then(next)
  }

  if leg.length >= shortest_kept { cache[(id, level)] = (leg, now) }
  leg
}

// Returns the frame's own link, or no link if it's a root.
fn Tree.link_leg(self, id: Size, now: Tick) -> Leg {
  proved require id < @frames.size
  claim every level: Level {
    if level == 0 or @forest.parent(id, now) is none { @is_leg(result, id, level, now) }
  }

  proof one_link_is_route(self, id, now)
  place = @forest.timelines[id].find(now) else return Leg { top: id }
  parent = @forest.timelines[id].terms.items[place].parent
  Leg { top: parent, length: 1, links: @link_activity(id, place, now) }
}

// Definitions for the claims.

spec fn Leg.is_sum_of(self, first: Leg, next: Leg) -> Bool {
  @top == next.top
    and @length == first.length + next.length
    and @links == first.links.join(next.links)
}

spec fn Tree.are_legs(self, cache: LegCache) -> Bool {
  every key, value in cache { @is_leg(value.0, key.0, key.1, value.1) }
}

spec fn Tree.is_leg(self, leg: Leg, id: Size, level: Level, now: Tick) -> Bool {
  @is_start_of_leg(leg, id, level, now)
    and (height(leg.top) >= level or @forest.parent(leg.top, now) is none)
}

// Whether the leg has the frame's own link, if there is one, and passes no frame that high.
spec fn Tree.is_start_of_leg(self, leg: Leg, id: Size, level: Level, now: Tick) -> Bool {
  @leads_up(leg, id, now)
    and (leg.length == 0) == (@forest.parent(id, now) is none)
    and every other: Size {
      if other != id and @forest.is_on_route(other, id, leg.top, now) { height(other) < level }
    }
}

// Whether the leg is the way up from that frame to its top.
spec fn Tree.leads_up(self, leg: Leg, id: Size, now: Tick) -> Bool {
  leg.top < @frames.size
    and @forest.contains(leg.top, id, now)
    and leg.length == @forest.ancestor_count(id, now) - @forest.ancestor_count(leg.top, now)
    and @is_activity(leg.links, id, leg.top, now)
}

// Whether the frame is at or below each ancestor that the other two have in common.
spec fn Tree.stays_below(self, id: Size, a: Size, b: Size, now: Tick) -> Bool {
  every upper: Size {
    if @forest.contains(upper, a, now) and @forest.contains(upper, b, now) {
      @forest.contains(upper, id, now)
    }
  }
}

spec fn Tree.is_summary(
  self,
  summary: RouteSummary,
  source: Size,
  target: Size,
  now: Tick,
) -> Bool {
  @forest.is_nearest_ancestor(summary.ancestor, source, target, now)
    and @is_start(summary.links.start, source, target, now)
    and if summary.ancestor is some(top) {
      top < @frames.size and @is_activity(summary.links, source, target, now)
    }
}

// Whether that's what the links between two frames have been doing.
spec fn Tree.is_activity(self, links: Activity, a: Size, b: Size, now: Tick) -> Bool {
  @is_start(links.start, a, b, now)
    and @is_resumption(links.resumed, a, b, now)
    and @is_silence(links.silent, a, b, now)
    and @is_span_of(links.span, a, b, now)
}

spec fn Tree.is_start(self, start: Tick, a: Size, b: Size, now: Tick) -> Bool {
  start <= now and every time: Tick {
    if time <= now {
      (time >= start) == every id: Size {
        if @forest.is_on_route(id, a, b, now) { @forest.is_steady(id, time, now) }
      }
    }
  }
}

spec fn Tree.is_resumption(self, resumed: Tick, a: Size, b: Size, now: Tick) -> Bool {
  resumed <= now and every time: Tick {
    if time <= now {
      (time >= resumed) == every id: Size {
        if @forest.is_on_route(id, a, b, now) { @is_same_stretch(id, time, now) }
      }
    }
  }
}

spec fn Tree.is_silence(self, silent: Tick, a: Size, b: Size, now: Tick) -> Bool {
  every time: Moment {
    if silent <= tick(time) <= now {
      any id: Size {
        @forest.is_on_route(id, a, b, now) and @is_silent(id, now, time)
      }
    }
  }
}

// Whether the link that a frame has now has no pose to give for that moment.
spec fn Tree.is_silent(self, id: Size, now: Tick, time: Moment) -> Bool {
  @motion_of(id, now) is some(:moving(history)) and not history.covers(time)
}
