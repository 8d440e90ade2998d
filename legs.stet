// The way between two frames, for a question that asks for it at one time after another.
//
// A handover changes little of a long way, so the way is cut into legs, which are kept until one of
// their links changes. As in a skip list, each frame has a height, and a leg of some level runs up
// to the next frame that's at least that high. It's made of about eight legs of the level below,
// down to level 0, where a leg is one link.

part of posetree

// No frame is this high, so a leg of this level ends at a root.
const top_level = 8

type Level = Int where 0 <= it <= top_level

// A shorter leg is quicker to work out again than to keep.
const shortest_kept = 8

// The id is scrambled, so that the high frames are spread along any way, however it was built.
fn height(id: Size) -> Level {
  claim result < top_level

  min((u64(id + 1) *% 0x9E37_79B9_7F4A_7C15).leading_zeros() / 3, top_level - 1)
}

// What some links have been doing, up to a time.
data Activity {
  start: Tick = earliest,    // The newest of them came into force then.
  resumed: Tick = earliest,  // Their last dropout to end did so then.
  silent: Tick = latest,     // One of them has answered nothing from then on.
  span: Span = :always,      // This is the span that an answer by those links has.
}

fn Activity.join(self, other: Activity) -> Activity {
  Activity {
    start: max(@start, other.start),
    resumed: max(@resumed, other.resumed),
    silent: min(@silent, other.silent),
    span: @span.overlap(other.span),
  }
}

// The links from some frame up to `top`.
data Leg { top: Size, length: Size = 0, links: Activity = Activity {} }

fn Leg.then(self, next: Leg) -> Leg {
  length = Size.of(@length + next.length) else panic("no tree is that deep")
  Leg { top: next.top, length, links: @links.join(next.links) }
}

// The legs that one question has worked out, by their first frame and level, with the time that
// each was for.
type KnownLegs = Map<(Size, Level), (Leg, Tick)>

// If the frames have no ancestor in common, the links are those up to their roots.
data Way { ancestor: Size?, links: Activity }

fn Tree.way(self, source: Size, target: Size, now: Tick, edit known: KnownLegs) -> Way {
  proved require source < @frames.size and target < @frames.size

  // Longer legs are tried until two meet, so the work doesn't depend on how much is above the way.
  var level: Level = 0
  var up = @leg(source, level, now, edit known), down = @leg(target, level, now, edit known)
  while up.top != down.top {
    if @forest.is_root(up.top, now) and @forest.is_root(down.top, now) {
      return Way { ancestor: none, links: up.links.join(down.links) }
    }

    level += 1
    up = @leg(source, level, now, edit known)
    down = @leg(target, level, now, edit known)
  }

  // Then shorter ones find the nearest ancestor. Two legs that passed it would end at one frame, so
  // of two that don't, the one that ends deeper is safe to take. Nothing passes a root.
  lead = up.length - down.length
  var left = Leg { top: source }, right = Leg { top: target }
  while left.top != right.top {
    if up.top == down.top and up.length > 0 and down.length > 0 and level > 0 {
      level -= 1
      up = @leg(left.top, level, now, edit known)
      down = @leg(right.top, level, now, edit known)
    } else if up.length > 0 and left.length + up.length - lead <= right.length + down.length {
      left = left.then(up)
      up = @leg(left.top, level, now, edit known)
    } else {
      right = right.then(down)
      down = @leg(right.top, level, now, edit known)
    }
  }

  Way { ancestor: left.top, links: left.links.join(right.links) }
}

// Returns the links up to the frame's nearest ancestor that's at least as high as `level`, or else
// to its root.
fn Tree.leg(self, id: Size, level: Level, now: Tick, edit known: KnownLegs) -> Leg {
  proved require id < @frames.size

  if level == 0 or @forest.is_root(id, now) { return @link_leg(id, now) }

  if known.get((id, level)) is some((kept, time))
      and max(kept.links.start, kept.links.resumed) <= now <= time {
    return kept
  }

  var leg = @leg(id, level - 1, now, edit known)
  while height(leg.top) < level and not @forest.is_root(leg.top, now) {
    leg = leg.then(@leg(leg.top, level - 1, now, edit known))
  }

  if leg.length >= shortest_kept { known[(id, level)] = (leg, now) }
  leg
}

// Returns the frame's own link, or no link if it's a root.
fn Tree.link_leg(self, id: Size, now: Tick) -> Leg {
  proved require id < @frames.size

  place = @forest.timelines[id].find(now) else return Leg { top: id }
  term = @forest.timelines[id].terms[place]
  var link = Activity { start: term.start, span: @forest.timelines[id].span(place) }
  if @frames[id].motions[place] is :moving(known) {
    (first, last) = known.stretch(now)
    link.resumed = if first > known.first() { tick(first) } else { earliest }
    link.silent = if now < tick(first) { earliest } else { tick(last) + 1 }
    link.span = link.span.overlap(:between(first, last))
  }

  Leg { top: term.parent, length: 1, links: link }
}
