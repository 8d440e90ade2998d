// Whether a new link would make a loop.

part of posetree

// Whether a link from one frame to another, from `start` on, would make a loop at any moment.
fn Tree.closes_loop(self, id: Size, parent: Size, start: Tick) -> Bool {
  proved require id < @frames.size and parent < @frames.size
  claim result == @would_loop(@frames[id].name, @frames[parent].name, start)

  var known = KnownLegs()
  if @is_ever_above(id, parent, start, latest, edit known) { return true }

  // The way up from the new parent may end at a forgotten link, which led to something of ours.
  var checked = @horizon
  while checked > start {
    invariant @are_legs(known) and not @loops_through_former(id, parent, checked)
    decreases checked - earliest

    last = checked - 1
    climb = @leg(parent, top_level, last, edit known)
    checked = max(climb.links.start, start)
    if @carries_former_parent(id, climb.top, checked, last, edit known) { return true }
    prove every upper, frame in @frames {
      every _, end in frame.former_parents {
        every time: Tick {
          if checked <= time <= min(last, end) and @forest.contains(upper, parent, time) {
            upper == climb.top
          }
        }
      }
    }
  }

  false
}

// Whether `id` is above a former parent of `other`, at a time from `first` to `last` when that
// can't be under `other`.
fn Tree.carries_former_parent(
  self,
  id: Size,
  other: Size,
  first: Tick,
  last: Tick,
  edit known: KnownLegs,
) -> Bool {
  proved require id < @frames.size and other < @frames.size and @are_legs(known)
  claim @are_legs(known)
  claim result == any former, end in @frames[other].former_parents {
    @forest.ever_contains(id, former, first, min(last, end))
  }

  for former, end in @frames[other].former_parents {
    if @is_ever_above(id, former, first, min(last, end), edit known) { return true }
  }

  false
}

// Whether `upper` is `id` or one of its ancestors at any time from `first` to `last`. It works
// backward, and looks once at each stretch in which the way between the two stays the same.
fn Tree.is_ever_above(
  self,
  upper: Size,
  id: Size,
  first: Tick,
  last: Tick,
  edit known: KnownLegs,
) -> Bool {
  proved require upper < @frames.size and id < @frames.size and @are_legs(known)
  claim terminates
  claim @are_legs(known) and result == @forest.ever_contains(upper, id, first, last)

  var time = last
  while time >= first {
    decreases time - earliest

    way = @way(upper, id, time, edit known)
    if way.ancestor == upper { return true }
    time = Tick.of(way.links.start - 1) else break
  }

  false
}
