// Whether a new link would make a loop. What this relies on between calls is in loop_memory.stet.

part of posetree

// Whether a link from one frame to another, from `start` on, would make a loop at any moment.
//
// A walk back through the handovers always settles that, but there may be many. The ties usually
// show sooner that there's no loop, but there may be many of those too, and ties from different
// times may close a loop that never was. So the two take turns, and the first to finish answers.
fn Tree.closes_loop(self, id: Size, parent: Size, start: Tick) -> Bool {
  proved require id < @frames.size and parent < @frames.size
  claim result == @would_loop(@frames[id].name, @frames[parent].name, start)

  var check = LoopCheck { search: Search.new(id, parent), cache: LegCache() }
  if not @loop_memory.has_cleared(id, parent, start)
      and @finds_above(id, parent, start, latest, edit check) {
    return true
  }

  if @finds_forgotten_loop(id, parent, start, edit check) { return true }
  prove if check.search.has_ruled_out {
    not @would_loop(@frames[id].name, @frames[parent].name, start)
  } by {
    untied_frames_make_no_loop(self, check.search, start)
  }

  false
}

// Each of the `finds_` functions below is a walk, which gives the search a turn at every step. It
// returns true if it finds what it looks for, and gives up once the search has ruled a loop out.
data LoopCheck { search: Search, cache: LegCache }

// Whether the way up from the new parent ends at a forgotten link, which led to `id` or to a frame
// under it.
fn Tree.finds_forgotten_loop(
  self,
  id: Size,
  parent: Size,
  start: Tick,
  edit check: LoopCheck,
) -> Bool {
  proved require id < @frames.size and parent < @frames.size and @can_check(check)
  claim @is_same_check(check, old check)
  claim check.has_found(result, @loops_through_former(id, parent, start))

  var checked = @loop_memory.horizon
  while checked > start {
    invariant check.search.has_ruled_out or not @loops_through_former(id, parent, checked)
    decreases checked - earliest

    check.search.take_turn(@loop_memory.ties)
    if check.search.has_ruled_out { return false }

    last = checked - 1
    leg = @leg(parent, top_level, last, edit check.cache)
    proof root_lasts(self, leg, parent, last)
    checked = max(leg.links.start, start)
    if @finds_above_former_parent(id, leg.top, checked, last, edit check) { return true }
    prove every upper, parents in @loop_memory.former_parents {
      every _, end in parents {
        every time: Tick {
          if checked <= time <= min(last, end) and @forest.contains(upper, parent, time) {
            upper == leg.top
          }
        }
      }
    }
  }

  false
}

// Whether `id` is above a former parent of `other`, at a time from `first` to `last` when that
// can't be under `other`.
fn Tree.finds_above_former_parent(
  self,
  id: Size,
  other: Size,
  first: Tick,
  last: Tick,
  edit check: LoopCheck,
) -> Bool {
  proved require id < @frames.size and other < @frames.size and @can_check(check)
  claim @is_same_check(check, old check)
  claim check.has_found(result, any former, end in @loop_memory.former_parents[other] {
    @forest.ever_contains(id, former, first, min(last, end))
  })

  for former, end in @loop_memory.former_parents[other] {
    check.search.take_turn(@loop_memory.ties)
    if check.search.has_ruled_out { return false }

    if @finds_above(id, former, first, min(last, end), edit check) { return true }
  }

  false
}

// Whether `upper` is `id` or one of its ancestors at any time from `first` to `last`. It works
// backward, and looks once at each stretch in which the route between the two stays the same.
fn Tree.finds_above(
  self,
  upper: Size,
  id: Size,
  first: Tick,
  last: Tick,
  edit check: LoopCheck,
) -> Bool {
  proved require upper < @frames.size and id < @frames.size and @can_check(check)
  claim terminates
  claim @is_same_check(check, old check)
  claim check.has_found(result, @forest.ever_contains(upper, id, first, last))

  var time = last
  while time >= first {
    invariant @is_same_check(check, old check) and time <= last

    // All the times after this one have been looked at.
    invariant every later: Tick {
      if time < later <= last { not @forest.contains(upper, id, later) }
    }

    decreases time - earliest

    check.search.take_turn(@loop_memory.ties)
    if check.search.has_ruled_out { return false }

    summary = @route_summary(upper, id, time, edit check.cache)
    proof summary_says_who_is_above(self, summary, upper, id, time)
    if summary.ancestor == upper { return true }
    time = Tick.of(summary.links.start - 1) else break
  }

  false
}

// Definitions for the claims.

// Whether a link from `frame` to `parent`, from `start` on, would make a frame its own ancestor.
pub spec fn Tree.would_loop(self, frame: Str, parent: Str, start: Tick) -> Bool {
  frame == parent
    or (@ids.get(frame) is some(id)
      and @ids.get(parent) is some(above)
      and (@forest.ever_contains(id, above, start, latest)
        or @loops_through_former(id, above, start)))
}

// Whether that link would put a frame's former parent under it, before their link had ended.
spec fn Tree.loops_through_former(self, id: Size, parent: Size, start: Tick) -> Bool {
  any upper, parents in @loop_memory.former_parents {
    any former, end in parents {
      any time: Tick {
        start <= time <= end
          and @forest.contains(upper, parent, time)
          and @forest.contains(id, former, time)
      }
    }
  }
}

spec fn Tree.can_check(self, check: LoopCheck) -> Bool {
  @are_legs(check.cache) and check.search.fits(@loop_memory.ties)
}

// Whether that's the same check as `before`, and still holds nothing false.
spec fn Tree.is_same_check(self, check: LoopCheck, before: LoopCheck) -> Bool {
  @can_check(check) and check.search.continues(before.search)
}

// Whether a walk found only what's there, and didn't miss it unless the search made it give up.
spec fn LoopCheck.has_found(self, found: Bool, is_there: Bool) -> Bool {
  if found { is_there } else { not is_there or @search.has_ruled_out }
}

// Laws, which are proved and never run.

pub proof fn no_frame_is_its_own_ancestor(tree: Tree, frame: Str, now: Tick) {
  claim if tree.parent_when(frame, now) is some(parent) { not tree.contains(frame, parent, now) }

  if tree.ids.get(frame) is some(id) { forest.no_node_is_its_own_ancestor(tree.forest, id, now) }
}
