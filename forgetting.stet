// Dropping old poses and links.

part of posetree

// Drops the poses and links that no lookup at `time` or later needs. Nothing else ever drops one
// for its age, so a program that keeps recording should call this now and then.
pub fn Tree.forget_before(edit self, time: Moment) {
  claim @is_trimmed_from(old self, time) and @has_same_limits(old self)
  claim every frame in @frames {
    if frame.motions.items.first() is some(:moving(history)) { history.has_nothing_stale(time) }
  }

  claim every frame: Text, parent: Text, sample: Sample {
    if sample.time >= time and (old self).has_recorded(frame, parent, sample.time, sample.pose) {
      @has_recorded(frame, parent, sample.time, sample.pose)
    }
  }

  // A pose that's dropped closes its moment for good, and the moments from `time` on stay open.
  claim every frame: Text, parent: Text, sample: Sample {
    if (old self).has_recorded(frame, parent, sample.time, sample.pose) {
      @has_recorded(frame, parent, sample.time, sample.pose)
        or (@has_forgotten_moment(frame, sample.time)
          and @needs_forgotten_pose(frame, parent, sample.time))
    }
  }

  claim every frame: Text, parent: Text, at: Moment {
    if (old self).needs_forgotten_pose(frame, parent, at) {
      @needs_forgotten_pose(frame, parent, at)
    }
  }

  claim every frame: Text, at: Moment {
    if at >= time or (old self).has_forgotten_moment(frame, at) {
      @has_forgotten_moment(frame, at) == (old self).has_forgotten_moment(frame, at)
    }
  }

  forgot_links = forget_in_frames(edit @frames, edit @loop_memory, @forest, time)
  if forgot_links { @forest.forget_before(time) }

  prove @forest.is_trimmed_from(old @forest, time)
  prove every parent, start in @loop_memory.run.parents {
    every later: Tick {
      if later >= start { not @forest.contains(@loop_memory.run.id, parent, later) }
    }
  } by {
    trimmed_ancestors_lasted(old @forest, @forest, time, parent, later, later)
  }

  prove every id, parents in @loop_memory.former_parents {
    every parent, end in parents {
      every early: Tick {
        if early <= end { not @forest.contains(id, parent, early) }
      }
    }
  } by {
    if (old @loop_memory).former_parents[id].get(parent) == end {
      trimmed_ancestors_lasted(old @forest, @forest, time, parent, early, early)
    } else {
      trimmed_ancestors_lasted(old @forest, @forest, time, parent, early, end)
      forest.no_node_is_its_own_ancestor(old @forest, id, end)
    }
  }
}

// Returns whether it forgot any link.
fn forget_in_frames(
  edit frames: List<Frame>,
  edit memory: LoopMemory,
  shape: Forest,
  time: Moment,
) -> Bool {
  proved require frames.size == shape.timelines.size and memory.has_true_former_parents(shape)
  proved require every id, frame in frames { frame.fits(shape.timelines[id]) }

  spec before = old memory.former_parents
  claim frames.size == old frames.size and memory.has_same_ties_and_run(old memory)
  claim every id, frame in frames {
    frame.is_left_of((old frames)[id], shape.timelines[id], time)
  }

  claim every id, line in shape.timelines {
    remembers(memory.former_parents[id], before[id], (old frames)[id], line, line.place(tick(time)))
  }

  claim result or every line in shape.timelines { line.place(tick(time)) <= 0 }

  var forgot_links = false
  for id, edit frame in frames {
    invariant every other in id..before.size {
      identical(memory.former_parents[other], before[other])
    }

    invariant every done, past in shape.timelines[..id] {
      remembers(
        memory.former_parents[done],
        before[done],
        (old frames)[done],
        past,
        past.place(tick(time)),
      )
    }

    line = shape.timelines[id]
    if frame.motions.items.size > 1 and line.find(tick(time)) is some(stale) and stale > 0 {
      note_former_parents(edit memory, id, frame, line, stale)
      frame.motions.forget_oldest(stale)
      forgot_links = true
    }

    // Any later link starts after that time, so it has no pose to drop.
    if edit frame.motions.first() is some(:moving(history)) { history.forget_before(time) }
  }

  forgot_links
}

// Tells the check for a loop of the moving links among a frame's `stale` oldest.
fn note_former_parents(
  edit memory: LoopMemory,
  id: Size,
  frame: Frame,
  line: Timeline,
  stale: Size,
) {
  proved require id < memory.former_parents.size
  proved require frame.fits(line) and stale < line.terms.items.size
  proved require every _, end in memory.former_parents[id] { end < line.terms.items[0].start }

  spec before = old memory.former_parents
  claim memory.has_same_ties_and_run(old memory)
  claim every other, parents in before {
    other == id or identical(memory.former_parents[other], parents)
  }

  claim remembers(memory.former_parents[id], before[id], frame, line, stale)

  for place in 0..stale {
    invariant memory.has_same_ties_and_run(old memory)
    invariant remembers(memory.former_parents[id], before[id], frame, line, place)

    if frame.motions.items[place] is :moving(_) {
      memory.note_forgotten(id, line.terms.items[place].parent, tick(line.end(place)))
    }
  }
}

// If the frame's link for that time has been forgotten, this describes the oldest that it has left.
fn Tree.forgotten_link_miss(self, id: Size, now: Tick) -> Miss? {
  proved require id < @frames.size
  claim (result is not none) == @has_forgotten_link(@frames[id].name, now)
  claim if result is some(miss) {
    miss.link.frame == @frames[id].name and @explains_forgotten_link(miss, now)
  }

  line = @forest.timelines[id]
  start = (try line.terms.items.first()).start
  if now >= start { return none }

  (first, last) = match @frames[id].motions.items[0] {
    :fixed(_) => (moment(start), line.end(0))
    :moving(history) => (history.resume(max(moment(start), history.first())), history.last())
  }

  Miss { link: @link(id, start), time: moment(now), first, last }
}

// Definitions for the claims.

// Whether the frame's link for that time has been forgotten.
pub spec fn Tree.has_forgotten_link(self, frame: Str, time: Tick) -> Bool {
  @parent_when(frame, time) is none and @parent_when(frame, latest) is not none
}

// Whether the frame's link for that moment is forgotten, or has dropped a pose from then or later.
pub spec fn Tree.has_forgotten_moment(self, frame: Str, time: Moment) -> Bool {
  @has_forgotten_link(frame, tick(time))
    or (@motion(frame, tick(time)) is some(:moving(history)) and history.has_forgotten_moment(time))
}

// Whether the frame had a moving link to that parent at that moment or later, which it has
// forgotten.
pub spec fn Tree.has_former_parent(self, frame: Str, parent: Str, time: Moment) -> Bool {
  @ids.get(frame) is some(id)
    and @ids.get(parent) is some(former)
    and @loop_memory.former_parents[id].get(former) is some(end)
    and tick(time) <= end
}

// Whether a lookup from `frame` to `parent` at that moment needs something that's been forgotten.
pub spec fn Tree.needs_forgotten_pose(self, frame: Str, parent: Str, time: Moment) -> Bool {
  @has_former_parent(frame, parent, time)
    or (@parent_when(frame, tick(time)) == parent and @has_forgotten_moment(frame, time))
}

pub spec fn Tree.has_same_former_parents(self, before: Tree) -> Bool {
  every frame: Text, parent: Text, time: Moment {
    @has_former_parent(frame, parent, time) == before.has_former_parent(frame, parent, time)
  }
}

// Whether the way up from the frame ends at a link that's been forgotten.
pub spec fn Tree.is_cut_off(self, frame: Str, now: Tick) -> Bool {
  any upper in @frames {
    @contains(upper.name, frame, now) and @has_forgotten_link(upper.name, now)
  }
}

// Whether a refusal's frame has forgotten its link for that time, and the refusal gives the oldest
// link that it has left, with the moments that this answers for.
pub spec fn Tree.explains_forgotten_link(self, miss: Miss, now: Tick) -> Bool {
  id = @ids.get(miss.link.frame) else return false
  oldest = @forest.timelines[id].terms.items.first() else return false
  tick(miss.time) == now
    and now < oldest.start
    and miss.link.parent == @parent_when(miss.link.frame, oldest.start)
    and if @motion_of(id, oldest.start) is some(:moving(history)) {
      is_first_answer(miss.first, history, oldest.start)
        and miss.last == history.samples.items[history.samples.items.size - 1].time
    } else {
      tick(miss.first) == oldest.start
        and tick(miss.last) + 1 == (@forest.timelines[id].terms.items.get(1)?.start else latest)
    }
}

// Whether that's the first moment from `start` on that the history has a pose for, or else is
// `start` itself because it has none.
spec fn is_first_answer(first: Moment, history: History, start: Tick) -> Bool {
  if tick(history.last()) >= start {
    tick(first) >= start and history.covers(first) and every time: Moment {
      if tick(time) >= start and history.covers(time) { first <= time }
    }
  } else {
    tick(first) == start
  }
}

// Whether this is just what `forget_before(cutoff)` should leave of `whole`, whose timeline is
// `line`.
spec fn Frame.is_left_of(self, whole: Frame, line: Timeline, cutoff: Moment) -> Bool {
  stale = max(line.place(tick(cutoff)), 0)
  @name == whole.name
    and @gap_limit == whole.gap_limit
    and whole.motions.items.size == line.terms.items.size
    and @motions.items.size == whole.motions.items.size - stale
    and every i in 0..@motions.items.size {
      if i == 0
          and @motions.items[0] is :moving(tail)
          and whole.motions.items[stale] is :moving(history) {
        tail.is_left_of(history, cutoff)
      } else {
        identical(@motions.items[i], whole.motions.items[i + stale])
      }
    }
}

// Whether a frame's former parents are those from before, and those of the moving links that
// `whole` has before `stale`.
spec fn remembers(
  parents: Map<Size, Tick>,
  before: Map<Size, Tick>,
  whole: Frame,
  line: Timeline,
  stale: Int,
) -> Bool {
  are_true = every parent, end in parents {
    before.get(parent) == end or (line.place(end) < stale and line.parent(end) == parent)
  }

  keeps_old = every parent, end in before { parents.get(parent) is some(later) and later >= end }

  has_new = every time: Tick {
    if line.place(time) < stale
        and whole.motions.items.get(line.place(time)) is some(:moving(_))
        and line.parent(time) is some(parent) {
      parents.get(parent) is some(end) and end >= time
    }
  }

  are_true and keeps_old and has_new
}

// Whether this tree has the same frames as `whole`, and the same parents and fixed links wherever
// it has any, and lacks only links and poses that no moment from `cutoff` on needs.
pub spec fn Tree.is_trimmed_from(self, whole: Tree, cutoff: Moment) -> Bool {
  identical(@ids, whole.ids)
    and @forest.is_trimmed_from(whole.forest, cutoff)
    and every id: Size, time: Tick {
      if @motion_of(id, time) is some(motion) {
        @forest.parent(id, time) == whole.forest.parent(id, time)
          and whole.motion_of(id, time) is some(full)
          and motion.is_trimmed_from(full, cutoff)
      } else {
        time < tick(cutoff) or whole.motion_of(id, time) is none
      }
    }
}

spec fn Motion.is_trimmed_from(self, whole: Motion, cutoff: Moment) -> Bool {
  if self is :moving(tail) and whole is :moving(history) {
    tail.is_tail_of(history, cutoff)
  } else {
    identical(self, whole)
  }
}

// Whether two failures are the same, but for where they say that a link's history starts.
pub spec fn is_same_refusal(a: LookupError, b: LookupError) -> Bool {
  if a is :outside_history(miss) and b is :outside_history(other) {
    miss.link == other.link and miss.time == other.time and miss.last == other.last
  } else {
    a == b
  }
}

// Laws, which are proved and never run.

// `forget_before` leaves a trimmed tree. From the cutoff on, that answers and refuses as the whole
// tree did, except that the histories which it reports start later. Before the cutoff it may refuse
// more, but it never gives another answer.
pub proof fn forgetting_changes_no_answer(
  whole: Tree,
  trimmed: Tree,
  cutoff: Moment,
  source: Str,
  target: Str,
  time: Moment,
) {
  require trimmed.is_trimmed_from(whole, cutoff)

  spec before = whole.lookup(source, target, time)
  spec after = trimmed.lookup(source, target, time)

  claim if after returns _ { not (before fails) }
  claim if before returns answer {
    if after returns other { identical(answer, Answer { ..other, span: answer.span }) }
  }

  claim if time >= cutoff and before returns _ { not (after fails) }
  claim if time >= cutoff and before fails error {
    if after fails other { is_same_refusal(error, other) }
  }

  spec now = tick(time)
  same_ids_have_same_names(whole, trimmed)
  if whole.route(source, target, now) returns route and time >= cutoff {
    same_parents_have_same_route(whole, trimmed, route, source, target, now)
  }

  if trimmed.route(source, target, now) returns route {
    same_parents_have_same_route(trimmed, whole, route, source, target, now)
    if whole.route(source, target, now) returns _
        and (time >= cutoff or trimmed.first_uncovered(route, time) is none) {
      trimming_keeps_readings(whole, trimmed, cutoff, route.from_source, time)

      // The target's side is read in the same way.
      trimming_keeps_readings(whole, trimmed, cutoff, route.from_target, time)
      same_lookups_agree(whole, trimmed, route, route, source, target, time)
    }
  }

  if time >= cutoff
      and whole.route(source, target, now) fails error
      and trimmed.route(source, target, now) fails other {
    trimming_keeps_why_apart(whole, trimmed, cutoff, error, other, source, target, now)
  }
}

// A forgotten moment is before its link's history, so it's never mistaken for a dropout.
pub proof fn forgotten_poses_are_refused(tree: Tree, frame: Str, parent: Str, time: Moment) {
  spec is_forgotten = tree.needs_forgotten_pose(frame, parent, time)
  claim if tree.lookup(frame, parent, time) returns _ { not is_forgotten }
  claim if is_forgotten and tree.lookup(frame, parent, time) fails error {
    error is :outside_history(_)
  }

  if tree.has_former_parent(frame, parent, time) {
    prove tree.has_forgotten_link(frame, tick(time)) and tree.is_cut_off(frame, tick(time))
    prove not tree.are_connected(frame, parent, tick(time))
  } else if is_forgotten and tree.motion(frame, tick(time)) is some(:moving(history)) {
    dropouts_are_apart(history, time)
    no_frame_is_its_own_ancestor(tree, frame, tick(time))
    prove tree.are_connected(frame, parent, tick(time)) and not tree.is_covered(frame, parent, time)
    prove every other: Text {
      tree.is_on_route(other, frame, parent, tick(time)) == (other == frame)
    }
  }
}
