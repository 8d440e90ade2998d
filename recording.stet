// Recording poses, and making and removing links.

part of posetree

// Records where `frame` was within `parent` at one moment, on the link that's in force then. Either
// frame may be new, and poses may arrive in any order, but not at or before one that
// `forget_before` has dropped.
pub fn Tree.record(edit self, frame: Str, parent: Str, time: Moment, pose: Pose) fails RecordError {
  claim succeeds
    == ((old self).can_link(frame, parent, tick(time), pose)
      and (old self).can_move(frame, time, pose))
  claim if succeeds { @has_recorded(frame, parent, time, pose) } else { identical(self, old self) }
  claim if fails error { @says_why_refused(error, frame, parent, time, pose) }

  claim @has_same_limits(old self)
  claim @has_same_links(old self, except: frame) and @has_same_former_parents(old self)
  claim if succeeds { @has_gained_frames(old self, frame, parent) }
  claim if succeeds { @has_changed_one_link(old self, frame, tick(time)) }
  claim every other: Text { @keeps_poses(old self, other) }

  // No pose is lost, and none is made up.
  claim every within: Text, sample: Sample {
    @has_recorded(frame, within, sample.time, sample.pose)
      == ((old self).has_recorded(frame, within, sample.time, sample.pose)
        or (succeeds and within == parent and sample.time == time and identical(sample.pose, pose)))
  }

  claim every at: Moment {
    @has_forgotten_moment(frame, at) == (old self).has_forgotten_moment(frame, at)
  }

  linked = @checked_link(frame, parent, tick(time), pose)
  sample = Sample { time, pose }
  (id, place) =
    linked else return @add_link(frame, parent, :moving(History.new(sample, @gap_limit(frame))))

  :moving(history) =
    edit @frames[id].motions.item(place) else fail record_refusal(frame, parent, :already_fixed)
  if history.last_forgotten is some(last) and time <= last {
    fail record_refusal(frame, parent, :forgotten(last))
  }

  if not history.add(sample) { fail record_refusal(frame, parent, :other_pose(time)) }
}

// Says where `frame` is within `parent` for as long as its latest link is in force. Fixing it again
// replaces the pose, for that link's past too, as a better calibration should.
pub fn Tree.fix(edit self, frame: Str, parent: Str, pose: Pose) fails RecordError {
  claim succeeds
    == ((old self).can_link(frame, parent, latest, pose)
      and (old self).motion(frame, latest) is not some(:moving(_)))
  claim if succeeds { @has_fixed(frame, parent, latest, pose) } else { identical(self, old self) }
  claim if fails error { @says_why_refused(error, frame, parent, none, pose) }

  claim @has_same_limits(old self)
  claim @has_same_links(old self, except: frame) and @has_same_former_parents(old self)
  claim if succeeds { @has_gained_frames(old self, frame, parent) }
  claim if succeeds { @has_changed_one_link(old self, frame, latest) }
  claim every other: Text { @keeps_poses(old self, other) }

  linked = @checked_link(frame, parent, latest, pose)
  (id, place) = linked else return @add_link(frame, parent, :fixed(pose))
  if @frames[id].motions.items[place] is :moving(_) {
    fail record_refusal(frame, parent, :already_moving)
  }

  @frames[id].motions.item(place) = :fixed(pose)
}

// Removes all of the links from `frame` to its parents, and their histories. Its children stay with
// it, and so does its gap limit. Returns false if it had no link.
pub fn Tree.detach(edit self, frame: Str) -> Bool {
  claim result == ((old self).parent(frame) is not none)
  claim every time: Tick { @parent_when(frame, time) is none }
  claim @has_same_links(old self, except: frame) and @has_same_limits(old self)
  claim every other: Text, parent: Text, time: Moment {
    @has_former_parent(other, parent, time)
      == (other != frame and (old self).has_former_parent(other, parent, time))
  }

  claim every other: Text { other == frame or @keeps_poses(old self, other) }
  claim identical(@ids, old @ids)
  claim result or identical(self, old self)

  id = @ids.get(frame) else return false
  if @frames[id].motions.items.is_empty() { return false }

  @forest.detach(id)
  @frames[id].motions = Queue.new()
  @loop_memory.note_detached(id)
  true
}

// Checks a pose that has come in. Returns the frame's id and the place of its link at that time, if
// that's to the same parent, and none if it has no link yet.
fn Tree.checked_link(self, frame: Str, parent: Str, time: Tick, pose: Pose) -> (Size, Size)? {
  claim if succeeds { pose.at.is_finite() and poses.is_rotation(pose.turn) }
  claim if succeeds and result is some((id, place)) {
    @ids.get(frame) == id and place == @forest.timelines[id].place(time)
  }

  if not pose.at.is_finite() { fail record_refusal(frame, parent, :bad_position) }
  if not poses.is_rotation(pose.turn) { fail record_refusal(frame, parent, :bad_rotation) }

  id = try @ids.get(frame)
  line = @forest.timelines[id]
  oldest = try line.terms.items.first()
  if time < oldest.start {
    fail record_refusal(frame, parent, :forgotten(moment(oldest.start - 1)))
  }

  place = line.find(time) else never
  current = @frames[line.terms.items[place].parent].name
  if current != parent { fail record_refusal(frame, parent, :other_parent(current)) }
  (id, place)
}

// Gives a frame its first link, which is in force at all times.
fn Tree.add_link(edit self, frame: Str, parent: Str, take motion: Motion) {
  proved require @parent(frame) is none and motion.obeys(@gap_limit(frame))
  claim @has_same_limits(old self)
  claim fails == (old self).would_loop(frame, parent, earliest)
  claim if fails error { error == record_refusal(frame, parent, :cycle) }
  claim if succeeds {
    every time: Tick {
      @parent_when(frame, time) == parent
        and identical(@motion(frame, time), some(old motion))
        and @in_force(frame, time) is :always
    }
  } else {
    identical(self, old self)
  }

  claim @has_same_links(old self, except: frame) and @has_same_former_parents(old self)
  claim if succeeds { @has_gained_frames(old self, frame, parent) }

  if frame == parent { fail record_refusal(frame, parent, :cycle) }

  // A new frame can't be part of a cycle, so a refusal never leaves one behind.
  if @ids.get(frame) is some(id)
      and @ids.get(parent) is some(above)
      and @closes_loop(id, above, earliest) {
    fail record_refusal(frame, parent, :cycle)
  }

  parent_id = @mention(parent)
  id = @mention(frame)
  @start_link(id, Term { start: earliest, parent: parent_id }, motion)
}

fn Tree.start_link(edit self, id: Size, term: Term, take motion: Motion) {
  proved require id < @frames.size and term.parent < @frames.size
  proved require every earlier in @forest.timelines[id].terms.items { earlier.start < term.start }
  proved require @frames[id].motions.items.size > 0 or term.start == earliest
  proved require not @would_loop(@frames[id].name, @frames[term.parent].name, term.start)
  proved require motion.obeys(@frames[id].gap_limit)
  claim identical(@ids, old @ids) and @has_same_former_parents(old self)
  claim @has_same_limits(old self)
  claim @forest.has_same_timelines(old @forest, except: id)
  claim @forest.timelines[id].is_extension_of((old @forest).timelines[id], term)
  claim every other, frame in @frames { other == id or identical(frame, (old @frames)[other]) }
  claim @frames[id].name == (old @frames)[id].name
    and @has_same_links(old self, except: @frames[id].name)
  claim every time: Tick {
    identical(
      @motion_of(id, time),
      if time >= term.start { some(old motion) } else { (old self).motion_of(id, time) },
    )
  }

  @forest.attach(id, term)
  @loop_memory.note_link(id, term)

  // Most frames only ever have one link.
  edit motions = @frames[id].motions
  if motions.items.is_empty() { motions = Queue.of(motion) } else { motions.push(motion) }
}

// Returns a frame's id, and adds it as a root if it's new.
fn Tree.mention(edit self, name: Str) -> Size {
  claim @ids.get(name) == result
  claim every other: Text { other == name or @ids.get(other) == (old @ids).get(other) }
  claim every frame: Text, time: Tick { @has_same_link(old self, frame, time) }
  claim @has_same_former_parents(old self) and @has_same_limits(old self)
  claim every frame: Text, parent: Text {
    if @would_loop(frame, parent, earliest) { (old self).would_loop(frame, parent, earliest) }
  }

  if @ids.get(name) is some(id) { return id }

  id = @frames.size
  @ids[name] = id
  @frames.push(Frame { name, motions: Queue.new() })
  @forest.add()
  @loop_memory.note_frame()
  prove every other: Size, time: Tick {
    if @forest.contains(id, other, time) { other == id }
  } by {
    forest.ancestors_exist(old @forest, id, other, time)
  }

  prove every other: Size, time: Tick {
    if @forest.contains(other, id, time) { other == id }
  }

  id
}

fn record_refusal(frame: Str, parent: Str, take reason: Reason) -> RecordError {
  RecordError { link: Link { frame, parent }, reason }
}

// Definitions for the claims.

pub spec fn Tree.has_recorded(self, frame: Str, parent: Str, time: Moment, pose: Pose) -> Bool {
  @parent_when(frame, tick(time)) == parent
    and @motion(frame, tick(time)) is some(:moving(history))
    and pose.at.is_finite()
    and history.has(Sample { time, pose })
}

pub spec fn Tree.has_fixed(self, frame: Str, parent: Str, time: Tick, pose: Pose) -> Bool {
  @parent_when(frame, time) == parent
    and pose.at.is_finite()
    and identical(@motion(frame, time), some(:fixed(pose)))
}

// Whether the frame still has each pose that it had in `before`, and still lacks those it forgot.
pub spec fn Tree.keeps_poses(self, before: Tree, frame: Str) -> Bool {
  keeps_recorded = every parent: Text, time: Moment, pose: Pose {
    if before.has_recorded(frame, parent, time, pose) { @has_recorded(frame, parent, time, pose) }
  }

  keeps_recorded and every parent: Text, time: Moment {
    if before.needs_forgotten_pose(frame, parent, time) {
      @needs_forgotten_pose(frame, parent, time)
    }
  }
}

spec fn Tree.can_link(self, frame: Str, parent: Str, time: Tick, pose: Pose) -> Bool {
  pose.at.is_finite()
    and poses.is_rotation(pose.turn)
    and if @parent(frame) is none {
      not @would_loop(frame, parent, earliest)
    } else {
      @parent_when(frame, time) == parent
    }
}

spec fn Tree.can_move(self, frame: Str, time: Moment, pose: Pose) -> Bool {
  match @motion(frame, tick(time)) {
    none => true
    some(:fixed(_)) => false
    some(:moving(history)) => not history.has_forgotten_moment(time)
      and every sample in history.samples.items {
        if sample.time == time { identical(sample.pose, pose) }
      }
  }
}

// Whether a refusal names that link, and its reason is true. A pose that's to be fixed has no time.
pub spec fn Tree.says_why_refused(
  self,
  error: RecordError,
  frame: Str,
  parent: Str,
  time: Moment?,
  pose: Pose,
) -> Bool {
  now = if time is some(at) { tick(at) } else { latest }
  error.link.frame == frame and error.link.parent == parent and match error.reason {
    :bad_position => not pose.at.is_finite()
    :bad_rotation => not poses.is_rotation(pose.turn)
    :cycle => @would_loop(frame, parent, earliest)
    :other_parent(current) => @parent_when(frame, now) == current and current != parent
    :already_fixed => time is not none and @motion(frame, now) is some(:fixed(_))
    :already_moving => time is none and @motion(frame, now) is some(:moving(_))
    :other_pose(at) => time == at
      and @motion(frame, now) is some(:moving(history))
      and any sample in history.samples.items {
        sample.time == at and not identical(sample.pose, pose)
      }
    :forgotten(last) => time is some(at)
      and at <= last
      and if @motion(frame, now) is some(:moving(history)) {
        history.last_forgotten == last
      } else {
        @has_forgotten_link(frame, tick(last)) and not @has_forgotten_link(frame, tick(last) + 1)
      }
  }
}

// Whether this tree knows the frames that `before` did, and those two, and no others.
pub spec fn Tree.has_gained_frames(self, before: Tree, frame: Str, parent: Str) -> Bool {
  every name: Text {
    @knows(name) == (before.knows(name) or name == frame or name == parent)
  }
}

// Whether the frame has gained a first link that's always in force, or else has the links that it
// had, with the same motions but for the one at that time.
pub spec fn Tree.has_changed_one_link(self, before: Tree, frame: Str, time: Tick) -> Bool {
  id = @ids.get(frame) else return false
  line = @forest.timelines[id]
  if before.parent(frame) is none {
    return @in_force(frame, time) is :always and line.terms.items.size == 1
  }

  identical(@forest, before.forest) and every other: Tick {
    line.place(other) == line.place(time) or @has_same_link(before, frame, other)
  }
}
