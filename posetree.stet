// A tree of named coordinate frames with timestamped poses.

pub module

part handovers, loops, forgetting, limits, queries, spans, legs, laws, lemmas, leg_lemmas

must only panic explicitly

import ./forest { Forest, Route }
import ./gaps { Gap, GapLimit }
import ./history { History, Sample }
import ./moments { earliest, latest, moment, tick }
import ./poses
import ./problems
import ./queues { Room }
import ./ties { Search, Untied }
import ./timeline { Term, Timeline }

pub type Point = poses.Point
pub type Rotation = poses.Rotation
pub type Pose = poses.Pose
pub type Span = moments.Span
pub type Link = problems.Link
pub type RecordError = problems.RecordError
pub type Reason = problems.Reason
pub type HandoverError = problems.HandoverError
pub type HandoverReason = problems.HandoverReason
pub type LimitError = problems.LimitError
pub type LookupError = problems.LookupError
pub type Disconnection = problems.Disconnection
pub type Miss = problems.Miss
pub type Dropout = problems.Dropout
pub type Tick = moments.Tick  // Only claims use this. It's a Moment's `micros()`.

type Motion = fixed(Pose) | moving(History)

// A frame has a link for each term in its timeline, and these are their motions. A root has none.
type Frame {
  name: Text,
  motions: Deque<Motion>,
  room: Room = Room.new(),
  gap_limit: GapLimit? = none,  // Each moving link's history has this limit too.

  // The parents of the moving links that have been forgotten, and when the last link to each ended.
  // Until then such a parent can't be under this frame, or a lookup between the two would answer in
  // place of the poses that were recorded.
  former_parents: Map<Size, Tick>,
}

// A frame's id is its place in `frames`, and also its node in the forest. Every link that's been
// forgotten ended before `horizon`.
pub type Tree { ids: Map<Text, Size>, frames: List<Frame>, forest: Forest, horizon: Tick, run: Run }
  claim @frames.size == @forest.timelines.size
  claim every name, id in @ids { id < @frames.size and @frames[id].name == name }
  claim every id, frame in @frames { @ids.get(frame.name) == id }
  claim every id, frame in @frames { frame.fits(@forest.timelines[id]) }
  claim every frame in @frames { frame.obeys_limit() }
  claim every id, frame in @frames {
    every parent, end in frame.former_parents {
      parent < @frames.size
        and end < @horizon
        and @forest.ties.has(id, parent)
        and not @forest.ever_contains(id, parent, earliest, end)
    }
  }

  claim every parent, start in @run.parents {
    not @forest.ever_contains(@run.id, parent, start, latest)
  }

pub fn Tree.new() -> Tree {
  claim every name: Text { not result.knows(name) }
  claim result.has_no_limits()

  Tree {
    ids: Map(),
    frames: [],
    forest: Forest.new(),
    horizon: earliest,
    run: Run { id: 0, parents: Map() },
  }
}

// Returns every frame's name, in the order that they were first mentioned.
pub fn Tree.names(self) -> List<Text> {
  claim every name: Text { result.has(name) == @knows(name) }

  @ids.keys()
}

// Returns the latest parent, or none for a root and for a name that has never been mentioned.
pub fn Tree.parent(self, frame: Str) -> Str? {
  from self
  claim result == @parent_when(frame, latest)

  @frames[try @forest.parent_at(try @ids.get(frame), latest)].name
}

// Returns the parent at one moment. It fails if that moment's link has been forgotten.
pub fn Tree.parent_at(self, frame: Str, time: Moment) -> Str? fails LookupError {
  from self
  claim fails == @has_dropped(frame, tick(time))
  claim if succeeds { result == @parent_when(frame, tick(time)) }
  claim if fails error {
    error is :outside_history(miss)
      and miss.link.frame == frame
      and @explains_drop(miss, tick(time))
  }

  id = try @ids.get(frame)
  if @dropped_link(id, tick(time)) is some(miss) { fail :outside_history(miss) }
  @frames[try @forest.parent_at(id, tick(time))].name
}

// Records where `frame` was within `parent` at one moment, on the link that's in force then. Either
// frame may be new, and poses may arrive in any order, but not at or before one that
// `forget_before` has dropped.
pub fn Tree.record(edit self, frame: Str, parent: Str, time: Moment, pose: Pose) fails RecordError {
  claim succeeds
    == ((old self).can_link(frame, parent, tick(time), pose)
      and (old self).can_move(frame, time, pose))
  claim if succeeds { @has_recorded(frame, parent, time, pose) } else { identical(self, old self) }
  claim if fails error { @says_why_refused(error, frame, parent, time, pose) }

  claim @has_same_limits(old self)
  claim @has_same_links(old self, except: frame) and @has_same_former_parents(old self)
  claim if succeeds { @has_gained_frames(old self, frame, parent) }
  claim if succeeds { @has_changed_one_link(old self, frame, tick(time)) }
  claim every other: Text { @keeps_poses(old self, other) }

  // No pose is lost, and none is made up.
  claim every within: Text, sample: Sample {
    @has_recorded(frame, within, sample.time, sample.pose)
      == ((old self).has_recorded(frame, within, sample.time, sample.pose)
        or (succeeds and within == parent and sample.time == time and identical(sample.pose, pose)))
  }

  claim every at: Moment {
    @has_forgotten(frame, at) == (old self).has_forgotten(frame, at)
  }

  linked = @checked_link(frame, parent, tick(time), pose)
  sample = Sample { time, pose }
  (id, place) =
    linked else return @add_link(frame, parent, :moving(History.new(sample, @gap_limit(frame))))

  :moving(samples) =
    edit @frames[id].motions[place] else fail record_refusal(frame, parent, :already_fixed)
  if samples.last_forgotten is some(last) and time <= last {
    fail record_refusal(frame, parent, :forgotten(last))
  }

  if not samples.add(sample) { fail record_refusal(frame, parent, :other_pose(time)) }
}

// Says where `frame` is within `parent` for as long as its latest link is in force. Fixing it again
// replaces the pose, for that link's past too, as a better calibration should.
pub fn Tree.fix(edit self, frame: Str, parent: Str, pose: Pose) fails RecordError {
  claim succeeds
    == ((old self).can_link(frame, parent, latest, pose)
      and (old self).motion(frame, latest) is not some(:moving(_)))
  claim if succeeds { @has_fixed(frame, parent, latest, pose) } else { identical(self, old self) }
  claim if fails error { @says_why_refused(error, frame, parent, none, pose) }

  claim @has_same_limits(old self)
  claim @has_same_links(old self, except: frame) and @has_same_former_parents(old self)
  claim if succeeds { @has_gained_frames(old self, frame, parent) }
  claim if succeeds { @has_changed_one_link(old self, frame, latest) }
  claim every other: Text { @keeps_poses(old self, other) }

  linked = @checked_link(frame, parent, latest, pose)
  (id, place) = linked else return @add_link(frame, parent, :fixed(pose))
  if @frames[id].motions[place] is :moving(_) {
    fail record_refusal(frame, parent, :already_moving)
  }

  @frames[id].motions[place] = :fixed(pose)
}

// Removes all of the links from `frame` to its parents, and their histories. Its children stay with
// it, and so does its gap limit. Returns false if it had no link.
pub fn Tree.detach(edit self, frame: Str) -> Bool {
  claim result == ((old self).parent(frame) is not none)
  claim every time: Tick { @parent_when(frame, time) is none }
  claim @has_same_links(old self, except: frame) and @has_same_limits(old self)
  claim every other: Text, parent: Text, time: Moment {
    @has_left(other, parent, time) == (other != frame and (old self).has_left(other, parent, time))
  }

  claim every other: Text { other == frame or @keeps_poses(old self, other) }
  claim identical(@ids, old @ids)
  claim result or identical(self, old self)

  id = @ids.get(frame) else return false
  if @frames[id].motions.is_empty() { return false }

  @forest.detach(id)
  @frames[id].motions = Deque()
  @frames[id].room = Room.new()
  @frames[id].former_parents = Map()
  true
}

// Checks a pose that has come in. Returns the frame's id and the place of its link at that time, if
// that's to the same parent, and none if it has no link yet.
fn Tree.checked_link(self, frame: Str, parent: Str, time: Tick, pose: Pose) -> (Size, Size)? {
  claim if succeeds { pose.at.is_finite() and poses.is_rotation(pose.turn) }
  claim if succeeds and result is some((id, place)) {
    @ids.get(frame) == id and place == @forest.timelines[id].place(time)
  }

  if not pose.at.is_finite() { fail record_refusal(frame, parent, :bad_position) }
  if not poses.is_rotation(pose.turn) { fail record_refusal(frame, parent, :bad_rotation) }

  id = try @ids.get(frame)
  line = @forest.timelines[id]
  oldest = try line.terms.first()
  if time < oldest.start {
    fail record_refusal(frame, parent, :forgotten(moment(oldest.start - 1)))
  }

  place = line.find(time) else never
  known = @frames[line.terms[place].parent].name
  if known != parent { fail record_refusal(frame, parent, :other_parent(known)) }
  (id, place)
}

// Gives a frame its first link, which is in force at all times.
fn Tree.add_link(edit self, frame: Str, parent: Str, take motion: Motion) {
  proved require @parent(frame) is none and motion.obeys(@gap_limit(frame))
  claim @has_same_limits(old self)
  claim fails == (old self).would_loop(frame, parent, earliest)
  claim if fails error { error == record_refusal(frame, parent, :cycle) }
  claim if succeeds {
    every time: Tick {
      @parent_when(frame, time) == parent
        and identical(@motion(frame, time), some(old motion))
        and @in_force(frame, time) is :always
    }
  } else {
    identical(self, old self)
  }

  claim @has_same_links(old self, except: frame) and @has_same_former_parents(old self)
  claim if succeeds { @has_gained_frames(old self, frame, parent) }

  if frame == parent { fail record_refusal(frame, parent, :cycle) }

  // A new frame can't be part of a cycle, so a refusal never leaves one behind.
  if @ids.get(frame) is some(id)
      and @ids.get(parent) is some(above)
      and @closes_loop(id, above, earliest) {
    fail record_refusal(frame, parent, :cycle)
  }

  parent_id = @mention(parent)
  id = @mention(frame)
  @start_link(id, Term { start: earliest, parent: parent_id }, motion)
}

fn Tree.start_link(edit self, id: Size, term: Term, take motion: Motion) {
  proved require id < @frames.size and term.parent < @frames.size
  proved require every known in @forest.timelines[id].terms { known.start < term.start }
  proved require @frames[id].motions.size > 0 or term.start == earliest
  proved require not @would_loop(@frames[id].name, @frames[term.parent].name, term.start)
  proved require motion.obeys(@frames[id].gap_limit)
  claim identical(@ids, old @ids) and @has_same_former_parents(old self)
  claim @has_same_limits(old self)
  claim @forest.has_same_timelines(old @forest, except: id)
  claim @forest.timelines[id].is_extension_of((old @forest).timelines[id], term)
  claim every other, frame in @frames { other == id or identical(frame, (old @frames)[other]) }
  claim @frames[id].name == (old @frames)[id].name
    and @has_same_links(old self, except: @frames[id].name)
  claim every time: Tick {
    identical(
      @motion_of(id, time),
      if time >= term.start { some(old motion) } else { (old self).motion_of(id, time) },
    )
  }

  @forest.attach(id, term)
  @run.note(id, term)

  // Most frames only ever have one link, and a push would make room for several.
  edit motions = @frames[id].motions
  if motions.is_empty() { motions = Deque.of([motion]) } else { motions.push_back(motion) }
}

// Returns a frame's id, and adds it as a root if it's new.
fn Tree.mention(edit self, name: Str) -> Size {
  claim @ids.get(name) == result
  claim every other: Text { other == name or @ids.get(other) == (old @ids).get(other) }
  claim every frame: Text, time: Tick { @has_same_link(old self, frame, time) }
  claim @has_same_former_parents(old self) and @has_same_limits(old self)
  claim every frame: Text, parent: Text {
    if @would_loop(frame, parent, earliest) { (old self).would_loop(frame, parent, earliest) }
  }

  if @ids.get(name) is some(known) { return known }

  id = @frames.size
  @ids[name] = id
  @frames.push(Frame { name, motions: Deque(), former_parents: Map() })
  @forest.add()
  prove every other: Size, time: Tick {
    if @forest.contains(id, other, time) { other == id }
  } by {
    forest.ancestors_are_known(old @forest, id, other, time)
  }

  prove every other: Size, time: Tick {
    if @forest.contains(other, id, time) { other == id }
  }

  id
}

fn record_refusal(frame: Str, parent: Str, take reason: Reason) -> RecordError {
  RecordError { link: Link { frame, parent }, reason }
}

// The claims above are written in terms of these definitions, which are never compiled.

pub spec fn Tree.knows(self, frame: Str) -> Bool { @ids.has(frame) }

// Whether the frame has a motion for each term, and its former parents all come before them.
spec fn Frame.fits(self, line: Timeline) -> Bool {
  @motions.size == line.terms.size
    and every _, end in @former_parents { line.terms.size > 0 and end < line.terms[0].start }
}

spec fn Frame.obeys_limit(self) -> Bool {
  every i in 0..@motions.size { @motions[i].obeys(@gap_limit) }
}

spec fn Motion.obeys(self, limit: GapLimit?) -> Bool {
  if self is :moving(known) { known.gap_limit == limit }
}

// This is none for a root and for an unknown frame.
pub spec fn Tree.parent_when(self, frame: Str, time: Tick) -> Str? {
  @frames[try @forest.parent(try @ids.get(frame), time)].name
}

// The motion of the link that's in force at that time.
spec fn Tree.motion(self, frame: Str, time: Tick) -> Motion? {
  @motion_of(try @ids.get(frame), time)
}

spec fn Tree.motion_of(self, id: Size, time: Tick) -> Motion? {
  if id < @frames.size { @frames[id].motions.get(@forest.timelines[id].place(time)) } else { none }
}

// All of the moments at which the frame has the link that it has at that time.
pub spec fn Tree.in_force(self, frame: Str, time: Tick) -> Span {
  id = @ids.get(frame) else return :empty
  place = Size.of(@forest.timelines[id].place(time)) else return :empty
  @forest.timelines[id].span(place)
}

// Whether `upper` is `frame` or one of its ancestors at that time.
pub spec fn Tree.contains(self, upper: Str, frame: Str, time: Tick) -> Bool {
  upper == frame
    or (@ids.get(upper) is some(above)
      and @ids.get(frame) is some(id)
      and @forest.contains(above, id, time))
}

// Whether a link from `frame` to `parent`, from `start` on, would make a frame its own ancestor.
pub spec fn Tree.would_loop(self, frame: Str, parent: Str, start: Tick) -> Bool {
  frame == parent
    or (@ids.get(frame) is some(id)
      and @ids.get(parent) is some(above)
      and (@forest.ever_contains(id, above, start, latest)
        or @loops_through_former(id, above, start)))
}

// Whether that link would put a frame's former parent under it, before their link had ended.
spec fn Tree.loops_through_former(self, id: Size, parent: Size, start: Tick) -> Bool {
  any upper, frame in @frames {
    any former, end in frame.former_parents {
      any time: Tick {
        start <= time <= end
          and @forest.contains(upper, parent, time)
          and @forest.contains(id, former, time)
      }
    }
  }
}

pub spec fn Tree.has_recorded(self, frame: Str, parent: Str, time: Moment, pose: Pose) -> Bool {
  @parent_when(frame, tick(time)) == parent
    and @motion(frame, tick(time)) is some(:moving(samples))
    and pose.at.is_finite()
    and samples.has(Sample { time, pose })
}

// Whether the frame's link for that time has been forgotten.
pub spec fn Tree.has_dropped(self, frame: Str, time: Tick) -> Bool {
  @parent_when(frame, time) is none and @parent_when(frame, latest) is not none
}

// Whether the frame's link for that moment is forgotten, or has dropped a pose from then or later.
pub spec fn Tree.has_forgotten(self, frame: Str, time: Moment) -> Bool {
  @has_dropped(frame, tick(time))
    or (@motion(frame, tick(time)) is some(:moving(known)) and known.has_forgotten(time))
}

// Whether the frame had a moving link to that parent at that moment or later, which it has
// forgotten.
pub spec fn Tree.has_left(self, frame: Str, parent: Str, time: Moment) -> Bool {
  @ids.get(frame) is some(id)
    and @ids.get(parent) is some(former)
    and @frames[id].former_parents.get(former) is some(end)
    and tick(time) <= end
}

// Whether a lookup from `frame` to `parent` at that moment needs something that's been forgotten.
pub spec fn Tree.has_lost(self, frame: Str, parent: Str, time: Moment) -> Bool {
  @has_left(frame, parent, time)
    or (@parent_when(frame, tick(time)) == parent and @has_forgotten(frame, time))
}

// Whether the frame still has each pose that it had in `before`, and still lacks those it had lost.
pub spec fn Tree.keeps_poses(self, before: Tree, frame: Str) -> Bool {
  keeps_recorded = every parent: Text, time: Moment, pose: Pose {
    if before.has_recorded(frame, parent, time, pose) { @has_recorded(frame, parent, time, pose) }
  }

  keeps_recorded and every parent: Text, time: Moment {
    if before.has_lost(frame, parent, time) { @has_lost(frame, parent, time) }
  }
}

pub spec fn Tree.has_same_former_parents(self, before: Tree) -> Bool {
  every frame: Text, parent: Text, time: Moment {
    @has_left(frame, parent, time) == before.has_left(frame, parent, time)
  }
}

pub spec fn Tree.has_fixed(self, frame: Str, parent: Str, time: Tick, pose: Pose) -> Bool {
  @parent_when(frame, time) == parent
    and pose.at.is_finite()
    and identical(@motion(frame, time), some(:fixed(pose)))
}

spec fn Tree.can_link(self, frame: Str, parent: Str, time: Tick, pose: Pose) -> Bool {
  pose.at.is_finite()
    and poses.is_rotation(pose.turn)
    and if @parent(frame) is none {
      not @would_loop(frame, parent, earliest)
    } else {
      @parent_when(frame, time) == parent
    }
}

spec fn Tree.can_move(self, frame: Str, time: Moment, pose: Pose) -> Bool {
  match @motion(frame, tick(time)) {
    none => true
    some(:fixed(_)) => false
    some(:moving(known)) => not known.has_forgotten(time) and every sample in known.samples {
      if sample.time == time { identical(sample.pose, pose) }
    }
  }
}

// Whether a refusal names that link, and its reason is true. A pose that's to be fixed has no time.
pub spec fn Tree.says_why_refused(
  self,
  error: RecordError,
  frame: Str,
  parent: Str,
  time: Moment?,
  pose: Pose,
) -> Bool {
  now = if time is some(at) { tick(at) } else { latest }
  error.link.frame == frame and error.link.parent == parent and match error.reason {
    :bad_position => not pose.at.is_finite()
    :bad_rotation => not poses.is_rotation(pose.turn)
    :cycle => @would_loop(frame, parent, earliest)
    :other_parent(known) => @parent_when(frame, now) == known and known != parent
    :already_fixed => time is not none and @motion(frame, now) is some(:fixed(_))
    :already_moving => time is none and @motion(frame, now) is some(:moving(_))
    :other_pose(at) => time == at
      and @motion(frame, now) is some(:moving(known))
      and any sample in known.samples { sample.time == at and not identical(sample.pose, pose) }
    :forgotten(last) => time is some(at)
      and at <= last
      and if @motion(frame, now) is some(:moving(known)) {
        known.last_forgotten == last
      } else {
        @has_dropped(frame, tick(last)) and not @has_dropped(frame, tick(last) + 1)
      }
  }
}

// Whether this tree knows the frames that `before` did, and those two, and no others.
pub spec fn Tree.has_gained_frames(self, before: Tree, frame: Str, parent: Str) -> Bool {
  every name: Text {
    @knows(name) == (before.knows(name) or name == frame or name == parent)
  }
}

// Whether the frame has the same link at that time in both trees, or has none in either.
pub spec fn Tree.has_same_link(self, other: Tree, frame: Str, time: Tick) -> Bool {
  @parent_when(frame, time) == other.parent_when(frame, time)
    and identical(@motion(frame, time), other.motion(frame, time))
    and @in_force(frame, time) == other.in_force(frame, time)
}

pub spec fn Tree.has_same_links(self, other: Tree, except: Str) -> Bool {
  every frame: Text, time: Tick { frame == except or @has_same_link(other, frame, time) }
}

// Whether the frame has gained a first link that's always in force, or else has the links that it
// had, with the same motions but for the one at that time.
pub spec fn Tree.has_changed_one_link(self, before: Tree, frame: Str, time: Tick) -> Bool {
  id = @ids.get(frame) else return false
  line = @forest.timelines[id]
  if before.parent(frame) is none {
    return @in_force(frame, time) is :always and line.terms.size == 1
  }

  identical(@forest, before.forest) and every other: Tick {
    line.place(other) == line.place(time) or @has_same_link(before, frame, other)
  }
}
