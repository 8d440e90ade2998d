// A tree of named coordinate frames with timestamped poses.

pub module

part queries, laws, lemmas

must only panic explicitly

import ./forest { Forest, Route }
import ./history { History, Sample }
import ./poses
import ./problems
import ./spans
import ./timeline { Term, earliest, latest }

pub type Point = poses.Point
pub type Rotation = poses.Rotation
pub type Pose = poses.Pose
pub type Span = spans.Span
pub type Link = problems.Link
pub type RecordError = problems.RecordError
pub type Reason = problems.Reason
pub type LookupError = problems.LookupError
pub type Disconnection = problems.Disconnection
pub type Miss = problems.Miss

type Motion = fixed(Pose) | moving(History)

// The motion is that of the link to the frame's parent, so a root has none.
type Frame { name: Text, motion: Motion? }

// A frame's id is its place in `frames`, and also its node in the forest.
pub type Tree { ids: Map<Text, Size>, frames: List<Frame>, forest: Forest }
  claim @frames.size == @forest.timelines.size
  claim every name, id in @ids { id < @frames.size and @frames[id].name == name }
  claim every id, frame in @frames { @ids.get(frame.name) == id }
  claim every id, frame in @frames {
    (frame.motion is none) == (@forest.parent(id, latest) is none)
  }

pub fn Tree.new() -> Tree {
  claim every name: Text { not result.knows(name) }

  Tree { ids: Map(), frames: [], forest: Forest.new() }
}

// Returns every frame's name, in the order that they were first mentioned.
pub fn Tree.names(self) -> List<Text> {
  claim every name: Text { result.has(name) == @knows(name) }

  @ids.keys()
}

// Returns none for a root, and for a name that has never been mentioned.
pub fn Tree.parent(self, frame: Str) -> Str? {
  from self

  @frames[try @forest.parent_at(try @ids.get(frame), latest)].name
}

// Records where `frame` was within `parent` at one moment. Either frame may be new, and poses may
// arrive in any order, but not at or before one that `forget_before` has dropped.
pub fn Tree.record(edit self, frame: Str, parent: Str, time: Moment, pose: Pose) fails RecordError {
  claim succeeds
    == ((old self).can_link(frame, parent, pose) and (old self).can_move(frame, time, pose))
  claim if succeeds { @has_recorded(frame, parent, time, pose) } else { identical(self, old self) }
  claim if fails error { @says_why_refused(error, frame, parent, time, pose) }

  claim @has_same_links(old self, except: frame)
  claim if succeeds { @has_gained_frames(old self, frame, parent) }

  // No pose is lost, and none is made up.
  claim every sample: Sample {
    @has_recorded(frame, parent, sample.time, sample.pose)
      == ((old self).has_recorded(frame, parent, sample.time, sample.pose)
        or (succeeds and sample.time == time and identical(sample.pose, pose)))
  }

  claim every moment: Moment {
    @has_forgotten(frame, moment) == (old self).has_forgotten(frame, moment)
  }

  linked = @checked_link(frame, parent, pose)
  sample = Sample { time, pose }
  id = linked else return @add_link(frame, parent, :moving(History.new(sample)))
  some(:moving(samples)) = edit @frames[id].motion else fail refusal(frame, parent, :already_fixed)
  if samples.last_forgotten is some(last) and time <= last {
    fail refusal(frame, parent, :forgotten(last))
  }

  if not samples.add(sample) { fail refusal(frame, parent, :other_pose(time)) }
}

// Says where `frame` is within `parent` at all times. Fixing it again replaces the pose, for the
// past too, as a better calibration should.
pub fn Tree.fix(edit self, frame: Str, parent: Str, pose: Pose) fails RecordError {
  claim succeeds
    == ((old self).can_link(frame, parent, pose)
      and (old self).motion(frame) is not some(:moving(_)))
  claim if succeeds { @has_fixed(frame, parent, pose) } else { identical(self, old self) }
  claim if fails error { @says_why_refused(error, frame, parent, none, pose) }

  claim @has_same_links(old self, except: frame)
  claim if succeeds { @has_gained_frames(old self, frame, parent) }

  id = @checked_link(frame, parent, pose) else return @add_link(frame, parent, :fixed(pose))
  if @frames[id].motion is some(:moving(_)) { fail refusal(frame, parent, :already_moving) }
  @frames[id].motion = :fixed(pose)
}

// Removes the link from `frame` to its parent, and that link's history, so that the frame can be
// given another. Its children stay with it. Returns false if there was no such link.
pub fn Tree.detach(edit self, frame: Str) -> Bool {
  claim result == ((old self).parent(frame) is not none)
  claim @parent(frame) is none and @has_same_links(old self, except: frame)
  claim identical(@ids, old @ids)
  claim result or identical(self, old self)

  id = @ids.get(frame) else return false
  @forest.detach(id)
  @frames[id].motion.take() is not none
}

// Drops the poses that no lookup at `time` or later needs. Nothing else ever drops one for its age,
// so a program that keeps recording should call this now and then.
pub fn Tree.forget_before(edit self, time: Moment) {
  claim @is_trimmed_from(old self, time)
  claim every frame in @frames {
    if frame.motion is some(:moving(known)) { known.has_nothing_stale(time) }
  }

  claim every frame: Text, parent: Text, sample: Sample {
    if sample.time >= time and (old self).has_recorded(frame, parent, sample.time, sample.pose) {
      @has_recorded(frame, parent, sample.time, sample.pose)
    }
  }

  // A pose that's dropped closes its moment for good, and the moments from `time` on stay open.
  claim every frame: Text, parent: Text, sample: Sample {
    if (old self).has_recorded(frame, parent, sample.time, sample.pose) {
      @has_recorded(frame, parent, sample.time, sample.pose) or @has_forgotten(frame, sample.time)
    }
  }

  claim every frame: Text, moment: Moment {
    if moment >= time or (old self).has_forgotten(frame, moment) {
      @has_forgotten(frame, moment) == (old self).has_forgotten(frame, moment)
    }
  }

  for edit frame in @frames {
    if edit frame.motion is some(:moving(known)) { known.forget_before(time) }
  }
}

// Checks a pose that has come in. Returns the frame's id if it's already linked to that parent, and
// none if it has no link yet.
fn Tree.checked_link(self, frame: Str, parent: Str, pose: Pose) -> Size? {
  if not pose.at.is_finite() { fail refusal(frame, parent, :bad_position) }
  if not poses.is_rotation(pose.turn) { fail refusal(frame, parent, :bad_rotation) }

  id = try @ids.get(frame)
  known = @frames[try @forest.parent_at(id, latest)].name
  if known != parent { fail refusal(frame, parent, :other_parent(known)) }
  id
}

fn Tree.add_link(edit self, frame: Str, parent: Str, take motion: Motion) {
  proved require @parent(frame) is none
  claim fails == (old self).contains(frame, parent)
  claim if fails error { error == refusal(frame, parent, :cycle) }
  claim if succeeds {
    @parent(frame) == parent and identical(@motion(frame), some(old motion))
  } else {
    identical(self, old self)
  }

  claim @has_same_links(old self, except: frame)
  claim if succeeds { @has_gained_frames(old self, frame, parent) }

  if frame == parent { fail refusal(frame, parent, :cycle) }

  // A new frame can't be part of a cycle, so a refusal never leaves one behind.
  if @ids.get(frame) is some(id)
      and @ids.get(parent) is some(above)
      and @forest.is_ever_above(id, above, earliest, latest) {
    fail refusal(frame, parent, :cycle)
  }

  parent_id = @ids.get(parent) else { @add_frame(parent) }
  id = @ids.get(frame) else { @add_frame(frame) }
  @forest.attach(id, Term { start: earliest, parent: parent_id })
  @frames[id].motion = motion
}

fn Tree.add_frame(edit self, name: Str) -> Size {
  proved require not @ids.has(name)

  id = @frames.size
  @ids[name] = id
  @frames.push(Frame { name, motion: none })
  @forest.add()
  id
}

fn refusal(frame: Str, parent: Str, take reason: Reason) -> RecordError {
  RecordError { link: Link { frame, parent }, reason }
}

// The claims above are written in terms of these definitions, which are never compiled.

pub spec fn Tree.knows(self, frame: Str) -> Bool { @ids.has(frame) }

spec fn Tree.motion(self, frame: Str) -> Motion? { @frames[try @ids.get(frame)].motion }

// Whether `upper` is `frame` or one of its ancestors.
pub spec fn Tree.contains(self, upper: Str, frame: Str) -> Bool {
  upper == frame
    or (@ids.get(upper) is some(above)
      and @ids.get(frame) is some(id)
      and @forest.contains(above, id, latest))
}

pub spec fn Tree.has_recorded(self, frame: Str, parent: Str, time: Moment, pose: Pose) -> Bool {
  @parent(frame) == parent
    and @motion(frame) is some(:moving(samples))
    and pose.at.is_finite()
    and samples.has(Sample { time, pose })
}

// Whether the frame's link has dropped a pose from that moment, or from a later one.
pub spec fn Tree.has_forgotten(self, frame: Str, time: Moment) -> Bool {
  @motion(frame) is some(:moving(known)) and known.has_forgotten(time)
}

pub spec fn Tree.has_fixed(self, frame: Str, parent: Str, pose: Pose) -> Bool {
  @parent(frame) == parent and pose.at.is_finite() and identical(@motion(frame), some(:fixed(pose)))
}

spec fn Tree.can_link(self, frame: Str, parent: Str, pose: Pose) -> Bool {
  pose.at.is_finite()
    and poses.is_rotation(pose.turn)
    and if @parent(frame) is some(known) { known == parent } else { not @contains(frame, parent) }
}

spec fn Tree.can_move(self, frame: Str, time: Moment, pose: Pose) -> Bool {
  match @motion(frame) {
    none => true
    some(:fixed(_)) => false
    some(:moving(known)) => not known.has_forgotten(time) and every sample in known.samples {
      if sample.time == time { identical(sample.pose, pose) }
    }
  }
}

// Whether a refusal names that link, and its reason is true. A pose that's to be fixed has no time.
pub spec fn Tree.says_why_refused(
  self,
  error: RecordError,
  frame: Str,
  parent: Str,
  time: Moment?,
  pose: Pose,
) -> Bool {
  error.link.frame == frame and error.link.parent == parent and match error.reason {
    :bad_position => not pose.at.is_finite()
    :bad_rotation => not poses.is_rotation(pose.turn)
    :cycle => @contains(frame, parent)
    :other_parent(known) => @parent(frame) == known and known != parent
    :already_fixed => time is not none and @motion(frame) is some(:fixed(_))
    :already_moving => time is none and @motion(frame) is some(:moving(_))
    :other_pose(moment) => time == moment
      and @motion(frame) is some(:moving(known))
      and any sample in known.samples { sample.time == moment and not identical(sample.pose, pose) }
    :forgotten(last) => time is some(moment)
      and moment <= last
      and @motion(frame) is some(:moving(known))
      and known.last_forgotten == last
  }
}

// Whether this tree knows the frames that `before` did, and those two, and no others.
pub spec fn Tree.has_gained_frames(self, before: Tree, frame: Str, parent: Str) -> Bool {
  every name: Text {
    @knows(name) == (before.knows(name) or name == frame or name == parent)
  }
}

pub spec fn Tree.has_same_links(self, other: Tree, except: Str) -> Bool {
  every frame: Text {
    frame == except
      or (@parent(frame) == other.parent(frame) and identical(@motion(frame), other.motion(frame)))
  }
}

// Whether this tree has the same frames, parents and fixed links as `whole`, and lacks only poses
// that no moment from `time` on needs.
pub spec fn Tree.is_trimmed_from(self, whole: Tree, time: Moment) -> Bool {
  identical(@ids, whole.ids)
    and identical(@forest, whole.forest)
    and every id, frame in @frames { frame.is_trimmed_from(whole.frames[id], time) }
}

spec fn Frame.is_trimmed_from(self, whole: Frame, time: Moment) -> Bool {
  @name == whole.name
    and if @motion is some(:moving(tail)) and whole.motion is some(:moving(known)) {
      tail.is_tail_of(known, time)
    } else {
      identical(@motion, whole.motion)
    }
}
