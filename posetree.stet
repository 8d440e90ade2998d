// A tree of named coordinate frames with timestamped poses.
//
// This file has the Tree itself, and each feature is a part of it. A feature's file has its calls,
// then the definitions that their claims use, and then any laws that compare one lookup with
// another. The steps that prove all that are in proofs/, under the same name.
//
// The modules that it imports know nothing of a Tree. forest and timeline keep its shape, history
// and gaps keep a moving link's poses, and loop_memory and ties serve the check for a loop.

pub module

part recording, routes, lookups, crossings, spans, legs, handovers, loops, limits, forgetting
part off_route
part proofs/routes, proofs/lookups, proofs/spans, proofs/legs, proofs/handovers, proofs/loops
part proofs/limits, proofs/forgetting, proofs/off_route, proofs/comparisons

must only panic explicitly

import ./forest { Forest, Route }
import ./gaps { Gap, GapLimit }
import ./history { History, Sample, dropouts_are_apart, neighbors_make_gaps, tail_has_same_dropout }
import ./loop_memory { LoopMemory }
import ./moments { earliest, latest, moment, tick }
import ./poses
import ./problems
import ./queues { Queue }
import ./ties { Search }
import ./timeline { Term, Timeline }

pub type Point = poses.Point
pub type Rotation = poses.Rotation
pub type Pose = poses.Pose
pub type Span = moments.Span
pub type Link = problems.Link
pub type RecordError = problems.RecordError
pub type Reason = problems.Reason
pub type HandoverError = problems.HandoverError
pub type HandoverReason = problems.HandoverReason
pub type LimitError = problems.LimitError
pub type LookupError = problems.LookupError
pub type Disconnection = problems.Disconnection
pub type Miss = problems.Miss
pub type Dropout = problems.Dropout
pub type Tick = moments.Tick  // Only claims use this. It's a Moment's `micros()`.

type Motion = fixed(Pose) | moving(History)

// A frame has a link for each term in its timeline, and these are their motions. A root has none.
type Frame {
  name: Text,
  motions: Queue<Motion>,
  gap_limit: GapLimit? = none,  // Each moving link's history has this limit too.
}

// A frame's id is its place in `frames`, and also its node in the forest.
pub type Tree { ids: Map<Text, Size>, frames: List<Frame>, forest: Forest, loop_memory: LoopMemory }
  claim @frames.size == @forest.timelines.size
  claim every name, id in @ids { id < @frames.size and @frames[id].name == name }
  claim every id, frame in @frames { @ids.get(frame.name) == id }
  claim every id, frame in @frames { frame.fits(@forest.timelines[id]) }
  claim every frame in @frames { frame.obeys_limit() }
  claim @loop_memory.has_true_former_parents(@forest)
  claim @loop_memory.has_ties_of(@forest)
  claim @loop_memory.has_true_run(@forest)

pub fn Tree.new() -> Tree {
  claim every name: Text { not result.knows(name) }
  claim result.has_no_limits()

  Tree { ids: Map(), frames: [], forest: Forest.new(), loop_memory: LoopMemory.new() }
}

// Returns every frame's name, in the order that they were first mentioned.
pub fn Tree.names(self) -> List<Text> {
  claim every name: Text { result.has(name) == @knows(name) }

  @ids.keys()
}

// Returns the latest parent, or none for a root and for a name that has never been mentioned.
pub fn Tree.parent(self, frame: Str) -> Str? {
  from self
  claim result == @parent_when(frame, latest)

  @frames[try @forest.parent_at(try @ids.get(frame), latest)].name
}

// Returns the parent at one moment. It fails if that moment's link has been forgotten.
pub fn Tree.parent_at(self, frame: Str, time: Moment) -> Str? fails LookupError {
  from self
  claim fails == @has_forgotten_link(frame, tick(time))
  claim if succeeds { result == @parent_when(frame, tick(time)) }
  claim if fails error {
    error is :outside_history(miss)
      and miss.link.frame == frame
      and @explains_forgotten_link(miss, tick(time))
  }

  id = try @ids.get(frame)
  if @forgotten_link_miss(id, tick(time)) is some(miss) { fail :outside_history(miss) }
  @frames[try @forest.parent_at(id, tick(time))].name
}

fn Tree.id(self, frame: Str) -> Size { @ids.get(frame) else fail LookupError.unknown_frame(frame) }

// Definitions that the claims of every feature use. Like all spec functions, they never run.

pub spec fn Tree.knows(self, frame: Str) -> Bool { @ids.has(frame) }

// Whether the frame has a motion for each term.
spec fn Frame.fits(self, line: Timeline) -> Bool { @motions.items.size == line.terms.items.size }

// This is none for a root and for an unknown frame.
pub spec fn Tree.parent_when(self, frame: Str, time: Tick) -> Str? {
  @frames[try @forest.parent(try @ids.get(frame), time)].name
}

// The motion of the link that's in force at that time.
spec fn Tree.motion(self, frame: Str, time: Tick) -> Motion? {
  @motion_of(try @ids.get(frame), time)
}

spec fn Tree.motion_of(self, id: Size, time: Tick) -> Motion? {
  if id < @frames.size {
    @frames[id].motions.items.get(@forest.timelines[id].place(time))
  } else {
    none
  }
}

// All of the moments at which the frame has the link that it has at that time.
pub spec fn Tree.in_force(self, frame: Str, time: Tick) -> Span {
  id = @ids.get(frame) else return :empty
  place = Size.of(@forest.timelines[id].place(time)) else return :empty
  @forest.timelines[id].span(place)
}

// Whether `upper` is `frame` or one of its ancestors at that time.
pub spec fn Tree.contains(self, upper: Str, frame: Str, time: Tick) -> Bool {
  upper == frame
    or (@ids.get(upper) is some(above)
      and @ids.get(frame) is some(id)
      and @forest.contains(above, id, time))
}

// Whether the frame has the same link at that time in both trees, or has none in either.
pub spec fn Tree.has_same_link(self, other: Tree, frame: Str, time: Tick) -> Bool {
  @parent_when(frame, time) == other.parent_when(frame, time)
    and identical(@motion(frame, time), other.motion(frame, time))
    and @in_force(frame, time) == other.in_force(frame, time)
}

pub spec fn Tree.has_same_links(self, other: Tree, except: Str) -> Bool {
  every frame: Text, time: Tick { frame == except or @has_same_link(other, frame, time) }
}
