// The questions that a tree answers.

part of posetree

// Only a lookup can set a `transform`, here or in a Crossing, so `convert` can rely on its
// rotation.
pub type Answer {
  pub readonly transform: Pose,  // This takes a point from the source frame to the target frame.
  pub ancestor: Text,
  pub links: List<Link>,  // These go from the source up to the ancestor, and down to the target.
  pub span: Span,         // The unbroken stretch, around its moment, in which these links answer.
}

// Returns where a point that's given in the source frame lies in the target frame.
pub fn Answer.convert(self, point: Point) -> Point { poses.apply(@transform, point) }

// Works out how to convert points from `source` to `target` at one moment, by the links that are in
// force then. If several of them have no history then, or are in a dropout, the failure names the
// first going up from the source, or else from the target.
pub fn Tree.lookup(self, source: Str, target: Str, time: Moment) -> Answer fails LookupError {
  spec now = tick(time)
  claim terminates
  claim (succeeds or fails :overflow)
    == (@are_connected(source, target, now) and @is_covered(source, target, time))

  claim (fails :outside_history(_) or fails :dropout(_))
    == if @are_connected(source, target, now) {
      not @is_covered(source, target, time)
    } else {
      @knows(source) and @knows(target) and (@is_cut_off(source, now) or @is_cut_off(target, now))
    }

  claim if not @are_connected(source, target, now) {
    fails error and @says_why_apart(error, source, target, now)
  }

  claim if @are_connected(source, target, now) and fails error and blamed(error) is some(named) {
    @is_on_route(named.frame, source, target, now) and @says_why_no_pose(error, time)
  }

  claim if @are_connected(source, target, now) and fails error and blamed(error) is some(named) {
    every link: Link {
      if @is_on_route(link.frame, source, target, now) and @misses(link, time) {
        @is_named_first(named.frame, link.frame, source, now)
      }
    }
  }

  claim if succeeds {
    every frame: Text {
      if @is_on_route(frame, source, target, now) { @is_within_limit(frame, time) }
    }
  }

  claim if @has_no_limits() { never fails :dropout(_) }

  claim if succeeds { @is_span(result.span, source, target, now) }

  // A caller who trusts the span isn't refused.
  claim if succeeds {
    result.span.has(time) and every other: Moment {
      if result.span.has(other) { @can_look_up(source, target, other) }
    }
  }

  claim if succeeds {
    every link: Link {
      result.links.has(link)
        == (@is_on_route(link.frame, source, target, now)
          and @parent_when(link.frame, now) == link.parent)
    }
  }

  claim if succeeds { @is_walk(result.links, source, target, now) }
  claim if succeeds { @is_nearest_ancestor(result.ancestor, source, target, now) }

  claim if succeeds { result.transform.at.is_finite() }
  claim if source == target and @knows(source) {
    succeeds and identical(result.transform, Pose.identity())
  }

  claim every pose: Pose {
    if @has_recorded(source, target, time, pose) or @has_fixed(source, target, now, pose) {
      succeeds and identical(result.transform, pose)
    }
  }

  route = @route(source, target, tick(time))
  proof route_is_walk(self, route, source, target, now)
  proof route_has_span(self, route, source, target, now)
  proof span_is_answered(self, route, source, target, now)
  proof covered_links_are_within_limits(self, time)
  proof route_has_nearest_ancestor(self, route, source, target, now)
  proof first_gap_is_named_first(self, route, source, target, time)
  Answer {
    transform: @route_transform(route, time),
    ancestor: @frames[route.ancestor].name,
    links: @route_links(route, tick(time)),
    span: @route_span(route, tick(time)),
  }
}

// The answer to a question about two moments. Each half has its own links and span.
pub type Crossing {
  pub readonly transform: Pose,  // This takes a point from source to target, each at its moment.
  pub source_to_anchor: Answer,
  pub anchor_to_target: Answer,
}

pub fn Crossing.convert(self, point: Point) -> Point { poses.apply(@transform, point) }

// Works out where a point that `source` saw at one moment lies for `target` at another, given that
// it stayed still within `anchor`. For a landmark that's the world, and for cargo it's the cart.
pub fn Tree.lookup_across(
  self,
  source: Str,
  source_time: Moment,
  target: Str,
  target_time: Moment,
  anchor: Str,
) -> Crossing fails LookupError {
  spec is_answerable = @are_connected(source, anchor, tick(source_time))
    and @is_covered(source, anchor, source_time)
    and @are_connected(anchor, target, tick(target_time))
    and @is_covered(anchor, target, target_time)

  claim if is_answerable { succeeds or fails :overflow } else { fails }
  claim if fails :outside_history(miss) {
    (@is_on_route(miss.link.frame, source, anchor, tick(source_time))
        and @explains(miss, source_time))
      or @says_why_apart(:outside_history(miss), source, anchor, tick(source_time))
      or @says_why_apart(:outside_history(miss), anchor, target, tick(target_time))
      or (@is_on_route(miss.link.frame, anchor, target, tick(target_time))
        and @explains(miss, target_time))
  }

  // The halves are the two lookups, and the first of them to be refused gives the failure.
  spec there = @lookup(source, anchor, source_time)
  spec back = @lookup(anchor, target, target_time)
  claim if succeeds {
    identical(result.source_to_anchor, there) and identical(result.anchor_to_target, back)
  }

  claim if there fails error { fails error }
  claim if there succeeds and back fails error { fails error }
  claim if there succeeds and back succeeds {
    succeeds
      or (fails :overflow and not poses.compose(back.transform, there.transform).at.is_finite())
  }

  // The anchor's own end has no links, so that end's moment doesn't matter.
  claim every pose: Pose {
    if (anchor == target and @has_recorded(source, target, source_time, pose))
        or (anchor == source and @has_recorded(source, target, target_time, pose)) {
      succeeds and identical(result.transform, pose)
    }
  }

  source_to_anchor = @lookup(source, anchor, source_time)
  anchor_to_target = @lookup(anchor, target, target_time)

  // A half with no links is left out, so that a recorded pose keeps its bits here too.
  transform = if source == anchor {
    anchor_to_target.transform
  } else if anchor == target {
    source_to_anchor.transform
  } else {
    poses.compose(anchor_to_target.transform, source_to_anchor.transform)
  }

  if not transform.at.is_finite() { fail :overflow }

  Crossing { transform, source_to_anchor, anchor_to_target }
}

fn Tree.id(self, frame: Str) -> Size { @ids.get(frame) else fail LookupError.unknown_frame(frame) }

fn Tree.route(self, source: Str, target: Str, now: Tick) -> Route {
  claim succeeds == @are_connected(source, target, now)
  claim if fails error { @says_why_apart(error, source, target, now) }
  claim if succeeds { @is_route(result, source, target, now) }
  claim if succeeds and source == target {
    result.from_source.is_empty() and result.from_target.is_empty()
  }

  claim if @parent_when(source, now) == target {
    succeeds
      and result.from_source.size == 1
      and result.from_source[0] == @ids.get(source)
      and result.from_target.is_empty()
  }

  claim if succeeds {
    every id: Size {
      (result.from_source.has(id) or result.from_target.has(id))
        == (@forest.parent(id, now) is not none
          and @is_on_route(@frames[id].name, source, target, now))
    }
  }

  claim if succeeds {
    every id, frame in @frames {
      if @is_on_route(frame.name, source, target, now) { @forest.parent(id, now) is not none }
    }
  }

  source_id = @id(source)
  target_id = @id(target)
  @forest.route(source_id, target_id, now) else fail @why_apart(source_id, target_id, now)
}

fn Tree.why_apart(self, source: Size, target: Size, now: Tick) -> LookupError {
  proved require source < @frames.size and target < @frames.size
  claim @says_why_apart(result, @frames[source].name, @frames[target].name, now)

  source_root = @forest.root(source, now)
  target_root = @forest.root(target, now)
  if (@dropped_link(source_root, now) else @dropped_link(target_root, now)) is some(miss) {
    return :outside_history(miss)
  }

  :disconnected(Disconnection {
    source: @frames[source].name,
    source_root: @frames[source_root].name,
    target: @frames[target].name,
    target_root: @frames[target_root].name,
  })
}

// If the frame's link for that time has been forgotten, this describes the oldest that it has left.
fn Tree.dropped_link(self, id: Size, now: Tick) -> Miss? {
  proved require id < @frames.size
  claim (result is not none) == @has_dropped(@frames[id].name, now)
  claim if result is some(miss) {
    miss.link.frame == @frames[id].name and @explains_drop(miss, now)
  }

  line = @forest.timelines[id]
  start = (try line.terms.first()).start
  if now >= start { return none }

  (first, last) = match @frames[id].motions[0] {
    :fixed(_) => (moment(start), line.end(0))
    :moving(known) => (known.resume(max(moment(start), known.first())), known.last())
  }

  Miss { link: @link(id, start), time: moment(now), first, last }
}

fn Tree.route_transform(self, route: Route, time: Moment) -> Pose {
  proved require @forest.has_links(route, tick(time))
  claim match @first_gap(route, time) {
    none => succeeds or fails :overflow
    some(id) => fails error and @blames(error, id, time)
  }

  claim if route.from_source.is_empty() and route.from_target.is_empty() {
    succeeds and identical(result, Pose.identity())
  }

  claim every pose: Pose {
    if route.from_source.size == 1
        and route.from_target.is_empty()
        and @holds(route.from_source[0], time, pose) {
      succeeds and identical(result, pose)
    }
  }

  // If the target is the ancestor, the pose is left untouched, so a recorded one keeps its bits.
  var transform = poses.chain(@link_poses(route.from_source, time))
  if not route.from_target.is_empty() {
    transform = poses.relative(transform, poses.chain(@link_poses(route.from_target, time)))
  }

  if not transform.at.is_finite() { fail LookupError.overflow }
  transform
}

fn Tree.route_links(self, route: Route, now: Tick) -> List<Link> {
  proved require @forest.has_links(route, now)
  spec ids = route.from_source + route.from_target.reversed()
  claim result.size == ids.size and every i, id in ids { result[i] == @link(id, now) }
  claim every link: Link {
    result.has(link)
      == (@ids.get(link.frame) is some(id)
        and (route.from_source.has(id) or route.from_target.has(id))
        and @parent_when(link.frame, now) == link.parent)
  }

  (route.from_source + route.from_target.reversed()).map(id => @link(id, now))
}

fn Tree.link(self, id: Size, now: Tick) -> Link {
  proved require @forest.parent(id, now) is not none

  parent = @forest.parent_at(id, now) else never
  Link { frame: @frames[id].name, parent: @frames[parent].name }
}

fn Tree.link_poses(self, ids: [Size], time: Moment) -> List<Pose> {
  proved require every id in ids { @forest.parent(id, tick(time)) is not none }
  claim succeeds == every id in ids { @covers(id, time) }
  claim succeeds
    or (fails error and @first_gap_in(ids, time) is some(first) and @blames(error, first, time))
  claim if succeeds { result.size == ids.size }
  claim if succeeds {
    every i, id in ids { @is_at(id, time, result[i]) }
  }

  var found = List<Pose>()
  for id in ids { found.push(@link_pose(id, time)) }
  found
}

fn Tree.link_pose(self, id: Size, time: Moment) -> Pose {
  proved require @forest.parent(id, tick(time)) is not none
  claim succeeds == @covers(id, time)
  claim succeeds or (fails error and @blames(error, id, time))
  claim if succeeds { @is_at(id, time, result) }

  place = @forest.timelines[id].find(tick(time)) else never
  match @frames[id].motions[place] {
    :fixed(pose) => pose
    :moving(known) => known.pose_at(time) else fail why_no_pose(@link(id, tick(time)), known, time)
  }
}

fn why_no_pose(take link: Link, known: History, time: Moment) -> LookupError {
  if known.gap_limit is some(limit) and known.dropout_at(time) is some(gap) {
    return :dropout(Dropout { link, time, start: gap.start, end: gap.end, limit })
  }

  :outside_history(Miss { link, time, first: known.first(), last: known.last() })
}

// Whether both frames exist, and have an ancestor in common.
pub spec fn Tree.are_connected(self, source: Str, target: Str, now: Tick) -> Bool {
  @ids.get(source) is some(source_id)
    and @ids.get(target) is some(target_id)
    and any id in 0..@frames.size {
      @forest.contains(id, source_id, now) and @forest.contains(id, target_id, now)
    }
}

// Whether `error` names the first of the frames that's unknown, or else the first whose way up ends
// at a forgotten link, or else the root of each.
pub spec fn Tree.says_why_apart(
  self,
  error: LookupError,
  source: Str,
  target: Str,
  now: Tick,
) -> Bool {
  if not @knows(source) { return error is :unknown_frame(name) and name == source }
  if not @knows(target) { return error is :unknown_frame(name) and name == target }

  if @is_cut_off(source, now) or @is_cut_off(target, now) {
    return error is :outside_history(miss)
      and @contains(miss.link.frame, if @is_cut_off(source, now) { source } else { target }, now)
      and @explains_drop(miss, now)
  }

  error is :disconnected(ends)
    and ends.source == source
    and ends.target == target
    and @is_root_of(ends.source_root, source, now)
    and @is_root_of(ends.target_root, target, now)
}

// Whether the way up from the frame ends at a link that's been forgotten.
pub spec fn Tree.is_cut_off(self, frame: Str, now: Tick) -> Bool {
  any upper in @frames {
    @contains(upper.name, frame, now) and @has_dropped(upper.name, now)
  }
}

// Whether a refusal's frame has forgotten its link for that time, and the refusal gives the oldest
// link that it has left, with the moments that this answers for.
pub spec fn Tree.explains_drop(self, miss: Miss, now: Tick) -> Bool {
  id = @ids.get(miss.link.frame) else return false
  oldest = @forest.timelines[id].terms.first() else return false
  tick(miss.time) == now
    and now < oldest.start
    and miss.link.parent == @parent_when(miss.link.frame, oldest.start)
    and if @motion_of(id, oldest.start) is some(:moving(known)) {
      is_first_answer(miss.first, known, oldest.start)
        and miss.last == known.samples[known.samples.size - 1].time
    } else {
      tick(miss.first) == oldest.start
        and tick(miss.last) + 1 == (@forest.timelines[id].terms.get(1)?.start else latest)
    }
}

// Whether that's the first moment from `start` on that the history has a pose for, or else is
// `start` itself because it has none.
spec fn is_first_answer(first: Moment, known: History, start: Tick) -> Bool {
  if tick(known.last()) >= start {
    tick(first) >= start and known.covers(first) and every time: Moment {
      if tick(time) >= start and known.covers(time) { first <= time }
    }
  } else {
    tick(first) == start
  }
}

pub spec fn Tree.is_root_of(self, root: Str, frame: Str, now: Tick) -> Bool {
  @contains(root, frame, now) and @parent_when(root, now) is none
}

// Whether the link from `frame` to its parent is on the way from `source` to `target`. A link above
// their common ancestor contains both of them, and a link on another branch contains neither.
pub spec fn Tree.is_on_route(self, frame: Str, source: Str, target: Str, now: Tick) -> Bool {
  @contains(frame, source, now) != @contains(frame, target, now)
}

// Whether `upper` is the lowest frame that's at or above both of the others.
pub spec fn Tree.is_nearest_ancestor(
  self,
  upper: Str,
  source: Str,
  target: Str,
  now: Tick,
) -> Bool {
  every frame: Text {
    (@contains(frame, source, now) and @contains(frame, target, now))
      == @contains(frame, upper, now)
  }
}

// Whether `links` lead from `source` to `target`, each starting where the last one ended. Those
// that are above the source are followed upward, and the others downward.
pub spec fn Tree.is_walk(self, links: [Link], source: Str, target: Str, now: Tick) -> Bool {
  starts =
    links.map(link => if @contains(link.frame, source, now) { link.frame } else { link.parent })
  ends =
    links.map(link => if @contains(link.frame, source, now) { link.parent } else { link.frame })
  (starts.first() else target) == source
    and every i, end in ends { end == (starts.get(i + 1) else target) }
}

// Whether every moving link on the route has poses at or around that moment, and is in no dropout.
pub spec fn Tree.is_covered(self, source: Str, target: Str, time: Moment) -> Bool {
  every id, frame in @frames {
    if @is_on_route(frame.name, source, target, tick(time)) { @covers(id, time) }
  }
}

// Whether that link exists, and has no history at that moment or is in a dropout.
pub spec fn Tree.misses(self, link: Link, time: Moment) -> Bool {
  @parent_when(link.frame, tick(time)) == link.parent
    and @ids.get(link.frame) is some(id)
    and not @covers(id, time)
}

// The link that a refusal names, if it names one.
pub spec fn blamed(error: LookupError) -> Link? {
  match error {
    :outside_history(miss) => miss.link
    :dropout(dropout) => dropout.link
    else => none
  }
}

// Whether a refusal names that frame's link, and all that it says is true.
spec fn Tree.blames(self, error: LookupError, id: Size, time: Moment) -> Bool {
  blamed(error) is some(link) and @ids.get(link.frame) == id and @says_why_no_pose(error, time)
}

pub spec fn Tree.says_why_no_pose(self, error: LookupError, time: Moment) -> Bool {
  match error {
    :outside_history(miss) => @explains(miss, time)
    :dropout(dropout) => @explains_dropout(dropout, time)
    else => false
  }
}

// Whether the refusal gives its frame's limit, and two neighboring poses of its link that are on
// either side of that moment and further apart than that.
pub spec fn Tree.explains_dropout(self, dropout: Dropout, time: Moment) -> Bool {
  @misses(dropout.link, time)
    and dropout.time == time
    and dropout.start < time < dropout.end
    and @gap_limit(dropout.link.frame) == dropout.limit
    and @motion(dropout.link.frame, tick(time)) is some(:moving(known))
    and known.gap_limit == dropout.limit
    and known.has_dropout(Gap { start: dropout.start, end: dropout.end })
}

// Whether all that a refusal says is true: its link has no history at that moment, and has the
// history that the refusal gives.
pub spec fn Tree.explains(self, miss: Miss, time: Moment) -> Bool {
  @misses(miss.link, time)
    and miss.time == time
    and not (miss.first <= time <= miss.last)
    and @motion(miss.link.frame, tick(time)) is some(:moving(known))
    and miss.first == known.samples[0].time
    and miss.last == known.samples[known.samples.size - 1].time
}

// Whether a refusal would name `frame`'s link and not `other`'s, if both are on the route and miss
// the moment. The source's side comes first, and on one side the lower link does.
pub spec fn Tree.is_named_first(self, frame: Str, other: Str, source: Str, now: Tick) -> Bool {
  if @contains(frame, source, now) == @contains(other, source, now) {
    @contains(other, frame, now)
  } else {
    @contains(frame, source, now)
  }
}

spec fn Tree.covers(self, id: Size, time: Moment) -> Bool {
  if @motion_of(id, tick(time)) is some(:moving(known)) { known.covers(time) }
}

// Whether that very pose was given for that moment.
spec fn Tree.holds(self, id: Size, time: Moment, pose: Pose) -> Bool {
  pose.at.is_finite() and match @motion_of(id, tick(time)) {
    none => false
    some(:fixed(fixed)) => identical(pose, fixed)
    some(:moving(known)) => known.has(Sample { time, pose })
  }
}

spec fn Tree.is_at(self, id: Size, time: Moment, pose: Pose) -> Bool {
  @motion_of(id, tick(time)) is some(motion) and motion.is_at(time, pose)
}

spec fn Motion.is_at(self, time: Moment, pose: Pose) -> Bool {
  match self {
    :fixed(fixed) => identical(pose, fixed)
    :moving(known) => identical(some(pose), known.pose_at(time))
  }
}

spec fn Tree.is_route(self, route: Route, source: Str, target: Str, now: Tick) -> Bool {
  @ids.get(source) is some(source_id)
    and @ids.get(target) is some(target_id)
    and @forest.is_route(route, source_id, target_id, now)
}

// The first link that doesn't cover that moment, in the order that a lookup reads them.
spec fn Tree.first_gap(self, route: Route, time: Moment) -> Size? {
  @first_gap_in(route.from_source, time) else @first_gap_in(route.from_target, time)
}

spec fn Tree.first_gap_in(self, ids: [Size], time: Moment) -> Size? {
  ids.first_where(id => not @covers(id, time))
}
