// Where one frame is in another at one moment, or why that can't be said.

part of posetree

// Only a lookup can set a `transform`, here or in a Crossing, so `convert` can rely on its
// rotation.
pub type Answer {
  pub readonly transform: Pose,  // This takes a point from the source frame to the target frame.
  pub ancestor: Text,
  pub links: List<Link>,  // These go from the source up to the ancestor, and down to the target.
  pub span: Span,         // The unbroken stretch, around its moment, in which these links answer.
}

// Returns where a point that's given in the source frame lies in the target frame.
pub fn Answer.convert(self, point: Point) -> Point { poses.apply(@transform, point) }

// Works out how to convert points from `source` to `target` at one moment, by the links that are in
// force then. If several of them have no history then, or are in a dropout, the failure names the
// first going up from the source, or else from the target.
pub fn Tree.lookup(self, source: Str, target: Str, time: Moment) -> Answer fails LookupError {
  spec now = tick(time)
  claim terminates
  claim (succeeds or fails :overflow)
    == (@are_connected(source, target, now) and @is_covered(source, target, time))

  claim (fails :outside_history(_) or fails :dropout(_))
    == if @are_connected(source, target, now) {
      not @is_covered(source, target, time)
    } else {
      @knows(source) and @knows(target) and (@is_cut_off(source, now) or @is_cut_off(target, now))
    }

  claim if not @are_connected(source, target, now) {
    fails error and @says_why_apart(error, source, target, now)
  }

  claim if @are_connected(source, target, now) and fails error and blamed(error) is some(named) {
    @is_on_route(named.frame, source, target, now) and @says_why_no_pose(error, time)
  }

  claim if @are_connected(source, target, now) and fails error and blamed(error) is some(named) {
    every link: Link {
      if @is_on_route(link.frame, source, target, now) and @misses(link, time) {
        @is_named_first(named.frame, link.frame, source, now)
      }
    }
  }

  claim if succeeds {
    every frame: Text {
      if @is_on_route(frame, source, target, now) { @is_within_limit(frame, time) }
    }
  }

  claim if @has_no_limits() { never fails :dropout(_) }

  claim if succeeds { @is_span(result.span, source, target, now) }

  // A caller who trusts the span isn't refused.
  claim if succeeds {
    result.span.has(time) and every other: Moment {
      if result.span.has(other) { @can_look_up(source, target, other) }
    }
  }

  claim if succeeds {
    every link: Link {
      result.links.has(link)
        == (@is_on_route(link.frame, source, target, now)
          and @parent_when(link.frame, now) == link.parent)
    }
  }

  claim if succeeds { @is_walk(result.links, source, target, now) }
  claim if succeeds { @is_nearest_ancestor(result.ancestor, source, target, now) }

  claim if succeeds { result.transform.at.is_finite() }
  claim if source == target and @knows(source) {
    succeeds and identical(result.transform, Pose.identity())
  }

  claim every pose: Pose {
    if @has_recorded(source, target, time, pose) or @has_fixed(source, target, now, pose) {
      succeeds and identical(result.transform, pose)
    }
  }

  route = @route(source, target, tick(time))
  proof route_is_walk(self, route, source, target, now)
  proof route_has_span(self, route, source, target, now)
  proof span_has_its_moment(self, route, time)
  proof span_is_answered(self, route, source, target, now)
  proof covered_links_are_within_limits(self, time)
  proof route_has_nearest_ancestor(self, route, source, target, now)
  proof first_uncovered_is_named_first(self, route, source, target, time)
  Answer {
    transform: @route_transform(route, time),
    ancestor: @frames[route.ancestor].name,
    links: @route_links(route, tick(time)),
    span: @route_span(route, tick(time)),
  }
}

fn Tree.route_transform(self, route: Route, time: Moment) -> Pose {
  proved require @forest.has_links(route, tick(time))
  claim match @first_uncovered(route, time) {
    none => succeeds or fails :overflow
    some(id) => fails error and @blames(error, id, time)
  }

  claim if route.from_source.is_empty() and route.from_target.is_empty() {
    succeeds and identical(result, Pose.identity())
  }

  claim every pose: Pose {
    if route.from_source.size == 1
        and route.from_target.is_empty()
        and @holds(route.from_source[0], time, pose) {
      succeeds and identical(result, pose)
    }
  }

  // If the target is the ancestor, the pose is left untouched, so a recorded one keeps its bits.
  var transform = poses.chain(@link_poses(route.from_source, time))
  if not route.from_target.is_empty() {
    transform = poses.relative(transform, poses.chain(@link_poses(route.from_target, time)))
  }

  if not transform.at.is_finite() { fail LookupError.overflow }
  transform
}

fn Tree.link_poses(self, ids: [Size], time: Moment) -> List<Pose> {
  proved require every id in ids { @forest.parent(id, tick(time)) is not none }
  claim succeeds == every id in ids { @covers(id, time) }
  claim succeeds
    or (fails error
      and @first_uncovered_in(ids, time) is some(first)
      and @blames(error, first, time))
  claim if succeeds { result.size == ids.size }
  claim if succeeds {
    every i, id in ids { @is_at(id, time, result[i]) }
  }

  var found = List<Pose>()
  for id in ids { found.push(@link_pose(id, time)) }
  found
}

fn Tree.link_pose(self, id: Size, time: Moment) -> Pose {
  proved require @forest.parent(id, tick(time)) is not none
  claim succeeds == @covers(id, time)
  claim succeeds or (fails error and @blames(error, id, time))
  claim if succeeds { @is_at(id, time, result) }

  place = @forest.timelines[id].find(tick(time)) else never
  match @frames[id].motions.items[place] {
    :fixed(pose) => pose
    :moving(history) =>
      history.pose_at(time) else fail why_no_pose(@link(id, tick(time)), history, time)
  }
}

fn why_no_pose(take link: Link, history: History, time: Moment) -> LookupError {
  if history.gap_limit is some(limit) and history.dropout_at(time) is some(gap) {
    return :dropout(Dropout { link, time, start: gap.start, end: gap.end, limit })
  }

  :outside_history(Miss { link, time, first: history.first(), last: history.last() })
}

// Definitions for the claims.

// Whether a lookup at that moment is answered, unless it overflows.
pub spec fn Tree.can_look_up(self, source: Str, target: Str, time: Moment) -> Bool {
  @are_connected(source, target, tick(time)) and @is_covered(source, target, time)
}

// Whether every moving link on the route has poses at or around that moment, and is in no dropout.
pub spec fn Tree.is_covered(self, source: Str, target: Str, time: Moment) -> Bool {
  every id, frame in @frames {
    if @is_on_route(frame.name, source, target, tick(time)) { @covers(id, time) }
  }
}

// Whether that link exists, and has no history at that moment or is in a dropout.
pub spec fn Tree.misses(self, link: Link, time: Moment) -> Bool {
  @parent_when(link.frame, tick(time)) == link.parent
    and @ids.get(link.frame) is some(id)
    and not @covers(id, time)
}

// The link that a refusal names, if it names one.
pub spec fn blamed(error: LookupError) -> Link? {
  match error {
    :outside_history(miss) => miss.link
    :dropout(dropout) => dropout.link
    else => none
  }
}

// Whether a refusal names that frame's link, and all that it says is true.
spec fn Tree.blames(self, error: LookupError, id: Size, time: Moment) -> Bool {
  blamed(error) is some(link) and @ids.get(link.frame) == id and @says_why_no_pose(error, time)
}

pub spec fn Tree.says_why_no_pose(self, error: LookupError, time: Moment) -> Bool {
  match error {
    :outside_history(miss) => @explains(miss, time)
    :dropout(dropout) => @explains_dropout(dropout, time)
    else => false
  }
}

// Whether all that a refusal says is true: its link has no history at that moment, and has the
// history that the refusal gives.
pub spec fn Tree.explains(self, miss: Miss, time: Moment) -> Bool {
  @misses(miss.link, time)
    and miss.time == time
    and not (miss.first <= time <= miss.last)
    and @motion(miss.link.frame, tick(time)) is some(:moving(history))
    and miss.first == history.samples.items[0].time
    and miss.last == history.samples.items[history.samples.items.size - 1].time
}

// Whether a refusal would name `frame`'s link and not `other`'s, if both are on the route and miss
// the moment. The source's side comes first, and on one side the lower link does.
pub spec fn Tree.is_named_first(self, frame: Str, other: Str, source: Str, now: Tick) -> Bool {
  if @contains(frame, source, now) == @contains(other, source, now) {
    @contains(other, frame, now)
  } else {
    @contains(frame, source, now)
  }
}

spec fn Tree.covers(self, id: Size, time: Moment) -> Bool {
  if @motion_of(id, tick(time)) is some(:moving(history)) { history.covers(time) }
}

// Whether that very pose was given for that moment.
spec fn Tree.holds(self, id: Size, time: Moment, pose: Pose) -> Bool {
  pose.at.is_finite() and match @motion_of(id, tick(time)) {
    none => false
    some(:fixed(fixed)) => identical(pose, fixed)
    some(:moving(history)) => history.has(Sample { time, pose })
  }
}

spec fn Tree.is_at(self, id: Size, time: Moment, pose: Pose) -> Bool {
  @motion_of(id, tick(time)) is some(motion) and motion.is_at(time, pose)
}

spec fn Motion.is_at(self, time: Moment, pose: Pose) -> Bool {
  match self {
    :fixed(fixed) => identical(pose, fixed)
    :moving(history) => identical(some(pose), history.pose_at(time))
  }
}

// The first link that doesn't cover that moment, in the order that a lookup reads them.
spec fn Tree.first_uncovered(self, route: Route, time: Moment) -> Size? {
  @first_uncovered_in(route.from_source, time) else @first_uncovered_in(route.from_target, time)
}

spec fn Tree.first_uncovered_in(self, ids: [Size], time: Moment) -> Size? {
  ids.first_where(id => not @covers(id, time))
}
