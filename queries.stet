// The questions that a tree answers.

part of posetree

// Only a lookup can set a `transform`, here or in a Crossing, so `convert` can rely on its
// rotation.
pub type Answer {
  pub readonly transform: Pose,  // This takes a point from the source frame to the target frame.
  pub ancestor: Text,
  pub links: List<Link>,  // These go from the source up to the ancestor, and down to the target.
  pub span: Span,         // The same question can be answered at any of these moments.
}

// Returns where a point that's given in the source frame lies in the target frame.
pub fn Answer.convert(self, point: Point) -> Point { poses.apply(@transform, point) }

// Works out how to convert points from `source` to `target` at one moment. If several links have no
// history then, the failure names the first going up from the source, or else from the target.
pub fn Tree.lookup(self, source: Str, target: Str, time: Moment) -> Answer fails LookupError {
  claim terminates
  claim (succeeds or fails :overflow)
    == (@are_connected(source, target) and @is_covered(source, target, time))

  claim (fails :outside_history(_))
    == (@are_connected(source, target) and not @is_covered(source, target, time))

  claim if not @are_connected(source, target) {
    fails error and @says_why_apart(error, source, target)
  }

  claim if fails :outside_history(miss) {
    @is_on_route(miss.link.frame, source, target) and @explains(miss, time)
  }

  claim if fails :outside_history(miss) {
    every link: Link {
      if @is_on_route(link.frame, source, target) and @misses(link, time) {
        @is_named_first(miss.link.frame, link.frame, source)
      }
    }
  }

  claim if succeeds { @is_span(result.span, source, target) }

  claim if succeeds {
    every link: Link {
      result.links.has(link)
        == (@is_on_route(link.frame, source, target) and @parent(link.frame) == link.parent)
    }
  }

  claim if succeeds { @is_walk(result.links, source, target) }
  claim if succeeds { @is_nearest_ancestor(result.ancestor, source, target) }

  claim if succeeds { result.transform.at.is_finite() }
  claim if source == target and @knows(source) {
    succeeds and identical(result.transform, Pose.identity())
  }

  claim every pose: Pose {
    if @has_recorded(source, target, time, pose) or @has_fixed(source, target, pose) {
      succeeds and identical(result.transform, pose)
    }
  }

  route = @route(source, target)
  proof route_is_walk(self, route, source, target)
  proof first_gap_is_named_first(self, route, source, target, time)
  Answer {
    transform: @route_transform(route, time),
    ancestor: @frames[route.ancestor].name,
    links: @route_links(route),
    span: @route_span(route),
  }
}

// The answer to a question about two moments. Each half has its own links and span.
pub type Crossing {
  pub readonly transform: Pose,  // This takes a point from source to target, each at its moment.
  pub source_to_anchor: Answer,
  pub anchor_to_target: Answer,
}

pub fn Crossing.convert(self, point: Point) -> Point { poses.apply(@transform, point) }

// Works out where a point that `source` saw at one moment lies for `target` at another, given that
// it stayed still within `anchor`. For a landmark that's the world, and for cargo it's the cart.
pub fn Tree.lookup_across(
  self,
  source: Str,
  source_time: Moment,
  target: Str,
  target_time: Moment,
  anchor: Str,
) -> Crossing fails LookupError {
  spec is_answerable = @are_connected(source, anchor)
    and @is_covered(source, anchor, source_time)
    and @are_connected(anchor, target)
    and @is_covered(anchor, target, target_time)

  claim if is_answerable { succeeds or fails :overflow } else { fails }
  claim if fails :outside_history(miss) {
    (@is_on_route(miss.link.frame, source, anchor) and @explains(miss, source_time))
      or (@is_on_route(miss.link.frame, anchor, target) and @explains(miss, target_time))
  }

  // The halves are the two lookups, and the first of them to be refused gives the failure.
  spec there = @lookup(source, anchor, source_time)
  spec back = @lookup(anchor, target, target_time)
  claim if succeeds {
    identical(result.source_to_anchor, there) and identical(result.anchor_to_target, back)
  }

  claim if there fails error { fails error }
  claim if there succeeds and back fails error { fails error }
  claim if there succeeds and back succeeds {
    succeeds
      or (fails :overflow and not poses.compose(back.transform, there.transform).at.is_finite())
  }

  // The anchor's own end has no links, so that end's moment doesn't matter.
  claim every pose: Pose {
    if (anchor == target and @has_recorded(source, target, source_time, pose))
        or (anchor == source and @has_recorded(source, target, target_time, pose)) {
      succeeds and identical(result.transform, pose)
    }
  }

  source_to_anchor = @lookup(source, anchor, source_time)
  anchor_to_target = @lookup(anchor, target, target_time)

  // A half with no links is left out, so that a recorded pose keeps its bits here too.
  transform = if source == anchor {
    anchor_to_target.transform
  } else if anchor == target {
    source_to_anchor.transform
  } else {
    poses.compose(anchor_to_target.transform, source_to_anchor.transform)
  }

  if not transform.at.is_finite() { fail :overflow }

  Crossing { transform, source_to_anchor, anchor_to_target }
}

// Returns the moments at which a lookup from `source` to `target` has all the history that it
// needs.
pub fn Tree.span(self, source: Str, target: Str) -> Span fails LookupError {
  claim succeeds == @are_connected(source, target)
  claim if fails error { @says_why_apart(error, source, target) }
  claim if succeeds { @is_span(result, source, target) }

  @route_span(@route(source, target))
}

fn Tree.id(self, frame: Str) -> Size { @ids.get(frame) else fail LookupError.unknown_frame(frame) }

fn Tree.route(self, source: Str, target: Str) -> Route {
  claim succeeds == @are_connected(source, target)
  claim if fails error { @says_why_apart(error, source, target) }
  claim if succeeds { @is_route(result, source, target) }
  claim if succeeds and source == target {
    result.from_source.is_empty() and result.from_target.is_empty()
  }

  claim if @parent(source) == target {
    succeeds
      and result.from_source.size == 1
      and result.from_source[0] == @ids.get(source)
      and result.from_target.is_empty()
  }

  claim if succeeds {
    every id: Size {
      (result.from_source.has(id) or result.from_target.has(id))
        == (@forest.parent(id, latest) is not none
          and @is_on_route(@frames[id].name, source, target))
    }
  }

  claim if succeeds {
    every frame in @frames {
      if @is_on_route(frame.name, source, target) { frame.motion is not none }
    }
  }

  source_id = @id(source)
  target_id = @id(target)
  @forest.route(source_id, target_id, latest) else fail LookupError.disconnected(Disconnection {
    source,
    source_root: @frames[@forest.root(source_id, latest).0].name,
    target,
    target_root: @frames[@forest.root(target_id, latest).0].name,
  })
}

fn Tree.route_transform(self, route: Route, time: Moment) -> Pose {
  proved require @has_links(route)
  claim match @first_gap(route, time) {
    none => succeeds or fails :overflow
    some(id) =>
      fails :outside_history(miss) and @explains(miss, time) and miss.link.frame == @frames[id].name
  }

  claim if route.from_source.is_empty() and route.from_target.is_empty() {
    succeeds and identical(result, Pose.identity())
  }

  claim every pose: Pose {
    if route.from_source.size == 1
        and route.from_target.is_empty()
        and @frames[route.from_source[0]].holds(time, pose) {
      succeeds and identical(result, pose)
    }
  }

  // If the target is the ancestor, the pose is left untouched, so a recorded one keeps its bits.
  var transform = poses.chain(@link_poses(route.from_source, time))
  if not route.from_target.is_empty() {
    transform = poses.relative(transform, poses.chain(@link_poses(route.from_target, time)))
  }

  if not transform.at.is_finite() { fail LookupError.overflow }
  transform
}

fn Tree.route_links(self, route: Route) -> List<Link> {
  proved require @has_links(route)
  spec ids = route.from_source + route.from_target.reversed()
  claim result.size == ids.size and every i, id in ids { result[i] == @link(id) }
  claim every link: Link {
    result.has(link)
      == (@ids.get(link.frame) is some(id)
        and (route.from_source.has(id) or route.from_target.has(id))
        and @parent(link.frame) == link.parent)
  }

  (route.from_source + route.from_target.reversed()).map(id => @link(id))
}

fn Tree.link(self, id: Size) -> Link {
  proved require @forest.parent(id, latest) is not none

  parent = @forest.parent_at(id, latest) else never
  Link { frame: @frames[id].name, parent: @frames[parent].name }
}

fn Tree.link_poses(self, ids: [Size], time: Moment) -> List<Pose> {
  proved require every id in ids { @forest.parent(id, latest) is not none }
  claim succeeds == every id in ids { @frames[id].covers(time) }
  claim succeeds
    or (fails :outside_history(miss)
      and @explains(miss, time)
      and @first_gap_in(ids, time) is some(first)
      and @frames[first].name == miss.link.frame)
  claim if succeeds { result.size == ids.size }
  claim if succeeds {
    every i, id in ids { @frames[id].is_at(time, result[i]) }
  }

  var found = List<Pose>()
  for id in ids { found.push(@link_pose(id, time)) }
  found
}

fn Tree.link_pose(self, id: Size, time: Moment) -> Pose {
  proved require @forest.parent(id, latest) is not none
  claim succeeds == @frames[id].covers(time)
  claim succeeds
    or (fails :outside_history(miss)
      and @explains(miss, time)
      and @frames[id].name == miss.link.frame)
  claim if succeeds { @frames[id].is_at(time, result) }

  motion = @frames[id].motion else never
  match motion {
    :fixed(pose) => pose
    :moving(known) => known.pose_at(time) else fail LookupError.outside_history(Miss {
      link: @link(id),
      time,
      first: known.first(),
      last: known.last(),
    })
  }
}

fn Tree.route_span(self, route: Route) -> Span {
  proved require @has_links(route)

  @shared_span(route.from_source).overlap(@shared_span(route.from_target))
}

fn Tree.shared_span(self, ids: [Size]) -> Span {
  proved require every id in ids { id < @frames.size }
  claim every time: Moment {
    result.has(time) == every id in ids { @frames[id].covers(time) }
  }

  claim result.is_tidy()
  claim (result is :always) == every id in ids { not @frames[id].moves() }

  var span = Span.always
  for id in ids {
    if @frames[id].motion is some(:moving(samples)) {
      span = span.overlap(:between(samples.first(), samples.last()))
    }
  }

  span
}

// Whether both frames exist, and have an ancestor in common.
pub spec fn Tree.are_connected(self, source: Str, target: Str) -> Bool {
  @ids.get(source) is some(source_id)
    and @ids.get(target) is some(target_id)
    and any id in 0..@frames.size {
      @forest.contains(id, source_id, latest) and @forest.contains(id, target_id, latest)
    }
}

// Whether `error` names the first of the frames that's unknown, or else the root of each.
pub spec fn Tree.says_why_apart(self, error: LookupError, source: Str, target: Str) -> Bool {
  if not @knows(source) { return error is :unknown_frame(name) and name == source }
  if not @knows(target) { return error is :unknown_frame(name) and name == target }

  error is :disconnected(ends)
    and ends.source == source
    and ends.target == target
    and @is_root_of(ends.source_root, source)
    and @is_root_of(ends.target_root, target)
}

pub spec fn Tree.is_root_of(self, root: Str, frame: Str) -> Bool {
  @contains(root, frame) and @parent(root) is none
}

// Whether the link from `frame` to its parent is on the way from `source` to `target`. A link above
// their common ancestor contains both of them, and a link on another branch contains neither.
pub spec fn Tree.is_on_route(self, frame: Str, source: Str, target: Str) -> Bool {
  @contains(frame, source) != @contains(frame, target)
}

// Whether `upper` is the lowest frame that's at or above both of the others.
pub spec fn Tree.is_nearest_ancestor(self, upper: Str, source: Str, target: Str) -> Bool {
  every frame: Text {
    (@contains(frame, source) and @contains(frame, target)) == @contains(frame, upper)
  }
}

// Whether `links` lead from `source` to `target`, each starting where the last one ended. Those
// that are above the source are followed upward, and the others downward.
pub spec fn Tree.is_walk(self, links: [Link], source: Str, target: Str) -> Bool {
  starts = links.map(link => if @contains(link.frame, source) { link.frame } else { link.parent })
  ends = links.map(link => if @contains(link.frame, source) { link.parent } else { link.frame })
  (starts.first() else target) == source
    and every i, end in ends { end == (starts.get(i + 1) else target) }
}

// Whether every moving link on the route has poses at or around that moment.
pub spec fn Tree.is_covered(self, source: Str, target: Str, time: Moment) -> Bool {
  every frame in @frames {
    if @is_on_route(frame.name, source, target) { frame.covers(time) }
  }
}

// Whether `span` is just the moments that the route covers, and is `:always` only if no link moves.
pub spec fn Tree.is_span(self, span: Span, source: Str, target: Str) -> Bool {
  is_rigid = every frame in @frames {
    if @is_on_route(frame.name, source, target) { not frame.moves() }
  }

  span.is_tidy()
    and (span is :always) == is_rigid
    and every time: Moment { span.has(time) == @is_covered(source, target, time) }
}

// Whether that link exists, and has no history at that moment.
pub spec fn Tree.misses(self, link: Link, time: Moment) -> Bool {
  @parent(link.frame) == link.parent
    and @ids.get(link.frame) is some(id)
    and not @frames[id].covers(time)
}

// Whether all that a refusal says is true: its link has no history at that moment, and has the
// history that the refusal gives.
pub spec fn Tree.explains(self, miss: Miss, time: Moment) -> Bool {
  @misses(miss.link, time)
    and miss.time == time
    and @motion(miss.link.frame) is some(:moving(known))
    and miss.first == known.samples[0].time
    and miss.last == known.samples[known.samples.size - 1].time
}

// Whether a refusal would name `frame`'s link and not `other`'s, if both are on the route and miss
// the moment. The source's side comes first, and on one side the lower link does.
pub spec fn Tree.is_named_first(self, frame: Str, other: Str, source: Str) -> Bool {
  if @contains(frame, source) == @contains(other, source) {
    @contains(other, frame)
  } else {
    @contains(frame, source)
  }
}

spec fn Frame.moves(self) -> Bool { @motion is some(:moving(_)) }

spec fn Frame.covers(self, time: Moment) -> Bool {
  if @motion is some(:moving(known)) {
    known.samples[0].time <= time <= known.samples[known.samples.size - 1].time
  } else {
    true
  }
}

// Whether that very pose was given for that moment.
spec fn Frame.holds(self, time: Moment, pose: Pose) -> Bool {
  pose.at.is_finite() and match @motion {
    none => false
    some(:fixed(fixed)) => identical(pose, fixed)
    some(:moving(known)) => known.has(Sample { time, pose })
  }
}

spec fn Frame.is_at(self, time: Moment, pose: Pose) -> Bool {
  match @motion {
    none => false
    some(:fixed(fixed)) => identical(pose, fixed)
    some(:moving(known)) => identical(some(pose), known.pose_at(time))
  }
}

spec fn Tree.is_route(self, route: Route, source: Str, target: Str) -> Bool {
  @ids.get(source) is some(source_id)
    and @ids.get(target) is some(target_id)
    and @forest.is_route(route, source_id, target_id, latest)
}

// The first link that doesn't cover that moment, in the order that a lookup reads them.
spec fn Tree.first_gap(self, route: Route, time: Moment) -> Size? {
  @first_gap_in(route.from_source, time) else @first_gap_in(route.from_target, time)
}

spec fn Tree.first_gap_in(self, ids: [Size], time: Moment) -> Size? {
  ids.first_where(id => id < @frames.size and not @frames[id].covers(time))
}

spec fn Tree.has_links(self, route: Route) -> Bool {
  (every id in route.from_source { @forest.parent(id, latest) is not none })
    and every id in route.from_target { @forest.parent(id, latest) is not none }
}
