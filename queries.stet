// The questions that a tree answers.

part of frames

// Returns the moments at which a lookup from `source` to `target` has all the history that it
// needs.
pub fn Tree.span(self, source: Str, target: Str) -> Span fails LookupError {
  claim succeeds == @are_connected(source, target)
  claim if succeeds {
    every time: Moment { result.has(time) == @is_covered(source, target, time) }
  }

  @route_span(@route(source, target))
}

fn Tree.id(self, frame: Str) -> Size { @ids.get(frame) else fail LookupError.unknown_frame(frame) }

fn Tree.route(self, source: Str, target: Str) -> Route {
  source_id = @id(source)
  target_id = @id(target)
  @forest.route(source_id, target_id) else fail LookupError.disconnected(Disconnection {
    source,
    source_root: @frames[@forest.root(source_id)].name,
    target,
    target_root: @frames[@forest.root(target_id)].name,
  })
}

fn Tree.route_span(self, route: Route) -> Span {
  @shared_span(route.from_source).overlap(@shared_span(route.from_target))
}

fn Tree.shared_span(self, ids: [Size]) -> Span {
  claim every time: Moment {
    result.has(time) == every id in ids { @frames[id].covers(time) }
  }

  var span = Span.always
  for id in ids {
    if @frames[id].motion is some(:moving(samples)) {
      span = span.overlap(:between(samples.first(), samples.last()))
    }
  }

  span
}

// Whether both frames exist, and have an ancestor in common.
pub spec fn Tree.are_connected(self, source: Str, target: Str) -> Bool {
  @ids.get(source) is some(source_id)
    and @ids.get(target) is some(target_id)
    and any id in 0..@frames.size {
      @forest.contains(id, source_id) and @forest.contains(id, target_id)
    }
}

// Whether the link from `frame` to its parent is on the way from `source` to `target`. A link above
// their common ancestor contains both of them, and a link on another branch contains neither.
pub spec fn Tree.is_on_route(self, frame: Str, source: Str, target: Str) -> Bool {
  @contains(frame, source) != @contains(frame, target)
}

// Whether every moving link on the route has poses at or around that moment.
pub spec fn Tree.is_covered(self, source: Str, target: Str, time: Moment) -> Bool {
  every frame in @frames {
    if @is_on_route(frame.name, source, target) { frame.covers(time) }
  }
}

spec fn Frame.covers(self, time: Moment) -> Bool {
  if @motion is some(:moving(known)) {
    known.samples[0].time <= time <= known.samples[known.samples.size - 1].time
  } else {
    true
  }
}
