// Limiting the gap between a frame's poses.

part of posetree

// Sets how far apart two neighboring poses of the frame may be, or with none clears that. A longer
// gap is a dropout, and a lookup inside it is refused. The limit covers all of the frame's moving
// links, past and future, and only this call changes it.
pub fn Tree.set_gap_limit(edit self, frame: Str, limit: Duration?) fails LimitError {
  claim succeeds == (@knows(frame) and (if limit is some(given) { given > 0s }))
  claim if succeeds { @gap_limit(frame) == limit } else { identical(self, old self) }
  claim if fails error {
    match error {
      :not_positive(given) => limit == given and given <= 0s
      :unknown_frame(name) => name == frame and not @knows(frame)
    }
  }

  claim every other: Text {
    other == frame or @gap_limit(other) == (old self).gap_limit(other)
  }

  claim @has_same_poses(old self) and @has_same_links(old self, except: frame)
  claim every other: Text { @keeps_poses(old self, other) }

  var checked: GapLimit? = none
  if limit is some(given) { checked = GapLimit.of(given) else fail :not_positive(given) }
  id = @ids.get(frame) else fail :unknown_frame(frame)
  if @frames[id].gap_limit != checked { @frames[id].set_gap_limit(checked) }
}

fn Frame.set_gap_limit(edit self, limit: GapLimit?) {
  claim identical(self, Frame { ..old self, motions: @motions, gap_limit: limit })
  claim @motions.items.size == old @motions.items.size and @obeys_limit()
  claim every i in 0..@motions.items.size {
    @motions.items[i].has_same_poses((old @motions.items)[i])
  }

  @gap_limit = limit
  for place in 0..@motions.items.size {
    if edit @motions.item(place) is :moving(history) { history.set_gap_limit(limit) }
  }
}

// This is none for an unknown frame too.
fn Tree.gap_limit(self, frame: Str) -> GapLimit? { @frames[try @ids.get(frame)].gap_limit }

// Definitions for the claims.

spec fn Frame.obeys_limit(self) -> Bool {
  every i in 0..@motions.items.size { @motions.items[i].obeys(@gap_limit) }
}

spec fn Motion.obeys(self, limit: GapLimit?) -> Bool {
  if self is :moving(history) { history.gap_limit == limit }
}

pub spec fn Tree.has_same_limits(self, other: Tree) -> Bool {
  every frame: Text { @gap_limit(frame) == other.gap_limit(frame) }
}

pub spec fn Tree.has_no_limits(self) -> Bool {
  every frame: Text { @gap_limit(frame) is none }
}

// Whether the two trees have the same frames, links and poses, whatever their limits.
pub spec fn Tree.has_same_poses(self, other: Tree) -> Bool {
  identical(@ids, other.ids) and identical(@forest, other.forest) and every id: Size, time: Tick {
    if @motion_of(id, time) is some(motion) {
      other.motion_of(id, time) is some(same) and motion.has_same_poses(same)
    }
  }
}

spec fn Motion.has_same_poses(self, other: Motion) -> Bool {
  if self is :moving(history) and other is :moving(same) {
    history.has_same_poses(same)
  } else {
    identical(self, other)
  }
}

// Whether the frame's poses on either side of that moment, if it's between two, are within its
// limit. This reads nothing but their times, and shares no test with the code.
pub spec fn Tree.is_within_limit(self, frame: Str, time: Moment) -> Bool {
  if @gap_limit(frame) is some(limit) and @motion(frame, tick(time)) is some(:moving(history)) {
    every i in 1..history.samples.items.size {
      if history.samples.items[i - 1].time < time < history.samples.items[i].time {
        history.samples.items[i].time - history.samples.items[i - 1].time <= limit
      }
    }
  }
}

// Whether the refusal gives its frame's limit, and two neighboring poses of its link that are on
// either side of that moment and further apart than that.
pub spec fn Tree.explains_dropout(self, dropout: Dropout, time: Moment) -> Bool {
  @misses(dropout.link, time)
    and dropout.time == time
    and dropout.start < time < dropout.end
    and @gap_limit(dropout.link.frame) == dropout.limit
    and @motion(dropout.link.frame, tick(time)) is some(:moving(history))
    and history.gap_limit == dropout.limit
    and history.has_dropout(Gap { start: dropout.start, end: dropout.end })
}

// Laws, which are proved and never run.

// `set_gap_limit` leaves a tree with the same poses. Whatever the limits, a lookup that's answered
// has the answer that it would with none, and only its span may differ.
pub proof fn limits_change_no_transform(
  limited: Tree,
  plain: Tree,
  source: Str,
  target: Str,
  time: Moment,
) {
  require limited.has_same_poses(plain) and plain.has_no_limits()

  spec with_limits = limited.lookup(source, target, time)
  spec without = plain.lookup(source, target, time)

  claim if with_limits returns _ { not (without fails) }
  claim if with_limits returns answer {
    if without returns other { identical(answer, Answer { ..other, span: answer.span }) }
  }

  spec now = tick(time)
  same_ids_have_same_names(limited, plain)
  if limited.route(source, target, now) returns route {
    same_parents_have_same_route(limited, plain, route, source, target, now)
    if plain.route(source, target, now) returns _ and limited.first_uncovered(route, time) is none {
      clearing_keeps_readings(limited, plain, route.from_source, time)
      clearing_keeps_readings(limited, plain, route.from_target, time)
      same_lookups_agree(limited, plain, route, route, source, target, time)
    }
  }
}
