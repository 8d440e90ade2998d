// The recorded poses of one moving link, and its pose at any moment between them.
import ./gaps { Dropouts, Gap, GapLimit }
import ./moments { Tick, tick }
import ./poses { Pose }
import ./queues { Queue }

pub data Sample { time: Moment, pose: Pose } where pose.at.is_finite()

// The samples are in a Queue so that old ones can be dropped as cheaply as new ones are added.
pub type History {
  pub readonly samples: Queue<Sample>,
  pub readonly last_forgotten: Moment? = none,  // The time of the newest sample that was dropped.
  pub readonly gap_limit: GapLimit?,
  dropouts: Dropouts,
}
  claim @samples.items.size > 0

  // A history never reaches back over a dropped sample, or it would make up what happened there.
  claim not @has_forgotten_moment(@samples.items[0].time)
  claim every j in 0..@samples.items.size {
    every i in 0..j { @samples.items[i].time < @samples.items[j].time }
  }

  claim every gap: Gap { @dropouts.has(gap) == @has_dropout(gap) }

pub fn History.new(first: Sample, gap_limit: GapLimit? = none) -> History {
  claim result.samples.items.size == 1 and identical(result.samples.items[0], first)
  claim result.last_forgotten is none and result.gap_limit == gap_limit

  History { samples: Queue.of(first), gap_limit, dropouts: Dropouts.new() }
}

pub fn History.first(self) -> Moment { @samples.items[0].time }
pub fn History.last(self) -> Moment { @samples.items[@samples.items.size - 1].time }

pub spec fn History.has(self, sample: Sample) -> Bool {
  any i in 0..@samples.items.size { identical(@samples.items[i], sample) }
}

pub spec fn History.has_forgotten_moment(self, time: Moment) -> Bool {
  @last_forgotten is some(last) and time <= last
}

// Whether those are the times of two neighboring samples, and are further apart than the limit.
pub spec fn History.has_dropout(self, gap: Gap) -> Bool {
  gap.is_over(@gap_limit) and is_gap_in(@samples.items, gap)
}

spec fn is_gap_in(samples: Deque<Sample>, gap: Gap) -> Bool {
  opaque

  any i in 1..samples.size {
    samples[i - 1].time == gap.start and samples[i].time == gap.end
  }
}

pub spec fn History.is_in_dropout(self, time: Moment) -> Bool {
  any gap: Gap { @has_dropout(gap) and gap.surrounds(time) }
}

pub spec fn History.covers(self, time: Moment) -> Bool {
  @samples.items[0].time <= time <= @samples.items[@samples.items.size - 1].time
    and not @is_in_dropout(time)
}

// Whether the same dropouts have ended by both times.
pub spec fn History.is_same_stretch(self, a: Tick, b: Tick) -> Bool {
  every gap: Gap {
    if @has_dropout(gap) { (tick(gap.end) <= a) == (tick(gap.end) <= b) }
  }
}

// Whether the two differ in nothing but their limits.
pub spec fn History.has_same_poses(self, other: History) -> Bool {
  identical(@samples.items, other.samples.items) and @last_forgotten == other.last_forgotten
}

pub fn History.set_gap_limit(edit self, limit: GapLimit?) {
  claim @gap_limit == limit and @has_same_poses(old self)

  @gap_limit = limit
  @dropouts = Dropouts.new()
  if limit is none { return }

  for i in 1..@samples.items.size {
    invariant every gap: Gap {
      @dropouts.has(gap) == (@has_dropout(gap) and gap.end <= @samples.items[i - 1].time)
    }

    @dropouts.note(Gap { start: @samples.items[i - 1].time, end: @samples.items[i].time }, limit)
  }
}

// Adds a sample, which may be older than the others. Returns false if its moment already has a
// different pose, since only one of the two could ever come back.
pub fn History.add(edit self, sample: Sample) -> Bool {
  proved require not @has_forgotten_moment(sample.time)
  claim result == every other in old @samples.items {
    if other.time == sample.time { identical(other.pose, sample.pose) }
  }

  claim if result { @has(sample) } else { identical(self, old self) }
  claim every other in old @samples.items { @has(other) }
  claim every other in @samples.items { identical(other, sample) or (old self).has(other) }
  claim @last_forgotten == old @last_forgotten and @gap_limit == old @gap_limit

  // Samples nearly always arrive in order, and then there's no need to search.
  at = if sample.time > @last() { @samples.items.size } else { @count_before(sample.time) }
  if @samples.items.get(at) is some(other) and other.time == sample.time {
    return poses.is_identical(other.pose, sample.pose)
  }

  if at == @samples.items.size {
    @dropouts.note(Gap { start: @last(), end: sample.time }, @gap_limit)
  } else if at == 0 {
    @dropouts.note(Gap { start: sample.time, end: @first() }, @gap_limit)
  } else {
    spec whole = Gap { start: @samples.items[at - 1].time, end: @samples.items[at].time }
    prove is_gap_in(@samples.items, whole) and whole.surrounds(sample.time)
    @dropouts.split(sample.time, @gap_limit)
  }

  @samples.insert(at, sample)
  prove identical(@samples.items[at], sample)
  prove every i in 0..old @samples.items.size {
    identical(@samples.items[if i < at { i } else { i + 1 }], (old @samples.items)[i])
  }

  prove every i in 0..@samples.items.size {
    i == at or identical(@samples.items[i], (old @samples.items)[if i < at { i } else { i - 1 }])
  }

  proof insertion_cuts_one_gap(old self, @samples.items, at, sample)
  true
}

proof fn insertion_cuts_one_gap(before: History, after: Deque<Sample>, at: Size, sample: Sample) {
  spec samples = before.samples.items

  require at <= samples.size and after.size == samples.size + 1 and after[at].time == sample.time
  require every i in 0..samples.size {
    after[if i < at { i } else { i + 1 }].time == samples[i].time
      and if i < at { samples[i].time < sample.time } else { samples[i].time > sample.time }
  }

  claim every gap: Gap {
    is_gap_in(after, gap)
      == ((is_gap_in(samples, gap) and not gap.surrounds(sample.time))
        or (at > 0 and gap == Gap { start: samples[at - 1].time, end: sample.time })
        or (at < samples.size and gap == Gap { start: sample.time, end: samples[at].time }))
  }

  claim every gap: Gap {
    (is_gap_in(samples, gap) and gap.surrounds(sample.time))
      == (0 < at < samples.size
        and gap == Gap { start: samples[at - 1].time, end: samples[at].time })
  }
}

// Drops the samples that no moment from `time` on needs. That leaves the last one at or before
// `time`, which is where the motion that `time` falls in began.
pub fn History.forget_before(edit self, time: Moment) {
  claim @is_left_of(old self, time)

  stale = @samples.items.size.partition_point(i => @samples.items[i].time <= time) - 1
  if stale <= 0 { return }

  @last_forgotten = @samples.items[stale - 1].time
  @dropouts.forget_before(time)
  @samples.forget_oldest(stale)
  prove every i in stale..old @samples.items.size {
    identical(@samples.items[i - stale], (old @samples.items)[i])
  }
}

// Whether this is just what `forget_before(time)` should leave of `whole`.
pub spec fn History.is_left_of(self, whole: History, time: Moment) -> Bool {
  keeps_recent = every sample in whole.samples.items {
    if sample.time >= time { @has(sample) }
  }

  // It has forgotten as far as the samples that were dropped, and no further.
  forgets_dropped = every sample in whole.samples.items {
    @has(sample) or @has_forgotten_moment(sample.time)
  }

  forgets_no_more = every moment: Moment {
    @has_forgotten_moment(moment)
      == (whole.has_forgotten_moment(moment)
        or any sample in whole.samples.items { moment <= sample.time < @first() })
  }

  @is_tail_of(whole, time)
    and @has_nothing_stale(time)
    and keeps_recent
    and forgets_dropped
    and forgets_no_more
}

// Whether this is `whole` without some of its oldest samples, and still reaches back to `time` if
// that did.
pub spec fn History.is_tail_of(self, whole: History, time: Moment) -> Bool {
  @is_suffix_of(whole)
    and @gap_limit == whole.gap_limit
    and (@samples.items.size == whole.samples.items.size or @samples.items[0].time <= time)
}

pub proof fn tail_has_same_dropout(whole: History, tail: History, time: Moment) {
  require tail.is_tail_of(whole, time)
  claim every gap: Gap {
    if gap.surrounds(time) { tail.has_dropout(gap) == whole.has_dropout(gap) }
  }
}

pub proof fn neighbors_make_gaps(history: History) {
  claim every i in 1..history.samples.items.size {
    is_gap_in(history.samples.items, Gap {
      start: history.samples.items[i - 1].time,
      end: history.samples.items[i].time,
    })
  }
}

// A moment is in at most one dropout, and then is inside the history.
pub proof fn dropouts_are_apart(history: History, time: Moment) {
  claim every gap: Gap {
    (history.has_dropout(gap) and gap.surrounds(time)) == (history.dropout_at(time) == gap)
  }

  claim if history.is_in_dropout(time) { history.first() < time < history.last() }
}

// Whether every sample is needed for some moment from `time` on.
pub spec fn History.has_nothing_stale(self, time: Moment) -> Bool {
  @samples.items.size == 1 or @samples.items[1].time > time
}

spec fn History.is_suffix_of(self, whole: History) -> Bool {
  dropped = whole.samples.items.size - @samples.items.size
  dropped >= 0 and every i in 0..@samples.items.size {
    identical(@samples.items[i], whole.samples.items[i + dropped])
  }
}

// Returns none outside the history and inside a dropout, and never extrapolates.
pub fn History.pose_at(self, time: Moment) -> Pose? {
  claim (result is not none) == @covers(time)
  claim every sample in @samples.items {
    if sample.time == time { identical(result, some(sample.pose)) }
  }

  claim every i in 1..@samples.items.size {
    if @samples.items[i - 1].time < time < @samples.items[i].time and result is not none {
      identical(result, some(between(@samples.items[i - 1], @samples.items[i], time)))
    }
  }

  at = @count_before(time)
  next = try @samples.items.get(at)
  if next.time == time { return next.pose }

  previous = try @samples.items.get(at - 1)
  gap = Gap { start: previous.time, end: next.time }
  if gap.exceeds(@gap_limit) { none } else { between(previous, next, time) }
}

// Returns the dropout that the moment is inside, if there is one.
pub fn History.dropout_at(self, time: Moment) -> Gap? {
  claim (result is not none) == @is_in_dropout(time)
  claim if result is some(gap) { @has_dropout(gap) and gap.surrounds(time) }

  at = @count_before(time)
  gap = Gap { start: (try @samples.items.get(at - 1)).time, end: (try @samples.items.get(at)).time }
  if time < gap.end and gap.exceeds(@gap_limit) { gap } else { none }
}

// Returns the end of the dropout that the moment is inside, or else the moment itself.
pub fn History.resume(self, time: Moment) -> Moment {
  claim if @first() <= time <= @last() {
    time <= result and @covers(result)
  } else {
    result == time
  }

  claim every skipped: Moment {
    if time <= skipped < result { not @covers(skipped) }
  }

  @dropout_at(time)?.end else time
}

// Dropouts cut a history into stretches. This returns the ends of the latest that has begun by
// `now`, or else of the first.
pub fn History.stretch(self, now: Tick) -> (Moment, Moment) {
  claim @first() <= result.0 <= result.1 <= @last()
  claim every time: Moment {
    (result.0 <= time <= result.1) == (@covers(time) and @is_same_stretch(tick(time), now))
  }

  claim if result.0 > @first() { tick(result.0) <= now }
  claim every time: Tick {
    if time <= now {
      @is_same_stretch(time, now) == (result.0 == @first() or time >= tick(result.0))
    }
  }

  claim every time: Moment {
    if time > result.1 and tick(time) <= now { not @covers(time) }
  }

  (resumed, paused) = @dropouts.around(now)
  (resumed else @first(), paused else @last())
}

fn History.count_before(self, time: Moment) -> Size {
  claim result <= @samples.items.size
  claim every i in 0..@samples.items.size { (i < result) == (@samples.items[i].time < time) }

  @samples.items.size.partition_point(i => @samples.items[i].time < time)
}

// The times are subtracted as integers, so a late date costs no precision.
fn between(earlier: Sample, later: Sample, time: Moment) -> Pose {
  fraction = F64((time - earlier.time).micros()) / F64((later.time - earlier.time).micros())
  poses.screw(earlier.pose, later.pose, fraction)
}
