// The gaps between one link's poses, and which of them are dropouts.
import ./moments { Tick, tick }
import ./queues { Queue }

pub type GapLimit = Duration where it > 0s

// The times of two neighboring poses.
pub data Gap { start: Moment, end: Moment }

pub fn Gap.exceeds(self, limit: GapLimit?) -> Bool {
  claim result == @is_over(limit)

  limit is some(most) and @end - @start > most
}

pub spec fn Gap.is_over(self, limit: GapLimit?) -> Bool {
  limit is some(most) and @end.micros() - @start.micros() > most.micros()
}

pub spec fn Gap.surrounds(self, time: Moment) -> Bool { @start < time < @end }

// A link's dropouts in time order, so that those around a moment are found without reading the
// poses on the way to them.
pub type Dropouts { gaps: Queue<Gap> }
  claim every gap in @gaps.items { gap.start < gap.end }
  claim every j in 0..@gaps.items.size {
    every i in 0..j { @gaps.items[i].end <= @gaps.items[j].start }
  }

pub fn Dropouts.new() -> Dropouts {
  claim every gap: Gap { not result.has(gap) }

  Dropouts { gaps: Queue.new() }
}

pub spec fn Dropouts.has(self, gap: Gap) -> Bool { @gaps.items.items().has(gap) }

// Adds a gap, if it's a dropout.
pub fn Dropouts.note(edit self, gap: Gap, limit: GapLimit?) {
  proved require every other: Gap {
    if @has(other) { other.end <= gap.start or gap.end <= other.start }
  }

  claim every other: Gap {
    @has(other) == ((old self).has(other) or (other == gap and gap.is_over(limit)))
  }

  if gap.exceeds(limit) { @gaps.insert(@count_ended(tick(gap.start)), gap) }
}

// Cuts the dropout that a new pose falls in, if there is one, and keeps the parts that still are.
pub fn Dropouts.split(edit self, time: Moment, limit: GapLimit?) {
  claim every gap: Gap {
    @has(gap)
      == (((old self).has(gap) and not gap.surrounds(time))
        or (gap.is_over(limit) and any whole: Gap {
          (old self).has(whole)
            and whole.surrounds(time)
            and (gap == Gap { ..whole, end: time } or gap == Gap { ..whole, start: time })
        }))
  }

  at = @count_ended(tick(time))
  if @gaps.items.get(at) is some(next) and next.start < time {
    whole = @gaps.remove(at)
    prove every i in 0..@gaps.items.size {
      @gaps.items[i] == (old @gaps.items)[if i < at { i } else { i + 1 }]
    }

    prove every gap: Gap { @has(gap) == ((old self).has(gap) and gap != whole) }
    @note(Gap { start: whole.start, end: time }, limit)
    @note(Gap { start: time, end: whole.end }, limit)
  }
}

// Drops those that have ended by `time`.
pub fn Dropouts.forget_before(edit self, time: Moment) {
  claim every gap: Gap { @has(gap) == ((old self).has(gap) and gap.end > time) }

  stale = @count_ended(tick(time))
  @gaps.forget_oldest(stale)
}

// Returns the end of the last dropout that has ended by `now`, and the start of the one after it.
pub fn Dropouts.around(self, now: Tick) -> (Moment?, Moment?) {
  claim if result.0 is some(end) {
    any gap: Gap { @has(gap) and gap.end == end and tick(end) <= now }
  }

  claim if result.1 is some(start) {
    any gap: Gap { @has(gap) and gap.start == start and tick(gap.end) > now }
  }

  claim every gap: Gap {
    if @has(gap) {
      if tick(gap.end) <= now {
        result.0 is some(end) and gap.end <= end
      } else {
        result.1 is some(start) and start <= gap.start
      }
    }
  }

  at = @count_ended(now)
  (@gaps.items.get(at - 1)?.end, @gaps.items.get(at)?.start)
}

fn Dropouts.count_ended(self, now: Tick) -> Size {
  claim result <= @gaps.items.size
  claim every i in 0..@gaps.items.size { (i < result) == (tick(@gaps.items[i].end) <= now) }

  // Most links have no dropout, and most questions are about recent moments.
  if tick((@gaps.items.last() else return 0).end) <= now { return @gaps.items.size }
  @gaps.items.size.partition_point(i => tick(@gaps.items[i].end) <= now)
}
