// The gaps between one link's poses, and which of them are dropouts.
import ./timeline { Tick, tick }

pub type GapLimit = Duration where it > 0s

// The times of two neighboring poses.
pub data Gap { start: Moment, end: Moment }

pub fn Gap.exceeds(self, limit: GapLimit?) -> Bool { limit is some(most) and @end - @start > most }

// A link's dropouts in time order, so that those around a moment are found without reading the
// poses on the way to them.
pub type Dropouts { gaps: Deque<Gap> }

pub fn Dropouts.new() -> Dropouts { Dropouts { gaps: Deque() } }

// Adds a gap, if it's a dropout.
pub fn Dropouts.note(edit self, gap: Gap, limit: GapLimit?) {
  if gap.exceeds(limit) { @gaps.insert(@count_ended(tick(gap.start)), gap) }
}

// Cuts the dropout that a new pose falls in, if there is one, and keeps the parts that still are.
pub fn Dropouts.split(edit self, time: Moment, limit: GapLimit?) {
  at = @count_ended(tick(time))
  if @gaps.get(at) is some(next) and next.start < time {
    whole = @gaps.remove(at)
    @note(Gap { start: whole.start, end: time }, limit)
    @note(Gap { start: time, end: whole.end }, limit)
  }
}

// Drops those that have ended by `time`.
pub fn Dropouts.forget_before(edit self, time: Moment) {
  while @gaps.first() is some(oldest) and oldest.end <= time { @gaps.pop_front() }
}

// Returns the end of the last dropout that has ended by `now`, and the start of the one after it.
pub fn Dropouts.around(self, now: Tick) -> (Moment?, Moment?) {
  at = @count_ended(now)
  (@gaps.get(at - 1)?.end, @gaps.get(at)?.start)
}

fn Dropouts.count_ended(self, now: Tick) -> Size {
  // Most links have no dropout, and most questions are about recent moments.
  if tick((@gaps.last() else return 0).end) <= now { return @gaps.size }
  @gaps.size.partition_point(i => tick(@gaps[i].end) <= now)
}
