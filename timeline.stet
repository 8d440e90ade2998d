// Which parent one node has at each time.
import ./moments { Span, Tick, earliest, latest, moment, tick }
import ./queues { Room }

// One link's term in force, which lasts until the next one starts.
pub data Term { start: Tick, parent: Size }

// The terms go from oldest to latest. A root has none, and if the oldest starts after `earliest`,
// those before it have been forgotten. The latest is also kept at hand, which makes a long walk up
// the tree half again as fast.
pub type Timeline { pub readonly terms: Deque<Term>, newest: Term?, room: Room = Room.new() }
  claim @newest == @terms.last()
  claim every j in 0..@terms.size {
    every i in 0..j { @terms[i].start < @terms[j].start }
  }

  claim @terms.size == 0 or @terms[0].start < latest

pub fn Timeline.new() -> Timeline {
  claim result.terms.size == 0

  Timeline { terms: Deque(), newest: none }
}

// The position of the term that's in force at that time, or -1 if there's none.
pub spec fn Timeline.place(self, time: Tick) -> Int {
  opaque

  claim -1 <= result < @terms.size
  claim every i in 0..@terms.size { (i <= result) == (@terms[i].start <= time) }

  (@terms.items().find_where(term => term.start > time) else @terms.size) - 1
}

pub spec fn Timeline.parent(self, time: Tick) -> Size? {
  if @place(time) >= 0 { @terms[@place(time)].parent } else { none }
}

// Returns the position of the term that's in force at that time.
pub fn Timeline.find(self, time: Tick) -> Size? {
  claim (result else -1) == @place(time)

  // Most nodes have one term, and most questions are about the latest.
  if (try @newest).start <= time { return @terms.size - 1 }
  Size.of(@terms.size.partition_point(i => @terms[i].start <= time) - 1)
}

pub inline fn Timeline.term_at(self, time: Tick) -> Term? {
  claim result == if @place(time) >= 0 { some(@terms[@place(time)]) } else { none }

  if @newest is some(term) and term.start <= time { return term }
  @terms[try @find(time)]
}

// Returns the last moment before the term at `place` is replaced, or else the last that there is.
pub fn Timeline.end(self, place: Size) -> Moment {
  proved require place < @terms.size

  moment((@terms.get(place + 1)?.start else latest) - 1)
}

// Returns the moments at which the term at `place` is in force.
pub fn Timeline.span(self, place: Size) -> Span {
  proved require place < @terms.size
  claim every time: Moment { result.has(time) == (@place(tick(time)) == place) }
  claim result.is_tidy()
  claim result.has_no_start() == (@terms[place].start == earliest)
  claim result.has_no_end() == (place == @terms.size - 1 and @terms[place].start < latest)

  if @newest?.start == earliest { return :always }

  start = @terms[place].start
  if start == latest { return :empty }

  first = if start == earliest { none } else { some(moment(start)) }
  moments.with_ends(first, if place + 1 < @terms.size { @end(place) } else { none })
}

// Ends the latest term, if there is one, and starts another.
pub fn Timeline.add(edit self, term: Term) {
  proved require every earlier in @terms { earlier.start < term.start }
  proved require @terms.size > 0 or term.start == earliest
  claim @is_extension_of(old self, term)

  @terms.push_back(term)
  @newest = term
}

pub spec fn Timeline.is_extension_of(self, before: Timeline, term: Term) -> Bool {
  @terms.size == before.terms.size + 1
    and @terms[before.terms.size] == term
    and (every i in 0..before.terms.size { @terms[i] == before.terms[i] })
    and every time: Tick {
      @place(time) == if time >= term.start { before.terms.size } else { before.place(time) }
    }
}

// Drops the terms that ended before `cutoff`.
pub fn Timeline.forget_before(edit self, cutoff: Moment) {
  claim @is_tail_of(old self, cutoff)

  stale = @find(tick(cutoff)) else 0
  queues.drop_oldest(edit @terms, edit @room, stale)
}

// Whether this is `whole` without just the terms that ended before `cutoff`.
pub spec fn Timeline.is_tail_of(self, whole: Timeline, cutoff: Moment) -> Bool {
  dropped = max(whole.place(tick(cutoff)), 0)
  @terms.size == whole.terms.size - dropped
    and (every i in 0..@terms.size { @terms[i] == whole.terms[i + dropped] })
    and every time: Tick { @place(time) == max(whole.place(time) - dropped, -1) }
}
