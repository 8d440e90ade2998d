// Which parent one node has at each time.
import ./moments { Span, Tick, earliest, latest, moment, tick }
import ./queues { Queue }

// One link's term in force, which lasts until the next one starts.
pub data Term { start: Tick, parent: Size }

// The terms go from oldest to latest. A root has none, and if the oldest starts after `earliest`,
// those before it have been forgotten. The latest is also kept at hand, which makes a long walk up
// the tree half again as fast.
pub type Timeline { pub readonly terms: Queue<Term>, newest: Term? }
  claim @newest == @terms.items.last()
  claim every j in 0..@terms.items.size {
    every i in 0..j { @terms.items[i].start < @terms.items[j].start }
  }

  claim @terms.items.size == 0 or @terms.items[0].start < latest

pub fn Timeline.new() -> Timeline {
  claim result.terms.items.size == 0

  Timeline { terms: Queue.new(), newest: none }
}

// The position of the term that's in force at that time, or -1 if there's none.
pub spec fn Timeline.place(self, time: Tick) -> Int {
  opaque

  claim -1 <= result < @terms.items.size
  claim every i in 0..@terms.items.size { (i <= result) == (@terms.items[i].start <= time) }

  (@terms.items.items().find_where(term => term.start > time) else @terms.items.size) - 1
}

pub spec fn Timeline.parent(self, time: Tick) -> Size? {
  if @place(time) >= 0 { @terms.items[@place(time)].parent } else { none }
}

// Returns the position of the term that's in force at that time.
pub fn Timeline.find(self, time: Tick) -> Size? {
  claim (result else -1) == @place(time)

  // Most nodes have one term, and most questions are about the latest.
  if (try @newest).start <= time { return @terms.items.size - 1 }
  Size.of(@terms.items.size.partition_point(i => @terms.items[i].start <= time) - 1)
}

pub inline fn Timeline.term_at(self, time: Tick) -> Term? {
  claim result == if @place(time) >= 0 { some(@terms.items[@place(time)]) } else { none }

  if @newest is some(term) and term.start <= time { return term }
  @terms.items[try @find(time)]
}

// Returns the last moment before the term at `place` is replaced, or else the last that there is.
pub fn Timeline.end(self, place: Size) -> Moment {
  proved require place < @terms.items.size

  moment((@terms.items.get(place + 1)?.start else latest) - 1)
}

// Returns the moments at which the term at `place` is in force.
pub fn Timeline.span(self, place: Size) -> Span {
  proved require place < @terms.items.size
  claim every time: Moment { result.has(time) == (@place(tick(time)) == place) }
  claim result.is_tidy()
  claim result.has_no_start() == (@terms.items[place].start == earliest)
  claim result.has_no_end()
    == (place == @terms.items.size - 1 and @terms.items[place].start < latest)

  if @newest?.start == earliest { return :always }

  start = @terms.items[place].start
  if start == latest { return :empty }

  first = if start == earliest { none } else { some(moment(start)) }
  moments.with_ends(first, if place + 1 < @terms.items.size { @end(place) } else { none })
}

// Ends the latest term, if there is one, and starts another.
pub fn Timeline.add(edit self, term: Term) {
  proved require every earlier in @terms.items { earlier.start < term.start }
  proved require @terms.items.size > 0 or term.start == earliest
  claim @is_extension_of(old self, term)

  @terms.push(term)
  @newest = term
}

pub spec fn Timeline.is_extension_of(self, before: Timeline, term: Term) -> Bool {
  @terms.items.size == before.terms.items.size + 1
    and @terms.items[before.terms.items.size] == term
    and (every i in 0..before.terms.items.size { @terms.items[i] == before.terms.items[i] })
    and every time: Tick {
      @place(time) == if time >= term.start { before.terms.items.size } else { before.place(time) }
    }
}

// Drops the terms that ended before `cutoff`.
pub fn Timeline.forget_before(edit self, cutoff: Moment) {
  claim @is_tail_of(old self, cutoff)

  stale = @find(tick(cutoff)) else 0
  @terms.forget_oldest(stale)
}

// Whether this is `whole` without just the terms that ended before `cutoff`.
pub spec fn Timeline.is_tail_of(self, whole: Timeline, cutoff: Moment) -> Bool {
  dropped = max(whole.place(tick(cutoff)), 0)
  @terms.items.size == whole.terms.items.size - dropped
    and (every i in 0..@terms.items.size { @terms.items[i] == whole.terms.items[i + dropped] })
    and every time: Tick { @place(time) == max(whole.place(time) - dropped, -1) }
}
