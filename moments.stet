// Moments as ticks, and the Span type for a stretch of them.

// A tick is a Moment's microseconds. There's one more after the last Moment, so that a handover at
// any moment has a tick for its new link to start on.
pub type Tick = Int where earliest <= it <= latest

pub const earliest = -(1 << 59)
pub const latest = (1 << 59) + 1

pub fn tick(time: Moment) -> Tick { time.micros() }

pub fn moment(time: Tick) -> Moment {
  proved require time < latest
  claim tick(result) == time

  Moment.checked_from_micros(time) else never
}

// A span includes the ends that it has. `since` has no last moment, and `until` has no first.
pub type Span = always | between(Moment, Moment) | empty | since(Moment) | until(Moment)

Span is Shown {
  fn text(self) -> Text {
    match self {
      :always => "always"
      :between(first, last) => "{first} to {last}"
      :empty => "never"
      :since(first) => "{first} onward"
      :until(last) => "up to {last}"
    }
  }
}

pub fn Span.has(self, time: Moment) -> Bool {
  match self {
    :always => true
    :between(first, last) => first <= time <= last
    :empty => false
    :since(first) => first <= time
    :until(last) => time <= last
  }
}

// Returns none if the span has no start, or is empty.
pub fn Span.first(self) -> Moment? {
  match self {
    :between(first, _) | :since(first) => first
    :always | :empty | :until(_) => none
  }
}

// Returns none if the span has no end, or is empty.
pub fn Span.last(self) -> Moment? {
  match self {
    :between(_, last) | :until(last) => last
    :always | :empty | :since(_) => none
  }
}

// Returns the span with those ends, which is open where an end is none.
pub fn with_ends(first: Moment?, last: Moment?) -> Span {
  match (first, last) {
    (none, none) => :always
    (some(start), none) => :since(start)
    (none, some(end)) => :until(end)
    (some(start), some(end)) => if start <= end { :between(start, end) } else { :empty }
  }
}

pub spec fn Span.has_no_start(self) -> Bool { self is :always | :until(_) }
pub spec fn Span.has_no_end(self) -> Bool { self is :always | :since(_) }

// A span with no moments has to be `:empty`, or a caller who matches on it would be misled.
pub spec fn Span.is_tidy(self) -> Bool {
  if self is :between(first, last) { first <= last }
}

pub proof fn same_moments_are_same_span(a: Span, b: Span) {
  require a.is_tidy() and b.is_tidy()
  require a.has_no_start() == b.has_no_start() and a.has_no_end() == b.has_no_end()
  require every time: Moment { a.has(time) == b.has(time) }
  claim a == b
}

// Returns the moments that are in both spans.
pub fn Span.overlap(self, other: Span) -> Span {
  claim every time: Moment { result.has(time) == (@has(time) and other.has(time)) }
  claim result.has_no_start() == (@has_no_start() and other.has_no_start())
  claim result.has_no_end() == (@has_no_end() and other.has_no_end())
  claim if @is_tidy() and other.is_tidy() { result.is_tidy() }

  match (self, other) {
    (:always, span) | (span, :always) => span
    (:empty, _) | (_, :empty) => :empty
    else => with_ends(later(@first(), other.first()), earlier(@last(), other.last()))
  }
}

fn later(a: Moment?, b: Moment?) -> Moment? { max(a else return b, b else return a) }
fn earlier(a: Moment?, b: Moment?) -> Moment? { min(a else return b, b else return a) }
