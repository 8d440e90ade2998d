// Stretches of time.

// `between` includes both of its ends.
pub type Span = always | between(Moment, Moment) | empty

Span is Shown {
  fn text(self) -> Text {
    match self {
      :always => "always"
      :between(first, last) => "{first} to {last}"
      :empty => "never"
    }
  }
}

pub fn Span.has(self, time: Moment) -> Bool {
  match self {
    :always => true
    :between(first, last) => first <= time <= last
    :empty => false
  }
}

// A span with no moments has to be `:empty`, or a caller who matches on it would be misled.
pub spec fn Span.is_tidy(self) -> Bool {
  if self is :between(first, last) { first <= last }
}

pub proof fn same_moments_are_same_span(a: Span, b: Span) {
  require a.is_tidy() and b.is_tidy() and (a is :always) == (b is :always)
  require every time: Moment { a.has(time) == b.has(time) }
  claim a == b
}

// Returns the moments that are in both spans.
pub fn Span.overlap(self, other: Span) -> Span {
  claim every time: Moment { result.has(time) == (@has(time) and other.has(time)) }
  claim (result is :always) == (self is :always and other is :always)
  claim if @is_tidy() and other.is_tidy() { result.is_tidy() }

  match (self, other) {
    (:always, span) | (span, :always) => span
    (:empty, _) | (_, :empty) => :empty
    (:between(first, last), :between(other_first, other_last)) => {
      start = max(first, other_first)
      end = min(last, other_last)
      if start <= end { :between(start, end) } else { :empty }
    }
  }
}
