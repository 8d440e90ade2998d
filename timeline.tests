import ./test/helpers { second }

// Returns a timeline that starts under node 0, and is handed to the next node at each moment.
fn handed_over(times: [Moment]) -> Timeline {
  var timeline = Timeline.new()
  timeline.add(Term { start: earliest, parent: 0 })
  for i, time in times { timeline.add(Term { start: tick(time) + 1, parent: i + 1 }) }
  timeline
}

test "a term is in force after one handover, up to and including the next" {
  timeline = handed_over([second(4), second(8)])
  times = [second(-99), second(4), second(4) + 1us, second(8), second(8) + 1us]
  expect times.filter_map(time => timeline.term_at(tick(time))?.parent) == [0, 0, 1, 1, 2]
  expect timeline.span(0) == :until(second(4)) and timeline.span(2) == :since(second(8) + 1us)
  expect timeline.span(1) == :between(second(4) + 1us, second(8))
}

test "a root has no term, and a first term has no limit" {
  expect Timeline.new().find(each(earliest, 0, latest)) is none
  expect handed_over([]).find(each(earliest, 0, latest)) == 0
  expect handed_over([]).span(0) == :always
}

test "a handover can be at the first moment there is, or the last" {
  first = moment(earliest)
  last = moment(latest - 1)
  timeline = handed_over([first, last])
  expect timeline.span(0) == :until(first) and timeline.span(1) == :between(first + 1us, last)
  expect timeline.span(2) == :empty and timeline.find(latest) == 2
}
