import ./test/helpers { second }

test "a span that's open at one end has its other end, and prints so" {
  expect Span.since(second(4)).has(each(second(4), second(999)))
  expect Span.until(second(4)).has(each(second(4), second(-999)))
  expect not Span.since(second(4)).has(second(4) - 1us)
  expect not Span.until(second(4)).has(second(4) + 1us)
  expect "{Span.since(second(4) + 1us)}" == "1970-01-01T00:00:04.000001Z onward"
  expect "{Span.until(second(4))}" == "up to 1970-01-01T00:00:04.000Z"
}

test "an overlap is open only at an end where both spans are" {
  early = Span.until(second(6))
  expect early.overlap(:always) == early and early.overlap(:until(second(9))) == early
  expect early.overlap(:since(second(4))) == :between(second(4), second(6))
  expect early.overlap(:since(second(6) + 1us)) == :empty and early.overlap(:empty) == :empty
  expect Span.since(second(1)).overlap(:since(second(4))) == :since(second(4))
}
