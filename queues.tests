fn numbers(count: Size) -> Queue<Int> {
  var queue = Queue<Int>.new()
  for n in 0..count { queue.push(n) }
  queue
}

test "forgetting leaves the newest items, in order" {
  var queue = numbers(20)
  count = each(0..=20)
  queue.forget_oldest(count)
  expect queue.items.map(n => n) == List.filled_by(20 - count, i => count + i)
}

test "room is given back once under a quarter is left, however the items went" {
  var queue = numbers(100)
  removed = each(0, 75)
  for _ in 0..removed { _ = queue.remove(0) }
  queue.forget_oldest(75 - removed)
  expect queue.peak == 100

  queue.forget_oldest(1)
  expect queue.peak == 24
}
