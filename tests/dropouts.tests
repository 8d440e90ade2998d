// Limits on the gap between poses, as a user of the package sees them.
import posetree { Dropout, Link, LookupError, Miss, Tree }
import ../test/helpers { at, has_same_bits, is_alike, is_at, placed, refusal, second, shifted }

// The cart's odometry is silent from second 2 to second 10.
fn scene() -> Tree {
  var tree = Tree.new()
  for (n, x, y) in [(0, 0.0, 0.0), (1, 1.0, 0.0), (2, 2.0, 0.0), (10, 2.0, 8.0), (11, 2.0, 9.0)] {
    tree.record("cart", "world", second(n), shifted(x, y, 0.0))
  }

  tree.fix("lidar", "cart", shifted(0.0, 0.0, 1.0))
  tree.set_gap_limit("cart", 1s)
  tree
}

fn dropout(
  frame: Str,
  parent: Str,
  time: Duration,
  poses: [Duration; 2],
  limit: Duration,
) -> LookupError {
  link = Link { frame, parent }
  :dropout(Dropout { link, time: at(time), start: at(poses[0]), end: at(poses[1]), limit })
}

fn silence(time: Duration = 6s, limit: Duration = 1s) -> LookupError {
  dropout("cart", "world", time, [2s, 10s], limit)
}

test "a lookup that needs a link during its dropout is refused" {
  tree = scene()
  expect is_at(tree, "lidar", "world", at(0.5s), shifted(0.5, 0.0, 1.0))
  expect is_at(tree, "lidar", "world", at(10.5s), shifted(2.0, 8.5, 1.0))
  expect refusal(tree, "lidar", "world", at(6s)) == silence()
  expect refusal(tree, "world", "lidar", at(6s)) == silence()
  expect refusal(tree, "lidar", "world", at(12s)) is some(:outside_history(miss))
    and "{miss.link}" == "cart -> world"
    and (miss.first, miss.last) == (at(0s), at(11s))
  expect is_at(tree, "lidar", "cart", at(6s), shifted(0.0, 0.0, 1.0))
}

test "a dropout prints as a sentence" {
  expect "{try refusal(scene(), "lidar", "world", at(6s))}"
    == "1970-01-01T00:00:06.000Z is in a dropout of cart -> world: its poses at "
      + "1970-01-01T00:00:02.000Z and 1970-01-01T00:00:10.000Z are 8s apart, and the limit is 1s"
}

test "a dropout's own poses come back, and every moment between them is refused" {
  tree = scene()
  expect has_same_bits(tree.lookup("cart", "world", at(2s)).transform, shifted(2.0, 0.0, 0.0))
  expect has_same_bits(tree.lookup("cart", "world", at(10s)).transform, shifted(2.0, 8.0, 0.0))

  time = each(2s + 1us, 10s - 1us)
  expect refusal(tree, "cart", "world", at(time)) == silence(time)
}

test "a limit can be changed and cleared, and one that's refused changes nothing" {
  var tree = scene()
  tree.set_gap_limit("cart", 8s)
  expect is_at(tree, "lidar", "world", at(6s), shifted(2.0, 4.0, 1.0))
  tree.set_gap_limit("cart", 8s - 1us)
  expect refusal(tree, "lidar", "world", at(6s)) == silence(limit: 8s - 1us)

  bad = each(0s, -1s)
  expect tree.set_gap_limit(each("cart", "crat"), bad) fails :not_positive(given) and given == bad
  expect tree.set_gap_limit("crat", each(some(1s), none)) fails :unknown_frame("crat")
  expect refusal(tree, "lidar", "world", at(6s)) == silence(limit: 8s - 1us)
  expect tree.names() == scene().names()

  tree.set_gap_limit("cart", none)
  expect is_at(tree, "lidar", "world", at(6s), shifted(2.0, 4.0, 1.0))
}

test "a refused limit prints as a sentence" {
  (frame, limit, sentence) = each(
    ("cart", -1s, "a gap limit has to be positive, and -1s isn't"),
    ("crat", 1s, "there's no frame named crat"),
  )
  var tree = scene()
  expect tree.set_gap_limit(frame, limit) fails error and "{error}" == sentence
}

test "a late pose shortens a dropout, or closes it" {
  var tree = scene()
  tree.set_gap_limit("cart", 4s)
  tree.record("cart", "world", at(5s), shifted(6.0, 4.0, 0.0))
  expect is_at(tree, "cart", "world", at(3.5s), shifted(4.0, 2.0, 0.0))
  expect refusal(tree, "cart", "world", at(7s)) == dropout("cart", "world", 7s, [5s, 10s], 4s)

  tree.record("cart", "world", at(9s), shifted(4.0, 6.0, 0.0))
  expect is_at(tree, "cart", "world", at(7s), shifted(5.0, 5.0, 0.0))
}

test "the first link to fail is named, whichever way it fails" {
  var tree = scene()
  tree.record("arm", "cart", at(0s), shifted(0.0, 0.0, 0.0))
  tree.record("arm", "cart", at(5s), shifted(0.0, 0.0, 5.0))
  expect is_at(tree, "arm", "world", at(0.5s), shifted(0.5, 0.0, 0.5))
  expect refusal(tree, "arm", "world", at(4s)) == silence(4s)
  expect refusal(tree, "arm", "world", at(6s)) is some(:outside_history(miss))
    and "{miss.link}" == "arm -> cart"

  tree.set_gap_limit("arm", 1s)
  expect refusal(tree, "arm", "world", at(4s)) == dropout("arm", "cart", 4s, [0s, 5s], 1s)

  // The source's side comes first.
  tree.record("drone", "world", at(0s), shifted(0.0, 0.0, 9.0))
  expect refusal(tree, "lidar", "drone", at(6s)) == silence()
  expect refusal(tree, "drone", "lidar", at(6s)) is some(:outside_history(_))
}

test "a crossing passes a dropout on" {
  tree = scene()
  crossing = tree.lookup_across("lidar", at(0.5s), "lidar", at(10.5s), anchor: "world")
  expect is_alike(crossing.transform, shifted(-1.5, -8.5, 0.0))

  (seen, asked) = each((6s, 10.5s), (0.5s, 6s))
  expect tree.lookup_across("lidar", at(seen), "lidar", at(asked), anchor: "world") fails error
    and error == silence()
}

fn docked() -> Tree {
  var tree = scene()
  tree.fix("dock", "world", shifted(2.0, 0.0, 0.0))
  expect tree.hand_over("cart", "dock", at(6s), :moving) fails error
    and error.reason == :no_lookup(silence())
  tree.hand_over("cart", "dock", at(11s), :moving)
  tree.record("cart", "dock", at(14s), shifted(0.0, 12.0, 0.0))
  tree
}

test "a handover passes a dropout on, and its pose can start one" {
  var tree = docked()
  expect refusal(tree, "cart", "dock", at(12s)) == dropout("cart", "dock", 12s, [11s, 14s], 1s)

  tree.set_gap_limit("cart", 3s)
  expect is_at(tree, "cart", "dock", at(12s), shifted(0.0, 10.0, 0.0))
  expect refusal(tree, "cart", "dock", at(6s)) == silence(limit: 3s)
}

test "a limit doesn't undo a handover that was made in what's now a dropout" {
  var tree = scene()
  tree.set_gap_limit("cart", none)
  tree.hand_over("lidar", "world", at(6s), :fixed)
  tree.set_gap_limit("cart", 1s)
  expect is_at(tree, "lidar", "world", at(7s), shifted(2.0, 4.0, 1.0))
  expect refusal(tree, "lidar", "world", at(6s)) == silence()
}

test "a limit stays through forgetting and detaching" {
  var tree = scene()
  tree.forget_before(at(6s))
  expect refusal(tree, "lidar", "world", at(6s)) == silence()
  expect is_at(tree, "lidar", "world", at(10.5s), shifted(2.0, 8.5, 1.0))

  expect tree.detach("cart")
  tree.record("cart", "world", at(20s), shifted(0.0, 0.0, 0.0))
  tree.record("cart", "world", at(22s), shifted(2.0, 0.0, 0.0))
  expect refusal(tree, "cart", "world", at(21s)) == dropout("cart", "world", 21s, [20s, 22s], 1s)
}

test "a root or a fixed frame keeps a limit until it moves" {
  var tree = scene()
  (frame, parent) = each(("world", "map"), ("lidar", "cart"))
  tree.set_gap_limit(frame, 2s)
  expect is_at(tree, "lidar", "cart", at(21s), shifted(0.0, 0.0, 1.0))

  if frame == "lidar" {
    tree.hand_over(frame, parent, at(20s), :moving)
  } else {
    tree.record(frame, parent, at(20s), shifted(0.0, 0.0, 1.0))
  }

  tree.record(frame, parent, at(23s), placed(1.0, 0.0, 1.0, 30.0))
  expect refusal(tree, frame, parent, at(21s)) == dropout(frame, parent, 21s, [20s, 23s], 2s)
}

test "a gap from one end of time to the other is measured to the microsecond" {
  first = try Moment.checked_from_micros(-(1 << 59))
  last = try Moment.checked_from_micros(1 << 59)
  var tree = Tree.new()
  for time in [first, last] { tree.record("cart", "world", time, shifted(1.0, 0.0, 0.0)) }

  tree.set_gap_limit("cart", last - first)
  expect is_at(tree, "cart", "world", at(0s), shifted(1.0, 0.0, 0.0))
  tree.set_gap_limit("cart", last - first - 1us)
  expect refusal(tree, "cart", "world", at(0s)) is some(:dropout(_))
}

test "an answer's span stops at the nearest dropouts" {
  var tree = scene()
  expect tree.lookup("lidar", "world", at(each(0s, 0.5s, 2s))).span == :between(at(0s), at(2s))
  expect tree.lookup("lidar", "world", at(each(10s, 11s))).span == :between(at(10s), at(11s))
  expect tree.lookup("lidar", "cart", at(6s)).span == :always

  // A pose with a dropout on each side answers for its own moment alone.
  tree.record("cart", "world", at(5s), shifted(6.0, 4.0, 0.0))
  expect tree.lookup("lidar", "world", at(5s)).span == :between(at(5s), at(5s))
  tree.set_gap_limit("cart", 4s)
  expect tree.lookup("lidar", "world", at(5s)).span == :between(at(0s), at(5s))
  tree.record("cart", "world", at(9s), shifted(4.0, 6.0, 0.0))
  expect tree.lookup("lidar", "world", at(5s)).span == :between(at(0s), at(11s))
}

test "two frames' span is the latest stretch that no dropout breaks" {
  var tree = scene()
  expect tree.span("lidar", "world") == :between(at(10s), at(11s))

  // The arm only meets the cart's history before the dropout, and the drone only inside it.
  for time in [1s, 5s] { tree.record("arm", "cart", at(time), shifted(0.0, 0.0, 1.0)) }
  for time in [3s, 9s] {
    tree.record("drone", "world", at(time), shifted(0.0, 0.0, 9.0))
  }

  expect tree.span("arm", "world") == :between(at(1s), at(2s))
  expect tree.span("drone", "cart") == :empty

  tree.set_gap_limit("arm", 1s)
  expect tree.span("world", "arm") == :between(at(1s), at(1s))
  tree.set_gap_limit("cart", none)
  expect tree.span("world", "arm") == :between(at(5s), at(5s))
}

test "a span runs across a handover, unless a dropout starts there" {
  var tree = docked()
  expect tree.span("cart", "dock") == :between(at(14s), at(14s))
  tree.set_gap_limit("cart", 3s)
  expect tree.span("cart", "dock") == :between(at(10s), at(14s))
  tree.set_gap_limit("cart", none)
  expect tree.span("cart", "dock") == :between(at(0s), at(14s))
}

fn outside_dock(time: Duration, first: Duration, last: Duration) -> LookupError {
  link = Link { frame: "cart", parent: "dock" }
  :outside_history(Miss { link, time: at(time), first: at(first), last: at(last) })
}

test "a refusal for a forgotten link gives a first moment that's answered" {
  var tree = Tree.new()
  for time in [10s, 11s] {
    tree.record("cart", "world", at(time), shifted(0.0, 0.0, 0.0))
  }

  tree.set_gap_limit("cart", 1s)
  tree.fix("dock", "world", shifted(2.0, 0.0, 0.0))
  tree.hand_over("cart", "dock", at(11s), :moving)
  for time in [14s, 15s] {
    tree.record("cart", "dock", at(time), shifted(0.0, 0.0, 0.0))
  }

  tree.forget_before(at(12s))

  expect refusal(tree, "cart", "world", at(5s)) == outside_dock(5s, 14s, 15s)
  expect tree.parent_at("cart", at(5s)) fails error
    and error == refusal(tree, "cart", "world", at(5s))
  expect is_at(tree, "cart", "world", at(14s), shifted(2.0, 0.0, 0.0))
  expect refusal(tree, "cart", "world", at(16s)) == outside_dock(16s, 11s, 15s)

  tree.set_gap_limit("cart", 3s)
  expect refusal(tree, "cart", "world", at(5s)) == outside_dock(5s, 11s + 1us, 15s)
}
