// Scenes in which several features meet, each with all of its answers worked out by hand.
import posetree { HandoverReason, Pose, Tree }
import ../test/helpers { at, is_at, second, shifted }

fn record_cart(edit tree: Tree, seconds: [Int]) {
  for n in seconds { tree.record("cart", "world", second(n), shifted(F64(n))) }
}

test "a handover with several faults is refused for the first" {
  var tree = Tree.new()
  record_cart(edit tree, [0, 2])
  tree.hand_over("cart", "world", second(2), :moving)
  record_cart(edit tree, [6])
  tree.fix("lid", "cart", shifted(0.0, 0.0, 1.0))

  (parent, n, reason) = each(
    ("shelf", 1, HandoverReason.no_lookup(:unknown_frame("shelf"))),
    ("lid", 1, HandoverReason.not_after_handover(second(2))),
    ("lid", 4, HandoverReason.before_pose(second(6))),
    ("lid", 6, HandoverReason.cycle),
  )
  expect tree.hand_over("cart", parent, second(n), each(:fixed, :moving)) fails error
    and error.reason == reason
  expect tree.names() == ["world", "cart", "lid"]
  expect is_at(tree, "lid", "world", second(4), shifted(4.0, 0.0, 1.0))
}

test "of two forgotten links, the one above the source is named" {
  var tree = Tree.new()
  for frame in ["cup", "box", "tray"] { tree.fix(frame, "world", Pose.identity()) }
  tree.hand_over("cup", "tray", second(2), :fixed)
  tree.hand_over("box", "tray", second(4), :fixed)
  tree.record("spoon", "cup", second(10), Pose.identity())
  tree.forget_before(second(6))

  onward = try Moment.checked_from_micros(1 << 59)
  (source, target, n, link, first, last) = each(
    ("spoon", "box", 1, "cup -> tray", second(2) + 1us, onward),
    ("box", "spoon", 1, "box -> tray", second(4) + 1us, onward),
    ("spoon", "box", 3, "box -> tray", second(4) + 1us, onward),
    ("spoon", "box", 5, "spoon -> cup", second(10), second(10)),
  )
  expect tree.lookup(source, target, second(n)) fails :outside_history(miss)
    and ("{miss.link}", miss.first, miss.last) == (link, first, last)
}

test "a connection that's forgotten no longer gives a span" {
  var tree = Tree.new()
  for frame in ["table", "truck"] { tree.fix(frame, "world", Pose.identity()) }
  tree.fix("box", "table", Pose.identity())
  tree.hand_over("box", "truck", second(4), :fixed)
  expect tree.detach("truck")
  expect tree.span("box", "table") == :until(second(4))

  tree.forget_before(second(6))
  expect tree.span("box", "table") fails :disconnected(ends)
    and (ends.source_root, ends.target_root) == ("truck", "world")
  expect tree.span("box", "truck") == :since(second(4) + 1us)
}

test "a rest is no dropout" {
  var tree = Tree.new()
  record_cart(edit tree, [0, 1])
  tree.set_gap_limit("cart", 1s)
  tree.hand_over("cart", "world", second(1), :fixed)
  tree.hand_over("cart", "world", second(100), :moving)
  tree.record("cart", "world", second(101), shifted(3.0))

  expect tree.span("cart", "world") == :between(second(0), second(101))
  expect is_at(tree, "cart", "world", second(50), shifted(1.0))
  expect tree.lookup("cart", "world", second(50)).span == :between(second(1) + 1us, second(100))
  expect is_at(tree, "cart", "world", at(100.5s), shifted(2.0))
  expect tree.lookup("cart", "world", at(100.5s)).span == :between(second(100) + 1us, second(101))
}

test "late poses close dropouts once most of a history is forgotten" {
  var tree = Tree.new()
  record_cart(edit tree, List.filled_by(100, i => 2 * i))
  tree.set_gap_limit("cart", 1s)
  tree.forget_before(second(195))
  expect record_cart(edit tree, [192]) fails error and error.reason == :forgotten(second(192))

  record_cart(edit tree, [193, 195])
  expect is_at(tree, "cart", "world", at(194.5s), shifted(194.5))
  expect tree.lookup("cart", "world", at(194.5s)).span == :between(second(193), second(196))
  expect tree.span("cart", "world") == :between(second(198), second(198))

  record_cart(edit tree, [197])
  expect tree.span("cart", "world") == :between(second(193), second(198))
}

test "a long route has both kinds of span" {
  var tree = Tree.new()
  for n in 1..=90 {
    if n == 50 {
      for time in [0, 1, 5, 6, 7] { tree.record("key 50", "key 49", second(time), shifted(1.0)) }
    } else {
      tree.fix("key {n}", "key {n - 1}", shifted(1.0))
    }
  }

  tree.set_gap_limit("key 50", 1s)
  tree.hand_over("key 80", "key 0", at(6.5s), :fixed)
  expect tree.lookup("key 90", "key 0", second(3)) fails :dropout(dropout)
    and ("{dropout.link}", dropout.start, dropout.end) == ("key 50 -> key 49", second(1), second(5))

  for n in [6, 9] {
    expect is_at(tree, "key 90", "key 0", second(n), shifted(90.0))
  }

  before = tree.lookup("key 90", "key 0", second(6))
  expect before.links.size == 90 and before.span == :between(second(5), at(6.5s))
  after = tree.lookup("key 90", "key 0", second(9))
  expect after.links.size == 11 and after.span == :since(at(6.5s) + 1us)

  expect tree.span("key 90", "key 0") == :since(second(5))
  expect tree.span("key 90", "key 70") == :until(second(7))
}

test "a late pose for a carrier makes its load jump" {
  var tree = Tree.new()
  record_cart(edit tree, [0, 2])
  tree.fix("box", "world", shifted(5.0))
  tree.hand_over("box", "cart", second(1), :fixed)
  tree.record("cart", "world", second(1), shifted(0.0))

  (time, x) = each((1s, 5.0), (1.25s, 4.5), (2s, 6.0))
  expect is_at(tree, "box", "world", at(time), shifted(x))
  expect tree.span("box", "world") == :until(second(2))
}
