// Handovers, as a user of the package sees them.
import posetree { Answer, Link, LinkKind, Pose, Span, Tree }
import ../test/helpers { has_same_bits, is_alike, is_at, placed, route, scaled, second, shifted }

fn scene() -> Tree {
  var tree = Tree.new()
  tree.fix("table", "world", shifted(2.0, 0.0, 0.0))
  tree.fix("box", "table", shifted(1.0, 0.0, 1.0))
  tree.record("gripper", "world", second(0), shifted(0.0, 0.0, 2.0))
  tree.record("gripper", "world", second(4), shifted(2.0, 0.0, 2.0))
  tree.record("gripper", "world", second(8), shifted(2.0, 4.0, 2.0))
  tree.record("gripper", "world", second(12), placed(2.0, 4.0, 2.0, 90.0))
  tree
}

fn picked(kind: LinkKind = :fixed) -> Tree {
  var tree = scene()
  tree.hand_over("box", "gripper", second(4), kind)
  tree
}

fn put_down() -> Tree {
  var tree = picked()
  tree.hand_over("box", "table", second(12), :fixed)
  tree
}

fn handover_outcome(tree: Tree, frame: Str, parent: Str, n: Int) -> Text {
  var changed = copy tree
  changed.hand_over(frame, parent, second(n), :fixed) catch e { return "{e}" }
  "accepted"
}

test "a box that's picked up is on the table until then, and follows the gripper after" {
  tree = picked()
  before = tree.lookup("box", "world", second(each(2, 4)))
  expect is_alike(before.transform, shifted(3.0, 0.0, 1.0)) and before.span == :until(second(4))
  expect route(before) == "box -> table, table -> world"

  after = tree.lookup("box", "world", second(6))
  expect is_alike(after.transform, shifted(3.0, 2.0, 1.0))
  expect route(after) == "box -> gripper, gripper -> world"
  expect after.span == :between(second(4) + 1us, second(12))

  expect tree.lookup("box", "world", second(13)) fails :outside_history(miss)
    and "{miss.link}" == "gripper -> world"
  held = tree.lookup("box", "gripper", second(13))
  expect is_alike(held.transform, shifted(1.0, 0.0, -1.0)) and held.span == :since(second(4) + 1us)
}

test "a box that's put down stays there, and its past is kept" {
  var tree = put_down()
  expect is_at(tree, "box", "table", second(20), placed(0.0, 5.0, 1.0, 90.0))
  expect tree.lookup("box", "table", second(20)).span == :since(second(12) + 1us)
  expect is_at(tree, "box", "table", second(2), shifted(1.0, 0.0, 1.0))

  crossing = tree.lookup_across("box", second(2), "box", second(20), anchor: "world")
  expect is_alike(crossing.transform, placed(-5.0, -1.0, 0.0, -90.0))
  expect tree.hand_over("box", each("table", "gripper"), second(12), :fixed) fails error
    and error.reason == :not_after_handover(second(12))
}

test "fixing concerns only the latest link" {
  var tree = put_down()
  tree.fix("box", "table", shifted(0.0, 6.0, 1.0))
  expect is_at(tree, "box", "table", second(20), shifted(0.0, 6.0, 1.0))
  time = second(each(2, 6))
  expect tree.lookup("box", "table", time) == put_down().lookup("box", "table", time)
  expect tree.fix("box", "gripper", Pose.identity()) fails error
    and error.reason == :other_parent("table")
}

test "children go along" {
  var tree = scene()
  tree.fix("lid", "box", shifted(0.0, 0.0, 0.5))
  tree.hand_over("box", "gripper", second(4), :fixed)
  expect is_at(tree, "lid", "world", second(6), shifted(3.0, 2.0, 1.5))
  expect tree.lookup("lid", "box", second(6)).span == :always
}

test "a moving link starts where the frame was, and awaits more poses" {
  var tree = picked(:moving)
  expect tree.lookup("box", "gripper", second(5)) fails :outside_history(miss)
    and "{miss.link}" == "box -> gripper"
  tree.record("box", "gripper", second(6), shifted(1.0, 0.0, -3.0))
  expect is_at(tree, "box", "gripper", second(5), shifted(1.0, 0.0, -2.0))
  expect tree.lookup("box", "gripper", second(5)).span == :between(second(4) + 1us, second(6))

  (named, n, actual) = each(("table", 5, "gripper"), ("gripper", 4, "table"))
  expect tree.record("box", named, second(n), Pose.identity()) fails error
    and error.reason == :other_parent(actual)
}

test "a moving link can only be ended at its last pose" {
  var tree = picked(:moving)
  tree.record("box", "gripper", second(6), shifted(1.0, 0.0, -3.0))
  expect tree.hand_over("box", "table", second(5), :fixed) fails error
    and error.reason == :before_pose(second(6))
  expect tree.hand_over("box", "table", second(8), :fixed) fails error
    and error.reason is :no_lookup(:outside_history(miss))
    and "{miss.link}" == "box -> gripper"

  tree.hand_over("box", "table", second(6), :fixed)
  expect is_at(tree, "box", "table", second(7), shifted(1.0, 2.0, -1.0))
}

test "a ball comes to rest, and a late pose still reaches its earlier link" {
  late = shifted(1.0, 1.0, 0.0)
  last = scaled(shifted(4.0, -0.0, 0.0), each(1.0, 0.9995))
  var tree = scene()
  tree.record("ball", "world", second(0), shifted(0.0, 0.0, 0.0))
  tree.record("ball", "world", second(4), last)
  tree.hand_over("ball", "world", second(4), :fixed)
  tree.record("ball", "world", second(2), late)
  for (n, pose) in [(2, late), (4, last), (100, last)] {
    expect has_same_bits(tree.lookup("ball", "world", second(n)).transform, pose)
  }

  expect is_at(tree, "ball", "world", second(3), shifted(2.5, 0.5, 0.0))
  expect tree.record("ball", "world", second(5), late) fails error
    and error.reason == :already_fixed
}

test "a new link's pose is never recomputed" {
  var tree = put_down()
  tree.fix("table", "world", shifted(9.0, 0.0, 0.0))
  expect is_at(tree, "box", "gripper", second(6), shifted(1.0, 0.0, -1.0))
  expect is_at(tree, "box", "table", second(20), placed(0.0, 5.0, 1.0, 90.0))
}

// B carries A from 10s to 12s.
fn carried() -> Tree {
  var tree = Tree.new()
  tree.fix("A", "world", shifted(1.0, 0.0, 0.0))
  tree.fix("B", "world", shifted(0.0, 1.0, 0.0))
  tree.hand_over("A", "B", second(10), :fixed)
  tree.hand_over("A", "world", second(12), :fixed)
  tree
}

test "two frames may carry each other, but not at once" {
  var tree = carried()
  expect tree.hand_over("B", "A", second(each(5, 11)), :fixed) fails error
    and error.reason == :cycle
  tree.hand_over("B", "A", second(12), :fixed)
  expect is_at(tree, "B", "A", second(13), shifted(-1.0, 1.0, 0.0))
  expect route(tree.lookup("B", "A", second(13))) == "B -> A"
}

test "a first link is refused if it makes a loop at any moment" {
  var tree = carried()
  expect tree.detach("B")
  expect tree.fix("B", "A", Pose.identity()) fails error and error.reason == :cycle
  expect tree.record("B", "A", second(20), Pose.identity()) fails error and error.reason == :cycle

  // B could be looked up in A at 12s, and they're apart after that, but this is a first link too.
  expect tree.hand_over("B", "A", second(12), :fixed) fails error and error.reason == :cycle
}

test "detaching drops all of a frame's links" {
  var tree = put_down()
  expect tree.detach("box")
  expect tree.lookup("box", "world", second(each(2, 6, 20))) fails :disconnected(_)
  tree.fix("box", "gripper", Pose.identity())
  expect tree.lookup("box", "gripper", second(0)).span == :always
}

test "a handover at the last moment there is changes no answer, and can't make a loop" {
  end = try Moment.checked_from_micros(1 << 59)
  var tree = scene()
  expect tree.hand_over("table", "box", end, :fixed) fails error and error.reason == :cycle
  tree.hand_over("box", "world", end, each(:fixed, :moving))
  expect route(tree.lookup("box", "world", end)) == "box -> table, table -> world"
  expect tree.parent("box") == "world"
}

test "each refusal of a handover is a sentence" {
  start = "can't hand box over to"
  expect handover_outcome(scene(), "box", "shelf", 4)
    == "{start} shelf at 1970-01-01T00:00:04.000Z: there's no frame named shelf"
  expect handover_outcome(scene(), "box", "box", 4)
    == "{start} box at 1970-01-01T00:00:04.000Z: box would be its own ancestor"
  expect handover_outcome(picked(), "box", "table", 3)
    == "{start} table at 1970-01-01T00:00:03.000Z: it was last handed over at 1970-01-01T00:00:04.000Z"
  expect handover_outcome(scene(), "gripper", "table", 3)
    .ends_with(": it has a later pose, at 1970-01-01T00:00:12.000Z")
}

test "two frames' span runs across handovers" {
  expect picked().span("box", "world") == :until(second(12))
  expect put_down().span("box", "world") == :always and put_down().span("world", "box") == :always
  expect picked().span("box", "gripper") == :since(second(0))
}

test "two frames' span is the latest stretch, even if a gap of one moment comes before it" {
  var tree = picked(:moving)
  expect tree.span("box", "world") == :until(second(4))

  // The cart is first seen after the box is on it.
  tree = scene()
  tree.fix("cart", "world", Pose.identity())
  tree.hand_over("box", "cart", second(4), :fixed)
  expect tree.detach("cart")
  (seen, expected) =
    each((1us, Span.until(second(9))), (2us, Span.between(second(4) + 2us, second(9))))
  for time in [second(4) + seen, second(9)] { tree.record("cart", "world", time, Pose.identity()) }
  expect tree.span("box", "world") == expected
}

test "frames have a span if they were ever connected, and else their latest roots" {
  var tree = picked()
  expect tree.detach("gripper")
  expect tree.span("box", "world") == :until(second(4))
  expect tree.span("box", "gripper") == :since(second(4) + 1us)

  tree.record("drone", "world", second(9), Pose.identity())
  expect tree.span("box", "drone") == :empty

  tree.fix("lander", "moon", Pose.identity())
  expect tree.span("box", "lander") fails :disconnected(ends) and ends.source_root == "gripper"
  expect tree.lookup("box", "lander", second(2)) fails :disconnected(ends)
    and ends.source_root == "world"
}

test "a frame's parent can be asked for at a moment, and is otherwise the latest" {
  tree = put_down()
  (n, parent) = each((4, "table"), (12, "gripper"), (13, "table"))
  expect tree.parent_at("box", second(n)) == parent and picked().parent("box") == "gripper"
  expect tree.parent_at(each("world", "moon"), second(n)) is none
}

test "forgetting drops a link only once it has ended" {
  var tree = picked()
  tree.fix("lid", "box", shifted(0.0, 0.0, 0.5))
  before = tree.lookup("box", "world", second(6)).transform
  tree.forget_before(second(4))
  expect is_at(tree, "box", "table", second(2), shifted(1.0, 0.0, 1.0))

  tree.forget_before(each(second(4) + 1us, second(6)))
  expect has_same_bits(tree.lookup("box", "world", second(6)).transform, before)
  expect tree.lookup("box", "table", second(2)) fails :outside_history(miss)
    and "{miss.link}" == "box -> gripper"
  expect tree.lookup("box", "gripper", second(4)) fails :outside_history(miss)
    and "{miss.link}" == "box -> gripper"
  expect tree.lookup("world", "lid", second(2)) fails :outside_history(miss)
    and "{miss.link}" == "box -> gripper"
  expect tree.parent_at("box", second(2)) fails :outside_history(miss)
    and "{miss.link}" == "box -> gripper"
  expect tree.record("box", each("table", "gripper"), second(2), Pose.identity()) fails error
    and error.reason == :forgotten(second(4))
  expect is_at(tree, "lid", "box", second(2), shifted(0.0, 0.0, 0.5))
  expect tree.span("box", "world") == :between(second(4) + 1us, second(12))
  expect tree.hand_over("box", "lid", second(3), :fixed) fails error
    and error.reason == :not_after_handover(second(4))
}

test "a refusal for a dropped link says what the oldest remaining one answers for" {
  var slipping = picked(:moving)
  slipping.record("box", "gripper", second(6), shifted(1.0, 0.0, -3.0))
  from_start = "runs from 1970-01-01T00:00:04.000001Z"
  (start, extent) = each(
    (picked(), "{from_start} onward"),
    (put_down(), "{from_start} to 1970-01-01T00:00:12.000Z"),
    (slipping, "{from_start} to 1970-01-01T00:00:06.000Z"),
    (picked(:moving), "has had no pose since 1970-01-01T00:00:04.000Z"),
  )

  var tree = start
  tree.forget_before(second(5))
  expect tree.lookup("box", "table", second(4)) fails error
    and "{error}"
      == "1970-01-01T00:00:04.000Z is 0.001ms before the history of box -> gripper, which {extent}"
}

// The box is recorded on the table and then picked up, and all that's forgotten.
fn long_ago() -> Tree {
  var tree = scene()
  expect tree.detach("box")
  for n in [2, 4] {
    tree.record("box", "table", second(n), shifted(1.0, 0.0, 1.0))
  }

  tree.hand_over("box", "gripper", second(4), :fixed)
  tree.forget_before(second(6))
  tree
}

test "no new link can answer in place of a pose whose link was forgotten" {
  var tree = long_ago()
  tree.fix("lid", "box", Pose.identity())
  tree.fix("room", "world", Pose.identity())
  expect tree.detach("table")
  tree.fix("table", "room", Pose.identity())

  upper = each("table", "room")
  expect tree.detach(upper)
  expect tree.fix(upper, each("box", "lid"), Pose.identity()) fails error and error.reason == :cycle
  expect tree.lookup("box", "table", second(2)) fails :outside_history(miss)
    and "{miss.link}" == "box -> gripper"

  expect tree.detach("box")
  tree.fix(upper, "box", Pose.identity())
}

test "nor can a handover from before then, by way of a frame that goes under the box later" {
  var tree = long_ago()
  for frame in ["hook", "rail"] { tree.fix(frame, "world", Pose.identity()) }
  tree.hand_over("hook", "rail", second(1), :fixed)
  expect tree.detach("rail")
  tree.fix("rail", "box", Pose.identity())
  expect tree.hand_over("table", "hook", second(1), :fixed) fails error and error.reason == :cycle
}

test "a forgotten link forbids nothing after its end, and nothing at all if it was fixed" {
  var tree = long_ago()
  tree.hand_over("table", "box", second(6), :fixed)
  expect tree.parent_at("table", second(7)) == "box"

  tree = carried()
  tree.forget_before(second(13))
  expect tree.detach("B")
  tree.fix("B", "A", Pose.identity())
}
