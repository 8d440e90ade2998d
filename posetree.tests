import vectors { vec3 }
import ./test/helpers { Seed, is_alike, is_near, placed, refusal, scaled, second, shifted, vector }

fn still() -> Pose { Pose.identity() }

// Returns the sentence that a change is refused with, or else "accepted".
fn outcome(tree: Tree, change: fn(edit Tree) fails RecordError) -> Text {
  var changed = copy tree
  change(edit changed) catch e {
    expect changed.ids == tree.ids and changed.frames == tree.frames
    return "{e}"
  }

  "accepted"
}

fn cart_with_arm() -> Tree {
  var tree = Tree.new()
  tree.fix("arm", "cart", still())
  tree.record("cart", "world", second(1), still())
  tree
}

test "frames come into being as they're mentioned, from either end" {
  tree = cart_with_arm()
  expect tree.names() == ["cart", "arm", "world"]
  expect tree.parent("arm") == "cart" and tree.parent("cart") == "world"
  expect tree.parent("world") is none and tree.parent("moon") is none
}

test "a frame can't become its own ancestor" {
  tree = cart_with_arm()
  expect outcome(tree, (edit t) => t.fix("world", "arm", still()))
    == "can't record world -> arm: world would be its own ancestor"
  expect outcome(tree, (edit t) => t.record("moon", "moon", second(1), still()))
    == "can't record moon -> moon: moon would be its own ancestor"
}

test "a frame keeps its parent" {
  expect outcome(cart_with_arm(), (edit t) => t.record("cart", "dock", second(2), still()))
    == "can't record cart -> dock: cart already has the parent world"
}

test "a link is fixed or moving, and not both" {
  tree = cart_with_arm()
  expect outcome(tree, (edit t) => t.record("arm", "cart", second(1), still()))
    == "can't record arm -> cart: the link is fixed, so it has no history"
  expect outcome(tree, (edit t) => t.fix("cart", "world", still()))
    == "can't record cart -> world: the link moves, and fixing it would lose its history"
}

test "a moment has only one pose" {
  tree = cart_with_arm()
  expect outcome(tree, (edit t) => t.record("cart", "world", second(1), still())) == "accepted"
  expect outcome(tree, (edit t) => t.record("cart", "world", second(1), shifted(1.0, 0.0, 0.0)))
    == "can't record cart -> world: it already has a different pose at 1970-01-01T00:00:01.000Z"
}

test "a pose that isn't one is refused, and leaves no frame behind" {
  lost = shifted(0.0, each(F64.nan(), F64.infinity()), 0.0)
  unset = Pose { ..still(), turn: Rotation { parts: [0.0; 4] } }
  (pose, reason) = each(
    (lost, "the position isn't finite"),
    (unset, "the rotation isn't a quaternion of length 1"),
  )
  expect outcome(Tree.new(), (edit t) => t.fix("a", "b", pose)) == "can't record a -> b: {reason}"
  expect outcome(Tree.new(), (edit t) => t.record("a", "b", second(1), pose))
    == "can't record a -> b: {reason}"
}

test "a quaternion's length can be off by a thousandth, and no more" {
  sign = each(1.0, -1.0)
  close = scaled(placed(0.0, 0.0, 0.0, 50.0), sign * each(0.99901, 1.00099))
  far = scaled(placed(0.0, 0.0, 0.0, 50.0), sign * each(0.99899, 1.00101))
  expect outcome(Tree.new(), (edit t) => t.fix("a", "b", close)) == "accepted"
  expect outcome(Tree.new(), (edit t) => t.fix("a", "b", far))
    == "can't record a -> b: the rotation isn't a quaternion of length 1"
}

test "no floats at all make a lookup panic, or answer with one that isn't finite" (
  a: Pose,
  b: Pose,
  turn: Seed,
) {
  var tree = Tree.new()
  for n, pose in [a, b, Pose { ..a, turn: turn.pose().turn }, Pose { ..b, turn: still().turn }] {
    tree.record("probe", "world", second(2 * n), pose) catch _ {}
  }

  for n in 0..8 {
    answer = tree.lookup("world", "probe", second(n)) catch _ { continue }
    expect answer.transform.at.is_finite() and poses.is_rotation(answer.transform.turn)
  }
}

// The cart drives along x from second 0 to 10, and the arm on it turns from second 4 to 12.
fn workshop() -> Tree {
  var tree = Tree.new()
  tree.record("cart", "world", second(0), shifted(0.0, 0.0, 0.0))
  tree.record("cart", "world", second(10), shifted(10.0, 0.0, 0.0))
  tree.record("arm", "cart", second(4), placed(0.0, 0.0, 1.0, 0.0))
  tree.record("arm", "cart", second(12), placed(0.0, 0.0, 1.0, 120.0))
  tree.fix("sensor", "arm", shifted(2.0, 0.0, 0.0))
  tree.fix("tray", "cart", placed(-1.0, 0.0, 0.0, 90.0))
  tree.fix("dock", "world", shifted(0.0, 5.0, 0.0))
  tree
}

test "a span is the overlap of the moving links on the route" {
  tree = workshop()
  expect tree.span("sensor", "dock") == :between(second(4), second(10))
  expect tree.span("dock", "sensor") == :between(second(4), second(10))
  expect tree.span("sensor", "tray") == :between(second(4), second(12))
  expect tree.span("sensor", "arm") == :always and tree.span("cart", "cart") == :always
}

test "histories that only touch share one moment, and those that don't share none" {
  var tree = workshop()
  tree.record("gripper", "arm", second(10), still())
  tree.record("drone", "world", second(11), still())
  expect tree.span("gripper", "world") == :between(second(10), second(10))
  expect tree.span("drone", "cart") == :empty and tree.span("sensor", "drone") == :empty
}

test "a span has both of its ends and nothing beyond them" {
  span = Span.between(second(4), second(10))
  expect span.has(each(second(4), second(7), second(10)))
  expect not span.has(each(second(4) - 1us, second(10) + 1us))
  expect Span.always.has(second(4)) and not Span.empty.has(second(4))
  expect "{span}" == "1970-01-01T00:00:04.000Z to 1970-01-01T00:00:10.000Z"
  expect "{Span.always}" == "always" and "{Span.empty}" == "never"
}

test "an unknown frame is named, even if it's both ends" {
  expect workshop().span("senser", each("world", "senser")) fails :unknown_frame("senser")
  expect workshop().span("world", "senser") fails :unknown_frame("senser")
  expect "{try refusal(workshop(), "senser", "world", second(5))}"
    == "there's no frame named senser"
}

test "any text is a name, and names are compared byte for byte" {
  names = ["", " ", "cart", "Cart", "cart ", "/cart", "\u{e9}", "e\u{301}", "a -> b"]
  var tree = Tree.new()
  for i, name in names { tree.fix(name, "world", shifted(F64(i), 0.0, 0.0)) }
  for i, name in names {
    expect tree.lookup(name, "world", second(0)).transform == shifted(F64(i), 0.0, 0.0)
  }

  expect tree.lookup("CART", "World", second(0)) fails :unknown_frame("CART")
}

test "frames in separate trees are refused, with their roots" {
  var tree = workshop()
  tree.fix("lander", "moon", still())
  _ = tree.span("sensor", "lander") catch e {
    expect "{e}" == "sensor and lander have no common ancestor: their roots are world and moon"
    return
  }

  expect false
}

fn link(frame: Str, parent: Str) -> Link { Link { frame, parent } }

test "a point on the sensor is followed up the arm and the cart, and down to the dock" {
  // The cart is at x = 6, and the arm has turned 30 degrees.
  answer = workshop().lookup("sensor", "dock", second(6))
  expect is_near(answer.convert(vec3(2.0, 0.0, 0.5)), vec3(6.0 + 12.0.sqrt(), -3.0, 1.5))
  expect answer.ancestor == "world" and answer.span == :between(second(4), second(10))
  expect answer.links
    == [link("sensor", "arm"), link("arm", "cart"), link("cart", "world"), link("dock", "world")]
}

test "the way back undoes the way there, through the same links" {
  there = workshop().lookup("sensor", "dock", second(6))
  back = workshop().lookup("dock", "sensor", second(6))
  expect is_near(back.convert(there.convert(vec3(1.0, 2.0, 3.0))), vec3(1.0, 2.0, 3.0))
  expect back.links == there.links.reversed()
}

test "a frame is where it is, at any time" {
  expect workshop().lookup("arm", "arm", second(-99))
    == Answer { transform: Pose.identity(), ancestor: "arm", links: [], span: :always }
}

test "a moment outside a link's history is refused, naming that link" {
  tree = workshop()
  late = Miss { link: link("cart", "world"), time: second(11), first: second(0), last: second(10) }
  expect tree.lookup("sensor", "dock", second(11)) fails :outside_history(miss) and miss == late
  expect "{try refusal(tree, "dock", "sensor", second(4) - 250ms)}"
    == "1970-01-01T00:00:03.750Z is 250ms before the history of arm -> cart, "
      + "which runs from 1970-01-01T00:00:04.000Z to 1970-01-01T00:00:12.000Z"
}

test "of several links that miss a moment, the lowest on the source's side is named" {
  var tree = workshop()
  tree.record("drone", "world", second(0), still())
  tree.record("gimbal", "drone", second(0), still())
  (source, target, time, named) = each(
    ("sensor", "gimbal", 13, "arm"),
    ("sensor", "gimbal", 11, "cart"),
    ("gimbal", "sensor", 13, "gimbal"),
    ("drone", "sensor", 13, "drone"),

    // With nothing missing on the source's side, it's the lowest on the target's.
    ("dock", "sensor", 13, "arm"),
    ("sensor", "gimbal", 5, "gimbal"),
  )
  expect tree.lookup(source, target, second(time)) fails :outside_history(miss)
    and miss.link.frame == named
}

test "a link above the common ancestor isn't needed, and changes nothing" {
  var tree = workshop()
  before = tree.lookup("sensor", "tray", second(11))
  expect before.ancestor == "cart"

  tree.record("cart", "world", second(11), placed(1e300, 0.0, 0.0, 17.0))
  tree.record("world", "galaxy", second(-5), placed(1e300, 0.0, 0.0, 17.0))
  expect tree.lookup("sensor", "tray", second(11)) == before
}

test "moving the cart to another parent changes no answer or refusal on the cart" {
  before = workshop()
  var tree = workshop()
  expect tree.detach("cart")
  tree.record("cart", "ferry", second(99), placed(1e300, 0.0, 0.0, 17.0))
  tree.fix("ferry", "dock", still())

  expect tree.lookup("sensor", "tray", second(5)) == before.lookup("sensor", "tray", second(5))
  expect refusal(tree, "sensor", "tray", second(1)) == refusal(before, "sensor", "tray", second(1))
  expect tree.lookup_across("sensor", second(5), "sensor", second(9), anchor: "tray")
    == before.lookup_across("sensor", second(5), "sensor", second(9), anchor: "tray")
}

test "a recorded pose comes back to the bit, even if it isn't tidy" {
  untidy = Pose {
    turn: Rotation { parts: [-0.0, 0.0, -0.707, -0.707] },
    at: vec3(-0.0, 5e-324, 1e308),
  }

  var tree = workshop()
  tree.record("arm", "cart", second(7), untidy)
  tree.fix("sensor", "arm", untidy)
  expect poses.is_identical(tree.lookup("arm", "cart", second(7)).transform, untidy)
  expect poses.is_identical(tree.lookup("sensor", "arm", second(0)).transform, untidy)

  crossing = tree.lookup_across("arm", second(7), "cart", second(7), anchor: each("arm", "cart"))
  expect poses.is_identical(crossing.transform, untidy)
}

// Only an answer of one link has a quaternion that nothing has normalized yet.
test "convert doesn't stretch a point when a recorded quaternion's length is a little off" (
  seed: Seed,
  point: [i8; 3],
) {
  expected = seed.pose().transform_point(vector(point))
  for length in [0.9991, 1.0009] {
    var tree = Tree.new()
    tree.record("arm", "cart", second(1), scaled(seed.pose(), length))
    expect is_near(tree.lookup("arm", "cart", second(1)).convert(vector(point)), expected)
    for anchor in ["arm", "cart"] {
      crossing = tree.lookup_across("arm", second(1), "cart", second(1), anchor)
      expect is_near(crossing.convert(vector(point)), expected)
    }
  }
}

// An F64 in the millions is only good to 1e-9, so turning either position before the two are
// subtracted would show. The offset is in eighths, which adding it to such a number doesn't round.
test "two frames that are close together lose nothing by being millions of metres out" (
  drone: Seed,
  rover: Seed,
) {
  site = vec3(5e6 + 0.1, -4.4e6, 6.3e6)
  offset = vector(drone.at) / 8.0
  var tree = Tree.new()
  tree.record("drone", "map", second(1), Pose { ..drone.pose(), at: site + offset })
  tree.fix("rover", "map", Pose { ..rover.pose(), at: site })

  undo = rover.pose().turn.inverse()
  expected = Pose { turn: undo.times(drone.pose().turn), at: undo.rotate(offset) }
  expect is_alike(tree.lookup("drone", "rover", second(1)).transform, expected, 1e-12)
  expect is_alike(tree.lookup("rover", "drone", second(1)).transform, expected.inverse(), 1e-12)

  // Each half of a crossing is rounded as a whole pose in the anchor, so it can't do as well.
  crossing = tree.lookup_across("drone", second(1), "rover", second(2), anchor: "map")
  expect is_alike(crossing.transform, expected, 1e-7)
}

test "a point that isn't finite converts to one that isn't" {
  bad = each(F64.nan(), F64.infinity(), -F64.infinity())
  point = each(vec3(bad, 1.0, 1.0), vec3(1.0, bad, 1.0), vec3(1.0, 1.0, bad))
  target = each("sensor", "arm", "dock")
  tree = workshop()
  expect not tree.lookup("sensor", target, second(6)).convert(point).is_finite()

  crossing = tree.lookup_across("sensor", second(6), target, second(7), anchor: "sensor")
  expect not crossing.convert(point).is_finite()
}

test "an answer too large for a float is refused" {
  var tree = Tree.new()
  tree.fix("east", "world", shifted(1e308, 0.0, 0.0))
  tree.record("comet", "world", second(0), shifted(-1e308, 0.0, 0.0))
  tree.record("comet", "world", second(2), placed(1e308, 0.0, 0.0, 90.0))
  expect tree.lookup("comet", "east", second(each(0, 1))) fails :overflow
  expect "{try refusal(tree, "comet", "east", second(0))}"
    == "the answer, or a step on the way to it, is too large for an F64"
}

test "a refusal doesn't blame the answer when only a step on the way is too large" {
  // Halfway, the comet is at the origin. It's the distance between its poses that doesn't fit.
  var tree = Tree.new()
  tree.record("comet", "world", second(0), shifted(-1e308, 0.0, 0.0))
  tree.record("comet", "world", second(2), shifted(1e308, 0.0, 0.0))
  expect "{try refusal(tree, "comet", "world", second(1))}"
    == "the answer, or a step on the way to it, is too large for an F64"
}

test "an answer that's huge, but fits in a float, isn't refused" {
  var tree = Tree.new()
  tree.fix("east", "world", shifted(8e307, 0.0, 0.0))
  tree.fix("lamp", "east", shifted(0.0, 8e307, 0.0))
  tree.record("comet", "world", second(0), shifted(-8e307, 0.0, 0.0))
  tree.record("comet", "world", second(2), shifted(8e307, 0.0, 0.0))
  expect tree.lookup("lamp", "world", second(0)).transform.at == vec3(8e307, 8e307, 0.0)
  expect tree.lookup("comet", "east", second(0)).transform.at == vec3(-1.6e308, 0.0, 0.0)
  expect tree.lookup("comet", "east", second(1)).transform.at == vec3(-8e307, 0.0, 0.0)

  crossing = tree.lookup_across("comet", second(0), "comet", second(2), anchor: "world")
  expect crossing.transform.at == vec3(-1.6e308, 0.0, 0.0)
}

test "a landmark falls behind a moving cart, and its cargo doesn't" {
  tree = workshop()
  ahead = vec3(3.0, 0.0, 0.0)
  landmark = tree.lookup_across("cart", second(1), "cart", second(9), anchor: "world")
  expect is_near(landmark.convert(ahead), vec3(-5.0, 0.0, 0.0))

  cargo = tree.lookup_across("cart", second(1), "cart", second(9), anchor: "tray")
  expect is_near(cargo.convert(ahead), ahead)
}

test "each half of a crossing has its own moment, links and span" {
  // The sensor was at (6, 0, 1). By second 10 the tray is at (9, 0, 0), facing along y.
  crossing = workshop().lookup_across("sensor", second(4), "tray", second(10), anchor: "world")
  expect is_near(crossing.convert(Point.zero()), vec3(0.0, 3.0, 1.0))
  expect crossing.source_to_anchor.span == :between(second(4), second(10))
  expect crossing.anchor_to_target.span == :between(second(0), second(10))
  expect crossing.anchor_to_target.links == [link("cart", "world"), link("tray", "cart")]
}

test "a crossing is refused if either half is" {
  tree = workshop()
  expect tree.lookup_across(
    "sensor",
    second(1),
    "tray",
    second(5),
    anchor: "world",
  ) fails :outside_history(Miss { link: Link { frame: "arm", .. }, .. })
  expect tree.lookup_across(
    "sensor",
    second(5),
    "tray",
    second(11),
    anchor: "world",
  ) fails :outside_history(Miss { link: Link { frame: "cart", .. }, .. })
  expect tree.lookup_across(
    "cart",
    second(5),
    "cart",
    second(5),
    anchor: "map",
  ) fails :unknown_frame("map")
}

test "a crossing too large for a float is refused, though each half fits" {
  var tree = Tree.new()
  tree.record("comet", "world", second(0), shifted(-1e308, 0.0, 0.0))
  tree.record("comet", "world", second(1), shifted(1e308, 0.0, 0.0))
  expect tree.lookup_across("comet", second(0), "comet", second(1), anchor: "world") fails :overflow
}

test "a detached frame takes its children to a new parent, and not its history" {
  var tree = workshop()
  expect tree.detach("arm")
  expect not tree.detach(each("arm", "world", "moon"))
  expect tree.span("sensor", "cart") fails :disconnected(Disconnection { source_root: "arm", .. })

  tree.record("arm", "dock", second(20), still())
  expect tree.span("sensor", "world") == :between(second(20), second(20))
}

test "once a link is gone, it can be made the other way around" {
  var tree = workshop()
  expect tree.detach("cart")
  tree.fix("world", "sensor", still())
  expect tree.lookup("dock", "tray", second(5)).ancestor == "cart"
}

test "forgetting keeps the pose that a later lookup starts from" {
  var tree = workshop()
  for n in [2, 5, 7] {
    tree.record("cart", "world", second(n), placed(F64(n), 1.0, 0.0, 10.0))
  }

  before = tree.lookup("sensor", "dock", second(6)).transform

  tree.forget_before(second(each(5, 6)))
  expect tree.span("cart", "world") == :between(second(5), second(10))
  expect tree.lookup("sensor", "dock", second(6)).transform == before

  tree.forget_before(second(99))
  expect tree.span("cart", "world") == :between(second(10), second(10))
}

test "a stale pose doesn't bring back the moments that were forgotten" {
  // The cart swings out to y = 25 and back.
  var tree = Tree.new()
  for (n, y) in [(1, 9.0), (5, 25.0), (9, 9.0)] {
    tree.record("cart", "world", second(n), shifted(F64(n), y, 0.0))
  }

  tree.forget_before(second(9))
  tree.record("cart", "world", second(1), shifted(1.0, 9.0, 0.0)) catch _ {}
  expect tree.lookup("cart", "world", second(5)) fails :outside_history(_)
}

test "a late pose is refused only if it's no newer than one that its link forgot" {
  var tree = workshop()
  tree.record("cart", "world", second(3), still())
  tree.forget_before(second(10))
  expect outcome(tree, (edit t) => t.record("cart", "world", second(each(-1, 2, 3)), still()))
    == "can't record cart -> world: its history up to 1970-01-01T00:00:03.000Z has been forgotten"
  expect outcome(tree, (edit t) => t.record("cart", "world", second(3) + 1us, still()))
    == "accepted"

  // The arm lost nothing, and a link that's made again starts afresh.
  expect outcome(tree, (edit t) => t.record("arm", "cart", second(0), still())) == "accepted"
  expect tree.detach("cart")
  expect outcome(tree, (edit t) => t.record("cart", "world", second(0), still())) == "accepted"
}

// Each step records a pose, or forgets if it has none.
test "a tree that forgets answers as one that doesn't, or not at all" (steps: List<(i8, Seed?)>) {
  var tree = Tree.new(), whole = Tree.new()
  for (n, seed) in steps {
    if seed is some(given) {
      tree.record("cart", "world", second(n), given.pose()) catch _ { continue }
      whole.record("cart", "world", second(n), given.pose())
    } else {
      tree.forget_before(second(n))
    }
  }

  for n in -128..128 {
    answer = tree.lookup("cart", "world", second(n)) catch _ { continue }
    expect answer.transform == whole.lookup("cart", "world", second(n)).transform
  }
}
