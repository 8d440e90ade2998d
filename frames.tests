import ./helpers { placed, second, shifted }

fn still() -> Pose { Pose.identity() }

fn why(tree: Tree, change: fn(edit Tree) fails RecordError) -> Text {
  var changed = copy tree
  change(edit changed) catch e {
    expect changed.ids == tree.ids and changed.frames == tree.frames
    return "{e}"
  }

  "accepted"
}

fn cart_with_arm() -> Tree {
  var tree = Tree.new()
  tree.fix("arm", "cart", still())
  tree.record("cart", "world", second(1), still())
  tree
}

test "frames come into being as they're mentioned, from either end" {
  tree = cart_with_arm()
  expect tree.names() == ["cart", "arm", "world"]
  expect tree.parent("arm") == "cart" and tree.parent("cart") == "world"
  expect tree.parent("world") is none and tree.parent("moon") is none
}

test "a frame can't become its own ancestor" {
  tree = cart_with_arm()
  expect why(tree, (edit t) => t.fix("world", "arm", still()))
    == "can't record world -> arm: world would be its own ancestor"
  expect why(tree, (edit t) => t.record("moon", "moon", second(1), still()))
    == "can't record moon -> moon: moon would be its own ancestor"
}

test "a frame keeps its parent" {
  expect why(cart_with_arm(), (edit t) => t.record("cart", "dock", second(2), still()))
    == "can't record cart -> dock: cart already has the parent world"
}

test "a link is fixed or moving, and not both" {
  tree = cart_with_arm()
  expect why(tree, (edit t) => t.record("arm", "cart", second(1), still()))
    == "can't record arm -> cart: the link is fixed, so it has no history"
  expect why(tree, (edit t) => t.fix("cart", "world", still()))
    == "can't record cart -> world: the link moves, and fixing it would lose its history"
}

test "a moment has only one pose" {
  tree = cart_with_arm()
  expect why(tree, (edit t) => t.record("cart", "world", second(1), still())) == "accepted"
  expect why(tree, (edit t) => t.record("cart", "world", second(1), shifted(1.0, 0.0, 0.0)))
    == "can't record cart -> world: it already has a different pose at 1970-01-01T00:00:01.000Z"
}

test "a pose that isn't one is refused, and leaves no frame behind" {
  lost = shifted(0.0, each(F64.nan(), F64.infinity()), 0.0)
  expect why(Tree.new(), (edit t) => t.fix("a", "b", lost))
    == "can't record a -> b: the position isn't finite"

  unset = Pose { ..still(), turn: Rotation { parts: [0.0; 4] } }
  expect why(Tree.new(), (edit t) => t.record("a", "b", second(1), unset))
    == "can't record a -> b: the rotation isn't a quaternion of length 1"
}

// The cart drives along x from second 0 to 10, and the arm on it turns from second 4 to 12.
fn workshop() -> Tree {
  var tree = Tree.new()
  tree.record("cart", "world", second(0), shifted(0.0, 0.0, 0.0))
  tree.record("cart", "world", second(10), shifted(10.0, 0.0, 0.0))
  tree.record("arm", "cart", second(4), placed(0.0, 0.0, 1.0, 0.0))
  tree.record("arm", "cart", second(12), placed(0.0, 0.0, 1.0, 120.0))
  tree.fix("sensor", "arm", shifted(2.0, 0.0, 0.0))
  tree.fix("tray", "cart", placed(-1.0, 0.0, 0.0, 90.0))
  tree.fix("dock", "world", shifted(0.0, 5.0, 0.0))
  tree
}

test "a span is the overlap of the moving links on the route" {
  tree = workshop()
  expect tree.span("sensor", "dock") == :between(second(4), second(10))
  expect tree.span("dock", "sensor") == :between(second(4), second(10))
  expect tree.span("sensor", "tray") == :between(second(4), second(12))
  expect tree.span("sensor", "arm") == :always and tree.span("cart", "cart") == :always
}

test "histories that only touch share one moment, and those that don't share none" {
  var tree = workshop()
  tree.record("gripper", "arm", second(10), still())
  tree.record("drone", "world", second(11), still())
  expect tree.span("gripper", "world") == :between(second(10), second(10))
  expect tree.span("drone", "cart") == :empty and tree.span("sensor", "drone") == :empty
}

test "an unknown frame is named, even if it's both ends" {
  expect workshop().span("senser", each("world", "senser")) fails :unknown_frame("senser")
  expect workshop().span("world", "senser") fails :unknown_frame("senser")
}

test "frames in separate trees are refused, with their roots" {
  var tree = workshop()
  tree.fix("lander", "moon", still())
  _ = tree.span("sensor", "lander") catch e {
    expect "{e}" == "sensor and lander have no common ancestor: their roots are world and moon"
    return
  }

  expect false
}
