import ./helpers { second, shifted }

fn still() -> Pose { Pose.identity() }

fn why(tree: Tree, change: fn(edit Tree) fails RecordError) -> Text {
  var changed = copy tree
  change(edit changed) catch e {
    expect changed.ids == tree.ids and changed.frames == tree.frames
    return "{e}"
  }

  "accepted"
}

fn cart_with_arm() -> Tree {
  var tree = Tree.new()
  tree.fix("arm", "cart", still())
  tree.record("cart", "world", second(1), still())
  tree
}

test "frames come into being as they're mentioned, from either end" {
  tree = cart_with_arm()
  expect tree.names() == ["cart", "arm", "world"]
  expect tree.parent("arm") == "cart" and tree.parent("cart") == "world"
  expect tree.parent("world") is none and tree.parent("moon") is none
}

test "a frame can't become its own ancestor" {
  tree = cart_with_arm()
  expect why(tree, (edit t) => t.fix("world", "arm", still()))
    == "can't record world -> arm: world would be its own ancestor"
  expect why(tree, (edit t) => t.record("moon", "moon", second(1), still()))
    == "can't record moon -> moon: moon would be its own ancestor"
}

test "a frame keeps its parent" {
  expect why(cart_with_arm(), (edit t) => t.record("cart", "dock", second(2), still()))
    == "can't record cart -> dock: cart already has the parent world"
}

test "a link is fixed or moving, and not both" {
  tree = cart_with_arm()
  expect why(tree, (edit t) => t.record("arm", "cart", second(1), still()))
    == "can't record arm -> cart: the link is fixed, so it has no history"
  expect why(tree, (edit t) => t.fix("cart", "world", still()))
    == "can't record cart -> world: the link moves, and fixing it would lose its history"
}

test "a moment has only one pose" {
  tree = cart_with_arm()
  expect why(tree, (edit t) => t.record("cart", "world", second(1), still())) == "accepted"
  expect why(tree, (edit t) => t.record("cart", "world", second(1), shifted(1.0, 0.0, 0.0)))
    == "can't record cart -> world: it already has a different pose at 1970-01-01T00:00:01.000Z"
}

test "a pose that isn't one is refused, and leaves no frame behind" {
  lost = shifted(0.0, each(F64.nan(), F64.infinity()), 0.0)
  expect why(Tree.new(), (edit t) => t.fix("a", "b", lost))
    == "can't record a -> b: the position isn't finite"

  unset = Pose { ..still(), turn: Rotation { parts: [0.0; 4] } }
  expect why(Tree.new(), (edit t) => t.record("a", "b", second(1), unset))
    == "can't record a -> b: the rotation isn't a quaternion of length 1"
}
