// Which links are refused as cycles. Frames are numbers here, and times are microseconds.
import posetree { Pose, Tree }
import ../test/helpers { microsecond }

fn tree_of(parents: [Int?]) -> Tree {
  var tree = Tree.new()
  for frame, parent in parents {
    if parent is some(above) { tree.fix("{frame}", "{above}", Pose.identity()) }
  }

  tree
}

// Links the frame from `start` on, or else at all times, unless that would make a loop.
fn offer(edit tree: Tree, frame: Int, parent: Int, start: Int? = none) -> Bool {
  if start is some(time) {
    tree.hand_over("{frame}", "{parent}", microsecond(time - 1), :fixed) catch e {
      expect e.reason == :cycle
      return false
    }
  } else {
    tree.fix("{frame}", "{parent}", Pose.identity()) catch e {
      expect e.reason == :cycle
      return false
    }
  }

  true
}

fn parents(tree: Tree, time: Int = 0) -> List<Int?> {
  List.filled_by(tree.names().size, frame => tree.parent_at("{frame}", microsecond(time))?.to_int())
}

test "a frame can't go under itself, its child or its grandchild" {
  var tree = tree_of([none, 0, 1])
  expect not offer(edit tree, 0, each(0, 1, 2))
  expect parents(tree) == [none, 0, 1]
}

test "a root can go under a frame that was added after it" {
  var tree = tree_of([none, 0, none, 2])
  expect offer(edit tree, 0, 3)
  expect parents(tree) == [3, 0, none, 2]
  expect not offer(edit tree, 2, 1)
}

test "a frame can't go under one that it will carry later, even for one tick" {
  var tree = tree_of([none, 0, 0, 1])
  expect offer(edit tree, 1, 2, start: 10) and offer(edit tree, 1, 0, start: 11)
  expect not offer(edit tree, 2, each(1, 3), start: each(5, 10))
  expect offer(edit tree, 2, 3, start: 11)
  expect parents(tree, 10) == [none, 2, 0, 1] and parents(tree, 11) == [none, 0, 3, 1]
}

test "parents from different times don't add up to a loop" {
  // 1 is under 2 only before 2 is under 3.
  var tree = tree_of([none, 0, 0, 0])
  expect offer(edit tree, 1, 2, start: 5) and offer(edit tree, 1, 0, start: 10)
  expect offer(edit tree, 2, 3, start: 10)
  expect offer(edit tree, 3, 1, start: 1)
}

test "a link that made no loop before is refused once another frame's would make one" {
  var tree = tree_of([none, 0, 0, 0])
  expect offer(edit tree, 1, 2, start: 5) and offer(edit tree, 1, 0, start: 10)
  expect offer(edit tree, 2, 1, start: 20)
  expect not offer(edit tree, 1, 2, start: 15)
}

test "a link that made no loop from one time on may make one before then" {
  var tree = tree_of([none, 0, 0])
  expect offer(edit tree, 2, 1, start: 5) and offer(edit tree, 2, 0, start: 10)
  expect offer(edit tree, 1, 2, start: 10)
  expect tree.detach("1")
  expect not offer(edit tree, 1, 2)
}
