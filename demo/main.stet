// A program that uses the package. A cart drives around a bend while the arm on it swings out, and
// a sensor on the arm spots a box. Then a gripper moves a box across a table.
import posetree { Point, Pose, Rotation, Tree }
import vectors { vec3 }

fn second(n: Int) -> Moment { Moment.from_seconds(n) }

fn pose(x: F64, y: F64, z: F64, heading_degrees: F64 = 0.0) -> Pose {
  turn = Rotation.from_rotation_vector(vec3(0.0, 0.0, heading_degrees.to_radians()))
  Pose { turn, at: vec3(x, y, z) }
}

fn shown(point: Point) -> Text {
  "({point.x.to_fixed(2)}, {point.y.to_fixed(2)}, {point.z.to_fixed(2)})"
}

fn workshop() -> Tree {
  var tree = Tree.new()
  tree.record("cart", "world", second(0), pose(0.0, 0.0, 0.0))
  tree.record("cart", "world", second(6), pose(4.0, 4.0, 0.0, 90.0))
  tree.record("arm", "cart", second(2), pose(0.0, 0.0, 1.0))
  tree.record("arm", "cart", second(8), pose(0.0, 0.0, 1.0, 90.0))
  tree.fix("sensor", "arm", pose(0.5, 0.0, 0.0))
  tree
}

fn pick_and_place() {
  var tree = Tree.new()
  tree.fix("table", "world", pose(2.0, 0.0, 0.0))
  tree.fix("box", "table", pose(1.0, 0.0, 1.0))
  tree.record("gripper", "world", second(0), pose(0.0, 0.0, 2.0))
  tree.record("gripper", "world", second(4), pose(2.0, 0.0, 2.0))
  tree.record("gripper", "world", second(8), pose(2.0, 4.0, 2.0))
  tree.record("gripper", "world", second(12), pose(2.0, 4.0, 2.0, 90.0))

  tree.hand_over("box", "gripper", second(4), :fixed)
  tree.hand_over("box", "table", second(12), :fixed)

  Console.print("A gripper picks a box off a table at 4s, and puts it down at 12s:")
  for n in [2, 6, 20] {
    answer = tree.lookup("box", "world", second(n))
    Console.print("  at {n}s it's at {shown(answer.transform.at)}, by {answer.links[0]}")
    Console.print("    those links answer: {answer.span}")
  }

  Console.print("  it can be found in the world: {tree.span("box", "world")}")
  tree.hand_over("box", "gripper", second(8), :fixed) catch e { Console.print("  and {e}") }
}

fn main() {
  var tree = workshop()

  Console.print("Only the bend's ends were recorded, and the cart still follows its curve:")
  for n in 0..=6 by 2 {
    Console.print("  at {n}s it's at {shown(tree.lookup("cart", "world", second(n)).transform.at)}")
  }

  box = vec3(2.0, 0.0, 0.0)
  answer = tree.lookup("sensor", "world", second(4))
  Console.print("At 4s the sensor sees a box at {shown(box)}.")
  Console.print("  in the world, that's {shown(answer.convert(box))}")
  Console.print("  links used: {answer.links.map(link => "{link}").join(", ")}")
  Console.print("  can be answered from {answer.span}")

  // The box lies still in the world, so that's the anchor.
  later = tree.lookup_across("sensor", second(4), "cart", second(6), anchor: "world")
  Console.print("  seen from the cart at 6s, it's at {shown(later.convert(box))}")

  Console.print("At 7s the cart's history has ended, which matters only above the cart:")
  for target in ["cart", "world"] {
    found = tree.lookup("sensor", target, second(7)) catch e {
      Console.print("  the sensor in the {target}: {e}")
      continue
    }

    Console.print("  the sensor in the {target}: {shown(found.transform.at)}")
  }

  tree.fix("world", "sensor", Pose.identity()) catch e { Console.print("And no loops: {e}") }

  pick_and_place()
}
