// Checks that looking for a loop takes seconds at most, over many links and handovers.
import posetree { Tree }
import ./checks { add_zones, at, check, check_place, check_time, shifted }

fn yard() -> Tree {
  var tree = Tree.new()
  add_zones(edit tree)
  tree.fix("cart", "world", shifted(2.0))
  tree
}

fn is_cycle(edit tree: Tree, frame: Str, parent: Str, time: Duration) -> Bool {
  tree.hand_over(frame, parent, at(time), :fixed) catch e { return e.reason is :cycle }
  false
}

fn route(tree: Tree, frame: Str, time: Duration) -> Text {
  tree.lookup(frame, "world", at(time)).links.map(link => "{link}").join(", ")
}

fn replay() {
  var tree = yard()
  tree.fix("box", "world", shifted(3.0))
  tree.fix("lid", "box", shifted(0.0, 0.0, 1.0))
  check_time("a replay", () => {
    for n in 0..30_000 { tree.hand_over("cart", "zone {n % 2}", at(n * 2ms), :fixed) }
    for n in 0..30_000 {
      tree.hand_over("box", if n % 2 == 0 { "cart" } else { "world" }, at(n * 2ms + 1ms), :fixed)
    }
  })

  check_place(tree, "lid", "world", 1.5ms, shifted(3.0, 0.0, 1.0))
  check(
    route(tree, "lid", 1.5ms) == "lid -> box, box -> cart, cart -> zone 0, zone 0 -> world",
    "a route",
  )
  check(is_cycle(edit tree, "cart", "lid", 59_998.5ms), "a refusal")
  tree.hand_over("cart", "lid", at(59_999ms), :fixed)
}

fn main() { replay() }
