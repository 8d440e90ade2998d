// Checks that looking for a loop takes seconds at most, over many links and handovers.
import posetree { Tree }
import ./checks { add_zones, at, check, check_place, check_time, shifted }

fn yard() -> Tree {
  var tree = Tree.new()
  add_zones(edit tree)
  tree.fix("cart", "world", shifted(2.0))
  tree
}

fn is_cycle(edit tree: Tree, frame: Str, parent: Str, time: Duration) -> Bool {
  tree.hand_over(frame, parent, at(time), :fixed) catch e { return e.reason is :cycle }
  false
}

fn route(tree: Tree, frame: Str, time: Duration) -> Text {
  tree.lookup(frame, "world", at(time)).links.map(link => "{link}").join(", ")
}

fn replay() {
  var tree = yard()
  tree.fix("box", "world", shifted(3.0))
  tree.fix("lid", "box", shifted(0.0, 0.0, 1.0))
  check_time("a replay", () => {
    for n in 0..30_000 { tree.hand_over("cart", "zone {n % 2}", at(n * 2ms), :fixed) }
    for n in 0..30_000 {
      tree.hand_over("box", if n % 2 == 0 { "cart" } else { "world" }, at(n * 2ms + 1ms), :fixed)
    }
  })

  check_place(tree, "lid", "world", 1.5ms, shifted(3.0, 0.0, 1.0))
  check(
    route(tree, "lid", 1.5ms) == "lid -> box, box -> cart, cart -> zone 0, zone 0 -> world",
    "a route",
  )
  check(is_cycle(edit tree, "cart", "lid", 59_998.5ms), "a refusal")
  tree.hand_over("cart", "lid", at(59_999ms), :fixed)
}

fn parcels(is_label_first: Bool) {
  var tree = yard()
  check_time(if is_label_first { "labeled parcels" } else { "parcels, then labels" }, () => {
    for n in 0..50_000 {
      tree.hand_over("cart", "zone {n % 2}", at(n * 1ms), :fixed)
      if is_label_first { tree.fix("label {n}", "parcel {n}", shifted(0.0, 0.0, 1.0)) }
      tree.fix("parcel {n}", "cart", shifted(0.0, 1.0))
      if not is_label_first { tree.fix("label {n}", "parcel {n}", shifted(0.0, 0.0, 1.0)) }
    }
  })

  check_place(tree, "label 0", "world", 1.5ms, shifted(2.0, 1.0, 1.0))
  check(route(tree, "label 0", 1.5ms).contains("cart -> zone 1"), "a route")
  check(tree.detach("zone 0"), "detaching")
  tree.fix("zone 0", "label 0", shifted(0.0)) catch e {
    return check(e.reason is :cycle, "a refusal")
  }

  panic("a loop was accepted")
}

fn main() {
  replay()
  for is_label_first in [true, false] { parcels(is_label_first) }
}
