// Checks that looking for a loop takes seconds at most, over many links and handovers.
import posetree { Tree }
import ./checks { add_zones, check, check_place, check_time }
import ./helpers { at, route, shifted }

fn yard() -> Tree {
  var tree = Tree.new()
  add_zones(edit tree)
  tree.fix("cart", "world", shifted(2.0))
  tree
}

fn is_cycle(edit tree: Tree, frame: Str, parent: Str, time: Duration) -> Bool {
  tree.hand_over(frame, parent, at(time), :fixed) catch e { return e.reason is :cycle }
  false
}

fn replay() {
  var tree = yard()
  tree.fix("box", "world", shifted(3.0))
  tree.fix("lid", "box", shifted(0.0, 0.0, 1.0))
  check_time("a replay", () => {
    for n in 0..30_000 { tree.hand_over("cart", "zone {n % 2}", at(n * 2ms), :fixed) }
    for n in 0..30_000 {
      tree.hand_over("box", if n % 2 == 0 { "cart" } else { "world" }, at(n * 2ms + 1ms), :fixed)
    }
  })

  check_place(tree, "lid", "world", 1.5ms, shifted(3.0, 0.0, 1.0))
  check(
    route(tree.lookup("lid", "world", at(1.5ms)))
      == "lid -> box, box -> cart, cart -> zone 0, zone 0 -> world",
    "a route",
  )
  check(is_cycle(edit tree, "cart", "lid", 59_998.5ms), "a refusal")
  tree.hand_over("cart", "lid", at(59_999ms), :fixed)
}

fn parcels(is_label_first: Bool) {
  var tree = yard()
  check_time(if is_label_first { "labeled parcels" } else { "parcels, then labels" }, () => {
    for n in 0..50_000 {
      tree.hand_over("cart", "zone {n % 2}", at(n * 1ms), :fixed)
      if is_label_first { tree.fix("label {n}", "parcel {n}", shifted(0.0, 0.0, 1.0)) }
      tree.fix("parcel {n}", "cart", shifted(0.0, 1.0))
      if not is_label_first { tree.fix("label {n}", "parcel {n}", shifted(0.0, 0.0, 1.0)) }
    }
  })

  check_place(tree, "label 0", "world", 1.5ms, shifted(2.0, 1.0, 1.0))
  check(route(tree.lookup("label 0", "world", at(1.5ms))).contains("cart -> zone 1"), "a route")
  check(tree.detach("zone 0"), "detaching")
  tree.fix("zone 0", "label 0", shifted(0.0)) catch e {
    return check(e.reason is :cycle, "a refusal")
  }

  panic("a loop was accepted")
}

const count = 30_000

// Where the cart has been, with a handover every 2ms.
type Past =
  | two_zones
  | many_zones
  | forgotten_zones  // These links moved, so they still count toward a loop.
  | on_the_box       // It's two zones, but before them the cart was on box 0.

// What's put on it.
type Job =
  | light_box     // One box goes on and off it, with a lid.
  | heavy_box     // That box carries as many things as the cart has handovers.
  | many_boxes    // Each has a lid, and is handed to it once.
  | many_parcels  // Each has a label, and is fixed on it.
  | heavy_pair    // Two heavy boxes take turns.

fn add_box(edit tree: Tree, n: Int, load: Int) {
  tree.fix("box {n}", "world", shifted(3.0))
  for item in 0..load { tree.fix("item {item} of {n}", "box {n}", shifted(0.0)) }
}

fn drive(edit tree: Tree, past: Past) {
  if past is :on_the_box { tree.hand_over("cart", "box 0", at(-1s), :fixed) }
  for n in 0..count {
    zone = "zone {if past is :two_zones | :on_the_box { n % 2 } else { n }}"
    tree.fix(zone, "world", shifted(0.0))
    tree.hand_over(
      "cart",
      zone,
      at(n * 2ms),
      if past is :forgotten_zones { :moving } else { :fixed },
    )
    if past is :forgotten_zones { tree.record("cart", zone, at(n * 2ms + 2ms), shifted(0.0)) }
  }
}

fn load(edit tree: Tree, job: Job, start: Duration) {
  for n in 0..count {
    time = at(start + n * 1ms)
    match job {
      :light_box | :heavy_box =>
        tree.hand_over("box 0", if n % 2 == 0 { "cart" } else { "world" }, time, :fixed)
      :many_boxes => {
        add_box(edit tree, n + 1, load: 1)
        tree.hand_over("box {n + 1}", "cart", time, :fixed)
      }
      :many_parcels => {
        tree.fix("label {n}", "parcel {n}", shifted(0.0))
        tree.fix("parcel {n}", "cart", shifted(0.0))
      }
      :heavy_pair =>
        tree.hand_over("box {n % 2}", if n / 2 % 2 == 0 { "cart" } else { "world" }, time, :fixed)
    }
  }
}

fn every_kind_of_link() {
  for past in Past.all {
    for job in Job.all {
      // README.md gives this limit: neither box's check is of any use to the other's.
      if job is :heavy_pair and past is not :two_zones { continue }

      var tree = yard()
      add_box(edit tree, 0, load: if job is :heavy_box | :heavy_pair { count } else { 1 })
      if job is :heavy_pair { add_box(edit tree, 1, load: count) }
      drive(edit tree, past)

      start = if past is :forgotten_zones { count * 1ms } else { 1ms }
      if past is :forgotten_zones { tree.forget_before(at(start)) }
      check_time("{job.name} after {past.name}", () => load(edit tree, job, start))
    }
  }
}

// A single check has to go all the way back, by routes that are long.
fn far_back() {
  var tree = yard()
  tree.fix("key 0", "world", shifted(0.0))
  tree.fix("robot", "cart", shifted(0.0))
  for n in 1..=100_000 {
    tree.fix("key {n}", "key {n - 1}", shifted(1.0))
    tree.hand_over("robot", "key {n}", at(n * 1s), :fixed)
  }

  check_time("a loop before a chain of keyframes", () => {
    check(is_cycle(edit tree, "cart", "robot", 0s), "a refusal")
  })
}

// Here the way up ends at another forgotten link at each time.
fn far_back_and_forgotten() {
  var tree = yard()
  tree.record("crate 0", "cart", at(0s), shifted(0.0))
  tree.hand_over("crate 0", "world", at(0s), :fixed)
  for n in 1..=100_000 {
    tree.fix("crate {n}", "world", shifted(0.0))
    tree.hand_over("crate {n - 1}", "crate {n}", at(n * 1s), :fixed)
  }

  // The check starts from the end of the last moving link that's forgotten, so one has to be late.
  tree.record("drone", "world", at(100_000s), shifted(0.0))
  tree.hand_over("drone", "world", at(100_000s), :fixed)
  tree.forget_before(at(100_001s))
  check(tree.detach("cart"), "detaching")
  check_time("a loop before a chain of forgotten links", () => {
    tree.fix("cart", "crate 0", shifted(0.0)) catch e {
      return check(e.reason is :cycle, "a refusal")
    }

    panic("a loop was accepted")
  })
}

fn main() {
  every_kind_of_link()
  far_back()
  far_back_and_forgotten()
  replay()
  for is_label_first in [true, false] { parcels(is_label_first) }
}
