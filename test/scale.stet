// Times the package on a long history, many dropouts, a rolling window, a very deep tree and many
// handovers, and checks each answer.
import posetree { Pose, Rotation, Tree }
import vectors { vec3 }

const sample_count = 1_000_000
const pair_count = sample_count / 2
const depth = 100_000
const handover_count = 100_000

fn tick(n: Int) -> Moment { Moment.epoch() + n * 1ms }

// Every tick turns the same amount about z and climbs the same amount, which is one long screw.
fn on_helix(ticks: F64) -> Pose {
  turn = Rotation.from_rotation_vector(vec3(0.0, 0.0, ticks / 100.0))
  Pose { turn, at: turn.rotate(vec3(3.0, 0.0, 0.0)) + vec3(0.0, 0.0, ticks / 1000.0) }
}

fn check(found: Pose, expected: Pose) {
  if not ((found.at - expected.at).length() < 1e-6) { panic("an answer is wrong") }
}

fn timed<E>(what: Str, count: Int, work: fn() fails E) fails E {
  start = Clock.monotonic()
  work()
  elapsed = Clock.monotonic() - start
  Console.print("{what}: {elapsed} for {count}, or {elapsed.micros() * 1000 / count} ns each")
}

fn long_history() {
  var tree = Tree.new()
  timed("recording three links", 3 * sample_count, () => {
    for n in 0..sample_count {
      for (frame, parent) in [("cart", "world"), ("arm", "cart"), ("sensor", "arm")] {
        tree.record(frame, parent, tick(n), on_helix(F64(n)))
      }
    }
  })

  timed("scattered lookups through all three", sample_count, () => {
    for i in 0..sample_count {
      n = i * 7919 % (sample_count - 1)
      link = on_helix(F64(n) + 0.25)
      check(tree.lookup("sensor", "world", tick(n) + 250us).transform, link.times(link).times(link))
    }
  })
}

// The cart's poses come in pairs, 1ms apart, and there are 2ms between one pair and the next.
fn pair_start(pair: Int) -> Int { 3 * pair }

fn time_the_pairs(what: Str, tree: Tree, has_dropouts: Bool) {
  timed(what, sample_count, () => {
    for i in 0..sample_count {
      n = pair_start(i * 7919 % pair_count)
      answer = tree.lookup("cart", "world", tick(n) + 250us)
      check(answer.transform, on_helix(F64(n) + 0.25))
      (first, last) = if has_dropouts { (n, n + 1) } else { (0, pair_start(pair_count - 1) + 1) }
      if answer.span != :between(tick(first), tick(last)) { panic("a span is wrong") }
    }
  })
}

fn many_dropouts() {
  var tree = Tree.new()
  tree.record("cart", "world", tick(0), on_helix(0.0))
  tree.set_gap_limit("cart", 1ms)
  timed("recording a link with a dropout after every second pose", sample_count, () => {
    for pair in 0..pair_count {
      for n in [pair_start(pair), pair_start(pair) + 1] {
        tree.record("cart", "world", tick(n), on_helix(F64(n)))
      }
    }
  })

  time_the_pairs("scattered lookups between its dropouts", tree, has_dropouts: true)
  timed("scattered lookups inside them", sample_count, () => {
    for i in 0..sample_count {
      n = pair_start(i * 7919 % (pair_count - 1)) + 2
      _ = tree.lookup("cart", "world", tick(n)) catch :dropout(dropout) {
        if dropout.start == tick(n - 1) and dropout.end == tick(n + 1) { continue }
      }

      panic("a refusal is wrong")
    }
  })

  // Neither span should have to visit the cart's dropouts.
  tree.record("early", "cart", tick(0), on_helix(0.0))
  tree.record("late", "cart", tick(pair_start(pair_count)), on_helix(0.0))
  timed("spans from before and after them all", 2000, () => {
    for _ in 0..1000 {
      if tree.span("early", "world") != :between(tick(0), tick(0)) { panic("a span is wrong") }
      if tree.span("late", "world") != :empty { panic("a span is wrong") }
    }
  })

  timed("changing its limit", 1, () => tree.set_gap_limit("cart", 2ms))
  time_the_pairs("scattered lookups with a limit and no dropout", tree, has_dropouts: false)
  tree.set_gap_limit("cart", none)
  time_the_pairs("scattered lookups with no limit", tree, has_dropouts: false)
}

fn rolling_window() {
  var tree = Tree.new()
  timed("recording, forgetting and looking up in a 10s window", sample_count, () => {
    for n in 0..sample_count {
      tree.record("cart", "world", tick(n + 1), on_helix(F64(n + 1)))
      tree.forget_before(tick(n) - 10s)
      if n > 0 {
        check(tree.lookup("cart", "world", tick(n) + 500us).transform, on_helix(F64(n) + 0.5))
      }
    }
  })
}

fn deep_chain() {
  var tree = Tree.new()
  step = on_helix(1.0).times(on_helix(0.0).inverse())
  timed("linking a chain", depth, () => {
    for n in 0..depth { tree.fix("{n + 1}", "{n}", step) }
  })

  timed("a lookup along all of it", 1, () => {
    whole = tree.lookup("{depth}", "0", tick(0)).transform
    check(whole.times(on_helix(0.0)), on_helix(F64(depth)))
  })
}

fn along_x(x: F64) -> Pose { Pose { turn: Rotation.identity(), at: vec3(x, 0.0, 0.0) } }

// A box with a lid, and two shelves to pass it between.
fn shelves() -> Tree {
  var tree = Tree.new()
  tree.fix("shelf 0", "world", along_x(1.0))
  tree.fix("shelf 1", "world", along_x(2.0))
  tree.fix("box", "shelf 1", along_x(3.0))
  tree.fix("lid", "box", along_x(1.0))
  tree
}

fn time_the_lid(what: Str, tree: Tree) {
  timed(what, handover_count, () => {
    for n in 0..handover_count {
      check(tree.lookup("box", "lid", tick(n)).transform, along_x(-1.0))
    }
  })
}

fn one_frame_handed_over() {
  var tree = shelves()
  time_the_lid("lookups on a box that's never handed over", tree)
  timed("handovers of one box", handover_count, () => {
    for n in 0..handover_count { tree.hand_over("box", "shelf {n % 2}", tick(n), :fixed) }
  })

  time_the_lid("lookups on that box", tree)
  timed("scattered lookups through its links", handover_count, () => {
    for i in 0..handover_count {
      n = i * 7919 % handover_count
      answer = tree.lookup("lid", "world", tick(n) + 1us)
      check(answer.transform, along_x(6.0))
      if answer.links[1].parent != "shelf {n % 2}" { panic("a route is wrong") }
    }
  })

  timed("its span, across all of them", 1, () => {
    if tree.span("lid", "world") != :always { panic("a span is wrong") }
  })

  timed("forgetting them one at a time", handover_count, () => {
    for n in 0..handover_count { tree.forget_before(tick(n)) }
  })
}

fn many_frames_handed_over() {
  var tree = shelves()
  for n in 0..handover_count { tree.fix("crate {n}", "world", along_x(F64(n))) }

  // Each crate takes the box and all the crates before it, so the box ends up very deep.
  timed("handovers of as many crates", handover_count, () => {
    tree.hand_over("box", "crate 0", tick(-1), :fixed)
    for n in 1..handover_count {
      tree.hand_over("crate {n - 1}", "crate {n}", tick(-1) + n * 1us, :fixed)
    }
  })

  time_the_lid("lookups on the box below them", tree)
  tree.fix("label", "box", along_x(2.0))
  timed("handovers down there", handover_count, () => {
    for n in 0..handover_count {
      tree.hand_over("label", if n % 2 == 0 { "lid" } else { "box" }, tick(100 + n), :fixed)
    }
  })

  check(tree.lookup("label", "world", tick(handover_count)).transform, along_x(7.0))
}

fn main() {
  long_history()
  many_dropouts()
  rolling_window()
  deep_chain()
  one_frame_handed_over()
  many_frames_handed_over()
}
