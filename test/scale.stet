// Times the package on a long history, many dropouts, a rolling window, a very deep tree and many
// handovers, and checks each answer.
import posetree { Pose, Rotation, Tree }
import vectors { vec3 }
import ./checks { check, check_position, timed }
import ./helpers { millisecond, shifted }

const sample_count = 1_000_000
const pair_count = sample_count / 2
const depth = 100_000
const handover_count = 100_000

// Every millisecond turns the same amount about z and climbs the same amount, which is one long
// screw.
fn on_helix(milliseconds: F64) -> Pose {
  turn = Rotation.from_rotation_vector(vec3(0.0, 0.0, milliseconds / 100.0))
  Pose { turn, at: turn.rotate(vec3(3.0, 0.0, 0.0)) + vec3(0.0, 0.0, milliseconds / 1000.0) }
}

fn long_history() {
  var tree = Tree.new()
  timed("recording three links", 3 * sample_count, () => {
    for n in 0..sample_count {
      for (frame, parent) in [("cart", "world"), ("arm", "cart"), ("sensor", "arm")] {
        tree.record(frame, parent, millisecond(n), on_helix(F64(n)))
      }
    }
  })

  timed("scattered lookups through all three", sample_count, () => {
    for i in 0..sample_count {
      n = i * 7919 % (sample_count - 1)
      link = on_helix(F64(n) + 0.25)
      check_position(
        tree.lookup("sensor", "world", millisecond(n) + 250us).transform,
        link.times(link).times(link),
      )
    }
  })
}

// The cart's poses come in pairs, 1ms apart, and there are 2ms between one pair and the next.
fn pair_start(pair: Int) -> Int { 3 * pair }

fn time_the_pairs(what: Str, tree: Tree, has_dropouts: Bool) {
  timed(what, sample_count, () => {
    for i in 0..sample_count {
      n = pair_start(i * 7919 % pair_count)
      answer = tree.lookup("cart", "world", millisecond(n) + 250us)
      check_position(answer.transform, on_helix(F64(n) + 0.25))
      (first, last) = if has_dropouts { (n, n + 1) } else { (0, pair_start(pair_count - 1) + 1) }
      check(answer.span == :between(millisecond(first), millisecond(last)), "a span")
    }
  })
}

fn many_dropouts() {
  var tree = Tree.new()
  tree.record("cart", "world", millisecond(0), on_helix(0.0))
  tree.set_gap_limit("cart", 1ms)
  timed("recording a link with a dropout after every second pose", sample_count, () => {
    for pair in 0..pair_count {
      for n in [pair_start(pair), pair_start(pair) + 1] {
        tree.record("cart", "world", millisecond(n), on_helix(F64(n)))
      }
    }
  })

  time_the_pairs("scattered lookups between its dropouts", tree, has_dropouts: true)
  timed("scattered lookups inside them", sample_count, () => {
    for i in 0..sample_count {
      n = pair_start(i * 7919 % (pair_count - 1)) + 2
      _ = tree.lookup("cart", "world", millisecond(n)) catch :dropout(dropout) {
        if dropout.start == millisecond(n - 1) and dropout.end == millisecond(n + 1) { continue }
      }

      panic("a refusal is wrong")
    }
  })

  // Neither span should have to visit the cart's dropouts.
  tree.record("early", "cart", millisecond(0), on_helix(0.0))
  tree.record("late", "cart", millisecond(pair_start(pair_count)), on_helix(0.0))
  timed("spans from before and after them all", 2000, () => {
    for _ in 0..1000 {
      check(tree.span("early", "world") == :between(millisecond(0), millisecond(0)), "a span")
      check(tree.span("late", "world") == :empty, "a span")
    }
  })

  timed("changing its limit", 1, () => tree.set_gap_limit("cart", 2ms))
  time_the_pairs("scattered lookups with a limit and no dropout", tree, has_dropouts: false)
  tree.set_gap_limit("cart", none)
  time_the_pairs("scattered lookups with no limit", tree, has_dropouts: false)
}

fn rolling_window() {
  var tree = Tree.new()
  timed("recording, forgetting and looking up in a 10s window", sample_count, () => {
    for n in 0..sample_count {
      tree.record("cart", "world", millisecond(n + 1), on_helix(F64(n + 1)))
      tree.forget_before(millisecond(n) - 10s)
      if n > 0 {
        check_position(
          tree.lookup("cart", "world", millisecond(n) + 500us).transform,
          on_helix(F64(n) + 0.5),
        )
      }
    }
  })
}

fn deep_chain() {
  var tree = Tree.new()
  step = on_helix(1.0).times(on_helix(0.0).inverse())
  timed("linking a chain", depth, () => {
    for n in 0..depth { tree.fix("{n + 1}", "{n}", step) }
  })

  timed("a lookup along all of it", 1, () => {
    whole = tree.lookup("{depth}", "0", millisecond(0)).transform
    check_position(whole.times(on_helix(0.0)), on_helix(F64(depth)))
  })
}

// A box with a lid, and two shelves to pass it between.
fn shelves() -> Tree {
  var tree = Tree.new()
  tree.fix("shelf 0", "world", shifted(1.0))
  tree.fix("shelf 1", "world", shifted(2.0))
  tree.fix("box", "shelf 1", shifted(3.0))
  tree.fix("lid", "box", shifted(1.0))
  tree
}

fn time_the_lid(what: Str, tree: Tree) {
  timed(what, handover_count, () => {
    for n in 0..handover_count {
      check_position(tree.lookup("box", "lid", millisecond(n)).transform, shifted(-1.0))
    }
  })
}

fn one_frame_handed_over() {
  var tree = shelves()
  time_the_lid("lookups on a box that's never handed over", tree)
  timed("handovers of one box", handover_count, () => {
    for n in 0..handover_count {
      tree.hand_over("box", "shelf {n % 2}", millisecond(n), :fixed)
    }
  })

  time_the_lid("lookups on that box", tree)
  timed("scattered lookups through its links", handover_count, () => {
    for i in 0..handover_count {
      n = i * 7919 % handover_count
      answer = tree.lookup("lid", "world", millisecond(n) + 1us)
      check_position(answer.transform, shifted(6.0))
      check(answer.links[1].parent == "shelf {n % 2}", "a route")
    }
  })

  timed("its span, across all of them", 1, () => {
    check(tree.span("lid", "world") == :always, "a span")
  })

  timed("forgetting them one at a time", handover_count, () => {
    for n in 0..handover_count { tree.forget_before(millisecond(n)) }
  })
}

fn many_frames_handed_over() {
  var tree = shelves()
  for n in 0..handover_count { tree.fix("crate {n}", "world", shifted(F64(n))) }

  // Each crate takes the box and all the crates before it, so the box ends up very deep.
  timed("handovers of as many crates", handover_count, () => {
    tree.hand_over("box", "crate 0", millisecond(-1), :fixed)
    for n in 1..handover_count {
      tree.hand_over("crate {n - 1}", "crate {n}", millisecond(-1) + n * 1us, :fixed)
    }
  })

  time_the_lid("lookups on the box below them", tree)
  tree.fix("label", "box", shifted(2.0))
  timed("handovers down there", handover_count, () => {
    for n in 0..handover_count {
      tree.hand_over("label", if n % 2 == 0 { "lid" } else { "box" }, millisecond(100 + n), :fixed)
    }
  })

  check_position(tree.lookup("label", "world", millisecond(handover_count)).transform, shifted(7.0))
}

fn main() {
  long_history()
  many_dropouts()
  rolling_window()
  deep_chain()
  one_frame_handed_over()
  many_frames_handed_over()
}
