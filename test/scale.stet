// Times the package on a long history, a rolling window and a very deep tree, and checks each
// answer.
import posetree { Pose, Rotation, Tree }
import vectors { vec3 }

const sample_count = 1_000_000
const depth = 100_000

fn tick(n: Int) -> Moment { Moment.epoch() + n * 1ms }

// Every tick turns the same amount about z and climbs the same amount, which is one long screw.
fn on_helix(ticks: F64) -> Pose {
  turn = Rotation.from_rotation_vector(vec3(0.0, 0.0, ticks / 100.0))
  Pose { turn, at: turn.rotate(vec3(3.0, 0.0, 0.0)) + vec3(0.0, 0.0, ticks / 1000.0) }
}

fn check(found: Pose, expected: Pose) {
  if not ((found.at - expected.at).length() < 1e-6) { panic("an answer is wrong") }
}

fn timed<E>(what: Str, count: Int, work: fn() fails E) fails E {
  start = Clock.monotonic()
  work()
  elapsed = Clock.monotonic() - start
  Console.print("{what}: {elapsed} for {count}, or {elapsed.micros() * 1000 / count} ns each")
}

fn long_history() {
  var tree = Tree.new()
  timed("recording three links", 3 * sample_count, () => {
    for n in 0..sample_count {
      for (frame, parent) in [("cart", "world"), ("arm", "cart"), ("sensor", "arm")] {
        tree.record(frame, parent, tick(n), on_helix(F64(n)))
      }
    }
  })

  timed("scattered lookups through all three", sample_count, () => {
    for i in 0..sample_count {
      n = i * 7919 % (sample_count - 1)
      link = on_helix(F64(n) + 0.25)
      check(tree.lookup("sensor", "world", tick(n) + 250us).transform, link.times(link).times(link))
    }
  })
}

fn rolling_window() {
  var tree = Tree.new()
  timed("recording, forgetting and looking up in a 10s window", sample_count, () => {
    for n in 0..sample_count {
      tree.record("cart", "world", tick(n + 1), on_helix(F64(n + 1)))
      tree.forget_before(tick(n) - 10s)
      if n > 0 {
        check(tree.lookup("cart", "world", tick(n) + 500us).transform, on_helix(F64(n) + 0.5))
      }
    }
  })
}

fn deep_chain() {
  var tree = Tree.new()
  step = on_helix(1.0).times(on_helix(0.0).inverse())
  timed("linking a chain", depth, () => {
    for n in 0..depth { tree.fix("{n + 1}", "{n}", step) }
  })

  timed("a lookup along all of it", 1, () => {
    whole = tree.lookup("{depth}", "0", tick(0)).transform
    check(whole.times(on_helix(0.0)), on_helix(F64(depth)))
  })
}

fn main() {
  long_history()
  rolling_window()
  deep_chain()
}
