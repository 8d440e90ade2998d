// Checks that a span takes seconds at most, when its routes are long and there are many of them.
import posetree { Span, Tree }
import ./checks { add_zones, check, check_time }
import ./helpers { at, shifted }

fn check_span(tree: Tree, frame: Str, other: Str, span: Span) {
  check(tree.span(frame, other) == span and tree.span(other, frame) == span, "a span")
}

fn keyframes() {
  var tree = Tree.new()
  tree.fix("key 0", "world", shifted(0.0))
  tree.record("robot", "key 0", at(0s), shifted(0.0))
  for n in 1..=100_000 {
    tree.record("robot", "key {n - 1}", at(n * 1s), shifted(1.0))
    tree.fix("key {n}", "key {n - 1}", shifted(1.0))
    tree.hand_over("robot", "key {n}", at(n * 1s), :moving)
  }

  whole = Span.between(at(0s), at(100_000s))
  check_time("keyframes", () => check_span(tree, "robot", "world", whole))
  check_time("keyframes, from halfway", () => check_span(tree, "robot", "key 50000", whole))

  check(tree.detach("key 0"), "detaching")
  for time in [10s, 90_000s] { tree.record("key 0", "world", at(time), shifted(0.0)) }
  check_time("keyframes with a moving start", () => {
    check_span(tree, "robot", "world", :between(at(10s), at(90_000s)))
    check_span(tree, "robot", "key 0", whole)
  })
}

// Each thing that can change a long route, or break it.
type Change =
  | walk_down      // The robot is handed along the chain, away from the world.
  | walk_up        // It's handed the other way.
  | two_walkers    // The camera is handed along it too, from the other end.
  | carry_chain    // The chain's top is handed from zone to zone.
  | carry_half     // Its middle is.
  | shorten_chain  // Each key in turn is handed to the world, from the top down.
  | drop_out       // The chain's top has a dropout after each pose.

// Whether the camera can be looked up throughout, or only at the start, or never meets the robot.
type Camera = fixed | brief | apart

const length = 50_000

// The robot starts at the bottom of a chain, unless it walks down.
fn scene(change: Change, camera: Camera) -> Tree {
  var tree = Tree.new()
  add_zones(edit tree)
  for n in 1..=length { tree.fix("key {n}", "key {n - 1}", shifted(1.0)) }
  tree.fix("robot", if change is :walk_down { "key 0" } else { "key {length}" }, shifted(0.0))
  tree.fix("mount", "key 0", shifted(0.0))
  if change is not :drop_out { tree.fix("key 0", "world", shifted(0.0)) }

  for n in 1..=length {
    time = at(n * 1s)
    match change {
      :walk_down => tree.hand_over("robot", "key {n}", time, :fixed)
      :walk_up => tree.hand_over("robot", "key {length - n}", time, :fixed)
      :two_walkers => {
        tree.hand_over("robot", "key {length - n}", time, :fixed)
        tree.hand_over("mount", "key {n}", time, :fixed)
      }
      :carry_chain => tree.hand_over("key 0", "zone {n % 2}", time, :fixed)
      :carry_half =>
        tree.hand_over("key {length / 2}", "key {length / 2 - 1 - n % 2}", time, :fixed)
      :shorten_chain => tree.hand_over("key {n}", "world", time, :fixed)
      :drop_out => tree.record("key 0", "world", time, shifted(0.0))
    }
  }

  tree.set_gap_limit("key 0", 1ms)
  base = if change is :two_walkers { "mount" } else { "world" }
  match camera {
    :fixed => tree.fix("camera", base, shifted(0.0))
    :brief => {
      // It's silent between its poses, which after the first are all between two of the chain's.
      tree.record("camera", base, at(1s), shifted(0.0))
      if change is :drop_out {
        for n in 1..=length { tree.record("camera", base, at(n * 1s + 0.5s), shifted(0.0)) }
      }

      tree.set_gap_limit("camera", 1ms)
    }
    :apart => tree.fix("camera", "moon", shifted(0.0))
  }

  tree
}

fn every_kind_of_change() {
  for change in Change.all {
    for camera in Camera.all {
      tree = scene(change, camera)
      expected: Span? = match (camera, change) {
        (:fixed, :drop_out) => :between(at(length * 1s), at(length * 1s))
        (:fixed, _) => :always
        (:brief, _) => :between(at(1s), at(1s))
        (:apart, _) => none
      }

      check_time("{change.name}, with a camera that's {camera.name}", () => {
        found = some(tree.span("robot", "camera")) catch :disconnected(_) { none }
        check(found == expected, "a span")
      })
    }
  }
}

fn main() {
  every_kind_of_change()
  keyframes()
}
