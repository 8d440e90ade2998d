// Checks that what's been forgotten stops taking memory.
import posetree { Tree }
import ./checks { add_zones, check, check_memory, check_place }
import ./helpers { at, shifted }

// Each way that a frame's past can grow.
type Growth = poses | dropouts | closed_dropouts | fixed_handovers | moving_handovers

const length = 1000

fn grow(edit tree: Tree, name: Str, start: Moment, growth: Growth) {
  tree.record(name, "world", start, shifted(0.0))
  if growth is :dropouts | :closed_dropouts { tree.set_gap_limit(name, 1us) }

  for i in 1..=length {
    time = start + i * 2us
    match growth {
      :poses | :dropouts | :closed_dropouts => tree.record(name, "world", time, shifted(0.0))
      :fixed_handovers => tree.hand_over(name, "zone {i % 2}", time - 2us, :fixed)
      :moving_handovers => {
        tree.hand_over(name, "zone {i % 2}", time - 2us, :moving)
        tree.record(name, "zone {i % 2}", time, shifted(0.0))
      }
    }
  }

  if growth is :closed_dropouts {
    for i in reverse 0..length {
      tree.record(name, "world", start + i * 2us + 1us, shifted(0.0))
    }
  }
}

// However a past grew, and whether it's forgotten at once or a quarter at a time, what's left of
// these frames takes some 2 MB. Even 16 bytes for each thing that was forgotten would be 16 more.
fn every_kind_of_past() {
  for growth in Growth.all {
    for percent in [100, 25] {
      var tree = Tree.new()
      add_zones(edit tree)
      for n in 0..1000 {
        grow(edit tree, "object {n}", at(n * 1s), growth)
        var left = length
        while left > 0 {
          left = left * (100 - percent) / 100
          tree.forget_before(at(n * 1s) + (length - left) * 2us - 3us)
        }
      }

      check_memory("{growth.name}, forgotten {percent}% at a time", 14)
    }
  }
}

fn finished_handovers() {
  var tree = Tree.new()
  add_zones(edit tree)
  for n in 0..2000 {
    name = "object {n}"
    tree.fix(name, "world", shifted(0.0))
    for i in 0..1000 {
      tree.hand_over(name, "zone {i % 2}", at(n * 10s + i * 10ms), :fixed)
    }

    tree.forget_before(at(n * 10s + 10s))
  }

  check_memory("finished handovers", 50)
  check_place(tree, "object 0", "zone 1", 10s, shifted(-1.0))
  check(tree.parent("object 0") == "zone 1", "the parent")
  _ = tree.parent_at("object 0", at(5s)) catch :outside_history(miss) {
    return check("{miss.link}" == "object 0 -> zone 1", "the refusal")
  }

  panic("a forgotten parent was given")
}

fn finished_tracks(limit: Duration?) -> Tree {
  var tree = Tree.new()
  for n in 0..40_000 {
    name = "object {n}"
    for i in 0..1000 {
      tree.record(name, "world", at(n * 10s + i * 10ms), shifted(F64(i)))
    }

    tree.set_gap_limit(name, limit)
    if n % 100 == 99 { tree.forget_before(at(n * 10s + 9.99s)) }
  }

  check_memory(if limit is none { "finished tracks" } else { "those with dropouts" }, 100)
  tree
}

fn resume_a_track(take tree: Tree) {
  check_place(tree, "object 0", "world", 9.99s, shifted(999.0))
  tree.record("object 0", "world", at(10.01s), shifted(1001.0))
  check_place(tree, "object 0", "world", 10s, shifted(1000.0))
  _ = tree.lookup("object 0", "world", at(5s)) catch :outside_history(_) { return }
  panic("a forgotten pose was given")
}

fn main() {
  every_kind_of_past()
  finished_handovers()
  resume_a_track(finished_tracks(none))
  _ = finished_tracks(1ms)
}
