// Checks that what's been forgotten stops taking memory.
import posetree { Tree }
import ./checks { add_zones, at, check, check_memory, check_place, shifted }

fn finished_handovers() {
  var tree = Tree.new()
  add_zones(edit tree)
  for n in 0..2000 {
    name = "object {n}"
    tree.fix(name, "world", shifted(0.0))
    for i in 0..1000 {
      tree.hand_over(name, "zone {i % 2}", at(n * 10s + i * 10ms), :fixed)
    }

    tree.forget_before(at(n * 10s + 10s))
  }

  check_memory("finished handovers", 50)
  check_place(tree, "object 0", "zone 1", 10s, shifted(-1.0))
  check(tree.parent("object 0") == "zone 1", "the parent")
  _ = tree.parent_at("object 0", at(5s)) catch :outside_history(miss) {
    return check("{miss.link}" == "object 0 -> zone 1", "the refusal")
  }

  panic("a forgotten parent was given")
}

fn finished_tracks(limit: Duration?) -> Tree {
  var tree = Tree.new()
  for n in 0..40_000 {
    name = "object {n}"
    for i in 0..1000 {
      tree.record(name, "world", at(n * 10s + i * 10ms), shifted(F64(i)))
    }

    tree.set_gap_limit(name, limit)
    if n % 100 == 99 { tree.forget_before(at(n * 10s + 9.99s)) }
  }

  check_memory(if limit is none { "finished tracks" } else { "those with dropouts" }, 100)
  tree
}

fn resume_a_track(take tree: Tree) {
  check_place(tree, "object 0", "world", 9.99s, shifted(999.0))
  tree.record("object 0", "world", at(10.01s), shifted(1001.0))
  check_place(tree, "object 0", "world", 10s, shifted(1000.0))
  _ = tree.lookup("object 0", "world", at(5s)) catch :outside_history(_) { return }
  panic("a forgotten pose was given")
}

fn main() {
  finished_handovers()
  resume_a_track(finished_tracks(none))
  _ = finished_tracks(1ms)
}
