// The model has six frames, which is too few for the shortcuts that long routes take. So these
// trees are deep, and what they say of all moments is compared with asking about each in turn.
import posetree { Pose, Span, Tree }
import random { Rng }
import ../test/helpers { microsecond, refusal }

const frame_count = 200

// Times are microseconds, and nothing changes beyond these two.
const dawn = -1
const dusk = 42

fn any_frame(edit rng: Rng) -> Text { "{rng.below(frame_count)}" }

// Records most of the moments from `first` on, and is refused those that aren't that link's.
fn move(edit tree: Tree, edit rng: Rng, frame: Str, parent: Str, first: Int) {
  for time in first..=first + rng.below(dusk - first) {
    if rng.below(8) > 0 {
      tree.record(frame, parent, microsecond(time), Pose.identity()) catch _ {}
    }
  }

  if rng.below(2) == 0 {
    tree.set_gap_limit(frame, 1us) catch _ {}
  }
}

// Long branches, of which a few links move, and then handovers that are roughly in time order.
fn deep_tree(edit rng: Rng, may_forget: Bool = true) -> Tree {
  var tree = Tree.new()
  tree.fix("1", "0", Pose.identity())
  for n in 2..frame_count {
    parent = "{if rng.below(40) == 0 { rng.below(n) } else { n - 1 }}"
    if rng.below(60) == 0 { move(edit tree, edit rng, "{n}", parent, 0) }
    tree.fix("{n}", parent, Pose.identity()) catch _ {}
  }

  for round in 0..30 {
    (frame, parent, time) = (any_frame(edit rng), any_frame(edit rng), round + rng.below(10))
    moves = rng.below(8) == 0
    tree.hand_over(
      frame,
      parent,
      microsecond(time),
      if moves { :moving } else { :fixed },
    ) catch _ {}
    if moves { move(edit tree, edit rng, frame, parent, time) }
  }

  if rng.below(3) == 0 { _ = tree.detach(any_frame(edit rng)) }
  if may_forget and rng.below(3) == 0 { tree.forget_before(microsecond(rng.below(dusk))) }
  tree
}

// Returns the frame, its parent, and so on up to a root or a forgotten link.
fn lineage(tree: Tree, frame: Str, time: Int) -> List<Text> {
  var names: List<Text> = [frame]
  while (tree.parent_at(names[names.size - 1], microsecond(time)) catch _ { none })
      is some(parent) {
    names.push(copy parent)
  }

  names
}

test "a span on a deep tree is the last run of moments that a lookup answers" (seed: u64) {
  var rng = random.new(seed)
  tree = deep_tree(edit rng)
  (source, target) = (any_frame(edit rng), any_frame(edit rng))
  span = tree.span(source, target) catch :disconnected(_) {
    for time in dawn..=dusk {
      expect lineage(tree, source, time).last() != lineage(tree, target, time).last()
    }

    return
  }

  var has_ended = false, is_running = false
  for time in reverse dawn..dusk + 1 {
    answers = refusal(tree, source, target, microsecond(time)) is none
    has_ended = has_ended or (is_running and not answers)
    is_running = answers and not has_ended
    expect span.has(microsecond(time)) == is_running
  }
}

test "a handover on a deep tree is refused as a cycle just when it would make one" (seed: u64) {
  var rng = random.new(seed)
  var tree = deep_tree(edit rng, may_forget: false)

  // One frame is handed over again and again, and now and then another is.
  often = any_frame(edit rng)
  parents = List.filled_by(3, _ => any_frame(edit rng))
  for time in 0..dusk by 3 {
    frame = if rng.below(4) == 0 { any_frame(edit rng) } else { often }
    parent = if rng.below(4) == 0 { often } else { parents[rng.below(3)] }
    first = if tree.parent(frame) is none { dawn } else { time + 1 }
    var would_loop = false
    for later in first..=dusk {
      would_loop = would_loop or lineage(tree, parent, later).has(frame)
    }

    tree.hand_over(frame, parent, microsecond(time), :fixed) catch e {
      expect would_loop or e.reason is not :cycle
      continue
    }

    expect not would_loop
  }
}
