// A rule about a run of changes is a function that makes them. This file is only here for its
// proof, and the package's users can't import it.
import ./posetree { Pose, Tree }
import ./timeline { Tick, tick }

pub type Change =
  | record(Text, Text, Moment, Pose)
  | fix(Text, Text, Pose)
  | detach(Text)
  | forget_before(Moment)

// A recorded pose comes back exactly as it was given, whatever else happens to the tree, unless its
// own link is detached or its moment is forgotten.
pub fn record_then_look_up(
  edit tree: Tree,
  frame: Str,
  parent: Str,
  time: Moment,
  pose: Pose,
  changes: [Change],
) -> ProofOnly<Bool> {
  claim succeeds and result

  tree.record(frame, parent, time, pose) catch _ { return proof_only(true) }
  for change in changes {
    invariant tree.has_recorded(frame, parent, time, pose)

    match change {
      :record(a, b, at, other) => tree.record(a, b, at, other) catch _ {}
      :fix(a, b, other) => tree.fix(a, b, other) catch _ {}
      :detach(other) => if other != frame { _ = tree.detach(other) }
      :forget_before(cutoff) => if cutoff <= time { tree.forget_before(cutoff) }
    }
  }

  answer = tree.lookup(frame, parent, time)
  proof_only(identical(answer.transform, pose))
}

// Forgetting may cost a recorded pose, but nothing ever answers in its place. Until its link is
// detached, a lookup at its moment gives that very pose or is refused.
pub fn record_then_forget(
  edit tree: Tree,
  frame: Str,
  parent: Str,
  time: Moment,
  pose: Pose,
  changes: [Change],
) -> ProofOnly<Bool> {
  claim result

  tree.record(frame, parent, time, pose) catch _ { return proof_only(true) }
  for change in changes {
    invariant tree.parent_when(frame, tick(time)) == parent
    invariant tree.has_recorded(frame, parent, time, pose) or tree.has_forgotten(frame, time)

    if not (change is :detach(other) and other == frame) { make(edit tree, change) }
  }

  answer = tree.lookup(frame, parent, time) catch e { return proof_only(e is :outside_history(_)) }
  proof_only(identical(answer.transform, pose))
}

// Recording, fixing and detaching frames that are off a route, such as the common ancestor and
// those above it, leaves a tree that shares that route. That's all that `other_links_never_matter`
// asks for, so every lookup along the route is answered or refused just as it was.
pub fn change_other_links(edit tree: Tree, source: Str, target: Str, now: Tick, changes: [Change]) {
  proved require tree.are_connected(source, target, now)
  proved require every change in changes { is_off_route(change, tree, source, target, now) }
  claim (old tree).shares_route(tree, source, target, now)

  for change in changes { make(edit tree, change) }
}

spec fn is_off_route(change: Change, tree: Tree, source: Str, target: Str, now: Tick) -> Bool {
  match change {
    :record(frame, _, _, _) | :fix(frame, _, _) | :detach(frame) =>
      not tree.is_on_route(frame, source, target, now)
    :forget_before(_) => false
  }
}

// A change that's refused is passed over.
fn make(edit tree: Tree, change: Change) {
  match change {
    :record(frame, parent, time, pose) => tree.record(frame, parent, time, pose) catch _ {}
    :fix(frame, parent, pose) => tree.fix(frame, parent, pose) catch _ {}
    :detach(frame) => _ = tree.detach(frame)
    :forget_before(cutoff) => tree.forget_before(cutoff)
  }
}
