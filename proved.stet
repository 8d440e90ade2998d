// The rules about any run of changes to one tree. Each is a function that makes the changes, which
// is only here for its proof, and the package's users can't import it. Stet looks for such rules in
// a file of this name. A law that compares two trees is with its feature instead.
import ./moments { Tick, tick }
import ./posetree { LinkKind, Pose, Tree }

pub type Change =
  | record(Text, Text, Moment, Pose)
  | fix(Text, Text, Pose)
  | hand_over(Text, Text, Moment, LinkKind)
  | detach(Text)
  | forget_before(Moment)
  | set_gap_limit(Text, Duration?)

// A recorded pose comes back exactly as it was given, whatever else happens to the tree, unless its
// own link is detached or its moment is forgotten.
pub fn record_then_look_up(
  edit tree: Tree,
  frame: Str,
  parent: Str,
  time: Moment,
  pose: Pose,
  changes: [Change],
) -> ProofOnly<Bool> {
  claim succeeds and result

  tree.record(frame, parent, time, pose) catch _ { return proof_only(true) }
  for change in changes {
    invariant tree.has_recorded(frame, parent, time, pose)

    is_harmless = match change {
      :detach(other) => other != frame
      :forget_before(cutoff) => cutoff <= time
      else => true
    }

    if is_harmless { make(edit tree, change) }
  }

  answer = tree.lookup(frame, parent, time)
  proof_only(identical(answer.transform, pose))
}

// Forgetting may cost a recorded pose, but nothing ever answers in its place. Until its link is
// detached, a lookup at its moment gives that very pose or is refused.
pub fn record_then_forget(
  edit tree: Tree,
  frame: Str,
  parent: Str,
  time: Moment,
  pose: Pose,
  changes: [Change],
) -> ProofOnly<Bool> {
  claim result

  tree.record(frame, parent, time, pose) catch _ { return proof_only(true) }
  for change in changes {
    invariant tree.has_recorded(frame, parent, time, pose)
      or tree.needs_forgotten_pose(frame, parent, time)

    if not (change is :detach(other) and other == frame) { make(edit tree, change) }
  }

  proof posetree.forgotten_poses_are_refused(tree, frame, parent, time)
  answer = tree.lookup(frame, parent, time) catch e { return proof_only(e is :outside_history(_)) }
  proof_only(identical(answer.transform, pose))
}

// A frame that's handed over to a fixed link stays just where it was in its new parent, whatever
// then happens to other frames, even to the links that its pose was worked out from.
pub fn hand_over_then_look_up(
  edit tree: Tree,
  frame: Str,
  parent: Str,
  time: Moment,
  later: Moment,
  changes: [Change],
) -> ProofOnly<Bool> {
  proved require later > time
  proved require every change in changes { changed_frame(change) is some(other) and other != frame }
  claim succeeds and result

  before = tree.lookup(frame, parent, time) catch _ { return proof_only(true) }
  tree.hand_over(frame, parent, time, :fixed) catch _ { return proof_only(true) }
  for change in changes {
    invariant tree.has_fixed(frame, parent, tick(later), before.transform)

    make(edit tree, change)
  }

  after = tree.lookup(frame, parent, later)
  proof_only(identical(after.transform, before.transform))
}

// Recording, fixing, handing over, limiting and detaching frames that are off a route, such as the
// common ancestor and those above it, leaves a tree that shares that route. That's all that
// `other_links_never_matter` asks for, so every lookup along the route is answered or refused just
// as it was.
pub fn change_other_links(edit tree: Tree, source: Str, target: Str, now: Tick, changes: [Change]) {
  proved require tree.are_connected(source, target, now)
  proved require every change in changes { is_off_route(change, tree, source, target, now) }
  claim (old tree).shares_route(tree, source, target, now)

  for change in changes {
    invariant tree.knows(source) and every frame: Text {
      if (old tree).is_on_route(frame, source, target, now) {
        (old tree).has_same_link(tree, frame, now)
      }
    }

    make(edit tree, change)
  }
}

spec fn is_off_route(change: Change, tree: Tree, source: Str, target: Str, now: Tick) -> Bool {
  changed_frame(change) is some(frame) and not tree.is_on_route(frame, source, target, now)
}

spec fn changed_frame(change: Change) -> Text? {
  match change {
    :record(frame, _, _, _) | :fix(frame, _, _) | :hand_over(frame, _, _, _) | :detach(frame) =>
      frame
    :set_gap_limit(frame, _) => frame
    :forget_before(_) => none
  }
}

// A change that's refused is passed over.
fn make(edit tree: Tree, change: Change) {
  claim every frame: Text, parent: Text, time: Moment, pose: Pose {
    if (old tree).has_recorded(frame, parent, time, pose)
        and not (change is :detach(other) and other == frame) {
      tree.has_recorded(frame, parent, time, pose)
        or (change is :forget_before(cutoff)
          and time < cutoff
          and tree.needs_forgotten_pose(frame, parent, time))
    }
  }

  claim every frame: Text, parent: Text, time: Moment {
    if (old tree).needs_forgotten_pose(frame, parent, time)
        and not (change is :detach(other) and other == frame) {
      tree.needs_forgotten_pose(frame, parent, time)
    }
  }

  claim if changed_frame(change) is some(frame) { tree.has_same_links(old tree, except: frame) }
  claim every frame: Text {
    if (old tree).knows(frame) { tree.knows(frame) }
  }

  match change {
    :record(frame, parent, time, pose) => tree.record(frame, parent, time, pose) catch _ {}
    :fix(frame, parent, pose) => tree.fix(frame, parent, pose) catch _ {}
    :hand_over(frame, parent, time, kind) => tree.hand_over(frame, parent, time, kind) catch _ {}
    :detach(frame) => _ = tree.detach(frame)
    :forget_before(cutoff) => tree.forget_before(cutoff)
    :set_gap_limit(frame, limit) => tree.set_gap_limit(frame, limit) catch _ {}
  }
}
