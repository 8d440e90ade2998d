// A rule about a run of changes is a function that makes them. This file is only here for its
// proof, and the package's users can't import it.
import ./posetree { Pose, Tree }

pub type Change =
  | record(Text, Text, Moment, Pose)
  | fix(Text, Text, Pose)
  | detach(Text)
  | forget_before(Moment)

// A recorded pose comes back exactly as it was given, whatever else happens to the tree, unless its
// own link is detached or its moment is forgotten.
pub fn record_then_look_up(
  edit tree: Tree,
  frame: Str,
  parent: Str,
  time: Moment,
  pose: Pose,
  changes: [Change],
) -> ProofOnly<Bool> {
  claim succeeds and result

  tree.record(frame, parent, time, pose) catch _ { return proof_only(true) }
  for change in changes {
    invariant tree.has_recorded(frame, parent, time, pose)

    match change {
      :record(a, b, at, other) => tree.record(a, b, at, other) catch _ {}
      :fix(a, b, other) => tree.fix(a, b, other) catch _ {}
      :detach(other) => if other != frame { _ = tree.detach(other) }
      :forget_before(cutoff) => if cutoff <= time { tree.forget_before(cutoff) }
    }
  }

  answer = tree.lookup(frame, parent, time)
  proof_only(identical(answer.transform, pose))
}
