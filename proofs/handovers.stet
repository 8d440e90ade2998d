// Steps in the proofs of handovers.stet.

part of posetree

// A handover only replaces moments at which the frame has no pose, and never had one.
proof fn handover_keeps_poses(before: Tree, after: Tree, frame: Str, parent: Str, end: Moment) {
  require before.can_hand_over(frame, parent, end) and after.has_same_past(before, end)
  require after.has_same_links(before, except: frame) and after.has_same_former_parents(before)
  claim every other: Text { after.keeps_poses(before, other) }

  same_ids_have_same_names(before, after)
  prove every other: Text, time: Moment {
    if other != frame or time <= end {
      after.parent_when(other, tick(time)) == before.parent_when(other, tick(time))
        and identical(after.motion(other, tick(time)), before.motion(other, tick(time)))
    }
  }

  prove every time: Moment {
    if time > end {
      identical(before.motion(frame, tick(time)), before.motion(frame, latest))
    }
  }

  prove every within: Text, time: Moment, pose: Pose {
    if time > end { not before.has_recorded(frame, within, time, pose) }
  }

  prove every time: Moment {
    if time > end { not before.has_forgotten_moment(frame, time) }
  }
}
