// Steps in the proofs of limits.stet.

part of posetree

proof fn covered_links_are_within_limits(tree: Tree, time: Moment) {
  claim every id, frame in tree.frames {
    if tree.covers(id, time) { tree.is_within_limit(frame.name, time) }
  } by {
    if tree.motion_of(id, tick(time)) is some(:moving(history)) { neighbors_make_gaps(history) }
  }
}

proof fn clearing_keeps_readings(limited: Tree, plain: Tree, ids: [Size], time: Moment) {
  require limited.has_same_poses(plain) and plain.has_no_limits()
  require every id in ids { limited.forest.parent(id, tick(time)) is not none }
  require limited.first_uncovered_in(ids, time) is none
  claim limited.has_same_readings(plain, ids, ids, time)

  same_ids_have_same_names(limited, plain)
}
