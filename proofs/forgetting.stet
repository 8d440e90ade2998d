// Steps in the proofs of forgetting.stet.

part of posetree

// A link that's left after forgetting was in force from its start right up to the cutoff.
proof fn trimmed_ancestors_lasted(
  whole: Forest,
  trimmed: Forest,
  cutoff: Moment,
  node: Size,
  time: Tick,
  later: Tick,
) {
  require trimmed.is_trimmed_from(whole, cutoff)
  require time == later or time <= later <= tick(cutoff)
  claim every upper: Size {
    if trimmed.contains(upper, node, time) { whole.contains(upper, node, later) }
  }
}

proof fn trimming_keeps_readings(
  whole: Tree,
  trimmed: Tree,
  cutoff: Moment,
  ids: [Size],
  time: Moment,
) {
  require trimmed.is_trimmed_from(whole, cutoff)
  require every id in ids { whole.forest.parent(id, tick(time)) is not none }
  require every id in ids { trimmed.forest.parent(id, tick(time)) is not none }
  require time >= cutoff or trimmed.first_uncovered_in(ids, time) is none
  claim whole.has_same_readings(trimmed, ids, ids, time)

  same_ids_have_same_names(whole, trimmed)
}

proof fn trimming_keeps_why_apart(
  whole: Tree,
  trimmed: Tree,
  cutoff: Moment,
  error: LookupError,
  other: LookupError,
  source: Str,
  target: Str,
  now: Tick,
) {
  require trimmed.is_trimmed_from(whole, cutoff) and now >= tick(cutoff)
  require whole.says_why_apart(error, source, target, now)
    and trimmed.says_why_apart(other, source, target, now)
  claim is_same_refusal(error, other)

  same_ids_have_same_names(whole, trimmed)
  same_shape_has_same_ancestors(whole, trimmed, source, now)
  same_shape_has_same_ancestors(whole, trimmed, target, now)
  prove every frame: Text {
    whole.parent_when(frame, now) == trimmed.parent_when(frame, now)
      and whole.has_forgotten_link(frame, now) == trimmed.has_forgotten_link(frame, now)
  }

  prove whole.is_cut_off(source, now) == trimmed.is_cut_off(source, now)
  prove whole.is_cut_off(target, now) == trimmed.is_cut_off(target, now)
  a_frame_has_one_root(whole, source, now)
  a_frame_has_one_root(whole, target, now)
  if error is :outside_history(miss) and other is :outside_history(other_miss) {
    prove whole.parent_when(miss.link.frame, now) is none
      and trimmed.parent_when(other_miss.link.frame, now) is none
    trimming_keeps_forgotten_link(whole, trimmed, cutoff, miss, other_miss, now)
  }
}

proof fn trimming_keeps_forgotten_link(
  whole: Tree,
  trimmed: Tree,
  cutoff: Moment,
  miss: Miss,
  other: Miss,
  now: Tick,
) {
  require trimmed.is_trimmed_from(whole, cutoff) and now >= tick(cutoff)
  require whole.explains_forgotten_link(miss, now) and trimmed.explains_forgotten_link(other, now)
  require miss.link.frame == other.link.frame
  claim miss.link == other.link and miss.time == other.time and miss.last == other.last

  same_ids_have_same_names(whole, trimmed)
}
