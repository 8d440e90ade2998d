// Rules about more than one call. Nothing here runs: it's only proved.

part of posetree

pub proof fn no_frame_is_its_own_ancestor(tree: Tree, frame: Str, now: Tick) {
  claim if tree.parent_when(frame, now) is some(parent) { not tree.contains(frame, parent, now) }

  if tree.ids.get(frame) is some(id) { forest.no_node_is_its_own_ancestor(tree.forest, id, now) }
}

// Two trees that have the same links on a moment's route give the same answer or the same refusal.
// They may differ in any other way: in what's above the common ancestor or on other branches, in
// the links of other times, in which frames they have, and in the order that they were told of
// them.
pub proof fn other_links_never_matter(a: Tree, b: Tree, source: Str, target: Str, time: Moment) {
  require a.shares_route(b, source, target, tick(time))

  claim if a.lookup(source, target, time) returns answer {
    if b.lookup(source, target, time) returns other { identical(answer, other) }
  }

  claim if a.lookup(source, target, time) fails error {
    if b.lookup(source, target, time) fails other { error == other }
  }

  claim if a.lookup(source, target, time) returns _ { not (b.lookup(source, target, time) fails) }
  claim if b.lookup(source, target, time) returns _ { not (a.lookup(source, target, time) fails) }

  stays_connected(a, b, source, target, tick(time))
  if a.route(source, target, tick(time)) returns route
      and b.route(source, target, tick(time)) returns other {
    routes_match(a, b, route, other, source, target, tick(time))
    same_lookups_agree(a, b, route, other, source, target, time)
    same_spans_agree(a, b, route.from_source, other.from_source, tick(time))
    same_spans_agree(a, b, route.from_target, other.from_target, tick(time))
    prove identical(a.route_span(route, tick(time)), b.route_span(other, tick(time)))
  }

  if a.lookup(source, target, time) fails :outside_history(miss)
      and b.lookup(source, target, time) fails :outside_history(other_miss) {
    same_link_has_same_miss(a, b, miss, other_miss, time)
  }
}

// The same goes for a question about two moments, and the route of each of its halves.
pub proof fn other_links_never_matter_across(
  a: Tree,
  b: Tree,
  source: Str,
  source_time: Moment,
  target: Str,
  target_time: Moment,
  anchor: Str,
) {
  require a.shares_route(b, source, anchor, tick(source_time))
  require a.shares_route(b, anchor, target, tick(target_time))

  spec in_a = a.lookup_across(source, source_time, target, target_time, anchor)
  spec in_b = b.lookup_across(source, source_time, target, target_time, anchor)

  claim if in_a returns crossing {
    if in_b returns other { identical(crossing, other) }
  }

  claim if in_a fails error {
    if in_b fails other { error == other }
  }

  claim if in_a returns _ { not (in_b fails) }
  claim if in_b returns _ { not (in_a fails) }

  other_links_never_matter(a, b, source, anchor, source_time)
  other_links_never_matter(a, b, anchor, target, target_time)
}

// Whether the two frames are connected here, and `other` has each link on their route just as it is
// here. A route from a frame to itself has no links, so then `other` only has to know that frame.
pub spec fn Tree.shares_route(self, other: Tree, source: Str, target: Str, now: Tick) -> Bool {
  @has_same_route(other, source, target, now) and every frame: Text {
    if @is_on_route(frame, source, target, now) { @has_same_link(other, frame, now) }
  }
}

spec fn Tree.has_same_route(self, other: Tree, source: Str, target: Str, now: Tick) -> Bool {
  @are_connected(source, target, now) and other.knows(source) and every frame: Text {
    if @is_on_route(frame, source, target, now) {
      @parent_when(frame, now) == other.parent_when(frame, now)
    }
  }
}

// `forget_before` leaves a trimmed tree. From the cutoff on, that answers and refuses as the whole
// tree did, except that the histories which it reports start later. Before the cutoff it may refuse
// more, but it never gives another answer.
pub proof fn forgetting_changes_no_answer(
  whole: Tree,
  trimmed: Tree,
  cutoff: Moment,
  source: Str,
  target: Str,
  time: Moment,
) {
  require trimmed.is_trimmed_from(whole, cutoff)

  spec before = whole.lookup(source, target, time)
  spec after = trimmed.lookup(source, target, time)

  claim if after returns _ { not (before fails) }
  claim if before returns answer {
    if after returns other { identical(answer, Answer { ..other, span: answer.span }) }
  }

  claim if time >= cutoff and before returns _ { not (after fails) }
  claim if time >= cutoff and before fails error {
    if after fails other { is_same_refusal(error, other) }
  }

  spec now = tick(time)
  same_ids_have_same_names(whole, trimmed)
  if whole.route(source, target, now) returns route and time >= cutoff {
    same_parents_have_same_route(whole, trimmed, route, source, target, now)
  }

  if trimmed.route(source, target, now) returns route {
    same_parents_have_same_route(trimmed, whole, route, source, target, now)
    if whole.route(source, target, now) returns _
        and (time >= cutoff or trimmed.first_gap(route, time) is none) {
      trimming_keeps_readings(whole, trimmed, cutoff, route.from_source, time)

      // The target's side is read in the same way.
      trimming_keeps_readings(whole, trimmed, cutoff, route.from_target, time)
      same_lookups_agree(whole, trimmed, route, route, source, target, time)
    }
  }

  if time >= cutoff
      and whole.route(source, target, now) fails error
      and trimmed.route(source, target, now) fails other {
    trimming_keeps_why_apart(whole, trimmed, cutoff, error, other, source, target, now)
  }
}

// A forgotten moment is before its link's history, so it's never mistaken for a dropout.
pub proof fn lost_poses_are_refused(tree: Tree, frame: Str, parent: Str, time: Moment) {
  spec is_lost = tree.has_lost(frame, parent, time)
  claim if tree.lookup(frame, parent, time) returns _ { not is_lost }
  claim if is_lost and tree.lookup(frame, parent, time) fails error { error is :outside_history(_) }

  if tree.has_left(frame, parent, time) {
    prove tree.has_dropped(frame, tick(time)) and tree.is_cut_off(frame, tick(time))
    prove not tree.are_connected(frame, parent, tick(time))
  } else if is_lost and tree.motion(frame, tick(time)) is some(:moving(known)) {
    history.dropouts_are_apart(known, time)
    no_frame_is_its_own_ancestor(tree, frame, tick(time))
    prove tree.are_connected(frame, parent, tick(time)) and not tree.is_covered(frame, parent, time)
    prove every other: Text {
      tree.is_on_route(other, frame, parent, tick(time)) == (other == frame)
    }
  }
}

// `hand_over` leaves a tree with the same past. Up to and including its moment, that answers just
// the lookups that the old tree did, and only their spans may differ.
pub proof fn handovers_change_no_past_answer(
  old_tree: Tree,
  new_tree: Tree,
  handover: Moment,
  source: Str,
  target: Str,
  time: Moment,
) {
  require new_tree.has_same_past(old_tree, handover) and time <= handover

  spec before = old_tree.lookup(source, target, time)
  spec after = new_tree.lookup(source, target, time)

  claim if after returns _ { not (before fails) }
  claim if before returns _ { not (after fails) }
  claim if before returns answer {
    if after returns other { identical(answer, Answer { ..other, span: answer.span }) }
  }

  spec now = tick(time)
  same_ids_have_same_names(old_tree, new_tree)
  if new_tree.route(source, target, now) returns route {
    same_parents_have_same_route(new_tree, old_tree, route, source, target, now)
  }

  if old_tree.route(source, target, now) returns route {
    same_parents_have_same_route(old_tree, new_tree, route, source, target, now)
    if new_tree.route(source, target, now) returns _ {
      same_lookups_agree(old_tree, new_tree, route, route, source, target, time)
    }
  }
}

// `set_gap_limit` leaves a tree with the same poses. Whatever the limits, a lookup that's answered
// has the answer that it would with none, and only its span may differ.
pub proof fn limits_change_no_transform(
  limited: Tree,
  plain: Tree,
  source: Str,
  target: Str,
  time: Moment,
) {
  require limited.has_same_poses(plain) and plain.has_no_limits()

  spec with_limits = limited.lookup(source, target, time)
  spec without = plain.lookup(source, target, time)

  claim if with_limits returns _ { not (without fails) }
  claim if with_limits returns answer {
    if without returns other { identical(answer, Answer { ..other, span: answer.span }) }
  }

  spec now = tick(time)
  same_ids_have_same_names(limited, plain)
  if limited.route(source, target, now) returns route {
    same_parents_have_same_route(limited, plain, route, source, target, now)
    if plain.route(source, target, now) returns _ and limited.first_gap(route, time) is none {
      clearing_keeps_readings(limited, plain, route.from_source, time)
      clearing_keeps_readings(limited, plain, route.from_target, time)
      same_lookups_agree(limited, plain, route, route, source, target, time)
    }
  }
}

// Whether two failures are the same, but for where they say that a link's history starts.
pub spec fn is_same_refusal(a: LookupError, b: LookupError) -> Bool {
  if a is :outside_history(miss) and b is :outside_history(other) {
    miss.link == other.link and miss.time == other.time and miss.last == other.last
  } else {
    a == b
  }
}
