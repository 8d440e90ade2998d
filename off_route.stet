// The law that links off a route never affect a lookup. Nothing here runs: it's only proved.

part of posetree

// Two trees that have the same links on a moment's route give the same answer or the same refusal.
// They may differ in any other way: in what's above the common ancestor or on other branches, in
// the links of other times, in which frames they have, and in the order that they were told of
// them.
pub proof fn other_links_never_matter(a: Tree, b: Tree, source: Str, target: Str, time: Moment) {
  require a.shares_route(b, source, target, tick(time))

  claim if a.lookup(source, target, time) returns answer {
    if b.lookup(source, target, time) returns other { identical(answer, other) }
  }

  claim if a.lookup(source, target, time) fails error {
    if b.lookup(source, target, time) fails other { error == other }
  }

  claim if a.lookup(source, target, time) returns _ { not (b.lookup(source, target, time) fails) }
  claim if b.lookup(source, target, time) returns _ { not (a.lookup(source, target, time) fails) }

  stays_connected(a, b, source, target, tick(time))
  if a.route(source, target, tick(time)) returns route
      and b.route(source, target, tick(time)) returns other {
    routes_match(a, b, route, other, source, target, tick(time))
    same_lookups_agree(a, b, route, other, source, target, time)
    same_spans_agree(a, b, route.from_source, other.from_source, tick(time))
    same_spans_agree(a, b, route.from_target, other.from_target, tick(time))
    prove identical(a.route_span(route, tick(time)), b.route_span(other, tick(time)))
  }

  if a.lookup(source, target, time) fails :outside_history(miss)
      and b.lookup(source, target, time) fails :outside_history(other_miss) {
    same_link_has_same_miss(a, b, miss, other_miss, time)
  }
}

// The same goes for a question about two moments, and the route of each of its halves.
pub proof fn other_links_never_matter_across(
  a: Tree,
  b: Tree,
  source: Str,
  source_time: Moment,
  target: Str,
  target_time: Moment,
  anchor: Str,
) {
  require a.shares_route(b, source, anchor, tick(source_time))
  require a.shares_route(b, anchor, target, tick(target_time))

  spec in_a = a.lookup_across(source, source_time, target, target_time, anchor)
  spec in_b = b.lookup_across(source, source_time, target, target_time, anchor)

  claim if in_a returns crossing {
    if in_b returns other { identical(crossing, other) }
  }

  claim if in_a fails error {
    if in_b fails other { error == other }
  }

  claim if in_a returns _ { not (in_b fails) }
  claim if in_b returns _ { not (in_a fails) }

  other_links_never_matter(a, b, source, anchor, source_time)
  other_links_never_matter(a, b, anchor, target, target_time)
}

// Whether the two frames are connected here, and `other` has each link on their route just as it is
// here. A route from a frame to itself has no links, so then `other` only has to know that frame.
pub spec fn Tree.shares_route(self, other: Tree, source: Str, target: Str, now: Tick) -> Bool {
  @has_same_route(other, source, target, now) and every frame: Text {
    if @is_on_route(frame, source, target, now) { @has_same_link(other, frame, now) }
  }
}

spec fn Tree.has_same_route(self, other: Tree, source: Str, target: Str, now: Tick) -> Bool {
  @are_connected(source, target, now) and other.knows(source) and every frame: Text {
    if @is_on_route(frame, source, target, now) {
      @parent_when(frame, now) == other.parent_when(frame, now)
    }
  }
}
