// Rules about more than one call. Nothing here runs: it's only proved.

part of posetree

pub proof fn no_frame_is_its_own_ancestor(tree: Tree, frame: Str) {
  claim if tree.parent(frame) is some(parent) { not tree.contains(frame, parent) }

  if tree.ids.get(frame) is some(id) { forest.no_node_is_its_own_ancestor(tree.forest, id) }
}

// Two trees of the same shape give the same answer if they agree about the links on the route,
// whatever is recorded for those above the common ancestor, or on other branches.
pub proof fn other_links_never_matter(a: Tree, b: Tree, source: Str, target: Str, time: Moment) {
  require identical(a.ids, b.ids) and identical(a.forest, b.forest)
  require every id, frame in a.frames {
    if a.is_on_route(frame.name, source, target) { identical(frame.motion, b.frames[id].motion) }
  }

  claim if a.lookup(source, target, time) returns answer {
    if b.lookup(source, target, time) returns other { is_same_answer(answer, other) }
  }

  claim if a.lookup(source, target, time) returns _ { not (b.lookup(source, target, time) fails) }

  prove every other: Moment {
    a.is_covered(source, target, other) == b.is_covered(source, target, other)
  }

  if a.route(source, target) returns route {
    prove identical(b.route(source, target), route)
    same_route_agrees(a, b, route, time)
  }
}

spec fn is_same_answer(a: Answer, b: Answer) -> Bool {
  identical(a.transform, b.transform)
    and a.ancestor == b.ancestor
    and a.links == b.links
    and every time: Moment { a.span.has(time) == b.span.has(time) }
}

proof fn same_route_agrees(a: Tree, b: Tree, route: Route, time: Moment) {
  require identical(a.forest, b.forest) and a.has_links(route)
  require every id in 0..a.frames.size { a.frames[id].name == b.frames[id].name }
  require every id in route.from_source { identical(a.frames[id], b.frames[id]) }
  require every id in route.from_target { identical(a.frames[id], b.frames[id]) }

  claim a.route_links(route) == b.route_links(route)
  claim if a.route_transform(route, time) returns _ { not (b.route_transform(route, time) fails) }
  claim if a.route_transform(route, time) returns found {
    if b.route_transform(route, time) returns other { identical(found, other) }
  }

  prove every id in route.from_source + route.from_target.reversed() { a.link(id) == b.link(id) }

  // Each side of the route reads only its own links.
  same_links_agree(a, b, route.from_source, time)
  same_links_agree(a, b, route.from_target, time)
}

proof fn same_links_agree(a: Tree, b: Tree, ids: [Size], time: Moment) {
  require identical(a.forest, b.forest)
  require every id in ids {
    a.forest.parent(id) is not none and identical(a.frames[id], b.frames[id])
  }

  claim if a.link_poses(ids, time) returns found {
    if b.link_poses(ids, time) returns other { identical(found, other) }
  }
}
