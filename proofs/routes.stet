// Steps in the proofs of routes.stet.

part of posetree

proof fn route_is_walk(tree: Tree, route: Route, source: Str, target: Str, now: Tick) {
  require tree.is_route(route, source, target, now)
  claim if tree.route_links(route, now) returns links { tree.is_walk(links, source, target, now) }

  if tree.route_links(route, now) returns links {
    up = route.from_source.size
    prove every i in 0..up {
      links[i] == tree.link(route.from_source[i], now)
        and tree.contains(links[i].frame, source, now)
    }

    prove every i in up..links.size {
      links[i] == tree.link(route.from_target[links.size - 1 - i], now)
        and not tree.contains(links[i].frame, source, now)
    }
  }
}

proof fn route_has_nearest_ancestor(tree: Tree, route: Route, source: Str, target: Str, now: Tick) {
  require tree.is_route(route, source, target, now)
  claim tree.is_nearest_ancestor(tree.frames[route.ancestor].name, source, target, now)

  if tree.ids.get(source) is some(source_id) and tree.ids.get(target) is some(target_id) {
    forest.climb_has_what_is_between(tree.forest, route.from_source, source_id, route.ancestor, now)
  }
}

proof fn a_frame_has_one_root(tree: Tree, frame: Str, now: Tick) {
  claim every a: Text, b: Text {
    if tree.is_root_of(a, frame, now) and tree.is_root_of(b, frame, now) { a == b }
  } by {
    if tree.ids.get(a) is some(root)
        and tree.ids.get(b) is some(other)
        and tree.ids.get(frame) is some(id) {
      forest.there_is_one_root(tree.forest, root, other, id, now)
    }
  }
}

// While a route's links are in force, it's the one that a lookup takes.
proof fn route_decides(
  tree: Tree,
  ancestor: Size?,
  source: Str,
  target: Str,
  a: Size,
  b: Size,
  now: Tick,
  time: Tick,
) {
  require tree.ids.get(source) == a
    and tree.ids.get(target) == b
    and tree.forest.is_nearest_ancestor(ancestor, a, b, now)
  require if ancestor is some(top) { top < tree.frames.size }
  require every id: Size {
    if tree.forest.is_on_route(id, a, b, now) { tree.forest.is_steady(id, time, now) }
  }

  claim tree.are_connected(source, target, time) == (ancestor is not none)
  claim every id, frame in tree.frames {
    tree.is_on_route(frame.name, source, target, time) == tree.forest.is_on_route(id, a, b, now)
  }

  claim every id: Size {
    if tree.forest.is_on_route(id, a, b, now) { id < tree.frames.size }
  } by {
    forest.ancestors_exist(tree.forest, id, a, now)
    forest.ancestors_exist(tree.forest, id, b, now)
  }

  forest.route_lasts(tree.forest, ancestor, a, b, now, time)
  if ancestor is some(top) { prove tree.forest.contains(top, top, time) }
}
