// Steps in the proofs of the claims in queries.stet and laws.stet. Callers needn't read them.

part of posetree

proof fn route_is_walk(tree: Tree, route: Route, source: Str, target: Str) {
  require tree.is_route(route, source, target)
  claim if tree.route_links(route) returns links { tree.is_walk(links, source, target) }

  if tree.route_links(route) returns links {
    up = route.from_source.size
    prove every i in 0..up {
      links[i] == tree.link(route.from_source[i]) and tree.contains(links[i].frame, source)
    }

    prove every i in up..links.size {
      links[i] == tree.link(route.from_target[links.size - 1 - i])
        and not tree.contains(links[i].frame, source)
    }
  }
}

proof fn first_gap_is_named_first(
  tree: Tree,
  route: Route,
  source: Str,
  target: Str,
  time: Moment,
) {
  require tree.is_route(route, source, target)
  claim if tree.first_gap(route, time) is some(id) {
    every link: Link {
      if tree.is_on_route(link.frame, source, target) and tree.misses(link, time) {
        tree.is_named_first(tree.frames[id].name, link.frame, source)
      }
    }
  }
}
