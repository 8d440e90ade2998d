// Steps in the proofs of lookups.stet.

part of posetree

proof fn first_uncovered_is_named_first(
  tree: Tree,
  route: Route,
  source: Str,
  target: Str,
  time: Moment,
) {
  require tree.is_route(route, source, target, tick(time))
  claim if tree.first_uncovered(route, time) is some(id) {
    tree.is_on_route(tree.frames[id].name, source, target, tick(time))
  }

  claim if tree.first_uncovered(route, time) is some(id) {
    every link: Link {
      if tree.is_on_route(link.frame, source, target, tick(time)) and tree.misses(link, time) {
        tree.is_named_first(tree.frames[id].name, link.frame, source, tick(time))
      }
    }
  }
}
