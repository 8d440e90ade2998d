// Steps in the proofs of loops.stet.

part of posetree

proof fn summary_says_who_is_above(
  tree: Tree,
  summary: RouteSummary,
  upper: Size,
  id: Size,
  now: Tick,
) {
  require tree.is_summary(summary, upper, id, now)
  claim every time: Tick {
    if summary.links.start <= time <= now {
      tree.forest.contains(upper, id, time) == (summary.ancestor == upper)
    }
  } by {
    forest.route_lasts(tree.forest, summary.ancestor, upper, id, now, time)
    if summary.ancestor is some(top) { forest.ancestors_are_in_line(tree.forest, upper, top, time) }
  }
}

// A leg of the top level ends at the frame's root, and nothing else has been since the leg started.
proof fn root_lasts(tree: Tree, leg: Leg, id: Size, now: Tick) {
  require tree.is_leg(leg, id, top_level, now)
  claim every time: Tick {
    if leg.links.start <= time <= now {
      tree.forest.contains(leg.top, id, time) and every upper: Size {
        if tree.forest.contains(upper, id, time) and tree.forest.parent(upper, time) is none {
          upper == leg.top
        }
      }
    }
  } by {
    forest.climb_lasts(tree.forest, id, leg.top, now, time)
    prove every upper: Size {
      if tree.forest.contains(upper, id, time) and tree.forest.parent(upper, time) is none {
        upper == leg.top
      }
    } by {
      forest.there_is_one_root(tree.forest, upper, leg.top, id, time)
    }
  }
}

// A forgotten link keeps its tie, so even a loop through one is a chain of ties.
proof fn untied_frames_make_no_loop(tree: Tree, search: Search, start: Tick) {
  require search.is_untied(tree.loop_memory.ties)
  claim not tree.forest.ever_contains(search.upper, search.lower, start, latest)
  claim not tree.loops_through_former(search.upper, search.lower, start)

  prove every node: Size, time: Tick {
    every upper: Size {
      if tree.forest.contains(upper, node, time)
          and search.may_be_under(tree.loop_memory.ties, upper) {
        search.may_be_under(tree.loop_memory.ties, node)
      }
    }
  } by {
    descendants_may_be_under(tree, search, node, time)
  }
}

proof fn descendants_may_be_under(tree: Tree, search: Search, node: Size, time: Tick) {
  require search.is_untied(tree.loop_memory.ties)
  decreases tree.forest.rank(node, time)
  claim every upper: Size {
    if tree.forest.contains(upper, node, time)
        and search.may_be_under(tree.loop_memory.ties, upper) {
      search.may_be_under(tree.loop_memory.ties, node)
    }
  }

  if tree.forest.parent(node, time) is some(parent) {
    descendants_may_be_under(tree, search, parent, time)
  }
}
