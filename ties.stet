// Which nodes have been linked at any time. However often a node goes back and forth between two
// parents, that's two ties. So they can often show that one node is never above another, without a
// look at when each link was in force.

pub type Ties { parents: List<Set<Size>>, children: List<Set<Size>> }
  claim @parents.size == @children.size
  claim every node, parents in @parents {
    every parent in parents { parent < @children.size and @children[parent].has(node) }
  }

  claim every children in @children {
    every child in children { child < @parents.size }
  }

pub fn Ties.new() -> Ties {
  claim result.node_count() == 0

  Ties { parents: [], children: [] }
}

pub spec fn Ties.node_count(self) -> Int { @parents.size }

pub spec fn Ties.has(self, node: Size, parent: Size) -> Bool {
  node < @parents.size and @parents[node].has(parent)
}

pub fn Ties.add_node(edit self) {
  claim @node_count() == (old self).node_count() + 1
  claim every node: Size, parent: Size { @has(node, parent) == (old self).has(node, parent) }

  @parents.push(Set())
  @children.push(Set())
}

pub fn Ties.tie(edit self, node: Size, parent: Size) {
  proved require node < @node_count() and parent < @node_count()
  claim @node_count() == (old self).node_count()
  claim every lower: Size, upper: Size {
    @has(lower, upper) == ((old self).has(lower, upper) or (lower == node and upper == parent))
  }

  if @parents[node].add(parent) { @children[parent].add(node) }
}

// Drops the ties from a node to its parents.
pub fn Ties.untie(edit self, node: Size) {
  proved require node < @node_count()
  claim @node_count() == (old self).node_count()
  claim every lower: Size, upper: Size {
    @has(lower, upper) == ((old self).has(lower, upper) and lower != node)
  }

  for parent in replace(edit @parents[node], Set()) { @children[parent].swap_remove(node) }
}

// A search for a chain of ties that leads up from `lower` to `upper`. It works from both ends,
// since either may have many ties, and it's over once one end has none left to follow.
pub type Search {
  pub readonly upper: Size,
  pub readonly lower: Size,
  pub readonly has_ruled_out: Bool = false,  // It has shown that there's no such chain.
  down: Reach,
  up: Reach,
}

pub fn Search.new(upper: Size, lower: Size) -> Search {
  claim result.upper == upper and result.lower == lower
  claim every ties: Ties {
    if upper < ties.node_count() and lower < ties.node_count() { result.fits(ties) }
  }

  Search {
    upper,
    lower,
    down: Reach { found: Set.of([upper]) },
    up: Reach { found: Set.of([lower]) },
  }
}

// Follows a few more ties, unless it has already ruled a chain out.
pub fn Search.take_turn(edit self, ties: Ties) {
  proved require @fits(ties)
  claim terminates
  claim @fits(ties) and @continues(old self)

  if @has_ruled_out { return }

  @has_ruled_out = (@down.grow(ties.children) and not @down.found.has(@lower))
    or (@up.grow(ties.parents) and not @up.found.has(@upper))
}

// The nodes that one end has led to. The ties of the first `done` have been followed, and `credit`
// says how many more may be.
data Reach { found: Set<Size>, done: Size = 0, credit: Size = 0 }

// Following this many ties costs about as much as looking at one handover.
const credit_per_turn = 8

// Returns whether it has found all that it ever will.
fn Reach.grow(edit self, ties: [Set<Size>]) -> Bool {
  proved require @fits(ties)
  proved require every next in ties {
    every node in next { node < ties.size }
  }

  claim @fits(ties) and @found.has_all(old @found)
  claim if result { @is_whole(ties) }

  var credit = @credit + credit_per_turn
  while @done < @found.size {
    decreases credit

    next = ties[@found.key_at(@done)]
    if credit <= next.size {
      @credit = credit
      return false
    }

    credit -= next.size + 1
    @found.add_all(next)
    @done += 1
  }

  true
}

spec fn Reach.fits(self, ties: [Set<Size>]) -> Bool {
  @done <= @found.size
    and (every node in @found { node < ties.size })
    and every i in 0..@done { @found.has_all(ties[@found.key_at(i)]) }
}

spec fn Reach.is_whole(self, ties: [Set<Size>]) -> Bool {
  every node in @found { node < ties.size and @found.has_all(ties[node]) }
}

pub spec fn Search.fits(self, ties: Ties) -> Bool {
  @down.fits(ties.children)
    and @down.found.has(@upper)
    and @up.fits(ties.parents)
    and @up.found.has(@lower)
    and if @has_ruled_out { @is_untied(ties) }
}

// Whether this is the same search as `before`, and has taken nothing back.
pub spec fn Search.continues(self, before: Search) -> Bool {
  @upper == before.upper and @lower == before.lower and if before.has_ruled_out { @has_ruled_out }
}

// Whether the search has shown that `lower` is never under `upper`. It has then parted the nodes
// into those that may be under `upper` and those that can't, and no tie leads up into the first.
pub spec fn Search.is_untied(self, ties: Ties) -> Bool {
  @may_be_under(ties, @upper)
    and not @may_be_under(ties, @lower)
    and every node: Size, parent: Size {
      if ties.has(node, parent) and @may_be_under(ties, parent) { @may_be_under(ties, node) }
    }
}

pub spec fn Search.may_be_under(self, ties: Ties, node: Size) -> Bool {
  if @down.is_whole(ties.children) and not @down.found.has(@lower) {
    @down.found.has(node)
  } else {
    not @up.found.has(node)
  }
}
