// Which node is whose parent. This is all of the tree's shape, with no names, poses or times.

// The ranks exist only in proofs. Every node outranks its parent, so no walk upward can loop.
pub type Forest { pub readonly parents: List<Size?>, ranks: ProofOnly<Ranks> }
  claim @ranks.values.size == @parents.size
  claim every rank in @ranks.values { rank >= 0 }
  claim every node, parent in @parents {
    if parent is some(above) {
      above < @parents.size and @ranks.values[above] < @ranks.values[node]
    }
  }

spec data Ranks { values: List<Int> }

pub spec fn Forest.parent(self, node: Int) -> Size? {
  if 0 <= node < @parents.size { @parents[node] } else { none }
}

spec fn Forest.rank(self, node: Int) -> Int { @ranks.values.get(node) else 0 }

// Whether `upper` is `node` or one of its ancestors.
pub spec fn Forest.contains(self, upper: Int, node: Int) -> Bool {
  decreases @rank(node)

  upper == node or (@parent(node) is some(parent) and @contains(upper, parent))
}

pub proof fn no_node_is_its_own_ancestor(forest: Forest, node: Int) {
  claim if forest.parent(node) is some(parent) { not forest.contains(node, parent) }

  if forest.parent(node) is some(parent) { ancestors_rank_lower(forest, node, parent) }
}

proof fn ancestors_rank_lower(forest: Forest, upper: Int, node: Int) {
  decreases forest.rank(node)
  claim if forest.contains(upper, node) { forest.rank(upper) <= forest.rank(node) }

  if forest.parent(node) is some(parent) { ancestors_rank_lower(forest, upper, parent) }
}

pub fn Forest.new() -> Forest {
  claim result.parents.is_empty()

  Forest { parents: [], ranks: proof_only(Ranks { values: [] }) }
}

// Adds a node, under a parent or as a root. Nothing is below it yet, so it can't close a cycle.
pub fn Forest.add(edit self, parent: Size?) {
  proved require if parent is some(above) { above < @parents.size }
  claim @parents == old @parents + [parent]

  spec rank = if parent is some(above) { @rank(above) + 1 } else { 0 }
  @ranks = proof_only(Ranks { values: @ranks.values + [rank] })
  @parents.push(parent)
}

// Puts `node` under `parent`. Returns false if that would make it its own ancestor.
pub fn Forest.attach(edit self, node: Size, parent: Size) -> Bool {
  proved require node < @parents.size and parent < @parents.size
  claim result == not (old self).contains(node, parent)
  claim @parents == if result { (old @parents).with_item_at(node, parent) } else { old @parents }
  claim result or identical(self, old self)

  if @is_at_or_above(node, parent) { return false }

  // Everything from `node` down is ranked again, to come after the new parent.
  spec before = self
  spec ranks =
    range_list(0, @parents.size).map(other => before.rank_after_attach(node, parent, other))
  @ranks = proof_only(Ranks { values: ranks })
  @parents[node] = parent
  true
}

spec fn Forest.rank_after_attach(self, node: Int, parent: Int, other: Int) -> Int {
  @rank(other) + if @contains(node, other) { @rank(parent) + 1 } else { 0 }
}

fn Forest.is_at_or_above(self, upper: Size, node: Size) -> Bool {
  proved require node < @parents.size
  claim result == @contains(upper, node)

  var at = node
  while at != upper {
    invariant at < @parents.size and @contains(upper, at) == @contains(upper, node)
    decreases @rank(at)

    at = @parents[at] else return false
  }

  true
}
