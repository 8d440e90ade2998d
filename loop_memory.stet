// All that the check for a loop remembers from one call to the next.
import ./forest { Forest }
import ./moments { Tick, earliest, latest }
import ./ties { Ties }
import ./timeline { Term }

// Two things decide whether a link is refused as a loop: the links that are in the forest, and
// `former_parents`. The other three fields only save time, and never change an answer.
//
// The tree calls one of the `note_` methods for each frame that's added, and for each link that's
// started, forgotten or detached. Nothing else can change these fields.
pub type LoopMemory {
  // For each frame, the parents of its moving links that have been forgotten, and when the last
  // link to each ended. Until then such a parent can't be under the frame, or a lookup between the
  // two would answer in place of the poses that were recorded.
  pub readonly former_parents: List<Map<Size, Tick>>,

  // All of those links ended before this, so no later time has to be searched for them.
  pub readonly horizon: Tick,

  // A frame has a tie to each parent that it has had, forgotten or not, until it's detached. Frames
  // with no chain of ties between them can't make a loop.
  pub readonly ties: Ties,

  // These are the links that were last found to make no loop, and needn't be checked again.
  pub readonly run: Run,
}
  claim @ties.node_count() == @former_parents.size
  claim every parents in @former_parents {
    every _, end in parents { end < @horizon }
  }

// The frame that gained the last link, and the parents that it has been put under since any other
// frame gained one, each with a time from which that made no loop. Its own links can't put them
// under it, so a frame whose log is replayed goes through the handovers just once for each parent.
pub data Run { id: Size, parents: Map<Size, Tick> }

pub fn LoopMemory.new() -> LoopMemory {
  LoopMemory {
    former_parents: [],
    horizon: earliest,
    ties: Ties.new(),
    run: Run { id: 0, parents: Map() },
  }
}

pub fn LoopMemory.note_frame(edit self) {
  @former_parents.push(Map())
  @ties.add_node()
}

// The link has to be one that makes no loop.
pub fn LoopMemory.note_link(edit self, id: Size, term: Term) {
  proved require id < @former_parents.size and term.parent < @former_parents.size

  @ties.tie(id, term.parent)
  if @run.id != id { @run = Run { id, parents: Map() } }

  // Most frames only ever have one link, and it isn't worth a Map's memory.
  if term.start > earliest { @run.parents[term.parent] = term.start }
}

// This is only for a moving link, since a fixed one counts for nothing once it's forgotten.
pub fn LoopMemory.note_forgotten(edit self, id: Size, parent: Size, end: Tick) {
  proved require id < @former_parents.size and end < latest

  @horizon = max(@horizon, end + 1)
  @former_parents[id][parent] = end
}

pub fn LoopMemory.note_detached(edit self, id: Size) {
  proved require id < @former_parents.size

  @former_parents[id] = Map()
  @ties.untie(id)
}

// Whether the frame is already known never to be above that parent, from `start` on.
pub fn LoopMemory.has_cleared(self, id: Size, parent: Size, start: Tick) -> Bool {
  @run.id == id and @run.parents.get(parent) is some(cleared) and cleared <= start
}

// Definitions for the claims.

// Whether each link has its tie, forgotten or not.
pub spec fn LoopMemory.has_ties_of(self, shape: Forest) -> Bool {
  ties_links = every id, line in shape.timelines {
    every term in line.terms.items { @ties.has(id, term.parent) }
  }

  ties_links and every id, parents in @former_parents {
    every parent, _ in parents { @ties.has(id, parent) }
  }
}

// Whether each former parent is from before its frame's oldest link, and isn't under it until then.
pub spec fn LoopMemory.has_true_former_parents(self, shape: Forest) -> Bool {
  @former_parents.size == shape.timelines.size and every id, parents in @former_parents {
    every parent, end in parents {
      parent < shape.timelines.size
        and shape.timelines[id].terms.items.size > 0
        and end < shape.timelines[id].terms.items[0].start
        and not shape.ever_contains(id, parent, earliest, end)
    }
  }
}

pub spec fn LoopMemory.has_true_run(self, shape: Forest) -> Bool {
  every parent, start in @run.parents { not shape.ever_contains(@run.id, parent, start, latest) }
}

// Whether the two have the same ties and run, which forgetting leaves alone.
pub spec fn LoopMemory.has_same_ties_and_run(self, other: LoopMemory) -> Bool {
  identical(@ties, other.ties) and identical(@run, other.run)
}
