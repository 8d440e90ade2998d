// Dropping the oldest items of a queue, so that its memory stays in proportion to what's left.

// A Deque never gives room back unless it's asked to, and doesn't say how much it has. So this is
// kept beside one, and knows the most items that it has held since it last did.
pub type Room { peak: Size = 0 }

pub fn Room.new() -> Room { Room {} }

// Call this before taking an item out of the queue in any other way than `drop_oldest`.
pub fn Room.note(edit self, size: Size) { @peak = max(@peak, size) }

pub fn drop_oldest<T: Owned>(edit items: Deque<T>, edit room: Room, count: Size) {
  proved require count <= items.size
  claim items.size == old items.size - count
  claim every i in 0..items.size { identical(items[i], (old items)[i + count]) }

  room.note(items.size)
  for dropped in 0..count {
    invariant items.size == old items.size - dropped

    _ = items.pop_front()
  }

  // Shrinking moves what's left, so it waits until most has gone. A rolling window keeps its room.
  if items.size < room.peak / 4 {
    items.shrink_to_fit()
    room.peak = items.size
  }
}
