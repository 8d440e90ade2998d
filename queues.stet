// A queue whose memory stays in proportion to what's left, as its oldest items are forgotten.

// A Deque never gives room back unless it's asked to, and doesn't say how much it has. So `peak` is
// the most items that it has held since it last did. Anyone may read `items`, but only the methods
// here can take one out, and they keep that count.
pub type Queue<T: Owned> { pub readonly items: Deque<T>, peak: Size = 0 }

pub fn Queue.new() -> Queue<T> { Queue { items: Deque() } }

// This has room for just that item, where a push would make room for several.
pub fn Queue.of(take item: T) -> Queue<T> { Queue { items: Deque.of([item]) } }

// These two lend an item, to be changed in place.
pub fn Queue.item(self, at: Size) -> edit T {
  require at < @items.size

  @items[at]
}

pub fn Queue.first(self) -> edit T? { @items.first() }

pub fn Queue.push(edit self, take item: T) { @items.push_back(item) }

pub fn Queue.insert(edit self, at: Size, take item: T) {
  proved require at <= @items.size

  @items.insert(at, item)
}

pub fn Queue.remove(edit self, at: Size) -> T {
  proved require at < @items.size

  @peak = max(@peak, @items.size)
  @items.remove(at)
}

pub fn Queue.forget_oldest(edit self, count: Size) {
  proved require count <= @items.size
  claim @items.size == old @items.size - count
  claim every i in 0..@items.size { identical(@items[i], (old @items)[i + count]) }

  @peak = max(@peak, @items.size)
  for forgotten in 0..count {
    invariant @items.size == old @items.size - forgotten

    _ = @items.pop_front()
  }

  // Shrinking moves what's left, so it waits until most has gone. A rolling window keeps its room.
  if @items.size < @peak / 4 {
    @items.shrink_to_fit()
    @peak = @items.size
  }
}
