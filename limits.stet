// Limiting the gap between a frame's poses.

part of posetree

// Sets how far apart two neighboring poses of the frame may be, or with none clears that. A longer
// gap is a dropout, and a lookup inside it is refused. The limit covers all of the frame's moving
// links, past and future, and only this call changes it.
pub fn Tree.set_gap_limit(edit self, frame: Str, limit: Duration?) fails LimitError {
  var checked: GapLimit? = none
  if limit is some(given) { checked = GapLimit.of(given) else fail :not_positive(given) }
  id = @ids.get(frame) else fail :unknown_frame(frame)
  if @frames[id].gap_limit != checked { @frames[id].set_gap_limit(checked) }
}

fn Frame.set_gap_limit(edit self, limit: GapLimit?) {
  @gap_limit = limit
  for place in 0..@motions.size {
    if edit @motions[place] is :moving(known) { known.set_gap_limit(limit) }
  }
}

// This is none for an unknown frame too.
fn Tree.gap_limit(self, frame: Str) -> GapLimit? { @frames[try @ids.get(frame)].gap_limit }
