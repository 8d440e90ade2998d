// The gaps between one link's poses, and which of them are dropouts.

pub type GapLimit = Duration where it > 0s

// The times of two neighboring poses.
pub data Gap { start: Moment, end: Moment }

pub fn Gap.exceeds(self, limit: GapLimit?) -> Bool { limit is some(most) and @end - @start > most }
