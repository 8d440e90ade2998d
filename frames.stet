// A tree of named coordinate frames with timestamped poses.

pub module
