// Why a change or a question was refused, as data for a program and as a sentence for a person.
import ./moments { latest, tick }

// The link from a frame to its parent.
pub data Link { frame: Text, parent: Text }

Link is Shown {
  fn text(self) -> Text { "{@frame} -> {@parent}" }
}

pub data RecordError { link: Link, reason: Reason }

pub type Reason =
  | bad_position
  | bad_rotation
  | cycle
  | other_parent(Text)  // This is the parent that the frame has at that time.
  | already_fixed
  | already_moving
  | other_pose(Moment)
  | forgotten(Moment)  // This is the newest pose that was dropped, or the end of a dropped link.

RecordError is Shown {
  fn text(self) -> Text {
    why = match @reason {
      :bad_position => "the position isn't finite"
      :bad_rotation => "the rotation isn't a quaternion of length 1"
      :cycle => "{@link.frame} would be its own ancestor"
      :other_parent(parent) => "{@link.frame} already has the parent {parent}"
      :already_fixed => "the link is fixed, so it has no history"
      :already_moving => "the link moves, and fixing it would lose its history"
      :other_pose(time) => "it already has a different pose at {time}"
      :forgotten(time) => "its history up to {time} has been forgotten"
    }

    "can't record {@link}: {why}"
  }
}

// The link is the one that the handover would have started.
pub data HandoverError { link: Link, time: Moment, reason: HandoverReason }

pub type HandoverReason =
  | no_lookup(LookupError)      // This is why the frame can't be looked up in its new parent then.
  | not_after_handover(Moment)  // This is the frame's last handover.
  | before_pose(Moment)         // This is the frame's last recorded pose.
  | cycle

HandoverError is Shown {
  fn text(self) -> Text {
    why = match @reason {
      :no_lookup(error) => "{error}"
      :not_after_handover(last) => "it was last handed over at {last}"
      :before_pose(last) => "it has a later pose, at {last}"
      :cycle => "{@link.frame} would be its own ancestor"
    }

    "can't hand {@link.frame} over to {@link.parent} at {@time}: {why}"
  }
}

pub type LimitError = not_positive(Duration) | unknown_frame(Text)

LimitError is Shown {
  fn text(self) -> Text {
    match self {
      :not_positive(limit) => "a gap limit has to be positive, and {limit} isn't"
      :unknown_frame(name) => "there's no frame named {name}"
    }
  }
}

pub type LookupError =
  | unknown_frame(Text)
  | disconnected(Disconnection)
  | outside_history(Miss)
  | dropout(Dropout)
  | overflow  // Finite positions added up to more than an F64 can hold.

// The two frames are in separate trees, which a link from either root could join.
pub data Disconnection { source: Text, source_root: Text, target: Text, target_root: Text }

// The link was needed at `time`, but its history only runs from `first` to `last`.
//
// If the link that was needed has been forgotten, this is the frame's oldest remaining one, with
// the first and last moments that it answers for. Then `last` is the last Moment there is if they
// have no end, and is before `first` if the link still awaits a pose.
pub data Miss { link: Link, time: Moment, first: Moment, last: Moment }

Miss is Shown {
  fn text(self) -> Text {
    distance = if @time < @first { "{@first - @time} before" } else { "{@time - @last} after" }
    extent = if @last < @first {
      "has had no pose since {@last}"
    } else if tick(@last) == latest - 1 {
      "runs from {@first} onward"
    } else {
      "runs from {@first} to {@last}"
    }

    "{@time} is {distance} the history of {@link}, which {extent}"
  }
}

// The link was needed at `time`, between its poses at `start` and `end`, which are further apart
// than its frame's limit.
pub data Dropout { link: Link, time: Moment, start: Moment, end: Moment, limit: Duration }

Dropout is Shown {
  fn text(self) -> Text {
    "{@time} is in a dropout of {@link}: its poses at {@start} and {@end} are {@end - @start} "
      + "apart, and the limit is {@limit}"
  }
}

LookupError is Shown {
  fn text(self) -> Text {
    match self {
      :unknown_frame(name) => "there's no frame named {name}"
      :disconnected(ends) => "{ends.source} and {ends.target} have no common ancestor: "
        + "their roots are {ends.source_root} and {ends.target_root}"
      :outside_history(miss) => "{miss}"
      :dropout(dropout) => "{dropout}"
      :overflow => "the answer, or a step on the way to it, is too large for an F64"
    }
  }
}
