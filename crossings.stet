// Looking up across two moments.

part of posetree

// The answer to a question about two moments. Each half has its own links and span.
pub type Crossing {
  pub readonly transform: Pose,  // This takes a point from source to target, each at its moment.
  pub source_to_anchor: Answer,
  pub anchor_to_target: Answer,
}

pub fn Crossing.convert(self, point: Point) -> Point { poses.apply(@transform, point) }

// Works out where a point that `source` saw at one moment lies for `target` at another, given that
// it stayed still within `anchor`. For a landmark that's the world, and for cargo it's the cart.
pub fn Tree.lookup_across(
  self,
  source: Str,
  source_time: Moment,
  target: Str,
  target_time: Moment,
  anchor: Str,
) -> Crossing fails LookupError {
  spec is_answerable = @are_connected(source, anchor, tick(source_time))
    and @is_covered(source, anchor, source_time)
    and @are_connected(anchor, target, tick(target_time))
    and @is_covered(anchor, target, target_time)

  claim if is_answerable { succeeds or fails :overflow } else { fails }

  // The halves are the two lookups, and the first of them to be refused gives the failure.
  spec there = @lookup(source, anchor, source_time)
  spec back = @lookup(anchor, target, target_time)
  claim if succeeds {
    identical(result.source_to_anchor, there) and identical(result.anchor_to_target, back)
  }

  claim if there fails error { fails error }
  claim if there succeeds and back fails error { fails error }
  claim if there succeeds and back succeeds {
    succeeds
      or (fails :overflow and not poses.compose(back.transform, there.transform).at.is_finite())
  }

  // The anchor's own end has no links, so that end's moment doesn't matter.
  claim every pose: Pose {
    if (anchor == target and @has_recorded(source, target, source_time, pose))
        or (anchor == source and @has_recorded(source, target, target_time, pose)) {
      succeeds and identical(result.transform, pose)
    }
  }

  source_to_anchor = @lookup(source, anchor, source_time)
  anchor_to_target = @lookup(anchor, target, target_time)

  // A half with no links is left out, so that a recorded pose keeps its bits here too.
  transform = if source == anchor {
    anchor_to_target.transform
  } else if anchor == target {
    source_to_anchor.transform
  } else {
    poses.compose(anchor_to_target.transform, source_to_anchor.transform)
  }

  if not transform.at.is_finite() { fail :overflow }

  Crossing { transform, source_to_anchor, anchor_to_target }
}
