// Handing a frame over to another parent.

part of posetree

pub type LinkKind = fixed | moving

// Ends the frame's latest link at `time`, and starts one to `parent` just after. The new link's
// pose is what `lookup(frame, parent, time)` gives now: a fixed link keeps it, and a moving one has
// it as its first. The parent may be the same one.
pub fn Tree.hand_over(edit self, frame: Str, parent: Str, time: Moment, kind: LinkKind)
    fails HandoverError {
  spec found = (old self).lookup(frame, parent, time)
  claim succeeds == (found succeeds and (old self).can_hand_over(frame, parent, time))
  claim if fails { identical(self, old self) }
  claim if fails error { @says_why_not_handed_over(error, frame, parent, time) }
  claim if fails error {
    if error.reason is :no_lookup(why) { found fails why } else { found succeeds }
  }

  claim identical(@ids, old @ids) and @has_same_links(old self, except: frame)
  claim @has_same_past(old self, time) and @has_same_former_parents(old self)
  claim @has_same_limits(old self)
  claim every other: Text { @keeps_poses(old self, other) }
  claim if succeeds { @has_handed_over(frame, parent, time, kind, found.transform) }

  answer = @lookup(frame, parent, time) catch e {
    fail handover_refusal(frame, parent, time, :no_lookup(e))
  }

  id = @ids.get(frame) else never
  parent_id = @ids.get(parent) else never
  if @handover_obstacle(id, parent_id, time) is some(reason) {
    fail handover_refusal(frame, parent, time, reason)
  }

  @start_link(id, Term { start: tick(time) + 1, parent: parent_id }, match kind {
    :fixed => :fixed(answer.transform)
    :moving => :moving(History.new(Sample { time, pose: answer.transform }, @frames[id].gap_limit))
  })

  proof handover_keeps_poses(old self, self, frame, parent, time)
}

// Says why a frame can't be handed over, even though it can be looked up in its new parent.
fn Tree.handover_obstacle(self, id: Size, parent: Size, time: Moment) -> HandoverReason? {
  proved require id < @frames.size and parent < @frames.size
  claim (result is none) == @can_hand_over(@frames[id].name, @frames[parent].name, time)
  claim if result is some(reason) {
    reason is not :no_lookup(_)
      and (@is_obstacle(reason, @frames[id].name, @frames[parent].name, time)
        or (reason is :cycle and @frames[id].motions.items.size == 0))
  }

  // A root can only be looked up in what it carries, and its first link would reach back to then.
  term = @forest.timelines[id].terms.items.last() else return :cycle
  if term.start > tick(time) { return :not_after_handover(moment(term.start - 1)) }
  if @frames[id].motions.items.last() is some(:moving(history)) and history.last() > time {
    return :before_pose(history.last())
  }

  if @closes_loop(id, parent, tick(time) + 1) { :cycle } else { none }
}

fn handover_refusal(
  frame: Str,
  parent: Str,
  time: Moment,
  take reason: HandoverReason,
) -> HandoverError {
  HandoverError { link: Link { frame, parent }, time, reason }
}

// Definitions for the claims.

// Whether the frame's latest link is in force at that moment and has no later pose, and a link to
// `parent` after it would make no loop.
spec fn Tree.can_hand_over(self, frame: Str, parent: Str, time: Moment) -> Bool {
  @parent(frame) is not none
    and @in_force(frame, latest).has(time)
    and (if @motion(frame, latest) is some(:moving(history)) {
      every sample in history.samples.items { sample.time <= time }
    })
    and not @would_loop(frame, parent, tick(time) + 1)
}

// Whether a refusal names that link and moment, and a reason other than the lookup's is true.
pub spec fn Tree.says_why_not_handed_over(
  self,
  error: HandoverError,
  frame: Str,
  parent: Str,
  time: Moment,
) -> Bool {
  error.link.frame == frame
    and error.link.parent == parent
    and error.time == time
    and @is_obstacle(error.reason, frame, parent, time)
}

spec fn Tree.is_obstacle(
  self,
  reason: HandoverReason,
  frame: Str,
  parent: Str,
  time: Moment,
) -> Bool {
  match reason {
    :no_lookup(_) => true
    :not_after_handover(last) => time <= last
      and @ids.get(frame) is some(id)
      and @forest.timelines[id].terms.items.last()?.start == tick(last) + 1
    :before_pose(last) => time < last
      and @motion(frame, latest) is some(:moving(history))
      and history.samples.items[history.samples.items.size - 1].time == last
    :cycle =>
      @would_loop(frame, parent, if @parent(frame) is none { earliest } else { tick(time) + 1 })
  }
}

// Whether every frame has the parent and the motion that it had in `before`, up to that moment.
pub spec fn Tree.has_same_past(self, before: Tree, end: Moment) -> Bool {
  identical(@ids, before.ids) and every id: Size, time: Tick {
    if time <= tick(end) {
      @forest.parent(id, time) == before.forest.parent(id, time)
        and identical(@motion_of(id, time), before.motion_of(id, time))
    }
  }
}

// Whether the frame has one link at all times after that moment, and only then, which has that
// parent and no pose but that one.
pub spec fn Tree.has_handed_over(
  self,
  frame: Str,
  parent: Str,
  time: Moment,
  kind: LinkKind,
  pose: Pose,
) -> Bool {
  every later: Tick {
    if later > tick(time) {
      @parent_when(frame, later) == parent
        and (every other: Moment { @in_force(frame, later).has(other) == (other > time) })
        and match @motion(frame, later) {
          none => false
          some(:fixed(fixed)) => kind is :fixed and identical(fixed, pose)
          some(:moving(history)) => kind is :moving
            and history.samples.items.size == 1
            and history.samples.items[0].time == time
            and identical(history.samples.items[0].pose, pose)
        }
    }
  }
}

// Laws, which are proved and never run.

// `hand_over` leaves a tree with the same past. Up to and including its moment, that answers just
// the lookups that the old tree did, and only their spans may differ.
pub proof fn handovers_change_no_past_answer(
  old_tree: Tree,
  new_tree: Tree,
  handover: Moment,
  source: Str,
  target: Str,
  time: Moment,
) {
  require new_tree.has_same_past(old_tree, handover) and time <= handover

  spec before = old_tree.lookup(source, target, time)
  spec after = new_tree.lookup(source, target, time)

  claim if after returns _ { not (before fails) }
  claim if before returns _ { not (after fails) }
  claim if before returns answer {
    if after returns other { identical(answer, Answer { ..other, span: answer.span }) }
  }

  spec now = tick(time)
  same_ids_have_same_names(old_tree, new_tree)
  if new_tree.route(source, target, now) returns route {
    same_parents_have_same_route(new_tree, old_tree, route, source, target, now)
  }

  if old_tree.route(source, target, now) returns route {
    same_parents_have_same_route(old_tree, new_tree, route, source, target, now)
    if new_tree.route(source, target, now) returns _ {
      same_lookups_agree(old_tree, new_tree, route, route, source, target, time)
    }
  }
}
