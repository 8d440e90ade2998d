# posetree
A Stet package that keeps a tree of named coordinate frames with timestamped poses. It converts points between any two frames, even at different moments, and says why when it can't.

Add it to a program with `stet add PATH/TO/THIS/FOLDER robots/posetree`, and then:

```stet
import robots/posetree { Pose, Rotation, Tree }
import vectors { vec3 }

fn main() {
  start = Moment.epoch()
  left = Rotation.from_rotation_vector(vec3(0.0, 0.0, 90.0.to_radians()))

  // A cart drives around a quarter circle in two seconds, with a sensor on a mast.
  var tree = Tree.new()
  tree.record("cart", "world", start, Pose.identity())
  tree.record("cart", "world", start + 2s, Pose { turn: left, at: vec3(4.0, 4.0, 0.0) })
  tree.fix("sensor", "cart", Pose { turn: Rotation.identity(), at: vec3(0.0, 0.0, 1.0) })

  // Where in the world is something that was 2 ahead of the sensor, halfway through?
  box = tree.lookup("sensor", "world", start + 1s).convert(vec3(2.0, 0.0, 0.0))
  Console.print("{box.x.to_fixed(2)} {box.y.to_fixed(2)} {box.z.to_fixed(2)}")  // 4.24 2.59 1.00

  // This prints "… is 1s after the history of cart -> world, which runs from …".
  _ = tree.lookup("sensor", "world", start + 3s) catch e { return Console.print("{e}") }
}
```

A frame can be handed over to another parent, and keeps its past. Here a box is picked off a table, carried and put down:

```stet
fn placed(x: F64, y: F64, z: F64) -> Pose { Pose { turn: Rotation.identity(), at: vec3(x, y, z) } }

fn pick_and_place() {
  start = Moment.epoch()
  var tree = Tree.new()
  tree.fix("table", "world", placed(2.0, 0.0, 0.0))
  tree.fix("box", "table", placed(1.0, 0.0, 1.0))
  tree.record("gripper", "world", start + 4s, placed(2.0, 0.0, 2.0))
  tree.record("gripper", "world", start + 8s, placed(2.0, 4.0, 2.0))

  // Each handover works out the box's pose in its new parent.
  tree.hand_over("box", "gripper", start + 4s, :fixed)
  tree.hand_over("box", "table", start + 8s, :fixed)

  for time in [2s, 6s, 20s] {
    box = tree.lookup("box", "world", start + time)
    Console.print("y = {box.transform.at.y}, by {box.links[0]}")
  }
  // y = 0, by box -> table
  // y = 2, by box -> gripper
  // y = 4, by box -> table
}
```

Any gap between two poses is interpolated, unless you give the frame a limit. A longer gap is then a dropout, and a lookup inside it is refused. Here a cart's odometry goes silent for 8 s:

```stet
fn dropout() {
  start = Moment.epoch()
  var tree = Tree.new()
  tree.record("cart", "world", start + 1s, placed(1.0, 0.0, 0.0))
  tree.record("cart", "world", start + 2s, placed(2.0, 0.0, 0.0))
  tree.record("cart", "world", start + 10s, placed(2.0, 8.0, 0.0))
  tree.set_gap_limit("cart", 1s)

  for time in [1.5s, 6s] {
    cart = tree.lookup("cart", "world", start + time) catch :dropout(gap) {
      Console.print("{gap.link} was silent for {gap.end - gap.start}")
      continue
    }

    Console.print("x = {cart.transform.at.x}")
  }
  // x = 1.5
  // cart -> world was silent for 8s
}
```

demo/main.stet is a longer tour. Build it with `stet build demo/main.stet -o tmp/demo`, and run `tmp/demo`.

## Calls
| On a `Tree` | What it does |
|-|-|
| `record(frame, parent, time, pose)` | Adds a pose to the history of the moving link that's in force at that time, in any order. Frames are made as they're mentioned. |
| `fix(frame, parent, pose)` | Sets a link that doesn't move. Fixing it again replaces the pose, and only ever that of the frame's latest link. |
| `hand_over(frame, parent, time, kind)` | Keeps the old link in force up to and including `time`, and starts a new one after it, with the pose that `lookup(frame, parent, time)` gives. If `kind` is `:fixed` the link keeps that pose, and if it's `:moving` it awaits more. The parent may be the same one. One frame's handovers have to come in time order, but different frames' needn't. |
| `set_gap_limit(frame, limit)` | Sets how far apart two neighboring poses of a known frame may be, or clears that if `limit` is `none`. Exactly the limit apart is fine, and a dropout's own two poses still come back. The limit covers all of the frame's moving links, past and future, and stays through handovers, forgetting and detaching. It never refuses a pose, so a late one can shorten a dropout or close it. |
| `lookup(source, target, time)` | Returns an `Answer`, with the `transform`, the common `ancestor` and the `links` at that moment, and the unbroken `span` around it in which those links are all in force, have history and are in no dropout. Its `convert(point)` takes a point from source to target. |
| `lookup_across(source, source_time, target, target_time, anchor)` | The same for two moments, given that the point stayed still in the frame `anchor`. Returns a `Crossing`, with the `transform`, `convert`, and an `Answer` for each half. Each half has its own moment and common ancestor, so links up to the anchor count even if both halves use them. |
| `span(source, target)` | Returns the latest unbroken stretch in which the two can be looked up. That may run across handovers, but not across a dropout. It fails as `:disconnected` only if they're never connected. |
| `forget_before(time)` | Drops the poses and links that no lookup from then on needs. Call it now and then if you keep recording. A pose that's no newer than one that was dropped, or is for a dropped link's moments, is then refused. |
| `detach(frame)` | Drops all of a frame's links and their histories. |
| `names()`, `parent(frame)`, `parent_at(frame, time)` | Show the tree's shape. `parent` gives the latest. |

A `Span` is `:always`, `:between(first, last)`, `:since(first)`, `:until(last)` or `:empty`, and includes the ends that it has. `first()` and `last()` give those.

A `Pose` is extra/space's: `at` is the frame's origin within its parent, and `turn` is a quaternion (x, y, z, w), which `Rotation.from_euler` and others can make. Times are `Moment`s, in microseconds. Move points with `convert`, and not with the `transform`'s own methods, since a recorded quaternion comes back as it was given and only `convert` normalizes it.

Each failure prints as a sentence, and can be matched:
- A `LookupError` is `:unknown_frame`, `:disconnected` (with both roots), `:outside_history` (with the link, and the `first` and `last` times of its history), `:dropout` (with the `link`, your `time`, the times of the poses at its `start` and `end`, and the `limit`) or `:overflow`, if the answer, or a position or a distance on the way to it, is too large for an F64. If a lookup or `parent_at` needs a link that was forgotten, `:outside_history` has that frame's oldest remaining link, with the first and last moments that it answers for. Its `last` is then the last `Moment` there is if that link has no end, and is before `first` if it still awaits a pose.
- A `RecordError` has the `link` and a `reason`: `:cycle`, `:other_parent` (with the parent at that time), `:other_pose` (at the same moment), `:forgotten` (with the time of the newest pose that the link dropped, or the end of the last dropped link), `:already_fixed`, `:already_moving`, `:bad_position` or `:bad_rotation`.
- A `HandoverError` has the new `link`, the `time` and a `reason`: `:no_lookup` (with the `LookupError`), `:not_after_handover` (with the last handover's time), `:before_pose` (with the last pose's time) or `:cycle`.
- A `LimitError` is `:not_positive` or `:unknown_frame`.

## Speed and limits
A lookup takes time in proportion to the length of its route, with a binary search for each moving link and for each frame that's been handed over. That was about 0.5 µs for one link of 10,000 poses, and 7 µs for scattered moments in three links of a million each.

- **A handover costs what its lookup does.** 100,000 took 0.1 s, of one frame or of many, in time order or one frame at a time. That's only for short routes. Stacking 40,000 crates, each handed from the world to the one before it, takes minutes.
- **`span` visits each handover that it runs across,** but doesn't walk all of a long route again for each. A robot that's handed along a chain of 100,000 keyframes took 0.6 s. Nothing is kept between calls, so asking after every handover is slow unless you forget: 30,000 times takes minutes.
- **A late pose for a carrier can make a frame jump.** A handover's pose is never worked out again. So if the carrier then gets a pose that changes where it was at that moment, a frame that was handed to it jumps just after the handover, and `span` runs across that.
- **Checking for a loop** is quick if the frame has only ever carried a few others, or its new parent has only ever been under a few. Otherwise, or if the new parent, or something that it has been on, was ever on the frame, the check may visit each later handover between the two, and for a first link that's all of them. A frame that's handed over again and again pays that once for each parent, as long as no other frame gains a link in between.
- **Forgetting gives memory back** once less than a quarter of a history is left, so a rolling window keeps its room. 40,000 finished tracks of 1,000 poses each took under 60 MB.
- **Dropouts.** A limit costs a lookup nothing until a link has dropouts, and then one more binary search, among those. On a link of a million poses, scattered lookups were 10% slower with 20,000 dropouts and 70% slower with 500,000, and lookups in time order 15 to 35% slower. Changing a limit reads each of the frame's poses, which took 12 ms for a million. `span` may visit each dropout after the stretch that it returns, if several links take turns to drop out.
- **Half turns.** A turn between two poses goes the shorter way, so they have to be less than half a turn apart. An exact half turn may go either way.
- **Quaternions.** A length has to be within 0.001 of 1, and is kept as given. So applying (0, 0, 0.707, 0.707) without `convert` is 4 cm off at 100 m.
- **Frames are never removed.** Each keeps some 420 bytes even when it's detached, and `forget_before` visits them all. Until it's detached, a frame also keeps some 70 bytes for each parent that it has had, and a little more if that link moved (see NOTES.md).
- **Merging is slow.** A late pose costs time in proportion to how many it's behind, or to how many come before it if that's fewer. Interleaving two logs of 50,000 poses takes about 8 s, and that grows as the square.

## What's proved
The proofs say which links and poses an answer comes from, and when you're refused. That its arithmetic is right is only tested, and so is when a lookup fails as `:overflow`, which the rules below leave aside. They're about calls that don't panic (see the last paragraph) or run out of memory.

A lookup's *route* is the links from its source up to the nearest common ancestor and down to its target, by the parents at its moment. "The same" means to the bit.

The tree:
- At no moment is a frame its own ancestor, and every walk up the tree ends.
- A link is refused as a `:cycle` only if it would make a loop at some moment, counting forgotten links (see NOTES.md). That only the moving ones count is just tested.
- When `record` or `fix` refuses, it changes nothing, names that link and gives a reason that's true.
- `record` changes only the frame's link at that time, and `fix` only its latest. They add no pose and no frame but those that you gave. A frame stays known once it's been linked.
- `parent_at` gives the parent that a lookup uses at that moment, and is refused exactly when that link is forgotten.
- No index goes out of range.

Getting a pose back:
- `lookup(frame, parent, time)` gives the same pose that you recorded, whatever you do afterward, unless you detach that frame or forget that moment.
- So does `lookup_across` from the frame to its parent, if one of the two is the anchor and you ask about the other at that moment.
- If you do forget that moment, the lookup gives the recorded pose or is refused. It never gives another, until you detach the frame.
- A fixed pose comes back while its link is in force, until you fix it again, detach the frame or forget that link. Once it's forgotten, a new link may answer in its place.

A lookup:
- If the frames are connected, it's refused exactly when a moving link on its route has no history at that moment (`:outside_history`) or is inside a dropout (`:dropout`).
- That refusal names the first such link going up from the source, or else from the target. The times and the limit that it gives are true.
- If the frames aren't connected, it's refused. The failure names the frame that's unknown, or else one whose link is needed and forgotten, or else both roots.
- A refusal for a forgotten link, here or from `parent_at`, names the frame's oldest remaining link. If that moves, the refusal gives the first moment from the link's start that it has a pose for, outside any dropout, and its last pose. If it has no such moment yet, the first is its start.
- An answer has a finite position, the nearest common ancestor, and just the route's links, in order from source to target.
- An answer's span is exactly the unbroken stretch around its moment in which those links are all in force, have history and are in no dropout. No lookup in it is refused.
- `span` gives the latest unbroken stretch in which two frames can be looked up. It fails exactly when the links that are left never connect them, and then names the unknown frame or the latest roots.
- The halves of a `Crossing` are the same as the two lookups. `lookup_across` is refused exactly when a half is, with the first such half's failure.

Links off the route:
- They never affect a lookup, whether they're above the common ancestor or on other branches. You can record, fix, hand over, limit or detach those frames, and get the same answer or the same refusal.
- Any two trees agree on a lookup if the links on its route are exact copies, with the same poses, limits and times in force. Their links at other moments don't matter.
- A crossing has two routes, to the anchor and from it. So links up to the anchor do count, even above the two frames' common ancestor, and no others do.

A handover:
- It's accepted exactly when the frame can be looked up in its new parent, the moment is after its last handover and not before its last pose, and there would be no loop. Otherwise it changes nothing, and gives that lookup's failure or another reason that's true.
- At or before its moment, the same lookups are answered as before, with the same transform, ancestor and links. No other frame's links change.
- The new link is in force only after that moment, and its one pose is the same as that lookup's. If it's fixed, the frame keeps that pose in its new parent, whatever you record, fix, hand over or detach of other frames.

A gap limit:
- No lookup interpolates between poses that are further apart than their frame's limit. A pose that a handover has already worked out is kept, even if it came from such a gap.
- A `lookup` that's answered would have the same transform, ancestor and links if you cleared every limit. A tree with no limits refuses nothing as a dropout.
- `set_gap_limit` is accepted exactly when the frame is known and the limit is positive or `none`. Otherwise it changes nothing, and gives a reason that's true. It changes no link's poses or parent, and no other frame's limit.
- A new frame has no limit, and no other call changes one. A limit never decides whether `record` or `fix` is accepted.

Forgetting:
- `forget_before` drops just the links that ended before the cutoff, and the poses that no moment from the cutoff on needs.
- A `lookup` at the cutoff or later gets the same answer or refusal as before, except that spans and reported histories may start later. An earlier one may now be refused, but forgetting never changes its transform.
- A pose at or after every cutoff that you've given is never refused as `:forgotten`.

The rules about several calls are in proved.stet, and at the end of each feature's file.

## What's only tested
- All the floating-point geometry: screw motion, composing links or the halves of a crossing, and converting points. So the proofs say which links an answer depends on, and not that its numbers are right. Those are compared with screw motions built from their definition, and with a separate model that uses matrices.
- That `convert` never stretches a point, how much precision is kept far from the origin, and when a lookup overflows.
- Which quaternions count as rotations, which reason a `RecordError`, a `HandoverError` or a `LimitError` gives if several are true, the order of `names()`, and the wording of each failure.
- Size: test/scale.stet runs three million poses, a link with 500,000 dropouts, a chain of 100,000 frames, and 100,000 handovers of one frame and of many.
- Memory and time: test/memory.stet checks what's left after forgetting, test/spans.stet times spans over long routes that keep changing, and test/loops.stet times the check for a loop.

Checked at run time, with a panic: that a rotation can be normalized, and that a frame's depth fits in an Int. Only a bug in the package could break one. You can read the `transform` of an `Answer` or a `Crossing`, but the compiler won't let you set it, which test/misuse.sh checks.
