# posetree
This Stet package converts points between coordinate frames that move, such as a sensor on an arm on a cart. You record where each frame is within its parent over time. It tells you where a point in one frame lies in any other, or says why it can't. It never guesses.

## Converting a point
Add the package to your program with `stet add PATH/TO/THIS/FOLDER robots/posetree`. Each example here is a whole program, followed by what it prints.

```stet
import robots/posetree { Pose, Rotation, Tree }
import vectors { vec3 }

fn main() {
  start = Moment.epoch()
  left = Rotation.from_rotation_vector(vec3(0.0, 0.0, 90.0.to_radians()))

  // A cart drives around a quarter circle in two seconds, with a sensor on a mast.
  var tree = Tree.new()
  tree.record("cart", "world", start, Pose.identity())
  tree.record("cart", "world", start + 2s, Pose { turn: left, at: vec3(4.0, 4.0, 0.0) })
  tree.fix("sensor", "cart", Pose { turn: Rotation.identity(), at: vec3(0.0, 0.0, 1.0) })

  // Where in the world is something that was 2 ahead of the sensor, halfway through?
  box = tree.lookup("sensor", "world", start + 1s).convert(vec3(2.0, 0.0, 0.0))
  Console.print("{box.x.to_fixed(2)} {box.y.to_fixed(2)} {box.z.to_fixed(2)}")

  // Nothing is extrapolated, so a later moment is refused.
  _ = tree.lookup("sensor", "world", start + 3s) catch :outside_history(miss) {
    return Console.print("{miss.link} ended {miss.time - miss.last} earlier")
  }
}
```
```text
4.24 2.59 1.00
cart -> world ended 1s earlier
```

A *link* joins a frame to its parent, and is either fixed or moving. In a `Pose`, `at` is the frame's origin within its parent, and `turn` is a quaternion (x, y, z, w). Times are `Moment`s, in microseconds. Frames are made as you mention them, poses may arrive in any order, and between two poses a frame follows a screw motion.

A lookup's *route* is the links from its source up to the nearest common ancestor and down to its target. Its `Answer` has the `transform`, that `ancestor`, those `links` and the `span` of time in which they answer. **Move points with `convert`,** and not with the `transform`'s own methods, since only `convert` normalizes a recorded quaternion.

## Calls
| On a `Tree` | What it does |
|-|-|
| `record(frame, parent, time, pose)` | Adds a pose to the moving link for that time. |
| `fix(frame, parent, pose)` | Makes a fixed link, or replaces the latest one's pose. |
| `lookup(source, target, time)` | Returns an `Answer` for one moment. |
| `lookup_across(source, source_time, target, target_time, anchor)` | Returns a `Crossing` between two moments. |
| `span(source, target)` | Says when two frames can be looked up. |
| `hand_over(frame, parent, time, kind)` | Moves a frame to another parent. |
| `set_gap_limit(frame, limit)` | Limits the gap between a frame's poses. |
| `forget_before(time)` | Drops old poses and links. |
| `detach(frame)` | Drops all of a frame's links. |
| `names()`, `parent(frame)`, `parent_at(frame, time)` | Show the frames, and their latest or earlier parents. |

`lookup_across` takes a point that stayed still in the frame `anchor`, as a landmark does in the world. Its `Crossing` has a `transform`, `convert` and an `Answer` for each half, to the anchor and from it.

`span` gives the latest unbroken stretch, which may run across handovers. A `Span` is `:always`, `:between(first, last)`, `:since(first)`, `:until(last)` or `:empty`, and includes its ends.

Each failure prints as a sentence, and can be matched. A lookup fails as `:unknown_frame`, `:disconnected`, `:outside_history`, `:dropout` or `:overflow`. A change fails with a `RecordError`, a `HandoverError` or a `LimitError`. problems.stet lists their reasons and fields, and NOTES.md has the finer rules.

demo/main.stet is a longer tour, which `stet run demo/main.stet` runs.

### Handing a frame over
The old link stays in force up to and including the handover's moment. The new one starts with the pose that a lookup gives then, which a `:fixed` link keeps and a `:moving` one has as its first. The parent may be the same one. One frame's handovers have to come in time order, but different frames' needn't.

```stet
import robots/posetree { Pose, Rotation, Tree }
import vectors { vec3 }

fn along_y(y: F64) -> Pose { Pose { turn: Rotation.identity(), at: vec3(0.0, y, 0.0) } }

fn main() {
  start = Moment.epoch()
  var tree = Tree.new()
  tree.fix("box", "table", along_y(0.0))
  tree.record("gripper", "table", start + 4s, along_y(0.0))
  tree.record("gripper", "table", start + 8s, along_y(4.0))

  // The box is picked up, carried and put down.
  tree.hand_over("box", "gripper", start + 4s, :fixed)
  tree.hand_over("box", "table", start + 8s, :fixed)

  for time in [2s, 6s, 20s] {
    box = tree.lookup("box", "table", start + time)
    Console.print("y = {box.transform.at.y}, by {box.links[0]}")
  }
}
```
```text
y = 0, by box -> table
y = 2, by box -> gripper
y = 4, by box -> table
```

### Refusing long gaps
Any gap between two poses is interpolated, unless you give the frame a limit. A gap that's longer than the limit is a *dropout*, and a lookup between its two poses is refused. The limit covers all of the frame's moving links, past and future, until you change it or clear it with `none`. A late pose can shorten a dropout or close it.

```stet
import robots/posetree { Pose, Tree }

fn main() {
  start = Moment.epoch()
  var tree = Tree.new()
  for time in [1s, 2s, 10s] { tree.record("cart", "world", start + time, Pose.identity()) }
  tree.set_gap_limit("cart", 1s)

  _ = tree.lookup("cart", "world", start + 6s) catch :dropout(gap) {
    return Console.print("{gap.link} was silent for {gap.end - gap.start}")
  }
}
```
```text
cart -> world was silent for 8s
```

### Forgetting
If you keep recording, call `forget_before` now and then. It drops the links that ended before that time, and the poses that no lookup from then on needs. A pose that's no newer than one that its link dropped, or is for a dropped link's moments, is then refused as `:forgotten`.

## What's proved
The proofs say which links and poses an answer comes from, and when you're refused. They leave aside `:overflow`, and calls that panic or run out of memory. "The same" means to the bit.

- **The tree has no loops.** At no moment is a frame its own ancestor. A link is refused as a `:cycle` only if it would make a loop at some moment, counting forgotten links.
- **A refused change changes nothing,** and gives a reason that's true. `record` and `fix` change only one link of the frame that you name, and add no pose or frame but those that you gave. A frame stays known, even once it's detached.
- **A recorded pose comes back the same** from `lookup(frame, parent, time)`, until you detach that frame. If you forget that moment you may be refused, but you never get another pose. A fixed pose comes back while its link is in force, until you replace, detach or forget it.
- **A lookup between connected frames is refused exactly when** a moving link on its route has no history then, or is in a dropout. The refusal names the first such link going up from the source, or else from the target, and its times are true. If the frames aren't connected, it names the unknown frame, or else the one whose link is forgotten, or else both roots.
- **An answer** has a finite position, the nearest common ancestor and just the route's links, in order. Its span is exactly the unbroken stretch around its moment in which they all answer. `parent_at` gives the parent that a lookup uses, and is refused exactly when that link is forgotten.
- **`span`** gives the latest unbroken stretch in which two frames can be looked up. It fails exactly when the links that are left never connect them.
- **A crossing's halves** are the same as the two lookups, and it's refused with the first of their failures. A crossing from a frame to its parent, with either as the anchor, gives a recorded pose back too.
- **Links off the route never affect a lookup,** whether you record, fix, hand over, limit or detach them. Any two trees agree if the route's links are exact copies. A crossing has two routes, so links up to its anchor do count.
- **A handover is accepted exactly when** the frame can be looked up in its new parent, the moment is after its last handover and not before its last pose, and there would be no loop. It changes no transform or route up to that moment, and the new link's pose is the same as that lookup's.
- **No lookup interpolates across a dropout.** One that's answered has the same transform and route as with no limits. A limit is accepted exactly when it's positive or `none` and the frame is known. It never refuses a pose or undoes a handover, and only `set_gap_limit` changes it.
- **Forgetting changes no transform.** From the cutoff on, a lookup has the same answer or refusal, except that spans and reported histories may start later. A pose from after every cutoff is never refused as `:forgotten`.
- **No index goes out of range.**

## What's only tested
- All the floating-point geometry is only tested: screw motion, composing links and converting points. It's compared with screw motions built from their definition, and with a separate model that uses matrices.
- So are precision far from the origin, when a lookup overflows, which quaternions count as rotations, and that `convert` never stretches a point.
- So are which reason a refused change gives if several are true, that a forgotten fixed link doesn't count toward a loop, the order of `names()` and the wording of each failure.
- Scripts check time and memory, with up to three million poses, 500,000 dropouts, a chain of 100,000 frames and 100,000 handovers.

Two things are checked at run time, with a panic: that a rotation can be normalized, and that a frame's depth fits in an Int. Only a bug in the package could break one, since the compiler won't let you set an answer's `transform`.

## Limits
- **Half turns.** A turn between two poses goes the shorter way, so they have to be less than half a turn apart. An exact half turn may go either way.
- **Quaternions.** A length has to be within 0.001 of 1, and is kept as given. So applying (0, 0, 0.707, 0.707) without `convert` is 4 cm off at 100 m.
- **Overflow.** A lookup is refused if its answer, or a position or a distance on the way to it, is too large for an F64.
- **A late pose for a carrier can make a frame jump.** A handover's pose is never worked out again. So if the carrier's place at that moment changes, the frame jumps just after the handover, and `span` runs across that.
- **A new link may answer in place of a forgotten fixed one,** since only moving links count toward a loop once they're forgotten.
- **Frames are never removed.** Each keeps some 420 bytes even when it's detached, and `forget_before` visits them all. Until it's detached, a frame also keeps some 70 bytes for each parent that it has had, and a little more if that link moved.
- **Forgetting gives memory back** only once less than a quarter of a history is left, so a rolling window keeps its room. 40,000 finished tracks of 1,000 poses each took under 60 MB.

## Speed
A lookup takes time in proportion to the length of its route, with a binary search for each link that moves or was handed over. That was about 0.5 µs for one link of 10,000 poses, and 7 µs for scattered moments in three links of a million each.

- **Merging is slow.** A late pose costs time in proportion to how many it's behind, or to how many come before it if that's fewer. Interleaving two logs of 50,000 poses takes about 8 s, and that grows as the square.
- **A handover costs what its lookup does.** 100,000 took 0.1 s on short routes. Stacking 40,000 crates, each handed from the world to the one before it, takes minutes.
- **`span` visits each handover that it runs across.** That took 0.6 s along a chain of 100,000 keyframes. Nothing is kept between calls, so asking after each of 30,000 handovers takes minutes unless you forget.
- **Checking for a loop** is quick if the frame has only ever carried a few others, or its new parent has only ever been under a few. Otherwise, or if the new parent or something that it has been on was ever on the frame, the check may visit each later handover between the two. For a first link that's all of them. A frame that's handed over again and again pays that once for each parent, as long as no other frame gains a link in between.
- **Dropouts add a binary search,** but only to a link that has some. On a million poses, scattered lookups were 10% slower with 20,000 dropouts and 70% slower with 500,000, and lookups in time order 15 to 35% slower. Changing a limit reads each of the frame's poses, which took 12 ms for a million. `span` may visit each dropout after the stretch that it returns, if several links take turns to drop out.

## Working on the package
Start at posetree.stet, which says how the files are laid out. A module's own tests are beside it, tests/ has those that use the package from outside, and test/ has the scripts and the shared helpers. A change has to pass `stet prove --thorough`, and then `stet test --thorough --scripts`.
