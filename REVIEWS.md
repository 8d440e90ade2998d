# Reviews

## 2027-01-07, a second review, at 7cf2653
**Two bugs, one of memory and one of time.** I saw no wrong answer and no panic.

### Bugs
1. **`forget_before` frees no memory from a link that has stopped being recorded.**
   - *Input.* Track 40,000 objects in the world, one after another, each with its own name and for 10 s at 100 Hz (1,000 poses). After each object, call `forget_before` with 10 s before its last pose.
   - *Right answer.* A few tens of MB, since all but the last two objects are left with one pose. A tree that's given just one pose for each takes 22 MB. README.md says to call `forget_before` "if you keep recording", and the only lasting cost that it gives for a frame is some 280 bytes.
   - *What it did.* Peak resident memory was **3,543 MB, the same as with no forgetting at all**, though lookups of the old poses were refused. It grows by about 90 KB an object without end: 889 MB for 10,000, and 1,773 MB for 20,000. Forgetting once a second is no better. Nor are a few long histories: 20 frames of a million poses, each forgotten up to its last pose before the next began, took 1,803 MB either way. With a `detach` of each finished frame, the two scenes took at most 13 MB and 90 MB.
2. **One call of `span` takes over four minutes for a robot that's handed along a chain of keyframes.**
   - *Input.* Nothing is turned. Fix key 0 at the world's origin, and record a robot at key 0's origin at 0 s. For n from 1 to 100,000: record the robot in key n-1 at (1, 0, 0) at n s, fix key n on key n-1 at (1, 0, 0), and hand the robot to key n at n s, moving. Then ask for `span("robot", "world")` once.
   - *Right answer.* 0 s to 100,000 s, within seconds. Building that tree takes 0.15 s, and a lookup along all of it 0.02 s. README.md gives both a chain of 100,000 frames and 100,000 handovers as tested sizes. It does say that `span` visits each handover, but with every key fixed in the world the same visits take 0.1 s.
   - *What it did.* It gave that span after **264 s**, and after 2.1 s for 10,000 keys.

### What I tried
All of it ran in separate programs that add the package. I left the model and the screw arithmetic to the review below.
- Peak memory under forgetting, detaching and coming to rest. One link in a rolling window stays small over ten million poses.
- 5,000 random scenes of 200 calls, built natively, for JavaScript and for WebAssembly. All three printed the same points to the bit, and the same spans and failures.
- 85,000 crossings in those scenes, with quaternions off length. Each undid its reverse, matched its two halves, and at one moment matched `lookup`, to 1e-12 m.
- A million handovers between two turned frames, 6,000 km out. The box drifted by 2e-10 m.
- The text of dropouts and misses that are one microsecond over, from the year -249 to 17814. Empty names, names with a newline, and infinite quaternions.
- Changing a copy of a tree, eight tasks reading one tree, and `stet release` of README.md's first example, also under `must only panic explicitly`.

### For the owner
README.md or NOTES.md names each of these, so I haven't called them bugs. The worst is first.

1. **Asking for the latest pose gets slower with every handover.** Only `span(…).last()` says what the latest moment is. 30,000 times, record a cart, look it up at that moment, and hand it to the other of two zones. That took 275 s. With `forget_before` keeping ten handovers, asking for those spans took 0.1 s. Should there be a call for the latest moment alone?
2. **Handovers in time order can take minutes too.** Fix 40,001 crates in the world, and hand each to the one before it, 1 ms apart. That took 171 s, and 10 s for 10,000. README.md says that a handover costs about two lookups, whose routes are long here. But the handover ticket asked for 100,000 in "a few seconds at most".
3. **A late pose makes a carried frame jump, with no warning.** Record a cart at x = 0 at 0 s and x = 2 at 2 s, fix a box in the world at x = 5, and hand it to the cart at 1 s, fixed. Then record the cart at x = 0 at 1 s. The box is at x = 5 at 1 s, and at x = 4.000002 a microsecond later, and `span` runs across that. The handover ticket asked that its pose never be recomputed.
4. **A quaternion of (0, 0, 0, 0.999) is refused,** and (0, 0, 0, 1.001) is accepted. Both are "within 0.001 of 1" as they're written, but the first is just outside as an F64.

## 2027-01-07, at e055d49
**No bug found.** Two costs that README.md names grow to minutes, and are first under "For the owner".

### What I tried
All of it ran in a separate program that imports the package.
- 6,000 random scenes of 90 changes each, against my own model: late poses, handovers in any order, limits, forgetting and detaching, with many tied moments, in 1970, in 2027 and at both ends of time. Every acceptance, refused lookup, route and span agreed, and every converted point to 4e-14.
- 880,000 of those calls with no limits, against the package as it was before gap limits (6ca9f7f). The output was the same, to the bit.
- 2,400 screw motions against 120-digit arithmetic, turning from nothing to 1e-12 short of a half turn, with quaternions of either sign and a little off length. The worst error was 4e-14 m, or 2e-9 m at 6,000 km from the origin.
- A limit one microsecond under and exactly at the longest gap there can be, README.md's three examples, and the demo.
- A million poses with dropouts: in reverse, in a rolling window, filled in late, and on two links that take turns to drop out. Each took under 4 s.

### For the owner
README.md or NOTES.md names each of these, so I haven't called them bugs. The worst is first.

1. **Replaying handovers one frame at a time takes minutes.** Fix zone 0, zone 1, a cart and a box in the world. Hand the cart to each zone in turn 30,000 times, at 0, 2, 4 … ms. Then hand the box to the cart and the world in turn 30,000 times, at 1, 3, 5 … ms. That took 203 s, and 21 s for 10,000 each. The same calls in time order took 0.03 s. Different frames' handovers may come in any order, but only time order was promised to be fast. Is that enough?
2. **So does linking known frames under one that's often handed over.** 50,000 times, in time order: hand the cart to the other zone, fix a new label on a new parcel, and fix that parcel on the cart. That took 142 s. With the two `fix` calls swapped it took 0.1 s. Forgetting doesn't always help: after a cart had moving links to each of a chain of 20,000 frames, one such `fix` took 0.8 s, with `forget_before` or without.
3. **With a limit, `span` can shrink to one moment.** Record a cart at 50 Hz for 10 s, set a limit of 1 s, and record one pose at 18 s. `span` is then 18 s to 18 s, and no call lists the earlier stretches. One pose stamped years ahead keeps `span` at that moment however much is recorded before it. It also blocks any handover before then, and only `detach` removes it. This bears on the first open question in NOTES.md.
4. **Many dropouts slow a lookup.** On a million poses with 500,000 dropouts, a scattered lookup took 3.8 µs, against 2.2 µs with no limit. With 20,000 it took 2.5 µs. The ticket asks for "about as fast".
5. **A new link can answer in place of a forgotten fixed one.** Fix a box on a table at (1, 0, 0), and a gripper on the table. Hand the box to the gripper at 4 s, forget before 6 s, detach the gripper, and fix the table on the box at (7, 0, 0). The box on the table at 2 s is now at (-7, 0, 0). Had the forgotten link been moving, that `fix` would be refused as a cycle.
