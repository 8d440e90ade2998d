# Reviews

## 2027-01-07, at e055d49
**No bug found.** Two costs that README.md names grow to minutes, and are first under "For the owner".

### What I tried
All of it ran in a separate program that imports the package.
- 6,000 random scenes of 90 changes each, against my own model: late poses, handovers in any order, limits, forgetting and detaching, with many tied moments, in 1970, in 2027 and at both ends of time. Every acceptance, refused lookup, route and span agreed, and every converted point to 4e-14.
- 880,000 of those calls with no limits, against the package as it was before gap limits (6ca9f7f). The output was the same, to the bit.
- 2,400 screw motions against 120-digit arithmetic, turning from nothing to 1e-12 short of a half turn, with quaternions of either sign and a little off length. The worst error was 4e-14 m, or 2e-9 m at 6,000 km from the origin.
- A limit one microsecond under and exactly at the longest gap there can be, README.md's three examples, and the demo.
- A million poses with dropouts: in reverse, in a rolling window, filled in late, and on two links that take turns to drop out. Each took under 4 s.

### For the owner
README.md or NOTES.md names each of these, so I haven't called them bugs. The worst is first.

1. **Replaying handovers one frame at a time takes minutes.** Fix zone 0, zone 1, a cart and a box in the world. Hand the cart to each zone in turn 30,000 times, at 0, 2, 4 … ms. Then hand the box to the cart and the world in turn 30,000 times, at 1, 3, 5 … ms. That took 203 s, and 21 s for 10,000 each. The same calls in time order took 0.03 s. Different frames' handovers may come in any order, but only time order was promised to be fast. Is that enough?
2. **So does linking known frames under one that's often handed over.** 50,000 times, in time order: hand the cart to the other zone, fix a new label on a new parcel, and fix that parcel on the cart. That took 142 s. With the two `fix` calls swapped it took 0.1 s. Forgetting doesn't always help: after a cart had moving links to each of a chain of 20,000 frames, one such `fix` took 0.8 s, with `forget_before` or without.
3. **With a limit, `span` can shrink to one moment.** Record a cart at 50 Hz for 10 s, set a limit of 1 s, and record one pose at 18 s. `span` is then 18 s to 18 s, and no call lists the earlier stretches. One pose stamped years ahead keeps `span` at that moment however much is recorded before it. It also blocks any handover before then, and only `detach` removes it. This bears on the first open question in NOTES.md.
4. **Many dropouts slow a lookup.** On a million poses with 500,000 dropouts, a scattered lookup took 3.8 µs, against 2.2 µs with no limit. With 20,000 it took 2.5 µs. The ticket asks for "about as fast".
5. **A new link can answer in place of a forgotten fixed one.** Fix a box on a table at (1, 0, 0), and a gripper on the table. Hand the box to the gripper at 4 s, forget before 6 s, detach the gripper, and fix the table on the box at (7, 0, 0). The box on the table at 2 s is now at (-7, 0, 0). Had the forgotten link been moving, that `fix` would be refused as a cycle.
