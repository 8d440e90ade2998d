# Notes

## Open questions
- **Which frame stands still between two moments?** The spec doesn't say. The common ancestor would be a poor guess: from the sensor then to the sensor now, it's the sensor itself, and nothing would ever seem to move. So the caller names an *anchor*. Rule 4 then applies to each half of the question: source to anchor, and anchor to target. So a link between the two frames' common ancestor and a higher anchor does count, even if it's fixed or the two moments are the same: it adds rounding, and a moving one can refuse. The alternative is to leave out the links that cancel, but then a `Crossing` couldn't give its halves.
- **May a frame have different parents at different times,** as a box does when it's picked up? Here it has one parent for all time. A pose under another parent is refused until the frame is detached, which drops its old link and that link's history.
- **Should an exact half turn between two poses be refused?** Neither way is shorter, so the quaternions' signs and rounding choose, and the frame may be put on the wrong side of its circle. Refusing would need a new failure, and would put holes in a span.
- **Should a quaternion have to be closer to length 1?** Rule 2 returns it as it was given, so a caller who applies that `transform` without `convert` is off by 4 cm at 100 m for (0, 0, 0.707, 0.707). A tighter limit would refuse quaternions that were written by hand.
- **Should a frame be removable?** None ever is, so a program that names a frame for each passing object keeps some 170 bytes for each, and `forget_before` visits them all.
- **Do long logs have to merge quickly?** Poses in order or in reverse are fast, but interleaving one log of 50,000 with another takes about 8 s, and that grows as the square. A sorted tree would mend it, at some cost to the usual case.

## Rules that must always hold
1. No frame is ever its own ancestor.
2. A pose that I ask for at a recorded time comes back exactly as I gave it. If I've had it forgotten I may be refused, but I never get another in its place.
3. I never get a guess. If a moving link that my question needs has no history at that moment, I'm refused, and told which link. The span that I'm given is exactly the moments that its links cover.
4. Links above the common ancestor never affect my answer.
5. Between two recorded poses a frame follows a screw motion, and a point that I convert is the same point in space.
6. A change that's refused changes nothing.

## Other rules
- A history includes both of its ends, and is never extrapolated. A link with one pose answers for that moment alone.
- Any gap between two poses is interpolated, however long it is. The turn goes the shorter way, so poses have to be less than half a turn apart. An exact half turn may go either way.
- Recording the same pose twice at one moment does nothing. It has to be the same to the bit.
- A position has to be finite, and a quaternion's length within 0.001 of 1. It's kept as it was given, and normalized wherever the package uses it. So `convert` never stretches a point, though a recorded pose that comes back as a `transform` has its own length.
- A point that isn't finite converts to one that isn't finite, with no failure, since sensors use NaN for "no reading".
- If several links miss a moment, the failure names the first going up from the source, or else the first going up from the target.
- A known frame can be converted to itself at any time. An unknown one can't. If both frames are unknown, the failure names the source.
- A `lookup` between two children of one frame, at fixed or recorded poses, loses nothing by their being far from its origin. An interpolated pose, a longer route or a crossing is rounded as a whole pose in the parent, the ancestor or the anchor, which costs some nanometres at millions of metres.
- Any text is a name, and names are compared byte for byte. A frame stays known after it's detached.
- `forget_before` keeps each link's last pose at or before the cutoff, so a link never loses its whole history.
- What's forgotten stays outside the history. A late pose at or before one that its link dropped is refused, even if it's the same pose sent again. Any other late pose is accepted, even from before the cutoff. Detaching the frame clears this.
