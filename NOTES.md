# Notes

## Open questions
None.

## Rules that must always hold
1. At no moment is a frame its own ancestor.
2. A pose that I ask for at a recorded time comes back exactly as I gave it. If I've had it forgotten I may be refused, but I never get another in its place.
3. I never get a guess. If a moving link that my question needs has no history at that moment, or is in a dropout, I'm refused, and told which link. An answer's span is exactly the unbroken stretch around my moment in which its links are all in force, have history and are in no dropout.
4. Links off the route at my moment, such as those above the common ancestor, never affect my answer. Each half of a crossing has its own route, to or from the anchor that I name.
5. Between two recorded poses a frame follows a screw motion, and a point that I convert is the same point in space.
6. A change that's refused changes nothing.
7. A handover changes no transform at or before its moment, and the new link starts just where the frame was.
8. No lookup interpolates between poses that are further apart than their frame's limit.
9. A lookup that's still answered has the same transform, to the bit, as with no limit, and a tree with no limits refuses nothing as a dropout.
10. What I've forgotten stops taking memory, apart from a small amount for each frame and each of its former parents.

## Other rules
- A history includes both of its ends, and is never extrapolated. A link with one pose answers for that moment alone.
- A gap between two poses is interpolated, however long it is, unless it's longer than its frame's limit. The turn goes the shorter way, so poses have to be less than half a turn apart. An exact half turn may go either way.
- Recording the same pose twice at one moment does nothing. It has to be the same to the bit.
- A position has to be finite, and a quaternion's length within 0.001 of 1. It's kept as it was given, and normalized wherever the package uses it. So `convert` never stretches a point, though a recorded pose that comes back as a `transform` has its own length.
- A point that isn't finite converts to one that isn't finite, with no failure, since sensors use NaN for "no reading".
- A frame's limit covers all of its moving links, past and future, and stays through handovers, forgetting and detaching. Any known frame can have one, even a root or a fixed one. It never refuses a pose, or undoes a handover.
- A limit that isn't positive is refused as that, even if the frame is unknown too. Clearing an unknown frame's limit is refused, and clearing one that isn't set does nothing.
- A pose that a handover worked out can start a dropout. The time between one link's last pose and the next link's first is never one.
- If several links miss a moment, by a dropout or by being outside their history, the failure names the first going up from the source, or else the first going up from the target.
- A known frame can be converted to itself at any time. An unknown one can't. If both frames are unknown, the failure names the source.
- A `lookup` between two children of one frame, at fixed or recorded poses, loses nothing by their being far from its origin. An interpolated pose, a longer route or a crossing is rounded as a whole pose in the parent, the ancestor or the anchor, which costs some nanometres at millions of metres.
- Any text is a name, and names are compared byte for byte. A frame stays known after it's detached.
- `forget_before` drops the links that ended before the cutoff. Each other link keeps its last pose at or before the cutoff, so it never loses its whole history.
- What's forgotten stays outside the history. A late pose at or before one that its link dropped is refused, even if it's the same pose sent again. So is one for the moments of a dropped link, whichever parent it names, and the refusal gives the moment that the last such link ended. Any other late pose is accepted, even from before the cutoff. Detaching the frame clears this.
- A forgotten *moving* link still counts toward a loop, or another pose could answer in place of a forgotten one. Until its frame is detached, it refuses a link that would put its parent under its frame at or before the moment that it ended. A forgotten fixed link counts for nothing.
- Nothing is interpolated across a handover, and a late pose or a new `fix` never changes the pose that a later link started with.
- If a handover has several faults, the refusal gives the first of these: the lookup, the last handover, the last pose, a loop.
- A moving link's first pose is at its handover's moment, when the old link is still in force. So it answers for nothing until it has a second pose, and a refusal gives that moment as the start of its history.
- If two frames don't meet at a moment, and the way up from one ends at a dropped link, the refusal is for that link (the source's, if both do). That comes before any gap in a link below it, since the route isn't known. It gives the first and last moments that the frame's oldest remaining link answers for, so if that link starts with a dropout, the first is the dropout's end. So does asking for a parent at a forgotten moment.
- Any other refusal for being outside a history gives the ends of the whole history, whatever dropouts it has.
- Two frames' span is `:empty` if they're connected at some moment but can never be looked up. A connection through a dropped link doesn't count.
- Asking for the parent of a root or an unknown frame gives none, at any moment.
- A root can't be handed over. It can only be looked up in a frame that it carries then, and a first link reaches back to that moment, so it's refused as a cycle.
