# Notes

## Open questions
None.

## Rules that must always hold
1. At no moment is a frame its own ancestor.
2. A pose that I ask for at a recorded time comes back exactly as I gave it. If I've had it forgotten I may be refused, but I never get another in its place.
3. I never get a guess. If a moving link that my question needs has no history at that moment, or is between two poses that are further apart than its frame's limit, I'm refused, and told which link. A limit only ever refuses, and never changes a bit of a transform.
4. An answer's span is exactly the unbroken stretch around my moment in which its links are all in force, have history and are in no dropout.
5. Links off the route at my moment, such as those above the common ancestor, never affect my answer. Each half of a crossing has its own route, to or from the anchor that I name.
6. Between two recorded poses a frame follows a screw motion, and a point that I convert is the same point in space.
7. A change that's refused changes nothing.
8. A handover changes no transform at or before its moment, and the new link starts just where the frame was.
9. What I've forgotten stops taking memory, apart from a small amount for each frame and each of its former parents.

## Other rules
Frames and poses:
- Any text is a name, and names are compared byte for byte.
- A position has to be finite.
- Recording the same pose twice at one moment does nothing. It has to be the same to the bit.
- Asking for the parent of a root or an unknown frame gives none, at any moment.

Lookups and spans:
- A history includes both of its ends, so a link with one pose answers for that moment alone.
- A known frame can be converted to itself at any time. An unknown one can't. If both frames are unknown, the failure names the source.
- A point that isn't finite converts to one that isn't finite, with no failure, since sensors use NaN for "no reading".
- A `lookup` between two children of one frame, at fixed or recorded poses, loses nothing by their being far from its origin. An interpolated pose, a longer route or a crossing is rounded as a whole pose in the parent, the ancestor or the anchor, which costs some nanometres at millions of metres.
- A refusal for being outside a history gives the ends of the whole history, whatever dropouts it has, unless it's for a forgotten link.
- Two frames' span is `:empty` if they're connected at some moment but can never be looked up. If they're never connected, the failure names their latest roots.

Handovers:
- Nothing is interpolated across a handover, and a new `fix` never changes the pose that a later link started with.
- If a handover has several faults, the refusal gives the first of these: the lookup, the last handover, the last pose, a loop.
- A moving link's first pose is at its handover's moment, when the old link is still in force. So it answers for nothing until it has a second pose, and a refusal gives that moment as the start of its history.
- A root can't be handed over. It can only be looked up in a frame that it carries then, and a first link reaches back to that moment, so it's refused as a cycle.

Gap limits:
- A root or a fixed frame can have a limit too.
- A limit that isn't positive is refused as that, even if the frame is unknown too. Clearing a limit that isn't set does nothing.
- A pose that a handover worked out can start a dropout. The time between one link's last pose and the next link's first is never one.

Forgetting:
- A link that isn't forgotten keeps its last pose at or before the cutoff, so it never loses its whole history.
- A late pose that's refused as forgotten is refused even if it's the same pose sent again, and one for a forgotten link's moments is refused whichever parent it names. The refusal gives the time of the newest pose that the link dropped, or the end of the last forgotten link. Any other late pose is accepted, even from before the cutoff. Detaching the frame clears this.
- A forgotten *moving* link still counts toward a loop, or another pose could answer in place of a forgotten one. Until its frame is detached, it refuses a link that would put its parent under its frame at or before the moment that it ended.
- If two frames don't meet at a moment, and the way up from one ends at a forgotten link, the refusal is for that link (the source's, if both do). That comes before any link below it that has no pose then, since the route isn't known.
- That refusal, and one from `parent_at`, names the frame's oldest remaining link, with the first and last moments that it answers for. If it starts with a dropout, the first is the dropout's end. The last is the last `Moment` there is if the link has no end, and is before the first if it still awaits a pose.
