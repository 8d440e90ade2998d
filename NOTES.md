# Notes

## Open questions
- **Which frame stands still between two moments?** The spec doesn't say. The common ancestor would be a poor guess: from the sensor then to the sensor now, it's the sensor itself, and nothing would ever seem to move. So the caller names an *anchor*. Rule 4 then applies to each half of the question: source to anchor, and anchor to target.
- **May a frame have different parents at different times,** as a box does when it's picked up? Here it has one parent for all time. A pose under another parent is refused until the frame is detached, which drops its old link and that link's history.

## Rules that must always hold
1. No frame is ever its own ancestor.
2. A pose that I ask for at a recorded time comes back exactly as I gave it.
3. I never get a guess. If a moving link that my question needs has no history at that moment, I'm refused, and told which link. The span that I'm given is exactly the moments that its links cover.
4. Links above the common ancestor never affect my answer.
5. Between two recorded poses a frame follows a screw motion, and a point that I convert is the same point in space.
6. A change that's refused changes nothing.
