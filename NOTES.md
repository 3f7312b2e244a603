# Notes

## Open questions
- **What is a frame?** SPEC.md names frames but doesn't say how they're given. Here a frame is a box
  that other boxes name as theirs. It keeps its size, can move unless it's pinned, and keeps
  strangers out. A frame and what's inside it are the one kind of pair that needs no gap.
- **What if a scene has no clashes, but starts out of line or with a box sticking out of its frame?**
  It can't both come back unchanged and end up aligned and framed. Here it's put right, so
  "unchanged" is for scenes that already keep their alignments and frames.
- **What if pins, alignments and frames contradict each other,** as when a note has outgrown its
  frame? Here the call fails and names a box, and no rule is bent.
- **May a frame leave a clash that could have been avoided?** SPEC.md only speaks of clashes that pins
  cause, but no fast method packs every frame. Here it may, once a search of up to 24 boxes and
  2,000 failed tries has found no way, and the clash is listed. README.md says how often. The
  alternative is a search with no limit, which could take hours on one crowded frame.
- **Which matters more, a heavy box's place or the order of two boxes?** Here order comes first, and
  the heavy box gets its place back only if the light ones can step into free spots. So it can still
  give way where other boxes would have to move to make room. The alternative is always to take the
  cheapest way, which shuffles crowds.
- **How large a scene has to be quick?** SPEC.md gives no size. README.md lists crowds of 1,000 that
  take several seconds, and of 3,000 that take most of a minute.

## Rules that must always hold
1. A scene with nothing wrong in it comes back unchanged.
2. Afterward every pair has the gap that I asked for or is listed as unresolved, and no pair that has
   the gap is listed.
3. A box that I pinned never moves.
4. Boxes that I declared aligned have exactly the same coordinate.
5. A group is inside its frame.
6. In a scene without frames, a clash is left only if my pins and alignments make it impossible
   to resolve.
7. Boxes aren't moved for nothing, and a heavy box gives way less than a light one. The open question
   on weights says where that stops.
8. My scene is refused only if an index is wrong, or no positions could keep rules 3 to 5.

## Other rules
- The gap is measured along an axis. Two boxes that lie corner to corner clash unless one of the two
  axes has the whole gap.
- The center of an odd width or height is rounded toward the top left.
- A box may touch its frame's edge. When a frame moves, a box inside it moves only if a wall pushes it.
- A box that belongs to a frame and starts outside it is brought in, or the frame comes to it.
- Two boxes that clash are parted in the order of their centers. They change sides only if there's no
  other way, if that saves much of a long move or of a heavier box's move, or if their frame is
  repacked or rearranged.
- A box gets its home back from lighter ones, if they can step aside to free spots nearby for no more
  than half of what its own move costs. That doesn't apply if it's aligned with them, or would have
  to take an aligned set or a group along.
- A frame is repacked only while a box in its group has a clash.
- A group that can't be wholly parted may still be rearranged, to leave fewer pairs in a clash. No
  search is made for that if the group has more area than its frame.
- A box with no width or height still needs the gap.
- An alignment may be empty, or name a box twice.
- Clashes are listed by their first index and then their second, with the lower index first. No pair
  is listed twice.
- The same scene always gets the same answer.
- A new position may lie beyond the billion that's allowed in a scene.
