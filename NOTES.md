# Notes

## Open questions
- **What is a frame?** SPEC.md names frames but doesn't say how they're given. Here a frame is a box
  that other boxes name as theirs. It keeps its size, moves with its group unless it's pinned, and
  keeps strangers out. A frame and what's inside it are the one kind of pair that needs no gap.
- **What if a scene has no clashes, but starts out of line or with a box sticking out of its frame?**
  It can't both come back unchanged and end up aligned and framed. Here it's put right, so
  "unchanged" is for scenes that already keep their alignments and frames.
- **What if pins, alignments and frames contradict each other,** as when a note has outgrown its
  frame? Here the call fails and names a box, and no rule is bent.

## Rules that must always hold
1. A scene with nothing wrong in it comes back unchanged.
2. Afterward every pair has the gap that I asked for or is listed as unresolved, and no pair that has
   the gap is listed.
3. A box that I pinned never moves.
4. Boxes that I declared aligned have exactly the same coordinate.
5. A group is inside its frame.
6. Unless a frame is in the way, a clash is left only if my pins and alignments make it impossible
   to resolve.
7. Boxes aren't moved for nothing, and a heavy box gives way less than a light one.
