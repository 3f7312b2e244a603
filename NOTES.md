# Notes

## Open questions
- **Which way does a frame grow, if it may grow both ways and either would do?** The ticket only says
  "by what's missing". Here each clash takes the axis on which less is missing.
- **What if a frame already clashes with a box that can't give way?** Here it doesn't grow any deeper
  into that box to part its group, but it may grow away from it or alongside it.
- **May a group be shuffled if its frame can't grow enough?** Here it may, as in a frame that can't
  grow at all, since that's better than a clash.
- **Which matters more in a growing frame, its group's order or rule 7?** Here a group is parted in
  order, but a box then goes back toward its home if nothing stops it, even past another. Growth that
  this leaves unused is taken back. The alternative is to hold boxes away from free homes.

## Rules that must always hold
All of them go by the sizes in the answer.
1. A scene with nothing wrong in it keeps its positions and sizes.
2. Afterward every pair has the gap that I asked for or is listed as unresolved, and no pair that has
   the gap is listed.
3. A box that I pinned never moves. A pinned frame keeps its top left corner.
4. Boxes that I declared aligned have exactly the same coordinate.
5. A group is inside its frame's padding.
6. In a scene without frames, a clash is left only if my pins and alignments make it impossible
   to resolve.
7. Boxes aren't moved for nothing, and a heavy box gives way less than a light one. The rule below on
   order and weight says where that stops.
8. My scene is refused only if an index is wrong, or no positions and allowed sizes could keep rules
   3 to 5.
9. No box shrinks, and only a frame grows, on an axis that I allowed. Where it grew, it's snug:
   neither edge on that axis could be drawn in by one, with all else left as it is, without breaking
   its padding, a pin or an alignment.
10. If a scene has no pins or alignments, and all its frames may grow in height, or all in width, its
    answer has no clash left.

## Other rules
- A frame is a box that other boxes name as theirs. It can move unless it's pinned, and keeps
  strangers out. A frame and what's inside it are the one kind of pair that needs no gap.
- A scene that starts out of line, or with a box in its frame's padding or sticking out, is put right
  even if it has no clashes.
- If pins, alignments, frames and padding contradict each other, the call fails and names a box. No
  rule is bent.
- A frame that can't grow enough may leave a clash that could have been avoided, once a search of up
  to 24 boxes and 2,000 failed tries has found no way. The clash is listed.
- The order of two boxes comes before a heavy box's place. The heavy box gets its place back only if
  the light ones can step into free spots.
- No size of scene has to be quick, except that 100 growing frames of nine notes take under a second.
- Padding and growth mean nothing on a box that holds no other.
- A frame doesn't grow if it's enough to push its boxes apart in their order, bring a stray one in,
  or move the frame. Otherwise it grows, rather than have its group shuffled, and only by what's
  missing.
- A group that makes its frame grow keeps its rows and columns, even if moving a box to another column
  would take less growth or movement.
- Growing doesn't count as movement, but a corner that moves does.
- An alignment by the right or the bottom uses the new edge. A frame that's named in an alignment by
  its center keeps its size on that axis.
- A frame grows into a box that can't give way only to hold its boxes or keep an alignment, and never
  just to part its group.
- The gap is measured along an axis. Two boxes that lie corner to corner clash unless one of the two
  axes has the whole gap.
- The center of an odd width or height is rounded toward the top left.
- A box may touch its frame's padding. When a frame moves, a box inside it moves only if a wall pushes it.
- A box that belongs to a frame and starts outside it is brought in, or the frame comes to it.
- Two boxes that clash are parted in the order of their centers. They change sides only if there's no
  other way, if that saves much of a heavier box's move, or of a long move outside a grown frame, or
  if their frame is repacked or rearranged.
- A box gets its home back from lighter ones, if they can step aside to free spots nearby for no more
  than half of what its own move costs. That doesn't apply if it's aligned with them, or would have
  to take an aligned set or a group along.
- A frame is repacked only while a box in its group has a clash.
- A group that can't be wholly parted may still be rearranged, to leave fewer pairs in a clash. No
  search is made for that if the group has more area than its frame.
- A box with no width or height still needs the gap.
- An alignment may be empty, or name a box twice.
- Clashes are listed by their first index and then their second, with the lower index first. No pair
  is listed twice.
- The same scene always gets the same answer.
- A new position or size may lie beyond the billion that's allowed in a scene.
