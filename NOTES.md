# Notes

## Rules that must always hold
All of them go by the sizes in the answer. README.md defines their words, and says what can be in the
way of a column, a list or a table.
1. A scene that starts in line comes back with fewer clashes than it had, or else with its positions
   and sizes unchanged. So one with nothing wrong in it is unchanged.
2. Afterward every pair has the gap that I asked for or is listed as unresolved, and no pair that has
   the gap is listed.
3. A box that I pinned never moves. A pinned frame keeps its top left corner.
4. Boxes that I declared aligned have exactly the same coordinate.
5. A group is inside its frame's padding.
6. In a scene without frames, a clash is left only if my pins and alignments make it impossible
   to resolve.
7. Boxes aren't moved for nothing, and a heavy box gives way less than a light one. Rules 11, 12 and
   14 come first, and README.md's limits on movement and on crowded frames say where else that stops.
8. My scene is refused only if an index is wrong, or no positions and allowed sizes could keep rules
   3 to 5.
9. No box shrinks, and only a frame grows, on an axis that I allowed. Where it grew, it's snug:
   neither edge on that axis could be drawn in by one, with all else left as it is, without breaking
   its padding, a pin or an alignment.
10. If a scene has no pins or alignments, and all its frames may grow in height, or all in width, its
    answer has no clash left.
11. If nothing is in its way, a group that stands in columns, in a frame that may grow in height,
    keeps every x and each column's order. The frame keeps its width, and its height is the one that
    I gave or what its longest column needs, whichever is more. Likewise for rows. If a pinned
    stranger is in the way, a step to the side isn't a shuffle: notes that can all get clear in their
    order do so without growth, even if one leaves its x.
12. Pushing a frame never rearranges its tidy group: each box, at every depth, ends as far from the
    frame's top left corner as it began, on both axes. Rules 3 to 5 outrank this one.
13. Lists that may grow in height, with their cards aligned in rows, come back with no clash, every x
    kept and each list in order, if nothing else is in their way. Rules 9 and 12 outrank this one. So
    if an unpinned tidy list has to grow, and its first card can't rise to its padding, the clash is
    listed or a card goes beside its column.
14. An aligned table keeps the order of its rows and columns, if nothing is in its way.

## Other rules
- Except under rules 11 and 14, two boxes that clash are parted in the order of their centers. They
  change sides only if there's no other way, if that saves much of a heavier box's move, or of a long
  move outside a grown frame, or if their frame is repacked or rearranged. A frame is repacked only
  while a box in its group has a clash.
- A box gets its home back from lighter ones just when they can step aside to free spots nearby, for no
  more than half of what its own move costs. That doesn't apply if it's aligned with them, would have
  to take an aligned set or a group along, or would break rule 11 or 14.
- A box that belongs to a frame and starts outside it is brought in, or the frame comes to it.
- In a frame that may grow both ways, each clash of a group that isn't in columns or rows takes the
  axis on which less is missing.
- A frame that already clashes with a box that can't give way grows no deeper into it just to part its
  group, but may grow away from it or alongside it.
- A box that's aligned with one in a column comes all the way to it, whatever their weights, and a
  frame in a column doesn't give way sideways to its own boxes. Neither is promised while the column's
  frame is pushed sideways.
- A box that widens into the next column is parted from it up and down, unless that takes more height
  than the longest column needs.
- A group that stands in both columns and rows keeps both if it can. If one of its boxes grows so that
  it can't, it keeps those that the box grew along.
- The center of an odd width or height is rounded toward the top left.
- A box with no width or height still needs the gap.
- An alignment may be empty, or name a box twice.
- The same scene always gets the same answer.
- No size of scene has to be quick, except that 100 growing frames of nine notes that lie side by
  side take under a second. If their notes are aligned from frame to frame, it can be a little over.
