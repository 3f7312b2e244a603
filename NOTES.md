# Notes

## Rules that must always hold
All of them go by the sizes in the answer.
1. A scene with nothing wrong in it keeps its positions and sizes.
2. Afterward every pair has the gap that I asked for or is listed as unresolved, and no pair that has
   the gap is listed.
3. A box that I pinned never moves. A pinned frame keeps its top left corner.
4. Boxes that I declared aligned have exactly the same coordinate.
5. A group is inside its frame's padding.
6. In a scene without frames, a clash is left only if my pins and alignments make it impossible
   to resolve.
7. Boxes aren't moved for nothing, and a heavy box gives way less than a light one. Rules 11, 12 and
   16, and the rules below on order and weight and on groups that can't be parted, say where that
   stops.
8. My scene is refused only if an index is wrong, or no positions and allowed sizes could keep rules
   3 to 5.
9. No box shrinks, and only a frame grows, on an axis that I allowed. Where it grew, it's snug:
   neither edge on that axis could be drawn in by one, with all else left as it is, without breaking
   its padding, a pin or an alignment.
10. If a scene has no pins or alignments, and all its frames may grow in height, or all in width, its
    answer has no clash left.
11. If nothing is in its way, a group that stands in columns, in a frame that may grow in height,
    keeps every x and each column's order. The frame keeps its width, and its height is the one that
    I gave or what its longest column needs, whichever is more. Likewise for rows. README.md says
    what standing in columns is, and what can be in the way.
12. Pushing a frame never rearranges its tidy group: each box, at every depth, ends as far from the
    frame's top left corner as it began, on both axes. README.md says what tidy is.
13. A scene that has no tidy group gets the answer that it got before frames carried their groups,
    except where rules 14 to 16 need another, or those below on groups that can't be parted, on
    strangers over pinned frames and on groups that can go home.
14. A scene that starts with its alignments in line and every box inside its frame's padding comes
    back with fewer clashes than it had, or else unchanged.
15. Lists that may grow in height, with their cards aligned in rows, come back with no clash, every x
    kept and each list in order, if nothing else is in their way.
16. An aligned table keeps the order of its rows and columns, if nothing is in its way. README.md says
    what a table is, and what can be in the way.

## Other rules
- Rules 9 and 12 outrank rule 15. So if an unpinned tidy list has to grow to follow its rows, and its
  first card can't rise to its padding, the clash is listed or a card goes beside its column.
- A step to the side isn't a shuffle. Notes that can all get clear of a pinned stranger in their
  order do so, even if one leaves its x, and their pinned frame doesn't grow.
- A frame is a box that other boxes name as theirs. It can move unless it's pinned, and keeps
  strangers out. A frame and what's inside it are the one kind of pair that needs no gap.
- A scene that starts out of line, or with a box in its frame's padding or sticking out, is put right
  even if it has no clashes.
- If pins, alignments, frames and padding contradict each other, the call fails and names a box. No
  rule is bent.
- A frame that can't grow enough may leave a clash that could have been avoided, once a search of up
  to 24 boxes and 2,000 failed tries has found no way. The clash is listed. So is one that a frame
  could only have avoided by leaving its tidy group behind.
- The order of two boxes comes before a heavy box's place. The heavy box gets its place back only if
  the light ones can step into free spots.
- No size of scene has to be quick, except that 100 growing frames of nine notes that lie side by
  side take under a second. If their notes are aligned from frame to frame, it can be a little over.
- Padding and growth mean nothing on a box that holds no other.
- A frame doesn't grow if it's enough to push its boxes apart in their order, bring a stray one in,
  or move the frame. Otherwise it grows, rather than have its group shuffled, and only by what's
  missing. Under rule 11, room beside a column doesn't count.
- In a frame that may grow both ways, each clash of a group that isn't in columns or rows takes the
  axis on which less is missing.
- Such a group is parted in order, but a box then goes back toward its home if nothing stops it, even
  past another. Growth that this leaves unused is taken back.
- A group may be shuffled if its frame can't grow enough, where that leaves fewer clashes.
- The notes after a pinned one in a column stay after it, and the frame grows for them even if there's
  room above the pin.
- If an outer frame can't let all its frames grow, columns are given up where that resolves a clash
  above or below them. On a board that's much too small, most may go, though some clashes are left.
- A tidy column stays straight when its frame is pushed sideways. Any other stays stacked and in
  order, but each box goes only as far as it's pushed.
- A box that's aligned with one in a column comes all the way to it, whatever their weights, and a
  frame in a column doesn't give way sideways to its own boxes. Neither is promised while the column's
  frame is pushed sideways.
- A box that widens into the next column is parted from it up and down, unless that takes more height
  than the longest column needs.
- A group that stands in both columns and rows keeps both if it can. If one of its boxes grows so that
  it can't, it keeps those that the box grew along.
- With a gap of 0, a box with no width can't clash with its column, and isn't held in its order.
- Growing doesn't count as movement, but a corner that moves does.
- An alignment by the right or the bottom uses the new edge. A frame that's named in an alignment by
  its center keeps its size on that axis.
- A frame grows into a box that can't give way only to hold its boxes or keep an alignment, and
  never just to part its group. If it already clashes with that box, it grows no deeper into it for
  that, but may grow away from it or alongside it.
- A pinned frame grows to get its boxes clear of a stranger that lies over it and can't give way,
  rather than leave one in a clash or have them shuffled. It may grow right through that stranger.
- The gap is measured along an axis. Two boxes that lie corner to corner clash unless one of the two
  axes has the whole gap.
- The center of an odd width or height is rounded toward the top left.
- A box may touch its frame's padding. When a frame moves, a box of a group that isn't tidy moves
  only if a wall pushes it, unless the group can't be parted and keeps its places.
- A push never makes a frame leave a pinned note of its tidy group behind. The note holds the frame
  still, and a clash with another pin is listed. So is one that a note's alignment keeps its frame
  from leaving.
- A tidy group may change while its frame stays where it is. A note goes alone to meet its own
  alignment, and the notes of a pinned frame step aside from a stranger that can't give way. A frame
  stays for that, rather than carry its group, where this leaves fewer clashes or keeps a column whole.
- A group whose frame is at home goes back to its homes, if it can all do so without a new clash or a
  broken rule.
- Carried boxes count by their weights, so a frame and its tidy group give way like one box.
- A frame that's lined up, or brought inside its outer frame, takes its tidy group along unless that
  would break rule 3, 4, 5, 8 or 9, or take growth that those rules don't call for.
- If a pin or an alignment has to change a tidy group, rules 3 to 5 outrank rule 12, and a push carries
  the group as they leave it. If that change makes its boxes clash or breaks up its columns, the group
  is treated as untidy.
- A box that belongs to a frame and starts outside it is brought in, or the frame comes to it.
- Except under rules 11 and 16, two boxes that clash are parted in the order of their centers. They
  change sides only if there's no other way, if that saves much of a heavier box's move, or of a long
  move outside a grown frame, or if their frame is repacked or rearranged.
- A box gets its home back from lighter ones, if they can step aside to free spots nearby for no more
  than half of what its own move costs. That doesn't apply if it's aligned with them, would have to
  take an aligned set or a group along, or would break rule 11.
- A frame is repacked only while a box in its group has a clash.
- A group that starts in line and inside its padding, and can't be wholly parted, keeps its places in
  its frame unless moving its boxes leaves fewer pairs in a clash. No search is made for that if the
  group has more area than its frame. Rarely, a box that had made way for its notes stays moved.
- A box with no width or height still needs the gap.
- An alignment may be empty, or name a box twice.
- Clashes are listed by their first index and then their second, with the lower index first. No pair
  is listed twice.
- The same scene always gets the same answer.
- A new position or size may lie beyond the billion that's allowed in a scene.
