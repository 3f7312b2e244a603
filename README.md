# nudge

A Stet package that removes overlaps among rectangles, such as notes on a whiteboard or nodes in a
diagram, with small movements. Pinned boxes stay still, aligned ones stay aligned, and groups stay
inside their frames, which can have padding, grow to fit them and take them along.

Add it to your project with `stet add PATH/TO/THIS/FOLDER boards/nudge`, and then:

```stet
import boards/nudge { Alignment, Rect, Scene }

fn main() {
  scene = Scene {
    boxes: [
      Rect { x: 0, y: 0, width: 300, height: 200, is_pinned: true },
      Rect { x: 50, y: 20, width: 100, height: 60, frame: 0, weight: 3 },
      Rect { x: 140, y: 20, width: 100, height: 40, frame: 0 },
    ],
    gap: 10,
    alignments: [Alignment { edge: :top, boxes: [1, 2] }],
  }

  layout = nudge.separate(scene)
  for at in layout.positions { Console.print("{at.x}, {at.y}") }  // 0, 0 then 45, 20 then 155, 20
  for clash in layout.unresolved { Console.print("{clash.first} and {clash.second} still clash") }
}
```

demo/main.stet is a larger example. Build it with `stet build demo/main.stet -o tmp/demo`, and
`tmp/demo > tmp/board.svg` draws a whiteboard before and after, with a titled frame that grows.

## Calls

| Call | What it returns |
|-|-|
| `separate(scene)` | A `Layout`: each box's new top left corner in `positions`, its width and height in `sizes`, and the pairs that still lack the gap in `unresolved` |
| `clashes(scene)` | The pairs that lack the gap now, at the sizes that you gave |

A box is named by its index in `scene.boxes`. Numbers are whole, so that gaps and alignments are
exact. For fractions of a pixel, use a smaller unit. Coordinates, sizes, padding and the gap go up
to a billion, though a new position or size may pass that.

| In a scene | Meaning |
|-|-|
| `gap` | The space that two boxes need, sideways or vertically. It's 0 by default, which lets them touch |
| A box's `weight` | Reluctance to move, from 1 to a million. With twice the weight, a box gives way half as far |
| A box's `is_pinned` | It never moves. A frame that grows keeps its top left corner |
| A box's `frame` | Another box, which it has to stay inside. The two need no gap. Frames can be nested, pinned and aligned |
| A frame's `padding` | How far its boxes stay inside its `left`, `top`, `right` and `bottom`. Each is 0 by default |
| A frame's `growth` | Whether it may grow in `:width`, in `:height` or in `:both`. It's `:fixed` by default |
| `alignments` | Sets of boxes that share a `:left`, `:center_x`, `:right`, `:top`, `:center_y` or `:bottom`. A set that starts out of line is lined up |

Both calls fail with `:no_such_box` or `:inside_itself` if an index is wrong. `separate` fails with
`:cannot_align` or `:cannot_fit` if the pins, alignments, frames and padding contradict each other, as
when a box is larger than a frame that can't grow. Each failure holds the box's index.

## Padding and growth

This frame keeps 40 clear for its title, and grows to 200 by 200 to hold its note:

```stet
padding = Padding { left: 10, top: 40, right: 10, bottom: 10 }
frame = Rect { x: 0, y: 0, width: 200, height: 100, is_pinned: true, padding, growth: :height }
note = Rect { x: 0, y: 0, width: 180, height: 150, frame: 0 }

layout = nudge.separate(Scene { boxes: [frame, note] })
Console.print("{layout.sizes[0].height}, {layout.positions[1].y}")  // 200, 40
```

A box that starts in the padding is put right, like one that sticks out. Neither option means
anything on a box that holds no other.

- **Room comes first.** A frame doesn't grow if it's enough to push its boxes apart in the order of
  their centers, bring a stray one in, or move the frame. Otherwise it grows, rather than have its
  group shuffled, and only by what's missing. Growing doesn't count as movement, but a corner that
  moves does. Columns and rows have a stricter rule, which is below.
- **Everything goes by the new size,** including `unresolved`. Strangers give way to a grown frame,
  and its own frame may grow in turn.
- **An alignment by the right or the bottom uses the new edge,** so one frame's growth can make
  another grow. A frame that's aligned by its center keeps its size on that axis.
- **A frame doesn't grow into a box that can't give way, just to part its group.** The clash stays in
  the group, and is listed. It does grow into one to hold its boxes or keep an alignment, and those
  clashes are listed too.
- **A pinned frame grows to get its boxes clear of a stranger that lies over it and can't give way,**
  unless they can all step aside in their order. They go before or after the stranger, and the frame
  may grow right through it for that, but not into another such box. A list grows along its length if
  it may, and a grid where its boxes have less far to go.

A frame may not grow to part two boxes outside it that are aligned with it or its notes. Their clash is
listed, though a larger frame would have resolved it.

For a group that isn't kept in columns or rows, these have limits:
- The search for room in order takes up to 23 boxes and 2,000 failed tries. Past that, a frame may
  grow though its group could have been parted.
- What's missing goes by the way that was chosen to part each pair, and another choice might need
  less. Notes that start in a heap fill 50 to 75% of their grown frame.
- Boxes still go back toward their homes once they're parted, which can take one past another. In
  frames of nine scattered notes, that reversed some pair in about one frame in seven.
- Once growth has jammed the boxes in an outer frame, they all keep their sides. So a frame among them
  may be left with a clash that moving a neighbor elsewhere would have avoided.

## Columns and rows

A group **stands in columns** if none of its boxes sticks out of the padding sideways, and any two of
them either have the gap sideways, or have the same x and a different y. Boxes with the same x are a
column. This goes by the scene as you gave it. If such a group's frame may grow in height:

- **The group is parted only up and down,** even if there's room beside a column, or that would be a
  shorter move.
- **Each column keeps the order of its top edges,** whatever the boxes' centers and weights. Within
  that order, movement is small and goes by weight.
- **The frame keeps its width.** It grows in height only by what its longest column lacks, or as an
  alignment or a stranger that lies over it requires. A column can't use the room above a pinned box
  for the boxes that come after it.

The same goes for a group that **stands in rows**, in a frame that may grow in width, with the axes
swapped. No other group is promised its rows or columns: not one whose notes are out of line by 1, nor
one whose frame can't grow that way.

The rule has limits:
- It doesn't apply if a pin, an alignment, an outer frame or a box of the group that widens leaves no
  way to keep it without a clash or a broken rule. The whole group is then parted like any other.
- Whether there's a way is found by trying, so one can be missed where a frame is hemmed in. If
  several frames compete for room, all that have grown above or below a clash may lose their columns
  to resolve it, though fewer might have done.
- A frame that's pushed sideways pushes its boxes along. A tidy column stays straight. Any other stays
  stacked and in order, but its boxes may no longer have the same x.
- With a gap of 0, a box that has no width isn't held in its column's order.
- Boxes that can step aside from a pinned stranger in their order may do so, and leave their x.

**Lists that may grow in height, with their cards aligned in rows,** come back with no clash, every x
kept and each list in order, if nothing else is in their way. A tidy list stays where it is, and its
cards go alone to meet their rows.

One thing that can be in their way is room above a tidy list's first card. If that list isn't pinned
and has to grow, its cards must fill it from the top, since it has to be snug and can't move without
them. Where another list or an alignment keeps them from rising that far, the clash is listed, or a
card goes beside its column. Pinning the lists avoids that.

## Tables

Sets that are aligned by the top are **rows,** and sets that are aligned by the left are **columns.**
Sets of one kind that share a box are one row or column. Rows and columns that are joined by the boxes
that they share are a **table,** if they all start in line.

- **The rows keep the order of their tops, and the columns that of their lefts,** whatever the cells'
  centers and weights. Within that order, movement is small and goes by weight.
- **A frame grows for that,** if it may, and a table goes round pins that are in its way.

The rule has limits:
- It doesn't apply if a pin, a frame or another alignment leaves no way to keep the order without a
  clash. The columns may then lose their order along with the rows.
- Whether there's a way is found by trying, so one can be missed, as among many pins when a cell is
  pinned too.
- Rows that start level have no order between them. Nor do rows that no columns join, or that are
  aligned by their centers or bottoms.
- A cell that's in a column but in no row keeps its order only within that column, and only if the
  table has two rows and two columns.
- **A large grid whose notes all grow can be scrambled, unless you align its rows and columns.** Its
  notes can then go many times as far as an even spread needs.

## Groups that can't be parted

- **A scene that starts in line comes back with fewer clashes than it had, or else unchanged.** In
  line means that its alignments hold, and every box is inside its frame's padding. The same goes for
  each part of such a board that has no bearing on the rest.
- **A group that starts in line and can't be wholly parted keeps its places in its frame,** unless
  moving its boxes leaves fewer pairs in a clash. That counts clashes with a stranger that can't give
  way. If the frame is pushed, it takes such a group along.
- Clashes elsewhere are still resolved.

Even one clash fewer is enough for a group to be rearranged. A group that's nested in or overlaps other
frames, and is tied to them by alignments or growth, can on rare boards stay rearranged for no gain.

## Frames carry tidy groups

A group is **tidy** if its boxes have the gap from one another and lie inside their frame's padding,
and any groups inside it are tidy too. This goes by the scene as you gave it. A stranger that lies
over the frame or its boxes doesn't make the group untidy.

- **When a frame gives way, its tidy group moves with it** by the same amount, at every depth. That's
  so even if a box's old place is still free.
- **The carried boxes' moves count by their weights.** A frame of weight 1 with two notes of weight 1
  gives way like one box of weight 3.
- **A frame that's lined up, or brought inside its outer frame, takes a tidy group along too,** if it
  can. It can't if that would break a pin, an alignment or padding, or take growth that they don't
  call for.
- **A group that isn't tidy stays behind** until its frame's walls push it, unless it can't be parted.

Pins and alignments still come first:
- A pinned note holds its tidy frame still against any push, and a note that's aligned with a pinned
  box does so on that axis. The other box gives way, or else the clash is listed.
- While a frame stays where it is, a note goes alone to meet its own alignment, and the notes of a
  pinned frame step aside from a stranger that can't give way. A frame stays for that, rather than
  carry its group, where this leaves fewer clashes or keeps a column whole.
- A tidy group whose frame is at home goes back to its homes, if they're all free.
- If a pin or an alignment has to change a tidy group, as when two of its notes start out of line, a
  push carries the group as that leaves it. If the change makes its boxes clash or breaks up its
  columns, the group is treated as untidy. Where two groups can't both be kept as they are, only
  one may be.

## How it works

It sweeps the scene for clashes, and gives each the cheaper of a sideways and a vertical separation,
counting all that would be pushed. Each axis is then solved for the least sum of weight × distance².
Later passes take back movement that's no longer needed, lift out a box that's trapped, have a light
box make way for a heavy one, and repack a tight frame. If a clash is still left, it tries the ways
to arrange the few boxes that are involved. The movement is small, but it isn't always the least
that's possible: next to pins, a box has gone four times as far as it had to. The order of two boxes
comes before their weights, so a heavy box can still give way where a third box would have to move
to make room.

A group that has no room is parted again, with its frame's edges as part of the solve. Growth that's
no longer needed is taken back, as movement is. If growth has caused a clash outside the group, it
starts over with that pair kept apart.

Columns are parted before anything else, and no later pass may break them up. If an alignment or an
inner frame's notes pull a box sideways, it starts over with that group held at its x. If a clash is
left in or near columns, it tries without them, and gives them up if that resolves it.

Before all that, a tidy group is folded into its frame, which then moves as one heavy box. If the
group has a part in a pin or an alignment, its boxes are tied to their places in the frame instead.
Where a box's own alignment could pull it, that's only done once a try has shown that the frame moves.

Last, the answer is searched for a table that's out of order, notes that are left under a stranger, a
group that's been rearranged for nothing, and a clash that carrying may have caused. If there is one,
the scene is placed again with that ruled out, and each part of the new answer is taken if it's better.

**Boxes far away can change how a group is laid out, and how much its frame grows,** even if they
clash with nothing.

**A crowded frame that can't grow enough can be left with a clash that a better packing would avoid.
Even a few boxes can miss a layout that they have:** it has happened with six notes that fill 73% of
their frame. The last search gives up on a clash that involves more than 24 boxes, counting their
frames and all that's aligned or tied to them, or after 2,000 failed tries. It isn't made among notes
that have more area than their frame. The clash is listed in `unresolved`. test/packing.stet measures
how often, for notes of mixed sizes in a 400 by 300 frame with a gap of 8. Of about 1,000 frames that
are known to have a layout, it missed:

| The notes' area, without gaps | 5 notes | 10 notes | 20 notes | 30 notes |
|-|-|-|-|-|
| 45 to 60% of the frame | None | None | None | None |
| 65% | None | None | 1% | 21% |
| 70% | None | Under 1% | 38% | |

Expect a large group to run out of room sooner if it has pinned, aligned or long thin boxes.

## Speed

| Scene | Time on one core |
|-|-|
| 100 notes in one stack | 0.02 s |
| 10,000 notes that cover a third of the board | 0.2 s, or 0.8 s with mixed weights |
| 100,000 such notes | 8 s, or 90 s with mixed weights |
| 1,000 notes on a board that's too small for them | 1 s |
| 1,000 notes in a frame that's too small for them | 13 to 23 s |
| 3,000 notes that only just fit their frame | 45 s |
| 1,000 notes in one stack | 3 to 8 s |
| 3,000 notes in one stack | 45 s |
| A table of 1,000 aligned cells that have grown | 0.2 to 0.6 s, or 6 s with 30 pins in its way |
| A table of 10,000, whose tall cells would swap its rows | 60 s |
| An aligned row of 400 among 3,600 notes, a tenth of them pinned | 7 s |
| 100 growing frames of nine notes, side by side | 0.1 s, or 0.2 to 0.9 s if they're pinned, aligned or very crowded |
| The same with notes aligned from frame to frame | 0.4 to 1.3 s |
| The same in one stack | 1 to 2 s |
| The same in a frame that's too small for them | 0.5 to 17 s |
| 900 growing frames of nine notes | 18 s |
| 700 notes that make one frame grow | 4 s, or under 0.3 s if they stand in columns |
| A growing list of 3,000 cards | 2 s |
| A frame that carries 100,000 notes | 0.2 s |
| One that carries 10,000, if a note is aligned or the frame may grow to an alignment | 2 s |
| 100 growing frames, each inside the last | 3 s |
| 20 lists of 50 cards that are aligned in rows | 1 s |
| A list of 1,000 cards that grows past a pinned box | 3 s |

When many boxes push on each other, the time grows at least with the square of their number. A scene
that has to be placed again, as above, takes two or three times as long as one that doesn't, and
sometimes more. **A call can take many seconds if notes are aligned among hundreds of overlapping
frames, or frames are nested hundreds deep.** It has no time limit.

## What's proved

These hold for every call that ends without a panic, at the sizes in its answer. The claims are in
nudge.stet.
- `separate` answers, however the boxes clash, unless an index is wrong or no positions and allowed
  sizes that fit in an Int could keep the pins, alignments, frames and padding. Those scenes it always
  refuses, and it names a box of the right kind, such as one that has a frame for `:cannot_fit`.
- Pinned boxes haven't moved, aligned boxes have exactly the same coordinate, and groups are inside
  their frames' padding.
- No box has shrunk. Only a frame has grown, on an axis that it allows and isn't centered on.
- A frame that has grown is snug. Neither edge on that axis could be drawn in, alone or along with
  other frames' edges, without breaking padding, a pin or an alignment.
- Every pair has the gap or is listed as unresolved, apart from a frame and what's inside it. No pair
  that has the gap is listed. The list is in order, and has no pair twice.
- In a scene without frames, a pair is listed only if no positions that keep the pins and alignments
  could give it the gap.
- A scene that has no clashes, and already keeps its alignments, frames and padding, keeps its
  positions and sizes.
- A scene that starts with its alignments in line and every box inside its frame's padding comes back
  with fewer clashes than it had, or else with its positions and sizes unchanged.
- A frame that has moved has carried its tidy group, at every depth. That's proved only if the whole
  scene starts with its alignments in line and every box inside its frame's padding. If even one note
  sticks out of another frame, it's only tested.
- Carrying makes no difference to the first answer for a scene in which no unpinned frame has a tidy
  group. That answer may then be mended, as above.

Some of these hold because the call checks its own work, and the check is what's proved. That a scene
gets fewer clashes or stays unchanged is checked on every call, which panics rather than break the
rule. So are the rules for pins, alignments, padding, sizes, snugness and carrying, where an unpinned
frame has a tidy group or the first answer has been mended. A mended answer is also checked to have no
more clashes than the first. In other scenes, a few kinds of move are checked against the pins,
alignments and padding, and the rest are proved to keep them.

**With frames, nothing proves that any clash gets resolved.** A scene that starts out of line can also
come back with more clashes than it had. Nor is it proved that a tidy group stays as it is while its
frame stays still.

`clashes` lists exactly the pairs that lack the gap, in order and once each, and refuses only a wrong
index. It's also proved to end and never to panic, unless memory runs out.

The proofs take the word of Stet's own libraries for what their sorts, sets and heaps do.

**Only tested:**
- That `separate` ends, and doesn't panic. Its indexes and sums are guarded at run time. Its solver
  works out forces in floats, and panics if it finds that its separations contradict each other. The
  last search and taking back growth panic if a move fails its check, and so does growing a frame to
  sizes that can't keep the rules. Carrying panics if it can't place a scene whose rules can hold, and
  mending panics if its answer fails a check. No tested scene has done any of that, including ones
  that mix the largest numbers with the smallest.
- That clashes get resolved in a scene that has any frame. A loose box outside the frames gets clear, and
  crowded frames miss a layout no more often than the table above says. With no pins or alignments, no
  clash is left if all the frames may grow in height, or all in width.
- That a group which can't be parted keeps its places, that each part of a board gets better or stays
  unchanged, and that a pinned frame grows to get its boxes clear of a stranger.
- The rules for tables, and for lists whose cards are aligned in rows. Drawn tables are compared with a
  plain model of their order and their best positions.
- When a frame grows, and by how much: that room comes first, and that growing to part a group makes
  no clash outside it.
- The rule for columns and rows. Drawn groups are compared with a plain model of their order, their
  frame's size and their best positions. What happens when something is in the way has only examples.
- That carried boxes count by their weights, and that a frame that's lined up or brought in takes its
  group along. Drawn boards are compared with ones that have a single box for each frame, and with a
  plain model of when all groups can be carried. What happens when they can't has only examples.
- That movement is small. Each axis gets the best whole positions for its separations, a heavy box
  gives way less and gets its home back from a light one that can step aside, a trapped box takes its
  cheapest jump, no box could go home or step toward it along an axis unless its column, its table
  or its group holds it, a tidy group is at home if it all could be, a crowded row keeps its order, and
  a stack stays compact. On a few drawn boards in 100,000, a box still makes way for notes that have
  since been put back in their places. With a gap of 0, a box can also stop short of where it could
  step to, if its frame may grow and holds a box with no width or no height.
- Which box a refusal names, when several are involved.
