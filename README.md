# nudge

Notes on a whiteboard and nodes in a diagram pile up when their contents grow. This Stet package moves
such boxes apart, with small movements, until they have the gap that you ask for. Pinned boxes stay
still, aligned ones stay aligned, and groups stay inside their frames, which can grow to fit them.

## Example

Run `stet add PATH/TO/THIS/FOLDER boards/nudge` in your project, and put this in src/main.stet. It has
two notes that overlap, in a frame that's too short for the first.

```stet
import boards/nudge { Alignment, Padding, Rect, Scene }

fn main() {
  padding = Padding { left: 10, top: 40, right: 10, bottom: 10 }
  scene = Scene {
    boxes: [
      Rect { x: 0, y: 0, width: 300, height: 100, is_pinned: true, padding, growth: :height },
      Rect { x: 50, y: 40, width: 100, height: 80, frame: 0, weight: 3 },
      Rect { x: 140, y: 40, width: 100, height: 40, frame: 0 },
    ],
    gap: 10,
    alignments: [Alignment { edge: :top, boxes: [1, 2] }],
  }

  layout = nudge.separate(scene)
  for box, at in layout.positions {
    size = layout.sizes[box]
    Console.print("Box {box} is at ({at.x}, {at.y}), and is {size.width} by {size.height}.")
  }

  for clash in layout.unresolved { Console.print("{clash.first} and {clash.second} still clash.") }
}
```

`stet run` then prints:

```text
Box 0 is at (0, 0), and is 300 by 130.
Box 1 is at (45, 40), and is 100 by 80.
Box 2 is at (155, 40), and is 100 by 40.
```

Two boxes **clash** if they lack the gap. `separate` returns each box's new top left corner and size,
and lists the clashes that are left. `nudge.clashes(scene)` lists them without moving anything.

For a picture of a whiteboard before and after, run `stet run demo/main.stet > board.svg` here.

## What's proved

These hold for every call of `separate` that ends without a panic, at the sizes in its answer. The
claims are in nudge.stet. A scene starts **in line** if its alignments hold, and every box is inside
its frame's padding.

- Pinned boxes haven't moved, aligned boxes have exactly the same coordinate, and every box is inside
  its frame's padding, even if the scene didn't start in line.
- Just the pairs that still clash are listed, once each, by their lower index and then their higher.
- In a scene without frames, a pair is listed only if no positions that keep the pins and alignments
  could give it the gap.
- A scene that starts in line comes back with fewer clashes, or else unchanged. So if it has none, it
  comes back unchanged.
- In such a scene, a frame that has moved has taken its [tidy group](#tidy-groups) along.
- No box has shrunk. Only a frame has grown, and only on an axis that it allows and on which it isn't
  aligned by its center.
- A frame that has grown is **snug.** Neither edge on that axis could be drawn in, alone or along with
  other frames' edges, without breaking padding, a pin or an alignment.
- A scene is refused just when an index is wrong, or no positions and allowed sizes that fit in an Int
  could keep its pins, alignments and padding. The refusal names a box of the right kind, such as one
  that has a frame for `:cannot_fit`.

Some of these hold because the call checks its own work, and would panic rather than break the rule.
That a scene gets fewer clashes or stays unchanged is checked on every call. So are pins, alignments,
padding, sizes, snugness and carrying, if an unpinned frame has a tidy group or the answer is put
together from several tries. Otherwise only a few kinds of move are checked, and the rest are proved.

`clashes` is proved to list exactly the clashes, in the same order, to refuse only a wrong index, and
to end without a panic unless memory runs out. All the proofs trust Stet's own sorts, sets and heaps.

## What's only tested

- **In a scene with frames, nothing proves that any clash gets resolved.** Tests show that a loose box
  outside the frames gets clear, and how often a [crowded frame](#crowded-frames) keeps a clash.
- It's only tested that `separate` ends and doesn't panic. It guards its indexes and sums, and panics
  if a check of its own fails, or if its solver, which uses floats, meets a contradiction. No tested
  scene has made it panic, even one that mixes the largest numbers with the smallest.
- It's only tested which box a refusal names, when several are involved.
- **All the [rules and limits](#rules-and-limits) below are only tested,** where they go beyond what's
  proved above. That includes small movement, when a frame grows, the order of columns and tables,
  carrying in a scene that starts out of line, and what a tidy group does while its frame stays still.
  Random columns, tables and tidy groups are compared with plain models. What happens when something
  is in the way of a column, or of carrying, has only examples.

## Describing a scene

A box is named by its index in `scene.boxes`. Numbers are whole, so use a smaller unit for fractions of
a pixel. Coordinates, sizes, padding and the gap go up to a billion, though an answer may pass that.

| Field | Meaning |
|-|-|
| `gap` | Two boxes need all of this space on one axis, even if they lie corner to corner. The default of 0 lets them touch |
| `alignments` | Each set of boxes has to share a `:left`, `:center_x`, `:right`, `:top`, `:center_y` or `:bottom` |
| A box's `weight` | With twice the weight, a box gives way half as far. It goes from 1, the default, to a million |
| A box's `is_pinned` | Its top left corner never moves, though a pinned frame can still grow |
| A box's `frame` | It has to stay inside that other box, and needs no gap from it. Frames can move, and can be nested, pinned and aligned |
| A frame's `padding` | Its boxes stay at least this far inside its `left`, `top`, `right` and `bottom`. Each is 0 by default |
| A frame's `growth` | It may grow in `:width`, in `:height` or in `:both`. It's `:fixed` by default |

Padding and growth mean nothing on a box that holds no other.

Both calls fail with `:no_such_box` or `:inside_itself` if an index is wrong. `separate` fails with
`:cannot_align` or `:cannot_fit` if the scene contradicts itself, as when a box is larger than a frame
that can't grow. Each failure holds the box's index.

## Rules and limits

A box's **home** is the position that you gave it. A frame's boxes are its **group,** and the boxes that
it has to keep out are **strangers.** Whether boxes are a column, a table or a tidy group goes by the
scene as you gave it. NOTES.md has a few finer rules, and src/README.md says how the code works.

### Movement

The package keeps the sum of weight × distance² small. Each clash is parted sideways or vertically,
whichever is cheaper, and each axis gets the best whole positions for those choices. A trapped box
takes its cheapest jump, a crowded row keeps its order, and a stack stays compact.

**In an answer, no box could go home or step toward it along an axis** without making a new clash or
breaking a rule, such as that of its column, its table or its group. Nor could a whole group go home,
if its frame is at home. There are two exceptions:
- With a gap of 0, a box can be left short if its frame may grow, and holds a box with no width or no
  height.
- On a few random boards in 100,000, a box still makes way for notes that have since been put back.

The movement isn't always the least that's possible. Next to pins, a box has gone four times as far as
it had to. The order of two boxes comes before their weights, so a heavy box can still give way where
a third would have to move to make room. **Boxes far away can change how a group is laid out, and how
much its frame grows,** even if they clash with nothing.

### Growing frames

- **Room comes first.** A frame doesn't grow if it's enough to push its boxes apart in the order of
  their centers, bring a stray one in, or move the frame. Otherwise it grows, rather than have its
  group shuffled, and only by what's missing. Growing doesn't count as movement, but a corner that
  moves does.
- **Everything goes by the new size.** Strangers give way to a grown frame. Its own frame may grow in
  turn, and so may one that's aligned with it by the right or the bottom.
- **No clash is left if all frames may grow in height,** or all in width, and nothing is pinned or
  aligned.
- **A frame doesn't grow into a box that can't give way, just to part its group.** The clash stays in
  the group. It does grow into one to hold its boxes or keep an alignment.
- **A pinned frame grows to get its boxes clear of a stranger that lies over it and can't give way,**
  unless they can all step aside in their order. It may grow right through that stranger, but not into
  another such box. A list grows along its length if it may, and a grid where its boxes have less far
  to go.

A frame may fail to grow where that would part two strangers that are aligned with it or its notes. A
group that isn't kept in columns or rows has more limits:
- The search for room takes up to 23 boxes and 2,000 failed tries. Past that, a frame may grow though
  its group could have been parted.
- What's missing goes by the way that was chosen to part each pair, and another way might need less.
  Notes that start in a heap fill 50 to 75% of their grown frame.
- Parted boxes go back toward their homes, even past one another, and any growth that this leaves
  unused is taken back. That reversed some pair in about one in seven frames of nine scattered notes.
- Once growth has jammed the boxes in an outer frame, they all keep their sides. So a frame among them
  may keep a clash that moving a neighbor elsewhere would have avoided.

### Crowded frames

A group that starts in line and can't be wholly parted keeps its places in its frame, even if the frame
is pushed, unless moving its boxes leaves at least one clash fewer. That counts clashes with a stranger
that can't give way. Clashes elsewhere are still resolved. In a scene that starts in line, each part
that has no bearing on the rest gets fewer clashes or stays unchanged. There are limits:
- A scene that starts out of line can come back with more clashes than it had.
- A group that's nested in or overlaps other frames, and is tied to them by alignments or growth, can
  on rare boards stay rearranged for no gain.
- **A frame that can't grow enough can keep a clash that a better packing would avoid.** It has
  happened with just six notes that fill 73% of their frame. The search for a packing gives up after
  2,000 failed tries, or if a clash involves more than 24 boxes, counting their frames and all that's
  tied to them. It isn't made for notes that have more area than their frame.

test/packing.stet tries notes of mixed sizes in a 400 by 300 frame, with a gap of 8. Of about 1,000
frames that have a layout, it misses these shares. Expect more with pinned, aligned or long thin boxes.

| The notes' area, without gaps | 5 notes | 10 notes | 20 notes | 30 notes |
|-|-|-|-|-|
| 45 to 60% of the frame | None | None | None | None |
| 65% | None | None | 1% | 21% |
| 70% | None | Under 1% | 38% | |

### Columns and lists

A group **stands in columns** if none of its boxes sticks out of the padding sideways, and any two of
them either have the gap sideways, or have the same x and a different y. If such a group's frame may
grow in height:
- **The group is parted only up and down,** even if there's room beside a column.
- **Each column keeps the order of its top edges,** whatever the boxes' centers and weights. Within
  that order, movement is small and goes by weight.
- **The frame keeps its width.** It grows in height only by what its longest column lacks, or as an
  alignment or a stranger that lies over it requires. The boxes after a pinned one can't use the room
  above it.
- **Such lists, with their cards aligned in rows, come back with no clash,** if nothing else is in
  their way. A tidy list stays where it is, and its cards go alone to meet their rows.

The same goes for rows, in a frame that may grow in width. No other group is promised its columns, even
if it's out of line by only 1. There are limits:
- If a pin, an alignment, an outer frame or a box that widens leaves no way to keep the columns without
  a clash or a broken rule, the whole group is parted like any other.
- A way can be missed where a frame is hemmed in. If frames compete for room, all that have grown above
  or below a clash may lose their columns to resolve it. On a board that's much too small, most may,
  though some clashes are left.
- If a frame is pushed sideways, a column that isn't tidy stays stacked and in order, but each box goes
  only as far as it's pushed.
- With a gap of 0, a box that has no width isn't held in its column's order.
- Boxes that step aside from a pinned stranger may leave their x.
- If an unpinned tidy list has to grow, its cards must fill it from the top. Where another list or an
  alignment keeps them from rising that far, the clash is listed, or a card goes beside its column.
  Pinning the lists avoids that.

### Tables

Sets that are aligned by the top are rows, and sets that are aligned by the left are columns. Sets of
one kind that share a box count as one. Rows and columns that are joined by the boxes that they share
are a **table,** if they all start in line.

**A table's rows keep the order of their tops, and its columns that of their lefts,** whatever the
cells' centers and weights. Within that order, movement is small and goes by weight. A frame grows for
that if it may, and a table goes round pins. There are limits:
- If a pin, a frame or another alignment leaves no way to keep the order without a clash, both the rows
  and the columns may lose it. A way can be missed, as among many pins when a cell is pinned too.
- Rows that start level have no order between them. Nor do rows that no columns join, or that are
  aligned by their centers or bottoms.
- A cell that's in a column but in no row keeps its order only within that column, and only if the
  table has two rows and two columns.
- **A large grid whose notes all grow can be scrambled, unless you align its rows and columns.** Its
  notes can then go many times as far as an even spread needs.

### Tidy groups

A group is **tidy** if its boxes have the gap from one another and lie inside their frame's padding,
and any groups inside it are tidy too. A stranger that lies over it doesn't make it untidy.
- **When a frame gives way, its tidy group moves with it** by the same amount, at every depth, even if
  a box's home is still free, or leaving it behind would resolve a clash.
- **The carried boxes count by their weights.** A frame of weight 1 with two notes of weight 1 gives
  way like one box of weight 3.
- **A frame that's lined up, or brought inside its outer frame, takes a tidy group along too,** unless
  that would break a pin, an alignment, padding or snugness, or take growth that they don't call for.
- **A group that isn't tidy stays behind** until its frame's walls push it, unless it can't be parted.

Pins and alignments still come first:
- A pinned note holds its tidy frame still against any push, and a note that's aligned with a pinned
  box does so on that axis. The other box gives way, or else the clash is listed.
- While a frame stays where it is, a note goes alone to meet its own alignment, and the notes of a
  pinned frame step aside from a stranger that can't give way. A frame stays for that, rather than
  carry its group, where this leaves fewer clashes or keeps a column whole.
- If a pin or an alignment has to change a tidy group, a push carries the group as that leaves it. If
  the change makes its boxes clash or breaks up its columns, the group counts as untidy. Where two
  groups can't both be kept as they are, only one may be. If they're nested, it's the inner one.

### Speed

**A call has no time limit.** When many boxes push on each other, the time grows at least with the
square of their number. A scene that needs another try, as for a table's order or a crowded frame,
takes two or three times as long, and sometimes more. A call can take many seconds if notes are aligned
among hundreds of overlapping frames, or frames are nested hundreds deep.

| Scene | Time on one core |
|-|-|
| 100 notes in one stack | 0.02 s |
| 10,000 notes that cover a third of the board | 0.2 s, or 0.8 s with mixed weights |
| 100,000 such notes | 8 s, or 90 s with mixed weights |
| 1,000 notes on a board that's too small for them | 1 s |
| 1,000 notes in a frame that's too small for them | 13 to 23 s |
| 3,000 notes that only just fit their frame | 45 s |
| 1,000 notes in one stack | 3 to 8 s |
| 3,000 notes in one stack | 45 s |
| A table of 1,000 aligned cells that have grown | 0.2 to 0.6 s, or 6 s with 30 pins in its way |
| A table of 10,000, whose tall cells would swap its rows | 60 s |
| An aligned row of 400 among 3,600 notes, a tenth of them pinned | 7 s |
| 100 growing frames of nine notes, side by side | 0.1 s, or 0.2 to 0.9 s if they're pinned, aligned or very crowded |
| The same with notes aligned from frame to frame | 0.4 to 1.3 s |
| The same in one stack | 1 to 2 s |
| The same in a frame that's too small for them | 0.5 to 17 s |
| 900 growing frames of nine notes | 18 s |
| 700 notes that make one frame grow | 4 s, or under 0.3 s if they stand in columns |
| A growing list of 3,000 cards | 2 s |
| A frame that carries 100,000 notes | 0.2 s |
| One that carries 10,000, if a note is aligned or the frame may grow to an alignment | 2 s |
| 100 growing frames, each inside the last | 3 s |
| 20 lists of 50 cards that are aligned in rows | 1 s |
| A list of 1,000 cards that grows past a pinned box | 3 s |
