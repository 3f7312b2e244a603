// Groups that stand in columns. Each scene is also tried with x and y swapped, for rows. The gap
// and each side's padding are 10.

import nudge { Alignment, Clash, Growth, Rect, Scene, separate }
import ./helpers { expect_changes, frame, inside, note, pinned, rect, resolved, shapes, spots }

// A pinned frame of three by three notes, row by row. Some are `tall`, and the rest are 60.
fn grid(growth: Growth, tall: Int, is_tall: fn(Size) -> Bool) -> List<Rect> {
  var boxes: List<Rect> = [pinned(frame(growth, 0, 0, 360, 240))]
  for cell in 0..9 {
    height = if is_tall(cell + 1) { tall } else { 60 }
    boxes.push(note(0, 16 + cell % 3 * 114, 16 + cell / 3 * 74, 100, height))
  }

  boxes
}

test "a frame grows by what a column lacks, though its notes would fit in other columns" {
  expect_changes(grid(:height, 80, box => box is 2 | 8), [
    (0, (0, 0, 360, 260)),
    (2, (130, 10, 100, 80)),
    (5, (130, 100, 100, 60)),
    (8, (130, 170, 100, 80)),
  ])
}

test "a frame that may grow both ways doesn't start a new column" {
  expect_changes(grid(:both, 150, box => box is 4 | 6 | 7 | 9), [
    (0, (0, 0, 360, 400)),
    (1, (16, 10, 100, 60)),
    (4, (16, 80, 100, 150)),
    (7, (16, 240, 100, 150)),
    (3, (244, 10, 100, 60)),
    (6, (244, 80, 100, 150)),
    (9, (244, 240, 100, 150)),
  ])
}

test "a card that gets longer stays first, whether or not its list has to grow" {
  cards = [note(0, 10, 10, 200, 220), note(0, 10, 80, 200, 60), note(0, 10, 150, 200, 60)]
  height = each(300, 400)
  expect_changes([pinned(frame(:height, 0, 0, 220, height))] + cards, [
    (0, (0, 0, 220, max(height, 380))),
    (2, (10, 240, 200, 60)),
    (3, (10, 310, 200, 60)),
  ])
}

// Two notes that clash, with room beside them and none below.
fn pair(growth: Growth, second_x: Int) -> List<Rect> {
  [pinned(frame(growth, 0, 0, 400, 160)), note(0, 10, 10, 100, 100), note(0, second_x, 80, 100, 60)]
}

test "a note stays in its column, even if there's room beside it" {
  expect_changes(pair(:both, 10), [(0, (0, 0, 400, 190)), (2, (10, 120, 100, 60))])
}

test "it takes that room if the two aren't a column, or their frame can't grow in height" {
  boxes = each(pair(:both, 11), pair(:fixed, 10), pair(:width, 10))
  expect_changes(boxes, [(2, (120, 80, 100, 60))])
}

test "it also does if a pin is in the frame's way" {
  expect_changes(pair(:both, 10) + [pinned(rect(0, 170, 400, 50))], [(2, (120, 80, 100, 60))])
}

test "a column's notes give way by weight, in the order of their top edges" {
  boxes = [
    pinned(frame(:height, 0, 0, 400, 600)),
    note(0, 10, 200, 100, 200),
    Rect { ..note(0, 10, 270, 100, 60), weight: 6 },
  ]

  expect_changes(boxes, [(1, (10, 80, 100, 200)), (2, (10, 290, 100, 60))])
}

// The alignment takes the first card down to 300, which leaves the second one's home free.
test "a card doesn't pass the one above it to get back to a free home" {
  boxes = [
    pinned(frame(:height, 0, 0, 400, 600)),
    note(0, 10, 10, 100, 60),
    note(0, 10, 80, 100, 60),
    pinned(rect(500, 300, 50, 50)),
  ]

  expect_changes(
    boxes,
    [(1, (10, 300, 100, 60)), (2, (10, 370, 100, 60))],
    [Alignment { edge: :top, boxes: [1, 3] }],
  )
}

test "a frame grows for the cards after a pinned one, though there's room before it" {
  boxes = [
    pinned(frame(:height, 0, 0, 400, 300)),
    pinned(note(0, 10, 200, 100, 80)),
    note(0, 10, 210, 100, 60),
  ]

  expect_changes(boxes, [(0, (0, 0, 400, 360)), (2, (10, 290, 100, 60))])
}

test "a note leaves its column if a pinned note, an alignment or an outer frame leaves no way" {
  (outer, first, second) = (pair(:both, 10)[0], pair(:both, 10)[1], pair(:both, 10)[2])
  expect_changes([outer, first, pinned(second)], [(1, (120, 10, 100, 100))])
  expect_changes(
    [outer, first, second, pinned(rect(200, 500, 50, 50))],
    [(2, (200, 80, 100, 60))],
    [Alignment { edge: :left, boxes: [2, 3] }],
  )

  expect_changes(
    [Rect { ..outer, frame: 3 }, first, second, pinned(rect(0, 0, 400, 189))],
    [(2, (120, 80, 100, 60))],
  )
}

// Passing over the second column would be a shorter move for the first.
test "a frame that's pushed sideways pushes its columns along" {
  boxes = [
    frame(:height, 0, 0, 400, 1000),
    note(0, 10, 100, 100, 60),
    note(0, 120, 150, 100, 60),
    pinned(rect(-100, -5000, 190, 10_000)),
  ]

  expect_changes(boxes, [
    (0, (100, 0, 400, 1000)),
    (1, (110, 100, 100, 60)),
    (2, (220, 150, 100, 60)),
  ])
}

test "a loose box that's aligned with a note comes to its column" {
  boxes = pair(:both, 10) + [Rect { ..rect(200, 500, 50, 50), weight: 1000 }]
  expect_changes(
    boxes,
    [(0, (0, 0, 400, 190)), (2, (10, 120, 100, 60)), (3, (10, 500, 50, 50))],
    [Alignment { edge: :left, boxes: [2, 3] }],
  )
}

// A frame in the left column of another, which has a second column at 220. The inner frame's two
// notes are a row that needs this width.
fn nested(width: Int, is_pinned: Bool, neighbor_y: Int) -> List<Rect> {
  [
    Rect { ..frame(:height, 0, 0, 330, 305), is_pinned },
    inside(0, frame(:width, 50, 10, 120, 80)),
    note(1, 60, 20, width - 70, 60),
    note(1, 70, 20, 40, 60),
    note(0, 50, 100, 120, 195),
    note(0, 220, neighbor_y, 100, 100),
  ]
}

test "a frame in a column keeps its x, however its own notes push and though it widens" {
  width = each(120, 160, 270)
  boxes = nested(width, each(false, true), 190)
  expect_changes(boxes, [(1, (50, 10, width, 80)), (3, (width, 20, 40, 60))])
}

test "if it widens into the next column, the two are parted up and down where there's room" {
  expect_changes(nested(200, true, 80), [
    (1, (50, 10, 200, 80)),
    (3, (200, 20, 40, 60)),
    (5, (220, 100, 100, 100)),
  ])
}

test "it leaves its column if they'd need more height than any column does" {
  var boxes = nested(200, true, 10)
  boxes[5].height = 280
  expect resolved(boxes)[1] == (10, 10, 200, 80)
  expect resolved(boxes)[5] == (220, 10, 100, 280)
}

test "it also does if it widens past the padding" {
  expect resolved(nested(310, true, 190))[1] == (10, 10, 310, 80)
}

// The board stands in both rows and columns.
test "lists on a board stay level as they grow, and keep their columns if they can't stay level" {
  lists = [
    inside(0, frame(:height, 10, 50, 120, 100)),
    inside(0, frame(:height, 140, 50, 120, 100)),
    note(1, 20, 60, 100, 100),
    note(1, 20, 80, 100, 60),
    note(2, 150, 60, 100, 60),
  ]

  board: List<Rect> = [frame(:both, 0, 0, 600, 400)]
  expect_changes(board + lists, [(1, (10, 50, 120, 190)), (4, (20, 170, 100, 60))])

  after = resolved(board + lists + [note(0, 10, 160, 120, 50)])
  expect after[1].0 == 10 and after[6].0 == 10 and after[6].1 == after[1].1 + 200
  expect after[0].2 == 600 and after[0].3 == 400
}

// The pin stops the outer frame, so the inner one can only grow if the note below it steps aside.
test "a column is given up if it would leave a clash in one of its frames" {
  boxes = [
    pinned(frame(:height, 0, 0, 400, 240)),
    pinned(inside(0, frame(:height, 10, 10, 120, 150))),
    note(1, 20, 20, 100, 100),
    note(1, 20, 90, 100, 60),
    note(0, 10, 170, 120, 60),
    pinned(rect(0, 250, 400, 50)),
  ]

  expect_changes(boxes, [
    (1, (10, 10, 120, 190)),
    (3, (20, 130, 100, 60)),
    (4, (140, 170, 120, 60)),
  ])

  // The inner frame's notes are now loose, so the column isn't known to be in their way at first.
  var loose = copy boxes
  loose[3] = note(1, 21, 90, 99, 60)
  expect_changes(loose, [(1, (10, 10, 120, 190)), (3, (21, 130, 99, 60)), (4, (140, 170, 120, 60))])
}

test "it's kept if that clash would be there anyway" {
  boxes = pair(:both, 10) + [note(1, 10, 10, 80, 80), note(1, 20, 20, 80, 80)]
  layout = separate(Scene { boxes, gap: 10 })
  expect shapes(layout)[..3] == [(0, 0, 400, 190), (10, 10, 100, 100), (10, 120, 100, 60)]
  expect layout.unresolved == [Clash { first: 3, second: 4 }]
}

// The outer frame has room for one of the two to grow, and only the first has room beside its
// notes.
test "a column is given up if it would take the room that another frame needs" {
  boxes = pair(:both, 10) + [
    pinned(frame(:fixed, -10, -10, 420, 385)),
    inside(3, frame(:height, 0, 170, 120, 150)),
    note(4, 10, 180, 100, 100),
    note(4, 11, 250, 99, 60),
  ]

  after = resolved([inside(3, boxes[0])] + boxes[1..])
  expect after[0] == (0, 0, 400, 160) and after[2] == (120, 80, 100, 60) and after[4].3 == 190
}

// The second frame's two notes are neither a row nor a column, and need it 30 wider.
test "a column is given up if its width would leave a clash in a frame that's aligned with it" {
  boxes = [
    pinned(frame(:both, 0, 0, 200, 160)),
    note(0, 10, 10, 100, 60),
    pinned(frame(:width, 0, 300, 200, 81)),
    note(2, 10, 310, 100, 60),
    note(2, 90, 311, 100, 60),
  ]

  expect_changes(
    boxes,
    [(0, (0, 0, 230, 160)), (2, (0, 300, 230, 81)), (4, (120, 311, 100, 60))],
    [Alignment { edge: :right, boxes: [0, 2] }],
  )
}

// Both are pinned, so the stranger clashes with the frame whatever is done.
test "a note avoids a stranger along its column if it can, and otherwise leaves it" {
  height = each(300, 160)
  boxes = [
    pinned(frame(:height, 0, 0, 400, height)),
    note(0, 10, 10, 100, 60),
    note(0, 10, 80, 100, 60),
    pinned(rect(-50, 100, 60, 60)),
  ]

  layout = separate(Scene { boxes, gap: 10 })
  expect layout.unresolved == [Clash { first: 0, second: 3 }]
  expect spots(layout)[1..3] == [(10, 10), if height == 300 { (10, 170) } else { (20, 80) }]
}
