// Frames that grow. Unless a test says otherwise, the gap and each side's padding are 10.

import nudge { Alignment, Clash, Growth, Padding, Rect, Scene, separate }
import random
import ./helpers {
  expect_changes, frame, growing, inside, note, padded, pinned, rect, resolved, shapes,
}
import ./plain

test "a frame grows to hold a note, on an axis that it may" {
  tall = note(0, 10, 10, 180, 150)
  expect resolved([frame(:height, 0, 0, 200, 100), tall]) == [(0, 0, 200, 170), (10, 10, 180, 150)]
  expect resolved([frame(:width, 0, 0, 200, 100), tall]) fails :cannot_fit(1)
  expect resolved([frame(:both, 0, 0, 50, 50), tall])[0] == (0, 0, 200, 170)
}

test "growth isn't movement, but the corner's move is shared with the note" {
  expect resolved([frame(:height, 0, 0, 200, 100), note(0, 10, 50, 180, 150)])
    == [(0, 20, 200, 170), (10, 30, 180, 150)]
}

test "a stray is brought in, however heavy it is and however far off" {
  stray = Rect { ..note(0, 10, 1_000_000_000, 20, 20), weight: 1_000_000 }
  expect resolved([pinned(frame(:both, 0, 0, 100, 100)), stray])
    == [(0, 0, 100, 100), (10, 70, 20, 20)]
}

test "a frame goes to a pinned stray, and only grows to it if it's pinned too" {
  (loose, stray) = (frame(:both, 0, 0, 100, 100), pinned(note(0, 10, 200, 20, 20)))
  expect resolved([loose, stray])[0] == (0, 130, 100, 100)
  expect resolved([pinned(loose), stray])[0] == (0, 0, 100, 230)
  expect resolved([pinned(loose), Rect { ..stray, y: 9 }]) fails :cannot_fit(1)
}

test "an outer frame grows in turn, if it may" {
  rest = [inside(0, frame(:height, 10, 10, 120, 100)), note(1, 20, 20, 100, 200)]
  expect resolved([pinned(frame(:height, 0, 0, 140, 120))] + rest)
    == [(0, 0, 140, 240), (10, 10, 120, 220), (20, 20, 100, 200)]
  expect resolved([pinned(frame(:fixed, 0, 0, 140, 120))] + rest) fails :cannot_fit(2)
}

test "frames that are aligned by the bottom grow together, and by the center not at all" {
  boxes = [
    pinned(frame(:height, 0, 0, 120, 100)),
    pinned(frame(:height, 130, 0, 120, 100)),
    note(0, 10, 10, 100, 150),
    note(1, 140, 10, 100, 60),
  ]

  expect resolved(boxes, [Alignment { edge: :bottom, boxes: [0, 1] }])
    == [(0, 0, 120, 170), (130, 0, 120, 170), (10, 10, 100, 150), (140, 10, 100, 60)]
  expect resolved(boxes, [Alignment { edge: :center_y, boxes: [0, 1] }]) fails :cannot_fit(2)
  expect resolved(boxes, [Alignment { edge: :center_y, boxes: [0] }]) fails :cannot_fit(2)
  expect resolved(boxes, [Alignment { edge: :center_x, boxes: [0] }])[0] == (0, 0, 120, 170)
}

test "growth means nothing on a box that holds no other" {
  expect resolved(
    [pinned(frame(:both, 0, 0, 50, 50)), pinned(rect(99, 0, 50, 60))],
    [Alignment { edge: :bottom, boxes: [0, 1] }],
  ) fails :cannot_align(1)
}

test "a frame grows into a pin to hold its note, and the clashes are listed" {
  scene = Scene {
    boxes: [
      pinned(frame(:height, 0, 0, 120, 150)),
      note(0, 10, 10, 100, 200),
      pinned(rect(0, 170, 120, 50)),
    ],
    gap: 10,
  }

  layout = separate(scene)
  expect shapes(layout) == [(0, 0, 120, 220), (10, 10, 100, 200), (0, 170, 120, 50)]
  expect layout.unresolved == [Clash { first: 0, second: 2 }, Clash { first: 1, second: 2 }]

  // This still goes by the given sizes.
  expect nudge.clashes(scene) == [Clash { first: 1, second: 2 }]
}

test "a new size may pass a billion" {
  most = 1_000_000_000
  expect resolved([
    growing(:both, padded(most, pinned(rect(0, 0, 0, 0)))),
    note(0, 0, 0, most, most),
  ]) == [(0, 0, 3 * most, 3 * most), (most, most, most, most)]
}

test "a frame grows to part its group, and a stranger gives way" {
  boxes = [
    pinned(frame(:height, 0, 0, 120, 150)),
    note(0, 10, 10, 100, 100),
    note(0, 10, 80, 100, 60),
    rect(0, 170, 120, 50),
  ]

  expect resolved(boxes)
    == [(0, 0, 120, 190), (10, 10, 100, 100), (10, 120, 100, 60), (0, 200, 120, 50)]
}

test "a frame that has room doesn't grow, even where that would save movement" {
  boxes = [
    pinned(frame(:both, 0, 0, 300, 80)),
    note(0, 130, 10, 100, 60),
    note(0, 190, 10, 100, 60),
  ]
  expect resolved(boxes) == [(0, 0, 300, 80), (80, 10, 100, 60), (190, 10, 100, 60)]
}

test "a frame grows on the axis where less is missing" {
  group = [note(0, 10, 10, 100, 60), note(0, 20, 20, 100, 60)]
  expect resolved([pinned(frame(:both, 0, 0, 220, 100))] + group)[0] == (0, 0, 230, 100)
  expect resolved([pinned(frame(:both, 0, 0, 130, 140))] + group)[0] == (0, 0, 130, 150)
}

// The loose note is before the pin on both axes, and the only room is after it.
test "a frame grows rather than have two notes change sides" {
  boxes = [
    frame(:height, 0, 0, 120, 300),
    note(0, 10, 10, 100, 60),
    pinned(note(0, 10, 40, 100, 60)),
    pinned(note(0, 10, 230, 100, 60)),
  ]
  expect resolved(boxes)[..2] == [(0, -40, 120, 340), (10, -30, 100, 60)]
}

test "a grown frame makes its own frame grow, if the boxes beside it have no room" {
  boxes = [
    inside(0, frame(:height, 10, 10, 120, 100)),
    note(1, 20, 20, 100, 60),
    note(1, 20, 40, 100, 60),
    note(0, 10, 120, 120, 40),
  ]

  for (height, needed) in [(170, 220), (230, 230)] {
    expect resolved([pinned(frame(:height, 0, 0, 140, height))] + boxes).map(shape => shape.3)
      == [needed, 150, 60, 60, 40]
  }
}

// Returns the first frame's size and the unresolved pairs, for two notes that need 230 by 120 or
// 120 by 190 between them, and some other boxes.
fn hemmed_in(growth: Growth, others: List<Rect>) -> ((Int, Int), List<(Int, Int)>) {
  group = [note(0, 10, 10, 100, 100), note(0, 10, 80, 100, 60)]
  scene = Scene { boxes: [pinned(frame(growth, 0, 0, 120, 150))] + group + others, gap: 10 }
  layout = separate(scene)
  plain.expect_sound(scene, layout)
  (
    (shapes(layout)[0].2, shapes(layout)[0].3),
    layout.unresolved.map(clash => (Int(clash.first), Int(clash.second))),
  )
}

test "a frame doesn't grow into a pin to part its group" {
  expect hemmed_in(:height, [pinned(rect(0, 170, 120, 50))]) == ((120, 150), [(1, 2)])
  expect hemmed_in(:height, [pinned(rect(0, 199, 120, 50))]) == ((120, 150), [(1, 2)])
  expect hemmed_in(:height, [pinned(rect(0, 200, 120, 50))]) == ((120, 190), [])
}

test "it grows the other way, if it may" {
  expect hemmed_in(:both, [pinned(rect(0, 170, 120, 50))]) == ((230, 150), [])
}

test "a stranger with a pin behind it still gives way" {
  expect hemmed_in(:height, [rect(0, 160, 120, 50), pinned(rect(0, 220, 120, 50))])
    == ((120, 190), [])
}

test "a frame that already clashes with a pin doesn't grow deeper, but may grow away or alongside" {
  expect hemmed_in(:height, [pinned(rect(0, 155, 120, 50))]) == ((120, 150), [(0, 3), (1, 2)])
  expect hemmed_in(:height, [pinned(rect(0, -45, 120, 45))]) == ((120, 190), [(0, 3)])
  expect hemmed_in(:height, [pinned(rect(125, 0, 50, 400))]) == ((120, 190), [(0, 3)])
}

test "nor does it grow deeper into a pin that comes before it in the list" {
  padding = Padding { left: 10, top: 10, right: 40, bottom: 10 }
  boxes = [
    pinned(rect(130, 155, 50, 50)),
    Rect { ..pinned(frame(:height, 0, 0, 150, 150)), padding },
    note(1, 10, 10, 100, 100),
    note(1, 10, 80, 100, 60),
  ]

  expect_changes(boxes, [], listed: [(0, 1), (2, 3)])
}

test "a frame doesn't grow into boxes that their own frame leaves no room" {
  for (height, left) in [(329, 1), (330, 0)] {
    boxes = [
      pinned(frame(:fixed, 0, 0, 140, height)),
      inside(0, frame(:height, 10, 10, 120, 150)),
      note(1, 20, 20, 100, 100),
      note(1, 20, 90, 100, 60),
      note(0, 10, 170, 120, 50),
      note(0, 10, 230, 120, 50),
    ]

    expect separate(Scene { boxes, gap: 10 }).unresolved
      == List.filled(left, Clash { first: 2, second: 3 })
  }
}

// Each of the eight columns has room for one of its three frames to grow.
test "the same goes for a frame that holds too many frames to search" {
  var boxes: List<Rect> = [pinned(frame(:fixed, 0, 0, 1050, 530))]
  for cell in 0..24 {
    (x, y, outer) = (10 + cell % 8 * 130, 10 + cell / 8 * 160, boxes.size)
    boxes.extend([
      inside(0, frame(:height, x, y, 120, 150)),
      note(outer, x + 10, y + 10, 100, 100),
      note(outer, x + 10, y + 80, 100, 60),
    ])
  }

  scene = Scene { boxes, gap: 10 }
  layout = separate(scene)
  plain.expect_sound(scene, layout)
  expect layout.unresolved.size == 16
  expect layout.unresolved.all(clash => clash.first % 3 == 2 and clash.second == clash.first + 1)
}

test "nor does it push an aligned box into a pin" {
  boxes = [
    pinned(frame(:height, 0, 0, 120, 150)),
    note(0, 10, 10, 100, 100),
    note(0, 10, 80, 100, 60),
    rect(200, 100, 50, 50),
    pinned(rect(200, 160, 50, 500)),
  ]

  alignments = [
    Alignment { edge: :bottom, boxes: [0, 3] },
    Alignment { edge: :left, boxes: [3, 4] },
  ]
  expect separate(Scene { boxes, gap: 10, alignments }).unresolved
    == [Clash { first: 1, second: 2 }]
}

// Note 2 has no room beside note 1, but there's room below.
test "two pinned notes that clash don't make their frame grow" {
  boxes = [
    pinned(frame(:width, 0, 0, 240, 300)),
    note(0, 10, 10, 100, 60),
    note(0, 130, 40, 130, 60),
    pinned(note(0, 10, 230, 50, 50)),
    pinned(note(0, 20, 240, 50, 50)),
  ]

  layout = separate(Scene { boxes, gap: 10 })
  expect shapes(layout)[0] == (0, 0, 240, 300)
    and layout.unresolved == [Clash { first: 3, second: 4 }]
}

// The last note is pushed far down, past a free spot in the next column that's nearer to its home.
test "a note in a grown frame isn't moved to another column to save movement" {
  column = [10, 80, 150].map(y => note(0, 10, y, 100, 200))
  boxes = [pinned(frame(:height, 0, 0, 230, 300))]
    + column
    + [note(0, 10, 220, 100, 200), note(0, 120, 10, 100, 280)]
  expect resolved(boxes)[4] == (10, 640, 100, 200)
}

// Three frames in a row, each with three columns of three notes, of which some have doubled.
fn board(is_tall: fn(Int) -> Bool) -> List<Rect> {
  var boxes = List<Rect>()
  for left in [0, 400, 800] {
    outer = boxes.size
    boxes.push(frame(:both, left, 0, 360, 240))
    for cell in 0..9 {
      (x, y) = (left + 16 + cell % 3 * 114, 16 + cell / 3 * 74)
      boxes.push(note(outer, x, y, 100, if is_tall(cell) { 120 } else { 60 }))
    }
  }

  boxes
}

// Every box keeps its x, each column its order, and a frame is as tall as its tallest column needs.
fn expect_columns_kept(boxes: List<Rect>) {
  after = resolved(boxes)
  expect after.map(shape => (shape.0, shape.2)) == boxes.map(box => (Int(box.x), Int(box.width)))
  for outer in [0, 10, 20] {
    columns = [1, 2, 3].map(top => [outer + top, outer + top + 3, outer + top + 6])
    expect columns.all(column => column.map(box => after[box].1).is_sorted())
    tallest = columns.map(column => column.sum(box => Int(boxes[box].height))).max() else 0
    expect after[outer].3 == max(240, tallest + 40)
  }
}

test "frames whose diagonals have doubled grow by 40, and keep their columns" {
  boxes = board(cell => cell % 4 == 0)
  expect_columns_kept(boxes)
  expect [0, 10, 20].map(outer => resolved(boxes)[outer].3) == [280, 280, 280]
}

test "the columns are kept whichever notes have doubled, pinned frames or not" (
  seed: u32,
  is_pinned: Bool,
) {
  var rng = random.new(seed)
  var boxes = board(_ => rng.chance(0.3))
  for outer in [0, 10, 20] { boxes[outer].is_pinned = is_pinned }
  expect_columns_kept(boxes)
}
