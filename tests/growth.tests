// Frames that grow. Unless a test says otherwise, the gap and each side's padding are 10.

import nudge { Alignment, Clash, Edge, Growth, Rect, Scene, separate }
import ./plain { growing, inside, padded, pinned, rect, shapes }

fn frame(growth: Growth, x: Int, y: Int, width: Int, height: Int) -> Rect {
  growing(growth, padded(10, rect(x, y, width, height)))
}

fn note(outer: Size, x: Int, y: Int, width: Int, height: Int) -> Rect {
  inside(outer, rect(x, y, width, height))
}

// Returns each box's (x, y, width, height), and expects no clash to be left.
fn tidied(boxes: List<Rect>, alignments: List<Alignment> = []) -> List<(Int, Int, Int, Int)> {
  scene = Scene { boxes, gap: 10, alignments }
  layout = separate(scene)
  plain.expect_sound(scene, layout)
  expect layout.unresolved == []
  shapes(layout)
}

test "a frame grows to hold a note, on an axis that it may" {
  tall = note(0, 10, 10, 180, 150)
  expect tidied([frame(:height, 0, 0, 200, 100), tall]) == [(0, 0, 200, 170), (10, 10, 180, 150)]
  expect tidied([frame(:width, 0, 0, 200, 100), tall]) fails :cannot_fit(1)
  expect tidied([frame(:both, 0, 0, 50, 50), tall])[0] == (0, 0, 200, 170)
}

test "growth isn't movement, but the corner's move is shared with the note" {
  expect tidied([frame(:height, 0, 0, 200, 100), note(0, 10, 50, 180, 150)])
    == [(0, 20, 200, 170), (10, 30, 180, 150)]
}

test "a stray is brought in, however heavy it is and however far off" {
  stray = Rect { ..note(0, 10, 1_000_000_000, 20, 20), weight: 1_000_000 }
  expect tidied([pinned(frame(:both, 0, 0, 100, 100)), stray])
    == [(0, 0, 100, 100), (10, 70, 20, 20)]
}

test "a frame goes to a pinned stray, and only grows to it if it's pinned too" {
  (loose, stray) = (frame(:both, 0, 0, 100, 100), pinned(note(0, 10, 200, 20, 20)))
  expect tidied([loose, stray])[0] == (0, 130, 100, 100)
  expect tidied([pinned(loose), stray])[0] == (0, 0, 100, 230)
  expect tidied([pinned(loose), Rect { ..stray, y: 9 }]) fails :cannot_fit(1)
}

test "an outer frame grows in turn, if it may" {
  rest = [inside(0, frame(:height, 10, 10, 120, 100)), note(1, 20, 20, 100, 200)]
  expect tidied([pinned(frame(:height, 0, 0, 140, 120))] + rest)
    == [(0, 0, 140, 240), (10, 10, 120, 220), (20, 20, 100, 200)]
  expect tidied([pinned(frame(:fixed, 0, 0, 140, 120))] + rest) fails :cannot_fit(2)
}

test "frames that are aligned by the bottom grow together, and by the center not at all" {
  boxes = [
    pinned(frame(:height, 0, 0, 120, 100)),
    pinned(frame(:height, 130, 0, 120, 100)),
    note(0, 10, 10, 100, 150),
    note(1, 140, 10, 100, 60),
  ]

  expect tidied(boxes, [Alignment { edge: :bottom, boxes: [0, 1] }])
    == [(0, 0, 120, 170), (130, 0, 120, 170), (10, 10, 100, 150), (140, 10, 100, 60)]
  expect tidied(boxes, [Alignment { edge: :center_y, boxes: [0, 1] }]) fails :cannot_fit(2)
  expect tidied(boxes, [Alignment { edge: :center_y, boxes: [0] }]) fails :cannot_fit(2)
  expect tidied(boxes, [Alignment { edge: :center_x, boxes: [0] }])[0] == (0, 0, 120, 170)
}

test "growth means nothing on a box that holds no other" {
  expect tidied(
    [pinned(frame(:both, 0, 0, 50, 50)), pinned(rect(99, 0, 50, 60))],
    [Alignment { edge: :bottom, boxes: [0, 1] }],
  ) fails :cannot_align(1)
}

test "a frame grows into a pin to hold its note, and the clashes are listed" {
  scene = Scene {
    boxes: [
      pinned(frame(:height, 0, 0, 120, 150)),
      note(0, 10, 10, 100, 200),
      pinned(rect(0, 170, 120, 50)),
    ],
    gap: 10,
  }

  layout = separate(scene)
  expect shapes(layout) == [(0, 0, 120, 220), (10, 10, 100, 200), (0, 170, 120, 50)]
  expect layout.unresolved == [Clash { first: 0, second: 2 }, Clash { first: 1, second: 2 }]

  // This still goes by the given sizes.
  expect nudge.clashes(scene) == [Clash { first: 1, second: 2 }]
}

test "a new size may pass a billion" {
  most = 1_000_000_000
  expect tidied([growing(:both, padded(most, pinned(rect(0, 0, 0, 0)))), note(0, 0, 0, most, most)])
    == [(0, 0, 3 * most, 3 * most), (most, most, most, most)]
}
