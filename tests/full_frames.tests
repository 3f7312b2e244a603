// Groups that can't be wholly parted. The gap and each side's padding are 10.

import nudge { Rect }
import ./helpers { expect_changes, frame, note, pinned, rect }

// A list of five notes that was full before the second grew to some height.
fn full_list(height: Int, is_pinned: Bool) -> List<Rect> {
  [Rect { ..frame(:fixed, 0, 0, 100, 260), is_pinned }]
    + [10, 60, 110, 160, 210].map(y => note(0, 10, y, 80, if y == 60 { height } else { 40 }))
}

test "a full list keeps its layout when one note outgrows it" {
  is_pinned = each(false, true)
  expect_changes(full_list(110, is_pinned), [], listed: [(2, 3), (2, 4)])
  expect_changes(full_list(50, is_pinned), [], listed: [(2, 3)])
}

fn full_grid() -> List<Rect> {
  [pinned(frame(:fixed, 0, 0, 1110, 710))] + List.filled_by(100, cell => {
    note(0, 10 + cell / 10 * 110, 10 + cell % 10 * 70, 100, if cell == 11 { 70 } else { 60 })
  })
}

test "so does a full grid" { expect_changes(full_grid(), [], listed: [(12, 13)]) }

test "a clash elsewhere on the board is still resolved" {
  expect_changes(
    full_grid() + [rect(5000, 0, 100, 60), rect(5080, 0, 100, 60)],
    [(101, (4985, 0, 100, 60)), (102, (5095, 0, 100, 60))],
    listed: [(12, 13)],
  )
}

// With the first group held, another try puts the second frame's notes in a worse place.
test "a group is put back even if placing the scene again doesn't help" {
  boxes = [
    pinned(frame(:fixed, 80, 140, 120, 150)),
    note(0, 90, 150, 100, 60),
    note(0, 90, 220, 100, 60),
    pinned(frame(:fixed, 80, 50, 120, 170)),
    note(3, 90, 60, 100, 60),
    note(3, 90, 130, 100, 80),
  ]

  expect_changes(boxes, [], listed: [(0, 3), (0, 5), (1, 3), (1, 5), (2, 3)])
}

// The loose note only gets clear of the pinned ones if the frame takes it under the stranger.
fn cornered() -> List<Rect> {
  [
    frame(:fixed, 0, 0, 190, 200),
    pinned(note(0, 110, 100, 70, 80)),
    note(0, 50, 10, 100, 70),
    pinned(note(0, 50, 20, 60, 60)),
    pinned(rect(220, -80, 200, 250)),
  ]
}

test "one clash isn't traded for two" { expect_changes(cornered(), [], listed: [(2, 3)]) }

test "nor is it when that would be made up for elsewhere" {
  expect_changes(
    cornered() + [rect(5000, 0, 100, 60), rect(5080, 0, 100, 60)],
    [(5, (4985, 0, 100, 60)), (6, (5095, 0, 100, 60))],
    listed: [(2, 3)],
  )
}
