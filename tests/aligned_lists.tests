// Lists whose cards are aligned in rows. The gap and each side's padding are 10.

import nudge { Alignment, Rect }
import ./columns { expect_changes }
import ./growth { frame, note }
import ./plain { rect }

// A tidy list of two cards, which is the scene's first three boxes.
fn tidy_list(x: Int) -> List<Rect> {
  [frame(:height, x, 0, 220, 400), note(0, x + 10, 10, 200, 60), note(0, x + 10, 80, 200, 60)]
}

fn rows() -> List<Alignment> {
  [Alignment { edge: :top, boxes: [3, 1] }, Alignment { edge: :top, boxes: [4, 2] }]
}

test "a tidy list's card goes alone to meet one that has to give way" {
  width = each(220, 500)
  cards = [note(5, 10, 10, 200, 100), note(5, 10, 80, 200, 60)]
  expect_changes(
    tidy_list(width + 10) + cards + [frame(:height, 0, 0, width, 400)],
    [(2, (width + 20, 120, 200, 60)), (4, (10, 120, 200, 60))],
    rows(),
  )
}

test "it also does if that one is in no frame" {
  expect_changes(
    tidy_list(230) + [rect(0, 10, 100, 100), rect(0, 80, 100, 60)],
    [(2, (240, 120, 200, 60)), (4, (0, 120, 100, 60))],
    rows() + [Alignment { edge: :left, boxes: [3, 4] }],
  )
}
