// Tables whose rows are aligned by their tops, and their columns by their lefts. The gap and each
// side's padding are 10.

import nudge { Alignment, Rect }
import ./columns { expect_changes }
import ./plain { rect }

// Two rows of two cells, of which the first is very tall.
fn cells() -> List<Rect> {
  [rect(0, 0, 100, 240), rect(110, 0, 100, 60), rect(0, 70, 100, 60), rect(110, 70, 100, 60)]
}

fn lines() -> List<Alignment> {
  [
    Alignment { edge: :top, boxes: [0, 1] },
    Alignment { edge: :top, boxes: [2, 3] },
    Alignment { edge: :left, boxes: [0, 2] },
    Alignment { edge: :left, boxes: [1, 3] },
  ]
}

// The changes that take the two rows to these tops.
fn rows_at(first: Int, second: Int) -> List<(Size, (Int, Int, Int, Int))> {
  [
    (0, (0, first, 100, 240)),
    (1, (110, first, 100, 60)),
    (2, (0, second, 100, 60)),
    (3, (110, second, 100, 60)),
  ]
}

test "a tall cell doesn't swap two rows" { expect_changes(cells(), rows_at(-90, 160), lines()) }
