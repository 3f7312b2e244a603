// Pinned frames with a pinned stranger over their notes. The gap and each side's padding are 10.

import nudge { Growth, Rect }
import ./full_frames { expect_listed }
import ./growth { frame, note }
import ./plain { pinned, rect }

// A full list of four notes, and a stranger that lacks the gap from the last three.
fn covered_list(growth: Growth) -> List<Rect> {
  [pinned(frame(growth, 0, 0, 240, 210))]
    + [10, 60, 110, 160].map(y => note(0, 10, y, 200, 40))
    + [pinned(rect(0, 100, 180, 70))]
}

test "a pinned frame grows so that its notes get clear of a pinned box" {
  expect_listed(
    covered_list(each(Growth.both, Growth.height)),
    [
      (0, (0, 0, 240, 330)),
      (2, (10, 180, 200, 40)),
      (3, (10, 230, 200, 40)),
      (4, (10, 280, 200, 40)),
    ],
    [(0, 5)],
  )
}

test "if it can't grow, its notes stay as they are" {
  expect_listed(covered_list(:fixed), [], [(0, 5), (2, 5), (3, 5), (4, 5)])
}
