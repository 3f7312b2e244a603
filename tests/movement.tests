// Boxes aren't moved for nothing.

import nudge { Scene, separate }
import ./plain { pinned, rect, spots }

// Box 2 is pushed left by box 4, and down by box 1. Each separation then keeps the other in use.
test "a box that could be at home is, though no step along one axis leads there" {
  scene = Scene {
    boxes: [
      pinned(rect(60, 50, 30, 30)),
      rect(0, 10, 20, 30),
      rect(20, 30, 20, 50),
      rect(50, 20, 60, 20),
      rect(20, 60, 60, 60),
    ],
  }

  expect spots(separate(scene)) == [(60, 50), (0, 10), (20, 30), (50, 20), (20, 80)]
}
