// Boxes aren't moved for nothing.

import nudge { Rect, Scene, separate }
import random
import ./plain { pinned, rect, spots }

// Box 2 is pushed left by box 4, and down by box 1. Each separation then keeps the other in use.
test "a box that could be at home is, though no step along one axis leads there" {
  scene = Scene {
    boxes: [
      pinned(rect(60, 50, 30, 30)),
      rect(0, 10, 20, 30),
      rect(20, 30, 20, 50),
      rect(50, 20, 60, 20),
      rect(20, 60, 60, 60),
    ],
  }

  expect spots(separate(scene)) == [(60, 50), (0, 10), (20, 30), (50, 20), (20, 80)]
}

// Eight notes and a few pins, which are sometimes all in a frame.
fn huddle(edit rng: random.Rng, weights: [Int]) -> Scene {
  frame: Size? = if rng.chance(0.3) { 8 } else { none }
  var boxes = List.filled_by(8, _ => Rect {
    ..rect(rng.below(10), rng.below(10), rng.between(1, 6), rng.between(1, 6)),
    weight: weights[rng.below(weights.size)],
    is_pinned: rng.chance(0.2),
    frame,
  })

  if frame is not none { boxes.push(rect(0, 0, 15, 15)) }
  Scene { boxes }
}

// About one scene in a thousand has such a corner, so this draws many.
test "no box is left away from a home that it could go back to" (seed: u32) {
  var rng = random.new(seed)
  for _ in 0..40 {
    scene = huddle(edit rng, [1, 2, 1000])
    plain.expect_settled(scene, separate(scene))
  }
}
