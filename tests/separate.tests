import nudge { Clash, Rect, Scene, separate }
import ./helpers { Small, pinned, rect, spots }
import ./plain

expect spots(separate(Scene { boxes: [] })) == []

test "a clash is resolved on the cheaper axis, with the gap" {
  sideways = Scene { boxes: [rect(0, 0, 100, 60), rect(90, 10, 100, 60)], gap: 4 }
  expect spots(separate(sideways)) == [(-7, 0), (97, 10)]

  vertical = Scene { boxes: [rect(0, 0, 100, 60), rect(10, 50, 100, 60)], gap: 4 }
  expect spots(separate(vertical)) == [(0, -7), (10, 57)]
}

test "a heavy box gives way less" {
  scene = Scene { boxes: [Rect { ..rect(0, 0, 100, 60), weight: 3 }, rect(80, 0, 100, 60)] }
  expect spots(separate(scene)) == [(-5, 0), (95, 0)]
}

test "a box that's pushed pushes the next" {
  scene = Scene {
    boxes: [
      pinned(rect(0, 0, 50, 90)),
      rect(44, 0, 50, 90),
      rect(96, 0, 50, 90),
      rect(200, 0, 50, 90),
    ],
  }

  expect spots(separate(scene)) == [(0, 0), (50, 0), (100, 0), (200, 0)]
}

test "a box that doesn't fit between two pins leaves by the other axis" {
  scene = Scene {
    boxes: [pinned(rect(0, 0, 50, 50)), rect(45, 10, 50, 50), pinned(rect(90, 0, 50, 50))],
  }

  layout = separate(scene)
  expect layout.unresolved == [] and layout.positions[1].y == 50
}

// Taken first, the shallow clash would be parted vertically, and the pin would lift both boxes.
test "the deepest clash is resolved first" {
  scene = Scene { boxes: [rect(60, 0, 50, 30), pinned(rect(40, 30, 40, 60)), rect(30, 20, 50, 30)] }

  expect spots(separate(scene)) == [(70, 0), (40, 30), (20, 0)]
}

test "two pinned boxes that clash are listed, and the rest is still resolved" {
  layout = separate(Scene {
    boxes: [pinned(rect(0, 0, 50, 50)), rect(50, 0, 50, 50), pinned(rect(9, 0, 50, 50))],
  })

  expect layout.unresolved == [Clash { first: 0, second: 2 }]
  expect spots(layout) == [(0, 0), (59, 0), (9, 0)]
}

test "two boxes move no more than any whole positions need" (
  a: (Small, Small, Small, Small),
  b: (Small, Small, Small, Small),
  weights: (Small, Small),
) {
  scene = Scene {
    boxes: [
      Rect { ..rect(a.0 / 2, a.1 / 2, a.2, a.3), weight: weights.0 + 1 },
      Rect { ..rect(b.0 / 2, b.1 / 2, b.2, b.3), weight: weights.1 + 1 },
    ],
    gap: 1,
  }

  cost = plain.cost(scene, separate(scene).positions)
  for move_a in -13..=13 {
    for move_b in -13..=13 {
      var sideways = plain.corners(scene), vertical = plain.corners(scene)
      sideways[0].x += move_a
      sideways[1].x += move_b
      vertical[0].y += move_a
      vertical[1].y += move_b
      for other in [sideways, vertical] {
        expect plain.cost(scene, other) >= cost or plain.clashes(scene, other) != []
      }
    }
  }
}

test "with no pins, every clash is resolved" (
  shapes: List<(Small, Small, Small, Small)>,
  gap: Small,
) {
  boxes = shapes.first_items(25).map(((x, y, width, height)) => rect(x * 2, y * 2, width, height))
  scene = Scene { boxes, gap: gap / 4 }
  layout = separate(scene)
  plain.expect_sound(scene, layout)
  expect layout.unresolved == []
  plain.expect_settled(scene, layout)
}

// A disc with the notes' area has a mean square radius of area / 2π, and nothing can do much
// better.
test "a stack of copies spreads out in all directions, and stays compact" {
  scene = Scene { boxes: List.filled(40, rect(0, 0, 100, 60)) }
  layout = separate(scene)
  plain.expect_sound(scene, layout)
  expect layout.unresolved == []
  expect F64(plain.cost(scene, layout.positions)) / 40.0 < 1.15 * (40.0 * 6000.0 / 6.283)
}
