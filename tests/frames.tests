import nudge { Alignment, Clash, Point, Rect, Scene, separate }
import ./helpers { Small, inside, pinned, rect, spots }
import ./plain

test "a frame doesn't clash with what's inside it, at any depth" {
  scene = Scene {
    boxes: [inside(1, rect(0, 0, 10, 10)), inside(2, rect(0, 0, 50, 50)), rect(0, 0, 99, 99)],
    gap: 5,
  }

  expect nudge.clashes(scene) == []
  expect spots(separate(scene)) == [(0, 0), (0, 0), (0, 0)]
}

test "a box isn't pushed through the wall of a pinned frame" {
  scene = Scene {
    boxes: [
      pinned(rect(0, 0, 200, 60)),
      inside(0, rect(0, 0, 80, 50)),
      inside(0, rect(10, 5, 80, 50)),
    ],
  }

  expect spots(separate(scene)) == [(0, 0), (0, 0), (80, 5)]
}

// Sideways, box 2 would have to go all 10 alone, and 10² is more than 6² + 7².
test "a longer way is taken if a wall makes the shorter one dearer" {
  scene = Scene {
    boxes: [
      pinned(rect(0, 0, 200, 200)),
      inside(0, rect(0, 50, 50, 50)),
      inside(0, rect(40, 87, 50, 50)),
    ],
  }

  layout = separate(scene)
  expect layout.unresolved == [] and plain.cost(scene, layout.positions) == 85
}

test "a box that has grown past its frame's edge is brought back in" {
  expect spots(separate(Scene {
    boxes: [pinned(rect(0, 0, 99, 99)), inside(0, rect(59, 0, 50, 50))],
  })) == [(0, 0), (49, 0)]

  expect spots(separate(Scene { boxes: [rect(0, 0, 99, 99), inside(0, rect(59, 0, 50, 50))] }))
    == [(5, 0), (54, 0)]
}

test "a frame that's pushed takes along what its wall meets, or all of a tidy group" {
  var scene = Scene {
    boxes: [
      pinned(rect(0, 0, 30, 200)),
      rect(10, 0, 200, 200),
      inside(1, rect(15, 0, 20, 20)),
      inside(1, rect(99, 0, 20, 20)),
    ],
  }

  expect spots(separate(scene)) == [(0, 0), (30, 0), (35, 0), (119, 0)]
  scene.boxes.push(inside(1, rect(117, 0, 20, 20)))
  expect spots(separate(scene)) == [(0, 0), (30, 0), (30, 0), (98, 0), (118, 0)]
}

test "a stranger is moved off a frame, and doesn't disturb the group" {
  scene = Scene {
    boxes: [pinned(rect(0, 0, 99, 99)), inside(0, rect(70, 40, 20, 20)), rect(75, 40, 20, 20)],
    gap: 1,
  }

  expect spots(separate(scene)) == [(0, 0), (70, 40), (100, 40)]
}

// Taken first, the note's own clash would be parted sideways, and drag both frames far apart.
test "two frames are parted before what's inside them" {
  scene = Scene {
    boxes: [rect(40, 50, 120, 50), rect(40, 50, 110, 40), inside(1, rect(80, 70, 10, 20))],
  }

  expect spots(separate(scene)) == [(40, 77), (40, 37), (80, 57)]
}

test "a stranger is parted from a frame before the group is, however deep their clashes are" {
  scene = Scene {
    boxes: [
      rect(0, 20, 120, 30),
      inside(0, rect(30, 20, 60, 20)),
      inside(0, rect(30, 20, 90, 10)),
      rect(10, 20, 60, 20),
      inside(1, rect(80, 20, 10, 10)),
    ],
  }

  expect spots(separate(scene)) == [(0, 20), (30, 30), (30, 20), (10, 0), (80, 30)]
}

// By their centers, box 2 belongs to the left of the pin. Its frame's wall takes it to the right.
test "a box may pass a stranger, as its frame does" {
  var scene = Scene {
    boxes: [
      rect(10, 40, 40, 100),
      inside(0, rect(40, 50, 10, 10)),
      inside(0, rect(10, 40, 20, 60)),
      pinned(rect(10, 40, 30, 50)),
    ],
    alignments: [Alignment { edge: :top, boxes: [2, 0] }],
  }

  expect spots(separate(scene)) == [(40, 40), (70, 50), (40, 40), (10, 40)]

  // The group is no longer tidy.
  scene.boxes[1].x = 41
  expect spots(separate(scene)) == [(40, 40), (60, 50), (40, 40), (10, 40)]
}

test "a frame that only has room with its tallest box first is resolved" {
  scene = Scene {
    boxes: [
      rect(40, 40, 90, 90),
      inside(0, rect(60, 40, 40, 50)),
      inside(0, rect(50, 60, 40, 60)),
      inside(0, rect(40, 40, 50, 40)),
    ],
  }

  layout = separate(scene)
  plain.expect_sound(scene, layout)
  expect layout.unresolved == []
}

test "what a frame has no room to part is listed" {
  scene = Scene {
    boxes: [rect(0, 0, 99, 99), inside(0, rect(0, 0, 50, 50)), inside(0, rect(9, 9, 50, 50))],
  }

  layout = separate(scene)
  expect layout.unresolved == [Clash { first: 1, second: 2 }]
  expect layout.positions == plain.corners(scene)
}

test "the groups of two pinned frames that overlap are still parted" {
  scene = Scene {
    boxes: [
      pinned(rect(0, 0, 100, 50)),
      pinned(rect(80, 0, 100, 50)),
      inside(0, rect(75, 0, 20, 50)),
      inside(1, rect(85, 0, 20, 50)),
    ],
  }

  layout = separate(scene)
  expect layout.unresolved == [Clash { first: 0, second: 1 }]
  expect spots(layout)[2..] == [(60, 0), (100, 0)]
}

test "frames that can't hold are refused" {
  frame = pinned(rect(0, 0, 50, 50))
  expect separate(Scene { boxes: [frame, inside(0, rect(0, 0, 51, 9))] }) fails :cannot_fit(1)
  expect separate(Scene { boxes: [frame, inside(0, pinned(rect(0, 42, 9, 9)))] }) fails :cannot_fit(
    1
  )
  expect separate(Scene { boxes: [inside(1, frame)] }) fails :no_such_box(1)
  expect separate(Scene { boxes: [inside(0, frame)] }) fails :inside_itself(0)
  expect nudge.clashes(Scene {
    boxes: [inside(1, frame), inside(2, frame), inside(1, frame)],
  }) fails :inside_itself(1)
}

test "boxes in different frames can be aligned, as far as the walls allow" {
  var scene = Scene {
    boxes: [
      pinned(rect(0, 0, 50, 50)),
      pinned(rect(100, 30, 50, 50)),
      inside(0, rect(0, 0, 20, 20)),
      inside(1, rect(100, 60, 20, 20)),
    ],
    alignments: [Alignment { edge: :top, boxes: [2, 3] }],
  }

  expect spots(separate(scene))[2..] == [(0, 30), (100, 30)]
  scene.boxes[1].y = 31
  expect separate(scene) fails :cannot_fit(3)
}

// Expects no clash to be left, after checking that the boxes would have none at `corners`.
fn expect_resolved(scene: Scene, corners: List<(Int, Int)>) {
  known = corners.map(((x, y)) => Point { x, y })
  expect plain.keeps_rules(scene, known) and plain.clashes(scene, known) == []

  layout = separate(scene)
  plain.expect_sound(scene, layout)
  expect layout.unresolved == []
}

fn in_a_frame(group: List<Rect>) -> List<Rect> {
  [rect(0, 0, 400, 300)] + group.map(box => inside(0, box))
}

// The last note is outside the frame, so the group isn't tidy.
test "a frame that holds a pin goes round two other pins" {
  boxes = [
    rect(100, 130, 260, 280),
    inside(0, pinned(rect(120, 150, 60, 70))),
    pinned(rect(150, 30, 120, 90)),
    pinned(rect(180, 390, 130, 90)),
    inside(0, rect(99, 300, 10, 10)),
  ]

  expect_resolved(Scene { boxes }, [(-80, 130), (120, 150), (150, 30), (180, 390), (99, 300)])
}

test "three aligned notes are parted in a frame that has room, with no pins" {
  scene = Scene {
    boxes: [
      rect(20, 20, 240, 260),
      inside(0, rect(110, 230, 120, 30)),
      inside(0, rect(60, 140, 120, 90)),
      inside(0, rect(100, 60, 90, 90)),
    ],
    alignments: [
      Alignment { edge: :bottom, boxes: [1, 2] },
      Alignment { edge: :bottom, boxes: [0, 3] },
    ],
  }

  expect_resolved(scene, [(20, 20), (140, 160), (20, 100), (100, 190)])
}

test "five notes that fill 56% of a frame are parted" {
  notes = [
    rect(94, 210, 174, 77),
    rect(226, 180, 106, 116),
    rect(144, 83, 90, 114),
    rect(65, 125, 148, 95),
    rect(56, 80, 149, 119),
  ]

  expect_resolved(Scene { boxes: in_a_frame(notes), gap: 8 }, [
    (0, 0),
    (157, 0),
    (0, 127),
    (270, 85),
    (114, 127),
    (0, 0),
  ])
}

test "so are long thin boxes that fill 31% of one" {
  bars = [
    rect(260, 10, 20, 230),
    rect(250, 30, 10, 10),
    rect(0, 50, 380, 30),
    rect(0, 30, 380, 40),
    rect(0, 250, 380, 10),
    rect(150, 30, 10, 230),
  ]

  expect_resolved(Scene { boxes: in_a_frame(bars) }, [
    (0, 0),
    (380, 0),
    (10, 70),
    (0, 0),
    (0, 30),
    (10, 230),
    (0, 70),
  ])
}

// They have a layout, which the search misses.
test "six notes that fill 73% of one are left with one clash at most" {
  notes = [
    rect(264, 201, 124, 86),
    rect(230, 60, 95, 94),
    rect(176, 198, 183, 89),
    rect(212, 16, 168, 82),
    rect(189, 176, 157, 83),
    rect(215, 44, 182, 138),
  ]

  scene = Scene { boxes: in_a_frame(notes), gap: 8 }
  layout = separate(scene)
  plain.expect_sound(scene, layout)
  expect layout.unresolved.size <= 1
}

test "groups stay inside nested frames" (shapes: List<(Small, Small, Small, Small, Small)>) {
  var scene = Scene {
    boxes: [pinned(rect(0, 0, 40, 40)), inside(0, rect(5, 5, 20, 20)), rect(30, 9, 25, 15)],
    gap: 1,
  }

  for (x, y, width, height, group) in shapes.first_items(15) {
    box = rect(x * 4, y * 4, width, height)
    scene.boxes.push(if group % 4 == 3 { box } else { inside(group % 4, box) })
  }

  expect nudge.clashes(scene) == plain.clashes(scene, plain.corners(scene))
  layout = separate(scene)
  plain.expect_sound(scene, layout)
  plain.expect_settled(scene, layout)

  // A loose box outside the frames always has somewhere to go. Only box 0 is pinned.
  is_held = List.filled_by(scene.boxes.size, box => box == 0 or scene.boxes[box].frame is not none)
  expect layout.unresolved.all(clash => is_held[clash.first] and is_held[clash.second])
}
