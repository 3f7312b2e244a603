// Boxes aren't moved for nothing, and a heavy one isn't moved to spare a light one a little.

import nudge { Growth, Layout, Point, Rect, Scene, separate }
import random
import ./helpers { growing, inside, padded, pinned, rect, spots }
import ./plain

// Box 2 is pushed left by box 4, and down by box 1. Each separation then keeps the other in use.
test "a box that could be at home is, though no step along one axis leads there" {
  scene = Scene {
    boxes: [
      pinned(rect(60, 50, 30, 30)),
      rect(0, 10, 20, 30),
      rect(20, 30, 20, 50),
      rect(50, 20, 60, 20),
      rect(20, 60, 60, 60),
    ],
  }

  expect spots(separate(scene)) == [(60, 50), (0, 10), (20, 30), (50, 20), (20, 80)]
}

// Box 3 is first parted from the pins, in ways that leave it no room to give.
test "a heavy box isn't shoved aside by a light one that pins have cornered" {
  scene = Scene {
    boxes: [
      Rect { ..rect(80, 100, 120, 70), weight: 1000 },
      pinned(rect(40, 130, 20, 20)),
      pinned(rect(90, 30, 30, 50)),
      rect(60, 40, 110, 80),
    ],
  }

  expect spots(separate(scene)) == [(80, 100), (40, 130), (90, 30), (120, 20)]
}

test "nor by one that's in the corner of their frame" {
  scene = Scene {
    boxes: [
      pinned(rect(0, 0, 300, 200)),
      inside(0, rect(0, 0, 100, 60)),
      inside(0, Rect { ..rect(20, 20, 100, 60), weight: 1_000_000 }),
    ],
  }

  expect spots(separate(scene)) == [(0, 0), (0, 80), (20, 20)]
}

// Eight notes and a few pins, which are sometimes all in a frame.
fn huddle(edit rng: random.Rng, weights: [Int]) -> Scene {
  frame: Size? = if rng.chance(0.3) { 8 } else { none }
  var boxes = List.filled_by(8, _ => Rect {
    ..rect(rng.below(10), rng.below(10), rng.between(1, 6), rng.between(1, 6)),
    weight: weights[rng.below(weights.size)],
    is_pinned: rng.chance(0.2),
    frame,
  })

  if frame is not none { boxes.push(rect(0, 0, 15, 15)) }
  Scene { boxes }
}

// About one scene in a thousand has such a corner, so this draws many.
test "no box is left away from a home that it could go back to" (seed: u32) {
  var rng = random.new(seed)
  for _ in 0..40 {
    scene = huddle(edit rng, [1, 2, 1000])
    plain.expect_settled(scene, separate(scene))
  }
}

// Box 1 has no width, so it counts as a column of its own, which stays before box 2's. The pin
// pushes their frame to the left, and box 2 then takes box 1 along, though they couldn't clash.
test "with a gap of 0, a box with no width can be left a step further from home than it need be" {
  var scene = Scene {
    boxes: [
      growing(:both, rect(1, 0, 3, 1)),
      inside(0, rect(2, 0, 0, 2)),
      inside(0, rect(2, 4, 1, 4)),
      pinned(rect(2, 2, 5, 1)),
    ],
  }

  layout = separate(scene)
  plain.expect_sound(scene, layout)
  expect spots(layout) == [(-1, 1), (1, 1), (1, 1), (2, 2)]

  scene.boxes[0].height = layout.sizes[0].height
  var nearer = copy layout.positions
  nearer[1].x += 1
  expect plain.keeps_rules(scene, nearer) and plain.clashes(scene, nearer) == []
}

// Expects that putting a box at home and one other box anywhere near its own would make a clash,
// break a rule or save less than half of what the first box's move costs.
fn expect_no_bargain(scene: Scene, layout: Layout, box: Size, other: Size) {
  var moved = copy layout.positions
  moved[box] = plain.corners(scene)[box]
  cost = plain.cost(scene, layout.positions)
  box_cost = cost - plain.cost(scene, moved)
  if box_cost == 0 { return }

  (a, b) = (scene.boxes[box], scene.boxes[other])
  reach = max(a.width + b.width, a.height + b.height)
  for x in b.x - reach..=b.x + reach {
    for y in b.y - reach..=b.y + reach {
      moved[other] = Point { x, y }
      if 2 * (cost - plain.cost(scene, moved)) < box_cost { continue }
      expect not plain.keeps_rules(scene, moved) or plain.clashes(scene, moved).any(clash => {
        clash.first == other or clash.second == other or not layout.unresolved.has(clash)
      })
    }
  }
}

test "no box is kept from its home by a lighter one that could cheaply step aside" (seed: u32) {
  var rng = random.new(seed)
  scene = huddle(edit rng, [1, 2, 1000])
  layout = separate(scene)
  plain.expect_sound(scene, layout)
  for box in 0..8 {
    for other in 0..8 {
      if scene.boxes[other].weight < scene.boxes[box].weight {
        expect_no_bargain(scene, layout, box, other)
      }
    }
  }
}

// The first frame can't leave its pinned note, so it takes a while to find how it can give way. By
// then the second frame's notes have stepped aside, and each is on another's home.
test "a pinned frame's tidy notes are all at home once a stranger has given way" {
  boxes = [
    growing(:height, padded(10, rect(140, 190, 160, 310))),
    inside(0, rect(190, 210, 40, 50)),
    inside(0, rect(170, 290, 40, 50)),
    inside(0, pinned(rect(240, 380, 51, 70))),
    padded(10, pinned(rect(10, 100, 300, 230))),
    inside(4, rect(30, 120, 160, 56)),
    inside(4, rect(30, 185, 200, 40)),
    inside(4, rect(60, 240, 210, 40)),
  ]

  scene = Scene { boxes, gap: 8 }
  layout = separate(scene)
  plain.expect_sound(scene, layout)
  expect layout.unresolved == [] and layout.sizes == plain.sizes(scene)
  expect spots(layout)[..3] == [(141, 338), (190, 348), (170, 406)]
  expect layout.positions[3..] == plain.corners(scene)[3..]
}

// A pinned list, under a frame whose pinned note makes it slow to give way.
fn list_under_a_frame(edit rng: random.Rng) -> Scene {
  var boxes: List<Rect> = [padded(10, pinned(rect(0, 0, 300, 230)))]
  for rank in 0..3 {
    width = rng.between(150, 280)
    (x, y) = (rng.between(10, 290 - width), 10 + rank * 70 + rng.below(3))
    boxes.push(inside(0, rect(x, y, width, rng.between(30, 60))))
  }

  (x, y) = (rng.below(200), rng.between(50, 150))
  boxes.extend([
    growing(Growth.all[rng.below(4)], padded(10, rect(x, y, 160, 310))),
    inside(4, rect(x + rng.between(10, 100), y + 20, 40, 50)),
    inside(4, rect(x + rng.between(10, 100), y + rng.between(60, 100), 40, 50)),
    inside(4, pinned(rect(x + rng.between(10, 100), y + 190, 50, 70))),
  ])

  Scene { boxes, gap: 8 }
}

test "no tidy group is left away from homes that it could all go back to" (seed: u32) {
  var rng = random.new(seed)
  for _ in 0..5 {
    scene = list_under_a_frame(edit rng)
    layout = separate(scene)
    plain.expect_sound(scene, layout)
    plain.expect_settled(scene, layout)
  }
}
