// Pinned frames with a pinned stranger over their notes. The gap and each side's padding are 10.

import nudge { Growth, Rect, Scene, separate }
import random
import ./helpers { expect_changes, frame, note, pinned, rect }
import ./plain

// A full list of four notes, and a stranger that lacks the gap from the last three.
fn covered_list(growth: Growth) -> List<Rect> {
  [pinned(frame(growth, 0, 0, 240, 210))]
    + [10, 60, 110, 160].map(y => note(0, 10, y, 200, 40))
    + [pinned(rect(0, 100, 180, 70))]
}

test "a pinned frame grows so that its notes get clear of a pinned box" {
  expect_changes(
    covered_list(each(Growth.both, Growth.height)),
    [
      (0, (0, 0, 240, 330)),
      (2, (10, 180, 200, 40)),
      (3, (10, 230, 200, 40)),
      (4, (10, 280, 200, 40)),
    ],
    listed: [(0, 5)],
  )
}

test "if it can't grow, its notes stay as they are" {
  expect_changes(covered_list(:fixed), [], listed: [(0, 5), (2, 5), (3, 5), (4, 5)])
}

// A pinned frame that may grow, with a grid of notes that may be a little out of line, and one or
// two pinned boxes that are dropped on or near it.
fn covered_grid(edit rng: random.Rng) -> Scene {
  (columns, rows, jitter) = (rng.between(1, 3), rng.between(1, 5), rng.below(2) * 9)
  (width, height) = (10 + columns * 120 + rng.below(40), 10 + rows * 60 + rng.below(40))
  var boxes: List<Rect> = [pinned(frame(Growth.all[rng.between(1, 3)], 0, 0, width, height))]
  for cell in 0..rows * columns {
    (x, y) = (10 + cell / rows * 120, 10 + cell % rows * 60)
    box = note(0, x + rng.between(0, jitter), y + rng.between(0, jitter), 100, 40)
    boxes.push(Rect { ..box, weight: rng.between(1, 3) })
  }

  // They may stick out on any side, but each starts on the frame.
  for _ in 0..rng.between(1, 2) {
    (x, y) = (rng.between(-20, width), rng.between(-20, height))
    boxes.push(pinned(rect(x, y, rng.between(20, 200), rng.between(20, 200))))
  }

  Scene { boxes, gap: 10 }
}

test "the notes of a frame that may grow always get clear of pinned boxes" (seed: u32) {
  var rng = random.new(seed)
  scene = covered_grid(edit rng)
  layout = separate(scene)
  plain.expect_sound(scene, layout)
  plain.expect_settled(scene, layout)
  for clash in layout.unresolved {
    expect scene.boxes[clash.first].is_pinned and scene.boxes[clash.second].is_pinned
  }

  // Where they stand in columns that can get longer, those keep their order too.
  if not plain.has_columns(scene, 0) or scene.boxes[0].growth is :both { return }
  for i, a in scene.boxes {
    for j, b in scene.boxes {
      if a.frame == 0 and b.frame == 0 and a.x == b.x and a.y < b.y {
        expect layout.positions[i].y + a.height + scene.gap <= layout.positions[j].y
      }
    }
  }
}

test "it grows right through a stranger that sticks out beyond it" {
  var boxes = covered_list(:height)
  boxes[5] = pinned(rect(0, 170, 180, 100))
  expect_changes(boxes, [(0, (0, 0, 240, 330)), (4, (10, 280, 200, 40))], listed: [(0, 5)])
}

test "it doesn't grow into another pinned box" {
  boxes = covered_list(:height) + [pinned(rect(0, 220, 240, 50))]
  expect_changes(boxes, [], listed: [(0, 5), (2, 5), (3, 5), (4, 5)])
}

test "it then grows the other way, if it may" {
  expect_changes(
    covered_list(:both) + [pinned(rect(0, 220, 240, 50))],
    [
      (0, (0, 0, 400, 210)),
      (2, (190, 60, 200, 40)),
      (3, (190, 110, 200, 40)),
      (4, (190, 160, 200, 40)),
    ],
    listed: [(0, 5)],
  )
}

// A full grid of four notes, and a stranger over the last.
fn covered_corner(width: Int, height: Int) -> List<Rect> {
  [pinned(frame(:both, 0, 0, 230, 150))]
    + [(10, 10), (120, 10), (10, 80), (120, 80)].map(((x, y)) => note(0, x, y, 100, 60))
    + [pinned(rect(130, 90, width, height))]
}

test "a grid grows where its notes have less far to go" {
  (wide, tall) = (covered_corner(200, 20), covered_corner(20, 200))
  expect_changes(wide, [(0, (0, 0, 230, 190)), (4, (120, 120, 100, 60))], listed: [(0, 5)])
  expect_changes(tall, [(0, (0, 0, 270, 150)), (4, (160, 80, 100, 60))], listed: [(0, 5)])
}
