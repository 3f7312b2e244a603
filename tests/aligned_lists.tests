// Lists whose cards are aligned in rows. The gap and each side's padding are 10.

import nudge { Alignment, Rect, Scene }
import random
import ./helpers { expect_changes, frame, note, pinned, rect, separated }
import ./plain

// A tidy list of two cards, which is the scene's first three boxes.
fn tidy_list(x: Int) -> List<Rect> {
  [frame(:height, x, 0, 220, 400), note(0, x + 10, 10, 200, 60), note(0, x + 10, 80, 200, 60)]
}

fn rows() -> List<Alignment> {
  [Alignment { edge: :top, boxes: [3, 1] }, Alignment { edge: :top, boxes: [4, 2] }]
}

test "a tidy list's card goes alone to meet one that has to give way" {
  width = each(220, 500)
  cards = [note(5, 10, 10, 200, 100), note(5, 10, 80, 200, 60)]
  expect_changes(
    tidy_list(width + 10) + cards + [frame(:height, 0, 0, width, 400)],
    [(2, (width + 20, 120, 200, 60)), (4, (10, 120, 200, 60))],
    rows(),
  )
}

test "it also does if that one is in no frame" {
  expect_changes(
    tidy_list(230) + [rect(0, 10, 100, 100), rect(0, 80, 100, 60)],
    [(2, (240, 120, 200, 60)), (4, (0, 120, 100, 60))],
    rows() + [Alignment { edge: :left, boxes: [3, 4] }],
  )
}

// Lists side by side, of any lengths, with or without room to spare. Some cards have grown.
fn board(edit rng: random.Rng) -> Scene {
  (count, headroom) = (rng.between(2, 8), rng.below(2) * rng.below(40))
  var boxes = List<Rect>(), by_row = List.filled(count, List<Size>()), x = 0
  for _ in 0..rng.between(2, 6) {
    (outer, cards) = (boxes.size, if rng.chance(0.7) { count } else { rng.between(1, count) })
    (width, height) = (220 + rng.below(2) * 280, headroom + cards * 70 + 10 + rng.below(2) * 200)
    boxes.push(Rect { ..frame(:height, x, 0, width, height), is_pinned: rng.chance(0.1) })
    for row in 0..cards {
      y = 10 + headroom + row * 70
      tall = if rng.chance(0.15) { min(rng.between(61, 250), height - 10 - y) } else { 60 }
      by_row[row].push(boxes.size)
      boxes.push(Rect { ..note(outer, x + 10, y, 200, tall), weight: rng.between(1, 3) })
    }

    x += width + 10
  }

  Scene { boxes, gap: 10, alignments: by_row.map(row => Alignment { edge: :top, boxes: row }) }
}

fn expect_lists_kept(seed: u32, is_turned: Bool) {
  var rng = random.new(seed)
  scene = board(edit rng)
  layout = separated(scene, is_turned)
  plain.expect_settled(scene, layout)
  expect layout.unresolved == []
  for index, box in scene.boxes {
    expect layout.positions[index].x == box.x
    if box.frame is not none and scene.boxes[index - 1].frame == box.frame {
      expect layout.positions[index - 1].y < layout.positions[index].y
    }
  }

  for outer in plain.tidy_frames(scene) {
    expect plain.is_carried(scene, layout, outer) or plain.shift(scene, layout, outer) == (0, 0)
  }
}

test "lists that may grow have no clash left, and keep every x and their order" (
  seed: u32,
  is_turned: Bool,
) {
  expect_lists_kept(seed, is_turned)
}

// The tidy list has 20 to spare above its cards, and has to grow by 20 all the same.
fn with_headroom(others: List<Rect>) -> List<Rect> {
  [frame(:height, 230, -20, 220, 170)]
    + tidy_list(230)[1..]
    + [note(5, 10, 10, 200, 100), note(5, 10, 80, 200, 60), frame(:height, 0, 0, 220, 400)]
    + others
}

test "a short list is carried along, so that a long one can be snug" {
  var sets = rows()
  sets[0].boxes.push(7)
  expect_changes(
    with_headroom([frame(:height, 460, 0, 220, 80), note(6, 470, 10, 200, 60)]),
    [
      (0, (230, -20, 220, 190)),
      (1, (240, -10, 200, 60)),
      (2, (240, 100, 200, 60)),
      (3, (10, -10, 200, 100)),
      (4, (10, 100, 200, 60)),
      (5, (0, -20, 220, 400)),
      (6, (460, -20, 220, 80)),
      (7, (470, -10, 200, 60)),
    ],
    sets,
  )
}

// The tidy list can't move without its cards, and wouldn't be snug if it grew where it is.
test "the clash is listed if a pin keeps the cards from filling a tidy list that has to grow" {
  var boxes = with_headroom([])
  boxes[5].is_pinned = true
  expect_changes(boxes, [], rows(), listed: [(3, 4)])
}

test "a pinned list keeps the room above its first card when it grows to follow its rows" {
  boxes = [
    pinned(frame(:height, 230, -20, 220, 170)),
    note(0, 240, 10, 200, 60),
    note(0, 240, 80, 200, 60),
    pinned(frame(:height, 0, 0, 220, 400)),
    note(3, 10, 10, 200, 100),
    note(3, 10, 80, 200, 60),
  ]

  expect_changes(
    boxes,
    [(0, (230, -20, 220, 210)), (2, (240, 120, 200, 60)), (5, (10, 120, 200, 60))],
    [Alignment { edge: :top, boxes: [1, 4] }, Alignment { edge: :top, boxes: [2, 5] }],
  )
}
