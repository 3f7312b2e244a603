// Drawn groups that stand in columns, with nothing in their way. Half are turned into rows.

import nudge { Alignment, Edge, Growth, Layout, Padding, Rect, Scene }
import random
import ./helpers { growing, inside, padded, pinned, rect, separated }
import ./plain

// Adds a frame that may grow in height, and up to four columns of notes, in no order. The notes
// have any sizes and weights, and may stick out above or below. Returns the frame's index.
fn add_board(edit rng: random.Rng, edit scene: Scene, x: Int, y: Int) -> Size {
  (outer, height) = (scene.boxes.size, rng.between(20, 300))
  padding = Padding {
    left: rng.below(9),
    top: rng.below(9),
    right: rng.below(9),
    bottom: rng.below(9),
  }

  var notes = List<Rect>(), left = x + padding.left
  for _ in 0..rng.between(1, 4) {
    left += rng.below(2) * rng.below(60)
    var top = y + rng.between(-30, 60), widest = 0
    for _ in 0..rng.between(1, 5) {
      box = rect(left, top, rng.between(1, 40), rng.below(if rng.chance(0.3) { 200 } else { 40 }))
      weight = if rng.chance(0.3) { rng.between(1, 10).pow(6) } else { rng.between(1, 3) }
      notes.push(Rect { ..box, weight, frame: outer })
      (top, widest) = (top + rng.between(1, 60), max(widest, box.width))
    }

    left += widest + scene.gap
  }

  rng.shuffle(edit notes)
  scene.boxes.push(Rect {
    ..rect(x, y, left - scene.gap + padding.right + rng.below(2) * rng.below(100) - x, height),
    is_pinned: rng.chance(0.5),
    padding,
    growth: if rng.chance(0.5) { :both } else { :height },
  })

  scene.boxes.extend(notes)
  outer
}

// The boxes of each of a frame's columns, from the top down.
fn columns_of(scene: Scene, frame: Size) -> List<List<Size>> {
  List
    .filled_by(scene.boxes.size, box => Size(box))
    .filter(box => scene.boxes[box].frame == frame)
    .sorted_by(box => scene.boxes[box].y)
    .group_by(box => scene.boxes[box].x)
    .values()
}

fn expect_columns_kept(scene: Scene, layout: Layout, frame: Size) {
  for index, box in scene.boxes {
    if index == frame or box.frame == frame { expect layout.positions[index].x == box.x }
  }

  expect_order_kept(scene, layout, frame)
}

// Each column keeps its order. The frame keeps its width, and is as tall as it was or as its
// longest column needs.
fn expect_order_kept(scene: Scene, layout: Layout, frame: Size) {
  outer = scene.boxes[frame]
  var height = Int(outer.height)
  for column in columns_of(scene, frame) {
    for rank in 1..column.size {
      (above, below) = (column[rank - 1], column[rank])
      expect layout.positions[above].y + layout.sizes[above].height + scene.gap
        <= layout.positions[below].y
    }

    length = column.sum(box => layout.sizes[box].height + scene.gap) - scene.gap
    height = max(height, outer.padding.top + length + outer.padding.bottom)
  }

  expect layout.sizes[frame].width == outer.width and layout.sizes[frame].height == height
}

test "columns are kept, in a frame that's just as tall as it has to be" (seed: u32, as_rows: Bool) {
  var rng = random.new(seed), scene = Scene { boxes: [], gap: rng.below(2) * rng.below(12) }
  frames = List.filled_by(3, index => add_board(edit rng, edit scene, index * 1000, 0))
  layout = separated(scene, as_rows)
  expect layout.unresolved == []
  for frame in frames { expect_columns_kept(scene, layout, frame) }
}

// Each note becomes a frame, with loose notes that push on its walls, or is aligned with a loose
// box.
fn expect_kept_when_pulled(seed: u32, as_rows: Bool) {
  var rng = random.new(seed), scene = Scene { boxes: [], gap: rng.below(12) }
  frame = add_board(edit rng, edit scene, 0, 0)
  for index in frame + 1..scene.boxes.size {
    box = scene.boxes[index]
    if rng.chance(0.3) {
      edge = [Edge.left, Edge.center_x, Edge.right][rng.below(3)]
      scene.alignments.push(Alignment { edge, boxes: [index, scene.boxes.size] })
      scene.boxes.push(rect(rng.below(300), 100_000 + index * 100, 20, 20))
    }

    scene.boxes[index].growth = :height
    for _ in 0..rng.below(4) {
      (x, y) = (box.x + rng.between(-10, 30), box.y + rng.between(-10, 30))
      scene.boxes.push(inside(index, rect(x, y, rng.between(1, box.width), rng.below(20))))
    }
  }

  layout = separated(scene, as_rows)
  expect layout.unresolved == []
  expect_columns_kept(scene, layout, frame)
}

test "they're kept whatever pulls their boxes sideways" (seed: u32, as_rows: Bool) {
  expect_kept_when_pulled(seed, as_rows)
}

// Squeezing took growth from a frame here, and gave it back to keep a column's order, for ever.
test "taking back growth ends, though a column's order wants it" {
  expect_kept_when_pulled(65_535, false)
}

fn expect_kept_when_pushed(seed: u32, as_rows: Bool) {
  var rng = random.new(seed), scene = Scene { boxes: [], gap: rng.below(12) }
  frames = List.filled_by(3, _ => add_board(edit rng, edit scene, rng.below(400), rng.below(400)))
  for frame in frames { scene.boxes[frame].is_pinned = false }
  scene.boxes.push(pinned(rect(rng.below(400), rng.below(400), 100, 100)))
  if rng.chance(0.5) {
    outer = scene.boxes.size
    for edit box in scene.boxes { box.frame = box.frame else outer }
    scene.boxes.push(growing(:both, rect(0, 0, 600, 600)))
  }

  layout = separated(scene, as_rows)
  expect layout.unresolved == []
  plain.expect_settled(scene, layout)
  for frame in frames {
    expect_order_kept(scene, layout, frame)
    if layout.positions[frame].x == scene.boxes[frame].x {
      expect_columns_kept(scene, layout, frame)
    }
  }
}

test "frames that push each other about keep their order and size" (seed: u32, as_rows: Bool) {
  expect_kept_when_pushed(seed, as_rows)
}

test "a note doesn't jump out of its column while its frame is pushed far from home" {
  expect_kept_when_pushed(1602, true)
  expect_kept_when_pushed(2079, false)
}

test "a pushed frame keeps its columns' order, though a narrow note ends up left of its home" {
  expect_kept_when_pushed(593, false)
}

test "within its order, a column moves as little as it can" (seed: u32, as_rows: Bool) {
  var rng = random.new(seed), scene = Scene { boxes: [], gap: rng.below(12) }
  frame = add_board(edit rng, edit scene, 0, 0)
  scene.boxes[frame].is_pinned = true
  layout = separated(scene, as_rows)
  padding = scene.boxes[frame].padding
  for column in columns_of(scene, frame) {
    notes = column.map(box => scene.boxes[box])
    floor = layout.sizes[frame].height - padding.bottom
    for rank, top in plain.best_tops(notes, scene.gap, padding.top, floor) {
      expect (F64(layout.positions[column[rank]].y) - top).abs() < 0.501
    }
  }
}

test "a grid keeps its columns, whichever of its notes get taller" {
  (tall, growth) = (each(80, 150), each(Growth.height, Growth.both))
  for chosen in 0..512 {
    frame = growing(growth, padded(10, pinned(rect(0, 0, 360, 240))))
    notes = List.filled_by(9, cell => {
      height = if ((chosen >> cell) & 1) == 1 { tall } else { 60 }
      inside(0, rect(16 + cell % 3 * 114, 16 + cell / 3 * 74, 100, height))
    })

    scene = Scene { boxes: [frame] + notes, gap: 10 }
    expect_columns_kept(scene, separated(scene, false), 0)
  }
}
