// Tables whose rows are aligned by their tops, and their columns by their lefts. The gap and each
// side's padding are 10.

import nudge { Alignment, Layout, Rect, Scene, separate }
import random
import ./helpers { Shape, expect_changes, frame, inside, pinned, rect, separated }
import ./plain

// Two rows of two cells, of which the first is very tall.
fn cells() -> List<Rect> {
  [rect(0, 0, 100, 240), rect(110, 0, 100, 60), rect(0, 70, 100, 60), rect(110, 70, 100, 60)]
}

fn lines() -> List<Alignment> {
  [
    Alignment { edge: :top, boxes: [0, 1] },
    Alignment { edge: :top, boxes: [2, 3] },
    Alignment { edge: :left, boxes: [0, 2] },
    Alignment { edge: :left, boxes: [1, 3] },
  ]
}

// The changes that take the two rows to these tops.
fn rows_at(first: Int, second: Int) -> List<(Size, Shape)> {
  [
    (0, (0, first, 100, 240)),
    (1, (110, first, 100, 60)),
    (2, (0, second, 100, 60)),
    (3, (110, second, 100, 60)),
  ]
}

test "a tall cell doesn't swap two rows" { expect_changes(cells(), rows_at(-90, 160), lines()) }

test "its rows give way by weight, or all the way to a pinned one" {
  var boxes = cells()
  boxes[3].weight = 9
  expect_changes(boxes, rows_at(-150, 100), lines())
  boxes[1].is_pinned = true
  expect_changes(boxes, rows_at(0, 250), lines())
}

test "a cell that's alone in its row keeps its place in its column" {
  var boxes = cells() + [rect(0, 140, 100, 60)], sets = lines()
  boxes[1].is_pinned = true
  sets[2].boxes.push(4)
  expect_changes(boxes, rows_at(0, 250) + [(4, (0, 320, 100, 60))], sets)
}

test "one row and one column aren't a table, and are parted by their centers" {
  expect_changes(
    cells()[..3],
    [(0, (0, 47, 100, 240)), (1, (110, 47, 100, 60)), (2, (0, -23, 100, 60))],
    [lines()[0], lines()[2]],
  )
}

test "rows and columns that start out of line aren't one either" {
  var boxes = cells()
  boxes[3].y = 72
  expect_changes(boxes, rows_at(70, 0), lines())
}

test "a frame grows to keep the order, if it may" {
  boxes = cells().map(box => inside(4, box)) + [pinned(frame(:height, -10, -10, 230, 260))]
  expect_changes(boxes, rows_at(0, 250) + [(4, (-10, -10, 230, 330))], lines())
}

test "the rows change places if a pin and a frame leave no other way" {
  var boxes = cells().map(box => inside(4, box)) + [pinned(frame(:fixed, -10, -80, 230, 330))]
  boxes[1].is_pinned = true
  expect_changes(boxes, rows_at(0, -70), lines())
}

// A table whose cells have any sizes and weights, and are given in no order. Some may be missing.
fn drawn_table(edit rng: random.Rng, hole_chance: F64) -> Scene {
  (rows, columns) = (rng.between(2, 5), rng.between(2, 5))
  var boxes = List<Rect>()
  for cell in 0..rows * columns {
    (x, y) = (cell % columns * 110, cell / columns * 70)
    if x > 0 and y > 0 and rng.chance(hole_chance) { continue }
    width = if rng.chance(0.2) { rng.between(1, 500) } else { 100 }
    height = if rng.chance(0.2) { rng.between(1, 400) } else { 60 }
    weight = if rng.chance(0.2) { rng.between(1, 10).pow(4) } else { 1 }
    boxes.push(Rect { ..rect(x, y, width, height), weight })
  }

  rng.shuffle(edit boxes)
  all = List.filled_by(boxes.size, box => Size(box))
  tops = all.group_by(box => boxes[box].y).map((_, row) => Alignment { edge: :top, boxes: row })
  lefts = all.group_by(box => boxes[box].x).map((_, line) => Alignment { edge: :left, boxes: line })
  Scene { boxes, gap: 10, alignments: tops + lefts }
}

// Expects that a scene's first boxes have kept the order of their tops and of their lefts.
fn expect_in_order(scene: Scene, layout: Layout, count: Size) {
  plain.expect_sound(scene, layout)
  plain.expect_settled(scene, layout)
  expect layout.unresolved == []
  for i, a in scene.boxes[..count] {
    for j, b in scene.boxes[..count] {
      expect a.y >= b.y or layout.positions[i].y < layout.positions[j].y
      expect a.x >= b.x or layout.positions[i].x < layout.positions[j].x
    }
  }
}

test "a table keeps its order, alone, among loose boxes or in a frame that may grow" (seed: u32) {
  var rng = random.new(seed)
  var scene = drawn_table(edit rng, if rng.chance(0.5) { 0.0 } else { 0.4 })
  count = scene.boxes.size
  if rng.chance(0.4) {
    for edit box in scene.boxes { box.frame = count }
    scene.boxes.push(Rect { ..frame(:both, -10, -10, 560, 360), is_pinned: rng.chance(0.5) })
  }

  for _ in 0..rng.below(3) {
    scene.boxes.push(Rect { ..rect(rng.below(400), rng.below(300), 80, 80), weight: 100 })
  }

  expect_in_order(scene, separate(scene), count)
}

test "so does one among pinned boxes, which it can always go round" (seed: u32) {
  var rng = random.new(seed)
  var scene = drawn_table(edit rng, 0.2)
  count = scene.boxes.size
  for index in 0..rng.between(1, 6) {
    scene.boxes.push(pinned(rect(index * 150 - 200, rng.between(-300, 600), 80, 80)))
  }

  expect_in_order(scene, separate(scene), count)
}

// In a full table, each row is like one note of a column, with all its cells' weight.
test "within that order, its rows move as little as they can" (seed: u32, is_turned: Bool) {
  var rng = random.new(seed)
  scene = drawn_table(edit rng, 0.0)
  layout = separated(scene, is_turned)
  rows = scene.alignments
    .filter(set => set.edge is :top)
    .map(set => set.boxes)
    .sorted_by(row => scene.boxes[row[0]].y)
  notes = rows.map(row => Rect {
    ..scene.boxes[row[0]],
    height: row.map(box => scene.boxes[box].height).max() else 0,
    weight: row.sum(box => scene.boxes[box].weight),
  })

  for rank, top in plain.best_tops(notes, scene.gap, -100_000, 100_000) {
    expect (F64(layout.positions[rows[rank][0]].y) - top).abs() < 0.501
  }
}
