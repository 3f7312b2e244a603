// Runs scenes that are too large for the ordinary tests, and prints how long each takes.

import nudge { Alignment, Growth, Layout, Padding, Rect, Scene }
import random

// Separates a scene, and prints how long that took.
fn timed(name: Str, scene: Scene) -> (Layout, Duration) {
  start = Clock.monotonic()
  layout = nudge.separate(scene)
  time = Clock.monotonic() - start
  Console.print("{name}: {layout.unresolved.size} unresolved, in {time}")
  (layout, time)
}

// Notes of about 100 by 60, dropped at random in a square.
fn scattered(count: Size, side: Int) -> List<Rect> {
  var rng = random.new(1)
  List.filled_by(count, _ => Rect {
    x: rng.below(side),
    y: rng.below(side),
    width: rng.between(60, 140),
    height: rng.between(30, 90),
  })
}

fn long_row() -> Scene {
  Scene {
    boxes: List.filled_by(3000, index => Rect { x: index * 90, y: 0, width: 100, height: 60 }),
    alignments: [Alignment { edge: :top, boxes: List.filled_by(3000, index => Size(index)) }],
  }
}

fn many_frames() -> Scene {
  var boxes = List<Rect>(), rng = random.new(2)
  for index in 0..400 {
    (x, y, frame) = (index % 20 * 420 + rng.below(60), index / 20 * 280 + rng.below(60), boxes.size)
    boxes.push(Rect { x, y, width: 400, height: 260 })
    for _ in 0..12 {
      boxes.push(Rect {
        x: x + rng.below(300),
        y: y + rng.below(200),
        width: 90,
        height: 60,
        frame,
      })
    }
  }

  Scene { boxes, gap: 4 }
}

// Ten rows of ten frames, each with three columns of three notes, of which 30% have doubled.
fn growing_frames() -> Scene {
  padding = Padding { left: 10, top: 10, right: 10, bottom: 10 }
  var boxes = List<Rect>(), rng = random.new(3)
  for index in 0..100 {
    (x, y, frame) = (index % 10 * 400, index / 10 * 280, boxes.size)
    boxes.push(Rect { x, y, width: 360, height: 240, padding, growth: :both })
    for cell in 0..9 {
      height = if rng.chance(0.3) { 120 } else { 60 }
      boxes.push(Rect {
        x: x + 16 + cell % 3 * 114,
        y: y + 16 + cell / 3 * 74,
        width: 100,
        height,
        frame,
      })
    }
  }

  Scene { boxes, gap: 10 }
}

// The frames can't all grow, which takes several tries to find out. Only notes may be left to
// clash.
fn is_walled_in_soundly() -> Bool {
  var scene = growing_frames()
  for edit box in scene.boxes { box.frame = box.frame else 1000 }
  scene.boxes.push(Rect { x: 0, y: 0, width: 3960, height: 2800 })
  (layout, time) = timed("the same in a frame that's too small", scene)
  left = layout.unresolved
  time < 30s and left.all(clash => clash.first % 10 != 0 and clash.first / 10 == clash.second / 10)
}

// A list whose cards are 70 apart, and have grown to as much as 200.
fn long_list() -> Scene {
  var rng = random.new(4)
  cards = List.filled_by(3000, index => Rect {
    x: 0,
    y: index * 70,
    width: 100,
    height: rng.between(40, 200),
    frame: 3000,
  })

  list = Rect { x: 0, y: 0, width: 100, height: 3000 * 70, is_pinned: true, growth: :height }
  Scene { boxes: cards + [list], gap: 10 }
}

// A frame with a square of tidy notes, which a pin pushes down by 30. The first note may be aligned
// with a box outside.
fn is_carried(name: Str, side: Size, is_aligned: Bool) -> Bool {
  var scene = Scene {
    boxes: [
      Rect { x: 0, y: -100, width: side * 120, height: 120, is_pinned: true },
      Rect { x: 0, y: 0, width: side * 120, height: side * 80 + 50 },
      Rect { x: -500, y: 50, width: 50, height: 50 },
    ],
    gap: 10,
    alignments: if is_aligned { [Alignment { edge: :top, boxes: [2, 3] }] } else { [] },
  }

  for cell in 0..side * side {
    (x, y) = (cell % side * 120, 50 + cell / side * 80)
    scene.boxes.push(Rect { x, y, width: 100, height: 60, frame: 1 })
  }

  (layout, _) = timed(name, scene)
  for index, box in scene.boxes {
    at = layout.positions[index]
    if box.frame is not none and (at.x != box.x or at.y != box.y + 30) { return false }
  }

  layout.unresolved.is_empty()
}

// Fifty rows of twenty boxes, aligned by their tops, of which some have grown. They're a table, or
// else each column is in a list, and most lists are tidy.
fn aligned_rows(is_table: Bool) -> Scene {
  var rng = random.new(5), scene = Scene { boxes: [], gap: 10 }
  for cell in 0..1000 {
    (column, row) = (cell % 20, cell / 20)
    height = if column % 5 == 0 and row < 45 and rng.chance(0.2) { 300 } else { 60 }
    frame: Size? = if is_table { none } else { 1000 + column }
    scene.boxes.push(Rect { x: column * 110, y: row * 70, width: 100, height, frame })
  }

  for row in 0..50 {
    boxes = List.filled_by(20, column => Size(row * 20 + column))
    scene.alignments.push(Alignment { edge: :top, boxes })
  }

  for column in 0..20 {
    if is_table {
      boxes = List.filled_by(50, row => Size(row * 20 + column))
      scene.alignments.push(Alignment { edge: :left, boxes })
    } else {
      scene.boxes.push(Rect { x: column * 110, y: 0, width: 100, height: 3490, growth: :height })
    }
  }

  scene
}

fn keeps_its_rows(name: Str, scene: Scene) -> Bool {
  (layout, _) = timed(name, scene)
  layout.unresolved.is_empty()
    and List.filled_by(50, row => layout.positions[row * 20].y).is_sorted()
    and layout.positions.map(at => at.x) == scene.boxes.map(box => Int(box.x))
}

// A full list of 1,000 cards, with a pinned box over the third.
fn is_cleared_or_kept(growth: Growth) -> Bool {
  boxes = List.filled_by(1000, row => Rect {
    x: 0,
    y: row * 50,
    width: 200,
    height: 40,
    frame: 1000,
  })
    + [
      Rect { x: 0, y: 0, width: 200, height: 49_990, is_pinned: true, growth },
      Rect { x: 0, y: 100, width: 180, height: 40, is_pinned: true },
    ]

  name = "a covered list of 1,000 whose growth is {growth.name}"
  (layout, _) = timed(name, Scene { boxes, gap: 10 })
  layout.unresolved.size == (if growth is :fixed { 2 } else { 1 })
    and layout.positions[..1000].map(at => at.y).is_sorted()
}

// The largest numbers that the types allow.
fn giants() -> Scene {
  most = 1_000_000_000
  boxes = List.filled_by(200, index => Rect {
    x: most,
    y: -most,
    width: most,
    height: most,
    weight: if index % 2 == 0 { 1 } else { 1_000_000 },
    is_pinned: index == 0,
  })

  Scene { boxes, gap: most }
}

fn is_resolved(name: Str, scene: Scene, limit: Duration? = none) -> Bool {
  (layout, time) = timed(name, scene)
  layout.unresolved.is_empty() and time <= (limit else time)
}

fn main() -> u8 {
  results = [
    is_resolved("10,000 notes on a third of the board", Scene { boxes: scattered(10_000, 13_400) }),
    is_resolved("1,000 notes on a board that's too small", Scene { boxes: scattered(1000, 2000) }),
    is_resolved("a stack of 300", Scene { boxes: scattered(300, 1) }),
    is_resolved("an aligned row of 3,000", long_row()),
    is_resolved("400 frames of 12", many_frames()),
    is_resolved("200 giants", giants()),
    is_resolved("100 growing frames of 9", growing_frames(), 1s),
    is_walled_in_soundly(),
    is_resolved("a growing list of 3,000", long_list()),
    is_carried("a frame that carries 100,000 notes", 317, false),
    is_carried("one that carries 10,000, of which one is aligned", 100, true),
    keeps_its_rows("a table of 1,000", aligned_rows(true)),
    keeps_its_rows("20 lists of 50, aligned in rows", aligned_rows(false)),
    is_cleared_or_kept(:height),
    is_cleared_or_kept(:fixed),
  ]

  if results.has(false) { 1 } else { 0 }
}
