// Runs scenes that are too large for the ordinary tests, and prints how long each takes.

import nudge { Alignment, Rect, Scene }
import random

// Notes of about 100 by 60, dropped at random in a square.
fn scattered(count: Size, side: Int) -> List<Rect> {
  var rng = random.new(1)
  List.filled_by(count, _ => Rect {
    x: rng.below(side),
    y: rng.below(side),
    width: rng.between(60, 140),
    height: rng.between(30, 90),
  })
}

fn long_row() -> Scene {
  Scene {
    boxes: List.filled_by(3000, index => Rect { x: index * 90, y: 0, width: 100, height: 60 }),
    alignments: [Alignment { edge: :top, boxes: List.filled_by(3000, index => Size(index)) }],
  }
}

fn many_frames() -> Scene {
  var boxes = List<Rect>(), rng = random.new(2)
  for index in 0..400 {
    (x, y, frame) = (index % 20 * 420 + rng.below(60), index / 20 * 280 + rng.below(60), boxes.size)
    boxes.push(Rect { x, y, width: 400, height: 260 })
    for _ in 0..12 {
      boxes.push(Rect {
        x: x + rng.below(300),
        y: y + rng.below(200),
        width: 90,
        height: 60,
        frame,
      })
    }
  }

  Scene { boxes, gap: 4 }
}

// The largest numbers that the types allow.
fn giants() -> Scene {
  most = 1_000_000_000
  boxes = List.filled_by(200, index => Rect {
    x: most,
    y: -most,
    width: most,
    height: most,
    weight: if index % 2 == 0 { 1 } else { 1_000_000 },
    is_pinned: index == 0,
  })

  Scene { boxes, gap: most }
}

fn is_resolved(name: Str, scene: Scene) -> Bool {
  start = Clock.monotonic()
  left = nudge.separate(scene).unresolved.size
  Console.print("{name}: {left} unresolved, in {Clock.monotonic() - start}")
  left == 0
}

fn main() -> u8 {
  results = [
    is_resolved("10,000 notes on a third of the board", Scene { boxes: scattered(10_000, 13_400) }),
    is_resolved("1,000 notes on a board that's too small", Scene { boxes: scattered(1000, 2000) }),
    is_resolved("a stack of 300", Scene { boxes: scattered(300, 1) }),
    is_resolved("an aligned row of 3,000", long_row()),
    is_resolved("400 frames of 12", many_frames()),
    is_resolved("200 giants", giants()),
  ]

  if results.has(false) { 1 } else { 0 }
}
