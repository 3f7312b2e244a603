import random
import /tests/helpers { inside, pinned, rect }
import /tests/plain
import ./input { Rect }
import ./scene { Alignment }

fn at(x: Int, y: Int) -> Point { Point { x, y } }

fn freed(given: input.Scene) -> List<Point> {
  scene = input.to_model(given)
  var positions = scene.homes()
  has_moved = free_trapped(scene, Ties.new(scene), edit positions, Held.new(scene))
  expect has_moved == (positions != scene.homes())
  positions
}

fn recalled(given: input.Scene, take positions: List<Point>) -> List<Point> {
  scene = input.to_model(given)
  _ = recall_displaced(scene, Ties.new(scene), edit positions, Set(), Held.new(scene))
  positions
}

test "of two boxes that clash, the lighter one jumps" {
  (left, right) = (rect(0, 0, 100, 60), rect(80, 0, 100, 60))
  expect freed(input.Scene { boxes: [Rect { ..left, weight: 3 }, right] }) == [at(0, 0), at(100, 0)]
  expect freed(input.Scene { boxes: [left, Rect { ..right, weight: 3 }] })
    == [at(-20, 0), at(80, 0)]
}

test "the jump that's taken is the cheapest that trying every spot finds" (seed: u32) {
  var rng = random.new(seed)
  var scene = input.Scene {
    boxes: List.filled_by(2, _ => Rect {
      ..rect(rng.below(3), rng.below(3), rng.between(3, 5), rng.between(3, 5)),
      weight: rng.between(1, 4),
    }),
  }

  // Pins hem the two in, and clash with nothing.
  for _ in 0..12 {
    scene.boxes.push(pinned(rect(rng.between(-6, 9), rng.between(-6, 9), 2, 2)))
    if plain.clashes(scene, plain.corners(scene)).size > 1 { _ = scene.boxes.pop() }
  }

  var costs = List<Int>()
  for box in 0..2 {
    for x in -11..=11 {
      for y in -11..=11 {
        var moved = plain.corners(scene)
        moved[box] = at(x, y)
        if plain.clashes(scene, moved).is_empty() { costs.push(plain.cost(scene, moved)) }
      }
    }
  }

  positions = freed(scene)
  expect plain.clashes(scene, positions) == [] and costs.min() == plain.cost(scene, positions)
}

test "a box jumps along its line alone, if that's cheaper than taking its set" {
  pin = pinned(rect(0, 0, 50, 50))
  expect freed(input.Scene {
    boxes: [pin, rect(38, 40, 50, 50), rect(500, 40, 50, 50)],
    alignments: [Alignment { edge: :top, boxes: [1, 2] }],
  }) == [at(0, 0), at(50, 40), at(500, 40)]

  expect freed(input.Scene {
    boxes: [pin, rect(40, 38, 50, 50), rect(40, 500, 50, 50)],
    alignments: [Alignment { edge: :left, boxes: [1, 2] }],
  }) == [at(0, 0), at(40, 50), at(40, 500)]
}

test "a box can jump inside nested frames" {
  scene = input.Scene {
    boxes: [
      pinned(rect(0, 0, 200, 200)),
      inside(0, pinned(rect(0, 0, 100, 20))),
      inside(1, pinned(rect(10, 0, 20, 20))),
      inside(1, rect(5, 0, 20, 20)),
    ],
  }

  expect freed(scene)[3] == at(30, 0)
}

test "a displaced box comes back only if that saves at least half of its cost" {
  scene = input.Scene { boxes: [pinned(rect(-90, -90, 190, 190)), rect(10, 0, 10, 10)] }
  expect recalled(scene, [at(-90, -90), at(138, 0)])[1] == at(100, 0)  // 128² is over twice 90².
  expect recalled(scene, [at(-90, -90), at(137, 0)])[1] == at(137, 0)
}

test "a displaced row comes back as one, to where its weights balance" {
  scene = input.Scene {
    boxes: [Rect { ..rect(0, 0, 10, 10), weight: 3 }, rect(50, 40, 10, 10)],
    alignments: [Alignment { edge: :top, boxes: [0, 1] }],
  }

  expect recalled(scene, [at(0, 300), at(50, 300)]) == [at(0, 10), at(50, 10)]
}
