// Drawn boards whose frames hold tidy groups, and overlap each other.

import nudge { Growth, Padding, Rect, Scene, separate }
import random
import ./plain { rect }

// Fills a frame with up to nine boxes, each somewhere in its own cell. Some are frames in turn.
fn fill(edit rng: random.Rng, edit scene: Scene, frame: Size) {
  padding = Padding {
    left: rng.below(9),
    top: rng.below(9),
    right: rng.below(9),
    bottom: rng.below(9),
  }

  scene.boxes[frame].padding = padding
  scene.boxes[frame].growth = Growth.all[rng.below(4)]
  (outer, side, is_neat) = (scene.boxes[frame], rng.between(1, 3), rng.chance(0.3))
  across = (outer.width - padding.left - padding.right + scene.gap) / side
  down = (outer.height - padding.top - padding.bottom + scene.gap) / side
  for cell in 0..side * side {
    if cell > 0 and rng.chance(0.5) { continue }
    (width, height) = (rng.between(1, across - scene.gap), rng.between(1, down - scene.gap))
    indent = if is_neat { 0 } else { rng.between(0, across - scene.gap - width) }
    x = outer.x + padding.left + cell % side * across + indent
    y = outer.y + padding.top + cell / side * down + rng.between(0, down - scene.gap - height)
    scene.boxes.push(Rect { ..rect(x, y, width, height), weight: rng.between(1, 3), frame })
    if min(width, height) >= 60 and rng.chance(0.5) {
      fill(edit rng, edit scene, scene.boxes.size - 1)
    }
  }
}

// Some loose boxes and pins. Most of the loose ones are then filled.
fn board(edit rng: random.Rng, count: Size) -> Scene {
  boxes = List.filled_by(count, _ => Rect {
    ..rect(rng.below(500), rng.below(500), rng.between(60, 300), rng.between(60, 300)),
    weight: rng.between(1, 9),
    is_pinned: rng.chance(0.25),
  })

  var scene = Scene { boxes, gap: rng.below(11) }
  for index, box in boxes {
    if not box.is_pinned and rng.chance(0.8) { fill(edit rng, edit scene, index) }
  }

  scene
}

test "a frame and its tidy group give way just like one box with all their weight" (seed: u32) {
  var rng = random.new(seed)
  count = rng.between(2, 8)
  scene = board(edit rng, count)
  merged = List.filled_by(count, box => Rect {
    ..scene.boxes[box],
    weight: (plain.contents(scene, box) + [box]).sum(each => scene.boxes[each].weight),
  })

  layout = separate(scene)
  plain.expect_sound(scene, layout)
  plain.expect_settled(scene, layout)
  expect layout.positions[..count] == separate(Scene { boxes: merged, gap: scene.gap }).positions
  for frame in 0..count { expect plain.is_carried(scene, layout, frame) }
}
