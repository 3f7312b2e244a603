// Drawn boards whose frames hold tidy groups, and overlap each other.

import nudge { Alignment, Edge, Growth, Layout, Padding, Rect, Scene, separate }
import random
import ./helpers { growing, rect }
import ./plain

// Fills a frame with up to nine boxes, each somewhere in its own cell. Some are frames in turn.
fn fill(edit rng: random.Rng, edit scene: Scene, frame: Size) {
  padding = Padding {
    left: rng.below(9),
    top: rng.below(9),
    right: rng.below(9),
    bottom: rng.below(9),
  }

  scene.boxes[frame].padding = padding
  scene.boxes[frame].growth = Growth.all[rng.below(4)]
  (outer, side, is_neat) = (scene.boxes[frame], rng.between(1, 3), rng.chance(0.3))
  across = (outer.width - padding.left - padding.right + scene.gap) / side
  down = (outer.height - padding.top - padding.bottom + scene.gap) / side
  for cell in 0..side * side {
    if cell > 0 and rng.chance(0.5) { continue }
    (width, height) = (rng.between(1, across - scene.gap), rng.between(1, down - scene.gap))
    indent = if is_neat { 0 } else { rng.between(0, across - scene.gap - width) }
    x = outer.x + padding.left + cell % side * across + indent
    y = outer.y + padding.top + cell / side * down + rng.between(0, down - scene.gap - height)
    scene.boxes.push(Rect { ..rect(x, y, width, height), weight: rng.between(1, 3), frame })
    if min(width, height) >= 60 and rng.chance(0.5) {
      fill(edit rng, edit scene, scene.boxes.size - 1)
    }
  }
}

// Some loose boxes and pins. Most of the loose ones are then filled.
fn board(edit rng: random.Rng, count: Size) -> Scene {
  boxes = List.filled_by(count, _ => Rect {
    ..rect(rng.below(500), rng.below(500), rng.between(60, 300), rng.between(60, 300)),
    weight: rng.between(1, 9),
    is_pinned: rng.chance(0.25),
  })

  var scene = Scene { boxes, gap: rng.below(11) }
  for index, box in boxes {
    if not box.is_pinned and rng.chance(0.8) { fill(edit rng, edit scene, index) }
  }

  scene
}

test "a frame and its tidy group give way just like one box with all their weight" (seed: u32) {
  var rng = random.new(seed)
  count = rng.between(2, 8)
  scene = board(edit rng, count)
  merged = List.filled_by(count, box => Rect {
    ..scene.boxes[box],
    weight: (plain.contents(scene, box) + [box]).sum(each => scene.boxes[each].weight),
  })

  layout = separate(scene)
  plain.expect_sound(scene, layout)
  plain.expect_settled(scene, layout)
  expect layout.positions[..count] == separate(Scene { boxes: merged, gap: scene.gap }).positions
  for frame in 0..count { expect plain.is_carried(scene, layout, frame) }
}

// Aligns some pairs that are already in line, after giving a few boxes a loose twin to be in line
// with.
fn align_some(edit rng: random.Rng, edit scene: Scene) {
  for _ in 0..rng.below(4) {
    twin = Rect { ..scene.boxes[rng.below(scene.boxes.size)], frame: none }
    shift = rng.between(-400, 400)
    scene.boxes.push(
      if rng.chance(0.5) {
        Rect { ..twin, x: twin.x + shift }
      } else {
        Rect { ..twin, y: twin.y + shift }
      }
    )
  }

  (corners, sizes) = (plain.corners(scene), plain.sizes(scene))
  for b in 0..corners.size {
    for a in 0..b {
      for edge in Edge.all {
        if plain.line(sizes[a], corners[a], edge) == plain.line(sizes[b], corners[b], edge)
            and rng.chance(0.4) {
          scene.alignments.push(Alignment { edge, boxes: [a, b] })
        }
      }
    }
  }
}

// A board that starts in line, with pins and alignments anywhere. Some boxes then get a clashing
// copy, which makes their groups untidy.
fn tied_board(edit rng: random.Rng) -> Scene {
  var scene = board(edit rng, rng.between(2, 5))
  for edit box in scene.boxes {
    if rng.chance(0.05) { box.is_pinned = true }
  }

  align_some(edit rng, edit scene)
  for _ in 0..rng.below(3) { scene.boxes.push(scene.boxes[rng.below(scene.boxes.size)]) }
  scene
}

test "a push never rearranges a tidy group, whatever is pinned or aligned" (seed: u32) {
  var rng = random.new(seed)
  scene = tied_board(edit rng)
  layout = separate(scene)
  plain.expect_sound(scene, layout)
  plain.expect_settled(scene, layout)
  expect_carried(scene, layout)
}

fn expect_carried(scene: Scene, layout: Layout) {
  for frame in plain.tidy_frames(scene) {
    expect plain.is_carried(scene, layout, frame) or plain.shift(scene, layout, frame) == (0, 0)
  }
}

// The same, with alignments that start out of line, and with a frame around some of it.
fn ragged_board(edit rng: random.Rng) -> Scene {
  var scene = tied_board(edit rng)
  for _ in 0..rng.below(4) {
    boxes = List.filled_by(2, _ => Size(rng.below(scene.boxes.size)))
    scene.alignments.push(Alignment { edge: Edge.all[rng.below(6)], boxes })
  }

  outer = scene.boxes.size
  for edit box in scene.boxes {
    if box.frame is none and rng.chance(0.3) { box.frame = outer }
  }

  scene.boxes.push(Rect { ..rect(0, 0, 600, 600), is_pinned: rng.chance(0.5), growth: :both })
  scene
}

fn expect_carried_if_possible(seed: u32) {
  var rng = random.new(seed)
  scene = ragged_board(edit rng)
  layout = separate(scene) catch :cannot_align(_) | :cannot_fit(_) {
    expect not plain.can_keep_rules(scene)
    return
  }

  plain.expect_sound(scene, layout)
  plain.expect_settled(scene, layout)
  fixed = Scene { ..scene, boxes: scene.boxes.map(box => growing(:fixed, box)) }
  if plain.can_keep_rules(fixed, plain.tidy_frames(scene)) { expect_carried(scene, layout) }
}

test "frames that are lined up or brought in take their groups along, if they all can" (seed: u32) {
  expect_carried_if_possible(seed)
}

// Each has a frame that would move to be lined up, but that stays at home after all.
test "a note isn't carried anywhere by a frame that doesn't move" {
  expect_carried_if_possible(each(1811, 2523, 6144))
}
