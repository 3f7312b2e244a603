// Drawn boards of full frames, in which some notes have grown.

import nudge { Alignment, Layout, Rect, Scene, separate }
import random
import ./helpers { frame, note, rect }
import ./plain

// Adds a frame that can't grow, with a grid of notes and little room to spare. Returns its index.
fn add_grid(edit rng: random.Rng, edit scene: Scene, x: Int, rows: Int) -> Size {
  (outer, columns) = (scene.boxes.size, rng.between(1, 3))
  (width, height) = (10 + columns * 110 + rng.below(2) * 20, 10 + rows * 70 + rng.below(2) * 20)
  scene.boxes.push(Rect { ..frame(:fixed, x, 0, width, height), is_pinned: rng.chance(0.5) })
  for cell in 0..rows * columns {
    (left, top) = (10 + cell / rows * 110, 10 + cell % rows * 70)
    var box = Rect { ..note(outer, x + left, top, 100, 60), weight: rng.between(1, 3) }
    if rng.chance(0.2) { box.height = min(rng.between(60, 130), height - 10 - top) }
    if rng.chance(0.1) { box.width = min(rng.between(100, 170), width - 10 - left) }
    scene.boxes.push(box)
  }

  outer
}

// Two boxes far from all the rest, whose clash is easy to resolve.
fn add_far_pair(edit scene: Scene) {
  scene.boxes.extend([rect(9000, 9000, 100, 60), rect(9080, 9000, 100, 60)])
}

// Expects that some frames' notes are wholly parted, or have fewer clashes among them than they
// had, or else have kept their places.
fn expect_kept_unless_better(scene: Scene, layout: Layout, frames: [Size]) {
  notes = frames.flat_map(outer => plain.contents(scene, outer))
  before = nudge.clashes(scene).count(clash => notes.has(clash.first) and notes.has(clash.second))
  after = layout.unresolved.count(clash => notes.has(clash.first) and notes.has(clash.second))
  expect after == 0 or after < before or frames.all(outer => plain.is_carried(scene, layout, outer))
}

test "a group is only rearranged for fewer clashes, even if its frame is pushed" (seed: u32) {
  var rng = random.new(seed), scene = Scene { boxes: [], gap: 10 }
  frames =
    List.filled_by(3, index => add_grid(edit rng, edit scene, index * 1000, rng.between(2, 5)))
  for outer in frames {
    box = scene.boxes[outer]
    stranger = rect(box.x + rng.between(-100, 200), rng.between(-100, 200), 100, 100)
    scene.boxes.push(Rect { ..stranger, is_pinned: not box.is_pinned and rng.chance(0.5) })
  }

  layout = separate(scene)
  plain.expect_sound(scene, layout)
  for outer in frames { expect_kept_unless_better(scene, layout, [outer]) }
  expect layout.unresolved.all(clash => scene.boxes[clash.second].frame is not none)
}

test "so are groups whose notes are aligned from frame to frame" (seed: u32) {
  var rng = random.new(seed), scene = Scene { boxes: [], gap: 10 }
  rows = rng.between(2, 5)
  frames = List.filled_by(2, index => add_grid(edit rng, edit scene, index * 1000, rows))
  for row in 1..=rows {
    scene.alignments.push(Alignment { edge: :top, boxes: frames.map(outer => Size(outer + row)) })
  }

  add_far_pair(edit scene)
  layout = separate(scene)
  plain.expect_sound(scene, layout)
  expect_kept_unless_better(scene, layout, frames)
  expect layout.unresolved.all(clash => scene.boxes[clash.second].frame is not none)
}
