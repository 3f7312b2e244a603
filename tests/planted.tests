// Scenes that are made by shaking up a layout, so that every clash is known to be avoidable. The
// package doesn't promise to find every layout, even of a few boxes, and frames.tests has one that
// it misses. These tests show that it finds those of the small scenes that are drawn here.

import nudge { Alignment, Clash, Edge, Layout, Padding, Scene, separate }
import random
import ./helpers { inside, pinned, rect }
import ./plain

fn has_nothing_wrong(scene: Scene) -> Bool {
  corners = plain.corners(scene)
  plain.keeps_rules(scene, corners) and plain.clashes(scene, corners).is_empty()
}

// A frame, and boxes in it, around it and in each other, wherever they happen to fit.
fn planted_scene(edit rng: random.Rng, most_boxes: Size) -> Scene {
  var scene = Scene { boxes: [rect(0, 0, 12, 12)], gap: rng.below(2) }
  for _ in 0..150 {
    if scene.boxes.size == most_boxes { break }
    box = rect(rng.between(-4, 13), rng.between(-4, 13), rng.between(1, 9), rng.between(1, 9))
    frame = if rng.chance(0.6) { 0 } else { rng.below(scene.boxes.size) }
    scene.boxes.push(if rng.chance(0.9) { inside(frame, box) } else { box })
    if not has_nothing_wrong(scene) { _ = scene.boxes.pop() }
  }

  // The boxes then grow, often until they have no room to spare.
  for _ in 0..rng.below(150) {
    var grown = copy scene
    edit box = grown.boxes[rng.below(scene.boxes.size)]
    if rng.chance(0.5) {
      box.width += 1
      box.x -= rng.below(2)
    } else {
      box.height += 1
      box.y -= rng.below(2)
    }

    if grown.boxes[0] == scene.boxes[0] and has_nothing_wrong(grown) { scene = grown }
  }

  for _ in 0..rng.below(40) {
    boxes = List.filled_by(2, _ => Size(rng.below(scene.boxes.size)))
    scene.alignments.push(Alignment { edge: Edge.all[rng.below(6)], boxes })
    if not has_nothing_wrong(scene) { _ = scene.alignments.pop() }
  }

  scene
}

// Pins some boxes where they are, and moves the rest.
fn shaken(edit rng: random.Rng, take scene: Scene) -> Scene {
  for edit box in scene.boxes {
    box.weight = rng.between(1, 3)
    box.is_pinned = rng.chance(0.2)
    if box.is_pinned { continue }
    box.x += rng.between(-5, 5)
    box.y += rng.between(-5, 5)
  }

  scene
}

// Whether a shaken scene can't count on its old layout. That's so if shaking has left a loose frame
// with a group that's tidy in some new way, and that has a part in a pin or an alignment.
fn has_lost_layout(planted: Scene, scene: Scene) -> Bool {
  layout = Layout { positions: plain.corners(planted), sizes: plain.sizes(planted), unresolved: [] }
  plain.tidy_frames(scene).any(frame => {
    is_tied = plain.contents(scene, frame).any(box => {
      scene.boxes[box].is_pinned or scene.alignments.any(set => set.boxes.has(box))
    })

    is_tied and not scene.boxes[frame].is_pinned and not plain.is_carried(scene, layout, frame)
  })
}

test "the search finds a layout for these shaken scenes of three to eight boxes" (seed: u32) {
  var rng = random.new(seed)
  for _ in 0..5 {
    planted = planted_scene(edit rng, rng.between(3, 8))
    scene = shaken(edit rng, planted)
    layout = separate(scene)
    plain.expect_sound(scene, layout)
    expect layout.unresolved == [] or has_lost_layout(planted, scene)
  }
}

test "it also does if their frames have all the padding that there is room for" (seed: u32) {
  var rng = random.new(seed)
  var planted = planted_scene(edit rng, rng.between(3, 8))
  for edit box in planted.boxes {
    box.padding = Padding { left: 99, top: 99, right: 99, bottom: 99 }
  }

  for box in copy planted.boxes {
    edit frame = planted.boxes[box.frame else continue]
    frame.padding = Padding {
      left: min(frame.padding.left, box.x - frame.x),
      top: min(frame.padding.top, box.y - frame.y),
      right: min(frame.padding.right, frame.x + frame.width - box.x - box.width),
      bottom: min(frame.padding.bottom, frame.y + frame.height - box.y - box.height),
    }
  }

  scene = shaken(edit rng, planted)
  layout = separate(scene)
  plain.expect_sound(scene, layout)
  plain.expect_settled(scene, layout)
  expect layout.unresolved == [] or has_lost_layout(planted, scene)
}

test "it also does on a large board, where another clash can't be resolved" (seed: u32) {
  var rng = random.new(seed)
  planted = planted_scene(edit rng, 8)
  var scene = shaken(edit rng, planted)

  first = scene.boxes.size
  scene.boxes.extend([pinned(rect(500, 0, 9, 9)), pinned(rect(505, 0, 9, 9))])
  for index in 0..30 { scene.boxes.push(rect(index * 8, 500, 9, 9)) }

  layout = separate(scene)
  plain.expect_sound(scene, layout)
  expect layout.unresolved == [Clash { first, second: first + 1 }]
    or has_lost_layout(planted, Scene { ..scene, boxes: scene.boxes[..first] })
}
