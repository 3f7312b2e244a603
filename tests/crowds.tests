// Scenes that mix pins, weights, alignments and frames, and have little room.

import nudge { Alignment, Edge, Growth, Padding, Rect, Scene, separate }
import random
import ./helpers { inside, pinned, rect }
import ./plain

fn crowd(edit rng: random.Rng, count: Size) -> Scene {
  boxes = List.filled_by(count, _ => Rect {
    ..rect(rng.below(30), rng.below(30), rng.below(16), rng.below(16)),
    weight: if rng.chance(0.2) { rng.between(1, 1_000_000) } else { 1 },
    is_pinned: rng.chance(0.3),
  })

  Scene { boxes, gap: rng.below(3) }
}

fn is_answered(scene: Scene) -> Bool {
  _ = separate(scene) catch :cannot_align(_) | :cannot_fit(_) { return false }
  true
}

// Aligns some pairs, leaving out any that no positions could keep.
fn align_some(edit rng: random.Rng, edit scene: Scene) {
  for _ in 0..rng.below(8) {
    boxes = List.filled_by(2, _ => Size(rng.below(scene.boxes.size)))
    scene.alignments.push(Alignment { edge: Edge.all[rng.below(6)], boxes })
    can_hold = plain.can_keep_rules(scene)
    expect is_answered(scene) == can_hold
    if not can_hold { _ = scene.alignments.pop() }
  }
}

// The separations that are chosen first hold more boxes in the slot than it has room for.
test "a box that's trapped between pins jumps out" {
  pins = [pinned(rect(-50, 0, 50, 10)), pinned(rect(40, 0, 50, 10))]
  loose =
    [(15, 10), (0, 30), (5, 10), (40, 25), (-10, 10)].map(((x, width)) => rect(x, 0, width, 10))
  scene = Scene {
    boxes: pins + loose,
    alignments: [Alignment { edge: :top, boxes: [0, 1, 2, 3, 4, 5, 6] }],
  }

  layout = separate(scene)
  plain.expect_sound(scene, layout)
  expect layout.unresolved == []
}

test "a box that's pushed the long way round comes back" {
  scene = Scene {
    boxes: [
      pinned(rect(-50, 0, 50, 10)),
      pinned(rect(35, 0, 50, 10)),
      rect(40, 0, 25, 10),
      rect(10, 0, 10, 10),
      rect(25, 0, 15, 10),
      rect(-5, 0, 20, 10),
    ],
    alignments: [Alignment { edge: :top, boxes: [0, 1, 2, 3, 4, 5] }],
  }

  layout = separate(scene)
  plain.expect_sound(scene, layout)
  expect layout.unresolved == []

  // This one is first pushed out past the far pin, and then comes back to the near side.
  expect layout.positions[2].x >= 85
}

test "a frame that's half full has room for its group" (seed: u32) {
  var rng = random.new(seed), scene = Scene { boxes: [pinned(rect(0, 0, 400, 300))] }
  for _ in 0..12 {
    scene.boxes.push(
      inside(0, rect(rng.below(300), rng.below(240), rng.between(80, 99), rng.between(45, 60)))
    )
  }

  layout = separate(scene)
  plain.expect_sound(scene, layout)
  expect layout.unresolved == []
}

test "without frames, only what pins and alignments lock is left" (seed: u32) {
  var rng = random.new(seed)
  var scene = crowd(edit rng, 12)
  align_some(edit rng, edit scene)
  layout = separate(scene)
  plain.expect_sound(scene, layout)
  plain.expect_settled(scene, layout)
  expect layout.unresolved.all(clash => plain.are_locked(scene, clash))
}

fn expect_rules_with_frames(seed: u32) {
  var rng = random.new(seed)
  var scene = crowd(edit rng, 3)
  for edit frame in scene.boxes {
    (frame.width, frame.height) = (frame.width + 15, frame.height + 15)
  }

  for _ in 0..9 {
    index = rng.below(scene.boxes.size)
    frame = scene.boxes[index]
    (width, height) = (rng.below(frame.width * 2 / 3 + 1), rng.below(frame.height * 2 / 3 + 1))
    box = rect(
      frame.x + rng.below(frame.width - width + 1),
      frame.y + rng.below(frame.height - height + 1),
      width,
      height,
    )
    scene.boxes.push(inside(index, Rect { ..box, is_pinned: rng.chance(0.1) }))
  }

  align_some(edit rng, edit scene)
  layout = separate(scene)
  plain.expect_sound(scene, layout)
  plain.expect_settled(scene, layout)
}

test "with frames too, every rule holds" (seed: u32) { expect_rules_with_frames(seed) }

// An alignment deep inside a frame keeps its group from its places. It was seated 1 off them.
test "a group that can't keep its places isn't held in other ones" {
  expect_rules_with_frames(3_637_366_396)
}

test "notes of one size fill a frame that has exactly enough room" (seed: u32) {
  var rng = random.new(seed)
  var scene = Scene {
    boxes: [pinned(rect(0, 0, 430, 200)), inside(0, pinned(rect(0, 0, 100, 60)))],
    gap: 10,
  }

  for _ in 0..11 {
    scene.boxes.push(inside(0, rect(rng.below(330), rng.below(140), 100, 60)))
  }

  layout = separate(scene)
  plain.expect_sound(scene, layout)
  expect layout.unresolved == []
}

test "an answer with nothing left in it comes back unchanged" (seed: u32) {
  var rng = random.new(seed)
  var scene = crowd(edit rng, 10)
  for edit box in scene.boxes { box.is_pinned = false }
  first = separate(scene)
  for index, at in first.positions { (scene.boxes[index].x, scene.boxes[index].y) = (at.x, at.y) }
  expect separate(scene) == first
}

test "a row of notes that have all grown keeps its order" (seed: u32, is_framed: Bool) {
  var rng = random.new(seed), scene = Scene { boxes: [] }
  for index in 0..12 {
    width = rng.between(60, 140)
    scene.boxes.push(Rect {
      ..rect(index * 50 - width / 2, 0, width, 60),
      frame: if is_framed { 12 } else { none },
    })
  }

  if is_framed {
    scene.boxes.push(pinned(rect(-2000, 0, 4000, 70)))
  } else {
    scene.alignments.push(Alignment { edge: :top, boxes: List.filled_by(12, box => Size(box)) })
  }

  layout = separate(scene)
  expect layout.unresolved == [] and layout.positions[..12].map(at => at.x).is_sorted()
}

// The frames are tight, so that many of these scenes only just hold, or only just fail to.
test "a scene is refused exactly if its rules contradict each other" (seed: u32) {
  var rng = random.new(seed)
  for _ in 0..20 {
    var scene = Scene { boxes: [], gap: rng.below(2) }
    for index in 0..rng.between(2, 7) {
      frame: Size? = if index > 0 and rng.chance(0.5) { rng.below(index) } else { none }
      most = if frame is some(outer) { scene.boxes[outer] } else { rect(0, 0, 12, 12) }
      (width, height) = (most.width - rng.between(-1, 8), most.height - rng.below(4))
      scene.boxes.push(Rect {
        ..rect(rng.below(5), rng.below(5), max(width, 0), max(height, 0)),
        is_pinned: rng.chance(0.25),
        frame,
      })
    }

    for _ in 0..rng.below(4) {
      boxes = List.filled_by(rng.between(2, 3), _ => Size(rng.below(scene.boxes.size)))
      scene.alignments.push(Alignment { edge: Edge.all[rng.below(6)], boxes })
    }

    if plain.can_keep_rules(scene) {
      plain.expect_sound(scene, separate(scene))
    } else {
      expect not is_answered(scene)
    }
  }
}

// A length of any scale, and often at the very end of that scale.
fn any_length(edit rng: random.Rng) -> Int {
  most = [1, 3, 1000, 125_000_000, 1_000_000_000][rng.below(5)]
  if rng.chance(0.5) { most - rng.below(2) } else { rng.between(0, most) }
}

// The solver's forces are floats, and no proof says that their errors can't make it panic or loop.
test "a scene that mixes the largest numbers with the smallest is answered" (seed: u32) {
  var rng = random.new(seed)
  var scene = Scene { boxes: [], gap: any_length(edit rng) }
  for index in 0..14 {
    var box = Rect {
      x: any_length(edit rng) - any_length(edit rng),
      y: any_length(edit rng) - any_length(edit rng),
      width: any_length(edit rng),
      height: any_length(edit rng),
      weight: [1, 3, 999_999, 1_000_000][rng.below(4)],
      is_pinned: rng.chance(0.2),
    }

    if index > 0 and rng.chance(0.3) {
      frame = rng.below(index)
      box.width = rng.between(0, scene.boxes[frame].width)
      box.height = rng.between(0, scene.boxes[frame].height)
      box = inside(frame, Rect { ..box, is_pinned: false })
    }

    scene.boxes.push(box)
  }

  align_some(edit rng, edit scene)
  plain.expect_sound(scene, separate(scene))
}

// A frame's pull on its corners adds the largest forces of all.
test "so is one whose frames have padding, and grow" (seed: u32) {
  var rng = random.new(seed)
  var scene = Scene { boxes: [], gap: any_length(edit rng) }
  for index in 0..14 {
    (left, top) = (any_length(edit rng), any_length(edit rng))
    scene.boxes.push(Rect {
      x: any_length(edit rng) - any_length(edit rng),
      y: any_length(edit rng) - any_length(edit rng),
      width: any_length(edit rng),
      height: any_length(edit rng),
      weight: [1, 3, 999_999, 1_000_000][rng.below(4)],
      is_pinned: rng.chance(0.2),
      frame: if index > 0 and rng.chance(0.7) { rng.below(min(index, 5)) } else { none },
      padding: Padding { left, top, right: any_length(edit rng), bottom: any_length(edit rng) },
      growth: if rng.chance(0.8) { :both } else { Growth.all[rng.below(4)] },
    })

    if not plain.can_keep_rules(scene) { scene.boxes[index].frame = none }
  }

  align_some(edit rng, edit scene)
  plain.expect_sound(scene, separate(scene))
}
