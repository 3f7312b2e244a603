// Drawn scenes whose frames have padding, and may grow.

import nudge { Alignment, Edge, Growth, Padding, Rect, Scene, separate }
import random
import ./helpers { inside, rect }
import ./plain

// Boxes in and around each other, many of which are too large for their frames.
fn jumble(edit rng: random.Rng, count: Size, pin_chance: F64) -> Scene {
  var scene = Scene { boxes: [], gap: rng.below(3) }
  for index in 0..count {
    frame: Size? = if index > 0 and rng.chance(0.7) { rng.below(min(index, 4)) } else { none }
    near = if frame is some(outer) {
      scene.boxes[outer]
    } else {
      rect(rng.below(25), rng.below(25), 0, 0)
    }

    most = if index < 4 { 24 } else { 12 }
    scene.boxes.push(Rect {
      ..rect(
        near.x + rng.between(-2, 12),
        near.y + rng.between(-2, 12),
        rng.below(most),
        rng.below(most),
      ),
      weight: if rng.chance(0.2) { rng.between(1, 1_000_000) } else { 1 },
      is_pinned: rng.chance(pin_chance),
      frame,
      padding: Padding {
        left: rng.below(3),
        top: rng.below(3),
        right: rng.below(3),
        bottom: rng.below(3),
      },
      growth: if rng.chance(0.6) { :both } else { Growth.all[rng.below(4)] },
    })
  }

  scene
}

fn align_some(edit rng: random.Rng, edit scene: Scene) {
  for _ in 0..rng.below(4) {
    boxes = List.filled_by(rng.between(1, 3), _ => Size(rng.below(scene.boxes.size)))
    scene.alignments.push(Alignment { edge: Edge.all[rng.below(6)], boxes })
  }
}

fn expect_right(scene: Scene) {
  layout = separate(scene) catch :cannot_align(_) | :cannot_fit(_) {
    expect not plain.can_keep_rules(scene)
    return
  }

  expect plain.can_keep_rules(scene)
  plain.expect_sound(scene, layout)
  plain.expect_settled(scene, layout)
}

test "every rule holds at the new sizes, unless no sizes could keep them" (seed: u32) {
  var rng = random.new(seed)
  for _ in 0..5 {
    var scene = jumble(edit rng, rng.between(2, 10), 0.2)
    align_some(edit rng, edit scene)
    expect_right(scene)
  }
}

// Box 3 has no width, and was kept on its side of box 5, which is 1 wide.
test "a box isn't held back by one that's too thin to clash with it" {
  boxes = [
    Rect { ..rect(26, 10, 11, 14), growth: :both, padding: Padding { left: 2, bottom: 1 } },
    Rect { ..rect(36, 16, 16, 11), is_pinned: true, frame: 0 },
    Rect { ..rect(35, 9, 9, 3), weight: 514_792 },
    Rect { ..rect(34, 16, 0, 11), weight: 573_592, frame: 0 },
    rect(15, 7, 12, 22),
    Rect { ..rect(30, 14, 1, 3), weight: 543_478, frame: 0 },
  ]

  expect_right(Scene { boxes })
}

test "the same goes for larger scenes, which are drawn so that their rules can hold" (seed: u32) {
  var rng = random.new(seed)
  drawn = jumble(edit rng, 20, 0.25)
  var scene = Scene { boxes: [], gap: drawn.gap }
  for index, box in drawn.boxes {
    scene.boxes.push(box)
    if not plain.can_keep_rules(scene) { scene.boxes[index].frame = none }
  }

  align_some(edit rng, edit scene)
  while not plain.can_keep_rules(scene) { _ = scene.alignments.pop() }
  expect_right(scene)
}

test "with no pins or alignments, frames that can all grow one way are left with no clash" (
  seed: u32,
  is_wide: Bool,
) {
  var rng = random.new(seed)
  var scene = jumble(edit rng, rng.between(2, 25), 0.0)
  for index in reverse 0..scene.boxes.size {
    box = scene.boxes[index]
    if box.growth is not :both {
      scene.boxes[index].growth = if is_wide { :width } else { :height }
    }

    // The box has to fit the other way.
    edit outer = scene.boxes[box.frame else continue]
    if is_wide {
      outer.height = max(outer.height, box.height + 4)
    } else {
      outer.width = max(outer.width, box.width + 4)
    }
  }

  layout = separate(scene)
  plain.expect_sound(scene, layout)
  expect layout.unresolved == []
}

// Each frame starts with room for any one of its notes, so it only ever grows to part them.
test "growing to part a group never makes a clash outside it" (seed: u32, is_walled: Bool) {
  var rng = random.new(seed), scene = Scene { boxes: [], gap: 2 }
  for cell in 0..9 {
    (x, y, outer) = (cell % 3 * 30 + rng.below(8), cell / 3 * 30 + rng.below(8), scene.boxes.size)
    scene.boxes.push(Rect {
      ..rect(x, y, 20, 20),
      is_pinned: rng.chance(if is_walled { 0.3 } else { 0.8 }),
      growth: Growth.all[rng.below(4)],
    })

    for _ in 0..rng.below(7) {
      box = rect(x + rng.below(12), y + rng.below(12), rng.between(4, 14), rng.between(4, 14))
      scene.boxes.push(inside(outer, box))
    }
  }

  wall = scene.boxes.size
  if is_walled {
    for edit box in scene.boxes { box.frame = box.frame else wall }
    scene.boxes.push(rect(0, 0, 88, 88))
  }

  layout = separate(scene)
  plain.expect_sound(scene, layout)
  for clash in layout.unresolved {
    frame = scene.boxes[clash.first].frame
    expect (frame else wall) != wall and frame == scene.boxes[clash.second].frame
  }
}

// Whether some places on an axis keep a group in a frame of this length, with each pair in order.
fn fits(lengths: [Int], pairs: [(Size, Size)], room: Int) -> Bool {
  var starts = List.filled(lengths.size, 0)
  for _ in lengths {
    for (a, b) in pairs { starts[b] = max(starts[b], starts[a] + lengths[a]) }
  }

  List.filled_by(lengths.size, box => starts[box] + lengths[box]).all(end => end <= room)
}

// Tries each axis for each pair of notes, whose centers all differ.
fn has_room_in_order(notes: [Rect], side: Int) -> Bool {
  var pairs = List<(Size, Size)>()
  for b in 0..notes.size {
    for a in 0..b { pairs.push((a, b)) }
  }

  for choice in 0..1 << pairs.size {
    var across = List<(Size, Size)>(), down = List<(Size, Size)>()
    for bit, (a, b) in pairs {
      (p, q) = (notes[a], notes[b])
      if ((choice >> bit) & 1) == 0 {
        across.push(if 2 * p.x + p.width < 2 * q.x + q.width { (a, b) } else { (b, a) })
      } else {
        down.push(if 2 * p.y + p.height < 2 * q.y + q.height { (a, b) } else { (b, a) })
      }
    }

    if fits(notes.map(box => Int(box.width)), across, side)
        and fits(notes.map(box => Int(box.height)), down, side) {
      return true
    }
  }

  false
}

fn four_notes(edit rng: random.Rng) -> List<Rect> {
  var columns: List<Int> = [20, 25, 35, 40], rows = copy columns
  rng.shuffle(edit columns)
  rng.shuffle(edit rows)
  List.filled_by(4, index => {
    (across, down) = (rng.between(7, 19), rng.between(7, 19))
    inside(0, rect(columns[index] - across, rows[index] - down, 2 * across, 2 * down))
  })
}

fn grows_for(notes: List<Rect>, is_pinned: Bool) -> Bool {
  scene = Scene { boxes: [Rect { ..rect(0, 0, 60, 60), is_pinned, growth: :both }] + notes }
  layout = separate(scene)
  plain.expect_sound(scene, layout)
  expect layout.unresolved == []
  layout.sizes != plain.sizes(scene)
}

test "a frame doesn't grow if its four notes can be parted in order" (seed: u32, is_pinned: Bool) {
  var rng = random.new(seed)
  for _ in 0..10 {
    notes = four_notes(edit rng)
    expect not (grows_for(notes, is_pinned) and has_room_in_order(notes, 60))
  }
}

// The seed is fixed, since a rare frame is like the one in the next test.
test "it does grow if they can't" {
  var rng = random.new(0)
  for index in 0..2000 {
    notes = four_notes(edit rng)
    expect grows_for(notes, index % 2 == 0) or has_room_in_order(notes, 60)
  }
}

// The frame grows to 82 wide. Note 1 is then clear below note 2, so the two go back toward their
// homes and past each other, and the frame no longer needs the width.
test "a frame gives its growth back if its notes leave it unused on their way home" {
  notes = [rect(26, 12, 28, 26), rect(15, 23, 20, 24), rect(3, 8, 34, 24), rect(19, 22, 32, 36)]
  expect not has_room_in_order(notes, 60)
  expect not grows_for(notes.map(box => inside(0, box)), false)
}

test "a frame that can grow freely parts its group, whatever is pinned in it" (
  seed: u32,
  growth: Growth,
) {
  var rng = random.new(seed)
  for _ in 0..5 {
    frame = Rect {
      ..rect(0, 0, 30, 24),
      is_pinned: true,
      growth: if growth is :fixed { :height } else { growth },
    }

    var scene = Scene { boxes: [frame], gap: 1 }
    for index in 0..9 {
      box = rect(rng.below(20), rng.below(15), rng.between(6, 10), rng.between(3, 9))
      scene.boxes.push(Rect { ..box, frame: 0, is_pinned: index < 4 })
      if index < 4 and not plain.clashes(scene, plain.corners(scene)).is_empty() {
        _ = scene.boxes.pop()
      }
    }

    layout = separate(scene)
    plain.expect_sound(scene, layout)
    expect layout.unresolved == []
  }
}
