// Why, in a scene without frames, a clash that no jump resolves can't be resolved at all.

part of jump

spec fn are_rivals(scene: Scene, positions: [Point], a: Int, b: Int) -> Bool {
  positions.size == scene.boxes.size
    and 0 <= a < positions.size
    and 0 <= b < positions.size
    and a != b
    and scene.lacks_gap(positions, a, b)
}

spec fn has_rivals_in(scene: Scene, positions: [Point], box: Size, boxes: [Size]) -> Bool {
  every other in 0..scene.boxes.size {
    if are_rivals(scene, positions, box, other) { boxes.has(other) }
  }
}

// Whether some boxes clash with none but each other.
spec fn is_island(scene: Scene, positions: [Point], boxes: [Size]) -> Bool {
  every box in boxes { has_rivals_in(scene, positions, box, boxes) }
}

// Whether no pin or alignment stops some boxes from moving along some axes by themselves.
spec fn can_slide(scene: Scene, boxes: [Size], axes: [Axis]) -> Bool {
  (every box in boxes { box < scene.boxes.size and not scene.boxes[box].is_pinned })
    and every set in scene.alignments {
      if axes.has(set.edge.axis()) {
        every a in set.boxes {
          every b in set.boxes { boxes.has(a) == boxes.has(b) }
        }
      }
    }
}

// Whether the moving and the waiting boxes all have to go wherever `start` does.
spec fn all_follow(
  scene: Scene,
  start: Size,
  axes: [Axis],
  moving: Set<Size>,
  waiting: [Size],
) -> Bool {
  if scene.has_no_frames() {
    every boxes: [Size] {
      if boxes.has(start) and can_slide(scene, boxes, axes) {
        (every box in moving { boxes.has(box) }) and every box in waiting { boxes.has(box) }
      }
    }
  }
}

// Whether a box can't slide along an axis without taking along all that it clashes with.
spec fn is_held(scene: Scene, positions: [Point], box: Size, axis: Axis) -> Bool {
  every boxes: [Size] {
    if boxes.has(box) and can_slide(scene, boxes, [axis]) {
      has_rivals_in(scene, positions, box, boxes)
    }
  }
}

internal spec fn is_stuck(scene: Scene, positions: [Point], box: Size) -> Bool {
  is_held(scene, positions, box, :x) and is_held(scene, positions, box, :y)
}

internal spec fn are_futile(found: [Jump]) -> Bool {
  every jump in found { not jump.resolves_a_clash }
}

// The axes of each of the choices in `jumps`.
spec fn axes_of(choice: Int) -> [Axis] {
  if choice == 0 { [:x, :y] } else if choice == 1 { [:x] } else { [:y] }
}

spec fn is_on_island(scene: Scene, positions: [Point], box: Size, choice: Int, size: Int) -> Bool {
  any boxes: [Size] {
    boxes.size == size
      and boxes.has(box)
      and can_slide(scene, boxes, axes_of(choice))
      and is_island(scene, positions, boxes)
  }
}

// Whether each set that has been tried had no clash to get clear of.
internal spec fn Tried.is_futile(self, scene: Scene, positions: [Point]) -> Bool {
  every entry in @sets { is_on_island(scene, positions, entry.0, entry.1, entry.2) }
}

proof fn found_island(scene: Scene, positions: [Point], choice: Int, moving: Set<Size>) {
  require is_closed(scene, moving, axes_of(choice))
  claim if is_island(scene, positions, moving.keys()) {
    every box in moving { is_on_island(scene, positions, box, choice, moving.size) }
  }

  prove can_slide(scene, moving.keys(), axes_of(choice))
}

// What has to move with a box is part of any island that can slide with it. So if the two have the
// same size, then it's all of that island.
proof fn held_by_island(
  scene: Scene,
  positions: [Point],
  box: Size,
  choice: Int,
  moving: Set<Size>,
) {
  require all_follow(scene, box, axes_of(choice), moving, [])
  claim if scene.has_no_frames()
      and 1 <= choice <= 2
      and (is_on_island(scene, positions, box, choice, moving.size)
        or is_on_island(scene, positions, box, 0, moving.size)) {
    is_held(scene, positions, box, if choice == 1 { :x } else { :y })
  }

  prove every island: [Size] {
    if scene.has_no_frames()
        and island.size == moving.size
        and island.has(box)
        and can_slide(scene, island, axes_of(choice))
        and is_island(scene, positions, island) {
      has_rivals_in(scene, positions, box, moving.keys())
    }
  } by {
    pigeonhole(moving.keys(), each => each, island)
  }
}

// Take any other positions that keep the rules. The boxes that have gone as far as a held box has
// can slide together, unless it hasn't moved at all. So they include its rivals.
proof fn rivals_follow(
  scene: Scene,
  positions: [Point],
  other: [Point],
  a: Size,
  b: Size,
  axis: Axis,
) {
  require rules_hold(scene, positions), rules_hold(scene, other)
  require are_rivals(scene, positions, a, b), is_held(scene, positions, a, axis)
  claim travel(positions, other, a, axis) == 0
    or travel(positions, other, a, axis) == travel(positions, other, b, axis)

  spec distance = travel(positions, other, a, axis)
  spec boxes =
    range_list(0, positions.size).filter(box => travel(positions, other, box, axis) == distance)
  prove every box in 0..positions.size {
    boxes.has(box) == (travel(positions, other, box, axis) == distance)
  }

  prove every box in boxes { 0 <= box < positions.size }
  prove distance == 0 or can_slide(scene, boxes, [axis])
}

spec fn travel(from: [Point], to: [Point], box: Int, axis: Axis) -> Int {
  if 0 <= box < min(from.size, to.size) { to[box].on(axis) - from[box].on(axis) } else { 0 }
}

internal proof fn stuck_for_good(scene: Scene, positions: [Point], clash: Clash) {
  require rules_hold(scene, positions), clash.first < clash.second < scene.boxes.size
  require scene.lacks_gap(positions, clash.first, clash.second)
  require is_stuck(scene, positions, clash.first), is_stuck(scene, positions, clash.second)
  claim is_unavoidable(scene, clash)

  prove every other: [Point] {
    if rules_hold(scene, other) { scene.lacks_gap(other, clash.first, clash.second) }
  } by {
    rivals_follow(scene, positions, other, clash.first, clash.second, :x)
    rivals_follow(scene, positions, other, clash.second, clash.first, :x)
    rivals_follow(scene, positions, other, clash.first, clash.second, :y)
    rivals_follow(scene, positions, other, clash.second, clash.first, :y)
  }
}
