// Why, in a scene without frames, a clash that no jump resolves can't be resolved at all.

part of jump

spec fn are_rivals(scene: Scene, positions: [Point], a: Int, b: Int) -> Bool {
  positions.size == scene.boxes.size
    and 0 <= a < positions.size
    and 0 <= b < positions.size
    and a != b
    and scene.lacks_gap(positions, a, b)
}

spec fn has_rivals_in(scene: Scene, positions: [Point], box: Size, boxes: [Size]) -> Bool {
  every other in 0..scene.boxes.size {
    if are_rivals(scene, positions, box, other) { boxes.has(other) }
  }
}

// Whether some boxes clash with none but each other.
spec fn is_island(scene: Scene, positions: [Point], boxes: [Size]) -> Bool {
  every box in boxes { has_rivals_in(scene, positions, box, boxes) }
}

// Whether no pin or alignment stops some boxes from moving along some axes by themselves.
spec fn can_slide(scene: Scene, boxes: [Size], axes: [Axis]) -> Bool {
  (every box in boxes { box < scene.boxes.size and not scene.boxes[box].is_pinned })
    and every set in scene.alignments {
      if axes.has(set.edge.axis()) {
        every a in set.boxes {
          every b in set.boxes { boxes.has(a) == boxes.has(b) }
        }
      }
    }
}

// Whether the moving and the waiting boxes all have to go wherever `start` does.
spec fn all_follow(
  scene: Scene,
  start: Size,
  axes: [Axis],
  moving: Set<Size>,
  waiting: [Size],
) -> Bool {
  if scene.has_no_frames() {
    every boxes: [Size] {
      if boxes.has(start) and can_slide(scene, boxes, axes) {
        (every box in moving { boxes.has(box) }) and every box in waiting { boxes.has(box) }
      }
    }
  }
}
