// Why a jump keeps the rules: the boxes that move are loose, take their groups and their aligned
// sets with them, and stay within the frames that they leave behind.

part of jump

internal spec fn may_shift(
  scene: Scene,
  positions: [Point],
  moving: Set<Size>,
  shift: Point,
) -> Bool {
  positions.size == scene.boxes.size
    and are_loose(scene, moving)
    and has_contents(scene, moving, [])
    and (shift.x == 0 or splits_no_set(scene, moving, :x))
    and (shift.y == 0 or splits_no_set(scene, moving, :y))
    and every box in moving {
      (shift.x == 0
          or stays_framed(scene, positions, moving, box, :x, Span { low: shift.x, high: shift.x }))
        and (shift.y == 0
          or stays_framed(scene, positions, moving, box, :y, Span { low: shift.y, high: shift.y }))
    }
}

spec fn is_shifted(before: [Point], after: [Point], moving: Set<Size>, shift: Point) -> Bool {
  after.size == before.size and every i, at in after {
    if moving.has(i) {
      at.x == before[i].x + shift.x and at.y == before[i].y + shift.y
    } else {
      at == before[i]
    }
  }
}

// Whether some boxes can move along some axes, and leave behind nothing that's tied to them.
internal spec fn is_closed(scene: Scene, moving: Set<Size>, axes: [Axis]) -> Bool {
  are_loose(scene, moving)
    and has_contents(scene, moving, [])
    and every axis in axes { splits_no_set(scene, moving, axis) }
}

spec fn are_loose(scene: Scene, moving: Set<Size>) -> Bool {
  every box in moving { box < scene.boxes.size and not scene.boxes[box].is_pinned }
}

// Whether all that's in a moving frame is moving too, or is waiting to be added.
spec fn has_contents(scene: Scene, moving: Set<Size>, waiting: [Size]) -> Bool {
  every i, box in scene.boxes {
    if box.frame is some(frame) and moving.has(frame) { moving.has(i) or waiting.has(i) }
  }
}

// The same for the boxes of the sets that have been followed.
spec fn has_sets(scene: Scene, followed: Set<Size>, moving: Set<Size>, waiting: [Size]) -> Bool {
  every i, set in scene.alignments {
    if followed.has(i) {
      every box in set.boxes { moving.has(box) or waiting.has(box) }
    }
  }
}

spec fn follows_sets_of(scene: Scene, box: Size, followed: Set<Size>, axes: [Axis]) -> Bool {
  every i, set in scene.alignments {
    if axes.has(set.edge.axis()) and set.boxes.has(box) { followed.has(i) }
  }
}

spec fn splits_no_set(scene: Scene, moving: Set<Size>, axis: Axis) -> Bool {
  every set in scene.alignments {
    if set.edge.axis() == axis {
      every a in set.boxes {
        every b in set.boxes { moving.has(a) == moving.has(b) }
      }
    }
  }
}

// Whether every shift in a span keeps a box inside its frame, if that stays behind.
spec fn stays_framed(
  scene: Scene,
  positions: [Point],
  moving: Set<Size>,
  box: Size,
  axis: Axis,
  shifts: Span,
) -> Bool {
  if scene.boxes.get(box)?.frame is some(frame) and not moving.has(frame) {
    box < positions.size
      and frame < positions.size
      and frame < scene.boxes.size
      and positions[box].on(axis) + shifts.low
        >= positions[frame].on(axis) + scene.inset(box, frame, axis)
      and positions[box].on(axis) + shifts.high
        <= positions[frame].on(axis) + scene.room(box, frame, axis)
  }
}
