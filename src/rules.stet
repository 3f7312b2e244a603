// Checks that pins, alignments and frames hold. What each rule means is in the spec functions
// below.

import ./scene { Alignment, Axis, Clash, Edge, Placement, Point, Problem, Rect, Scene }

pub fn keeps_rules(scene: Scene, positions: [Point]) -> Bool {
  require positions.size == scene.boxes.size
  claim result == rules_hold(scene, positions)

  for index, box in scene.boxes {
    if box.is_pinned and positions[index] != box.home() { return false }
    if box.frame is some(frame) and not is_in_frame(scene, positions, index, frame) { return false }
  }

  scene.alignments.all(set => is_in_line(scene, positions, set))
}

internal fn is_in_line(scene: Scene, positions: [Point], set: Alignment) -> Bool {
  set.boxes.all(
    box => line(scene, positions, box, set.edge) == line(scene, positions, set.boxes[0], set.edge)
  )
}

internal fn is_in_frame(scene: Scene, positions: [Point], box: Size, frame: Size) -> Bool {
  (across, down) = (positions[box].x - positions[frame].x, positions[box].y - positions[frame].y)
  scene.inset(box, frame, :x) <= across <= scene.room(box, frame, :x)
    and scene.inset(box, frame, :y) <= down <= scene.room(box, frame, :y)
}

internal fn line(scene: Scene, positions: [Point], box: Size, edge: Edge) -> Int {
  positions[box].on(edge.axis()) + scene.boxes[box].offset(edge)
}

pub spec fn rules_hold(scene: Scene, positions: [Point]) -> Bool {
  positions.size == scene.boxes.size
    and pins_hold(scene, positions)
    and alignments_hold(scene, positions)
    and frames_hold(scene, positions)
}

// Whether any positions at all keep the rules, wherever they are and whatever they overlap.
pub spec fn can_hold(scene: Scene) -> Bool {
  any positions: [Point] { rules_hold(scene, positions) }
}

// The same at any sizes that a scene allows.
pub spec fn can_grow_to_hold(scene: Scene) -> Bool {
  any grown: Scene {
    any positions: [Point] { is_layout(scene, grown, positions) }
  }
}

// Whether some allowed sizes and positions keep the rules, with every edge at a place that an Int
// can say.
internal spec fn is_layout(given: Scene, grown: Scene, positions: [Point]) -> Bool {
  grown.is_grown_from(given) and rules_hold(grown, positions) and every i, box in grown.boxes {
    positions[i].x + box.width <= Int.max_value() and positions[i].y + box.height <= Int.max_value()
  }
}

pub spec fn is_valid(given: Scene, placed: Placement) -> Bool {
  placed.scene.is_grown_from(given) and rules_hold(placed.scene, placed.positions)
}

// All that an answer has to be, apart from carrying tidy groups.
pub spec fn is_final(scene: Scene, placed: Placement) -> Bool {
  is_valid(scene, placed) and is_snug(scene, placed.scene, placed.positions)
}

pub spec fn is_snug(given: Scene, grown: Scene, positions: [Point]) -> Bool {
  is_snug_on(given, grown, positions, :x) and is_snug_on(given, grown, positions, :y)
}

// Whether no edge of a frame that has grown on an axis could be drawn in, alone or along with other
// frames' edges, without breaking a rule.
internal spec fn is_snug_on(given: Scene, grown: Scene, positions: [Point], axis: Axis) -> Bool {
  every smaller: Scene {
    every moved: [Point] {
      if is_drawn_in(given, smaller, moved, grown, positions, axis) {
        every i, box in smaller.boxes { box.length(axis) == grown.boxes[i].length(axis) }
      }
    }
  }
}

// Whether some allowed sizes and positions keep the rules, with each box's two edges on an axis at
// or inside where they were.
internal spec fn is_drawn_in(
  given: Scene,
  smaller: Scene,
  moved: [Point],
  grown: Scene,
  positions: [Point],
  axis: Axis,
) -> Bool {
  is_layout(given, smaller, moved)
    and grown.boxes.size == moved.size
    and positions.size == moved.size
    and every i, box in smaller.boxes {
      moved[i].on(axis) >= positions[i].on(axis)
        and moved[i].on(axis) + box.length(axis)
          <= positions[i].on(axis) + grown.boxes[i].length(axis)
    }
}

// Whether two boxes lack the gap in all positions that keep the rules.
pub spec fn is_unavoidable(scene: Scene, clash: Clash) -> Bool {
  clash.first < scene.boxes.size and clash.second < scene.boxes.size and every positions: [Point] {
    if rules_hold(scene, positions) { scene.lacks_gap(positions, clash.first, clash.second) }
  }
}

// Whether every clash in some positions is unavoidable.
pub spec fn is_resolved(scene: Scene, positions: [Point]) -> Bool {
  positions.size == scene.boxes.size and every second in 0..scene.boxes.size {
    every first in 0..second {
      if scene.lacks_gap(positions, first, second) {
        is_unavoidable(scene, Clash { first, second })
      }
    }
  }
}

// Whether a refusal names a box that has the kind of trouble that it says.
pub spec fn is_apt(scene: Scene, problem: Problem) -> Bool {
  match problem {
    :no_such_box(box) => box >= scene.boxes.size
      and ((any each in scene.boxes { each.frame == box }) or is_in_a_set(scene, box))
    :inside_itself(box) => scene.is_within(box, box, scene.boxes.size)
    :cannot_align(box) => is_in_a_set(scene, box)
    :cannot_fit(box) => box < scene.boxes.size and scene.boxes[box].frame is not none
  }
}

spec fn is_in_a_set(scene: Scene, box: Size) -> Bool {
  any set in scene.alignments { set.boxes.has(box) }
}

pub spec fn pins_hold(scene: Scene, positions: [Point]) -> Bool {
  every i, box in scene.boxes {
    if box.is_pinned { positions[i].x == box.x and positions[i].y == box.y }
  }
}

pub spec fn alignments_hold(scene: Scene, positions: [Point]) -> Bool {
  every set in scene.alignments { are_in_line(scene, positions, set.boxes, set.edge) }
}

pub spec fn are_in_line(scene: Scene, positions: [Point], boxes: [Size], edge: Edge) -> Bool {
  every a in boxes {
    every b in boxes {
      a < scene.boxes.size
        and b < scene.boxes.size
        and edge_at(scene.boxes[a], positions[a], edge)
          == edge_at(scene.boxes[b], positions[b], edge)
    }
  }
}

pub spec fn frames_hold(scene: Scene, positions: [Point]) -> Bool {
  every box in 0..scene.boxes.size { is_framed(scene, positions, box) }
}

// Whether a box is inside its frame's padding and in any seat, if it has a frame.
pub spec fn is_framed(scene: Scene, positions: [Point], i: Int) -> Bool {
  box = scene.boxes[i]
  if box.frame is some(frame) {
    frame < scene.boxes.size
      and positions[i].x >= positions[frame].x + scene.boxes[frame].padding.left
      and positions[i].y >= positions[frame].y + scene.boxes[frame].padding.top
      and positions[i].x + box.width + scene.boxes[frame].padding.right
        <= positions[frame].x + scene.boxes[frame].width
      and positions[i].y + box.height + scene.boxes[frame].padding.bottom
        <= positions[frame].y + scene.boxes[frame].height
      and if box.seat is some(seat) {
        positions[i].x == positions[frame].x + seat.x
          and positions[i].y == positions[frame].y + seat.y
      }
  }
}

spec fn edge_at(box: Rect, corner: Point, edge: Edge) -> Int {
  match edge {
    :left => corner.x
    :center_x => corner.x + box.width / 2
    :right => corner.x + box.width
    :top => corner.y
    :center_y => corner.y + box.height / 2
    :bottom => corner.y + box.height
  }
}
