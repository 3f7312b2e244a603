// Checks that the frames that have grown are snug.

import ./rules { is_drawn_in, is_snug, is_valid, line }
import ./scene { Edge, Placement, Point, Scene }

// Returns the frames that have grown, and have an edge that could be drawn in.
internal fn slack_frames(given: Scene, placed: Placement) -> List<Size> {
  claim if is_valid(given, placed) and result.is_empty() {
    is_snug(given, placed.scene, placed.positions)
  }

  (left, right) = (held_edges(given, placed, :left), held_edges(given, placed, :right))
  (top, bottom) = (held_edges(given, placed, :top), held_edges(given, placed, :bottom))
  List
    .filled_by(given.boxes.size, box => Size(box))
    .filter(box => not (left[box] and right[box] and top[box] and bottom[box]))
}

// For each box, whether something keeps one of its edges from being drawn in. That's its given
// size, a pin, or another held edge that it's aligned with or that touches its padding.
fn held_edges(given: Scene, placed: Placement, edge: Edge) -> List<Bool> {
  require not edge.is_center()
  claim if is_valid(given, placed) { are_held(given, placed, edge, result) }

  var is_held = List.filled_by(given.boxes.size, box => {
    placed.scene.boxes[box].length(edge.axis()) == given.boxes[box].length(edge.axis())
      or (given.boxes[box].is_pinned and edge is :left | :top)
  })

  // Each pass but the last finds one more, so this ends.
  loop {
    invariant if is_valid(given, placed) { are_held(given, placed, edge, is_held) }

    before = copy is_held
    for index, box in given.boxes {
      frame = box.frame else continue
      if is_held[index] and touches_padding(placed, index, frame, edge) { is_held[frame] = true }
    }

    for set in given.alignments {
      if set.edge != edge or not set.boxes.any(box => is_held[box]) { continue }
      for box in set.boxes { is_held[box] = true }
    }

    if is_held == before { return is_held }
  }
}

fn touches_padding(placed: Placement, box: Size, frame: Size, edge: Edge) -> Bool {
  (scene, positions) = (placed.scene, placed.positions)
  distance = line(scene, positions, box, edge) - line(scene, positions, frame, edge)
  if edge is :left | :top {
    distance == scene.boxes[frame].padding.before(edge.axis())
  } else {
    -distance == scene.boxes[frame].padding.after(edge.axis())
  }
}

// Whether some boxes have an edge where it was, however the frames' edges are drawn in.
spec fn are_held(given: Scene, placed: Placement, edge: Edge, is_held: [Bool]) -> Bool {
  is_held.size == given.boxes.size and every smaller: Scene {
    every moved: [Point] {
      if is_drawn_in(given, smaller, moved, placed.scene, placed.positions, edge.axis()) {
        every i, box in smaller.boxes {
          if is_held[i] {
            moved[i].on(edge.axis()) + box.offset(edge)
              == placed.positions[i].on(edge.axis()) + placed.scene.boxes[i].offset(edge)
          }
        }
      }
    }
  }
}
