// Slow, obvious versions of the rules, written from the specification. They call nothing of the
// package's.

import nudge { Clash, Edge, Extent, Layout, Padding, Point, Rect, Scene }

pub fn rect(x: Int, y: Int, width: Int, height: Int) -> Rect { Rect { x, y, width, height } }

pub fn pinned(box: Rect) -> Rect { Rect { ..box, is_pinned: true } }

pub fn inside(frame: Size, box: Rect) -> Rect { Rect { ..box, frame } }

pub fn padded(each: Int, box: Rect) -> Rect {
  Rect { ..box, padding: Padding { left: each, top: each, right: each, bottom: each } }
}

pub fn corners(scene: Scene) -> List<Point> { scene.boxes.map(box => Point { x: box.x, y: box.y }) }

pub fn sizes(scene: Scene) -> List<Extent> {
  scene.boxes.map(box => Extent { width: box.width, height: box.height })
}

// Measures the space between every two boxes.
pub fn clashes(scene: Scene, positions: [Point]) -> List<Clash> {
  var found = List<Clash>()
  for first, a in scene.boxes {
    for second in first + 1..scene.boxes.size {
      (b, p, q) = (scene.boxes[second], positions[first], positions[second])
      sideways = max(q.x - p.x - a.width, p.x - q.x - b.width)
      vertical = max(q.y - p.y - a.height, p.y - q.y - b.height)
      if max(sideways, vertical) < scene.gap
          and not holds(scene, first, second)
          and not holds(scene, second, first) {
        found.push(Clash { first, second })
      }
    }
  }

  found
}

fn holds(scene: Scene, outer: Size, inner: Size) -> Bool {
  scene.boxes[inner].frame is some(frame) and (frame == outer or holds(scene, outer, frame))
}

// The rules that every answer has to keep.
pub fn expect_sound(scene: Scene, layout: Layout) {
  expect layout.positions.size == scene.boxes.size and layout.sizes == sizes(scene)
  expect layout.unresolved == clashes(scene, layout.positions)
  expect keeps_rules(scene, layout.positions)
}

pub fn keeps_rules(scene: Scene, positions: [Point]) -> Bool {
  for index, box in scene.boxes {
    if box.is_pinned and positions[index] != Point { x: box.x, y: box.y } { return false }
    frame = box.frame else continue
    (at, corner, outer) = (positions[index], positions[frame], scene.boxes[frame])
    if at.x - corner.x < outer.padding.left
        or at.y - corner.y < outer.padding.top
        or corner.x + outer.width - (at.x + box.width) < outer.padding.right
        or corner.y + outer.height - (at.y + box.height) < outer.padding.bottom {
      return false
    }
  }

  scene.alignments.all(set => {
    lines = set.boxes.map(box => line(scene.boxes[box], positions[box], set.edge))
    lines.min() == lines.max()
  })
}

// Whether any positions keep the pins, alignments and frames. Every loose box starts far up and to
// the left, and goes right or down only as far as a rule forces it. If the rules can hold at all,
// then they do after a round for each box, as in Bellman and Ford's algorithm.
pub fn can_keep_rules(scene: Scene) -> Bool {
  far = Point { x: -(1 << 50), y: -(1 << 50) }
  var at = scene.boxes.map(box => if box.is_pinned { Point { x: box.x, y: box.y } } else { far })
  for _ in scene.boxes {
    for index, box in scene.boxes {
      frame = box.frame else continue
      outer = scene.boxes[frame]
      at[index] = Point {
        x: max(at[index].x, at[frame].x + outer.padding.left),
        y: max(at[index].y, at[frame].y + outer.padding.top),
      }

      at[frame] = Point {
        x: max(at[frame].x, at[index].x + box.width + outer.padding.right - outer.width),
        y: max(at[frame].y, at[index].y + box.height + outer.padding.bottom - outer.height),
      }
    }

    for set in scene.alignments {
      furthest = set.boxes.map(box => line(scene.boxes[box], at[box], set.edge)).max() else continue
      for box in set.boxes {
        lag = furthest - line(scene.boxes[box], at[box], set.edge)
        if set.edge is :left | :center_x | :right { at[box].x += lag } else { at[box].y += lag }
      }
    }
  }

  keeps_rules(scene, at)
}

fn line(box: Rect, at: Point, edge: Edge) -> Int {
  match edge {
    :left => at.x
    :center_x => (2 * at.x + box.width).floor_div(2)
    :right => at.x + box.width
    :top => at.y
    :center_y => (2 * at.y + box.height).floor_div(2)
    :bottom => at.y + box.height
  }
}

// The sum of weight × distance².
pub fn cost(scene: Scene, positions: [Point]) -> Int {
  var total = 0
  for index, box in scene.boxes {
    total += box.weight
      * ((positions[index].x - box.x).pow(2) + (positions[index].y - box.y).pow(2))
  }

  total
}

pub fn spots(layout: Layout) -> List<(Int, Int)> {
  layout.positions.map(point => (point.x, point.y))
}

// No box could go home, or take a step toward it, without breaking a rule or making a new clash.
pub fn expect_settled(scene: Scene, layout: Layout) {
  for index, box in scene.boxes {
    at = layout.positions[index]
    for step in [
      Point { x: box.x, y: box.y },
      Point { ..at, x: at.x + (box.x - at.x).sign() },
      Point { ..at, y: at.y + (box.y - at.y).sign() },
    ] {
      if step == at { continue }
      var moved = copy layout.positions
      moved[index] = step
      expect not keeps_rules(scene, moved)
        or clashes(scene, moved).any(clash => not layout.unresolved.has(clash))
    }
  }
}

// Whether pins and alignments leave two boxes no way to move apart.
pub fn are_locked(scene: Scene, clash: Clash) -> Bool {
  axes: List<List<Edge>> = [[:left, :center_x, :right], [:top, :center_y, :bottom]]
  axes.all(edges => {
    // Boxes with the same label can only move together. All that's pinned has one label.
    var labels =
      List.filled_by(scene.boxes.size, box => if scene.boxes[box].is_pinned { -1 } else { box })
    for set in scene.alignments.filter(each => edges.has(each.edge)) {
      for box in set.boxes {
        (from, to) = (labels[box], labels[set.boxes[0]])
        labels = labels.map(label => if label == from { to } else { label })
      }
    }

    labels[clash.first] == labels[clash.second]
  })
}
