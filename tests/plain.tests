// Slow, obvious versions of the rules, written from the specification. They call nothing of the
// package's.

import nudge { Alignment, Clash, Edge, Extent, Layout, Padding, Point, Rect, Scene }

// A scene with x and y swapped, so that its columns are rows.
pub fn turned(scene: Scene) -> Scene {
  boxes = scene.boxes.map(box => Rect {
    ..box,
    x: box.y,
    y: box.x,
    width: box.height,
    height: box.width,
    padding: Padding {
      left: box.padding.top,
      top: box.padding.left,
      right: box.padding.bottom,
      bottom: box.padding.right,
    },
    growth: match box.growth {
      :width => :height
      :height => :width
      else => box.growth
    },
  })

  alignments =
    scene.alignments.map(set => Alignment { ..set, edge: Edge.all[(Int(set.edge) + 3) % 6] })
  Scene { boxes, gap: scene.gap, alignments }
}

pub fn corners(scene: Scene) -> List<Point> { scene.boxes.map(box => Point { x: box.x, y: box.y }) }

pub fn sizes(scene: Scene) -> List<Extent> {
  scene.boxes.map(box => Extent { width: box.width, height: box.height })
}

pub fn clashes(scene: Scene, positions: [Point]) -> List<Clash> {
  clashes_at(scene, positions, sizes(scene))
}

// Measures the space between every two boxes.
fn clashes_at(scene: Scene, positions: [Point], extents: [Extent]) -> List<Clash> {
  var found = List<Clash>()
  for first, a in extents {
    for second in first + 1..scene.boxes.size {
      (b, p, q) = (extents[second], positions[first], positions[second])
      sideways = max(q.x - p.x - a.width, p.x - q.x - b.width)
      vertical = max(q.y - p.y - a.height, p.y - q.y - b.height)
      if max(sideways, vertical) < scene.gap
          and not holds(scene, first, second)
          and not holds(scene, second, first) {
        found.push(Clash { first, second })
      }
    }
  }

  found
}

fn holds(scene: Scene, outer: Size, inner: Size) -> Bool {
  scene.boxes[inner].frame is some(frame) and (frame == outer or holds(scene, outer, frame))
}

// The rules that every answer has to keep.
pub fn expect_sound(scene: Scene, layout: Layout) {
  expect layout.positions.size == scene.boxes.size and layout.sizes.size == scene.boxes.size
  expect layout.unresolved == clashes_at(scene, layout.positions, layout.sizes)
  expect keeps_rules_at(scene, layout.positions, layout.sizes)
  if keeps_rules(scene, corners(scene)) {
    expect layout.unresolved.size < clashes(scene, corners(scene)).size
      or (layout.positions == corners(scene) and layout.sizes == sizes(scene))
  }

  for box, given in sizes(scene) {
    (at, size) = (layout.positions[box], layout.sizes[box])
    if size.width != given.width {
      expect size.width > given.width and may_widen(scene, box)
      expect_snug(
        scene,
        layout,
        box,
        Extent { ..size, width: size.width - 1 },
        Point { ..at, x: at.x + 1 },
      )
    }

    if size.height != given.height {
      expect size.height > given.height and may_deepen(scene, box)
      expect_snug(
        scene,
        layout,
        box,
        Extent { ..size, height: size.height - 1 },
        Point { ..at, y: at.y + 1 },
      )
    }
  }
}

// A smaller size breaks a rule, whether the box's corner stays or is drawn in.
fn expect_snug(scene: Scene, layout: Layout, box: Size, smaller: Extent, drawn_in: Point) {
  var changed = copy layout
  changed.sizes[box] = smaller
  expect not keeps_rules_at(scene, changed.positions, changed.sizes)
  changed.positions[box] = drawn_in
  expect not keeps_rules_at(scene, changed.positions, changed.sizes)
}

fn may_widen(scene: Scene, box: Size) -> Bool {
  scene.boxes[box].growth is :width | :both and is_free_frame(scene, box, :center_x)
}

fn may_deepen(scene: Scene, box: Size) -> Bool {
  scene.boxes[box].growth is :height | :both and is_free_frame(scene, box, :center_y)
}

fn is_free_frame(scene: Scene, box: Size, center: Edge) -> Bool {
  scene.boxes.any(each => each.frame == box)
    and not scene.alignments.any(set => set.edge == center and set.boxes.has(box))
}

pub fn keeps_rules(scene: Scene, positions: [Point]) -> Bool {
  keeps_rules_at(scene, positions, sizes(scene))
}

fn keeps_rules_at(scene: Scene, positions: [Point], extents: [Extent]) -> Bool {
  for index, box in scene.boxes {
    if box.is_pinned and positions[index] != Point { x: box.x, y: box.y } { return false }
    frame = box.frame else continue
    (at, corner, padding) = (positions[index], positions[frame], scene.boxes[frame].padding)
    (inner, outer) = (extents[index], extents[frame])
    if at.x - corner.x < padding.left
        or at.y - corner.y < padding.top
        or corner.x + outer.width - (at.x + inner.width) < padding.right
        or corner.y + outer.height - (at.y + inner.height) < padding.bottom {
      return false
    }
  }

  scene.alignments.all(set => {
    lines = set.boxes.map(box => line(extents[box], positions[box], set.edge))
    lines.min() == lines.max()
  })
}

// Whether any positions and allowed sizes keep the pins, alignments and frames. Every loose box
// starts far up and to the left, and each of its corners goes right or down only as far as a rule
// forces it. If the rules can hold at all, then they do after a round for each corner, as in
// Bellman and Ford's algorithm. The `carriers` also have to keep their boxes' places in them.
pub fn can_keep_rules(scene: Scene, carriers: [Size] = []) -> Bool {
  away = Point { x: -(1 << 50), y: -(1 << 50) }
  var at = scene.boxes.map(box => if box.is_pinned { Point { x: box.x, y: box.y } } else { away })
  var ends = copy at, extents = sizes(scene)
  for _ in 0..2 * scene.boxes.size + 1 {
    for index, box in scene.boxes {
      frame = box.frame else continue
      padding = scene.boxes[frame].padding
      push_to(edit at[index], at[frame].x + padding.left, at[frame].y + padding.top)
      push_to(edit ends[frame], ends[index].x + padding.right, ends[index].y + padding.bottom)
      if not carriers.has(frame) { continue }
      (across, down) = (box.x - scene.boxes[frame].x, box.y - scene.boxes[frame].y)
      push_to(edit at[index], at[frame].x + across, at[frame].y + down)
      push_to(edit at[frame], at[index].x - across, at[index].y - down)
    }

    for set in scene.alignments {
      is_far = set.edge is :right | :bottom
      edit corners = if is_far { ends } else { at }
      lines = set.boxes.map(
        box => line(
          if is_far { Extent { width: 0, height: 0 } } else { sizes(scene)[box] },
          corners[box],
          set.edge,
        )
      )
      furthest = lines.max() else continue
      for index, box in set.boxes {
        if set.boxes[..index].has(box) { continue }
        lag = furthest - lines[index]
        if set.edge is :left | :center_x | :right {
          corners[box].x += lag
        } else {
          corners[box].y += lag
        }
      }
    }

    for index, box in scene.boxes {
      push_to(edit ends[index], at[index].x + box.width, at[index].y + box.height)
      if not may_widen(scene, index) { at[index].x = ends[index].x - box.width }
      if not may_deepen(scene, index) { at[index].y = ends[index].y - box.height }
      extents[index] = Extent {
        width: ends[index].x - at[index].x,
        height: ends[index].y - at[index].y,
      }
    }
  }

  layout = Layout { positions: at, sizes: extents, unresolved: [] }
  keeps_rules_at(scene, at, extents) and carriers.all(frame => is_carried(scene, layout, frame))
}

fn push_to(edit corner: Point, x: Int, y: Int) {
  corner = Point { x: max(corner.x, x), y: max(corner.y, y) }
}

pub fn line(size: Extent, at: Point, edge: Edge) -> Int {
  match edge {
    :left => at.x
    :center_x => (2 * at.x + size.width).floor_div(2)
    :right => at.x + size.width
    :top => at.y
    :center_y => (2 * at.y + size.height).floor_div(2)
    :bottom => at.y + size.height
  }
}

// The sum of weight × distance².
pub fn cost(scene: Scene, positions: [Point]) -> Int {
  var total = 0
  for index, box in scene.boxes {
    total += box.weight
      * ((positions[index].x - box.x).pow(2) + (positions[index].y - box.y).pow(2))
  }

  total
}

// The tops that cost least for a column between two walls. With the lengths above each note taken
// away, they're the closest rising sequence to the homes, whose formula is the largest of the least
// weighted means of the runs around a note.
pub fn best_tops(notes: [Rect], gap: Int, ceiling: Int, floor: Int) -> List<F64> {
  above = List.filled_by(notes.size + 1, rank => notes[..rank].sum(box => box.height + gap))
  List.filled_by(notes.size, rank => {
    var best = F64(ceiling)
    for first in 0..=rank {
      var least = F64(floor + gap - above[notes.size]), pull = 0, weight = 0
      for last in first..notes.size {
        pull += notes[last].weight * (notes[last].y - above[last])
        weight += notes[last].weight
        if last >= rank { least = min(least, F64(pull) / F64(weight)) }
      }

      best = max(best, least)
    }

    best + F64(above[rank])
  })
}

// Whether a frame may grow in height, and its group stands in columns.
pub fn has_columns(scene: Scene, frame: Size) -> Bool {
  (outer, group) = (scene.boxes[frame], scene.boxes.filter(box => box.frame == frame))
  for index, a in group {
    if a.x < outer.x + outer.padding.left
        or a.x + a.width > outer.x + outer.width - outer.padding.right
        or group[..index].any(b => {
          max(a.x - b.x - b.width, b.x - a.x - a.width) < scene.gap and (a.x != b.x or a.y == b.y)
        }) {
      return false
    }
  }

  may_deepen(scene, frame)
}

// Whether a box's move takes it beside or past another in its column.
fn breaks_column(scene: Scene, layout: Layout, box: Size, to: Point) -> Bool {
  frame = scene.boxes[box].frame else return false
  has_columns(scene, frame) and List.filled_by(scene.boxes.size, other => other).any(other => {
    (a, b, at) = (scene.boxes[box], scene.boxes[other], layout.positions[other])
    b.frame == frame
      and b.x == a.x
      and ((a.y < b.y and to.y + layout.sizes[box].height + scene.gap > at.y)
        or (b.y < a.y and at.y + layout.sizes[other].height + scene.gap > to.y))
  })
}

// Whether a box's move takes it level with or past another cell of its table.
fn breaks_table(scene: Scene, layout: Layout, box: Size, to: Point) -> Bool {
  var cells = Set.of([box]), used = Set<Size>()
  for _ in scene.alignments {
    for index, set in scene.alignments {
      if set.edge is not :left | :top or not set.boxes.any(each => cells.has(each)) { continue }
      cells.extend(set.boxes)
      used.add(index)
    }
  }

  used.size >= 3 and cells.any(other => {
    (a, b, at) = (scene.boxes[box], scene.boxes[other], layout.positions[other])
    (a.x != b.x and (to.x - at.x).sign() != (Int(a.x) - b.x).sign())
      or (a.y != b.y and (to.y - at.y).sign() != (Int(a.y) - b.y).sign())
  })
}

pub fn turned_layout(take layout: Layout) -> Layout {
  for edit at in layout.positions { (at.x, at.y) = (at.y, at.x) }
  for edit size in layout.sizes { (size.width, size.height) = (size.height, size.width) }
  layout
}

// All that's inside a box, at any depth.
pub fn contents(scene: Scene, frame: Size) -> List<Size> {
  List.filled_by(scene.boxes.size, box => Size(box)).filter(box => holds(scene, frame, box))
}

// The frames whose groups are tidy.
pub fn tidy_frames(scene: Scene) -> List<Size> {
  found = clashes(scene, corners(scene))
  List
    .filled_by(scene.boxes.size, box => Size(box))
    .filter(frame => scene.boxes.any(box => box.frame == frame) and is_tidy(scene, found, frame))
}

fn is_tidy(scene: Scene, found: [Clash], frame: Size) -> Bool {
  outer = scene.boxes[frame]
  for index, box in scene.boxes {
    if box.frame != frame { continue }
    if box.x < outer.x + outer.padding.left
        or box.y < outer.y + outer.padding.top
        or box.x + box.width > outer.x + outer.width - outer.padding.right
        or box.y + box.height > outer.y + outer.height - outer.padding.bottom
        or found.any(clash => clash.first == index and scene.boxes[clash.second].frame == frame)
        or not is_tidy(scene, found, index) {
      return false
    }
  }

  true
}

pub fn shift(scene: Scene, layout: Layout, box: Size) -> (Int, Int) {
  (layout.positions[box].x - scene.boxes[box].x, layout.positions[box].y - scene.boxes[box].y)
}

// Whether all that's in a frame has moved just as the frame has.
pub fn is_carried(scene: Scene, layout: Layout, frame: Size) -> Bool {
  contents(scene, frame).all(box => shift(scene, layout, box) == shift(scene, layout, frame))
}

// The same for just the boxes that are directly in it.
fn keeps_places(scene: Scene, layout: Layout, frame: Size) -> Bool {
  contents(scene, frame).all(box => {
    scene.boxes[box].frame != frame or shift(scene, layout, box) == shift(scene, layout, frame)
  })
}

// No box could go home, or take a step toward it, without breaking a rule, making a new clash or
// going beside or past another in its column, row or table. A frame that has moved only goes back
// along with its tidy group, and isn't tried if a rule kept it from carrying all of that. The same
// goes for a group that still has a clash, and has kept its places.
pub fn expect_settled(scene: Scene, layout: Layout) {
  expect_groups_settled(scene, layout)
  jammed = layout.unresolved
    .flat_map(clash => [clash.first, clash.second].filter_map(box => scene.boxes[box].frame))
    .filter(frame => keeps_places(scene, layout, frame))
  carriers = (tidy_frames(scene) + jammed).filter(frame => shift(scene, layout, frame) != (0, 0))
  for index, box in scene.boxes {
    if carriers.any(frame => holds(scene, frame, index)) { continue }
    if carriers.has(index) and not is_carried(scene, layout, index) { continue }
    at = layout.positions[index]
    load = if carriers.has(index) { contents(scene, index) } else { [] }
    for step in [
      Point { x: box.x, y: box.y },
      Point { ..at, x: at.x + (box.x - at.x).sign() },
      Point { ..at, y: at.y + (box.y - at.y).sign() },
    ] {
      if step == at { continue }
      var moved = copy layout.positions
      moved[index] = step
      for each in load {
        moved[each] = Point { x: moved[each].x + step.x - at.x, y: moved[each].y + step.y - at.y }
      }

      expect not keeps_rules_at(scene, moved, layout.sizes)
        or clashes_at(scene, moved, layout.sizes).any(clash => not layout.unresolved.has(clash))
        or breaks_table(scene, layout, index, step)
        or (step.y != at.y and breaks_column(scene, layout, index, step))
        or (step.x != at.x and breaks_column(turned(scene), turned_layout(layout), index, Point {
          x: step.y,
          y: step.x,
        }))
    }
  }
}

// Nor could all that's in a frame go home together, where the frame is at home itself.
fn expect_groups_settled(scene: Scene, layout: Layout) {
  for frame in tidy_frames(scene).filter(each => shift(scene, layout, each) == (0, 0)) {
    var moved = copy layout.positions
    for box in contents(scene, frame) { moved[box] = corners(scene)[box] }
    expect moved == layout.positions
      or not keeps_rules_at(scene, moved, layout.sizes)
      or clashes_at(scene, moved, layout.sizes).any(clash => not layout.unresolved.has(clash))
  }
}

// Whether pins and alignments leave two boxes no way to move apart.
pub fn are_locked(scene: Scene, clash: Clash) -> Bool {
  axes: List<List<Edge>> = [[:left, :center_x, :right], [:top, :center_y, :bottom]]
  axes.all(edges => {
    // Boxes with the same label can only move together. All that's pinned has one label.
    var labels =
      List.filled_by(scene.boxes.size, box => if scene.boxes[box].is_pinned { -1 } else { box })
    for set in scene.alignments.filter(each => edges.has(each.edge)) {
      for box in set.boxes {
        (from, to) = (labels[box], labels[set.boxes[0]])
        labels = labels.map(label => if label == from { to } else { label })
      }
    }

    labels[clash.first] == labels[clash.second]
  })
}
