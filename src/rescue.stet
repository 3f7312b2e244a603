// Resolves clashes that earlier separations have boxed in, by lifting one box out and putting it in
// the free spot that's nearest to its home.

import bitset { BitSet }
import ./free_spot { Area, Span, nearest_free }
import ./scene { Axis, Point, Scene }
import ./sweep

// For each box, the boxes that it's the frame of, and the alignments that it's in.
type Ties { contents: List<List<Size>>, alignments: List<List<Size>> }

data Jump { boxes: List<Size>, shift: Point, price: i128 }

// Returns whether it moved anything. Each jump resolves a clash and makes none. Outside frames
// there's always a free spot, so if nothing moves, the clashes there can't be resolved.
internal fn rescue(scene: Scene, edit positions: List<Point>) -> Bool {
  ties = Ties.new(scene)
  var has_moved = false, stuck = BitSet.new()
  for clash in sweep.clashes(scene, positions) {
    if not sweep.is_clash(scene, positions, clash.first, clash.second) { continue }

    var jumps = List<Jump>()
    for box in [clash.first, clash.second] {
      if stuck.has(box) { continue }
      options = jumps_for(scene, ties, positions, box)
      if options.is_empty() { stuck.add(box) }
      jumps.append(options)
    }

    jump = jumps.min_by(each => each.price) else continue
    for box in jump.boxes { positions[box] = positions[box].plus(jump.shift) }
    has_moved = true
  }

  has_moved
}

// A pin may hold a box on one axis through an alignment, and leave it free on the other.
fn jumps_for(scene: Scene, ties: Ties, positions: [Point], box: Size) -> List<Jump> {
  choices: List<List<Axis>> = [[:x, :y], [:x], [:y]]
  choices.filter_map(axes => jump(scene, positions, try ties.moving_with(scene, box, axes), axes))
}

// Finds the best shift that takes some boxes clear of all the others. Returns none if there's no
// such shift, or they're clear already.
fn jump(scene: Scene, positions: [Point], moving: Set<Size>, axes: [Axis]) -> Jump? {
  var obstacles = List<Area>()
  for other in 0..scene.boxes.size {
    if moving.has(other) { continue }
    for box in moving {
      if scene.is_inside(box, other) { continue }
      obstacles.push(Area {
        x: clashing_shifts(scene, positions, box, other, :x),
        y: clashing_shifts(scene, positions, box, other, :y),
      })
    }
  }

  if not obstacles.any(each => each.covers(Point { x: 0, y: 0 })) { return none }
  bounds = Area {
    x: allowed_shifts(scene, positions, moving, axes, :x),
    y: allowed_shifts(scene, positions, moving, axes, :y),
  }

  target = Point {
    x: homeward(scene, positions, moving, :x),
    y: homeward(scene, positions, moving, :y),
  }

  shift = try nearest_free(target, bounds, obstacles)
  var price: i128 = 0
  for box in moving {
    price += scene.boxes[box].cost_at(positions[box].plus(shift))
      - scene.boxes[box].cost_at(positions[box])
  }

  Jump { boxes: moving.keys(), shift, price }
}

fn clashing_shifts(scene: Scene, positions: [Point], box: Size, other: Size, axis: Axis) -> Span {
  distance = positions[other].on(axis) - positions[box].on(axis)
  Span { low: distance - scene.pitch(box, axis), high: distance + scene.pitch(other, axis) }
}

// The shifts that keep the boxes inside any frames that stay behind.
fn allowed_shifts(
  scene: Scene,
  positions: [Point],
  moving: Set<Size>,
  axes: [Axis],
  axis: Axis,
) -> Span {
  if not axes.has(axis) { return Span { low: 0, high: 0 } }

  var allowed = Span { low: Int.min_value(), high: Int.max_value() }
  for box in moving {
    frame = scene.boxes[box].frame else continue
    if moving.has(frame) { continue }
    to_wall = positions[frame].on(axis) - positions[box].on(axis)
    allowed.low = max(allowed.low, to_wall)
    allowed.high = min(allowed.high, to_wall + scene.room(box, frame, axis))
  }

  allowed
}

// The shift that would cost least if nothing were in the way.
fn homeward(scene: Scene, positions: [Point], moving: Set<Size>, axis: Axis) -> Int {
  var pull: i128 = 0, weight: i128 = 0
  for index in moving {
    box = scene.boxes[index]
    pull += i128(box.start(axis) - positions[index].on(axis)) * box.weight
    weight += box.weight
  }

  Int(pull / weight)
}

fn Ties.new(scene: Scene) -> Ties {
  empty = List.filled(scene.boxes.size, List<Size>())
  var ties = Ties { contents: empty, alignments: empty }
  for index, box in scene.boxes {
    if box.frame is some(frame) { ties.contents[frame].push(index) }
  }

  for index, alignment in scene.alignments {
    for box in alignment.boxes { ties.alignments[box].push(index) }
  }

  ties
}

// Returns a box with all that has to follow it along some axes, or none if any of that is pinned.
fn Ties.moving_with(self, scene: Scene, start: Size, axes: [Axis]) -> Set<Size>? {
  var moving = Set<Size>(), followed = Set<Size>(), waiting: List<Size> = [start]
  while waiting.pop() is some(box) {
    if scene.boxes[box].is_pinned { return none }
    if not moving.add(box) { continue }
    waiting.extend(@contents[box])
    for index in @alignments[box] {
      alignment = scene.alignments[index]
      if axes.has(alignment.edge.axis()) and followed.add(index) { waiting.extend(alignment.boxes) }
    }
  }

  moving
}
