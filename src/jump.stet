// Lifts a box out, with all that's tied to it, and finds the free spot that's nearest to its home.

import ./free_spot { Area, Span, nearest_free }
import ./rules { is_unavoidable, rules_hold }
import ./scene { Axis, Clash, Point, Scene }
import ./ties { Ties }

part proofs/jump, proofs/stuck

const no_shift = Span { low: 0, high: 0 }

// The sets that have been tried at the present positions, so that a long aligned row isn't tried
// again for each of its boxes. A box's set is part of any set that has the box, so its size
// identifies it.
internal type Tried { sets: Set<(Size, Int, Size)> = Set() }

internal fn Tried.new() -> Tried { Tried {} }

// After a jump, its boxes clash with none of the others, and every rule still holds.
internal data Jump { boxes: Set<Size>, shift: Point, price: i128, resolves_a_clash: Bool }

internal fn shift_together(edit positions: [Point], moving: Set<Size>, shift: Point) {
  claim is_shifted(old positions, positions, moving, shift)
  claim every scene: Scene {
    if rules_hold(scene, old positions) and may_shift(scene, old positions, moving, shift) {
      rules_hold(scene, positions)
    }
  }

  for box in moving {
    invariant every i, at in positions {
      moves = moving.has(i) and not _rest.has(i)
      at.x == (old positions)[i].x + (if moves { shift.x } else { 0 })
        and at.y == (old positions)[i].y + (if moves { shift.y } else { 0 })
    }

    positions[box] = positions[box].plus(shift)
  }
}

// Returns the best jump in any direction, and the best along each axis. A box that's aligned on one
// axis can leave its set behind if it keeps to the other.
internal fn jumps(
  scene: Scene,
  ties: Ties,
  positions: [Point],
  box: Size,
  edit tried: Tried,
) -> List<Jump> {
  proved require ties.are_of(scene) and positions.size == scene.boxes.size
  claim every jump in result { may_shift(scene, positions, jump.boxes, jump.shift) }

  // If none of them helps, then nothing would.
  spec was_futile = scene.has_no_frames() and (old tried).is_futile(scene, positions)
  claim if was_futile and are_futile(result) {
    tried.is_futile(scene, positions) and is_stuck(scene, positions, box)
  }

  var found = List<Jump>(), most: Size? = none
  choices: List<List<Axis>> = [[:x, :y], [:x], [:y]]
  for choice, axes in choices {
    invariant if was_futile and are_futile(found) {
      tried.is_futile(scene, positions)
        and (if most is some(size) { is_on_island(scene, positions, box, 0, size) })
        and (choice <= 1 or is_held(scene, positions, box, :x))
        and (choice <= 2 or is_held(scene, positions, box, :y))
    }

    moving = moving_with(scene, ties, box, axes) else continue
    proof held_by_island(scene, positions, box, choice, moving)
    if moving.size == most { continue }  // These same boxes have had the run of both axes.
    if axes.size == 2 { most = moving.size }
    if tried.sets.has((box, choice, moving.size)) { continue }
    spec earlier = tried
    for each in moving {
      invariant every entry in tried.sets {
        earlier.sets.has(entry)
          or (moving.has(entry.0) and entry.1 == choice and entry.2 == moving.size)
      }

      tried.sets.add((each, choice, moving.size))
    }

    proof found_island(scene, positions, choice, moving)
    if best_jump(scene, positions, moving, axes) is some(jump) { found.push(jump) }
  }

  found
}

// Returns the shift to the best free spot that's within `reach` of home on both axes. Unlike
// `jumps`, it's quick in a crowd, where the nearest free spot may be far away.
internal fn step_aside(scene: Scene, positions: [Point], moving: Set<Size>, reach: Int) -> Point? {
  proved require is_closed(scene, moving, [:x, :y]) and positions.size == scene.boxes.size
  claim if result is some(shift) { may_shift(scene, positions, moving, shift) }

  target = homeward(scene, positions, moving)
  searched = allowed_area(scene, positions, moving, Axis.all).near(target, reach)
  if searched.is_empty() { return none }
  nearest_free(target, searched, obstacles(scene, positions, moving, moving, searched))
}

// Returns the shift to the topmost free spot in a frame, and the leftmost of those. The lifted
// boxes, which include the moving ones, aren't in the way.
internal fn first_fit(
  scene: Scene,
  positions: [Point],
  moving: Set<Size>,
  lifted: Set<Size>,
) -> Point? {
  proved require is_closed(scene, moving, [:x, :y]) and positions.size == scene.boxes.size
  claim if result is some(shift) { may_shift(scene, positions, moving, shift) }

  bounds = allowed_area(scene, positions, moving, Axis.all)

  // From this far above, one step down is further than any step across a frame.
  target = Point { x: bounds.x.low, y: bounds.y.low - (1 << 60) }
  nearest_free(target, bounds, obstacles(scene, positions, moving, lifted, bounds))
}

fn best_jump(scene: Scene, positions: [Point], moving: Set<Size>, axes: [Axis]) -> Jump? {
  proved require is_closed(scene, moving, axes) and positions.size == scene.boxes.size
  claim if result is some(jump) { may_shift(scene, positions, jump.boxes, jump.shift) }

  // With no frame to stop them, boxes that clash with others can always get clear.
  claim if scene.has_no_frames()
      and axes.size > 0
      and not is_island(scene, positions, moving.keys()) {
    result is some(jump) and jump.resolves_a_clash
  }

  bounds = allowed_area(scene, positions, moving, axes)
  target = homeward(scene, positions, moving)

  // If staying put is possible, then the best spot is no further from the target than that.
  resolves_a_clash =
    not obstacles(scene, positions, moving, moving, Area { x: no_shift, y: no_shift }).is_empty()
  searched = if resolves_a_clash {
    bounds
  } else {
    bounds.near(target, target.x.abs() + target.y.abs())
  }

  // Wherever a frame is clear, so is its group.
  var outermost = copy moving
  outermost.retain(box => not (scene.boxes[box].frame is some(frame) and moving.has(frame)))
  shift =
    try nearest_free(target, searched, obstacles(scene, positions, outermost, moving, searched))
  Jump { boxes: moving, shift, price: price_of(scene, positions, moving, shift), resolves_a_clash }
}

// How much a shift adds to the cost.
internal fn price_of(scene: Scene, positions: [Point], moving: Set<Size>, shift: Point) -> i128 {
  var price: i128 = 0
  for box in moving {
    price += scene.boxes[box].cost_at(positions[box].plus(shift))
      - scene.boxes[box].cost_at(positions[box])
  }

  price
}

// The shifts in an area at which a moving box would clash with one that hasn't been lifted out.
fn obstacles(
  scene: Scene,
  positions: [Point],
  moving: Set<Size>,
  lifted: Set<Size>,
  area: Area,
) -> List<Area> {
  proved require positions.size == scene.boxes.size
  spec is_watching = area.x.has(0) and area.y.has(0)
  claim if is_watching and result.is_empty() {
    every box in moving { has_rivals_in(scene, positions, box, lifted.keys()) }
  }

  var found = List<Area>()
  for box in moving {
    for other in 0..scene.boxes.size {
      invariant if is_watching and found.is_empty() {
        every i in 0..other { lifted.has(i) or not are_rivals(scene, positions, box, i) }
      }

      obstacle = Area {
        x: clashing_shifts(scene, positions, box, other, :x),
        y: clashing_shifts(scene, positions, box, other, :y),
      }

      if obstacle.blocks_some_of(area)
          and not lifted.has(other)
          and not scene.is_inside(box, other) {
        found.push(obstacle)
      }
    }
  }

  found
}

fn clashing_shifts(scene: Scene, positions: [Point], box: Size, other: Size, axis: Axis) -> Span {
  distance = positions[other].on(axis) - positions[box].on(axis)
  Span { low: distance - scene.pitch(box, axis), high: distance + scene.pitch(other, axis) }
}

// The shifts that keep the boxes inside any frames that stay behind.
fn allowed_area(scene: Scene, positions: [Point], moving: Set<Size>, axes: [Axis]) -> Area {
  Area {
    x: allowed_shifts(scene, positions, moving, axes, :x),
    y: allowed_shifts(scene, positions, moving, axes, :y),
  }
}

fn allowed_shifts(
  scene: Scene,
  positions: [Point],
  moving: Set<Size>,
  axes: [Axis],
  axis: Axis,
) -> Span {
  claim if axes.has(axis) {
    every box in moving { stays_framed(scene, positions, moving, box, axis, result) }
  } else {
    result == no_shift
  }

  claim if axes.has(axis) and scene.has_no_frames() { result.is_endless() }

  if not axes.has(axis) { return no_shift }

  var allowed = Span { low: Int.min_value(), high: Int.max_value() }
  for box in moving {
    frame = scene.boxes[box].frame else continue
    if moving.has(frame) { continue }
    to_corner = positions[frame].on(axis) - positions[box].on(axis)
    allowed.low = max(allowed.low, to_corner + scene.inset(box, frame, axis))
    allowed.high = min(allowed.high, to_corner + scene.room(box, frame, axis))
  }

  allowed
}

// The shift that would cost least if nothing were in the way.
fn homeward(scene: Scene, positions: [Point], moving: Set<Size>) -> Point {
  Point {
    x: homeward_on(scene, positions, moving, :x),
    y: homeward_on(scene, positions, moving, :y),
  }
}

fn homeward_on(scene: Scene, positions: [Point], moving: Set<Size>, axis: Axis) -> Int {
  var pull: i128 = 0, weight: i128 = 0
  for index in moving {
    box = scene.boxes[index]
    pull += i128(box.start(axis) - positions[index].on(axis)) * box.weight
    weight += box.weight
  }

  Int(pull / weight)
}

// Returns a box with all that has to follow it along some axes, or none if any of that is pinned.
internal fn moving_with(scene: Scene, ties: Ties, start: Size, axes: [Axis]) -> Set<Size>? {
  proved require ties.are_of(scene)
  claim if result is some(found) { is_closed(scene, found, axes) and found.has(start) }

  // It takes along nothing that it doesn't have to.
  claim if scene.has_no_frames() {
    every boxes: [Size] {
      if boxes.has(start) and can_slide(scene, boxes, axes) {
        result is some(found) and every box in found { boxes.has(box) }
      }
    }
  }

  var moving = Set<Size>(), followed = Set<Size>(), waiting: List<Size> = [start]
  while waiting.pop() is some(box) {
    invariant are_loose(scene, moving) and has_contents(scene, moving, waiting)
    invariant has_sets(scene, followed, moving, waiting)
    invariant every each in moving { follows_sets_of(scene, each, followed, axes) }
    invariant moving.has(start) or waiting.has(start)
    invariant all_follow(scene, start, axes, moving, waiting)

    if scene.boxes[box].is_pinned { return none }
    if not moving.add(box) { continue }
    waiting.extend(ties.contents[box])
    if scene.boxes[box].frame is some(frame) and scene.boxes[box].seat is not none {
      waiting.push(frame)
    }

    for done, index in ties.alignments[box] {
      invariant moving.has(start) or waiting.has(start)
      invariant all_follow(scene, start, axes, moving, waiting)
      invariant has_contents(scene, moving, waiting) and has_sets(scene, followed, moving, waiting)
      invariant every each in moving { each == box or follows_sets_of(scene, each, followed, axes) }
      invariant every i in ties.alignments[box][..done] {
        i < scene.alignments.size
          and (followed.has(i) or not axes.has(scene.alignments[i].edge.axis()))
      }

      alignment = scene.alignments[index]
      if axes.has(alignment.edge.axis()) and followed.add(index) { waiting.extend(alignment.boxes) }
    }
  }

  moving
}
