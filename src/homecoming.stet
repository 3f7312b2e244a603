// Settling slides a box along one axis at a time and keeps it on its side of each neighbor. So a
// corner can keep it from a home that's free, and a light box that's backed by a wall or a pin can
// hold off a heavy one. This stage puts a box straight back, and has lighter ones step out of its
// way.

import ./held { Held }
import ./jump { moving_with, price_of, shift_together, step_aside }
import ./rules { keeps_rules, rules_hold }
import ./scene { Axis, Point, Scene }
import ./sweep
import ./ties { Ties }

// Returns whether it moved anything. Each move lowers the cost, and makes no clash.
internal fn send_home(scene: Scene, ties: Ties, edit positions: List<Point>, held: Held) -> Bool {
  proved require ties.are_of(scene) and rules_hold(scene, positions)
  claim rules_hold(scene, positions)
  claim result or positions == old positions

  var has_moved = false
  for box, squatters in squatters_by_home(scene, positions) {
    if not looks_worthwhile(scene, positions, box, squatters) { continue }
    moved = with_box_at_home(scene, ties, positions, box) else continue
    if held.forbids(scene, positions, moved) { continue }
    (positions, has_moved) = (moved, true)
  }

  has_moved
}

// Boxes that have stepped aside can end up on each other's homes, so that none can go back alone.
// This sends a whole group back, if its frame is at home. Returns whether it moved anything.
internal fn send_groups_home(
  scene: Scene,
  ties: Ties,
  edit positions: List<Point>,
  held: Held,
) -> Bool {
  proved require rules_hold(scene, positions)
  claim rules_hold(scene, positions)
  claim result or positions == old positions

  var has_moved = false
  for frame, box in scene.boxes {
    if positions[frame] != box.home() { continue }
    away = ties.within(frame).filter(each => positions[each] != scene.boxes[each].home())
    if away.is_empty() { continue }

    var moved = copy positions
    for each in away { moved[each] = scene.boxes[each].home() }
    if keeps_rules(scene, moved)
        and not makes_a_clash(scene, positions, moved, away)
        and not held.forbids(scene, positions, moved) {
      (positions, has_moved) = (moved, true)
    }
  }

  has_moved
}

fn makes_a_clash(scene: Scene, before: [Point], after: [Point], movers: [Size]) -> Bool {
  for box in movers {
    for other in 0..scene.boxes.size {
      if sweep.is_new_clash(scene, before, after, box, other) { return true }
    }
  }

  false
}

// What others may pay in all for a box to go home. A smaller gain isn't worth a change of
// neighbors.
fn budget(scene: Scene, positions: [Point], box: Size) -> i128 {
  scene.boxes[box].cost_at(positions[box]) / 2
}

// Trying a box takes a look at the whole scene, so this rules out most of them first. At best, a
// squatter would end up just clear of the box, on the side that's nearest to its own home.
fn looks_worthwhile(scene: Scene, positions: [Point], box: Size, squatters: [Size]) -> Bool {
  owner = scene.boxes[box]
  var least_price: i128 = 0
  for index in squatters {
    squatter = scene.boxes[index]
    if squatter.is_pinned or squatter.weight >= owner.weight { return false }
    depth = max(0, min(depth_at_home(scene, box, index, :x), depth_at_home(scene, box, index, :y)))
    least_price += i128(depth) * depth * squatter.weight - squatter.cost_at(positions[index])
  }

  least_price <= budget(scene, positions, box)
}

// The shortest move on an axis that would part two boxes that are at home.
fn depth_at_home(scene: Scene, a: Size, b: Size, axis: Axis) -> Int {
  distance = Int(scene.boxes[b].start(axis)) - scene.boxes[a].start(axis)
  min(scene.pitch(a, axis) - distance, scene.pitch(b, axis) + distance)
}

fn with_box_at_home(scene: Scene, ties: Ties, positions: [Point], box: Size) -> List<Point>? {
  proved require ties.are_of(scene)
  claim if result is some(moved) { rules_hold(scene, moved) }

  (load, way_home) = (seated_in(scene, ties, box), scene.boxes[box].home().minus(positions[box]))
  var moved = copy positions, price = price_of(scene, positions, load, way_home)
  shift_together(edit moved, load, way_home)
  moved[box] = scene.boxes[box].home()
  if not keeps_rules(scene, moved) { return none }

  for other in 0..scene.boxes.size {
    if not sweep.is_new_clash(scene, positions, moved, box, other) { continue }
    moving = try moving_with(scene, ties, other, Axis.all)
    if moving.has(box) { return none }

    // The reach is enough to get to any side of the box.
    reach = max(
      scene.pitch(box, :x) + scene.pitch(other, :x),
      scene.pitch(box, :y) + scene.pitch(other, :y),
    )
    shift = try step_aside(scene, moved, moving, reach)
    price += price_of(scene, moved, moving, shift)
    shift_together(edit moved, moving, shift)
  }

  // A stranger that clashes with the frame anyway may be in the way of its load.
  if makes_a_clash(scene, positions, moved, load.keys()) { return none }
  if price <= budget(scene, positions, box) { moved } else { none }
}

// The boxes that seats tie to a frame, at any depth.
fn seated_in(scene: Scene, ties: Ties, frame: Size) -> Set<Size> {
  var found = Set<Size>(), waiting = copy ties.contents[frame]
  while waiting.pop() is some(box) {
    if scene.boxes[box].seat is none { continue }
    found.add(box)
    waiting.extend(ties.contents[box])
  }

  found
}

// For each box that's away from home, the others that it would newly clash with there. One sweep
// finds them all, by giving each such box a twin that has stayed behind.
fn squatters_by_home(scene: Scene, positions: [Point]) -> Map<Size, List<Size>> {
  var found = Map<Size, List<Size>>()
  for index, box in scene.boxes {
    if positions[index] != box.home() { found[index] = [] }
  }

  (count, away) = (scene.boxes.size, found.keys())
  twins = away.map(box => scene.boxes[box])
  twinned = Scene { boxes: scene.boxes + twins, gap: scene.gap }
  for clash in sweep.clashes(twinned, positions + twins.map(twin => twin.home())) {
    if clash.first >= count or clash.second < count { continue }
    (squatter, box) = (clash.first, away[clash.second - count])
    if squatter != box
        and not scene.is_inside(squatter, box)
        and not sweep.is_clash(scene, positions, squatter, box) {
      found[box].push(squatter)
    }
  }

  found
}
