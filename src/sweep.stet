// Finds clashes by sweeping along one axis, so that a box is only compared with those beside it.

import ./scene { Axis, Clash, Point, Scene }

// Whether two boxes are closer than the gap on one axis.
pub fn are_near(scene: Scene, positions: [Point], a: Size, b: Size, axis: Axis) -> Bool {
  (start_a, start_b) = (positions[a].on(axis), positions[b].on(axis))
  (start_a < start_b + scene.pitch(b, axis)) & (start_b < start_a + scene.pitch(a, axis))
}

pub fn is_clash(scene: Scene, positions: [Point], a: Size, b: Size) -> Bool {
  require positions.size == scene.boxes.size, a < positions.size, b < positions.size
  claim result == scene.lacks_gap(positions, a, b)

  are_near(scene, positions, a, b, :x)
    and are_near(scene, positions, a, b, :y)
    and not scene.is_inside(a, b)
    and not scene.is_inside(b, a)
}

pub fn is_new_clash(scene: Scene, before: [Point], after: [Point], a: Size, b: Size) -> Bool {
  a != b and is_clash(scene, after, a, b) and not is_clash(scene, before, a, b)
}

// Returns every clash once, in no particular order.
pub fn clashes(scene: Scene, positions: [Point]) -> List<Clash> {
  require positions.size == scene.boxes.size
  claim scene.has_exactly(positions, result)
  claim has_no_repeats(result)

  axis = roomier_axis(scene, positions)
  order = in_order(positions, axis)
  var found = List<Clash>()
  for rank, a in order {
    invariant are_real(scene, positions, found) and has_no_repeats(found)
    invariant every i in rank..order.size {
      every j in i + 1..order.size { not found.has(pair(order[i], order[j])) }
    }

    invariant every i in 0..rank {
      every j in i + 1..order.size { is_covered(scene, positions, found, order[i], order[j]) }
    }

    end = positions[a].on(axis) + scene.pitch(a, axis)
    for later in rank + 1..order.size {
      invariant has_no_repeats(found)
      invariant every i in rank..order.size {
        every j in i + 1..order.size {
          if i > rank or j >= later { not found.has(pair(order[i], order[j])) }
        }
      }

      invariant every i in 0..rank {
        every j in i + 1..order.size { is_covered(scene, positions, found, order[i], order[j]) }
      }

      invariant every j in rank + 1..later { is_covered(scene, positions, found, a, order[j]) }

      b = order[later]
      if positions[b].on(axis) >= end { break }
      if is_clash(scene, positions, a, b) { found.push(pair(a, b)) }
    }
  }

  // Both boxes of any pair are somewhere in the order, so the loops have covered it.
  prove every second in 0..positions.size {
    every first in 0..second { is_covered(scene, positions, found, first, second) }
  } by {
    prove order.has(first) and order.has(second)
  }

  found
}

fn pair(a: Size, b: Size) -> Clash { Clash { first: min(a, b), second: max(a, b) } }

// Returns the boxes' indexes, by where they start on an axis.
pub fn in_order(positions: [Point], axis: Axis) -> List<Size> {
  claim result.size == positions.size
  claim every box in result { box < positions.size }
  claim every box in 0..positions.size { result.has(box) }
  claim every j in 0..result.size {
    every i in 0..j {
      result[i] != result[j] and positions[result[i]].on(axis) <= positions[result[j]].on(axis)
    }
  }

  var order = List.filled_by(positions.size, box => Size(box))
  order.sort_by_int(box => positions[box].on(axis))
  order
}

// Sweeping sideways over a tall column would compare every pair in it, so this picks the axis that
// takes fewer comparisons.
fn roomier_axis(scene: Scene, positions: [Point]) -> Axis {
  if crowding(scene, positions, :x) <= crowding(scene, positions, :y) { :x } else { :y }
}

// How many boxes start before each one ends. That's the sweep's comparisons, plus a number that's
// the same for both axes.
fn crowding(scene: Scene, positions: [Point], axis: Axis) -> i128 {
  var starts = positions.map(position => position.on(axis)), total: i128 = 0
  starts.sort()
  for box, position in positions {
    end = position.on(axis) + scene.pitch(box, axis)
    total += starts.partition_point(start => start < end)
  }

  total
}

spec fn are_real(scene: Scene, positions: [Point], found: [Clash]) -> Bool {
  every clash in found {
    clash.first < clash.second < scene.boxes.size
      and scene.lacks_gap(positions, clash.first, clash.second)
  }
}

spec fn is_covered(scene: Scene, positions: [Point], found: [Clash], a: Size, b: Size) -> Bool {
  if scene.lacks_gap(positions, a, b) { found.has(pair(a, b)) }
}

pub spec fn has_no_repeats(found: [Clash]) -> Bool {
  every j in 0..found.size {
    every i in 0..j { found[i] != found[j] }
  }
}
