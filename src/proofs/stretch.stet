// Why a stretchy plan only gives sizes that its scene allows, and starts out allowing every layout
// that keeps the rules.

part of stretch

// Whether a plan is solved, and gives each box a size that it may have.
internal spec fn is_stretchy(plan: Plan, scene: Scene) -> Bool {
  plan.is_solved() and plan.x.size() == 2 * scene.boxes.size and every corners: [Point] {
    if plan.allows(corners) {
      corners.size == 2 * scene.boxes.size and every i in 0..scene.boxes.size {
        scene.allows_length(i, :x, corners[scene.boxes.size + i].x - corners[i].x)
          and scene.allows_length(i, :y, corners[scene.boxes.size + i].y - corners[i].y)
      }
    }
  }
}

// Whether a plan allows all the sizes and positions that keep the rules.
internal spec fn admits_all(plan: Plan, scene: Scene) -> Bool {
  every grown: Scene {
    every positions: [Point] {
      if is_layout(scene, grown, positions) {
        plan.x.allows(edges(grown, positions, :x)) and plan.y.allows(edges(grown, positions, :y))
      }
    }
  }
}

// Whether all of those meet a separation.
spec fn is_implied(scene: Scene, axis: Axis, separation: Separation) -> Bool {
  every grown: Scene {
    every positions: [Point] {
      if is_layout(scene, grown, positions) { separation.is_met(edges(grown, positions, axis)) }
    }
  }
}

// The places that a stretchy plan's nodes would have on one axis.
internal spec fn edges(scene: Scene, positions: [Point], axis: Axis) -> [Int] {
  claim if positions.size == scene.boxes.size {
    result.size == 2 * positions.size and every i, box in scene.boxes {
      result[i] == positions[i].on(axis)
        and result[positions.size + i] == positions[i].on(axis) + box.length(axis)
    }
  }

  claim if positions.size == scene.boxes.size and every i, box in scene.boxes {
    positions[i].on(axis) + box.length(axis) <= Int.max_value()
  } {
    every place in result { Int.min_value() <= place <= Int.max_value() }
  }

  if positions.size != scene.boxes.size { return [] }
  range_list(0, positions.size).map(i => positions[i].on(axis))
    + range_list(0, positions.size).map(i => positions[i].on(axis) + scene.boxes[i].length(axis))
}

// Whether some places keep the pins, and give the first `count` boxes sizes that they may have.
spec fn keeps_pins_and_sizes(scene: Scene, places: [Int], axis: Axis, count: Int) -> Bool {
  places.size == 2 * scene.boxes.size and every i, box in scene.boxes {
    (if box.is_pinned { places[i] == box.start(axis) })
      and (if i < count {
        scene.allows_length(i, axis, places[scene.boxes.size + i] - places[i])
      })
  }
}

internal spec fn is_no_longer(places: [Int], sized: Scene, axis: Axis) -> Bool {
  places.size == 2 * sized.boxes.size
    and every i, box in sized.boxes { places[sized.boxes.size + i] - places[i] <= box.length(axis) }
}
