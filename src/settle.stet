// Takes back needless movement. A separation outlives its reason when its boxes later move past
// each other on the other axis, so each axis is solved again with only those that are still needed.

import ./plan { Plan, apart }
import ./scene { Axis, Point, Scene, along }
import ./solver { Separation, Solver }
import ./sweep

// Returns positions that are no further from home and have no new clash. `start` has no separations
// between clashing boxes yet, and `plan` has those that are worth trying first.
internal fn settle(
  scene: Scene,
  start: Plan,
  plan: Plan,
  take positions: List<Point>,
) -> List<Point> {
  proved require start.is_solved()
  claim if start.allows(old positions) { start.allows(result) }

  var best = positions, known = Axis.all.map(axis => plan.on(axis).separations())
  loop {
    var has_improved = false
    for axis in Axis.all {
      slid = slide(scene, start.on(axis), edit known[Int(axis)], best, axis)
      if cost(scene, slid) < cost(scene, best) { (best, has_improved) = (slid, true) }
    }

    if not has_improved { return best }
  }
}

// Finds the best places on one axis, while the other stays as it is. The old positions meet every
// separation that this adds, so they can't contradict each other.
fn slide(
  scene: Scene,
  take solver: Solver,
  edit known: List<Separation>,
  old_positions: [Point],
  axis: Axis,
) -> List<Point> {
  proved require solver.is_solved()
  claim if (old solver).size() == old_positions.size { (old solver).allows(along(result, axis)) }
  claim along(result, axis.other()) == along(old_positions, axis.other())

  known.retain(each => {
    sweep.are_near(scene, old_positions, each.before, each.after, axis.other())
      and needed(scene, old_positions, each.before, each.after, axis) == each
  })

  var added = 0
  loop {
    for separation in known[added..] {
      invariant every places: [Int] {
        if solver.allows(places) { (old solver).allows(places) }
      }

      solver.add(separation)
    }

    added = known.size
    solver.solve()

    positions = List.filled_by(
      old_positions.size,
      box => old_positions[box].moved_to(solver.position(box), axis),
    )
    for clash in sweep.clashes(scene, positions) {
      if needed(scene, old_positions, clash.first, clash.second, axis) is some(separation) {
        known.push(separation)
      }
    }

    if known.size == added { return positions }
  }
}

// The separation that two boxes have on an axis, if they have one.
internal fn needed(scene: Scene, positions: [Point], a: Size, b: Size, axis: Axis) -> Separation? {
  distance = positions[b].on(axis) - positions[a].on(axis)
  if distance >= scene.pitch(a, axis) { return apart(scene, a, b, axis) }
  if -distance >= scene.pitch(b, axis) { return apart(scene, b, a, axis) }
  none
}

fn cost(scene: Scene, positions: [Point]) -> i128 {
  var total: i128 = 0
  for index, box in scene.boxes { total += box.cost_at(positions[index]) }
  total
}
