// Separations only push, and each is chosen without knowing the later ones. So they can trap a box,
// or drive it the long way round. These stages mend that, by letting it jump.

import bitset { BitSet }
import ./held { Held }
import ./jump { Jump, Tried, is_stuck, jumps, may_shift, shift_together, stuck_for_good }
import ./rules { is_resolved, is_unavoidable, rules_hold }
import ./scene { Axis, Point, Scene }
import ./sweep
import ./ties { Ties }

// Returns whether it moved anything. Each jump resolves a clash and makes none. Outside frames
// there's always a free spot, so if nothing moves, the clashes there can't be resolved.
internal fn free_trapped(
  scene: Scene,
  ties: Ties,
  edit positions: List<Point>,
  held: Held,
) -> Bool {
  proved require ties.are_of(scene) and rules_hold(scene, positions)
  claim rules_hold(scene, positions)
  claim result or positions == old positions
  claim if scene.has_no_frames() and held.is_empty() and not result {
    is_resolved(scene, positions)
  }

  spec is_free = scene.has_no_frames() and held.is_empty()
  var has_moved = false, stuck = BitSet.new(), tried = Tried.new()
  clashes = sweep.clashes(scene, positions)
  for done, clash in clashes {
    invariant rules_hold(scene, positions) and (has_moved or positions == old positions)
    invariant if is_free and not has_moved {
      tried.is_futile(scene, positions)
        and are_stuck(scene, positions, stuck)
        and every i in 0..done { is_unavoidable(scene, clashes[i]) }
    }

    if not sweep.is_clash(scene, positions, clash.first, clash.second) { continue }

    var options = List<Jump>()
    for side, box in [clash.first, clash.second] {
      invariant every jump in options { may_shift(scene, positions, jump.boxes, jump.shift) }
      invariant if is_free and not has_moved and options.is_empty() {
        tried.is_futile(scene, positions)
          and are_stuck(scene, positions, stuck)
          and (side < 1 or is_stuck(scene, positions, clash.first))
          and (side < 2 or is_stuck(scene, positions, clash.second))
      }

      if stuck.has(box) { continue }
      useful = jumps(scene, ties, positions, box, edit tried).filter(each => each.resolves_a_clash)
      if useful.is_empty() { stuck.add(box) }
      options.append(useful)
    }

    prove if is_free and not has_moved and options.is_empty() { is_unavoidable(scene, clash) } by {
      stuck_for_good(scene, positions, clash)
    }

    options.retain(jump => not is_shuffle(scene, held, positions, jump))
    cheapest = options.min_by(each => each.price) else continue
    shift_together(edit positions, cheapest.boxes, cheapest.shift)
    (has_moved, tried) = (true, Tried.new())
  }

  has_moved
}

// Moves each box that has been pushed right off its home to a much nearer spot, if one is free.
// Returns whether it moved anything. A frame grows so that its group needn't be shuffled, so the
// boxes in `grown` frames stay in their order.
internal fn recall_displaced(
  scene: Scene,
  ties: Ties,
  edit positions: List<Point>,
  grown: Set<Size>,
  held: Held,
) -> Bool {
  proved require ties.are_of(scene) and rules_hold(scene, positions)
  claim rules_hold(scene, positions)
  claim result or positions == old positions

  var has_moved = false, tried = Tried.new()
  for index, box in scene.boxes {
    if box.frame is some(frame) and grown.has(frame) { continue }
    if Axis.all.all(
      axis => (positions[index].on(axis) - box.start(axis)).abs() <= box.length(axis)
    ) {
      continue
    }

    cheapest =
      jumps(scene, ties, positions, index, edit tried).min_by(each => each.price) else continue

    // A small gain isn't worth a change of neighbors, and chasing those in a crowd takes many
    // passes.
    if -cheapest.price * 2 < box.cost_at(positions[index]) { continue }
    if is_shuffle(scene, held, positions, cheapest) { continue }
    shift_together(edit positions, cheapest.boxes, cheapest.shift)
    (has_moved, tried) = (true, Tried.new())
  }

  has_moved
}

fn is_shuffle(scene: Scene, held: Held, positions: [Point], jump: Jump) -> Bool {
  var moved = copy positions
  shift_together(edit moved, jump.boxes, jump.shift)
  held.forbids(scene, positions, moved)
}

spec fn are_stuck(scene: Scene, positions: [Point], stuck: BitSet) -> Bool {
  every box: Size {
    if stuck.has(box) { is_stuck(scene, positions, box) }
  }
}
