// Runs the stages that find new positions.

import ./held { Held }
import ./homecoming { send_groups_home, send_home }
import ./plan { Plan }
import ./repack { repack }
import ./rescue { free_trapped, recall_displaced }
import ./rules { is_resolved, rules_hold }
import ./scene { Clash, Point, Scene }
import ./settle { settle }
import ./spread { spread }
import ./ties { Ties }
import ./untangle { untangle }

internal fn arrange(scene: Scene, start: Plan) -> List<Point> {
  proved require start.is_start_of(scene)
  claim rules_hold(scene, result)
  claim if scene.is_open() { is_resolved(scene, result) }

  held = Held.new(scene)
  var plan = copy start
  held.part_tables(scene, edit plan)
  _ = spread(scene, edit plan)
  var given_up = Set<Clash>()
  improve(scene, start, plan, plan.positions(), edit given_up, Set(), held)
}

// Runs the stages that follow spreading. None of them makes a new clash, or undoes what's `held`.
// `start` and `plan` are as for `settle`.
internal fn improve(
  scene: Scene,
  start: Plan,
  plan: Plan,
  take positions: List<Point>,
  edit given_up: Set<Clash>,
  grown: Set<Size>,
  held: Held,
) -> List<Point> {
  proved require start.is_start_of(scene) and rules_hold(scene, positions)
  claim rules_hold(scene, result)
  claim if scene.has_no_frames() and held.is_empty() { is_resolved(scene, result) }

  // Each pass but the last leaves fewer clashes, or as many with less movement, so this ends.
  ties = Ties.new(scene)
  loop {
    // Every stage is given positions that keep the rules, and leaves them so.
    invariant rules_hold(scene, positions)

    var holding = copy start
    held.keep(scene, edit holding, positions)
    positions = settle(scene, holding, plan, positions)
    has_moved = free_trapped(scene, ties, edit positions, held)
      or repack(scene, ties, edit positions, held)
      or recall_displaced(scene, ties, edit positions, grown, held)
      or send_home(scene, ties, edit positions, held)
      or untangle(scene, ties, edit positions, edit given_up, held)
      or send_groups_home(scene, ties, edit positions, held)
    if not has_moved { return positions }
  }
}
