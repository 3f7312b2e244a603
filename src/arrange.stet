// Runs the stages that find new positions.

import ./plan { Plan }
import ./rescue { rescue }
import ./scene { Point, Problem, Scene }
import ./settle { settle }
import ./spread { spread }

pub fn arrange(scene: Scene) -> List<Point> fails Problem {
  start = Plan.new(scene)
  var plan = copy start
  spread(scene, edit plan)
  var positions = plan.positions(scene)
  loop {
    positions = settle(scene, start, plan, positions)
    if not rescue(scene, edit positions) { return positions }
  }
}
