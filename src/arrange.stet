// Runs the stages that find new positions.

import ./plan { Plan }
import ./scene { Point, Problem, Scene }
import ./settle { settle }
import ./spread { spread }

pub fn arrange(scene: Scene) -> List<Point> fails Problem {
  start = Plan.new(scene)
  var plan = copy start
  spread(scene, edit plan)
  settle(scene, start, plan, plan.positions(scene))
}
