// Runs the stages that find new positions.

import ./plan { Plan }
import ./scene { Point, Scene }
import ./settle { settle }
import ./spread { spread }

pub fn arrange(scene: Scene) -> List<Point> {
  start = Plan.new(scene)
  var plan = copy start
  spread(scene, edit plan)
  settle(scene, start, plan, plan.positions(scene))
}
