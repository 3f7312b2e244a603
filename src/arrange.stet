// Runs the stages that find new positions.

import ./plan { Plan }
import ./scene { Point, Scene }
import ./spread { spread }

pub fn arrange(scene: Scene) -> List<Point> {
  var plan = Plan.new(scene)
  spread(scene, edit plan)
  plan.positions(scene)
}
