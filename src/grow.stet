// Chooses the sizes of the frames that may grow.

import ./arrange { arrange }
import ./scene { Axis, Placement, Problem, Scene }
import ./stretch { least_sizes, stretchy_plan }

pub fn place(scene: Scene) -> Placement fails Problem {
  if not Axis.all.any(axis => scene.growable(axis).has(true)) {
    return Placement { positions: arrange(scene), sizes: scene.sizes() }
  }

  sizes = least_sizes(scene, stretchy_plan(scene))
  positions = arrange(scene.resized(sizes)) catch _ { panic("a plan's sizes can keep the rules") }
  Placement { positions, sizes }
}
