// Chooses the sizes of the frames that may grow.

import ./arrange { arrange, improve }
import ./plan { Plan }
import ./room { Sizing, make_room, start_of }
import ./scene { Axis, Placement, Problem, Scene }
import ./squeeze { squeezed }
import ./stretch { stretchy_plan }

pub fn place(scene: Scene) -> Placement fails Problem {
  if not Axis.all.any(axis => scene.growable(axis).has(true)) {
    return Placement { positions: arrange(scene), sizes: scene.sizes() }
  }

  stretchy = stretchy_plan(scene)
  finish(scene, stretchy, make_room(scene, stretchy))
}

// Each pass but the last makes a frame smaller, so this ends.
fn finish(scene: Scene, stretchy: Plan, sizing: Sizing) -> Placement {
  Sizing { sized, start, plan } = sizing
  var placed = Placement {
    positions: improve(sized, start, plan, plan.positions()),
    sizes: sized.sizes(),
  }

  loop {
    next = squeezed(scene, stretchy, placed, :x)
      else squeezed(scene, stretchy, placed, :y)
      else return placed
    smaller = scene.resized(next.sizes)
    placed = Placement {
      positions: improve(smaller, start_of(smaller), plan, next.positions),
      sizes: next.sizes,
    }
  }
}
