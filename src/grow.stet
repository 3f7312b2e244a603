// Chooses the sizes of the frames that may grow.

import ./arrange { arrange, improve }
import ./fence { Fence, fences, pin_fences }
import ./plan { Plan }
import ./room { Sizing, make_room, start_of }
import ./scene { Axis, Clash, Placement, Problem, Scene }
import ./squeeze { squeezed }
import ./stretch { least_sizes, stretchy_plan }
import ./sweep

pub fn place(scene: Scene) -> Placement fails Problem {
  if not Axis.all.any(axis => scene.growable(axis).has(true)) {
    return Placement { positions: arrange(scene, Plan.new(scene)), sizes: scene.sizes() }
  }

  stretchy = stretchy_plan(scene)
  sizes = least_sizes(scene, stretchy)
  least = scene.resized(sizes)
  var fenced = copy stretchy, known = Set<Fence>(), baseline: Placement? = none
  var wanted = pin_fences(least, stretchy)

  // There are only so many fences, so this ends.
  loop {
    for fence in wanted {
      if known.add(fence) { fenced.add(fence.axis, fence.separation) }
    }

    placed = finish(scene, stretchy, make_room(scene, fenced))
    if sweep.clashes(scene.resized(placed.sizes), placed.positions).is_empty() { return placed }

    ungrown = baseline else Placement { positions: arrange(least, start_of(least)), sizes }
    wanted = fences(scene, stretchy, ungrown, placed)
    if wanted.all(fence => known.has(fence)) { return placed }
    baseline = ungrown
  }
}

// Each pass but the last makes a frame smaller, so this ends.
fn finish(scene: Scene, stretchy: Plan, sizing: Sizing) -> Placement {
  var placed = Placement { positions: sizing.plan.positions(), sizes: sizing.sized.sizes() }
  var given_up = Set<Clash>()
  loop {
    (sized, grown) = (scene.resized(placed.sizes), grown_frames(scene, placed))
    placed.positions =
      improve(sized, start_of(sized), sizing.plan, placed.positions, edit given_up, grown)

    var has_shrunk = false
    while (squeezed(scene, stretchy, placed, :x) else squeezed(scene, stretchy, placed, :y))
        is some(smaller) {
      (placed, has_shrunk) = (smaller, true)
    }

    if not has_shrunk { return placed }
  }
}

fn grown_frames(scene: Scene, placed: Placement) -> Set<Size> {
  var grown = Set<Size>()
  for box, size in scene.sizes() {
    if placed.sizes[box] != size { grown.add(box) }
  }

  grown
}
