// Chooses the sizes of the frames that may grow.

import ./arrange { arrange, improve }
import ./fence { Fence, fences }
import ./plan { Plan }
import ./room { Sizing, make_room, start_of }
import ./scene { Axis, Placement, Problem, Scene }
import ./squeeze { squeezed }
import ./stretch { least_sizes, stretchy_plan }
import ./sweep

pub fn place(scene: Scene) -> Placement fails Problem {
  if not Axis.all.any(axis => scene.growable(axis).has(true)) {
    return Placement { positions: arrange(scene, Plan.new(scene)), sizes: scene.sizes() }
  }

  stretchy = stretchy_plan(scene)
  var placed = finish(scene, stretchy, make_room(scene, stretchy))
  if sweep.clashes(scene.resized(placed.sizes), placed.positions).is_empty() { return placed }

  sizes = least_sizes(scene, stretchy)
  if sizes == placed.sizes { return placed }
  least = scene.resized(sizes)
  baseline = Placement { positions: arrange(least, start_of(least)), sizes }

  // There are only so many fences, so this ends.
  var fenced = copy stretchy, known = Set<Fence>()
  loop {
    count = known.size
    for fence in fences(scene, stretchy, baseline, placed) {
      if known.add(fence) { fenced.add(fence.axis, fence.separation) }
    }

    if known.size == count { return placed }
    placed = finish(scene, stretchy, make_room(scene, fenced))
  }
}

// Each pass but the last makes a frame smaller, so this ends.
fn finish(scene: Scene, stretchy: Plan, sizing: Sizing) -> Placement {
  var placed = Placement { positions: sizing.plan.positions(), sizes: sizing.sized.sizes() }
  loop {
    sized = scene.resized(placed.sizes)
    placed.positions =
      improve(sized, start_of(sized), sizing.plan, placed.positions, grown_frames(scene, placed))

    var has_shrunk = false
    for axis in Axis.all {
      placed = squeezed(scene, stretchy, placed, axis) else continue
      has_shrunk = true
    }

    if not has_shrunk { return placed }
  }
}

fn grown_frames(scene: Scene, placed: Placement) -> Set<Size> {
  var grown = Set<Size>()
  for box, size in scene.sizes() {
    if placed.sizes[box] != size { grown.add(box) }
  }

  grown
}
