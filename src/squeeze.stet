// Takes back needless growth, as settling does with movement. A frame may have grown for a
// separation that's no longer needed, and its group then spreads out into the space.

import ./plan { Plan }
import ./scene { Axis, Placement, Scene }
import ./settle { needed }
import ./stretch { at_most, cap, sizes_in, tighten }
import ./sweep

// Returns a placement in which some frame is shorter on an axis, none is longer, and there's no new
// clash. `stretchy` has no separations between boxes yet.
internal fn squeezed(scene: Scene, stretchy: Plan, placed: Placement, axis: Axis) -> Placement? {
  var plan = copy stretchy
  cap(placed.scene, edit plan, axis)
  while can_shrink(scene, plan, placed.scene, axis) {
    var tight = copy plan
    tighten(scene, edit tight, axis)
    next = with_axis_of(tight, placed, axis)

    var is_clear = true
    for clash in sweep.clashes(next.scene, next.positions) {
      pair = needed(placed.scene, placed.positions, clash.first, clash.second, axis) else continue
      plan.add(axis, plan.parting(scene, pair.before, pair.after, axis))
      is_clear = false
    }

    if is_clear { return next }
  }

  none
}

fn can_shrink(scene: Scene, plan: Plan, grown: Scene, axis: Axis) -> Bool {
  for index, box in scene.boxes {
    length = grown.boxes[index].length(axis)
    if length > box.length(axis)
        and plan.on(axis).price(at_most(scene, index, length - 1)) is not none {
      return true
    }
  }

  false
}

// Takes one axis from a plan, and leaves the other as it is.
fn with_axis_of(plan: Plan, placed: Placement, axis: Axis) -> Placement {
  var next = copy placed
  for box, size in sizes_in(placed.scene, plan) {
    next.positions[box] = placed.positions[box].moved_to(plan.on(axis).position(box), axis)
    if axis is :x {
      next.scene.boxes[box].width = size.width
    } else {
      next.scene.boxes[box].height = size.height
    }
  }

  next
}
