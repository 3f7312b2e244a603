// Takes back needless growth, as settling does with movement. A frame may have grown for a
// separation that's no longer needed, and its group then spreads out into the space.

import ./held { Held }
import ./plan { Plan }
import ./rules { is_drawn_in, is_snug_on, is_valid, keeps_rules }
import ./scene { Axis, Placement, Point, Scene }
import ./settle { needed }
import ./stretch { admits_all, at_most, cap, edges, is_stretchy, sizes_in, tighten }
import ./sweep

// Returns a placement in which some frame is shorter on an axis, none is longer, and there's no new
// clash. `stretchy` has no separations between boxes yet.
internal fn squeezed(
  scene: Scene,
  stretchy: Plan,
  placed: Placement,
  held: Held,
  axis: Axis,
) -> Placement? {
  proved require is_stretchy(stretchy, scene)
    and admits_all(stretchy, scene)
    and is_valid(scene, placed)
  claim if result is some(smaller) { is_valid(scene, smaller) }
  claim if result is none { is_snug_on(scene, placed.scene, placed.positions, axis) }

  var plan = copy stretchy
  cap(placed.scene, edit plan, axis)

  // Otherwise a box could pass right through the next in its order, and no clash would show it.
  for order in held.orders {
    invariant is_stretchy(plan, scene) and admits_drawn_in(plan, scene, placed, axis)

    if order.axis != axis or not order.is_kept(placed.scene, placed.positions) { continue }

    // Holding the corner of a frame that has grown could keep it from being snug.
    has_grown =
      placed.scene.boxes[order.before].length(axis) != scene.boxes[order.before].length(axis)
    if order.needs_gap or has_grown {
      _ = keep_parted(scene, edit plan, placed, order.before, order.after, axis)
    } else {
      plan.add(axis, order.separation(scene))
    }
  }

  while can_shrink(scene, plan, placed.scene, axis) {
    invariant is_stretchy(plan, scene) and admits_drawn_in(plan, scene, placed, axis)

    next =
      with_axis_of(scene, tightened(scene, copy plan, held, placed.positions, axis), placed, axis)

    var is_clear = true
    for clash in sweep.clashes(next.scene, next.positions) {
      invariant is_stretchy(plan, scene) and admits_drawn_in(plan, scene, placed, axis)

      if keep_parted(scene, edit plan, placed, clash.first, clash.second, axis) { is_clear = false }
    }

    if not is_clear { continue }
    if not keeps_rules(next.scene, next.positions) { panic("a stretchy plan keeps the rules") }
    return next
  }

  none
}

// Keeps two boxes in the order that they have on an axis. Returns false if they lack the gap there.
fn keep_parted(
  scene: Scene,
  edit plan: Plan,
  placed: Placement,
  a: Size,
  b: Size,
  axis: Axis,
) -> Bool {
  proved require is_stretchy(plan, scene)
    and admits_drawn_in(plan, scene, placed, axis)
    and is_valid(scene, placed)
  claim is_stretchy(plan, scene) and admits_drawn_in(plan, scene, placed, axis)

  pair = needed(placed.scene, placed.positions, a, b, axis) else return false
  plan.add(axis, plan.parting(scene, pair.before, pair.after, axis))
  true
}

fn tightened(scene: Scene, take plan: Plan, held: Held, positions: [Point], axis: Axis) -> Plan {
  proved require is_stretchy(plan, scene)
  claim is_stretchy(result, scene)

  tighten(scene, edit plan, axis)

  // Pinning mustn't win any growth back, or squeezing might never end.
  cap(scene.resized(sizes_in(scene, plan)), edit plan, axis)
  held.pin_anchored(scene, edit plan, positions, axis)
  plan
}

fn can_shrink(scene: Scene, plan: Plan, grown: Scene, axis: Axis) -> Bool {
  proved require plan.is_solved() and grown.is_grown_from(scene)
  claim if not result {
    every places: [Int] {
      if plan.on(axis).allows(places) and places.size == 2 * scene.boxes.size {
        every i, box in grown.boxes {
          box.length(axis) == scene.boxes[i].length(axis)
            or places[scene.boxes.size + i] - places[i] >= box.length(axis)
        }
      }
    }
  }

  for index, box in scene.boxes {
    length = grown.boxes[index].length(axis)
    if length > box.length(axis)
        and plan.on(axis).price(at_most(scene, index, length - 1)) is not none {
      return true
    }
  }

  false
}

// Takes one axis from a plan, and leaves the other as it is.
fn with_axis_of(scene: Scene, plan: Plan, placed: Placement, axis: Axis) -> Placement {
  proved require is_stretchy(plan, scene) and placed.scene.is_grown_from(scene)
  claim result.scene.is_grown_from(scene)

  var next = copy placed
  for box, size in sizes_in(scene, plan) {
    next.positions[box] = placed.positions[box].moved_to(plan.on(axis).position(box), axis)
    if axis is :x {
      next.scene.boxes[box].width = size.width
    } else {
      next.scene.boxes[box].height = size.height
    }
  }

  next
}

// Whether a plan allows every way to draw in some frames' edges that keeps the rules.
spec fn admits_drawn_in(plan: Plan, scene: Scene, placed: Placement, axis: Axis) -> Bool {
  every smaller: Scene {
    every moved: [Point] {
      if is_drawn_in(scene, smaller, moved, placed.scene, placed.positions, axis) {
        plan.on(axis).allows(edges(smaller, moved, axis))
      }
    }
  }
}
