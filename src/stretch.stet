// A plan in which frames can stretch. It has a second node for each box, after all the first ones,
// which is the box's far corner, at its bottom right.
//
// A frame that may grow is like a rubber band. The homes of its two corners are moved far past each
// other, so that they pull together with a great force. The two pulls cancel when the frame moves.
// So the solver moves boxes before it grows a frame, and its prices put growth before movement.

import ./plan { Plan, apart, far }
import ./scene { Axis, Edge, Extent, Problem, Scene }
import ./solver { Body, Separation, Solver }

// Starts with the pins, alignments, frames and padding, and the sizes that the scene allows.
internal fn stretchy_plan(scene: Scene) -> Plan fails Problem {
  var plan = Plan { x: solver_for(scene, :x), y: solver_for(scene, :y) }
  for alignment in scene.alignments {
    edge = alignment.edge
    for index in 1..alignment.boxes.size {
      (a, b) = (alignment.boxes[index - 1], alignment.boxes[index])
      ((node_a, offset_a), (node_b, offset_b)) = (anchor(scene, a, edge), anchor(scene, b, edge))
      distance = offset_a - offset_b
      if a != b and not plan.tie(edge.axis(), node_a, node_b, distance, distance) {
        fail :cannot_align(b)
      }
    }
  }

  for index, box in scene.boxes {
    frame = box.frame else continue
    padding = scene.boxes[frame].padding
    for axis in Axis.all {
      near_side = Separation { before: frame, after: index, distance: padding.before(axis) }
      far_side = Separation {
        before: far(scene, index),
        after: far(scene, frame),
        distance: padding.after(axis),
      }

      if not (plan.try_add(axis, near_side) and plan.try_add(axis, far_side)) {
        fail :cannot_fit(index)
      }
    }
  }

  plan
}

// The node that an edge goes with, and how far after that it is. A box that's aligned by its center
// keeps its size.
fn anchor(scene: Scene, box: Size, edge: Edge) -> (Size, Int) {
  if edge is :right | :bottom { (far(scene, box), 0) } else { (box, scene.boxes[box].offset(edge)) }
}

internal fn at_least(scene: Scene, box: Size, length: Int) -> Separation {
  Separation { before: box, after: far(scene, box), distance: length }
}

internal fn at_most(scene: Scene, box: Size, length: Int) -> Separation {
  Separation { before: far(scene, box), after: box, distance: -length }
}

fn solver_for(scene: Scene, axis: Axis) -> Solver {
  (may_grow, force) = (scene.growable(axis), tension(scene, axis))
  var near_corners = List<Body>(), far_corners = List<Body>()
  for index, box in scene.boxes {
    pull = if may_grow[index] { force / box.weight } else { 0 }
    home = box.start(axis) + (if box.is_pinned { 0 } else { pull })
    near_corners.push(Body { home, weight: box.weight, is_pinned: box.is_pinned })
    far_corners.push(Body { home: box.start(axis) + box.length(axis) - pull, weight: box.weight })
  }

  var solver = Solver.new(near_corners + far_corners)
  for index, box in scene.boxes {
    solver.add(at_least(scene, index, box.length(axis)))
    if not may_grow[index] { solver.add(at_most(scene, index, box.length(axis))) }
  }

  solver.solve()
  solver
}

// The force with which a frame pulls together. It's well beyond what a crowd pushes with, but no
// larger, since the solver's forces are floats. If it's too weak, `tighten` makes up for that.
fn tension(scene: Scene, axis: Axis) -> Int {
  longest = scene.boxes.map(box => box.length(axis)).max() else 0
  weight = scene.boxes.sum(box => i128(box.weight))
  Int(min(64 * weight * (longest + scene.gap), 1 << 50))
}

internal fn length_in(scene: Scene, plan: Plan, box: Size, axis: Axis) -> Int {
  plan.on(axis).position(far(scene, box)) - plan.on(axis).position(box)
}

internal fn sizes_in(scene: Scene, plan: Plan) -> List<Extent> {
  List.filled_by(scene.boxes.size, box => Extent {
    width: length_in(scene, plan, box, :x),
    height: length_in(scene, plan, box, :y),
  })
}

// Keeps each frame from growing past its size in a scene, which the plan has to allow.
internal fn cap(sized: Scene, edit plan: Plan, axis: Axis) {
  for box, may_grow in sized.growable(axis) {
    if may_grow {
      plan.add(axis, at_most(sized, box, sized.boxes[box].length(axis)))
    }
  }
}

// Makes each frame in turn as short as it can be. They have to be capped, or one could gain what
// another loses.
internal fn tighten(scene: Scene, edit plan: Plan, axis: Axis) {
  for index, box in scene.boxes {
    length = length_in(scene, plan, index, axis)
    if length > box.length(axis) {
      plan.add_most(axis, at_most(scene, index, box.length(axis)), -length)
    }
  }
}

// Returns the scene at sizes that a plan allows, of which none could be less unless another were
// more.
internal fn smallest(scene: Scene, take plan: Plan) -> Scene {
  stretched = scene.resized(sizes_in(scene, plan))
  for axis in Axis.all {
    cap(stretched, edit plan, axis)
    tighten(scene, edit plan, axis)
  }

  scene.resized(sizes_in(scene, plan))
}

// Gives a plan for fixed sizes the separations that keep boxes apart in a stretchy one, which has
// to allow those sizes.
internal fn copy_partings(sized: Scene, stretchy: Plan, edit plan: Plan) {
  proved require plan.is_solved()
  claim plan.is_solved() and plan.is_within(old plan)

  count = sized.boxes.size
  for axis in Axis.all {
    // Nothing else leads from one box's far corner to another's near one.
    for each in stretchy.on(axis).separations() {
      if each.after < count <= each.before and each.before != far(sized, each.after) {
        plan.add(axis, apart(sized, each.before - count, each.after, axis))
      }
    }
  }
}
