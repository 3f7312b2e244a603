// A plan in which frames can stretch. It has a second node for each box, after all the first ones,
// which is the box's far corner, at its bottom right.
//
// A frame that may grow is like a rubber band. The homes of its two corners are moved far past each
// other, so that they pull together with a great force. The two pulls cancel when the frame moves.
// So the solver moves boxes before it grows a frame, and its prices put growth before movement.

import ./plan { Plan, apart, far }
import ./rules { can_grow_to_hold, is_apt, is_layout }
import ./scene { Axis, Edge, Extent, Point, Problem, Scene }
import ./solver { Body, Separation, Solver }

part proofs/stretch

// Starts with the pins, alignments, frames and padding, and the sizes that the scene allows.
internal fn stretchy_plan(scene: Scene) -> Plan fails Problem {
  proved require scene.is_well_formed()
  claim if fails problem { not can_grow_to_hold(scene) and is_apt(scene, problem) }
  claim if succeeds { is_stretchy(result, scene) and admits_all(result, scene) }

  var plan = Plan { x: solver_for(scene, :x), y: solver_for(scene, :y) }
  for alignment in scene.alignments {
    invariant is_stretchy(plan, scene) and admits_all(plan, scene)

    edge = alignment.edge
    for index in 1..alignment.boxes.size {
      (a, b) = (alignment.boxes[index - 1], alignment.boxes[index])
      if a == b { continue }
      fits = add_rule(scene, edit plan, edge.axis(), in_line(scene, a, b, edge))
        and add_rule(scene, edit plan, edge.axis(), in_line(scene, b, a, edge))
      if not fits { fail :cannot_align(b) }
    }
  }

  for index, box in scene.boxes {
    frame = box.frame else continue
    if not (add_walls(scene, edit plan, index, frame, :x)
        and add_walls(scene, edit plan, index, frame, :y)) {
      fail :cannot_fit(index)
    }
  }

  plan
}

// Keeps a box inside its frame's padding and in any seat, on one axis. Returns false if that can't
// be done.
fn add_walls(scene: Scene, edit plan: Plan, box: Size, frame: Size, axis: Axis) -> Bool {
  proved require is_stretchy(plan, scene) and admits_all(plan, scene)
  proved require box < scene.boxes.size and scene.boxes[box].frame == frame
  claim is_stretchy(plan, scene) and admits_all(plan, scene)
  claim result or not can_grow_to_hold(scene)

  padding = scene.boxes[frame].padding
  near_side = Separation { before: frame, after: box, distance: scene.inset(box, frame, axis) }
  far_side = Separation {
    before: far(scene, box),
    after: far(scene, frame),
    distance: padding.after(axis),
  }

  if not (add_rule(scene, edit plan, axis, near_side)
      and add_rule(scene, edit plan, axis, far_side)) {
    return false
  }

  seat = scene.boxes[box].seat else return true
  add_rule(scene, edit plan, axis, Separation {
    before: box,
    after: frame,
    distance: -seat.on(axis),
  })
}

// Adds a separation that the rules call for. Returns false if that can't be done.
fn add_rule(scene: Scene, edit plan: Plan, axis: Axis, separation: Separation) -> Bool {
  proved require is_stretchy(plan, scene)
    and admits_all(plan, scene)
    and is_implied(scene, axis, separation)
  claim is_stretchy(plan, scene) and admits_all(plan, scene)
  claim result or not can_grow_to_hold(scene)

  plan.try_add(axis, separation)
}

// Keeps b's edge from being before a's. A box that's aligned by its center keeps its size, so only
// a right or a bottom edge goes with the far corner.
fn in_line(scene: Scene, a: Size, b: Size, edge: Edge) -> Separation {
  if edge is :right | :bottom {
    Separation { before: far(scene, a), after: far(scene, b), distance: 0 }
  } else {
    Separation {
      before: a,
      after: b,
      distance: scene.boxes[a].offset(edge) - scene.boxes[b].offset(edge),
    }
  }
}

internal fn at_least(scene: Scene, box: Size, length: Int) -> Separation {
  Separation { before: box, after: far(scene, box), distance: length }
}

internal fn at_most(scene: Scene, box: Size, length: Int) -> Separation {
  Separation { before: far(scene, box), after: box, distance: -length }
}

fn solver_for(scene: Scene, axis: Axis) -> Solver {
  claim result.is_solved() and result.size() == 2 * scene.boxes.size
  claim every places: [Int] {
    result.allows(places) == keeps_pins_and_sizes(scene, places, axis, scene.boxes.size)
  }

  (may_grow, force) = (scene.growable(axis), tension(scene, axis))
  var near_corners = List<Body>(), far_corners = List<Body>()
  for index, box in scene.boxes {
    pull = if may_grow[index] { force / box.weight } else { 0 }
    home = box.start(axis) + (if box.is_pinned { 0 } else { pull })
    near_corners.push(Body { home, weight: box.weight, is_pinned: box.is_pinned })
    far_corners.push(Body { home: box.start(axis) + box.length(axis) - pull, weight: box.weight })
  }

  var solver = Solver.new(near_corners + far_corners)
  for index, box in scene.boxes {
    solver.add(at_least(scene, index, box.length(axis)))
    if not may_grow[index] { solver.add(at_most(scene, index, box.length(axis))) }
  }

  solver.solve()
  solver
}

// The force with which a frame pulls together. It's well beyond what a crowd pushes with, but no
// larger, since the solver's forces are floats. If it's too weak, `tighten` makes up for that.
fn tension(scene: Scene, axis: Axis) -> Int {
  longest = scene.boxes.map(box => box.length(axis)).max() else 0
  weight = scene.boxes.sum(box => i128(box.weight))
  Int(min(64 * weight * (longest + scene.gap), 1 << 50))
}

internal fn length_in(scene: Scene, plan: Plan, box: Size, axis: Axis) -> Int {
  plan.on(axis).position(far(scene, box)) - plan.on(axis).position(box)
}

internal fn sizes_in(scene: Scene, plan: Plan) -> List<Extent> {
  claim result.size == scene.boxes.size
  claim if is_stretchy(plan, scene) {
    every i, size in result {
      scene.allows_length(i, :x, size.width) and scene.allows_length(i, :y, size.height)
    }
  }

  corners = plan.positions()
  List.filled_by(scene.boxes.size, box => {
    (start, end) = (corners[box], corners[far(scene, box)])
    Extent { width: end.x - start.x, height: end.y - start.y }
  })
}

// Keeps each frame from growing past its size in a scene, which the plan has to allow.
internal fn cap(sized: Scene, edit plan: Plan, axis: Axis) {
  proved require plan.is_solved()
  claim plan.is_solved() and plan.is_within(old plan)
  claim every places: [Int] {
    if (old plan).on(axis).allows(places) and is_no_longer(places, sized, axis) {
      plan.on(axis).allows(places)
    }
  }

  for box, may_grow in sized.growable(axis) {
    if may_grow {
      plan.add(axis, at_most(sized, box, sized.boxes[box].length(axis)))
    }
  }
}

// Makes each frame in turn as short as it can be. They have to be capped, or one could gain what
// another loses.
internal fn tighten(scene: Scene, edit plan: Plan, axis: Axis) {
  proved require plan.is_solved()
  claim plan.is_solved() and plan.is_within(old plan)

  for index, box in scene.boxes {
    length = length_in(scene, plan, index, axis)
    if length > box.length(axis) {
      plan.add_most(axis, at_most(scene, index, box.length(axis)), -length)
    }
  }
}

// Returns the scene at sizes that a plan allows, of which none could be less unless another were
// more.
internal fn smallest(scene: Scene, take plan: Plan) -> Scene {
  proved require is_stretchy(plan, scene)
  claim result.is_grown_from(scene)

  stretched = scene.resized(sizes_in(scene, plan))
  for axis in Axis.all {
    cap(stretched, edit plan, axis)
    tighten(scene, edit plan, axis)
  }

  scene.resized(sizes_in(scene, plan))
}

// Gives a plan for fixed sizes the separations that keep boxes apart in a stretchy one, which has
// to allow those sizes.
internal fn copy_partings(sized: Scene, stretchy: Plan, edit plan: Plan) {
  proved require plan.is_solved()
  claim plan.is_solved() and plan.is_within(old plan)

  count = sized.boxes.size
  for axis in Axis.all {
    // Nothing else leads from one box's far corner to another's near one.
    for each in stretchy.on(axis).separations() {
      if each.after < count <= each.before and each.before != far(sized, each.after) {
        plan.add(axis, apart(sized, each.before - count, each.after, axis))
      }
    }
  }
}
