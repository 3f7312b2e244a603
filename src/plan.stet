// A solver for each axis, which between them say where every box is.

import ./scene { Axis, Point, Problem, Scene }
import ./solver { Body, Separation, Solver }

internal type Plan { x: Solver, y: Solver }

// Starts as near to home as the scene's pins, alignments and frames allow.
internal fn Plan.new(scene: Scene) -> Plan fails Problem {
  var plan = Plan { x: solver_for(scene, :x), y: solver_for(scene, :y) }
  for alignment in scene.alignments {
    edge = alignment.edge
    for index in 1..alignment.boxes.size {
      (a, b) = (alignment.boxes[index - 1], alignment.boxes[index])
      distance = Int(scene.boxes[a].offset(edge)) - scene.boxes[b].offset(edge)
      if a != b and not plan.tie(edge.axis(), a, b, distance, distance) { fail :cannot_align(b) }
    }
  }

  for index, box in scene.boxes {
    frame = box.frame else continue
    for axis in Axis.all {
      room = scene.room(index, frame, axis)
      if not plan.tie(axis, frame, index, 0, room) { fail :cannot_fit(index) }
    }
  }

  plan
}

// Keeps b's corner between `least` and `most` after a's. Returns false if that can't be done.
fn Plan.tie(edit self, axis: Axis, a: Size, b: Size, least: Int, most: Int) -> Bool {
  edit solver = @on(axis)
  for separation in [
    Separation { before: a, after: b, distance: least },
    Separation { before: b, after: a, distance: -most },
  ] {
    if solver.price(separation) is none { return false }
    solver.add(separation)
    solver.solve()
  }

  true
}

internal fn Plan.on(self, axis: Axis) -> edit Solver {
  if axis is :x { @x } else { @y }
}

internal fn Plan.positions(self, scene: Scene) -> List<Point> {
  claim result.size == scene.boxes.size

  List.filled_by(scene.boxes.size, box => Point { x: @x.position(box), y: @y.position(box) })
}

// The separation that puts one box the gap to the left of, or above, another.
internal fn apart(scene: Scene, before: Size, after: Size, axis: Axis) -> Separation {
  Separation { before, after, distance: scene.pitch(before, axis) }
}

fn solver_for(scene: Scene, axis: Axis) -> Solver {
  Solver.new(scene.boxes.map(box => Body {
    home: box.start(axis),
    weight: box.weight,
    is_pinned: box.is_pinned,
  }))
}
