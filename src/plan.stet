// A solver for each axis, which between them say where every box is.

import ./scene { Axis, Point, Scene }
import ./solver { Body, Separation, Solver }

internal type Plan { x: Solver, y: Solver }

// Starts with every box at home.
internal fn Plan.new(scene: Scene) -> Plan {
  Plan { x: solver_for(scene, :x), y: solver_for(scene, :y) }
}

internal fn Plan.on(self, axis: Axis) -> edit Solver {
  if axis is :x { @x } else { @y }
}

internal fn Plan.positions(self, scene: Scene) -> List<Point> {
  claim result.size == scene.boxes.size

  List.filled_by(scene.boxes.size, box => Point { x: @x.position(box), y: @y.position(box) })
}

// The separation that puts one box the gap to the left of, or above, another.
internal fn apart(scene: Scene, before: Size, after: Size, axis: Axis) -> Separation {
  Separation { before, after, distance: scene.pitch(before, axis) }
}

fn solver_for(scene: Scene, axis: Axis) -> Solver {
  Solver.new(scene.boxes.map(box => Body {
    home: box.start(axis),
    weight: box.weight,
    is_pinned: box.is_pinned,
  }))
}
