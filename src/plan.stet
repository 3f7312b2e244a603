// A solver for each axis, which between them say where every box is.

import ./rules { alignments_hold, are_in_line, can_hold, is_apt, is_framed, pins_hold, rules_hold }
import ./scene { Axis, Point, Problem, Scene, along }
import ./solver { Body, Separation, Solver }

internal data Plan { x: Solver, y: Solver }

// Starts as near to home as the scene's pins, alignments and frames allow.
internal fn Plan.new(scene: Scene) -> Plan fails Problem {
  proved require scene.is_well_formed()
  claim if fails problem { not can_hold(scene) and is_apt(scene, problem) }
  claim if succeeds { result.is_start_of(scene) }

  var plan = Plan { x: solver_for(scene, :x), y: solver_for(scene, :y) }
  for done, alignment in scene.alignments {
    invariant every positions: [Point] {
      plan.allows(positions) == keeps_first_sets(scene, positions, done)
    }

    edge = alignment.edge
    for index in 1..alignment.boxes.size {
      invariant every positions: [Point] {
        plan.allows(positions)
          == (keeps_first_sets(scene, positions, done)
            and are_in_line(scene, positions, alignment.boxes.first_items(index), edge))
      }

      (a, b) = (alignment.boxes[index - 1], alignment.boxes[index])
      distance = Int(scene.boxes[a].offset(edge)) - scene.boxes[b].offset(edge)

      proof neighbors_are_tied(scene, done, index)
      if a != b and not plan.tie(edge.axis(), a, b, distance, distance) { fail :cannot_align(b) }
    }
  }

  for index, box in scene.boxes {
    invariant every positions: [Point] {
      plan.allows(positions) == keeps_first_frames(scene, positions, index)
    }

    frame = box.frame else continue
    prove every positions: [Point] {
      if rules_hold(scene, positions) { is_framed(scene, positions, index) }
    }

    fits = plan.tie(:x, frame, index, scene.inset(index, frame, :x), scene.room(index, frame, :x))
      and plan.tie(:y, frame, index, scene.inset(index, frame, :y), scene.room(index, frame, :y))
    if not fits { fail :cannot_fit(index) }
  }

  plan
}

// Keeps b's corner between `least` and `most` after a's. Returns false if that can't be done.
fn Plan.tie(edit self, axis: Axis, a: Size, b: Size, least: Int, most: Int) -> Bool {
  proved require @is_solved()
  claim @is_solved()
  claim if result {
    every positions: [Point] {
      @allows(positions)
        == ((old self).allows(positions) and are_tied(along(positions, axis), a, b, least, most))
    }
  } else {
    every positions: [Point] {
      not ((old self).allows(positions) and are_tied(along(positions, axis), a, b, least, most))
    }
  }

  @try_add(axis, Separation { before: a, after: b, distance: least })
    and @try_add(axis, Separation { before: b, after: a, distance: -most })
}

internal fn Plan.try_add(edit self, axis: Axis, separation: Separation) -> Bool {
  proved require @is_solved()
  claim @is_solved()
  claim if result {
    every positions: [Point] {
      @allows(positions)
        == ((old self).allows(positions) and separation.is_met(along(positions, axis)))
    }
  } else {
    every positions: [Point] {
      not ((old self).allows(positions) and separation.is_met(along(positions, axis)))
    }
  }

  claim if result {
    @is_narrowed(old self, axis, separation)
  } else {
    identical(self, old self) and @on(axis).rules_out(separation)
  }

  if @on(axis).price(separation) is none { return false }
  @add(axis, separation)
  true
}

// Returns false at the first separation that isn't possible, and keeps those before it.
internal fn Plan.try_add_all(edit self, axis: Axis, separations: [Separation]) -> Bool {
  proved require @is_solved()
  claim @is_solved() and @is_within(old self)

  for separation in separations {
    if not @try_add(axis, separation) { return false }
  }

  true
}

// Pins some boxes on one axis, where some positions have them. Returns false if that isn't
// possible.
internal fn Plan.try_pin(edit self, axis: Axis, boxes: [Size], positions: [Point]) -> Bool {
  proved require @is_solved()
  claim @is_solved() and @is_within(old self)
  claim if (old self).allows(positions) { @allows(positions) }

  places = positions.map(position => position.on(axis))
  pinned = @on(axis).with_pins(Set.of(boxes), places) else return false
  if axis is :x { @x = pinned } else { @y = pinned }
  true
}

// Moves the boxes to meet one more separation, which has to be possible.
internal fn Plan.add(edit self, axis: Axis, separation: Separation) {
  proved require @is_solved()
  claim @is_solved()
  claim every positions: [Point] {
    @allows(positions)
      == ((old self).allows(positions) and separation.is_met(along(positions, axis)))
  }

  claim @is_narrowed(old self, axis, separation)

  @on(axis).add(separation)
  @on(axis).solve()
}

// Adds a separation with as much of its distance as is possible, which has to be at least `least`.
internal fn Plan.add_most(edit self, axis: Axis, wanted: Separation, least: Int) {
  proved require @is_solved()
  claim @is_solved() and @is_within(old self)

  var low = least, high = wanted.distance
  while low < high {
    distance = high - (high - low) / 2
    if @on(axis).price(Separation { ..wanted, distance }) is none {
      high = distance - 1
    } else {
      low = distance
    }
  }

  @add(axis, Separation { ..wanted, distance: low })
}

internal fn Plan.on(self, axis: Axis) -> edit Solver {
  if axis is :x { @x } else { @y }
}

internal fn Plan.positions(self) -> List<Point> {
  claim if @is_solved() { @allows(result) }

  List.filled_by(@x.size(), box => Point { x: @x.position(box), y: @y.position(box) })
}

// The separation that puts one box the gap to the left of, or above, another.
internal fn apart(scene: Scene, before: Size, after: Size, axis: Axis) -> Separation {
  Separation { before, after, distance: scene.pitch(before, axis) }
}

// The same in any plan, including a stretchy one, whose boxes have no fixed size.
internal fn Plan.parting(self, scene: Scene, before: Size, after: Size, axis: Axis) -> Separation {
  if @x.size() == scene.boxes.size { return apart(scene, before, after, axis) }
  Separation { before: far(scene, before), after, distance: scene.gap }
}

// Ties each box of a group to its frame, as far from it as some places have them.
internal fn seats(frame: Size, group: [Size], place_of: fn(Size) -> Int) -> List<Separation> {
  var found = List<Separation>()
  for box in group {
    distance = place_of(box) - place_of(frame)
    found.push(Separation { before: frame, after: box, distance })
    found.push(Separation { before: box, after: frame, distance: -distance })
  }

  found
}

// The node of a box's far corner, in a stretchy plan.
internal fn far(scene: Scene, box: Size) -> Size { scene.boxes.size + box }

fn solver_for(scene: Scene, axis: Axis) -> Solver {
  claim result.is_solved() and result.size() == scene.boxes.size
  claim every places: [Int] {
    result.allows(places)
      == (places.size == scene.boxes.size and every i, box in scene.boxes {
        if box.is_pinned { places[i] == box.start(axis) }
      })
  }

  Solver.new(scene.boxes.map(box => Body {
    home: box.start(axis),
    weight: box.weight,
    is_pinned: box.is_pinned,
  }))
}

// Whether some positions keep the pins and meet every separation on both axes.
internal spec fn Plan.allows(self, positions: [Point]) -> Bool {
  @x.allows(along(positions, :x)) and @y.allows(along(positions, :y))
}

internal spec fn Plan.is_solved(self) -> Bool {
  @x.is_solved() and @y.is_solved() and @x.size() == @y.size()
}

// Whether a plan allows just the positions that keep a scene's rules.
internal spec fn Plan.is_start_of(self, scene: Scene) -> Bool {
  @is_solved() and every positions: [Point] { @allows(positions) == rules_hold(scene, positions) }
}

// Whether a plan is another with one more separation. A far corner can be beyond what a Point
// holds, so this is about each axis's places.
internal spec fn Plan.is_narrowed(self, earlier: Plan, axis: Axis, separation: Separation) -> Bool {
  @x.size() == earlier.x.size() and every places: [Int] {
    @x.allows(places) == (earlier.x.allows(places) and (axis is :y or separation.is_met(places)))
      and @y.allows(places)
        == (earlier.y.allows(places) and (axis is :x or separation.is_met(places)))
  }
}

// Whether a plan allows nothing that another doesn't.
internal spec fn Plan.is_within(self, other: Plan) -> Bool {
  every positions: [Point] {
    if @allows(positions) { other.allows(positions) }
  }
}

spec fn are_tied(places: [Int], a: Size, b: Size, least: Int, most: Int) -> Bool {
  a < places.size and b < places.size and least <= places[b] - places[a] <= most
}

spec fn keeps_first_sets(scene: Scene, positions: [Point], count: Int) -> Bool {
  positions.size == scene.boxes.size
    and pins_hold(scene, positions)
    and every i, set in scene.alignments {
      if i < count { are_in_line(scene, positions, set.boxes, set.edge) }
    }
}

spec fn keeps_first_frames(scene: Scene, positions: [Point], count: Int) -> Bool {
  positions.size == scene.boxes.size
    and pins_hold(scene, positions)
    and alignments_hold(scene, positions)
    and every i in 0..scene.boxes.size {
      if i < count { is_framed(scene, positions, i) }
    }
}

// Wherever the rules hold, two neighbors in a set are as far apart as their edges' offsets say.
proof fn neighbors_are_tied(scene: Scene, set: Size, index: Size) {
  require scene.is_well_formed(), set < scene.alignments.size
  require 1 <= index < scene.alignments[set].boxes.size

  spec alignment = scene.alignments[set]
  spec a = alignment.boxes[index - 1]
  spec b = alignment.boxes[index]
  spec distance = Int(scene.boxes[a].offset(alignment.edge)) - scene.boxes[b].offset(alignment.edge)
  claim every positions: [Point] {
    if rules_hold(scene, positions) {
      are_tied(along(positions, alignment.edge.axis()), a, b, distance, distance)
    }
  }
}
