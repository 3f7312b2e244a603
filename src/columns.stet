// A group that stands in columns, in a frame that may grow in height, is parted only up and down,
// and each column keeps its order. The words here are for columns. Rows are the same, on the other
// axis.

import ./plan { Plan, seats }
import ./rules { is_in_frame }
import ./scene { Axis, Order, Placement, Point, Scene }
import ./solver { Separation }
import ./stretch { at_least, at_most }
import ./sweep
import ./ties { Ties }

// A frame's group, whose columns run along `axis`.
internal data Columns {
  frame: Size,
  axis: Axis,
  // The columns from the left, each with its boxes from the top.
  lines: List<List<Size>>,
  // Whether the boxes are held at their x. That would keep their frame from giving way sideways, so
  // it's only done once a try has shown that an alignment, say, pulls one out of its column.
  is_anchored: Bool = false,
  // The boxes that were wider in that try, with their widths.
  widened: List<(Size, Size)> = [],
}

// Returns the groups that stand in columns and whose frames may grow along them, innermost first.
// Rows are left out if their frame is to grow in height, to get them clear of a stranger.
internal fn find_columns(scene: Scene, ties: Ties) -> List<Columns> {
  var found = List<Columns>()
  covers = scene.covers()
  for axis in Axis.all {
    for frame, may_grow in scene.growable(axis) {
      if not may_grow or covers.any(cover => cover.frame == frame and cover.axis != axis) {
        continue
      }

      group = Columns { frame, axis, lines: lines_of(scene, ties.contents[frame], axis) }
      if group.stands(scene) { found.push(group) }
    }
  }

  found.sorted_by(group => -scene.level(group.frame))
}

// A box with no width and no gap can't clash with those at its x, so it's a column by itself.
fn lines_of(scene: Scene, group: [Size], axis: Axis) -> List<List<Size>> {
  across = axis.other()
  sorted = group.sorted_by(box => {
    (scene.boxes[box].start(across), scene.pitch(box, across) > 0, scene.boxes[box].start(axis))
  })

  sorted
    .chunks_by(
      box => (scene.boxes[box].start(across), if scene.pitch(box, across) > 0 { -1 } else { box })
    )
    .map(line => copy line)
}

// Whether, at their homes, the boxes are inside the padding sideways, the columns have the gap, and
// no two boxes of a column are level.
fn Columns.stands(self, scene: Scene) -> Bool {
  across = @axis.other()
  @boxes().all(box => {
    scene.inset(box, @frame, across) <= @indent(scene, box) <= scene.room(box, @frame, across)
  })
    and @sides(scene)
      .all(side => @indent(scene, side.after) - @indent(scene, side.before) >= side.distance)
    and @orders().all(each => {
      scene.boxes[each.before].start(@axis) < scene.boxes[each.after].start(@axis)
    })
}

internal fn Columns.boxes(self) -> List<Size> { @lines.flat_map(line => line) }

// How far a box's home is to the right of its frame's.
fn Columns.indent(self, scene: Scene, box: Size) -> Int {
  Int(scene.boxes[box].start(@axis.other())) - scene.boxes[@frame].start(@axis.other())
}

// Each box with the next one down.
internal fn Columns.orders(self) -> List<Order> {
  @lines.flat_map(line => {
    List.filled_by(line.size - 1, rank => {
      Order { axis: @axis, before: line[rank], after: line[rank + 1], needs_gap: true }
    })
  })
}

// Has each column push the next one along when their frame is pushed sideways. They go through the
// next column's top box, so there's no need of one for each pair.
internal fn Columns.sides(self, scene: Scene) -> List<Separation> {
  var found = List<Separation>()
  for index in 1..@lines.size {
    top = @lines[index][0]
    for box in @lines[index - 1] {
      found.push(Separation { before: box, after: top, distance: scene.pitch(box, @axis.other()) })
    }

    for box in @lines[index][1..] {
      found.push(Separation { before: top, after: box, distance: 0 })
    }
  }

  found
}

// Ties each box to its place in the frame, at the widths that the boxes turned out to need.
fn Columns.anchors(self, scene: Scene) -> List<Separation> {
  across = @axis.other()
  [at_most(scene, @frame, scene.boxes[@frame].length(across))]
    + seats(@frame, @boxes(), box => scene.boxes[box].start(across))
    + @widened.map(((box, width)) => at_least(scene, box, width))
}

// Parts each group's columns in a stretchy plan, which grows the frames. Gives up on the groups for
// which that isn't possible, and then returns false.
internal fn hold(scene: Scene, edit stretchy: Plan, edit held: List<Columns>) -> Bool {
  proved require stretchy.is_solved()
  claim stretchy.is_solved() and stretchy.is_within(old stretchy)

  // A group may stand in rows too. If it can't keep both, it keeps those that its boxes grew along.
  groups = replace(edit held, []).sorted_by(each => (each.is_anchored, not each.widened.is_empty()))
  for group in groups {
    var tried = copy stretchy
    partings =
      group.orders().map(each => stretchy.parting(scene, each.before, each.after, each.axis))
    sideways = if group.is_anchored { group.anchors(scene) } else { group.sides(scene) }
    if tried.try_add_all(group.axis, partings) and tried.try_add_all(group.axis.other(), sideways) {
      stretchy = tried
      held.push(group)
    }
  }

  held.size == groups.size
}

// Returns the columns to hold next, or none if a placement has kept all that were `held`. Each
// group that it hasn't kept is anchored, or is given up if it was anchored already.
internal fn revised(
  scene: Scene,
  ties: Ties,
  held: [Columns],
  placed: Placement,
) -> List<Columns>? {
  pushed = Axis.all.map(axis => {
    pushed_frames(ties, held.filter(group => group.axis != axis), placed, axis)
  })

  broken = held.filter(group => {
    not group.is_kept(scene, ties, placed, pushed[Int(group.axis.other())].has(group.frame))
  })

  if broken.is_empty() { return none }
  var next = held.filter(group => not (group.is_anchored and broken.has(group)))
  for edit group in next {
    if not broken.has(group) { continue }
    across = group.axis.other()
    group.is_anchored = true
    group.widened = group.boxes()
      .map(box => (box, placed.scene.boxes[box].length(across)))
      .filter(((box, width)) => width > scene.boxes[box].length(across))
  }

  next
}

fn Columns.is_kept(self, scene: Scene, ties: Ties, placed: Placement, is_pushed: Bool) -> Bool {
  (given, grown) = (scene.boxes[@frame], placed.scene.boxes[@frame])
  push = if is_pushed { @shift(scene, placed.positions, @frame) } else { 0 }
  longest = @lines.map(line => line.sum(box => placed.scene.pitch(box, @axis))).max() else 0

  // A box that has widened into the next column may be parted from it, but not by growth.
  has_excess = grown.length(@axis) > given.length(@axis)
    and grown.inner_length(@axis) > longest - scene.gap
    and not @stands(placed.scene)
  grown.length(@axis.other()) == given.length(@axis.other())
    and not has_excess
    and @orders().all(each => each.is_kept(placed.scene, placed.positions))
    and @boxes().all(box => {
      // Anchoring would keep a pushed frame from giving way. So it's only done if an alignment has
      // taken a box where the push couldn't have.
      shift = @shift(scene, placed.positions, box)
      min(push, 0) <= shift <= max(push, 0)
        or (push != 0 and not ties.are_aligned(scene, box, box, @axis.other()))
    })
}

// Returns those of some groups' frames that something outside keeps from their homes on an axis.
// The rest are at home, or were only pulled away by their own boxes.
fn pushed_frames(ties: Ties, groups: [Columns], placed: Placement, axis: Axis) -> Set<Size> {
  (scene, positions) = (placed.scene, placed.positions)
  var back = copy positions, pushed = Set<Size>()
  for group in groups {
    back[group.frame] = back[group.frame].moved_to(scene.boxes[group.frame].start(axis), axis)
  }

  // A frame that can't go back may be in the way of the next.
  loop {
    blocked = Set.of(
      sweep.clashes(scene, back)
        .filter(clash => {
          scene.boxes[clash.first].frame == scene.boxes[clash.second].frame
            and not sweep.is_clash(scene, positions, clash.first, clash.second)
        })
        .flat_map(clash => [clash.first, clash.second])
    )

    stuck = groups.map(group => group.frame).filter(frame => {
      shift = back[frame].on(axis) - positions[frame].on(axis)
      shift != 0
        and (blocked.has(frame)
          or (scene.boxes[frame].frame is some(outer)
            and not is_in_frame(scene, back, frame, outer))
          or ties.aligned_with(scene, frame).any(other => {
            ties.are_aligned(scene, frame, other, axis)
              and back[other].on(axis) - positions[other].on(axis) != shift
          }))
    })

    if stuck.is_empty() { return pushed }
    for frame in stuck {
      back[frame] = positions[frame]
      pushed.add(frame)
    }
  }
}

// The frame of each box that clashes. A group's clashes among itself count once, since their number
// in a crowd is partly luck.
internal fn troubles(placed: Placement) -> List<Size> {
  scene = placed.scene
  var crowded = Set<Size>(), found = List<Size>()
  for clash in sweep.clashes(scene, placed.positions) {
    if scene.shared_frame(clash) is some(frame) {
      crowded.add(frame)
    } else {
      found.append([clash.first, clash.second].filter_map(box => scene.boxes[box].frame))
    }
  }

  found + crowded.keys()
}

// How many of some troubles the columns may have caused. Those are the ones inside their frame, or
// in or around a box that's aligned with it or its group. If it has grown, they're also those above
// and below it in any frame around it, whose room it may have taken.
internal fn Columns.blame(
  self,
  scene: Scene,
  ties: Ties,
  placed: Placement,
  troubles: [Size],
) -> Int {
  has_grown = placed.scene.boxes[@frame] != scene.boxes[@frame]
  var outer = @frame
  while has_grown and scene.boxes[outer].frame is some(frame) { outer = frame }
  aligned = Set.of((@boxes() + [@frame]).flat_map(box => ties.aligned_with(scene, box)))
  troubles.count(frame => {
    aligned.has(frame)
      or ties.contents[frame].any(box => aligned.has(box))
      or ((frame == outer or scene.is_inside(frame, outer))
        and sweep.are_near(placed.scene, placed.positions, frame, @frame, @axis.other()))
  })
}

// How far a box is to the right of its home.
internal fn Columns.shift(self, scene: Scene, positions: [Point], box: Size) -> Int {
  positions[box].on(@axis.other()) - scene.boxes[box].start(@axis.other())
}
