// The other stages never take back a choice, and inside frames that can leave a clash that had a
// way out. This one backtracks. It takes the few boxes that a clash involves, which are its knot,
// and tries the ways to put each two of them side by side or one above the other.

import ./held { Held }
import ./limits { Limits }
import ./rules { is_in_frame, keeps_rules, rules_hold }
import ./scene { Axis, Clash, Point, Scene }
import ./solver { Separation }
import ./sweep
import ./ties { Ties }

// The search takes exponential time, so it gives up on a clash after this many boxes, or this
// many tries that fail.
const most_boxes = 24
const most_tries = 2000

// A separation between two of a knot's boxes, which are numbered by their places in the knot.
data Way { axis: Axis, separation: Separation }

// The limits on each axis. The node after the knot's boxes is the origin.
type Draft { x: Limits, y: Limits }

// Returns whether it moved anything. If it did, it has resolved a clash and made none.
internal fn untangle(
  scene: Scene,
  ties: Ties,
  edit positions: List<Point>,
  edit given_up: Set<Clash>,
  held: Held,
) -> Bool {
  proved require rules_hold(scene, positions)
  claim rules_hold(scene, positions)
  claim result or positions == old positions

  // Without frames, jumps have already resolved all that can be.
  if scene.boxes.all(box => box.frame is none) { return false }

  // A group that's larger than its frame can't be parted, and each search in it is slow to fail.
  is_overfull =
    List.filled_by(positions.size, box => not scene.has_area_for(box, ties.contents[box]))

  var has_moved = false
  for clash in sweep.clashes(scene, positions) {
    (a, b) = (clash.first, clash.second)
    if given_up.has(clash) or not sweep.is_clash(scene, positions, a, b) { continue }
    if scene.boxes[a].frame is some(frame)
        and scene.boxes[b].frame == frame
        and is_overfull[frame] {
      continue
    }

    if without_clash(scene, ties, positions, clash) is some(moved)
        and not held.forbids(scene, positions, moved) {
      if not keeps_rules(scene, moved) { panic("a knot has every box that it's tied to") }
      (positions, has_moved) = (moved, true)
    } else {
      given_up.add(clash)
    }
  }

  has_moved
}

// The knot is arranged as if nothing else were there, and takes in the boxes that this upsets. So
// if a knot has no arrangement, then nor has the scene.
fn without_clash(scene: Scene, ties: Ties, positions: [Point], clash: Clash) -> List<Point>? {
  var knot = List<Size>(), joining: List<Size> = [clash.first, clash.second], tries = most_tries
  loop {
    while joining.pop() is some(box) {
      if knot.has(box) { continue }
      if knot.size == most_boxes { return none }
      knot.push(box)
      if scene.boxes[box].frame is some(frame) { joining.push(frame) }
    }

    // The boxes that come first get to stay nearest to where they are.
    knot.sort_by(box => (scene.level(box), -scene.boxes[box].weight, box))
    pairs = pairs_to_part(scene, positions, knot, clash)
    draft = try search(Draft.new(scene, ties, positions, knot), pairs, edit tries)
    moved = draft.placed(positions, knot)

    movers = knot.filter(box => moved[box] != positions[box])
    for other in 0..scene.boxes.size {
      if movers.any(box => upsets(scene, ties, positions, moved, box, other))
          and not knot.has(other) {
        joining.push(other)
      }
    }

    if joining.is_empty() { return moved }
  }
}

// Whether a group fits in a knot, along with its frame.
internal fn is_searchable(group: [Size]) -> Bool { group.size < most_boxes }

// Searches for a way to part all the wanted pairs of a frame's group in order, with no frame
// growing. For each pair, it returns the box that goes before, the other, and the axis.
internal fn ways_in_order(
  scene: Scene,
  ties: Ties,
  positions: [Point],
  frame: Size,
  is_wanted: fn(Clash) -> Bool,
) -> List<(Size, Size, Axis)>? {
  group = ties.contents[frame]
  if not is_searchable(group) or not scene.has_area_for(frame, group) { return none }

  // The knot has the group first, and then as much as it can of what may hold the group back.
  var knot = copy group, next = 0
  while knot.get(next) is some(box) {
    inner = if scene.is_inside(frame, box) { [] } else { copy ties.contents[box] }
    for other in [scene.boxes[box].frame else box] + inner + ties.aligned_with(scene, box) {
      if knot.size < most_boxes { knot.push_unique(other) }
    }

    next += 1
  }

  var pairs = List<List<Way>>(), tries = most_tries
  for j in 0..group.size {
    for i in 0..j {
      if not is_wanted(Clash { first: group[i], second: group[j] }) { continue }
      pairs.push(ways(scene, positions, knot, i, j).filter(way => {
        (before, after, axis) = way.in_scene(knot)
        not scene.is_swap(before, after, axis)
      }))
    }
  }

  draft = try search(Draft.new(scene, ties, positions, knot), pairs, edit tries)
  pairs.filter_map(choices => {
    chosen = try choices.first_where(way => draft.on(way.axis).implies(way.separation))
    chosen.in_scene(knot)
  })
}

fn Way.in_scene(self, knot: [Size]) -> (Size, Size, Axis) {
  (knot[@separation.before], knot[@separation.after], @axis)
}

// Whether a box's move gives another a new clash, leaves it outside its frame or out of line.
fn upsets(
  scene: Scene,
  ties: Ties,
  before: [Point],
  after: [Point],
  box: Size,
  other: Size,
) -> Bool {
  sweep.is_new_clash(scene, before, after, box, other)
    or (scene.boxes[other].frame == box and not is_in_frame(scene, after, other, box))
    or Axis.all.any(
      axis => after[box].on(axis) != before[box].on(axis)
        and ties.are_aligned(scene, box, other, axis)
    )
}

// The four ways for the clash's pair, and then for each pair that has the gap and has to keep it.
fn pairs_to_part(scene: Scene, positions: [Point], knot: [Size], clash: Clash) -> List<List<Way>> {
  var pairs = List<List<Way>>()
  for i, a in knot {
    for j, b in knot {
      if a >= b or scene.is_inside(a, b) or scene.is_inside(b, a) { continue }
      if clash == Clash { first: a, second: b } {
        pairs.insert(0, ways(scene, positions, knot, i, j))
      } else if not sweep.is_clash(scene, positions, a, b) {
        pairs.push(ways(scene, positions, knot, i, j))
      }
    }
  }

  pairs
}

// The shortest move comes first.
fn ways(scene: Scene, positions: [Point], knot: [Size], i: Size, j: Size) -> List<Way> {
  var found = List<Way>()
  for axis in Axis.all {
    for (before, after) in [(i, j), (j, i)] {
      distance = scene.pitch(knot[before], axis)
      found.push(Way { axis, separation: Separation { before, after, distance } })
    }
  }

  found.sorted_by(way => {
    (before, after) =
      (positions[knot[way.separation.before]], positions[knot[way.separation.after]])
    before.on(way.axis) + way.separation.distance - after.on(way.axis)
  })
}

// Adds a way for every pair. Taking the pair with the fewest ways first finds dead ends early.
// allow(may-not-terminate): Each level parts one more pair, so the pairs limit its depth.
fn search(take draft: Draft, pairs: [List<Way>], edit tries: Int) -> Draft? {
  var tightest: Size? = none, fewest = 5
  for index, ways in pairs {
    if ways.any(way => draft.on(way.axis).implies(way.separation)) { continue }
    count = ways.count(way => draft.on(way.axis).allows(way.separation))
    if count < fewest { (tightest, fewest) = (index, count) }
  }

  for way in pairs[tightest else return draft] {
    if not draft.on(way.axis).allows(way.separation) { continue }
    var next = copy draft
    next.on(way.axis).add(way.separation)
    if search(next, pairs, edit tries) is some(found) { return found }
    if tries == 0 { return none }
    tries -= 1

    // No arrangement parts the two this way, which narrows the search of the other ways.
    if draft.on(way.axis).implies(way.separation) { return none }
    Separation { before, after, distance } = way.separation
    draft.on(way.axis).add(Separation { before: after, after: before, distance: 1 - distance })
  }

  none
}

// Starts with the pins, alignments and frames among a knot's boxes, which `positions` keep.
fn Draft.new(scene: Scene, ties: Ties, positions: [Point], knot: [Size]) -> Draft {
  var draft = Draft { x: Limits.new(knot.size + 1), y: Limits.new(knot.size + 1) }
  for axis in Axis.all {
    edit limits = draft.on(axis)
    for i, box in knot {
      place = positions[box].on(axis)
      if scene.boxes[box].is_pinned { limits.tie(knot.size, i, place, place) }
      for j, other in knot {
        if scene.boxes[other].frame == box {
          limits.tie(i, j, scene.inset(other, box, axis), scene.room(other, box, axis))
        }

        distance = positions[other].on(axis) - place
        if ties.are_aligned(scene, box, other, axis) { limits.tie(i, j, distance, distance) }
      }
    }
  }

  draft
}

fn Draft.on(self, axis: Axis) -> edit Limits {
  if axis is :x { @x } else { @y }
}

// Moves each of a knot's boxes in turn, no further than it has to.
fn Draft.placed(take self, positions: [Point], knot: [Size]) -> List<Point> {
  var moved = copy positions
  for node, box in knot {
    moved[box] = Point {
      x: @x.fix_near(knot.size, node, positions[box].x),
      y: @y.fix_near(knot.size, node, positions[box].y),
    }
  }

  moved
}
