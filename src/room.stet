// Finds the frames whose groups can't be pushed apart in order, and parts those groups in a
// stretchy plan, which grows the frames.

import ./held { Held }
import ./plan { Plan }
import ./rules { rules_hold }
import ./scene { Axis, Clash, Point, Scene }
import ./spread { can_part, part_pair, spread_peers, spread_those }
import ./stretch { at_least, copy_partings, is_stretchy, length_in, sizes_in, smallest }
import ./sweep
import ./ties { Ties }
import ./untangle { ways_in_order }

// A scene at some sizes, and its plan once it's been spread.
internal data Sizing { sized: Scene, plan: Plan }

// Each round spreads the whole scene at the sizes so far, so a frame only grows once that has
// failed. A round then parts some pair for good or gives up on a frame, so this ends. `fenced` is a
// stretchy plan, and a pair that it can't part at any size is ignored. It has what's `held` parted
// already.
internal fn make_room(scene: Scene, fenced: Plan, held: Held) -> Sizing {
  proved require scene.is_well_formed() and is_stretchy(fenced, scene)
  claim result.is_of(scene)

  (ties, homes) = (Ties.new(scene), scene.homes())
  (wider, taller) = (scene.growable(:x), scene.growable(:y))
  var has_hope = List.filled_by(scene.boxes.size, box => wider[box] or taller[box])
  var stretchy = copy fenced, opened = Set<Size>()
  loop {
    invariant is_stretchy(stretchy, scene)

    sized = smallest(scene, copy stretchy)
    start = start_of(sized)
    var plan = copy start
    copy_partings(sized, stretchy, edit plan)
    held.complete(scene, edit plan)
    strained = spread_peers(sized, edit plan).keys().filter(clash => {
      scene.shared_frame(clash) is some(frame)
        and has_hope[frame]
        and can_part(sized, fenced, clash)
    })

    crowded = innermost_crowds(scene, strained)
    if crowded.is_empty() { return Sizing { sized, plan } }

    positions = start.positions()
    var stuck = List<Clash>()
    for frame, clashes in crowded {
      if not opened.add(frame) {
        // The stretchy plan has its boxes in other places, where these pairs may not clash.
        for clash in clashes {
          if part_pair(sized, edit stretchy, clash) is :stuck { stuck.push(clash) }
        }
      } else if ways_in_order(sized, ties, positions, frame, pair => can_part(sized, fenced, pair))
          is some(ways) {
        for (before, after, axis) in ways { keep_apart(sized, edit stretchy, before, after, axis) }
      } else {
        keep_neighbors(scene, homes, edit stretchy, frame, ties.contents[frame])
      }
    }

    frames = Set.of(crowded.keys())
    outcomes = spread_those(sized, edit stretchy, current => clashes_in(scene, current, frames))
    for clash, outcome in outcomes {
      if outcome is :stuck and can_part(sized, fenced, clash) { stuck.push(clash) }
    }

    for clash in stuck {
      frame = scene.shared_frame(clash) else continue
      has_hope[frame] = false
      lend_room(sized, edit stretchy, frame, clash)
    }
  }
}

// Does nothing if that isn't possible. Spreading then finds another way.
fn keep_apart(scene: Scene, edit stretchy: Plan, before: Size, after: Size, axis: Axis) {
  proved require stretchy.is_solved()
  claim stretchy.is_solved() and stretchy.is_within(old stretchy)

  // Boxes this thin can't clash, so one would be held back from its home for nothing.
  if scene.pitch(before, axis) + scene.pitch(after, axis) <= 1 { return }
  _ = stretchy.try_add(axis, stretchy.parting(scene, before, after, axis))
}

// Separations can trap a box between pins, however far its frame grows. So the frame gets room for
// one of the two to jump to, or as much as it can have. Squeezing takes back what isn't used.
fn lend_room(sized: Scene, edit stretchy: Plan, frame: Size, clash: Clash) {
  proved require stretchy.is_solved()
  claim stretchy.is_solved() and stretchy.is_within(old stretchy)

  for axis in Axis.all {
    extra = max(sized.pitch(clash.first, axis), sized.pitch(clash.second, axis))
    length = length_in(sized, stretchy, frame, axis)
    stretchy.add_most(axis, at_least(sized, frame, length + extra), length)
  }
}

internal fn start_of(sized: Scene) -> Plan {
  proved require sized.is_well_formed()
  claim result.is_start_of(sized)

  Plan.new(sized) catch _ { panic("a stretchy plan's sizes can keep the rules") }
}

// Sorts clashes within groups by their frames. A frame has to wait for any that's inside it,
// whose size isn't known yet.
fn innermost_crowds(scene: Scene, clashes: [Clash]) -> Map<Size, List<Clash>> {
  var crowded = Map<Size, List<Clash>>(), waiting = Set<Size>()
  for clash in clashes {
    var frame = scene.shared_frame(clash) else continue
    crowded.get_or_insert(frame, []).push(clash)
    while scene.boxes[frame].frame is some(outer) and waiting.add(outer) { frame = outer }
  }

  crowded.retain((frame, _) => not waiting.has(frame))
  crowded
}

// The clashes that a stretchy plan has within some frames' groups.
internal fn clashes_in(scene: Scene, stretchy: Plan, frames: Set<Size>) -> List<Clash> {
  positions = stretchy.positions()
  sweep.clashes(scene.resized(sizes_in(scene, stretchy)), positions[..scene.boxes.size])
    .filter(clash => scene.shared_frame(clash) is some(frame) and frames.has(frame))
}

// Keeps each box of a group on its side of the nearest one in each direction that it had the gap
// from. Otherwise a push into the next column would look free, and the group would be shuffled to
// fill the frame. A box that starts outside the frame has no place to keep.
internal fn keep_neighbors(
  scene: Scene,
  homes: [Point],
  edit stretchy: Plan,
  frame: Size,
  group: [Size],
) {
  proved require stretchy.is_solved()
  claim stretchy.is_solved() and stretchy.is_within(old stretchy)

  members =
    group.filter(box => Axis.all.all(axis => sweep.are_near(scene, homes, box, frame, axis)))
  for axis in Axis.all {
    for (before, after) in neighbors(scene, homes, members, axis) {
      keep_apart(scene, edit stretchy, before, after, axis)
    }
  }
}

// Pairs each of some boxes with the nearest one ahead of it on an axis and the nearest one behind,
// of those that are in line with it and have the gap.
internal fn neighbors(
  scene: Scene,
  positions: [Point],
  boxes: [Size],
  axis: Axis,
) -> Set<(Size, Size)> {
  var pairs = Set<(Size, Size)>()
  for box in boxes {
    in_line = boxes.filter(
      other => other != box and sweep.are_near(scene, positions, box, other, axis.other())
    )
    ahead = in_line.filter(other => spare_space(scene, positions, box, other, axis) >= 0)
    behind = in_line.filter(other => spare_space(scene, positions, other, box, axis) >= 0)
    if ahead.min_by(other => spare_space(scene, positions, box, other, axis)) is some(next) {
      pairs.add((box, next))
    }

    if behind.min_by(other => spare_space(scene, positions, other, box, axis)) is some(last) {
      pairs.add((last, box))
    }
  }

  pairs
}

// How much more than the gap there is from one box to another.
fn spare_space(scene: Scene, positions: [Point], before: Size, after: Size, axis: Axis) -> Int {
  positions[after].on(axis) - positions[before].on(axis) - scene.pitch(before, axis)
}

internal spec fn Sizing.is_of(self, scene: Scene) -> Bool {
  @sized.is_grown_from(scene) and @plan.is_solved() and every positions: [Point] {
    if @plan.allows(positions) { rules_hold(@sized, positions) }
  }
}
