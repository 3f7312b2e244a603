// Parting a group that has no room only passes its clashes on, and scrambles it. So its boxes keep
// their places in their frame, unless moving them leaves fewer clashes.

import ../check { is_answer }
import ../plan { seats }
import ../rules { is_in_frame, is_in_line }
import ../scene { Axis, Placement, Point, Remedy, Scene }
import ../ties { Ties }
import ./fault { Fault }
import ./merge { Attempt, Wish }

// Finds the groups that would be no worse off in place. Putting one back may break an alignment or
// leave a frame moved for nothing, so it's best done by another try.
internal fn scrambled_groups(
  scene: Scene,
  ties: Ties,
  attempt: Attempt,
  tried: Set<Remedy>,
) -> List<Fault> {
  var imagined = copy attempt
  put_back_groups(scene, ties, edit imagined, (frame, _) => not tried.has(:keep_places(frame)))
    .map(frame => {
      group = ties.contents[frame]
      wishes = Axis.all.flat_map(axis => {
        seats(frame, group, box => scene.boxes[box].start(axis))
          .map(separation => Wish { axis, separation })
      })

      Fault { boxes: group + [frame], remedies: [:keep_places(frame)], wishes }
    })
}

// Another try can leave more clashes near a group, and so be passed over. This puts such groups
// straight back, where the rules allow it. Each pass but the last puts some back, so this ends.
internal fn unscrambled(scene: Scene, ties: Ties, take attempt: Attempt) -> Attempt {
  proved require scene.is_well_formed()

  while not put_back_groups(scene, ties, edit attempt, (_, placed) => is_answer(scene, placed))
    .is_empty() {}
  attempt
}

// Puts each rearranged group that has a clash back in its places, if that's allowed and leaves no
// more clashes. Returns their frames.
fn put_back_groups(
  scene: Scene,
  ties: Ties,
  edit attempt: Attempt,
  is_allowed: fn(Size, Placement) -> Bool,
) -> List<Size> {
  jammed = Set.of(attempt.clashes.flat_map(clash => {
    [clash.first, clash.second].filter_map(box => scene.boxes[box].frame)
  }))

  var frames = List<Size>()
  for frame in jammed.difference(crooked_groups(scene)) {
    placed = attempt.placed
    if ties.contents[frame].all(box => placed.shift(box) == placed.shift(frame)) { continue }
    next = Attempt.new(Placement { ..placed, positions: put_back(ties, placed, frame) })
    if next.clashes.size <= attempt.clashes.size and is_allowed(frame, next.placed) {
      attempt = next
      frames.push(frame)
    }
  }

  frames
}

// The frames that have a box which starts out of line, or isn't inside their padding.
fn crooked_groups(scene: Scene) -> Set<Size> {
  homes = scene.homes()
  var frames = Set<Size>()
  for index, box in scene.boxes {
    if box.frame is some(frame) and not is_in_frame(scene, homes, index, frame) {
      frames.add(frame)
    }
  }

  for set in scene.alignments {
    if is_in_line(scene, homes, set) { continue }
    frames.extend(set.boxes.filter_map(box => scene.boxes[box].frame))
  }

  frames
}

// Where the boxes would be if a frame's group had kept its places. Each takes its own group along.
fn put_back(ties: Ties, placed: Placement, frame: Size) -> List<Point> {
  var positions = copy placed.positions
  for member in ties.contents[frame] {
    way_back = placed.shift(frame).minus(placed.shift(member))
    for box in ties.within(member) + [member] { positions[box] = positions[box].plus(way_back) }
  }

  positions
}
