// Parting a group that has no room only passes its clashes on, and scrambles it. So its boxes keep
// their places in their frame, unless moving them leaves fewer clashes.

import ./fault { Fault }
import ./jump { Ties }
import ./merge { Attempt, Wish }
import ./rules { is_in_frame, is_in_line }
import ./scene { Axis, Placement, Point, Remedy, Scene }
import ./seats { seats }
import ./sweep

// Finds the groups that have a clash and have been rearranged, and that could be put back in their
// places, one after another, with no more clashes. Only a try shows what an alignment makes of
// that.
internal fn scrambled_groups(
  scene: Scene,
  ties: Ties,
  attempt: Attempt,
  tried: Set<Remedy>,
) -> List<Fault> {
  jammed = Set.of(attempt.clashes.flat_map(clash => {
    [clash.first, clash.second].filter_map(box => scene.boxes[box].frame)
  }))

  var placed = copy attempt.placed, count = attempt.clashes.size, found = List<Fault>()
  for frame in jammed.difference(crooked_groups(scene)) {
    group = ties.contents[frame]
    if tried.has(:keep_places(frame))
        or group.all(box => placed.shift(box) == placed.shift(frame)) {
      continue
    }

    positions = put_back(ties, placed, frame)
    left = sweep.clashes(placed.scene, positions).size
    if left > count { continue }
    (placed.positions, count) = (positions, left)
    wishes = Axis.all.flat_map(axis => {
      seats(frame, group, box => scene.boxes[box].start(axis))
        .map(separation => Wish { axis, separation })
    })

    found.push(Fault { boxes: group + [frame], remedies: [:keep_places(frame)], wishes })
  }

  found
}

// The frames that have a box which starts out of line, or isn't inside their padding.
fn crooked_groups(scene: Scene) -> Set<Size> {
  homes = scene.homes()
  var frames = Set<Size>()
  for index, box in scene.boxes {
    if box.frame is some(frame) and not is_in_frame(scene, homes, index, frame) {
      frames.add(frame)
    }
  }

  for set in scene.alignments {
    if is_in_line(scene, homes, set) { continue }
    frames.extend(set.boxes.filter_map(box => scene.boxes[box].frame))
  }

  frames
}

// Where the boxes would be if a frame's group had kept its places. Each takes its own group along.
fn put_back(ties: Ties, placed: Placement, frame: Size) -> List<Point> {
  var positions = copy placed.positions
  for member in ties.contents[frame] {
    way_back = placed.shift(frame).minus(placed.shift(member))
    for box in ties.within(member) + [member] { positions[box] = positions[box].plus(way_back) }
  }

  positions
}
