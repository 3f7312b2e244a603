// A frame that moves has to carry its tidy group just as it is. If alignments pull on that group,
// it then holds all that's aligned with it rigid too, which can leave a clash or break up a column.
// Its boxes may go alone while it stays at home, so that's tried as well.

import ./columns { find_columns }
import ./merge { Attempt, Wish, merged }
import ./retry { retry }
import ./scene { Axis, Placement, Problem, Remedy, Scene }
import ./seats { place_seated }
import ./snug { slack_frames }
import ./tidy { pulled_frames, tidy_frames }
import ./ties { Ties, chains }

// Returns the answer that some remedies led to, but with frames at home where that's better.
internal fn with_frames_staying(
  scene: Scene,
  ties: Ties,
  carried: Attempt,
  remedies: [Remedy],
  wishes: [Wish],
) -> Attempt {
  proved require scene.is_well_formed()

  pulled = pulled_frames(scene)
  if pulled.is_empty() { return carried }

  in_order = find_columns(scene, ties)
    .flat_map(group => group.orders())
    .map(order => Wish { axis: order.axis, separation: order.separation(scene) })
  spoiled = carried.clashes.flat_map(clash => [clash.first, clash.second])
    + in_order
      .filter(wish => not wish.is_met(carried.placed.positions))
      .map(wish => wish.separation.after)
  if spoiled.is_empty() { return carried }

  frames = tied_to(scene, tidy_frames(scene).intersection(pulled).keys(), spoiled)
  if frames.is_empty() { return carried }
  staying = retry(scene, remedies + frames.map(frame => Remedy.stay_home(frame)))
  merged(scene, carried, staying, wishes + in_order)
}

// Those of some frames that a chain of groups and alignments ties to any of some boxes.
fn tied_to(scene: Scene, frames: [Size], boxes: [Size]) -> List<Size> {
  labels = chains(scene, scene.alignments, through_frames: true)
  wanted = Set.of(boxes.map(box => labels[box]))
  frames.filter(frame => wanted.has(labels[frame]))
}

// Pins the frames that are to stay at home, as far as the rules allow.
internal fn place_pinned(scene: Scene) -> Placement fails Problem {
  proved require scene.is_well_formed()

  var staying =
    scene.remedies.filter_map(each => if each is :stay_home(frame) { frame } else { none })

  // Each pass but the last lets some frame go, so this ends.
  while not staying.is_empty() {
    var pinned = copy scene
    for frame in staying { pinned.boxes[frame].is_pinned = true }
    placed = {
      pinned.check_indexes()
      place_seated(pinned)
    } catch _ {
      break
    }

    // With no real pin, a frame that grows is only snug if its group fills it from end to end. A
    // frame that could as well carry its group may be what keeps it from that.
    slack = slack_frames(scene, placed)
    if slack.is_empty() { return placed }
    stretched = staying.filter(frame => is_stretched(placed, frame))
    staying = if stretched != staying {
      stretched
    } else {
      staying.filter(frame => not slack.has(frame))
    }
  }

  place_seated(scene)
}

// Whether alignments have taken two of a frame's boxes further apart.
fn is_stretched(placed: Placement, frame: Size) -> Bool {
  scene = placed.scene
  Axis.all.any(axis => {
    shifts = scene.alignments
      .filter(set => set.edge.axis() == axis)
      .flat_map(set => set.boxes.filter(box => scene.is_inside(box, frame)))
      .sorted_by(box => -scene.boxes[box].start(axis))
      .map(box => placed.shift(box).on(axis))
    not shifts.is_sorted()
  })
}
