// Keeps at home the frames whose tidy groups an earlier try found too rigid. A pinned frame carries
// nothing, so their boxes are then free to go alone.

import ./scene { Axis, Placement, Problem, Scene }
import ./seats { place_seated }
import ./snug { slack_frames }

// Pins the frames that are to stay at home, as far as the rules allow.
internal fn place_staying(scene: Scene) -> Placement fails Problem {
  proved require scene.is_well_formed()

  var staying =
    scene.remedies.filter_map(each => if each is :stay_home(frame) { frame } else { none })

  // Each pass but the last lets some frame go, so this ends.
  while not staying.is_empty() {
    var pinned = copy scene
    for frame in staying { pinned.boxes[frame].is_pinned = true }
    placed = {
      pinned.check_indexes()
      place_seated(pinned)
    } catch _ {
      break
    }

    // With no real pin, a frame that grows is only snug if its group fills it from end to end. A
    // frame that could as well carry its group may be what keeps it from that.
    slack = slack_frames(scene, placed)
    if slack.is_empty() { return placed }
    stretched = staying.filter(frame => is_stretched(placed, frame))
    staying = if stretched != staying {
      stretched
    } else {
      staying.filter(frame => not slack.has(frame))
    }
  }

  place_seated(scene)
}

// Whether alignments have taken two of a frame's boxes further apart.
fn is_stretched(placed: Placement, frame: Size) -> Bool {
  scene = placed.scene
  Axis.all.any(axis => {
    shifts = scene.alignments
      .filter(set => set.edge.axis() == axis)
      .flat_map(set => set.boxes.filter(box => scene.is_inside(box, frame)))
      .sorted_by(box => -scene.boxes[box].start(axis))
      .map(box => placed.shift(box).on(axis))
    not shifts.is_sorted()
  })
}
