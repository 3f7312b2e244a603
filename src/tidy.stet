// Finds the frames whose groups are tidy, and what else has a hold on those groups. All of it goes
// by the scene as it was given.

import ./rules { is_in_frame, is_in_line }
import ./scene { Point, Scene }
import ./sweep

// The frames whose boxes, at every depth, have the gap from their peers and are inside the padding.
// Pinned frames are left out, since they carry nothing anywhere.
internal fn tidy_frames(scene: Scene) -> Set<Size> {
  var frames = Set.of(scene.boxes.filter_map(box => box.frame))
  frames.retain(frame => not scene.boxes[frame].is_pinned)
  if frames.is_empty() { return frames }

  homes = scene.homes()
  var is_astray = List.filled_by(homes.size, box => {
    scene.boxes[box].frame is some(frame) and not is_in_frame(scene, homes, box, frame)
  })

  for clash in sweep.clashes(scene, homes) {
    if scene.shared_frame(clash) is not none { is_astray[clash.first] = true }
  }

  for box in 0..homes.size {
    if not is_astray[box] { continue }
    for frame in scene.frames_around(box) { _ = frames.swap_remove(frame) }
  }

  frames
}

// The frames in which an alignment may pull on a box, because its set is out of line or isn't all
// in that frame.
internal fn pulled_frames(scene: Scene) -> Set<Size> {
  homes = scene.homes()
  var frames = Set<Size>()
  for set in scene.alignments {
    var counts = Map<Size, Int>()
    for box in set.boxes {
      for frame in scene.frames_around(box) { counts.increment(frame) }
    }

    is_lined_up = is_in_line(scene, homes, set)
    for frame, count in counts {
      if count < set.boxes.size or not is_lined_up { frames.add(frame) }
    }
  }

  frames
}

// Those of some frames that have moved, and have a box at some depth that hasn't moved with them.
internal fn slipped_frames(scene: Scene, frames: Set<Size>, positions: [Point]) -> Set<Size> {
  var slipped = Set<Size>()
  for index, box in scene.boxes {
    for frame in scene.frames_around(index) {
      home = scene.boxes[frame].home()
      if frames.has(frame)
          and positions[frame] != home
          and positions[index].minus(positions[frame]) != box.home().minus(home) {
        slipped.add(frame)
      }
    }
  }

  slipped
}
