// Finds the frames whose groups are tidy, and what else has a hold on those groups. All of it goes
// by the scene as it was given.

import ./rules { is_framed, is_in_frame, is_in_line }
import ./scene { Point, Scene }
import ./sweep

// The frames whose boxes, at every depth, have the gap from their peers and are inside the padding.
// Pinned frames are left out, since they carry nothing anywhere.
internal fn tidy_frames(scene: Scene) -> Set<Size> {
  proved require scene.is_well_formed()
  claim every frame: Size { result.has(frame) == is_carrier(scene, frame) }

  var frames = Set.of(scene.boxes.filter_map(box => box.frame))
  frames.retain(frame => not scene.boxes[frame].is_pinned)
  if frames.is_empty() { return frames }

  var untidy = Set<Size>()
  for box, is_misplaced in misplaced_boxes(scene) {
    invariant every frame: Size {
      untidy.has(frame) == any i in 0..box {
        scene.is_within(i, frame, scene.boxes.size) and not is_in_place(scene, i)
      }
    }

    if is_misplaced { untidy.extend(scene.frames_around(box)) }
  }

  frames.difference(untidy)
}

// For each box, whether it keeps its group from being tidy.
fn misplaced_boxes(scene: Scene) -> List<Bool> {
  proved require scene.is_well_formed()
  claim result.size == scene.boxes.size
  claim every box, is_misplaced in result { is_misplaced != is_in_place(scene, box) }

  homes = scene.homes()
  crowded = Set.of(
    sweep.clashes(scene, homes)
      .filter(clash => scene.shared_frame(clash) is not none)
      .map(clash => clash.first)
  )

  List.filled_by(homes.size, box => {
    crowded.has(box)
      or (scene.boxes[box].frame is some(frame) and not is_in_frame(scene, homes, box, frame))
  })
}

// The frames in which an alignment may pull on a box, because its set is out of line or isn't all
// in that frame.
internal fn pulled_frames(scene: Scene) -> Set<Size> {
  homes = scene.homes()
  var frames = Set<Size>()
  for set in scene.alignments {
    var counts = Map<Size, Int>()
    for box in set.boxes {
      for frame in scene.frames_around(box) { counts.increment(frame) }
    }

    is_lined_up = is_in_line(scene, homes, set)
    for frame, count in counts {
      if count < set.boxes.size or not is_lined_up { frames.add(frame) }
    }
  }

  frames
}

// Those of some frames that have moved, and have a box at some depth that hasn't moved with them.
internal fn slipped_frames(scene: Scene, frames: Set<Size>, positions: [Point]) -> Set<Size> {
  require positions.size == scene.boxes.size
  claim if result.is_empty() {
    every frame in 0..scene.boxes.size {
      if frames.has(frame) { has_carried(scene, positions, frame) }
    }
  }

  var slipped = Set<Size>()
  for index in 0..scene.boxes.size {
    invariant every frame: Size {
      slipped.has(frame) or frame >= scene.boxes.size or every i in 0..index {
        if scene.is_within(i, frame, scene.boxes.size) {
          is_taken_along(scene, positions, i, frame)
        }
      }
    }

    slipped.extend(
      scene.frames_around(index).filter(frame => is_left_behind(scene, positions, index, frame))
    )
  }

  slipped.intersection(frames)
}

fn is_left_behind(scene: Scene, positions: [Point], box: Size, frame: Size) -> Bool {
  home = scene.boxes[frame].home()
  positions[frame] != home
    and positions[box].minus(positions[frame]) != scene.boxes[box].home().minus(home)
}

// Whether a box is a frame that isn't pinned, and has a tidy group.
internal spec fn is_carrier(scene: Scene, frame: Int) -> Bool {
  is_loose_frame(scene, frame) and every box in 0..scene.boxes.size {
    if scene.is_within(box, frame, scene.boxes.size) { is_in_place(scene, box) }
  }
}

spec fn is_loose_frame(scene: Scene, frame: Int) -> Bool {
  0 <= frame < scene.boxes.size
    and not scene.boxes[frame].is_pinned
    and any box in scene.boxes { box.frame is some(outer) and outer == frame }
}

// Whether a box starts inside its frame's padding, and has the gap from the later ones in its
// group.
spec fn is_in_place(scene: Scene, box: Int) -> Bool {
  is_framed(scene, scene.homes(), box) and every other in box + 1..scene.boxes.size {
    if scene.boxes[box].frame is not none and scene.boxes[other].frame == scene.boxes[box].frame {
      not scene.lacks_gap(scene.homes(), box, other)
    }
  }
}

spec fn has_carried(scene: Scene, positions: [Point], frame: Int) -> Bool {
  every box in 0..scene.boxes.size {
    if scene.is_within(box, frame, scene.boxes.size) {
      is_taken_along(scene, positions, box, frame)
    }
  }
}

// Whether a frame is at home, or else a box is as far from its corner as it began.
spec fn is_taken_along(scene: Scene, positions: [Point], box: Int, frame: Int) -> Bool {
  (at, inner) = (positions[box], scene.boxes[box])
  (corner, outer) = (positions[frame], scene.boxes[frame])
  (corner.x == outer.x and corner.y == outer.y)
    or (at.x - corner.x == inner.x - outer.x and at.y - corner.y == inner.y - outer.y)
}

pub spec fn are_carried(scene: Scene, positions: [Point]) -> Bool {
  positions.size == scene.boxes.size and every frame in 0..scene.boxes.size {
    if is_carrier(scene, frame) { has_carried(scene, positions, frame) }
  }
}
