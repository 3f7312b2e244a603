// Checks an answer at run time, where nothing is proved of how it was made.

import ./rules { is_final, keeps_rules, rules_hold }
import ./scene { Axis, Placement, Scene }
import ./snug { slack_frames }
import ./tidy { are_carried, is_carrier, slipped_frames, tidy_frames }

// Whether a placement that has been pieced together from others is one of a scene, and is sound.
internal fn is_answer(given: Scene, placed: Placement) -> Bool {
  proved require given.is_well_formed()
  claim if result { is_final(given, placed) }
  claim if result and rules_hold(given, given.homes()) { are_carried(given, placed.positions) }

  placed.positions.size == given.boxes.size
    and placed.scene == given.resized(placed.scene.sizes())
    and is_sound(given, tidy_frames(given), placed)
}

// Whether a placement keeps every rule, at sizes that are allowed and snug. If the scene started in
// line, those of its `tidy` frames that have moved also have to have carried their groups.
internal fn is_sound(given: Scene, tidy: Set<Size>, placed: Placement) -> Bool {
  proved require placed.scene.is_resized_from(given) and placed.positions.size == given.boxes.size
  proved require every frame: Size { tidy.has(frame) == is_carrier(given, frame) }
  claim if result { is_final(given, placed) }
  claim if result and rules_hold(given, given.homes()) { are_carried(given, placed.positions) }

  has_allowed_lengths(given, placed.scene, :x)
    and has_allowed_lengths(given, placed.scene, :y)
    and keeps_rules(placed.scene, placed.positions)
    and slack_frames(given, placed).is_empty()
    and (slipped_frames(given, tidy, placed.positions).is_empty()
      or not keeps_rules(given, given.homes()))
}

fn has_allowed_lengths(given: Scene, grown: Scene, axis: Axis) -> Bool {
  proved require grown.boxes.size == given.boxes.size
  claim result == every i, box in grown.boxes { given.allows_length(i, axis, box.length(axis)) }

  for box, may_grow in given.growable(axis) {
    growth = grown.boxes[box].length(axis) - given.boxes[box].length(axis)
    if growth < 0 or (growth > 0 and not may_grow) { return false }
  }

  true
}
