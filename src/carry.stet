// Has each frame take its tidy group along, around the stages that find new sizes and positions.

import ./fold { Fold }
import ./grow { is_final, place }
import ./rules { can_grow_to_hold, can_hold, is_apt, is_resolved, keeps_rules, rules_hold }
import ./scene { Axis, Placement, Problem, Remedy, Scene }
import ./snug { slack_frames }
import ./stay { place_pinned }
import ./tidy { are_carried, is_carrier, slipped_frames, tidy_frames }

pub fn place_carrying(scene: Scene, remedies: [Remedy] = []) -> Placement fails Problem {
  proved require scene.is_well_formed()
  claim if fails problem { not can_grow_to_hold(scene) and is_apt(scene, problem) }
  claim if scene.cannot_grow() { succeeds == can_hold(scene) }
  claim if succeeds { is_final(scene, result) }
  claim if succeeds and scene.is_open() and remedies.is_empty() {
    result.scene == scene and is_resolved(scene, result.positions)
  }

  claim if succeeds and rules_hold(scene, scene.homes()) { are_carried(scene, result.positions) }

  // With no tidy group, carrying makes no difference.
  claim if succeeds
      and remedies.is_empty()
      and every frame in 0..scene.boxes.size { not is_carrier(scene, frame) } {
    result == place(scene)
  }

  tidy = tidy_frames(scene)
  if tidy.is_empty() and remedies.is_empty() { return place(scene) }

  prove if remedies.is_empty() { is_carrier(scene, tidy.keys()[0]) }
  fold = Fold.new(scene, tidy, remedies)
  placed = {
    fold.scene.check_indexes()
    place_pinned(fold.scene)
  } catch _ {
    // The refusal has to name a box of the given scene.
    _ = place(scene)
    panic("a group is only folded if its frame can carry it anywhere")
  }

  whole = fold.unfolded(scene, placed)
  if not is_sound(scene, whole) { panic("a folded group has no part in any rule") }
  if not slipped_frames(scene, tidy, whole.positions).is_empty()
      and keeps_rules(scene, scene.homes()) {
    panic("a group can always be carried in a scene that starts in line")
  }

  whole
}

// Checks an answer that has been pieced together from others.
internal fn is_answer(scene: Scene, placed: Placement) -> Bool {
  proved require scene.is_well_formed()
  claim if result { is_final(scene, placed) }
  claim if result and rules_hold(scene, scene.homes()) { are_carried(scene, placed.positions) }

  placed.positions.size == scene.boxes.size
    and placed.scene == scene.resized(placed.scene.sizes())
    and is_sound(scene, placed)
    and (slipped_frames(scene, tidy_frames(scene), placed.positions).is_empty()
      or not keeps_rules(scene, scene.homes()))
}

fn is_sound(given: Scene, placed: Placement) -> Bool {
  proved require placed.scene.is_resized_from(given) and placed.positions.size == given.boxes.size
  claim if result { is_final(given, placed) }

  has_allowed_lengths(given, placed.scene, :x)
    and has_allowed_lengths(given, placed.scene, :y)
    and keeps_rules(placed.scene, placed.positions)
    and slack_frames(given, placed).is_empty()
}

fn has_allowed_lengths(given: Scene, grown: Scene, axis: Axis) -> Bool {
  proved require grown.boxes.size == given.boxes.size
  claim result == every i, box in grown.boxes { given.allows_length(i, axis, box.length(axis)) }

  for box, may_grow in given.growable(axis) {
    growth = grown.boxes[box].length(axis) - given.boxes[box].length(axis)
    if growth < 0 or (growth > 0 and not may_grow) { return false }
  }

  true
}
