// Has each frame take its tidy group along, around the stages that find new sizes and positions.

import ./check { is_sound }
import ./fold { Fold }
import ./grow { place_growing }
import ./rules { can_grow_to_hold, can_hold, is_apt, is_final, is_resolved, rules_hold }
import ./scene { Placement, Problem, Scene }
import ./stay { place_staying }
import ./tidy { are_carried, is_carrier, tidy_frames }

pub fn place_carrying(scene: Scene) -> Placement fails Problem {
  proved require scene.is_well_formed()
  claim if fails problem { not can_grow_to_hold(scene) and is_apt(scene, problem) }
  claim if scene.cannot_grow() { succeeds == can_hold(scene) }
  claim if succeeds { is_final(scene, result) }
  claim if succeeds and scene.is_open() {
    result.scene == scene and is_resolved(scene, result.positions)
  }

  claim if succeeds and rules_hold(scene, scene.homes()) { are_carried(scene, result.positions) }

  // With no tidy group, carrying makes no difference.
  claim if succeeds
      and scene.remedies.is_empty()
      and every frame in 0..scene.boxes.size { not is_carrier(scene, frame) } {
    result == place_growing(scene)
  }

  tidy = tidy_frames(scene)
  if tidy.is_empty() and scene.remedies.is_empty() { return place_growing(scene) }

  prove if scene.remedies.is_empty() { is_carrier(scene, tidy.keys()[0]) }
  fold = Fold.new(scene, tidy)
  placed = {
    fold.scene.check_indexes()
    place_staying(fold.scene)
  } catch _ {
    // The refusal has to name a box of the given scene.
    _ = place_growing(scene)
    panic("a group is only folded if its frame can carry it anywhere")
  }

  whole = fold.unfolded(scene, placed)
  if not is_sound(scene, tidy, whole) { panic("folding and seats keep every rule") }
  whole
}
