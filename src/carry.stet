// Has each frame take its tidy group along, around the stages that find new sizes and positions.

import ./fold { Fold }
import ./grow { place }
import ./rules { keeps_rules }
import ./scene { Placement, Problem, Scene }
import ./seats { place_seated }
import ./snug { slack_frames }
import ./tidy { slipped_frames, tidy_frames }

pub fn place_carrying(scene: Scene) -> Placement fails Problem {
  tidy = tidy_frames(scene)
  if tidy.is_empty() { return place(scene) }

  fold = Fold.new(scene, tidy)
  placed = place_seated(fold.scene) catch _ {
    // The refusal has to name a box of the given scene.
    _ = place(scene)
    panic("a group is only folded if its frame can carry it anywhere")
  }

  whole = fold.unfolded(scene, placed)
  if not (keeps_rules(whole.scene, whole.positions) and slack_frames(scene, whole).is_empty()) {
    panic("a folded group has no part in any rule")
  }

  if not slipped_frames(scene, tidy, whole.positions).is_empty()
      and keeps_rules(scene, scene.homes()) {
    panic("a group can always be carried in a scene that starts in line")
  }

  whole
}
