// A frame that moves has to carry its tidy group just as it is. If alignments pull on that group,
// it then holds all that's aligned with it rigid too, which can leave a clash or break up a column.
// Its boxes may go alone while it stays at home, so that's tried as well.

import ../columns { find_columns }
import ../scene { Scene }
import ../tidy { pulled_frames, tidy_frames }
import ../ties { Ties, chains }
import ./fault { Fault }
import ./merge { Attempt, Wish }

// Finds the frames whose rigid groups may have spoiled an answer. They make one fault together.
internal fn rigid_groups(scene: Scene, ties: Ties, attempt: Attempt) -> Fault? {
  proved require scene.is_well_formed()

  pulled = pulled_frames(scene)
  if pulled.is_empty() { return none }

  wishes = find_columns(scene, ties)
    .flat_map(group => group.orders())
    .map(order => Wish { axis: order.axis, separation: order.separation(scene) })
  spoiled = attempt.clashes.flat_map(clash => [clash.first, clash.second])
    + wishes
      .filter(wish => not wish.is_met(attempt.placed.positions))
      .map(wish => wish.separation.after)
  if spoiled.is_empty() { return none }

  frames = tied_to(scene, tidy_frames(scene).intersection(pulled).keys(), spoiled)
  if frames.is_empty() { return none }
  Fault { boxes: spoiled, remedies: frames.map(frame => :stay_home(frame)), wishes }
}

// Those of some frames that a chain of groups and alignments ties to any of some boxes.
fn tied_to(scene: Scene, frames: [Size], boxes: [Size]) -> List<Size> {
  labels = chains(scene, scene.alignments, through_frames: true)
  wanted = Set.of(boxes.map(box => labels[box]))
  frames.filter(frame => wanted.has(labels[frame]))
}
