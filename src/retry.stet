// Some faults only show once every stage has had its try. So the answer is searched for them, and
// the scene is placed again with their remedies. An answer that has none stays as it is.

import ./cover { covered_groups }
import ./fault { Fault }
import ./grow { is_final }
import ./jam { scrambled_groups, unscrambled }
import ./jump { Ties }
import ./merge { Attempt, merged }
import ./rules { can_grow_to_hold, can_hold, is_apt, is_resolved, keeps_rules, rules_hold }
import ./scene { Placement, Problem, Remedy, Scene }
import ./stay { place_staying }
import ./tables { reordered_tables }
import ./tidy { are_carried }

pub fn place_retrying(scene: Scene) -> Placement fails Problem {
  proved require scene.is_well_formed()
  claim if fails problem { not can_grow_to_hold(scene) and is_apt(scene, problem) }
  claim if scene.cannot_grow() { succeeds == can_hold(scene) }
  claim if succeeds { is_final(scene, result) }
  claim if succeeds and scene.has_no_frames() { is_resolved(scene, result.positions) }
  claim if succeeds and rules_hold(scene, scene.homes()) { are_carried(scene, result.positions) }

  ties = Ties.new(scene)
  var best = place_staying(scene, ties, [], []), mended = List<Fault>(), tried = Set<Remedy>()

  // No remedy is tried for a second fault, so this ends.
  loop {
    faults = faults_in(scene, ties, best, tried)
    if faults.is_empty() { break }

    all = copy mended + faults
    remedies = all.flat_map(fault => fault.remedies)
    wishes = all.flat_map(fault => fault.wishes)
    next = merged(scene, best, place_staying(scene, ties, remedies, wishes), wishes)
    mended.append(faults.filter(fault => {
      fault.boxes.any(box => next.placed.positions[box] != best.placed.positions[box])
    }))

    tried.extend(remedies)
    best = next
  }

  best = unscrambled(scene, ties, best)
  if best.clashes.is_empty() or not keeps_rules(scene, scene.homes()) { return best.placed }

  // The scene as it was given is an answer too, and a part of it only changes for fewer clashes.
  given = Attempt.new(Placement { scene, positions: scene.homes() })
  merged(scene, given, best, []).placed
}

// Returns faults of one kind. A group is only left with its clashes once all else has been tried.
fn faults_in(scene: Scene, ties: Ties, attempt: Attempt, tried: Set<Remedy>) -> List<Fault> {
  reordered = reordered_tables(scene, attempt, tried)
  if not reordered.is_empty() { return reordered }
  covered = covered_groups(scene, ties, attempt, tried)
  if covered.is_empty() { scrambled_groups(scene, ties, attempt, tried) } else { covered }
}
