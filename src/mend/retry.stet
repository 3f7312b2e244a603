// Some faults only show once every stage has had its try. So the answer is searched for them, and
// the scene is placed again with their remedies. An answer that has none stays as it is.

import ../carry { place_carrying }
import ../check { is_answer }
import ../rules {
  can_grow_to_hold, can_hold, is_apt, is_final, is_resolved, keeps_rules, rules_hold,
}
import ../scene { Placement, Problem, Remedy, Scene }
import ../tidy { are_carried }
import ../ties { Ties }
import ./covered { covered_groups }
import ./fault { Fault }
import ./merge { Attempt, Wish, merged }
import ./reordered { reordered_tables }
import ./rigid { rigid_groups }
import ./scrambled { scrambled_groups, unscrambled }

pub fn place_retrying(scene: Scene) -> Attempt fails Problem {
  proved require scene.is_well_formed() and scene.remedies.is_empty()
  claim if fails problem { not can_grow_to_hold(scene) and is_apt(scene, problem) }
  claim if scene.cannot_grow() { succeeds == can_hold(scene) }
  claim if succeeds { is_final(scene, result.placed) and result.is_listed() }
  claim if succeeds and scene.has_no_frames() {
    result.placed.scene == scene and is_resolved(scene, result.placed.positions)
  }

  claim if succeeds and rules_hold(scene, scene.homes()) {
    are_carried(scene, result.placed.positions)
  }

  first = Attempt.new(place_carrying(scene))
  checked(scene, first, mended(scene, first).placed)
}

// Nothing is proved of how an answer is mended, so one that has changed is checked.
fn checked(scene: Scene, first: Attempt, placed: Placement) -> Attempt {
  proved require scene.is_well_formed() and is_final(scene, first.placed) and first.is_listed()
  claim is_final(scene, result.placed) and result.is_listed()
  claim if rules_hold(scene, scene.homes()) and are_carried(scene, first.placed.positions) {
    are_carried(scene, result.placed.positions)
  }

  claim if scene.has_no_frames() and is_resolved(scene, first.placed.positions) {
    result.placed.scene == scene and is_resolved(scene, result.placed.positions)
  }

  if placed == first.placed { return first }
  best = Attempt.new(placed)
  if not is_answer(scene, best.placed) { panic("no rule ties one part of an answer to another") }
  if best.clashes.size > first.clashes.size { panic("mending leaves no more clashes") }

  // Every answer has the first one's clashes if those are unavoidable, so this has no others.
  prove if scene.has_no_frames() and is_resolved(scene, first.placed.positions) {
    best.placed.scene == scene and every clash in best.clashes { first.clashes.has(clash) }
  } by {
    prove first.placed.scene == scene and best.placed.scene == scene
    pigeonhole(first.clashes, clash => clash, best.clashes)
  }

  best
}

// Tries remedies until no fault has a new one, and keeps the best of each part of the answers.
fn mended(scene: Scene, first: Attempt) -> Attempt {
  proved require scene.is_well_formed()

  ties = Ties.new(scene)
  var best = with_frames_staying(scene, ties, first, [], [])

  // Every try starts from the scene as it was given. So it needs the remedies that have helped so
  // far, or their faults would come back. Those that didn't help are left out, since they could
  // only get in the way.
  var helped = List<Fault>()

  // A fault is only found if it has a remedy that hasn't been tried, so this ends.
  var tried = Set<Remedy>()
  loop {
    faults = faults_in(scene, ties, best, tried)
    if faults.is_empty() { break }

    all = copy helped + faults
    (remedies, wishes) = (all.flat_map(each => each.remedies), all.flat_map(each => each.wishes))
    retried = with_frames_staying(scene, ties, retry(scene, remedies), remedies, wishes)
    next = merged(scene, best, retried, wishes)
    helped.append(faults.filter(fault => fault.was_helped(best, next)))
    tried.extend(remedies)
    best = next
  }

  best = unscrambled(scene, ties, best)
  if best.clashes.is_empty() or not keeps_rules(scene, scene.homes()) { return best }

  // The scene as it was given is an answer too, and a part of it only changes for fewer clashes.
  merged(scene, Attempt.new(Placement { scene, positions: scene.homes() }), best, [])
}

// Returns the answer that some remedies led to, but with frames at home where that's better.
fn with_frames_staying(
  scene: Scene,
  ties: Ties,
  carried: Attempt,
  remedies: [Remedy],
  wishes: [Wish],
) -> Attempt {
  proved require scene.is_well_formed()

  fault = rigid_groups(scene, ties, carried) else return carried
  merged(scene, carried, retry(scene, remedies + fault.remedies), wishes + fault.wishes)
}

// Places a scene that has been answered once already. The answer's scene still has the remedies, so
// it's only ever merged into another.
fn retry(scene: Scene, remedies: [Remedy]) -> Attempt {
  proved require scene.is_well_formed()

  remedied = Scene { ..scene, remedies }
  Attempt.new(place_carrying(remedied) catch _ { panic("a remedy never refuses a scene") })
}

// Returns faults of one kind. A group is only left with its clashes once all else has been tried.
fn faults_in(scene: Scene, ties: Ties, attempt: Attempt, tried: Set<Remedy>) -> List<Fault> {
  reordered = reordered_tables(scene, attempt, tried)
  if not reordered.is_empty() { return reordered }
  covered = covered_groups(scene, ties, attempt, tried)
  if covered.is_empty() { scrambled_groups(scene, ties, attempt, tried) } else { covered }
}
