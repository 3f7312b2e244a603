// Removes overlaps among freely placed rectangles with small movements.

pub module

import ./src/arrange { arrange }
import ./src/rules { can_hold, is_apt, is_unavoidable, keeps_rules, rules_hold }
import ./src/scene as model
import ./src/sweep

pub type Coordinate = model.Coordinate
pub type Length = model.Length
pub type Weight = model.Weight
pub type Padding = model.Padding
pub type Rect = model.Rect
pub type Edge = model.Edge
pub type Alignment = model.Alignment
pub type Scene = model.Scene
pub type Point = model.Point
pub type Clash = model.Clash
pub type Layout = model.Layout
pub type Problem = model.Problem

// Moves the boxes apart, with small movements, and returns the clashes that are left. It fails if
// an index is wrong, or if the pins, alignments and frames contradict each other.
pub fn separate(scene: Scene) -> Layout fails Problem {
  // It answers however the boxes clash, and refuses only a scene that no positions could satisfy.
  claim succeeds == (scene.is_well_formed() and can_hold(scene))
  claim if fails problem { is_apt(scene, problem) }
  claim if succeeds { result.positions.size == scene.boxes.size }

  // Every pair has the gap or is listed, and no pair that has the gap is.
  claim if succeeds { scene.has_exactly(result.positions, result.unresolved) }
  claim if succeeds { model.are_in_order(result.unresolved) }

  // Without frames, a pair is listed only if no positions that keep the rules could part it.
  claim if succeeds and scene.has_no_frames() {
    every clash in result.unresolved { is_unavoidable(scene, clash) }
  }

  // Pinned boxes haven't moved, aligned ones are aligned, and groups are inside their padding.
  claim if succeeds { rules_hold(scene, result.positions) }

  // A scene with nothing wrong in it comes back unchanged.
  claim if scene.is_well_formed()
      and scene.has_exactly(scene.homes(), [])
      and rules_hold(scene, scene.homes()) {
    succeeds and result.positions == scene.homes() and result.unresolved.is_empty()
  }

  scene.check_indexes()
  homes = scene.homes()
  if keeps_rules(scene, homes) and sweep.clashes(scene, homes).is_empty() {
    return Layout { positions: homes, unresolved: [] }
  }

  positions = arrange(scene)
  Layout { unresolved: sorted_clashes(scene, positions), positions }
}

// Returns the pairs that lack the gap as the scene stands, in order of their indexes.
pub fn clashes(scene: Scene) -> List<Clash> fails Problem {
  claim never panics
  claim terminates
  claim succeeds == scene.is_well_formed()
  claim if fails problem { is_apt(scene, problem) }
  claim if succeeds { scene.has_exactly(scene.homes(), result) }
  claim if succeeds { model.are_in_order(result) }

  scene.check_indexes()
  sorted_clashes(scene, scene.homes())
}

fn sorted_clashes(scene: Scene, positions: [Point]) -> List<Clash> {
  var found = sweep.clashes(scene, positions)
  found.sort_by(clash => (clash.first, clash.second))
  found
}
