// Removes overlaps among freely placed rectangles with small movements.

pub module

import ./src/arrange { arrange }
import ./src/scene as model
import ./src/sweep

pub type Coordinate = model.Coordinate
pub type Length = model.Length
pub type Weight = model.Weight
pub type Rect = model.Rect
pub type Edge = model.Edge
pub type Alignment = model.Alignment
pub type Scene = model.Scene
pub type Point = model.Point
pub type Clash = model.Clash
pub type Layout = model.Layout
pub type Problem = model.Problem

// Moves the boxes apart, with small movements.
pub fn separate(scene: Scene) -> Layout fails Problem {
  claim if succeeds { result.positions.size == scene.boxes.size }
  claim if succeeds { scene.has_exactly(result.positions, result.unresolved) }

  scene.check_indexes()
  positions = arrange(scene)
  Layout { unresolved: sorted_clashes(scene, positions), positions }
}

// Returns the pairs that lack the gap as the scene stands, in order of their indexes.
pub fn clashes(scene: Scene) -> List<Clash> fails Problem {
  claim if succeeds { scene.has_exactly(scene.homes(), result) }

  scene.check_indexes()
  sorted_clashes(scene, scene.homes())
}

fn sorted_clashes(scene: Scene, positions: [Point]) -> List<Clash> {
  var found = sweep.clashes(scene, positions)
  found.sort_by(clash => (clash.first, clash.second))
  found
}
