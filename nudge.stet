// Removes overlaps among freely placed rectangles with small movements.

pub module

import ./src/input
import ./src/mend/merge { Attempt }
import ./src/mend/retry { place_retrying }
import ./src/rules {
  can_grow_to_hold, can_hold, is_apt, is_snug, is_unavoidable, keeps_rules, rules_hold,
}
import ./src/scene as model
import ./src/sweep
import ./src/tidy { are_carried }

pub type Coordinate = model.Coordinate
pub type Length = model.Length
pub type Weight = model.Weight
pub type Padding = model.Padding
pub type Growth = model.Growth
pub type Rect = input.Rect
pub type Edge = model.Edge
pub type Alignment = model.Alignment
pub type Scene = input.Scene
pub type Point = model.Point
pub type Extent = model.Extent
pub type Clash = model.Clash
pub type Layout = model.Layout
pub type Problem = model.Problem

// Moves the boxes apart, with small movements, and grows the frames that may grow and need to. It
// returns the clashes that are left. It fails if an index is wrong, or if the pins, alignments,
// frames and padding contradict each other.
pub fn separate(scene: Scene) -> Layout fails Problem {
  spec given = input.to_model(scene)

  // It answers however the boxes clash, and refuses only a scene that no positions and allowed
  // sizes could satisfy.
  claim if succeeds {
    given.is_well_formed()
  } else {
    not (given.is_well_formed() and can_grow_to_hold(given))
  }

  claim if given.cannot_grow() { succeeds == (given.is_well_formed() and can_hold(given)) }
  claim if fails problem { is_apt(given, problem) }
  claim if succeeds {
    result.positions.size == given.boxes.size and result.sizes.size == given.boxes.size
  }

  // Every pair has the gap or is listed, and no pair that has the gap is.
  claim if succeeds {
    given.resized(result.sizes).has_exactly(result.positions, result.unresolved)
  }

  claim if succeeds { model.are_in_order(result.unresolved) }

  // Without frames, a pair is listed only if no positions that keep the rules could part it.
  claim if succeeds and given.has_no_frames() {
    every clash in result.unresolved { is_unavoidable(given, clash) }
  }

  // Pinned boxes haven't moved, aligned ones are aligned, and groups are inside their padding.
  claim if succeeds { rules_hold(given.resized(result.sizes), result.positions) }

  // No box has shrunk, only a frame that may has grown, and it's snug.
  claim if succeeds { given.resized(result.sizes).is_grown_from(given) }
  claim if succeeds {
    is_snug(given, given.resized(result.sizes), result.positions)
  }

  // In a scene that starts in line, only a push moves a frame. One that has moved has carried its
  // tidy group.
  claim if succeeds and rules_hold(given, given.homes()) { are_carried(given, result.positions) }

  // A scene that starts in line comes back with fewer clashes, or else unchanged.
  claim if succeeds and rules_hold(given, given.homes()) {
    result.unresolved.size < sweep.clashes(given, given.homes()).size
      or (result.positions == given.homes() and result.sizes == given.sizes())
  }

  // A scene with nothing wrong in it comes back unchanged.
  claim if given.is_well_formed()
      and given.has_exactly(given.homes(), [])
      and rules_hold(given, given.homes()) {
    succeeds
      and result.positions == given.homes()
      and result.sizes == given.sizes()
      and result.unresolved.is_empty()
  }

  board = input.to_model(scene)
  board.check_indexes()
  homes = board.homes()
  to_beat: Size? = if keeps_rules(board, homes) { sweep.clashes(board, homes).size } else { none }
  if to_beat == 0 {
    return Layout { positions: homes, sizes: board.sizes(), unresolved: [] }
  }

  prove not (board.has_exactly(homes, []) and rules_hold(board, homes))

  // src/README.md gives the steps from here to the solver, in order.
  Attempt { placed, clashes: left } = place_retrying(board)
  if to_beat is some(count)
      and left.size >= count
      and (placed.positions != homes or placed.scene != board) {
    panic("a part of the scene only changes for fewer clashes")
  }

  prove board.resized(placed.scene.sizes()) == placed.scene
  prove if board.has_no_frames() {
    every clash in left { is_unavoidable(board, clash) }
  }

  Layout { positions: placed.positions, sizes: placed.scene.sizes(), unresolved: in_order(left) }
}

// Returns the pairs that lack the gap as the scene stands, at its given sizes, in order of their
// indexes.
pub fn clashes(scene: Scene) -> List<Clash> fails Problem {
  spec given = input.to_model(scene)

  claim never panics
  claim terminates
  claim succeeds == given.is_well_formed()
  claim if fails problem { is_apt(given, problem) }
  claim if succeeds { given.has_exactly(given.homes(), result) }
  claim if succeeds { model.are_in_order(result) }

  board = input.to_model(scene)
  board.check_indexes()
  in_order(sweep.clashes(board, board.homes()))
}

fn in_order(take found: List<Clash>) -> List<Clash> {
  found.sort_by(clash => (clash.first, clash.second))
  found
}
