// The last resort for a tight frame, whose free space may be in scraps that are each too small to
// use. Its group is lifted out and packed into the top left corner. Settling then loosens it again.

import ./held { Held }
import ./jump { first_fit, is_closed, moving_with, shift_together }
import ./rules { rules_hold }
import ./scene { Axis, Point, Scene }
import ./sweep
import ./ties { Ties }

// A member of a group, and all that's inside it.
data Piece { box: Size, moving: Set<Size> }

// Returns whether it moved anything. If it did, it has resolved a clash and made none.
internal fn repack(scene: Scene, ties: Ties, edit positions: List<Point>, held: Held) -> Bool {
  proved require ties.are_of(scene) and rules_hold(scene, positions)
  claim rules_hold(scene, positions)
  claim result or positions == old positions

  var rivals = List.filled(positions.size, List<Size>()), has_moved = false
  for clash in sweep.clashes(scene, positions) {
    rivals[clash.first].push(clash.second)
    rivals[clash.second].push(clash.first)
  }

  for frame, members in ties.contents {
    // Packing an earlier frame may have resolved this one's clashes.
    clashing =
      members.filter(box => rivals[box].any(rival => sweep.is_clash(scene, positions, box, rival)))
    if clashing.is_empty() { continue }
    pieces = members.filter_map(box => loose_piece(scene, ties, box))
    if not pieces.any(piece => clashing.has(piece.box))
        or not scene.has_area_for(frame, pieces.map(piece => piece.box)) {
      continue
    }

    // Reading order moves the boxes less, and taking the tallest first wastes less space.
    by_height = pieces.sorted_by(piece => -scene.boxes[piece.box].height)
    packed = pack(scene, positions, in_reading_order(scene, frame, pieces))
      else pack(scene, positions, by_height)
      else continue
    if held.forbids(scene, positions, packed) { continue }
    (positions, has_moved) = (packed, true)
  }

  has_moved
}

// Returns none if a box is pinned, or tied to anything outside itself. Those stay where they are.
fn loose_piece(scene: Scene, ties: Ties, box: Size) -> Piece? {
  proved require ties.are_of(scene)
  claim if result is some(piece) { piece.is_whole(scene) }

  moving = try moving_with(scene, ties, box, Axis.all)
  if moving.all(each => each == box or scene.is_inside(each, box)) {
    Piece { box, moving }
  } else {
    none
  }
}

// Cuts the pieces into rows as wide as the frame, by where their homes are.
fn in_reading_order(scene: Scene, frame: Size, pieces: [Piece]) -> List<Piece> {
  claim if are_whole(scene, pieces) { are_whole(scene, result) }

  var rows = List<List<Piece>>(), room = 0
  for piece in pieces.sorted_by(each => scene.boxes[each.box].y) {
    invariant if are_whole(scene, pieces) {
      every row in rows { are_whole(scene, row) }
    }

    width = scene.pitch(piece.box, :x)
    if rows.is_empty() or width > room {
      rows.push([])
      room = scene.boxes[frame].inner_length(:x) + scene.gap
    }

    rows[rows.size - 1].push(piece)
    room -= width
  }

  rows.flat_map(row => row.sorted_by(each => scene.boxes[each.box].x))
}

fn pack(scene: Scene, unpacked: [Point], pieces: [Piece]) -> List<Point>? {
  proved require are_whole(scene, pieces) and rules_hold(scene, unpacked)
  claim if result is some(packed) { rules_hold(scene, packed) }

  var positions = copy unpacked, lifted = Set<Size>()
  for piece in pieces { lifted.add_all(piece.moving) }
  for piece in pieces {
    shift = try first_fit(scene, positions, piece.moving, lifted)
    shift_together(edit positions, piece.moving, shift)
    for box in piece.moving { _ = lifted.swap_remove(box) }
  }

  positions
}

spec fn Piece.is_whole(self, scene: Scene) -> Bool { is_closed(scene, @moving, [:x, :y]) }

spec fn are_whole(scene: Scene, pieces: [Piece]) -> Bool {
  every piece in pieces { piece.is_whole(scene) }
}
