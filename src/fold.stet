// A frame gives way along with its tidy group, like one box that has all their weight. So most such
// groups are folded into their frames, and the other stages never see them.

import ./scene { Alignment, Axis, Cover, Order, Placement, Rect, Remedy, Scene }
import ./tidy { pulled_frames }

// `stand_ins` has the index in the folded scene of each box, or of the frame that it's folded into.
internal type Fold { internal readonly scene: Scene, stand_ins: List<Size>, is_folded: List<Bool> }

internal fn Fold.new(given: Scene, tidy: Set<Size>) -> Fold {
  (count, solid) = (given.boxes.size, solid_frames(given, tidy))
  carriers = List.filled_by(count, box => {
    given.frames_around(box).last_where(frame => solid.has(frame)) else Size(box)
  })

  is_folded = List.filled_by(count, box => carriers[box] != box)
  kept = List.filled_by(count, box => Size(box)).filter(box => not is_folded[box])
  stand_ins: List<Size> = carriers.map(carrier => kept.partition_point(box => box < carrier))

  var boxes = kept.map(box => {
    Rect { ..given.boxes[box], frame: given.boxes[box].frame.map(frame => stand_ins[frame]) }
  })

  for index, box in given.boxes {
    if is_folded[index] { boxes[stand_ins[index]].weight += box.weight }
  }

  // A set that has a folded box is all in one frame, and stays in line by itself.
  alignments = given.alignments
    .filter(set => not set.boxes.any(box => is_folded[box]))
    .map(set => Alignment { edge: set.edge, boxes: set.boxes.map(box => stand_ins[box]) })
  scene = Scene {
    boxes,
    gap: given.gap,
    alignments,
    remedies: given.remedies.map(remedy => renumbered(remedy, stand_ins)),
  }

  Fold { scene, stand_ins, is_folded }
}

fn renumbered(remedy: Remedy, stand_ins: [Size]) -> Remedy {
  match remedy {
    :keep_places(frame) => :keep_places(stand_ins[frame])
    :stay_home(frame) => :stay_home(stand_ins[frame])
    :keep_order(order) =>
      :keep_order(Order { ..order, before: stand_ins[order.before], after: stand_ins[order.after] })
    :grow_clear(cover) => :grow_clear(Cover {
      ..cover,
      frame: stand_ins[cover.frame],
      stranger: stand_ins[cover.stranger],
    })
  }
}

// Turns an answer for the folded scene into one for the given scene.
internal fn Fold.unfolded(self, given: Scene, placed: Placement) -> Placement {
  claim result.scene.is_resized_from(given) and result.positions.size == given.boxes.size

  (given_sizes, new_sizes) = (given.sizes(), placed.scene.sizes())
  sizes = List.filled_by(given.boxes.size, box => {
    if @is_folded[box] { given_sizes[box] } else { new_sizes[@stand_ins[box]] }
  })

  positions = List.filled_by(given.boxes.size, box => {
    given.boxes[box].home().plus(placed.shift(@stand_ins[box]))
  })

  Placement { scene: given.resized(sizes), positions }
}

// The tidy frames that one box can stand for. Nothing inside is pinned or pulled by an alignment,
// and no alignment can make the frame grow.
fn solid_frames(scene: Scene, tidy: Set<Size>) -> Set<Size> {
  var solid = tidy.difference(pulled_frames(scene))
  for index, box in scene.boxes {
    if not box.is_pinned { continue }
    for frame in scene.frames_around(index) { _ = solid.swap_remove(frame) }
  }

  may_grow = Axis.all.map(axis => scene.growable(axis))
  for set in scene.alignments {
    if set.edge is not :right | :bottom { continue }
    for box in set.boxes {
      if may_grow[Int(set.edge.axis())][box] { _ = solid.swap_remove(box) }
    }
  }

  solid
}
