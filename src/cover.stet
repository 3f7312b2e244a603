// A stranger that can't give way may lie over a pinned frame's boxes. If they can't simply step
// aside, the frame grows, so that they can get past the stranger in their order.

import ./plan { Plan }
import ./room { clashes_in, keep_neighbors }
import ./scene { Axis, Cover, Scene }
import ./solver { Separation }
import ./spread { spread_those }
import ./ties { Ties }

// Parts the boxes of each covered frame from its strangers in a stretchy plan, which grows the
// frame.
internal fn clear_covers(scene: Scene, ties: Ties, edit stretchy: Plan) {
  proved require stretchy.is_solved()
  claim stretchy.is_solved() and stretchy.is_within(old stretchy)

  covers = scene.covers().sorted_by(cover => scene.boxes[cover.stranger].start(cover.axis))
  if covers.is_empty() { return }
  frames = Set.of(covers.map(cover => cover.frame))
  for frame in frames {
    keep_neighbors(scene, scene.homes(), edit stretchy, frame, ties.contents[frame])
  }

  // Each pass but the last deals with some pair for good, so this ends.
  var done = Set<(Size, Cover)>()
  loop {
    _ = spread_those(scene, edit stretchy, current => clashes_in(scene, current, frames))
    count = done.size
    for cover in covers {
      for box in ties.contents[cover.frame].sorted_by(each => scene.boxes[each].start(cover.axis)) {
        if is_under(scene, stretchy, box, cover.stranger) and done.add((box, cover)) {
          part_along(scene, edit stretchy, box, cover.stranger, cover.axis)
        }
      }
    }

    if done.size == count { return }
  }
}

fn is_under(scene: Scene, stretchy: Plan, box: Size, stranger: Size) -> Bool {
  Axis.all.all(axis => {
    sides(scene, stretchy, box, stranger, axis).all(side => stretchy.on(axis).shortfall(side) > 0)
  })
}

// Puts a box on the cheaper side of a stranger, if it can go on either.
fn part_along(scene: Scene, edit stretchy: Plan, box: Size, stranger: Size, axis: Axis) {
  proved require stretchy.is_solved()
  claim stretchy.is_solved() and stretchy.is_within(old stretchy)

  cheapest = sides(scene, stretchy, box, stranger, axis)
      .min_by(side => stretchy.on(axis).price(side) else F64.infinity())
    else return
  _ = stretchy.try_add(axis, cheapest)
}

fn sides(scene: Scene, stretchy: Plan, a: Size, b: Size, axis: Axis) -> List<Separation> {
  [stretchy.parting(scene, a, b, axis), stretchy.parting(scene, b, a, axis)]
}
