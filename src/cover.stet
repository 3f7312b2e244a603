// A stranger that can't give way may lie over a pinned frame's boxes. If they can't simply step
// aside, the frame grows, so that they can get past the stranger in their order.

import ./fault { Fault }
import ./merge { Attempt, Wish }
import ./plan { Plan, apart }
import ./room { clashes_in, keep_neighbors, neighbors }
import ./scene { Axis, Cover, Point, Remedy, Scene }
import ./solver { Separation }
import ./spread { spread_those }
import ./sweep
import ./ties { Ties }

// Finds the frames whose boxes have been left in a clash, or shuffled, on account of strangers.
// Each is to grow on the best axis that hasn't been tried.
internal fn covered_groups(
  scene: Scene,
  ties: Ties,
  attempt: Attempt,
  tried: Set<Remedy>,
) -> List<Fault> {
  var rivals = Map<Size, List<Size>>()
  for clash in attempt.clashes {
    rivals.get_or_insert(clash.first, []).push(clash.second)
    rivals.get_or_insert(clash.second, []).push(clash.first)
  }

  (homes, positions) = (scene.homes(), attempt.placed.positions)
  may_grow = Axis.all.map(axis => scene.growable(axis))
  var found = List<Fault>()
  for frame, others in rivals {
    if not scene.boxes[frame].is_pinned { continue }
    strangers = others.filter(other => sweep.is_clash(scene, homes, frame, other))
    axes = Axis.all.filter(axis => {
      may_grow[Int(axis)][frame] and not tried.has_all(Set.of(remedies(frame, strangers, axis)))
    })

    if axes.is_empty() { continue }
    group = ties.contents[frame]
    covered =
      pairs_under(scene, homes, group, strangers) + pairs_under(scene, positions, group, strangers)
    if covered.is_empty() { continue }

    wishes = Axis.all.flat_map(axis => {
      neighbors(scene, homes, group, axis)
        .map(((a, b)) => Wish { axis, separation: apart(scene, a, b, axis) })
    })

    if not group.any(box => rivals.has(box)) and wishes.all(wish => wish.is_met(positions)) {
      continue
    }

    // A list grows along its length. A grid grows where its boxes have less far to go.
    best_first = axes.sorted_by(axis => {
      (not wishes.any(wish => wish.axis == axis), longest_way(scene, covered, axis))
    })

    found.push(Fault { boxes: group, remedies: remedies(frame, strangers, best_first[0]), wishes })
  }

  found
}

fn remedies(frame: Size, strangers: [Size], axis: Axis) -> List<Remedy> {
  strangers.map(stranger => :grow_clear(Cover { frame, stranger, axis }))
}

// Pairs each box of a group with each stranger that it clashes with.
fn pairs_under(
  scene: Scene,
  positions: [Point],
  group: [Size],
  strangers: [Size],
) -> List<(Size, Size)> {
  strangers.flat_map(stranger => {
    group.filter(box => sweep.is_clash(scene, positions, box, stranger)).map(box => (box, stranger))
  })
}

// The furthest that a box is from being past the stranger that it's paired with.
fn longest_way(scene: Scene, covered: [(Size, Size)], axis: Axis) -> Int {
  var longest = 0
  for (box, stranger) in covered {
    end = scene.boxes[stranger].start(axis) + scene.pitch(stranger, axis)
    longest = max(longest, end - scene.boxes[box].start(axis))
  }

  longest
}

// Parts the boxes of each covered frame from its strangers in a stretchy plan, which grows the
// frame.
internal fn clear_covers(scene: Scene, ties: Ties, edit stretchy: Plan) {
  proved require stretchy.is_solved()
  claim stretchy.is_solved() and stretchy.is_within(old stretchy)

  covers = scene.covers().sorted_by(cover => scene.boxes[cover.stranger].start(cover.axis))
  if covers.is_empty() { return }
  frames = Set.of(covers.map(cover => cover.frame))
  for frame in frames {
    keep_neighbors(scene, scene.homes(), edit stretchy, frame, ties.contents[frame])
  }

  // Each pass but the last deals with some pair for good, so this ends.
  var done = Set<(Size, Cover)>()
  loop {
    _ = spread_those(scene, edit stretchy, current => clashes_in(scene, current, frames))
    count = done.size
    for cover in covers {
      for box in ties.contents[cover.frame].sorted_by(each => scene.boxes[each].start(cover.axis)) {
        if is_under(scene, stretchy, box, cover.stranger) and done.add((box, cover)) {
          part_along(scene, edit stretchy, box, cover.stranger, cover.axis)
        }
      }
    }

    if done.size == count { return }
  }
}

fn is_under(scene: Scene, stretchy: Plan, box: Size, stranger: Size) -> Bool {
  Axis.all.all(axis => {
    sides(scene, stretchy, box, stranger, axis).all(side => stretchy.on(axis).shortfall(side) > 0)
  })
}

// Puts a box on the cheaper side of a stranger, if it can go on either.
fn part_along(scene: Scene, edit stretchy: Plan, box: Size, stranger: Size, axis: Axis) {
  proved require stretchy.is_solved()
  claim stretchy.is_solved() and stretchy.is_within(old stretchy)

  cheapest = sides(scene, stretchy, box, stranger, axis)
      .min_by(side => stretchy.on(axis).price(side) else F64.infinity())
    else return
  _ = stretchy.try_add(axis, cheapest)
}

fn sides(scene: Scene, stretchy: Plan, a: Size, b: Size, axis: Axis) -> List<Separation> {
  [stretchy.parting(scene, a, b, axis), stretchy.parting(scene, b, a, axis)]
}
