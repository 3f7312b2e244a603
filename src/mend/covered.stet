// Finds the pinned frames that should grow, to get their boxes clear of a stranger that can't give
// way. cover.stet does that in another try.

import ../plan { apart }
import ../room { neighbors }
import ../scene { Axis, Cover, Point, Remedy, Scene }
import ../sweep
import ../ties { Ties }
import ./fault { Fault }
import ./merge { Attempt, Wish }

// Finds the frames whose boxes have been left in a clash, or shuffled, on account of strangers.
// Each is to grow on the best axis that hasn't been tried.
internal fn covered_groups(
  scene: Scene,
  ties: Ties,
  attempt: Attempt,
  tried: Set<Remedy>,
) -> List<Fault> {
  var rivals = Map<Size, List<Size>>()
  for clash in attempt.clashes {
    rivals.get_or_insert(clash.first, []).push(clash.second)
    rivals.get_or_insert(clash.second, []).push(clash.first)
  }

  (homes, positions) = (scene.homes(), attempt.placed.positions)
  may_grow = Axis.all.map(axis => scene.growable(axis))
  var found = List<Fault>()
  for frame, others in rivals {
    if not scene.boxes[frame].is_pinned { continue }
    strangers = others.filter(other => sweep.is_clash(scene, homes, frame, other))
    axes = Axis.all.filter(axis => {
      may_grow[Int(axis)][frame] and not tried.has_all(Set.of(remedies(frame, strangers, axis)))
    })

    if axes.is_empty() { continue }
    group = ties.contents[frame]
    covered =
      pairs_under(scene, homes, group, strangers) + pairs_under(scene, positions, group, strangers)
    if covered.is_empty() { continue }

    wishes = Axis.all.flat_map(axis => {
      neighbors(scene, homes, group, axis)
        .map(((a, b)) => Wish { axis, separation: apart(scene, a, b, axis) })
    })

    if not group.any(box => rivals.has(box)) and wishes.all(wish => wish.is_met(positions)) {
      continue
    }

    // A list grows along its length. A grid grows where its boxes have less far to go.
    best_first = axes.sorted_by(axis => {
      (not wishes.any(wish => wish.axis == axis), longest_way(scene, covered, axis))
    })

    found.push(Fault { boxes: group, remedies: remedies(frame, strangers, best_first[0]), wishes })
  }

  found
}

fn remedies(frame: Size, strangers: [Size], axis: Axis) -> List<Remedy> {
  strangers.map(stranger => :grow_clear(Cover { frame, stranger, axis }))
}

// Pairs each box of a group with each stranger that it clashes with.
fn pairs_under(
  scene: Scene,
  positions: [Point],
  group: [Size],
  strangers: [Size],
) -> List<(Size, Size)> {
  strangers.flat_map(stranger => {
    group.filter(box => sweep.is_clash(scene, positions, box, stranger)).map(box => (box, stranger))
  })
}

// The furthest that a box is from being past the stranger that it's paired with.
fn longest_way(scene: Scene, covered: [(Size, Size)], axis: Axis) -> Int {
  var longest = 0
  for (box, stranger) in covered {
    end = scene.boxes[stranger].start(axis) + scene.pitch(stranger, axis)
    longest = max(longest, end - scene.boxes[box].start(axis))
  }

  longest
}
