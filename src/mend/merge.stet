// Takes the best of two answers to one scene. Where they differ falls into parts that have no
// bearing on each other, so each part is judged alone, and bad luck in one can't spoil another.

import graph { UnionFind }
import ../scene { Axis, Clash, Extent, Placement, Point, Scene }
import ../solver { Separation }
import ../sweep

// An answer with its clashes.
pub data Attempt { placed: Placement, clashes: List<Clash> }

// Something of the given layout that an answer should keep, unless that takes more clashes.
internal data Wish { axis: Axis, separation: Separation }

internal fn Attempt.new(take placed: Placement) -> Attempt {
  claim result.placed == old placed and result.is_listed()

  Attempt { clashes: sweep.clashes(placed.scene, placed.positions), placed }
}

internal fn Wish.is_met(self, positions: [Point]) -> Bool {
  positions[@separation.after].on(@axis) - positions[@separation.before].on(@axis)
    >= @separation.distance
}

// Returns the first answer, but with each part of the second that has fewer clashes, or as many and
// more of the wishes.
internal fn merged(scene: Scene, first: Attempt, second: Attempt, wishes: [Wish]) -> Attempt {
  parts = parts_of(scene, first.placed, second.placed, wishes)
  (before, after) = (harms(first, parts, wishes), harms(second, parts, wishes))
  var positions = copy first.placed.positions, sizes = first.placed.scene.sizes()
  for box, size in second.placed.scene.sizes() {
    if parts[box] is some(part) and after[part] < before[part] {
      (positions[box], sizes[box]) = (second.placed.positions[box], size)
    }
  }

  Attempt.new(Placement { scene: scene.resized(sizes), positions })
}

// For each part, how many clashes it has, and how many wishes it doesn't meet.
fn harms(attempt: Attempt, parts: [Size?], wishes: [Wish]) -> List<(Int, Int)> {
  var found = List.filled(parts.size, (0, 0))
  for clash in attempt.clashes {
    if (parts[clash.first] else parts[clash.second]) is some(part) { found[part].0 += 1 }
  }

  for wish in wishes {
    part = parts[wish.separation.before] else parts[wish.separation.after] else continue
    if not wish.is_met(attempt.placed.positions) { found[part].1 += 1 }
  }

  found
}

// Numbers the part of each box that two answers differ on. A frame that has grown counts too, since
// it's only snug along with the boxes that fill it.
fn parts_of(scene: Scene, first: Placement, second: Placement, wishes: [Wish]) -> List<Size?> {
  (given, sizes) = (scene.sizes(), [first.scene.sizes(), second.scene.sizes()])
  differs = List.filled_by(given.size, box => {
    first.positions[box] != second.positions[box] or sizes.any(each => each[box] != given[box])
  })

  var parts = UnionFind.new()
  for box in 0..given.size {
    join(edit parts, differs, scene.frames_around(box) + [box], box)
  }

  for set in scene.alignments {
    join(edit parts, differs, set.boxes, set.boxes.first_where(box => differs[box]) else continue)
  }

  for wish in wishes {
    join(edit parts, differs, [wish.separation.before], wish.separation.after)
  }

  for clash in crossings(scene, first, second) {
    join(edit parts, differs, [clash.first], clash.second)
  }

  List.filled_by(given.size, box => if differs[box] { parts.find(box) } else { none })
}

// Puts some boxes in the same part as another, leaving out any that don't differ.
fn join(edit parts: UnionFind, differs: [Bool], boxes: [Size], other: Size) {
  for box in boxes {
    if differs[box] and differs[other] { _ = parts.union(box, other) }
  }
}

// The pairs that could be in each other's way, anywhere between their homes and their two places.
fn crossings(scene: Scene, first: Placement, second: Placement) -> List<Clash> {
  var corners = scene.homes(), sizes = scene.sizes()
  for box, home in scene.homes() {
    (a, b) = (first.positions[box], second.positions[box])
    corners[box] = Point { x: min(home.x, min(a.x, b.x)), y: min(home.y, min(a.y, b.y)) }
    sizes[box] = Extent {
      width: max(home.x + sizes[box].width, max(first.end(box, :x), second.end(box, :x)))
        - corners[box].x,
      height: max(home.y + sizes[box].height, max(first.end(box, :y), second.end(box, :y)))
        - corners[box].y,
    }
  }

  sweep.clashes(scene.resized(sizes), corners)
}

pub spec fn Attempt.is_listed(self) -> Bool {
  @placed.scene.has_exactly(@placed.positions, @clashes) and sweep.has_no_repeats(@clashes)
}
