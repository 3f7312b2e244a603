// Looks up what frames and alignments tie each box to.

import graph { UnionFind }
import ./scene { Alignment, Axis, Scene }

// For each box, the boxes that it's the frame of, and the alignments that it's in.
internal type Ties {
  internal readonly contents: List<List<Size>>,
  internal readonly alignments: List<List<Size>>,
}

internal fn Ties.new(scene: Scene) -> Ties {
  claim result.are_of(scene)

  empty = List.filled(scene.boxes.size, List<Size>())
  var ties = Ties { contents: empty, alignments: empty }
  for index, box in scene.boxes {
    invariant every i in 0..index { ties.has_content(scene, i) }

    if box.frame is some(frame) { ties.contents[frame].push(index) }
  }

  for index, alignment in scene.alignments {
    invariant ties.alignments.size == scene.boxes.size and ties.invents_no_members(scene)
    invariant every i in 0..index { ties.has_members(scene.alignments[i].boxes, i) }

    for done, box in alignment.boxes {
      invariant ties.has_members(alignment.boxes[..done], index)

      ties.alignments[box].push(index)
    }
  }

  ties
}

// All that's inside a box, at any depth.
internal fn Ties.within(self, frame: Size) -> List<Size> {
  var found = copy @contents[frame], next = 0
  while found.get(next) is some(box) {
    found.extend(@contents[box])
    next += 1
  }

  found
}

internal fn Ties.are_aligned(self, scene: Scene, a: Size, b: Size, axis: Axis) -> Bool {
  @alignments[a].any(set => scene.alignments[set].edge.axis() == axis and @alignments[b].has(set))
}

internal fn Ties.aligned_with(self, scene: Scene, box: Size) -> List<Size> {
  @alignments[box].flat_map(set => scene.alignments[set].boxes)
}

// For each box, a box that stands for all that some sets chain it to. With `through_frames`, a
// chain also leads from any box to its frame.
internal fn chains(scene: Scene, sets: [Alignment], through_frames: Bool = false) -> List<Size> {
  var chained = UnionFind.new()
  for set in sets {
    for box in set.boxes { _ = chained.union(box, set.boxes[0]) }
  }

  if through_frames {
    for index, box in scene.boxes {
      if box.frame is some(frame) { _ = chained.union(index, frame) }
    }
  }

  List.filled_by(scene.boxes.size, box => chained.find(box))
}

// Whether the ties are exactly a scene's frames and alignments.
internal spec fn Ties.are_of(self, scene: Scene) -> Bool {
  @invents_no_contents(scene)
    and @invents_no_members(scene)
    and (every box in 0..scene.boxes.size { @has_content(scene, box) })
    and every i, set in scene.alignments { @has_members(set.boxes, i) }
}

spec fn Ties.has_content(self, scene: Scene, box: Int) -> Bool {
  if scene.boxes.get(box)?.frame is some(frame) {
    frame < @contents.size and @contents[frame].has(box)
  }
}

spec fn Ties.has_members(self, boxes: [Size], set: Int) -> Bool {
  every box in boxes { box < @alignments.size and @alignments[box].has(set) }
}

spec fn Ties.invents_no_contents(self, scene: Scene) -> Bool {
  every frame, boxes in @contents {
    every box in boxes {
      box < scene.boxes.size and scene.boxes[box].frame is some(outer) and outer == frame
    }
  }
}

spec fn Ties.invents_no_members(self, scene: Scene) -> Bool {
  every box, sets in @alignments {
    every set in sets {
      set < scene.alignments.size and scene.alignments[set].boxes.has(box)
    }
  }
}
