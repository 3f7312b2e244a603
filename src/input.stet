// A scene as its caller gives it. The stages work on a copy, whose sizes aren't held to a billion.

import ./scene as model { Alignment, Coordinate, Growth, Length, Padding, Weight }

// A box. x and y are its top left corner.
pub data Rect {
  x: Coordinate,
  y: Coordinate,
  width: Length,
  height: Length,
  // Reluctance to move. A box with twice the weight gives way half as far.
  weight: Weight = 1,
  is_pinned: Bool = false,
  // The box that this one has to stay inside.
  frame: Size? = none,
  // These only matter if the box is another's frame.
  padding: Padding = Padding {},
  growth: Growth = :fixed,
}

// Everything else names a box by its index in `boxes`.
pub data Scene { boxes: List<Rect>, gap: Length = 0, alignments: List<Alignment> = [] }

pub fn to_model(scene: Scene) -> model.Scene {
  claim result.boxes.size == scene.boxes.size
    and result.gap == scene.gap
    and result.alignments == scene.alignments
    and result.remedies.is_empty()
  claim every i, box in scene.boxes { is_copy(result.boxes[i], box) }

  boxes = scene.boxes.map(box => model.Rect {
    x: box.x,
    y: box.y,
    width: box.width,
    height: box.height,
    weight: box.weight,
    is_pinned: box.is_pinned,
    frame: box.frame,
    padding: box.padding,
    growth: box.growth,
  })

  model.Scene { boxes, gap: scene.gap, alignments: scene.alignments }
}

spec fn is_copy(made: model.Rect, given: Rect) -> Bool {
  (made.x, made.y, made.width, made.height) == (given.x, given.y, given.width, given.height)
    and (made.weight, made.is_pinned, made.frame) == (given.weight, given.is_pinned, given.frame)
    and (made.padding, made.growth) == (given.padding, given.growth)
    and made.seat is none
}
