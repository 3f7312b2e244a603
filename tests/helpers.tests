// Short ways to build a scene, run it and read its answer. The models that answers are checked
// against are in plain.tests.

import nudge { Alignment, Growth, Layout, Padding, Rect, Scene, separate }
import ./plain

// For a test's parameters, so that drawn boxes often meet.
pub type Small = Int where 0 <= it <= 12

// A box's x, y, width and height.
pub type Shape = (Int, Int, Int, Int)

pub fn rect(x: Int, y: Int, width: Int, height: Int) -> Rect { Rect { x, y, width, height } }

pub fn pinned(box: Rect) -> Rect { Rect { ..box, is_pinned: true } }

pub fn inside(frame: Size, box: Rect) -> Rect { Rect { ..box, frame } }

pub fn padded(each: Int, box: Rect) -> Rect {
  Rect { ..box, padding: Padding { left: each, top: each, right: each, bottom: each } }
}

pub fn growing(growth: Growth, box: Rect) -> Rect { Rect { ..box, growth } }

// It has a padding of 10 on every side.
pub fn frame(growth: Growth, x: Int, y: Int, width: Int, height: Int) -> Rect {
  growing(growth, padded(10, rect(x, y, width, height)))
}

pub fn note(outer: Size, x: Int, y: Int, width: Int, height: Int) -> Rect {
  inside(outer, rect(x, y, width, height))
}

pub fn spots(layout: Layout) -> List<(Int, Int)> {
  layout.positions.map(point => (point.x, point.y))
}

pub fn shapes(layout: Layout) -> List<Shape> {
  List.filled_by(layout.sizes.size, box => {
    (at, size) = (layout.positions[box], layout.sizes[box])
    (at.x, at.y, Int(size.width), Int(size.height))
  })
}

// Separates a scene, or else turns it first and turns the answer back. Expects a sound answer.
pub fn separated(scene: Scene, is_turned: Bool = false) -> Layout {
  layout = if is_turned {
    plain.turned_layout(separate(plain.turned(scene)))
  } else {
    separate(scene)
  }

  plain.expect_sound(scene, layout)
  layout
}

// Separates some boxes with a gap of 10, and expects no clash to be left.
pub fn resolved(boxes: List<Rect>, alignments: List<Alignment> = []) -> List<Shape> {
  layout = separated(Scene { boxes, gap: 10, alignments })
  expect layout.unresolved == []
  shapes(layout)
}

// Expects that with a gap of 10, these boxes get these shapes, every other keeps its own, and just
// the `listed` pairs are unresolved. The scene is also tried with x and y swapped.
pub fn expect_changes(
  boxes: List<Rect>,
  changes: List<(Size, Shape)>,
  alignments: List<Alignment> = [],
  listed: List<(Size, Size)> = [],
) {
  var expected = boxes.map(box => (Int(box.x), Int(box.y), Int(box.width), Int(box.height)))
  for (box, shape) in changes { expected[box] = shape }

  for is_turned in [false, true] {
    layout = separated(Scene { boxes, gap: 10, alignments }, is_turned)
    expect shapes(layout) == expected
    expect layout.unresolved.map(clash => (clash.first, clash.second)) == listed
  }
}
