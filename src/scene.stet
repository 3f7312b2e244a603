// What a caller passes in and gets back, and what it means for two boxes to clash.

// These limits keep the solver's sums far inside an Int, and its forces precise in an F64.
pub type Coordinate = Int where -1_000_000_000 <= it <= 1_000_000_000
pub type Length = Int where 0 <= it <= 1_000_000_000
pub type Weight = Int where 1 <= it <= 1_000_000

// A box. x and y are its top left corner.
pub data Rect {
  x: Coordinate,
  y: Coordinate,
  width: Length,
  height: Length,
  // Reluctance to move. A box with twice the weight gives way half as far.
  weight: Weight = 1,
  is_pinned: Bool = false,
}

// What aligned boxes have in common. The center of an odd length is rounded toward the top left.
pub type Edge = left | center_x | right | top | center_y | bottom

pub data Alignment { edge: Edge, boxes: List<Size> }

// Everything else names a box by its index in `boxes`.
pub data Scene { boxes: List<Rect>, gap: Length = 0, alignments: List<Alignment> = [] }

pub data Point { x: Int, y: Int }

// Two boxes that lack the gap. `first` is the lower index.
pub data Clash { first: Size, second: Size }

pub data Layout {
  // The new top left corner of each box.
  positions: List<Point>,
  // The pairs that still lack the gap, in order of their indexes.
  unresolved: List<Clash>,
}

// Why a scene is refused.
pub type Problem =
  // The scene names this index, and has no such box.
  | no_such_box(Size)
  // Pins or other alignments keep this box from lining up with the rest of a set.
  | cannot_align(Size)

Problem is Shown {
  fn text(self) -> Text {
    match self {
      :no_such_box(box) => "the scene has no box {box}"
      :cannot_align(box) => "pins or other alignments keep box {box} from lining up"
    }
  }
}

internal type Axis = x | y

internal fn Edge.axis(self) -> Axis {
  if self is :left | :center_x | :right { :x } else { :y }
}

// How far an edge is from a box's corner.
internal fn Rect.offset(self, edge: Edge) -> Length {
  match edge {
    :left | :top => 0
    :center_x => @width / 2
    :right => @width
    :center_y => @height / 2
    :bottom => @height
  }
}

internal fn Axis.other(self) -> Axis {
  if self is :x { :y } else { :x }
}

internal fn Point.on(self, axis: Axis) -> Int {
  if axis is :x { @x } else { @y }
}

internal fn Point.moved_to(self, place: Int, axis: Axis) -> Point {
  if axis is :x { Point { x: place, y: @y } } else { Point { x: @x, y: place } }
}

internal fn Rect.start(self, axis: Axis) -> Coordinate {
  if axis is :x { @x } else { @y }
}

internal fn Rect.length(self, axis: Axis) -> Length {
  if axis is :x { @width } else { @height }
}

pub fn Scene.check_indexes(self) fails Problem {
  for alignment in @alignments {
    if alignment.boxes.first_where(box => box >= @boxes.size) is some(box) {
      fail :no_such_box(box)
    }
  }
}

// Where the caller put each box.
pub fn Scene.homes(self) -> List<Point> {
  claim result.size == @boxes.size
  claim every i, box in @boxes { result[i].x == box.x and result[i].y == box.y }

  @boxes.map(box => Point { x: box.x, y: box.y })
}

// How far a box's corner has to be before another's, on one axis, for the two to have the gap.
internal fn Scene.pitch(self, box: Size, axis: Axis) -> Int { @boxes[box].length(axis) + @gap }

// Whether one box is at least the gap to the left of, or above, another.
pub spec fn Scene.is_before(self, positions: [Point], a: Int, b: Int) -> Bool {
  positions[b].x - (positions[a].x + @boxes[a].width) >= @gap
    or positions[b].y - (positions[a].y + @boxes[a].height) >= @gap
}

pub spec fn Scene.lacks_gap(self, positions: [Point], a: Int, b: Int) -> Bool {
  not @is_before(positions, a, b) and not @is_before(positions, b, a)
}

// Whether a list has every pair that lacks the gap, and nothing else.
pub spec fn Scene.has_exactly(self, positions: [Point], clashes: [Clash]) -> Bool {
  (every clash in clashes {
    clash.first < clash.second < @boxes.size and @lacks_gap(positions, clash.first, clash.second)
  })
    and every second in 0..@boxes.size {
      every first in 0..second {
        if @lacks_gap(positions, first, second) { clashes.has(Clash { first, second }) }
      }
    }
}
