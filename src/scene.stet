// The scene that the stages work on, what a caller gets back, and what it means for two boxes to
// clash.

import ./solver { Separation }

// These limits keep the solver's sums far inside an Int, and its forces precise in an F64.
pub type Coordinate = Int where -1_000_000_000 <= it <= 1_000_000_000
pub type Length = Int where 0 <= it <= 1_000_000_000
pub type Weight = Int where 1 <= it <= 1_000_000

// How far a frame's boxes stay inside each of its edges.
pub data Padding { left: Length = 0, top: Length = 0, right: Length = 0, bottom: Length = 0 }

// The axes on which a frame may grow.
pub type Growth = fixed | width | height | both

// A box as input.stet describes it, but with room for a larger size and weight.
pub data Rect {
  x: Coordinate,
  y: Coordinate,
  width: Size,
  height: Size,
  weight: Size,
  is_pinned: Bool,
  frame: Size?,
  padding: Padding,
  growth: Growth,
  // If it has one, its corner has to be just this far from its frame's. A caller can't give one.
  seat: Point? = none,
}

// What aligned boxes have in common. The center of an odd length is rounded toward the top left.
pub type Edge = left | center_x | right | top | center_y | bottom

pub data Alignment { edge: Edge, boxes: List<Size> }

// What a try has to do besides keeping the rules, because an earlier one came back spoiled.
pub type Remedy =
  // This frame's boxes keep their places in it.
  | keep_places(Size)
  // A frame grows so that its boxes get clear of a stranger.
  | grow_clear(Cover)
  // This frame doesn't move, so that its tidy group needn't be carried.
  | stay_home(Size)
  // Two cells of a table keep their order.
  | keep_order(Order)

pub data Cover { frame: Size, stranger: Size, axis: Axis }

// Two boxes that are to stay in order. In a table it's enough that one corner is before the other.
// In a column the two need the gap on that axis, even if a push has parted them sideways.
pub data Order { axis: Axis, before: Size, after: Size, needs_gap: Bool = false }

// Everything else names a box by its index in `boxes`.
pub data Scene {
  boxes: List<Rect>,
  gap: Length = 0,
  alignments: List<Alignment> = [],
  remedies: List<Remedy> = [],
}

pub data Point { x: Int, y: Int }

pub data Extent { width: Size, height: Size }

// A scene at its new sizes, and where its boxes are.
pub data Placement { scene: Scene, positions: List<Point> }

// Two boxes that lack the gap. `first` is the lower index.
pub data Clash { first: Size, second: Size }

pub data Layout {
  // The new top left corner of each box.
  positions: List<Point>,
  // The size of each box, which is the given one unless it's a frame that has grown.
  sizes: List<Extent>,
  // The pairs that still lack the gap, in order of their indexes.
  unresolved: List<Clash>,
}

// Why a scene is refused.
pub type Problem =
  // The scene names this index, and has no such box.
  | no_such_box(Size)
  // Pins or other alignments keep this box from lining up with the rest of a set.
  | cannot_align(Size)
  // This box is too large for its frame and that frame's padding, or pins or alignments keep it
  // out.
  | cannot_fit(Size)
  // This box is its own frame, directly or through others.
  | inside_itself(Size)

Problem is Shown {
  fn text(self) -> Text {
    match self {
      :no_such_box(box) => "the scene has no box {box}"
      :cannot_align(box) => "pins or other alignments keep box {box} from lining up"
      :cannot_fit(box) => "box {box} is too large for its frame, or is held outside it"
      :inside_itself(box) => "box {box} is inside itself"
    }
  }
}

pub type Axis = x | y

internal fn Edge.axis(self) -> Axis {
  if self is :left | :center_x | :right { :x } else { :y }
}

internal fn Edge.is_center(self) -> Bool { self is :center_x | :center_y }

internal fn Growth.allows(self, axis: Axis) -> Bool {
  self is :both or (if axis is :x { self is :width } else { self is :height })
}

// How far an edge is from a box's corner.
internal fn Rect.offset(self, edge: Edge) -> Size {
  match edge {
    :left | :top => 0
    :center_x => @width / 2
    :right => @width
    :center_y => @height / 2
    :bottom => @height
  }
}

internal fn Axis.other(self) -> Axis {
  if self is :x { :y } else { :x }
}

internal fn Point.on(self, axis: Axis) -> Int {
  if axis is :x { @x } else { @y }
}

internal fn Point.moved_to(self, place: Int, axis: Axis) -> Point {
  if axis is :x { Point { x: place, y: @y } } else { Point { x: @x, y: place } }
}

internal fn Point.plus(self, shift: Point) -> Point { Point { x: @x + shift.x, y: @y + shift.y } }

internal fn Point.minus(self, other: Point) -> Point { Point { x: @x - other.x, y: @y - other.y } }

internal fn Point.distance_squared(self, other: Point) -> i128 {
  (across, down) = (i128(@x - other.x), i128(@y - other.y))
  across * across + down * down
}

// Each box's place on one axis.
internal spec fn along(positions: [Point], axis: Axis) -> [Int] {
  positions.map(position => position.on(axis))
}

internal fn Rect.home(self) -> Point { Point { x: @x, y: @y } }

// What the package tries to keep small, in total.
internal fn Rect.cost_at(self, position: Point) -> i128 {
  position.distance_squared(@home()) * @weight
}

internal fn Rect.start(self, axis: Axis) -> Coordinate {
  if axis is :x { @x } else { @y }
}

internal fn Rect.length(self, axis: Axis) -> Size {
  if axis is :x { @width } else { @height }
}

internal fn Extent.on(self, axis: Axis) -> Size {
  if axis is :x { @width } else { @height }
}

// The padding on the left or at the top.
internal fn Padding.before(self, axis: Axis) -> Length {
  if axis is :x { @left } else { @top }
}

internal fn Padding.after(self, axis: Axis) -> Length {
  if axis is :x { @right } else { @bottom }
}

// The length that a frame's padding leaves for its group.
internal fn Rect.inner_length(self, axis: Axis) -> Int {
  Int(@length(axis)) - @padding.before(axis) - @padding.after(axis)
}

pub fn Scene.check_indexes(self) fails Problem {
  claim succeeds == @is_well_formed()

  for box in @boxes {
    if box.frame is some(frame) and frame >= @boxes.size { fail :no_such_box(frame) }
  }

  for box in 0..@boxes.size {
    if @is_inside(box, box) { fail :inside_itself(box) }
  }

  for alignment in @alignments {
    if alignment.boxes.first_where(box => box >= @boxes.size) is some(box) {
      fail :no_such_box(box)
    }
  }
}

// Whether `outer` is a box's frame, or its frame's frame, and so on.
internal fn Scene.is_inside(self, inner: Size, outer: Size) -> Bool {
  claim result == @is_within(inner, outer, @boxes.size)

  var box = inner
  for level in 0..@boxes.size {
    invariant @is_within(inner, outer, @boxes.size) == @is_within(box, outer, @boxes.size - level)

    box = @boxes[box].frame else return false
    if box == outer { return true }
  }

  false
}

// How many frames are around a box.
internal fn Scene.level(self, box: Size) -> Int {
  var level = 0, outer = box
  while @boxes[outer].frame is some(frame) { (level, outer) = (level + 1, frame) }
  level
}

// The frames themselves, from the innermost out.
internal fn Scene.frames_around(self, box: Size) -> List<Size> {
  claim every frame: Size { result.has(frame) == @is_within(box, frame, @boxes.size) }

  var frames = List<Size>(), outer = box
  for level in 0..@boxes.size {
    invariant every frame: Size {
      @is_within(box, frame, @boxes.size)
        == (frames.has(frame) or @is_within(outer, frame, @boxes.size - level))
    }

    outer = @boxes[outer].frame else break
    frames.push(outer)
  }

  frames
}

// Where the caller put each box.
pub fn Scene.homes(self) -> List<Point> {
  claim result.size == @boxes.size
  claim every i, box in @boxes { result[i].x == box.x and result[i].y == box.y }

  @boxes.map(box => box.home())
}

pub fn Scene.sizes(self) -> List<Extent> {
  claim result.size == @boxes.size
  claim every i, box in @boxes {
    result[i].width == box.width and result[i].height == box.height
  }

  @boxes.map(box => Extent { width: box.width, height: box.height })
}

pub fn Scene.resized(self, sizes: [Extent]) -> Scene {
  require sizes.size == @boxes.size
  claim result.is_resized_from(self)
  claim every i, box in result.boxes {
    box.width == sizes[i].width and box.height == sizes[i].height
  }

  boxes = List.filled_by(sizes.size, box => Rect {
    ..@boxes[box],
    width: sizes[box].width,
    height: sizes[box].height,
  })

  Scene { boxes, gap: @gap, alignments: @alignments, remedies: @remedies }
}

internal fn Order.separation(self, scene: Scene) -> Separation {
  distance = if @needs_gap { scene.pitch(@before, @axis) } else { 1 }
  Separation { before: @before, after: @after, distance }
}

internal fn Order.is_kept(self, scene: Scene, positions: [Point]) -> Bool {
  positions[@after].on(@axis) - positions[@before].on(@axis) >= @separation(scene).distance
}

internal fn Scene.covers(self) -> List<Cover> {
  @remedies.filter_map(remedy => if remedy is :grow_clear(cover) { cover } else { none })
}

internal fn Placement.end(self, box: Size, axis: Axis) -> Int {
  @positions[box].on(axis) + @scene.boxes[box].length(axis)
}

// How far a box is from its home.
internal fn Placement.shift(self, box: Size) -> Point {
  @positions[box].minus(@scene.boxes[box].home())
}

// For each box, whether it may grow on an axis.
internal fn Scene.growable(self, axis: Axis) -> List<Bool> {
  claim result.size == @boxes.size
  claim every box in 0..@boxes.size { result[box] == @may_grow(box, axis) }

  var may_grow = List.filled(@boxes.size, false)
  for box in @boxes {
    frame = box.frame else continue
    may_grow[frame] = @boxes[frame].growth.allows(axis)
  }

  for set in @alignments {
    if set.edge.axis() != axis or not set.edge.is_center() { continue }
    for box in set.boxes { may_grow[box] = false }
  }

  may_grow
}

// How far a box's corner has to be before another's, on one axis, for the two to have the gap.
internal fn Scene.pitch(self, box: Size, axis: Axis) -> Int { @boxes[box].length(axis) + @gap }

// Whether putting one box before another reverses the order that their centers had.
internal fn Scene.is_swap(self, before: Size, after: Size, axis: Axis) -> Bool {
  (a, b) = (@boxes[before], @boxes[after])
  2 * a.start(axis) + a.length(axis) > 2 * b.start(axis) + b.length(axis)
}

// The frame that two boxes are both directly in.
internal fn Scene.shared_frame(self, clash: Clash) -> Size? {
  frame = @boxes[clash.first].frame
  if frame == @boxes[clash.second].frame { frame } else { none }
}

// The least that a box's corner can be after its frame's.
internal fn Scene.inset(self, box: Size, frame: Size, axis: Axis) -> Int {
  least = Int(@boxes[frame].padding.before(axis))
  if @boxes[box].seat is some(seat) { max(least, seat.on(axis)) } else { least }
}

// The most that it can be. That's less than the inset if the box doesn't fit.
internal fn Scene.room(self, box: Size, frame: Size, axis: Axis) -> Int {
  most =
    Int(@boxes[frame].length(axis)) - @boxes[frame].padding.after(axis) - @boxes[box].length(axis)
  if @boxes[box].seat is some(seat) { min(most, seat.on(axis)) } else { most }
}

// Whether a frame has the area that some boxes need, with their gaps.
internal fn Scene.has_area_for(self, frame: Size, boxes: [Size]) -> Bool {
  (width, height) = (@boxes[frame].inner_length(:x), @boxes[frame].inner_length(:y))
  boxes.sum(box => @area(box)) <= i128(width + @gap) * (height + @gap)
}

fn Scene.area(self, box: Size) -> i128 { i128(@pitch(box, :x)) * @pitch(box, :y) }

// Every index names a box, and no box is inside itself.
pub spec fn Scene.is_well_formed(self) -> Bool {
  (every box in @boxes {
    if box.frame is some(frame) { frame < @boxes.size }
  })
    and (every box in 0..@boxes.size { not @is_within(box, box, @boxes.size) })
    and every alignment in @alignments {
      every box in alignment.boxes { box < @boxes.size }
    }
}

pub spec fn Scene.has_no_frames(self) -> Bool {
  every box in @boxes { box.frame is none }
}

// Whether nothing but pins and alignments can hold a box back.
pub spec fn Scene.is_open(self) -> Bool { @has_no_frames() and @remedies.is_empty() }

// Only a frame may grow, on an axis that it allows, and unless it's aligned by its center there.
pub spec fn Scene.may_grow(self, box: Int, axis: Axis) -> Bool {
  0 <= box < @boxes.size
    and (@boxes[box].growth is :both
      or @boxes[box].growth == (if axis is :x { Growth.width } else { Growth.height }))
    and (any each in @boxes { each.frame is some(frame) and frame == box })
    and every set in @alignments {
      if set.edge == (if axis is :x { Edge.center_x } else { Edge.center_y }) {
        every each in set.boxes { each != box }
      }
    }
}

pub spec fn Scene.cannot_grow(self) -> Bool {
  every box in 0..@boxes.size { not @may_grow(box, :x) and not @may_grow(box, :y) }
}

// Whether two scenes differ only in their boxes' sizes.
pub spec fn Scene.is_resized_from(self, other: Scene) -> Bool {
  @gap == other.gap
    and @alignments == other.alignments
    and @remedies == other.remedies
    and @boxes.size == other.boxes.size
    and every i, box in @boxes {
      other.boxes[i] == Rect { ..box, width: other.boxes[i].width, height: other.boxes[i].height }
    }
}

// Whether a scene is another with sizes that it allows.
pub spec fn Scene.is_grown_from(self, given: Scene) -> Bool {
  @is_resized_from(given) and every i, box in @boxes {
    given.allows_length(i, :x, box.width) and given.allows_length(i, :y, box.height)
  }
}

pub spec fn Scene.allows_length(self, box: Int, axis: Axis, length: Int) -> Bool {
  0 <= box < @boxes.size
    and (length == @boxes[box].length(axis)
      or (length > @boxes[box].length(axis) and @may_grow(box, axis)))
}

// Whether one box is at least the gap to the left of, or above, another.
pub spec fn Scene.is_before(self, positions: [Point], a: Int, b: Int) -> Bool {
  positions[b].x - (positions[a].x + @boxes[a].width) >= @gap
    or positions[b].y - (positions[a].y + @boxes[a].height) >= @gap
}

// Whether `outer` is one of the nearest `levels` frames around a box.
pub spec fn Scene.is_within(self, inner: Int, outer: Int, levels: Int) -> Bool {
  decreases levels

  levels > 0
    and @boxes.get(inner)?.frame is some(frame)
    and (frame == outer or @is_within(frame, outer, levels - 1))
}

// A frame needs no gap from what's inside it.
pub spec fn Scene.lacks_gap(self, positions: [Point], a: Int, b: Int) -> Bool {
  not (@is_before(positions, a, b) or @is_before(positions, b, a))
    and not (@is_within(a, b, @boxes.size) or @is_within(b, a, @boxes.size))
}

// Whether a list has every pair that lacks the gap, and nothing else.
pub spec fn Scene.has_exactly(self, positions: [Point], clashes: [Clash]) -> Bool {
  (every clash in clashes {
    clash.first < clash.second < @boxes.size and @lacks_gap(positions, clash.first, clash.second)
  })
    and every second in 0..@boxes.size {
      every first in 0..second {
        if @lacks_gap(positions, first, second) { clashes.has(Clash { first, second }) }
      }
    }
}

// Whether clashes are listed by their first index and then their second, with no pair twice.
pub spec fn are_in_order(clashes: [Clash]) -> Bool {
  every j in 0..clashes.size {
    every i in 0..j {
      clashes[i].first < clashes[j].first
        or (clashes[i].first == clashes[j].first and clashes[i].second < clashes[j].second)
    }
  }
}

// Sizes have nothing to do with which box is in which.
internal proof fn nests_alike(a: Scene, b: Scene, inner: Int, outer: Int, levels: Int) {
  about a.is_resized_from(b), a.is_within(inner, outer, levels)

  require a.is_resized_from(b)

  claim a.is_within(inner, outer, levels) == b.is_within(inner, outer, levels)

  decreases levels

  if levels > 0 and a.boxes.get(inner)?.frame is some(frame) {
    nests_alike(a, b, frame, outer, levels - 1)
  }
}
