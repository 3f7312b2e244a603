// Finds the point nearest to a target that no obstacle covers.

import ./scene { Point }

internal data Span { low: Int, high: Int }

internal data Area { x: Span, y: Span }

// The edges of `bounds` and of the obstacles are free.
internal fn nearest_free(target: Point, bounds: Area, take obstacles: List<Area>) -> Point? {
  claim if result is some(spot) { bounds.x.has(spot.x) and bounds.y.has(spot.y) }

  // There's always room beyond the last obstacle.
  claim if bounds.is_open() { result is not none }

  obstacles.sort_by_int(each => each.x.low)

  // The nearest point is level with the target or with an edge.
  var rows: List<Int> = [bounds.y.nearest(target.y)]
  for each in obstacles { rows.extend([each.y.low, each.y.high]) }

  // Nothing blocks the row at the lowest edge of all.
  spec last_row = obstacles.max_by(each => each.y.high)?.y.high else bounds.y.nearest(target.y)
  prove rows.has(last_row) and is_clear(last_row, obstacles)
  rows.retain(y => bounds.y.has(y))
  rows.sort_by(y => ((y - target.y).abs(), y))
  rows.dedup()

  var best: Point? = none
  prove if bounds.y.is_endless() { rows.has(last_row) }
  for done, y in rows {
    invariant if bounds.is_open() and best is none {
      every i in 0..done {
        not bounds.x.is_endless() and not is_clear(rows[i], obstacles)
      }
    }

    if best is some(point)
        and Point { x: target.x, y }.distance_squared(target) >= point.distance_squared(target) {
      break
    }

    blocked = blocked_around(bounds.x.nearest(target.x), y, obstacles)
    for x in [blocked.low, blocked.high] {
      if not bounds.x.has(x) { continue }
      spot = Point { x, y }
      if best is some(point) and point.distance_squared(target) <= spot.distance_squared(target) {
        continue
      }

      best = spot
    }
  }

  best
}

internal fn Area.blocks_some_of(self, other: Area) -> Bool {
  @x.blocks_some_of(other.x) & @y.blocks_some_of(other.y)
}

internal fn Area.is_empty(self) -> Bool { @x.low > @x.high or @y.low > @y.high }

// The part of an area that's within a distance of a point, on each axis.
internal fn Area.near(self, point: Point, distance: Int) -> Area {
  Area { x: @x.near(point.x, distance), y: @y.near(point.y, distance) }
}

// Returns the nearest free places on each side of x in a row, which are both x if it's free.
fn blocked_around(x: Int, y: Int, obstacles: [Area]) -> Span {
  claim if is_clear(y, obstacles) { result == Span { low: x, high: x } }

  var run = Span { low: Int.min_value(), high: Int.min_value() }
  for each in obstacles {
    if not each.y.surrounds(y) { continue }
    if each.x.low < run.high {
      run.high = max(run.high, each.x.high)
    } else if each.x.low < x {
      run = each.x
    } else {
      break
    }
  }

  if run.surrounds(x) { run } else { Span { low: x, high: x } }
}

internal fn Span.has(self, place: Int) -> Bool { @low <= place <= @high }

fn Span.surrounds(self, place: Int) -> Bool { @low < place < @high }

fn Span.nearest(self, place: Int) -> Int { place.clamp(@low, @high) }

fn Span.blocks_some_of(self, other: Span) -> Bool { (@low < other.high) & (other.low < @high) }

fn Span.near(self, place: Int, distance: Int) -> Span {
  Span { low: max(@low, place - distance), high: min(@high, place + distance) }
}

// Whether an area has points, and no end on at least one axis.
internal spec fn Area.is_open(self) -> Bool {
  @x.low <= @x.high and @y.low <= @y.high and (@x.is_endless() or @y.is_endless())
}

internal spec fn Span.is_endless(self) -> Bool {
  @low == Int.min_value() and @high == Int.max_value()
}

spec fn is_clear(row: Int, obstacles: [Area]) -> Bool {
  every each in obstacles { not (each.y.low < row < each.y.high) }
}
