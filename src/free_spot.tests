type Place = Int where 0 <= it <= 8

fn area(corners: (Place, Place, Place, Place), margin: Int) -> Area {
  (a, b, c, d) = corners
  Area {
    x: Span { low: min(a, b) - margin, high: max(a, b) + margin },
    y: Span { low: min(c, d) - margin, high: max(c, d) + margin },
  }
}

test "it's as near as trying every point finds" (
  goal: (Place, Place),
  limits: (Place, Place, Place, Place),
  blocks: List<(Place, Place, Place, Place)>,
) {
  bounds = area(limits, 0)
  obstacles = blocks.first_items(8).map(block => area(block, block.0 % 2))
  var distances = List<Int>(), free = List<Point>()
  for x in bounds.x.low..=bounds.x.high {
    for y in bounds.y.low..=bounds.y.high {
      if obstacles.any(each => each.x.low < x < each.x.high and each.y.low < y < each.y.high) {
        continue
      }

      free.push(Point { x, y })
      distances.push((x - goal.0).pow(2) + (y - goal.1).pow(2))
    }
  }

  if nearest_free(Point { x: goal.0, y: goal.1 }, bounds, obstacles) is some(spot) {
    expect free.has(spot) and distances.min() == (spot.x - goal.0).pow(2) + (spot.y - goal.1).pow(2)
  } else {
    expect free.is_empty()
  }
}
