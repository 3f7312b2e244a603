// All that some separations imply about the distances among a few nodes on one axis. Unlike a
// solver, it says at once whether one more separation is possible, or already certain.

import ./solver { Separation }

// `distances` has a row for each node a, with the least that each position(b) - position(a) can be.
internal type Limits { size: Size, distances: List<Int> }

// No two boxes are ever this far apart, and the sum of two of these still fits in an Int.
const far = 1 << 60

internal fn Limits.new(size: Size) -> Limits {
  distances = List.filled_by(size * size, at => if at / size == at % size { 0 } else { -far })
  Limits { size, distances }
}

internal fn Limits.least(self, before: Size, after: Size) -> Int {
  @distances[before * @size + after]
}

internal fn Limits.allows(self, separation: Separation) -> Bool {
  separation.distance <= -@least(separation.after, separation.before)
}

internal fn Limits.implies(self, separation: Separation) -> Bool {
  separation.distance <= @least(separation.before, separation.after)
}

internal fn Limits.add(edit self, separation: Separation) {
  require @allows(separation)

  for from in 0..@size {
    lead = @least(from, separation.before) + separation.distance
    if lead <= @least(from, separation.after) { continue }
    for to in 0..@size {
      @distances[from * @size + to] = max(@least(from, to), lead + @least(separation.after, to))
    }
  }
}

// Keeps b between `least` and `most` after a.
internal fn Limits.tie(edit self, a: Size, b: Size, least: Int, most: Int) {
  @add(Separation { before: a, after: b, distance: least })
  @add(Separation { before: b, after: a, distance: -most })
}

// Ties b to a at the possible distance that's nearest to the wanted one, and returns it.
internal fn Limits.fix_near(edit self, a: Size, b: Size, wanted: Int) -> Int {
  distance = wanted.clamp(@least(a, b), -@least(b, a))
  @tie(a, b, distance, distance)
  distance
}
