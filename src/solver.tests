import random

type Place = Int where -3 <= it <= 3
type Pick = Int where 0 <= it < 4
type Heft = Int where 1 <= it <= 5

fn solved(bodies: [Body], separations: [Separation]) -> List<Int> {
  var solver = Solver.new(bodies)
  for separation in separations { solver.add(separation) }
  solver.solve()
  List.filled_by(bodies.size, node => solver.position(node))
}

fn apart(before: Size, after: Size, distance: Int) -> Separation {
  Separation { before, after, distance }
}

fn cost(bodies: [Body], positions: [Int]) -> Int {
  var total = 0
  for node, body in bodies { total += body.weight * (positions[node] - body.home).pow(2) }
  total
}

fn is_allowed(bodies: [Body], separations: [Separation], positions: [Int]) -> Bool {
  for node, body in bodies {
    if body.is_pinned and positions[node] != body.home { return false }
  }

  separations.all(each => positions[each.after] - positions[each.before] >= each.distance)
}

// For this kind of problem, positions are the best of all if no set of nodes gains by one step in
// the same direction (Murota, Discrete Convex Analysis, on L-natural convex functions).
fn is_best(bodies: [Body], separations: [Separation], positions: [Int]) -> Bool {
  for set in 1..(1 << bodies.size) {
    for step in [-1, 1] {
      moved = List.filled_by(bodies.size, node => positions[node] + step * ((set >> node) & 1))
      if is_allowed(bodies, separations, moved) and cost(bodies, moved) < cost(bodies, positions) {
        return false
      }
    }
  }

  true
}

test "two bodies share a move in inverse proportion to their weights" {
  bodies = [Body { home: 0, weight: 3 }, Body { home: 0, weight: 1 }]
  expect solved(bodies, [apart(0, 1, 8)]) == [-2, 6]
}

test "a pinned body takes none of the move" {
  bodies = [Body { home: 0, weight: 1, is_pinned: true }, Body { home: 0, weight: 9 }]
  expect solved(bodies, [apart(1, 0, 8)]) == [0, -8]
}

test "a strut lets go when its box is pushed on by another" {
  var solver = Solver.new([0, 0, 0].map(home => Body { home, weight: 1 }))
  solver.add(apart(0, 1, 2))
  solver.solve()
  solver.add(apart(2, 1, 20))
  solver.solve()
  expect [0, 1, 2].map(node => solver.position(node)) == [0, 10, -10]
}

// Each separation is made to hold at some hidden positions, so they can all be met.
test "the positions are the best that meet the separations" (
  nodes: [(Place, Place, Heft, Pick); 4],
  links: List<(Pick, Pick, Pick)>,
) {
  bodies = nodes.map(((home, hidden, weight, pin)) => {
    Body { home: if pin == 0 { hidden * 5 } else { home }, weight, is_pinned: pin == 0 }
  })

  separations = links.filter(link => link.0 != link.1).map(((before, after, spare)) => {
    apart(before, after, (nodes[after].1 - nodes[before].1) * 5 - spare)
  })

  positions = solved(bodies, separations)
  expect is_allowed(bodies, separations, positions)
  expect is_best(bodies, separations, positions)
}

test "the same goes for eight nodes with many separations" (seed: u32) {
  var rng = random.new(seed)
  hidden = List.filled_by(8, _ => rng.between(-40, 40))
  bodies = hidden.map(place => {
    is_pinned = rng.chance(0.1)
    home = if is_pinned { place } else { rng.between(-20, 20) }
    Body { home, weight: rng.between(1, 4), is_pinned }
  })

  var separations = List<Separation>()
  for _ in 0..20 {
    (before, after) = (rng.below(8), rng.below(8))
    if before != after {
      separations.push(apart(before, after, hidden[after] - hidden[before] - rng.below(9)))
    }
  }

  positions = solved(bodies, separations)
  expect is_allowed(bodies, separations, positions)
  expect is_best(bodies, separations, positions)
}

test "a price counts the boxes that are in the way" {
  var solver = Solver.new([0, 0, 4].map(home => Body { home, weight: 1 }))
  expect solver.price(apart(0, 1, 6)) == 18.0  // 3² + 3²
  solver.add(apart(1, 2, 4))
  expect solver.price(apart(0, 1, 6)) == 24.0  // 4² + 2² + 2²
}

// Bellman and Ford's test for a cycle that asks for more than it has. The last node stands for
// zero.
fn can_be_met(bodies: [Body], separations: [Separation]) -> Bool {
  var all = copy separations
  for node, body in bodies {
    if body.is_pinned {
      all.extend([apart(bodies.size, node, body.home), apart(node, bodies.size, -body.home)])
    }
  }

  var places = List.filled(bodies.size + 1, 0)
  for _ in 0..places.size {
    for each in all {
      places[each.after] = max(places[each.after], places[each.before] + each.distance)
    }
  }

  all.all(each => places[each.after] - places[each.before] >= each.distance)
}

test "a separation has a price exactly if it can be met, and costs no more than that" (
  nodes: [(Place, Heft, Pick); 4],
  links: List<(Pick, Pick, Place)>,
) {
  bodies = nodes.map(((home, weight, pin)) => Body { home, weight, is_pinned: pin == 0 })
  var solver = Solver.new(bodies), kept = List<Separation>()
  for (before, after, distance) in links.first_items(20) {
    if before == after { continue }
    separation = apart(before, after, distance)
    price = solver.price(separation)
    expect (price is not none) == can_be_met(bodies, kept + [separation])

    limit = price else continue
    cost_before = cost(bodies, List.filled_by(4, node => solver.position(node)))
    kept.push(separation)
    solver.add(separation)
    solver.solve()
    expect F64(cost(bodies, List.filled_by(4, node => solver.position(node))) - cost_before)
      <= limit
  }
}
