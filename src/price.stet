// Says whether a solver could take one more separation, and about what that would cost.

part of solver

// A node that a push reaches once it has gone as far as `leeway`.
data Reached { node: Size, leeway: Int }

// Returns the extra cost of meeting a separation by pushing its boxes apart, along with all that's
// in their way, or none if no positions could meet it. The solver has to be solved. The real cost
// may be lower, since boxes that are left behind can spring back.
internal fn Solver.price(self, separation: Separation) -> F64? {
  proved require @is_solved()
  claim if result is none {
    every places: [Int] { not (@allows(places) and separation.is_met(places)) }
  }

  shortfall = @shortfall(separation)
  if shortfall <= 0 { return 0.0 }

  ahead = try @reach(separation.after, separation.before, 1, shortfall)
  behind = try @reach(separation.before, separation.after, -1, shortfall)

  // The part of the shortfall that the push ahead takes is between these.
  var low = shortfall - @room(behind, shortfall), high = @room(ahead, shortfall)
  if low > high { return none }

  // The cost is convex, so its least is where it stops falling.
  while low < high {
    middle = (low + high) / 2
    if @step_cost(ahead, 1, middle) < @step_cost(behind, -1, shortfall - middle - 1) {
      low = middle + 1
    } else {
      high = middle
    }
  }

  @push_cost(ahead, 1, low) + @push_cost(behind, -1, shortfall - low)
}

// Finds the nodes that pushing `start` by `distance` would move, soonest first, by Dijkstra's
// algorithm. Returns none if `other_end` is one of them, since the two then can't get far enough
// apart.
fn Solver.reach(
  self,
  start: Size,
  other_end: Size,
  direction: Int,
  distance: Int,
) -> List<Reached>? {
  proved require @is_solved() and start < @nodes.size and distance > 0
  proved require direction == 1 or direction == -1
  claim if result is some(found) {
    every each in found { @is_pushed(each, start, direction, distance) }
  }

  claim if result is none {
    any leeway: Int {
      @is_pushed(Reached { node: other_end, leeway }, start, direction, distance)
    }
  }

  var reached = List<Reached>(), seen = BitSet.new(), frontier = Heap<Reached>()
  frontier.push(Reached { node: start, leeway: 0 }, is_sooner)
  while frontier.pop(is_sooner) is some(next) {
    invariant every each in frontier.items() { @is_pushed(each, start, direction, distance) }

    if next.node == other_end { return none }
    if not seen.add(next.node) { continue }
    reached.push(next)
    if @nodes[next.node].body.is_pinned { continue }

    for strut in @nodes[next.node].struts {
      separation = @struts[strut].separation
      node = if direction > 0 { separation.after } else { separation.before }
      if seen.has(node) { continue }
      leeway = next.leeway - @shortfall(separation)
      if leeway < distance { frontier.push(Reached { node, leeway }, is_sooner) }
    }
  }

  reached
}

fn is_sooner(a: Reached, b: Reached) -> Bool { a.leeway < b.leeway }

// How much of a distance a push can go before it meets a pin.
fn Solver.room(self, reached: [Reached], distance: Int) -> Int {
  reached.first_where(each => @nodes[each.node].body.is_pinned)?.leeway else distance
}

fn Solver.push_cost(self, reached: [Reached], direction: Int, distance: Int) -> F64 {
  var cost = 0.0
  for each in reached {
    if each.leeway >= distance { break }
    cost += @nodes[each.node].move_cost(0, direction * (distance - each.leeway))
  }

  cost
}

// The cost of pushing one unit further than `distance`.
fn Solver.step_cost(self, reached: [Reached], direction: Int, distance: Int) -> F64 {
  var cost = 0.0
  for each in reached {
    if each.leeway > distance { break }
    moved = distance - each.leeway
    cost += @nodes[each.node].move_cost(direction * moved, direction * (moved + 1))
  }

  cost
}

// How a node's cost changes between two offsets from its position.
fn Node.move_cost(self, from: Int, to: Int) -> F64 {
  F64(@body.weight) * F64(to - from) * F64(2 * (@position - @body.home) + from + to)
}

// Whether, in any places that the solver allows, a node has gone as far as `start` has, less its
// leeway.
spec fn Solver.is_pushed(self, each: Reached, start: Size, direction: Int, distance: Int) -> Bool {
  each.node < @nodes.size
    and start < @nodes.size
    and 0 <= each.leeway < distance
    and every places: [Int] {
      if @allows(places) {
        @travel(places, each.node, direction) >= @travel(places, start, direction) - each.leeway
      }
    }
}

spec fn Solver.travel(self, places: [Int], node: Size, direction: Int) -> Int {
  if direction > 0 {
    places[node] - @nodes[node].position
  } else {
    @nodes[node].position - places[node]
  }
}
