// Places boxes along one axis so that they keep some separations, with the least sum of
// weight × distance² from their homes.
//
// Think of each box as tied to its home by a spring, and of each separation as a strut, which can
// push but not pull. The struts that are pushing join the boxes into trees, each of which moves as
// one. To meet a separation, the solver raises its force from zero until its two boxes are far
// enough apart, and releases any strut whose force falls to zero on the way. That is Goldfarb and
// Idnani's dual active-set method. It needs no order among the boxes, so separations may form
// cycles.

import bitset { BitSet }

part price, proofs/solver

// Asks that position(after) - position(before) >= distance. The distance may be negative.
internal data Separation { before: Size, after: Size, distance: Int }

// A box as one axis sees it.
internal data Body { home: Int, weight: Int, is_pinned: Bool = false }

// The exact place is position + fraction. All the nodes of a tree have the very same fraction, so
// they round the same way, and an error in a float can never break a separation.
type Node {
  body: Body,
  position: Int,
  fraction: F64 = 0.0,
  struts: List<Size> = [],
  pushing: List<Size> = [],
}

type Strut { separation: Separation, force: F64 = 0.0, is_queued: Bool = false }

internal type Solver { nodes: List<Node>, struts: List<Strut> = [], unmet: Heap<Unmet> = Heap() }

data Unmet { strut: Size, shortfall: Int }

// A tree, as seen from the node where a new force acts, which is its first branch.
data Tree {
  branches: List<Branch>,
  direction: Int,
  // How far the tree moves for each unit of force.
  mobility: F64,
  has_both_ends: Bool,
}

// `share` is the part of the new force that passes from the parent through the strut to the node.
data Branch { node: Size, parent: Size, strut: Size, share: F64 }

// Exact halves are common, so rounding happens a little off them. Otherwise noise in the last bit
// could send a tree back and forth between two positions.
const rounding = 0.499_999_371

internal fn Solver.new(bodies: [Body]) -> Solver {
  claim result.is_solved() and result.size() == bodies.size
  claim every places: [Int] { result.allows(places) == keeps_pins(bodies, places) }

  Solver { nodes: bodies.map(body => Node { body, position: body.home }) }
}

internal fn Solver.size(self) -> Size { @nodes.size }

internal fn Solver.position(self, node: Size) -> Int { @nodes[node].position }

internal fn Solver.separations(self) -> List<Separation> { @struts.map(strut => strut.separation) }

// Adds a separation, which takes effect at the next `solve`. It has to be possible to meet it along
// with all the others.
internal fn Solver.add(edit self, separation: Separation) {
  require separation.before != separation.after
  proved require @is_sound()
  claim @is_sound() and @size() == (old self).size()
  claim every places: [Int] {
    @allows(places) == ((old self).allows(places) and separation.is_met(places))
  }

  strut = @struts.size
  @struts.push(Strut { separation })
  @nodes[separation.before].struts.push(strut)
  @nodes[separation.after].struts.push(strut)
  @queue_if_unmet(strut)
}

internal fn Solver.solve(edit self) {
  proved require @is_sound()
  claim @is_solved() and @size() == (old self).size()
  claim every places: [Int] { @allows(places) == (old self).allows(places) }

  while @unmet.pop(is_worse) is some(next) {
    invariant @is_sound() and @has_problem_of(old self)

    @struts[next.strut].is_queued = false
    if @shortfall(@struts[next.strut].separation) > 0 { @meet(next.strut) }
  }
}

// Returns a solver that also pins some nodes where `at` has them, or none if that isn't possible.
// It has to start over, since a tree can only have one pin.
internal fn Solver.with_pins(self, pins: Set<Size>, at: [Int]) -> Solver? {
  claim if result is some(pinned) {
    pinned.is_solved()
      and pinned.size() == @size()
      and (if @allows(at) { pinned.allows(at) })
      and every places: [Int] {
        if pinned.allows(places) { @allows(places) }
      }
  }

  var solver = Solver.new(List.filled_by(@nodes.size, node => {
    body = @nodes[node].body
    if pins.has(node) and not body.is_pinned {
      Body { ..body, home: at[node], is_pinned: true }
    } else {
      body
    }
  }))

  for strut in @struts {
    _ = try solver.price(strut.separation)
    solver.add(strut.separation)
    solver.solve()
  }

  solver
}

internal fn Solver.shortfall(self, separation: Separation) -> Int {
  separation.distance - (@position(separation.after) - @position(separation.before))
}

fn is_worse(a: Unmet, b: Unmet) -> Bool { a.shortfall > b.shortfall }

fn Solver.queue_if_unmet(edit self, strut: Size) {
  proved require @is_linked() and @is_queue_right()
  claim @is_queue_right() and @has_problem_of(old self) and identical(@nodes, old @nodes)
  claim @is_watched(strut) and @loses_none_of(old self)

  shortfall = @shortfall(@struts[strut].separation)
  if shortfall <= 0 or @struts[strut].is_queued { return }
  @struts[strut].is_queued = true
  @unmet.push(Unmet { strut, shortfall }, is_worse)
}

// Raises a strut's force until its separation is met, and joins the trees at its ends.
fn Solver.meet(edit self, strut: Size) {
  proved require @is_intact() and @watches_all_but(strut)
  claim @is_sound() and @has_problem_of(old self)

  separation = @struts[strut].separation
  (before, after) = (separation.before, separation.after)
  loop {
    invariant @is_intact() and @watches_all_but(strut) and @has_problem_of(old self)

    ahead = @tree(after, before, 1)
    behind = if ahead.has_both_ends {
      Tree { ..ahead, branches: [] }
    } else {
      @tree(before, after, -1)
    }

    mobility = ahead.mobility + behind.mobility
    shortfall = F64(@shortfall(separation)) - (@nodes[after].fraction - @nodes[before].fraction)
    needed = if mobility > 0.0 { shortfall / mobility } else { F64.infinity() }

    var force = needed, released: Size? = none
    @find_release(ahead, edit force, edit released)
    @find_release(behind, edit force, edit released)
    if not force.is_finite() { panic("the separations contradict each other") }

    @struts[strut].force += force
    @push(ahead, force)
    @push(behind, force)
    if released is some(spent) {
      @release(spent)
      continue
    }

    // What's left of the shortfall is an error in a float, which a tree that can move takes up.
    if ahead.mobility > 0.0 {
      @shift(ahead, @shortfall(separation), @nodes[before].fraction)
    } else {
      @shift(behind, -@shortfall(separation), @nodes[after].fraction)
    }

    @nodes[before].pushing.push(strut)
    @nodes[after].pushing.push(strut)
    return
  }
}

// Works out how a force on `root` spreads through its tree. If the tree has the strut's other end
// or a pin, the force all goes there and nothing moves. Otherwise each node takes its weight's
// share.
fn Solver.tree(self, root: Size, other_end: Size, direction: Int) -> Tree {
  claim result.branches.size > 0 and result.branches[0].node == root
  claim if result.has_both_ends { result.mobility == 0.0 }
  claim result.mobility == 0.0 or @is_loose(result)

  var branches: List<Branch> = [Branch { node: root, parent: 0, strut: @struts.size, share: 0.0 }]
  var weight = 0.0, pin: Size? = none, far_end: Size? = none, at = 0
  while at < branches.size {
    invariant if pin is none {
      every i in 0..at { @is_loose_node(branches[i].node) }
    }

    branch = branches[at]
    node = @nodes[branch.node]
    weight += F64(node.body.weight)
    if node.body.is_pinned { pin = at }
    if branch.node == other_end {
      far_end = at
      break
    }

    for strut in node.pushing {
      if strut == branch.strut { continue }
      child = @struts[strut].separation.other_end(branch.node)
      branches.push(Branch { node: child, parent: at, strut, share: 0.0 })
    }

    at += 1
  }

  sink = far_end else pin
  if sink is some(index) {
    branches[index].share = 1.0
  } else {
    for edit branch in branches { branch.share = F64(@nodes[branch.node].body.weight) / weight }
  }

  for index in reverse 1..branches.size {
    branches[branches[index].parent].share += branches[index].share
  }

  mobility = if sink is none { 1.0 / weight } else { 0.0 }
  Tree { branches, direction, mobility, has_both_ends: far_end is not none }
}

fn Separation.other_end(self, node: Size) -> Size {
  if node == @before { @after } else { @before }
}

// How much a branch's strut's force changes for each unit of the new force.
fn Solver.rate(self, tree: Tree, branch: Branch) -> F64 {
  is_in_front = (@struts[branch.strut].separation.after == branch.node) == (tree.direction > 0)
  if is_in_front { branch.share } else { -branch.share }
}

// Lowers `force` to where the first of a tree's struts stops pushing, if that comes sooner.
fn Solver.find_release(self, tree: Tree, edit force: F64, edit released: Size?) {
  claim if released is none { identical(force, old force) and (old released) is none }

  for index in 1..tree.branches.size {
    branch = tree.branches[index]
    rate = @rate(tree, branch)
    if rate < 0.0 and @struts[branch.strut].force < -rate * force {
      force = max(@struts[branch.strut].force / -rate, 0.0)
      released = branch.strut
    }
  }
}

fn Solver.push(edit self, tree: Tree, force: F64) {
  proved require @is_intact() and (tree.mobility == 0.0 or @is_loose(tree))
  claim @is_intact() and @has_problem_of(old self) and @loses_none_of(old self)

  for index in 1..tree.branches.size {
    branch = tree.branches[index]
    @struts[branch.strut].force += @rate(tree, branch) * force
  }

  if tree.mobility == 0.0 { return }
  offset = @nodes[tree.branches[0].node].fraction + F64(tree.direction) * tree.mobility * force
  steps = (offset + rounding).floor()
  @shift(tree, steps.to_int() else panic("a box moved further than an Int can say"), offset - steps)
}

fn Solver.shift(edit self, tree: Tree, steps: Int, fraction: F64) {
  proved require @is_intact() and @is_loose(tree)
  claim @is_intact() and @has_problem_of(old self) and @loses_none_of(old self)
  claim if steps != 0 {
    every branch in tree.branches { @watches_all_at(branch.node) }
  }

  claim if steps == 0 {
    every i, node in @nodes { node.position == (old @nodes)[i].position }
  }

  for branch in tree.branches {
    invariant every i, node in @nodes {
      node.position == (old @nodes)[i].position
        or (steps != 0 and any each in tree.branches { each.node == i })
    }

    @nodes[branch.node].position += steps
    @nodes[branch.node].fraction = fraction
  }

  if steps == 0 { return }
  spec moved = self
  for done, branch in tree.branches {
    invariant @is_intact() and @has_problem_of(moved) and @loses_none_of(moved)
    invariant every i in 0..done { @watches_all_at(tree.branches[i].node) }

    for index in 0..@nodes[branch.node].struts.size {
      invariant every i in 0..index { @is_watched(@nodes[branch.node].struts[i]) }

      @queue_if_unmet(@nodes[branch.node].struts[index])
    }
  }
}

fn Solver.release(edit self, strut: Size) {
  proved require @is_intact()
  claim @is_intact() and @has_problem_of(old self) and @loses_none_of(old self)

  separation = @struts[strut].separation
  @struts[strut].force = 0.0
  for node in [separation.before, separation.after] {
    @nodes[node].pushing.retain(each => each != strut)
  }
}

// Whether some places keep the pins and meet every separation that has been added.
internal spec fn Solver.allows(self, places: [Int]) -> Bool {
  places.size == @nodes.size
    and (every i, node in @nodes {
      if node.body.is_pinned { places[i] == node.body.home }
    })
    and every strut in @struts { strut.separation.is_met(places) }
}

internal spec fn Solver.rules_out(self, separation: Separation) -> Bool {
  every places: [Int] { not (@allows(places) and separation.is_met(places)) }
}

internal spec fn Solver.places(self) -> [Int] { @nodes.map(node => node.position) }

internal spec fn Solver.is_solved(self) -> Bool { @is_sound() and @allows(@places()) }

internal spec fn Separation.is_met(self, places: [Int]) -> Bool {
  @before < places.size and @after < places.size and places[@after] - places[@before] >= @distance
}

internal spec fn keeps_pins(bodies: [Body], places: [Int]) -> Bool {
  places.size == bodies.size and every i, body in bodies {
    if body.is_pinned { places[i] == body.home }
  }
}
