// Why a solver that has run out of work has met every separation: a pinned node is never shifted,
// and a strut is queued whenever a shift leaves it unmet. None of that depends on the forces.

part of solver

// What holds between calls.
internal spec fn Solver.is_sound(self) -> Bool {
  @is_intact() and every strut in 0..@struts.size { @is_watched(strut) }
}

// What holds even while a strut is being met.
spec fn Solver.is_intact(self) -> Bool {
  @is_linked() and @is_queue_right() and every node in @nodes {
    if node.body.is_pinned { node.position == node.body.home }
  }
}

// Each strut is listed at both of its ends, and nowhere else.
spec fn Solver.is_linked(self) -> Bool {
  (every i, strut in @struts {
    strut.separation.before < @nodes.size
      and strut.separation.after < @nodes.size
      and @nodes[strut.separation.before].struts.has(i)
      and @nodes[strut.separation.after].struts.has(i)
  })
    and every i, node in @nodes {
      every strut in node.struts {
        strut < @struts.size
          and (@struts[strut].separation.before == i or @struts[strut].separation.after == i)
      }
    }
}

spec fn Solver.is_queue_right(self) -> Bool {
  every i, strut in @struts {
    if strut.is_queued {
      any each in @unmet.items() { each.strut == i }
    }
  }
}

// Whether a strut is met, or will be looked at again.
spec fn Solver.is_watched(self, index: Int) -> Bool {
  if @struts.get(index) is some(strut) {
    strut.is_queued
      or (@nodes.get(strut.separation.before) is some(before)
        and @nodes.get(strut.separation.after) is some(after)
        and after.position - before.position >= strut.separation.distance)
  }
}

spec fn Solver.watches_all_but(self, other: Int) -> Bool {
  every strut in 0..@struts.size { strut == other or @is_watched(strut) }
}

spec fn Solver.watches_all_at(self, node: Int) -> Bool {
  0 <= node < @nodes.size and every strut in @nodes[node].struts { @is_watched(strut) }
}

spec fn Solver.loses_none_of(self, earlier: Solver) -> Bool {
  every strut in 0..earlier.struts.size {
    if earlier.is_watched(strut) { @is_watched(strut) }
  }
}

// Whether two solvers have the same bodies and separations.
spec fn Solver.has_problem_of(self, other: Solver) -> Bool {
  @nodes.size == other.nodes.size
    and @struts.size == other.struts.size
    and (every i, node in @nodes { node.body == other.nodes[i].body })
    and every i, strut in @struts { strut.separation == other.struts[i].separation }
}

spec fn Solver.is_loose(self, tree: Tree) -> Bool {
  every branch in tree.branches { @is_loose_node(branch.node) }
}

spec fn Solver.is_loose_node(self, node: Int) -> Bool {
  0 <= node < @nodes.size and not @nodes[node].body.is_pinned
}
