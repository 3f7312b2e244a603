// What a try holds on to, besides the rules: some groups' columns, and the order of the tables that
// an earlier try spoiled. The stages learn of both from here, and none may undo them.

import ./columns { Columns }
import ./plan { Plan }
import ./scene { Axis, Order, Point, Scene }
import ./sweep

// `orders` has those of the columns, and then those of the tables.
internal type Held { columns: List<Columns> = [], internal readonly orders: List<Order> = [] }

// Holds some columns, and the tables that a scene has remedies for.
internal fn Held.new(scene: Scene, columns: [Columns] = []) -> Held {
  claim if scene.remedies.is_empty() and columns.is_empty() { result.is_empty() }

  tables =
    scene.remedies.filter_map(remedy => if remedy is :keep_order(order) { order } else { none })
  Held { columns, orders: columns.flat_map(group => group.orders()) + tables }
}

// Whether a move undoes an order, or takes a box of a column sideways to anywhere but its own x. A
// group that isn't anchored may go sideways along with its frame.
internal fn Held.forbids(self, scene: Scene, before: [Point], after: [Point]) -> Bool {
  claim if @is_empty() { not result }

  @orders.any(order => order.is_kept(scene, before) and not order.is_kept(scene, after))
    or @columns.any(group => {
      has_moved = group.shift(scene, after, group.frame) != group.shift(scene, before, group.frame)
      (group.is_anchored or not has_moved) and group.boxes().any(box => {
        shift = group.shift(scene, after, box)
        shift != 0 and shift != group.shift(scene, before, box)
      })
    })
}

// Keeps a plan for fixed sizes from undoing what some positions have kept.
internal fn Held.keep(self, scene: Scene, edit plan: Plan, positions: [Point]) {
  proved require plan.is_solved()
  claim plan.is_solved() and plan.is_within(old plan)
  claim if (old plan).allows(positions) { plan.allows(positions) }

  @pin_anchored(scene, edit plan, positions, :x)
  @pin_anchored(scene, edit plan, positions, :y)
  keep_orders(scene, edit plan, @orders, positions)
}

// Gives a plan for fixed sizes what `copy_partings` leaves out of a stretchy one. That's all but
// the orders that need the gap.
internal fn Held.complete(self, scene: Scene, edit plan: Plan) {
  proved require plan.is_solved()
  claim plan.is_solved() and plan.is_within(old plan)

  homes = scene.homes()
  for group in @columns { _ = plan.try_add_all(group.axis.other(), group.sides(scene)) }
  for axis in Axis.all { @pin_anchored(scene, edit plan, homes, axis) }
  keep_orders(scene, edit plan, @table_orders(), homes)
}

// Starts a plan with the tables' orders, as far as it allows them, and parts the cells that are in
// line. If that came later, a cell could be parted from a stranger in a way that leaves the rows no
// room.
internal fn Held.part_tables(self, scene: Scene, edit plan: Plan) {
  proved require plan.is_solved()
  claim plan.is_solved() and plan.is_within(old plan)

  (orders, homes) = (@table_orders(), scene.homes())
  keep_orders(scene, edit plan, orders, homes)
  for Order { axis, before, after, .. } in orders {
    across = axis.other()
    if homes[before].on(across) == homes[after].on(across)
        and sweep.are_near(scene, homes, before, after, across) {
      _ = plan.try_add(axis, plan.parting(scene, before, after, axis))
    }
  }
}

// On one axis, pins each anchored group that's at home in some positions, if the plan allows that.
internal fn Held.pin_anchored(self, scene: Scene, edit plan: Plan, positions: [Point], axis: Axis) {
  proved require plan.is_solved()
  claim plan.is_solved() and plan.is_within(old plan)
  claim if (old plan).allows(positions) { plan.allows(positions) }

  groups = @columns.filter(group => {
    group.is_anchored
      and group.axis != axis
      and group.boxes().all(box => group.shift(scene, positions, box) == 0)
  })

  // Pinning is slow, so they only take turns if they can't all be pinned.
  if groups.is_empty() or plan.try_pin(axis, groups.flat_map(group => group.boxes()), positions) {
    return
  }

  for group in groups { _ = plan.try_pin(axis, group.boxes(), positions) }
}

fn Held.table_orders(self) -> List<Order> { @orders.filter(order => not order.needs_gap) }

fn keep_orders(scene: Scene, edit plan: Plan, orders: [Order], positions: [Point]) {
  proved require plan.is_solved()
  claim plan.is_solved() and plan.is_within(old plan)
  claim if (old plan).allows(positions) { plan.allows(positions) }

  for order in orders {
    if order.is_kept(scene, positions) { _ = plan.try_add(order.axis, order.separation(scene)) }
  }
}

internal spec fn Held.is_empty(self) -> Bool { @columns.is_empty() and @orders.is_empty() }
