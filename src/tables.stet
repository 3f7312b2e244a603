// Boxes are parted in the order of their centers, so a tall cell can pass the next row of its
// table. This finds the tables whose rows or columns have changed places, and keeps them in order
// in another try. The words here are for rows. Columns are the same, on the other axis.

import ./fault { Fault }
import ./merge { Attempt, Wish }
import ./plan { Plan }
import ./rules { is_in_line }
import ./scene { Alignment, Axis, Order, Point, Remedy, Scene }
import ./sweep
import ./ties { chains }

internal fn reordered_tables(scene: Scene, attempt: Attempt, tried: Set<Remedy>) -> List<Fault> {
  sets = scene.alignments.filter(set => set.edge is :left | :top and not set.boxes.is_empty())
  if sets.is_empty() { return [] }

  (tables, homes) = (chains(scene, sets), scene.homes())
  lines = Axis.all.map(axis => chains(scene, sets.filter(set => set.edge.axis() == axis)))
  var found = List<Fault>()
  for _, own in sets.group_by(set => tables[set.boxes[0]]) {
    if not own.all(set => is_in_line(scene, homes, set)) { continue }
    orders = orders_of(scene, own, lines)
    if orders.all(each => each.is_kept(scene, attempt.placed.positions))
        or tried.has(:keep_order(orders[0])) {
      continue
    }

    found.push(Fault {
      boxes: own.flat_map(set => set.boxes),
      remedies: orders.map(each => :keep_order(each)),
      wishes: orders.map(each => Wish { axis: each.axis, separation: each.separation(scene) }),
    })
  }

  found
}

// The orders among a table's rows, and within each of its columns. `lines` has each box's column,
// and then each box's row. A cell that's in no row only counts once there are two rows and two
// columns, since a set or two that merely share a box aren't meant as a table.
fn orders_of(scene: Scene, sets: [Alignment], lines: [List<Size>]) -> List<Order> {
  aligned = Axis.all.map(axis => {
    Set.of(sets.filter(set => set.edge.axis() == axis).flat_map(set => set.boxes))
  })

  rows = Axis.all.map(axis => aligned[Int(axis)].keys().group_by(box => lines[Int(axis)][box]))
  is_full_size = rows.all(each => each.size >= 2)
  var found = List<Order>()
  for axis in Axis.all {
    found.append(orders_among(scene, rows[Int(axis)].keys(), axis))
    for _, column in rows[Int(axis.other())] {
      cells = column.filter(box => is_full_size or aligned[Int(axis)].has(box))
      found.append(orders_among(scene, cells, axis))
    }
  }

  found
}

// Puts each of some boxes before those that start next.
fn orders_among(scene: Scene, boxes: [Size], axis: Axis) -> List<Order> {
  sorted = boxes.sorted_by(box => scene.boxes[box].start(axis))
  levels = sorted.chunks_by(box => scene.boxes[box].start(axis)).map(level => copy level)
  var found = List<Order>()
  for rank in 1..levels.size {
    for before in levels[rank - 1] {
      found.append(levels[rank].map(after => Order { axis, before, after }))
    }
  }

  found
}

// Starts a plan with the orders, as far as it allows them, and parts the cells of each column. If
// that came later, a cell could be parted from a stranger in a way that leaves the rows no room.
internal fn part_tables(scene: Scene, edit plan: Plan) {
  proved require plan.is_solved()
  claim plan.is_solved() and plan.is_within(old plan)

  homes = scene.homes()
  keep_orders(scene, edit plan, homes)
  for Order { axis, before, after, .. } in scene.orders() {
    across = axis.other()
    if homes[before].on(across) == homes[after].on(across)
        and sweep.are_near(scene, homes, before, after, across) {
      _ = plan.try_add(axis, plan.parting(scene, before, after, axis))
    }
  }
}

// Keeps a plan from undoing the orders that some positions have kept.
internal fn keep_orders(scene: Scene, edit plan: Plan, positions: [Point]) {
  proved require plan.is_solved()
  claim plan.is_solved() and plan.is_within(old plan)
  claim if (old plan).allows(positions) { plan.allows(positions) }

  for order in scene.orders() {
    if order.is_kept(scene, positions) { _ = plan.try_add(order.axis, order.separation(scene)) }
  }
}
