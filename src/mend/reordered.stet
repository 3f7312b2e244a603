// Boxes are parted in the order of their centers, so a tall cell can pass the next row of its
// table. This finds the tables whose rows or columns have changed places, so that another try can
// hold their order. The words here are for rows. Columns are the same, on the other axis.

import ../rules { is_in_line }
import ../scene { Alignment, Axis, Order, Remedy, Scene }
import ../ties { chains }
import ./fault { Fault }
import ./merge { Attempt, Wish }

internal fn reordered_tables(scene: Scene, attempt: Attempt, tried: Set<Remedy>) -> List<Fault> {
  sets = scene.alignments.filter(set => set.edge is :left | :top and not set.boxes.is_empty())
  if sets.is_empty() { return [] }

  (tables, homes) = (chains(scene, sets), scene.homes())
  lines = Axis.all.map(axis => chains(scene, sets.filter(set => set.edge.axis() == axis)))
  var found = List<Fault>()
  for _, own in sets.group_by(set => tables[set.boxes[0]]) {
    if not own.all(set => is_in_line(scene, homes, set)) { continue }
    orders = orders_of(scene, own, lines)
    if orders.all(each => each.is_kept(scene, attempt.placed.positions))
        or tried.has(:keep_order(orders[0])) {
      continue
    }

    found.push(Fault {
      boxes: own.flat_map(set => set.boxes),
      remedies: orders.map(each => :keep_order(each)),
      wishes: orders.map(each => Wish { axis: each.axis, separation: each.separation(scene) }),
    })
  }

  found
}

// The orders among a table's rows, and within each of its columns. `lines` has each box's column,
// and then each box's row. A cell that's in no row only counts once there are two rows and two
// columns, since a set or two that merely share a box aren't meant as a table.
fn orders_of(scene: Scene, sets: [Alignment], lines: [List<Size>]) -> List<Order> {
  aligned = Axis.all.map(axis => {
    Set.of(sets.filter(set => set.edge.axis() == axis).flat_map(set => set.boxes))
  })

  rows = Axis.all.map(axis => aligned[Int(axis)].keys().group_by(box => lines[Int(axis)][box]))
  is_full_size = rows.all(each => each.size >= 2)
  var found = List<Order>()
  for axis in Axis.all {
    found.append(orders_among(scene, rows[Int(axis)].keys(), axis))
    for _, column in rows[Int(axis.other())] {
      cells = column.filter(box => is_full_size or aligned[Int(axis)].has(box))
      found.append(orders_among(scene, cells, axis))
    }
  }

  found
}

// Puts each of some boxes before those that start next.
fn orders_among(scene: Scene, boxes: [Size], axis: Axis) -> List<Order> {
  sorted = boxes.sorted_by(box => scene.boxes[box].start(axis))
  levels = sorted.chunks_by(box => scene.boxes[box].start(axis)).map(level => copy level)
  var found = List<Order>()
  for rank in 1..levels.size {
    for before in levels[rank - 1] {
      found.append(levels[rank].map(after => Order { axis, before, after }))
    }
  }

  found
}
