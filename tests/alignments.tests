import nudge { Alignment, Clash, Edge, Scene, separate }
import ./helpers { Small, pinned, rect, spots }
import ./plain

fn aligned(edge: Edge, boxes: List<Size>) -> Alignment { Alignment { edge, boxes } }

test "a row spreads sideways even where stacking it would be cheaper" {
  scene = Scene {
    boxes: [rect(0, 0, 100, 10), rect(20, 0, 100, 10)],
    alignments: [aligned(:top, [0, 1])],
  }

  expect spots(separate(scene)) == [(-40, 0), (60, 0)]
}

test "pushing one box of a column moves the whole column" {
  scene = Scene {
    boxes: [pinned(rect(0, 0, 50, 90)), rect(40, 0, 50, 90), rect(60, 500, 30, 90)],
    alignments: [aligned(:right, [1, 2])],
  }

  expect spots(separate(scene)) == [(0, 0), (50, 0), (70, 500)]
}

test "the weight of a whole column counts in choosing the axis" {
  boxes = [pinned(rect(0, 0, 50, 50)), rect(40, 38, 50, 50), rect(40, 500, 50, 50)]
  expect separate(Scene { boxes }).positions[1].x == 50
  expect spots(separate(Scene { boxes, alignments: [aligned(:left, [1, 2])] }))
    == [(0, 0), (40, 50), (40, 500)]
}

test "boxes that start out of line are lined up" {
  scene = Scene {
    boxes: [rect(0, 0, 11, 10), rect(0, 50, 30, 10)],
    alignments: [aligned(:center_x, [0, 1])],
  }

  expect spots(separate(scene)) == [(5, 0), (-5, 50)]
}

test "boxes that are aligned on both axes can't be parted" {
  scene = Scene {
    boxes: [rect(0, 0, 10, 10), rect(0, 0, 20, 20)],
    alignments: [aligned(:left, [0, 1]), aligned(:top, [1, 0])],
  }

  layout = separate(scene)
  expect layout.unresolved == [Clash { first: 0, second: 1 }] and spots(layout) == [(0, 0), (0, 0)]
}

test "a set may be empty, or name a box twice" {
  scene = Scene {
    boxes: [rect(3, 4, 5, 6)],
    alignments: [aligned(:left, []), aligned(:bottom, [0, 0])],
  }

  expect spots(separate(scene)) == [(3, 4)]
}

test "alignments that can't hold are refused" {
  pins = [pinned(rect(0, 0, 10, 10)), rect(0, 20, 20, 10), pinned(rect(1, 40, 10, 10))]
  expect separate(Scene {
    boxes: pins,
    alignments: [aligned(:left, [0, 1, 2])],
  }) fails :cannot_align(2)

  expect separate(Scene {
    boxes: pins,
    alignments: [aligned(:left, [0, 1]), aligned(:right, [0, 1])],
  }) fails :cannot_align(1)

  expect separate(Scene { boxes: pins, alignments: [aligned(:top, [3])] }) fails :no_such_box(3)
}

test "any sets that share no axis hold" (
  shapes: [(Small, Small, Small, Small); 13],
  column: List<Small>,
  row: List<Small>,
  edges: (Small, Small),
) {
  scene = Scene {
    boxes: shapes.map(((x, y, width, height)) => rect(x * 2, y * 2, width, height)),
    gap: 1,
    alignments: [
      aligned(Edge.all[edges.0 % 3], column.first_items(6).map(box => Size(box))),
      aligned(Edge.all[3 + edges.1 % 3], row.first_items(6).map(box => Size(box))),
    ],
  }

  layout = separate(scene)
  plain.expect_sound(scene, layout)
  plain.expect_settled(scene, layout)
}
