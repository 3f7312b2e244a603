import /tests/helpers { inside, pinned, rect }
import ./input
import ./scene { Alignment }

// A pinned frame that's 10 high, and a row of boxes in it, each given by its x and width.
fn shelf(width: Int, row: List<(Int, Int)>) -> input.Scene {
  input.Scene {
    boxes: [pinned(rect(0, 0, width, 10))]
      + row.map(((x, length)) => inside(0, rect(x, 0, length, 10))),
  }
}

// Where each box but the frame ends up, from left to right.
fn untangled(given: input.Scene) -> List<Int> {
  scene = input.to_model(given)
  var positions = scene.homes(), given_up = Set<Clash>()
  has_moved = untangle(scene, Ties.new(scene), edit positions, edit given_up, Held.new(scene))
  expect has_moved == (positions != scene.homes())
  positions[1..].map(at => at.x)
}

test "a knot takes in the boxes that are in its way, and leaves the rest alone" {
  expect untangled(shelf(99, [(0, 10), (5, 10), (15, 10), (50, 10)])) == [0, 10, 20, 50]
}

test "the heavier box of a knot is the one that stays" {
  var scene = shelf(99, [(20, 10), (25, 10)])
  scene.boxes[2].weight = 2
  expect untangled(scene) == [15, 25]
}

test "a box takes along what's aligned with it, and its group" {
  var scene = shelf(99, [(0, 10), (5, 10)])
  scene.boxes.extend([rect(5, 50, 10, 10), inside(2, rect(5, 0, 1, 1))])
  scene.alignments.push(Alignment { edge: :left, boxes: [2, 3] })
  expect untangled(scene) == [0, 10, 10, 10]
}

test "a knot can have 24 boxes, counting the frame, and no more" {
  for (count, is_resolved) in [(23, true), (24, false)] {
    row = List.filled_by(count, index => (max(index * 10 - 1, 0), 10))
    expect (untangled(shelf(count * 10, row))[1] == 10) == is_resolved
  }
}

test "a group that has more area than its frame isn't searched" {
  expect untangled(shelf(29, [(0, 10), (5, 10), (5, 10)])) == [0, 5, 5]
  expect untangled(shelf(30, [(0, 10), (5, 10), (5, 10)])) == [0, 10, 20]
}

test "a frame stays where it is if its group can be parted inside it" {
  var scene = shelf(99, [(84, 10), (84, 10)])
  scene.boxes[0].is_pinned = false
  expect untangled(scene) == [79, 89]
}

test "a clash that can't be resolved doesn't hold up another in its knot" {
  var scene = shelf(40, [(10, 10), (15, 10), (0, 11)])
  for box in [1, 2] { scene.boxes[box].is_pinned = true }
  expect untangled(scene) == [10, 15, 25]
}
