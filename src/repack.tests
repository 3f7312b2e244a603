import /tests/helpers { inside, padded, pinned, rect }
import /tests/plain
import ./input { Rect }
import ./scene { Alignment }

// A pinned frame at the origin, and its group.
fn framed(width: Int, height: Int, group: List<Rect>) -> input.Scene {
  input.Scene { boxes: [pinned(rect(0, 0, width, height))] + group.map(box => inside(0, box)) }
}

// Where each box but the frame ends up.
fn repacked(given: input.Scene) -> List<(Int, Int)> {
  scene = input.to_model(given)
  var positions = scene.homes()
  has_moved = repack(scene, Ties.new(scene), edit positions, Held.new(scene))
  expect has_moved == (positions != scene.homes()) and plain.keeps_rules(given, positions)
  positions[1..].map(at => (at.x, at.y))
}

test "a group is packed in reading order, if that fits" {
  scene = framed(100, 100, [
    rect(30, 25, 50, 40),
    rect(20, 12, 50, 20),
    rect(10, 28, 50, 30),
    rect(40, 10, 50, 20),
  ])

  expect repacked(scene) == [(50, 20), (0, 0), (0, 20), (50, 0)]
}

test "the rows are as wide as the padding leaves" {
  var scene = framed(200, 200, [rect(70, 50, 50, 20), rect(60, 51, 50, 20), rect(50, 52, 50, 20)])
  scene.boxes[0] = padded(50, scene.boxes[0])
  expect repacked(scene) == [(100, 50), (50, 50), (50, 70)]
}

// In reading order the two short boxes go side by side, and leave no column for the tall one.
test "otherwise the tallest goes first" {
  scene = framed(100, 60, [rect(0, 0, 50, 30), rect(10, 0, 50, 25), rect(20, 0, 50, 60)])
  expect repacked(scene) == [(50, 0), (50, 30), (0, 0)]
}

test "a group that fits in neither order is left alone" {
  expect repacked(framed(100, 100, [rect(1, 2, 60, 60), rect(3, 4, 60, 60)])) == [(1, 2), (3, 4)]
}

test "an inner frame takes its group along, and isn't repacked for a clash that has gone" {
  var scene = framed(100, 50, [rect(10, 0, 50, 50), rect(20, 0, 50, 50)])
  scene.boxes.push(inside(2, rect(25, 5, 10, 10)))
  expect repacked(scene) == [(0, 0), (50, 0), (55, 5)]
}

test "pinned and aligned boxes stay, and the rest are packed around them" {
  var scene = framed(100, 20, [pinned(rect(0, 0, 20, 20)), rect(30, 0, 20, 20), rect(5, 0, 40, 20)])
  scene.boxes.push(rect(30, 500, 20, 20))
  scene.alignments.push(Alignment { edge: :left, boxes: [2, 4] })
  expect repacked(scene) == [(0, 0), (30, 0), (50, 0), (30, 500)]
}
