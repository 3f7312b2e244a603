import nudge { Padding, Rect, Scene, separate }
import ./helpers { inside, padded, pinned, rect, spots }

fn under_a_title(width: Int) -> Scene {
  padding = Padding { left: 10, top: 40, right: 10, bottom: 10 }
  frame = Rect { ..pinned(rect(0, 0, 300, 200)), padding }
  Scene { boxes: [frame, inside(0, rect(0, 0, width, 60))], gap: 10 }
}

test "a note that starts in the padding is put right, if it fits" {
  expect spots(separate(under_a_title(100))) == [(0, 0), (10, 40)]
  expect spots(separate(under_a_title(280))) == [(0, 0), (10, 40)]
  expect separate(under_a_title(281)) fails :cannot_fit(1)
}

test "each side has its own padding" {
  padding = Padding { left: 1, top: 2, right: 3, bottom: 4 }
  frame = Rect { ..pinned(rect(0, 0, 100, 100)), padding }
  boxes = [frame, inside(0, rect(0, 0, 10, 10)), inside(0, rect(90, 90, 10, 10))]
  expect spots(separate(Scene { boxes })) == [(0, 0), (1, 2), (87, 86)]
}

test "a loose frame comes part of the way to a note in its padding" {
  boxes = [padded(10, rect(0, 0, 100, 100)), inside(0, rect(0, 10, 20, 20))]
  expect spots(separate(Scene { boxes })) == [(-5, 0), (5, 10)]
}

test "a pinned note can't be in the padding of a pinned frame" {
  boxes = [padded(10, pinned(rect(0, 0, 100, 100))), inside(0, pinned(rect(9, 10, 20, 20)))]
  expect separate(Scene { boxes }) fails :cannot_fit(1)
}

test "padding means nothing on a box that holds no other" {
  boxes = [padded(1_000_000_000, rect(0, 0, 100, 60)), rect(90, 0, 100, 60)]
  expect spots(separate(Scene { boxes })) == [(-5, 0), (95, 0)]
}
