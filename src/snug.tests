import ./input
import ./scene { Alignment, Extent, Padding, Point }

// Frame 0 was 10 tall and is now 50. It holds frame 1, which was too, and is now from `top` to 48.
// That holds a note, which is from 7 to 48. Returns the slack frames.
fn slack(top: Int, is_pinned: Bool, alignments: List<Alignment> = []) -> List<Size> {
  padding = Padding { top: 2, bottom: 2 }
  given = input.to_model(input.Scene {
    boxes: [
      input.Rect { x: 0, y: 0, width: 9, height: 10, is_pinned, padding, growth: :height },
      input.Rect { x: 0, y: 0, width: 9, height: 10, frame: 0, growth: :height },
      input.Rect { x: 0, y: 0, width: 9, height: 41, frame: 1 },
      input.Rect { x: 20, y: 0, width: 9, height: 9 },
    ],
    alignments,
  })

  sizes = [50, 48 - top, 41, 9].map(height => Extent { width: 9, height })
  positions = [(0, 0), (0, top), (0, 7), (20, top)].map(((x, y)) => Point { x, y })
  slack_frames(given, Placement { scene: given.resized(sizes), positions })
}

test "an edge is held by a pin, or by a box that touches its padding" {
  expect slack(7, true) == [] and slack(7, false) == [0] and slack(6, true) == [1]
}

test "a frame that touches the padding only holds it if it's held itself" {
  expect slack(2, false) == [0, 1]
  expect slack(2, false, [Alignment { edge: :top, boxes: [1, 3] }]) == []
}
