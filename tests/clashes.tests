import nudge { Clash, Scene }
import ./helpers { Small, rect }
import ./plain

test "the gap may be on either axis, and exactly the gap is enough" {
  boxes = [rect(0, 0, 10, 10), rect(13, 0, 10, 10), rect(0, 12, 10, 10)]
  expect nudge.clashes(Scene { boxes, gap: 2 }) == []
  expect nudge.clashes(Scene { boxes, gap: 3 }) == [Clash { first: 0, second: 2 }]
  expect nudge.clashes(Scene { boxes, gap: 4 }).size == 3
}

expect nudge.clashes(Scene { boxes: [] }) == []

test "the sweep finds what comparing every pair does" (
  shapes: List<(Small, Small, Small, Small)>,
  gap: Small,
) {
  boxes = shapes.map(((x, y, width, height)) => rect(x * 3, y * 3, width, height))
  scene = Scene { boxes, gap: gap / 4 }
  expect nudge.clashes(scene) == plain.clashes(scene, plain.corners(scene))
}
